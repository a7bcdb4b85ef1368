// Fails if a long slide over many tiles is slow, or if distant obstacles or an unused climb slow it
// much. test/long_slides.sh runs this.

import random { Rng }
import sprites { Climb, Move, Placed, Slide, Sprite }
import ./pictures { block }
import ./timing { is_within }

// The walker starts on tile 0.
data Pieces { walker: Sprite, tile: Sprite, beam: Sprite, pole: Sprite }

// A floor, or stairs that each rise by `rise`.
fn Pieces.tiles(self, count: Size, rise: Int = 0) -> List<Placed> {
  var tiles = List<Placed>()
  for i in 0..count { tiles.push(@tile.at(16 * i, -rise * i)) }
  tiles
}

// Whether a walk that presses on the ground goes the whole way, and ends at the height `y`.
fn Pieces.walks(self, dx: Int, dy: Int, tiles: [Placed], climb: Climb, y: Int) -> Bool {
  @walker.at(0, -24).slide(Move { dx, dy }, tiles, climb)
    == Slide { x: dx, y, blocked_vertically_by: 0 }
}

fn Pieces.floor_is_quick(self, climb: Climb) -> Bool {
  (short, long) = (@tiles(3000), @tiles(30_000))
  is_within(
    "a floor of 30,000 tiles, with a climb of {climb},",
    limit: 25,
    () => @walks(47_000, 47_000, short, climb, y: -24),
    () => @walks(479_000, 479_000, long, climb, y: -24),
  )
}

fn Pieces.stairs_are_quick(self) -> Bool {
  (short, long) = (@tiles(1000, rise: 1), @tiles(10_000, rise: 1))
  is_within(
    "a flight of 10,000 stairs",
    limit: 25,
    () => @walks(15_000, 15_000, short, climb: 1, y: -962),
    () => @walks(159_000, 159_000, long, climb: 1, y: -9962),
  )
}

fn Pieces.lowest_floor_is_quick(self, climb: Climb) -> Bool {
  var floors = List<Placed>()
  for i in 0..250_000 { floors.push(@tile.at(16 * (i % 1000), -64 * (i / 1000))) }

  (walker, move) = (@walker.at(0, -24), Move { dx: 15_000, dy: 100 })
  end = Slide { x: 15_000, y: -24, blocked_vertically_by: 4 }
  is_within(
    "the lowest of 250 floors, with a climb of {climb},",
    limit: 3,
    () => walker.slide(move, floors) == end,
    () => walker.slide(move, floors, climb) == end,
  )
}

// What a walker goes along. It skips the gaps between stepping stones, and is pressed against the
// others.
type Terrain = floor | wall | stairs_up | stairs_down | hills | stepping_stones
type Order = forward | backward | shuffled

// `side` is 1 or -1, for which way it goes.
data Level { terrain: Terrain, side: Int, order: Order, climb: Climb }

fn Level.draw(edit rng: Rng, terrain: Terrain) -> Level {
  Level {
    terrain,
    side: [1, -1][rng.below(2)],
    order: Order.all[rng.below(3)],
    climb: if terrain is :stairs_up | :hills {
      4 + rng.below(61)
    } else {
      [0, 1, 64][rng.below(3)]
    },
  }
}

fn Level.name(self) -> Text { "{@terrain} (side {@side}, {@order}, climb {@climb})" }

fn Level.corner(self, tile: Int) -> (Int, Int) {
  along = 16 * tile * @side
  match @terrain {
    :floor => (along, 0)
    :wall => (12, along - 16)
    :stairs_up => (along, -4 * tile)
    :stairs_down => (along, 4 * tile)
    :hills => (along, -4 * min(tile % 100, 100 - tile % 100))
    // Each is under the walker just when its move takes a step down.
    :stepping_stones => (20 * along + 160 * @side, 0)
  }
}

// It stops short of the last tiles.
fn Level.move(self, tiles: Size) -> Move {
  length = 16 * (tiles - 4)
  match @terrain {
    :wall => Move { dx: length, dy: length * @side }
    :stepping_stones => Move { dx: 20 * length * @side, dy: tiles - 4 }
    else => Move { dx: length * @side, dy: length }
  }
}

fn Pieces.lay(self, level: Level, count: Size, edit rng: Rng) -> List<Placed> {
  var numbers = List.filled_by(count, i => i), tiles = List<Placed>()
  match level.order {
    :forward => {}
    :backward => numbers.reverse()
    :shuffled => rng.shuffle(edit numbers)
  }

  for number in numbers {
    (x, y) = level.corner(number)
    tiles.push(@tile.at(x, y))
  }

  tiles
}

// Whether it goes the whole way along the first `count` tiles of a level, held up by them.
fn Pieces.crosses(self, level: Level, count: Size, obstacles: [Placed]) -> Bool {
  move = level.move(count)
  end = @walker.at(0, -24).slide(move, obstacles, level.climb)
  if level.terrain is :wall {
    (end.x, end.y) == (0, move.dy - 24)
  } else {
    end.x == move.dx and (end.y + 24 - level.corner(count - 4).1).abs() <= 4
  }
}

fn Pieces.level_is_quick(self, level: Level, edit rng: Rng) -> Bool {
  (short, long) = (@lay(level, 1000, edit rng), @lay(level, 10_000, edit rng))
  is_within(
    "ten times as much of {level.name()}",
    limit: 25,
    () => @crosses(level, short.size, short),
    () => @crosses(level, long.size, long),
  )
}

// A slide with no move only looks at each obstacle once.
fn Pieces.looks_at(self, obstacles: [Placed], times: Size) -> Bool {
  for y in -24 - times..-24 {
    if @walker.at(0, y).slide(Move {}, obstacles) != (Slide { x: 0, y }) { return false }
  }

  true
}

// The far obstacles are 500 pixels or more to either side of the tiles. Some are as long as the
// level, if it's straight. Together they may cost what a few dozen looks at each of them would.
fn Pieces.far_obstacles_add_little(self, level: Level, edit rng: Rng) -> Bool {
  tiles = @lay(level, 3000, edit rng)
  var crowded = copy tiles
  for i in 0..100_000 {
    (x, y) = level.corner(rng.below(tiles.size))
    away = [1, -1][rng.below(2)] * (500 + rng.below([500, 50_000][rng.below(2)]))
    crowded.push(match level.terrain {
      :wall if i % 4 == 0 => @pole.at(away, -@pole.height / 2)
      :wall => @tile.at(away, y)
      :floor if i % 4 == 0 => @beam.at(-@beam.width / 2, away)
      else => @tile.at(x, y + away)
    })
  }

  is_within(
    "{level.name()} among far obstacles",
    limit: 3,
    () => @crosses(level, tiles.size, tiles) and @looks_at(crowded, times: 30),
    () => @crosses(level, tiles.size, crowded),
  )
}

// Nothing blocks this walk sideways. There's a floor under it, and a crowd of tiles overhead, which
// may begin right on its head.
fn Pieces.unused_climb_adds_little(self, edit rng: Rng) -> Bool {
  (length, side, climb) = ([3, 300, 15_000][rng.below(3)], [1, -1][rng.below(2)], 1 + rng.below(64))
  move = Move { dx: length * side, dy: [0, 2, length][rng.below(3)] }
  (count, height) = ([0, 300, 50_000][rng.below(3)], [1, 100, length * climb][rng.below(3)])
  var obstacles = List<Placed>()
  for x in 0..length + 32 by 16 { obstacles.push(@tile.at(x * side, 0)) }
  for _ in 0..count {
    obstacles.push(@tile.at(rng.below(length) * side, -40 - rng.below(height)))
  }

  rng.shuffle(edit obstacles)

  // One short walk is too quick to time.
  times = 1 + 20_000 / (length + count)
  is_within(
    "a move of {(move.dx, move.dy)} under {count} tiles, with a climb of {climb},",
    limit: 3,
    () => @walks_often(move, obstacles, climb: 0, times),
    () => @walks_often(move, obstacles, climb, times),
  )
}

fn Pieces.walks_often(self, move: Move, obstacles: [Placed], climb: Climb, times: Size) -> Bool {
  for i in 0..times {
    end = @walker.at(i % 4, -24).slide(move, obstacles, climb)
    if (end.x, end.y) != (i % 4 + move.dx, -24) { return false }
  }

  true
}

fn main() -> u8 {
  pieces = Pieces {
    walker: block(12, 24).prepare(),
    tile: block(16, 16).prepare(),
    beam: block(100_000, 1).prepare(),
    pole: block(1, 100_000).prepare(),
  }

  var verdicts: List<Bool> = [
    pieces.floor_is_quick(climb: 0),
    pieces.floor_is_quick(climb: 4),
    pieces.stairs_are_quick(),
    pieces.lowest_floor_is_quick(climb: 4),
    pieces.lowest_floor_is_quick(climb: 64),
  ]

  var rng = random.new(1)
  for terrain in Terrain.all {
    for _ in 0..3 {
      level = Level.draw(edit rng, terrain)
      verdicts.push(pieces.level_is_quick(level, edit rng))
      verdicts.push(pieces.far_obstacles_add_little(level, edit rng))
    }
  }

  for _ in 0..60 { verdicts.push(pieces.unused_climb_adds_little(edit rng)) }

  if verdicts.has(false) { 1 } else { 0 }
}
