// Fails if a long slide over many tiles is slow. test/long_slides.sh runs this.

import sprites { Climb, Move, Placed, Slide, Sprite }
import ./pictures { block }
import ./timing { is_within }

// The walker starts on tile 0.
data Pieces { walker: Sprite, tile: Sprite }

// A floor, or stairs that each rise by `rise`.
fn Pieces.tiles(self, count: Size, rise: Int = 0) -> List<Placed> {
  var tiles = List<Placed>()
  for i in 0..count { tiles.push(@tile.at(16 * i, -rise * i)) }
  tiles
}

// Whether a walk that presses on the ground goes the whole way, and ends at the height `y`.
fn Pieces.walks(self, dx: Int, dy: Int, tiles: [Placed], climb: Climb, y: Int) -> Bool {
  @walker.at(0, -24).slide(Move { dx, dy }, tiles, climb)
    == Slide { x: dx, y, blocked_vertically_by: 0 }
}

fn Pieces.floor_keeps_pace(self, climb: Climb) -> Bool {
  (short, long) = (@tiles(3000), @tiles(30_000))
  is_within(
    "a floor of 30,000 tiles, with a climb of {climb},",
    limit: 25,
    () => @walks(47_000, 47_000, short, climb, y: -24),
    () => @walks(479_000, 479_000, long, climb, y: -24),
  )
}

fn Pieces.stairs_keep_pace(self) -> Bool {
  (short, long) = (@tiles(1000, rise: 1), @tiles(10_000, rise: 1))
  is_within(
    "a flight of 10,000 stairs",
    limit: 25,
    () => @walks(15_000, 15_000, short, climb: 1, y: -962),
    () => @walks(159_000, 159_000, long, climb: 1, y: -9962),
  )
}

fn main() -> u8 {
  pieces = Pieces { walker: block(12, 24).prepare(), tile: block(16, 16).prepare() }
  verdicts = [
    pieces.floor_keeps_pace(climb: 0),
    pieces.floor_keeps_pace(climb: 4),
    pieces.stairs_keep_pace(),
  ]

  if verdicts.has(false) { 1 } else { 0 }
}
