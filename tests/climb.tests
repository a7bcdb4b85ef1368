import random
import sim
import sprites { Move, Slide }
import tasks
import ./pictures { art, block }
import ./plain { Pose }
import ./poses { random_move, random_pose, rough_ground }
import ./slide_helpers { checked_slide, unchecked_slide }

const far = 1_000_000_000

fn solid(width: Int, height: Int, x: Int, y: Int) -> Pose {
  Pose { picture: block(width, height), x, y }
}

fn crate(x: Int = 0, y: Int = 8) -> Pose { solid(2, 2, x, y) }
fn floor() -> Pose { solid(40, 1, -10, 10) }
fn pebble() -> Pose { solid(1, 1, 5, 9) }
fn curb() -> Pose { solid(10, 2, 5, 8) }

test "a pebble stops a crate that has no climb" {
  (mover, ground, stone) = (block(2, 2).prepare(), block(40, 1).prepare(), block(1, 1).prepare())
  stopped = Slide { x: 3, y: 8, blocked_sideways_by: 1 }
  expect mover.at(0, 8).slide(Move { dx: 8 }, [ground.at(-10, 10), stone.at(5, 9)]) == stopped
  expect checked_slide(crate(), Move { dx: 8 }, [floor(), pebble()], climb: 0) == stopped
}

test "a crate climbs a pebble by no more than it needs, and only its move brings it down" {
  obstacles = [floor(), pebble()]
  expect checked_slide(crate(), Move { dx: 8 }, obstacles, climb: each(1, 64))
    == Slide { x: 8, y: 7 }
  expect checked_slide(crate(), Move { dx: 8, dy: 4 }, obstacles, climb: 1)
    == Slide { x: 8, y: 8, blocked_vertically_by: 0 }
}

test "a curb takes a climb of its own height" {
  obstacles = [floor(), curb()]
  expect checked_slide(crate(), Move { dx: 8 }, obstacles, climb: 1)
    == Slide { x: 3, y: 8, blocked_sideways_by: 1 }
  expect checked_slide(crate(), Move { dx: 8 }, obstacles, climb: 2) == Slide { x: 8, y: 6 }
}

test "a crate climbs a ramp at each step, in either direction" {
  picture = art([".....#", "....##", "...###", "..####", ".#####", "######"])
  ramp = Pose { picture, x: 4, y: 4 }
  expect checked_slide(crate(), Move { dx: 8 }, [floor(), ramp], climb: 1) == Slide { x: 8, y: 2 }
  expect checked_slide(
    crate(12, 8),
    Move { dx: -8 },
    [floor(), Pose { ..ramp, mirror_x: true }],
    climb: 1,
  ) == Slide { x: 4, y: 2 }
}

test "a crate in the air can't climb until it lands" {
  obstacles = [floor(), curb()]
  expect checked_slide(crate(0, 7), Move { dx: 8 }, obstacles, climb: 2)
    == Slide { x: 3, y: 7, blocked_sideways_by: 1 }
  expect checked_slide(crate(0, 7), Move { dx: 8, dy: 1 }, obstacles, climb: 2)
    == Slide { x: 7, y: 6, blocked_sideways_by: 1 }
}

test "the longest move climbs a curb, and ends at once at a wall" {
  expect unchecked_slide(crate(), Move { dx: far }, [floor(), curb(), solid(1, 8, 12, 0)], climb: 2)
    == Slide { x: 10, y: 6, blocked_sideways_by: 2 }
}

test "a stuck crate doesn't climb out" {
  expect checked_slide(crate(4, 7), Move { dx: 8 }, [floor(), curb()], climb: 2)
    == Slide { x: 4, y: 7, stuck_in: 1 }
}

test "a climb that's out of range is a panic" {
  sim.allow_panics(1)
  (dot, climb) = (block(1, 1).prepare(), each(65, -1))
  expect tasks.isolated(
    () => dot.at(0, 0).slide(Move { dx: 8 }, [], climb)
  ) fails tasks.StopReport { .. }
}

test "a step that can't climb names what the unlifted step would hit" {
  expect checked_slide(crate(), Move { dx: 8 }, [floor(), solid(1, 8, 5, 0), curb()], climb: 2)
    == Slide { x: 3, y: 8, blocked_sideways_by: 2 }
}

test "a climb doesn't pass through a ceiling, though there's room above it" {
  expect checked_slide(
    crate(),
    Move { dx: 8 },
    [floor(), pebble(), solid(40, 1, -10, 7)],
    climb: 64,
  ) == Slide { x: 3, y: 8, blocked_sideways_by: 1 }

  // With one more pixel of headroom, it gets over.
  expect checked_slide(
    crate(),
    Move { dx: 8 },
    [floor(), pebble(), solid(40, 1, -10, 6)],
    climb: 64,
  ) == Slide { x: 8, y: 7 }
}

test "a lift needs room overhead where it rises, though the place that it would step to is free" {
  expect checked_slide(crate(), Move { dx: 8 }, [floor(), solid(4, 8, 0, 0), pebble()], climb: 1)
    == Slide { x: 3, y: 8, blocked_sideways_by: 2 }
}

test "a climb doesn't slip through a diagonal wall" {
  wall = Pose { picture: art(["#..", ".#.", "..#"]), x: 3, y: 7 }
  expect checked_slide(solid(1, 1, 0, 9), Move { dx: 8 }, [floor(), wall], climb: each(1, 64))
    == Slide { x: 4, y: 9, blocked_sideways_by: 1 }
}

const top = -(1 << 60)

test "no lift goes outside the range of positions" {
  (ground, stairs) = (solid(1, 1, 0, top + 3), [solid(1, 2, 1, top + 1), solid(1, 3, 2, top)])
  dot = solid(1, 1, 0, top + 2)
  expect checked_slide(dot, Move { dx: 5 }, [ground].list() + stairs, climb: each(2, 64))
    == Slide { x: 1, y: top, blocked_sideways_by: 2 }
}

test "a lift leaves room in the range for the move's remaining steps up" {
  (dot, obstacles) = (solid(1, 1, 0, top + 3), [solid(1, 1, 0, top + 4), solid(1, 1, 1, top + 3)])
  expect checked_slide(dot, Move { dx: 3, dy: -2 }, obstacles, climb: 1) == Slide { x: 3, y: top }
  expect checked_slide(dot, Move { dx: 3, dy: -3 }, obstacles, climb: 1)
    == Slide { x: 2, y: top, blocked_sideways_by: 1 }
}

test "a sprite at the bottom of the range can stand on what's below it" {
  bottom = 1 << 60
  ground = Pose { picture: art([".#", "##"]), x: 0, y: bottom }
  expect checked_slide(solid(1, 1, 0, bottom), Move { dx: 1 }, [ground], climb: 1)
    == Slide { x: 1, y: bottom - 1 }
}

test "a lift adds to the longest move up" {
  obstacles = [solid(1, 1, 0, 1), solid(1, 64, 1, -63)]
  expect unchecked_slide(solid(1, 1, 0, 0), Move { dx: far, dy: -far }, obstacles, climb: 64)
    == Slide { x: far, y: -far - 64 }
}

// The top of these stairs is far above where the move alone could reach.
test "steep stairs are climbed to the top, unless there's a ceiling on the way" {
  (rise, side) = (each(1, 9, 43, 64), each(1, -1))
  stairs = List.filled_by(150, i => solid(1, rise, side * i, 1 - i * rise))
  (dot, move) = (solid(1, 1, 0, 0), Move { dx: side * 160 })
  expect checked_slide(dot, move, stairs, rise) == Slide { x: side * 160, y: -149 * rise }

  last = each(2, 3, 128, 140)
  ceiling = solid(1, 1, side * last, -(last + 1) * rise)
  expect checked_slide(dot, move, stairs + [ceiling], rise)
    == Slide { x: side * last, y: -last * rise, blocked_sideways_by: last + 1 }
}

test "climbing among random obstacles is the plain version's" (seed: u64) {
  var rng = random.new(seed)
  obstacles = List.filled_by(rng.below(14), _ => random_pose(edit rng, spread: 9))
  for climb in [1, 2, 5, 64] {
    _ = checked_slide(random_pose(edit rng, spread: 9), random_move(edit rng, 25), obstacles, climb)
  }
}

test "a walk over rough ground is the plain version's, even at the top of the range" (seed: u64) {
  var rng = random.new(seed)
  level = if rng.chance(0.3) { top + 20 } else { 0 }
  ground = rough_ground(edit rng, columns: 20, roughness: 1 + rng.below(6))
    .map(pose => Pose { ..pose, y: max(pose.y + level, top) })
  for _ in 0..4 {
    walker = random_pose(edit rng, spread: 0)
    move = Move { dx: rng.below(161) - 80, dy: rng.below([9, 20, 150][rng.below(3)]) - 8 }
    _ = checked_slide(
      Pose { ..walker, y: level - walker.picture.height },
      move,
      ground,
      rng.below(8),
    )
  }
}

// These are enough things, and far enough apart, for the slide to go through zones within zones.
test "a long slide past many scattered things is the plain version's" (seed: u64) {
  var rng = random.new(seed), things = List<Pose>()
  (walker, climb) = (solid(2, 2, 0, 0), [0, 3, 64][rng.below(3)])
  (along, across) = ([1, -1][rng.below(2)] * 1200, rng.below(401) - 200)
  move = if rng.chance(0.7) {
    Move { dx: along, dy: across }
  } else {
    Move { dx: across, dy: along }
  }

  for i in 1..=10 {
    (x, y) = (move.dx * i / 11 + rng.below(3) - 1, move.dy * i / 11 + rng.below(3) - 1)
    things.push(solid(1 + rng.below(4), 1 + rng.below(2), x, y))
  }

  rng.shuffle(edit things)
  _ = checked_slide(walker, move, things, climb)
}
