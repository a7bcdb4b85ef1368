import random
import sim
import sprites { Move, Slide }
import tasks
import ./pictures { art, block, smoke }
import ./plain { Pose }
import ./poses { random_move, random_pose, sparse_pose }
import ./slide_helpers { checked_slide }

const far = 1_000_000_000

test "a crate slides along a floor and up to a post" {
  (floor, post, crate) = (block(20, 1).prepare(), block(1, 5).prepare(), block(2, 2).prepare())
  obstacles = [floor.at(0, 5), post.at(8, 0)]
  expect crate.at(0, 0).slide(Move { dx: 10, dy: 10 }, obstacles)
    == Slide { x: 6, y: 3, blocked_sideways_by: 1, blocked_vertically_by: 0 }
  expect crate.at(0, 0).slide(Move { dx: 4, dy: 10 }, obstacles)
    == Slide { x: 4, y: 3, blocked_vertically_by: 0 }
  expect crate.at(0, 0).slide(Move { dx: 3 }, obstacles) == Slide { x: 3, y: 0 }
  expect crate.at(7, 4).slide(Move { dx: each(0, 3, -far), dy: each(0, -10, far) }, obstacles)
    == Slide { x: 7, y: 4, stuck_in: 0 }
}

test "a dot falls off the end of a ledge" {
  (dot, ledge) = (block(1, 1).prepare(), block(3, 1).prepare())
  expect dot.at(0, 0).slide(Move { dx: 6, dy: 6 }, [ledge.at(0, 1)])
    == Slide { x: 6, y: 4, blocked_vertically_by: 0 }
}

test "a dot loses one step of the longest move" {
  dot = block(1, 1).prepare()
  expect dot.at(0, 0).slide(Move { dx: far, dy: far }, [dot.at(far - 1, far - 1)])
    == Slide { x: far, y: far - 1, blocked_vertically_by: 0 }
  expect dot.at(0, 0).slide(Move { dx: -far, dy: far }, []) == Slide { x: -far, y: far }
}

test "the longest push against a wall or into a corner ends at once" {
  (dot, wall, floor) = (block(1, 1).prepare(), block(1, 20).prepare(), block(20, 1).prepare())
  obstacles = [wall.at(5, -5), floor.at(-5, 9)]
  expect dot.at(0, 0).slide(Move { dx: far }, obstacles)
    == Slide { x: 4, y: 0, blocked_sideways_by: 0 }
  expect dot.at(0, 0).slide(Move { dx: far, dy: 3 }, obstacles)
    == Slide { x: 4, y: 3, blocked_sideways_by: 0 }
  expect dot.at(0, 0).slide(Move { dx: far, dy: each(10, 1000, far) }, obstacles)
    == Slide { x: 4, y: 8, blocked_sideways_by: 0, blocked_vertically_by: 1 }
}

test "the first dropped step names its lowest obstacle, though a later step meets a lower one" {
  (dot, crate) = (block(1, 1).prepare(), block(2, 1).prepare())
  obstacles = [dot.at(2, 1), dot.at(1, 1), dot.at(0, 1)]
  expect crate.at(0, 0).slide(Move { dx: 1, dy: 4 }, obstacles)
    == Slide { x: 1, y: 0, blocked_vertically_by: 1 }
}

test "a mirrored sprite is stopped where its solid pixel then lies" {
  (mover, dot) = (art(["#.."]).prepare(), block(1, 1).prepare())
  (mirror_x, x) = each((false, 5), (true, 3))
  expect mover.at(0, 0, mirror_x).slide(Move { dx: 10 }, [dot.at(6, 0)])
    == Slide { x, y: 0, blocked_sideways_by: 0 }
}

test "smoke stops nothing, and nothing stops it" {
  (cloud, dot) = (smoke().prepare(), block(1, 1).prepare())
  expect dot.at(1, 1).slide(Move { dx: 10 }, [cloud.at(0, 0), dot.at(8, 1)])
    == Slide { x: 7, y: 1, blocked_sideways_by: 1 }
  expect cloud.at(0, 0).slide(Move { dx: 10 }, [dot.at(1, 1), dot.at(8, 1)])
    == Slide { x: 10, y: 0 }
}

test "a dot that rises to a ceiling slides along it, with or without a climb" {
  (dot, ceiling) = (block(1, 1).prepare(), block(9, 1).prepare())
  expect dot.at(0, 0).slide(Move { dx: -2, dy: -6 }, [ceiling.at(-4, -3)], climb: each(0, 64))
    == Slide { x: -2, y: -2, blocked_vertically_by: 0 }
}

test "a slide that's too long, or that would end out of range, is a panic even if it's stuck" {
  sim.allow_panics(1)
  dot = block(1, 1).prepare()
  (start, length) = each((0, far + 1), (1 << 60, 1))
  (x, y) = each((1, 0), (0, -1))
  mover = dot.at(x * start, y * start)
  expect tasks.isolated(() => mover.slide(Move { dx: x * length, dy: y * length }, [
    mover,
  ])) fails tasks.StopReport { .. }
}

test "random obstacles give the plain version's slide" (seed: u64) {
  var rng = random.new(seed)
  obstacles = List.filled_by(rng.below(14), _ => random_pose(edit rng, spread: 9))
  for _ in 0..4 {
    _ = checked_slide(random_pose(edit rng, spread: 9), random_move(edit rng, 25), obstacles)
  }
}

test "a long slide over a floor of many pieces is the plain version's" (seed: u64) {
  var rng = random.new(seed)
  floor = List.filled_by(8, i => {
    Pose { picture: block(30 + rng.below(40), 1), x: 60 * i - 240, y: 2 + rng.below(2) }
  })

  move = Move { dx: rng.below(1001) - 500, dy: rng.below([3, 30, 300][rng.below(3)]) }
  _ = checked_slide(Pose { picture: art(["##"]), x: rng.below(400) - 200, y: 0 }, move, floor)
}

test "a slide through long sprites that are mostly empty is the plain version's" (seed: u64) {
  var rng = random.new(seed)
  (along, across) = (rng.below(1201) - 600, rng.below(7) - 3)
  (width, height, move) = if rng.chance(0.5) {
    (700, 2, Move { dx: along, dy: across })
  } else {
    (2, 700, Move { dx: across, dy: along })
  }

  (long, small) = (sparse_pose(edit rng, width, height), random_pose(edit rng, spread: 2))
  _ = checked_slide(small, move, [long, sparse_pose(edit rng, width, height)])
  _ = checked_slide(long, move, [small])
}
