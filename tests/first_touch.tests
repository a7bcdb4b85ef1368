import random
import sim
import sprites { Contact, Direction, Fraction, Move, Point, Rect, Sprite, Touch }
import tasks
import ./pictures { art, block }
import ./plain { Pose }
import ./poses { Cast, random_move, random_pose, sparse_pose }

// A touch whose contact is `count` pixels in a row, from `corner`.
fn touch(
  time: (Int, Int),
  direction: Direction?,
  first: (Int, Int),
  second: (Int, Int),
  corner: (Int, Int),
  count: Int = 1,
) -> Touch {
  (left, top) = corner
  Touch {
    time: Fraction { numerator: time.0, denominator: time.1 },
    direction,
    first_at: Point { x: first.0, y: first.1 },
    second_at: Point { x: second.0, y: second.1 },
    contact: Contact { count, bounds: Rect { left, top, right: left + count, bottom: top + 1 } },
  }
}

test "a dot hits a thin post, whichever is given first" {
  (dot, post) = (block(1, 1).prepare(), block(1, 5).prepare())
  expect dot.at(0, 0).first_touch(Move { dx: 20 }, post.at(7, -2))
    == touch((13, 40), :right, (7, 0), (7, -2), (7, 0))
  expect post.at(7, -2).first_touch(Move {}, dot.at(0, 0), Move { dx: 20 })
    == touch((13, 40), :left, (7, -2), (7, 0), (7, 0))
}

test "a dot doesn't touch a post that it stops short of, or that isn't quite solid" {
  (dot, post) = (block(1, 1).prepare(), block(1, 5).prepare())
  faint = Sprite.new(1, 5, List.filled(5, sprites.rgba(255, 0, 0, 254)))
  expect dot.at(0, 0).first_touch(Move { dx: 6 }, post.at(7, -2)) is none
  expect dot.at(0, 0).first_touch(Move { dx: 20 }, faint.at(7, -2)) is none
}

test "dots meet head on, and never if they move together" {
  dot = block(1, 1).prepare()
  expect dot.at(0, 0).first_touch(Move { dx: 4 }, dot.at(5, 0), Move { dx: -4 })
    == touch((9, 16), :right, (3, 0), (3, 0), (3, 0))
  expect dot.at(0, 0).first_touch(Move { dx: 4 }, dot.at(1, 0), Move { dx: 4 }) is none
}

test "a dot can't slip through a diagonal line" {
  (dot, line) = (block(1, 1).prepare(), art(["...#", "..#.", ".#..", "#..."]).prepare())
  expect dot.at(0, 0).first_touch(Move { dx: 3, dy: 3 }, line.at(0, 0))
    == touch((1, 2), :right, (2, 1), (0, 0), (2, 1))
  expect dot.at(0, 0).first_touch(Move { dx: 3, dy: 3 }, line.at(0, 0, mirror_x: true))
    == touch((0, 1), none, (0, 0), (0, 0), (0, 0))
}

test "blocks whose paths cross touch in the direction of their relative step" {
  crate = block(3, 3).prepare()
  expect crate.at(0, 0).first_touch(Move { dx: 12 }, crate.at(6, -8), Move { dy: 10 })
    == touch((11, 20), :up, (7, 0), (6, -2), (7, 0), count: 2)
}

test "a dot hits another at the end of the longest move" {
  (dot, far) = (block(1, 1).prepare(), 999_999_999)
  expect dot.at(0, 0).first_touch(Move { dx: far + 1, dy: far + 1 }, dot.at(far, far))
    == touch((1_999_999_997, 2_000_000_000), :down, (far, far), (far, far), (far, far))
}

test "dots whose own steps would graze have no touch, since the second is held still" {
  dot = block(1, 1).prepare()
  expect dot.at(0, 0).first_touch(Move { dx: 2 }, dot.at(0, 1), Move { dx: 1, dy: -1 }) is none
}

test "combs slip through each other, unless their teeth line up" {
  comb = art(["#.".repeat(128)].repeat(256)).prepare()
  expect comb.at(1, -256).first_touch(Move { dy: 512 }, comb.at(0, 0)) is none
  expect comb.at(2, -256).first_touch(Move { dy: 512 }, comb.at(0, 0)) == Touch {
    time: Fraction { numerator: 1, denominator: 1024 },
    direction: :down,
    first_at: Point { x: 2, y: -255 },
    second_at: Point { x: 0, y: 0 },
    contact: Contact { count: 127, bounds: Rect { left: 2, top: 0, right: 255, bottom: 1 } },
  }
}

test "a fast bullet hits a thin wall from every starting place" {
  (bullet, wall) = (block(4, 4).prepare(), block(2, 9).prepare())
  found = bullet.at(-4 - each(0..20), 0).first_touch(Move { dx: 20 }, wall.at(0, 0))
  expect found?.first_at == Point { x: -3, y: 0 }
}

test "sprites touch at the end of the range, though the path between them leaves it" {
  (dot, end, far) = (block(1, 1).prepare(), each(1 << 60, -(1 << 60)), 1_000_000_000)
  toward = end.sign() * far
  found = dot.at(end - toward, end)
    .first_touch(Move { dx: toward }, dot.at(end, end - toward), Move { dy: toward })

  expect found?.first_at == Point { x: end, y: end } and found?.second_at == found?.first_at
}

test "a move that's too long, or that would end out of range, is a panic" {
  sim.allow_panics(2)
  dot = block(1, 1).prepare()
  sign = each(1, -1)
  (start, length) = each((0, 1_000_000_001), ((1 << 60) - 4, 5))
  (x, y) = each((sign, 0), (0, sign))
  (mover, still) = (dot.at(x * start, y * start), dot.at(9, 9))
  expect tasks.isolated(
    () => mover.first_touch(Move { dx: x * length, dy: y * length }, still)
  ) fails tasks.StopReport { .. }
  expect tasks.isolated(() => {
    still.first_touch(Move {}, mover, Move { dx: x * length, dy: y * length })
  }) fails tasks.StopReport { .. }
}

fn expect_plain_touch(a: Pose, a_move: Move, b: Pose, b_move: Move) {
  scene = Cast([a, b]).scene()
  expect scene[0].first_touch(a_move, scene[1], b_move) == plain.first_touch(a, a_move, b, b_move)
}

test "random sprites and moves give the plain version's first touch" (seed: u64) {
  var rng = random.new(seed)
  for _ in 0..10 {
    (a, b) = (random_pose(edit rng, spread: 4), random_pose(edit rng, spread: 4))
    expect_plain_touch(a, random_move(edit rng, 12), b, random_move(edit rng, 12))
  }
}

test "a dot finds a lone pixel among empty tiles, wherever the legs of its path end" {
  (dot, gap) = (block(1, 1).prepare(), each(127, 128, 129, 255, 256, 257, 383, 384, 385))
  line = art(["#" + ".".repeat(gap) + "#" + ".".repeat(300) + "#"]).prepare()
  expect dot.at(1, 0).first_touch(Move { dx: 1000 }, line.at(0, 0))?.first_at
    == Point { x: gap + 1, y: 0 }
  expect line.at(0, 0, mirror_x: true)
      .first_touch(Move { dx: 1000 }, dot.at(gap + 301, 0))?.first_at
    == Point { x: gap, y: 0 }
}

test "long sprites that are mostly empty give the plain version's first touch" (seed: u64) {
  var rng = random.new(seed)
  (along, across) = (rng.below(1201) - 600, rng.below(5) - 2)
  (long, move) = if rng.chance(0.5) {
    (sparse_pose(edit rng, 700, 2), Move { dx: along, dy: across })
  } else {
    (sparse_pose(edit rng, 2, 700), Move { dx: across, dy: along })
  }

  small = random_pose(edit rng, spread: 2)
  expect_plain_touch(small, move, long, Move {})
  expect_plain_touch(long, move, small, random_move(edit rng, 2))
}

// Two roundings make up the first one's place, so it could stray past the end of its own move.
test "a touch is within range, even if both moves start or end at its very edge" {
  (slab, end) = (block(4, 4).prepare(), each(1 << 60, -(1 << 60)))
  (sign, gap) = (end.sign(), each(0..9))
  for a in -6..=6 {
    for b in -6..=6 {
      (a_x, b_x) = (end - sign * max(a, 0), end - sign * max(b, gap))
      (a_move, b_move) = (Move { dx: sign * a, dy: 3 }, Move { dx: sign * b })
      found = slab.at(a_x, 0).first_touch(a_move, slab.at(b_x, 5), b_move) else continue
      expect min(a, 0) <= sign * (found.first_at.x - a_x) <= max(a, 0)
    }
  }
}
