import random
import sim
import sprites { Collision, Move, MovingCollision, Placed, Rect }
import tasks
import ./pictures { block }
import ./plain
import ./poses { Cast, random_move, random_pose }

const far = 1_000_000_000

fn summary(hit: MovingCollision) -> Text {
  sprites.Touch { time, direction, contact, .. } = hit.touch
  Rect { left, top, right, bottom } = contact.bounds
  "{hit.first} and {hit.second} at {time.numerator}/{time.denominator} {direction?.name else "still"}"
    + ", {contact.count} in {(left, top, right, bottom)}"
}

test "a bullet's touches come in the order that it makes them" {
  (dot, post) = (block(1, 1).prepare(), block(1, 5).prepare())
  scene = [post.at(15, -2), post.at(7, -2), dot.at(0, 0), dot.at(15, 2)]
  moves = [Move {}, Move {}, Move { dx: 20 }, Move {}]
  expect sprites.moving_collisions(scene, moves).map(summary) == [
    "0 and 3 at 0/1 still, 1 in (15, 2, 16, 3)",
    "1 and 2 at 13/40 left, 1 in (7, 0, 8, 1)",
    "0 and 2 at 29/40 left, 1 in (15, 0, 16, 1)",
  ]
}

test "at equal times, sideways touches come first, and then the lower indexes" {
  dot = block(1, 1).prepare()
  scene = [dot.at(0, 0), dot.at(0, 1), dot.at(10, 0), dot.at(20, 0), dot.at(21, 0), dot.at(12, 0)]
  moves = [Move { dy: 1 }, Move {}, Move { dx: 3 }, Move { dx: 1 }, Move {}, Move {}]
  expect sprites.moving_collisions(scene, moves).map(summary) == [
    "2 and 5 at 1/2 right, 1 in (12, 0, 13, 1)",
    "3 and 4 at 1/2 right, 1 in (21, 0, 22, 1)",
    "0 and 1 at 1/2 down, 1 in (0, 1, 1, 2)",
  ]
}

test "times that differ by less than a float can tell are still in order" {
  dot = block(1, 1).prepare()
  scene = [dot.at(0, 0), dot.at(2 * far, 0), dot.at(0, 5), dot.at(2 * far - 1, 5)]
  moves = [Move { dx: far }, Move { dx: -far }, Move { dx: far }, Move { dx: 1 - far }]
  expect sprites.moving_collisions(scene, moves).map(summary) == [
    "2 and 3 at 3999999997/3999999998 right, 1 in (1000000000, 5, 1000000001, 6)",
    "0 and 1 at 3999999999/4000000000 right, 1 in (1000000000, 0, 1000000001, 1)",
  ]
}

test "an empty scene has no touches" { expect sprites.moving_collisions([], []) == [] }

test "a moving scene may reach both ends of the coordinates" {
  dot = block(1, 1).prepare()
  var scene = List<Placed>(), moves = List<Move>()
  for x in [-1, 1] {
    for y in [-1, 1] {
      (end_x, end_y) = (x * (1 << 60), y * (1 << 60))
      scene.extend([dot.at(end_x, end_y), dot.at(end_x - x * far, end_y), dot.at(end_x - x, end_y)])
      moves.extend([Move {}, Move { dx: x * far }, Move { dy: -y * far }])
    }
  }

  expect sprites.moving_collisions(scene, moves).map(hit => (Int(hit.first), Int(hit.second)))
    == [(0, 1), (3, 4), (6, 7), (9, 10)]
}

test "too few or too many moves, or one that would end out of range, is a panic" {
  sim.allow_panics(1)
  dot = block(1, 1).prepare()
  (count, dy) = each((0, 0), (2, 0), (1, 1))
  expect tasks.isolated(() => {
    sprites.moving_collisions([dot.at(0, 1 << 60)], List.filled(count, Move { dy }))
  }) fails tasks.StopReport { .. }
}

test "random scenes give the plain version's touches, and with no moves, their collisions" (
  seed: u64,
) {
  var rng = random.new(seed)
  poses = List.filled_by(rng.below(20), _ => random_pose(edit rng, spread: 9))
  moves = poses.map(_ => random_move(edit rng, 7))
  scene = Cast(poses).scene()
  expect sprites.moving_collisions(scene, moves) == plain.moving_collisions(poses, moves)

  still = sprites.moving_collisions(scene, moves.map(_ => Move {}))
  expect still.map(hit => Collision {
    first: hit.first,
    second: hit.second,
    contact: hit.touch.contact,
  }) == sprites.collisions(scene)
}

test "a scene with long moves has just the touches that its pairs do" (seed: u64) {
  var rng = random.new(seed)
  poses = List.filled_by(rng.below(30), _ => random_pose(edit rng, spread: 30))
  shared = random_move(edit rng, far)
  moves = poses.map(_ => [shared, Move {}, random_move(edit rng, far)][rng.below(3)])
  scene = Cast(poses).scene()

  var expected = List<MovingCollision>()
  for first in 0..scene.size {
    for second in first + 1..scene.size {
      touch = scene[first].first_touch(moves[first], scene[second], moves[second]) else continue
      expected.push(MovingCollision { first, second, touch })
    }
  }

  expect sprites.moving_collisions(scene, moves).sorted_by(hit => (hit.first, hit.second))
    == expected
}
