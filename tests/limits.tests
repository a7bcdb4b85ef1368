// The claims are about calls that return. These fill a tile in the ways that come nearest to
// overflowing one of its narrow counts, which would panic.

import sim
import sprites { Canvas, Move }
import tasks
import ./pictures { art, block }
import ./plain { Pose }

// Each pattern fills a tile with the most of something: pieces and slots, quads, or pixels.
test "a tile that's as full as it can be draws and collides as in the plain version" {
  pattern = each("#.", "#+", "T+#t", "+t", "+t##", "#+t", "+", "T")
  picture = art([pattern.repeat(128)[..128]].repeat(128))
  sprite = picture.prepare()
  pose = Pose { picture, x: each(-1, 4), y: 1, mirror_x: true, team: 0x1234_5678 }
  placed = sprite.at(pose.x, pose.y, mirror_x: true)

  var drawn = Canvas.new(140, 131, 0xff20_3040), expected = copy drawn
  drawn.draw(placed, 0x1234_5678)
  plain.draw(edit expected, pose)
  expect drawn == expected

  upright = Pose { ..pose, x: 0, y: 0, mirror_x: false }
  expect placed.contact(sprite.at(0, 0)) == plain.contact(pose, upright)
  expect placed.shared_pixels(sprite.at(0, 0)) == plain.stretches(pose, upright)
}

test "a picture with no pixels may be as long as any other" {
  longest = (1 << 31) - 1
  (width, height) = each((0, longest), (longest, 0))
  (empty, dot) = (sprites.Sprite.new(width, height, []), art(["#"]).prepare())
  far = each(0, 1 << 60, -(1 << 60))
  scene = [empty.at(far, far, mirror_x: each(false, true), mirror_y: true), dot.at(far, far)]
  var canvas = Canvas.new(2, 2, 0)
  canvas.draw_all(scene[..1])
  expect canvas == Canvas.new(2, 2, 0)
  expect sprites.collisions(scene) == [] and not scene[0].touches(scene[1])
  expect scene[1].shared_pixels(scene[0]) == []
}

test "a row that a sprite doesn't have, or too few or too many teams, is a panic" {
  sim.allow_panics(2)
  dot = art(["#"]).prepare()
  (row, teams) = each((-1, 1), (1, 3))
  expect tasks.isolated(() => dot.runs(row)) fails tasks.StopReport { .. }
  expect tasks.isolated(() => {
    var canvas = Canvas.new(1, 1, 0)
    canvas.draw_all([dot.at(0, 0), dot.at(0, 0)], List.filled(teams, u32(0)))
  }) fails tasks.StopReport { .. }
}

test "a canvas with too few pixels, or a place that's out of range, is a panic" {
  sim.allow_panics(2)
  dot = block(1, 1).prepare()
  (count, x) = each((3, (1 << 60) + 1), (5, -(1 << 60) - 1))
  expect tasks.isolated(() => {
    Canvas { width: 2, height: 2, pixels: List.filled(count, u32(0)) }
  }) fails tasks.StopReport { .. }

  expect tasks.isolated(() => dot.at(x, 0).x) fails tasks.StopReport { .. }
}

test "a sprite can move as long as its corner ends within range" {
  crate = block(16, 16).prepare()
  placed = crate.at((1 << 60) - 5, -(1 << 60))
  expect placed.can_move(Move { dx: 5 })
  expect placed.can_move(Move { dx: -1_000_000_000, dy: 1_000_000_000 })
  expect not placed.can_move(Move { dx: 6 })
  expect not placed.can_move(Move { dy: -1 })
}
