import random { Rng }
import sprites { Canvas, Contact, Rect, Sprite }
import ./pictures { Picture, art, random_team_picture }
import ./plain { Pose }
import ./poses { Cast }

fn expect_plain_contact(a: Pose, b: Pose) {
  scene = Cast([a, b]).scene()
  (first, second) = (scene[0], scene[1])

  expected = plain.contact(a, b)
  expect first.contact(second) == expected and second.contact(first) == expected
  expect first.touches(second) == (expected is not none)

  var pixels = List<(Int, Int)>()
  for stretch in first.shared_pixels(second) {
    expect not stretch.is_empty() and stretch.bottom == stretch.top + 1
    expect pixels.last() != (stretch.left - 1, stretch.top)
    for x in stretch.left..stretch.right { pixels.push((x, stretch.top)) }
  }

  expect pixels == plain.shared_pixels(a, b)
}

// A picture with a team mask, so near the origin that two of them usually overlap.
fn overlapping_pose(edit rng: Rng) -> Pose {
  Pose {
    picture: random_team_picture(edit rng, rng.below(40), rng.below(12)),
    x: rng.below(20) - 10,
    y: rng.below(6) - 3,
    mirror_x: rng.chance(0.5),
    mirror_y: rng.chance(0.5),
  }
}

test "a contact says how many pixels overlap, and where" {
  ring = art(["###", "#.#", "###"]).prepare()
  bar = art(["#####"]).prepare()
  bounds = Rect { left: 10, top: 21, right: 13, bottom: 22 }
  expect ring.at(10, 20).contact(bar.at(9, 21)) == Contact { count: 2, bounds }
  expect ring.at(10, 20).shared_pixels(bar.at(9, 21))
    == [Rect { ..bounds, right: 11 }, Rect { ..bounds, left: 12 }]
}

test "a sprite in another's hole, or right beside it, doesn't touch it" {
  ring = art(["###", "#.#", "###"]).prepare()
  dot = art(["#"]).prepare()
  (x, y) = each((1, 1), (-1, 0), (3, 0), (0, -1), (0, 3))
  expect not ring.at(0, 0).touches(dot.at(x, y))
}

test "only an alpha of 255 collides" {
  dot = art(["#"]).prepare()
  for alpha in 0..=255 {
    other = Sprite.new(1, 1, [sprites.rgba(9, 9, 9, u8(alpha))], team_mask: [alpha % 2 == 1])
    expect dot.at(0, 0).touches(other.at(0, 0)) == (alpha == 255)
  }
}

test "every offset and mirroring gives the plain version's contact" {
  a = Pose { picture: art([".##.T#+", ".......", "#.#+##."]), x: 0, y: 0 }
  b = Pose { picture: art(["....", "#.TT", "#t.#"]), x: 0, y: 0 }
  first = Pose { ..a, mirror_x: each(false, true), mirror_y: each(false, true) }
  second = Pose { ..b, mirror_x: each(false, true), mirror_y: each(false, true) }
  for y in -4..=4 {
    for x in -5..=8 { expect_plain_contact(first, Pose { ..second, x, y }) }
  }
}

test "rows with few runs or many give the plain version's contact" {
  a = Pose { picture: art(["##.".repeat(each(7, 8, 9, 20))].repeat(2)), x: 0, y: 0 }
  comb = art(["#.".repeat(each(7, 8, 9, 20))].repeat(2))
  for x in -comb.width..=a.picture.width {
    expect_plain_contact(a, Pose { picture: comb, x, y: x % 2 })
  }
}

test "random sprites with crowded rows give the plain version's contact" (seed: u64) {
  var rng = random.new(seed)
  poses = List.filled_by(2, _ => {
    pixels = List.filled_by(60 * 4, _ => if rng.chance(0.5) { u32(0xff00_0000) } else { 0 })
    Pose { ..overlapping_pose(edit rng), picture: Picture { width: 60, height: 4, pixels } }
  })

  expect_plain_contact(poses[0], poses[1])
}

test "speckled sprites give the plain version's contact, across words and strips" (seed: u64) {
  var rng = random.new(seed)
  poses = List.filled_by(2, _ => {
    (width, height) = (1 + rng.below(140), 1 + rng.below(20))
    density = [0.08, 0.5, 0.92][rng.below(3)]
    pixels =
      List.filled_by(width * height, _ => if rng.chance(density) { u32(0xff00_0000) } else { 0 })
    Pose { ..overlapping_pose(edit rng), picture: Picture { width, height, pixels } }
  })

  expect_plain_contact(poses[0], poses[1])
}

test "long runs under a row of many give the plain version's contact, at every offset" {
  grass = art(["#.".repeat(64), "#".repeat(128), ".".repeat(31) + "#".repeat(66) + ".".repeat(31)])
  a = Pose { picture: grass, x: 0, y: 0 }
  b = Pose { ..a, y: each(0, 1), mirror_x: each(false, true) }
  for x in -128..=128 { expect_plain_contact(a, Pose { ..b, x }) }
}

test "tall and wide sprites give the plain version's contact, across strips and tiles" (seed: u64) {
  var rng = random.new(seed)
  is_wide = rng.chance(0.5)
  poses = List.filled_by(2, _ => {
    (long, short) = ([31, 32, 33, 65, 127, 128, 129, 270][rng.below(8)], 1 + rng.below(5))
    (far, near) = (rng.below(long) - long / 2, rng.below(3))
    (width, height, x, y) = if is_wide {
      (long, short, far, near)
    } else {
      (short, long, near, far)
    }

    Pose {
      ..overlapping_pose(edit rng),
      picture: random_team_picture(edit rng, width, height),
      x,
      y,
    }
  })

  expect_plain_contact(poses[0], poses[1])
}

test "whole tiles of solid pixels are counted in full" {
  slab = art(["#".repeat(257)].repeat(130)).prepare()
  (a, b) =
    (slab.at(0, 0, each(false, true)), slab.at(each(0, 1), 1, each(false, true), each(false, true)))
  bounds = Rect { left: b.x, top: 1, right: 257, bottom: 130 }
  expect a.contact(b) == Contact { count: (257 - b.x) * 129, bounds }
  expect a.shared_pixels(b)
    == List.filled_by(129, y => Rect { ..bounds, top: y + 1, bottom: y + 2 })
}

test "sprites collide at the ends of the coordinates, but not from one end to the other" {
  picture = art(["##", "#."])
  (low, high) = (-(1 << 60), 1 << 60)
  a = Pose { picture, x: each(low, high), y: each(low, high), mirror_y: true }
  expect_plain_contact(a, Pose { picture, x: each(low, high), y: each(low, high) })
}

test "random sprites give the plain version's contact" (seed: u64) {
  var rng = random.new(seed)
  expect_plain_contact(overlapping_pose(edit rng), overlapping_pose(edit rng))
}

test "sprites collide where they're seen to be solid" (seed: u64) {
  var rng = random.new(seed)
  poses = List.filled_by(2, _ => overlapping_pose(edit rng))
  scene = Cast(poses.map(pose => Pose { ..pose, x: pose.x + 10, y: pose.y + 3 })).scene()
  (first, second) = (scene[0], scene[1])

  var a_seen = Canvas.new(60, 18, 0), b_seen = Canvas.new(60, 18, 0)
  a_seen.draw(first, team: 0x00ff_0000)
  b_seen.draw(second)
  var count = 0
  for at, pixel in a_seen.pixels { count += Int(((pixel & b_seen.pixels[at]) >> 24) == 255) }
  expect (first.contact(second)?.count else 0) == count
}
