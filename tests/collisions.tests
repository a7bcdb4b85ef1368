import random
import sprites { Collision, Contact, Placed, Rect, Sprite }
import ./pictures { art, block, random_team_picture, smoke }
import ./plain { Pose }
import ./poses { Cast, dots_among_beams }

fn expect_plain_collisions(poses: [Pose]) {
  expect sprites.collisions(Cast(poses).scene()) == plain.collisions(poses)
}

test "only the pairs whose solid pixels meet are reported" {
  ring = art(["###", "#.#", "###"]).prepare()
  dot = art(["#"]).prepare()
  smoke = art(["+++"]).prepare()
  scene = [dot.at(2, 0), dot.at(1, 1), smoke.at(0, 0), ring.at(0, 0)]
  contact = Contact { count: 1, bounds: Rect { left: 2, top: 0, right: 3, bottom: 1 } }
  expect sprites.collisions(scene) == [Collision { first: 0, second: 3, contact }]
}

test "an empty scene has no collisions" { expect sprites.collisions([]) == [] }

test "sprites in one heap all collide with each other" {
  picture = art(["##", "#."])
  expect_plain_collisions(List.filled(30, Pose { picture, x: -1, y: -1 }))
}

test "a scene may reach both ends of the coordinates" {
  picture = art(["##", "#."])
  var poses = List<Pose>()
  for x in [1 << 60, -(1 << 60), 0, 1 << 60, -(1 << 60)] {
    for y in [1 << 60, -(1 << 60)] { poses.push(Pose { picture, x, y, mirror_y: poses.size > 4 }) }
  }

  expect_plain_collisions(poses)
}

test "random scenes give the plain version's collisions" (seed: u64) {
  var rng = random.new(seed)
  poses = List.filled_by(rng.below(24), _ => {
    // A few sprites are much wider or taller than the rest.
    width = rng.below(if rng.chance(0.1) { 40 } else { 7 })
    height = rng.below(if rng.chance(0.1) { 40 } else { 7 })
    Pose {
      picture: random_team_picture(edit rng, width, height),
      x: rng.below(16) - 8,
      y: rng.below(24) - 12,
      mirror_x: rng.chance(0.5),
      mirror_y: rng.chance(0.5),
    }
  })

  expect_plain_collisions(poses)
}

test "sprites that are spread over many cells, some of several tiles, collide as in the plain version" (
  seed: u64,
) {
  var rng = random.new(seed)
  poses = List.filled_by(rng.below(16), _ => {
    (long, short) = (1 + rng.below(200), 1 + rng.below(2))
    (width, height) = if rng.chance(0.5) { (long, short) } else { (short, long) }
    Pose {
      picture: random_team_picture(edit rng, width, height),
      x: rng.below(150) - 75 - width / 2,
      y: rng.below(150) - 75 - height / 2,
      mirror_x: rng.chance(0.5),
      mirror_y: rng.chance(0.5),
    }
  })

  expect_plain_collisions(poses)
}

test "a scene of several batches gives the plain version's collisions" {
  var rng = random.new(1)
  pictures = [art(["##", "#."]), art(["#"]), art(["+"]), art(["#".repeat(130)])]
  expect_plain_collisions(List.filled_by(each(256, 257, 600), i => Pose {
    picture: pictures[if i % 128 == 0 { 3 } else { rng.below(3) }],
    x: rng.below(140) - 70,
    y: rng.below(6) - 3,
    mirror_x: rng.chance(0.5),
  }))
}

test "a sprite's many collisions come in order, though it meets them from the last to the first" {
  bar = Pose { picture: art(["#".repeat(1200)]), x: 0, y: 0 }
  dots = List.filled_by(150, i => Pose { picture: art(["#"]), x: 1199 - 8 * i, y: 0 })
  expect_plain_collisions([bar].list() + dots)
}

test "a sprite over more cells than there are buckets meets each other once, and never itself" {
  size = 400
  pixels =
    List.filled_by(size * size, at => u32(if at / size == at % size { 0xff00_0000 } else { 0 }))
  (diagonal, dot) = (Sprite.new(size, size, pixels), art(["#"]).prepare())
  for corner in -500..500 by 50 {
    var scene = List<Placed>()
    for i in 0..44 { scene.push(dot.at(corner + 9 * i, 9 * i)) }
    scene.push(diagonal.at(corner, 0))
    found =
      sprites.collisions(scene).map(hit => (Int(hit.first), Int(hit.second), hit.contact.count))
    expect found == List.filled_by(44, i => (i, 44, 1))
  }
}

// The cells stay 64 pixels wide, so the slab reaches at least 16 of them, and there are 8 buckets.
test "a large sprite among small ones gives the plain version's collisions, though cells share buckets" (
  seed: u64,
) {
  var rng = random.new(seed)
  slab = art(["#".repeat(194)] + [".".repeat(194)].repeat(192) + ["#".repeat(194)])
  (x, y) = (rng.below(2000) - 1000, rng.below(2000) - 1000)
  var poses = List.filled_by(14, _ => Pose {
    picture: art(["##", "#."]),
    x: x + rng.below(196) - 2,
    y: y + [-1, 0, 192, 193][rng.below(4)],
    mirror_y: rng.chance(0.5),
  })

  poses[rng.below(14)] = Pose { picture: slab, x, y }
  expect_plain_collisions(poses)
}

test "dots among much larger sprites give the plain version's collisions" {
  var rng = random.new(1)
  expect_plain_collisions(dots_among_beams(edit rng, corner: each(0, (1 << 60) - 16)))
}

test "smoke, a crowd of dots and a row of huge squares give their few collisions in order" {
  (cloud, dot) = (smoke().prepare(), block(1, 1).prepare())
  (square, crate) = (block(2048, 2048).prepare(), block(16, 16).prepare())
  var scene = [cloud.at(0, 0)].list()
  for i in 0..400 { scene.push(dot.at(2 * (i % 20), 2 * (i / 20))) }
  for k in 0..100 { scene.push(square.at(2048 + 2048 * k, 0)) }
  scene.extend([dot.at(2, 0), crate.at(4090, -10)])

  expect sprites.collisions(scene).map(hit => (Int(hit.first), Int(hit.second), hit.contact)) == [
    (2, 501, Contact { count: 1, bounds: Rect { left: 2, top: 0, right: 3, bottom: 1 } }),
    (401, 502, Contact { count: 36, bounds: Rect { left: 4090, top: 0, right: 4096, bottom: 6 } }),
    (402, 502, Contact { count: 60, bounds: Rect { left: 4096, top: 0, right: 4106, bottom: 6 } }),
  ]
}

// Four have enough in common for other cores to help. The dots keep the cells small, so that each
// pair of slabs is listed for several.
test "large sprites in a heap each collide once, and in order among the small ones" {
  (slab, dot) = (block(300, 200).prepare(), block(1, 1).prepare())
  slabs = each(2, 4)
  var scene = List<Placed>()
  for i in 0..slabs { scene.push(slab.at(10 * i, -10 * i)) }
  for i in 0..100 { scene.push(dot.at(-2 * i, 199)) }

  var expected = List<Collision>()
  for first in 0..scene.size {
    for second in first + 1..scene.size {
      contact = scene[first].contact(scene[second]) else continue
      expected.push(Collision { first, second, contact })
    }
  }

  expect expected.size == slabs * (slabs - 1) / 2 + 1
  expect sprites.collisions(scene) == expected
}
