// Sprites and moves for the tests to try, both in the package and in the plain version.

import random { Rng }
import sprites { Length, Move, Placed, Sprite }
import ./pictures { Picture, block, random_picture }
import ./plain { Pose }

// Some poses, with their pictures prepared for the package. A scene borrows its sprites from this.
pub type Cast { poses: List<Pose>, prepared: List<Sprite> }

pub fn Cast.new(take poses: List<Pose>) -> Cast {
  Cast { prepared: poses.map(pose => pose.picture.prepare()), poses }
}

pub fn Cast.scene(self) -> List<Placed> {
  var scene = List<Placed>()
  for i, pose in @poses {
    scene.push(@prepared[i].at(pose.x, pose.y, pose.mirror_x, pose.mirror_y))
  }

  scene
}

// A small picture within `spread` of the origin, which may have no pixels at all.
pub fn random_pose(edit rng: Rng, spread: Int) -> Pose {
  Pose {
    picture: random_picture(edit rng, rng.below(7), rng.below(7)),
    x: rng.below(2 * spread + 1) - spread,
    y: rng.below(2 * spread + 1) - spread,
    mirror_x: rng.chance(0.5),
    mirror_y: rng.chance(0.5),
  }
}

// Most of its tiles are empty. Two opposite corners are solid, and so are a few other pixels.
pub fn sparse_pose(edit rng: Rng, width: Length, height: Length) -> Pose {
  var pixels = List.filled(width * height, u32(0))
  (pixels[0], pixels[width * height - 1]) = (0xff00_0000, 0xff00_0000)
  for _ in 0..3 { pixels[rng.below(width * height)] = 0xff00_0000 }

  Pose {
    picture: Picture { width, height, pixels },
    x: -width / 2,
    y: -height / 2,
    mirror_x: rng.chance(0.5),
    mirror_y: rng.chance(0.5),
  }
}

// Its parts are often 0, or share a factor, so that steps tie.
pub fn random_move(edit rng: Rng, longest: Int) -> Move {
  unit = 1 + rng.below(3)
  parts = List.filled_by(2, _ => {
    if rng.chance(0.2) { 0 } else { (rng.below(2 * longest + 1) - longest) / unit * unit }
  })

  Move { dx: parts[0], dy: parts[1] }
}

// Ground in columns that rise and fall by up to `roughness`, with a few things floating over it.
// The middle column's top is at (0, 0).
pub fn rough_ground(edit rng: Rng, columns: Size, roughness: Int) -> List<Pose> {
  var ground = [Pose { picture: block(6, 3), x: 0, y: 0 }].list()
  for side in [-1, 1] {
    var y = 0
    for i in 1..=columns / 2 {
      y += rng.below(2 * roughness + 1) - roughness
      ground.push(Pose { picture: block(6, roughness + 3), x: 6 * i * side, y })
      if rng.chance(0.3) {
        thing = random_pose(edit rng, spread: 3)
        ground.push(Pose { ..thing, x: thing.x + 6 * i * side, y: thing.y + y - 10 })
      }
    }
  }

  rng.shuffle(edit ground)
  ground
}

// A dense crowd of dots, among so many long beams and poles that a grid's cells are too large for
// it. The first few of those cross the crowd, and each other.
pub fn dots_among_beams(edit rng: Rng, corner: Int) -> List<Pose> {
  var poses = List.filled_by(200, _ => {
    Pose { picture: block(1, 1), x: corner + rng.below(16), y: corner + rng.below(16) }
  })

  for i in 0..40 {
    (near, start) = (corner + rng.below(16), if i < 4 { corner } else { corner - 2000 * i })
    poses.push(
      if i % 2 == 0 {
        Pose { picture: block(1800, 1), x: start - 1000, y: near }
      } else {
        Pose { picture: block(1, 1800), x: near, y: start - 1000, mirror_y: true }
      }
    )
  }

  rng.shuffle(edit poses)
  poses
}
