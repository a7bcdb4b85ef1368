// Compares the built package with the plain version. Tests run vector code a lane at a time and on
// one core, so only a program can try the real instructions and threads. test/built.sh runs this
// one for each set of instructions and on several numbers of cores.

import random { Rng }
import sprites { Canvas, Length, Move, Rect, Sprite }
import ./pictures { Picture, random_picture, random_team_picture }
import ./plain { Pose }
import ./poses { Cast, dots_among_beams, random_move, random_pose, rough_ground }

// Work that's shared among the cores is done this often, since they may divide it up differently.
const repeats = 20

data Differs { what: Text, seed: u64 }

Differs is Shown {
  fn text(self) -> Text {
    "{@what} differs from the plain version, with the seed {@seed}"
  }
}

// Most are small. A few are as long as a strip or a tile, or a pixel more or less, or longer.
fn any_length(edit rng: Rng) -> Length {
  if rng.chance(0.85) { rng.below(24) } else { [31, 32, 33, 127, 128, 129, 270][rng.below(7)] }
}

// Scatters sprites over a screen and beyond its edges.
fn any_poses(edit rng: Rng, count: Size, width: Length, height: Length) -> List<Pose> {
  List.filled_by(count, _ => {
    picture = random_team_picture(edit rng, any_length(edit rng), any_length(edit rng))
    Pose {
      x: rng.below(width + picture.width + 1) - picture.width,
      y: rng.below(height + picture.height + 1) - picture.height,
      picture,
      mirror_x: rng.chance(0.5),
      mirror_y: rng.chance(0.5),
      team: u32.wrap(rng.next()),
    }
  })
}

// Draws over noise, with a clip that may cut any side or reach past it.
fn check_drawing(seed: u64, count: Size, width: Length, height: Length) {
  var rng = random.new(seed)
  poses = any_poses(edit rng, count, width, height)
  (scene, teams) = (Cast(poses).scene(), poses.filter_map(pose => pose.team))
  clip = Rect {
    left: rng.below(width / 4 + 3) - width / 8 - 1,
    top: rng.below(height / 4 + 3) - height / 8 - 1,
    right: width + rng.below(width / 4 + 3) - width / 8 - 1,
    bottom: height + rng.below(height / 4 + 3) - height / 8 - 1,
  }

  noise = List.filled_by(width * height, _ => u32.wrap(rng.next()))
  background = Canvas { width, height, pixels: noise }
  var expected = copy background, singly = copy background

  // A later sprite could hide a mistake, so the canvases are compared after each.
  for i, placed in scene {
    plain.draw(edit expected, poses[i], clip)
    singly.draw(placed, teams[i], clip)
    if singly != expected { fail Differs { what: "draw", seed } }
  }

  for _ in 0..repeats {
    var together = copy background
    together.draw_all(scene, teams, clip)
    if together != expected { fail Differs { what: "draw_all", seed } }
  }
}

fn check_scattered(seed: u64, count: Size, width: Length, height: Length) {
  var rng = random.new(seed)
  check_collisions(any_poses(edit rng, count, width, height), seed)
}

fn check_mixed_sizes(seed: u64) {
  var rng = random.new(seed)
  check_collisions(dots_among_beams(edit rng, corner: 0), seed)
}

// Large and intricate sprites in a heap, whose pairs are shared among the cores.
fn check_heap(seed: u64) {
  var rng = random.new(seed)
  poses = List.filled_by(16, _ => {
    side = [64, 128, 270][rng.below(3)]
    Pose { picture: random_team_picture(edit rng, side, side), x: rng.below(60), y: rng.below(60) }
  })

  check_collisions(poses, seed)
}

// Compares the whole scene, and then each of its pairs alone.
fn check_collisions(poses: [Pose], seed: u64) {
  scene = Cast(poses).scene()
  expected = plain.collisions(poses)
  for _ in 0..repeats {
    if sprites.collisions(scene) != expected { fail Differs { what: "collisions", seed } }
  }

  contacts = Map.of(expected, hit => ((Int(hit.first), Int(hit.second)), hit.contact))
  for i, a in scene {
    for j, b in scene {
      if i == j { continue }

      contact = copy contacts.get((min(i, j), max(i, j)))
      if a.contact(b) != contact { fail Differs { what: "contact", seed } }
      if a.touches(b) != (contact is not none) { fail Differs { what: "touches", seed } }

      stretches = if contact is none { [] } else { plain.stretches(poses[i], poses[j]) }
      if a.shared_pixels(b) != stretches { fail Differs { what: "shared_pixels", seed } }
    }
  }
}

fn check_moves(seed: u64, count: Size, side: Length, longest: Int) {
  var rng = random.new(seed)
  poses = any_poses(edit rng, count, side, side)
  moves = poses.map(_ => random_move(edit rng, longest))
  scene = Cast(poses).scene()
  expected = plain.moving_collisions(poses, moves)
  for _ in 0..repeats {
    if sprites.moving_collisions(scene, moves) != expected {
      fail Differs { what: "moving_collisions", seed }
    }
  }

  for i in 1..count {
    found = scene[i].first_touch(moves[i], scene[i - 1], moves[i - 1])
    if found != plain.first_touch(poses[i], moves[i], poses[i - 1], moves[i - 1]) {
      fail Differs { what: "first_touch", seed }
    }

    if scene[i].slide(moves[i], scene[..i]) != plain.slide(poses[i], moves[i], poses[..i]) {
      fail Differs { what: "slide", seed }
    }
  }
}

fn check_climbing(seed: u64) {
  var rng = random.new(seed)
  ground = rough_ground(edit rng, columns: 100, roughness: [1, 4, 40][rng.below(3)])
  obstacles = Cast(ground).scene()
  picture = random_team_picture(edit rng, 1 + rng.below(6), 1 + rng.below(6))
  (walker, pose) = (picture.prepare(), Pose { picture, x: 0, y: -picture.height })
  for climb in [1, 4, rng.below(65), 64] {
    move = Move { dx: rng.below(701) - 350, dy: rng.below([20, 400, 4000][rng.below(3)]) - 5 }
    found = walker.at(pose.x, pose.y).slide(move, obstacles, climb)
    if found != plain.slide(pose, move, ground, climb) { fail Differs { what: "a climb", seed } }
  }
}

// A crowd with so many touches that their sort is shared among the cores too.
fn check_crowd(seed: u64) {
  var rng = random.new(seed)
  poses = List.filled_by(900, _ => random_pose(edit rng, spread: 3))
  moves = poses.map(_ => random_move(edit rng, 6))
  expected = plain.moving_collisions(poses, moves)
  if expected.size <= 1 << 14 { panic("the crowd has only {expected.size} touches") }
  if sprites.moving_collisions(Cast(poses).scene(), moves) != expected {
    fail Differs { what: "moving_collisions", seed }
  }
}

// Draws every level of a marked pixel in every level of a team's color, by each brush that tints.
fn check_every_tint() {
  for (alpha, step) in [(255, 1), (254, 1), (254, 2)] {
    pixels = List.filled_by(256 * step, x => {
      level = u8(x / step)
      if x % step == 0 { sprites.rgba(level, 255 - level, level ^ 85, u8(alpha)) } else { 0 }
    })

    picture = Picture { width: pixels.size, height: 1, team_mask: pixels.map(_ => true), pixels }
    sprite = picture.prepare()
    for level in 0..256 {
      team = sprites.rgba(u8(level), u8(level), u8(level), u8(level))
      var drawn = Canvas.new(picture.width + 8, 3, 0xff20_3040), expected = copy drawn
      drawn.draw(sprite.at(4, 1), team)
      plain.draw(edit expected, Pose { picture: copy picture, x: 4, y: 1, team })
      if drawn != expected { fail Differs { what: "a team's color", seed: u64(level) } }
    }
  }
}

// Draws every value of a channel at every alpha over every value. The rows are blended as long
// runs, or if `step` is 2, as soft edges.
fn check_every_blend(step: Int) {
  pixels = List.filled_by(256 * step * 256, at => {
    (level, alpha) = (u8(at / step % 256), u8(at / step / 256))
    if at % step == 0 { sprites.rgba(level, 255 - level, level ^ 85, alpha) } else { 0 }
  })

  sprite = Sprite.new(256 * step, 256, pixels)
  for under in 0..256 {
    background = sprites.rgba(u8(under), u8(under), u8(under), u8(under))
    var canvas = Canvas.new(sprite.width, sprite.height, background)
    canvas.draw(sprite.at(0, 0))
    for at, pixel in pixels {
      alpha = Int(pixel >> 24)
      for shift in 0..32 by 8 {
        over = Int(((pixel | 0xff00_0000) >> shift) & 255)
        expected = (over * alpha + under * (255 - alpha) + 127) / 255
        if ((canvas.pixels[at] >> shift) & 255) != expected {
          fail Differs { what: "a blend", seed: u64(under) }
        }
      }
    }
  }
}

// Draws a diagonal of sprites on a canvas that's large enough for the most bands that there can be.
fn check_large_canvas(seed: u64) {
  var rng = random.new(seed)
  poses = List.filled_by(24, i => {
    Pose { picture: random_picture(edit rng, 300, 300), x: 400 * (i - 2), y: 100 * (i - 2) }
  })

  var drawn = Canvas.new(8192, 2112, 0xff20_3040), expected = copy drawn
  for pose in poses { plain.draw(edit expected, pose) }
  drawn.draw_all(Cast(poses).scene())
  if drawn != expected { fail Differs { what: "a large canvas", seed } }
}

fn main() {
  check_every_blend(step: 1)
  check_every_blend(step: 2)
  check_every_tint()
  for seed in 0..u64(300) {
    check_drawing(seed, count: 8, width: 1 + Int(seed % 60), height: 1 + Int(seed % 23))
    check_scattered(seed, count: 8, width: 30, height: 30)
    check_moves(seed, count: 6, side: 80, longest: if seed % 10 == 0 { 400 } else { 40 })
    check_climbing(seed)
  }

  // These are large enough to be shared among the cores, in bands and in batches.
  for seed in 1000..u64(1005) {
    check_drawing(seed, count: 600, width: 203, height: 301)
    check_scattered(seed, count: 1100, width: 1200, height: 700)
    check_mixed_sizes(seed)
    check_heap(seed)
  }

  check_moves(2000, count: 300, side: 600, longest: 30)
  check_crowd(2001)
  check_large_canvas(2002)
}
