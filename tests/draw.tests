import random { Rng }
import sprites { Canvas, Length, Rect }
import ./pictures { art, random_picture, random_team_picture }
import ./plain { Pose }
import ./poses { Cast }

const blue: u32 = 0xff00_00ff
const red: u32 = 0xffff_0000
const purple: u32 = 0xff80_007f

fn noisy_canvas(edit rng: Rng, width: Length, height: Length) -> Canvas {
  Canvas { width, height, pixels: List.filled_by(width * height, _ => u32.wrap(rng.next())) }
}

fn expect_plain_pixels(background: Canvas, pose: Pose, clip: Rect? = none) {
  placed = Cast([pose]).scene()[0]
  var drawn = copy background, expected = copy background
  match (pose.team, clip) {
    (some(team), some(rect)) => drawn.draw(placed, team, rect)
    (some(team), none) => drawn.draw(placed, team)
    (none, some(rect)) => drawn.draw(placed, clip: rect)
    (none, none) => drawn.draw(placed)
  }

  plain.draw(edit expected, pose, clip)
  expect drawn == expected
}

test "a color is 0xAARRGGBB, and is solid unless it's given an alpha" {
  expect sprites.rgba(0x11, 0x22, 0x33, 0x44) == 0x4411_2233
  expect sprites.rgba(0x11, 0x22, 0x33) == 0xff11_2233
}

test "runs are skipped, copied and blended" {
  sprite = art(["#+", ".#"]).prepare()
  var canvas = Canvas.new(3, 2, blue)
  canvas.draw(sprite.at(1, 0))
  expect canvas.pixels == [blue, red, purple, blue, blue, red]
}

test "a sprite that crosses an edge doesn't come back on the other side" {
  sprite = art(["###"]).prepare()
  var canvas = Canvas.new(3, 3, blue)
  canvas.draw(sprite.at(2, 0))
  canvas.draw(sprite.at(-2, 2))
  expect canvas.pixels == [blue, blue, red, blue, blue, blue, red, blue, blue]
}

test "a mirrored sprite stays in its picture's rectangle" {
  sprite = art(["#+.", "..."]).prepare()
  (mirror_x, mirror_y, expected) = each(
    (true, false, [blue, purple, red, blue, blue, blue]),
    (false, true, [blue, blue, blue, red, purple, blue]),
    (true, true, [blue, blue, blue, blue, purple, red]),
  )

  var canvas = Canvas.new(3, 2, blue)
  canvas.draw(sprite.at(0, 0, mirror_x, mirror_y))
  expect canvas.pixels == expected
}

test "a team's color goes on the marked pixels alone" {
  sprite = art(["#T+t."]).prepare()
  var canvas = Canvas.new(5, 2, blue)
  canvas.draw(sprite.at(0, 0), team: sprites.rgba(0, 255, 0))
  canvas.draw(sprite.at(0, 1))
  expect canvas.pixels[..5] == [red, 0xff00_ff00, purple, 0xff00_807f, blue]
  expect canvas.pixels[5..] == [red, 0xffff_ffff, purple, 0xff80_80ff, blue]
}

test "every position across every edge gives the plain version's pixels" {
  var rng = random.new(1)
  (width, height) = each((1, 1), (5, 2), (19, 5))
  (mirror_x, mirror_y) = (each(false, true), each(false, true))
  background = noisy_canvas(edit rng, width, height)
  picture = art([".+###TT####+", "++++++++++.#", "#.+##.tT..+t"])
  for y in -4..=height + 1 {
    for x in -13..=width + 1 {
      expect_plain_pixels(background, Pose { picture, x, y, mirror_x, mirror_y, team: 0x1234_5678 })
    }
  }
}

test "a run of any length leaves its neighbors alone" {
  var rng = random.new(2)
  row = each("#", "+", "T", "t").repeat(each(1..=34))
  background = noisy_canvas(edit rng, 43, 1)
  for x in 0..=43 - row.size {
    expect_plain_pixels(background, Pose { picture: art([row]), x, y: 0, team: purple })
  }
}

test "a large sprite gives the plain version's pixels, in the open and in the last corner" {
  var rng = random.new(3)
  background = noisy_canvas(edit rng, 160, 12)
  picture = random_team_picture(edit rng, 150, 10)
  (x, y) = each((1, 1), (2, 2), (3, 2), (10, 2))
  expect_plain_pixels(background, Pose { picture, x, y, mirror_y: each(false, true), team: red })
}

test "a sprite of several tiles has no seams, however it's mirrored and cut" {
  var rng = random.new(4)
  (width, height) = each((128, 3), (129, 3), (260, 2), (3, 128), (3, 129), (2, 260), (131, 130))
  picture = random_team_picture(edit rng, width, height)
  background = noisy_canvas(edit rng, width + 20, height + 2)
  (x, y) = each((9, 1), (-1, -1), (width / 2, height / 2))
  (mirror_x, mirror_y) = each((false, false), (true, false), (false, true), (true, true))
  expect_plain_pixels(background, Pose { picture, x, y, mirror_x, mirror_y, team: purple })
}

test "soft edges blend once on a canvas that's barely wider than the sprite" {
  var rng = random.new(5)
  picture = art([each("+.##+", "+...t", "t+t+t", "+")].repeat(40))
  background = noisy_canvas(edit rng, picture.width + each(0..6), 80)
  pose = Pose { picture, x: 0, y: 20, mirror_x: each(false, true), team: red }
  expect_plain_pixels(background, Pose { ..pose, mirror_y: each(false, true) })
}

test "a sprite that's far away draws nothing" {
  sprite = art(["#+"]).prepare()
  var canvas = Canvas.new(4, 4, blue)
  far = each(-(1 << 60), -(1 << 32), 1 << 32, 1 << 60)
  (x, y) = each((far, 0), (0, far), (far, far))
  canvas.draw(sprite.at(x, y, each(false, true), each(false, true)))
  expect canvas == Canvas.new(4, 4, blue)
}

test "any rectangle works as a clip" (clip: Rect) {
  picture = art(["#+#+#", "+###+", "#+.+#"])
  expect_plain_pixels(Canvas.new(4, 4, blue), Pose { picture, x: -1, y: 0 }, clip)
}

test "random scenes give the plain version's pixels" (
  seed: u64,
  is_clipped: Bool,
  has_mask: Bool,
  team: u32?,
) {
  var rng = random.new(seed)
  background = noisy_canvas(edit rng, rng.below(50), rng.below(10))
  (width, height) = (rng.below(50), rng.below(10))
  picture = if has_mask {
    random_team_picture(edit rng, width, height)
  } else {
    random_picture(edit rng, width, height)
  }

  x = rng.below(picture.width + background.width + 1) - picture.width
  y = rng.below(picture.height + background.height + 1) - picture.height
  clip = Rect {
    left: rng.below(20) - 5,
    top: rng.below(6) - 2,
    right: rng.below(60),
    bottom: rng.below(14),
  }

  pose = Pose { picture, x, y, mirror_x: rng.chance(0.5), mirror_y: rng.chance(0.5), team }
  expect_plain_pixels(background, pose, if is_clipped { clip } else { none })
}
