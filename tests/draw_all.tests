import random { Rng }
import sprites { Canvas, Length, Placed, Rect }
import ./pictures { Picture, art, random_team_picture }
import ./plain { Pose }

const blue: u32 = 0xff00_00ff
const red: u32 = 0xffff_0000

// A clear picture with a few pixels of every kind scattered over it. Enough of these are worth
// drawing in bands, and are still quick to test.
fn sparse_picture(edit rng: Rng, width: Length, height: Length) -> Picture {
  var picture = random_team_picture(edit rng, width, height)
  for edit pixel in picture.pixels {
    if rng.chance(0.97) { pixel = 0 }
  }

  picture
}

test "later sprites go on top, each in its own team's color" {
  (wide, dot) = (art(["TTT"]).prepare(), art(["T"]).prepare())
  var canvas = Canvas.new(4, 1, 0)
  canvas.draw_all([wide.at(0, 0), dot.at(1, 0)], teams: [red, blue])
  expect canvas.pixels == [red, blue, red, 0]

  canvas.draw_all([wide.at(1, 0)], clip: Rect { left: 2, top: 0, right: 3, bottom: 1 })
  expect canvas.pixels == [red, blue, 0xffff_ffff, 0]
}

test "an empty scene or canvas draws nothing" {
  dot = art(["#"]).prepare()
  var canvas = Canvas.new(each(0, 2), each(0, 2), blue)
  canvas.draw_all([])
  canvas.draw_all([dot.at(2, 2), dot.at(-(1 << 60), 1 << 60)])
  expect canvas.pixels.all(pixel => pixel == blue)
}

test "a scene that's drawn in bands gives the plain version's pixels" {
  var rng = random.new(1)
  picture = sparse_picture(edit rng, 60, 70)
  sprite = picture.prepare()
  var drawn = Canvas.new(70, 100, blue), expected = copy drawn, scene = List<Placed>()
  teams = List.filled_by(40, _ => u32.wrap(rng.next()))
  for team in teams {
    (x, y, mirror_x, mirror_y) =
      (rng.below(20) - 5, rng.below(50) - 10, rng.chance(0.5), rng.chance(0.5))
    scene.push(sprite.at(x, y, mirror_x, mirror_y))
    plain.draw(edit expected, Pose { picture, x, y, mirror_x, mirror_y, team })
  }

  drawn.draw_all(scene, teams)
  expect drawn == expected
}

test "bands give the same pixels as single calls, on any canvas and with any clip" (seed: u64) {
  var rng = random.new(seed)
  (width, height) = [(8200, 1), (3, 2100), (150, 150), (40, 300)][rng.below(4)]
  sprite = sparse_picture(edit rng, min(width, 135), min(height, 135)).prepare()
  clip = Rect {
    left: rng.below(3) - 1,
    top: rng.below(height) / 4 - 1,
    right: width + 1 - rng.below(2),
    bottom: height + 1 - rng.below(height) / 4,
  }

  var together = Canvas.new(width, height, blue), singly = copy together, scene = List<Placed>()
  teams = List.filled_by(250_000 / (sprite.width * sprite.height), _ => u32.wrap(rng.next()))
  for team in teams {
    (x, y) = (rng.below(width) - sprite.width / 2, rng.below(height) - sprite.height / 2)
    placed = sprite.at(x, y, rng.chance(0.5), rng.chance(0.5))
    singly.draw(placed, team, clip)
    scene.push(placed)
  }

  together.draw_all(scene, teams, clip)
  expect together == singly
}
