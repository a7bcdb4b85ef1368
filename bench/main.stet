// Times a frame of thousands of sprites on a 1920 x 1080 screen, beside code that goes one pixel at
// a time. It also checks that both give the same answers, and exits with 1 if they don't.

import random
import sprites { Canvas, Length, Pixel, Placed, Sprite }

const screen_width = 1920
const screen_height = 1080

data Picture { size: Length, pixels: List<Pixel>, team_mask: List<Bool> }
data Actor { picture: Size, x: Int, y: Int, mirror_x: Bool, team: Pixel }

// A star with a soft edge and a team's badge in the middle. Over half of its square is empty.
fn star(size: Length, points: Int) -> Picture {
  var pixels = List<Pixel>(), team_mask = List<Bool>()
  for y in 0..size {
    for x in 0..size {
      (dx, dy) = (F64(2 * x + 1 - size) / 2.0, F64(2 * y + 1 - size) / 2.0)
      distance = (dx * dx + dy * dy).sqrt()
      radius = F64(size) * (0.35 + 0.12 * (dy.atan2(dx) * F64(points)).sin())
      alpha = ((radius - distance) * 255.0).to_int_clamped(0, 255)
      pixels.push(sprites.rgba(u8.wrap(x * 5), u8.wrap(y * 5), 200, u8(alpha)))
      team_mask.push(distance < F64(size) / 8.0)
    }
  }

  Picture { size, pixels, team_mask }
}

// Returns the index of the picture's pixel that's on the screen's (x, y).
fn Actor.index(self, size: Length, x: Int, y: Int) -> Int {
  (y - @y) * size + if @mirror_x { size - 1 - (x - @x) } else { x - @x }
}

fn plain_draw(edit canvas: Canvas, picture: Picture, actor: Actor) {
  for y in max(actor.y, 0)..min(actor.y + picture.size, canvas.height) {
    for x in max(actor.x, 0)..min(actor.x + picture.size, canvas.width) {
      (from, to) = (actor.index(picture.size, x, y), y * canvas.width + x)
      pixel = picture.pixels[from]
      alpha = pixel >> 24
      if alpha == 0 { continue }

      var blended: Pixel = 0xff00_0000
      for shift in 0..24 by 8 {
        var over = (pixel >> shift) & 255
        if picture.team_mask[from] { over = (over * ((actor.team >> shift) & 255) + 127) / 255 }
        under = (canvas.pixels[to] >> shift) & 255
        blended |= ((over * alpha + under * (255 - alpha) + 127) / 255) << shift
      }

      canvas.pixels[to] = blended
    }
  }
}

// Lists each pair that touches, with its count of pixels.
fn plain_collisions(pictures: [Picture], actors: [Actor]) -> List<(Int, Int, Int)> {
  var found = List<(Int, Int, Int)>()
  for i, a in actors {
    p = pictures[a.picture]
    for j in i + 1..actors.size {
      b = actors[j]
      q = pictures[b.picture]
      var count = 0
      for y in max(a.y, b.y)..min(a.y + p.size, b.y + q.size) {
        for x in max(a.x, b.x)..min(a.x + p.size, b.x + q.size) {
          both = p.pixels[a.index(p.size, x, y)] & q.pixels[b.index(q.size, x, y)]
          count += Int((both >> 24) == 255)
        }
      }

      if count > 0 { found.push((i, j, count)) }
    }
  }

  found
}

fn best_time<E>(rounds: Int, work: fn() fails E) -> Text {
  var best = 24h
  for _ in 0..rounds {
    start = Clock.monotonic()
    work()
    best = min(best, Clock.monotonic() - start)
  }

  "{(best.float_seconds() * 1000.0).to_fixed(2)} ms"
}

// Returns whether the runs gave the plain code's answers.
fn compare(count: Size, size: Length, rounds: Int) -> Bool {
  var rng = random.new(1)
  pictures = List.filled_by(16, i => star(size - 4 + i / 2, 3 + i % 4))
  actors = List.filled_by(count, _ => Actor {
    picture: rng.below(pictures.size),
    x: rng.below(screen_width + size) - size,
    y: rng.below(screen_height + size) - size,
    mirror_x: rng.chance(0.5),
    team: u32.wrap(rng.next()),
  })

  var prepared = List<Sprite>()
  prepare_time = best_time(1, () => {
    prepared = pictures.map(p => Sprite.new(p.size, p.size, p.pixels, p.team_mask))
  })

  var scene = List<Placed>()
  for a in actors { scene.push(prepared[a.picture].at(a.x, a.y, a.mirror_x)) }

  var drawn = Canvas.new(screen_width, screen_height, 0xff20_3040), expected = copy drawn
  draw_time = best_time(rounds, () => {
    for i, placed in scene { drawn.draw(placed, actors[i].team) }
  })

  var drawn_together = copy expected
  teams = actors.map(actor => actor.team)
  draw_all_time = best_time(rounds, () => drawn_together.draw_all(scene, teams))

  plain_draw_time = best_time(rounds, () => {
    for actor in actors { plain_draw(edit expected, pictures[actor.picture], actor) }
  })

  var found = List<sprites.Collision>(), expected_pairs = List<(Int, Int, Int)>()
  collide_time = best_time(rounds, () => { found = sprites.collisions(scene) })
  plain_collide_time = best_time(1, () => { expected_pairs = plain_collisions(pictures, actors) })

  Console.print("{count} sprites of about {size} x {size}, with {found.size} collisions")
  Console.print("  prepare  {prepare_time} for {pictures.size} pictures")
  Console.print(
    "  draw     {draw_time}, or {draw_all_time} all together, against {plain_draw_time}"
  )
  Console.print("  collide  {collide_time}, against {plain_collide_time}")
  drawn == expected
    and drawn_together == expected
    and found.map(c => (Int(c.first), Int(c.second), c.contact.count)) == expected_pairs
}

fn main() -> u8 {
  for (count, size) in [(5000, 16), (2000, 32), (5000, 32), (2000, 64), (100, 512)] {
    if not compare(count, size, rounds: 10) {
      Log.line("the runs and the plain code disagree")
      return 1
    }
  }

  0
}
