// Plays a busy game at 1920 x 1080, and times each part of a frame. Its checksums go to standard
// output and its times to standard error, so that `stet profile` can compare two builds.
//
// Usage: game [FRAMES [singly | moving]]. With `singly`, each sprite is drawn by a call of its own.
// With `moving`, each frame also tries a move for every sprite, of up to 30 pixels each way.

import random { Rng }
import sprites { Canvas, Move, Pixel, Placed, Sprite }
import ./art { Kind }

const screen_width = 1920
const screen_height = 1080
const teams: [Pixel; 4] = [0xffe0_4030, 0xff30_80f0, 0xff40_d060, 0xfff0_d020]
const fights = [(400, 300), (1400, 250), (950, 560), (350, 850), (1550, 800)]
const fight_radius = 130
const questions = 500
const longest_move = 30

// One direction of an actor's movement. It turns back at the ends of its range.
data Track { at: Int, speed: Int, low: Int, high: Int }

fn Track.new(edit rng: Rng, low: Int, high: Int) -> Track {
  Track { at: low + rng.below(high - low), speed: rng.below(9) - 4, low, high }
}

fn Track.step(edit self) {
  if not (@low <= @at + @speed < @high) { @speed = -@speed }
  @at += @speed
}

data Actor {
  kind: Kind,
  picture: Size,
  x: Track,
  y: Track,
  mirror_x: Bool,
  mirror_y: Bool,
  team: Pixel,
}

// A quarter of the actors stay in a fight. The others roam the screen, and a little beyond it.
fn Actor.new(edit rng: Rng, kind: Kind, picture: Size, sprite: Sprite) -> Actor {
  (fight_x, fight_y) = fights[rng.below(fights.size)]
  (left, top) = (fight_x - sprite.width / 2, fight_y - sprite.height / 2)
  (x, y) = if rng.chance(0.25) {
    (
      Track.new(edit rng, left - fight_radius, left + fight_radius),
      Track.new(edit rng, top - fight_radius, top + fight_radius),
    )
  } else {
    (
      Track.new(edit rng, -sprite.width, screen_width),
      Track.new(edit rng, -sprite.height, screen_height),
    )
  }

  mirror_x = rng.chance(0.5)
  team = if kind is :character { teams[rng.below(teams.size)] } else { 0xffff_ffff }
  Actor { kind, picture, x, y, mirror_x, mirror_y: mirror_x and rng.chance(0.25), team }
}

fn timed<E>(edit total: Duration, work: fn() fails E) fails E {
  start = Clock.monotonic()
  work()
  total += Clock.monotonic() - start
}

fn ms(time: Duration) -> Text { "{(time.float_seconds() * 1000.0).to_fixed(3)}ms" }

fn mixed(sum: u64, n: Int) -> u64 { (sum ^ u64.wrap(n)) *% 0x100_0000_01b3 }

data Moving {
  rng: Rng,
  colliding: Duration = 0s,
  sliding: Duration = 0s,
  touches: Int = 0,
  sum: u64 = 0,
}

// Finds every touch on the way, and slides each character among the rocks.
fn Moving.play(edit self, scene: [Placed], actors: [Actor]) {
  moves = scene.map(_ => Move {
    dx: @rng.below(2 * longest_move + 1) - longest_move,
    dy: @rng.below(2 * longest_move + 1) - longest_move,
  })

  var hits = List<sprites.MovingCollision>(), rocks = List<Placed>(), sum = @sum
  timed(edit @colliding, () => { hits = sprites.moving_collisions(scene, moves) })
  for hit in hits {
    sum = mixed(sum, (hit.first << 40) + (hit.second << 20) + hit.touch.contact.count)
    sum = mixed(sum, (hit.touch.first_at.x << 20) + hit.touch.second_at.y)
  }

  for i, actor in actors {
    if actor.kind is :rock { rocks.push(scene[i]) }
  }

  timed(edit @sliding, () => {
    for i, actor in actors {
      if actor.kind is not :character { continue }

      slide = scene[i].slide(moves[i], rocks)
      sum = mixed(sum, (slide.x << 20) + slide.y)
    }
  })

  (@touches, @sum) = (@touches + hits.size, sum)
}

fn main() {
  frames = Env.args().first()?.to_int() else 600
  is_singly = Env.args().get(1) == "singly"
  is_moving = Env.args().get(1) == "moving"

  var rng = random.new(1), prepared = List<Sprite>(), actors = List<Actor>(), preparing = 0s
  for kind in Kind.all {
    first = prepared.size
    for _ in 0..kind.pictures {
      picture = art.paint(kind, edit rng)
      timed(edit preparing, () => prepared.push(picture.prepare()))
    }

    for i in 0..kind.sprites {
      picture = first + i % kind.pictures
      actors.push(Actor.new(edit rng, kind, picture, prepared[picture]))
    }
  }

  rng.shuffle(edit actors)
  colors = actors.map(actor => actor.team)

  var canvas = Canvas.new(screen_width, screen_height, 0xff20_3040)
  var drawing = 0s, colliding = 0s, asking = 0s, playing = 0s
  var collisions = 0, contact_sum: u64 = 0, touching = 0, nearby = List<(Int, Int)>()
  var moving = Moving { rng: random.new(2) }
  timed(edit playing, () => {
    for _ in 0..frames {
      var scene = List<Placed>()
      for edit actor in actors {
        actor.x.step()
        actor.y.step()
        scene.push(
          prepared[actor.picture].at(actor.x.at, actor.y.at, actor.mirror_x, actor.mirror_y)
        )
      }

      timed(edit drawing, () => {
        if is_singly {
          for i, placed in scene { canvas.draw(placed, colors[i]) }
        } else {
          canvas.draw_all(scene, colors)
        }
      })

      var hits = List<sprites.Collision>()
      timed(edit colliding, () => { hits = sprites.collisions(scene) })
      collisions += hits.size
      for hit in hits {
        sprites.Rect { left, top, right, bottom } = hit.contact.bounds
        place = left + 3 * top + 5 * right + 7 * bottom
        contact_sum =
          mixed(contact_sum, (hit.first << 40) + (hit.second << 20) + hit.contact.count * place)
      }

      timed(edit asking, () => {
        for (i, j) in nearby { touching += Int(scene[i].touches(scene[j])) }
      })

      if is_moving { moving.play(scene, actors) }

      // Sprites that touch now will still be near each other in the next frame.
      nearby = List.filled_by(questions, _ => {
        hit = hits[rng.below(hits.size)]
        (Int(hit.first), Int(hit.second))
      })
    }
  })

  var pixel_sum: u64 = 0
  for pixel in canvas.pixels { pixel_sum = mixed(pixel_sum, pixel) }
  Console.print("pixels {pixel_sum.hex(16)}")
  Console.print("{collisions} collisions {contact_sum.hex(16)}")
  Console.print("{touching} pairs touched")

  Log.line("prepare {ms(preparing)}, and then for each frame:")
  Log.line(
    "draw {ms(drawing / frames)}, collide {ms(colliding / frames)}, ask {ms(asking / frames)}, all {ms(playing / frames)}"
  )

  if is_moving {
    Console.print("{moving.touches} touches on the way {moving.sum.hex(16)}")
    Log.line("move {ms(moving.colliding / frames)}, slide {ms(moving.sliding / frames)}")
  }
}
