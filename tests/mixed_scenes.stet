// Fails if `collisions` takes over twice as long as asking about the same sprites as a moving scene
// with no moves. test/mixed_scenes.sh runs this.

import random { Rng }
import sprites { Collision, Contact, Length, Move, Placed, Rect, Sprite }
import ./pictures { block }
import ./timing { is_within }

fn is_near_moving_time(what: Str, scene: [Placed], expected: [Collision]) -> Bool {
  moves = scene.map(_ => Move {})
  is_within(
    what,
    limit: 2,
    () => sprites.moving_collisions(scene, moves).size == expected.size,
    () => sprites.collisions(scene) == expected,
  )
}

fn dots_among_squares_are_quick() -> Bool {
  (dot, square) = (block(1, 1).prepare(), block(2048, 2048).prepare())
  var scene = List<Placed>()
  for i in 0..100_000 { scene.push(dot.at(2 * (i % 400), 2 * (i / 400))) }
  for i in 0..100_000 {
    scene.push(square.at(2048 + 2048 * (i % 400), 2048 * (i / 400)))
  }

  scene.push(dot.at(2048, 0))

  contact = Contact { count: 1, bounds: Rect { left: 2048, top: 0, right: 2049, bottom: 1 } }
  is_near_moving_time("dots among squares", scene, [
    Collision { first: 100_000, second: 200_000, contact },
  ])
}

table Kind  | width: Length | height: Length | is_dithered: Bool {
  dot       | 1             | 1              | false
  tile      | 16            | 16             | false
  square    | 2048          | 2048           | false
  beam      | 2048          | 1              | false
  pole      | 1             | 2048           | false
  mesh      | 128           | 128            | true
  wide_mesh | 20_000        | 128            | true
  tall_mesh | 128           | 20_000         | true
}

fn Kind.prepare(self) -> Sprite {
  var picture = block(@width, @height)
  for at, edit pixel in picture.pixels {
    if @is_dithered and (at % @width + at / @width) % 2 == 1 { pixel = 0 }
  }

  picture.prepare()
}

// The crowd is roughly square, and its sprites are `gap` apart.
fn add_crowd(edit scene: List<Placed>, sprite: Sprite, count: Size, gap: Int, left: Int) {
  from sprite

  columns = max((count * sprite.height / sprite.width).isqrt(), 1)
  for i in 0..count {
    scene.push(
      sprite.at(left + i % columns * (sprite.width + gap), i / columns * (sprite.height + gap))
    )
  }
}

// Two or three crowds of any kinds and sizes, which are far apart.
fn crowds_are_quick(prepared: [Sprite], edit rng: Rng) -> Bool {
  var scene = List<Placed>(), what = "crowds of"
  for crowd in 0..2 + rng.below(2) {
    kind = Kind.all[rng.below(if crowd == 0 { 2 } else { Kind.all.size })]
    count = [30, 300, 3000, 30_000][rng.below(4)]
    add_crowd(edit scene, prepared[Int(kind)], count, gap: rng.below(3), left: crowd << 32)
    what.add(" {count} {kind}")
  }

  if rng.chance(0.5) { rng.shuffle(edit scene) }
  is_near_moving_time(what, scene, [])
}

// A few sprites of two kinds are heaped on one spot, beside a crowd of dots.
fn heap_is_quick(prepared: [Sprite], edit rng: Rng) -> Bool {
  (kinds, count) = (List.filled_by(2, _ => Kind.all[2 + rng.below(6)]), [2, 6, 24][rng.below(3)])
  var scene = List<Placed>()
  for i in 0..count {
    sprite = prepared[Int(kinds[i % 2])]
    scene.push(sprite.at(rng.below(9) - sprite.width / 2, rng.below(9) - sprite.height / 2))
  }

  expected = sprites.moving_collisions(scene, scene.map(_ => Move {})).map(hit => {
    Collision { first: hit.first, second: hit.second, contact: hit.touch.contact }
  })

  dots = [500, 3000][rng.below(2)]
  add_crowd(edit scene, prepared[Int(Kind.dot)], dots, gap: 1, left: 1 << 32)
  is_near_moving_time(
    "a heap of {count} {kinds[0]} and {kinds[1]} beside {dots} dots",
    scene,
    expected,
  )
}

fn main() -> u8 {
  var verdicts: List<Bool> = [dots_among_squares_are_quick()], rng = random.new(1)
  prepared = Kind.all.map(kind => kind.prepare())
  for _ in 0..40 { verdicts.push(crowds_are_quick(prepared, edit rng)) }
  for _ in 0..20 { verdicts.push(heap_is_quick(prepared, edit rng)) }

  if verdicts.has(false) { 1 } else { 0 }
}
