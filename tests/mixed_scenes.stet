// Fails if `collisions` takes over twice as long as asking about the same sprites as a moving scene
// with no moves. test/mixed_scenes.sh runs this.

import sprites { Collision, Contact, Move, Placed, Rect }
import ./pictures { block }
import ./timing { is_within }

fn keeps_pace(what: Str, scene: [Placed], expected: [Collision]) -> Bool {
  moves = scene.map(_ => Move {})
  is_within(
    what,
    limit: 2,
    () => sprites.moving_collisions(scene, moves).size == expected.size,
    () => sprites.collisions(scene) == expected,
  )
}

fn dots_among_squares_keep_pace() -> Bool {
  (dot, square) = (block(1, 1).prepare(), block(2048, 2048).prepare())
  var scene = List<Placed>()
  for i in 0..100_000 { scene.push(dot.at(2 * (i % 400), 2 * (i / 400))) }
  for i in 0..100_000 {
    scene.push(square.at(2048 + 2048 * (i % 400), 2048 * (i / 400)))
  }

  scene.push(dot.at(2048, 0))

  contact = Contact { count: 1, bounds: Rect { left: 2048, top: 0, right: 2049, bottom: 1 } }
  keeps_pace("dots among squares", scene, [Collision { first: 100_000, second: 200_000, contact }])
}

fn main() -> u8 {
  if dots_among_squares_keep_pace() { 0 } else { 1 }
}
