// Fails if crossing empty space or pushing against a wall takes much longer as the move grows.
// test/long_moves.sh runs this.

import sprites { Move, Placed, Slide }
import ./pictures { block }
import ./timing { Rounds, is_within }

const short = 20_000
const long = 1_000_000_000

// `work` makes moves of some length, and says whether the answers were right.
fn length_adds_little(what: Str, work: readonly fn(Int) -> Bool) -> Bool {
  is_within(
    "{what}, with the longest move,",
    limit: 3,
    () => work(short),
    () => work(long),
    Rounds.exactly(15),
  )
}

// One call is too quick to time.
fn repeatedly(is_right: fn(Int) -> Bool) -> Bool {
  for i in 0..1000 {
    if not is_right(i) { return false }
  }

  true
}

fn single_moves_are_quick() -> Bool {
  (dot, wall, floor) = (block(1, 1).prepare(), block(2, 200).prepare(), block(200, 2).prepare())
  room = [wall.at(20, -100), floor.at(-100, 20)]
  length_adds_little("a far touch", n => repeatedly(i => {
    dot.at(0, i).first_touch(Move { dx: n, dy: n }, wall.at(n - 1, n + i - 9))?.first_at.x == n - 1
  }))
    and length_adds_little("a far slide", n => repeatedly(i => {
      dot.at(0, i).slide(Move { dx: n, dy: n }, [dot.at(n - 1, n + i - 1)]).y == n + i - 1
    }))
    and length_adds_little("a push", n => repeatedly(i => {
      dot.at(0, 0).slide(Move { dx: n, dy: i % 10 }, room).x == 19
    }))
    and length_adds_little("a corner", n => repeatedly(i => {
      dot.at(0, 0).slide(Move { dx: n, dy: n - i }, room).y == 19
    }))
}

// A dot climbs a pebble on the floor. The wall beyond it is too high, and it tries that again after
// each step that the floor blocks.
fn climbs_are_quick() -> Bool {
  (dot, wall, floor) = (block(1, 1).prepare(), block(2, 200).prepare(), block(40, 2).prepare())
  room = [floor.at(-10, 1), dot.at(5, 0), wall.at(20, -100)]
  length_adds_little("a climb and a flight", n => repeatedly(i => {
    dot.at(0, 0).slide(Move { dx: n }, room[..2], climb: 1 + i % 64).x == n
  }))
    and length_adds_little("a climb into a corner", n => repeatedly(i => {
      dot.at(0, 0).slide(Move { dx: n, dy: n - i }, room, climb: 64) is Slide { x: 19, y: 0, .. }
    }))
}

// 8,100 dots stand far apart. None that goes diagonally shares its diagonal with one that doesn't.
fn scenes_are_quick() -> Bool {
  dot = block(1, 1).prepare()
  var scene = List<Placed>()
  for i in 0..8100 {
    scene.push(dot.at(i % 90 * 100 + i % 2 * 50, i / 90 * 100 + 25 * Int(i == 1)))
  }

  ["together", "one", "half", "outward"].all(kind => length_adds_little("a scene ({kind})", n => {
    moves = List.filled_by(scene.size, i => match kind {
      "together" => Move { dx: n, dy: n }
      "one" => if i == 1 { Move { dx: n, dy: n } } else { Move {} }
      "half" => if i % 2 == 1 { Move { dx: n, dy: n } } else { Move {} }
      else => Move { dx: (scene[i].x - 4500) * (n / 5000), dy: (scene[i].y - 4500) * (n / 5000) }
    })

    sprites.moving_collisions(scene, moves).is_empty()
  }))
}

fn main() -> u8 {
  if single_moves_are_quick() and climbs_are_quick() and scenes_are_quick() { 0 } else { 1 }
}
