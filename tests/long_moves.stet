// Fails if crossing empty space or pushing against a wall takes much longer as the move grows. Only
// built code can be timed, so test/long_moves.sh runs this.

import sprites { Move, Placed, Slide }
import ./pictures { block }

const short = 20_000
const long = 1_000_000_000

// The two lengths take turns, and the best time of each counts, so that a busy machine doesn't
// matter.
const rounds = 15

// `work` makes moves of some length, and says whether the answers were right.
fn keeps_pace(what: Str, work: fn(Int) -> Bool) -> Bool {
  var best = [24h, 24h]
  for _ in 0..rounds {
    for i, length in [short, long] {
      start = Clock.monotonic()
      if not work(length) { panic("{what} gives a wrong answer for {length} pixels") }
      best[i] = min(best[i], Clock.monotonic() - start)
    }
  }

  Console.print("{what} takes {best[0]}, and {best[1]} for the longest move")
  best[1] < best[0] * 3
}

// One call is too quick to time.
fn repeatedly(is_right: fn(Int) -> Bool) -> Bool {
  for i in 0..1000 {
    if not is_right(i) { return false }
  }

  true
}

fn single_moves_keep_pace() -> Bool {
  (dot, wall, floor) = (block(1, 1).prepare(), block(2, 200).prepare(), block(200, 2).prepare())
  room = [wall.at(20, -100), floor.at(-100, 20)]
  keeps_pace("a far touch", n => repeatedly(i => {
    dot.at(0, i).first_touch(Move { dx: n, dy: n }, wall.at(n - 1, n + i - 9))?.first_at.x == n - 1
  }))
    and keeps_pace("a far slide", n => repeatedly(i => {
      dot.at(0, i).slide(Move { dx: n, dy: n }, [dot.at(n - 1, n + i - 1)]).y == n + i - 1
    }))
    and keeps_pace("a push", n => repeatedly(i => {
      dot.at(0, 0).slide(Move { dx: n, dy: i % 10 }, room).x == 19
    }))
    and keeps_pace("a corner", n => repeatedly(i => {
      dot.at(0, 0).slide(Move { dx: n, dy: n - i }, room).y == 19
    }))
}

// A dot climbs a pebble on the floor. The wall beyond it is too high, and it tries that again after
// each step that the floor blocks.
fn climbs_keep_pace() -> Bool {
  (dot, wall, floor) = (block(1, 1).prepare(), block(2, 200).prepare(), block(40, 2).prepare())
  room = [floor.at(-10, 1), dot.at(5, 0), wall.at(20, -100)]
  keeps_pace("a climb and a flight", n => repeatedly(i => {
    dot.at(0, 0).slide(Move { dx: n }, room[..2], climb: 1 + i % 64).x == n
  }))
    and keeps_pace("a climb into a corner", n => repeatedly(i => {
      dot.at(0, 0).slide(Move { dx: n, dy: n - i }, room, climb: 64) is Slide { x: 19, y: 0, .. }
    }))
}

// 8,100 dots stand far apart. None that goes diagonally shares its diagonal with one that doesn't.
fn scenes_keep_pace() -> Bool {
  dot = block(1, 1).prepare()
  var scene = List<Placed>()
  for i in 0..8100 {
    scene.push(dot.at(i % 90 * 100 + i % 2 * 50, i / 90 * 100 + 25 * Int(i == 1)))
  }

  ["together", "one", "half", "outward"].all(kind => keeps_pace("a scene ({kind})", n => {
    moves = List.filled_by(scene.size, i => match kind {
      "together" => Move { dx: n, dy: n }
      "one" => if i == 1 { Move { dx: n, dy: n } } else { Move {} }
      "half" => if i % 2 == 1 { Move { dx: n, dy: n } } else { Move {} }
      else => Move { dx: (scene[i].x - 4500) * (n / 5000), dy: (scene[i].y - 4500) * (n / 5000) }
    })

    sprites.moving_collisions(scene, moves).is_empty()
  }))
}

fn main() -> u8 {
  if single_moves_keep_pace() and climbs_keep_pace() and scenes_keep_pace() { 0 } else { 1 }
}
