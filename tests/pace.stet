// Fails if the art that's worst for runs makes a collision much slower than the plain version,
// which goes one pixel at a time. Only built code can be timed, so test/pace.sh runs this.

import ./pictures { art }
import ./plain { Pose }

// The two take turns, and the best time of each counts, so that a busy machine doesn't matter.
const rounds = 500

// Times a tile whose first row repeats one pattern, and whose other rows repeat another.
fn keeps_pace(first: Str, others: Str) -> Bool {
  picture = art([first.repeat(128)[..128]] + [others.repeat(128)[..128]].repeat(127))
  sprite = picture.prepare()
  (a, b) = (Pose { picture: copy picture, x: 0, y: 0 }, Pose { picture, x: 96, y: 0 })
  var best = 24h, plain_best = 24h
  for _ in 0..rounds {
    start = Clock.monotonic()
    found = sprite.at(a.x, a.y).contact(sprite.at(b.x, b.y))
    middle = Clock.monotonic()
    expected = plain.contact(a, b)
    (best, plain_best) = (min(best, middle - start), min(plain_best, Clock.monotonic() - middle))
    if found != expected { panic("the contact differs from the plain version's") }
  }

  Console.print("tiles of {first} over {others} take {best}, against {plain_best}")

  // It takes about half of the plain version's time. The rest is room for other processors.
  best < plain_best * 2
}

fn main() -> u8 {
  for first in ["#.", "##.", "#+T."] {
    if not (keeps_pace(first, first) and keeps_pace(first, "#")) { return 1 }
  }

  0
}
