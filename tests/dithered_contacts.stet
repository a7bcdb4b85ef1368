// Fails if the art that's worst for runs makes a collision much slower than the plain version,
// which goes one pixel at a time. test/dithered_contacts.sh runs this.

import ./pictures { art }
import ./plain { Pose }
import ./timing { Rounds, is_within }

// Times a tile whose first row repeats one pattern, and whose other rows repeat another.
fn contact_is_quick(first: Str, others: Str) -> Bool {
  picture = art([first.repeat(128)[..128]] + [others.repeat(128)[..128]].repeat(127))
  sprite = picture.prepare()
  (a, b) = (Pose { picture: copy picture, x: 0, y: 0 }, Pose { picture, x: 96, y: 0 })
  expected = plain.contact(a, b)

  // It takes about half of the plain version's time. The rest is room for other processors.
  is_within(
    "a contact of tiles of {first} over {others}",
    limit: 2,
    () => plain.contact(a, b) == expected,
    () => sprite.at(a.x, a.y).contact(sprite.at(b.x, b.y)) == expected,
    Rounds.exactly(500),
  )
}

fn main() -> u8 {
  for first in ["#.", "##.", "#+T."] {
    if not (contact_is_quick(first, first) and contact_is_quick(first, "#")) { return 1 }
  }

  0
}
