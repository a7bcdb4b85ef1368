// Finds every collision in a scene, in batches of sprites that are shared among the cores.

import parallel
import cpu/simd512
import ./body { Contact, Shape, TileContact }
import ./overlap { Figure }
import ./pairs { Grid, Pair, batch_size }

pub data Collision { first: Size, second: Size, contact: Contact }

// A collision in under a third of the room, since hits are sorted and then pass between cores.
// `key` has the index within its batch of the first sprite, above the bits of the second's index.
data Hit { key: Int, contact: Kept }

// A contact between two single tiles, or else an index in the batch's `large`.
type Kept = small(TileContact) | large(u32)

data Batch { hits: List<Hit>, large: List<Contact> }

pub inline fn collisions(count: Size, figure_at: pure fn(Int) -> Figure) -> List<Collision> {
  shapes = if count > batch_size {
    parallel.filled_by(count, i => figure_at(i).only_shape())
  } else {
    List.filled_by(count, i => figure_at(i).only_shape())
  }

  grid = Grid.new(count, i => if shapes[i] is some(shape) {
    shape.bounds()
  } else {
    figure_at(i).bounds()
  })

  batches = parallel.filled_by(grid.batches(), batch => {
    test_pairs(grid.pairs(batch), batch * batch_size, shapes, figure_at)
  })

  unpacked(batches, shapes)
}

simd fn test_pairs(
  pairs: [Pair],
  start: Size,
  shapes: [Shape?],
  figure_at: pure fn(Int) -> Figure,
) -> Batch {
  simd512.enable()

  var hits = List<Hit>(), large = List<Contact>()
  hits.reserve(pairs.size)
  bits = shapes.size.bit_width()
  for i, pair in pairs {
    // A shape has to arrive before its runs can be asked for.
    if pairs.get(i + 8) is some(later) { shapes.prefetch(later.other) }
    if pairs.get(i + 3) is some(next) and shapes[next.other] is some(shape) { shape.prefetch() }

    (first, second) = (start + pair.member, pair.other)
    key = (Int(pair.member) << bits) + second
    if shapes[first] is some(a) and shapes[second] is some(b) {
      if body.contact(a, b) is some(contact) { hits.push(Hit { key, contact: :small(contact) }) }
    } else if overlap.contact(figure_at(first), figure_at(second)) is some(contact) {
      hits.push(Hit { key, contact: :large(u32(large.size)) })
      large.push(contact)
    }
  }

  hits.sort_by_int(hit => hit.key)
  hits.dedup_by(hit => hit.key)
  Batch { hits, large }
}

fn unpacked(batches: [Batch], shapes: [Shape?]) -> List<Collision> {
  var found = List<Collision>()
  found.reserve_exact(batches.sum(batch => batch.hits.size))
  bits = shapes.size.bit_width()
  for number, batch in batches {
    for hit in batch.hits {
      (first, second) = (number * batch_size + (hit.key >> bits), hit.key & ((1 << bits) - 1))
      contact = match hit.contact {
        :small(small) =>
          (shapes[first] else panic("a small contact has two shapes")).on_screen(small)
        :large(index) => batch.large[index]
      }

      found.push(Collision { first, second, contact })
    }
  }

  found
}
