// Finds every collision in a scene, in batches of sprites that are shared among the cores.

import parallel
import ./body { Contact, Shape, TileContact }
import ./overlap { Figure }
import ./pairs { Cursor, Grid, Pair, batch_size, no_pairs, with_room }

pub data Collision { first: Size, second: Size, contact: Contact }

// A collision in under a third of the room, since hits are sorted and then pass between cores.
// `key` has the index within its batch of the first sprite, above the bits of the second's index.
data Hit { key: Int, contact: Kept }

// A contact between two single tiles, or else an index in the batch's `large`.
type Kept = small(TileContact) | large(u32)

data Batch { hits: List<Hit>, large: List<Contact> }

pub inline fn collisions(count: Size, figure_at: pure fn(Int) -> Figure) -> List<Collision> {
  shapes = if count > batch_size {
    parallel.filled_by(count, i => figure_at(i).only_shape())
  } else {
    List.filled_by(count, i => figure_at(i).only_shape())
  }

  unpacked(find_hits(shapes, figure_at), shapes)
}

inline fn find_hits(shapes: [Shape?], figure_at: pure fn(Int) -> Figure) -> List<Batch> {
  grid = Grid.new(shapes.size, i => if shapes[i] is some(shape) {
    shape.bounds()
  } else {
    figure_at(i).bounds()
  })

  var batches = List.filled_by(grid.batches(), _ => {
    Batch { hits: with_room<Hit>(5 * min(shapes.size, batch_size)), large: [] }
  })

  batches.parallel_each((number, edit slot) => {
    // Pushing in place would write to a cache line that neighboring batches share.
    var batch = Batch { hits: slot.hits.take(), large: [] }
    var cursor = Cursor {}, pairs = no_pairs
    while not grid.is_done(number, cursor) {
      count = grid.more_pairs(number, edit cursor, edit pairs)
      batch.test(pairs[..count], number * batch_size, shapes, figure_at)
    }

    batch.sort()
    slot = batch
  })

  batches
}

simd fn Batch.test(
  edit self,
  pairs: [Pair],
  start: Size,
  shapes: [Shape?],
  figure_at: pure fn(Int) -> Figure,
) {
  bits = shapes.size.bit_width()
  for i, pair in pairs {
    // A shape has to arrive before its runs can be asked for.
    if pairs.get(i + 8) is some(later) { shapes.prefetch(later.other) }
    if pairs.get(i + 3) is some(next) and shapes[next.other] is some(shape) { shape.prefetch() }

    (first, second) = (start + pair.member, pair.other)
    key = (Int(pair.member) << bits) + second
    if shapes[first] is some(a) and shapes[second] is some(b) {
      if body.contact(a, b) is some(contact) { @hits.push(Hit { key, contact: :small(contact) }) }
    } else if overlap.contact(figure_at(first), figure_at(second)) is some(contact) {
      @hits.push(Hit { key, contact: :large(u32(@large.size)) })
      @large.push(contact)
    }
  }
}

// Each sprite's hits are already together, and most have only a few, so each hit is moved back to
// its place. A sprite with many could make that slow, and then they're all sorted afresh.
fn Batch.sort(edit self) {
  var moves = 0
  edit hits = @hits[..]
  for i in 1..hits.size {
    hit = hits[i]
    var at = i
    while at > 0 and hits[at - 1].key > hit.key {
      hits[at] = hits[at - 1]
      at -= 1
    }

    hits[at] = hit
    moves += i - at
    if moves > 16 * hits.size {
      hits.sort_by_int(other => other.key)
      break
    }
  }

  @hits.dedup_by(hit => hit.key)
}

fn unpacked(batches: [Batch], shapes: [Shape?]) -> List<Collision> {
  var found = List<Collision>()
  found.reserve_exact(batches.sum(batch => batch.hits.size))
  bits = shapes.size.bit_width()
  for number, batch in batches {
    for hit in batch.hits {
      (first, second) = (number * batch_size + (hit.key >> bits), hit.key & ((1 << bits) - 1))
      contact = match hit.contact {
        :small(small) =>
          (shapes[first] else panic("a small contact has two shapes")).on_screen(small)
        :large(index) => batch.large[index]
      }

      found.push(Collision { first, second, contact })
    }
  }

  found
}
