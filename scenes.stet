// Finds every collision in a scene, in batches of sprites that are shared among the cores.

part proofs/scenes

import parallel
import ./body { Shape }
import ./contacts { Contact, TileContact }
import ./counting { is_anywhere, is_exact }
import ./geometry { Rect }
import ./moving
import ./pairs { Cursor, Grid, Pair, batch_size, is_among, no_pairs, with_room }
import ./sprites { Placed }

pub data Collision { first: Size, second: Size, contact: Contact }

// A collision in under a third of the room, since hits are sorted and then pass between cores.
// `key` has the index within its batch of the first sprite, above the bits of the second's index.
data Hit { key: Int, contact: Kept }

// A contact between two single tiles, or else an index in the batch's `large`.
type Kept = small(TileContact) | large(u32)

data Batch { hits: List<Hit>, large: List<Contact> }

// Whether the list has each pair of sprites that touch, once and in order, with its exact contact.
pub spec fn are_collisions(found: [Collision], scene: [Placed]) -> Bool {
  (every collision in found { is_true(collision, scene) })
    and are_in_order(found)
    and every second in 0..scene.size {
      every first in 0..second {
        if collide(scene[first], scene[second]) { is_reported(found, first, second) }
      }
    }
}

pub spec fn is_true(collision: Collision, scene: [Placed]) -> Bool {
  Collision { first, second, contact } = collision
  first < second < scene.size and is_contact(contact, scene[first], scene[second])
}

pub spec fn are_in_order(found: [Collision]) -> Bool {
  every j in 0..found.size {
    every i in 0..j {
      found[i].first < found[j].first
        or (found[i].first == found[j].first and found[i].second < found[j].second)
    }
  }
}

pub spec fn is_reported(found: [Collision], first: Int, second: Int) -> Bool {
  opaque

  any i in 0..found.size { found[i].first == first and found[i].second == second }
}

pub spec fn collide(a: Placed, b: Placed) -> Bool {
  opaque

  is_anywhere((x, y) => a.meets_at(b, x, y))
}

pub spec fn is_contact(contact: Contact, a: Placed, b: Placed) -> Bool {
  opaque

  contact.count > 0 and is_exact(contact.count, contact.bounds, (x, y) => a.meets_at(b, x, y))
}

pub fn collisions(scene: [Placed]) -> List<Collision> {
  claim are_collisions(result, scene)

  count = scene.size
  shapes = if count > batch_size {
    parallel.filled_by(count, i => scene[i].figure().only_shape())
  } else {
    List.filled_by(count, i => scene[i].figure().only_shape())
  }

  prove every i in 0..count { is_shape_of(shapes[i], scene[i]) }

  batches = find_hits(shapes, scene) else return moving.still_collisions(scene)
  unpacked(batches, shapes, scene)
}

// Returns none if the scene's sizes are too mixed for a grid.
inline fn find_hits(shapes: [Shape?], scene: [Placed]) -> List<Batch>? {
  proved require are_shapes_of(shapes, scene)
  claim if result is some(batches) {
    batches.size == shapes.size.ceil_div(batch_size)
      and every number in 0..batches.size { batches[number].is_finished(number, shapes, scene) }
  }

  grid = Grid.new(shapes.size, i => bounds_of(shapes[i], scene[i]))
  if grid.is_too_coarse(shapes.size, i => bounds_of(shapes[i], scene[i])) { return none }

  var batches = List.filled_by(grid.batches(), _ => {
    Batch { hits: with_room<Hit>(5 * min(shapes.size, batch_size)), large: [] }
  })

  batches.parallel_each((number, edit slot) => {
    (batch, slow) = hits_of(grid, number, slot.hits.take(), shapes, scene)
    contacts = contacts_of(slow, number * batch_size, shapes, scene)
    slot = batch.finish(slow, contacts, number, shapes, scene)
  })

  batches
}

// A shape has its bounds with it, which saves a cache miss.
inline fn bounds_of(shape: Shape?, placed: Placed) -> Rect {
  if shape is some(single) { single.bounds() } else { placed.figure().bounds() }
}

// Returns a batch's quick hits, and the slow pairs that are left to try. Pushing in place would
// write to a cache line that neighboring batches share, so this takes the list that it fills.
inline fn hits_of(
  grid: Grid,
  number: Size,
  take room: List<Hit>,
  shapes: [Shape?],
  scene: [Placed],
) -> (Batch, List<Pair>) {
  proved require are_shapes_of(shapes, scene)
  proved require misses_none([], [], grid, Cursor {}, number, scene)
  claim terminates
  claim result.0.lacks_only(result.1, number * batch_size, shapes, scene)

  room.clear()
  var batch = Batch { hits: room, large: [] }, cursor = Cursor {}, pairs = no_pairs
  var slow = Set<Pair>()
  while not grid.is_done(number, cursor) {
    decreases (grid.entries_left(number, cursor), (1 << 56) - cursor.skipped)
    invariant batch.is_sound(number * batch_size, shapes, scene),
      misses_none(batch.hits, slow.keys(), grid, cursor, number, scene)
    invariant are_in_scene(slow.keys(), number * batch_size, scene)

    count = grid.more_pairs(number, edit cursor, edit pairs)
    batch.test(pairs[..count], edit slow, number * batch_size, shapes, scene)
  }

  (batch, slow.keys())
}

// Pairs that may take long are only put in `slow`. That's a set, since a pair of large sprites can
// be listed for many of their cells.
simd fn Batch.test(
  edit self,
  pairs: [Pair],
  edit slow: Set<Pair>,
  start: Size,
  shapes: [Shape?],
  scene: [Placed],
) {
  proved require are_shapes_of(shapes, scene)
  proved require @is_sound(start, shapes, scene),
    are_in_scene(slow.keys(), start, scene),
    every pair in pairs { pair.other > start + pair.member }
  claim @is_sound(start, shapes, scene), (old @hits).is_prefix_of(@hits)
  claim are_in_scene(slow.keys(), start, scene), every pair in old slow { slow.has(pair) }
  claim every pair in pairs { is_settled(pair, @hits, start, scene) or slow.has(pair) }

  bits = shapes.size.bit_width()
  for i, pair in pairs {
    // Every hit is true, and each pair so far that touches has one or is put aside.
    invariant @is_sound(start, shapes, scene),
      every k in 0..i {
        is_settled(pairs[k], @hits, start, scene) or slow.has(pairs[k])
      }

    invariant are_in_scene(slow.keys(), start, scene), every kept in old slow { slow.has(kept) }

    spec before = self

    // A shape has to arrive before its runs can be asked for.
    if pairs.get(i + 8) is some(later) { shapes.prefetch(later.other) }
    if pairs.get(i + 3) is some(next) and shapes[next.other] is some(shape) { shape.prefetch() }

    (first, second) = (start + pair.member, pair.other)
    key = (Int(pair.member) << bits) + second
    if is_slow(first, second, shapes, scene) {
      slow.add(pair)
    } else if shapes[first] is some(a) and shapes[second] is some(b) {
      proof shapes_stand_for_sprites(a, scene[first], b, scene[second])
      if body.contact(a, b) is some(contact) {
        proof contact_of_shapes_is_true(a.moved(contact), a, scene[first], b, scene[second])
        @hits.push(Hit { key, contact: :small(contact) })
      }
    } else if scene[first].contact(scene[second]) is some(contact) {
      prove is_contact(contact, scene[first], scene[second])

      @hits.push(Hit { key, contact: :large(u32(@large.size)) })
      @large.push(contact)
    }

    proof if @hits.size != before.hits.size {
      one_more_hit(before, self, pair, start, shapes, scene)
    }
  }
}

// Large or intricate sprites are slow to compare if they share this area. A batch's slow pairs are
// worth other cores' help once theirs add up to the second.
const least_slow_area = 2048.0
const least_helped_area = 262_144.0

inline fn is_slow(first: Size, second: Size, shapes: [Shape?], scene: [Placed]) -> Bool {
  if shapes[first] is some(a) and shapes[second] is some(b) and not body.are_intricate(a, b) {
    return false
  }

  shared_area(first, second, shapes, scene) >= least_slow_area
}

// How many pixels are within the bounds of both sprites.
inline fn shared_area(first: Size, second: Size, shapes: [Shape?], scene: [Placed]) -> F64 {
  (a, b) = (bounds_of(shapes[first], scene[first]), bounds_of(shapes[second], scene[second]))
  Rect { left, top, right, bottom } = a.intersection(b)
  F64(max(right - left, 0)) * F64(max(bottom - top, 0))
}

// One batch may have all of a scene's slow pairs, so the cores that are idle help with them.
fn contacts_of(slow: [Pair], start: Size, shapes: [Shape?], scene: [Placed]) -> List<Contact?> {
  claim are_answers_for(result, slow, start, scene)

  area = slow.sum(pair => shared_area(start + pair.member, pair.other, shapes, scene))
  if area < least_helped_area {
    slow.map(pair => contact_of(pair, start, scene))
  } else {
    parallel.filled_by(slow.size, i => contact_of(slow[i], start, scene))
  }
}

fn contact_of(pair: Pair, start: Size, scene: [Placed]) -> Contact? {
  claim terminates
  claim is_answer_for(result, pair, start, scene)

  scene[start + pair.member].contact(scene[pair.other])
}

// Adds the hits of the slow pairs, and puts them all in order.
inline fn Batch.finish(
  take self,
  slow: [Pair],
  contacts: [Contact?],
  number: Size,
  shapes: [Shape?],
  scene: [Placed],
) -> Batch {
  spec start = number * batch_size

  proved require are_shapes_of(shapes, scene), @lacks_only(slow, start, shapes, scene)
  proved require are_answers_for(contacts, slow, start, scene)
  claim terminates
  claim result.is_finished(number, shapes, scene)

  bits = shapes.size.bit_width()
  for i, pair in slow {
    invariant @lacks_only(slow[i..], start, shapes, scene)

    spec before = self
    contact = contacts[i] else continue
    key = (Int(pair.member) << bits) + pair.other
    @hits.push(Hit { key, contact: :large(u32(@large.size)) })
    @large.push(contact)
    proof one_more_hit(before, self, pair, start, shapes, scene)
  }

  @sort()
  self
}

// Each sprite's hits are already together, and most have only a few, so each hit is moved back to
// its place. A sprite with many could make that slow, and then they're all sorted afresh.
fn Batch.sort(edit self) {
  claim @large == old @large, is_sorted_from(@hits, old @hits)

  sort_by_key(edit @hits)
  spec sorted = @hits
  @hits.dedup_by(hit => hit.key)
  proof deduping_keeps_keys(sorted)
}

inline fn sort_by_key(edit hits: [Hit]) {
  claim is_permutation(hits, old hits), hits.size == old hits.size, keys_rise(hits, hits.size)

  var moves = 0
  for i in 1..hits.size {
    invariant is_permutation(hits, old hits), keys_rise(hits, i)

    spec before = hits
    hit = hits[i]
    var at = i
    while at > 0 and hits[at - 1].key > hit.key {
      invariant 0 <= at <= i, is_permutation(hits.with_item_at(at, hit), before)

      hits[at] = hits[at - 1]
      at -= 1
    }

    hits[at] = hit
    moves += i - at
    if moves > 16 * hits.size {
      hits.sort_by_int(other => other.key)
      return
    }
  }
}

fn unpacked(batches: [Batch], shapes: [Shape?], scene: [Placed]) -> List<Collision> {
  proved require shapes.size == scene.size, batches.size == shapes.size.ceil_div(batch_size)
  proved require every number in 0..batches.size {
    batches[number].is_finished(number, shapes, scene)
  }

  claim are_collisions(result, scene)

  var found = List<Collision>()
  found.reserve_exact(batches.sum(batch => batch.hits.size))
  bits = shapes.size.bit_width()
  for number, batch in batches {
    // The collisions of the earlier batches are all there, in order.
    invariant are_collisions_before(found, number * batch_size, scene)

    spec earlier = found
    for i, hit in batch.hits {
      proof hit_is_true(batch, i, number, shapes, scene)
      (first, second) = (number * batch_size + (hit.key >> bits), hit.key & ((1 << bits) - 1))
      contact = match hit.contact {
        :small(small) =>
          (shapes[first] else panic("a small contact has two shapes")).on_screen(small)
        :large(index) => batch.large[index]
      }

      found.push(Collision { first, second, contact })
    }

    proof one_more_is_unpacked(earlier, found, batch, number, shapes, scene)
  }

  found
}
