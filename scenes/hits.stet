// How a batch keeps the collisions that it finds.

part of scenes

// A collision in under a third of the room, since hits are sorted and then pass between cores.
data Hit { key: Int, contact: Kept }

// A quick pair of single tiles has a small contact, which fits in its hit. Any other pair's contact
// is kept whole, at this index in the batch's list of those.
type Kept = small(TileContact) | whole(u32)

data Hits { list: List<Hit>, whole: List<Contact> }

// A key has the pair's member above the bits of the other's index, so keys sort as collisions do.
inline fn Scene.key_of(self, pair: Pair) -> Int {
  claim if pair.other < @size() { @is_key_of(result, pair) }

  key = (Int(pair.member) << @size().bit_width()) + pair.other
  proof if pair.other < @size() { key_has_its_parts(key, pair, @size()) }
  key
}

// Returns the member and the other's index again.
inline fn Scene.parts_of(self, key: Int) -> (Int, Int) {
  claim result == (member_in(key, @size()), other_in(key, @size()))

  bits = @size().bit_width()
  (key >> bits, key & ((1 << bits) - 1))
}

inline fn Hits.add_whole(edit self, key: Int, contact: Contact) {
  @list.push(Hit { key, contact: :whole(u32(@whole.size)) })
  @whole.push(contact)
}

// Each sprite's hits are already together, and most have only a few, so each hit is moved back to
// its place. A sprite with many could make that slow, and then they're all sorted afresh.
fn Hits.sort(edit self) {
  claim @whole == old @whole, is_sorted_from(@list, old @list)

  sort_by_key(edit @list)
  spec sorted = @list
  @list.dedup_by(hit => hit.key)
  proof deduping_keeps_keys(sorted)
}

inline fn sort_by_key(edit hits: [Hit]) {
  claim is_permutation(hits, old hits), hits.size == old hits.size, keys_rise(hits, hits.size)

  var moves = 0
  for i in 1..hits.size {
    invariant is_permutation(hits, old hits), keys_rise(hits, i)

    spec before = hits
    hit = hits[i]
    var at = i
    while at > 0 and hits[at - 1].key > hit.key {
      invariant 0 <= at <= i, is_permutation(hits.with_item_at(at, hit), before)

      hits[at] = hits[at - 1]
      at -= 1
    }

    hits[at] = hit
    moves += i - at
    if moves > 16 * hits.size {
      hits.sort_by_int(other => other.key)
      return
    }
  }
}
