// Why sorting by bucket gives each entry its own place, after those that came before it.

part of pairs

// How many entries of a bucket come before the entry `n` of a batch.
spec fn seen(entries: [List<Entry>], batch: Int, n: Int, bucket: Int) -> Int {
  decreases (batch, n)
  claim result >= 0

  if 0 <= batch < entries.size and 0 < n <= entries[batch].size {
    seen(entries, batch, n - 1, bucket) + Int(entries[batch][n - 1].bucket == bucket)
  } else if 0 < batch <= entries.size and n == 0 {
    seen(entries, batch - 1, entries[batch - 1].size, bucket)
  } else {
    0
  }
}

spec fn is_earlier(batch: Int, n: Int, later_batch: Int, later_n: Int) -> Bool {
  batch < later_batch or (batch == later_batch and n < later_n)
}

proof fn entry_is_seen_later(
  entries: [List<Entry>],
  batch: Int,
  n: Int,
  later_batch: Int,
  later_n: Int,
) {
  require 0 <= batch < entries.size,
    0 <= n < entries[batch].size,
    is_earlier(batch, n, later_batch, later_n)
  require later_batch <= entries.size,
    later_n == 0 or (later_batch < entries.size and 0 < later_n <= entries[later_batch].size)
  decreases (later_batch, later_n)
  claim seen(entries, batch, n, entries[batch][n].bucket)
    < seen(entries, later_batch, later_n, entries[batch][n].bucket)

  if later_n == 0 {
    entry_is_seen_later(entries, batch, n, later_batch - 1, entries[later_batch - 1].size)
  } else if is_earlier(batch, n, later_batch, later_n - 1) {
    entry_is_seen_later(entries, batch, n, later_batch, later_n - 1)
  }
}

// Whether each bucket's entries fit before the next bucket starts.
spec fn leave_room(starts: [Size], entries: [List<Entry>]) -> Bool {
  opaque

  every later in 0..starts.size {
    every earlier in 0..later {
      starts[earlier] + seen(entries, entries.size, 0, earlier) <= starts[later]
    }
  }
}

spec fn place_of(entries: [List<Entry>], starts: [Size], batch: Int, n: Int) -> Int {
  require 0 <= batch < entries.size, 0 <= n < entries[batch].size

  (starts.get(entries[batch][n].bucket) else 0) + seen(entries, batch, n, entries[batch][n].bucket)
}

spec fn are_places(places: [Size], entries: [List<Entry>], starts: [Size], batch: Int) -> Bool {
  0 <= batch < entries.size
    and places.size == entries[batch].size
    and every n in 0..places.size { places[n] == place_of(entries, starts, batch, n) }
}

spec fn is_placed(
  entries: [List<Entry>],
  starts: [Size],
  footprints: [Footprint],
  owners: [Size],
  batch: Int,
  n: Int,
) -> Bool {
  require 0 <= batch < entries.size, 0 <= n < entries[batch].size

  (entry, place) = (entries[batch][n], place_of(entries, starts, batch, n))
  entry.bucket < starts.size
    and 0 <= place < footprints.size
    and place < owners.size
    and footprints[place] == entry.footprint
    and owners[place] == batch * batch_size + entry.member
}

spec fn are_placed(
  entries: [List<Entry>],
  starts: [Size],
  footprints: [Footprint],
  owners: [Size],
  end_batch: Int,
  end_n: Int,
) -> Bool {
  every batch in 0..entries.size {
    every n in 0..entries[batch].size {
      if is_earlier(batch, n, end_batch, end_n) {
        is_placed(entries, starts, footprints, owners, batch, n)
      }
    }
  }
}

proof fn places_differ(
  entries: [List<Entry>],
  starts: [Size],
  batch: Int,
  n: Int,
  later_batch: Int,
  later_n: Int,
) {
  require 0 <= batch < entries.size,
    0 <= n < entries[batch].size,
    is_earlier(batch, n, later_batch, later_n)
  require later_batch < entries.size,
    0 <= later_n < entries[later_batch].size,
    leave_room(starts, entries)
  require entries[batch][n].bucket < starts.size, entries[later_batch][later_n].bucket < starts.size
  claim place_of(entries, starts, batch, n) != place_of(entries, starts, later_batch, later_n)

  entry_is_seen_later(entries, batch, n, later_batch, later_n)
}

proof fn one_more_is_placed(
  entries: [List<Entry>],
  starts: [Size],
  footprints: [Footprint],
  owners: [Size],
  new_footprints: [Footprint],
  new_owners: [Size],
  batch: Int,
  n: Int,
) {
  require 0 <= batch < entries.size, 0 <= n < entries[batch].size, leave_room(starts, entries)
  require are_placed(entries, starts, footprints, owners, batch, n)
  require is_placed(entries, starts, new_footprints, new_owners, batch, n)
  require new_footprints.size == footprints.size, new_owners.size == owners.size
  require every at in 0..footprints.size {
    at == place_of(entries, starts, batch, n) or new_footprints[at] == footprints[at]
  }

  require every at in 0..owners.size {
    at == place_of(entries, starts, batch, n) or new_owners[at] == owners[at]
  }

  claim are_placed(entries, starts, new_footprints, new_owners, batch, n + 1)

  prove every b in 0..entries.size {
    every m in 0..entries[b].size {
      if is_earlier(b, m, batch, n) { is_placed(entries, starts, new_footprints, new_owners, b, m) }
    }
  } by {
    places_differ(entries, starts, b, m, batch, n)
  }
}

// Whether each entry has been copied to its place, and those of a bucket are in order there.
spec fn Grid.is_sorted(self) -> Bool {
  @places.size == @entries.size
    and (every batch in 0..@entries.size { @places[batch].size == @entries[batch].size })
    and every batch in 0..@entries.size {
      every n in 0..@entries[batch].size {
        (entry, place) = (@entries[batch][n], @places[batch][n])
        @footprints.get(place) == entry.footprint
          and place < @owners.size
          and @owners[place] == batch * batch_size + entry.member
          and place < (@bucket_ends.get(entry.bucket) else 0)
          and every b in 0..@entries.size {
            every m in 0..@entries[b].size {
              if is_earlier(b, m, batch, n) and @entries[b][m].bucket == entry.bucket {
                @places[b][m] < place
              }
            }
          }
      }
    }
}
