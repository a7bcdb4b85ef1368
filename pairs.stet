// Finds which of many rectangles may overlap, without trying every pair.
//
// The plane is cut into cells, and each rectangle gets an entry for each cell that it reaches. The
// cells are hashed into buckets, so the world can be any size. A bucket's entries are in order of
// their rectangles' indexes, so each is compared with just those after it, several at a time.

part proofs/buckets, proofs/cells, proofs/listing

import masks
import parallel
import splitmix
import ./geometry { Rect }

// So many rectangles are one job for a core.
pub const batch_size = 256

const lanes = 32

// A rectangle's part of a cell, in 64ths of the cell and rounded outward. From the lowest, its
// bytes are the margins at the left, top, right and bottom. The top bit of the first two is set if
// the rectangle began in a cell further left, or further up.
type Footprint = u32 where it < 1 << 30

const margin_bits = 6
const widest_margin = 63
const began_earlier: Footprint = 0x0000_8080
const just_margins: Footprint = 0x3f3f_3f3f
const too_wide: u32 = 0x4040_4040

// `member` is the rectangle's index within its batch.
data Entry { bucket: u32, footprint: Footprint, member: u8 }

pub type Grid {
  // Each batch's entries, and the index of each in the two lists below.
  entries: List<List<Entry>>,
  places: List<List<Size>>,
  // These are in order of their buckets. The footprints are padded, to be read `lanes` at a time.
  footprints: List<Footprint>,
  owners: List<Size>,
  bucket_ends: List<Size>,
}

// Totals over the rectangles that aren't empty.
data Sizes { count: F64 = 0.0, widths: F64 = 0.0, heights: F64 = 0.0, areas: F64 = 0.0 }

fn Sizes.plus(self, other: Sizes) -> Sizes {
  Sizes {
    count: @count + other.count,
    widths: @widths + other.widths,
    heights: @heights + other.heights,
    areas: @areas + other.areas,
  }
}

inline fn Sizes.of(rect: Rect) -> Sizes {
  (width, height) = (F64(max(rect.right - rect.left, 0)), F64(max(rect.bottom - rect.top, 0)))
  Sizes {
    count: F64(Int(width * height > 0.0)),
    widths: width,
    heights: height,
    areas: width * height,
  }
}

type CellBits = Int where margin_bits <= it < 63

// A cell is 2^x by 2^y pixels, and there are 2^bucket_bits buckets.
data Layout { x: CellBits, y: CellBits, bucket_bits: Int where 1 <= it <= 32 }

// A cell is at least four times as wide and as high as the mean rectangle, and has at least its
// area. So there are at most six entries for each rectangle, however their sizes vary.
fn Layout.new(sizes: Sizes, count: Size) -> Layout {
  divisor = max(sizes.count, 1.0)
  side = (sizes.areas / divisor).sqrt()
  Layout {
    x: bits_for(max(side, 4.0 * sizes.widths / divisor)),
    y: bits_for(max(side, 4.0 * sizes.heights / divisor)),
    bucket_bits: (count / 2).bit_width().clamp(1, 32),
  }
}

fn bits_for(length: F64) -> CellBits {
  max((length.to_int() else panic("a mean of sizes is finite")).bit_width(), margin_bits)
}

inline fn Layout.add_entries(self, edit entries: List<Entry>, rect: Rect, member: u8) {
  claim terminates
  claim @is_listed(rect, entries, member), (old entries).is_prefix_of(entries)
  claim every n in (old entries).size..entries.size { entries[n].member == member }

  if rect.is_empty() { return }

  // These count 64ths of a cell.
  (left, right) = (rect.left >> (@x - margin_bits), (rect.right - 1) >> (@x - margin_bits))
  (top, bottom) = (rect.top >> (@y - margin_bits), (rect.bottom - 1) >> (@y - margin_bits))

  // One flat loop has one exit to mispredict, where nested ones would have several.
  var x = left & ~widest_margin, y = top & ~widest_margin
  spec extent = @extent_of(rect)
  prove extent == Extent { left, top, right, bottom }
  loop {
    decreases (bottom - y, right - x)
    invariant x % 64 == 0,
      y % 64 == 0,
      extent.reaches(x / 64, y / 64),
      (old entries).is_prefix_of(entries)

    // Each cell before this one has its entry.
    invariant @is_listed_before(extent, entries, member, x / 64, y / 64)

    spec before = entries
    footprint = margins(left - x, right - x) | (margins(top - y, bottom - y) << 8)
    entries.push(Entry { bucket: @bucket(x >> margin_bits, y >> margin_bits), footprint, member })
    prove footprint == extent.footprint(x / 64, y / 64) by {
      halves_make_footprint(near(left - x), near(top - y), far(right - x), far(bottom - y))
    }

    proof one_more_is_listed(self, extent, before, entries[before.size], x / 64, y / 64)

    is_last_column = right - x <= widest_margin
    if is_last_column & (bottom - y <= widest_margin) { break }

    (next_x, next_y) = (x + widest_margin + 1, y + widest_margin + 1)
    x = if is_last_column { left & ~widest_margin } else { next_x }
    y = if is_last_column { next_y } else { y }
  }
}

// A region is 2^region_bits cells each way.
const region_bits = 6

// The multipliers are those of the R2 sequence, which spreads neighboring cells most evenly. But it
// puts whole lines of distant cells in one bucket, so each region starts from a scrambled place.
inline fn Layout.bucket(self, column: Int, row: Int) -> u32 {
  start =
    splitmix.mix(splitmix.mix(u64.wrap(column >> region_bits)) +% u64.wrap(row >> region_bits))
  step = (u64.wrap(column) *% 0xc13f_a9a9_02a6_328f) +% (u64.wrap(row) *% 0x91e1_0da5_c79e_7b1d)
  u32((start +% step) >> (64 - @bucket_bits))
}

// Returns the horizontal half of the footprint of first..=last, which count from the cell's side.
inline fn margins(first: Int, last: Int) -> Footprint {
  claim if first <= widest_margin and last >= 0 { result == near(first) + 65_536 * far(last) }

  u32(if first < 0 { 0x80 } else { first }) | (u32(max(widest_margin - last, 0)) << 16)
}

// Lists for other cores to fill are made beforehand, since a core that allocates keeps about a
// megabyte of its own.
pub fn with_room<T>(count: Size) -> List<T> {
  claim result.size == 0

  var list = List<T>()
  list.reserve_exact(count)
  list
}

pub inline fn Grid.new(count: Size, rect_at: pure fn(Int) -> Rect) -> Grid {
  claim result.batches() == count.ceil_div(batch_size)

  // No pair that overlaps is missed.
  claim every j in 0..count {
    every i in 0..j {
      if rect_at(i).overlaps(rect_at(j)) {
        result.is_ahead(i / batch_size, Cursor {}, Pair { member: u8(i % batch_size), other: j })
      }
    }
  }

  batches = count.ceil_div(batch_size)
  totals = parallel.filled_by(batches, batch => {
    var sizes = Sizes {}
    for i in batch * batch_size..min((batch + 1) * batch_size, count) {
      sizes = sizes.plus(Sizes.of(rect_at(i)))
    }

    sizes
  })

  var sizes = Sizes {}
  for total in totals { sizes = sizes.plus(total) }

  layout = Layout.new(sizes, count)
  var entries = List.filled_by(batches, _ => with_room<Entry>(2 * min(count, batch_size)))
  entries.parallel_each((batch, edit slot) => {
    invariant entries.size == batches, every b in batch..batches { entries[b].size == 0 }
    invariant every b in 0..batch { are_in_order(entries[b], batch_size) }
    invariant every i in 0..min(batch * batch_size, count) {
      layout.is_listed(rect_at(i), entries[i / batch_size], i % batch_size)
    }

    // Pushing in place would write to a cache line that neighboring batches share.
    var found = slot.take()
    for member in 0..min(count - batch * batch_size, batch_size) {
      invariant are_in_order(found, member)
      invariant every i in batch * batch_size..batch * batch_size + member {
        layout.is_listed(rect_at(i), found, i - batch * batch_size)
      }

      spec before = found
      layout.add_entries(edit found, rect_at(batch * batch_size + member), u8(member))
      proof order_stays(before, found, member)
      prove every i in batch * batch_size..batch * batch_size + member {
        layout.is_listed(rect_at(i), found, i - batch * batch_size)
      } by {
        listing_stays(layout, rect_at(i), before, found, i - batch * batch_size)
      }
    }

    slot = found
  })

  grid = sorted_by_bucket(entries, 1 << layout.bucket_bits)
  prove every j in 0..count {
    every i in 0..j {
      if rect_at(i).overlaps(rect_at(j)) {
        grid.is_ahead(i / batch_size, Cursor {}, Pair { member: u8(i % batch_size), other: j })
      }
    }
  } by {
    overlap_is_ahead(grid, layout, i, rect_at(i), j, rect_at(j))
  }

  grid
}

// This is a counting sort, which keeps the entries of a bucket in order.
fn sorted_by_bucket(take entries: List<List<Entry>>, buckets: Size) -> Grid {
  claim result.entries == entries, result.is_sorted()

  var next = List<Size>.filled(buckets, 0), total = 0
  for batch in 0..entries.size {
    for i, entry in entries[batch] {
      invariant next.size == buckets,
        every k in 0..buckets { next[k] == seen(entries, batch, i, k) }

      next[entry.bucket] += 1
    }
  }

  spec sizes = next
  for k in 0..buckets {
    invariant every earlier in 0..k { next[earlier] + sizes[earlier] <= total }

    (next[k], total) = (total, total + next[k])
  }

  spec starts = next

  var footprints = List<Footprint>.filled(total + lanes, 0), owners = List<Size>.filled(total, 0)
  var places = with_room<List<Size>>(entries.size)
  for batch in 0..entries.size {
    invariant places.size == batch,
      every b in 0..batch { are_places(places[b], entries, starts, b) }

    var its_places = List<Size>.filled(entries[batch].size, 0)
    for i, entry in entries[batch] {
      invariant next.size == buckets,
        every k in 0..buckets { next[k] == starts[k] + seen(entries, batch, i, k) }

      // No entry has been overwritten.
      invariant are_placed(entries, starts, footprints, owners, batch, i)
      invariant its_places.size == entries[batch].size,
        every n in 0..i { its_places[n] == place_of(entries, starts, batch, n) }

      spec (footprints_before, owners_before) = (footprints, owners)
      place = next[entry.bucket]
      next[entry.bucket] = place + 1
      (footprints[place], owners[place]) = (entry.footprint, batch * batch_size + entry.member)
      its_places[i] = place
      proof one_more_is_placed(
        entries, starts, footprints_before, owners_before, footprints, owners, batch, i,
      )
    }

    places.push(its_places)
  }

  grid = Grid { entries, places, footprints, owners, bucket_ends: next }
  grid
}

pub fn Grid.batches(self) -> Size { @entries.size }

// What other work costs, where trying a pair that turns out not to overlap costs 1.
const comparisons_for_a_pair = 128
const tree_cost_for_an_overlap = 8
const tree_cost_for_a_level = 3

// Whether its cells are so crowded that the tree in trails.stet would be quicker. Cells follow the
// mean size, so one can hold thousands of much smaller rectangles, whose footprints are all alike.
// This is judged from a sample of the comparisons, since either way gives the same answers.
pub inline fn Grid.is_too_coarse(self, count: Size, rect_at: pure fn(Int) -> Rect) -> Bool {
  claim terminates

  // One comparison in so many is sampled.
  stride = max(count / 2, 32)
  var comparisons = 0, samples = 0, excess = 0, last_end = 0
  for end in @bucket_ends {
    start = replace(edit last_end, end)
    size = end - start

    // Most buckets are nearly empty.
    if size <= 4 { continue }

    comparisons += size * (size - 1) / 2
    while (samples + 1) * stride <= comparisons {
      decreases comparisons - samples

      samples += 1
      draw = splitmix.mix(u64(samples))
      (one, apart) = (Int(draw >> 32) % size, 1 + Int(u32.wrap(draw)) % (size - 1))
      (a, b) = (start + one, start + (one + apart) % size)
      if not meets(@footprints[a], @footprints[b]) { continue }

      // Only the grid would try a pair that's apart. Both try one that overlaps, which costs the
      // tree more.
      is_apart = rect_at(@owners[a]).intersection(rect_at(@owners[b])).is_empty()
      excess += if is_apart { 1 } else { -tree_cost_for_an_overlap }
    }
  }

  // The grid's extra work is its comparisons of footprints, and the pairs that they let through.
  // Each sample stands for `stride` comparisons.
  grid_cost = comparisons / comparisons_for_a_pair + excess * stride

  // The tree's is to sort each rectangle into halves, again and again, down to groups of a few.
  levels = (count / 4).bit_width()
  tree_cost = tree_cost_for_a_level * count * levels

  grid_cost > tree_cost
}

// A member of a batch, and the index of a rectangle.
pub data Pair { member: u8, other: Size }

const pairs_at_once = 256

// Room for a step's pairs, so that nothing is allocated.
pub type Pairs = [Pair; pairs_at_once + lanes]

// How far a batch's pairs have been listed: up to one of its entries, and past so many of those
// that follow that one in its bucket.
pub data Cursor { entry: Size = 0, skipped: Size = 0 }

pub spec fn Cursor.is_past(self, before: Cursor) -> Bool {
  @entry > before.entry or (@entry == before.entry and @skipped > before.skipped)
}

pub spec fn Grid.entries_left(self, batch: Int, cursor: Cursor) -> Int {
  if 0 <= batch < @entries.size { max(@entries[batch].size - cursor.entry, 0) } else { 0 }
}

// Whether a pair of a batch is still to be listed.
pub spec fn Grid.is_ahead(self, batch: Int, cursor: Cursor, pair: Pair) -> Bool {
  opaque

  0 <= batch < @entries.size and any n in 0..@entries[batch].size {
    any place in 0..@owners.size {
      @gives(batch, n, place, pair) and not @has_passed(batch, cursor, n, place)
    }
  }
}

pub spec fn is_among(pair: Pair, pairs: [Pair], count: Int) -> Bool {
  opaque

  any k in 0..min(count, pairs.size) { pairs[k] == pair }
}

pub fn Grid.is_done(self, batch: Int, cursor: Cursor) -> Bool {
  claim every pair: Pair { not (result and @is_ahead(batch, cursor, pair)) }

  cursor.entry >= @entries[batch].size
}

// Lists, in order of `member`, some more pairs of a batch's rectangle and a later one that overlap,
// and returns how many. Some that don't may be among them, and if two cells share a bucket, a pair
// may come again.
pub simd fn Grid.more_pairs(self, batch: Int, edit cursor: Cursor, edit pairs: Pairs) -> Size {
  claim result <= pairs.size
  claim @entries_left(batch, cursor) == 0 or cursor.is_past(old cursor)
  claim every k in 0..result { pairs[k].other > batch * batch_size + pairs[k].member }
  claim every pair: Pair {
    if @is_ahead(batch, old cursor, pair) {
      @is_ahead(batch, cursor, pair) or is_among(pair, pairs, result)
    }
  }

  var count = 0, skipped = cursor.skipped
  (entries, places) = (@entries[batch][..], @places[batch][..])
  for i in cursor.entry..entries.size {
    invariant i > cursor.entry or (count == 0 and skipped == cursor.skipped)

    entry = entries[i]
    (owner, end) = (batch * batch_size + entry.member, @bucket_ends[entry.bucket])
    var at = places[i] + 1 + skipped
    loop {
      invariant @has_listed(
        batch,
        cursor,
        Cursor { entry: i, skipped: at - places[i] - 1 },
        pairs,
        count,
      )

      if count >= pairs_at_once {
        cursor = Cursor { entry: i, skipped: at - places[i] - 1 }
        return count
      }

      spec (pairs_before, count_before) = (pairs, count)
      found = meeting_mask(entry.footprint, @footprints[at..at + lanes], end - at)
      @add_pairs(found, at, entry.member, owner, edit pairs, edit count)
      proof more_are_listed(
        self, batch, cursor, i, at, found, pairs_before, count_before, pairs, count,
      )
      at += lanes
      if at >= end { break }
    }

    skipped = 0
  }

  cursor = Cursor { entry: entries.size }
  count
}

// Two footprints are apart if opposite margins add up to the whole cell. A pair belongs to the cell
// where its overlap begins, which is one where they didn't both begin earlier.
inline fn meets(footprint: Footprint, other: Footprint) -> Bool {
  facing: Footprint = (footprint & just_margins).rotate_left(16)
  ((other + facing) & (too_wide | (footprint & began_earlier))) == 0
}

// Returns a bit for each of the first `count` others that a footprint meets.
inline fn meeting_mask(footprint: Footprint, others: [Footprint], count: Int) -> u64 {
  require others.size == lanes
  claim every k in 0..min(count, lanes) {
    if meets(footprint, others[k]) { has_bit(result, k) }
  }

  u64(masks.bitmask_x32(k => meets(footprint, others[k]))) & ((u64(1) << min(count, lanes)) - 1)
}

// Adds a pair for each bit of `found`, which counts places from `at`, unless it's a rectangle's
// own.
inline fn Grid.add_pairs(
  self,
  found: u64,
  at: Int,
  member: u8,
  owner: Int,
  edit pairs: Pairs,
  edit count: Int,
) {
  proved require 0 <= count <= pairs.size, 0 <= at
  claim old count <= count <= pairs.size, every k in 0..old count { pairs[k] == (old pairs)[k] }
  claim every k in old count..count { pairs[k].member == member and pairs[k].other > owner }
  claim @are_added(found, at, member, owner, pairs, count)

  var left = found
  while left != 0 {
    invariant every place in at..min(at + 64, @owners.size) {
      if has_bit(found, place - at) and @owners[place] > owner {
        has_bit(left, place - at) or is_among(Pair { member, other: @owners[place] }, pairs, count)
      }
    }

    spec (pairs_before, count_before) = (pairs, count)
    other = @owners[at + masks.first_set_bit(left)]
    pairs[count] = Pair { member, other }
    count += Int(other > owner)
    left = masks.clear_first_set_bit(left)
    proof pairs_stay(pairs_before, count_before, pairs, count)
  }
}

pub const no_pairs: Pairs = [Pair { member: 0, other: 0 }; pairs_at_once + lanes]
