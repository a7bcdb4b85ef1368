// Why listing a batch's pairs misses none that overlap.

part of pairs

// Whether comparing a batch's entry `n` with the one at `place` gives a pair.
spec fn Grid.gives(self, batch: Int, n: Int, place: Int, pair: Pair) -> Bool {
  require 0 <= batch < @entries.size, 0 <= n < @entries[batch].size, 0 <= place < @owners.size

  entry = @entries[batch][n]
  @place_at(batch, n) < place < (@bucket_ends.get(entry.bucket) else 0)
    and place < @footprints.size
    and meets(entry.footprint, @footprints[place])
    and pair.member == entry.member
    and pair.other == @owners[place]
    and pair.other > batch * batch_size + pair.member
}

spec fn Grid.place_at(self, batch: Int, n: Int) -> Int {
  if 0 <= batch < @places.size and 0 <= n < @places[batch].size { @places[batch][n] } else { 0 }
}

spec fn Grid.has_passed(self, batch: Int, cursor: Cursor, n: Int, place: Int) -> Bool {
  n < cursor.entry or (n == cursor.entry and place <= @place_at(batch, n) + cursor.skipped)
}

// Whether the first `count` pairs have all that lie between two cursors.
spec fn Grid.has_listed(
  self,
  batch: Int,
  from: Cursor,
  to: Cursor,
  pairs: [Pair],
  count: Int,
) -> Bool {
  0 <= batch < @entries.size and every n in 0..@entries[batch].size {
    every place in 0..@owners.size {
      pair = Pair { member: @entries[batch][n].member, other: @owners[place] }
      if @gives(batch, n, place, pair)
          and not @has_passed(batch, from, n, place)
          and @has_passed(batch, to, n, place) {
        is_among(pair, pairs, count)
      }
    }
  }
}

spec fn Grid.are_added(
  self,
  found: u64,
  at: Int,
  member: u8,
  owner: Int,
  pairs: [Pair],
  count: Int,
) -> Bool {
  0 <= at and every place in at..min(at + 64, @owners.size) {
    if has_bit(found, place - at) and @owners[place] > owner {
      is_among(Pair { member, other: @owners[place] }, pairs, count)
    }
  }
}

proof fn pairs_stay(before: [Pair], count_before: Int, pairs: [Pair], count: Int) {
  require 0 <= count_before <= count <= pairs.size, before.size == pairs.size
  require every k in 0..count_before { pairs[k] == before[k] }
  claim every k in 0..count { is_among(pairs[k], pairs, count) }

  claim every pair: Pair {
    if is_among(pair, before, count_before) { is_among(pair, pairs, count) }
  }
}

proof fn more_are_listed(
  grid: Grid,
  batch: Int,
  from: Cursor,
  n: Size,
  at: Int,
  found: u64,
  before: [Pair],
  count_before: Int,
  pairs: [Pair],
  count: Int,
) {
  spec skipped = at - grid.place_at(batch, n) - 1
  spec entry = grid.entries[batch][n]

  require 0 <= batch < grid.entries.size,
    n < grid.entries[batch].size,
    0 <= skipped <= 1 << 55,
    at + lanes <= grid.footprints.size
  require 0 <= count_before <= count <= pairs.size, before.size == pairs.size
  require every k in 0..count_before { pairs[k] == before[k] }
  require grid.has_listed(batch, from, Cursor { entry: n, skipped }, before, count_before)
  require every place in at..min(at + lanes, grid.bucket_ends.get(entry.bucket) else 0) {
    if meets(entry.footprint, grid.footprints[place]) { has_bit(found, place - at) }
  }

  require grid.are_added(found, at, entry.member, batch * batch_size + entry.member, pairs, count)

  claim grid.has_listed(batch, from, Cursor { entry: n, skipped: skipped + lanes }, pairs, count)
}

proof fn overlap_is_ahead(grid: Grid, layout: Layout, i: Size, a: Rect, j: Size, b: Rect) {
  spec (a_batch, b_batch) = (i / batch_size, j / batch_size)
  spec pair = Pair { member: u8(i % batch_size), other: j }

  require i < j, b_batch < grid.entries.size, a.overlaps(b), grid.is_sorted()
  require are_in_order(grid.entries[a_batch], batch_size)
  require layout.is_listed(a, grid.entries[a_batch], i % batch_size),
    layout.is_listed(b, grid.entries[b_batch], j % batch_size)

  claim grid.is_ahead(a_batch, Cursor {}, pair)

  (p, q) = (layout.extent_of(a), layout.extent_of(b))
  (column, row) = (max(p.left, q.left) >> 6, max(p.top, q.top) >> 6)
  extents_overlap(layout, a, a)
  extents_overlap(layout, b, a)
  extents_overlap(layout, b, b)
  n = entry_of(layout, a, grid.entries[a_batch], i % batch_size, column, row)
  m = entry_of(layout, b, grid.entries[b_batch], j % batch_size, column, row)
  entries_meet(
    layout,
    grid.entries[a_batch][n],
    p,
    i % batch_size,
    grid.entries[b_batch][m],
    q,
    j % batch_size,
    column,
    row,
  )
}

// The index of a rectangle's entry for one of its cells.
spec fn entry_of(
  layout: Layout,
  rect: Rect,
  entries: [Entry],
  member: Int,
  column: Int,
  row: Int,
) -> Int {
  opaque

  require layout.is_listed(rect, entries, member),
    not rect.is_empty(),
    layout.extent_of(rect).reaches(column, row)
  require -(1 << 57) <= column <= 1 << 57, -(1 << 57) <= row <= 1 << 57
  claim 0 <= result < entries.size
    and layout.is_entry(entries[result], layout.extent_of(rect), member, column, row)

  proof unfold layout.is_listed(rect, entries, member)
  proof unfold layout.has_entry(entries, layout.extent_of(rect), member, column, row)

  entries.find_where(entry => layout.is_entry(entry, layout.extent_of(rect), member, column, row))
    else 0
}
