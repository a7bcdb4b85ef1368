// Why two rectangles that overlap have entries in one cell, whose footprints meet.

part of pairs

// A rectangle's first and last pixels, in 64ths of a cell.
spec data Extent { left: Int, top: Int, right: Int, bottom: Int }

spec fn Layout.extent_of(self, rect: Rect) -> Extent {
  opaque

  (across, down) = (@x - margin_bits, @y - margin_bits)
  Extent {
    left: rect.left >> across,
    top: rect.top >> down,
    right: (rect.right - 1) >> across,
    bottom: (rect.bottom - 1) >> down,
  }
}

spec fn Extent.reaches(self, column: Int, row: Int) -> Bool {
  @left < 64 * column + 64
    and 64 * column <= @right
    and @top < 64 * row + 64
    and 64 * row <= @bottom
}

spec fn near(first: Int) -> Int {
  if first < 0 { 0x80 } else { first }
}

spec fn far(last: Int) -> Int { max(widest_margin - last, 0) }

spec fn Extent.footprint(self, column: Int, row: Int) -> Int {
  near(@left - 64 * column)
    + 256 * near(@top - 64 * row)
    + 65_536 * far(@right - 64 * column)
    + 16_777_216 * far(@bottom - 64 * row)
}

spec fn Layout.is_entry(
  self,
  entry: Entry,
  extent: Extent,
  member: Int,
  column: Int,
  row: Int,
) -> Bool {
  opaque

  -(1 << 57) <= column <= 1 << 57
    and -(1 << 57) <= row <= 1 << 57
    and entry.bucket == @bucket(column, row)
    and entry.footprint == extent.footprint(column, row)
    and entry.member == member
}

// Whether an extent has an entry for each of its cells that come before one, in reading order.
spec fn Layout.is_listed_before(
  self,
  extent: Extent,
  entries: [Entry],
  member: Int,
  end_column: Int,
  end_row: Int,
) -> Bool {
  every column: Int, row: Int {
    if extent.reaches(column, row) and (row < end_row or (row == end_row and column < end_column)) {
      @has_entry(entries, extent, member, column, row)
    }
  }
}

spec fn Layout.has_entry(
  self,
  entries: [Entry],
  extent: Extent,
  member: Int,
  column: Int,
  row: Int,
) -> Bool {
  opaque

  any n in 0..entries.size { @is_entry(entries[n], extent, member, column, row) }
}

spec fn Layout.is_listed(self, rect: Rect, entries: [Entry], member: Int) -> Bool {
  opaque

  rect.is_empty() or every column: Int, row: Int {
    if @extent_of(rect).reaches(column, row) {
      @has_entry(entries, @extent_of(rect), member, column, row)
    }
  }
}

proof fn entries_stay(
  layout: Layout,
  before: [Entry],
  after: [Entry],
  extent: Extent,
  member: Int,
) {
  require before.is_prefix_of(after)
  claim every column: Int, row: Int {
    if layout.has_entry(before, extent, member, column, row) {
      layout.has_entry(after, extent, member, column, row)
    }
  } by {
    unfold layout.has_entry(before, extent, member, column, row)
    unfold layout.has_entry(after, extent, member, column, row)
    prove every n in 0..before.size { after[n] == before[n] }
  }
}

proof fn one_more_is_listed(
  layout: Layout,
  extent: Extent,
  entries: [Entry],
  entry: Entry,
  column: Int,
  row: Int,
) {
  require -(1 << 57) <= column <= 1 << 57, -(1 << 57) <= row <= 1 << 57
  require layout.is_listed_before(extent, entries, entry.member, column, row)
  require entry.bucket == layout.bucket(column, row),
    entry.footprint == extent.footprint(column, row)
  claim layout.is_listed_before(extent, entries + [entry], entry.member, column + 1, row)

  entries_stay(layout, entries, entries + [entry], extent, entry.member)
  prove layout.is_entry((entries + [entry])[entries.size], extent, entry.member, column, row)
  unfold layout.has_entry(entries + [entry], extent, entry.member, column, row)
  prove layout.has_entry(entries + [entry], extent, entry.member, column, row)
}

proof fn shift_keeps_order(a: Int, b: Int, bits: Int) {
  require 0 <= bits < 63
  claim if a <= b { (a >> bits) <= (b >> bits) }
  claim if -(1 << 63) <= a < 1 << 63 { -(1 << 63) <= (a >> bits) < 1 << 63 }
}

proof fn extents_overlap(layout: Layout, a: Rect, b: Rect) {
  spec (p, q) = (layout.extent_of(a), layout.extent_of(b))

  require a.overlaps(b)

  claim p.left <= q.right,
    p.top <= q.bottom,
    -(1 << 63) <= p.left < 1 << 63,
    -(1 << 63) <= p.top < 1 << 63

  shift_keeps_order(a.left, b.right - 1, layout.x - margin_bits)
  shift_keeps_order(a.top, b.bottom - 1, layout.y - margin_bits)
  unfold layout.extent_of(a)
  unfold layout.extent_of(b)
}

proof fn halves_make_footprint(left: Int, top: Int, right: Int, bottom: Int) {
  require 0 <= left < 256, 0 <= top < 256, 0 <= right < 64, 0 <= bottom < 64
  claim (u32(left + 65_536 * right) | (u32(top + 65_536 * bottom) << 8))
    == left + 256 * top + 65_536 * right + 16_777_216 * bottom
}
