// Why two rectangles that overlap have entries in one cell, whose footprints meet.

part of pairs

// A rectangle's first and last pixels, in 64ths of a cell.
spec data Extent { left: Int, top: Int, right: Int, bottom: Int }

spec fn Layout.extent_of(self, rect: Rect) -> Extent {
  opaque

  (across, down) = (@x - margin_bits, @y - margin_bits)
  Extent {
    left: rect.left >> across,
    top: rect.top >> down,
    right: (rect.right - 1) >> across,
    bottom: (rect.bottom - 1) >> down,
  }
}

spec fn Extent.reaches(self, column: Int, row: Int) -> Bool {
  @left < 64 * column + 64
    and 64 * column <= @right
    and @top < 64 * row + 64
    and 64 * row <= @bottom
}

spec fn near(first: Int) -> Int {
  if first < 0 { 0x80 } else { first }
}

spec fn far(last: Int) -> Int { max(widest_margin - last, 0) }

spec fn Extent.footprint(self, column: Int, row: Int) -> Int {
  near(@left - 64 * column)
    + 256 * near(@top - 64 * row)
    + 65_536 * far(@right - 64 * column)
    + 16_777_216 * far(@bottom - 64 * row)
}

spec fn Layout.is_entry(
  self,
  entry: Entry,
  extent: Extent,
  member: Int,
  column: Int,
  row: Int,
) -> Bool {
  opaque

  -(1 << 57) <= column <= 1 << 57
    and -(1 << 57) <= row <= 1 << 57
    and entry.bucket == @bucket(column, row)
    and entry.footprint == extent.footprint(column, row)
    and entry.member == member
}

// Whether an extent has an entry for each of its cells that come before one, in reading order.
spec fn Layout.is_listed_before(
  self,
  extent: Extent,
  entries: [Entry],
  member: Int,
  end_column: Int,
  end_row: Int,
) -> Bool {
  every column: Int, row: Int {
    if extent.reaches(column, row) and (row < end_row or (row == end_row and column < end_column)) {
      @has_entry(entries, extent, member, column, row)
    }
  }
}

spec fn Layout.has_entry(
  self,
  entries: [Entry],
  extent: Extent,
  member: Int,
  column: Int,
  row: Int,
) -> Bool {
  opaque

  any n in 0..entries.size { @is_entry(entries[n], extent, member, column, row) }
}

spec fn Layout.is_listed(self, rect: Rect, entries: [Entry], member: Int) -> Bool {
  opaque

  rect.is_empty() or every column: Int, row: Int {
    if @extent_of(rect).reaches(column, row) {
      @has_entry(entries, @extent_of(rect), member, column, row)
    }
  }
}

proof fn one_more_is_listed(
  layout: Layout,
  extent: Extent,
  entries: [Entry],
  entry: Entry,
  column: Int,
  row: Int,
) {
  require -(1 << 57) <= column <= 1 << 57, -(1 << 57) <= row <= 1 << 57
  require layout.is_listed_before(extent, entries, entry.member, column, row)
  require entry.bucket == layout.bucket(column, row),
    entry.footprint == extent.footprint(column, row)
  claim layout.is_listed_before(extent, entries + [entry], entry.member, column + 1, row)
}

proof fn extents_overlap(layout: Layout, a: Rect, b: Rect) {
  spec (p, q) = (layout.extent_of(a), layout.extent_of(b))

  require a.overlaps(b)

  claim p.left <= q.right,
    p.top <= q.bottom,
    -(1 << 63) <= p.left < 1 << 63,
    -(1 << 63) <= p.top < 1 << 63
}

proof fn halves_make_footprint(left: Int, top: Int, right: Int, bottom: Int) {
  require 0 <= left < 256, 0 <= top < 256, 0 <= right < 64, 0 <= bottom < 64
  claim (u32(left + 65_536 * right) | (u32(top + 65_536 * bottom) << 8))
    == left + 256 * top + 65_536 * right + 16_777_216 * bottom
}

// Whether the entries are in order of their members, which are all less than `end`.
spec fn are_in_order(entries: [Entry], end: Int) -> Bool {
  every n in 0..entries.size {
    entries[n].member < end and every m in 0..n { entries[m].member <= entries[n].member }
  }
}

proof fn order_stays(before: [Entry], after: [Entry], member: Int) {
  require are_in_order(before, member), before.is_prefix_of(after)
  require every n in before.size..after.size { after[n].member == member }
  claim are_in_order(after, member + 1)
}

proof fn listing_stays(layout: Layout, rect: Rect, before: [Entry], after: [Entry], member: Int) {
  require layout.is_listed(rect, before, member), before.is_prefix_of(after)
  claim layout.is_listed(rect, after, member)
}

// Along one direction, two footprints may meet if they overlap and one of them begins in the cell.
spec fn face_each_other(near_a: Int, far_a: Int, near_b: Int, far_b: Int) -> Bool {
  (0 <= near_a < 64 or near_a == 128)
    and (0 <= near_b < 64 or near_b == 128)
    and 0 <= far_a < 64
    and 0 <= far_b < 64
    and (near_a < 64 or near_b < 64)
    and (near_a == 128 or near_a + far_b < 64)
    and (near_b == 128 or near_b + far_a < 64)
}

spec fn byte_of(footprint: Footprint, k: Int) -> Int {
  require 0 <= k < 4

  (footprint >> (8 * k)) & 255
}

proof fn facing_footprints_meet(a: Footprint, b: Footprint) {
  require face_each_other(byte_of(a, 0), byte_of(a, 2), byte_of(b, 0), byte_of(b, 2))
  require face_each_other(byte_of(a, 1), byte_of(a, 3), byte_of(b, 1), byte_of(b, 3))
  claim meets(a, b)

  facing = (a & just_margins).rotate_left(16)
  sum_is_accepted(a, b, facing)
}

proof fn sum_is_accepted(a: Footprint, b: Footprint, facing: Footprint) {
  require every k in 0..4 { byte_of(facing, k) < 64 }
  require every k in 0..4 {
    byte_of(b, k) + byte_of(facing, k) < 64
      or (k < 2 and byte_of(b, k) == 128 and byte_of(a, k) < 64)
  }

  claim ((b + facing) & (too_wide | (a & began_earlier))) == 0
}

// The cell is the one where their overlap begins.
proof fn entries_meet(
  layout: Layout,
  a: Entry,
  p: Extent,
  a_member: Int,
  b: Entry,
  q: Extent,
  b_member: Int,
  column: Int,
  row: Int,
) {
  require max(p.left, q.left) <= min(p.right, q.right), max(p.top, q.top) <= min(p.bottom, q.bottom)
  require 0 <= max(p.left, q.left) - 64 * column < 64, 0 <= max(p.top, q.top) - 64 * row < 64
  require layout.is_entry(a, p, a_member, column, row), layout.is_entry(b, q, b_member, column, row)
  claim a.bucket == b.bucket,
    a.member == a_member,
    b.member == b_member,
    meets(a.footprint, b.footprint)

  facing_footprints_meet(a.footprint, b.footprint)
}
