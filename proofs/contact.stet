// Why the strips of a meeting add up to an exact contact.

part of body

// How many pixels are in both shapes, on a row of their meeting.
spec fn count_on(a: Shape, b: Shape, met: Meeting, row: Int) -> Int {
  opaque

  claim result >= 0

  range_list(a.left + met.a_left, a.left + met.a_left + met.width)
    .count(x => are_both_on(a, b, x, a.top + met.a_top + row))
}

// Whether both shapes have the pixel that's `column` across their meeting and `row` down it.
spec fn is_shared(a: Shape, b: Shape, met: Meeting, column: Int, row: Int) -> Bool {
  are_both_on(a, b, a.left + met.a_left + column, a.top + met.a_top + row)
}

proof fn whole_lane(lane: Lane, a: Shape, b: Shape, met: Meeting, row: Int) {
  spec (first, y) = (a.left + met.a_left, a.top + met.a_top + row)

  require lane.is_whole(a, b, met, row), met.is_of(a, b)

  claim lane.count == count_on(a, b, met, row)
  claim every x in first..first + met.width {
    if are_both_on(a, b, x, y) {
      lane.count > 0 and first + lane.left <= x < first + met.width - lane.right
    }
  }

  claim if lane.count == 0 {
    lane.left == no_run and lane.right == no_run
  } else {
    is_shared(a, b, met, lane.left, row) and is_shared(a, b, met, met.width - 1 - lane.right, row)
  }

  unfold lane.has_compared(a, b, met, row, a.slots, 0)
}

// Whether the rows first..end are the fewest that have all of its shared pixels.
spec fn Overlap.touches_within(self, first: Int, end: Int) -> Bool {
  0 <= first < end <= strip_height
    and @counts[first] != 0
    and @counts[end - 1] != 0
    and every k in 0..strip_height { first <= k < end or @counts[k] == 0 }
}

spec fn are_apart_above(a: Shape, b: Shape, met: Meeting, row: Int) -> Bool {
  every y in a.top..a.top + met.a_top + row {
    every x in a.left..a.left + a.width { not are_both_on(a, b, x, y) }
  }
}

proof fn strip_decides_touch(found: Overlap, a: Shape, b: Shape, met: Meeting, row: Int) {
  require met.is_of(a, b), are_apart_above(a, b, met, row)
  require every k in 0..strip_height { found.lane(k).is_whole(a, b, met, row + k) }
  claim if found.counts.all(count => count == 0) {
    are_apart_above(a, b, met, row + strip_height)
  } else {
    is_anywhere((x, y) => are_both_on(a, b, x, y))
  }
}

// The least margin on one side of the first `rows` rows.
spec fn least(margins: Strip, side: Int, rows: Int) -> Int {
  require 0 <= side <= 1, 0 <= rows <= strip_height
  claim 0 <= result <= no_run
  claim every k in 0..rows { result <= margins[2 * k + side] }
  claim result == no_run or any k in 0..rows { result == margins[2 * k + side] }

  if rows == 0 {
    no_run
  } else {
    min(least(margins, side, rows - 1), Int(margins[2 * (rows - 1) + side]))
  }
}

// The count of some rows' shared pixels, their margins in the meeting, and the rows that they span.
spec data Summary { count: Int, left: Int, right: Int, top: Int, bottom: Int }

spec fn Overlap.summary(self, top: Int, bottom: Int) -> Summary {
  Summary {
    count: @counts.sum(),
    left: least(@margins, 0, strip_height),
    right: least(@margins, 1, strip_height),
    top,
    bottom,
  }
}

// Whether it's right for the meeting's first `rows` rows.
spec fn Summary.covers(self, a: Shape, b: Shape, met: Meeting, rows: Int) -> Bool {
  opaque

  (first, start) = (a.left + met.a_left, a.top + met.a_top)
  @count == range_list(0, rows).sum(row => count_on(a, b, met, row))
    and (every y in start..start + rows {
      every x in first..first + met.width {
        if are_both_on(a, b, x, y) {
          first + @left <= x < first + met.width - @right and start + @top <= y < start + @bottom
        }
      }
    })
    and if @bottom == 0 {
      @count == 0 and @top == met.height and @left == no_run and @right == no_run
    } else {
      @count > 0
        and 0 <= @top < @bottom <= rows
        and (any row in 0..rows { is_shared(a, b, met, @left, row) })
        and (any row in 0..rows { is_shared(a, b, met, met.width - 1 - @right, row) })
        and (any column in 0..Int(met.width) { is_shared(a, b, met, column, @top) })
        and (any column in 0..Int(met.width) { is_shared(a, b, met, column, @bottom - 1) })
    }
}

proof fn counts_add_up(
  before: [u16],
  after: [u16],
  lanes: Int,
  row: Int,
  count_of: fn(Int) -> Int,
) {
  require 0 <= lanes <= before.size, lanes <= after.size, 0 <= row
  require every k in 0..lanes { after[k] == before[k] + count_of(row + k) }
  claim after[..lanes].sum() - before[..lanes].sum()
    == range_list(0, row + lanes).sum(count_of) - range_list(0, row).sum(count_of)
  claim every k in 0..lanes {
    after[..lanes].sum() - before[..lanes].sum() >= after[k] - before[k]
      or any j in 0..lanes { after[j] < before[j] }
  }

  if lanes > 0 { counts_add_up(before, after, lanes - 1, row, count_of) }
}

proof fn least_of_both(before: Strip, found: Strip, after: Strip, side: Int, rows: Int) {
  require 0 <= side <= 1, 0 <= rows <= strip_height
  require every k in 0..2 * strip_height { after[k] == min(before[k], found[k]) }
  claim least(after, side, rows) == min(least(before, side, rows), least(found, side, rows))

  if rows > 0 { least_of_both(before, found, after, side, rows - 1) }
}

// The least margins of a strip's lanes are those of all its shared pixels.
proof fn strip_is_summed(found: Overlap, a: Shape, b: Shape, met: Meeting, row: Int) {
  spec (first, start) = (a.left + met.a_left, a.top + met.a_top + row)
  spec (left, right) =
    (least(found.margins, 0, strip_height), least(found.margins, 1, strip_height))

  require met.is_of(a, b), a.is_valid()
  require every k in 0..strip_height { found.lane(k).is_whole(a, b, met, row + k) }

  claim every k in 0..strip_height { found.counts[k] == count_on(a, b, met, row + k) } by {
    whole_lane(found.lane(k), a, b, met, row + k)
  }

  claim every y in start..start + strip_height {
    every x in first..first + met.width {
      if are_both_on(a, b, x, y) {
        found.counts[y - start] != 0 and first + left <= x < first + met.width - right
      }
    }
  } by {
    whole_lane(found.lane(y - start), a, b, met, row + y - start)
  }

  claim every k in 0..strip_height {
    if found.counts[k] == 0 {
      found.margins[2 * k] == no_run and found.margins[2 * k + 1] == no_run
    } else {
      is_shared(a, b, met, found.margins[2 * k], row + k)
        and is_shared(a, b, met, met.width - 1 - found.margins[2 * k + 1], row + k)
    }
  }
}

proof fn one_more_is_summed(
  before: Overlap,
  top: Int,
  bottom: Int,
  found: Overlap,
  after: Overlap,
  new_top: Int,
  new_bottom: Int,
  a: Shape,
  b: Shape,
  met: Meeting,
  row: Int,
  first: Int,
  end: Int,
) {
  require a.is_valid(),
    met.is_of(a, b),
    0 <= row,
    before.summary(top, bottom).covers(a, b, met, row)
  require every k in 0..strip_height { found.lane(k).is_whole(a, b, met, row + k) }
  require every k in 0..strip_height { after.counts[k] == before.counts[k] + found.counts[k] }
  require every k in 0..2 * strip_height {
    after.margins[k] == min(before.margins[k], found.margins[k])
  }

  require if found.counts.all(count => count == 0) {
    new_top == top and new_bottom == bottom
  } else {
    found.touches_within(first, end)
      and new_top == min(top, row + first)
      and new_bottom == row + end
  }

  claim after.summary(new_top, new_bottom).covers(a, b, met, row + strip_height)

  strip_is_summed(found, a, b, met, row)
  counts_add_up(before.counts, after.counts, strip_height, row, at => count_on(a, b, met, at))
  least_of_both(before.margins, found.margins, after.margins, 0, strip_height)
  least_of_both(before.margins, found.margins, after.margins, 1, strip_height)
  if not found.counts.all(count => count == 0) {
    prove any column in 0..Int(met.width) { is_shared(a, b, met, column, new_top) }
    prove any column in 0..Int(met.width) { is_shared(a, b, met, column, new_bottom - 1) }
  }
}

proof fn rows_are_counted(a: Shape, b: Shape, met: Meeting, rows: Int) {
  spec (left, top) = (a.left + met.a_left, a.top + met.a_top)

  require 0 <= rows <= 2 * tile_size

  claim range_list(0, rows).sum(row => count_on(a, b, met, row)) == range_list(top, top + rows)
    .sum(y => range_list(left, left + met.width).count(x => are_both_on(a, b, x, y)))

  if rows > 0 { rows_are_counted(a, b, met, rows - 1) }
}

proof fn summary_is_exact(
  summary: Summary,
  contact: Contact,
  a: Shape,
  b: Shape,
  met: Meeting,
  rows: Int,
) {
  spec (left, top) = (a.left + met.a_left, a.top + met.a_top)

  require met.is_of(a, b),
    summary.covers(a, b, met, rows),
    met.height <= rows <= 2 * tile_size,
    summary.bottom != 0
  require contact.count == summary.count
  require contact.bounds.left == left + summary.left,
    contact.bounds.right == left + met.width - summary.right
  require contact.bounds.top == top + summary.top, contact.bounds.bottom == top + summary.bottom

  claim is_contact_of(contact, a, b)

  area = Rect { left, top, right: left + met.width, bottom: top + rows }
  rows_are_counted(a, b, met, rows)
  counting.same_pixels_count_alike(
    area,
    (x, y) => are_both_on(a, b, x, y),
    everywhere,
    (x, y) => are_both_on(a, b, x, y),
  )
}
