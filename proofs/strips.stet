// Why comparing the runs of a strip finds just the pixels that are in two shapes.

part of body

// The next strip's byte k.
spec fn Reader.peek(self, k: Int) -> Int {
  require 0 <= k < 2 * strip_height

  max((@margins.get(@at + @order[k]) else no_run) - @trims[k], 0)
}

spec fn Reader.is_followed_by(self, next: Reader) -> Bool {
  next.margins == @margins
    and next.at == @at + @step
    and next.step == @step
    and next.order == @order
    and next.trims == @trims
}

// Whether a reader's next strip is of a slot.
spec fn Shape.is_read_by(self, reader: Reader, slot: Int, row: Int, left: Int, right: Int) -> Bool {
  opaque

  first_row = if @mirror_y { @height - row - strip_height } else { row }
  reader.margins == @margins
    and reader.at == padding + 2 * (slot * @height + first_row)
    and reader.step == 2 * @height
    and every k in 0..strip_height {
      stored = 2 * if @mirror_y { strip_height - 1 - k } else { k }
      reader.order[2 * k] == stored + Int(@mirror_x)
        and reader.order[2 * k + 1] == stored + 1 - Int(@mirror_x)
        and reader.trims[2 * k] == left
        and reader.trims[2 * k + 1] == right
    }
}

spec fn run_in(strip: Strip, k: Int) -> (Int, Int) {
  require 0 <= k < strip_height

  (strip[2 * k], strip[2 * k + 1])
}

spec fn Shape.trimmed_run(self, slot: Int, row: Int, left: Int, right: Int) -> (Int, Int) {
  (max(@margin(slot, row, 0) - left, 0), max(@margin(slot, row, 1) - right, 0))
}

proof fn reads_slot(
  shape: Shape,
  reader: Reader,
  strip: Strip,
  next: Reader,
  slot: Int,
  row: Int,
  left: Int,
  right: Int,
) {
  require shape.is_read_by(reader, slot, row, left, right), reader.is_followed_by(next)
  require every k in 0..2 * strip_height { strip[k] == reader.peek(k) }
  claim shape.is_read_by(next, slot + 1, row, left, right)
  claim every k in 0..strip_height {
    run_in(strip, k) == shape.trimmed_run(slot, row + k, left, right)
  }
}

spec fn Meeting.is_of(self, a: Shape, b: Shape) -> Bool {
  @width > 0
    and @height > 0
    and a.left + @a_left == b.left + @b_left == max(a.left, b.left)
    and a.top + @a_top == b.top + @b_top == max(a.top, b.top)
    and a.left + @a_left + @width == min(a.left + a.width, b.left + b.width)
    and a.top + @a_top + @height == min(a.top + a.height, b.top + b.height)
}

// What has been found on one row of a meeting.
spec data Lane { count: Int, left: Int, right: Int }

spec fn Overlap.lane(self, k: Int) -> Lane {
  require 0 <= k < strip_height

  Lane { count: @counts[k], left: @margins[2 * k], right: @margins[2 * k + 1] }
}

spec fn Lane.with_shared(self, a: (Int, Int), b: (Int, Int), width: Int) -> Lane {
  (left, right) = (max(a.0, b.0), max(a.1, b.1))
  if left + right >= width { return self }
  Lane { count: @count + width - left - right, left: min(@left, left), right: min(@right, right) }
}

// Whether a pixel is in two runs that are compared before a's slot i is compared with b's slot j.
spec fn is_found(a: Shape, b: Shape, i: Int, j: Int, x: Int, y: Int) -> Bool {
  are_both_on(a, b, x, y)
    and (a.slot_at(x, y) < i or (a.slot_at(x, y) == i and b.slot_at(x, y) < j))
}

spec fn Lane.has_compared(
  self,
  a: Shape,
  b: Shape,
  met: Meeting,
  row: Int,
  i: Int,
  j: Int,
) -> Bool {
  opaque

  (first, y) = (a.left + met.a_left, a.top + met.a_top + row)
  last = first + met.width - 1
  @count == range_list(first, last + 1).count(x => is_found(a, b, i, j, x, y))
    and (every x in first..last + 1 {
      if is_found(a, b, i, j, x, y) { first + @left <= x <= last - @right }
    })
    and if @count == 0 {
      @left == no_run and @right == no_run
    } else {
      is_found(a, b, i, j, first + @left, y) and is_found(a, b, i, j, last - @right, y)
    }
}

spec fn Lane.is_whole(self, a: Shape, b: Shape, met: Meeting, row: Int) -> Bool {
  @has_compared(a, b, met, row, a.slots, 0)
}

proof fn slot_is_compared(lane: Lane, a: Shape, b: Shape, met: Meeting, row: Int, i: Int) {
  require lane.has_compared(a, b, met, row, i, b.slots)
  claim lane.has_compared(a, b, met, row, i + 1, 0)

  (first, y) = (a.left + met.a_left, a.top + met.a_top + row)
  count_same(
    range_list(first, first + met.width),
    x => is_found(a, b, i, b.slots, x, y),
    x => is_found(a, b, i + 1, 0, x, y),
  )
}

// Passing the pixels left..right as well adds that many to a count.
proof fn count_with_stretch(
  from: Int,
  to: Int,
  left: Int,
  right: Int,
  before: fn(Int) -> Bool,
  after: fn(Int) -> Bool,
) {
  require every x in from..to { after(x) == (before(x) or left <= x < right) }
  require every x in from..to { not (before(x) and left <= x < right) }
  decreases to - from
  claim range_list(from, to).count(after)
    == range_list(from, to).count(before) + max(min(right, to) - max(left, from), 0)

  if from < to { count_with_stretch(from, to - 1, left, right, before, after) }
}

proof fn one_more_is_compared(
  lane: Lane,
  a: Shape,
  b: Shape,
  met: Meeting,
  row: Int,
  i: Int,
  j: Int,
  a_run: (Int, Int),
  b_run: (Int, Int),
  width: Int,
) {
  require a.is_valid(), b.is_valid(), met.is_of(a, b), 0 <= row, 0 <= i < a.slots, 0 <= j < b.slots
  require lane.has_compared(a, b, met, row, i, j),
    width == if row < met.height { met.width } else { 0 }
  require a_run == a.trimmed_run(i, met.a_top + row, met.a_left, a.width - met.a_left - met.width)
  require b_run == b.trimmed_run(j, met.b_top + row, met.b_left, b.width - met.b_left - met.width)
  claim lane.with_shared(a_run, b_run, width).has_compared(a, b, met, row, i, j + 1)

  (first, y) = (a.left + met.a_left, a.top + met.a_top + row)
  end = first + met.width
  (left, right) = (first + max(a_run.0, b_run.0), first + width - max(a_run.1, b_run.1))

  count_with_stretch(
    first,
    end,
    left,
    right,
    x => is_found(a, b, i, j, x, y),
    x => is_found(a, b, i, j + 1, x, y),
  )
}
