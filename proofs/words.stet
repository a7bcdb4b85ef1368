// Why comparing the bits of a strip finds just the pixels that are in two shapes.

part of body

// Whether `after` has the bits of `before`, and those between a run's margins.
spec fn adds_run(before: u32, after: u32, run: (Int, Int), width: Int) -> Bool {
  opaque

  every j in 0..word_size {
    has_bit32(after, j) == (has_bit32(before, j) or run.0 <= j < width - run.1)
  }
}

// Whether a word has the runs of the first `slots`. It may have anything for a row below the shape.
spec fn Shape.has_word(self, word: u32, slots: Int, row: Int, left: Int, width: Int) -> Bool {
  opaque

  row >= @height or every j in 0..word_size {
    has_bit32(word, j) == (j < width and @slot_at(@left + left + j, @top + row) < slots)
  }
}

proof fn one_more_is_set(
  shape: Shape,
  before: u32,
  after: u32,
  run: (Int, Int),
  slot: Int,
  row: Int,
  left: Int,
  width: Int,
) {
  require 0 <= slot < shape.slots, 0 <= row, shape.has_word(before, slot, row, left, width)
  require run == shape.trimmed_run(slot, row, left, shape.width - left - width)
  require adds_run(before, after, run, width)
  claim shape.has_word(after, slot + 1, row, left, width)
}

spec fn Lane.with_word(self, word: u32, from: Int, width: Int) -> Lane {
  if word == 0 { return self }

  Lane {
    count: @count + word.count_ones(),
    left: min(@left, from + word.trailing_zeros()),
    right: width - from - word.bit_width(),
  }
}

// Whether it has what the shapes share in the first `columns` of their meeting.
spec fn Lane.has_scanned(self, a: Shape, b: Shape, met: Meeting, row: Int, columns: Int) -> Bool {
  opaque

  (first, y) = (a.left + met.a_left, a.top + met.a_top + row)
  last = first + met.width - 1
  @count == range_list(first, first + columns).count(x => are_both_on(a, b, x, y))
    and (every x in first..first + columns {
      if are_both_on(a, b, x, y) { first + @left <= x <= last - @right }
    })
    and if @count == 0 {
      @left == no_run and @right == no_run
    } else {
      are_both_on(a, b, first + @left, y) and are_both_on(a, b, last - @right, y)
    }
}

// How many of a word's lowest `size` bits are set.
spec fn ones_below(word: u32, size: Int) -> Int {
  opaque

  if 0 <= size < word_size {
    (word & ~(u32.max_value() <<% size)).count_ones()
  } else {
    word.count_ones()
  }
}

proof fn one_more_is_counted(word: u32, j: Int) {
  require 0 <= j < word_size
  claim ones_below(word, j + 1) == ones_below(word, j) + Int(has_bit32(word, j))
}

proof fn bits_count_pixels(word: u32, first: Int, size: Int, test: fn(Int) -> Bool) {
  require 0 <= size <= word_size
  require every x in first..first + size { test(x) == has_bit32(word, x - first) }
  decreases size
  claim range_list(first, first + size).count(test) == ones_below(word, size)

  if size > 0 {
    bits_count_pixels(word, first, size - 1, test)
    one_more_is_counted(word, size - 1)
  }
}

proof fn counts_join(from: Int, middle: Int, to: Int, test: fn(Int) -> Bool) {
  require from <= middle <= to
  decreases to - middle
  claim range_list(from, to).count(test)
    == range_list(from, middle).count(test) + range_list(middle, to).count(test)

  if middle < to { counts_join(from, middle, to - 1, test) }
}

proof fn word_has_its_ends(word: u32, width: Int) {
  spec (first, end) = (word.trailing_zeros(), word.bit_width())

  require 0 <= width <= word_size
  require every j in 0..word_size { j < width or not has_bit32(word, j) }

  claim ones_below(word, width) == word.count_ones(), (word == 0) == (word.count_ones() == 0)
  claim word == 0 or (has_bit32(word, first) and has_bit32(word, end - 1) and first < end <= width)
  claim every j in 0..word_size {
    if has_bit32(word, j) { word != 0 and first <= j < end }
  }
}

proof fn one_more_is_scanned(
  lane: Lane,
  a: Shape,
  b: Shape,
  met: Meeting,
  row: Int,
  from: Int,
  a_word: u32,
  b_word: u32,
  shared: u32,
) {
  spec width = min(met.width - from, word_size)

  require met.is_of(a, b), 0 <= row, 0 <= from < met.width, lane.has_scanned(a, b, met, row, from)
  require a.has_word(a_word, a.slots, met.a_top + row, met.a_left + from, width)
  require b.has_word(b_word, b.slots, met.b_top + row, met.b_left + from, width)
  require shared == if row < met.height { a_word & b_word } else { 0 }

  claim lane.with_word(shared, from, met.width).has_scanned(a, b, met, row, from + width)

  (first, y) = (a.left + met.a_left, a.top + met.a_top + row)
  start = first + from

  prove every j in 0..word_size {
    has_bit32(shared, j) == (j < width and are_both_on(a, b, start + j, y))
  }

  word_has_its_ends(shared, width)
  bits_count_pixels(shared, start, width, x => are_both_on(a, b, x, y))
  counts_join(first, start, start + width, x => are_both_on(a, b, x, y))
}

proof fn scanned_lane_is_whole(lane: Lane, a: Shape, b: Shape, met: Meeting, row: Int) {
  require lane.has_scanned(a, b, met, row, met.width)
  claim lane.is_whole(a, b, met, row)

  (first, y) = (a.left + met.a_left, a.top + met.a_top + row)
  count_same(
    range_list(first, first + met.width),
    x => are_both_on(a, b, x, y),
    x => is_found(a, b, a.slots, 0, x, y),
  )
}
