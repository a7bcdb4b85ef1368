// A tile's solid runs, laid out so that those of 16 rows can be compared at once.
//
// The first run of every row is in the first slot, the second in the second, and so on. A run is
// kept as its margins: a byte for how far it is from the left of the body, and one for the right.
// So mirroring a run swaps its bytes, and what two runs share has the larger of each.

part proofs/body, proofs/contact, proofs/strips, proofs/words

import masks
import cpu/simd512
import ./counting { count_in, is_anywhere, is_exact, surrounds }
import ./cuts { Cut, Patch, is_taken, tile_size }
import ./geometry { Frame, Place, Rect, TileRect, everywhere }
import ./spans { Span, are_separate, cover }

const strip_height = 16

// The margins of one run in each of some rows.
type Strip = [u8; 2 * strip_height]

// The margin of a row that has no run for a slot. It's too wide even once a tile is taken off it.
const no_run: u8 = 255

// Room at both ends of the slots, so that a strip can be read up or down from any row.
const padding = 2 * (strip_height - 1)

pub type Body {
  // The smallest rectangle around the runs.
  pub readonly bounds: TileRect,
  slots: u8,
  margins: List<u8>,
}

// Whether its runs hold just the patch's solid pixels, and those of a row go from left to right.
pub spec fn Body.is_of(self, patch: Patch) -> Bool {
  opaque

  @bounds.left <= @bounds.right <= tile_size
    and @bounds.top <= @bounds.bottom <= tile_size
    and (@slots > 0 or @bounds.right == @bounds.left)
    and every y in 0..tile_size {
      every x in 0..tile_size {
        (patch.kind(x, y) == :solid) == (any slot in 0..Int(@slots) { @in_run(slot, x, y) })
          and every slot in 0..Int(@slots) {
            every earlier in 0..slot {
              every later_x in x..tile_size {
                not (@in_run(slot, x, y) and @in_run(earlier, later_x, y))
              }
            }
          }
      }
    }
}

spec fn Body.in_run(self, slot: Int, x: Int, y: Int) -> Bool {
  (height, row) = (@bounds.bottom - @bounds.top, y - @bounds.top)
  0 <= row < height
    and @bounds.left + margin(@margins, height, slot, row, 0) <= x
    and x < @bounds.right - margin(@margins, height, slot, row, 1)
}

// The left margin of a run if `side` is 0, and the right one if it's 1.
spec fn margin(margins: [u8], height: Int, slot: Int, row: Int, side: Int) -> u8 {
  opaque

  margins.get(padding + 2 * (slot * height + row) + side) else no_run
}

pub fn Body.new(cuts: [Cut], patch: ProofOnly<Patch>) -> Body {
  proved require patch.is_cut_into(cuts)
  claim result.is_of(patch)

  runs = solid_runs(cuts, patch)
  if runs.is_empty() {
    return Body { bounds: TileRect { left: 0, top: 0, right: 0, bottom: 0 }, slots: 0, margins: [] }
  }

  var bounds = TileRect.empty(), slots: u8 = 0
  for done, run in runs {
    invariant bounds.right <= tile_size, bounds.bottom <= tile_size
    invariant every i in 0..done { runs[i].is_within(bounds, slots) }

    bounds = bounds.with_stretch(run.left, run.right, run.y)
    slots = max(slots, run.slot + 1)
  }

  height = Int(bounds.bottom - bounds.top)
  var margins = List.filled(2 * Int(slots) * height + 2 * padding, no_run)
  prove every slot in 0..Int(slots) {
    every row in 0..height { margin(margins, height, slot, row, 0) == no_run }
  } by {
    unfold margin(margins, height, slot, row, 0)
  }

  for done, run in runs {
    // The margins are those of just the runs so far.
    invariant are_stored(runs, done, margins, bounds, slots)

    spec before = margins
    at = padding + 2 * (Int(run.slot) * height + Int(run.y - bounds.top))
    (margins[at], margins[at + 1]) = (run.left - bounds.left, bounds.right - run.right)
    proof one_more_is_stored(runs, done, before, margins, bounds, slots)
  }

  body = Body { bounds, slots, margins }
  proof stored_runs_make_body(body, runs, patch)
  body
}

data SolidRun { y: u8, left: u8, right: u8, slot: u8 }

// Joins the solid cuts into whole runs again.
fn solid_runs(cuts: [Cut], patch: ProofOnly<Patch>) -> List<SolidRun> {
  proved require patch.is_cut_into(cuts)
  claim are_solid_runs(result, patch), hold_all_solid(result, patch)

  var runs = List<SolidRun>()
  for done, cut in cuts {
    invariant are_joined(runs, cuts, done, patch)

    if not cut.brush.is_solid() { continue }

    var slot: u8 = 0
    if edit runs.last() is some(last) and last.y == cut.y {
      if last.right == cut.x {
        last.right += cut.length
        continue
      }

      slot = last.slot + 1
    }

    runs.push(SolidRun { y: cut.y, left: cut.x, right: cut.x + cut.length, slot })
  }

  runs
}

// A body at its place on the screen.
pub type Shape {
  left: Place,
  top: Place,
  width: u8,
  height: u8,
  mirror_x: Bool,
  mirror_y: Bool,
  slots: u8,
  margins: [u8],
}

pub inline fn Body.at(self, frame: Frame) -> Shape {
  claim every patch: Patch {
    if @is_of(patch) { result.shows(patch, frame) }
  }

  on_screen = frame.to_screen(@bounds.rect())
  shape = Shape {
    left: on_screen.left,
    top: on_screen.top,
    width: @bounds.right - @bounds.left,
    height: @bounds.bottom - @bounds.top,
    mirror_x: frame.mirror_x,
    mirror_y: frame.mirror_y,
    slots: @slots,
    margins: @margins,
  }

  prove every patch: Patch {
    if @is_of(patch) { shape.shows(patch, frame) }
  } by {
    placed_body_shows(self, frame, shape, patch)
  }

  shape
}

// Whether it has just the solid pixels of a patch that lies in `frame`.
pub spec fn Shape.shows(self, patch: Patch, frame: Frame) -> Bool {
  @is_valid() and every x: Int, y: Int {
    @has(x, y) == (patch.kind(frame.column_at(x), frame.row_at(y)) == :solid)
  }
}

pub inline fn Shape.bounds(self) -> Rect {
  Rect { left: @left, top: @top, right: @left + @width, bottom: @top + @height }
}

// Whether the screen's pixel (x, y) is in one of its runs.
pub spec fn Shape.has(self, x: Int, y: Int) -> Bool { @slot_at(x, y) < @slots }

// The first slot whose run has the pixel, or the number of slots if there's none.
spec fn Shape.slot_at(self, x: Int, y: Int) -> Int {
  opaque

  claim 0 <= result <= @slots
  claim result == @slots or @in_run(result, x, y)
  claim every slot in 0..result { not @in_run(slot, x, y) }

  range_list(0, @slots).find_where(slot => @in_run(slot, x, y)) else Int(@slots)
}

spec fn Shape.in_run(self, slot: Int, x: Int, y: Int) -> Bool {
  @top <= y < @top + @height
    and @left + @margin(slot, y - @top, 0) <= x < @left + @width - @margin(slot, y - @top, 1)
}

spec fn Shape.margin(self, slot: Int, row: Int, side: Int) -> u8 {
  margin(
    @margins,
    @height,
    slot,
    if @mirror_y { @height - 1 - row } else { row },
    if @mirror_x { 1 - side } else { side },
  )
}

// Whether it fits a tile, and no two of its runs overlap.
pub spec fn Shape.is_valid(self) -> Bool {
  @width <= tile_size
    and @height <= tile_size
    and (@slots > 0 or @width == 0)
    and @has_separate_runs()
    and @has_runs_in_order()
}

spec fn Shape.has_separate_runs(self) -> Bool {
  opaque

  every y in @top..@top + @height {
    every x in @left..@left + @width {
      every slot in 0..Int(@slots) {
        if @in_run(slot, x, y) { @slot_at(x, y) == slot }
      }
    }
  }
}

// Whether a row's runs go from left to right through the slots, or the other way if it's mirrored.
spec fn Shape.has_runs_in_order(self) -> Bool {
  opaque

  every x: Int, y: Int, other_x: Int {
    if @has(x, y) and @has(other_x, y) and @slot_at(x, y) < @slot_at(other_x, y) {
      (x < other_x) != @mirror_x
    }
  }
}

pub spec fn are_both_on(a: Shape, b: Shape, x: Int, y: Int) -> Bool { a.has(x, y) and b.has(x, y) }

pub inline fn Shape.prefetch(self) {
  for line in 0..3 { @margins.prefetch(min(padding + 64 * line, @margins.size)) }
}

// Reads a shape's slots in turn, as they lie on the screen, with their margins measured from the
// sides of a narrower rectangle.
data Reader { margins: [u8], at: Int, step: u16, order: Strip, trims: Strip }

// The strips begin `row` rows down the shape, and `left` and `right` are trimmed from its sides.
inline fn Shape.reader(self, row: u8, left: u8, right: u8) -> Reader {
  claim @is_read_by(result, 0, row, left, right)

  first_row = if @mirror_y { Int(@height) - Int(row) - strip_height } else { Int(row) }
  flip = u8(@mirror_x) | (u8(@mirror_y) * (2 * strip_height - 2))
  var order = [u8(0); 2 * strip_height], trims = [u8(0); 2 * strip_height]
  both = [u16(left) | (u16(right) << 8); strip_height]
  for k in 0..2 * strip_height { order[k] = u8(k) ^ flip }
  for k in 0..2 * strip_height { trims[k] = u8.wrap(both[k / 2] >> (8 * (k % 2))) }
  Reader { margins: @margins, at: padding + 2 * first_row, step: 2 * u16(@height), order, trims }
}

inline fn Reader.next(edit self) -> Strip {
  claim every k in 0..2 * strip_height { result[k] == (old self).peek(k) }
  claim (old self).is_followed_by(self)

  stored = load(@margins, @at)
  var strip = [u8(0); 2 * strip_height]
  for k in 0..2 * strip_height { strip[k] = stored[Int(@order[k])] }
  for k in 0..2 * strip_height { strip[k] = strip[k].saturating_sub(@trims[k]) }
  @at += @step
  strip
}

inline fn load(margins: [u8], at: Int) -> Strip {
  require 0 <= at <= margins.size - 2 * strip_height

  var strip = [u8(0); 2 * strip_height]
  for k in 0..2 * strip_height { strip[k] = margins[at + k] }
  strip
}

// The rectangle that two shapes share, measured from the corner of each.
data Meeting { width: u8, height: u8, a_left: u8, a_top: u8, b_left: u8, b_top: u8 }

inline fn meeting(a: Shape, b: Shape) -> Meeting? {
  claim if result is some(met) {
    met.is_of(a, b)
  } else {
    a.bounds().intersection(b.bounds()).is_empty()
  }

  (x, y) = (b.left - a.left, b.top - a.top)
  (left, top) = (max(x, 0), max(y, 0))
  (width, height) = (min(x + b.width, a.width) - left, min(y + b.height, a.height) - top)
  if (width <= 0) | (height <= 0) { return none }

  Meeting {
    width: u8(width),
    height: u8(height),
    a_left: u8(left),
    a_top: u8(top),
    b_left: u8(left - x),
    b_top: u8(top - y),
  }
}

// For each of some rows, how many pixels are solid in two shapes, and the margins around them.
data Overlap { counts: [u16; strip_height], margins: Strip }

// If both shapes have more slots than this, comparing their bits is quicker than pairing their
// runs.
const few_slots = 6

// Finds what two shapes share in the strip that begins `row` rows down their meeting.
inline fn overlap(a: Shape, b: Shape, met: Meeting, row: u8) -> Overlap {
  proved require a.is_valid(), b.is_valid(), met.is_of(a, b), row < met.height
  claim every k in 0..strip_height { result.lane(k).is_whole(a, b, met, row + k) }

  if min(a.slots, b.slots) <= few_slots {
    overlap_of_runs(a, b, met, row)
  } else {
    overlap_of_bits(a, b, met, row)
  }
}

// Compares every run of one shape with every run of the other on the same row. No branch depends on
// how the runs lie.
inline fn overlap_of_runs(a: Shape, b: Shape, met: Meeting, row: u8) -> Overlap {
  proved require a.is_valid(), b.is_valid(), met.is_of(a, b), row < met.height
  claim every k in 0..strip_height { result.lane(k).is_whole(a, b, met, row + k) }

  var a_reader = a.reader(met.a_top + row, met.a_left, a.width - met.a_left - met.width)
  b_start = b.reader(met.b_top + row, met.b_left, b.width - met.b_left - met.width)

  // Rows below the meeting get no width, so whatever was read for them is too wide.
  var widths = [u16(0); strip_height]
  for k in 0..strip_height {
    widths[k] = if u16(k) < u16(met.height - row) { u16(met.width) } else { 0 }
  }

  var counts = [u16(0); strip_height], margins = [no_run; 2 * strip_height], a_slots = a.slots
  prove every k in 0..strip_height {
    Overlap { counts, margins }.lane(k).has_compared(a, b, met, row + k, 0, 0)
  }

  loop {
    spec i = a.slots - a_slots

    spec a_before = a_reader
    a_strip = a_reader.next()
    proof reads_slot(
      a,
      a_before,
      a_strip,
      a_reader,
      i,
      met.a_top + row,
      met.a_left,
      a.width - met.a_left - met.width,
    )
    var b_reader = copy b_start, b_slots = b.slots
    loop {
      spec j = b.slots - b_slots

      invariant every k in 0..strip_height {
        Overlap { counts, margins }.lane(k).has_compared(a, b, met, row + k, i, j)
      }

      spec (b_before, before) = (b_reader, Overlap { counts, margins })
      b_strip = b_reader.next()
      proof reads_slot(
        b,
        b_before,
        b_strip,
        b_reader,
        j,
        met.b_top + row,
        met.b_left,
        b.width - met.b_left - met.width,
      )
      add_shared(edit counts, edit margins, a_strip, b_strip, widths)
      prove every k in 0..strip_height {
        Overlap { counts, margins }.lane(k).has_compared(a, b, met, row + k, i, j + 1)
      } by {
        one_more_is_compared(
          before.lane(k),
          a,
          b,
          met,
          row + k,
          i,
          j,
          run_in(a_strip, k),
          run_in(b_strip, k),
          widths[k],
        )
      }

      if b_slots <= 1 { break }
      b_slots -= 1
    }

    prove every k in 0..strip_height {
      Overlap { counts, margins }.lane(k).has_compared(a, b, met, row + k, i + 1, 0)
    } by {
      slot_is_compared(Overlap { counts, margins }.lane(k), a, b, met, row + k, i)
    }

    if a_slots <= 1 { return Overlap { counts, margins } }
    a_slots -= 1
  }
}

// Adds what two runs share to the count and the margins of each row.
inline fn add_shared(
  edit counts: [u16; strip_height],
  edit margins: Strip,
  a: Strip,
  b: Strip,
  widths: [u16; strip_height],
) {
  spec before = Overlap { counts: old counts, margins: old margins }

  claim every k in 0..strip_height {
    Overlap { counts, margins }.lane(k)
      == before.lane(k).with_shared(run_in(a, k), run_in(b, k), widths[k])
  }

  var shared = b
  for k in 0..2 * strip_height { shared[k] = max(shared[k], a[k]) }

  var pairs = [u16(0); strip_height]
  for k in 0..strip_height {
    pairs[k] = u16(shared[2 * k]) | (u16(shared[2 * k + 1]) << 8)
  }

  spec both = shared
  prove every k in 0..strip_height {
    (pairs[k] & 255) == both[2 * k] and (pairs[k] >> 8) == both[2 * k + 1]
  }

  for k in 0..strip_height {
    length = widths[k].saturating_sub((pairs[k] & 255) + (pairs[k] >> 8))
    counts[k] = counts[k] + length
    pairs[k] |= if length == 0 { 0xffff } else { 0 }
  }

  prove every k in 0..strip_height {
    counts[k] == before.counts[k] + max(widths[k] - both[2 * k] - both[2 * k + 1], 0)
  }

  for k in 0..2 * strip_height { shared[k] = u8.wrap(pairs[k / 2] >> (8 * (k % 2))) }
  prove every k in 0..strip_height {
    shared[2 * k] == (pairs[k] & 255) and shared[2 * k + 1] == (pairs[k] >> 8)
  }

  for k in 0..2 * strip_height { margins[k] = min(margins[k], shared[k]) }
}

const word_size = 32

// For each row of a strip, a bit for each solid pixel of some columns.
type Words = [u32; strip_height]
type WordWidth = u8 where 1 <= it <= word_size

// Turns each shape's runs into bits and compares those, a word's columns at a time.
simd fn overlap_of_bits(a: Shape, b: Shape, met: Meeting, row: u8) -> Overlap {
  proved require a.is_valid(), b.is_valid(), met.is_of(a, b), row < met.height
  claim every k in 0..strip_height { result.lane(k).is_whole(a, b, met, row + k) } by {
    scanned_lane_is_whole(result.lane(k), a, b, met, row + k)
  }

  simd512.enable()
  var found = Overlap { counts: [0; strip_height], margins: [no_run; 2 * strip_height] }
  for word in 0..met.width.ceil_div(word_size) {
    invariant every k in 0..strip_height {
      found.lane(k).has_scanned(a, b, met, row + k, min(word * word_size, met.width))
    }

    spec before = found
    from = word * word_size
    width = min(met.width - from, word_size)
    a_words = a.words(met.a_top + row, met.a_left + from, width)
    b_words = b.words(met.b_top + row, met.b_left + from, width)
    var shared = [u32(0); strip_height]
    for k in 0..strip_height {
      shared[k] = if k < met.height - row { a_words[k] & b_words[k] } else { 0 }
    }

    found.add_words(shared, from, met.width)
    prove every k in 0..strip_height {
      found.lane(k).has_scanned(a, b, met, row + k, from + width)
    } by {
      one_more_is_scanned(
        before.lane(k),
        a,
        b,
        met,
        row + k,
        from,
        a_words[k],
        b_words[k],
        shared[k],
      )
    }
  }

  found
}

// Returns the bits of `width` columns, from the pixel that's `left` across the shape and `row`
// down.
inline fn Shape.words(self, row: u8, left: u8, width: WordWidth) -> Words {
  claim every k in 0..strip_height { @has_word(result[k], @slots, row + k, left, width) }

  right = @width - left - width
  var words = [u32(0); strip_height], reader = @reader(row, left, right)
  for slot in 0..@slots {
    // The reader is at this slot, and the words have the runs of the earlier ones.
    invariant @is_read_by(reader, slot, row, left, right)
    invariant every k in 0..strip_height { @has_word(words[k], slot, row + k, left, width) }

    spec (reader_before, before) = (reader, words)
    strip = reader.next()
    proof reads_slot(self, reader_before, strip, reader, slot, row, left, right)
    add_bits(edit words, strip, width)
    prove every k in 0..strip_height { @has_word(words[k], slot + 1, row + k, left, width) } by {
      one_more_is_set(self, before[k], words[k], run_in(strip, k), slot, row + k, left, width)
    }
  }

  words
}

// Sets the bits of one run in each row.
inline fn add_bits(edit words: Words, strip: Strip, width: WordWidth) {
  claim every k in 0..strip_height { adds_run((old words)[k], words[k], run_in(strip, k), width) }

  for k in 0..strip_height {
    words[k] = with_run(words[k], strip[2 * k], strip[2 * k + 1], width)
  }
}

inline fn with_run(word: u32, left: u32, right: u32, width: WordWidth) -> u32 {
  claim adds_run(word, result, (left, right), width)

  all = u32.max_value() >> (word_size - width)
  run = (all <<% (left % word_size)) & (all >> (right % word_size))
  word | if max(left, right) < word_size { run } else { 0 }
}

// Adds pixels that are right of those that it has. They begin `from` across a meeting `width` wide.
inline fn Overlap.add_words(edit self, words: Words, from: u8, width: u8) {
  claim every k in 0..strip_height {
    @lane(k) == (old self).lane(k).with_word(words[k], from, width)
  }

  for k, word in words {
    if word == 0 { continue }

    @counts[k] += u16(word.count_ones())
    @margins[2 * k] = min(@margins[2 * k], from + u8(word.trailing_zeros()))
    @margins[2 * k + 1] = width - from - u8(word.bit_width())
  }
}

// Returns a bit for each row in which the shapes touch.
inline fn Overlap.rows(self) -> u16 {
  claim (result == 0) == @counts.all(count => count == 0)
  claim if result != 0 { @touches_within(result.trailing_zeros(), result.bit_width()) }

  rows = masks.bitmask_x16(k => @counts[k] != 0)
  rows
}

// Whether they may have so many pairs of runs to compare that it's worth another core's while.
pub inline fn are_intricate(a: Shape, b: Shape) -> Bool {
  Int(a.slots) * b.slots * min(a.height, b.height) > 1024
}

pub inline fn touches(a: Shape, b: Shape) -> Bool {
  proved require a.is_valid(), b.is_valid()
  claim result == is_anywhere((x, y) => are_both_on(a, b, x, y))

  met = meeting(a, b) else return false
  for row in 0..met.height by strip_height {
    // No earlier strip has a pixel of both.
    invariant are_apart_above(a, b, met, row)

    found = overlap(a, b, met, row)
    proof strip_decides_touch(found, a, b, met, row)
    if found.rows() != 0 { return true }
  }

  false
}

// `count` pixels are solid in both sprites, and `bounds` is the smallest rectangle around them.
pub data Contact { count: Int, bounds: Rect }

// A contact that's measured from the corner of the first of its two shapes.
pub data TileContact { count: u16, bounds: TileRect }

// Whether it has the count and the bounds of just the pixels that are in both shapes.
pub spec fn is_contact_of(contact: Contact, a: Shape, b: Shape) -> Bool {
  contact.count > 0 and is_exact(contact.count, contact.bounds, (x, y) => are_both_on(a, b, x, y))
}

pub inline fn Shape.on_screen(self, contact: TileContact) -> Contact {
  claim result == @moved(contact)

  corner = Frame { x: @left, y: @top, mirror_x: false, mirror_y: false }
  Contact { count: contact.count, bounds: corner.to_screen(contact.bounds.rect()) }
}

pub spec fn Shape.moved(self, contact: TileContact) -> Contact {
  TileRect { left, top, right, bottom } = contact.bounds
  Contact {
    count: contact.count,
    bounds: Rect {
      left: @left + left,
      top: @top + top,
      right: @left + right,
      bottom: @top + bottom,
    },
  }
}

pub inline fn contact(a: Shape, b: Shape) -> TileContact? {
  proved require a.is_valid(), b.is_valid()
  claim if result is some(contact) {
    is_contact_of(a.moved(contact), a, b)
  } else {
    not is_anywhere((x, y) => are_both_on(a, b, x, y))
  }

  met = try meeting(a, b)
  var counts = [u16(0); strip_height], margins = [no_run; 2 * strip_height]
  var top = Int(met.height), bottom = 0, row: u8 = 0
  loop {
    // The lanes, the top and the bottom sum up the rows above this strip.
    invariant row < met.height,
      Overlap { counts, margins }.summary(top, bottom).covers(a, b, met, row)

    spec (before, top_before, bottom_before) = (Overlap { counts, margins }, top, bottom)
    found = overlap(a, b, met, row)
    for k in 0..strip_height { counts[k] = counts[k] + found.counts[k] }
    for k in 0..2 * strip_height { margins[k] = min(margins[k], found.margins[k]) }
    rows = found.rows()
    (first, end) = (Int(row) + rows.trailing_zeros(), Int(row) + rows.bit_width())
    top = min(top, if rows == 0 { top } else { first })
    bottom = if rows == 0 { bottom } else { end }
    proof one_more_is_summed(
      before,
      top_before,
      bottom_before,
      found,
      Overlap { counts, margins },
      top,
      bottom,
      a,
      b,
      met,
      row,
      first - row,
      end - row,
    )
    if met.height - row <= strip_height { break }
    row += strip_height
  }

  spec summary = Overlap { counts, margins }.summary(top, bottom)
  if bottom == 0 { return none }

  (count, (left, right)) = (total(counts), narrowest(margins))
  bounds = TileRect {
    left: met.a_left + left,
    top: met.a_top + u8(top),
    right: met.a_left + met.width - right,
    bottom: met.a_top + u8(bottom),
  }

  proof summary_is_exact(
    summary,
    a.moved(TileContact { count, bounds }),
    a,
    b,
    met,
    row + strip_height,
  )
  TileContact { count, bounds }
}

inline fn total(counts: [u16; strip_height]) -> u16 {
  claim result == counts.sum()

  var count: u16 = 0
  for k in 0..strip_height { count = count + counts[k] }
  count
}

// Returns the least of the left margins, and of the right ones.
inline fn narrowest(margins: Strip) -> (u8, u8) {
  claim result.0 == least(margins, 0, strip_height), result.1 == least(margins, 1, strip_height)

  var left: u16 = 255, right: u16 = 0xffff, pairs = [u16(0); strip_height]
  for k in 0..strip_height {
    pairs[k] = u16(margins[2 * k]) | (u16(margins[2 * k + 1]) << 8)
  }

  prove every k in 0..strip_height {
    (pairs[k] & 255) == margins[2 * k] and (pairs[k] >> 8) == margins[2 * k + 1]
  }

  for k in 0..strip_height {
    invariant left == least(margins, 0, k)

    left = min(left, pairs[k] & 255)
  }

  for k in 0..strip_height {
    invariant (right >> 8) == least(margins, 1, k)

    right = min(right, pairs[k])
  }

  (u8(left), u8(right >> 8))
}

// Adds its runs on the screen's row y to some that are left of them.
pub inline fn Shape.add_runs(self, y: Int, edit runs: List<Span>) {
  proved require @is_valid(), are_separate(runs)
  proved require every x: Int, own_x: Int {
    if cover(runs, x) and @has(own_x, y) { x < own_x }
  }

  claim are_separate(runs), every x: Int { cover(runs, x) == (cover(old runs, x) or @has(x, y)) }

  if not @top <= y < @top + @height { return }

  row = if @mirror_y { @top + @height - 1 - y } else { y - @top }
  for i in 0..@slots {
    spec first = if @mirror_x { @slots - i } else { 0 }

    invariant are_separate(runs),
      every x: Int {
        cover(runs, x) == (cover(old runs, x) or first <= @slot_at(x, y) < first + i)
      }

    slot = if @mirror_x { @slots - 1 - i } else { i }
    at = padding + 2 * (Int(slot) * Int(@height) + row)
    (left, right) = (@margins[at + Int(@mirror_x)], @margins[at + 1 - Int(@mirror_x)])
    run = Span { left: @left + left, right: @left + @width - right }
    proof run_is_in_its_place(self, slot, y, run)
    if run.left < run.right { spans.add(edit runs, run) }
  }
}
