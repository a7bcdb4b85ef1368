// A tile's solid runs, laid out so that those of 16 rows can be compared at once.
//
// The first run of every row is in the first slot, the second in the second, and so on. A run is
// kept as its margins: a byte for how far it is from the left of the body, and one for the right.
// So mirroring a run swaps its bytes, and what two runs share has the larger of each.

part proofs/body

import masks
import ./cuts { Cut, Patch, is_taken, solid, tile_size }
import ./geometry { Frame, Place, Rect, TileRect }

const strip_height = 16

// The margins of one run in each of some rows.
type Strip = [u8; 2 * strip_height]

// The margin of a row that has no run for a slot. It's too wide even once a tile is taken off it.
const no_run: u8 = 255

// Room at both ends of the slots, so that a strip can be read up or down from any row.
const padding = 2 * (strip_height - 1)

pub type Body {
  // The smallest rectangle around the runs.
  pub readonly bounds: TileRect,
  slots: u8,
  margins: List<u8>,
}

// Whether its runs hold just the patch's solid pixels, and none of them twice.
pub spec fn Body.is_of(self, patch: Patch) -> Bool {
  opaque

  @bounds.left <= @bounds.right <= tile_size
    and @bounds.top <= @bounds.bottom <= tile_size
    and (@slots > 0 or @bounds.right == @bounds.left)
    and every y in 0..tile_size {
      every x in 0..tile_size {
        (patch.kind(x, y) == solid) == (any slot in 0..Int(@slots) { @in_run(slot, x, y) })
          and every slot in 0..Int(@slots) {
            every earlier in 0..slot { not (@in_run(slot, x, y) and @in_run(earlier, x, y)) }
          }
      }
    }
}

spec fn Body.in_run(self, slot: Int, x: Int, y: Int) -> Bool {
  (height, row) = (@bounds.bottom - @bounds.top, y - @bounds.top)
  0 <= row < height
    and @bounds.left + margin(@margins, height, slot, row, 0) <= x
    and x < @bounds.right - margin(@margins, height, slot, row, 1)
}

// The left margin of a run if `side` is 0, and the right one if it's 1.
spec fn margin(margins: [u8], height: Int, slot: Int, row: Int, side: Int) -> u8 {
  opaque

  margins.get(padding + 2 * (slot * height + row) + side) else no_run
}

pub fn Body.new(cuts: [Cut], patch: ProofOnly<Patch>) -> Body {
  proved require patch.is_cut_into(cuts)
  claim result.is_of(patch)

  runs = solid_runs(cuts, patch)
  if runs.is_empty() {
    return Body { bounds: TileRect { left: 0, top: 0, right: 0, bottom: 0 }, slots: 0, margins: [] }
  }

  var bounds = TileRect.empty(), slots: u8 = 0
  for done, run in runs {
    invariant bounds.right <= tile_size, bounds.bottom <= tile_size
    invariant every i in 0..done { runs[i].is_within(bounds, slots) }

    bounds = bounds.with_stretch(run.left, run.right, run.y)
    slots = max(slots, run.slot + 1)
  }

  height = Int(bounds.bottom - bounds.top)
  var margins = List.filled(2 * Int(slots) * height + 2 * padding, no_run)
  prove every slot in 0..Int(slots) {
    every row in 0..height { margin(margins, height, slot, row, 0) == no_run }
  } by {
    unfold margin(margins, height, slot, row, 0)
  }

  for done, run in runs {
    invariant are_stored(runs, done, margins, bounds, slots)

    spec before = margins
    at = padding + 2 * (Int(run.slot) * height + Int(run.y - bounds.top))
    (margins[at], margins[at + 1]) = (run.left - bounds.left, bounds.right - run.right)
    proof one_more_is_stored(runs, done, before, margins, bounds, slots)
  }

  body = Body { bounds, slots, margins }
  proof stored_runs_make_body(body, runs, patch)
  body
}

data Run { y: u8, left: u8, right: u8, slot: u8 }

// Joins the solid cuts into whole runs again.
fn solid_runs(cuts: [Cut], patch: ProofOnly<Patch>) -> List<Run> {
  proved require patch.is_cut_into(cuts)
  claim are_solid_runs(result, patch), hold_all_solid(result, patch)

  var runs = List<Run>()
  for done, cut in cuts {
    invariant are_joined(runs, cuts, done, patch)

    spec before = runs
    if not cut.brush.is_solid() { continue }

    var slot: u8 = 0
    if edit runs.last() is some(last) and last.y == cut.y {
      if last.right == cut.x {
        last.right += cut.length
        proof longer_run_is_joined(before, runs, cuts, done, patch)
        continue
      }

      slot = last.slot + 1
    }

    runs.push(Run { y: cut.y, left: cut.x, right: cut.x + cut.length, slot })
    proof new_run_is_joined(before, runs[before.size], cuts, done, patch)
  }

  proof joined_runs_hold_all(runs, cuts, patch)
  runs
}

// A body at its place on the screen.
pub type Shape {
  left: Place,
  top: Place,
  width: u8,
  height: u8,
  mirror_x: Bool,
  mirror_y: Bool,
  slots: u8,
  margins: [u8],
}

pub inline fn Body.at(self, frame: Frame) -> Shape {
  on_screen = frame.to_screen(@bounds.rect())
  Shape {
    left: on_screen.left,
    top: on_screen.top,
    width: @bounds.right - @bounds.left,
    height: @bounds.bottom - @bounds.top,
    mirror_x: frame.mirror_x,
    mirror_y: frame.mirror_y,
    slots: @slots,
    margins: @margins,
  }
}

pub inline fn Shape.bounds(self) -> Rect {
  Rect { left: @left, top: @top, right: @left + @width, bottom: @top + @height }
}

pub inline fn Shape.prefetch(self) {
  for line in 0..3 { @margins.prefetch(min(padding + 64 * line, @margins.size)) }
}

// Reads a shape's slots in turn, as they lie on the screen, with their margins measured from the
// sides of a narrower rectangle.
data Reader { margins: [u8], at: Int, step: u16, order: Strip, trims: Strip }

// The strips begin `row` rows down the shape, and `left` and `right` are trimmed from its sides.
inline fn Shape.reader(self, row: u8, left: u8, right: u8) -> Reader {
  first_row = if @mirror_y { Int(@height) - Int(row) - strip_height } else { Int(row) }
  flip = u8(@mirror_x) | (u8(@mirror_y) * (2 * strip_height - 2))
  var order = [u8(0); 2 * strip_height], trims = [u8(0); 2 * strip_height]
  both = [u16(left) | (u16(right) << 8); strip_height]
  for k in 0..2 * strip_height { order[k] = u8(k) ^ flip }
  for k in 0..2 * strip_height { trims[k] = u8.wrap(both[k / 2] >> (8 * (k % 2))) }
  Reader { margins: @margins, at: padding + 2 * first_row, step: 2 * u16(@height), order, trims }
}

inline fn Reader.next(edit self) -> Strip {
  stored = load(@margins, @at)
  var strip = [u8(0); 2 * strip_height]
  for k in 0..2 * strip_height { strip[k] = stored[Int(@order[k])] }
  for k in 0..2 * strip_height { strip[k] = strip[k].saturating_sub(@trims[k]) }
  @at += @step
  strip
}

inline fn load(margins: [u8], at: Int) -> Strip {
  require 0 <= at <= margins.size - 2 * strip_height

  var strip = [u8(0); 2 * strip_height]
  for k in 0..2 * strip_height { strip[k] = margins[at + k] }
  strip
}

// The rectangle that two shapes share, measured from the corner of each.
data Meeting { width: u8, height: u8, a_left: u8, a_top: u8, b_left: u8, b_top: u8 }

inline fn meeting(a: Shape, b: Shape) -> Meeting? {
  (x, y) = (b.left - a.left, b.top - a.top)
  (left, top) = (max(x, 0), max(y, 0))
  (width, height) = (min(x + b.width, a.width) - left, min(y + b.height, a.height) - top)
  if (width <= 0) | (height <= 0) { return none }

  Meeting {
    width: u8(width),
    height: u8(height),
    a_left: u8(left),
    a_top: u8(top),
    b_left: u8(left - x),
    b_top: u8(top - y),
  }
}

// For each of some rows, how many pixels are solid in two shapes, and the margins around them.
data Overlap { counts: [u16; strip_height], margins: Strip }

// Compares every run of one shape with every run of the other on the same row, for the strip that
// begins `row` rows down their meeting. No branch depends on how the runs lie.
inline fn overlap(a: Shape, b: Shape, met: Meeting, row: u8) -> Overlap {
  var a_reader = a.reader(met.a_top + row, met.a_left, a.width - met.a_left - met.width)
  b_start = b.reader(met.b_top + row, met.b_left, b.width - met.b_left - met.width)

  // Rows below the meeting get no width, so whatever was read for them is too wide.
  var widths = [u16(0); strip_height]
  for k in 0..strip_height {
    widths[k] = if u16(k) < u16(met.height - row) { u16(met.width) } else { 0 }
  }

  var counts = [u16(0); strip_height], margins = [no_run; 2 * strip_height], a_slots = a.slots
  loop {
    a_strip = a_reader.next()
    var b_reader = copy b_start, b_slots = b.slots
    loop {
      var shared = b_reader.next()
      for k in 0..2 * strip_height { shared[k] = max(shared[k], a_strip[k]) }

      var pairs = [u16(0); strip_height]
      for k in 0..strip_height {
        pairs[k] = u16(shared[2 * k]) | (u16(shared[2 * k + 1]) << 8)
      }

      for k in 0..strip_height {
        length = widths[k].saturating_sub((pairs[k] & 255) + (pairs[k] >> 8))
        counts[k] = counts[k] + length
        pairs[k] |= if length == 0 { 0xffff } else { 0 }
      }

      for k in 0..2 * strip_height { shared[k] = u8.wrap(pairs[k / 2] >> (8 * (k % 2))) }
      for k in 0..2 * strip_height { margins[k] = min(margins[k], shared[k]) }
      if b_slots <= 1 { break }
      b_slots -= 1
    }

    if a_slots <= 1 { return Overlap { counts, margins } }
    a_slots -= 1
  }
}

// Returns a bit for each row in which the shapes touch.
inline fn Overlap.rows(self) -> u16 { masks.bitmask_x16(k => @counts[k] != 0) }

pub inline fn touches(a: Shape, b: Shape) -> Bool {
  met = meeting(a, b) else return false
  for row in 0..met.height by strip_height {
    if overlap(a, b, met, row).rows() != 0 { return true }
  }

  false
}

// `count` pixels are solid in both sprites, and `bounds` is the smallest rectangle around them.
pub data Contact { count: Int, bounds: Rect }

// A contact that's measured from the corner of the first of its two shapes.
pub data TileContact { count: u16, bounds: TileRect }

pub inline fn Shape.on_screen(self, contact: TileContact) -> Contact {
  corner = Frame { x: @left, y: @top, mirror_x: false, mirror_y: false }
  Contact { count: contact.count, bounds: corner.to_screen(contact.bounds.rect()) }
}

pub inline fn contact(a: Shape, b: Shape) -> TileContact? {
  met = try meeting(a, b)
  var counts = [u16(0); strip_height], margins = [no_run; 2 * strip_height]
  var top = Int(met.height), bottom = 0, row: u8 = 0
  loop {
    found = overlap(a, b, met, row)
    for k in 0..strip_height { counts[k] = counts[k] + found.counts[k] }
    for k in 0..2 * strip_height { margins[k] = min(margins[k], found.margins[k]) }
    rows = found.rows()
    (first, end) = (Int(row) + rows.trailing_zeros(), Int(row) + rows.bit_width())
    top = min(top, if rows == 0 { top } else { first })
    bottom = if rows == 0 { bottom } else { end }
    if met.height - row <= strip_height { break }
    row += strip_height
  }

  if bottom == 0 { return none }

  var count: u16 = 0, left: u16 = 255, right: u16 = 0xffff, pairs = [u16(0); strip_height]
  for k in 0..strip_height {
    pairs[k] = u16(margins[2 * k]) | (u16(margins[2 * k + 1]) << 8)
  }

  for k in 0..strip_height { count = count + counts[k] }
  for k in 0..strip_height { left = min(left, pairs[k] & 255) }
  for k in 0..strip_height { right = min(right, pairs[k]) }

  bounds = TileRect {
    left: met.a_left + u8(left),
    top: met.a_top + u8(top),
    right: met.a_left + met.width - u8(right >> 8),
    bottom: met.a_top + u8(bottom),
  }

  TileContact { count, bounds }
}

// Visits the left and right of each run on the screen's row y, from left to right.
pub inline fn Shape.each_run(self, y: Int, visit: fn(Int, Int)) {
  if not @top <= y < @top + @height { return }

  row = if @mirror_y { @top + @height - 1 - y } else { y - @top }
  for i in 0..@slots {
    slot = if @mirror_x { @slots - 1 - i } else { i }
    at = padding + 2 * (Int(slot) * Int(@height) + row)
    (left, right) = (@margins[at + Int(@mirror_x)], @margins[at + 1 - Int(@mirror_x)])
    if left != no_run { visit(@left + left, @left + @width - right) }
  }
}
