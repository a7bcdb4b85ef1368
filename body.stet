// A tile's solid runs, laid out so that those of 16 rows can be compared at once.
//
// The first run of every row is in the first slot, the second in the second, and so on. A run is
// kept as its margins: a byte for how far it is from the left of the body, and one for the right.
// So mirroring a run swaps its bytes, and what two runs share has the larger of each.
//
// This file stores the runs. Its parts in body/ read and compare them, starting from compare.stet.

part body/bits, body/compare, body/runs, body/strips
part proofs/body, proofs/contact, proofs/strips, proofs/words

import masks
import cpu/simd512
import ./contacts { Contact, TileContact }
import ./counting { count_in, is_anywhere, is_exact, surrounds }
import ./cuts { Cut, Patch, is_taken, tile_size }
import ./geometry { Frame, Place, Rect, TileRect, everywhere }
import ./spans { Span, are_separate, cover }

const strip_height = 16

// The margin of a row that has no run for a slot. It's too wide even once a tile is taken off it.
const no_run: u8 = 255

// Room at both ends of the slots, so that a strip can be read up or down from any row.
const padding = 2 * (strip_height - 1)

pub type Body {
  // The smallest rectangle around the runs.
  pub readonly bounds: TileRect,
  slots: u8,
  margins: List<u8>,
}

// Whether its runs hold just the patch's solid pixels, and those of a row go from left to right.
pub spec fn Body.is_of(self, patch: Patch) -> Bool {
  opaque

  @bounds.left <= @bounds.right <= tile_size
    and @bounds.top <= @bounds.bottom <= tile_size
    and (@slots > 0 or @bounds.right == @bounds.left)
    and every y in 0..tile_size {
      every x in 0..tile_size {
        (patch.kind(x, y) == :solid) == (any slot in 0..Int(@slots) { @in_run(slot, x, y) })
          and every slot in 0..Int(@slots) {
            every earlier in 0..slot {
              every later_x in x..tile_size {
                not (@in_run(slot, x, y) and @in_run(earlier, later_x, y))
              }
            }
          }
      }
    }
}

spec fn Body.in_run(self, slot: Int, x: Int, y: Int) -> Bool {
  (height, row) = (@bounds.bottom - @bounds.top, y - @bounds.top)
  0 <= row < height
    and @bounds.left + margin(@margins, height, slot, row, 0) <= x
    and x < @bounds.right - margin(@margins, height, slot, row, 1)
}

// The left margin of a run if `side` is 0, and the right one if it's 1.
spec fn margin(margins: [u8], height: Int, slot: Int, row: Int, side: Int) -> u8 {
  opaque

  margins.get(padding + 2 * (slot * height + row) + side) else no_run
}

pub fn Body.new(cuts: [Cut], patch: ProofOnly<Patch>) -> Body {
  proved require patch.is_cut_into(cuts)
  claim result.is_of(patch)

  runs = solid_runs(cuts, patch)
  if runs.is_empty() {
    return Body { bounds: TileRect { left: 0, top: 0, right: 0, bottom: 0 }, slots: 0, margins: [] }
  }

  var bounds = TileRect.empty(), slots: u8 = 0
  for done, run in runs {
    invariant bounds.right <= tile_size, bounds.bottom <= tile_size
    invariant every i in 0..done { runs[i].is_within(bounds, slots) }

    bounds = bounds.with_stretch(run.left, run.right, run.y)
    slots = max(slots, run.slot + 1)
  }

  height = Int(bounds.bottom - bounds.top)
  var margins = List.filled(2 * Int(slots) * height + 2 * padding, no_run)
  prove every slot in 0..Int(slots) {
    every row in 0..height { margin(margins, height, slot, row, 0) == no_run }
  } by {
    unfold margin(margins, height, slot, row, 0)
  }

  for done, run in runs {
    // The margins are those of just the runs so far.
    invariant are_stored(runs, done, margins, bounds, slots)

    spec before = margins
    at = padding + 2 * (Int(run.slot) * height + Int(run.y - bounds.top))
    (margins[at], margins[at + 1]) = (run.left - bounds.left, bounds.right - run.right)
    proof one_more_is_stored(runs, done, before, margins, bounds, slots)
  }

  body = Body { bounds, slots, margins }
  proof stored_runs_make_body(body, runs, patch)
  body
}

data SolidRun { y: u8, left: u8, right: u8, slot: u8 }

// Joins the solid cuts into whole runs again.
fn solid_runs(cuts: [Cut], patch: ProofOnly<Patch>) -> List<SolidRun> {
  proved require patch.is_cut_into(cuts)
  claim are_solid_runs(result, patch), hold_all_solid(result, patch)

  var runs = List<SolidRun>()
  for done, cut in cuts {
    invariant are_joined(runs, cuts, done, patch)

    if not cut.brush.is_solid() { continue }

    var slot: u8 = 0
    if edit runs.last() is some(last) and last.y == cut.y {
      if last.right == cut.x {
        last.right += cut.length
        continue
      }

      slot = last.slot + 1
    }

    runs.push(SolidRun { y: cut.y, left: cut.x, right: cut.x + cut.length, slot })
  }

  runs
}

// A body at its place on the screen.
pub type Shape {
  left: Place,
  top: Place,
  width: u8,
  height: u8,
  mirror_x: Bool,
  mirror_y: Bool,
  slots: u8,
  margins: [u8],
}

pub inline fn Body.at(self, frame: Frame) -> Shape {
  claim every patch: Patch {
    if @is_of(patch) { result.shows(patch, frame) }
  }

  on_screen = frame.to_screen(@bounds.rect())
  shape = Shape {
    left: on_screen.left,
    top: on_screen.top,
    width: @bounds.right - @bounds.left,
    height: @bounds.bottom - @bounds.top,
    mirror_x: frame.mirror_x,
    mirror_y: frame.mirror_y,
    slots: @slots,
    margins: @margins,
  }

  prove every patch: Patch {
    if @is_of(patch) { shape.shows(patch, frame) }
  } by {
    placed_body_shows(self, frame, shape, patch)
  }

  shape
}

// Whether it has just the solid pixels of a patch that lies in `frame`.
pub spec fn Shape.shows(self, patch: Patch, frame: Frame) -> Bool {
  @is_valid() and every x: Int, y: Int {
    @has(x, y) == (patch.kind(frame.column_at(x), frame.row_at(y)) == :solid)
  }
}

pub inline fn Shape.bounds(self) -> Rect {
  Rect { left: @left, top: @top, right: @left + @width, bottom: @top + @height }
}

// Whether the screen's pixel (x, y) is in one of its runs.
pub spec fn Shape.has(self, x: Int, y: Int) -> Bool { @slot_at(x, y) < @slots }

// The first slot whose run has the pixel, or the number of slots if there's none.
spec fn Shape.slot_at(self, x: Int, y: Int) -> Int {
  opaque

  claim 0 <= result <= @slots
  claim result == @slots or @in_run(result, x, y)
  claim every slot in 0..result { not @in_run(slot, x, y) }

  range_list(0, @slots).find_where(slot => @in_run(slot, x, y)) else Int(@slots)
}

spec fn Shape.in_run(self, slot: Int, x: Int, y: Int) -> Bool {
  @top <= y < @top + @height
    and @left + @margin(slot, y - @top, 0) <= x < @left + @width - @margin(slot, y - @top, 1)
}

spec fn Shape.margin(self, slot: Int, row: Int, side: Int) -> u8 {
  margin(
    @margins,
    @height,
    slot,
    if @mirror_y { @height - 1 - row } else { row },
    if @mirror_x { 1 - side } else { side },
  )
}

// Whether it fits a tile, and no two of its runs overlap.
pub spec fn Shape.is_valid(self) -> Bool {
  @width <= tile_size
    and @height <= tile_size
    and (@slots > 0 or @width == 0)
    and @has_separate_runs()
    and @has_runs_in_order()
}

spec fn Shape.has_separate_runs(self) -> Bool {
  opaque

  every y in @top..@top + @height {
    every x in @left..@left + @width {
      every slot in 0..Int(@slots) {
        if @in_run(slot, x, y) { @slot_at(x, y) == slot }
      }
    }
  }
}

// Whether a row's runs go from left to right through the slots, or the other way if it's mirrored.
spec fn Shape.has_runs_in_order(self) -> Bool {
  opaque

  every x: Int, y: Int, other_x: Int {
    if @has(x, y) and @has(other_x, y) and @slot_at(x, y) < @slot_at(other_x, y) {
      (x < other_x) != @mirror_x
    }
  }
}

pub spec fn are_both_on(a: Shape, b: Shape, x: Int, y: Int) -> Bool { a.has(x, y) and b.has(x, y) }

pub inline fn Shape.prefetch(self) {
  for line in 0..3 { @margins.prefetch(min(padding + 64 * line, @margins.size)) }
}

// Adds its runs on the screen's row y to some that are left of them.
pub inline fn Shape.add_runs(self, y: Int, edit runs: List<Span>) {
  proved require @is_valid(), are_separate(runs)
  proved require every x: Int, own_x: Int {
    if cover(runs, x) and @has(own_x, y) { x < own_x }
  }

  claim are_separate(runs), every x: Int { cover(runs, x) == (cover(old runs, x) or @has(x, y)) }

  if not @top <= y < @top + @height { return }

  row = if @mirror_y { @top + @height - 1 - y } else { y - @top }
  for i in 0..@slots {
    spec first = if @mirror_x { @slots - i } else { 0 }

    invariant are_separate(runs),
      every x: Int {
        cover(runs, x) == (cover(old runs, x) or first <= @slot_at(x, y) < first + i)
      }

    slot = if @mirror_x { @slots - 1 - i } else { i }
    at = padding + 2 * (Int(slot) * Int(@height) + row)
    (left, right) = (@margins[at + Int(@mirror_x)], @margins[at + 1 - Int(@mirror_x)])
    run = Span { left: @left + left, right: @left + @width - right }
    proof run_is_in_its_place(self, slot, y, run)
    if run.left < run.right { spans.add(edit runs, run) }
  }
}
