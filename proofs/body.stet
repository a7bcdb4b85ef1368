// Why a body's slots hold just the solid pixels of its tile.

part of body

spec fn SolidRun.has(self, x: Int, y: Int) -> Bool { y == @y and @left <= x < @right }

spec fn SolidRun.is_within(self, bounds: TileRect, slots: Int) -> Bool {
  bounds.left <= @left
    and @right <= bounds.right
    and bounds.top <= @y < bounds.bottom
    and @slot < slots
}

spec fn is_in_runs(runs: [SolidRun], x: Int, y: Int) -> Bool {
  opaque

  any i in 0..runs.size { runs[i].has(x, y) }
}

// Whether the runs are all solid, and those of a row go from left to right in rising slots.
spec fn are_solid_runs(runs: [SolidRun], patch: Patch) -> Bool {
  (every run in runs {
    run.left < run.right <= tile_size
      and run.y < tile_size
      and every x in Int(run.left)..Int(run.right) { patch.kind(x, run.y) == :solid }
  })
    and every j in 0..runs.size {
      every i in 0..j {
        runs[i].y < runs[j].y
          or (runs[i].y == runs[j].y
            and runs[i].right <= runs[j].left
            and runs[i].slot < runs[j].slot)
      }
    }
}

spec fn hold_all_solid(runs: [SolidRun], patch: Patch) -> Bool {
  every y in 0..tile_size {
    every x in 0..tile_size { patch.kind(x, y) != :solid or is_in_runs(runs, x, y) }
  }
}

// Whether the runs hold the solid ones of the first `done` cuts, and end before the others.
spec fn are_joined(runs: [SolidRun], cuts: [Cut], done: Int, patch: Patch) -> Bool {
  0 <= done <= cuts.size
    and are_solid_runs(runs, patch)
    and (every i in 0..done {
      every x in Int(cuts[i].x)..cuts[i].x + cuts[i].length {
        if cuts[i].brush.is_solid() { is_in_runs(runs, x, cuts[i].y) }
      }
    })
    and every run in runs {
      every i in done..cuts.size {
        if cuts[i].brush.is_solid() {
          run.y < cuts[i].y or (run.y == cuts[i].y and run.right <= cuts[i].x)
        }
      }
    }
}

// Whether the margins are those of the first `done` runs, and of no others.
spec fn are_stored(
  runs: [SolidRun],
  done: Int,
  margins: [u8],
  bounds: TileRect,
  slots: Int,
) -> Bool {
  height = bounds.bottom - bounds.top
  0 <= done <= runs.size
    and (every i in 0..done {
      run = runs[i]
      margin(margins, height, run.slot, run.y - bounds.top, 0) == run.left - bounds.left
        and margin(margins, height, run.slot, run.y - bounds.top, 1) == bounds.right - run.right
    })
    and every slot in 0..slots {
      every row in 0..Int(height) {
        margin(margins, height, slot, row, 0) == no_run
          or any i in 0..done { runs[i].slot == slot and runs[i].y == bounds.top + row }
      }
    }
}

proof fn one_more_is_stored(
  runs: [SolidRun],
  done: Int,
  before: [u8],
  after: [u8],
  bounds: TileRect,
  slots: Int,
) {
  spec height = bounds.bottom - bounds.top
  spec at = padding + 2 * (runs[done].slot * height + (runs[done].y - bounds.top))

  require 0 <= done < runs.size, are_stored(runs, done, before, bounds, slots)
  require every run in runs { run.is_within(bounds, slots) }
  require every i in 0..done { runs[i].y != runs[done].y or runs[i].slot != runs[done].slot }
  require 0 <= at < at + 1 < before.size, after.size == before.size
  require every i in 0..before.size { i == at or i == at + 1 or after[i] == before[i] }
  require after[at] == runs[done].left - bounds.left,
    after[at + 1] == bounds.right - runs[done].right

  claim are_stored(runs, done + 1, after, bounds, slots)
}

proof fn stored_runs_make_body(body: Body, runs: [SolidRun], patch: Patch) {
  require are_solid_runs(runs, patch), hold_all_solid(runs, patch), runs.size > 0
  require body.bounds.right <= tile_size, body.bounds.bottom <= tile_size
  require every run in runs { run.is_within(body.bounds, body.slots) }
  require are_stored(runs, runs.size, body.margins, body.bounds, body.slots)
  claim body.is_of(patch)
}

pub proof fn bounds_hold_solid(body: Body, patch: Patch) {
  require body.is_of(patch)
  claim body.bounds.right <= tile_size, body.bounds.bottom <= tile_size
  claim every x: Int, y: Int {
    if patch.kind(x, y) == :solid { body.bounds.rect().has(x, y) }
  }
}

proof fn placed_body_shows(body: Body, frame: Frame, shape: Shape, patch: Patch) {
  spec bounds = body.bounds

  require body.is_of(patch), shape.margins == body.margins, shape.slots == body.slots
  require shape.mirror_x == frame.mirror_x, shape.mirror_y == frame.mirror_y
  require shape.width == bounds.right - bounds.left, shape.height == bounds.bottom - bounds.top
  require shape.left == frame.x + if frame.mirror_x { 1 - bounds.right } else { bounds.left }
  require shape.top == frame.y + if frame.mirror_y { 1 - bounds.bottom } else { bounds.top }

  claim shape.shows(patch, frame)

  prove every x: Int, y: Int {
    every slot in 0..Int(body.slots) {
      shape.in_run(slot, x, y) == body.in_run(slot, frame.column_at(x), frame.row_at(y))
    }
  }

  prove shape.has_runs_in_order()
}

proof fn run_is_in_its_place(shape: Shape, slot: Int, y: Int, run: Span) {
  require shape.is_valid(), 0 <= slot < shape.slots, shape.top <= y < shape.top + shape.height
  require run.left == shape.left + shape.margin(slot, y - shape.top, 0)
  require run.right == shape.left + shape.width - shape.margin(slot, y - shape.top, 1)
  claim every x: Int { (shape.slot_at(x, y) == slot) == (run.left <= x < run.right) }
  claim run.left >= run.right or shape.has(run.left, y)
  claim every x: Int {
    if run.left < run.right
        and shape.has(x, y)
        and (if shape.mirror_x { shape.slot_at(x, y) > slot } else { shape.slot_at(x, y) < slot }) {
      x < run.left
    }
  }
}
