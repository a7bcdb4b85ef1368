// Why a body's slots hold just the solid pixels of its tile.

part of body

spec fn Run.has(self, x: Int, y: Int) -> Bool { y == @y and @left <= x < @right }

spec fn Run.is_within(self, bounds: TileRect, slots: Int) -> Bool {
  bounds.left <= @left
    and @right <= bounds.right
    and bounds.top <= @y < bounds.bottom
    and @slot < slots
}

spec fn is_in_runs(runs: [Run], x: Int, y: Int) -> Bool {
  opaque

  any i in 0..runs.size { runs[i].has(x, y) }
}

// Whether the runs are all solid, and those of a row go from left to right in rising slots.
spec fn are_solid_runs(runs: [Run], patch: Patch) -> Bool {
  (every run in runs {
    run.left < run.right <= tile_size
      and run.y < tile_size
      and every x in Int(run.left)..Int(run.right) { patch.kind(x, run.y) == solid }
  })
    and every j in 0..runs.size {
      every i in 0..j {
        runs[i].y < runs[j].y
          or (runs[i].y == runs[j].y
            and runs[i].right <= runs[j].left
            and runs[i].slot < runs[j].slot)
      }
    }
}

spec fn hold_all_solid(runs: [Run], patch: Patch) -> Bool {
  every y in 0..tile_size {
    every x in 0..tile_size { patch.kind(x, y) != solid or is_in_runs(runs, x, y) }
  }
}

// Whether the runs hold the solid ones of the first `done` cuts, and end before the others.
spec fn are_joined(runs: [Run], cuts: [Cut], done: Int, patch: Patch) -> Bool {
  0 <= done <= cuts.size
    and are_solid_runs(runs, patch)
    and (every i in 0..done {
      every x in Int(cuts[i].x)..cuts[i].x + cuts[i].length {
        if cuts[i].brush.is_solid() { is_in_runs(runs, x, cuts[i].y) }
      }
    })
    and every run in runs {
      every i in done..cuts.size {
        if cuts[i].brush.is_solid() {
          run.y < cuts[i].y or (run.y == cuts[i].y and run.right <= cuts[i].x)
        }
      }
    }
}

proof fn runs_only_grow(runs: [Run], grown: [Run]) {
  require runs.size <= grown.size
  require every i in 0..runs.size {
    grown[i].y == runs[i].y and grown[i].left == runs[i].left and grown[i].right >= runs[i].right
  }

  claim every y in 0..tile_size {
    every x in 0..tile_size {
      if is_in_runs(runs, x, y) { is_in_runs(grown, x, y) }
    }
  } by {
    unfold is_in_runs(runs, x, y)
    unfold is_in_runs(grown, x, y)
  }
}

proof fn run_is_in_runs(runs: [Run], i: Int) {
  require 0 <= i < runs.size
  claim every x in Int(runs[i].left)..Int(runs[i].right) { is_in_runs(runs, x, runs[i].y) } by {
    unfold is_in_runs(runs, x, runs[i].y)
  }
}

proof fn longer_run_is_joined(runs: [Run], grown: [Run], cuts: [Cut], done: Int, patch: Patch) {
  spec last = runs.size - 1

  require patch.is_cut_into(cuts), are_joined(runs, cuts, done, patch), done < cuts.size
  require cuts[done].brush.is_solid(), 0 < runs.size, grown.size == runs.size
  require runs[last].y == cuts[done].y, runs[last].right == cuts[done].x
  require every i in 0..last { grown[i] == runs[i] }
  require grown[last] == Run { ..runs[last], right: grown[last].right }
  require grown[last].right == cuts[done].x + cuts[done].length

  claim are_joined(grown, cuts, done + 1, patch)

  runs_only_grow(runs, grown)
  run_is_in_runs(grown, last)
  prove are_solid_runs(grown, patch)
}

proof fn new_run_is_joined(runs: [Run], run: Run, cuts: [Cut], done: Int, patch: Patch) {
  require patch.is_cut_into(cuts), are_joined(runs, cuts, done, patch), done < cuts.size
  require cuts[done].brush.is_solid(), run.y == cuts[done].y, run.left == cuts[done].x
  require run.right == cuts[done].x + cuts[done].length
  require runs.size == 0 or runs[runs.size - 1].y != run.y or runs[runs.size - 1].slot < run.slot
  claim are_joined(runs + [run], cuts, done + 1, patch)

  runs_only_grow(runs, runs + [run])
  run_is_in_runs(runs + [run], runs.size)
  prove are_solid_runs(runs + [run], patch)
}

proof fn joined_runs_hold_all(runs: [Run], cuts: [Cut], patch: Patch) {
  require patch.is_cut_into(cuts), are_joined(runs, cuts, cuts.size, patch)
  claim hold_all_solid(runs, patch)

  prove every y in 0..tile_size {
    every x in 0..tile_size { patch.kind(x, y) != solid or is_in_runs(runs, x, y) }
  } by {
    unfold is_taken(patch, cuts, x, y)
  }
}

// Whether the margins are those of the first `done` runs, and of no others.
spec fn are_stored(runs: [Run], done: Int, margins: [u8], bounds: TileRect, slots: Int) -> Bool {
  height = bounds.bottom - bounds.top
  0 <= done <= runs.size
    and (every i in 0..done {
      run = runs[i]
      margin(margins, height, run.slot, run.y - bounds.top, 0) == run.left - bounds.left
        and margin(margins, height, run.slot, run.y - bounds.top, 1) == bounds.right - run.right
    })
    and every slot in 0..slots {
      every row in 0..Int(height) {
        margin(margins, height, slot, row, 0) == no_run
          or any i in 0..done { runs[i].slot == slot and runs[i].y == bounds.top + row }
      }
    }
}

proof fn write_changes_one_run(
  before: [u8],
  after: [u8],
  height: Int,
  slot: Int,
  row: Int,
  other_slot: Int,
  other_row: Int,
) {
  spec at = padding + 2 * (slot * height + row)

  require 0 <= row < height,
    0 <= other_row < height,
    0 <= at < at + 1 < before.size,
    after.size == before.size
  require every i in 0..before.size { i == at or i == at + 1 or after[i] == before[i] }

  claim margin(after, height, slot, row, 0) == after[at],
    margin(after, height, slot, row, 1) == after[at + 1]
  claim if slot != other_slot or row != other_row {
    margin(after, height, other_slot, other_row, 0)
        == margin(before, height, other_slot, other_row, 0)
      and margin(after, height, other_slot, other_row, 1)
        == margin(before, height, other_slot, other_row, 1)
  }

  prove if slot < other_slot { slot * height + height <= other_slot * height }
  prove if other_slot < slot { other_slot * height + height <= slot * height }
}

proof fn one_more_is_stored(
  runs: [Run],
  done: Int,
  before: [u8],
  after: [u8],
  bounds: TileRect,
  slots: Int,
) {
  spec height = bounds.bottom - bounds.top
  spec at = padding + 2 * (runs[done].slot * height + (runs[done].y - bounds.top))

  require 0 <= done < runs.size, are_stored(runs, done, before, bounds, slots)
  require every run in runs { run.is_within(bounds, slots) }
  require every i in 0..done { runs[i].y != runs[done].y or runs[i].slot != runs[done].slot }
  require 0 <= at < at + 1 < before.size, after.size == before.size
  require every i in 0..before.size { i == at or i == at + 1 or after[i] == before[i] }
  require after[at] == runs[done].left - bounds.left,
    after[at + 1] == bounds.right - runs[done].right

  claim are_stored(runs, done + 1, after, bounds, slots)

  (its_slot, its_row) = (runs[done].slot, runs[done].y - bounds.top)
  write_changes_one_run(before, after, height, its_slot, its_row, its_slot, its_row)
  prove every slot in 0..slots {
    every row in 0..Int(height) {
      (slot == its_slot and row == its_row)
        or (margin(after, height, slot, row, 0) == margin(before, height, slot, row, 0)
          and margin(after, height, slot, row, 1) == margin(before, height, slot, row, 1))
    }
  } by {
    write_changes_one_run(before, after, height, its_slot, its_row, slot, row)
  }
}

proof fn stored_runs_make_body(body: Body, runs: [Run], patch: Patch) {
  require are_solid_runs(runs, patch), hold_all_solid(runs, patch), runs.size > 0
  require body.bounds.right <= tile_size, body.bounds.bottom <= tile_size
  require every run in runs { run.is_within(body.bounds, body.slots) }
  require are_stored(runs, runs.size, body.margins, body.bounds, body.slots)
  claim body.is_of(patch)

  prove runs[0].is_within(body.bounds, body.slots)
  prove every y in 0..tile_size {
    every x in 0..tile_size {
      every slot in 0..Int(body.slots) {
        body.in_run(slot, x, y)
          == any i in 0..runs.size { runs[i].slot == slot and runs[i].has(x, y) }
      }
    }
  }

  prove every y in 0..tile_size {
    every x in 0..tile_size {
      if patch.kind(x, y) == solid {
        any slot in 0..Int(body.slots) { body.in_run(slot, x, y) }
      }
    }
  } by {
    unfold is_in_runs(runs, x, y)
  }

  unfold body.is_of(patch)
}

pub proof fn bounds_hold_solid(body: Body, patch: Patch) {
  require body.is_of(patch)
  claim body.bounds.right <= tile_size, body.bounds.bottom <= tile_size
  claim every x: Int, y: Int {
    if patch.kind(x, y) == solid { body.bounds.rect().has(x, y) }
  }

  unfold body.is_of(patch)
}

proof fn placed_body_shows(body: Body, frame: Frame, shape: Shape, patch: Patch) {
  spec bounds = body.bounds

  require body.is_of(patch), shape.margins == body.margins, shape.slots == body.slots
  require shape.mirror_x == frame.mirror_x, shape.mirror_y == frame.mirror_y
  require shape.width == bounds.right - bounds.left, shape.height == bounds.bottom - bounds.top
  require shape.left == frame.x + if frame.mirror_x { 1 - bounds.right } else { bounds.left }
  require shape.top == frame.y + if frame.mirror_y { 1 - bounds.bottom } else { bounds.top }

  claim shape.shows(patch, frame)

  unfold body.is_of(patch)
  prove every x: Int, y: Int {
    every slot in 0..Int(body.slots) {
      shape.in_run(slot, x, y) == body.in_run(slot, frame.column_at(x), frame.row_at(y))
    }
  }

  prove shape.has_separate_runs() by { unfold shape.has_separate_runs() }
  prove shape.has_runs_in_order() by { unfold shape.has_runs_in_order() }
}

proof fn run_is_in_its_place(shape: Shape, slot: Int, y: Int, run: Span) {
  require shape.is_valid(), 0 <= slot < shape.slots, shape.top <= y < shape.top + shape.height
  require run.left == shape.left + shape.margin(slot, y - shape.top, 0)
  require run.right == shape.left + shape.width - shape.margin(slot, y - shape.top, 1)
  claim every x: Int { (shape.slot_at(x, y) == slot) == (run.left <= x < run.right) }
  claim run.left >= run.right or shape.has(run.left, y)
  claim every x: Int {
    if run.left < run.right
        and shape.has(x, y)
        and (if shape.mirror_x { shape.slot_at(x, y) > slot } else { shape.slot_at(x, y) < slot }) {
      x < run.left
    }
  }

  unfold shape.has_separate_runs()
  unfold shape.has_runs_in_order()
  prove run.left >= run.right or shape.slot_at(run.left, y) == slot
}
