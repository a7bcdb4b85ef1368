// Why cutting a row takes each of its pixels once.

part of cuts

// Holds when row y has been cut as far as x. From there on, `kinds` has the pixels that are left.
spec fn Patch.is_cut_up_to(self, cuts: [Cut], kinds: [u8], x: Int, y: Int) -> Bool {
  kinds.size == tile_size + block_size
    and 0 <= y < tile_size
    and (every cut in cuts { cut.fits(self) and cut.y <= y })
    and are_in_order(cuts)
    and @takes_rows(cuts, y)
    and (every at in 0..kinds.size {
      if at >= x and kinds[at] != transparent {
        kinds[at] == @kind(at, y).byte()
      } else {
        @kind(at, y) == :transparent or is_taken(self, cuts, at, y)
      }
    })
    and (every at in 0..kinds.size { at < @width() or kinds[at] == transparent })
    and (every cut in cuts {
      every at in 0..kinds.size {
        if cut.y == y and x <= at < cut.x + cut.length {
          cut.x <= at and kinds[at] != cut.brush.kind().byte()
        }
      }
    })
}

// `cut` takes the first `length` pixels that are left, and `rest` lacks any others that it takes.
proof fn cutting_goes_on(
  patch: Patch,
  cuts: [Cut],
  kinds: [u8],
  cut: Cut,
  rest: [u8],
  length: Int,
) {
  require patch.is_cut_up_to(cuts, kinds, cut.x, cut.y), cut.fits(patch), rest.size == kinds.size
  require 1 <= length <= cut.length
  require every at in Int(cut.x)..cut.x + length { kinds[at] == cut.brush.kind().byte() }
  require every at in 0..kinds.size {
    rest[at]
      == if cut.x + length <= at < cut.x + cut.length and kinds[at] == cut.brush.kind().byte() {
        transparent
      } else {
        kinds[at]
      }
  }

  claim patch.is_cut_up_to(cuts + [cut], rest, cut.x + length, cut.y)
}

proof fn one_more_takes(patch: Patch, cuts: [Cut], cut: Cut, x: Int, y: Int) {
  about is_taken(patch, cuts + [cut], x, y)
  claim if is_taken(patch, cuts, x, y) or cut.takes(patch, x, y) {
    is_taken(patch, cuts + [cut], x, y)
  }
}
