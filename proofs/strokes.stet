// What drawing needs to know of valid art: each visible pixel belongs to one piece or quad.

part of art

pub spec fn Art.pixel(self, at: Int) -> Pixel { @pixels.get(at) else 0 }

pub spec fn Art.has(self, b: Int, index: Int) -> Bool {
  0 <= b < brush_count and @first(b) <= index < @end(b)
}

// The cut that a brush's piece or quad was made from.
pub spec fn Art.cut(self, b: Int, index: Int) -> Cut {
  opaque

  group(@cuts, b).get(index - @first(b)) else Cut { x: 0, y: 0, length: 0, brush: :solid }
}

// The brush that draws a pixel, or `brush_count` if none does, and the index of its piece or quad.
pub spec fn Art.owner(self, x: Int, y: Int) -> (Int, Int) {
  opaque

  n = taker(@patch, @cuts, x, y)
  if n == @cuts.size { return (brush_count, 0) }

  b = Int(@cuts[n].brush)
  (b, @first(b) + rank(@cuts, n, b))
}

spec fn taker(patch: Patch, cuts: [Cut], x: Int, y: Int) -> Int {
  opaque

  claim 0 <= result <= cuts.size, result == cuts.size or cuts[result].takes(patch, x, y)
  claim every n in 0..result { not cuts[n].takes(patch, x, y) }

  cuts.find_where(cut => cut.takes(patch, x, y)) else cuts.size
}

// Which of the first n cuts has the rank r in its brush.
spec fn source(cuts: [Cut], n: Int, b: Int, r: Int) -> Int {
  require 0 <= n <= cuts.size, 0 <= r < rank(cuts, n, b)
  claim 0 <= result < n and Int(cuts[result].brush) == b and rank(cuts, result, b) == r

  if r < rank(cuts, n - 1, b) { source(cuts, n - 1, b, r) } else { n - 1 }
}

spec fn Art.source(self, b: Int, index: Int) -> Int {
  opaque

  require @is_valid(), @has(b, index)
  claim 0 <= result < @cuts.size
    and @cuts[result] == @cut(b, index)
    and Int(@cuts[result].brush) == b
    and @first(b) + rank(@cuts, result, b) == index

  proof unfold @is_valid()
  proof unfold @keeps_brush(b)
  proof unfold group(@cuts, b)
  proof unfold @cut(b, index)

  n = source(@cuts, @cuts.size, b, index - @first(b))
  proof cut_is_in_its_group(@cuts, n)
  n
}

// A piece or a quad has its cut's place and pixels.
pub proof fn stroke_has_its_cut(art: Art, b: Int, index: Int) {
  spec (cut, start) = (art.cut(b, index), art.start(b, index))

  require art.is_valid(), art.has(b, index)

  claim Int(cut.brush) == b,
    cut.brush.is_edge() == (b >= first_edge),
    is_within(cut, art.bounds),
    1 <= cut.length <= size_of(cut) <= block_size
  claim if b >= first_edge {
    index < art.quads.size and art.quads[index].x == cut.x and art.quads[index].y == cut.y
  } else {
    index < art.pieces.size
      and art.pieces[index].x == cut.x
      and art.pieces[index].y == cut.y
      and art.pieces[index].end == start + cut.length
  }

  claim every at in start..start + size_of(cut) {
    is_kept(art.pixel(at), art.patch, cut, at - start)
  }

  unfold art.keeps_brush(b)
}

pub proof fn stroke_owns_what_it_takes(art: Art, b: Int, index: Int, x: Int, y: Int) {
  require art.is_valid(), art.has(b, index)
  claim art.cut(b, index).takes(art.patch, x, y) == (art.owner(x, y) == (b, index))

  (n, first) = (art.source(b, index), taker(art.patch, art.cuts, x, y))
  if art.owner(x, y) == (b, index) { cut_is_in_its_group(art.cuts, first) }
}

pub proof fn visible_pixel_is_owned(art: Art, x: Int, y: Int) {
  spec (b, index) = (art.owner(x, y).0, art.owner(x, y).1)

  require art.is_valid()

  claim if art.patch.kind(x, y) == :transparent {
    b == brush_count
  } else {
    art.has(b, index)
      and art.cut(b, index).y == y
      and art.bounds.left <= x < art.bounds.right
      and art.bounds.top <= y < art.bounds.bottom
  }

  n = taker(art.patch, art.cuts, x, y)
  if art.patch.kind(x, y) != :transparent { cut_is_in_its_group(art.cuts, n) }
}

pub proof fn strokes_are_in_order(art: Art, b: Int, index: Int, later: Int) {
  spec (cut, next) = (art.cut(b, index), art.cut(b, later))

  require art.is_valid(), art.has(b, index), art.has(b, later), index < later

  claim cut.y < next.y or (cut.y == next.y and cut.x + size_of(cut) <= next.x)

  (n, m) = (art.source(b, index), art.source(b, later))
  if m <= n { group_grows(art.cuts, m, n, b) }
}

// Whether a brush's pieces or quads before `index` are just those above the row y.
pub spec fn Art.splits_at(self, b: Int, index: Int, y: Int) -> Bool {
  @first(b) <= index <= @end(b)
    and every i in @first(b)..@end(b) { (i < index) == (@cut(b, i).y < y) }
}

proof fn ends_split_rows(art: Art, b: Int, top: Int, bottom: Int) {
  require art.is_valid(), 0 <= b < brush_count
  claim if top <= art.bounds.top { art.splits_at(b, art.first(b), top) }
  claim if bottom >= art.bounds.bottom { art.splits_at(b, art.end(b), bottom) }

  prove every i in art.first(b)..art.end(b) { is_within(art.cut(b, i), art.bounds) } by {
    stroke_has_its_cut(art, b, i)
  }
}

spec fn Art.row_of(self, b: Int, index: Int) -> Int {
  Int((if b >= first_edge { @quads.get(index)?.y } else { @pieces.get(index)?.y }) else 0)
}

proof fn neighbors_split_rows(art: Art, b: Int, index: Int, y: Int) {
  require art.is_valid(), 0 <= b < brush_count, art.first(b) <= index <= art.end(b)
  require index == art.first(b) or art.row_of(b, index - 1) < y,
    index == art.end(b) or art.row_of(b, index) >= y
  claim art.splits_at(b, index, y)

  prove every i in art.first(b)..index { art.cut(b, i).y < y } by {
    stroke_has_its_cut(art, b, index - 1)
    if i < index - 1 { strokes_are_in_order(art, b, i, index - 1) }
  }

  prove every i in index..art.end(b) { art.cut(b, i).y >= y } by {
    stroke_has_its_cut(art, b, index)
    if i > index { strokes_are_in_order(art, b, index, i) }
  }
}

// Whether a row has the kinds of just the pixels whose piece or quad comes before one of a brush.
spec fn Art.has_labeled(self, before: [Kind], kinds: [Kind], y: Int, b: Int, index: Int) -> Bool {
  kinds.size == before.size and every x in 0..kinds.size {
    (its_brush, its_index) = @owner(x, y)
    if its_brush < b or (its_brush == b and its_index < index and b < brush_count) {
      kinds[x] == @patch.kind(x, y)
    } else {
      kinds[x] == before[x]
    }
  }
}
