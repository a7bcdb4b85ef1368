// Finds where two sprites' solid runs lie on top of each other.

import ./geometry { Frame, Rect, nowhere }
import ./layer { Layer, Span }

const block_size = 8

// A sprite's solid runs. Their ends are also kept in lists of their own, with padding, so that a
// whole row's can be loaded as a block.
pub type Body {
  pub readonly layer: Layer,
  lefts: List<u32>,
  rights: List<u32>,
  // Whether each row's runs fit in one block, and the count of pixels fits in one lane.
  fits_lanes: Bool,
}

pub fn Body.new(take layer: Layer) -> Body {
  padding = List.filled(block_size, u32(0))
  lefts = layer.spans.map(span => span.left) + padding
  rights = layer.spans.map(span => span.right) + padding
  fits_lanes = layer.pixels.size <= u32.max_value()
    and layer.spans.chunks_by(span => span.y).all(row => row.size <= block_size)

  Body { layer, lefts, rights, fits_lanes }
}

// A body at its place on the screen.
pub data Shape { body: read Body, frame: Frame }

pub fn Shape.bounds(self) -> Rect { @frame.to_screen(@body.layer.bounds) }

inline fn Shape.spans_on(self, y: Int) -> [Span] {
  row = @frame.row_on(y)
  @body.layer.rows(row, row + 1)
}

// `count` pixels are solid in both sprites, and `bounds` is the smallest rectangle around them.
pub data Contact { count: Int, bounds: Rect }

pub fn touches(a: Shape, b: Shape) -> Bool { find_stretch(a, b, _ => true) }

pub fn contact(a: Shape, b: Shape) -> Contact? {
  if b.body.fits_lanes { return contact_in_lanes(a, b) }
  if a.body.fits_lanes { return contact_in_lanes(b, a) }

  var count = 0, bounds = nowhere
  _ = find_stretch(a, b, stretch => {
    count += stretch.right - stretch.left
    bounds = bounds.union(stretch)
    false
  })

  if count > 0 { Contact { count, bounds } } else { none }
}

// Compares each of a's runs with all of b's on the same row at once, one in each lane, so that no
// branch depends on how they lie. It measures from b's corner, where everything fits in 32 bits.
simd fn contact_in_lanes(a: Shape, b: Shape) -> Contact? {
  require b.body.fits_lanes

  shared = a.bounds().intersection(b.bounds())
  if shared.is_empty() { return none }

  // These take a position in a to one in b.
  shift = i32(a.frame.x - b.frame.x)
  first_row = b.frame.row_on(a.frame.y)
  row_step = if a.frame.mirror_y == b.frame.mirror_y { 1 } else { -1 }

  all_ones = u32.max_value()
  var counts = [u32(0); block_size]
  var lefts = [all_ones; block_size], rights = [u32(0); block_size]
  var tops = [all_ones; block_size], last_rows = [u32(0); block_size]

  in_a = a.frame.from_screen(shared)
  for span in a.body.layer.rows(in_a.top, in_a.bottom) {
    y = u32(first_row + row_step * Int(span.y))
    a_left = u32(max(Int(span.left) + shift, 0))
    a_right = u32(max(Int(span.right) + shift, 0))

    first = b.body.layer.first_span(y)
    lanes_in_row = i32(b.body.layer.first_span(Int(y) + 1) - first)
    (b_lefts, b_rights) = (load(b.body.lefts, first), load(b.body.rights, first))
    for k in 0..block_size {
      (left, right) = (max(a_left, b_lefts[k]), min(a_right, b_rights[k]))

      // A lane with no overlap gets values that leave its totals as they are.
      missed = if (i32(k) < lanes_in_row) & (left < right) { 0 } else { all_ones }
      counts[k] = counts[k] +% ((right -% left) & ~missed)
      lefts[k] = min(lefts[k], left | missed)
      rights[k] = max(rights[k], right & ~missed)
      tops[k] = min(tops[k], y | missed)
      last_rows[k] = max(last_rows[k], y & ~missed)
    }
  }

  var count = 0
  for k in 0..block_size { count += counts[k] }
  if count == 0 { return none }

  in_b = Rect {
    left: lowest(lefts),
    top: lowest(tops),
    right: highest(rights),
    bottom: Int(highest(last_rows)) + 1,
  }

  Contact { count, bounds: b.frame.to_screen(in_b) }
}

pub fn stretches(a: Shape, b: Shape) -> List<Rect> {
  var found = List<Rect>()
  _ = find_stretch(a, b, stretch => {
    found.push(stretch)
    false
  })

  found
}

// Offers each stretch of a row that's solid in both shapes, in reading order, until one is
// accepted. Returns whether one was.
inline fn find_stretch(a: Shape, b: Shape, accept: fn(Rect) -> Bool) -> Bool {
  shared = a.bounds().intersection(b.bounds())
  if shared.is_empty() { return false }

  for y in shared.top..shared.bottom {
    (a_spans, b_spans) = (a.spans_on(y), b.spans_on(y))
    var i = 0, j = 0
    while i < a_spans.size and j < b_spans.size {
      (a_right, b_right) = (a.frame.x + a_spans[i].right, b.frame.x + b_spans[j].right)
      left = max(a.frame.x + a_spans[i].left, b.frame.x + b_spans[j].left)
      right = min(a_right, b_right)
      if left < right and accept(Rect { left, top: y, right, bottom: y + 1 }) { return true }

      // The span that ends first can't reach any of the other's later ones.
      i += Int(a_right <= b_right)
      j += Int(b_right <= a_right)
    }
  }

  false
}

inline fn load(pixels: [u32], at: Int) -> [u32; block_size] {
  require 0 <= at <= pixels.size - block_size

  var block = [u32(0); block_size]
  for k in 0..block_size { block[k] = pixels[at + k] }
  block
}

inline fn lowest(block: [u32; block_size]) -> u32 {
  var found = u32.max_value()
  for k in 0..block_size { found = min(found, block[k]) }
  found
}

inline fn highest(block: [u32; block_size]) -> u32 {
  var found: u32 = 0
  for k in 0..block_size { found = max(found, block[k]) }
  found
}
