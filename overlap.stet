// Finds where two sprites' solid runs lie on top of each other.

import ./geometry { Frame, Rect, nowhere }
import ./layer { Layer }

// A sprite's solid runs, at their place on the screen.
pub data Shape { layer: read Layer, frame: Frame }

pub fn Shape.bounds(self) -> Rect { @frame.to_screen(@layer.bounds) }

// `count` pixels are solid in both sprites, and `bounds` is the smallest rectangle around them.
pub data Contact { count: Int, bounds: Rect }

pub fn touches(a: Shape, b: Shape) -> Bool { find_stretch(a, b, _ => true) }

pub fn contact(a: Shape, b: Shape) -> Contact? {
  var count = 0, bounds = nowhere
  _ = find_stretch(a, b, stretch => {
    count += stretch.right - stretch.left
    bounds = bounds.union(stretch)
    false
  })

  if count > 0 { Contact { count, bounds } } else { none }
}

pub fn stretches(a: Shape, b: Shape) -> List<Rect> {
  var found = List<Rect>()
  _ = find_stretch(a, b, stretch => {
    found.push(stretch)
    false
  })

  found
}

// Offers each stretch of a row that's solid in both shapes, in reading order, until one is
// accepted. Returns whether one was.
inline fn find_stretch(a: Shape, b: Shape, accept: fn(Rect) -> Bool) -> Bool {
  shared = a.bounds().intersection(b.bounds())
  if shared.is_empty() { return false }

  for y in shared.top..shared.bottom {
    (a_row, b_row) = (a.frame.row_on(y), b.frame.row_on(y))
    (a_spans, b_spans) = (a.layer.rows(a_row, a_row + 1), b.layer.rows(b_row, b_row + 1))
    var i = 0, j = 0
    while i < a_spans.size and j < b_spans.size {
      (a_right, b_right) = (a.frame.x + a_spans[i].right, b.frame.x + b_spans[j].right)
      left = max(a.frame.x + a_spans[i].left, b.frame.x + b_spans[j].left)
      right = min(a_right, b_right)
      if left < right and accept(Rect { left, top: y, right, bottom: y + 1 }) { return true }

      // The span that ends first can't reach any of the other's later ones.
      i += Int(a_right <= b_right)
      j += Int(b_right <= a_right)
    }
  }

  false
}
