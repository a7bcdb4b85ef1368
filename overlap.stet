// Finds where two sprites' solid runs lie on top of each other, tile by tile.

import ./body { Contact, Shape }
import ./geometry { Frame, Rect, nowhere }
import ./tiles { Tiles }

// A sprite's tiles at their place on the screen.
pub data Figure { tiles: read Tiles, frame: Frame }

// The smallest rectangle around the solid pixels.
pub inline fn Figure.bounds(self) -> Rect { @frame.to_screen(@tiles.solid_bounds()) }

// Returns the whole figure as one shape, if it's a single tile.
pub inline fn Figure.only_shape(self) -> Shape? {
  if @tiles.is_single() { @tiles.first().body.at(@frame) } else { none }
}

// Offers each pair of tiles that may touch, until one is accepted. Returns whether one was.
inline fn any_pair(a: Figure, b: Figure, accept: fn(Shape, Shape) -> Bool) -> Bool {
  shared = a.bounds().intersection(b.bounds())
  not shared.is_empty() and a.tiles.any_in(a.frame, shared, (a_tile, a_frame) => {
    first = a_tile.body.at(a_frame)
    b.tiles.any_in(
      b.frame,
      first.bounds(),
      (b_tile, b_frame) => accept(first, b_tile.body.at(b_frame)),
    )
  })
}

simd fn shapes_touch(a: Shape, b: Shape) -> Bool { body.touches(a, b) }

simd fn contact_of_shapes(a: Shape, b: Shape) -> Contact? { a.on_screen(try body.contact(a, b)) }

pub fn touches(a: Figure, b: Figure) -> Bool { any_pair(a, b, shapes_touch) }

pub fn contact(a: Figure, b: Figure) -> Contact? {
  var count = 0, bounds = nowhere
  _ = any_pair(a, b, (first, second) => {
    if contact_of_shapes(first, second) is some(part) {
      count += part.count
      bounds = bounds.union(part.bounds)
    }

    false
  })

  if count > 0 { Contact { count, bounds } } else { none }
}

// Lists each stretch of a row that's solid in both, in reading order.
pub fn stretches(a: Figure, b: Figure) -> List<Rect> {
  var found = List<Rect>(), a_runs = List<Span>(), b_runs = List<Span>()
  shared = a.bounds().intersection(b.bounds())
  if shared.is_empty() { return found }

  for y in shared.top..shared.bottom {
    row = Rect { ..shared, top: y, bottom: y + 1 }
    a.list_runs(row, edit a_runs)
    b.list_runs(row, edit b_runs)
    var i = 0, j = 0
    while i < a_runs.size and j < b_runs.size {
      (p, q) = (a_runs[i], b_runs[j])
      stretch = Rect { ..row, left: max(p.left, q.left), right: min(p.right, q.right) }
      if not stretch.is_empty() { found.push(stretch) }

      // The run that ends first can't reach any of the other's later ones.
      i += Int(p.right <= q.right)
      j += Int(q.right <= p.right)
    }
  }

  found
}

data Span { left: Int, right: Int }

// Replaces `runs` with those of the tiles along one row of the screen, joined where the tiles meet.
fn Figure.list_runs(self, row: Rect, edit runs: List<Span>) {
  runs.clear()
  @tiles.each_in(
    @frame,
    row,
    (tile, frame) => tile.body.at(frame).each_run(row.top, (left, right) => {
      if edit runs.last() is some(last) and last.right == left {
        last.right = right
      } else {
        runs.push(Span { left, right })
      }
    }),
  )
}
