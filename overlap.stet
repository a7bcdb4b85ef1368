// Finds where two sprites' solid runs lie on top of each other, tile by tile.

import ./body { Contact, Shape }
import ./geometry { Frame, Rect, nowhere }
import ./tiles { Tiles, Walk }

// A sprite's tiles at their place on the screen.
pub data Figure { tiles: read Tiles, frame: Frame }

// The smallest rectangle around the solid pixels.
pub inline fn Figure.bounds(self) -> Rect { @frame.to_screen(@tiles.solid_bounds()) }

// Returns the whole figure as one shape, if it's a single tile.
pub inline fn Figure.only_shape(self) -> Shape? {
  if @tiles.is_single() { @tiles.first().body.at(@frame) } else { none }
}

pub inline fn Figure.parts_in(self, area: Rect) -> Walk { @tiles.parts_in(@frame, area) }

simd fn shapes_touch(a: Shape, b: Shape) -> Bool { body.touches(a, b) }

simd fn contact_of_shapes(a: Shape, b: Shape) -> Contact? { a.on_screen(try body.contact(a, b)) }

pub fn touches(a: Figure, b: Figure) -> Bool {
  shared = a.bounds().intersection(b.bounds())
  if shared.is_empty() { return false }

  var parts = a.parts_in(shared)
  while parts.next() is some(part) {
    if b.touches_shape(part.shape()) { return true }
  }

  false
}

inline fn Figure.touches_shape(self, shape: Shape) -> Bool {
  var parts = @parts_in(shape.bounds())
  while parts.next() is some(part) {
    if shapes_touch(shape, part.shape()) { return true }
  }

  false
}

const no_contact = Contact { count: 0, bounds: nowhere }

fn joined(a: Contact, b: Contact) -> Contact {
  Contact { count: a.count + b.count, bounds: a.bounds.union(b.bounds) }
}

pub fn contact(a: Figure, b: Figure) -> Contact? {
  shared = a.bounds().intersection(b.bounds())
  if shared.is_empty() { return none }

  var found = no_contact, parts = a.parts_in(shared)
  while parts.next() is some(part) { found = joined(found, b.contact_with_shape(part.shape())) }

  if found.count > 0 { found } else { none }
}

inline fn Figure.contact_with_shape(self, shape: Shape) -> Contact {
  var found = no_contact, parts = @parts_in(shape.bounds())
  while parts.next() is some(part) {
    found = joined(found, contact_of_shapes(shape, part.shape()) else no_contact)
  }

  found
}

// Lists each stretch of a row that's solid in both, in reading order.
pub fn stretches(a: Figure, b: Figure) -> List<Rect> {
  var found = List<Rect>(), a_runs = List<Span>(), b_runs = List<Span>()
  shared = a.bounds().intersection(b.bounds())
  if shared.is_empty() { return found }

  for y in shared.top..shared.bottom {
    row = Rect { ..shared, top: y, bottom: y + 1 }
    a.list_runs(row, edit a_runs)
    b.list_runs(row, edit b_runs)
    var i = 0, j = 0
    while i < a_runs.size and j < b_runs.size {
      (p, q) = (a_runs[i], b_runs[j])
      stretch = Rect { ..row, left: max(p.left, q.left), right: min(p.right, q.right) }
      if not stretch.is_empty() { found.push(stretch) }

      // The run that ends first can't reach any of the other's later ones.
      i += Int(p.right <= q.right)
      j += Int(q.right <= p.right)
    }
  }

  found
}

data Span { left: Int, right: Int }

// Replaces `runs` with those of the tiles along one row of the screen, joined where the tiles meet.
fn Figure.list_runs(self, row: Rect, edit runs: List<Span>) {
  runs.clear()
  var parts = @parts_in(row)
  while parts.next() is some(part) {
    part.shape().each_run(row.top, (left, right) => {
      if edit runs.last() is some(last) and last.right == left {
        last.right = right
      } else {
        runs.push(Span { left, right })
      }
    })
  }
}
