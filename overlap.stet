// Finds where two sprites' solid runs lie on top of each other, tile by tile.

import ./body { Shape, are_both_on }
import ./color { Pixel }
import ./contacts { Contact }
import ./counting { is_anywhere, is_exact }
import ./geometry { Frame, Rect, nowhere }
import ./spans { Span, are_separate, are_stretches, cover, is_listed }
import ./tiles { Tiles, Walk }

// A sprite's tiles at their place on the screen.
pub data Figure { tiles: read Tiles, frame: Frame }

pub spec fn Figure.pixel(self, x: Int, y: Int) -> Pixel { @tiles.pixel(@frame, x, y) }

pub spec fn Figure.drawn(self, x: Int, y: Int, team: Pixel, under: Pixel) -> Pixel {
  is_marked = @tiles.picture.is_marked(@frame.column_at(x), @frame.row_at(y))
  color.drawn(@pixel(x, y), is_marked, team, under)
}

pub spec fn Figure.is_solid(self, x: Int, y: Int) -> Bool { color.alpha(@pixel(x, y)) == 255 }

pub spec fn are_solid(a: Figure, b: Figure, x: Int, y: Int) -> Bool {
  a.is_solid(x, y) and b.is_solid(x, y)
}

// Whether a shape has just its solid pixels.
pub spec fn Figure.is_shaped_as(self, shape: Shape) -> Bool {
  shape.is_valid() and every x: Int, y: Int { shape.has(x, y) == @is_solid(x, y) }
}

// The smallest rectangle around the solid pixels.
pub inline fn Figure.bounds(self) -> Rect {
  claim every x: Int, y: Int {
    if @is_solid(x, y) { result.has(x, y) }
  }

  @frame.to_screen(@tiles.solid_bounds())
}

// Returns the whole figure as one shape, if it's a single tile.
pub inline fn Figure.only_shape(self) -> Shape? {
  claim if result is some(shape) { @is_shaped_as(shape) }

  (try @tiles.only_part(@frame)).shape()
}

pub inline fn Figure.parts_in(self, area: Rect) -> Walk { @tiles.parts_in(@frame, area) }

simd fn shapes_touch(a: Shape, b: Shape) -> Bool {
  proved require a.is_valid(), b.is_valid()
  claim result == is_anywhere((x, y) => are_both_on(a, b, x, y))

  body.touches(a, b)
}

pub fn touches(a: Figure, b: Figure) -> Bool {
  claim result == is_anywhere((x, y) => are_solid(a, b, x, y))

  shared = a.bounds().intersection(b.bounds())
  if shared.is_empty() { return false }

  var parts = a.parts_in(shared)
  while parts.next() is some(part) {
    decreases parts.remaining()
    invariant parts.is_over(a.tiles, a.frame)
    invariant every x: Int, y: Int {
      if are_solid(a, b, x, y) { parts.is_ahead(x, y) }
    }

    if b.touches_shape(part.shape()) { return true }
  }

  false
}

inline fn Figure.touches_shape(self, shape: Shape) -> Bool {
  proved require shape.is_valid()
  claim result == is_anywhere((x, y) => shape.has(x, y) and @is_solid(x, y))

  var parts = @parts_in(shape.bounds())
  while parts.next() is some(part) {
    decreases parts.remaining()
    invariant every x: Int, y: Int {
      if shape.has(x, y) and @is_solid(x, y) { parts.is_ahead(x, y) }
    }

    if shapes_touch(shape, part.shape()) { return true }
  }

  false
}

const no_contact = Contact { count: 0, bounds: nowhere }

simd fn contact_of_shapes(a: Shape, b: Shape) -> Contact {
  proved require a.is_valid(), b.is_valid()
  claim is_exact(result.count, result.bounds, (x, y) => are_both_on(a, b, x, y))

  if body.contact(a, b) is some(contact) { return a.on_screen(contact) }

  no_contact
}

fn joined(a: Contact, b: Contact) -> Contact {
  Contact { count: a.count + b.count, bounds: a.bounds.union(b.bounds) }
}

// Whether it's the exact contact of two figures that touch, or none for two that don't.
pub spec fn is_outcome(found: Contact?, a: Figure, b: Figure) -> Bool {
  if found is some(contact) {
    contact.count > 0 and is_exact(contact.count, contact.bounds, (x, y) => are_solid(a, b, x, y))
  } else {
    not is_anywhere((x, y) => are_solid(a, b, x, y))
  }
}

pub fn contact(a: Figure, b: Figure) -> Contact? {
  claim is_outcome(result, a, b)

  shared = a.bounds().intersection(b.bounds())
  if shared.is_empty() { return none }

  var found = no_contact, parts = a.parts_in(shared)
  proof counting.nothing_is_exact((x, y) => are_solid(a, b, x, y) and not parts.is_ahead(x, y))
  loop {
    decreases parts.remaining()

    // What's found is exact for the tiles that have been passed.
    invariant is_exact(
      found.count,
      found.bounds,
      (x, y) => are_solid(a, b, x, y) and not parts.is_ahead(x, y),
    )

    spec before = parts
    part = parts.next() else {
      proof counting.same_pixels_are_exact(
        found.count,
        found.bounds,
        (x, y) => are_solid(a, b, x, y) and not before.is_ahead(x, y),
        (x, y) => are_solid(a, b, x, y),
      )
      proof counting.count_says_whether_any(
        found.count,
        found.bounds,
        (x, y) => are_solid(a, b, x, y),
      )
      return if found.count > 0 { found } else { none }
    }

    shape = part.shape()
    more = b.contact_with_shape(shape)
    proof counting.parts_are_exact(
      found.count,
      found.bounds,
      (x, y) => are_solid(a, b, x, y) and not before.is_ahead(x, y),
      more.count,
      more.bounds,
      (x, y) => shape.has(x, y) and b.is_solid(x, y),
      (x, y) => are_solid(a, b, x, y) and not parts.is_ahead(x, y),
    )

    found = joined(found, more)
  }
}

inline fn Figure.contact_with_shape(self, shape: Shape) -> Contact {
  proved require shape.is_valid()
  claim is_exact(result.count, result.bounds, (x, y) => shape.has(x, y) and @is_solid(x, y))

  var found = no_contact, parts = @parts_in(shape.bounds())
  proof counting.nothing_is_exact(
    (x, y) => shape.has(x, y) and @is_solid(x, y) and not parts.is_ahead(x, y)
  )
  loop {
    decreases parts.remaining()

    // Likewise, for this figure's tiles.
    invariant is_exact(
      found.count,
      found.bounds,
      (x, y) => shape.has(x, y) and @is_solid(x, y) and not parts.is_ahead(x, y),
    )

    spec before = parts
    part = parts.next() else {
      proof counting.same_pixels_are_exact(
        found.count,
        found.bounds,
        (x, y) => shape.has(x, y) and @is_solid(x, y) and not before.is_ahead(x, y),
        (x, y) => shape.has(x, y) and @is_solid(x, y),
      )
      return found
    }

    other = part.shape()
    more = contact_of_shapes(shape, other)
    proof counting.parts_are_exact(
      found.count,
      found.bounds,
      (x, y) => shape.has(x, y) and @is_solid(x, y) and not before.is_ahead(x, y),
      more.count,
      more.bounds,
      (x, y) => are_both_on(shape, other, x, y),
      (x, y) => shape.has(x, y) and @is_solid(x, y) and not parts.is_ahead(x, y),
    )

    found = joined(found, more)
  }
}

// Lists each stretch of a row that's solid in both, in reading order.
pub fn stretches(a: Figure, b: Figure) -> List<Rect> {
  claim are_stretches(result),
    every x: Int, y: Int { is_listed(result, x, y) == are_solid(a, b, x, y) }

  var found = List<Rect>(), a_runs = List<Span>(), b_runs = List<Span>()
  shared = a.bounds().intersection(b.bounds())
  if shared.is_empty() { return found }

  for row in shared.top..shared.bottom {
    invariant every x: Int, y: Int {
      is_listed(found, x, y) == (y < row and are_solid(a, b, x, y))
    }

    area = Rect { ..shared, top: row, bottom: row + 1 }
    a.list_runs(area, edit a_runs)
    b.list_runs(area, edit b_runs)
    spans.add_shared(edit found, a_runs, b_runs, row)
  }

  found
}

// Replaces `runs` with those of the tiles along one row of the screen, joined where the tiles meet.
fn Figure.list_runs(self, row: Rect, edit runs: List<Span>) {
  claim are_separate(runs)
  claim every x: Int {
    if cover(runs, x) {
      @is_solid(x, row.top)
    } else {
      not (row.has(x, row.top) and @is_solid(x, row.top))
    }
  }

  runs.clear()
  var parts = @parts_in(row)
  while parts.next() is some(part) {
    decreases parts.remaining()
    invariant every x: Int {
      if cover(runs, x) {
        @is_solid(x, row.top)
      } else {
        parts.is_ahead(x, row.top) or not (row.has(x, row.top) and @is_solid(x, row.top))
      }
    }

    invariant every x: Int, later_x: Int {
      if cover(runs, x) and parts.is_ahead(later_x, row.top) { x < later_x }
    }

    part.shape().add_runs(row.top, edit runs)
  }
}
