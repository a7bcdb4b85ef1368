// Finds whether two shapes touch, and their contact, by going down what they share in strips.

part of body

pub inline fn touches(a: Shape, b: Shape) -> Bool {
  proved require a.is_valid(), b.is_valid()
  claim result == is_anywhere((x, y) => are_both_on(a, b, x, y))

  met = meeting(a, b) else return false
  for row in 0..met.height by strip_height {
    // No earlier strip has a pixel of both.
    invariant are_apart_above(a, b, met, row)

    found = overlap(a, b, met, row)
    proof strip_decides_touch(found, a, b, met, row)
    if found.rows() != 0 { return true }
  }

  false
}

// Whether it has the count and the bounds of just the pixels that are in both shapes.
pub spec fn is_contact_of(contact: Contact, a: Shape, b: Shape) -> Bool {
  contact.count > 0 and is_exact(contact.count, contact.bounds, (x, y) => are_both_on(a, b, x, y))
}

pub inline fn Shape.on_screen(self, contact: TileContact) -> Contact {
  claim result == @moved(contact)

  corner = Frame { x: @left, y: @top, mirror_x: false, mirror_y: false }
  Contact { count: contact.count, bounds: corner.to_screen(contact.bounds.rect()) }
}

pub spec fn Shape.moved(self, contact: TileContact) -> Contact {
  TileRect { left, top, right, bottom } = contact.bounds
  Contact {
    count: contact.count,
    bounds: Rect {
      left: @left + left,
      top: @top + top,
      right: @left + right,
      bottom: @top + bottom,
    },
  }
}

pub inline fn contact(a: Shape, b: Shape) -> TileContact? {
  proved require a.is_valid(), b.is_valid()
  claim if result is some(contact) {
    is_contact_of(a.moved(contact), a, b)
  } else {
    not is_anywhere((x, y) => are_both_on(a, b, x, y))
  }

  met = try meeting(a, b)
  var counts = [u16(0); strip_height], margins = [no_run; 2 * strip_height]
  var top = Int(met.height), bottom = 0, row: u8 = 0
  loop {
    // The lanes, the top and the bottom sum up the rows above this strip.
    invariant row < met.height,
      Overlap { counts, margins }.summary(top, bottom).covers(a, b, met, row)

    spec (before, top_before, bottom_before) = (Overlap { counts, margins }, top, bottom)
    found = overlap(a, b, met, row)
    for k in 0..strip_height { counts[k] = counts[k] + found.counts[k] }
    for k in 0..2 * strip_height { margins[k] = min(margins[k], found.margins[k]) }
    rows = found.rows()
    (first, end) = (Int(row) + rows.trailing_zeros(), Int(row) + rows.bit_width())
    top = min(top, if rows == 0 { top } else { first })
    bottom = if rows == 0 { bottom } else { end }
    proof one_more_is_summed(
      before,
      top_before,
      bottom_before,
      found,
      Overlap { counts, margins },
      top,
      bottom,
      a,
      b,
      met,
      row,
      first - row,
      end - row,
    )
    if met.height - row <= strip_height { break }
    row += strip_height
  }

  spec summary = Overlap { counts, margins }.summary(top, bottom)
  if bottom == 0 { return none }

  (count, (left, right)) = (total(counts), narrowest(margins))
  bounds = TileRect {
    left: met.a_left + left,
    top: met.a_top + u8(top),
    right: met.a_left + met.width - right,
    bottom: met.a_top + u8(bottom),
  }

  proof summary_is_exact(
    summary,
    a.moved(TileContact { count, bounds }),
    a,
    b,
    met,
    row + strip_height,
  )
  TileContact { count, bounds }
}

// Comparing more pairs of runs than this takes so long that it may be worth another core's help.
const many_run_pairs = 1024

// Each row that they could share has a pair of runs for each slot of one and each of the other.
pub inline fn are_intricate(a: Shape, b: Shape) -> Bool {
  Int(a.slots) * b.slots * min(a.height, b.height) > many_run_pairs
}

// The rectangle that two shapes share, measured from the corner of each.
data Meeting { width: u8, height: u8, a_left: u8, a_top: u8, b_left: u8, b_top: u8 }

inline fn meeting(a: Shape, b: Shape) -> Meeting? {
  claim if result is some(met) {
    met.is_of(a, b)
  } else {
    a.bounds().intersection(b.bounds()).is_empty()
  }

  (x, y) = (b.left - a.left, b.top - a.top)
  (left, top) = (max(x, 0), max(y, 0))
  (width, height) = (min(x + b.width, a.width) - left, min(y + b.height, a.height) - top)
  if (width <= 0) | (height <= 0) { return none }

  Meeting {
    width: u8(width),
    height: u8(height),
    a_left: u8(left),
    a_top: u8(top),
    b_left: u8(left - x),
    b_top: u8(top - y),
  }
}

// For each of some rows, how many pixels are solid in two shapes, and the margins around them.
data Overlap { counts: [u16; strip_height], margins: Strip }

// If both shapes have more slots than this, comparing their bits is quicker than pairing their
// runs.
const few_slots = 6

// Finds what two shapes share in the strip that begins `row` rows down their meeting.
inline fn overlap(a: Shape, b: Shape, met: Meeting, row: u8) -> Overlap {
  proved require a.is_valid(), b.is_valid(), met.is_of(a, b), row < met.height
  claim every k in 0..strip_height { result.lane(k).is_whole(a, b, met, row + k) }

  if min(a.slots, b.slots) <= few_slots {
    overlap_of_runs(a, b, met, row)
  } else {
    overlap_of_bits(a, b, met, row)
  }
}

// Returns a bit for each row in which the shapes touch.
inline fn Overlap.rows(self) -> u16 {
  claim (result == 0) == @counts.all(count => count == 0)
  claim if result != 0 { @touches_within(result.trailing_zeros(), result.bit_width()) }

  rows = masks.bitmask_x16(k => @counts[k] != 0)
  rows
}

inline fn total(counts: [u16; strip_height]) -> u16 {
  claim result == counts.sum()

  var count: u16 = 0
  for k in 0..strip_height { count = count + counts[k] }
  count
}

// Returns the least of the left margins, and of the right ones.
inline fn narrowest(margins: Strip) -> (u8, u8) {
  claim result.0 == least(margins, 0, strip_height), result.1 == least(margins, 1, strip_height)

  var left: u16 = 255, right: u16 = 0xffff, pairs = [u16(0); strip_height]
  for k in 0..strip_height {
    pairs[k] = u16(margins[2 * k]) | (u16(margins[2 * k + 1]) << 8)
  }

  prove every k in 0..strip_height {
    (pairs[k] & 255) == margins[2 * k] and (pairs[k] >> 8) == margins[2 * k + 1]
  }

  for k in 0..strip_height {
    invariant left == least(margins, 0, k)

    left = min(left, pairs[k] & 255)
  }

  for k in 0..strip_height {
    invariant (right >> 8) == least(margins, 1, k)

    right = min(right, pairs[k])
  }

  (u8(left), u8(right >> 8))
}
