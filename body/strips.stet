// Reads a shape's runs in strips. A strip is one slot of 16 rows, as they lie on the screen.

part of body

// The margins of one run in each of some rows.
type Strip = [u8; 2 * strip_height]

// Reads a shape's slots in turn, as they lie on the screen, with their margins measured from the
// sides of a narrower rectangle.
data Reader { margins: [u8], at: Int, step: u16, order: Strip, trims: Strip }

// The strips begin `row` rows down the shape, and `left` and `right` are trimmed from its sides.
inline fn Shape.reader(self, row: u8, left: u8, right: u8) -> Reader {
  claim @is_read_by(result, 0, row, left, right)

  first_row = if @mirror_y { Int(@height) - Int(row) - strip_height } else { Int(row) }
  flip = u8(@mirror_x) | (u8(@mirror_y) * (2 * strip_height - 2))
  var order = [u8(0); 2 * strip_height], trims = [u8(0); 2 * strip_height]
  both = [u16(left) | (u16(right) << 8); strip_height]
  for k in 0..2 * strip_height { order[k] = u8(k) ^ flip }
  for k in 0..2 * strip_height { trims[k] = u8.wrap(both[k / 2] >> (8 * (k % 2))) }
  Reader { margins: @margins, at: padding + 2 * first_row, step: 2 * u16(@height), order, trims }
}

inline fn Reader.next(edit self) -> Strip {
  claim every k in 0..2 * strip_height { result[k] == (old self).peek(k) }
  claim (old self).is_followed_by(self)

  stored = load(@margins, @at)
  var strip = [u8(0); 2 * strip_height]
  for k in 0..2 * strip_height { strip[k] = stored[Int(@order[k])] }
  for k in 0..2 * strip_height { strip[k] = strip[k].saturating_sub(@trims[k]) }
  @at += @step
  strip
}

inline fn load(margins: [u8], at: Int) -> Strip {
  require 0 <= at <= margins.size - 2 * strip_height

  var strip = [u8(0); 2 * strip_height]
  for k in 0..2 * strip_height { strip[k] = margins[at + k] }
  strip
}
