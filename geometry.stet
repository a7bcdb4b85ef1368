// Sizes and rectangles, in pixels. x grows to the right and y grows downward.

// A width or a height. A sprite keeps its bounds in 32 bits.
pub type Length = Int where 0 <= it < 1 << 31

pub const farthest_position = 1 << 60

// A sprite's position. The range leaves room to add lengths to one and to subtract one from
// another.
pub type Coordinate = Int where -farthest_position <= it <= farthest_position

// Holds the pixels with left <= x < right and top <= y < bottom, which may be none at all.
pub data Rect { left: Int, top: Int, right: Int, bottom: Int }

pub fn Rect.has(self, x: Int, y: Int) -> Bool { @left <= x < @right and @top <= y < @bottom }

pub fn Rect.is_empty(self) -> Bool {
  claim result == not @has(@left, @top)

  @left >= @right or @top >= @bottom
}

// Whether it has every pixel of `inner`.
pub spec fn Rect.holds(self, inner: Rect) -> Bool {
  inner.is_empty()
    or (@has(inner.left, inner.top) and inner.right <= @right and inner.bottom <= @bottom)
}

// Whether some pixel is in both.
pub spec fn Rect.overlaps(self, other: Rect) -> Bool {
  max(@left, other.left) < min(@right, other.right)
    and max(@top, other.top) < min(@bottom, other.bottom)
}

pub fn Rect.intersection(self, other: Rect) -> Rect {
  claim every x: Int, y: Int { result.has(x, y) == (@has(x, y) and other.has(x, y)) }

  Rect {
    left: max(@left, other.left),
    top: max(@top, other.top),
    right: min(@right, other.right),
    bottom: min(@bottom, other.bottom),
  }
}

internal inline fn Rect.moved(self, dx: Int, dy: Int) -> Rect {
  Rect { left: @left + dx, top: @top + dy, right: @right + dx, bottom: @bottom + dy }
}

// Returns the smallest rectangle that holds the pixels of both.
pub fn Rect.union(self, other: Rect) -> Rect {
  claim every x: Int, y: Int {
    if @has(x, y) or other.has(x, y) { result.has(x, y) }
  }

  // No other rectangle around them is smaller.
  claim result.is_empty() == (@is_empty() and other.is_empty())
  claim every around: Rect {
    if around.holds(self) and around.holds(other) { around.holds(result) }
  }

  if @is_empty() { return other }
  if other.is_empty() { return self }

  Rect {
    left: min(@left, other.left),
    top: min(@top, other.top),
    right: max(@right, other.right),
    bottom: max(@bottom, other.bottom),
  }
}

// The column and the row of the pixel at an index, in rows of `width`.
pub spec fn x_of(at: Int, width: Int) -> Int {
  opaque

  if width > 0 { at % width } else { 0 }
}

pub spec fn y_of(at: Int, width: Int) -> Int {
  opaque

  if width > 0 { at / width } else { 0 }
}

pub proof fn index_has_one_place(at: Int, width: Int, x: Int, y: Int) {
  require 0 <= at, 0 < width
  claim 0 <= x_of(at, width) < width,
    0 <= y_of(at, width),
    at == y_of(at, width) * width + x_of(at, width)
  claim if 0 <= x < width and at == y * width + x { x == x_of(at, width) and y == y_of(at, width) }
}

// Whether all of its pixels are among `size` that are in rows of `width`.
pub spec fn Rect.is_on_canvas(self, width: Int, size: Int) -> Bool {
  @is_empty() or (0 <= @left and @right <= width and 0 <= @top and @bottom * width <= size)
}

pub const nowhere = Rect { left: 0, top: 0, right: 0, bottom: 0 }

pub const everywhere = Rect {
  left: Int.min_value(),
  top: Int.min_value(),
  right: Int.max_value(),
  bottom: Int.max_value(),
}

// A rectangle within one tile of a sprite.
pub data TileRect { left: u8, top: u8, right: u8, bottom: u8 }

// Returns an empty rectangle, which has no effect on what `with_stretch` makes of it.
pub fn TileRect.empty() -> TileRect { TileRect { left: 255, top: 255, right: 0, bottom: 0 } }

// Grows the rectangle to hold the pixels left..right of row y.
pub fn TileRect.with_stretch(self, left: u8, right: u8, y: u8) -> TileRect {
  TileRect {
    left: min(@left, left),
    top: min(@top, y),
    right: max(@right, right),
    bottom: max(@bottom, y + 1),
  }
}

pub inline fn TileRect.rect(self) -> Rect {
  Rect { left: @left, top: @top, right: @right, bottom: @bottom }
}

// The position of any pixel of a sprite.
pub type Place = Int where -(1 << 61) <= it <= 1 << 61

// Where a picture lies on the screen. Its first pixel is at (x, y), and the others follow to the
// right and below, or the other way if it's mirrored.
pub data Frame { x: Place, y: Place, mirror_x: Bool, mirror_y: Bool }

// The picture's column and row that lie on the screen's x and y.
pub spec fn Frame.column_at(self, x: Int) -> Int {
  if @mirror_x { @x - x } else { x - @x }
}

pub spec fn Frame.row_at(self, y: Int) -> Int {
  if @mirror_y { @y - y } else { y - @y }
}

// Returns the frame of the part of the picture that begins at its pixel (left, top).
pub inline fn Frame.part(self, left: Int, top: Int) -> Frame {
  Frame {
    ..self,
    x: if @mirror_x { @x - left } else { @x + left },
    y: if @mirror_y { @y - top } else { @y + top },
  }
}

pub inline fn Frame.to_screen(self, rect: Rect) -> Rect {
  claim every x: Int, y: Int {
    result.has(x, y)
      == (rect.left <= (if @mirror_x { @x - x } else { x - @x }) < rect.right
        and rect.top <= (if @mirror_y { @y - y } else { y - @y }) < rect.bottom)
  }

  Rect {
    left: @x + if @mirror_x { 1 - rect.right } else { rect.left },
    top: @y + if @mirror_y { 1 - rect.bottom } else { rect.top },
    right: @x + if @mirror_x { 1 - rect.left } else { rect.right },
    bottom: @y + if @mirror_y { 1 - rect.top } else { rect.bottom },
  }
}

pub inline fn Frame.from_screen(self, rect: Rect) -> Rect {
  claim @to_screen(result) == rect

  (left, right) = (rect.left - @x, rect.right - @x)
  (top, bottom) = (rect.top - @y, rect.bottom - @y)
  Rect {
    left: if @mirror_x { 1 - right } else { left },
    top: if @mirror_y { 1 - bottom } else { top },
    right: if @mirror_x { 1 - left } else { right },
    bottom: if @mirror_y { 1 - top } else { bottom },
  }
}
