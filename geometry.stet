// Sizes and rectangles, in pixels. x grows to the right and y grows downward.

// A width or a height. Runs keep their positions in 32 bits.
pub type Length = Int where 0 <= it < 1 << 31

// A sprite's position. The range leaves room to add lengths to one and to subtract one from
// another.
pub type Coordinate = Int where -(1 << 60) <= it <= 1 << 60

// Holds the pixels with left <= x < right and top <= y < bottom, which may be none at all.
pub data Rect { left: Int, top: Int, right: Int, bottom: Int }

pub fn Rect.has(self, x: Int, y: Int) -> Bool { @left <= x < @right and @top <= y < @bottom }

pub fn Rect.is_empty(self) -> Bool { @left >= @right or @top >= @bottom }

pub fn Rect.intersection(self, other: Rect) -> Rect {
  claim every x: Int, y: Int { result.has(x, y) == (@has(x, y) and other.has(x, y)) }

  Rect {
    left: max(@left, other.left),
    top: max(@top, other.top),
    right: min(@right, other.right),
    bottom: min(@bottom, other.bottom),
  }
}

// Returns the smallest rectangle that holds the pixels of both.
pub fn Rect.union(self, other: Rect) -> Rect {
  claim every x: Int, y: Int {
    if @has(x, y) or other.has(x, y) { result.has(x, y) }
  }

  if @is_empty() { return other }
  if other.is_empty() { return self }

  Rect {
    left: min(@left, other.left),
    top: min(@top, other.top),
    right: max(@right, other.right),
    bottom: max(@bottom, other.bottom),
  }
}

pub const nowhere = Rect { left: 0, top: 0, right: 0, bottom: 0 }

pub const everywhere = Rect {
  left: Int.min_value(),
  top: Int.min_value(),
  right: Int.max_value(),
  bottom: Int.max_value(),
}

// Where a sprite's rows lie on the screen. Its first row begins at (x, y), and the others follow
// below that, or above it if the sprite is upside down.
pub data Frame { x: Int, y: Int, is_upside_down: Bool }

// Returns the sprite's row that lies on the screen's row y.
pub fn Frame.row_on(self, y: Int) -> Int {
  if @is_upside_down { @y - y } else { y - @y }
}

pub fn Frame.to_screen(self, rect: Rect) -> Rect {
  claim every x: Int, y: Int {
    result.has(x, y)
      == (rect.left <= x - @x < rect.right
        and rect.top <= (if @is_upside_down { @y - y } else { y - @y }) < rect.bottom)
  }

  (top, bottom) = if @is_upside_down {
    (@y + 1 - rect.bottom, @y + 1 - rect.top)
  } else {
    (@y + rect.top, @y + rect.bottom)
  }

  Rect { left: @x + rect.left, top, right: @x + rect.right, bottom }
}

pub fn Frame.from_screen(self, rect: Rect) -> Rect {
  claim @to_screen(result) == rect

  (top, bottom) = if @is_upside_down {
    (@y + 1 - rect.bottom, @y + 1 - rect.top)
  } else {
    (rect.top - @y, rect.bottom - @y)
  }

  Rect { left: rect.left - @x, top, right: rect.right - @x, bottom }
}
