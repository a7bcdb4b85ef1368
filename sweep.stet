// Finds where one sprite first collides with another as it follows a path. Each step is tried,
// except where the rectangles around the solid pixels of the sprites, or of their tiles, are apart.

import ./body
import ./geometry { Frame, Rect, nowhere }
import ./overlap { Figure }
import ./path { Offset, Path, Window }
import ./sprites { Placed }

// So many steps are ruled out at once, where they pass only empty parts of a large sprite.
const leg = 128

// Whether `a` would collide with `b` if it were moved by `offset`.
pub inline fn touches_at(a: Placed, offset: Offset, b: Placed) -> Bool {
  (figure, other) = (moved(a, offset), b.figure())
  if figure.only_shape() is some(shape) and other.only_shape() is some(other_shape) {
    body.touches(shape, other_shape)
  } else {
    overlap.touches(figure, other)
  }
}

inline fn moved(placed: Placed, offset: Offset) -> Figure {
  Figure { tiles, frame } = placed.figure()
  Figure { tiles, frame: Frame { ..frame, x: frame.x + offset.x, y: frame.y + offset.y } }
}

// Returns the offsets by which `a` can be moved to overlap `b`.
inline fn overlapping_offsets(a: Rect, b: Rect) -> Rect {
  if a.is_empty() or b.is_empty() { return nowhere }

  Rect {
    left: b.left - a.right + 1,
    top: b.top - a.bottom + 1,
    right: b.right - a.left,
    bottom: b.bottom - a.top,
  }
}

// Returns a rectangle around the offsets at which `a` collides with `b`.
inline fn risky_offsets(a: Placed, b: Placed) -> Rect {
  overlapping_offsets(a.figure().bounds(), b.figure().bounds())
}

// Returns the pixels that a rectangle passes over when it's moved by each of some offsets.
inline fn swept(rect: Rect, offsets: Rect) -> Rect {
  if rect.is_empty() { return nowhere }

  Rect {
    left: rect.left + offsets.left,
    top: rect.top + offsets.top,
    right: rect.right + offsets.right - 1,
    bottom: rect.bottom + offsets.bottom - 1,
  }
}

// Returns a rectangle around the solid pixels that a sprite has at any of some offsets.
pub fn passed_area(placed: Placed, offsets: Rect) -> Rect {
  swept(placed.figure().bounds(), offsets)
}

// Whether the bounds of `a`'s tiles miss those of `b`'s at each of some offsets.
fn are_tiles_apart(a: Figure, offsets: Rect, b: Figure) -> Bool {
  var parts = a.parts_in(overlapping_offsets(offsets, b.bounds()))
  while parts.next() is some(part) {
    if not misses_tiles(swept(part.shape().bounds(), offsets), b) { return false }
  }

  true
}

fn misses_tiles(area: Rect, figure: Figure) -> Bool {
  var parts = figure.parts_in(area)
  while parts.next() is some(part) {
    if not part.shape().bounds().intersection(area).is_empty() { return false }
  }

  true
}

// Returns how many steps `a` has taken when it first collides with `b`, if it ever does.
pub simd fn steps_to_touch(a: Placed, path: Path, b: Placed) -> Int? {
  Window { from, to } = path.window(risky_offsets(a, b))
  for start in from..to by leg {
    end = min(start + leg, to)
    if end - start == leg and are_tiles_apart(a.figure(), path.reach(start, end - 1), b.figure()) {
      continue
    }

    for steps in start..end {
      if touches_at(a, path.offset(steps), b) { return steps }
    }
  }

  none
}

// Returns a number of steps up to which `a` surely doesn't collide with `b`, once it has taken
// `done`. It's moved by `shift` as well as along the path. It may be free for longer.
pub inline fn free_until(a: Placed, shift: Offset, path: Path, done: Int, b: Placed) -> Int {
  Window { from, to } = path.window(risky_offsets(a, b).moved(-shift.x, -shift.y))
  if max(from, done + 1) >= to { return path.length() }
  if from > done + 1 { return from - 1 }
  if to - done <= leg { return done }

  offsets = path.reach(done + 1, done + leg).moved(shift.x, shift.y)
  if are_tiles_apart(a.figure(), offsets, b.figure()) { done + leg } else { done }
}
