// Finds where one sprite first collides with another as it follows a path. Each step is tried,
// except where the rectangles around their solid pixels are apart.

import ./geometry { Frame, Rect, nowhere }
import ./overlap { Figure }
import ./path { Offset, Path, Window }
import ./sprites { Placed }

// Whether `a` would collide with `b` if it were moved by `offset`.
pub inline fn touches_at(a: Placed, offset: Offset, b: Placed) -> Bool {
  Figure { tiles, frame } = a.figure()
  moved = Frame { ..frame, x: frame.x + offset.x, y: frame.y + offset.y }
  overlap.touches(Figure { tiles, frame: moved }, b.figure())
}

// Returns the offsets by which `a` can be moved to overlap `b`.
inline fn overlapping_offsets(a: Rect, b: Rect) -> Rect {
  if a.is_empty() or b.is_empty() { return nowhere }

  Rect {
    left: b.left - a.right + 1,
    top: b.top - a.bottom + 1,
    right: b.right - a.left,
    bottom: b.bottom - a.top,
  }
}

// Returns a rectangle around the offsets at which `a` collides with `b`.
pub inline fn risky_offsets(a: Placed, b: Placed) -> Rect {
  overlapping_offsets(a.figure().bounds(), b.figure().bounds())
}

// Returns how many steps `a` has taken when it first collides with `b`, if it ever does.
pub fn steps_to_touch(a: Placed, path: Path, b: Placed) -> Int? {
  Window { from, to } = path.window(risky_offsets(a, b))
  for steps in from..to {
    if touches_at(a, path.offset(steps), b) { return steps }
  }

  none
}
