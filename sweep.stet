// Finds where one sprite first collides with another as it follows a path. Each step is tried,
// except where the rectangles around the solid pixels of the sprites, or of their tiles, are apart.

import ./body
import ./counting { is_anywhere }
import ./geometry { Frame, Rect, nowhere }
import ./overlap { Figure, are_solid }
import ./path { Offset, Path, Window }
import ./sprites { Placed }

// So many steps are ruled out at once, where they pass only empty parts of a large sprite.
const leg = 128

// Whether `a` would collide with `b` if it were moved by (dx, dy).
pub spec fn collide_at(a: Placed, dx: Int, dy: Int, b: Placed) -> Bool {
  opaque

  is_anywhere((x, y) => a.is_solid(x - dx, y - dy) and b.is_solid(x, y))
}

pub spec fn collide_after(steps: Int, a: Placed, path: Path, b: Placed) -> Bool {
  collide_at(a, path.x(steps), path.y(steps), b)
}

// Whether they collide after so many steps, and not after any fewer.
pub spec fn first_collide_after(steps: Int, a: Placed, path: Path, b: Placed) -> Bool {
  opaque

  0 <= steps <= path.length()
    and collide_after(steps, a, path, b)
    and every fewer in 0..steps { not collide_after(fewer, a, path, b) }
}

pub spec fn ever_collide(a: Placed, path: Path, b: Placed) -> Bool {
  opaque

  any steps in 0..=path.length() { collide_after(steps, a, path, b) }
}

pub inline fn touches_at(a: Placed, offset: Offset, b: Placed) -> Bool {
  claim result == collide_at(a, offset.x, offset.y, b)

  figure = moved(a, offset)

  // Leaving the prover to find this takes half a minute.
  proof moved_figure_collides(figure, a, offset, b)
  figures_touch(figure, b.figure())
}

proof fn moved_figure_collides(figure: Figure, a: Placed, offset: Offset, b: Placed) {
  require every x: Int, y: Int {
    figure.is_solid(x, y) == a.is_solid(x - offset.x, y - offset.y)
  }

  claim collide_at(a, offset.x, offset.y, b)
    == is_anywhere((x, y) => are_solid(figure, b.figure(), x, y))
}

// Most sprites are one tile, and comparing those here saves a call at every step.
inline fn figures_touch(a: Figure, b: Figure) -> Bool {
  claim result == is_anywhere((x, y) => are_solid(a, b, x, y))

  if a.only_shape() is some(shape) and b.only_shape() is some(other) {
    body.touches(shape, other)
  } else {
    overlap.touches(a, b)
  }
}

inline fn moved(placed: Placed, offset: Offset) -> Figure {
  claim every x: Int, y: Int {
    result.is_solid(x, y) == placed.is_solid(x - offset.x, y - offset.y)
  }

  Figure { tiles, frame } = placed.figure()
  Figure { tiles, frame: Frame { ..frame, x: frame.x + offset.x, y: frame.y + offset.y } }
}

// Returns the offsets by which `a` can be moved to overlap `b`.
inline fn overlapping_offsets(a: Rect, b: Rect) -> Rect {
  if a.is_empty() or b.is_empty() { return nowhere }

  Rect {
    left: b.left - a.right + 1,
    top: b.top - a.bottom + 1,
    right: b.right - a.left,
    bottom: b.bottom - a.top,
  }
}

// Returns a rectangle around the offsets at which `a` collides with `b`.
inline fn risky_offsets(a: Placed, b: Placed) -> Rect {
  claim every dx: Int, dy: Int {
    if collide_at(a, dx, dy, b) { result.has(dx, dy) }
  }

  overlapping_offsets(a.figure().bounds(), b.figure().bounds())
}

// Returns the pixels that a rectangle passes over when it's moved by each of some offsets.
inline fn swept(rect: Rect, offsets: Rect) -> Rect {
  if rect.is_empty() { return nowhere }

  Rect {
    left: rect.left + offsets.left,
    top: rect.top + offsets.top,
    right: rect.right + offsets.right - 1,
    bottom: rect.bottom + offsets.bottom - 1,
  }
}

// Returns a rectangle around the solid pixels that a sprite has at any of some offsets.
pub fn passed_area(placed: Placed, offsets: Rect) -> Rect {
  claim every dx: Int, dy: Int, x: Int, y: Int {
    if offsets.has(dx, dy) and placed.is_solid(x - dx, y - dy) { result.has(x, y) }
  }

  swept(placed.figure().bounds(), offsets)
}

// Whether the bounds of `a`'s tiles miss those of `b`'s at each of some offsets.
fn are_tiles_apart(a: Placed, offsets: Rect, b: Placed) -> Bool {
  claim every dx: Int, dy: Int {
    if result and offsets.has(dx, dy) { not collide_at(a, dx, dy, b) }
  }

  var parts = a.figure().parts_in(overlapping_offsets(offsets, b.figure().bounds()))
  while parts.next() is some(part) {
    decreases parts.remaining()
    invariant parts.is_over(a.figure().tiles, a.figure().frame)
    invariant every dx: Int, dy: Int, x: Int, y: Int {
      if offsets.has(dx, dy) and a.is_solid(x - dx, y - dy) and b.is_solid(x, y) {
        parts.is_ahead(x - dx, y - dy)
      }
    }

    if not misses_tiles(swept(part.shape().bounds(), offsets), b) { return false }
  }

  true
}

fn misses_tiles(area: Rect, placed: Placed) -> Bool {
  claim every x: Int, y: Int {
    if result and area.has(x, y) { not placed.is_solid(x, y) }
  }

  var parts = placed.figure().parts_in(area)
  while parts.next() is some(part) {
    decreases parts.remaining()
    invariant every x: Int, y: Int {
      if area.has(x, y) and placed.is_solid(x, y) { parts.is_ahead(x, y) }
    }

    if not part.shape().bounds().intersection(area).is_empty() { return false }
  }

  true
}

// Returns how many steps `a` has taken when it first collides with `b`, if it ever does.
pub simd fn steps_to_touch(a: Placed, path: Path, b: Placed) -> Int? {
  claim terminates
  claim (result is not none) == ever_collide(a, path, b)
  claim if result is some(steps) { first_collide_after(steps, a, path, b) }

  Window { from, to } = path.window(risky_offsets(a, b))
  for start in from..to by leg {
    // No step before this leg collides, whether it was tried or passed over.
    invariant every fewer in 0..start { not collide_after(fewer, a, path, b) }

    end = min(start + leg, to)
    if end - start == leg and are_tiles_apart(a, path.reach(start, end - 1), b) { continue }

    for steps in start..end {
      invariant every fewer in 0..steps { not collide_after(fewer, a, path, b) }

      if touches_at(a, path.offset(steps), b) { return steps }
    }
  }

  none
}

// Returns a number of steps up to which `a` surely doesn't collide with `b`, once it has taken
// `done`. It's moved by `shift` as well as along the path. It may be free for longer.
pub inline fn free_until(a: Placed, shift: Offset, path: Path, done: Int, b: Placed) -> Int {
  require 0 <= done <= path.length()
  claim done <= result <= path.length()
  claim every steps in done + 1..=result {
    not collide_at(a, shift.x + path.x(steps), shift.y + path.y(steps), b)
  }

  Window { from, to } = path.window(risky_offsets(a, b).moved(-shift.x, -shift.y))
  if max(from, done + 1) >= to { return path.length() }
  if from > done + 1 { return from - 1 }
  if to - done <= leg { return done }

  offsets = path.reach(done + 1, done + leg).moved(shift.x, shift.y)
  if are_tiles_apart(a, offsets, b) { done + leg } else { done }
}
