// What a slide has to give, stated by trying every step in turn. This is only for claims, so none
// of it is built, and it has to stay apart from the search that it checks.

part of sliding

// The lowest index of an obstacle that the sprite would collide with, if moved by (dx, dy).
pub spec fn first_obstacle(sprite: Placed, dx: Int, dy: Int, obstacles: [Placed]) -> Int? {
  opaque

  claim if result is some(index) {
    0 <= index < obstacles.size and collide_at(sprite, dx, dy, obstacles[index])
  }

  claim every i in 0..(result else obstacles.size) { not collide_at(sprite, dx, dy, obstacles[i]) }

  obstacles.find_where(obstacle => collide_at(sprite, dx, dy, obstacle))
}

pub spec fn is_free(sprite: Placed, dx: Int, dy: Int, obstacles: [Placed]) -> Bool {
  first_obstacle(sprite, dx, dy, obstacles) is none
}

// How far a sprite has gone, and what blocked the first dropped step of each kind.
pub spec data Slid { dx: Int, dy: Int, sideways: Int?, vertical: Int? }

// Whether a sprite at (dx, dy) is free at each pixel of a rise, and then in the column `beside`.
pub spec fn can_lift(
  sprite: Placed,
  dx: Int,
  dy: Int,
  beside: Int,
  lift: Int,
  obstacles: [Placed],
) -> Bool {
  is_free(sprite, beside, dy - lift, obstacles)
    and every y in dy - lift..dy { is_free(sprite, dx, y, obstacles) }
}

// The least such lift, from 1 up to `highest`.
pub spec fn fewest_lift(
  sprite: Placed,
  dx: Int,
  dy: Int,
  beside: Int,
  highest: Int,
  obstacles: [Placed],
) -> Int? {
  opaque

  claim if result is some(lift) {
    1 <= lift <= highest and can_lift(sprite, dx, dy, beside, lift, obstacles)
  }

  claim every less in 1..(result else (highest + 1)) {
    not can_lift(sprite, dx, dy, beside, less, obstacles)
  }

  if highest <= 0 { return none }
  if fewest_lift(sprite, dx, dy, beside, highest - 1, obstacles) is some(lift) { return lift }
  if can_lift(sprite, dx, dy, beside, highest, obstacles) { highest } else { none }
}

// How far it can be lifted from `dy` after so many steps, and still stay within the range of
// positions if it takes all the rest.
pub spec fn room_in_range(sprite: Placed, path: Path, steps: Int, dy: Int) -> Int {
  sprite.y + dy + min(path.dy - path.y(steps), 0) + (1 << 60)
}

// The rule itself: the path's first `steps` are tried in order. Each is taken if it's free, or if
// it's sideways, the sprite is standing, and a lift frees it.
pub spec fn slid(sprite: Placed, path: Path, obstacles: [Placed], climb: Int, steps: Int) -> Slid {
  opaque

  if steps <= 0 { return Slid { dx: 0, dy: 0, sideways: none, vertical: none } }

  before = slid(sprite, path, obstacles, climb, steps - 1)
  dx = before.dx + path.x(steps) - path.x(steps - 1)
  dy = before.dy + path.y(steps) - path.y(steps - 1)
  index = first_obstacle(sprite, dx, dy, obstacles) else return Slid { ..before, dx, dy }
  if path.is_vertical(steps) {
    return Slid { ..before, vertical: before.vertical else index }
  }

  is_standing = not is_free(sprite, before.dx, dy + 1, obstacles)
  highest = min(climb, room_in_range(sprite, path, steps - 1, dy))
  if is_standing and fewest_lift(sprite, before.dx, dy, dx, highest, obstacles) is some(lift) {
    Slid { ..before, dx, dy: dy - lift }
  } else {
    Slid { ..before, sideways: before.sideways else index }
  }
}

pub spec fn is_slide(
  slide: Slide,
  sprite: Placed,
  path: Path,
  obstacles: [Placed],
  climb: Int,
) -> Bool {
  stuck_in = first_obstacle(sprite, 0, 0, obstacles)
  end = slid(sprite, path, obstacles, climb, if stuck_in is none { path.length() } else { 0 })
  slide.stuck_in == stuck_in
    and slide.x == sprite.x + end.dx
    and slide.y == sprite.y + end.dy
    and slide.blocked_sideways_by == end.sideways
    and slide.blocked_vertically_by == end.vertical
}

// Whether it's in no obstacle after any step, and crosses none during one.
pub spec fn stays_free(sprite: Placed, path: Path, obstacles: [Placed], climb: Int) -> Bool {
  every step in 1..=path.length() { is_free_step(sprite, path, obstacles, climb, step) }
}

// Whether a step goes at most a pixel, after rising through free places by at most the climb.
pub spec fn is_free_step(
  sprite: Placed,
  path: Path,
  obstacles: [Placed],
  climb: Int,
  step: Int,
) -> Bool {
  before = slid(sprite, path, obstacles, climb, step - 1)
  after = slid(sprite, path, obstacles, climb, step)
  (across, down) = (after.dx - before.dx, after.dy - before.dy)
  rise = if across != 0 and down < 0 { -down } else { 0 }
  rise <= climb
    and max(across, -across) + max(down + rise, -down - rise) <= 1
    and every obstacle in obstacles {
      not collide_at(sprite, after.dx, after.dy, obstacle)
        and every y in before.dy - rise..before.dy {
          not collide_at(sprite, before.dx, y, obstacle)
        }
    }
}

// The rule only lifts a sprite when it has to, by no more than it needs, and never out of range.
pub proof fn lifts_fairly(sprite: Placed, path: Path, obstacles: [Placed], climb: Int, step: Int) {
  require 1 <= step <= path.length(), sprite.y + path.dy >= -(1 << 60)
  claim is_fair_step(sprite, path, obstacles, climb, step)

  keeps_room(sprite, path, obstacles, climb, step)
}

// A free step is just taken. Any other is dropped, unless it's a sideways one from standing that's
// lifted within the climb, and would collide with any smaller lift.
pub spec fn is_fair_step(
  sprite: Placed,
  path: Path,
  obstacles: [Placed],
  climb: Int,
  step: Int,
) -> Bool {
  before = slid(sprite, path, obstacles, climb, step - 1)
  after = slid(sprite, path, obstacles, climb, step)
  dx = before.dx + path.x(step) - path.x(step - 1)
  dy = before.dy + path.y(step) - path.y(step - 1)
  if sprite.y + after.dy < -(1 << 60) { return false }
  if is_free(sprite, dx, dy, obstacles) { return after.dx == dx and after.dy == dy }
  if after.dx == before.dx { return after.dy == before.dy }

  not path.is_vertical(step)
    and not is_free(sprite, before.dx, before.dy + 1, obstacles)
    and after.dx == dx
    and 1 <= dy - after.dy <= climb
    and every y in after.dy + 1..=dy { not is_free(sprite, dx, y, obstacles) }
}
