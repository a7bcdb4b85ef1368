// Slides a sprite among obstacles. It flies over the steps that can't meet one, and creeps through
// the others one at a time.

part proofs/sliding

import ./geometry { Coordinate, Rect, farthest_position }
import ./path { Direction, Offset, Path, never_turns_back, stays_near_its_line }
import ./sprites { Placed }
import ./sweep { collide }

pub type Climb = Int where 0 <= it <= 64

pub data Slide {
  x: Coordinate,
  y: Coordinate,
  blocked_sideways_by: Size? = none,
  blocked_vertically_by: Size? = none,
  stuck_in: Size? = none,
}

// The lowest index of an obstacle that the sprite would collide with, if moved by (dx, dy).
pub spec fn first_obstacle(sprite: Placed, dx: Int, dy: Int, obstacles: [Placed]) -> Int? {
  opaque

  claim if result is some(index) {
    0 <= index < obstacles.size and collide(sprite, dx, dy, obstacles[index])
  }

  claim every i in 0..(result else obstacles.size) { not collide(sprite, dx, dy, obstacles[i]) }

  obstacles.find_where(obstacle => collide(sprite, dx, dy, obstacle))
}

pub spec fn is_free(sprite: Placed, dx: Int, dy: Int, obstacles: [Placed]) -> Bool {
  first_obstacle(sprite, dx, dy, obstacles) is none
}

// How far a sprite has gone, and what blocked the first dropped step of each kind.
pub spec data Slid { dx: Int, dy: Int, sideways: Int?, vertical: Int? }

// Whether a sprite at (dx, dy) is free at each pixel of a rise, and then in the column `beside`.
pub spec fn can_lift(
  sprite: Placed,
  dx: Int,
  dy: Int,
  beside: Int,
  lift: Int,
  obstacles: [Placed],
) -> Bool {
  is_free(sprite, beside, dy - lift, obstacles)
    and every y in dy - lift..dy { is_free(sprite, dx, y, obstacles) }
}

// The least such lift, from 1 up to `highest`.
pub spec fn fewest_lift(
  sprite: Placed,
  dx: Int,
  dy: Int,
  beside: Int,
  highest: Int,
  obstacles: [Placed],
) -> Int? {
  opaque

  claim if result is some(lift) {
    1 <= lift <= highest and can_lift(sprite, dx, dy, beside, lift, obstacles)
  }

  claim every less in 1..(result else (highest + 1)) {
    not can_lift(sprite, dx, dy, beside, less, obstacles)
  }

  if highest <= 0 { return none }
  if fewest_lift(sprite, dx, dy, beside, highest - 1, obstacles) is some(lift) { return lift }
  if can_lift(sprite, dx, dy, beside, highest, obstacles) { highest } else { none }
}

// How far it can be lifted from `dy` after so many steps, and still stay within the range of
// positions if it takes all the rest.
pub spec fn room_in_range(sprite: Placed, path: Path, steps: Int, dy: Int) -> Int {
  sprite.y + dy + min(path.dy - path.y(steps), 0) + (1 << 60)
}

// The rule itself: the path's first `steps` are tried in order. Each is taken if it's free, or if
// it's sideways, the sprite is standing, and a lift frees it.
pub spec fn slid(sprite: Placed, path: Path, obstacles: [Placed], climb: Int, steps: Int) -> Slid {
  opaque

  if steps <= 0 { return Slid { dx: 0, dy: 0, sideways: none, vertical: none } }

  before = slid(sprite, path, obstacles, climb, steps - 1)
  dx = before.dx + path.x(steps) - path.x(steps - 1)
  dy = before.dy + path.y(steps) - path.y(steps - 1)
  index = first_obstacle(sprite, dx, dy, obstacles) else return Slid { ..before, dx, dy }
  if path.is_vertical(steps) {
    return Slid { ..before, vertical: before.vertical else index }
  }

  is_standing = not is_free(sprite, before.dx, dy + 1, obstacles)
  highest = min(climb, room_in_range(sprite, path, steps - 1, dy))
  if is_standing and fewest_lift(sprite, before.dx, dy, dx, highest, obstacles) is some(lift) {
    Slid { ..before, dx, dy: dy - lift }
  } else {
    Slid { ..before, sideways: before.sideways else index }
  }
}

pub spec fn is_slide(
  slide: Slide,
  sprite: Placed,
  path: Path,
  obstacles: [Placed],
  climb: Int,
) -> Bool {
  stuck_in = first_obstacle(sprite, 0, 0, obstacles)
  end = slid(sprite, path, obstacles, climb, if stuck_in is none { path.length() } else { 0 })
  slide.stuck_in == stuck_in
    and slide.x == sprite.x + end.dx
    and slide.y == sprite.y + end.dy
    and slide.blocked_sideways_by == end.sideways
    and slide.blocked_vertically_by == end.vertical
}

// Whether it's in no obstacle after any step, and crosses none during one.
pub spec fn stays_free(sprite: Placed, path: Path, obstacles: [Placed], climb: Int) -> Bool {
  every step in 1..=path.length() { is_free_step(sprite, path, obstacles, climb, step) }
}

// Whether a step goes at most a pixel, after rising through free places by at most the climb.
pub spec fn is_free_step(
  sprite: Placed,
  path: Path,
  obstacles: [Placed],
  climb: Int,
  step: Int,
) -> Bool {
  before = slid(sprite, path, obstacles, climb, step - 1)
  after = slid(sprite, path, obstacles, climb, step)
  (across, down) = (after.dx - before.dx, after.dy - before.dy)
  rise = if across != 0 and down < 0 { -down } else { 0 }
  rise <= climb
    and max(across, -across) + max(down + rise, -down - rise) <= 1
    and every obstacle in obstacles {
      not collide(sprite, after.dx, after.dy, obstacle)
        and every y in before.dy - rise..before.dy { not collide(sprite, before.dx, y, obstacle) }
    }
}

// The rule only lifts a sprite when it has to, by no more than it needs, and never out of range.
pub proof fn lifts_fairly(sprite: Placed, path: Path, obstacles: [Placed], climb: Int, step: Int) {
  require 1 <= step <= path.length(), sprite.y + path.dy >= -(1 << 60)
  claim is_fair_step(sprite, path, obstacles, climb, step)

  keeps_room(sprite, path, obstacles, climb, step)
}

// A free step is just taken. Any other is dropped, unless it's a sideways one from standing that's
// lifted within the climb, and would collide with any smaller lift.
pub spec fn is_fair_step(
  sprite: Placed,
  path: Path,
  obstacles: [Placed],
  climb: Int,
  step: Int,
) -> Bool {
  before = slid(sprite, path, obstacles, climb, step - 1)
  after = slid(sprite, path, obstacles, climb, step)
  dx = before.dx + path.x(step) - path.x(step - 1)
  dy = before.dy + path.y(step) - path.y(step - 1)
  if sprite.y + after.dy < -(1 << 60) { return false }
  if is_free(sprite, dx, dy, obstacles) { return after.dx == dx and after.dy == dy }
  if after.dx == before.dx { return after.dy == before.dy }

  not path.is_vertical(step)
    and not is_free(sprite, before.dx, before.dy + 1, obstacles)
    and after.dx == dx
    and 1 <= dy - after.dy <= climb
    and every y in after.dy + 1..=dy { not is_free(sprite, dx, y, obstacles) }
}

// So many steps are tried before it looks again at which obstacles are near.
const creep_steps = 128

data Course { sprite: Placed, path: Path, obstacles: [Placed], climb: Climb }

// Where a sprite is once so many steps have been taken or dropped, and what first blocked it.
data Progress {
  steps: Int = 0,
  at: Offset = Offset { x: 0, y: 0 },
  sideways: Size? = none,
  vertical: Size? = none,
}

pub fn slide(sprite: Placed, path: Path, obstacles: [Placed], climb: Climb) -> Slide {
  claim terminates
  claim is_slide(result, sprite, path, obstacles, climb)
  claim result.stuck_in is not none or stays_free(sprite, path, obstacles, climb) by {
    free_start_stays_free(sprite, path, obstacles, climb)
  }

  course = Course { sprite, path, obstacles, climb }
  ahead = course.ahead()
  var progress = Progress {}
  if course.blocker(ahead, progress.at) is some(index) {
    return Slide { x: sprite.x, y: sprite.y, stuck_in: index }
  }

  while progress.steps < path.length() {
    decreases path.length() - progress.steps

    // It's where trying each of those steps in turn would have put it.
    invariant course.has_made(progress)

    flown = course.fly(ahead, progress)
    progress = if flown.steps > progress.steps { flown } else { course.creep(ahead, progress) }
  }

  Slide {
    x: sprite.x + progress.at.x,
    y: sprite.y + progress.at.y,
    blocked_sideways_by: progress.sideways,
    blocked_vertically_by: progress.vertical,
  }
}

// Lists the obstacles that it could meet, whichever steps are dropped or climb.
fn Course.ahead(self) -> List<Size> {
  claim @are_all_in(result, @whole_reach())

  // Each sideways step may lift it, and before one does, it looks a pixel down.
  reach = @path.reach(0, @path.length())
  (top, bottom) = (reach.top - @climb * @path.dx.abs(), reach.bottom + Int(@climb > 0))
  area = sweep.passed_area(@sprite, Rect { ..reach, top, bottom })
  var found = List<Size>()
  for index in 0..@obstacles.size {
    invariant are_rising(found), every earlier in found { earlier < index }
    invariant every i in 0..index {
      if @may_be_in(i, area) { found.has(i) }
    }

    if @may_be_in(index, area) { found.push(index) }
  }

  found
}

inline fn Course.may_be_in(self, index: Size, area: Rect) -> Bool {
  claim every x: Int, y: Int {
    if area.has(x, y) and @obstacles[index].is_solid(x, y) { result }
  }

  not @obstacles[index].figure().bounds().intersection(area).is_empty()
}

// Returns the first of some obstacles that it would collide with at an offset.
simd fn Course.blocker(self, among: [Size], at: Offset) -> Size? {
  proved require @are_all_at(among, at.x, at.y)
  claim result == first_obstacle(@sprite, at.x, at.y, @obstacles)

  for done, index in among {
    invariant every k in 0..done { not collide(@sprite, at.x, at.y, @obstacles[among[k]]) }

    if sweep.touches_at(@sprite, at, @obstacles[index]) { return index }
  }

  none
}

// Takes as many steps as are surely free, which may be none.
fn Course.fly(self, ahead: [Size], from: Progress) -> Progress {
  proved require @are_all_in(ahead, @whole_reach()), @has_made(from)
  claim @has_made(result)

  shift = from.at.minus(@path.offset(from.steps))
  var steps = @path.length()
  for index in ahead {
    steps = min(steps, sweep.free_until(@sprite, shift, @path, from.steps, @obstacles[index]))
  }

  proof free_steps_are_taken(self, ahead, from, shift, steps)
  Progress { ..from, steps, at: shift.plus(@path.offset(steps)) }
}

// Takes or drops at least one step.
fn Course.creep(self, ahead: [Size], from: Progress) -> Progress {
  proved require @are_all_in(ahead, @whole_reach()), @has_made(from), from.steps < @path.length()
  claim @has_made(result), result.steps > from.steps

  around = Rect {
    left: from.at.x - creep_steps,
    top: from.at.y - creep_steps - @climb,
    right: from.at.x + creep_steps + 1,
    bottom: from.at.y + creep_steps + 1,
  }

  area = sweep.passed_area(@sprite, around)
  near = ahead.filter(index => @may_be_in(index, area))
  var progress = from, was_blocked = false
  prove @are_all_in(near, around.intersection(@whole_reach()))
  for tried in 0..creep_steps {
    invariant @has_made(progress), progress.steps >= from.steps + tried
    invariant (progress.at.x - from.at.x).abs() <= tried, progress.at.y <= from.at.y + tried
    invariant tried > 0 or progress == from
    invariant not was_blocked or @is_at_a_turn(progress)

    spec before = progress
    if progress.steps == @path.length() { break }

    // Lifts can take it away from the near obstacles in fewer steps.
    if progress.at.y <= from.at.y - creep_steps { break }

    step = progress.steps + 1
    direction = @path.direction(step)
    next = progress.at.plus(direction.offset())
    proof one_more_is_tried(self, progress, direction)
    index = @blocker(near, next) else {
      (progress, was_blocked) = (Progress { ..progress, steps: step, at: next }, false)
      continue
    }

    if direction.is_vertical() {
      progress.vertical = progress.vertical else index
    } else if @climb > 0 and @lift(near, progress, next.x) is some(lift) {
      proof one_more_climbs(self, progress, direction, lift)
      lifted = Offset { ..next, y: next.y - lift }
      (progress, was_blocked) = (Progress { ..progress, steps: step, at: lifted }, false)
      continue
    } else {
      progress.sideways = progress.sideways else index
    }

    // Every step is dropped until the path turns. If the one after the turn is too, it's cornered.
    progress.steps = if was_blocked { @path.length() } else { @path.end_of_straight(step) }
    proof blocked_steps_are_dropped(self, before, direction, progress, was_blocked)
    was_blocked = true
  }

  progress
}

// Returns how far it's lifted to step into the blocked column `beside`, if it can climb there.
fn Course.lift(self, near: [Size], from: Progress, beside: Int) -> Int? {
  proved require 0 <= from.steps <= @path.length()
  proved require @are_all_at(near, from.at.x, from.at.y + 1)
  proved require every y in from.at.y - @climb..from.at.y {
    @are_all_at(near, from.at.x, y) and @are_all_at(near, beside, y)
  }

  claim result == @lift_after(from.steps, from.at, beside)

  at = from.at
  if @blocker(near, Offset { ..at, y: at.y + 1 }) is none { return none }

  // A lift has to leave room for the move's remaining steps up, or they could end out of range.
  still_up = max(@path.offset(from.steps).y - @path.dy, 0)
  room = @sprite.y + at.y - still_up + farthest_position
  for lift in 1..=min(@climb, room) {
    invariant every y in at.y - lift + 1..at.y { @is_free(at.x, y) and not @is_free(beside, y) }

    // It rises before it steps across, or it could pass through a thin ceiling.
    if @blocker(near, Offset { ..at, y: at.y - lift }) is not none { return none }
    if @blocker(near, Offset { x: beside, y: at.y - lift }) is none { return lift }
  }

  none
}
