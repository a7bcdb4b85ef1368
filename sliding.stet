// Slides a sprite among obstacles. It flies over the steps that can't meet one, and creeps through
// the others one at a time.

part proofs/sliding

import ./geometry { Coordinate, Rect }
import ./path { Direction, Offset, Path, never_turns_back, stays_near_its_line }
import ./sprites { Placed }
import ./sweep { collide }

pub data Slide {
  x: Coordinate,
  y: Coordinate,
  blocked_sideways_by: Size? = none,
  blocked_vertically_by: Size? = none,
  stuck_in: Size? = none,
}

// The lowest index of an obstacle that the sprite would collide with, if moved by (dx, dy).
pub spec fn first_obstacle(sprite: Placed, dx: Int, dy: Int, obstacles: [Placed]) -> Int? {
  opaque

  claim if result is some(index) {
    0 <= index < obstacles.size and collide(sprite, dx, dy, obstacles[index])
  }

  claim every i in 0..(result else obstacles.size) { not collide(sprite, dx, dy, obstacles[i]) }

  obstacles.find_where(obstacle => collide(sprite, dx, dy, obstacle))
}

// How far a sprite has gone, and what blocked the first dropped step of each kind.
pub spec data Slid { dx: Int, dy: Int, sideways: Int?, vertical: Int? }

// The rule itself: the path's first `steps` are tried in order, and each is taken if it's free.
pub spec fn slid(sprite: Placed, path: Path, obstacles: [Placed], steps: Int) -> Slid {
  opaque

  if steps <= 0 { return Slid { dx: 0, dy: 0, sideways: none, vertical: none } }

  before = slid(sprite, path, obstacles, steps - 1)
  dx = before.dx + path.x(steps) - path.x(steps - 1)
  dy = before.dy + path.y(steps) - path.y(steps - 1)
  index = first_obstacle(sprite, dx, dy, obstacles) else return Slid { ..before, dx, dy }
  if path.is_vertical(steps) {
    Slid { ..before, vertical: before.vertical else index }
  } else {
    Slid { ..before, sideways: before.sideways else index }
  }
}

pub spec fn is_slide(slide: Slide, sprite: Placed, path: Path, obstacles: [Placed]) -> Bool {
  stuck_in = first_obstacle(sprite, 0, 0, obstacles)
  end = slid(sprite, path, obstacles, if stuck_in is none { path.length() } else { 0 })
  slide.stuck_in == stuck_in
    and slide.x == sprite.x + end.dx
    and slide.y == sprite.y + end.dy
    and slide.blocked_sideways_by == end.sideways
    and slide.blocked_vertically_by == end.vertical
}

// Whether it's in no obstacle after any step, and no step takes it more than a pixel.
pub spec fn stays_free(sprite: Placed, path: Path, obstacles: [Placed]) -> Bool {
  every step in 1..=path.length() { is_free_step(sprite, path, obstacles, step) }
}

pub spec fn is_free_step(sprite: Placed, path: Path, obstacles: [Placed], step: Int) -> Bool {
  (before, after) = (slid(sprite, path, obstacles, step - 1), slid(sprite, path, obstacles, step))
  (across, down) = (after.dx - before.dx, after.dy - before.dy)
  max(across, -across) + max(down, -down) <= 1
    and every obstacle in obstacles { not collide(sprite, after.dx, after.dy, obstacle) }
}

// So many steps are tried before it looks again at which obstacles are near.
const creep_steps = 128

data Course { sprite: Placed, path: Path, obstacles: [Placed] }

// Where a sprite is once so many steps have been taken or dropped, and what first blocked it.
data Progress {
  steps: Int = 0,
  at: Offset = Offset { x: 0, y: 0 },
  sideways: Size? = none,
  vertical: Size? = none,
}

pub fn slide(sprite: Placed, path: Path, obstacles: [Placed]) -> Slide {
  claim terminates
  claim is_slide(result, sprite, path, obstacles)
  claim result.stuck_in is not none or stays_free(sprite, path, obstacles) by {
    free_start_stays_free(sprite, path, obstacles)
  }

  course = Course { sprite, path, obstacles }
  ahead = course.ahead()
  var progress = Progress {}
  if course.blocker(ahead, progress.at) is some(index) {
    return Slide { x: sprite.x, y: sprite.y, stuck_in: index }
  }

  while progress.steps < path.length() {
    decreases path.length() - progress.steps

    // It's where trying each of those steps in turn would have put it.
    invariant course.has_made(progress)

    flown = course.fly(ahead, progress)
    progress = if flown.steps > progress.steps { flown } else { course.creep(ahead, progress) }
  }

  Slide {
    x: sprite.x + progress.at.x,
    y: sprite.y + progress.at.y,
    blocked_sideways_by: progress.sideways,
    blocked_vertically_by: progress.vertical,
  }
}

// Lists the obstacles that it could meet, whichever steps are dropped.
fn Course.ahead(self) -> List<Size> {
  claim @are_all_in(result, @whole_reach())

  area = sweep.passed_area(@sprite, @path.reach(0, @path.length()))
  var found = List<Size>()
  for index in 0..@obstacles.size {
    invariant are_rising(found), every earlier in found { earlier < index }
    invariant every i in 0..index {
      if @may_be_in(i, area) { found.has(i) }
    }

    if @may_be_in(index, area) { found.push(index) }
  }

  found
}

inline fn Course.may_be_in(self, index: Size, area: Rect) -> Bool {
  claim every x: Int, y: Int {
    if area.has(x, y) and @obstacles[index].is_solid(x, y) { result }
  }

  not @obstacles[index].figure().bounds().intersection(area).is_empty()
}

// Returns the first of some obstacles that it would collide with at an offset.
simd fn Course.blocker(self, among: [Size], at: Offset) -> Size? {
  proved require @are_all_at(among, at.x, at.y)
  claim result == first_obstacle(@sprite, at.x, at.y, @obstacles)

  for done, index in among {
    invariant every k in 0..done { not collide(@sprite, at.x, at.y, @obstacles[among[k]]) }

    if sweep.touches_at(@sprite, at, @obstacles[index]) { return index }
  }

  none
}

// Takes as many steps as are surely free, which may be none.
fn Course.fly(self, ahead: [Size], from: Progress) -> Progress {
  proved require @are_all_in(ahead, @whole_reach()), @has_made(from)
  claim @has_made(result)

  shift = from.at.minus(@path.offset(from.steps))
  var steps = @path.length()
  for index in ahead {
    steps = min(steps, sweep.free_until(@sprite, shift, @path, from.steps, @obstacles[index]))
  }

  proof free_steps_are_taken(self, ahead, from, shift, steps)
  Progress { ..from, steps, at: shift.plus(@path.offset(steps)) }
}

// Takes or drops at least one step.
fn Course.creep(self, ahead: [Size], from: Progress) -> Progress {
  proved require @are_all_in(ahead, @whole_reach()), @has_made(from), from.steps < @path.length()
  claim @has_made(result), result.steps > from.steps

  around = Rect {
    left: from.at.x - creep_steps,
    top: from.at.y - creep_steps,
    right: from.at.x + creep_steps + 1,
    bottom: from.at.y + creep_steps + 1,
  }

  area = sweep.passed_area(@sprite, around)
  near = ahead.filter(index => @may_be_in(index, area))
  var progress = from, was_blocked = false
  prove @are_all_in(near, around.intersection(@whole_reach()))
  for tried in 0..creep_steps {
    invariant @has_made(progress), progress.steps >= from.steps + tried
    invariant (progress.at.x - from.at.x).abs() <= tried, (progress.at.y - from.at.y).abs() <= tried
    invariant not was_blocked or @is_at_a_turn(progress)

    spec before = progress
    if progress.steps == @path.length() { break }

    step = progress.steps + 1
    direction = @path.direction(step)
    next = progress.at.plus(direction.offset())
    proof one_more_is_tried(self, progress, direction)
    index = @blocker(near, next) else {
      (progress, was_blocked) = (Progress { ..progress, steps: step, at: next }, false)
      continue
    }

    if direction.is_vertical() {
      progress.vertical = progress.vertical else index
    } else {
      progress.sideways = progress.sideways else index
    }

    // Every step is dropped until the path turns. If the one after the turn is too, it's cornered.
    progress.steps = if was_blocked { @path.length() } else { @path.end_of_straight(step) }
    proof blocked_steps_are_dropped(self, before, direction, progress, was_blocked)
    was_blocked = true
  }

  progress
}
