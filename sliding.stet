// Slides a sprite among obstacles. It flies over the steps that can't meet one, and creeps through
// the others one at a time.

import ./geometry { Coordinate, Rect }
import ./path { Offset, Path }
import ./sprites { Placed }
import ./sweep

pub data Slide {
  x: Coordinate,
  y: Coordinate,
  blocked_sideways_by: Size? = none,
  blocked_vertically_by: Size? = none,
  stuck_in: Size? = none,
}

// So many steps are tried before it looks again at which obstacles are near.
const creep_steps = 128

data Course { sprite: Placed, path: Path, obstacles: [Placed] }

// Where a sprite is once so many steps have been taken or dropped, and what first blocked it.
data Progress {
  steps: Int = 0,
  at: Offset = Offset { x: 0, y: 0 },
  sideways: Size? = none,
  vertical: Size? = none,
}

pub fn slide(sprite: Placed, path: Path, obstacles: [Placed]) -> Slide {
  course = Course { sprite, path, obstacles }
  ahead = course.ahead()
  var progress = Progress {}
  if course.blocker(ahead, progress.at) is some(index) {
    return Slide { x: sprite.x, y: sprite.y, stuck_in: index }
  }

  while progress.steps < path.length() {
    flown = course.fly(ahead, progress)
    progress = if flown.steps > progress.steps { flown } else { course.creep(ahead, progress) }
  }

  Slide {
    x: sprite.x + progress.at.x,
    y: sprite.y + progress.at.y,
    blocked_sideways_by: progress.sideways,
    blocked_vertically_by: progress.vertical,
  }
}

// Lists the obstacles that it could meet, whichever steps are dropped.
fn Course.ahead(self) -> List<Size> {
  area = sweep.passed_area(@sprite, @path.reach(0, @path.length()))
  var found = List<Size>()
  for index in 0..@obstacles.size {
    if @may_be_in(index, area) { found.push(index) }
  }

  found
}

inline fn Course.may_be_in(self, index: Size, area: Rect) -> Bool {
  not @obstacles[index].figure().bounds().intersection(area).is_empty()
}

// Returns the first of some obstacles that it would collide with at an offset.
simd fn Course.blocker(self, among: [Size], at: Offset) -> Size? {
  for index in among {
    if sweep.touches_at(@sprite, at, @obstacles[index]) { return index }
  }

  none
}

// Takes as many steps as are surely free, which may be none.
fn Course.fly(self, ahead: [Size], from: Progress) -> Progress {
  shift = from.at.minus(@path.offset(from.steps))
  var steps = @path.length()
  for index in ahead {
    steps = min(steps, sweep.free_until(@sprite, shift, @path, from.steps, @obstacles[index]))
  }

  Progress { ..from, steps, at: shift.plus(@path.offset(steps)) }
}

// Takes or drops at least one step.
fn Course.creep(self, ahead: [Size], from: Progress) -> Progress {
  around = Rect {
    left: from.at.x - creep_steps,
    top: from.at.y - creep_steps,
    right: from.at.x + creep_steps + 1,
    bottom: from.at.y + creep_steps + 1,
  }

  area = sweep.passed_area(@sprite, around)
  near = ahead.filter(index => @may_be_in(index, area))
  var progress = from, was_blocked = false
  for _ in 0..creep_steps {
    if progress.steps == @path.length() { break }

    step = progress.steps + 1
    direction = @path.direction(step)
    next = progress.at.plus(direction.offset())
    index = @blocker(near, next) else {
      (progress, was_blocked) = (Progress { ..progress, steps: step, at: next }, false)
      continue
    }

    if direction.is_vertical() {
      progress.vertical = progress.vertical else index
    } else {
      progress.sideways = progress.sideways else index
    }

    // Every step is dropped until the path turns. If the one after the turn is too, it's cornered.
    progress.steps = if was_blocked { @path.length() } else { @path.end_of_straight(step) }
    was_blocked = true
  }

  progress
}
