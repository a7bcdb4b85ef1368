// Why skipping the free steps, and going zone by zone, ends where trying every step would.

part of sliding

spec fn Course.after(self, steps: Int) -> Slid { slid(@sprite, @path, @obstacles, @climb, steps) }

spec fn Course.is_free(self, dx: Int, dy: Int) -> Bool {
  first_obstacle(@sprite, dx, dy, @obstacles) is none
}

// How far it's lifted from an offset, if the step after so many is into the blocked column
// `beside`.
spec fn Course.lift_after(self, steps: Int, at: Offset, beside: Int) -> Int? {
  if @is_free(at.x, at.y + 1) { return none }

  highest = min(@climb, room_in_range(@sprite, @path, steps, at.y))
  fewest_lift(@sprite, at.x, at.y, beside, highest, @obstacles)
}

spec fn Progress.is_as(self, slid: Slid) -> Bool {
  @at.x == slid.dx
    and @at.y == slid.dy
    and @sideways == slid.sideways
    and @vertical == slid.vertical
}

spec fn Course.has_made(self, progress: Progress) -> Bool {
  0 <= progress.steps <= @path.length()
    and progress.is_as(@after(progress.steps))
    and (@climb > 0 or not progress.needs_headroom)
}

// Whether it's the same as an earlier one, or has gone on from there.
spec fn Progress.follows(self, from: Progress) -> Bool {
  self == from
    or @steps > from.steps
    or (@steps == from.steps and @needs_headroom and not from.needs_headroom)
}

// Every offset that it could have or try, whichever steps are dropped or climb.
spec fn Course.whole_reach(self) -> Rect {
  Rect {
    left: min(@path.dx, 0),
    top: min(@path.dy, 0) - @climb * @path.dx.abs(),
    right: max(@path.dx, 0) + 1,
    bottom: max(@path.dy, 0) + 1 + Int(@climb > 0),
  }
}

spec fn are_rising(indexes: [Size]) -> Bool {
  every j in 0..indexes.size {
    every i in 0..j { indexes[i] < indexes[j] }
  }
}

// Whether a list has, in order, at least the obstacles that it would collide with at an offset.
spec fn Course.are_all_at(self, among: [Size], dx: Int, dy: Int) -> Bool {
  are_rising(among)
    and (every index in among { index < @obstacles.size })
    and every i in 0..@obstacles.size {
      if collide_at(@sprite, dx, dy, @obstacles[i]) { among.has(i) }
    }
}

// The same, at each of some offsets.
spec fn Course.are_all_in(self, among: [Size], offsets: Rect) -> Bool {
  are_rising(among)
    and (every index in among { index < @obstacles.size })
    and every dx: Int, dy: Int {
      every i in 0..@obstacles.size {
        if offsets.has(dx, dy) and collide_at(@sprite, dx, dy, @obstacles[i]) { among.has(i) }
      }
    }
}

// Whether a list has, in order, at least those of the first `count` obstacles that are in an area.
spec fn Course.has_listed(self, among: [Size], area: Rect, count: Int) -> Bool {
  are_rising(among)
    and (every index in among { index < count })
    and every i in 0..min(count, @obstacles.size) {
      every x: Int, y: Int {
        if area.has(x, y) and @obstacles[i].is_solid(x, y) { among.has(i) }
      }
    }
}

spec fn Course.is_zone(self, zone: Zone) -> Bool { @are_all_in(zone.obstacles, zone.offsets) }

// Whether it has a next step, and trying that needs only some offsets, with its headroom.
spec fn Course.has_room(self, offsets: Rect, from: Progress) -> Bool {
  (at, step) = (from.at, from.steps + 1)
  (x, y) = (at.x + @path.x(step) - @path.x(step - 1), at.y + @path.y(step) - @path.y(step - 1))
  step <= @path.length()
    and offsets.has(x, y)
    and (x == at.x
      or not from.needs_headroom
      or (offsets.has(at.x, y + 1) and offsets.has(x, y - @climb)))
}

// Whether it has followed the rule for as far as a zone lets it.
spec fn Course.has_crossed(self, zone: Zone, from: Progress, to: Progress) -> Bool {
  @has_made(to) and to.follows(from) and not @has_room(zone.offsets, to)
}

// Whether it misses an obstacle on the steps after `done`, up to `last`.
spec fn Course.passes(self, index: Int, shift: Offset, done: Int, last: Int) -> Bool {
  0 <= index < @obstacles.size and every step in done + 1..=last {
    not collide_at(@sprite, shift.x + @path.x(step), shift.y + @path.y(step), @obstacles[index])
  }
}

// Whether a step is blocked where it stands, and one of that kind has been dropped before.
spec fn Course.is_blocked_again(self, progress: Progress, step: Int) -> Bool {
  (across, down) = (@path.x(step) - @path.x(step - 1), @path.y(step) - @path.y(step - 1))
  not @is_free(progress.at.x + across, progress.at.y + down)
    and (if @path.is_vertical(step) { progress.vertical } else { progress.sideways }) is not none
    and (@path.is_vertical(step)
      or @lift_after(step - 1, progress.at, progress.at.x + across) is none)
}

// Whether its last step was dropped, and any next one is along the other axis.
spec fn Course.is_at_a_turn(self, progress: Progress) -> Bool {
  steps = progress.steps
  steps == @path.length()
    or (steps > 0
      and @is_blocked_again(progress, steps)
      and @path.is_vertical(steps + 1) != @path.is_vertical(steps))
}

spec fn is_between(n: Int, end: Int) -> Bool { min(end, 0) <= n <= max(end, 0) }

// It's never further along than its path, or higher than a full climb at each sideways step.
proof fn lags_its_path(course: Course, steps: Int) {
  spec (path, at) = (course.path, course.after(steps))

  require 0 <= steps <= path.length()
  decreases steps

  claim is_between(at.dx, path.x(steps))
  claim min(path.y(steps), 0) - course.climb * path.sideways(steps)
    <= at.dy
    <= max(path.y(steps), 0)

  if steps > 0 { lags_its_path(course, steps - 1) }
}

// Taking the steps from `done` to `last` would leave it within reach, with room for their lifts.
proof fn stays_in_reach(course: Course, done: Int, last: Int) {
  spec (path, from) = (course.path, course.after(done))

  require 0 <= done <= last <= path.length()

  claim is_between(from.dx + path.x(last) - path.x(done), path.dx)
  claim from.dy + path.y(last) - path.y(done) <= max(path.dy, 0)
  claim from.dy + path.y(last) - path.y(done) >= course.whole_reach().top
  claim path.sideways(last) == path.sideways(done)
    or from.dy - course.climb >= course.whole_reach().top

  lags_its_path(course, done)
  never_turns_back(path, last, path.length())
}

proof fn whole_reach_has_room(course: Course, from: Progress) {
  require course.has_made(from)
  claim from.steps == course.path.length() or course.has_room(course.whole_reach(), from)

  stays_in_reach(course, from.steps, from.steps)
  if from.steps < course.path.length() { stays_in_reach(course, from.steps, from.steps + 1) }
}

proof fn free_steps_are_taken(
  course: Course,
  zone: Zone,
  from: Progress,
  shift: Offset,
  last: Int,
) {
  spec path = course.path
  spec (dx, dy) = (shift.x + path.x(last), shift.y + path.y(last))

  require course.is_zone(zone), course.has_made(from)
  require from.steps <= last <= path.length()
  require shift.x == from.at.x - path.x(from.steps), shift.y == from.at.y - path.y(from.steps)
  require every step in from.steps + 1..=last {
    zone.offsets.has(shift.x + path.x(step), shift.y + path.y(step))
  }

  require every k in 0..zone.obstacles.size {
    course.passes(zone.obstacles[k], shift, from.steps, last)
  }

  decreases last

  claim course.after(last) == Slid { ..course.after(from.steps), dx, dy }

  if last > from.steps {
    free_steps_are_taken(course, zone, from, shift, last - 1)
    prove course.is_free(dx, dy)
  }
}

proof fn empty_zone_is_crossed(course: Course, zone: Zone) {
  spec path = course.path

  require course.is_zone(zone), zone.obstacles.size == 0
  require zone.offsets.has(0, 0), zone.offsets.has(path.dx, path.dy)

  claim course.is_free(0, 0)
  claim course.after(path.length())
    == Slid { dx: path.dx, dy: path.dy, sideways: none, vertical: none }

  stays_near_its_line(path, path.length())

  free_steps_are_taken(course, zone, Progress {}, Offset { x: 0, y: 0 }, path.length())
}

proof fn one_more_is_tried(course: Course, from: Progress, direction: Direction) {
  spec step = from.steps + 1
  spec (dx, dy) = (from.at.x + direction.offset().x, from.at.y + direction.offset().y)

  require course.has_made(from), step <= course.path.length(), course.path.goes(step, direction)

  claim if course.is_free(dx, dy) {
    course.after(step) == Slid { ..course.after(from.steps), dx, dy }
  }
}

proof fn one_more_climbs(course: Course, from: Progress, direction: Direction, lift: Int) {
  spec (step, dx) = (from.steps + 1, from.at.x + direction.offset().x)

  require course.has_made(from), step <= course.path.length(), course.path.goes(step, direction)
  require not direction.is_vertical(), not course.is_free(dx, from.at.y)
  require course.lift_after(from.steps, from.at, dx) == lift

  claim course.after(step) == Slid { ..course.after(from.steps), dx, dy: from.at.y - lift }
}

proof fn straight_stays_level(path: Path, first: Int, last: Int) {
  require 1 <= first <= last, every step in first..=last { not path.is_vertical(step) }
  decreases last
  claim every step in first..=last { path.y(step - 1) == path.y(first - 1) }

  if last > first { straight_stays_level(path, first, last - 1) }
}

proof fn nothing_changes(course: Course, progress: Progress, done: Int, last: Int) {
  require 0 <= done <= last, progress.is_as(course.after(done))
  require every step in done + 1..=last { course.is_blocked_again(progress, step) }
  decreases last
  claim progress.is_as(course.after(last))

  if last > done { nothing_changes(course, progress, done, last - 1) }
}

proof fn blocked_steps_are_dropped(
  course: Course,
  before: Progress,
  direction: Direction,
  progress: Progress,
  is_cornered: Bool,
) {
  spec (path, step, last) = (course.path, before.steps + 1, progress.steps)
  spec (dx, dy) = (before.at.x + direction.offset().x, before.at.y + direction.offset().y)
  spec index = first_obstacle(course.sprite, dx, dy, course.obstacles)

  require course.has_made(before), step <= last <= path.length(), path.goes(step, direction)
  require index is not none,
    progress.at == before.at,
    progress.needs_headroom == before.needs_headroom
  require if path.is_vertical(step) {
    progress.sideways == before.sideways and progress.vertical == (before.vertical else index)
  } else {
    progress.vertical == before.vertical
      and progress.sideways == (before.sideways else index)
      and course.lift_after(before.steps, before.at, dx) is none
  }

  require if is_cornered {
    course.is_at_a_turn(before) and last == path.length()
  } else {
    (every later in step..=last { path.is_vertical(later) == path.is_vertical(step) })
      and (last == path.length() or path.is_vertical(last + 1) != path.is_vertical(step))
  }

  claim course.has_made(progress), course.is_at_a_turn(progress)

  if not is_cornered and not path.is_vertical(step) { straight_stays_level(path, step, last) }
  prove every later in step..=last { course.is_blocked_again(progress, later) } by {
    never_turns_back(path, later - 1, path.length())
    never_turns_back(path, step - 1, path.length())
    never_turns_back(path, max(step - 2, 0), path.length())
    stays_near_its_line(path, path.length())
  }

  nothing_changes(course, progress, step, last)
}

proof fn free_start_stays_free(sprite: Placed, path: Path, obstacles: [Placed], climb: Climb) {
  spec course = Course { sprite, path, obstacles, climb }

  claim if course.is_free(0, 0) { stays_free(sprite, path, obstacles, climb) }
}

// Each lift leaves room for the remaining steps up, so none of them leaves the range.
proof fn keeps_room(sprite: Placed, path: Path, obstacles: [Placed], climb: Int, steps: Int) {
  require 0 <= steps <= path.length(), sprite.y + path.dy >= -(1 << 60)
  decreases steps
  claim room_in_range(sprite, path, steps, slid(sprite, path, obstacles, climb, steps).dy) >= 0

  if steps > 0 { keeps_room(sprite, path, obstacles, climb, steps - 1) }
}
