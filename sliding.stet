// Slides a sprite among obstacles, to where the rule in sliding/rule.stet would put it.
//
// It goes through zones inside zones, each with its own list of obstacles, so the further away one
// is, the less often it's looked at. `cross_zone` cuts a large zone into smaller ones, down to
// those that `cross_small_zone` takes. Both use `skip_free_steps` where nothing can be in the way,
// and the steps that are left go to `try_each_step`.

part sliding/rule, sliding/zones, proofs/sliding

import ./geometry { Coordinate, Rect, farthest_position }
import ./path { Climb, Direction, Offset, Path, never_turns_back, stays_near_its_line }
import ./sprites { Placed }
import ./sweep { collide_at }

pub data Slide {
  x: Coordinate,
  y: Coordinate,
  blocked_sideways_by: Size? = none,
  blocked_vertically_by: Size? = none,
  stuck_in: Size? = none,
}

// It tries each step for this far, before it looks for more to skip.
const stepping_leeway = Leeway { x: 32, y: 32 }

// A zone is cut into smaller ones if it's larger than this, and has more than a few obstacles.
const least_leeway = 128
const few_obstacles = 8

// A zone is this many times as large as those inside it, or more.
const zone_ratio = 8

data Course { sprite: Placed, path: Path, obstacles: [Placed], climb: Climb }

// Where a sprite is once so many steps have been taken or dropped, and what first blocked it.
data Progress {
  steps: Int = 0,
  at: Offset = Offset { x: 0, y: 0 },
  sideways: Size? = none,
  vertical: Size? = none,
  // Whether its zones need room for a climb. That's left until it first tries one, so that what's
  // overhead or underfoot costs nothing before then.
  needs_headroom: Bool = false,
}

pub fn slide(sprite: Placed, path: Path, obstacles: [Placed], climb: Climb) -> Slide {
  claim terminates
  claim is_slide(result, sprite, path, obstacles, climb)
  claim result.stuck_in is not none or stays_free(sprite, path, obstacles, climb) by {
    free_start_stays_free(sprite, path, obstacles, climb)
  }

  course = Course { sprite, path, obstacles, climb }
  zones = course.outer_zones()

  // Most of a frame's slides have nothing near them.
  if zones.unlifted.obstacles.is_empty() {
    proof empty_zone_is_crossed(course, zones.unlifted)
    return Slide { x: sprite.x + path.dx, y: sprite.y + path.dy }
  }

  if course.blocker(zones.unlifted.obstacles, Offset { x: 0, y: 0 }) is some(index) {
    return Slide { x: sprite.x, y: sprite.y, stuck_in: index }
  }

  var progress = if zones.are_alike() {
    Progress { needs_headroom: true }
  } else {
    course.cross_zone(zones.unlifted, zones.unlifted.size(), Progress {})
  }

  if zones.lifted is some(zone) { progress = course.cross_zone(zone, zone.size(), progress) }

  proof whole_reach_has_room(course, progress)
  Slide {
    x: sprite.x + progress.at.x,
    y: sprite.y + progress.at.y,
    blocked_sideways_by: progress.sideways,
    blocked_vertically_by: progress.vertical,
  }
}

// Returns the first of some obstacles that it would collide with at an offset.
simd fn Course.blocker(self, among: [Size], at: Offset) -> Size? {
  proved require @are_all_at(among, at.x, at.y)
  claim result == first_obstacle(@sprite, at.x, at.y, @obstacles)

  for done, index in among {
    invariant every k in 0..done { not collide_at(@sprite, at.x, at.y, @obstacles[among[k]]) }

    if sweep.touches_at(@sprite, at, @obstacles[index]) { return index }
  }

  none
}

// Goes on until the move ends, or its next step needs more than a zone. `size` is about how far the
// zone reaches.
fn Course.cross_zone(self, zone: Zone, size: Int, from: Progress) -> Progress {
  proved require @is_zone(zone), @has_made(from)
  decreases size
  claim terminates
  claim @has_crossed(zone, from, result)

  if size <= least_leeway or zone.obstacles.size <= few_obstacles {
    return @cross_small_zone(zone, from)
  }

  most = max(size / zone_ratio, least_leeway)
  var progress = from, leeway = Leeway { x: least_leeway, y: least_leeway }
  var may_skip = from.steps == 0
  while @next_in(zone.offsets, progress) is not none {
    decreases (@path.length() - progress.steps, Int(not progress.needs_headroom), Int(may_skip))

    // Whichever zones it has been through, it's where the rule would have put it.
    invariant @has_made(progress), progress.follows(from)

    if may_skip {
      (progress, may_skip) = (@skip_free_steps(zone, progress), false)
      continue
    }

    before = progress

    // allow(deep-input): each zone is an eighth of the size of the one around it
    progress = @cross_zone(@narrow(zone, before, leeway), max(leeway.x, leeway.y), before)

    // Skipping takes a long look at each obstacle, so it waits until nothing has been in the way.
    may_skip = @shift(progress) == @shift(before)

    // Zones only grow the way that it goes, so a floor's don't take in what's far above or below.
    leeway = Leeway {
      x: max(leeway.x, min(zone_ratio * (progress.at.x - before.at.x).abs(), most)),
      y: max(leeway.y, min(zone_ratio * (progress.at.y - before.at.y).abs(), most)),
    }
  }

  progress
}

// Crosses a zone whose obstacles can be looked at often, since it's small or they're few.
fn Course.cross_small_zone(self, zone: Zone, from: Progress) -> Progress {
  proved require @is_zone(zone), @has_made(from)
  claim terminates
  claim @has_crossed(zone, from, result)

  var progress = from
  while @next_in(zone.offsets, progress) is not none {
    decreases (@path.length() - progress.steps, Int(not progress.needs_headroom))

    // It's where trying each of those steps in turn would have put it.
    invariant @has_made(progress), progress.follows(from)

    skipped = @skip_free_steps(zone, progress)
    progress = if skipped.steps > progress.steps {
      skipped
    } else {
      @try_each_step(@narrow(zone, progress, stepping_leeway), progress)
    }
  }

  progress
}

// How far its lifts and dropped steps have put it off its path.
inline fn Course.shift(self, progress: Progress) -> Offset {
  progress.at.minus(@path.offset(progress.steps))
}

// Takes as many steps within a zone as are surely free, which may be none.
inline fn Course.skip_free_steps(self, zone: Zone, from: Progress) -> Progress {
  proved require @is_zone(zone), @has_made(from), @has_room(zone.offsets, from)
  claim @has_made(result), result.follows(from)

  shift = @shift(from)
  var steps = @path.length()
  for index in zone.obstacles {
    steps = min(steps, sweep.free_until(@sprite, shift, @path, from.steps, @obstacles[index]))
    if steps == from.steps { return from }
  }

  steps = min(steps, @path.window(zone.offsets.moved(-shift.x, -shift.y)).to - 1)
  proof free_steps_are_taken(self, zone, from, shift, steps)
  Progress { ..from, steps, at: shift.plus(@path.offset(steps)) }
}

// Crosses a zone by taking or dropping each step in turn.
fn Course.try_each_step(self, zone: Zone, from: Progress) -> Progress {
  proved require @is_zone(zone), @has_made(from)
  claim @has_crossed(zone, from, result)

  near = zone.obstacles[..]
  var progress = from, was_blocked = false
  while @next_in(zone.offsets, progress) is some(direction) {
    decreases (@path.length() - progress.steps, Int(not progress.needs_headroom))

    // After a dropped step, the next is along the other axis.
    invariant not was_blocked or @is_at_a_turn(progress)

    spec before = progress
    step = progress.steps + 1
    next = progress.at.plus(direction.offset())
    proof one_more_is_tried(self, progress, direction)
    index = @blocker(near, next) else {
      (progress, was_blocked) = (Progress { ..progress, steps: step, at: next }, false)
      continue
    }

    if direction.is_vertical() {
      progress.vertical = progress.vertical else index
    } else if @climb > 0 and not progress.needs_headroom {
      // The step is tried again, in a zone that has room to climb.
      progress.needs_headroom = true
      continue
    } else if @climb > 0 and @lift(near, progress, next.x) is some(lift) {
      proof one_more_climbs(self, progress, direction, lift)
      lifted = Offset { ..next, y: next.y - lift }
      (progress, was_blocked) = (Progress { ..progress, steps: step, at: lifted }, false)
      continue
    } else {
      progress.sideways = progress.sideways else index
    }

    // Every step is dropped until the path turns. If the one after the turn is too, it's cornered.
    progress.steps = if was_blocked { @path.length() } else { @path.end_of_straight(step) }
    proof blocked_steps_are_dropped(self, before, direction, progress, was_blocked)
    was_blocked = true
  }

  progress
}

// Returns how far it's lifted to step into the blocked column `beside`, if it can climb there.
fn Course.lift(self, near: [Size], from: Progress, beside: Int) -> Int? {
  proved require 0 <= from.steps <= @path.length()
  proved require @are_all_at(near, from.at.x, from.at.y + 1)
  proved require every y in from.at.y - @climb..from.at.y {
    @are_all_at(near, from.at.x, y) and @are_all_at(near, beside, y)
  }

  claim result == @lift_after(from.steps, from.at, beside)

  at = from.at
  if @blocker(near, Offset { ..at, y: at.y + 1 }) is none { return none }

  // A lift has to leave room for the move's remaining steps up, or they could end out of range.
  still_up = max(@path.offset(from.steps).y - @path.dy, 0)
  room = @sprite.y + at.y - still_up + farthest_position
  for lift in 1..=min(@climb, room) {
    invariant every y in at.y - lift + 1..at.y { @is_free(at.x, y) and not @is_free(beside, y) }

    // It rises before it steps across, or it could pass through a thin ceiling.
    if @blocker(near, Offset { ..at, y: at.y - lift }) is not none { return none }
    if @blocker(near, Offset { x: beside, y: at.y - lift }) is none { return lift }
  }

  none
}
