// Slides a sprite among obstacles. It flies over the steps that can't meet one, and creeps through
// the others one at a time. It does both within zones inside zones, each with its own list of
// obstacles, so the further away one is, the less often it's looked at.

part sliding/rule, sliding/zones, proofs/sliding

import ./geometry { Coordinate, Rect, farthest_position }
import ./path { Direction, Offset, Path, never_turns_back, stays_near_its_line }
import ./sprites { Placed }
import ./sweep { collide_at }

pub type Climb = Int where 0 <= it <= 64

pub data Slide {
  x: Coordinate,
  y: Coordinate,
  blocked_sideways_by: Size? = none,
  blocked_vertically_by: Size? = none,
  stuck_in: Size? = none,
}

// It creeps this far before it tries to fly again.
const creep_leeway = Leeway { x: 32, y: 32 }

// A zone is cut into smaller ones if it's larger than this, and has more than a few obstacles.
const least_leeway = 128
const few_obstacles = 8

// A zone is this many times as large as those inside it, or more.
const zone_ratio = 8

data Course { sprite: Placed, path: Path, obstacles: [Placed], climb: Climb }

// Where a sprite is once so many steps have been taken or dropped, and what first blocked it.
data Progress {
  steps: Int = 0,
  at: Offset = Offset { x: 0, y: 0 },
  sideways: Size? = none,
  vertical: Size? = none,
  // This is 0 until it first tries to climb, and then it's the climb. So until then, what's
  // overhead or underfoot is left out of its zones.
  headroom: Climb = 0,
}

pub fn slide(sprite: Placed, path: Path, obstacles: [Placed], climb: Climb) -> Slide {
  claim terminates
  claim is_slide(result, sprite, path, obstacles, climb)
  claim result.stuck_in is not none or stays_free(sprite, path, obstacles, climb) by {
    free_start_stays_free(sprite, path, obstacles, climb)
  }

  course = Course { sprite, path, obstacles, climb }
  (unlifted, whole) = course.outer_zones()

  // Most of a frame's slides have nothing near them.
  if unlifted.obstacles.is_empty() {
    proof empty_zone_is_crossed(course, unlifted)
    return Slide { x: sprite.x + path.dx, y: sprite.y + path.dy }
  }

  if course.blocker(unlifted.obstacles, Offset { x: 0, y: 0 }) is some(index) {
    return Slide { x: sprite.x, y: sprite.y, stuck_in: index }
  }

  // If a climb brings in only a few obstacles, leaving them out at first would cost more than it
  // saves.
  is_ready = climb > 0 and whole.obstacles.size <= min(3 * unlifted.obstacles.size, few_obstacles)
  var progress = if is_ready {
    Progress { headroom: climb }
  } else {
    course.cross(unlifted, unlifted.size(), Progress {})
  }

  if climb > 0 { progress = course.cross(whole, whole.size(), progress) }

  proof whole_reach_has_room(course, progress)
  Slide {
    x: sprite.x + progress.at.x,
    y: sprite.y + progress.at.y,
    blocked_sideways_by: progress.sideways,
    blocked_vertically_by: progress.vertical,
  }
}

// Returns the first of some obstacles that it would collide with at an offset.
simd fn Course.blocker(self, among: [Size], at: Offset) -> Size? {
  proved require @are_all_at(among, at.x, at.y)
  claim result == first_obstacle(@sprite, at.x, at.y, @obstacles)

  for done, index in among {
    invariant every k in 0..done { not collide_at(@sprite, at.x, at.y, @obstacles[among[k]]) }

    if sweep.touches_at(@sprite, at, @obstacles[index]) { return index }
  }

  none
}

// Goes on until the move ends, or its next step needs more than a zone. `size` is about how far the
// zone reaches.
fn Course.cross(self, zone: Zone, size: Int, from: Progress) -> Progress {
  proved require @is_zone(zone), @has_made(from)
  decreases size
  claim terminates
  claim @has_crossed(zone, from, result)

  if size <= least_leeway or zone.obstacles.size <= few_obstacles { return @walk(zone, from) }

  most = max(size / zone_ratio, least_leeway)
  var progress = from, leeway = Leeway { x: least_leeway, y: least_leeway }
  var may_fly = from.steps == 0
  while @next_in(zone.offsets, progress) is not none {
    decreases (@path.length() - progress.steps, @climb - progress.headroom, Int(may_fly))

    // Whichever zones it has been through, it's where the rule would have put it.
    invariant @has_made(progress), progress.follows(from)

    if may_fly {
      (progress, may_fly) = (@fly(zone, progress), false)
      continue
    }

    before = progress

    // allow(deep-input): each zone is an eighth of the size of the one around it
    progress = @cross(@narrow(zone, before, leeway), max(leeway.x, leeway.y), before)

    // A flight takes a long look at each obstacle, so it waits until nothing has been in the way.
    may_fly = @shift(progress) == @shift(before)

    // Zones only grow the way that it goes, so a floor's don't take in what's far above or below.
    leeway = Leeway {
      x: max(leeway.x, min(zone_ratio * (progress.at.x - before.at.x).abs(), most)),
      y: max(leeway.y, min(zone_ratio * (progress.at.y - before.at.y).abs(), most)),
    }
  }

  progress
}

// Does the same, in a zone whose obstacles can be looked at often.
fn Course.walk(self, zone: Zone, from: Progress) -> Progress {
  proved require @is_zone(zone), @has_made(from)
  claim terminates
  claim @has_crossed(zone, from, result)

  var progress = from
  while @next_in(zone.offsets, progress) is not none {
    decreases (@path.length() - progress.steps, @climb - progress.headroom)

    // It's where trying each of those steps in turn would have put it.
    invariant @has_made(progress), progress.follows(from)

    flown = @fly(zone, progress)
    progress = if flown.steps > progress.steps {
      flown
    } else {
      @creep(@narrow(zone, progress, creep_leeway), progress)
    }
  }

  progress
}

// How far its lifts and dropped steps have put it off its path.
inline fn Course.shift(self, progress: Progress) -> Offset {
  progress.at.minus(@path.offset(progress.steps))
}

// Takes as many steps within a zone as are surely free, which may be none.
inline fn Course.fly(self, zone: Zone, from: Progress) -> Progress {
  proved require @is_zone(zone), @has_made(from), @has_room(zone.offsets, from)
  claim @has_made(result), result.follows(from)

  shift = @shift(from)
  var steps = @path.length()
  for index in zone.obstacles {
    steps = min(steps, sweep.free_until(@sprite, shift, @path, from.steps, @obstacles[index]))
    if steps == from.steps { return from }
  }

  steps = min(steps, @path.window(zone.offsets.moved(-shift.x, -shift.y)).to - 1)
  proof free_steps_are_taken(self, zone, from, shift, steps)
  Progress { ..from, steps, at: shift.plus(@path.offset(steps)) }
}

// Crosses a zone by taking or dropping each step in turn.
fn Course.creep(self, zone: Zone, from: Progress) -> Progress {
  proved require @is_zone(zone), @has_made(from)
  claim @has_crossed(zone, from, result)

  near = zone.obstacles[..]
  var progress = from, was_blocked = false
  while @next_in(zone.offsets, progress) is some(direction) {
    decreases (@path.length() - progress.steps, @climb - progress.headroom)

    // After a dropped step, the next is along the other axis.
    invariant not was_blocked or @is_at_a_turn(progress)

    spec before = progress
    step = progress.steps + 1
    next = progress.at.plus(direction.offset())
    proof one_more_is_tried(self, progress, direction)
    index = @blocker(near, next) else {
      (progress, was_blocked) = (Progress { ..progress, steps: step, at: next }, false)
      continue
    }

    if direction.is_vertical() {
      progress.vertical = progress.vertical else index
    } else if progress.headroom < @climb {
      // The step is tried again, in a zone that has room to climb.
      progress.headroom = @climb
      continue
    } else if @climb > 0 and @lift(near, progress, next.x) is some(lift) {
      proof one_more_climbs(self, progress, direction, lift)
      lifted = Offset { ..next, y: next.y - lift }
      (progress, was_blocked) = (Progress { ..progress, steps: step, at: lifted }, false)
      continue
    } else {
      progress.sideways = progress.sideways else index
    }

    // Every step is dropped until the path turns. If the one after the turn is too, it's cornered.
    progress.steps = if was_blocked { @path.length() } else { @path.end_of_straight(step) }
    proof blocked_steps_are_dropped(self, before, direction, progress, was_blocked)
    was_blocked = true
  }

  progress
}

// Returns how far it's lifted to step into the blocked column `beside`, if it can climb there.
fn Course.lift(self, near: [Size], from: Progress, beside: Int) -> Int? {
  proved require 0 <= from.steps <= @path.length()
  proved require @are_all_at(near, from.at.x, from.at.y + 1)
  proved require every y in from.at.y - @climb..from.at.y {
    @are_all_at(near, from.at.x, y) and @are_all_at(near, beside, y)
  }

  claim result == @lift_after(from.steps, from.at, beside)

  at = from.at
  if @blocker(near, Offset { ..at, y: at.y + 1 }) is none { return none }

  // A lift has to leave room for the move's remaining steps up, or they could end out of range.
  still_up = max(@path.offset(from.steps).y - @path.dy, 0)
  room = @sprite.y + at.y - still_up + farthest_position
  for lift in 1..=min(@climb, room) {
    invariant every y in at.y - lift + 1..at.y { @is_free(at.x, y) and not @is_free(beside, y) }

    // It rises before it steps across, or it could pass through a thin ceiling.
    if @blocker(near, Offset { ..at, y: at.y - lift }) is not none { return none }
    if @blocker(near, Offset { x: beside, y: at.y - lift }) is none { return lift }
  }

  none
}
