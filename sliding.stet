// Slides a sprite among obstacles. It flies over the steps that can't meet one, and creeps through
// the others one at a time. It does both within zones inside zones, each with its own list of
// obstacles, so the further away one is, the less often it's looked at.

part proofs/sliding

import ./geometry { Coordinate, Rect, farthest_position }
import ./path { Direction, Offset, Path, never_turns_back, stays_near_its_line }
import ./sprites { Placed }
import ./sweep { collide_at }

pub type Climb = Int where 0 <= it <= 64

pub data Slide {
  x: Coordinate,
  y: Coordinate,
  blocked_sideways_by: Size? = none,
  blocked_vertically_by: Size? = none,
  stuck_in: Size? = none,
}

// The lowest index of an obstacle that the sprite would collide with, if moved by (dx, dy).
pub spec fn first_obstacle(sprite: Placed, dx: Int, dy: Int, obstacles: [Placed]) -> Int? {
  opaque

  claim if result is some(index) {
    0 <= index < obstacles.size and collide_at(sprite, dx, dy, obstacles[index])
  }

  claim every i in 0..(result else obstacles.size) { not collide_at(sprite, dx, dy, obstacles[i]) }

  obstacles.find_where(obstacle => collide_at(sprite, dx, dy, obstacle))
}

pub spec fn is_free(sprite: Placed, dx: Int, dy: Int, obstacles: [Placed]) -> Bool {
  first_obstacle(sprite, dx, dy, obstacles) is none
}

// How far a sprite has gone, and what blocked the first dropped step of each kind.
pub spec data Slid { dx: Int, dy: Int, sideways: Int?, vertical: Int? }

// Whether a sprite at (dx, dy) is free at each pixel of a rise, and then in the column `beside`.
pub spec fn can_lift(
  sprite: Placed,
  dx: Int,
  dy: Int,
  beside: Int,
  lift: Int,
  obstacles: [Placed],
) -> Bool {
  is_free(sprite, beside, dy - lift, obstacles)
    and every y in dy - lift..dy { is_free(sprite, dx, y, obstacles) }
}

// The least such lift, from 1 up to `highest`.
pub spec fn fewest_lift(
  sprite: Placed,
  dx: Int,
  dy: Int,
  beside: Int,
  highest: Int,
  obstacles: [Placed],
) -> Int? {
  opaque

  claim if result is some(lift) {
    1 <= lift <= highest and can_lift(sprite, dx, dy, beside, lift, obstacles)
  }

  claim every less in 1..(result else (highest + 1)) {
    not can_lift(sprite, dx, dy, beside, less, obstacles)
  }

  if highest <= 0 { return none }
  if fewest_lift(sprite, dx, dy, beside, highest - 1, obstacles) is some(lift) { return lift }
  if can_lift(sprite, dx, dy, beside, highest, obstacles) { highest } else { none }
}

// How far it can be lifted from `dy` after so many steps, and still stay within the range of
// positions if it takes all the rest.
pub spec fn room_in_range(sprite: Placed, path: Path, steps: Int, dy: Int) -> Int {
  sprite.y + dy + min(path.dy - path.y(steps), 0) + (1 << 60)
}

// The rule itself: the path's first `steps` are tried in order. Each is taken if it's free, or if
// it's sideways, the sprite is standing, and a lift frees it.
pub spec fn slid(sprite: Placed, path: Path, obstacles: [Placed], climb: Int, steps: Int) -> Slid {
  opaque

  if steps <= 0 { return Slid { dx: 0, dy: 0, sideways: none, vertical: none } }

  before = slid(sprite, path, obstacles, climb, steps - 1)
  dx = before.dx + path.x(steps) - path.x(steps - 1)
  dy = before.dy + path.y(steps) - path.y(steps - 1)
  index = first_obstacle(sprite, dx, dy, obstacles) else return Slid { ..before, dx, dy }
  if path.is_vertical(steps) {
    return Slid { ..before, vertical: before.vertical else index }
  }

  is_standing = not is_free(sprite, before.dx, dy + 1, obstacles)
  highest = min(climb, room_in_range(sprite, path, steps - 1, dy))
  if is_standing and fewest_lift(sprite, before.dx, dy, dx, highest, obstacles) is some(lift) {
    Slid { ..before, dx, dy: dy - lift }
  } else {
    Slid { ..before, sideways: before.sideways else index }
  }
}

pub spec fn is_slide(
  slide: Slide,
  sprite: Placed,
  path: Path,
  obstacles: [Placed],
  climb: Int,
) -> Bool {
  stuck_in = first_obstacle(sprite, 0, 0, obstacles)
  end = slid(sprite, path, obstacles, climb, if stuck_in is none { path.length() } else { 0 })
  slide.stuck_in == stuck_in
    and slide.x == sprite.x + end.dx
    and slide.y == sprite.y + end.dy
    and slide.blocked_sideways_by == end.sideways
    and slide.blocked_vertically_by == end.vertical
}

// Whether it's in no obstacle after any step, and crosses none during one.
pub spec fn stays_free(sprite: Placed, path: Path, obstacles: [Placed], climb: Int) -> Bool {
  every step in 1..=path.length() { is_free_step(sprite, path, obstacles, climb, step) }
}

// Whether a step goes at most a pixel, after rising through free places by at most the climb.
pub spec fn is_free_step(
  sprite: Placed,
  path: Path,
  obstacles: [Placed],
  climb: Int,
  step: Int,
) -> Bool {
  before = slid(sprite, path, obstacles, climb, step - 1)
  after = slid(sprite, path, obstacles, climb, step)
  (across, down) = (after.dx - before.dx, after.dy - before.dy)
  rise = if across != 0 and down < 0 { -down } else { 0 }
  rise <= climb
    and max(across, -across) + max(down + rise, -down - rise) <= 1
    and every obstacle in obstacles {
      not collide_at(sprite, after.dx, after.dy, obstacle)
        and every y in before.dy - rise..before.dy {
          not collide_at(sprite, before.dx, y, obstacle)
        }
    }
}

// The rule only lifts a sprite when it has to, by no more than it needs, and never out of range.
pub proof fn lifts_fairly(sprite: Placed, path: Path, obstacles: [Placed], climb: Int, step: Int) {
  require 1 <= step <= path.length(), sprite.y + path.dy >= -(1 << 60)
  claim is_fair_step(sprite, path, obstacles, climb, step)

  keeps_room(sprite, path, obstacles, climb, step)
}

// A free step is just taken. Any other is dropped, unless it's a sideways one from standing that's
// lifted within the climb, and would collide with any smaller lift.
pub spec fn is_fair_step(
  sprite: Placed,
  path: Path,
  obstacles: [Placed],
  climb: Int,
  step: Int,
) -> Bool {
  before = slid(sprite, path, obstacles, climb, step - 1)
  after = slid(sprite, path, obstacles, climb, step)
  dx = before.dx + path.x(step) - path.x(step - 1)
  dy = before.dy + path.y(step) - path.y(step - 1)
  if sprite.y + after.dy < -(1 << 60) { return false }
  if is_free(sprite, dx, dy, obstacles) { return after.dx == dx and after.dy == dy }
  if after.dx == before.dx { return after.dy == before.dy }

  not path.is_vertical(step)
    and not is_free(sprite, before.dx, before.dy + 1, obstacles)
    and after.dx == dx
    and 1 <= dy - after.dy <= climb
    and every y in after.dy + 1..=dy { not is_free(sprite, dx, y, obstacles) }
}

// How far a sprite may go each way before it leaves a zone.
data Leeway { x: Int, y: Int }

// It creeps this far before it tries to fly again.
const creep_leeway = Leeway { x: 32, y: 32 }

// A zone is cut into smaller ones if it's larger than this, and has more than a few obstacles.
const least_leeway = 128
const few_obstacles = 8

// A zone is this many times as large as those inside it, or more.
const zone_ratio = 8

// Some offsets, and in order, the indexes of the obstacles that the sprite could meet at them.
data Zone { offsets: Rect, obstacles: List<Size> }

fn Zone.size(self) -> Int {
  max(@offsets.right - @offsets.left, @offsets.bottom - @offsets.top)
}

data Course { sprite: Placed, path: Path, obstacles: [Placed], climb: Climb }

// Where a sprite is once so many steps have been taken or dropped, and what first blocked it.
data Progress {
  steps: Int = 0,
  at: Offset = Offset { x: 0, y: 0 },
  sideways: Size? = none,
  vertical: Size? = none,
  // This is 0 until it first tries to climb, and then it's the climb. So until then, what's
  // overhead or underfoot is left out of its zones.
  headroom: Climb = 0,
}

pub fn slide(sprite: Placed, path: Path, obstacles: [Placed], climb: Climb) -> Slide {
  claim terminates
  claim is_slide(result, sprite, path, obstacles, climb)
  claim result.stuck_in is not none or stays_free(sprite, path, obstacles, climb) by {
    free_start_stays_free(sprite, path, obstacles, climb)
  }

  course = Course { sprite, path, obstacles, climb }
  (unlifted, whole) = course.outer_zones()

  // Most of a frame's slides have nothing near them.
  if unlifted.obstacles.is_empty() {
    proof empty_zone_is_crossed(course, unlifted)
    return Slide { x: sprite.x + path.dx, y: sprite.y + path.dy }
  }

  if course.blocker(unlifted.obstacles, Offset { x: 0, y: 0 }) is some(index) {
    return Slide { x: sprite.x, y: sprite.y, stuck_in: index }
  }

  // If a climb brings in only a few obstacles, leaving them out at first would cost more than it
  // saves.
  is_ready = climb > 0 and whole.obstacles.size <= min(3 * unlifted.obstacles.size, few_obstacles)
  var progress = if is_ready {
    Progress { headroom: climb }
  } else {
    course.cross(unlifted, unlifted.size(), Progress {})
  }

  if climb > 0 { progress = course.cross(whole, whole.size(), progress) }

  proof whole_reach_has_room(course, progress)
  Slide {
    x: sprite.x + progress.at.x,
    y: sprite.y + progress.at.y,
    blocked_sideways_by: progress.sideways,
    blocked_vertically_by: progress.vertical,
  }
}

// Returns a zone that it stays in until it tries to climb. If it has a climb, it also returns one
// that it never leaves. Finding both at once saves a short slide from going through the obstacles
// twice.
fn Course.outer_zones(self) -> (Zone, Zone) {
  claim @is_zone(result.0), result.0.offsets.has(0, 0), result.0.offsets.has(@path.dx, @path.dy)
  claim if @climb > 0 {
    @is_zone(result.1) and result.1.offsets == @whole_reach()
  } else {
    result.0.offsets == @whole_reach()
  }

  // Each sideways step may lift it, and before one does, it looks a pixel down.
  reach = @path.reach(0, @path.length())
  (top, bottom) = (reach.top - @climb * @path.dx.abs(), reach.bottom + Int(@climb > 0))
  whole_reach = Rect { ..reach, top, bottom }
  (area, whole_area) = (sweep.passed_area(@sprite, reach), sweep.passed_area(@sprite, whole_reach))
  var unlifted = List<Size>(), whole = List<Size>()
  for index in 0..@obstacles.size {
    invariant are_rising(unlifted), every earlier in unlifted { earlier < index }
    invariant are_rising(whole), every earlier in whole { earlier < index }
    invariant every i in 0..index {
      if @may_be_in(i, whole_area) {
        (@climb == 0 or whole.has(i)) and (not @may_be_in(i, area) or unlifted.has(i))
      }
    }

    if not @may_be_in(index, whole_area) { continue }

    if @climb > 0 { whole.push(index) }
    if @may_be_in(index, area) { unlifted.push(index) }
  }

  (Zone { offsets: reach, obstacles: unlifted }, Zone { offsets: whole_reach, obstacles: whole })
}

// Returns the part of a zone that lies ahead of it, within some leeway.
inline fn Course.narrow(self, zone: Zone, from: Progress, leeway: Leeway) -> Zone {
  proved require @is_zone(zone), @has_room(zone.offsets, from), leeway.x > 0, leeway.y > 0
  claim @is_zone(result), @has_room(result.offsets, from)

  (at, goes_left, goes_up) = (from.at, @path.dx < 0, @path.dy < 0)
  offsets = zone.offsets.intersection(Rect {
    left: at.x - if goes_left { leeway.x } else { 0 },
    top: at.y - from.headroom - if goes_up or from.headroom > 0 { leeway.y } else { 0 },
    right: at.x + 1 + if goes_left { 0 } else { leeway.x },
    bottom: at.y + 1 + if goes_up { 1 } else { leeway.y },
  })

  area = sweep.passed_area(@sprite, offsets)
  Zone { offsets, obstacles: zone.obstacles.filter(index => @may_be_in(index, area)) }
}

inline fn Course.may_be_in(self, index: Size, area: Rect) -> Bool {
  claim every x: Int, y: Int {
    if area.has(x, y) and @obstacles[index].is_solid(x, y) { result }
  }

  not @obstacles[index].figure().bounds().intersection(area).is_empty()
}

// Returns the first of some obstacles that it would collide with at an offset.
simd fn Course.blocker(self, among: [Size], at: Offset) -> Size? {
  proved require @are_all_at(among, at.x, at.y)
  claim result == first_obstacle(@sprite, at.x, at.y, @obstacles)

  for done, index in among {
    invariant every k in 0..done { not collide_at(@sprite, at.x, at.y, @obstacles[among[k]]) }

    if sweep.touches_at(@sprite, at, @obstacles[index]) { return index }
  }

  none
}

// Returns which way its next step goes, if there's one, and trying it needs only these offsets.
inline fn Course.next_in(self, offsets: Rect, from: Progress) -> Direction? {
  proved require 0 <= from.steps <= @path.length()
  claim (result is not none) == @has_room(offsets, from)
  claim if result is some(direction) { @path.goes(from.steps + 1, direction) }

  if from.steps == @path.length() { return none }

  direction = @path.direction(from.steps + 1)
  (at, step) = (from.at, direction.offset())
  if not offsets.has(at.x + step.x, at.y + step.y) { return none }
  if direction.is_vertical() or from.headroom == 0 { return direction }

  is_known = offsets.has(at.x, at.y + 1) and offsets.has(at.x + step.x, at.y - from.headroom)
  if is_known { direction } else { none }
}

// Goes on until the move ends, or its next step needs more than a zone. `size` is about how far the
// zone reaches.
fn Course.cross(self, zone: Zone, size: Int, from: Progress) -> Progress {
  proved require @is_zone(zone), @has_made(from)
  decreases size
  claim terminates
  claim @has_crossed(zone, from, result)

  if size <= least_leeway or zone.obstacles.size <= few_obstacles { return @walk(zone, from) }

  most = max(size / zone_ratio, least_leeway)
  var progress = from, leeway = Leeway { x: least_leeway, y: least_leeway }
  var may_fly = from.steps == 0
  while @next_in(zone.offsets, progress) is not none {
    decreases (@path.length() - progress.steps, @climb - progress.headroom, Int(may_fly))

    // Whichever zones it has been through, it's where the rule would have put it.
    invariant @has_made(progress), progress.follows(from)

    if may_fly {
      (progress, may_fly) = (@fly(zone, progress), false)
      continue
    }

    before = progress

    // allow(deep-input): each zone is an eighth of the size of the one around it
    progress = @cross(@narrow(zone, before, leeway), max(leeway.x, leeway.y), before)

    // A flight takes a long look at each obstacle, so it waits until nothing has been in the way.
    may_fly = @shift(progress) == @shift(before)

    // Zones only grow the way that it goes, so a floor's don't take in what's far above or below.
    leeway = Leeway {
      x: max(leeway.x, min(zone_ratio * (progress.at.x - before.at.x).abs(), most)),
      y: max(leeway.y, min(zone_ratio * (progress.at.y - before.at.y).abs(), most)),
    }
  }

  progress
}

// Does the same, in a zone whose obstacles can be looked at often.
fn Course.walk(self, zone: Zone, from: Progress) -> Progress {
  proved require @is_zone(zone), @has_made(from)
  claim terminates
  claim @has_crossed(zone, from, result)

  var progress = from
  while @next_in(zone.offsets, progress) is not none {
    decreases (@path.length() - progress.steps, @climb - progress.headroom)

    // It's where trying each of those steps in turn would have put it.
    invariant @has_made(progress), progress.follows(from)

    flown = @fly(zone, progress)
    progress = if flown.steps > progress.steps {
      flown
    } else {
      @creep(@narrow(zone, progress, creep_leeway), progress)
    }
  }

  progress
}

// How far its lifts and dropped steps have put it off its path.
inline fn Course.shift(self, progress: Progress) -> Offset {
  progress.at.minus(@path.offset(progress.steps))
}

// Takes as many steps within a zone as are surely free, which may be none.
inline fn Course.fly(self, zone: Zone, from: Progress) -> Progress {
  proved require @is_zone(zone), @has_made(from), @has_room(zone.offsets, from)
  claim @has_made(result), result.follows(from)

  shift = @shift(from)
  var steps = @path.length()
  for index in zone.obstacles {
    steps = min(steps, sweep.free_until(@sprite, shift, @path, from.steps, @obstacles[index]))
    if steps == from.steps { return from }
  }

  steps = min(steps, @path.window(zone.offsets.moved(-shift.x, -shift.y)).to - 1)
  proof free_steps_are_taken(self, zone, from, shift, steps)
  Progress { ..from, steps, at: shift.plus(@path.offset(steps)) }
}

// Crosses a zone by taking or dropping each step in turn.
fn Course.creep(self, zone: Zone, from: Progress) -> Progress {
  proved require @is_zone(zone), @has_made(from)
  claim @has_crossed(zone, from, result)

  near = zone.obstacles[..]
  var progress = from, was_blocked = false
  while @next_in(zone.offsets, progress) is some(direction) {
    decreases (@path.length() - progress.steps, @climb - progress.headroom)

    // After a dropped step, the next is along the other axis.
    invariant not was_blocked or @is_at_a_turn(progress)

    spec before = progress
    step = progress.steps + 1
    next = progress.at.plus(direction.offset())
    proof one_more_is_tried(self, progress, direction)
    index = @blocker(near, next) else {
      (progress, was_blocked) = (Progress { ..progress, steps: step, at: next }, false)
      continue
    }

    if direction.is_vertical() {
      progress.vertical = progress.vertical else index
    } else if progress.headroom < @climb {
      // The step is tried again, in a zone that has room to climb.
      progress.headroom = @climb
      continue
    } else if @climb > 0 and @lift(near, progress, next.x) is some(lift) {
      proof one_more_climbs(self, progress, direction, lift)
      lifted = Offset { ..next, y: next.y - lift }
      (progress, was_blocked) = (Progress { ..progress, steps: step, at: lifted }, false)
      continue
    } else {
      progress.sideways = progress.sideways else index
    }

    // Every step is dropped until the path turns. If the one after the turn is too, it's cornered.
    progress.steps = if was_blocked { @path.length() } else { @path.end_of_straight(step) }
    proof blocked_steps_are_dropped(self, before, direction, progress, was_blocked)
    was_blocked = true
  }

  progress
}

// Returns how far it's lifted to step into the blocked column `beside`, if it can climb there.
fn Course.lift(self, near: [Size], from: Progress, beside: Int) -> Int? {
  proved require 0 <= from.steps <= @path.length()
  proved require @are_all_at(near, from.at.x, from.at.y + 1)
  proved require every y in from.at.y - @climb..from.at.y {
    @are_all_at(near, from.at.x, y) and @are_all_at(near, beside, y)
  }

  claim result == @lift_after(from.steps, from.at, beside)

  at = from.at
  if @blocker(near, Offset { ..at, y: at.y + 1 }) is none { return none }

  // A lift has to leave room for the move's remaining steps up, or they could end out of range.
  still_up = max(@path.offset(from.steps).y - @path.dy, 0)
  room = @sprite.y + at.y - still_up + farthest_position
  for lift in 1..=min(@climb, room) {
    invariant every y in at.y - lift + 1..at.y { @is_free(at.x, y) and not @is_free(beside, y) }

    // It rises before it steps across, or it could pass through a thin ceiling.
    if @blocker(near, Offset { ..at, y: at.y - lift }) is not none { return none }
    if @blocker(near, Offset { x: beside, y: at.y - lift }) is none { return lift }
  }

  none
}
