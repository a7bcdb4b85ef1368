// The zones that a slide goes through, and which obstacles each of them has.

part of sliding

// Some offsets, and in order, the indexes of the obstacles that the sprite could meet at them.
data Zone { offsets: Rect, obstacles: List<Size> }

fn Zone.size(self) -> Int {
  max(@offsets.right - @offsets.left, @offsets.bottom - @offsets.top)
}

// How far a sprite may go each way before it leaves a zone.
data Leeway { x: Int, y: Int }

// A sprite stays in `unlifted` until it first tries to climb. If it has a climb, it then goes on in
// `lifted`, which it never leaves.
data OuterZones { unlifted: Zone, lifted: Zone? }

// The rules let a climb that's never used make a slide three times as slow, so alike zones differ
// by no more than that in their numbers of obstacles.
const alike_ratio = 3

// Whether a climb brings in so few obstacles that leaving them out at first would cost more than it
// saves.
inline fn OuterZones.are_alike(self) -> Bool {
  @lifted is some(zone)
    and zone.obstacles.size <= min(alike_ratio * @unlifted.obstacles.size, few_obstacles)
}

// Finding both at once saves a short slide from going through the obstacles twice.
fn Course.outer_zones(self) -> OuterZones {
  claim @is_zone(result.unlifted)
  claim result.unlifted.offsets.has(0, 0), result.unlifted.offsets.has(@path.dx, @path.dy)
  claim if result.lifted is some(zone) {
    @climb > 0 and @is_zone(zone) and zone.offsets == @whole_reach()
  } else {
    @climb == 0 and result.unlifted.offsets == @whole_reach()
  }

  // Each sideways step may lift it, and before one does, it looks a pixel down.
  reach = @path.reach(0, @path.length())
  (top, bottom) = (reach.top - @climb * @path.dx.abs(), reach.bottom + Int(@climb > 0))
  whole_reach = Rect { ..reach, top, bottom }
  (area, whole_area) = (sweep.passed_area(@sprite, reach), sweep.passed_area(@sprite, whole_reach))
  var zones = OuterZones { unlifted: Zone { offsets: reach, obstacles: [] }, lifted: none }
  if @climb > 0 { zones.lifted = Zone { offsets: whole_reach, obstacles: [] } }
  for index in 0..@obstacles.size {
    invariant zones.unlifted.offsets == reach, @has_listed(zones.unlifted.obstacles, area, index)
    invariant if zones.lifted is some(zone) {
      @climb > 0 and zone.offsets == whole_reach and @has_listed(zone.obstacles, whole_area, index)
    } else {
      @climb == 0
    }

    if not @may_be_in(index, whole_area) { continue }

    if edit zones.lifted is some(zone) { zone.obstacles.push(index) }
    if @may_be_in(index, area) { zones.unlifted.obstacles.push(index) }
  }

  zones
}

// Returns the part of a zone that lies ahead of it, within some leeway.
inline fn Course.narrow(self, zone: Zone, from: Progress, leeway: Leeway) -> Zone {
  proved require @is_zone(zone), @has_room(zone.offsets, from), leeway.x > 0, leeway.y > 0
  claim @is_zone(result), @has_room(result.offsets, from)

  (at, goes_left, goes_up) = (from.at, @path.dx < 0, @path.dy < 0)
  headroom = if from.needs_headroom { Int(@climb) } else { 0 }
  offsets = zone.offsets.intersection(Rect {
    left: at.x - if goes_left { leeway.x } else { 0 },
    top: at.y - headroom - if goes_up or from.needs_headroom { leeway.y } else { 0 },
    right: at.x + 1 + if goes_left { 0 } else { leeway.x },
    bottom: at.y + 1 + if goes_up { 1 } else { leeway.y },
  })

  area = sweep.passed_area(@sprite, offsets)
  Zone { offsets, obstacles: zone.obstacles.filter(index => @may_be_in(index, area)) }
}

inline fn Course.may_be_in(self, index: Size, area: Rect) -> Bool {
  claim every x: Int, y: Int {
    if area.has(x, y) and @obstacles[index].is_solid(x, y) { result }
  }

  not @obstacles[index].figure().bounds().intersection(area).is_empty()
}

// Returns which way its next step goes, if there's one, and trying it needs only these offsets.
inline fn Course.next_in(self, offsets: Rect, from: Progress) -> Direction? {
  proved require 0 <= from.steps <= @path.length()
  claim (result is not none) == @has_room(offsets, from)
  claim if result is some(direction) { @path.goes(from.steps + 1, direction) }

  if from.steps == @path.length() { return none }

  direction = @path.direction(from.steps + 1)
  (at, step) = (from.at, direction.offset())
  if not offsets.has(at.x + step.x, at.y + step.y) { return none }
  if direction.is_vertical() or not from.needs_headroom { return direction }

  is_known = offsets.has(at.x, at.y + 1) and offsets.has(at.x + step.x, at.y - @climb)
  if is_known { direction } else { none }
}
