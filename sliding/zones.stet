// The zones that a slide goes through, and which obstacles each of them has.

part of sliding

// Some offsets, and in order, the indexes of the obstacles that the sprite could meet at them.
data Zone { offsets: Rect, obstacles: List<Size> }

fn Zone.size(self) -> Int {
  max(@offsets.right - @offsets.left, @offsets.bottom - @offsets.top)
}

// How far a sprite may go each way before it leaves a zone.
data Leeway { x: Int, y: Int }

// Returns a zone that it stays in until it tries to climb. If it has a climb, it also returns one
// that it never leaves. Finding both at once saves a short slide from going through the obstacles
// twice.
fn Course.outer_zones(self) -> (Zone, Zone) {
  claim @is_zone(result.0), result.0.offsets.has(0, 0), result.0.offsets.has(@path.dx, @path.dy)
  claim if @climb > 0 {
    @is_zone(result.1) and result.1.offsets == @whole_reach()
  } else {
    result.0.offsets == @whole_reach()
  }

  // Each sideways step may lift it, and before one does, it looks a pixel down.
  reach = @path.reach(0, @path.length())
  (top, bottom) = (reach.top - @climb * @path.dx.abs(), reach.bottom + Int(@climb > 0))
  whole_reach = Rect { ..reach, top, bottom }
  (area, whole_area) = (sweep.passed_area(@sprite, reach), sweep.passed_area(@sprite, whole_reach))
  var unlifted = List<Size>(), whole = List<Size>()
  for index in 0..@obstacles.size {
    invariant are_rising(unlifted), every earlier in unlifted { earlier < index }
    invariant are_rising(whole), every earlier in whole { earlier < index }
    invariant every i in 0..index {
      if @may_be_in(i, whole_area) {
        (@climb == 0 or whole.has(i)) and (not @may_be_in(i, area) or unlifted.has(i))
      }
    }

    if not @may_be_in(index, whole_area) { continue }

    if @climb > 0 { whole.push(index) }
    if @may_be_in(index, area) { unlifted.push(index) }
  }

  (Zone { offsets: reach, obstacles: unlifted }, Zone { offsets: whole_reach, obstacles: whole })
}

// Returns the part of a zone that lies ahead of it, within some leeway.
inline fn Course.narrow(self, zone: Zone, from: Progress, leeway: Leeway) -> Zone {
  proved require @is_zone(zone), @has_room(zone.offsets, from), leeway.x > 0, leeway.y > 0
  claim @is_zone(result), @has_room(result.offsets, from)

  (at, goes_left, goes_up) = (from.at, @path.dx < 0, @path.dy < 0)
  offsets = zone.offsets.intersection(Rect {
    left: at.x - if goes_left { leeway.x } else { 0 },
    top: at.y - from.headroom - if goes_up or from.headroom > 0 { leeway.y } else { 0 },
    right: at.x + 1 + if goes_left { 0 } else { leeway.x },
    bottom: at.y + 1 + if goes_up { 1 } else { leeway.y },
  })

  area = sweep.passed_area(@sprite, offsets)
  Zone { offsets, obstacles: zone.obstacles.filter(index => @may_be_in(index, area)) }
}

inline fn Course.may_be_in(self, index: Size, area: Rect) -> Bool {
  claim every x: Int, y: Int {
    if area.has(x, y) and @obstacles[index].is_solid(x, y) { result }
  }

  not @obstacles[index].figure().bounds().intersection(area).is_empty()
}

// Returns which way its next step goes, if there's one, and trying it needs only these offsets.
inline fn Course.next_in(self, offsets: Rect, from: Progress) -> Direction? {
  proved require 0 <= from.steps <= @path.length()
  claim (result is not none) == @has_room(offsets, from)
  claim if result is some(direction) { @path.goes(from.steps + 1, direction) }

  if from.steps == @path.length() { return none }

  direction = @path.direction(from.steps + 1)
  (at, step) = (from.at, direction.offset())
  if not offsets.has(at.x + step.x, at.y + step.y) { return none }
  if direction.is_vertical() or from.headroom == 0 { return direction }

  is_known = offsets.has(at.x, at.y + 1) and offsets.has(at.x + step.x, at.y - from.headroom)
  if is_known { direction } else { none }
}
