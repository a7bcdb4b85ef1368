// Finds which of many moving rectangles may meet, without trying every pair.
//
// The grid in pairs.stet would need the box around each whole move, and those of long moves all
// overlap. Here a rectangle is only ever where it is at each time. Those that stay near each other
// are put in groups, and groups of groups, each with a moving rectangle around it.

import sorted
import ./geometry { Rect }
import ./path { Move }

// A rectangle whose sides move evenly from `start` at time 0 to `end` at time 1.
pub data Trail { start: Rect, end: Rect }

pub inline fn Trail.new(start: Rect, move: Move) -> Trail {
  Trail { start, end: start.moved(move.dx, move.dy) }
}

inline fn around(a: Rect, b: Rect) -> Rect {
  Rect {
    left: min(a.left, b.left),
    top: min(a.top, b.top),
    right: max(a.right, b.right),
    bottom: max(a.bottom, b.bottom),
  }
}

fn trail_around(trails: [Trail]) -> Trail {
  var whole = trails[0]
  for trail in trails[1..] {
    whole = Trail { start: around(whole.start, trail.start), end: around(whole.end, trail.end) }
  }

  whole
}

// How far one rectangle's side reaches past the facing side of another, at times 0 and 1. They
// overlap while all four of these are positive.
data Depth { start: Int, end: Int }

inline fn Depth.is_ever_positive(self) -> Bool { max(@start, @end) > 0 }

// Whether it has fallen to 0 by the time that the other rises above 0.
inline fn Depth.ends_before(self, other: Depth) -> Bool {
  (@end <= 0)
    & (other.start <= 0)
    & (i128(@start) * i128(other.end) <= i128(@end) * i128(other.start))
}

inline fn Depth.misses(self, other: Depth) -> Bool { @ends_before(other) | other.ends_before(self) }

inline fn Trail.may_meet(self, other: Trail) -> Bool {
  left = Depth { start: other.start.right - @start.left, end: other.end.right - @end.left }
  right = Depth { start: @start.right - other.start.left, end: @end.right - other.end.left }
  top = Depth { start: other.start.bottom - @start.top, end: other.end.bottom - @end.top }
  bottom = Depth { start: @start.bottom - other.start.top, end: @end.bottom - other.end.top }
  (left.is_ever_positive()
      & right.is_ever_positive()
      & top.is_ever_positive()
      & bottom.is_ever_positive())
    and not (left.misses(top) | left.misses(bottom) | right.misses(top) | right.misses(bottom))
}

pub data Member { index: Size, trail: Trail }

const group_size = 8

// The lowest level has the members' trails. Each other has a trail around each group of the one
// below, and the highest is a single group.
pub type Tree { pub readonly members: List<Member>, levels: List<List<Trail>> }

pub fn Tree.new(take members: List<Member>) -> Tree {
  arrange(edit members, by_end: true)
  var levels = List<List<Trail>>(), level = members.map(member => member.trail)
  while level.size > group_size {
    above = List.filled_by(level.size.ceil_div(group_size), group => {
      trail_around(level[group * group_size..min((group + 1) * group_size, level.size)])
    })

    levels.push(replace(edit level, above))
  }

  levels.push(level)
  Tree { members, levels }
}

// Puts members that stay near each other side by side. Any order would give the same answers.
fn arrange(edit members: [Member], by_end: Bool) {
  claim terminates

  if members.size <= group_size { return }

  // Cutting at a power of two keeps each group on one side.
  middle = 1 << ((members.size - 1).bit_width() - 1)
  cut = best_cut(members, by_end)
  sorted.select_nth(edit members, middle, (a, b) => cut.key(a.trail) < cut.key(b.trail))

  // allow(deep-input): each side is at most the next lower power of two
  arrange(edit members[..middle], not by_end)
  arrange(edit members[middle..], not by_end)
}

// Members are parted by their x or their y, where they start or where they end.
data Cut { is_by_y: Bool, is_by_end: Bool }

inline fn Cut.key(self, trail: Trail) -> Int {
  rect = if @is_by_end { trail.end } else { trail.start }
  if @is_by_y { rect.top + rect.bottom } else { rect.left + rect.right }
}

// If their places along an axis differ more than their moves do, the two sides of a cut there stay
// apart. Otherwise no cut is sure to help, so starts and ends take turns.
fn best_cut(members: [Member], by_end: Bool) -> Cut {
  (x_start, x_end, x_move) = spreads(members, is_by_y: false)
  (y_start, y_end, y_move) = spreads(members, is_by_y: true)
  if x_start > x_move or y_start > y_move {
    Cut { is_by_y: y_start - y_move > x_start - x_move, is_by_end: false }
  } else {
    Cut { is_by_y: if by_end { y_end > x_end } else { y_start > x_start }, is_by_end: by_end }
  }
}

// Returns how much some members' starts, ends and moves differ along one axis.
inline fn spreads(members: [Member], is_by_y: Bool) -> (Int, Int, Int) {
  var least = [Int.max_value(); 3], most = [Int.min_value(); 3]
  for member in members {
    start = Cut { is_by_y, is_by_end: false }.key(member.trail)
    end = Cut { is_by_y, is_by_end: true }.key(member.trail)
    for i, value in [start, end, end - start] {
      (least[i], most[i]) = (min(least[i], value), max(most[i], value))
    }
  }

  (most[0] - least[0], most[1] - least[1], most[2] - least[2])
}

// Lists, in order, the places after `place` whose members may meet the one there.
pub fn Tree.later_places(self, place: Size) -> List<Size> {
  var found = List<Size>(), node = place
  for level in 0..@levels.size {
    group = node / group_size
    @search(level, node + 1, (group + 1) * group_size, @members[place].trail, edit found)
    node = group
  }

  found
}

// Adds the places under a level's nodes from..to whose members may meet `trail`.
fn Tree.search(self, level: Size, from: Size, to: Size, trail: Trail, edit found: List<Size>) {
  claim terminates

  nodes = @levels[level][..]
  for node in from..min(to, nodes.size) {
    if not trail.may_meet(nodes[node]) { continue }

    if level == 0 {
      found.push(node)
    } else {
      // allow(deep-input): each level is an eighth of the one below
      @search(level - 1, node * group_size, (node + 1) * group_size, trail, edit found)
    }
  }
}
