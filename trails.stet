// Finds which of many moving rectangles may meet, without trying every pair.
//
// The grid in pairs.stet would need the box around each whole move, and those of long moves all
// overlap. Here a rectangle is only ever where it is at each time. Those that stay near each other
// are put in groups, and groups of groups, each with a moving rectangle around it.

part proofs/trails

import ./geometry { Rect }
import ./path { Move }

// A rectangle whose sides move evenly from `start` at time 0 to `end` at time 1.
pub data Trail { start: Rect, end: Rect }

// What `may_meet` works out, in exact arithmetic.
pub spec fn Trail.meets(self, other: Trail) -> Bool {
  opaque

  Reaches { left, right, top, bottom } = @reaches(other)
  left.agrees_with(top)
    and left.agrees_with(bottom)
    and right.agrees_with(top)
    and right.agrees_with(bottom)
}

pub inline fn Trail.new(start: Rect, move: Move) -> Trail {
  Trail { start, end: start.moved(move.dx, move.dy) }
}

inline fn around(a: Rect, b: Rect) -> Rect {
  Rect {
    left: min(a.left, b.left),
    top: min(a.top, b.top),
    right: max(a.right, b.right),
    bottom: max(a.bottom, b.bottom),
  }
}

fn trail_around(trails: [Trail]) -> Trail {
  claim every trail in trails { result.holds(trail) }

  var whole = trails[0]
  for trail in trails {
    whole = Trail { start: around(whole.start, trail.start), end: around(whole.end, trail.end) }
  }

  whole
}

// How far one rectangle's side reaches past the facing side of another, at times 0 and 1. They
// overlap while all four of these are positive.
data Depth { start: Int, end: Int }

inline fn Depth.is_ever_positive(self) -> Bool { max(@start, @end) > 0 }

// Whether it has fallen to 0 by the time that the other rises above 0.
inline fn Depth.ends_before(self, other: Depth) -> Bool {
  (@end <= 0)
    & (other.start <= 0)
    & (i128(@start) * i128(other.end) <= i128(@end) * i128(other.start))
}

inline fn Depth.misses(self, other: Depth) -> Bool {
  claim @reach().agrees_with(other.reach())
    == (@is_ever_positive() and other.is_ever_positive() and not result)

  @ends_before(other) | other.ends_before(self)
}

inline fn Trail.may_meet(self, other: Trail) -> Bool {
  claim result == @meets(other)

  left = Depth { start: other.start.right - @start.left, end: other.end.right - @end.left }
  right = Depth { start: @start.right - other.start.left, end: @end.right - other.end.left }
  top = Depth { start: other.start.bottom - @start.top, end: other.end.bottom - @end.top }
  bottom = Depth { start: @start.bottom - other.start.top, end: @end.bottom - other.end.top }
  (left.is_ever_positive()
      & right.is_ever_positive()
      & top.is_ever_positive()
      & bottom.is_ever_positive())
    and not (left.misses(top) | left.misses(bottom) | right.misses(top) | right.misses(bottom))
}

pub data Member { index: Size, trail: Trail }

// Whether the list has, in order, just the places from..to whose members meet `trail`.
pub spec fn are_found(found: [Size], members: [Member], trail: Trail, from: Int, to: Int) -> Bool {
  (every j in 0..found.size {
    every i in 0..j { found[i] < found[j] }
  })
    and (every place in found { from <= place < min(to, members.size) })
    and every place in max(from, 0)..min(to, members.size) {
      found.has(place) == trail.meets(members[place].trail)
    }
}

const group_size = 8
const most_pivots = 64

// The lowest level has the members' trails. Each other has a trail around each group of the one
// below, and the highest is a single group.
pub type Tree { pub readonly members: List<Member>, levels: List<List<Trail>> }
  claim are_levels(@levels, @members), @levels[@levels.size - 1].size <= group_size

pub fn Tree.new(take members: List<Member>) -> Tree {
  claim is_permutation(result.members, old members)

  arrange(edit members, by_end: true)
  var levels = List<List<Trail>>(), level = members.map(member => member.trail)
  while level.size > group_size {
    decreases level.size
    invariant are_levels(levels + [level], members)

    above = List.filled_by(level.size.ceil_div(group_size), group => {
      trail_around(level[group * group_size..min((group + 1) * group_size, level.size)])
    })

    levels.push(replace(edit level, above))
  }

  levels.push(level)
  Tree { members, levels }
}

// Puts members that stay near each other side by side. Any order would give the same answers.
fn arrange(edit members: [Member], by_end: Bool) {
  claim terminates
  claim is_permutation(members, old members)

  if members.size <= group_size { return }

  // Splitting at a power of two keeps each group on one side.
  middle = 1 << ((members.size - 1).bit_width() - 1)
  best_split(members, by_end).part(edit members, middle)

  // allow(deep-input): each side is at most the next lower power of two
  arrange(edit members[..middle], not by_end)
  arrange(edit members[middle..], not by_end)
}

// Members are parted by their x or their y, where they start or where they end.
data Split { is_by_y: Bool, is_by_end: Bool }

inline fn Split.key(self, trail: Trail) -> Int {
  rect = if @is_by_end { trail.end } else { trail.start }
  if @is_by_y { rect.top + rect.bottom } else { rect.left + rect.right }
}

// Moves the members with the lowest keys to before `middle`. This is a quickselect, written out
// since the prover can't tell that `sorted.select_nth` keeps every item. It gives up on a run of
// bad pivots, which only leaves the groups looser.
fn Split.part(self, edit members: [Member], middle: Int) {
  claim is_permutation(members, old members)

  var low = 0, high = members.size
  for _ in 0..most_pivots {
    if not low < middle < high { return }

    pivot = @key(members[(low + high) / 2].trail)
    below = @gather_below(pivot, edit members, low, high)
    if middle <= below {
      high = below
    } else {
      low = @gather_below(pivot + 1, edit members, below, high)
    }
  }
}

// Moves those of from..to whose keys are below `limit` to the front, and returns where they end.
inline fn Split.gather_below(self, limit: Int, edit members: [Member], from: Int, to: Int) -> Int {
  claim is_permutation(members, old members)

  var end = from
  for at in from..to {
    is_below = @key(members[at].trail) < limit
    members.swap(at, end)
    end += Int(is_below)
  }

  end
}

// If their places along an axis differ more than their moves do, the two sides of a split there
// stay apart. Otherwise no split is sure to help, so starts and ends take turns.
fn best_split(members: [Member], by_end: Bool) -> Split {
  (x_start, x_end, x_move) = spreads(members, is_by_y: false)
  (y_start, y_end, y_move) = spreads(members, is_by_y: true)
  if x_start > x_move or y_start > y_move {
    Split { is_by_y: y_start - y_move > x_start - x_move, is_by_end: false }
  } else {
    Split { is_by_y: if by_end { y_end > x_end } else { y_start > x_start }, is_by_end: by_end }
  }
}

// Returns how much some members' starts, ends and moves differ along one axis.
inline fn spreads(members: [Member], is_by_y: Bool) -> (Int, Int, Int) {
  var least = [Int.max_value(); 3], most = [Int.min_value(); 3]
  for member in members {
    start = Split { is_by_y, is_by_end: false }.key(member.trail)
    end = Split { is_by_y, is_by_end: true }.key(member.trail)
    for i, value in [start, end, end - start] {
      (least[i], most[i]) = (min(least[i], value), max(most[i], value))
    }
  }

  (most[0] - least[0], most[1] - least[1], most[2] - least[2])
}

// Lists, in order, the places after `place` whose members may meet the one there.
pub fn Tree.later_places(self, place: Size) -> List<Size> {
  require place < @members.size
  claim are_found(result, @members, @members[place].trail, place + 1, @members.size)

  var found = List<Size>(), node = place
  for level in 0..@levels.size {
    // The later places under this node are done, and those under the rest of its group are next.
    invariant are_found(
      found,
      @members,
      @members[place].trail,
      place + 1,
      first_under(level, node + 1),
    )
    invariant level == @levels.size or node < @levels[level].size

    group = node / group_size
    proof later_nodes_are_later(level, node + 1, (group + 1) * group_size)
    @search(
      level,
      node + 1,
      (group + 1) * group_size,
      @members[place].trail,
      edit found,
      proof_only(place + 1),
    )
    node = group
  }

  proof top_has_every_place(self)
  found
}

// Adds the places under a level's nodes from..to whose members may meet `trail`.
fn Tree.search(
  self,
  level: Size,
  from: Size,
  to: Size,
  trail: Trail,
  edit found: List<Size>,
  start: ProofOnly<Int>,
) {
  proved require level < @levels.size, from <= to, start <= first_under(level, from)
  proved require are_found(found, @members, trail, start, first_under(level, from))
  decreases level
  claim terminates
  claim are_found(found, @members, trail, start, first_under(level, to))

  nodes = @levels[level][..]
  for node in from..min(to, nodes.size) {
    invariant are_found(found, @members, trail, start, first_under(level, node))

    proof node_decides_its_places(self, level, node, trail)
    if not trail.may_meet(nodes[node]) { continue }

    if level == 0 {
      found.push(node)
    } else {
      // allow(deep-input): each level is an eighth of the one below
      @search(level - 1, node * group_size, (node + 1) * group_size, trail, edit found, start)
    }
  }

  proof if to > nodes.size {
    last_node_ends_the_places(self, level, max(from, nodes.size))
    last_node_ends_the_places(self, level, to)
  }
}
