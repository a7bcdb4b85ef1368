// Why a tree finds every member that a trail meets.

part of trails

// A depth in exact arithmetic.
spec data Reach { start: Int, end: Int }
spec data Reaches { left: Reach, right: Reach, top: Reach, bottom: Reach }

spec fn Depth.reach(self) -> Reach { Reach { start: @start, end: @end } }

spec fn Trail.reaches(self, other: Trail) -> Reaches {
  Reaches {
    left: Reach { start: other.start.right - @start.left, end: other.end.right - @end.left },
    right: Reach { start: @start.right - other.start.left, end: @end.right - other.end.left },
    top: Reach { start: other.start.bottom - @start.top, end: other.end.bottom - @end.top },
    bottom: Reach { start: @start.bottom - other.start.top, end: @end.bottom - other.end.top },
  }
}

// Whether both are positive at some one time.
spec fn Reach.agrees_with(self, other: Reach) -> Bool {
  opaque

  claim not result or (max(@start, @end) > 0 and max(other.start, other.end) > 0)

  max(@start, @end) > 0
    and max(other.start, other.end) > 0
    and not (@end <= 0 and other.start <= 0 and @start * other.end <= @end * other.start)
    and not (other.end <= 0 and @start <= 0 and other.start * @end <= other.end * @start)
}

// Whether it's positive at the time `done / (done + left)`.
spec fn Reach.is_positive_at(self, done: Int, left: Int) -> Bool { @start * left + @end * done > 0 }

proof fn positive_together_agree(a: Reach, b: Reach, done: Int, left: Int) {
  require done >= 0, left >= 0, a.is_positive_at(done, left), b.is_positive_at(done, left)
  claim a.agrees_with(b)
}

// Two rectangles meet if, at the time `done / whole`, the first's offset from a place where they
// overlap is under a pixel each way.
pub proof fn near_overlap_meets(
  a: Trail,
  b: Trail,
  dx: Int,
  dy: Int,
  x: Int,
  y: Int,
  done: Int,
  whole: Int,
) {
  require 0 <= done <= whole
  require a.end.left - a.start.left - (b.end.right - b.start.right) == dx
  require a.end.right - a.start.right - (b.end.left - b.start.left) == dx
  require a.end.top - a.start.top - (b.end.bottom - b.start.bottom) == dy
  require a.end.bottom - a.start.bottom - (b.end.top - b.start.top) == dy
  require a.start.left + x < b.start.right, b.start.left < a.start.right + x
  require a.start.top + y < b.start.bottom, b.start.top < a.start.bottom + y
  require (x - 1) * whole < done * dx < (x + 1) * whole
  require (y - 1) * whole < done * dy < (y + 1) * whole
  claim a.meets(b), b.meets(a)

  Reaches { left, right, top, bottom } = a.reaches(b)
  spec rest = whole - done
  is_positive_near(right, -x, done, whole)
  is_positive_near(bottom, -y, done, whole)
  positive_together_agree(left, top, done, rest)
}

proof fn is_positive_near(reach: Reach, offset: Int, done: Int, whole: Int) {
  require whole >= 0, offset < reach.start, done * (reach.start - reach.end) < (offset + 1) * whole
  claim reach.is_positive_at(done, whole - done)
}

spec fn is_around(outer: Rect, inner: Rect) -> Bool {
  outer.left <= inner.left
    and outer.top <= inner.top
    and inner.right <= outer.right
    and inner.bottom <= outer.bottom
}

spec fn Trail.holds(self, inner: Trail) -> Bool {
  is_around(@start, inner.start) and is_around(@end, inner.end)
}

proof fn greater_reaches_agree(a: Reach, b: Reach, more_a: Reach, more_b: Reach) {
  require a.agrees_with(b), a.start <= more_a.start, a.end <= more_a.end
  require b.start <= more_b.start, b.end <= more_b.end
  claim more_a.agrees_with(more_b)
}

proof fn meets_what_holds_it(trail: Trail, inner: Trail, outer: Trail) {
  require trail.meets(inner), outer.holds(inner)
  claim trail.meets(outer)

  spec (less, more) = (trail.reaches(inner), trail.reaches(outer))
  greater_reaches_agree(less.left, less.bottom, more.left, more.bottom)
  greater_reaches_agree(less.right, less.top, more.right, more.top)
}

spec fn is_above(above: [Trail], below: [Trail]) -> Bool {
  below.size <= above.size * group_size
    and every k in 0..below.size { above[k / group_size].holds(below[k]) }
}

spec fn are_levels(levels: [List<Trail>], members: [Member]) -> Bool {
  levels.size > 0
    and levels[0].size == members.size
    and (every k in 0..members.size { levels[0][k] == members[k].trail })
    and every level in 1..levels.size { is_above(levels[level], levels[level - 1]) }
}

// The first of the places that are under a node.
spec fn first_under(level: Int, node: Int) -> Int {
  decreases level

  if level <= 0 { node } else { first_under(level - 1, node * group_size) }
}

proof fn later_nodes_are_later(level: Int, node: Int, later: Int) {
  require node <= later
  decreases level
  claim first_under(level, node) <= first_under(level, later)

  if level > 0 {
    later_nodes_are_later(level - 1, node * group_size, later * group_size)
  }
}

// The node of a level that a place is under.
spec fn node_over(level: Int, place: Int) -> Int {
  decreases level

  if level <= 0 { place } else { node_over(level - 1, place) / group_size }
}

proof fn node_holds_its_place(tree: Tree, level: Int, place: Int) {
  spec node = node_over(level, place)

  require 0 <= level < tree.levels.size, 0 <= place < tree.members.size
  decreases level

  claim 0 <= node < tree.levels[level].size,
    tree.levels[level][node].holds(tree.members[place].trail)
  claim first_under(level, node) <= place < first_under(level, node + 1)

  if level > 0 {
    spec child = node_over(level - 1, place)
    node_holds_its_place(tree, level - 1, place)
    later_nodes_are_later(level - 1, node * group_size, child)
    later_nodes_are_later(level - 1, child + 1, (node + 1) * group_size)
  }
}

proof fn node_decides_its_places(tree: Tree, level: Int, node: Int, trail: Trail) {
  spec (from, to) = (first_under(level, node), first_under(level, node + 1))

  require 0 <= level < tree.levels.size, 0 <= node < tree.levels[level].size

  claim from <= to
  claim every place in max(from, 0)..min(to, tree.members.size) {
    if trail.meets(tree.members[place].trail) { trail.meets(tree.levels[level][node]) }
  } by {
    spec own = node_over(level, place)
    node_holds_its_place(tree, level, place)
    later_nodes_are_later(level, min(own, node) + 1, max(max(own, node), min(own, node) + 1))
    meets_what_holds_it(trail, tree.members[place].trail, tree.levels[level][node])
  }

  later_nodes_are_later(level, node, node + 1)
}

proof fn last_node_ends_the_places(tree: Tree, level: Int, end: Int) {
  require 0 <= level < tree.levels.size, end >= tree.levels[level].size
  decreases level
  claim tree.members.size <= first_under(level, end)

  if level > 0 { last_node_ends_the_places(tree, level - 1, end * group_size) }
}

proof fn top_has_every_place(tree: Tree) {
  claim tree.members.size <= first_under(tree.levels.size, 1)

  last_node_ends_the_places(tree, tree.levels.size - 1, group_size)
}
