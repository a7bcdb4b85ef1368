// Finds the first touch of every pair in a moving scene, and shares the work among the cores.

import parallel
import ./path { Instant, Move }
import ./sprites { Placed }
import ./sweep
import ./touches { Touch }
import ./trails { Member, Trail, Tree }

pub data MovingCollision { first: Size, second: Size, touch: Touch }

// A pair that touches after so many steps. Hits are sorted, and only then made into collisions,
// which are four times as large.
data Hit { first: Size, second: Size, steps: u32, instant: Instant }

pub fn collisions(scene: [Placed], moves: [Move]) -> List<MovingCollision> {
  hits = sorted_hits(scene, moves)
  parallel.filled_by(hits.size, i => {
    Hit { first, second, steps, .. } = hits[i]
    touch = touches.touch_after(steps, scene[first], moves[first], scene[second], moves[second])
    MovingCollision { first, second, touch }
  })
}

fn sorted_hits(scene: [Placed], moves: [Move]) -> List<Hit> {
  tree = Tree.new(members_of(scene, moves))
  lists = parallel.filled_by(tree.members.size, place => hits_of(tree, place, scene, moves))

  var hits = List<Hit>()
  hits.reserve_exact(lists.sum(list => list.size))
  for list in lists { hits.extend(list) }

  parallel.sort_with(edit hits, (a, b) => a.is_before(b))
  hits
}

// Leaves out the sprites that have no solid pixel.
fn members_of(scene: [Placed], moves: [Move]) -> List<Member> {
  var members = List<Member>()
  for index in 0..scene.size {
    bounds = scene[index].figure().bounds()
    if not bounds.is_empty() {
      members.push(Member { index, trail: Trail.new(bounds, moves[index]) })
    }
  }

  members
}

// Lists the hits of the member at `place` with those after it in the tree.
fn hits_of(tree: Tree, place: Size, scene: [Placed], moves: [Move]) -> List<Hit> {
  var hits = List<Hit>()
  for later in tree.later_places(place) {
    (own, other) = (tree.members[place].index, tree.members[later].index)
    (first, second) = (min(own, other), max(own, other))
    path = moves[first].minus(moves[second])
    steps = sweep.steps_to_touch(scene[first], path, scene[second]) else continue
    hits.push(Hit { first, second, steps: u32(steps), instant: path.instant(steps) })
  }

  hits
}

inline fn Hit.is_before(self, other: Hit) -> Bool {
  (a, b) = (@instant, other.instant)
  (own, others) = (u64(a.numerator) * b.denominator, u64(b.numerator) * a.denominator)
  if own != others { return own < others }
  if a.is_vertical != b.is_vertical { return b.is_vertical }

  if @first != other.first { @first < other.first } else { @second < other.second }
}
