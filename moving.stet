// Finds the first touch of every pair in a moving scene, and shares the work among the cores.

import parallel
import ./path { Move }
import ./sprites { Placed }
import ./touches { Touch }
import ./trails { Member, Trail, Tree }

pub data MovingCollision { first: Size, second: Size, touch: Touch }

pub fn collisions(scene: [Placed], moves: [Move]) -> List<MovingCollision> {
  tree = Tree.new(members_of(scene, moves))
  lists = parallel.filled_by(tree.members.size, place => collisions_of(tree, place, scene, moves))

  var found = List<MovingCollision>()
  found.reserve_exact(lists.sum(list => list.size))
  for list in lists { found.extend(list) }

  parallel.sort_with(edit found, (a, b) => a.is_before(b))
  found
}

// Leaves out the sprites that have no solid pixel.
fn members_of(scene: [Placed], moves: [Move]) -> List<Member> {
  var members = List<Member>()
  for index in 0..scene.size {
    bounds = scene[index].figure().bounds()
    if not bounds.is_empty() {
      members.push(Member { index, trail: Trail.new(bounds, moves[index]) })
    }
  }

  members
}

// Lists the collisions of the member at `place` with those after it in the tree.
fn collisions_of(tree: Tree, place: Size, scene: [Placed], moves: [Move]) -> List<MovingCollision> {
  var found = List<MovingCollision>()
  for later in tree.later_places(place) {
    (own, other) = (tree.members[place].index, tree.members[later].index)
    (first, second) = (min(own, other), max(own, other))
    touch =
      touches.first_touch(scene[first], moves[first], scene[second], moves[second]) else continue
    found.push(MovingCollision { first, second, touch })
  }

  found
}

inline fn MovingCollision.is_before(self, other: MovingCollision) -> Bool {
  (a, b) = (@touch.time, other.touch.time)
  (i128(a.numerator) * b.denominator, @touch.is_vertical(), @first, @second)
    < (i128(b.numerator) * a.denominator, other.touch.is_vertical(), other.first, other.second)
}
