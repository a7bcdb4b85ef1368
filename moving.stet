// Finds the first touch of every pair in a moving scene, and shares the work among the cores.

part proofs/moving

import parallel
import ./path { Moment, Move, Path, stays_near_its_line }
import ./scenes { Collision }
import ./sprites { Placed }
import ./sweep { collide_after, first_collide_after }
import ./touches { Touch, is_first_touch, relative_path, touch_on_the_way }
import ./trails { Member, Trail, Tree, are_found, near_overlap_meets }

pub data MovingCollision { first: Size, second: Size, touch: Touch }

// Whether the list has each pair that touches on the way, once and in order, with its first touch.
pub spec fn are_collisions(found: [MovingCollision], scene: [Placed], moves: [Move]) -> Bool {
  (every collision in found { is_true(collision, scene, moves) })
    and (every j in 0..found.size {
      every i in 0..j { comes_before(found[i], found[j]) }
    })
    and every second in 0..scene.size {
      every first in 0..second {
        if meet(first, second, scene, moves) { is_reported(found, first, second) }
      }
    }
}

pub spec fn meet(first: Int, second: Int, scene: [Placed], moves: [Move]) -> Bool {
  0 <= first < second < min(scene.size, moves.size)
    and touch_on_the_way(scene[first], moves[first], scene[second], moves[second])
}

pub spec fn is_true(collision: MovingCollision, scene: [Placed], moves: [Move]) -> Bool {
  MovingCollision { first, second, .. } = collision
  first < second < min(scene.size, moves.size)
    and is_first_touch(collision.touch, scene[first], moves[first], scene[second], moves[second])
}

// Whether they're of different pairs, and in order of moment, then of `first` and of `second`.
pub spec fn comes_before(a: MovingCollision, b: MovingCollision) -> Bool {
  opaque

  a_time = a.touch.time.numerator * b.touch.time.denominator
  b_time = b.touch.time.numerator * a.touch.time.denominator
  (a.first, a.second) != (b.first, b.second)
    and (a_time < b_time
      or (a_time == b_time
        and (a.touch.is_vertical(), a.first, a.second)
          < (b.touch.is_vertical(), b.first, b.second)))
}

pub spec fn is_reported(found: [MovingCollision], first: Int, second: Int) -> Bool {
  opaque

  any i in 0..found.size { found[i].first == first and found[i].second == second }
}

// A pair that touches after so many steps. Hits are sorted, and only then made into collisions,
// which are four times as large.
data Hit { first: Size, second: Size, steps: u32, moment: Moment }

pub fn collisions(scene: [Placed], moves: [Move]) -> List<MovingCollision> {
  proved require moves.size == scene.size
  claim are_collisions(result, scene, moves)

  hits = sorted_hits(scene, moves)
  found = parallel.filled_by(hits.size, i => hits[i].collision(scene, moves))

  proof hits_give_collisions(hits, found, scene, moves)
  found
}

// Finds the collisions of a scene that stands still, in a time that doesn't depend on how its sizes
// are mixed.
pub fn still_collisions(scene: [Placed]) -> List<Collision> {
  claim scenes.are_collisions(result, scene)

  moves = List.filled(scene.size, Move {})
  touching = collisions(scene, moves)
  found = touching.map(hit => {
    Collision { first: hit.first, second: hit.second, contact: hit.touch.contact }
  })

  proof still_touches_are_collisions(touching, found, scene, moves)
  found
}

fn Hit.collision(self, scene: [Placed], moves: [Move]) -> MovingCollision {
  claim if @is_true(scene, moves) { @is_told_by(result, scene, moves) }

  Hit { first, second, steps, .. } = self
  touch = touches.touch_after(steps, scene[first], moves[first], scene[second], moves[second])
  MovingCollision { first, second, touch }
}

fn sorted_hits(scene: [Placed], moves: [Move]) -> List<Hit> {
  proved require moves.size == scene.size
  claim are_all_hits(result, scene, moves), result.sorted((a, b) => a.precedes(b))

  members = members_of(scene, moves)
  spec unarranged = members
  tree = Tree.new(members)
  proof order_of_members_is_free(tree.members, unarranged, scene, moves)
  lists = parallel.filled_by(tree.members.size, place => hits_of(tree, place, scene, moves))

  var hits = List<Hit>()
  hits.reserve_exact(lists.sum(list => list.size))
  for place, list in lists {
    // Each pair with a member before this one is settled, and none twice.
    invariant are_hits_before(hits, tree.members, place, scene, moves)

    proof one_more_is_joined(hits, list, tree.members, place, scene, moves)
    hits.extend(list)
  }

  proof every_member_gives_all(hits, tree.members, scene, moves)
  spec unsorted = hits
  proof hits_have_an_order(hits)
  parallel.sort_with(edit hits, (a, b) => a.is_before(b))
  proof order_of_hits_is_free(hits, unsorted, scene, moves)
  hits
}

// Leaves out the sprites that have no solid pixel.
fn members_of(scene: [Placed], moves: [Move]) -> List<Member> {
  claim are_members(result, scene, moves, scene.size)

  var members = List<Member>()
  for index in 0..scene.size {
    bounds = scene[index].figure().bounds()
    if not bounds.is_empty() {
      members.push(Member { index, trail: Trail.new(bounds, moves[index]) })
    }
  }

  members
}

// Lists the hits of the member at `place` with those after it in the tree.
fn hits_of(tree: Tree, place: Size, scene: [Placed], moves: [Move]) -> List<Hit> {
  proved require are_members(tree.members, scene, moves, scene.size)
  claim terminates
  claim are_hits_of(result, tree.members, place, scene, moves)

  var hits = List<Hit>()
  places = tree.later_places(place)
  for done, later in places {
    // There's a hit for each place so far whose sprite touches this one.
    invariant are_hits_with(hits, tree.members, place, places, done, scene, moves)

    found = hit_of(tree.members[place].index, tree.members[later].index, scene, moves)
    if found is some(hit) { hits.push(hit) }
  }

  proof only_meeting_places_hit(hits, tree.members, place, places, scene, moves)
  hits
}

inline fn hit_of(one: Size, other: Size, scene: [Placed], moves: [Move]) -> Hit? {
  claim if result is some(hit) {
    hit.is_of(one, other) and (one == other or hit.is_true(scene, moves))
  } else {
    not meet(min(one, other), max(one, other), scene, moves)
  }

  (first, second) = (min(one, other), max(one, other))
  path = moves[first].minus(moves[second])
  steps = try sweep.steps_to_touch(scene[first], path, scene[second])
  Hit { first, second, steps: u32(steps), moment: path.moment(steps) }
}

inline fn Hit.is_before(self, other: Hit) -> Bool {
  claim result == @precedes(other)

  (a, b) = (@moment, other.moment)
  (own, others) = (u64(a.numerator) * b.denominator, u64(b.numerator) * a.denominator)
  if own != others { return own < others }
  if a.is_vertical != b.is_vertical { return b.is_vertical }

  if @first != other.first { @first < other.first } else { @second < other.second }
}
