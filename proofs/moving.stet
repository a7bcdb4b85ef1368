// Why a moving scene's hits have each pair that touches once, and give its touches in order.

part of moving

// Whether its trail follows a rectangle around its sprite's solid pixels.
spec fn is_member(member: Member, scene: [Placed], moves: [Move]) -> Bool {
  opaque

  (index, Trail { start, end }) = (member.index, member.trail)
  index < min(scene.size, moves.size)
    and end.left == start.left + moves[index].dx
    and end.right == start.right + moves[index].dx
    and end.top == start.top + moves[index].dy
    and end.bottom == start.bottom + moves[index].dy
    and every x: Int, y: Int {
      if scene[index].is_solid(x, y) { start.has(x, y) }
    }
}

spec fn has_member(members: [Member], index: Int) -> Bool {
  any place in 0..members.size { members[place].index == index }
}

// Whether each of the first `count` sprites that has a solid pixel is there once.
spec fn are_members(members: [Member], scene: [Placed], moves: [Move], count: Int) -> Bool {
  (every member in members { member.index < count and is_member(member, scene, moves) })
    and members.all_distinct(member => member.index)
    and every index in 0..min(count, scene.size) {
      every x: Int, y: Int {
        if scene[index].is_solid(x, y) { has_member(members, index) }
      }
    }
}

proof fn order_of_members_is_free(a: [Member], b: [Member], scene: [Placed], moves: [Move]) {
  require is_permutation(a, b), are_members(b, scene, moves, scene.size)
  claim are_members(a, scene, moves, scene.size)
}

proof fn colliding_members_meet(a: Member, b: Member, steps: Int, scene: [Placed], moves: [Move]) {
  spec path = relative_path(moves[a.index], moves[b.index])

  require a.index < b.index < min(scene.size, moves.size)
  require is_member(a, scene, moves), is_member(b, scene, moves)
  require 0 <= steps <= path.length(), collide_after(steps, scene[a.index], path, scene[b.index])

  claim a.trail.meets(b.trail), b.trail.meets(a.trail)

  spec (x, y) = (path.x(steps), path.y(steps))
  unfold is_member(a, scene, moves)
  unfold is_member(b, scene, moves)
  stays_near_its_line(path, steps)
  near_overlap_meets(a.trail, b.trail, path.dx, path.dy, x, y, steps, max(path.length(), 1))
}

proof fn touching_members_meet(a: Member, b: Member, scene: [Placed], moves: [Move]) {
  require is_member(a, scene, moves),
    is_member(b, scene, moves),
    meet(a.index, b.index, scene, moves)
  claim a.trail.meets(b.trail), b.trail.meets(a.trail)

  spec path = relative_path(moves[a.index], moves[b.index])
  prove every steps in 0..=path.length() {
    if collide_after(steps, scene[a.index], path, scene[b.index]) {
      a.trail.meets(b.trail) and b.trail.meets(a.trail)
    }
  } by {
    colliding_members_meet(a, b, steps, scene, moves)
  }
}

spec fn Hit.is_true(self, scene: [Placed], moves: [Move]) -> Bool {
  opaque

  if not @first < @second < min(scene.size, moves.size) { return false }

  path = relative_path(moves[@first], moves[@second])
  first_collide_after(@steps, scene[@first], path, scene[@second])
    and path.is_timed(@steps, @moment.numerator, @moment.denominator)
    and @moment.is_vertical == (@steps > 0 and path.is_vertical(@steps))
}

spec fn Hit.is_of(self, one: Int, other: Int) -> Bool {
  @first == min(one, other) and @second == max(one, other)
}

// Whether they're true, and no two are of the same pair.
spec fn are_sound(hits: [Hit], scene: [Placed], moves: [Move]) -> Bool {
  (every hit in hits { hit.is_true(scene, moves) })
    and hits.all_distinct(hit => (hit.first, hit.second))
}

// Whether a pair has a hit, or needs none.
spec fn is_settled(one: Int, other: Int, hits: [Hit], scene: [Placed], moves: [Move]) -> Bool {
  not meet(min(one, other), max(one, other), scene, moves)
    or any hit in hits { hit.is_of(one, other) }
}

// Whether they're the hits of the member at `place` with those at the first `done` of `places`.
spec fn are_hits_with(
  hits: [Hit],
  members: [Member],
  place: Int,
  places: [Size],
  done: Int,
  scene: [Placed],
  moves: [Move],
) -> Bool {
  0 <= place < members.size
    and done <= places.size
    and (every later in places { later < members.size })
    and are_sound(hits, scene, moves)
    and (every hit in hits {
      any k in 0..done { hit.is_of(members[place].index, members[places[k]].index) }
    })
    and every k in 0..done {
      is_settled(members[place].index, members[places[k]].index, hits, scene, moves)
    }
}

// Whether they're the hits of the member at `place` with every later one.
spec fn are_hits_of(
  hits: [Hit],
  members: [Member],
  place: Int,
  scene: [Placed],
  moves: [Move],
) -> Bool {
  opaque

  0 <= place < members.size
    and are_sound(hits, scene, moves)
    and (every hit in hits {
      any later in place + 1..members.size { hit.is_of(members[place].index, members[later].index) }
    })
    and every later in place + 1..members.size {
      is_settled(members[place].index, members[later].index, hits, scene, moves)
    }
}

proof fn only_meeting_places_hit(
  hits: [Hit],
  members: [Member],
  place: Int,
  places: [Size],
  scene: [Placed],
  moves: [Move],
) {
  require are_members(members, scene, moves, scene.size)
  require are_hits_with(hits, members, place, places, places.size, scene, moves)
  require are_found(places, members, members[place].trail, place + 1, members.size)
  claim are_hits_of(hits, members, place, scene, moves)

  prove every later in place + 1..members.size {
    is_settled(members[place].index, members[later].index, hits, scene, moves)
  } by {
    (own, other) = (members[place], members[later])
    if meet(own.index, other.index, scene, moves) {
      touching_members_meet(own, other, scene, moves)
    }
  }
}

// Whether they're the hits of the members before `end` with every later one.
spec fn are_hits_before(
  hits: [Hit],
  members: [Member],
  end: Int,
  scene: [Placed],
  moves: [Move],
) -> Bool {
  opaque

  0 <= end <= members.size
    and are_sound(hits, scene, moves)
    and (every hit in hits {
      any place in 0..end {
        members[place].index == hit.first or members[place].index == hit.second
      }
    })
    and every place in 0..end {
      every later in place + 1..members.size {
        is_settled(members[place].index, members[later].index, hits, scene, moves)
      }
    }
}

proof fn one_more_is_joined(
  hits: [Hit],
  more: [Hit],
  members: [Member],
  place: Int,
  scene: [Placed],
  moves: [Move],
) {
  require members.all_distinct(member => member.index)
  require are_hits_before(hits, members, place, scene, moves),
    are_hits_of(more, members, place, scene, moves)
  claim are_hits_before(hits + more, members, place + 1, scene, moves)
}

spec fn are_all_hits(hits: [Hit], scene: [Placed], moves: [Move]) -> Bool {
  are_sound(hits, scene, moves) and every second in 0..scene.size {
    every first in 0..second { is_settled(first, second, hits, scene, moves) }
  }
}

proof fn every_member_gives_all(hits: [Hit], members: [Member], scene: [Placed], moves: [Move]) {
  require are_members(members, scene, moves, scene.size)
  require are_hits_before(hits, members, members.size, scene, moves)
  claim are_all_hits(hits, scene, moves)
}

proof fn order_of_hits_is_free(a: [Hit], b: [Hit], scene: [Placed], moves: [Move]) {
  require is_permutation(a, b), are_all_hits(b, scene, moves)
  claim are_all_hits(a, scene, moves)
}

spec fn Hit.precedes(self, other: Hit) -> Bool {
  opaque

  own = Int(@moment.numerator) * other.moment.denominator
  others = Int(other.moment.numerator) * @moment.denominator
  own < others
    or (own == others
      and (@moment.is_vertical, @first, @second)
        < (other.moment.is_vertical, other.first, other.second))
}

proof fn hits_have_an_order(hits: [Hit]) {
  claim is_strict_weak_order(hits, (a, b) => a.precedes(b))
}

// Whether a collision is true, and has the hit's pair and moment.
spec fn Hit.is_told_by(self, collision: MovingCollision, scene: [Placed], moves: [Move]) -> Bool {
  time = collision.touch.time
  is_true(collision, scene, moves)
    and collision.first == @first
    and collision.second == @second
    and collision.touch.is_vertical() == @moment.is_vertical
    and time.denominator > 0
    and time.numerator * @moment.denominator == time.denominator * @moment.numerator
}

proof fn hits_give_collisions(
  hits: [Hit],
  found: [MovingCollision],
  scene: [Placed],
  moves: [Move],
) {
  require are_all_hits(hits, scene, moves), hits.sorted((a, b) => a.precedes(b))
  require found.size == hits.size,
    every i in 0..hits.size { hits[i].is_told_by(found[i], scene, moves) }
  claim are_collisions(found, scene, moves)
}

// With no moves, the only touches are at the start.
proof fn still_sprites_touch_at_once(a: Placed, b: Placed) {
  spec (still, path) = (Move {}, Path { dx: 0, dy: 0 })

  claim touch_on_the_way(a, still, b, still) == scenes.collide(a, b)

  prove sweep.collide_at(a, 0, 0, b) == scenes.collide(a, b)
  prove collide_after(0, a, path, b) == scenes.collide(a, b)
}

proof fn still_touch_is_a_contact(touch: Touch, a: Placed, b: Placed) {
  spec (still, path) = (Move {}, Path { dx: 0, dy: 0 })

  require is_first_touch(touch, a, still, b, still)

  claim scenes.is_contact(touch.contact, a, b), touch.time.numerator == 0, touch.direction is none

  prove touches.describes(touch, 0, a, path, b, still)
}

proof fn still_touches_are_collisions(
  touching: [MovingCollision],
  found: [Collision],
  scene: [Placed],
  moves: [Move],
) {
  require moves.size == scene.size, every move in moves { move == Move {} }
  require are_collisions(touching, scene, moves), found.size == touching.size
  require every i, hit in touching {
    found[i] == Collision { first: hit.first, second: hit.second, contact: hit.touch.contact }
  }

  claim scenes.are_collisions(found, scene)

  prove every i in 0..found.size {
    scenes.is_true(found[i], scene)
      and touching[i].touch.time.numerator == 0
      and touching[i].touch.direction is none
  } by {
    still_touch_is_a_contact(touching[i].touch, scene[found[i].first], scene[found[i].second])
  }

  prove every second in 0..scene.size {
    every first in 0..second {
      if scenes.collide(scene[first], scene[second]) { scenes.is_reported(found, first, second) }
    }
  } by {
    still_sprites_touch_at_once(scene[first], scene[second])
    unfold is_reported(touching, first, second)
  }
}
