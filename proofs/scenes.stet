// Why a scene's batches find each collision once.

part of scenes

spec fn is_shape_of(shape: Shape?, placed: Placed) -> Bool {
  opaque

  if shape is some(single) {
    single.is_valid() and every x: Int, y: Int { single.has(x, y) == placed.is_solid(x, y) }
  } else {
    true
  }
}

spec fn are_shapes_of(shapes: [Shape?], scene: [Placed]) -> Bool {
  shapes.size == scene.size
    and shapes.size <= 1 << 56
    and every i in 0..shapes.size { is_shape_of(shapes[i], scene[i]) }
}

proof fn shapes_stand_for_sprites(a: Shape, first: Placed, b: Shape, second: Placed) {
  require is_shape_of(a, first), is_shape_of(b, second)
  claim a.is_valid(), b.is_valid()
  claim collide(first, second) == is_anywhere((x, y) => body.are_both_on(a, b, x, y))
}

proof fn contact_of_shapes_is_true(
  contact: Contact,
  a: Shape,
  first: Placed,
  b: Shape,
  second: Placed,
) {
  require is_shape_of(a, first), is_shape_of(b, second), body.is_contact_of(contact, a, b)
  claim is_contact(contact, first, second)

  counting.same_pixels_are_exact(
    contact.count,
    contact.bounds,
    (x, y) => body.are_both_on(a, b, x, y),
    (x, y) => first.meets_at(second, x, y),
  )
}

// The two parts of a key, in a scene of `count` sprites.
spec fn member_in(key: Int, count: Int) -> Int {
  opaque

  if 0 <= count <= 1 << 56 { key >> count.bit_width() } else { 0 }
}

spec fn other_in(key: Int, count: Int) -> Int {
  opaque

  if 0 <= count <= 1 << 56 { key & ((1 << count.bit_width()) - 1) } else { 0 }
}

proof fn key_has_its_parts(key: Int, pair: Pair, count: Size) {
  require pair.other < count, key == (Int(pair.member) << count.bit_width()) + pair.other
  claim key >= 0, member_in(key, count) == pair.member, other_in(key, count) == pair.other

  prove pair.other < 1 << count.bit_width()

  unfold member_in(key, count)
}

// Whether a hit is of two sprites that touch, and has their contact.
spec fn Hit.is_true(self, large: [Contact], start: Int, shapes: [Shape?], scene: [Placed]) -> Bool {
  (first, second) = (start + member_in(@key, scene.size), other_in(@key, scene.size))
  0 <= @key
    and 0 <= start <= first < start + batch_size
    and first < second < scene.size
    and shapes.size == scene.size
    and match @contact {
      :small(small) =>
        shapes[first] is some(shape) and is_contact(shape.moved(small), scene[first], scene[second])
      :large(index) => index < large.size and is_contact(large[index], scene[first], scene[second])
    }
}

spec fn Batch.is_sound(self, start: Int, shapes: [Shape?], scene: [Placed]) -> Bool {
  every hit in @hits { hit.is_true(@large, start, shapes, scene) }
}

spec fn has_hit(hits: [Hit], member: Int, other: Int, count: Int) -> Bool {
  opaque

  any k in 0..hits.size {
    member_in(hits[k].key, count) == member and other_in(hits[k].key, count) == other
  }
}

// Whether a pair has a hit, or needs none.
spec fn is_settled(pair: Pair, hits: [Hit], start: Int, scene: [Placed]) -> Bool {
  not (0 <= start + pair.member < pair.other < scene.size
      and collide(scene[start + pair.member], scene[pair.other]))
    or has_hit(hits, pair.member, pair.other, scene.size)
}

spec fn are_in_scene(pairs: [Pair], start: Int, scene: [Placed]) -> Bool {
  every pair in pairs { start + pair.member < pair.other < scene.size }
}

spec fn misses_none(
  hits: [Hit],
  slow: [Pair],
  grid: Grid,
  cursor: Cursor,
  number: Int,
  scene: [Placed],
) -> Bool {
  every pair: Pair {
    is_settled(pair, hits, number * batch_size, scene)
      or slow.has(pair)
      or grid.is_ahead(number, cursor, pair)
  }
}

// Whether it has every hit but those of some pairs.
spec fn Batch.lacks_only(
  self,
  slow: [Pair],
  start: Int,
  shapes: [Shape?],
  scene: [Placed],
) -> Bool {
  @is_sound(start, shapes, scene)
    and are_in_scene(slow, start, scene)
    and every pair: Pair { is_settled(pair, @hits, start, scene) or slow.has(pair) }
}

// Whether it's the contact of a pair that touches, or none for one that doesn't.
spec fn is_answer_for(found: Contact?, pair: Pair, start: Int, scene: [Placed]) -> Bool {
  (first, second) = (start + pair.member, pair.other)
  0 <= first < scene.size
    and second < scene.size
    and if found is some(contact) {
      is_contact(contact, scene[first], scene[second])
    } else {
      not collide(scene[first], scene[second])
    }
}

spec fn are_answers_for(found: [Contact?], pairs: [Pair], start: Int, scene: [Placed]) -> Bool {
  found.size == pairs.size
    and every i, pair in pairs { is_answer_for(found[i], pair, start, scene) }
}

proof fn one_more_hit(
  before: Batch,
  batch: Batch,
  pair: Pair,
  start: Size,
  shapes: [Shape?],
  scene: [Placed],
) {
  spec (first, second) = (start + pair.member, pair.other)
  spec hit = batch.hits[before.hits.size]

  require before.is_sound(start, shapes, scene),
    first < second < scene.size,
    shapes.size == scene.size,
    scene.size <= 1 << 56
  require batch.hits.size == before.hits.size + 1,
    before.hits.is_prefix_of(batch.hits),
    before.large.is_prefix_of(batch.large)
  require hit.key == (Int(pair.member) << scene.size.bit_width()) + pair.other
  require match hit.contact {
    :small(small) =>
      shapes[first] is some(shape) and is_contact(shape.moved(small), scene[first], scene[second])
    :large(index) =>
      index < batch.large.size and is_contact(batch.large[index], scene[first], scene[second])
  }

  claim batch.is_sound(start, shapes, scene), is_settled(pair, batch.hits, start, scene)
  claim every other: Pair {
    if is_settled(other, before.hits, start, scene) { is_settled(other, batch.hits, start, scene) }
  }

  key_has_its_parts(hit.key, pair, scene.size)
}

spec fn keys_rise(hits: [Hit], count: Int) -> Bool {
  every j in 0..min(count, hits.size) {
    every i in 0..j { hits[i].key <= hits[j].key }
  }
}

// Whether `hits` has one of the `unsorted` for each of their keys, in order.
spec fn is_sorted_from(hits: [Hit], unsorted: [Hit]) -> Bool {
  (every j in 0..hits.size {
    every i in 0..j { hits[i].key < hits[j].key }
  })
    and (every hit in hits { unsorted.has(hit) })
    and every hit in unsorted {
      any kept in hits { kept.key == hit.key }
    }
}

proof fn deduping_keeps_keys(hits: [Hit]) {
  spec kept = hits.deduped_by(hit => hit.key)

  require keys_rise(hits, hits.size)

  claim is_sorted_from(kept, hits)
  claim hits.size == 0 or kept[kept.size - 1].key == hits[hits.size - 1].key

  if hits.size > 0 { deduping_keeps_keys(hits[..hits.size - 1]) }
}

spec fn Batch.is_finished(self, number: Int, shapes: [Shape?], scene: [Placed]) -> Bool {
  opaque

  @is_sound(number * batch_size, shapes, scene)
    and (every j in 0..@hits.size {
      every i in 0..j { @hits[i].key < @hits[j].key }
    })
    and every pair: Pair { is_settled(pair, @hits, number * batch_size, scene) }
}

// Whether the list has just the collisions whose first sprite is before `end`.
spec fn are_collisions_before(found: [Collision], end: Int, scene: [Placed]) -> Bool {
  (every collision in found { is_true(collision, scene) and collision.first < end })
    and are_in_order(found)
    and every second in 0..scene.size {
      every first in 0..min(second, end) {
        if collide(scene[first], scene[second]) { is_reported(found, first, second) }
      }
    }
}

spec fn is_unpacked(collision: Collision, hit: Hit, number: Int, scene: [Placed]) -> Bool {
  is_true(collision, scene)
    and hit.key >= 0
    and 0 <= member_in(hit.key, scene.size) < batch_size
    and collision.first == number * batch_size + member_in(hit.key, scene.size)
    and collision.second == other_in(hit.key, scene.size)
}

proof fn hit_is_true(batch: Batch, i: Int, number: Int, shapes: [Shape?], scene: [Placed]) {
  spec (key, bits) = (batch.hits[i].key, scene.size.bit_width())

  require batch.is_finished(number, shapes, scene), 0 <= i < batch.hits.size, scene.size <= 1 << 56

  claim batch.hits[i].is_true(batch.large, number * batch_size, shapes, scene)
  claim member_in(key, scene.size) == key >> bits,
    other_in(key, scene.size) == key & ((1 << bits) - 1)
}

proof fn one_more_is_unpacked(
  earlier: [Collision],
  found: [Collision],
  batch: Batch,
  number: Size,
  shapes: [Shape?],
  scene: [Placed],
) {
  spec start = number * batch_size

  require are_collisions_before(earlier, start, scene),
    batch.is_finished(number, shapes, scene),
    scene.size <= 1 << 56
  require found.size == earlier.size + batch.hits.size, earlier.is_prefix_of(found)
  require every k in 0..batch.hits.size {
    is_unpacked(found[earlier.size + k], batch.hits[k], number, scene)
  }

  claim are_collisions_before(found, start + batch_size, scene)

  prove every second in 0..scene.size {
    every first in 0..min(second, start + batch_size) {
      if collide(scene[first], scene[second]) { is_reported(found, first, second) }
    }
  } by {
    unfold is_reported(found, first, second)
    if first < start {
      unfold is_reported(earlier, first, second)
    } else {
      prove is_settled(Pair { member: u8(first - start), other: second }, batch.hits, start, scene)
    }
  }
}
