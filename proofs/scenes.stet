// Why a scene's batches find each collision once.

part of scenes

spec fn is_shape_of(shape: Shape?, placed: Placed) -> Bool {
  opaque

  if shape is some(single) {
    single.is_valid() and every x: Int, y: Int { single.has(x, y) == placed.is_solid(x, y) }
  } else {
    true
  }
}

spec fn are_shapes_of(shapes: [Shape?], scene: [Placed]) -> Bool {
  shapes.size == scene.size
    and shapes.size <= 1 << 56
    and every i in 0..shapes.size { is_shape_of(shapes[i], scene[i]) }
}

proof fn shapes_stand_for_sprites(a: Shape, first: Placed, b: Shape, second: Placed) {
  require is_shape_of(a, first), is_shape_of(b, second)
  claim a.is_valid(), b.is_valid()
  claim collide(first, second) == is_anywhere((x, y) => body.are_both_on(a, b, x, y))
}

proof fn contact_of_shapes_is_true(
  contact: Contact,
  a: Shape,
  first: Placed,
  b: Shape,
  second: Placed,
) {
  require is_shape_of(a, first), is_shape_of(b, second), body.is_contact_of(contact, a, b)
  claim is_contact(contact, first, second)

  counting.same_pixels_are_exact(
    contact.count,
    contact.bounds,
    (x, y) => body.are_both_on(a, b, x, y),
    (x, y) => first.meets_at(second, x, y),
  )
}

// The two parts of a key, in a scene of `count` sprites.
spec fn member_in(key: Int, count: Int) -> Int {
  opaque

  if 0 <= count <= 1 << 56 { key >> count.bit_width() } else { 0 }
}

spec fn other_in(key: Int, count: Int) -> Int {
  opaque

  if 0 <= count <= 1 << 56 { key & ((1 << count.bit_width()) - 1) } else { 0 }
}

proof fn key_has_its_parts(key: Int, pair: Pair, count: Size) {
  require pair.other < count, key == (Int(pair.member) << count.bit_width()) + pair.other
  claim key >= 0, member_in(key, count) == pair.member, other_in(key, count) == pair.other

  prove pair.other < 1 << count.bit_width()

  unfold member_in(key, count)
}

spec fn Scene.is_key_of(self, key: Int, pair: Pair) -> Bool {
  key >= 0 and member_in(key, @size()) == pair.member and other_in(key, @size()) == pair.other
}

// Whether a hit is of two sprites that touch, and has their contact.
spec fn Batch.is_true(self, hit: Hit, whole: [Contact]) -> Bool {
  count = @scene.size()
  (first, second) = (@start + member_in(hit.key, count), other_in(hit.key, count))
  0 <= hit.key
    and @start <= first < @start + batch_size
    and @is_kept(hit.contact, whole, first, second)
}

spec fn Batch.is_kept(self, kept: Kept, whole: [Contact], first: Int, second: Int) -> Bool {
  Scene { sprites, shapes } = @scene
  0 <= first < second < min(shapes.size, sprites.size) and match kept {
    :small(small) => shapes[first] is some(shape)
      and is_contact(shape.moved(small), sprites[first], sprites[second])
    :whole(index) =>
      index < whole.size and is_contact(whole[index], sprites[first], sprites[second])
  }
}

spec fn Batch.is_sound(self, hits: Hits) -> Bool {
  every hit in hits.list { @is_true(hit, hits.whole) }
}

spec fn has_hit(hits: [Hit], member: Int, other: Int, count: Int) -> Bool {
  opaque

  any k in 0..hits.size {
    member_in(hits[k].key, count) == member and other_in(hits[k].key, count) == other
  }
}

// Whether a pair has a hit, or needs none.
spec fn Batch.is_settled(self, pair: Pair, hits: [Hit]) -> Bool {
  (first, sprites) = (@start + pair.member, @scene.sprites)
  not (first < pair.other < sprites.size and collide(sprites[first], sprites[pair.other]))
    or has_hit(hits, pair.member, pair.other, sprites.size)
}

spec fn Batch.are_in_scene(self, pairs: [Pair]) -> Bool {
  every pair in pairs { @start + pair.member < pair.other < @scene.size() }
}

spec fn Batch.misses_none(self, hits: [Hit], slow: [Pair], grid: Grid, cursor: Cursor) -> Bool {
  every pair: Pair {
    @is_settled(pair, hits) or slow.has(pair) or grid.is_ahead(@number(), cursor, pair)
  }
}

// Whether a grid lists each pair of its sprites that touch.
spec fn Scene.is_covered_by(self, grid: Grid) -> Bool {
  grid.batches() == @size().ceil_div(batch_size)
    and every number in 0..grid.batches() { @batch(number).misses_none([], [], grid, Cursor {}) }
}

// Whether `hits` has all of its hits but those of some pairs.
spec fn Batch.lacks_only(self, hits: Hits, slow: [Pair]) -> Bool {
  @is_sound(hits)
    and @are_in_scene(slow)
    and every pair: Pair { @is_settled(pair, hits.list) or slow.has(pair) }
}

// Whether it's the contact of a pair that touches, or none for one that doesn't.
spec fn Batch.is_answer_for(self, found: Contact?, pair: Pair) -> Bool {
  (first, second, sprites) = (@start + pair.member, pair.other, @scene.sprites)
  first < sprites.size
    and second < sprites.size
    and if found is some(contact) {
      is_contact(contact, sprites[first], sprites[second])
    } else {
      not collide(sprites[first], sprites[second])
    }
}

spec fn Batch.are_answers_for(self, found: [Contact?], pairs: [Pair]) -> Bool {
  found.size == pairs.size and every i, pair in pairs { @is_answer_for(found[i], pair) }
}

proof fn one_more_hit(batch: Batch, before: Hits, hits: Hits, pair: Pair) {
  spec hit = hits.list[before.list.size]

  require batch.is_sound(before), hits.list.size == before.list.size + 1
  require before.list.is_prefix_of(hits.list), before.whole.is_prefix_of(hits.whole)
  require batch.scene.is_key_of(hit.key, pair)
  require batch.is_kept(hit.contact, hits.whole, batch.start + pair.member, pair.other)

  claim batch.is_sound(hits), batch.is_settled(pair, hits.list)
  claim every other: Pair {
    if batch.is_settled(other, before.list) { batch.is_settled(other, hits.list) }
  }
}

spec fn keys_rise(hits: [Hit], count: Int) -> Bool {
  every j in 0..min(count, hits.size) {
    every i in 0..j { hits[i].key <= hits[j].key }
  }
}

// Whether `hits` has one of the `unsorted` for each of their keys, in order.
spec fn is_sorted_from(hits: [Hit], unsorted: [Hit]) -> Bool {
  (every j in 0..hits.size {
    every i in 0..j { hits[i].key < hits[j].key }
  })
    and (every hit in hits { unsorted.has(hit) })
    and every hit in unsorted {
      any kept in hits { kept.key == hit.key }
    }
}

proof fn deduping_keeps_keys(hits: [Hit]) {
  spec kept = hits.deduped_by(hit => hit.key)

  require keys_rise(hits, hits.size)

  claim is_sorted_from(kept, hits)
  claim hits.size == 0 or kept[kept.size - 1].key == hits[hits.size - 1].key

  if hits.size > 0 { deduping_keeps_keys(hits[..hits.size - 1]) }
}

spec fn Batch.is_finished(self, hits: Hits) -> Bool {
  opaque

  @is_sound(hits)
    and (every j in 0..hits.list.size {
      every i in 0..j { hits.list[i].key < hits.list[j].key }
    })
    and every pair: Pair { @is_settled(pair, hits.list) }
}

spec fn Scene.are_all_hits(self, batches: [Hits]) -> Bool {
  batches.size == @size().ceil_div(batch_size)
    and every number in 0..batches.size { @batch(number).is_finished(batches[number]) }
}

// Whether the list has just the collisions whose first sprite is before `end`.
spec fn are_collisions_before(found: [Collision], end: Int, scene: [Placed]) -> Bool {
  (every collision in found { is_true(collision, scene) and collision.first < end })
    and are_in_order(found)
    and every second in 0..scene.size {
      every first in 0..min(second, end) {
        if collide(scene[first], scene[second]) { is_reported(found, first, second) }
      }
    }
}

spec fn Batch.is_unpacked(self, collision: Collision, hit: Hit) -> Bool {
  count = @scene.size()
  is_true(collision, @scene.sprites)
    and hit.key >= 0
    and 0 <= member_in(hit.key, count) < batch_size
    and collision.first == @start + member_in(hit.key, count)
    and collision.second == other_in(hit.key, count)
}

proof fn one_more_is_unpacked(earlier: [Collision], found: [Collision], batch: Batch, hits: Hits) {
  spec (start, scene) = (batch.start, batch.scene.sprites)

  require are_collisions_before(earlier, start, scene), batch.is_finished(hits)
  require found.size == earlier.size + hits.list.size, earlier.is_prefix_of(found)
  require every k in 0..hits.list.size { batch.is_unpacked(found[earlier.size + k], hits.list[k]) }

  claim are_collisions_before(found, start + batch_size, scene)

  prove every second in 0..scene.size {
    every first in 0..min(second, start + batch_size) {
      if collide(scene[first], scene[second]) { is_reported(found, first, second) }
    }
  } by {
    if first < start {
      unfold is_reported(earlier, first, second)
    } else {
      prove batch.is_settled(Pair { member: u8(first - start), other: second }, hits.list)
    }
  }
}
