// Finds every collision in a scene, in batches of sprites that are shared among the cores.
//
// A grid lists the pairs that may touch. Each batch compares its quick pairs as they come, and its
// slow ones afterward, with other cores' help. Then the batches' hits are made into collisions.

part scenes/hits, proofs/scenes

import parallel
import ./body { Shape }
import ./contacts { Contact, TileContact }
import ./counting { is_anywhere, is_exact }
import ./geometry { Rect }
import ./moving
import ./pairs { Cursor, Grid, Pair, batch_size, is_among, no_pairs, with_room }
import ./sprites { Placed }

pub data Collision { first: Size, second: Size, contact: Contact }

// Whether the list has each pair of sprites that touch, once and in order, with its exact contact.
pub spec fn are_collisions(found: [Collision], scene: [Placed]) -> Bool {
  (every collision in found { is_true(collision, scene) })
    and are_in_order(found)
    and every second in 0..scene.size {
      every first in 0..second {
        if collide(scene[first], scene[second]) { is_reported(found, first, second) }
      }
    }
}

pub spec fn is_true(collision: Collision, scene: [Placed]) -> Bool {
  Collision { first, second, contact } = collision
  first < second < scene.size and is_contact(contact, scene[first], scene[second])
}

pub spec fn are_in_order(found: [Collision]) -> Bool {
  every j in 0..found.size {
    every i in 0..j {
      found[i].first < found[j].first
        or (found[i].first == found[j].first and found[i].second < found[j].second)
    }
  }
}

pub spec fn is_reported(found: [Collision], first: Int, second: Int) -> Bool {
  opaque

  any i in 0..found.size { found[i].first == first and found[i].second == second }
}

pub spec fn collide(a: Placed, b: Placed) -> Bool {
  opaque

  is_anywhere((x, y) => a.meets_at(b, x, y))
}

pub spec fn is_contact(contact: Contact, a: Placed, b: Placed) -> Bool {
  opaque

  contact.count > 0 and is_exact(contact.count, contact.bounds, (x, y) => a.meets_at(b, x, y))
}

// Some sprites, each with its shape if it's a single tile.
type Scene { sprites: [Placed], shapes: [Shape?] }
  claim are_shapes_of(@shapes, @sprites)

// One core's job: the pairs whose first sprite is among the `batch_size` from `start`.
data Batch { scene: Scene, start: Size }

pub fn collisions(placed: [Placed]) -> List<Collision> {
  claim are_collisions(result, placed)

  count = placed.size
  shapes = if count > batch_size {
    parallel.filled_by(count, i => placed[i].figure().only_shape())
  } else {
    List.filled_by(count, i => placed[i].figure().only_shape())
  }

  prove every i in 0..count { is_shape_of(shapes[i], placed[i]) }

  // If no grid suits the scene, the tree that's used for moving ones is quicker.
  scene = Scene { sprites: placed, shapes }
  grid = scene.suitable_grid() else return moving.still_collisions(placed)
  scene.unpacked(scene.find_hits(grid))
}

inline fn Scene.size(self) -> Size { @shapes.size }

inline fn Scene.batch(self, number: Int) -> Batch {
  Batch { scene: self, start: number * batch_size }
}

// A shape has its bounds with it, which saves a cache miss.
inline fn Scene.bounds(self, index: Int) -> Rect {
  if @shapes[index] is some(shape) { shape.bounds() } else { @sprites[index].figure().bounds() }
}

// Returns none if its sizes are too mixed for one size of cell.
inline fn Scene.suitable_grid(self) -> Grid? {
  claim if result is some(grid) { @is_covered_by(grid) }

  grid = Grid.new(@size(), i => @bounds(i))
  if grid.is_too_coarse(@size(), i => @bounds(i)) { none } else { grid }
}

// Returns each batch's hits, in order.
inline fn Scene.find_hits(self, take grid: Grid) -> List<Hits> {
  proved require @is_covered_by(grid)
  claim @are_all_hits(result)

  var found = List.filled_by(grid.batches(), _ => {
    Hits { list: with_room<Hit>(5 * min(@size(), batch_size)), whole: [] }
  })

  found.parallel_each((number, edit slot) => {
    batch = @batch(number)
    (hits, slow) = batch.quick_hits(grid, slot.list.take())
    slot = batch.finish(hits, slow, batch.contacts(slow))
  })

  found
}

// Its number in the grid.
inline fn Batch.number(self) -> Size { @start / batch_size }

// The indexes in the scene of a pair's two sprites.
inline fn Batch.indexes(self, pair: Pair) -> (Int, Int) { (@start + pair.member, pair.other) }

// Returns the hits of its quick pairs, and the slow pairs that are left to try. Pushing in place
// would write to a cache line that neighboring batches share, so this takes the list that it fills.
inline fn Batch.quick_hits(self, grid: Grid, take room: List<Hit>) -> (Hits, List<Pair>) {
  proved require @start % batch_size == 0, @misses_none([], [], grid, Cursor {})
  claim terminates
  claim @lacks_only(result.0, result.1)

  room.clear()
  var hits = Hits { list: room, whole: [] }, cursor = Cursor {}, pairs = no_pairs

  // This is a set, since a pair of large sprites can be listed for many of their cells.
  var slow = Set<Pair>()
  while not grid.is_done(@number(), cursor) {
    decreases (grid.entries_left(@number(), cursor), (1 << 56) - cursor.skipped)
    invariant @is_sound(hits), @misses_none(hits.list, slow.keys(), grid, cursor)
    invariant @are_in_scene(slow.keys())

    count = grid.more_pairs(@number(), edit cursor, edit pairs)
    @test(pairs[..count], edit hits, edit slow)
  }

  (hits, slow.keys())
}

// Adds the hits of the quick pairs, and puts the others in `slow`.
simd fn Batch.test(self, pairs: [Pair], edit hits: Hits, edit slow: Set<Pair>) {
  proved require @is_sound(hits), @are_in_scene(slow.keys())
  proved require every pair in pairs { pair.other > @start + pair.member }
  claim @is_sound(hits), (old hits.list).is_prefix_of(hits.list)
  claim @are_in_scene(slow.keys()), every pair in old slow { slow.has(pair) }
  claim every pair in pairs { @is_settled(pair, hits.list) or slow.has(pair) }

  Scene { sprites, shapes } = @scene
  for i, pair in pairs {
    // Every hit is true, and each pair so far that touches has one or is put aside.
    invariant @is_sound(hits),
      every k in 0..i { @is_settled(pairs[k], hits.list) or slow.has(pairs[k]) }

    spec before = hits

    // A shape has to arrive before its runs can be asked for.
    if pairs.get(i + 8) is some(later) { shapes.prefetch(later.other) }
    if pairs.get(i + 3) is some(next) and shapes[next.other] is some(shape) { shape.prefetch() }

    (first, second) = @indexes(pair)
    key = @scene.key_of(pair)
    if @is_slow(pair) {
      slow.add(pair)
    } else if shapes[first] is some(a) and shapes[second] is some(b) {
      proof shapes_stand_for_sprites(a, sprites[first], b, sprites[second])
      if body.contact(a, b) is some(contact) {
        proof contact_of_shapes_is_true(a.moved(contact), a, sprites[first], b, sprites[second])
        hits.list.push(Hit { key, contact: :small(contact) })
      }
    } else if @contact(pair) is some(contact) {
      hits.add_whole(key, contact)
    }

    proof if hits.list.size != before.list.size { one_more_hit(self, before, hits, pair) }
  }
}

// Large or intricate sprites are slow to compare if they share this area. A batch's slow pairs are
// worth other cores' help once theirs add up to the second.
const least_slow_area = 2048.0
const least_helped_area = 262_144.0

inline fn Batch.is_slow(self, pair: Pair) -> Bool {
  ((first, second), shapes) = (@indexes(pair), @scene.shapes)
  if shapes[first] is some(a) and shapes[second] is some(b) and not body.are_intricate(a, b) {
    return false
  }

  @shared_area(pair) >= least_slow_area
}

// How many pixels are within the bounds of both sprites.
inline fn Batch.shared_area(self, pair: Pair) -> F64 {
  (first, second) = @indexes(pair)
  Rect { left, top, right, bottom } = @scene.bounds(first).intersection(@scene.bounds(second))
  F64(max(right - left, 0)) * F64(max(bottom - top, 0))
}

inline fn Batch.contact(self, pair: Pair) -> Contact? {
  claim terminates
  claim @is_answer_for(result, pair)

  (first, second) = @indexes(pair)
  @scene.sprites[first].contact(@scene.sprites[second])
}

// One batch may have all of a scene's slow pairs, so the cores that are idle help with them.
fn Batch.contacts(self, slow: [Pair]) -> List<Contact?> {
  claim @are_answers_for(result, slow)

  if slow.sum(pair => @shared_area(pair)) < least_helped_area {
    slow.map(pair => @contact(pair))
  } else {
    parallel.filled_by(slow.size, i => @contact(slow[i]))
  }
}

// Adds the hits of the slow pairs, and puts them all in order.
inline fn Batch.finish(self, take hits: Hits, slow: [Pair], answers: [Contact?]) -> Hits {
  proved require @lacks_only(hits, slow)
  proved require @are_answers_for(answers, slow)
  claim terminates
  claim @is_finished(result)

  for i, pair in slow {
    invariant @lacks_only(hits, slow[i..])

    contact = answers[i] else continue
    hits.add_whole(@scene.key_of(pair), contact)
  }

  hits.sort()
  hits
}

fn Scene.unpacked(self, batches: [Hits]) -> List<Collision> {
  proved require @are_all_hits(batches)
  claim are_collisions(result, @sprites)

  var found = List<Collision>()
  found.reserve_exact(batches.sum(hits => hits.list.size))
  for number, hits in batches {
    // The collisions of the earlier batches are all there, in order.
    invariant are_collisions_before(found, number * batch_size, @sprites)

    spec earlier = found
    batch = @batch(number)
    for hit in hits.list { found.push(batch.collision(hit, hits.whole)) }

    proof one_more_is_unpacked(earlier, found, batch, hits)
  }

  found
}

inline fn Batch.collision(self, hit: Hit, whole: [Contact]) -> Collision {
  proved require @is_true(hit, whole)
  claim @is_unpacked(result, hit)

  (member, second) = @scene.parts_of(hit.key)
  first = @start + member
  contact = match hit.contact {
    :small(small) =>
      (@scene.shapes[first] else panic("a small contact has two shapes")).on_screen(small)
    :whole(index) => whole[index]
  }

  Collision { first, second, contact }
}
