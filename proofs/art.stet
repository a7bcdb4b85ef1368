// Why sorting the cuts by brush gives each its own piece or quad, and its own pixels. A brush goes
// by its number here.

part of art

pub spec fn is_within(cut: Cut, bounds: TileRect) -> Bool {
  bounds.left <= cut.x
    and cut.x + cut.length <= bounds.right
    and bounds.top <= cut.y < bounds.bottom
}

// Those of the first n cuts that have the brush b.
spec fn first_of_group(cuts: [Cut], n: Int, b: Int) -> [Cut] {
  if not 0 < n <= cuts.size { return [] }

  earlier = first_of_group(cuts, n - 1, b)
  if Int(cuts[n - 1].brush) == b { earlier + [cuts[n - 1]] } else { earlier }
}

spec fn group(cuts: [Cut], b: Int) -> [Cut] {
  opaque

  first_of_group(cuts, cuts.size, b)
}

spec fn rank(cuts: [Cut], n: Int, b: Int) -> Int { first_of_group(cuts, n, b).size }

// How many pixels are kept for the first `count` cuts.
spec fn room(cuts: [Cut], count: Int) -> Int {
  claim result >= 0

  if 0 < count <= cuts.size { room(cuts, count - 1) + size_of(cuts[count - 1]) } else { 0 }
}

proof fn group_grows(cuts: [Cut], n: Int, later: Int, b: Int) {
  require 0 <= n <= later <= cuts.size
  decreases later
  claim first_of_group(cuts, n, b).is_prefix_of(first_of_group(cuts, later, b))

  if n < later { group_grows(cuts, n, later - 1, b) }
}

proof fn cut_is_in_its_group(cuts: [Cut], n: Int) {
  spec own = Int(cuts[n].brush)

  require 0 <= n < cuts.size

  claim rank(cuts, n, own) < group(cuts, own).size
    and group(cuts, own)[rank(cuts, n, own)] == cuts[n]
  claim every b in 0..brush_count { rank(cuts, n + 1, b) == rank(cuts, n, b) + Int(b == own) }
}

proof fn room_grows(cuts: [Cut], r: Int, later: Int) {
  require 0 <= r < later <= cuts.size
  decreases later
  claim room(cuts, r) + size_of(cuts[r]) <= room(cuts, later)

  if r + 1 < later { room_grows(cuts, r, later - 1) }
}

spec data Stock { pieces: List<Piece>, quads: List<Quad>, pixels: List<Pixel> }

spec fn Stock.pixel(self, at: Int) -> Pixel { @pixels.get(at) else 0 }

// Whether a cut has the piece or the quad at `index`, and its pixels begin at `start`.
spec fn Stock.keeps(self, patch: Patch, cut: Cut, index: Int, start: Int) -> Bool {
  (if cut.brush.is_edge() {
    @quads.get(index) is some(quad) and quad.x == cut.x and quad.y == cut.y
  } else {
    @pieces.get(index) is some(piece)
      and piece.x == cut.x
      and piece.y == cut.y
      and piece.end == start + cut.length
  }) and every at in start..start + size_of(cut) { is_kept(@pixel(at), patch, cut, at - start) }
}

// Where each brush's pieces or quads begin, and where its pixels do.
spec data Plan {
  patch: Patch,
  cuts: List<Cut>,
  firsts: [Int; brush_count],
  starts: [Int; brush_count],
}

spec fn Plan.is_valid(self) -> Bool {
  opaque

  @firsts[0] == 0 and @firsts[first_edge] == 0 and @starts[0] == 0 and every b in 1..brush_count {
    earlier = group(@cuts, b - 1)
    (b == first_edge or @firsts[b] == @firsts[b - 1] + earlier.size)
      and @starts[b] == @starts[b - 1] + room(earlier, earlier.size)
  }
}

// Whether the first `done` cuts of a brush are kept, and the rest of its pixels are still clear.
spec fn Plan.is_filled(self, stock: Stock, b: Int, done: Int) -> Bool {
  opaque

  own = group(@cuts, b)
  0 <= b < brush_count
    and 0 <= done <= own.size
    and (every r in 0..done {
      stock.keeps(@patch, own[r], @firsts[b] + r, @starts[b] + room(own, r))
    })
    and every at in @starts[b] + room(own, done)..@starts[b] + room(own, own.size) {
      stock.pixel(at) == 0
    }
}

proof fn group_has_its_brush(cuts: [Cut], n: Int, b: Int) {
  claim every cut in first_of_group(cuts, n, b) { Int(cut.brush) == b }

  if 0 < n <= cuts.size { group_has_its_brush(cuts, n - 1, b) }
}

// Whether two stocks are the same, apart from one piece or quad and the pixels start..end.
spec fn Stock.differs_only(
  self,
  after: Stock,
  is_edge: Bool,
  index: Int,
  start: Int,
  end: Int,
) -> Bool {
  after.pieces.size == @pieces.size
    and after.quads.size == @quads.size
    and after.pixels.size == @pixels.size
    and (every i in 0..@pieces.size {
      (not is_edge and i == index) or after.pieces[i] == @pieces[i]
    })
    and (every i in 0..@quads.size { (is_edge and i == index) or after.quads[i] == @quads[i] })
    and every at in 0..@pixels.size { start <= at < end or after.pixels[at] == @pixels[at] }
}

proof fn kept_cuts_stay(
  plan: Plan,
  before: Stock,
  after: Stock,
  b: Int,
  done: Int,
  is_edge: Bool,
  index: Int,
  start: Int,
  end: Int,
) {
  spec own = group(plan.cuts, b)

  require 0 <= b < brush_count,
    plan.is_filled(before, b, done),
    before.differs_only(after, is_edge, index, start, end)
  require is_edge != (b >= first_edge) or index < plan.firsts[b] or index >= plan.firsts[b] + done
  require end <= plan.starts[b] or start >= plan.starts[b] + room(own, done)

  claim 0 <= done <= own.size and every r in 0..done {
    after.keeps(plan.patch, own[r], plan.firsts[b] + r, plan.starts[b] + room(own, r))
  }

  unfold group(plan.cuts, b)
}

proof fn other_brush_stays(
  plan: Plan,
  before: Stock,
  after: Stock,
  b: Int,
  done: Int,
  other: Int,
  index: Int,
  start: Int,
  end: Int,
) {
  spec (own, others) = (group(plan.cuts, b), group(plan.cuts, other))

  require plan.is_valid(),
    0 <= b < brush_count,
    0 <= other < brush_count,
    b != other,
    plan.is_filled(before, b, done)
  require before.differs_only(after, other >= first_edge, index, start, end)
  require 0 <= index - plan.firsts[other] < others.size
  require plan.starts[other] <= start, end <= plan.starts[other] + room(others, others.size)

  claim plan.is_filled(after, b, done)

  if done < own.size { room_grows(own, done, own.size) }
  kept_cuts_stay(plan, before, after, b, done, other >= first_edge, index, start, end)
}

proof fn one_more_is_filled(
  plan: Plan,
  before: Stock,
  after: Stock,
  n: Int,
  index: Int,
  start: Int,
) {
  spec (cuts, cut) = (plan.cuts, plan.cuts[n])
  spec own = Int(cut.brush)
  spec done = rank(cuts, n, own)

  require plan.is_valid(), 0 <= n < cuts.size, cut.fits(plan.patch)
  require every b in 0..brush_count { plan.is_filled(before, b, rank(cuts, n, b)) }
  require index == plan.firsts[own] + done, start == plan.starts[own] + room(group(cuts, own), done)
  require before.differs_only(after, cut.brush.is_edge(), index, start, start + cut.length)
  require if cut.brush.is_edge() {
    after.quads.get(index) == Quad { x: cut.x, y: cut.y }
  } else {
    after.pieces.get(index) is some(piece)
      and piece.x == cut.x
      and piece.y == cut.y
      and piece.end == start + cut.length
  }

  require 0 <= start, start + cut.length <= after.pixels.size
  require every k in 0..Int(cut.length) { is_kept(after.pixels[start + k], plan.patch, cut, k) }

  claim every b in 0..brush_count { plan.is_filled(after, b, rank(cuts, n + 1, b)) }

  cut_is_in_its_group(cuts, n)
  room_grows(group(cuts, own), done, group(cuts, own).size)
  prove every b in 0..brush_count { b == own or plan.is_filled(after, b, rank(cuts, n, b)) } by {
    other_brush_stays(
      plan,
      before,
      after,
      b,
      rank(cuts, n, b),
      own,
      index,
      start,
      start + cut.length,
    )
  }

  prove plan.is_filled(after, own, done + 1) by {
    kept_cuts_stay(
      plan,
      before,
      after,
      own,
      done,
      own >= first_edge,
      index,
      start,
      start + cut.length,
    )
    prove every at in start..start + size_of(cut) {
      is_kept(after.pixel(at), plan.patch, cut, at - start)
    }
  }
}

spec fn Art.stock(self) -> Stock { Stock { pieces: @pieces, quads: @quads, pixels: @pixels } }

pub spec fn Art.first(self, b: Int) -> Int {
  if 0 < b < brush_count and b != first_edge { @ends[b - 1] } else { 0 }
}

pub spec fn Art.end(self, b: Int) -> Int {
  if 0 <= b < brush_count { @ends[b] } else { 0 }
}

// Where the pixels of a brush's piece or quad begin.
pub spec fn Art.start(self, b: Int, index: Int) -> Int {
  if b >= first_edge {
    @solid_and_partial_pixels + index * quad_size
  } else {
    Int(@pieces.get(index - 1)?.end else 0)
  }
}

spec fn Art.keeps_brush(self, b: Int) -> Bool {
  opaque

  own = group(@cuts, b)
  @end(b) == @first(b) + own.size and every r in 0..own.size {
    @stock().keeps(@patch, own[r], @first(b) + r, @start(b, @first(b) + r))
  }
}

spec fn Art.follows(self, plan: Plan) -> Bool {
  plan.is_valid()
    and plan.patch == @patch
    and plan.cuts == @cuts
    and @solid_and_partial_pixels == plan.starts[first_edge]
    and every b in 0..brush_count {
      @ends[b] == plan.firsts[b] + group(@cuts, b).size
        and plan.is_filled(@stock(), b, group(@cuts, b).size)
    }
}

// Each piece or quad begins where the one before it ends.
proof fn starts_as_planned(art: Art, plan: Plan, b: Int, r: Int) {
  spec own = group(plan.cuts, b)

  require art.follows(plan), 0 <= b < brush_count, 0 <= r <= own.size
  decreases (b, r)

  claim art.first(b) == plan.firsts[b],
    art.start(b, plan.firsts[b] + r) == plan.starts[b] + room(own, r)

  if r > 0 {
    starts_as_planned(art, plan, b, r - 1)
    group_has_its_brush(plan.cuts, plan.cuts.size, b)
  } else if b != 0 and b != first_edge {
    starts_as_planned(art, plan, b - 1, group(plan.cuts, b - 1).size)
  }
}

proof fn filled_art_is_valid(art: Art, plan: Plan) {
  require art.follows(plan),
    art.patch.is_cut_into(art.cuts),
    every cut in art.cuts { is_within(cut, art.bounds) }
  claim art.is_valid()

  prove every b in 0..brush_count { art.keeps_brush(b) } by {
    own = group(art.cuts, b)
    prove every r in 0..own.size {
      art.start(b, plan.firsts[b] + r) == plan.starts[b] + room(own, r)
    } by {
      starts_as_planned(art, plan, b, r)
    }
  }
}
