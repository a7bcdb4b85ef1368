// A tile's copy and blend runs, ready to be drawn. Whatever lies between them is skipped.
//
// The cuts of each brush are kept together, in reading order. So each brush is drawn by a flat
// loop, with no branch that depends on the picture.

part proofs/art, proofs/strokes

import ./block { block_size, quad_size }
import ./color { Pixel }
import ./cuts { Brush, Cut, Kind, Patch, brush_count, first_edge }
import ./geometry { TileRect, Rect }

// Up to a block of one run. Its pixels begin where those of the piece before it end.
pub data Piece { x: u8, y: u8, end: u16 }

// Four pixels of a row. Any that aren't this brush's to blend are transparent.
pub data Quad { x: u8, y: u8 }

pub type Art {
  // A rectangle around the runs.
  pub readonly bounds: TileRect,
  // For each brush, the index at which its pieces or its quads end.
  ends: [u16; brush_count],
  solid_and_partial_pixels: u16,
  pub readonly pieces: List<Piece>,
  pub readonly quads: List<Quad>,
  // The pixels of the pieces, then those of the quads, and then padding, so that a block can be
  // read from any of them. A solid pixel's alpha is known, so an alpha of 0 marks it for a team.
  pub readonly pixels: List<Pixel>,
  pub readonly patch: ProofOnly<Patch>,
  cuts: ProofOnly<List<Cut>>,
}

// Whether it has each of its patch's cuts among those of its brush, with the pixels that it takes.
pub spec fn Art.is_valid(self) -> Bool {
  opaque

  @patch.is_cut_into(@cuts)
    and (every cut in @cuts { is_within(cut, @bounds) })
    and every b in 0..brush_count { @keeps_brush(b) }
}

// How many pixels are kept for a cut.
pub spec fn size_of(cut: Cut) -> Int {
  if cut.brush.is_edge() { quad_size } else { cut.length }
}

// Whether `kept` is what's kept for the pixel that's k along a cut.
pub spec fn is_kept(kept: Pixel, patch: Patch, cut: Cut, k: Int) -> Bool {
  opaque

  (pixel, is_marked) = (patch.pixel(cut.x + k, cut.y), patch.is_marked(cut.x + k, cut.y))
  if not cut.takes(patch, cut.x + k, cut.y) {
    return cut.brush.is_edge() and color.alpha(kept) == 0
  }

  match cut.brush {
    :solid => color.alpha(pixel) == 255 and not is_marked and kept == pixel
    :team_solid => color.alpha(pixel) == 255
      and kept == if is_marked { pixel & 0x00ff_ffff } else { pixel }
    :partial | :edge => not is_marked and kept == pixel
    :team_partial | :team_edge => is_marked and kept == pixel
  }
}

pub fn Art.new(patch: Patch, cuts: [Cut]) -> Art {
  proved require patch.is_cut_into(cuts)
  claim result.is_valid(), result.patch == patch

  // The cuts are put in order of their brushes by counting how much room each brush needs.
  var ends = [0; brush_count], pixel_ends = [0; brush_count], bounds = TileRect.empty()
  for n, cut in cuts {
    invariant every b in 0..brush_count {
      ends[b] == rank(cuts, n, b) and pixel_ends[b] == room(group(cuts, b), rank(cuts, n, b))
    }

    proof cut_is_in_its_group(cuts, n)
    ends[Int(cut.brush)] += 1
    pixel_ends[Int(cut.brush)] += if cut.brush.is_edge() { quad_size } else { cut.length }
    bounds = bounds.with_stretch(cut.x, cut.x + cut.length, cut.y)
  }

  spec (counts, sizes) = (ends, pixel_ends)
  prove every b in 0..brush_count { counts[b] == group(cuts, b).size }
  var pieces = List.filled(ends[..first_edge].sum(), Piece { x: 0, y: 0, end: 0 })
  var quads = List.filled(ends[first_edge..].sum(), Quad { x: 0, y: 0 })
  var pixels = List.filled(pixel_ends.sum() + block_size - 1, u32(0))
  to_starts(edit ends[..first_edge])
  to_starts(edit ends[first_edge..])
  to_starts(edit pixel_ends)
  solid_and_partial_pixels = u16(pixel_ends[first_edge])

  spec plan = Plan { patch, cuts, firsts: ends, starts: pixel_ends }
  prove plan.is_valid()

  for n, cut in cuts {
    invariant every b in 0..brush_count {
      ends[b] == plan.firsts[b] + rank(cuts, n, b)
        and pixel_ends[b] == plan.starts[b] + room(group(cuts, b), rank(cuts, n, b))
    }

    invariant every b in 0..brush_count {
      plan.is_filled(Stock { pieces, quads, pixels }, b, rank(cuts, n, b))
    }

    spec before = Stock { pieces, quads, pixels }
    proof cut_is_in_its_group(cuts, n)
    Cut { x, y, length, brush } = cut
    (index, start) = (ends[Int(brush)], pixel_ends[Int(brush)])
    keep(patch, cut, edit pixels[start..start + length])
    if brush.is_edge() {
      quads[index] = Quad { x, y }
      pixel_ends[Int(brush)] += quad_size
    } else {
      pieces[index] = Piece { x, y, end: u16(start + length) }
      pixel_ends[Int(brush)] += length
    }

    ends[Int(brush)] += 1
    proof one_more_is_filled(plan, before, Stock { pieces, quads, pixels }, n, index, start)
  }

  var short_ends = [u16(0); brush_count]
  for k, end in ends { short_ends[k] = u16(end) }

  art = Art {
    bounds,
    ends: short_ends,
    solid_and_partial_pixels,
    pieces,
    quads,
    pixels,
    patch: proof_only(patch),
    cuts: proof_only(cuts),
  }

  proof filled_art_is_valid(art, plan)
  art
}

// Copies the pixels that a cut takes.
inline fn keep(patch: Patch, cut: Cut, edit kept: [Pixel]) {
  proved require cut.fits(patch), kept.size == cut.length
  claim every k in 0..kept.size { is_kept(kept[k], patch, cut, k) }

  Cut { x, y, length, brush } = cut
  (row, marks) = (patch.row(y)[x..x + length], patch.marks(y)[x..x + length])

  if brush.is_edge() {
    for k in 0..length {
      is_taken = (color.alpha(row[k]) < 255) & (marks[k] == marks[0])
      kept[k] = if is_taken { row[k] } else { 0 }
    }
  } else {
    kept.copy_from(row)
    if brush is :team_solid {
      for k in 0..length {
        kept[k] &= if marks[k] { 0x00ff_ffff } else { 0xffff_ffff }
      }
    }
  }
}

// Turns the sizes of some parts into the places where they begin.
fn to_starts(edit sizes: [Int]) {
  claim every k in 0..sizes.size {
    sizes[k] == if k == 0 { 0 } else { sizes[k - 1] + (old sizes)[k - 1] }
  }

  var total = 0
  for edit size in sizes { (size, total) = (total, total + size) }
}

// Asks for the start of each list, so that the waits for them overlap.
pub inline fn Art.prefetch(self) {
  @pieces.prefetch(0)
  @quads.prefetch(0)
  for line in 0..8 { @pixels.prefetch(line * block_size) }
}

// Returns the indexes at which a brush's pieces or quads begin and end.
pub inline fn Art.range(self, brush: Brush) -> (u16, u16) {
  (if brush is :solid | :edge { 0 } else { @ends[Int(brush) - 1] }, @ends[Int(brush)])
}

// Returns the index in `pixels` at which a piece's begin.
pub inline fn Art.piece_start(self, index: u16) -> u16 {
  if index == 0 { 0 } else { @pieces[index - 1].end }
}

pub inline fn Art.quad_start(self, index: u16) -> Int {
  Int(@solid_and_partial_pixels) + Int(index) * quad_size
}

// Writes the kind of each pixel of a row that isn't transparent.
pub fn Art.label_row(self, y: Int, edit kinds: [Kind]) {
  proved require @is_valid()
  claim every x in 0..kinds.size {
    if @patch.kind(x, y) == :transparent {
      kinds[x] == (old kinds)[x]
    } else {
      kinds[x] == @patch.kind(x, y)
    }
  } by {
    visible_pixel_is_owned(self, x, y)
  }

  for b, brush in Brush.all {
    invariant @has_labeled(old kinds, kinds, y, b, 0)

    (first, last) = @rows(brush, y, y + 1)
    for i in first..last {
      invariant @has_labeled(old kinds, kinds, y, b, i)

      @label_stroke(brush, i, edit kinds)
      prove every x in 0..kinds.size {
        @cut(b, i).takes(@patch, x, y) == (@owner(x, y) == (b, i))
      } by {
        stroke_owns_what_it_takes(self, b, i, x, y)
      }
    }
  }
}

// Writes the kind of the pixels that one piece or quad takes.
fn Art.label_stroke(self, brush: Brush, index: u16, edit kinds: [Kind]) {
  spec cut = @cut(Int(brush), index)

  proved require @is_valid(), @has(Int(brush), index)
  claim every x in 0..kinds.size {
    if cut.takes(@patch, x, cut.y) { kinds[x] == brush.kind() } else { kinds[x] == (old kinds)[x] }
  }

  claim cut.brush == brush

  proof stroke_has_its_cut(self, Int(brush), index)
  kind: Kind = match brush {
    :solid | :team_solid => :solid
    :partial | :edge => :partial
    :team_partial | :team_edge => :team_partial
  }

  if brush.is_edge() {
    for k, pixel in @pixels[@quad_start(index)..@quad_start(index + 1)] {
      invariant every x in 0..kinds.size {
        kinds[x]
          == if x < cut.x + k and cut.takes(@patch, x, cut.y) { kind } else { (old kinds)[x] }
      }

      if color.alpha(pixel) > 0 { kinds[Int(@quads[index].x) + k] = kind }
    }
  } else {
    kinds[@pieces[index].x..][..@pieces[index].end - @piece_start(index)].fill(kind)
  }
}

// Like `range`, for just the rows top..bottom.
pub inline fn Art.rows(self, brush: Brush, top: Int, bottom: Int) -> (u16, u16) {
  claim if @is_valid() {
    @splits_at(Int(brush), result.0, top) and @splits_at(Int(brush), result.1, bottom)
  }

  proof if @is_valid() { ends_split_rows(self, Int(brush), top, bottom) }

  (first, last) = @range(brush)
  (
    if top <= @bounds.top { first } else { @first_from(brush, top) },
    if bottom >= @bounds.bottom { last } else { @first_from(brush, bottom) },
  )
}

inline fn Art.first_from(self, brush: Brush, y: Int) -> u16 {
  claim if @is_valid() { @splits_at(Int(brush), result, y) }

  (first, last) = @range(brush)
  above = if brush.is_edge() {
    @quads[first..last].partition_point(quad => quad.y < y)
  } else {
    @pieces[first..last].partition_point(piece => piece.y < y)
  }

  proof if @is_valid() { neighbors_split_rows(self, Int(brush), first + above, y) }
  first + u16(above)
}
