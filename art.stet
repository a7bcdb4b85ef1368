// A tile's copy and blend runs, ready to be drawn. Whatever lies between them is skipped.
//
// The cuts of each brush are kept together, in reading order. So each brush is drawn by a flat
// loop, with no branch that depends on the picture.

import ./block { block_size, quad_size }
import ./color { Pixel }
import ./cuts { Brush, Cut, Patch }
import ./geometry { TileRect, Rect }

// Up to a block of one run. Its pixels begin where those of the piece before it end.
pub data Piece { x: u8, y: u8, end: u16 }

// Four pixels of a row. Any that aren't this brush's to blend are transparent.
pub data Quad { x: u8, y: u8 }

pub type Art {
  // A rectangle around the runs.
  pub readonly bounds: TileRect,
  // For each brush, the index at which its pieces or its quads end.
  ends: [u16; 6],
  solid_and_partial_pixels: u16,
  pub readonly pieces: List<Piece>,
  pub readonly quads: List<Quad>,
  // The pixels of the pieces, then those of the quads, and then padding, so that a block can be
  // read from any of them. A solid pixel's alpha is known, so an alpha of 0 marks it for a team.
  pub readonly pixels: List<Pixel>,
}

pub fn Art.new(patch: Patch, cuts: [Cut]) -> Art {
  // The cuts are put in order of their brushes by counting how much room each brush needs.
  var ends = [0; 6], pixel_ends = [0; 6], bounds = TileRect.empty()
  for cut in cuts {
    ends[Int(cut.brush)] += 1
    pixel_ends[Int(cut.brush)] += if cut.brush.is_edge() { quad_size } else { cut.length }
    bounds = bounds.with_stretch(cut.x, cut.x + cut.length, cut.y)
  }

  var pieces = List.filled(ends[..Int(Brush.edge)].sum(), Piece { x: 0, y: 0, end: 0 })
  var quads = List.filled(ends[Int(Brush.edge)..].sum(), Quad { x: 0, y: 0 })
  var pixels = List.filled(pixel_ends.sum() + block_size - 1, u32(0))
  to_starts(edit ends[..Int(Brush.edge)])
  to_starts(edit ends[Int(Brush.edge)..])
  to_starts(edit pixel_ends)
  solid_and_partial_pixels = u16(pixel_ends[Int(Brush.edge)])

  for cut in cuts {
    Cut { x, y, length, brush } = cut
    (index, start) = (ends[Int(brush)], pixel_ends[Int(brush)])
    (row, marks) = (patch.row(y)[x..x + length], patch.marks(y)[x..x + length])
    edit kept = pixels[start..start + length]
    if brush.is_edge() {
      for k in 0..length {
        is_taken = (color.alpha(row[k]) < 255) & (marks[k] == marks[0])
        kept[k] = if is_taken { row[k] } else { 0 }
      }

      quads[index] = Quad { x, y }
      pixel_ends[Int(brush)] += quad_size
    } else {
      kept.copy_from(row)
      if brush is :team_solid {
        for k in 0..length {
          kept[k] &= if marks[k] { 0x00ff_ffff } else { 0xffff_ffff }
        }
      }

      pieces[index] = Piece { x, y, end: u16(start + length) }
      pixel_ends[Int(brush)] += length
    }

    ends[Int(brush)] += 1
  }

  var short_ends = [u16(0); 6]
  for k, end in ends { short_ends[k] = u16(end) }

  Art { bounds, ends: short_ends, solid_and_partial_pixels, pieces, quads, pixels }
}

// Turns the sizes of some parts into the places where they begin.
fn to_starts(edit sizes: [Int]) {
  var total = 0
  for edit size in sizes { (size, total) = (total, total + size) }
}

// Asks for the start of each list, so that the waits for them overlap.
pub inline fn Art.prefetch(self) {
  @pieces.prefetch(0)
  @quads.prefetch(0)
  for line in 0..8 { @pixels.prefetch(line * block_size) }
}

// Returns the indexes at which a brush's pieces or quads begin and end.
pub inline fn Art.range(self, brush: Brush) -> (u16, u16) {
  (if brush is :solid | :edge { 0 } else { @ends[Int(brush) - 1] }, @ends[Int(brush)])
}

// Returns the index in `pixels` at which a piece's begin.
pub inline fn Art.piece_start(self, index: u16) -> u16 {
  if index == 0 { 0 } else { @pieces[index - 1].end }
}

pub inline fn Art.quad_start(self, index: u16) -> Int {
  Int(@solid_and_partial_pixels) + Int(index) * quad_size
}

// The kind of run that a pixel is in.
pub type Kind = transparent | solid | partial | team_partial

// Writes the kind of each pixel of a row that isn't transparent.
pub fn Art.label_row(self, y: Int, edit kinds: [Kind]) {
  for brush in Brush.all {
    kind: Kind = match brush {
      :solid | :team_solid => :solid
      :partial | :edge => :partial
      :team_partial | :team_edge => :team_partial
    }

    (first, last) = @rows(brush, y, y + 1)
    for i in first..last {
      if brush.is_edge() {
        for k, pixel in @pixels[@quad_start(i)..@quad_start(i + 1)] {
          if color.alpha(pixel) > 0 { kinds[Int(@quads[i].x) + k] = kind }
        }
      } else {
        kinds[@pieces[i].x..][..@pieces[i].end - @piece_start(i)].fill(kind)
      }
    }
  }
}

// Like `range`, for just the rows top..bottom.
pub inline fn Art.rows(self, brush: Brush, top: Int, bottom: Int) -> (u16, u16) {
  (first, last) = @range(brush)
  (
    if top <= @bounds.top { first } else { @first_from(brush, top) },
    if bottom >= @bounds.bottom { last } else { @first_from(brush, bottom) },
  )
}

inline fn Art.first_from(self, brush: Brush, y: Int) -> u16 {
  (first, last) = @range(brush)
  above = if brush.is_edge() {
    @quads[first..last].partition_point(quad => quad.y < y)
  } else {
    @pieces[first..last].partition_point(piece => piece.y < y)
  }

  first + u16(above)
}
