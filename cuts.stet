// Finds the runs in one tile of a picture, and cuts them to the sizes that are drawn in one step.

part proofs/cuts

import masks
import ./block { block_size, quad_size }
import ./color { Pixel }
import ./geometry { Length }

// A sprite is divided into square tiles, so that a position within one fits in a byte.
pub const tile_size = 128

pub data Picture { width: Length, height: Length, pixels: [Pixel], team_mask: [Bool] }

// The pixel at (x, y), which is transparent outside the picture. All that's claimed of drawing and
// of collisions is in terms of this and `is_marked`.
pub spec fn Picture.pixel(self, x: Int, y: Int) -> Pixel {
  opaque

  claim if not (0 <= x < @width and 0 <= y < @height) { result == 0 }

  if 0 <= x < @width and 0 <= y < @height { @pixels.get(y * @width + x) else 0 } else { 0 }
}

pub spec fn Picture.is_marked(self, x: Int, y: Int) -> Bool {
  opaque

  0 <= x < @width and 0 <= y < @height and @team_mask.get(y * @width + x) == true
}

// The part of a picture whose top left corner is the pixel (left, top).
pub data Patch { picture: Picture, left: Length, top: Length }

pub fn Patch.width(self) -> Int { min(@picture.width - @left, tile_size) }
pub fn Patch.height(self) -> Int { min(@picture.height - @top, tile_size) }

pub spec fn Patch.has(self, x: Int, y: Int) -> Bool {
  0 <= x < tile_size
    and 0 <= y < tile_size
    and @left + x < @picture.width
    and @top + y < @picture.height
}

pub spec fn Patch.pixel(self, x: Int, y: Int) -> Pixel { @picture.pixel(@left + x, @top + y) }

pub spec fn Patch.is_marked(self, x: Int, y: Int) -> Bool {
  @picture.is_marked(@left + x, @top + y)
}

pub inline fn Patch.row(self, y: Int) -> [Pixel] {
  claim result.size == @width()
  claim every x in 0..result.size {
    if @has(x, y) { result[x] == @pixel(x, y) }
  }

  start = (@top + y) * @picture.width + @left
  @picture.pixels[start..start + @width()]
}

const no_marks = [false; tile_size]

pub inline fn Patch.marks(self, y: Int) -> [Bool] {
  claim result.size == @width()
  claim every x in 0..result.size {
    if @has(x, y) { result[x] == @is_marked(x, y) }
  }

  if @picture.team_mask.is_empty() { return no_marks[..@width()] }

  start = (@top + y) * @picture.width + @left
  @picture.team_mask[start..start + @width()]
}

// How a cut is drawn. The first four take up to a block of one run. A soft edge's runs would leave
// a block nearly empty, so the last two take a quad, and four of those are blended at once.
pub type Brush = solid | team_solid | partial | team_partial | edge | team_edge

// Lists and proofs go by a brush's number. Those from `first_edge` on are the edges.
pub const brush_count = Brush.all.size
pub const first_edge = Int(Brush.edge)

pub fn Brush.is_solid(self) -> Bool { self is :solid | :team_solid }
pub fn Brush.is_edge(self) -> Bool { self is :edge | :team_edge }

// The pixels of row y from x onward. A team's solid cut has some marked pixel, and may have others.
// An edge's cut takes just the partly transparent ones that are marked as its first is.
pub data Cut { x: u8, y: u8, length: u8, brush: Brush }

// The kind of run that a pixel is in. Only a partly transparent one's depends on the team mask.
pub type Kind = transparent | solid | partial | team_partial

pub spec fn Patch.kind(self, x: Int, y: Int) -> Kind {
  opaque

  claim if result != :transparent { @has(x, y) }

  alpha = color.alpha(@pixel(x, y))
  if alpha == 0 or not @has(x, y) { return :transparent }
  if alpha == 255 { return :solid }
  if @is_marked(x, y) { :team_partial } else { :partial }
}

// The kind of pixel that it draws.
pub spec fn Brush.kind(self) -> Kind {
  match self {
    :solid | :team_solid => :solid
    :partial | :edge => :partial
    :team_partial | :team_edge => :team_partial
  }
}

pub spec fn Cut.takes(self, patch: Patch, x: Int, y: Int) -> Bool {
  y == @y and @x <= x < @x + @length and patch.kind(x, y) == @brush.kind()
}

// Whether its brush suits the pixels that it lies on.
pub spec fn Cut.fits(self, patch: Patch) -> Bool {
  1 <= @length <= block_size
    and patch.has(@x + @length - 1, @y)
    and patch.kind(@x, @y) == @brush.kind()
    and (if @brush.is_edge() {
      @length == min(quad_size, patch.width() - @x)
    } else {
      every x in Int(@x)..@x + @length {
        patch.kind(x, @y) == @brush.kind() and not (@brush is :solid and patch.is_marked(x, @y))
      }
    })
}

// Whether the two are in reading order, and take no pixel twice.
pub spec fn Cut.is_before(self, later: Cut) -> Bool {
  @y < later.y
    or (@y == later.y and (@brush.kind() != later.brush.kind() or @x + @length <= later.x))
}

pub spec fn is_taken(patch: Patch, cuts: [Cut], x: Int, y: Int) -> Bool {
  opaque

  any i in 0..cuts.size { cuts[i].takes(patch, x, y) }
}

pub spec fn are_in_order(cuts: [Cut]) -> Bool {
  every j in 0..cuts.size {
    every i in 0..j { cuts[i].is_before(cuts[j]) }
  }
}

// Whether each pixel that isn't transparent is taken by just one of the cuts, whose brush suits it.
pub spec fn Patch.is_cut_into(self, cuts: [Cut]) -> Bool {
  (every cut in cuts { cut.fits(self) }) and are_in_order(cuts) and @takes_rows(cuts, tile_size)
}

pub spec fn Patch.takes_rows(self, cuts: [Cut], rows: Int) -> Bool {
  every y in 0..rows {
    every x in 0..tile_size { @kind(x, y) == :transparent or is_taken(self, cuts, x, y) }
  }
}

// A block of bytes is compared at once, which one of Kinds isn't, so a row is scanned as bytes.
inline fn Kind.byte(self) -> u8 { u8(Int(self)) }

const transparent = Kind.transparent.byte()
const solid = Kind.solid.byte()
const partial = Kind.partial.byte()
const team_partial = Kind.team_partial.byte()

// Returns the cuts in reading order. Two of the same brush never overlap, even as whole quads.
pub simd fn Patch.cuts(self) -> List<Cut> {
  claim @is_cut_into(result)

  var cuts = List<Cut>(), kinds = [transparent; tile_size + block_size]
  var is_marked = [false; tile_size + block_size]
  width = @width()
  for y in 0..@height() {
    invariant every cut in cuts { cut.fits(self) and cut.y < y }
    invariant are_in_order(cuts), @takes_rows(cuts, y)
    invariant every at in max(width, 0)..kinds.size { kinds[at] == transparent }

    (row, marks) = (@row(y), @marks(y))
    is_marked[..width].copy_from(marks)
    for x in 0..width {
      invariant every at in 0..x { kinds[at] == @kind(at, y).byte() }

      alpha = color.alpha(row[x])
      blended = if marks[x] { team_partial } else { partial }
      kinds[x] = if alpha == 0 { transparent } else if alpha == 255 { solid } else { blended }
    }

    var x = 0
    while x < width {
      invariant 0 <= x, @is_cut_up_to(cuts, kinds, x, y)

      spec (cuts_before, kinds_before) = (cuts, kinds)
      kind = kinds[x]
      var length = (~masks.bitmask_x16(k => kinds[x + k] == kind)).trailing_zeros()
      prove 1 <= length <= block_size
      prove every at in x..x + length { kinds[at] == kind }
      if kind == solid {
        has_marks = masks.bitmask_x16(k => is_marked[x + k]).trailing_zeros() < length
        prove has_marks or every at in x..x + length { not is_marked[at] }
        cuts.push(Cut {
          x: u8(x),
          y: u8(y),
          length: u8(length),
          brush: if has_marks { :team_solid } else { :solid },
        })
      } else if kind != transparent and length > 2 * quad_size {
        cuts.push(Cut {
          x: u8(x),
          y: u8(y),
          length: u8(length),
          brush: if kind == partial { :partial } else { :team_partial },
        })
      } else if kind != transparent {
        cuts.push(Cut {
          x: u8(x),
          y: u8(y),
          length: u8(min(quad_size, width - x)),
          brush: if kind == partial { :edge } else { :team_edge },
        })

        length = min(length, quad_size)
        for taken in x + length..x + quad_size {
          if kinds[taken] == kind { kinds[taken] = transparent }
        }
      }

      proof if kind != transparent {
        cutting_goes_on(self, cuts_before, kinds_before, cuts[cuts.size - 1], kinds, length)
      }

      x += length
    }
  }

  cuts
}
