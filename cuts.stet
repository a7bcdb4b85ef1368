// Finds the runs in one tile of a picture, and cuts them to the sizes that are drawn in one step.

import masks
import ./block { block_size, quad_size }
import ./color { Pixel }
import ./geometry { Length }

// A sprite is divided into square tiles, so that a position within one fits in a byte.
pub const tile_size = 128

pub data Picture { width: Length, height: Length, pixels: [Pixel], team_mask: [Bool] }

// The part of a picture whose top left corner is the pixel (left, top).
pub data Patch { picture: Picture, left: Length, top: Length }

pub fn Patch.width(self) -> Int { min(@picture.width - @left, tile_size) }
pub fn Patch.height(self) -> Int { min(@picture.height - @top, tile_size) }

pub inline fn Patch.row(self, y: Int) -> [Pixel] {
  start = (@top + y) * @picture.width + @left
  @picture.pixels[start..start + @width()]
}

const no_marks = [false; tile_size]

pub inline fn Patch.marks(self, y: Int) -> [Bool] {
  if @picture.team_mask.is_empty() { return no_marks[..@width()] }

  start = (@top + y) * @picture.width + @left
  @picture.team_mask[start..start + @width()]
}

// How a cut is drawn. The first four take up to a block of one run. A soft edge's runs would leave
// a block nearly empty, so the last two take a quad, and four of those are blended at once.
pub type Brush = solid | team_solid | partial | team_partial | edge | team_edge

pub fn Brush.is_solid(self) -> Bool { self is :solid | :team_solid }
pub fn Brush.is_edge(self) -> Bool { self is :edge | :team_edge }

// The pixels of row y from x onward. A team's solid cut has some marked pixel, and may have others.
// An edge's cut takes just the partly transparent ones that are marked as its first is.
pub data Cut { x: u8, y: u8, length: u8, brush: Brush }

// What a pixel is, as a byte, so that a block of them can be compared at once.
const transparent: u8 = 0
const solid: u8 = 1
const partial: u8 = 2

// Returns the cuts in reading order. Two of the same brush never overlap, even as whole quads.
pub simd fn Patch.cuts(self) -> List<Cut> {
  var cuts = List<Cut>(), kinds = [transparent; tile_size + block_size]
  var is_marked = [false; tile_size + block_size]
  width = @width()
  for y in 0..@height() {
    (row, marks) = (@row(y), @marks(y))
    is_marked[..width].copy_from(marks)
    for x in 0..width {
      alpha = color.alpha(row[x])
      kinds[x] = if alpha == 0 {
        transparent
      } else if alpha == 255 {
        solid
      } else {
        partial + u8(marks[x])
      }
    }

    var x = 0
    while x < width {
      kind = kinds[x]
      var length = (~masks.bitmask_x16(k => kinds[x + k] == kind)).trailing_zeros()
      if kind == solid {
        has_marks = masks.bitmask_x16(k => is_marked[x + k]).trailing_zeros() < length
        cuts.push(Cut {
          x: u8(x),
          y: u8(y),
          length: u8(length),
          brush: if has_marks { :team_solid } else { :solid },
        })
      } else if kind != transparent and length > 2 * quad_size {
        cuts.push(Cut {
          x: u8(x),
          y: u8(y),
          length: u8(length),
          brush: if kind == partial { :partial } else { :team_partial },
        })
      } else if kind != transparent {
        cuts.push(Cut {
          x: u8(x),
          y: u8(y),
          length: u8(min(quad_size, width - x)),
          brush: if kind == partial { :edge } else { :team_edge },
        })

        length = min(length, quad_size)
        for taken in x + length..x + quad_size {
          if kinds[taken] == kind { kinds[taken] = transparent }
        }
      }

      x += length
    }
  }

  cuts
}
