// A sprite as a grid of tiles. Most sprites are a single tile.

part proofs/tiles

import ./art { Art }
import ./body { Body, Shape }
import ./color { Pixel }
import ./cuts { Patch, Picture, tile_size }
import ./geometry { Frame, Length, Rect, nowhere }

// The same runs, laid out once for drawing and once for collisions.
pub data Tile { art: Art, body: Body }

pub spec fn Tile.is_of(self, patch: Patch) -> Bool {
  @art.is_valid() and @art.patch == patch and @body.is_of(patch)
}

fn Tile.new(patch: Patch) -> Tile {
  claim result.is_of(patch)

  cuts = patch.cuts()
  Tile { art: Art.new(patch, cuts), body: Body.new(cuts, proof_only(patch)) }
}

pub type Tiles {
  // The tiles are in reading order. Keeping the first here saves most sprites a cache miss, and
  // it's in an array so that it can be prefetched.
  head: [Tile; 1],
  others: List<Tile>,
  columns: u32,
  rows: u32,
  solid: [u32; 4],
  pub readonly picture: ProofOnly<Picture>,
}
  claim @columns >= 1, @rows >= 1, @others.size + 1 == @columns * @rows
  claim @columns * tile_size <= 1 << 31, @rows * tile_size <= 1 << 31
  claim @picture.width == 0
    or @picture.height == 0
    or (@picture.width <= @columns * tile_size and @picture.height <= @rows * tile_size)
  claim is_tile_of(@head[0], @picture, @columns, 0)
  claim every i in 0..@others.size { is_tile_of(@others[i], @picture, @columns, i + 1) }
  claim every x: Int, y: Int {
    if color.alpha(@picture.pixel(x, y)) == 255 {
      @solid[0] <= x < @solid[2] and @solid[1] <= y < @solid[3]
    }
  }

// The screen's pixel (x, y) of the picture, if that lies in `frame`.
pub spec fn Tiles.pixel(self, frame: Frame, x: Int, y: Int) -> Pixel {
  @picture.pixel(frame.column_at(x), frame.row_at(y))
}

pub fn Tiles.new(picture: Picture) -> Tiles {
  proved require picture.pixels.size == picture.width * picture.height
  claim result.picture == picture

  if picture.pixels.is_empty() {
    nothing = Tile.new(Patch { picture, left: 0, top: 0 })
    return Tiles {
      head: [nothing],
      others: [],
      columns: 1,
      rows: 1,
      solid: [0; 4],
      picture: proof_only(picture),
    }
  }

  (columns, rows) = (picture.width.ceil_div(tile_size), picture.height.ceil_div(tile_size))
  first = Tile.new(Patch { picture, left: 0, top: 0 })
  var solid = nowhere.union(first.body.bounds.rect())
  proof first_tile_is_held(first, picture, columns, solid)
  var others = List<Tile>()
  others.reserve_exact(columns * rows - 1)
  for index in 1..columns * rows {
    // The bounds hold the solid pixels of the tiles so far.
    invariant others.size == index - 1, holds_solid(solid, picture, columns, index)

    spec before = solid
    (left, top) = (index % columns * tile_size, index / columns * tile_size)
    tile = Tile.new(Patch { picture, left, top })
    place = Frame { x: left, y: top, mirror_x: false, mirror_y: false }
    solid = solid.union(place.to_screen(tile.body.bounds.rect()))
    proof one_more_is_held(tile, Patch { picture, left, top }, columns, index, before, solid)
    others.push(tile)
  }

  if solid.is_empty() { solid = nowhere }
  Tiles {
    head: [first],
    others,
    columns: u32(columns),
    rows: u32(rows),
    solid: [u32(solid.left), u32(solid.top), u32(solid.right), u32(solid.bottom)],
    picture: proof_only(picture),
  }
}

pub inline fn Tiles.first(self) -> read Tile { @head[0] }

pub inline fn Tiles.prefetch(self) {
  @head.prefetch(0)
  @solid.prefetch(0)
}

// Returns the whole picture as one part, if it's a single tile.
pub inline fn Tiles.only_part(self, frame: Frame) -> Part? {
  claim if result is some(part) {
    part.is_of(self, frame) and every x: Int, y: Int { part.has(x, y) or @pixel(frame, x, y) == 0 }
  }

  if @others.is_empty() { @part(frame, 0, 0) } else { none }
}

// The smallest rectangle around the solid pixels.
pub inline fn Tiles.solid_bounds(self) -> Rect {
  Rect { left: @solid[0], top: @solid[1], right: @solid[2], bottom: @solid[3] }
}

// A tile at its place on the screen.
pub data Part { tile: read Tile, frame: Frame, patch: ProofOnly<Patch> }

// Whether the screen's pixel (x, y) is in the tile's square.
pub spec fn Part.has(self, x: Int, y: Int) -> Bool {
  0 <= @frame.column_at(x) < tile_size and 0 <= @frame.row_at(y) < tile_size
}

pub spec fn Part.pixel(self, x: Int, y: Int) -> Pixel {
  @patch.pixel(@frame.column_at(x), @frame.row_at(y))
}

// Whether it's a square of a picture that lies in `frame`.
pub spec fn Part.is_of(self, tiles: Tiles, frame: Frame) -> Bool {
  @tile.is_of(@patch)
    and @patch.picture == tiles.picture
    and @frame.mirror_x == frame.mirror_x
    and @frame.mirror_y == frame.mirror_y
    and frame.column_at(@frame.x) == @patch.left
    and frame.row_at(@frame.y) == @patch.top
}

pub inline fn Part.shape(self) -> Shape {
  proved require @tile.is_of(@patch)
  claim result.is_valid()
  claim every x: Int, y: Int {
    result.has(x, y) == (@has(x, y) and color.alpha(@pixel(x, y)) == 255)
  }

  @tile.body.at(@frame)
}

// Goes through some rows and columns of tiles. Those of a row come from left to right on the
// screen.
pub type Walk {
  pub readonly tiles: read Tiles,
  pub readonly frame: Frame,
  first_column: Int,
  last_column: Int,
  end_row: Int,
  column: Int,
  row: Int,
}
  claim 0 <= @row, @end_row <= @tiles.rows
  claim if @frame.mirror_x {
    0 <= @last_column <= @column <= @first_column < @tiles.columns
  } else {
    0 <= @first_column <= @column <= @last_column < @tiles.columns
  }

// Whether the screen's pixel (x, y) is in a tile that's still to come.
pub spec fn Walk.is_ahead(self, x: Int, y: Int) -> Bool {
  opaque

  (across, down) = (@frame.column_at(x), @frame.row_at(y))
  from = if down < (@row + 1) * tile_size { @column } else { @first_column }
  @row * tile_size <= down < @end_row * tile_size
    and min(from, @last_column) * tile_size <= across < (max(from, @last_column) + 1) * tile_size
}

// How many tiles are still to come.
pub spec fn Walk.remaining(self) -> Int {
  opaque

  claim result >= 0

  across = max(@last_column - @first_column, @first_column - @last_column) + 1
  if @row >= @end_row {
    0
  } else {
    (@end_row - @row - 1) * across + max(@last_column - @column, @column - @last_column) + 1
  }
}

pub spec fn Walk.is_over(self, tiles: Tiles, frame: Frame) -> Bool {
  identical(@tiles, tiles) and @frame == frame
}

// Walks over the tiles that may have a part of the screen's `area`.
pub inline fn Tiles.parts_in(self, frame: Frame, area: Rect) -> Walk {
  claim result.is_over(self, frame)
  claim every x: Int, y: Int {
    if area.has(x, y) and @pixel(frame, x, y) != 0 { result.is_ahead(x, y) }
  }

  Rect { left, top, right, bottom } = @grid_in(frame, area)
  (first_column, last_column) = if frame.mirror_x { (right - 1, left) } else { (left, right - 1) }
  Walk {
    tiles: self,
    frame,
    first_column,
    last_column,
    end_row: bottom,
    column: first_column,
    row: top,
  }
}

// Returns the columns and rows of those tiles.
inline fn Tiles.grid_in(self, frame: Frame, area: Rect) -> Rect {
  claim 0 <= result.left < result.right <= @columns, 0 <= result.top, result.bottom <= @rows
  claim every x: Int, y: Int {
    if area.has(x, y) and @pixel(frame, x, y) != 0 {
      result.left * tile_size <= frame.column_at(x) < result.right * tile_size
        and result.top * tile_size <= frame.row_at(y) < result.bottom * tile_size
    }
  }

  if @others.is_empty() { return Rect { left: 0, top: 0, right: 1, bottom: 1 } }

  whole = Rect { left: 0, top: 0, right: Int(@columns) * tile_size, bottom: Int(@rows) * tile_size }
  shared = frame.to_screen(whole).intersection(area)
  if shared.is_empty() { return Rect { left: 0, top: 0, right: 1, bottom: 0 } }

  Rect { left, top, right, bottom } = frame.from_screen(shared)
  Rect {
    left: left / tile_size,
    top: top / tile_size,
    right: (right - 1) / tile_size + 1,
    bottom: (bottom - 1) / tile_size + 1,
  }
}

pub inline fn Walk.next(edit self) -> Part? {
  claim @is_over(old @tiles, old @frame)
  claim if result is some(part) { part.is_of(@tiles, @frame) }
  claim result is none or @remaining() < (old self).remaining()

  // Each tile comes once.
  claim every x: Int, y: Int {
    if result is some(part) and part.has(x, y) {
      (old self).is_ahead(x, y) and not @is_ahead(x, y)
    } else {
      @is_ahead(x, y) == (old self).is_ahead(x, y) and (result is not none or not @is_ahead(x, y))
    }
  }

  // Those of a row come from left to right.
  claim every x: Int, y: Int, later_x: Int {
    if result is some(part) and part.has(x, y) and @is_ahead(later_x, y) { x < later_x }
  }

  if @row >= @end_row { return none }

  (column, row) = (@column, @row)
  if column == @last_column {
    (@column, @row) = (@first_column, row + 1)
  } else {
    @column += if @frame.mirror_x { -1 } else { 1 }
  }

  @tiles.part(@frame, column, row)
}

inline fn Tiles.part(self, frame: Frame, column: Int, row: Int) -> Part {
  proved require 0 <= column < @columns, 0 <= row < @rows
  claim result.is_of(self, frame),
    result.patch.left == column * tile_size,
    result.patch.top == row * tile_size

  (index, left, top) = (row * Int(@columns) + column, column * tile_size, row * tile_size)
  tile = if index == 0 { @first() } else { @others[index - 1] }
  Part {
    tile,
    frame: frame.part(left, top),
    patch: proof_only(Patch { picture: @picture, left, top }),
  }
}
