// A sprite as a grid of tiles. Most sprites are a single tile.

import ./art { Art }
import ./body { Body, Shape }
import ./cuts { Patch, Picture, tile_size }
import ./geometry { Frame, Length, Rect, nowhere }

// The same runs, laid out once for drawing and once for collisions.
pub data Tile { art: Art, body: Body }

fn Tile.new(patch: Patch) -> Tile {
  cuts = patch.cuts()
  Tile { art: Art.new(patch, cuts), body: Body.new(cuts, proof_only(patch)) }
}

pub type Tiles {
  // The tiles are in reading order. Keeping the first here saves most sprites a cache miss, and
  // it's in an array so that it can be prefetched.
  head: [Tile; 1],
  others: List<Tile>,
  columns: u32,
  rows: u32,
  solid: [u32; 4],
}

pub fn Tiles.new(picture: Picture) -> Tiles {
  if picture.pixels.is_empty() {
    nothing = Patch { picture: Picture { ..picture, width: 0, height: 0 }, left: 0, top: 0 }
    return Tiles { head: [Tile.new(nothing)], others: [], columns: 1, rows: 1, solid: [0; 4] }
  }

  (columns, rows) = (picture.width.ceil_div(tile_size), picture.height.ceil_div(tile_size))
  first = Tile.new(Patch { picture, left: 0, top: 0 })
  var solid = nowhere.union(first.body.bounds.rect())
  others = List.filled_by(columns * rows - 1, i => {
    (left, top) = ((i + 1) % columns * tile_size, (i + 1) / columns * tile_size)
    tile = Tile.new(Patch { picture, left, top })
    place = Frame { x: left, y: top, mirror_x: false, mirror_y: false }
    solid = solid.union(place.to_screen(tile.body.bounds.rect()))
    tile
  })

  if solid.is_empty() { solid = nowhere }
  Tiles {
    head: [first],
    others,
    columns: u32(columns),
    rows: u32(rows),
    solid: [u32(solid.left), u32(solid.top), u32(solid.right), u32(solid.bottom)],
  }
}

pub inline fn Tiles.first(self) -> read Tile { @head[0] }

pub inline fn Tiles.prefetch(self) {
  @head.prefetch(0)
  @solid.prefetch(0)
}

pub inline fn Tiles.is_single(self) -> Bool { @others.is_empty() }

// The smallest rectangle around the solid pixels.
pub inline fn Tiles.solid_bounds(self) -> Rect {
  Rect { left: @solid[0], top: @solid[1], right: @solid[2], bottom: @solid[3] }
}

// A tile at its place on the screen.
pub data Part { tile: read Tile, frame: Frame }

pub inline fn Part.shape(self) -> Shape { @tile.body.at(@frame) }

// Goes through some rows and columns of tiles. Those of a row come from left to right on the
// screen.
pub type Walk {
  tiles: read Tiles,
  frame: Frame,
  first_column: Int,
  last_column: Int,
  end_row: Int,
  column: Int,
  row: Int,
}

// Walks over the tiles that may have a part of the screen's `area`.
pub inline fn Tiles.parts_in(self, frame: Frame, area: Rect) -> Walk {
  Rect { left, top, right, bottom } = @grid_in(frame, area)
  (first_column, last_column) = if frame.mirror_x { (right - 1, left) } else { (left, right - 1) }
  Walk {
    tiles: self,
    frame,
    first_column,
    last_column,
    end_row: bottom,
    column: first_column,
    row: top,
  }
}

// Returns the columns and rows of those tiles.
inline fn Tiles.grid_in(self, frame: Frame, area: Rect) -> Rect {
  if @is_single() { return Rect { left: 0, top: 0, right: 1, bottom: 1 } }

  whole = Rect { left: 0, top: 0, right: Int(@columns) * tile_size, bottom: Int(@rows) * tile_size }
  shared = frame.to_screen(whole).intersection(area)
  if shared.is_empty() { return Rect { left: 0, top: 0, right: 1, bottom: 0 } }

  Rect { left, top, right, bottom } = frame.from_screen(shared)
  Rect {
    left: left / tile_size,
    top: top / tile_size,
    right: (right - 1) / tile_size + 1,
    bottom: (bottom - 1) / tile_size + 1,
  }
}

pub inline fn Walk.next(edit self) -> Part? {
  if @row >= @end_row { return none }

  (column, row) = (@column, @row)
  if column == @last_column {
    (@column, @row) = (@first_column, row + 1)
  } else {
    @column += if @frame.mirror_x { -1 } else { 1 }
  }

  Part { tile: @tiles.tile(column, row), frame: @frame.part(column * tile_size, row * tile_size) }
}

inline fn Tiles.tile(self, column: Int, row: Int) -> read Tile {
  index = row * Int(@columns) + column
  if index == 0 { @first() } else { @others[index - 1] }
}
