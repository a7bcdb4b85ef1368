// A sprite as a grid of tiles. Most sprites are a single tile.

import ./art { Art }
import ./body { Body }
import ./cuts { Patch, Picture, tile_size }
import ./geometry { Frame, Length, Rect, nowhere }

// The same runs, laid out once for drawing and once for collisions.
pub data Tile { art: Art, body: Body }

fn Tile.new(patch: Patch) -> Tile {
  cuts = patch.cuts()
  Tile { art: Art.new(patch, cuts), body: Body.new(cuts, proof_only(patch)) }
}

pub type Tiles {
  // The tiles are in reading order. Keeping the first here saves most sprites a cache miss, and
  // it's in an array so that it can be prefetched.
  head: [Tile; 1],
  others: List<Tile>,
  columns: u32,
  rows: u32,
  solid: [u32; 4],
}

pub fn Tiles.new(picture: Picture) -> Tiles {
  if picture.pixels.is_empty() {
    nothing = Patch { picture: Picture { ..picture, width: 0, height: 0 }, left: 0, top: 0 }
    return Tiles { head: [Tile.new(nothing)], others: [], columns: 1, rows: 1, solid: [0; 4] }
  }

  (columns, rows) = (picture.width.ceil_div(tile_size), picture.height.ceil_div(tile_size))
  first = Tile.new(Patch { picture, left: 0, top: 0 })
  var solid = nowhere.union(first.body.bounds.rect())
  others = List.filled_by(columns * rows - 1, i => {
    (left, top) = ((i + 1) % columns * tile_size, (i + 1) / columns * tile_size)
    tile = Tile.new(Patch { picture, left, top })
    place = Frame { x: left, y: top, mirror_x: false, mirror_y: false }
    solid = solid.union(place.to_screen(tile.body.bounds.rect()))
    tile
  })

  if solid.is_empty() { solid = nowhere }
  Tiles {
    head: [first],
    others,
    columns: u32(columns),
    rows: u32(rows),
    solid: [u32(solid.left), u32(solid.top), u32(solid.right), u32(solid.bottom)],
  }
}

pub inline fn Tiles.first(self) -> read Tile { @head[0] }

pub inline fn Tiles.prefetch(self) {
  @head.prefetch(0)
  @solid.prefetch(0)
}

pub inline fn Tiles.is_single(self) -> Bool { @others.is_empty() }

// The smallest rectangle around the solid pixels.
pub inline fn Tiles.solid_bounds(self) -> Rect {
  Rect { left: @solid[0], top: @solid[1], right: @solid[2], bottom: @solid[3] }
}

// Visits the tiles that may have a part of the screen's `area`, each with its own frame. Those of a
// row come from left to right on the screen.
pub inline fn Tiles.each_in(self, frame: Frame, area: Rect, visit: fn(Tile, Frame)) {
  _ = @any_in(frame, area, (tile, part) => {
    visit(tile, part)
    false
  })
}

// Like `each_in`, but stops at the first tile that's accepted. Returns whether one was.
pub inline fn Tiles.any_in(
  self,
  frame: Frame,
  area: Rect,
  accept: fn(Tile, Frame) -> Bool,
) -> Bool {
  if @is_single() { return accept(@first(), frame) }

  whole = Rect { left: 0, top: 0, right: Int(@columns) * tile_size, bottom: Int(@rows) * tile_size }
  shared = frame.to_screen(whole).intersection(area)
  if shared.is_empty() { return false }

  Rect { left, top, right, bottom } = frame.from_screen(shared)
  (first_column, last_column) = (left / tile_size, (right - 1) / tile_size)
  for row in top / tile_size..=(bottom - 1) / tile_size {
    for step in 0..=last_column - first_column {
      column = if frame.mirror_x { last_column - step } else { first_column + step }
      part = frame.part(column * tile_size, row * tile_size)
      if accept(@tile(row * Int(@columns) + column), part) { return true }
    }
  }

  false
}

inline fn Tiles.tile(self, index: Int) -> read Tile {
  if index == 0 { @first() } else { @others[index - 1] }
}
