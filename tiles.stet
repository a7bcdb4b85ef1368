// A sprite as a grid of tiles. Most sprites are a single tile.

import ./art { Art }
import ./cuts { Patch, Picture, tile_size }
import ./geometry { Frame, Length, Rect }

pub data Tile { art: Art }

fn Tile.new(patch: Patch) -> Tile { Tile { art: Art.new(patch, patch.cuts()) } }

pub type Tiles {
  // The tiles are in reading order. Keeping the first here saves most sprites a cache miss.
  first: Tile,
  others: List<Tile>,
  columns: Length,
  rows: Length,
}

pub fn Tiles.new(picture: Picture) -> Tiles {
  if picture.pixels.is_empty() {
    nothing = Picture { ..picture, width: 0, height: 0 }
    return Tiles {
      first: Tile.new(Patch { picture: nothing, left: 0, top: 0 }),
      others: [],
      columns: 1,
      rows: 1,
    }
  }

  (columns, rows) = (picture.width.ceil_div(tile_size), picture.height.ceil_div(tile_size))
  others = List.filled_by(columns * rows - 1, i => {
    Tile.new(Patch {
      picture,
      left: (i + 1) % columns * tile_size,
      top: (i + 1) / columns * tile_size,
    })
  })

  Tiles { first: Tile.new(Patch { picture, left: 0, top: 0 }), others, columns, rows }
}

// Visits the tiles that may have a part of the screen's `area`, each with its own frame.
pub inline fn Tiles.each_in(self, frame: Frame, area: Rect, visit: fn(Tile, Frame)) {
  if @others.is_empty() { return visit(@first, frame) }

  whole = Rect { left: 0, top: 0, right: @columns * tile_size, bottom: @rows * tile_size }
  shared = frame.to_screen(whole).intersection(area)
  if shared.is_empty() { return }

  Rect { left, top, right, bottom } = frame.from_screen(shared)
  for row in top / tile_size..=(bottom - 1) / tile_size {
    for column in left / tile_size..=(right - 1) / tile_size {
      visit(@tile(row * @columns + column), frame.part(column * tile_size, row * tile_size))
    }
  }
}

inline fn Tiles.tile(self, index: Int) -> read Tile {
  if index == 0 { @first } else { @others[index - 1] }
}
