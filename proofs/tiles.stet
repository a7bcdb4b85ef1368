// Why a picture's tiles are each at the right index, and its solid bounds hold all of them.

part of tiles

spec fn is_tile_of(tile: Tile, picture: Picture, columns: Int, index: Int) -> Bool {
  opaque

  columns > 0 and any patch: Patch {
    patch.picture == picture and is_patch_at(patch, columns, index) and tile.is_of(patch)
  }
}

spec fn is_patch_at(patch: Patch, columns: Int, index: Int) -> Bool {
  columns > 0
    and patch.left == index % columns * tile_size
    and patch.top == index / columns * tile_size
}

proof fn new_tile_is_of(tile: Tile, patch: Patch, columns: Int, index: Int) {
  require tile.is_of(patch), is_patch_at(patch, columns, index)
  claim is_tile_of(tile, patch.picture, columns, index)

  unfold is_tile_of(tile, patch.picture, columns, index)
}

proof fn tile_is_of_its_patch(tile: Tile, patch: Patch, columns: Int, column: Int, row: Int) {
  require 0 <= column < columns,
    0 <= row,
    is_tile_of(tile, patch.picture, columns, row * columns + column)
  require patch.left == column * tile_size, patch.top == row * tile_size
  claim tile.is_of(patch)

  prove (row * columns + column) / columns == row and (row * columns + column) % columns == column

  unfold is_tile_of(tile, patch.picture, columns, row * columns + column)
}

// Whether `solid` has each solid pixel of the first `count` tiles.
spec fn holds_solid(solid: Rect, picture: Picture, columns: Int, count: Int) -> Bool {
  opaque

  every x: Int, y: Int {
    if color.alpha(picture.pixel(x, y)) == 255 and y / tile_size * columns + x / tile_size < count {
      solid.has(x, y)
    }
  }
}

proof fn first_tile_is_held(tile: Tile, picture: Picture, columns: Int, solid: Rect) {
  spec patch = Patch { picture, left: 0, top: 0 }

  require tile.is_of(patch), columns > 0, picture.width <= columns * tile_size
  require every x: Int, y: Int {
    if tile.body.bounds.rect().has(x, y) { solid.has(x, y) }
  }

  claim holds_solid(solid, picture, columns, 1)

  prove holds_solid(solid, picture, columns, 0) by {
    unfold holds_solid(solid, picture, columns, 0)
  }

  one_more_is_held(tile, patch, columns, 0, solid, solid)
}

proof fn one_more_is_held(
  tile: Tile,
  patch: Patch,
  columns: Int,
  index: Int,
  before: Rect,
  solid: Rect,
) {
  spec (picture, bounds) = (patch.picture, tile.body.bounds)

  require tile.is_of(patch),
    is_patch_at(patch, columns, index),
    picture.width <= columns * tile_size
  require holds_solid(before, picture, columns, index)
  require every x: Int, y: Int {
    if before.has(x, y)
        or (bounds.left <= x - patch.left < bounds.right
          and bounds.top <= y - patch.top < bounds.bottom) {
      solid.has(x, y)
    }
  }

  claim holds_solid(solid, picture, columns, index + 1)

  body.bounds_hold_solid(tile.body, patch)
  prove every x: Int, y: Int {
    if color.alpha(picture.pixel(x, y)) == 255
        and y / tile_size * columns + x / tile_size == index {
      solid.has(x, y)
    }
  } by {
    prove index / columns == y / tile_size and index % columns == x / tile_size
    prove patch.kind(x - patch.left, y - patch.top) == cuts.solid by {
      unfold patch.kind(x - patch.left, y - patch.top)
    }
  }

  unfold holds_solid(before, picture, columns, index)
  unfold holds_solid(solid, picture, columns, index + 1)
}

proof fn all_solid_is_held(solid: Rect, picture: Picture, columns: Int, rows: Int) {
  require picture.width <= columns * tile_size, picture.height <= rows * tile_size
  require holds_solid(solid, picture, columns, columns * rows)
  claim every x: Int, y: Int {
    if color.alpha(picture.pixel(x, y)) == 255 { solid.has(x, y) }
  } by {
    prove (y / tile_size + 1) * columns <= rows * columns
    unfold holds_solid(solid, picture, columns, columns * rows)
  }
}
