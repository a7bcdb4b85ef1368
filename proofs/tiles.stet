// Why a picture's tiles are each at the right index, and its solid bounds hold all of them.

part of tiles

spec fn is_tile_of(tile: Tile, picture: Picture, columns: Int, index: Int) -> Bool {
  opaque

  columns > 0 and any patch: Patch {
    patch.picture == picture and is_patch_at(patch, columns, index) and tile.is_of(patch)
  }
}

spec fn is_patch_at(patch: Patch, columns: Int, index: Int) -> Bool {
  columns > 0
    and patch.left == index % columns * tile_size
    and patch.top == index / columns * tile_size
}

// Whether `solid` has each solid pixel of the first `count` tiles.
spec fn holds_solid(solid: Rect, picture: Picture, columns: Int, count: Int) -> Bool {
  opaque

  every x: Int, y: Int {
    if color.alpha(picture.pixel(x, y)) == 255 and y / tile_size * columns + x / tile_size < count {
      solid.has(x, y)
    }
  }
}

proof fn first_tile_is_held(tile: Tile, picture: Picture, columns: Int, solid: Rect) {
  spec patch = Patch { picture, left: 0, top: 0 }

  require tile.is_of(patch), columns > 0, picture.width <= columns * tile_size
  require every x: Int, y: Int {
    if tile.body.bounds.rect().has(x, y) { solid.has(x, y) }
  }

  claim holds_solid(solid, picture, columns, 1)
}

proof fn one_more_is_held(
  tile: Tile,
  patch: Patch,
  columns: Int,
  index: Int,
  before: Rect,
  solid: Rect,
) {
  spec (picture, bounds) = (patch.picture, tile.body.bounds)

  require tile.is_of(patch),
    is_patch_at(patch, columns, index),
    picture.width <= columns * tile_size
  require holds_solid(before, picture, columns, index)
  require every x: Int, y: Int {
    if before.has(x, y)
        or (bounds.left <= x - patch.left < bounds.right
          and bounds.top <= y - patch.top < bounds.bottom) {
      solid.has(x, y)
    }
  }

  claim holds_solid(solid, picture, columns, index + 1)

  prove every x: Int, y: Int {
    if color.alpha(picture.pixel(x, y)) == 255
        and y / tile_size * columns + x / tile_size == index {
      solid.has(x, y)
    }
  } by {
    prove patch.kind(x - patch.left, y - patch.top) == :solid
  }
}
