// What a collision reports: how much two sprites overlap, and where.

import ./geometry { Rect, TileRect }

// `count` pixels are solid in both sprites, and `bounds` is the smallest rectangle around them.
pub data Contact { count: Int, bounds: Rect }

// A contact that's measured from the corner of the first of its two shapes.
pub data TileContact { count: u16, bounds: TileRect }
