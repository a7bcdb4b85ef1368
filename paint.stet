// The loops that put a layer's runs on a canvas.

import ./block { Block, block_size }
import ./color { Pixel }
import ./geometry { Rect }
import ./layer { Layer }

// Says which part of a sprite is drawn, and where. Its pixel (x, y) goes to the canvas's pixel at
// the index `origin + y * stride + x`.
pub data View { visible: Rect, origin: Int, stride: Int }

pub simd fn copy_runs(edit canvas: [Pixel], layer: Layer, view: View) {
  paint(edit canvas, layer, view, (over, _) => over)
}

pub simd fn blend_runs(edit canvas: [Pixel], layer: Layer, view: View) {
  paint(edit canvas, layer, view, (over, under) => block.blend(over, under))
}

pub simd fn copy_team_runs(edit canvas: [Pixel], layer: Layer, view: View, team: Pixel) {
  paint(edit canvas, layer, view, (over, _) => block.tint(over, team))
}

pub simd fn blend_team_runs(edit canvas: [Pixel], layer: Layer, view: View, team: Pixel) {
  paint(edit canvas, layer, view, (over, under) => block.blend(block.tint(over, team), under))
}

// Replaces the canvas's pixels under the visible runs with `combine(layer's, canvas's)`.
inline fn paint(
  edit canvas: [Pixel],
  layer: Layer,
  view: View,
  combine: fn(Block, Block) -> Block,
) {
  area = layer.bounds.intersection(view.visible)
  if area.is_empty() { return }

  var next: Int = layer.first_pixel(area.top)
  for span in layer.rows(area.top, area.bottom) {
    left = max(Int(span.left), area.left)
    right = min(Int(span.right), area.right)
    from = next + (left - Int(span.left))
    next += Int(span.right) - Int(span.left)
    if left >= right { continue }

    to = view.origin + Int(span.y) * view.stride + left
    paint_run(edit canvas[to..], layer.pixels[from..], right - left, combine)
  }
}

// Paints the first `length` pixels. Most runs are short, so the last few pixels are done as a whole
// block too, and those past the end are stored back as they were.
inline fn paint_run(
  edit canvas: [Pixel],
  pixels: [Pixel],
  length: Int,
  combine: fn(Block, Block) -> Block,
) {
  var at = 0
  while length - at > block_size {
    block.store(edit canvas, at, combine(block.load(pixels, at), block.load(canvas, at)))
    at += block_size
  }

  over = block.load(pixels, at)
  if at <= canvas.size - block_size {
    under = block.load(canvas, at)
    block.store(edit canvas, at, block.splice(combine(over, under), i32(length - at), under))
  } else {
    // There's no room for a block in the canvas's last few pixels.
    var under = [u32(0); block_size]
    under[..length - at].copy_from(canvas[at..length])
    painted = combine(over, under)
    canvas[at..length].copy_from(painted[..length - at])
  }
}
