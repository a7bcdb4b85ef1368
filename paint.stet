// The loops that put a layer's runs on a canvas.

import ./block { Block, block_size }
import ./color { Pixel }
import ./geometry { Rect }
import ./layer { Layer }

// Says which part of a sprite is drawn, and where. Its pixel (x, y) goes to the canvas's pixel at
// the index `origin + y * stride + x`.
pub data View { visible: Rect, origin: Int, stride: Int }

const pixels_per_cache_line = 16

// The processor fetches ahead by itself along a row that's wider than this.
const widest_prefetch = 128

// Each row of a small sprite lands on other cache lines, and drawing it mostly means waiting for
// them. Asking for them all first lets those waits overlap.
pub fn prefetch(canvas: [Pixel], view: View) {
  Rect { left, top, right, bottom } = view.visible
  if right - left > widest_prefetch { return }

  for y in top..bottom {
    row = view.origin + y * view.stride
    for x in left..right by pixels_per_cache_line { canvas.prefetch(row + x) }
    canvas.prefetch(row + right - 1)
  }
}

pub simd fn copy_runs(edit canvas: [Pixel], layer: Layer, view: View) {
  paint(edit canvas, layer, view, (over, _) => over)
}

pub simd fn blend_runs(edit canvas: [Pixel], layer: Layer, view: View) {
  paint(edit canvas, layer, view, (over, under) => block.blend(over, under))
}

pub simd fn copy_team_runs(edit canvas: [Pixel], layer: Layer, view: View, team: Pixel) {
  paint(edit canvas, layer, view, (over, _) => block.tint(over, team))
}

pub simd fn blend_team_runs(edit canvas: [Pixel], layer: Layer, view: View, team: Pixel) {
  paint(edit canvas, layer, view, (over, under) => block.blend(block.tint(over, team), under))
}

// Replaces the canvas's pixels under the visible runs with `combine(layer's, canvas's)`.
inline fn paint(
  edit canvas: [Pixel],
  layer: Layer,
  view: View,
  combine: fn(Block, Block) -> Block,
) {
  area = layer.bounds.intersection(view.visible)
  if area.is_empty() { return }

  (pixels, spans) = (layer.pixels[..], layer.rows(area.top, area.bottom))
  View { origin, stride, .. } = view
  is_cut = area.left > layer.bounds.left or area.right < layer.bounds.right
  end = origin + max(area.top * stride, (area.bottom - 1) * stride) + area.right
  var next: Int = layer.first_pixel(area.top)

  // Most sprites are nowhere near a side, and their runs need no tests.
  if not is_cut and end + block_size <= canvas.size {
    for span in spans {
      to = origin + Int(span.y) * stride + Int(span.left)
      length = Int(span.right) - Int(span.left)
      paint_run(edit canvas, to, pixels, next, length, combine)
      next += length
    }

    return
  }

  for span in spans {
    left = max(Int(span.left), area.left)
    length = min(Int(span.right), area.right) - left
    (to, from) = (origin + Int(span.y) * stride + left, next + left - Int(span.left))
    next += Int(span.right) - Int(span.left)
    if length <= 0 { continue }

    if to + length + block_size <= canvas.size {
      paint_run(edit canvas, to, pixels, from, length, combine)
    } else {
      paint_last_run(edit canvas[to..to + length], pixels[from..], combine)
    }
  }
}

// Paints `length` pixels. Most runs are short, so the last few pixels are done as a whole block
// too, and those past the run's end are stored back as they were. The canvas has to have room for
// that.
inline fn paint_run(
  edit canvas: [Pixel],
  to: Int,
  pixels: [Pixel],
  from: Int,
  length: Int,
  combine: fn(Block, Block) -> Block,
) {
  var target = to, source = from, left_over = length
  while left_over > block_size {
    painted = combine(block.load(pixels, source), block.load(canvas, target))
    block.store(edit canvas, target, painted)
    (target, source, left_over) = (target + block_size, source + block_size, left_over - block_size)
  }

  under = block.load(canvas, target)
  painted = combine(block.load(pixels, source), under)
  block.store(edit canvas, target, block.splice(painted, i32(left_over), under))
}

// Paints a run that ends too near the end of the canvas for a whole block to fit.
inline fn paint_last_run(edit run: [Pixel], pixels: [Pixel], combine: fn(Block, Block) -> Block) {
  for at in 0..run.size by block_size {
    count = min(run.size - at, block_size)
    var under = [u32(0); block_size]
    under[..count].copy_from(run[at..at + count])
    painted = combine(block.load(pixels, at), under)
    run[at..at + count].copy_from(painted[..count])
  }
}
