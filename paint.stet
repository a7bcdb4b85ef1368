// The loops that put a tile's runs on a canvas.

part proofs/paint

import ./art {
  Art, Quad, is_kept, size_of, stroke_has_its_cut, stroke_owns_what_it_takes, strokes_are_in_order,
  visible_pixel_is_owned,
}
import ./block { Block, block_size, quad_size }
import ./color { Pixel }
import ./cuts { Brush, Cut, Patch, brush_count, first_edge, tile_size }
import ./geometry { Frame, Length, Rect, x_of, y_of }

// Says which part of a tile is drawn, and where. Its pixel (x, y) goes to the canvas's pixel at
// the index `origin + y * stride + x`, or `- x` if it's mirrored.
data View {
  visible: Rect,
  origin: Int where -(1 << 57) <= it <= 1 << 57,
  stride: Int where -(1 << 31) <= it <= 1 << 31,
  mirror_x: Bool,
  team: Pixel,
  job: ProofOnly<Job>,
}

spec fn View.row_start(self, y: Int) -> Int {
  opaque

  @origin + y * @stride
}

// The tile's x that goes to the canvas's pixel `at`, from its row y.
spec fn View.column_on(self, at: Int, y: Int) -> Int {
  if @mirror_x { @row_start(y) - at } else { at - @row_start(y) }
}

// Returns the lowest index that `size` pixels from (x, y) onward go to.
inline fn View.index(self, x: u8, y: u8, size: u8) -> Int {
  claim result == @row_start(y) + if @mirror_x { 1 - size - x } else { x }

  if @mirror_x {
    @origin + 1 - Int(size) + Int(y) * @stride - Int(x)
  } else {
    @origin + Int(y) * @stride + Int(x)
  }
}

// Draws the part of a tile that's in `clip`, which has to be within the canvas.
pub simd fn draw(
  edit canvas: [Pixel],
  width: Length,
  art: Art,
  frame: Frame,
  team: Pixel,
  clip: Rect,
) {
  proved require art.is_valid(), clip.is_on_canvas(width, canvas.size)
  claim every at in 0..canvas.size {
    (x, y) = (frame.column_at(x_of(at, width)), frame.row_at(y_of(at, width)))
    canvas[at]
      == if clip.has(x_of(at, width), y_of(at, width))
          and 0 <= x < tile_size
          and 0 <= y < tile_size {
            color.drawn(art.patch.pixel(x, y), art.patch.is_marked(x, y), team, (old canvas)[at])
          } else {
            (old canvas)[at]
          }
  } by {
    bounds_hold_visible(art, frame.column_at(x_of(at, width)), frame.row_at(y_of(at, width)))
  }

  whole = frame.to_screen(art.bounds.rect())
  area = whole.intersection(clip)
  if area.is_empty() { return }

  view = View {
    visible: frame.from_screen(area),
    origin: frame.y * width + frame.x,
    stride: if frame.mirror_y { -width } else { width },
    mirror_x: frame.mirror_x,
    team,
    job: proof_only(Job { before: canvas, width, frame }),
  }

  proof nothing_is_drawn(view, art, area)

  // Whole blocks reach past the ends of the runs, and store back what they found there. So they
  // need room in the canvas, and a row's last quad mustn't reach the next row's first.
  is_open = area.left == whole.left
    and area.right == whole.right
    and area.right - area.left + quad_size <= width
    and area.top * width + area.left >= block_size
    and (area.bottom - 1) * width + area.right + block_size <= canvas.size

  // Each direction gets its own copy of the loops.
  if not is_open {
    draw_with_clipping(edit canvas, art, view)
  } else if view.mirror_x {
    draw_open(edit canvas, art, View { ..view, mirror_x: true })
  } else {
    draw_open(edit canvas, art, View { ..view, mirror_x: false })
  }

  proof all_is_drawn(canvas, view, art)
}

spec fn colored_pixel(brush: Brush, kept: Pixel, team: Pixel) -> Pixel {
  opaque

  match brush {
    :solid | :partial | :edge => kept
    :team_solid => if color.alpha(kept) >= 128 {
      kept
    } else {
      color.tint(kept, team) | 0xff00_0000
    }
    :team_partial | :team_edge => color.tint(kept, team)
  }
}

// What a brush makes of one kept pixel and the one that's under it.
spec fn brushed(brush: Brush, kept: Pixel, team: Pixel, under: Pixel) -> Pixel {
  over = colored_pixel(brush, kept, team)
  if brush.is_solid() { over } else { color.blend(over, under) }
}

// The lane that the canvas's pixel `at` gets, from `size` lanes that are stored at `start`.
spec fn View.lane(self, at: Int, start: Int, size: Int) -> Int {
  if @mirror_x { start + size - 1 - at } else { at - start }
}

// Returns what a brush makes of the tile's pixels, before they're mirrored.
inline fn colored(brush: Brush, pixels: Block, team: Pixel) -> Block {
  claim every k in 0..block_size { result[k] == colored_pixel(brush, pixels[k], team) }

  match brush {
    :solid | :partial | :edge => pixels
    :team_solid => block.tint_marked(pixels, team)
    :team_partial | :team_edge => block.tint(pixels, team)
  }
}

inline fn draw_open(edit canvas: [Pixel], art: Art, view: View) {
  proved require view.fits(art), view.is_open(art), view.has_drawn(canvas, art, 0, 0)
  claim view.has_drawn(canvas, art, brush_count, 0)

  draw_pieces(edit canvas, art, :solid, view)
  draw_pieces(edit canvas, art, :team_solid, view)
  draw_pieces(edit canvas, art, :partial, view)
  draw_pieces(edit canvas, art, :team_partial, view)
  draw_quads(edit canvas, art, :edge, view)
  draw_quads(edit canvas, art, :team_edge, view)
}

inline fn draw_pieces(edit canvas: [Pixel], art: Art, brush: Brush, view: View) {
  spec b = Int(brush)

  proved require view.fits(art),
    view.is_open(art),
    not brush.is_edge(),
    view.has_drawn(canvas, art, b, 0)
  claim view.has_drawn(canvas, art, b + 1, 0)

  if art.range(brush).0 == art.range(brush).1 {
    proof no_strokes_are_drawn(canvas, view, art, b)
    return
  }

  (first, last) = art.rows(brush, view.visible.top, view.visible.bottom)
  pixels = art.pixels[..]
  var start = art.piece_start(first)
  for i, piece in art.pieces[first..last] {
    invariant start == art.start(b, first + i), view.has_drawn(canvas, art, b, first + i)

    spec before = canvas
    proof stroke_has_its_cut(art, b, first + i)
    at = view.index(piece.x, piece.y, block_size)
    length = i32(piece.end) - i32(start)

    // A blend has so many instructions that the processor can't look far enough ahead by itself.
    if brush is :partial {
      canvas.prefetch(at + 4 * view.stride + block_size / 2)
      pixels.prefetch(Int(start) + 16 * block_size)
    }

    kept = block.load(pixels, start)
    stamp(edit canvas, at, kept, length, brush, view)
    proof one_more_is_drawn(before, canvas, view, art, brush, first + i, at, kept, piece.x, length)
    start = piece.end
  }
}

// Whether just the first `length` of `pixels` were put on the block of the canvas at `start`.
spec fn is_stamped(
  before: [Pixel],
  after: [Pixel],
  start: Int,
  pixels: Block,
  length: Int,
  brush: Brush,
  view: View,
) -> Bool {
  after.size == before.size and every at in 0..after.size {
    k = view.lane(at, start, block_size)
    after[at]
      == if 0 <= k < min(length, block_size) {
        brushed(brush, pixels[k], view.team, before[at])
      } else {
        before[at]
      }
  }
}

inline fn stamp(
  edit canvas: [Pixel],
  at: Int,
  pixels: Block,
  length: i32,
  brush: Brush,
  view: View,
) {
  claim is_stamped(old canvas, canvas, at, pixels, length, brush, view)

  block.store(edit canvas, at, painted(pixels, length, block.load(canvas, at), brush, view))
}

// Returns `under` with the first `length` of `pixels` on it, from its far end if they're mirrored.
inline fn painted(pixels: Block, length: i32, under: Block, brush: Brush, view: View) -> Block {
  claim every at in 0..block_size {
    k = view.lane(at, 0, block_size)
    result[at]
      == if k < length { brushed(brush, pixels[k], view.team, under[at]) } else { under[at] }
  }

  upright = colored(brush, pixels, view.team)
  over = if view.mirror_x { block.reversed(upright) } else { upright }
  mixed = if brush.is_solid() { over } else { block.blend(over, under) }
  if view.mirror_x {
    block.splice_end(mixed, length, under)
  } else {
    block.splice(mixed, length, under)
  }
}

inline fn draw_quads(edit canvas: [Pixel], art: Art, brush: Brush, view: View) {
  spec b = Int(brush)

  proved require view.fits(art),
    view.is_open(art),
    brush.is_edge(),
    view.has_drawn(canvas, art, b, 0)
  claim view.has_drawn(canvas, art, b + 1, 0)

  if art.range(brush).0 == art.range(brush).1 { return }

  (first, last) = art.rows(brush, view.visible.top, view.visible.bottom)
  proof rows_above_are_hidden(canvas, view, art, b, first, last)
  (quads, pixels) =
    (art.quads[first..last], art.pixels[art.quad_start(first)..art.quad_start(last)])
  var i = 0
  while i + 4 <= quads.size {
    // The canvas has just the quads before this one.
    invariant 0 <= i <= quads.size, view.has_drawn(canvas, art, b, first + i)

    spec before = canvas
    (kept, four) =
      (block.load(pixels, i * quad_size), [quads[i], quads[i + 1], quads[i + 2], quads[i + 3]])
    blend_four(edit canvas, kept, four, brush, view)
    proof more_quads_are_drawn(
      before,
      canvas,
      view,
      art,
      brush,
      first + i,
      first + i + 4,
      kept,
      four,
    )
    i += 4
  }

  // The last quad fills the spare lanes too, which only stores the same pixels again.
  if i < quads.size {
    spec before = canvas
    (j, k) = (min(i + 1, quads.size - 1), quads.size - 1)
    rest = block.load_quads(pixels, i * quad_size, j * quad_size, k * quad_size, k * quad_size)
    four = [quads[i], quads[j], quads[k], quads[k]]
    blend_four(edit canvas, rest, four, brush, view)
    proof more_quads_are_drawn(before, canvas, view, art, brush, first + i, last, rest, four)
  }
}

// The pixel of a quad that lands on the canvas's pixel `at`, if that's from 0 to 3.
spec fn View.along(self, quad: Quad, at: Int) -> Int { @column_on(at, quad.y) - quad.x }

// Whether each of the canvas's pixels was blended with that of the last quad on it, if any is.
spec fn is_blended(
  before: [Pixel],
  after: [Pixel],
  pixels: Block,
  quads: [Quad; 4],
  brush: Brush,
  view: View,
) -> Bool {
  after.size == before.size and every at in 0..after.size {
    lane = view.last_lane(quads, at)
    after[at]
      == if lane >= 0 { brushed(brush, pixels[lane], view.team, before[at]) } else { before[at] }
  }
}

spec fn View.last_lane(self, quads: [Quad; 4], at: Int) -> Int {
  (a, b, c, d) =
    (@along(quads[0], at), @along(quads[1], at), @along(quads[2], at), @along(quads[3], at))
  if 0 <= d < quad_size { return 12 + d }
  if 0 <= c < quad_size { return 8 + c }
  if 0 <= b < quad_size { return 4 + b }
  if 0 <= a < quad_size { a } else { -1 }
}

inline fn blend_four(
  edit canvas: [Pixel],
  pixels: Block,
  quads: [Quad; 4],
  brush: Brush,
  view: View,
) {
  proved require brush.is_edge()
  claim is_blended(old canvas, canvas, pixels, quads, brush, view)

  a = view.index(quads[0].x, quads[0].y, quad_size)
  b = view.index(quads[1].x, quads[1].y, quad_size)
  c = view.index(quads[2].x, quads[2].y, quad_size)
  d = view.index(quads[3].x, quads[3].y, quad_size)
  upright = colored(brush, pixels, view.team)
  over = if view.mirror_x { block.reversed_quads(upright) } else { upright }
  mixed = block.blend(over, block.load_quads(canvas, a, b, c, d))
  prove every q in 0..4 {
    every k in 0..quad_size {
      mixed[4 * q + k] == brushed(
        brush,
        pixels[4 * q + if view.mirror_x { 3 - k } else { k }],
        view.team,
        canvas[[a, b, c, d][q] + k],
      )
    }
  }

  block.store_quads(edit canvas, a, b, c, d, mixed)
}

// Draws a tile that crosses a side of the clip or is near an end of the canvas, by clipping each
// piece and quad.
simd fn draw_with_clipping(edit canvas: [Pixel], art: Art, view: View) {
  proved require view.fits(art), view.has_drawn(canvas, art, 0, 0)
  claim view.has_drawn(canvas, art, brush_count, 0)

  draw_clipped(edit canvas, art, :solid, view)
  draw_clipped(edit canvas, art, :team_solid, view)
  draw_clipped(edit canvas, art, :partial, view)
  draw_clipped(edit canvas, art, :team_partial, view)
  draw_clipped(edit canvas, art, :edge, view)
  draw_clipped(edit canvas, art, :team_edge, view)
}

inline fn draw_clipped(edit canvas: [Pixel], art: Art, brush: Brush, view: View) {
  spec b = Int(brush)

  proved require view.fits(art), view.has_drawn(canvas, art, b, 0)
  claim view.has_drawn(canvas, art, b + 1, 0)

  (first, last) = art.rows(brush, view.visible.top, view.visible.bottom)
  for i in first..last {
    invariant view.has_drawn(canvas, art, b, i)

    spec before = canvas
    proof stroke_has_its_cut(art, b, i)
    (x, y, start, end) = if brush.is_edge() {
      (art.quads[i].x, art.quads[i].y, art.quad_start(i), art.quad_start(i + 1))
    } else {
      (art.pieces[i].x, art.pieces[i].y, Int(art.piece_start(i)), Int(art.pieces[i].end))
    }

    left = max(Int(x), view.visible.left)
    length = min(Int(x) + end - start, view.visible.right) - left
    if length <= 0 { continue }

    pixels = block.load(art.pixels, start + left - Int(x))
    at = view.index(u8(left), y, block_size)
    if 0 <= at <= canvas.size - block_size {
      stamp(edit canvas, at, pixels, i32(length), brush, view)
    } else {
      stamp_at_end(edit canvas, at, pixels, i32(length), brush, view)
    }

    proof one_more_is_drawn(before, canvas, view, art, brush, i, at, pixels, left, length)
  }

  proof rows_below_are_hidden(canvas, view, art, b, last)
}

// Like `stamp`, for a block that reaches past an end of the canvas.
inline fn stamp_at_end(
  edit canvas: [Pixel],
  at: Int,
  pixels: Block,
  length: i32,
  brush: Brush,
  view: View,
) {
  claim is_stamped(old canvas, canvas, at, pixels, length, brush, view)

  (low, high) = (max(at, 0), min(at + block_size, canvas.size))
  var under = [u32(0); block_size]
  under[low - at..high - at].copy_from(canvas[low..high])
  canvas[low..high].copy_from(painted(pixels, length, under, brush, view)[low - at..high - at])
}
