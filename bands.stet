// Draws many sprites one band of the canvas at a time. A band fits in a core's cache, where the
// whole canvas doesn't, and different cores can draw different bands.

import masks
import parallel
import ./color { Pixel }
import ./geometry { Frame, Length, Rect, x_of, y_of }
import ./overlap { Figure }
import ./paint

// Each sprite has a bit for each band.
const most_bands = 64

// With fewer pixels than this to draw, sharing them among the cores costs more than it saves.
const fewest_pixels = 100_000

// Draws the part of a figure that's in `clip`, which has to be within the canvas.
pub inline fn draw_one(
  edit canvas: [Pixel],
  width: Length,
  figure: Figure,
  team: Pixel,
  clip: Rect,
) {
  proved require clip.is_on_canvas(width, canvas.size)
  claim every at in 0..canvas.size {
    (x, y, under) = (x_of(at, width), y_of(at, width), (old canvas)[at])
    canvas[at] == if clip.has(x, y) { figure.drawn(x, y, team, under) } else { under }
  }

  if figure.tiles.only_part(figure.frame) is some(part) {
    paint.draw(edit canvas, width, part.tile.art, part.frame, team, clip)
    return
  }

  var parts = figure.parts_in(clip)
  while parts.next() is some(part) {
    invariant parts.is_over(figure.tiles, figure.frame)
    invariant every at in 0..canvas.size {
      (x, y, under) = (x_of(at, width), y_of(at, width), (old canvas)[at])
      canvas[at]
        == if clip.has(x, y) and not parts.is_ahead(x, y) {
          figure.drawn(x, y, team, under)
        } else {
          under
        }
    }

    paint.draw(edit canvas, width, part.tile.art, part.frame, team, clip)
  }
}

// Draws the figures 0..count in order. `rect_at` gives a rectangle around each.
pub inline fn draw_all(
  edit canvas: [Pixel],
  width: Length,
  clip: Rect,
  count: Size,
  rect_at: pure fn(Int) -> Rect,
  figure_at: pure fn(Int) -> Figure,
  team_at: pure fn(Int) -> Pixel,
) {
  if not is_worth_sharing(count, i => rect_at(i).intersection(clip)) {
    for i in 0..count { draw_one(edit canvas, width, figure_at(i), team_at(i), clip) }
    return
  }

  height = band_height(width, clip.bottom - clip.top)
  reaches =
    parallel.filled_by(count, i => bands_of(rect_at(i).intersection(clip), clip.top, height))
  edit rows = canvas[clip.top * width..clip.bottom * width]
  rows.parallel_chunks(height * width, (start, edit band) => {
    top = clip.top + start / width
    band_clip = Rect { ..clip, top: 0, bottom: band.size / width }
    var from = 0, found = [0; members_at_once + 64]
    while from < count {
      size = more_members(reaches, start / width / height, edit from, edit found)
      members = found[..size]
      for at, i in members {
        // A tile has to arrive before its runs can be asked for.
        if members.get(at + 4) is some(later) { figure_at(later).tiles.prefetch() }
        if members.get(at + 1) is some(next) { figure_at(next).tiles.first().art.prefetch() }

        figure = figure_at(i)
        in_band = Figure { ..figure, frame: Frame { ..figure.frame, y: figure.frame.y - top } }
        draw_one(edit band, width, in_band, team_at(i), band_clip)
      }
    }
  })
}

inline fn is_worth_sharing(count: Size, area_at: fn(Int) -> Rect) -> Bool {
  var pixels = 0
  for i in 0..count {
    area = area_at(i)
    if not area.is_empty() {
      pixels += (area.right - area.left) * (area.bottom - area.top)
    }

    if pixels >= fewest_pixels { return true }
  }

  false
}

// A sprite costs more in two bands than in one, so they're as high as they can be while there are
// eight of them and each is about a megabyte at most.
fn band_height(width: Length, height: Length) -> Length {
  max(min(height.ceil_div(8), (1 << 18).ceil_div(width)), max(height.ceil_div(most_bands), 32))
}

// Returns a bit for each band that an area reaches, if the first begins at the row `top`.
inline fn bands_of(area: Rect, top: Int, height: Length) -> u64 {
  if area.is_empty() { return 0 }

  (first, last) = (u32(area.top - top) / u32(height), u32(area.bottom - 1 - top) / u32(height))
  (u64.max_value() <<% first) & (u64.max_value() >> (most_bands - 1 - last))
}

const members_at_once = 256

// Lists the indexes of some more sprites that reach a band, from the index `from` on, and returns
// how many. They come some at a time, so that nothing is allocated.
simd fn more_members(
  reaches: [u64],
  band: Int,
  edit from: Int,
  edit members: [Int; members_at_once + 64],
) -> Size {
  require 0 <= band < most_bands

  var start = from, count = 0
  while start < reaches.size and count < members_at_once {
    end = min(start + 64, reaches.size)
    var found: u64 = 0
    for k, reach in reaches[start..end] { found |= ((reach >> band) & 1) << k }

    while found != 0 {
      members[count] = start + masks.first_set_bit(found)
      count += 1
      found = masks.clear_first_set_bit(found)
    }

    start = end
  }

  from = start
  count
}
