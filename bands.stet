// Draws many sprites one band of the canvas at a time. A band fits in a core's cache, where the
// whole canvas doesn't, and different cores can draw different bands.

part proofs/bands

import masks
import parallel
import ./color { Pixel }
import ./geometry { Frame, Length, Rect, x_of, y_of }
import ./overlap { Figure }
import ./paint
import ./sprites { Placed, drawn_in_turn }

// Each sprite has a bit for each band.
const most_bands = 64

// With fewer pixels than this to draw, sharing them among the cores costs more than it saves.
const fewest_pixels = 100_000

// Draws the part of a figure that's in `clip`, which has to be within the canvas.
pub inline fn draw_one(
  edit canvas: [Pixel],
  width: Length,
  figure: Figure,
  team: Pixel,
  clip: Rect,
) {
  proved require clip.is_on_canvas(width, canvas.size)
  claim every at in 0..canvas.size {
    (x, y, under) = (x_of(at, width), y_of(at, width), (old canvas)[at])
    canvas[at] == if clip.has(x, y) { figure.drawn(x, y, team, under) } else { under }
  }

  if figure.tiles.only_part(figure.frame) is some(part) {
    paint.draw(edit canvas, width, part.tile.art, part.frame, team, clip)
    return
  }

  var parts = figure.parts_in(clip)
  while parts.next() is some(part) {
    decreases parts.remaining()
    invariant parts.is_over(figure.tiles, figure.frame)
    invariant every at in 0..canvas.size {
      (x, y, under) = (x_of(at, width), y_of(at, width), (old canvas)[at])
      canvas[at]
        == if clip.has(x, y) and not parts.is_ahead(x, y) {
          figure.drawn(x, y, team, under)
        } else {
          under
        }
    }

    paint.draw(edit canvas, width, part.tile.art, part.frame, team, clip)
  }
}

// Draws a scene's sprites in order. `clip` has to be within the canvas.
pub fn draw_all(edit canvas: [Pixel], width: Length, clip: Rect, scene: [Placed], teams: [Pixel]) {
  proved require clip.is_on_canvas(width, canvas.size)
  claim has_drawn(old canvas, canvas, width, 0, clip, scene, teams, scene.size)

  if not is_worth_sharing(scene, clip) {
    for i, placed in scene {
      invariant has_drawn(old canvas, canvas, width, 0, clip, scene, teams, i)

      figure = placed.figure()
      draw_one(edit canvas, width, figure, team_of(teams, i), clip)
    }

    return
  }

  height = band_height(width, clip.bottom - clip.top)
  reaches = parallel.filled_by(
    scene.size,
    i => bands_of(scene[i].rect().intersection(clip), clip.top, height),
  )

  edit rows = canvas[clip.top * width..clip.bottom * width]
  spec before = rows
  rows.parallel_chunks(height * width, (start, edit band) => {
    invariant every at in 0..rows.size {
      rows[at]
        == if at < start {
          goal(width, clip, scene, teams, clip.top * width + at, before[at])
        } else {
          before[at]
        }
    }

    draw_band(edit band, start, width, height, clip, scene, teams, reaches)
  })

  proof rows_hold_clip(width, clip, canvas.size)
}

// Draws the band that begins `start` pixels after the clip's first row does.
inline fn draw_band(
  edit band: [Pixel],
  start: Int,
  width: Length,
  height: Length,
  clip: Rect,
  scene: [Placed],
  teams: [Pixel],
  reaches: [u64],
) {
  proved require is_band(start, band.size, width, height, clip),
    are_reaches(reaches, scene, clip, height)
  claim terminates
  claim every at in 0..band.size {
    band[at] == goal(width, clip, scene, teams, clip.top * width + start + at, (old band)[at])
  }

  (top, number) = (clip.top + start / width, start / width / height)
  band_clip = Rect { ..clip, top: 0, bottom: band.size / width }
  proof band_has_its_rows(start, band.size, width, height, clip, reaches, scene)
  var from = 0, found = [0; members_at_once + 64]
  while from < scene.size {
    decreases scene.size - from
    invariant 0 <= from <= scene.size,
      has_drawn(old band, band, width, top, band_clip, scene, teams, from)

    spec first = from
    size = more_members(reaches, number, edit from, edit found)
    members = found[..size]
    for at, i in members {
      invariant has_drawn(
        old band,
        band,
        width,
        top,
        band_clip,
        scene,
        teams,
        past(found, first, at),
      )

      // A tile has to arrive before its runs can be asked for.
      if members.get(at + 4) is some(later) { scene[later].figure().tiles.prefetch() }
      if members.get(at + 1) is some(next) { scene[next].figure().tiles.first().art.prefetch() }

      proof others_are_skipped(
        old band,
        band,
        width,
        top,
        band_clip,
        scene,
        teams,
        past(found, first, at),
        i,
      )
      figure = scene[i].figure()
      in_band = Figure { ..figure, frame: Frame { ..figure.frame, y: figure.frame.y - top } }
      draw_one(edit band, width, in_band, team_of(teams, i), band_clip)
    }

    proof others_are_skipped(
      old band,
      band,
      width,
      top,
      band_clip,
      scene,
      teams,
      past(found, first, size),
      from,
    )
  }

  proof band_meets_goal(old band, band, start, width, height, clip, scene, teams)
}

inline fn team_of(teams: [Pixel], i: Int) -> Pixel {
  if teams.is_empty() { color.white } else { teams[i] }
}

inline fn is_worth_sharing(scene: [Placed], clip: Rect) -> Bool {
  claim if result { not clip.is_empty() }

  var pixels = 0
  for placed in scene {
    area = placed.rect().intersection(clip)
    if not area.is_empty() {
      pixels += (area.right - area.left) * (area.bottom - area.top)
    }

    if pixels >= fewest_pixels { return true }
  }

  false
}

// A sprite costs more in two bands than in one, so they're as high as they can be while there are
// eight of them and each is about a megabyte at most.
fn band_height(width: Length, height: Length) -> Length {
  max(min(height.ceil_div(8), (1 << 18).ceil_div(width)), max(height.ceil_div(most_bands), 32))
}

// Returns a bit for each band that an area reaches, if the first begins at the row `top`.
inline fn bands_of(area: Rect, top: Int, height: Length) -> u64 {
  claim every band in 0..most_bands {
    if is_in_band(area, top, height, band) { has_bit(result, band) }
  }

  if area.is_empty() { return 0 }

  (first, last) = (u32(area.top - top) / u32(height), u32(area.bottom - 1 - top) / u32(height))

  (u64.max_value() <<% first) & (u64.max_value() >> (most_bands - 1 - last))
}

const members_at_once = 256

// Lists the indexes of some more sprites that reach a band, from the index `from` on, and returns
// how many. They come some at a time, so that nothing is allocated.
simd fn more_members(
  reaches: [u64],
  band: Int,
  edit from: Int,
  edit members: [Int; members_at_once + 64],
) -> Size {
  require 0 <= band < most_bands
  proved require 0 <= from <= reaches.size
  claim from > old from or from == reaches.size
  claim old from <= from <= reaches.size,
    band < most_bands,
    are_members(members, result, reaches, band, old from, from)

  var start = from, count = 0
  while start < reaches.size and count < members_at_once {
    invariant from == old from,
      from <= start <= reaches.size,
      are_members(members, count, reaches, band, from, start)

    end = min(start + 64, reaches.size)
    var found: u64 = 0
    for k, reach in reaches[start..end] {
      invariant every bit in 0..64 {
        has_bit(found, bit) == (bit < k and has_bit(reaches[start + bit], band))
      }

      found |= ((reach >> band) & 1) << k
    }

    spec var next = start
    while found != 0 {
      invariant start <= next <= end, are_members(members, count, reaches, band, from, next)
      invariant every i in start..start + 64 {
        has_bit(found, i - start) == (next <= i < end and has_bit(reaches[i], band))
      }

      members[count] = start + masks.first_set_bit(found)
      spec next = members[count] + 1
      count += 1
      found = masks.clear_first_set_bit(found)
    }

    start = end
  }

  from = start
  count
}
