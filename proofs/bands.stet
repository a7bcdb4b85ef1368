// Why drawing in bands gives the pixels of drawing each sprite in turn.

part of bands

// Whether the first `count` sprites have been drawn on some rows, which begin at the screen's
// `top`.
pub spec fn has_drawn(
  before: [Pixel],
  after: [Pixel],
  width: Int,
  top: Int,
  clip: Rect,
  scene: [Placed],
  teams: [Pixel],
  count: Int,
) -> Bool {
  after.size == before.size and every at in 0..after.size {
    (x, y) = (x_of(at, width), y_of(at, width))
    after[at]
      == if clip.left <= x < clip.right and clip.top <= y < clip.bottom {
        drawn_in_turn(scene, teams, count, x, top + y, before[at])
      } else {
        before[at]
      }
  }
}

// Whether a sprite has no pixel in the clip of some rows, which begin at the screen's `top`.
spec fn misses(placed: Placed, top: Int, clip: Rect) -> Bool {
  max(placed.x, clip.left) >= min(placed.x + placed.sprite.width, clip.right)
    or max(placed.y, top + clip.top) >= min(placed.y + placed.sprite.height, top + clip.bottom)
}

proof fn others_are_skipped(
  before: [Pixel],
  after: [Pixel],
  width: Int,
  top: Int,
  clip: Rect,
  scene: [Placed],
  teams: [Pixel],
  from: Int,
  to: Int,
) {
  require 0 <= from <= to <= scene.size,
    has_drawn(before, after, width, top, clip, scene, teams, from)
  require every i in from..to { misses(scene[i], top, clip) }
  decreases to
  claim has_drawn(before, after, width, top, clip, scene, teams, to)

  if from < to {
    others_are_skipped(before, after, width, top, clip, scene, teams, from, to - 1)
  }
}

// What the canvas's pixel `at` has to become.
spec fn goal(
  width: Int,
  clip: Rect,
  scene: [Placed],
  teams: [Pixel],
  at: Int,
  under: Pixel,
) -> Pixel {
  (x, y) = (x_of(at, width), y_of(at, width))
  if clip.left <= x < clip.right and clip.top <= y < clip.bottom {
    drawn_in_turn(scene, teams, scene.size, x, y, under)
  } else {
    under
  }
}

spec fn is_in_band(area: Rect, top: Int, height: Int, band: Int) -> Bool {
  not area.is_empty()
    and area.top < top + band * height + height
    and top + band * height < area.bottom
}

// Whether each sprite has the bit of each band that it reaches.
spec fn are_reaches(reaches: [u64], scene: [Placed], clip: Rect, height: Int) -> Bool {
  opaque

  reaches.size == scene.size and every i in 0..scene.size {
    every band in 0..most_bands {
      has_bit(reaches[i], band)
        or misses_rows(
          scene[i],
          clip,
          clip.top + band * height,
          min(clip.top + band * height + height, clip.bottom),
        )
    }
  }
}

spec fn misses_rows(placed: Placed, clip: Rect, top: Int, bottom: Int) -> Bool {
  max(placed.x, clip.left) >= min(placed.x + placed.sprite.width, clip.right)
    or max(placed.y, top) >= min(placed.y + placed.sprite.height, bottom)
}

// Whether some pixels are a chunk of the clip's rows.
spec fn is_band(start: Int, size: Int, width: Int, height: Int, clip: Rect) -> Bool {
  all = clip.bottom * width - clip.top * width
  0 <= clip.left < clip.right <= width
    and 0 <= clip.top
    and height > 0
    and 0 <= start < all
    and start % (height * width) == 0
    and size == min(height * width, all - start)
}

proof fn band_is_whole_rows(start: Int, size: Int, width: Int, height: Int, clip: Rect) {
  spec (first, rows) = (start / width, size / width)

  require is_band(start, size, width, height, clip)

  claim start == first * width, size == rows * width, first == first / height * height, first >= 0
  claim rows == min(height, clip.bottom - clip.top - first), rows > 0

  number = start / (height * width)
  prove start == number * height * width
  prove first == number * height
}

proof fn band_has_its_rows(
  start: Int,
  size: Size,
  width: Length,
  height: Int,
  clip: Rect,
  reaches: [u64],
  scene: [Placed],
) {
  spec (top, number) = (clip.top + start / width, start / width / height)
  spec band_clip = Rect { ..clip, top: 0, bottom: size / width }

  require is_band(start, size, width, height, clip), are_reaches(reaches, scene, clip, height)

  claim band_clip.is_on_canvas(width, size), reaches.size == scene.size
  claim if number < most_bands {
    every i in 0..scene.size {
      has_bit(reaches[i], number) or misses(scene[i], top, band_clip)
    }
  }

  band_is_whole_rows(start, size, width, height, clip)
}

proof fn band_meets_goal(
  before: [Pixel],
  after: [Pixel],
  start: Int,
  width: Length,
  height: Int,
  clip: Rect,
  scene: [Placed],
  teams: [Pixel],
) {
  spec top = clip.top + start / width

  require is_band(start, after.size, width, height, clip), after.size <= 1 << 56
  require has_drawn(
    before,
    after,
    width,
    top,
    Rect { ..clip, top: 0, bottom: after.size / width },
    scene,
    teams,
    scene.size,
  )

  claim every at in 0..after.size {
    after[at] == goal(width, clip, scene, teams, clip.top * width + start + at, before[at])
  } by {
    band_is_whole_rows(start, after.size, width, height, clip)
    geometry.index_has_one_place(
      clip.top * width + start + at,
      width,
      x_of(at, width),
      top + y_of(at, width),
    )
  }
}

proof fn rows_hold_clip(width: Int, clip: Rect, size: Int) {
  require width > 0
  claim every at in 0..size {
    if clip.top <= y_of(at, width) < clip.bottom { clip.top * width <= at < clip.bottom * width }
  }
}

// The index after that of the first k members, which are `from` or later.
spec fn past(members: [Int], from: Int, k: Int) -> Int {
  if 0 < k <= members.size { members[k - 1] + 1 } else { from }
}

// Whether the first `count` members are, in order, all the sprites of from..to that reach a band.
spec fn are_members(
  members: [Int],
  count: Int,
  reaches: [u64],
  band: Int,
  from: Int,
  to: Int,
) -> Bool {
  0 <= count <= members.size and 0 <= from and to <= reaches.size and every k in 0..count + 1 {
    next = if k == count { to } else { members[k] }
    from <= past(members, from, k) <= next <= to
      and (k == count or next < to)
      and every i in past(members, from, k)..next { not has_bit(reaches[i], band) }
  }
}
