// Why drawing a tile's pieces and quads in turn gives each visible pixel its color, once.

part of paint

// The canvas as it was before the tile was drawn, and where the tile lies on it.
spec data Job { before: List<Pixel>, width: Int, frame: Frame }

// The tile's pixel that lies on the canvas's pixel `at`.
spec fn View.x(self, at: Int) -> Int { @job.frame.column_at(x_of(at, @job.width)) }
spec fn View.y(self, at: Int) -> Int { @job.frame.row_at(y_of(at, @job.width)) }

spec fn View.shows(self, at: Int) -> Bool {
  @visible.left <= @x(at) < @visible.right and @visible.top <= @y(at) < @visible.bottom
}

// Whether its indexes follow the frame, and what's visible is within the canvas's sides.
spec fn View.fits(self, art: Art) -> Bool {
  opaque

  Job { width, frame, .. } = @job
  art.is_valid()
    and not @visible.is_empty()
    and @mirror_x == frame.mirror_x
    and @origin == frame.y * width + frame.x
    and @stride == (if frame.mirror_y { -width } else { width })
    and if @mirror_x {
      0 <= frame.x + 1 - @visible.right and frame.x - @visible.left < width
    } else {
      0 <= frame.x + @visible.left and frame.x + @visible.right <= width
    }
}

spec fn View.is_open(self, art: Art) -> Bool {
  @visible.left == art.bounds.left
    and @visible.right == art.bounds.right
    and @visible.right - @visible.left + quad_size <= @job.width
}

spec fn View.goal(self, art: Art, at: Int, under: Pixel) -> Pixel {
  color.drawn(art.patch.pixel(@x(at), @y(at)), art.patch.is_marked(@x(at), @y(at)), @team, under)
}

// Whether the canvas has just the pixels of earlier brushes, and of b's strokes before `index`.
spec fn View.has_drawn(self, canvas: [Pixel], art: Art, b: Int, index: Int) -> Bool {
  opaque

  claim if result { canvas.size == @job.before.size }

  canvas.size == @job.before.size and every at in 0..canvas.size {
    canvas[at]
      == if @is_drawn(art, b, index, at) {
        @goal(art, at, @job.before[at])
      } else {
        @job.before[at]
      }
  }
}

spec fn View.is_drawn(self, art: Art, b: Int, index: Int, at: Int) -> Bool {
  owner = art.owner(@x(at), @y(at))
  @shows(at) and (owner.0 < b or (owner.0 == b and owner.1 < index))
}

proof fn bounds_hold_visible(art: Art, x: Int, y: Int) {
  spec is_in_tile = 0 <= x < tile_size and 0 <= y < tile_size

  require art.is_valid()

  claim (art.patch.kind(x, y) == :transparent)
    == (not is_in_tile or color.alpha(art.patch.pixel(x, y)) == 0)
  claim art.patch.kind(x, y) == :transparent
    or (art.bounds.left <= x < art.bounds.right and art.bounds.top <= y < art.bounds.bottom)
}

proof fn nothing_is_drawn(view: View, art: Art, area: Rect) {
  spec (width, frame) = (view.job.width, view.job.frame)

  require art.is_valid(), view.mirror_x == frame.mirror_x, view.origin == frame.y * width + frame.x
  require view.stride == (if frame.mirror_y { -width } else { width }),
    not view.visible.is_empty(),
    0 <= area.left,
    area.right <= width
  require view.visible.left
    == if frame.mirror_x { frame.x + 1 - area.right } else { area.left - frame.x }
  require view.visible.right
    == if frame.mirror_x { frame.x + 1 - area.left } else { area.right - frame.x }

  claim view.fits(art), view.has_drawn(view.job.before, art, 0, 0)
}

proof fn all_is_drawn(canvas: [Pixel], view: View, art: Art) {
  require art.is_valid(), view.has_drawn(canvas, art, brush_count, 0)
  claim every at in 0..canvas.size {
    canvas[at]
      == if view.shows(at) and art.patch.kind(view.x(at), view.y(at)) != :transparent {
        view.goal(art, at, view.job.before[at])
      } else {
        view.job.before[at]
      }
  } by {
    visible_pixel_is_owned(art, view.x(at), view.y(at))
  }
}

proof fn no_strokes_are_drawn(canvas: [Pixel], view: View, art: Art, b: Int) {
  require art.is_valid(),
    0 <= b < brush_count,
    art.first(b) == art.end(b),
    view.has_drawn(canvas, art, b, 0)
  claim view.has_drawn(canvas, art, b + 1, 0)

  prove every at in 0..canvas.size {
    view.is_drawn(art, b, 0, at) == view.is_drawn(art, b + 1, 0, at)
  } by {
    visible_pixel_is_owned(art, view.x(at), view.y(at))
  }
}

proof fn rows_above_are_hidden(
  canvas: [Pixel],
  view: View,
  art: Art,
  b: Int,
  first: Int,
  last: Int,
) {
  require art.is_valid(),
    0 <= b < brush_count,
    view.has_drawn(canvas, art, b, 0),
    view.visible.top < view.visible.bottom
  require art.splits_at(b, first, view.visible.top), art.splits_at(b, last, view.visible.bottom)
  claim view.has_drawn(canvas, art, b, first), first <= last

  prove every at in 0..canvas.size {
    view.is_drawn(art, b, 0, at) == view.is_drawn(art, b, first, at)
  } by {
    visible_pixel_is_owned(art, view.x(at), view.y(at))
  }
}

proof fn rows_below_are_hidden(canvas: [Pixel], view: View, art: Art, b: Int, last: Int) {
  require art.is_valid(),
    0 <= b < brush_count,
    view.has_drawn(canvas, art, b, last),
    art.splits_at(b, last, view.visible.bottom)
  claim view.has_drawn(canvas, art, b + 1, 0)

  prove every at in 0..canvas.size {
    view.is_drawn(art, b, last, at) == view.is_drawn(art, b + 1, 0, at)
  } by {
    visible_pixel_is_owned(art, view.x(at), view.y(at))
  }
}

// An index that's counted along a visible part of a row is that of the pixel which lies there.
proof fn row_has_its_pixels(view: View, art: Art, at: Int, y: Int) {
  spec x = view.column_on(at, y)

  require view.fits(art), 0 <= at

  claim if view.visible.left <= x < view.visible.right { view.x(at) == x and view.y(at) == y }
  claim if view.y(at) == y { view.x(at) == x }

  Job { width, frame, .. } = view.job
  (across, down) = (
    if frame.mirror_x { frame.x - x } else { frame.x + x },
    if frame.mirror_y { frame.y - y } else { frame.y + y },
  )
  prove at == down * width + across
}

proof fn brush_suits_pixel(kept: Pixel, patch: Patch, cut: Cut, k: Int, team: Pixel, under: Pixel) {
  spec (pixel, is_marked) = (patch.pixel(cut.x + k, cut.y), patch.is_marked(cut.x + k, cut.y))

  require is_kept(kept, patch, cut, k)

  claim brushed(cut.brush, kept, team, under)
    == if cut.takes(patch, cut.x + k, cut.y) {
      color.drawn(pixel, is_marked, team, under)
    } else {
      under
    }

  unfold is_kept(kept, patch, cut, k)
  alpha_comes_back(pixel, team)
}

proof fn alpha_comes_back(pixel: Pixel, team: Pixel) {
  claim color.alpha(pixel & 0x00ff_ffff) == 0
  claim if color.alpha(pixel) == 255 {
    (color.tint(pixel & 0x00ff_ffff, team) | 0xff00_0000) == color.tint(pixel, team)
  }
}

// A stroke gives the pixels that it owns their color, and leaves any others that it lies on.
proof fn stroke_does_its_part(view: View, art: Art, b: Int, index: Int, at: Int, under: Pixel) {
  spec cut = art.cut(b, index)
  spec x = view.column_on(at, cut.y)
  spec is_its_own = view.shows(at) and art.owner(view.x(at), view.y(at)) == (b, index)
  spec painted = brushed(cut.brush, art.pixel(art.start(b, index) + x - cut.x), view.team, under)

  require view.fits(art),
    art.has(b, index),
    0 <= at,
    view.visible.top <= cut.y < view.visible.bottom

  claim is_its_own
    == (view.visible.left <= x < view.visible.right and cut.takes(art.patch, x, cut.y))
  claim if is_its_own { painted == view.goal(art, at, under) }
  claim if 0 <= x - cut.x < size_of(cut) and not cut.takes(art.patch, x, cut.y) { painted == under }

  row_has_its_pixels(view, art, at, cut.y)
  stroke_has_its_cut(art, b, index)
  stroke_owns_what_it_takes(art, b, index, view.x(at), view.y(at))
  if 0 <= x - cut.x < size_of(cut) {
    brush_suits_pixel(
      art.pixel(art.start(b, index) + x - cut.x),
      art.patch,
      cut,
      x - cut.x,
      view.team,
      under,
    )
  }
}

// The block at `start` got the visible pixels of a stroke, which are `length` from the tile's
// `left`.
proof fn one_more_is_drawn(
  before: [Pixel],
  canvas: [Pixel],
  view: View,
  art: Art,
  brush: Brush,
  index: Int,
  start: Int,
  kept: Block,
  left: Int,
  length: Int,
) {
  spec b = Int(brush)
  spec cut = art.cut(b, index)

  require view.fits(art),
    art.has(b, index),
    view.visible.top <= cut.y < view.visible.bottom,
    view.has_drawn(before, art, b, index)
  require left == max(cut.x, view.visible.left),
    left + length == min(cut.x + size_of(cut), view.visible.right)
  require start == view.row_start(cut.y) + if view.mirror_x { 1 - block_size - left } else { left }
  require every k in 0..block_size { kept[k] == art.pixel(art.start(b, index) + left - cut.x + k) }
  require is_stamped(before, canvas, start, kept, length, brush, view)

  claim view.has_drawn(canvas, art, b, index + 1)

  stroke_has_its_cut(art, b, index)
  prove every at in 0..canvas.size {
    canvas[at]
      == if view.is_drawn(art, b, index + 1, at) {
        view.goal(art, at, view.job.before[at])
      } else {
        view.job.before[at]
      }
  } by {
    stroke_does_its_part(view, art, b, index, at, before[at])
  }
}

spec fn View.along_quad(self, art: Art, b: Int, index: Int, at: Int) -> Int {
  @column_on(at, art.cut(b, index).y) - art.cut(b, index).x
}

proof fn quads_are_apart(view: View, art: Art, b: Int, index: Int, other: Int, at: Int) {
  require view.fits(art),
    view.is_open(art),
    b >= first_edge,
    art.has(b, index),
    art.has(b, other),
    index != other
  claim not (0 <= view.along_quad(art, b, index, at) < quad_size
    and 0 <= view.along_quad(art, b, other, at) < quad_size)

  stroke_has_its_cut(art, b, index)
  stroke_has_its_cut(art, b, other)
  strokes_are_in_order(art, b, min(index, other), max(index, other))
}

// The quads first..end are blended at once, and the last of them fills any spare lanes.
proof fn more_quads_are_drawn(
  before: [Pixel],
  canvas: [Pixel],
  view: View,
  art: Art,
  brush: Brush,
  first: Int,
  end: Int,
  kept: Block,
  quads: [Quad; 4],
) {
  spec b = Int(brush)

  require view.fits(art), view.is_open(art), brush.is_edge(), view.has_drawn(before, art, b, first)
  require art.first(b) <= first < end <= min(first + 4, art.end(b)), end <= art.quads.size
  require every i in first..end { view.visible.top <= art.cut(b, i).y < view.visible.bottom }
  require every q in 0..4 { quads[q] == art.quads[min(first + q, end - 1)] }
  require every k in 0..block_size {
    kept[k] == art.pixel(art.start(b, min(first + k / quad_size, end - 1)) + k % quad_size)
  }

  require is_blended(before, canvas, kept, quads, brush, view)

  claim view.has_drawn(canvas, art, b, end)

  prove every at in 0..canvas.size {
    canvas[at]
      == if view.is_drawn(art, b, end, at) {
        view.goal(art, at, view.job.before[at])
      } else {
        view.job.before[at]
      }
  } by {
    (lane, owner) = (view.last_lane(quads, at), art.owner(view.x(at), view.y(at)))
    index = min(first + lane / quad_size, end - 1)
    is_owned = view.shows(at) and owner.0 == b and first <= owner.1 < end
    if is_owned {
      stroke_does_its_part(view, art, b, owner.1, at, before[at])
      stroke_has_its_cut(art, b, owner.1)
    }

    if lane >= 0 {
      stroke_does_its_part(view, art, b, index, at, before[at])
      stroke_has_its_cut(art, b, index)
      if is_owned and owner.1 != index { quads_are_apart(view, art, b, index, owner.1, at) }
    }
  }
}
