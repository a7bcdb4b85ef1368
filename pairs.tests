type Small = Int where -12 <= it <= 12

fn listed(grid: Grid, batch: Int) -> List<Pair> {
  var all = List<Pair>(), cursor = Cursor {}, pairs = no_pairs
  while not grid.is_done(batch, cursor) {
    count = grid.more_pairs(batch, edit cursor, edit pairs)
    all.extend(pairs[..count])
  }

  all
}

test "each overlapping pair is listed" (corners: List<(Small, Small, Small, Small)>) {
  // Tall ones among flat ones reach through many cells. Some are empty, or inside out.
  scale = each(1, 7, 1001, 1 << 24)
  rects = corners.map(((left, top, width, height)) => {
    Rect {
      left: left * scale,
      top: top * scale,
      right: (left + width + 4) * scale,
      bottom: (top + if height > 9 { 90 } else { height / 3 + 2 }) * scale,
    }
  })

  var visited = List<(Int, Int)>()
  grid = Grid.new(rects.size, i => rects[i])
  for batch in 0..grid.batches() {
    for pair in listed(grid, batch) {
      (i, j) = (batch * batch_size + pair.member, pair.other)
      expect i < j
      if not rects[i].intersection(rects[j]).is_empty() { visited.push((i, j)) }
    }
  }

  visited.sort()
  visited.dedup()
  expect visited == overlapping(rects)
}

// Returns each pair as often as it's listed, when cells are 64 pixels each way.
fn listed_with(bucket_bits: Int, rects: [Rect]) -> List<(Int, Int)> {
  layout = Layout { x: 6, y: 6, bucket_bits }
  var entries = List<Entry>()
  for i, rect in rects { layout.add_entries(edit entries, rect, u8(i)) }

  grid = sorted_by_bucket([entries], 1 << bucket_bits)
  listed(grid, 0).map(pair => (Int(pair.member), Int(pair.other))).sorted()
}

type Corners = List<(Small, Small, Small, Small)> where it.size <= 40

// These lie within 7 x 7 cells. Their sides are often on the side of a cell, or a pixel from it.
fn rects_near_origin(corners: Corners) -> List<Rect> {
  side = [-129, -128, -127, -65, -64, -63, -1, 0, 1, 30, 63, 64, 65]
  corners.map(((a, b, c, d)) => Rect {
    left: side[min(a.abs(), c.abs())],
    top: side[min(b.abs(), d.abs())],
    right: side[max(a.abs(), c.abs())] + if c < 0 { 128 } else { 0 },
    bottom: side[max(b.abs(), d.abs())] + if d < 0 { 128 } else { 0 },
  })
}

fn overlapping(rects: [Rect]) -> List<(Int, Int)> {
  var found = List<(Int, Int)>()
  for i, a in rects {
    for j, b in rects {
      if i < j and not a.intersection(b).is_empty() { found.push((i, j)) }
    }
  }

  found
}

test "if no cells share a bucket, each overlapping pair is listed once, and no other is" (
  corners: Corners,
) {
  rects = rects_near_origin(corners)
  expect listed_with(bucket_bits: 10, rects) == overlapping(rects)
}

test "if cells share buckets, no pair is missed or turned around, and none is a rectangle with itself" (
  corners: Corners,
) {
  rects = rects_near_origin(corners)
  found = listed_with(bucket_bits: each(1, 3), rects)
  expect found.all(((i, j)) => i < j)
  expect overlapping(rects).all(pair => found.has(pair))
}

fn count_pairs(grid: Grid) -> Int {
  List.filled_by(grid.batches(), batch => listed(grid, batch).size).sum()
}

// Returns how many pairs are listed for 900 small squares in a line.
fn pairs_in_line(x_step: Int, y_step: Int) -> Int {
  count_pairs(Grid.new(900, i => {
    Rect { left: i * x_step, top: i * y_step, right: i * x_step + 10, bottom: i * y_step + 10 }
  }))
}

test "a line of rectangles that are far apart gives few pairs" {
  (x_step, y_step) = each((4_080_640, 0), (0, 7_161_024), (3_080_384, 3_080_384))
  expect pairs_in_line(x_step, y_step) < 2 * 900
}

test "a line gives few pairs, even at the spacing at which its first two cells hash most alike" (
  across: Small,
  down: Small,
) {
  if across == 0 and down == 0 { return }

  layout = Layout { x: 6, y: 6, bucket_bits: 32 }
  origin = Int(layout.bucket(0, 0))
  var worst = (Int.max_value(), 0)
  for step in 1..20_000 {
    distance = (Int(layout.bucket(step * across, step * down)) - origin).abs()
    if distance < worst.0 { worst = (distance, step) }
  }

  expect pairs_in_line(64 * worst.1 * across, 64 * worst.1 * down) < 2 * 900
}

test "rectangles that are spread out give few pairs, whatever their spacing" {
  spacing = each(64, 100, 4096, 1 << 32, 1 << 50)
  grid = Grid.new(900, i => {
    (left, top) = (i % 30 * spacing, i / 30 * spacing)
    Rect { left, top, right: left + 10, bottom: top + 10 }
  })

  expect count_pairs(grid) < 2 * 900
}

test "a heap's pairs each come once, though one rectangle has more than a step holds" {
  rects = List.filled(each(23, 24, 300), Rect { left: 0, top: 0, right: 9, bottom: 9 })
  grid = Grid.new(rects.size, i => rects[i])
  var found = List<(Int, Int)>()
  for batch in 0..grid.batches() {
    for pair in listed(grid, batch) { found.push((batch * batch_size + pair.member, pair.other)) }
  }

  expect found == overlapping(rects)
}

// Returns whether a grid is too coarse for some dots that are `spacing` apart, and some squares.
fn is_too_coarse(dots: Size, spacing: Int, squares: Size) -> Bool {
  rects = List.filled_by(dots + squares, i => {
    (left, top, side) = if i < dots {
      (i % 20 * spacing, i / 20 * spacing, 1)
    } else {
      (2048 * i, 0, 2048)
    }

    Rect { left, top, right: left + side, bottom: top + side }
  })

  Grid.new(rects.size, i => rects[i]).is_too_coarse(rects.size, i => rects[i])
}

test "a grid is too coarse only if it would try many pairs that don't overlap" {
  expect is_too_coarse(dots: 400, spacing: 2, squares: each(100, 400))
  expect not is_too_coarse(dots: 400, spacing: each(0, 1000), squares: 400)
  expect not is_too_coarse(dots: each(0, 1, 400), spacing: each(0, 1, 2), squares: 0)
}
