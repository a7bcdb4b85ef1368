type Small = Int where -12 <= it <= 12

fn listed(grid: Grid, batch: Int) -> List<Pair> {
  var all = List<Pair>()
  grid.visit_pairs(batch, pairs => all.extend(pairs))
  all
}

test "each overlapping pair is listed" (corners: List<(Small, Small, Small, Small)>) {
  // Tall ones among flat ones reach through many cells. Some are empty, or inside out.
  scale = each(1, 7, 1001, 1 << 24)
  rects = corners.map(((left, top, width, height)) => {
    Rect {
      left: left * scale,
      top: top * scale,
      right: (left + width + 4) * scale,
      bottom: (top + if height > 9 { 90 } else { height / 3 + 2 }) * scale,
    }
  })

  var expected = List<(Int, Int)>(), visited = List<(Int, Int)>()
  for i, a in rects {
    for j, b in rects {
      if i < j and not a.intersection(b).is_empty() { expected.push((i, j)) }
    }
  }

  grid = Grid.new(rects.size, i => rects[i])
  for batch in 0..grid.batches() {
    for pair in listed(grid, batch) {
      (i, j) = (batch * batch_size + pair.member, pair.other)
      if not rects[i].intersection(rects[j]).is_empty() { visited.push((i, j)) }
    }
  }

  visited.sort()
  visited.dedup()
  expect visited == expected
}

test "rectangles that are spread out give few pairs, whatever their spacing" {
  spacing = each(64, 100, 4096, 1 << 32, 1 << 50)
  grid = Grid.new(900, i => {
    (left, top) = (i % 30 * spacing, i / 30 * spacing)
    Rect { left, top, right: left + 10, bottom: top + 10 }
  })

  expect List.filled_by(grid.batches(), batch => listed(grid, batch).size).sum() < 2 * 900
}
