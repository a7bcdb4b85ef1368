type Small = Int where -12 <= it <= 12

test "each overlapping pair is visited once" (corners: List<(Small, Small, Small, Small)>) {
  // Tall ones among flat ones reach through many bands. Some are empty, or inside out.
  rects = corners.map(((left, top, width, height)) => {
    Rect {
      left,
      top,
      right: left + width + 4,
      bottom: top + if height > 9 { 90 } else { height / 3 + 2 },
    }
  })

  var expected = List<(Int, Int)>(), visited = List<(Int, Int)>()
  for i, a in rects {
    for j, b in rects {
      if i < j and not a.intersection(b).is_empty() { expected.push((i, j)) }
    }
  }

  each_overlapping(rects, (i, j) => visited.push((i, j)))
  expect visited.sorted() == expected
}
