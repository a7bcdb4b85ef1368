// What it means for a count of pixels, and a rectangle around them, to be exact. This is only for
// claims, so none of it is built.

import ./geometry { Rect, everywhere, nowhere }

// How many pixels of `area` pass a test.
pub spec fn count_in(area: Rect, test: fn(Int, Int) -> Bool) -> Int {
  opaque

  range_list(area.top, area.bottom)
    .sum(y => range_list(area.left, area.right).count(x => test(x, y)))
}

// Whether `around` has every pixel that passes a test.
pub spec fn surrounds(around: Rect, test: fn(Int, Int) -> Bool) -> Bool {
  every x: Int, y: Int {
    if test(x, y) { around.has(x, y) }
  }
}

// Whether `count` pixels pass a test, and `bounds` is the smallest rectangle around them.
pub spec fn is_exact(count: Int, bounds: Rect, test: fn(Int, Int) -> Bool) -> Bool {
  count == count_in(everywhere, test) and surrounds(bounds, test) and every around: Rect {
    if surrounds(around, test) { around.holds(bounds) }
  }
}

pub spec fn is_anywhere(test: fn(Int, Int) -> Bool) -> Bool {
  any x: Int, y: Int { test(x, y) }
}

pub proof fn nothing_is_exact(test: fn(Int, Int) -> Bool) {
  require not is_anywhere(test)
  claim is_exact(0, nowhere, test)
}

pub proof fn same_pixels_are_exact(
  count: Int,
  bounds: Rect,
  known: fn(Int, Int) -> Bool,
  test: fn(Int, Int) -> Bool,
) {
  require is_exact(count, bounds, known), every x: Int, y: Int { test(x, y) == known(x, y) }
  claim is_exact(count, bounds, test)
}

// The counts and the bounds of two sets of pixels that are apart give those of both.
pub proof fn parts_are_exact(
  a_count: Int,
  a_bounds: Rect,
  in_a: fn(Int, Int) -> Bool,
  b_count: Int,
  b_bounds: Rect,
  in_b: fn(Int, Int) -> Bool,
  test: fn(Int, Int) -> Bool,
) {
  require is_exact(a_count, a_bounds, in_a), is_exact(b_count, b_bounds, in_b)
  require every x: Int, y: Int { Int(test(x, y)) == Int(in_a(x, y)) + Int(in_b(x, y)) }
  claim is_exact(a_count + b_count, a_bounds.union(b_bounds), test)

  rows_add_up(everywhere, everywhere.bottom, in_a, in_b, test)
  unfold count_in(everywhere, in_a)
  unfold count_in(everywhere, in_b)
  unfold count_in(everywhere, test)
  prove every around: Rect {
    if surrounds(around, test) { surrounds(around, in_a) and surrounds(around, in_b) }
  }
}

proof fn rows_add_up(
  area: Rect,
  bottom: Int,
  in_a: fn(Int, Int) -> Bool,
  in_b: fn(Int, Int) -> Bool,
  test: fn(Int, Int) -> Bool,
) {
  require bottom <= area.bottom,
    every x: Int, y: Int { Int(test(x, y)) == Int(in_a(x, y)) + Int(in_b(x, y)) }
  decreases bottom - area.top
  claim range_list(area.top, bottom)
      .sum(y => range_list(area.left, area.right).count(x => test(x, y)))
    == range_list(area.top, bottom)
        .sum(y => range_list(area.left, area.right).count(x => in_a(x, y)))
      + range_list(area.top, bottom)
        .sum(y => range_list(area.left, area.right).count(x => in_b(x, y)))

  if area.top < bottom {
    rows_add_up(area, bottom - 1, in_a, in_b, test)
    items_add_up(
      area.left,
      area.right,
      x => in_a(x, bottom - 1),
      x => in_b(x, bottom - 1),
      x => test(x, bottom - 1),
    )
  }
}

proof fn items_add_up(
  from: Int,
  to: Int,
  f: fn(Int) -> Bool,
  g: fn(Int) -> Bool,
  both: fn(Int) -> Bool,
) {
  require every i in from..to { Int(both(i)) == Int(f(i)) + Int(g(i)) }
  decreases to - from
  claim range_list(from, to).count(both)
    == range_list(from, to).count(f) + range_list(from, to).count(g)

  if from < to { items_add_up(from, to - 1, f, g, both) }
}

pub proof fn count_says_whether_any(count: Int, bounds: Rect, test: fn(Int, Int) -> Bool) {
  require is_exact(count, bounds, test)
  claim (count > 0) == is_anywhere(test)

  prove every x: Int, y: Int {
    if test(x, y) { count > 0 }
  } by {
    one_pixel_counts(everywhere, test, x, y)
  }
}

proof fn one_pixel_counts(area: Rect, test: fn(Int, Int) -> Bool, column: Int, row: Int) {
  require area.left <= column < area.right, area.top <= row < area.bottom, test(column, row)
  claim count_in(area, test) > 0

  prove range_list(area.left, area.right)[column - area.left] == column
  prove range_list(area.top, area.bottom)[row - area.top] == row
}

// Whether every pixel of `area` that passes `test` is in `other_area`, and passes `other_test`.
pub spec fn is_among(
  area: Rect,
  test: fn(Int, Int) -> Bool,
  other_area: Rect,
  other_test: fn(Int, Int) -> Bool,
) -> Bool {
  every y in area.top..area.bottom {
    every x in area.left..area.right {
      if test(x, y) { other_area.has(x, y) and other_test(x, y) }
    }
  }
}

pub proof fn same_pixels_count_alike(
  a: Rect,
  in_a: fn(Int, Int) -> Bool,
  b: Rect,
  in_b: fn(Int, Int) -> Bool,
) {
  require is_among(a, in_a, b, in_b), is_among(b, in_b, a, in_a)
  claim count_in(a, in_a) == count_in(b, in_b)

  prove every y in min(a.top, b.top)..max(a.bottom, b.bottom) {
    (if a.top <= y < a.bottom { range_list(a.left, a.right).count(x => in_a(x, y)) } else { 0 })
      == (if b.top <= y < b.bottom {
        range_list(b.left, b.right).count(x => in_b(x, y))
      } else {
        0
      })
  } by {
    same_items_count_alike(
      a.left,
      if a.top <= y < a.bottom { a.right } else { a.left },
      x => in_a(x, y),
      b.left,
      if b.top <= y < b.bottom { b.right } else { b.left },
      x => in_b(x, y),
    )
  }

  same_terms_sum_alike(
    a.top,
    a.bottom,
    y => range_list(a.left, a.right).count(x => in_a(x, y)),
    b.top,
    b.bottom,
    y => range_list(b.left, b.right).count(x => in_b(x, y)),
  )
}

proof fn same_items_count_alike(
  from: Int,
  to: Int,
  f: fn(Int) -> Bool,
  start: Int,
  end: Int,
  g: fn(Int) -> Bool,
) {
  require every i in from..to {
    if f(i) { start <= i < end and g(i) }
  }

  require every i in start..end {
    if g(i) { from <= i < to and f(i) }
  }

  decreases max(to - from, 0) + max(end - start, 0)
  claim range_list(from, to).count(f) == range_list(start, end).count(g)

  if from < to and not f(to - 1) {
    same_items_count_alike(from, to - 1, f, start, end, g)
  } else if start < end and not g(end - 1) {
    same_items_count_alike(from, to, f, start, end - 1, g)
  } else if from < to and start < end {
    same_items_count_alike(from, to - 1, f, start, end - 1, g)
  }
}

proof fn same_terms_sum_alike(
  from: Int,
  to: Int,
  f: fn(Int) -> Int,
  start: Int,
  end: Int,
  g: fn(Int) -> Int,
) {
  require every i in from..to {
    if f(i) != 0 { start <= i < end and g(i) == f(i) }
  }

  require every i in start..end {
    if g(i) != 0 { from <= i < to and g(i) == f(i) }
  }

  decreases max(to - from, 0) + max(end - start, 0)
  claim range_list(from, to).sum(f) == range_list(start, end).sum(g)

  if from < to and f(to - 1) == 0 {
    same_terms_sum_alike(from, to - 1, f, start, end, g)
  } else if start < end and g(end - 1) == 0 {
    same_terms_sum_alike(from, to, f, start, end - 1, g)
  } else if from < to and start < end {
    same_terms_sum_alike(from, to - 1, f, start, end - 1, g)
  }
}
