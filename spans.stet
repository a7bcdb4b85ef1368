// The solid stretches of one row of the screen.

import ./geometry { Rect }

// The pixels left..right.
pub data Span { left: Int, right: Int }

// Whether none is empty, and they go from left to right with a gap after each.
pub spec fn are_separate(spans: [Span]) -> Bool {
  every j in 0..spans.size {
    spans[j].left < spans[j].right and every i in 0..j { spans[i].right < spans[j].left }
  }
}

pub spec fn cover(spans: [Span], x: Int) -> Bool {
  opaque

  any i in 0..spans.size { spans[i].left <= x < spans[i].right }
}

// Adds a span that's right of the others, and joins it to the last if they meet.
pub inline fn add(edit spans: List<Span>, span: Span) {
  proved require are_separate(spans), span.left < span.right
  proved require every x: Int {
    if cover(spans, x) { x < span.left }
  }

  claim are_separate(spans)
  claim every x: Int {
    cover(spans, x) == (cover(old spans, x) or span.left <= x < span.right)
  } by {
    unfold cover(spans, x)
    unfold cover(old spans, x)
    prove every i in 0..(old spans).size {
      spans[i].left == (old spans)[i].left and spans[i].right >= (old spans)[i].right
    }

    prove spans[spans.size - 1].left <= span.left and spans[spans.size - 1].right == span.right
  }

  prove if spans.size > 0 { cover(spans, spans[spans.size - 1].right - 1) } by {
    unfold cover(spans, spans[spans.size - 1].right - 1)
  }

  if edit spans.last() is some(last) and last.right == span.left {
    last.right = span.right
  } else {
    spans.push(span)
  }
}

// Whether they're each one row high and not empty, and in reading order with a gap after each.
pub spec fn are_stretches(rects: [Rect]) -> Bool {
  every j in 0..rects.size {
    rects[j].left < rects[j].right and rects[j].bottom == rects[j].top + 1 and every i in 0..j {
      rects[i].top < rects[j].top
        or (rects[i].top == rects[j].top and rects[i].right < rects[j].left)
    }
  }
}

pub spec fn is_listed(rects: [Rect], x: Int, y: Int) -> Bool {
  opaque

  any i in 0..rects.size { rects[i].has(x, y) }
}

// Adds what two lists of spans share, on a row that's below those of `found`.
pub fn add_shared(edit found: List<Rect>, a: [Span], b: [Span], row: Int) {
  proved require are_separate(a),
    are_separate(b),
    are_stretches(found),
    every rect in found { rect.top < row }
  claim are_stretches(found), every rect in found { rect.top <= row }
  claim every x: Int, y: Int {
    is_listed(found, x, y) == (is_listed(old found, x, y) or (y == row and is_shared(a, b, x)))
  }

  var i = 0, j = 0
  prove every x: Int { is_shared(a, b, x) == is_shared_from(a, 0, b, 0, x) } by {
    sharing_starts(a, b, x)
  }

  while i < a.size and j < b.size {
    invariant 0 <= i <= a.size, 0 <= j <= b.size, are_stretches(found)
    invariant every rect in found {
      rect.top < row
        or (rect.top == row
          and (i == a.size or j == b.size or rect.right < max(a[i].left, b[j].left)))
    }

    invariant every x: Int, y: Int {
      (is_listed(found, x, y) or (y == row and is_shared_from(a, i, b, j, x)))
        == (is_listed(old found, x, y) or (y == row and is_shared(a, b, x)))
    }

    (p, q) = (a[i], b[j])
    stretch = Rect {
      left: max(p.left, q.left),
      top: row,
      right: min(p.right, q.right),
      bottom: row + 1,
    }

    proof one_more_is_listed(found, stretch)
    proof sharing_goes_on(a, i, b, j)
    if not stretch.is_empty() { found.push(stretch) }

    // The span that ends first can't reach any of the other's later ones.
    i += Int(p.right <= q.right)
    j += Int(q.right <= p.right)
  }

  prove every x: Int { not is_shared_from(a, i, b, j, x) } by {
    unfold is_shared_from(a, i, b, j, x)
  }
}

pub spec fn is_shared(a: [Span], b: [Span], x: Int) -> Bool { cover(a, x) and cover(b, x) }

spec fn is_shared_from(a: [Span], i: Int, b: [Span], j: Int, x: Int) -> Bool {
  opaque

  (any m in max(i, 0)..a.size { a[m].left <= x < a[m].right })
    and any n in max(j, 0)..b.size { b[n].left <= x < b[n].right }
}

proof fn sharing_starts(a: [Span], b: [Span], x: Int) {
  claim is_shared(a, b, x) == is_shared_from(a, 0, b, 0, x)

  unfold cover(a, x)
  unfold cover(b, x)
  unfold is_shared_from(a, 0, b, 0, x)
}

proof fn sharing_goes_on(a: [Span], i: Int, b: [Span], j: Int) {
  spec (p, q) = (a[i], b[j])
  spec (next_i, next_j) = (i + Int(p.right <= q.right), j + Int(q.right <= p.right))

  require are_separate(a), are_separate(b), 0 <= i < a.size, 0 <= j < b.size

  claim every x: Int {
    is_shared_from(a, i, b, j, x)
      == (max(p.left, q.left) <= x < min(p.right, q.right)
        or is_shared_from(a, next_i, b, next_j, x))
  } by {
    unfold is_shared_from(a, i, b, j, x)
    unfold is_shared_from(a, next_i, b, next_j, x)
  }
}

proof fn one_more_is_listed(rects: [Rect], rect: Rect) {
  claim every x: Int, y: Int {
    is_listed(rects + [rect], x, y) == (is_listed(rects, x, y) or rect.has(x, y))
  } by {
    unfold is_listed(rects + [rect], x, y)
    unfold is_listed(rects, x, y)
    prove (rects + [rect])[rects.size] == rect
    prove every i in 0..rects.size { (rects + [rect])[i] == rects[i] }
  }
}
