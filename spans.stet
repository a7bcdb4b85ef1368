// The solid stretches of one row of the screen.

import ./geometry { Rect }

// The pixels left..right.
pub data Span { left: Int, right: Int }

// Whether none is empty, and they go from left to right with a gap after each.
pub spec fn are_separate(spans: [Span]) -> Bool {
  every j in 0..spans.size {
    spans[j].left < spans[j].right and every i in 0..j { spans[i].right < spans[j].left }
  }
}

pub spec fn cover(spans: [Span], x: Int) -> Bool {
  opaque

  any i in 0..spans.size { spans[i].left <= x < spans[i].right }
}

// Adds a span that's right of the others, and joins it to the last if they meet.
pub inline fn add(edit spans: List<Span>, span: Span) {
  proved require are_separate(spans), span.left < span.right
  proved require every x: Int {
    if cover(spans, x) { x < span.left }
  }

  claim are_separate(spans)
  claim every x: Int {
    cover(spans, x) == (cover(old spans, x) or span.left <= x < span.right)
  }

  prove if spans.size > 0 { cover(spans, spans[spans.size - 1].right - 1) }

  if edit spans.last() is some(last) and last.right == span.left {
    last.right = span.right
  } else {
    spans.push(span)
  }
}

// Whether they're each one row high and not empty, and in reading order with a gap after each.
pub spec fn are_stretches(rects: [Rect]) -> Bool {
  every j in 0..rects.size {
    rects[j].left < rects[j].right and rects[j].bottom == rects[j].top + 1 and every i in 0..j {
      rects[i].top < rects[j].top
        or (rects[i].top == rects[j].top and rects[i].right < rects[j].left)
    }
  }
}

pub spec fn is_listed(rects: [Rect], x: Int, y: Int) -> Bool {
  opaque

  any i in 0..rects.size { rects[i].has(x, y) }
}

// Adds what two lists of spans share, on a row that's below those of `found`.
pub fn add_shared(edit found: List<Rect>, a: [Span], b: [Span], row: Int) {
  proved require are_separate(a),
    are_separate(b),
    are_stretches(found),
    every rect in found { rect.top < row }
  claim are_stretches(found), every rect in found { rect.top <= row }
  claim every x: Int, y: Int {
    is_listed(found, x, y) == (is_listed(old found, x, y) or (y == row and is_shared(a, b, x)))
  }

  var i = 0, j = 0

  while i < a.size and j < b.size {
    invariant every rect in found {
      rect.top < row
        or (rect.top == row
          and (i == a.size or j == b.size or rect.right < max(a[i].left, b[j].left)))
    }

    invariant every x: Int, y: Int {
      (is_listed(found, x, y) or (y == row and is_shared_from(a, i, b, j, x)))
        == (is_listed(old found, x, y) or (y == row and is_shared(a, b, x)))
    }

    (p, q) = (a[i], b[j])
    stretch = Rect {
      left: max(p.left, q.left),
      top: row,
      right: min(p.right, q.right),
      bottom: row + 1,
    }

    if not stretch.is_empty() { found.push(stretch) }

    // The span that ends first can't reach any of the other's later ones.
    i += Int(p.right <= q.right)
    j += Int(q.right <= p.right)
  }
}

pub spec fn is_shared(a: [Span], b: [Span], x: Int) -> Bool { cover(a, x) and cover(b, x) }

spec fn is_shared_from(a: [Span], i: Int, b: [Span], j: Int, x: Int) -> Bool {
  opaque

  (any m in max(i, 0)..a.size { a[m].left <= x < a[m].right })
    and any n in max(j, 0)..b.size { b[n].left <= x < b[n].right }
}
