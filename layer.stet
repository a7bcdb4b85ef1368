// A layer holds all of a picture's runs of one kind, and whatever lies between them is skipped.
// Keeping the kinds apart lets each be drawn by a loop that never has to ask what comes next.

import ./color { Pixel }
import ./geometry { Length, Rect, nowhere }

// The pixels of row y with left <= x < right.
pub data Span { y: u32, left: u32, right: u32 }

// Where a row begins in a layer's spans and in its pixels.
data RowStart { span: Size, pixel: Size }

pub type Layer {
  // The smallest rectangle around the spans.
  pub readonly bounds: Rect,
  // In reading order. Each is as long as it can be, so no two touch.
  pub readonly spans: List<Span>,
  // The pixels of each span in turn, and then padding, so that a block can be read from any of
  // them.
  pub readonly pixels: List<Pixel>,
  // One for each row of the bounds, and one for the end.
  row_starts: List<RowStart>,
}

// Collects the pixels for which `pixel_at(x, y)` isn't none.
pub fn Layer.new(width: Length, height: Length, pixel_at: fn(Int, Int) -> Pixel?) -> Layer {
  var bounds = nowhere, spans = List<Span>(), pixels = List<Pixel>()
  for y in 0..height {
    var x = 0
    while x < width {
      left = x
      while x < width and pixel_at(x, y) is some(pixel) {
        pixels.push(pixel)
        x += 1
      }

      if x > left {
        spans.push(Span { y: u32(y), left: u32(left), right: u32(x) })
        bounds = bounds.union(Rect { left, top: y, right: x, bottom: y + 1 })
      }

      x += 1  // This pixel is known not to belong.
    }
  }

  row_starts = index_rows(spans, bounds)
  Layer { bounds, spans, pixels, row_starts }
}

fn index_rows(spans: [Span], bounds: Rect) -> List<RowStart> {
  var starts = List<RowStart>(), next = RowStart { span: 0, pixel: 0 }
  for y in bounds.top..=bounds.bottom {
    starts.push(next)
    while spans.get(next.span) is some(span) and span.y == y {
      next = RowStart { span: next.span + 1, pixel: next.pixel + Int(span.right - span.left) }
    }
  }

  starts
}

// Returns the index in `spans` at which a row begins. It has to be within the bounds, or just
// below.
pub inline fn Layer.first_span(self, y: Int) -> Size { @row_starts[y - @bounds.top].span }

// Returns the spans of the rows top..bottom, which have to be within the bounds.
pub inline fn Layer.rows(self, top: Int, bottom: Int) -> [Span] {
  @spans[@first_span(top)..@first_span(bottom)]
}

// Returns the index in `pixels` at which a row within the bounds begins.
pub inline fn Layer.first_pixel(self, y: Int) -> Size { @row_starts[y - @bounds.top].pixel }

// Returns the spans of any one row.
pub fn Layer.row(self, y: Int) -> [Span] {
  if @bounds.top <= y < @bounds.bottom { @rows(y, y + 1) } else { @spans[..0] }
}
