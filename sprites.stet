// Prepares sprites as rows of skip, copy and blend runs, draws them, and tests them for collisions.

pub module

import ./color
import ./geometry
import ./layer { Layer }
import ./paint

// A color as 0xAARRGGBB, where an alpha of 0 is transparent and 255 is solid.
pub type Pixel = color.Pixel

// A width or a height, from 0 to 2^31 - 1.
pub type Length = geometry.Length

// A position from -2^60 to 2^60. x grows to the right and y grows downward.
pub type Coordinate = geometry.Coordinate

// `Rect { left, top, right, bottom }` holds the pixels with left <= x < right and top <= y <
// bottom.
pub type Rect = geometry.Rect

pub fn rgba(red: u8, green: u8, blue: u8, alpha: u8 = 255) -> Pixel {
  color.rgba(red, green, blue, alpha)
}

// A picture that has been prepared for drawing and collisions. Make it once, and use it for every
// object that looks like it.
pub type Sprite { pub readonly width: Length, pub readonly height: Length, layers: Layers }

type Layers { solid: Layer, partial: Layer }

// A list didn't have one item for each pixel of the picture.
pub data WrongSize { expected: Int, found: Int }

WrongSize is Shown {
  fn text(self) -> Text { "expected {@expected} pixels, but got {@found}" }
}

// Prepares a picture whose pixels are listed row by row from the top left. Their colors must not be
// multiplied by their alpha, and in a PNG file they aren't.
pub fn Sprite.new(width: Length, height: Length, pixels: [Pixel]) -> Sprite fails WrongSize {
  claim fails == (pixels.size != width * height)

  area = width * height
  if pixels.size != area { fail WrongSize { expected: area, found: pixels.size } }
  Sprite { width, height, layers: Layers.new(width, height, pixels) }
}

fn Layers.new(width: Length, height: Length, pixels: [Pixel]) -> Layers {
  Layers {
    solid: layer_where(width, height, pixels, alpha => alpha == 255),
    partial: layer_where(width, height, pixels, alpha => 0 < alpha < 255),
  }
}

fn layer_where(width: Length, height: Length, pixels: [Pixel], belongs: fn(u8) -> Bool) -> Layer {
  Layer.new(width, height, (x, y) => {
    pixel = pixels[y * width + x]
    if belongs(color.alpha(pixel)) { pixel } else { none }
  })
}

// So many transparent, solid or partly transparent pixels in a row.
pub type Run = skip(Int) | copy(Int) | blend(Int)

// Lists a row's runs from left to right, for tools that show what a sprite costs to draw.
pub fn Sprite.runs(self, y: Int) -> List<Run> {
  require 0 <= y < @height

  var spans = @layers.solid.row(y).map(span => (span, true))
  spans.append(@layers.partial.row(y).map(span => (span, false)))
  spans.sort_by(((span, _)) => span.left)

  var runs = List<Run>(), x = 0
  for (span, is_solid) in spans {
    if span.left > x { runs.push(:skip(Int(span.left) - x)) }
    length = Int(span.right - span.left)
    runs.push(if is_solid { :copy(length) } else { :blend(length) })
    x = span.right
  }

  if x < @width { runs.push(:skip(@width - x)) }
  runs
}

// A sprite at a position. It borrows the sprite, so it costs nothing to make one in each frame.
pub data Placed { sprite: read Sprite, x: Coordinate, y: Coordinate }

// Puts the picture's top left corner at (x, y).
pub fn Sprite.at(self, x: Coordinate, y: Coordinate) -> Placed { Placed { sprite: self, x, y } }

// Pixels to draw on, row by row from the top left. To use a buffer of your own, move it in with
// `Canvas { width, height, pixels }`. If it isn't opaque, its colors are multiplied by their alpha.
pub data Canvas { width: Length, height: Length, pixels: List<Pixel> }
  where pixels.size == width * height

pub fn Canvas.new(width: Length, height: Length, background: Pixel) -> Canvas {
  Canvas { width, height, pixels: List.filled(width * height, background) }
}

// Draws the part of a sprite that's inside both the canvas and `clip`.
pub fn Canvas.draw(edit self, placed: Placed, clip: Rect = geometry.everywhere) {
  Placed { sprite, x, y } = placed
  on_canvas = Rect { left: 0, top: 0, right: @width, bottom: @height }
    .intersection(clip)
    .intersection(Rect { left: x, top: y, right: x + sprite.width, bottom: y + sprite.height })

  if on_canvas.is_empty() { return }

  view = paint.View { visible: on_canvas.moved(-x, -y), origin: y * @width + x, stride: @width }
  paint.copy_runs(edit @pixels, sprite.layers.solid, view)
  paint.blend_runs(edit @pixels, sprite.layers.partial, view)
}
