// Prepares sprites as rows of skip, copy and blend runs, draws them, and tests them for collisions.

pub module

import ./color
import ./geometry
import ./layer { Layer }

// A color as 0xAARRGGBB, where an alpha of 0 is transparent and 255 is solid.
pub type Pixel = color.Pixel

// A width or a height, from 0 to 2^31 - 1.
pub type Length = geometry.Length

pub fn rgba(red: u8, green: u8, blue: u8, alpha: u8 = 255) -> Pixel {
  color.rgba(red, green, blue, alpha)
}

// A picture that has been prepared for drawing and collisions. Make it once, and use it for every
// object that looks like it.
pub type Sprite { pub readonly width: Length, pub readonly height: Length, layers: Layers }

type Layers { solid: Layer, partial: Layer }

// A list didn't have one item for each pixel of the picture.
pub data WrongSize { expected: Int, found: Int }

WrongSize is Shown {
  fn text(self) -> Text { "expected {@expected} pixels, but got {@found}" }
}

// Prepares a picture whose pixels are listed row by row from the top left. Their colors must not be
// multiplied by their alpha, and in a PNG file they aren't.
pub fn Sprite.new(width: Length, height: Length, pixels: [Pixel]) -> Sprite fails WrongSize {
  claim fails == (pixels.size != width * height)

  area = width * height
  if pixels.size != area { fail WrongSize { expected: area, found: pixels.size } }
  Sprite { width, height, layers: Layers.new(width, height, pixels) }
}

fn Layers.new(width: Length, height: Length, pixels: [Pixel]) -> Layers {
  Layers {
    solid: layer_where(width, height, pixels, alpha => alpha == 255),
    partial: layer_where(width, height, pixels, alpha => 0 < alpha < 255),
  }
}

fn layer_where(width: Length, height: Length, pixels: [Pixel], belongs: fn(u8) -> Bool) -> Layer {
  Layer.new(width, height, (x, y) => {
    pixel = pixels[y * width + x]
    if belongs(color.alpha(pixel)) { pixel } else { none }
  })
}

// So many transparent, solid or partly transparent pixels in a row.
pub type Run = skip(Int) | copy(Int) | blend(Int)

// Lists a row's runs from left to right, for tools that show what a sprite costs to draw.
pub fn Sprite.runs(self, y: Int) -> List<Run> {
  require 0 <= y < @height

  var spans = @layers.solid.row(y).map(span => (span, true))
  spans.append(@layers.partial.row(y).map(span => (span, false)))
  spans.sort_by(((span, _)) => span.left)

  var runs = List<Run>(), x = 0
  for (span, is_solid) in spans {
    if span.left > x { runs.push(:skip(Int(span.left) - x)) }
    length = Int(span.right - span.left)
    runs.push(if is_solid { :copy(length) } else { :blend(length) })
    x = span.right
  }

  if x < @width { runs.push(:skip(@width - x)) }
  runs
}
