// The pictures of a busy game. About half of each is empty.

import random { Rng }
import sprites { Length, Pixel, Sprite }

pub data Picture { width: Length, height: Length, pixels: List<Pixel>, team_mask: List<Bool> }

pub fn Picture.prepare(self) -> Sprite { Sprite.new(@width, @height, @pixels, @team_mask) }

pub table Kind | pictures: Size | sprites: Size | smallest: Length | largest: Length {
  bullet       | 300            | 5000          | 6                | 16
  character    | 400            | 2000          | 24               | 64
  smoke        | 200            | 1000          | 32               | 64
  rock         | 96             | 100           | 64               | 128
  boss         | 4              | 4             | 256              | 256
}

// A closed curve with a few lobes, in a picture that reaches from -1 to 1 each way.
data Outline { lobes: F64, depth: F64, turn: F64 }

// Returns how far inside the outline a point is.
fn Outline.inset(self, x: F64, y: F64) -> F64 {
  0.8 + @depth * (y.atan2(x) * @lobes + @turn).sin() - (x * x + y * y).sqrt()
}

data Hole { x: F64, y: F64, radius: F64 }

fn Hole.has(self, x: F64, y: F64) -> Bool { (x - @x).powi(2) + (y - @y).powi(2) < @radius.powi(2) }

pub fn paint(kind: Kind, edit rng: Rng) -> Picture {
  width = kind.smallest + rng.below(kind.largest - kind.smallest + 1)
  height = kind.smallest + rng.below(kind.largest - kind.smallest + 1)
  (lobes, depth) = match kind {
    :bullet => (0, 0.0)
    :character | :boss => (2 + rng.below(4), 0.15)
    :smoke => (3 + rng.below(4), 0.06)
    :rock => (9 + rng.below(12), 0.12)
  }

  outline = Outline { lobes: F64(lobes), depth, turn: rng.float() * 6.0 }
  holes = List.filled_by(if kind is :rock { 6 } else { 0 }, _ => {
    Hole { x: rng.float() - 0.5, y: rng.float() - 0.5, radius: 0.05 + rng.float() * 0.1 }
  })

  var pixels = List<Pixel>(), team_mask = List<Bool>()
  for row in 0..height {
    for column in 0..width {
      (x, y) = (F64(2 * column + 1) / F64(width) - 1.0, F64(2 * row + 1) / F64(height) - 1.0)
      inset = outline.inset(x, y)
      alpha = match kind {
        :bullet => if inset > 0.0 { 255 } else { 0 }
        // The soft edge is about two pixels wide.
        :character | :boss => (inset * F64(width) * 64.0).to_int_clamped(0, 255)
        :smoke => (inset * 400.0).to_int_clamped(0, 200)
        :rock => if inset > rng.float() * 0.03 and not holes.any(h => h.has(x, y)) {
          255
        } else {
          0
        }
      }

      pixels.push(u32((alpha << 24) + rng.below(1 << 24)))

      // A slanting sash covers a third of a character.
      if kind is :character { team_mask.push((y + x * 0.5).abs() < 0.24) }
    }
  }

  Picture { width, height, pixels, team_mask }
}
