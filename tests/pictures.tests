// Pictures for the tests to prepare, draw and collide.

import random { Rng }
import sprites { Length, Pixel, Sprite }

pub data Picture { width: Length, height: Length, pixels: List<Pixel> }

pub fn Picture.prepare(self) -> Sprite { Sprite.new(@width, @height, @pixels) }

// Reads rows in which # is solid red, + is half red and . is transparent.
pub fn art(rows: [Str]) -> Picture {
  pixels = rows.flat_map(row => row.bytes.map(pixel_for))
  Picture { width: rows[0].size, height: rows.size, pixels }
}

table pixel_for(letter: u8) -> Pixel {
  '#'  => 0xffff_0000
  '+'  => 0x80ff_0000
  else => 0
}

// Makes stretches of one kind of pixel, from single pixels up to several rows. Alphas of 1 and 254
// are common, and transparent pixels have colors that mustn't show.
pub fn random_picture(edit rng: Rng, width: Length, height: Length) -> Picture {
  longest = [1, 4, 12, 40, 200][rng.below(5)]
  var pixels = List<Pixel>()
  while pixels.size < width * height {
    kind = rng.below(3)
    for _ in 0..min(1 + rng.below(longest), width * height - pixels.size) {
      partial = [1, 254, 1 + rng.below(254), 1 + rng.below(254)][rng.below(4)]
      pixels.push(u32(([0, 255, partial][kind] << 24) + rng.below(1 << 24)))
    }
  }

  Picture { width, height, pixels }
}
