// Pictures for the tests to prepare, draw and collide.

import random { Rng }
import sprites { Length, Pixel, Sprite }

pub data Picture { width: Length, height: Length, pixels: List<Pixel>, team_mask: List<Bool> = [] }

pub fn Picture.prepare(self) -> Sprite { Sprite.new(@width, @height, @pixels, @team_mask) }

// Reads rows in which # is solid red, + is half red and . is transparent. T is solid white and t is
// half white, and both take a team's color.
pub fn art(rows: [Str]) -> Picture {
  pixels = rows.flat_map(row => row.bytes.map(pixel_for))
  team_mask = rows.flat_map(row => row.bytes.map(letter => letter is 'T' | 't'))
  Picture { width: rows[0].size, height: rows.size, pixels, team_mask }
}

pub fn block(width: Length, height: Length) -> Picture {
  Picture { width, height, pixels: List.filled(width * height, pixel_for('#')) }
}

// It's as near to solid as it can be without colliding.
pub fn smoke() -> Picture {
  Picture { width: 4, height: 4, pixels: List.filled(16, sprites.rgba(90, 90, 90, 254)) }
}

table pixel_for(letter: u8) -> Pixel {
  '#'  => 0xffff_0000
  '+'  => 0x80ff_0000
  'T'  => 0xffff_ffff
  't'  => 0x80ff_ffff
  else => 0
}

// Makes stretches of one kind of pixel, from single pixels up to several rows. Alphas of 1 and 254
// are common, and transparent pixels have colors that mustn't show.
pub fn random_picture(edit rng: Rng, width: Length, height: Length) -> Picture {
  longest = [1, 4, 12, 40, 200][rng.below(5)]
  var pixels = List<Pixel>()
  while pixels.size < width * height {
    kind = rng.below(3)
    for _ in 0..min(1 + rng.below(longest), width * height - pixels.size) {
      partial = [1, 254, 1 + rng.below(254), 1 + rng.below(254)][rng.below(4)]
      pixels.push(u32(([0, 255, partial][kind] << 24) + rng.below(1 << 24)))
    }
  }

  Picture { width, height, pixels }
}

// Marks stretches of pixels for a team, whatever their kind.
pub fn random_team_picture(edit rng: Rng, width: Length, height: Length) -> Picture {
  var picture = random_picture(edit rng, width, height), is_marked = rng.chance(0.5)
  chance_of_change = [0.0, 0.05, 0.5][rng.below(3)]
  for _ in 0..width * height {
    if rng.chance(chance_of_change) { is_marked = not is_marked }
    picture.team_mask.push(is_marked)
  }

  picture
}
