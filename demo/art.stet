// The demo's pictures. A game would load its own from files.

import sprites { Length, Sprite, rgba }

// # is an outline and o is an eye. The digits are shades of a team's color, and the letters are the
// same shades on fins, which are partly transparent and so never collide.
const fish_rows: List<Text> = [
  "...........bbbb.........",
  "..........bbccbb........",
  "aa.......#######b.......",
  "bba....##3333333##......",
  "bcba..#33333333333##....",
  ".bcba#22232232233oo3#...",
  ".bcc#222222222222o#22#..",
  "..bc#2221221221222222#..",
  ".bcc#122222222222222#...",
  ".bcba#111111##1112##2#..",
  "bcba..#1111#33#11111#...",
  "bba....##11#3#111###....",
  "aa.......########.......",
]

// Each letter becomes a square of `zoom` pixels on a side.
pub fn fish(zoom: Length) -> Sprite {
  (width, height) = (fish_rows[0].size * zoom, fish_rows.size * zoom)
  looks =
    List.filled_by(width * height, at => look(fish_rows[at / width / zoom][at % width / zoom]))
  Sprite.new(width, height, looks.map(each => each.0), team_mask: looks.map(each => each.1))
}

// Gives a letter's pixel, and whether it takes the team's color.
table look(letter: u8) -> (u32, Bool) {
  '#'  => (0xff10_1828, false)
  'o'  => (0xffff_ffff, false)
  '1'  => (0xffa0_a0a0, true)
  '2'  => (0xffd8_d8d8, true)
  '3'  => (0xffff_ffff, true)
  'a'  => (0x60ff_ffff, true)
  'b'  => (0xb0ff_ffff, true)
  'c'  => (0x80ff_ffff, true)
  else => (0, false)
}

// A bubble has no solid pixels. It's clearest in the middle, and has a soft edge.
pub fn bubble(size: Length) -> Sprite {
  radius = F64(size) / 2.0
  pixels = List.filled_by(size * size, at => {
    (x, y) = (F64(at % size) + 0.5 - radius, F64(at / size) + 0.5 - radius)
    distance = (x * x + y * y).sqrt()
    coverage = (radius - distance).clamp(0.0, 1.0)
    alpha = coverage * (20.0 + 150.0 * (distance / radius).powi(5))
    rgba(220, 245, 255, u8(alpha.to_int_clamped(0, 255)))
  })

  Sprite.new(size, size, pixels)
}
