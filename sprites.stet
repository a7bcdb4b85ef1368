// Prepares sprites as rows of skip, copy and blend runs, draws them, and tests them for collisions.

pub module

import ./color

// A color as 0xAARRGGBB, where an alpha of 0 is transparent and 255 is solid.
pub type Pixel = color.Pixel

pub fn rgba(red: u8, green: u8, blue: u8, alpha: u8 = 255) -> Pixel {
  color.rgba(red, green, blue, alpha)
}
