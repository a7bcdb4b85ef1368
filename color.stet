// The arithmetic on one pixel, which defines what drawing a sprite has to give.

// A color as 0xAARRGGBB, where an alpha of 0 is transparent and 255 is solid.
pub type Pixel = u32

pub const white: Pixel = 0xffff_ffff

pub inline fn rgba(r: u8, g: u8, b: u8, a: u8 = 255) -> Pixel {
  claim red(result) == r and green(result) == g and blue(result) == b and alpha(result) == a

  (u32(a) << 24) | (u32(r) << 16) | (u32(g) << 8) | u32(b)
}

pub fn alpha(pixel: Pixel) -> u8 { u8(pixel >> 24) }
pub fn red(pixel: Pixel) -> u8 { u8.wrap(pixel >> 16) }
pub fn green(pixel: Pixel) -> u8 { u8.wrap(pixel >> 8) }
pub fn blue(pixel: Pixel) -> u8 { u8.wrap(pixel) }

// A channel with room for a product, as in a 16-bit vector lane.
pub type Level = u16 where it <= 255

// Whether `value` is the nearest whole number to `scaled` / 255. There are no ties, as 255 is odd.
spec fn is_nearest(value: Int, scaled: Int) -> Bool { -127 <= value * 255 - scaled <= 127 }

// Divides by 255 and rounds, in steps that all fit a 16-bit vector lane.
inline fn divide_by_255(scaled: u16) -> u16 {
  require scaled <= 255 * 255
  claim is_nearest(result, scaled)

  u16((u32(scaled + 128) * 257) >> 16)
}

// Takes `weight` parts in 255 from `over`, and the rest from `under`.
pub inline fn mix(over: Level, under: Level, weight: Level) -> Level {
  claim is_nearest(result, over * weight + under * (255 - weight))

  // Rounding never overshoots, so a bright edge can't wrap around to black.
  claim min(over, under) <= result <= max(over, under)

  divide_by_255(over * weight + under * (255 - weight))
}

// Lays a sprite's pixel over a canvas's. The sprite's color isn't multiplied by its alpha and the
// canvas's is, which makes no difference on an opaque canvas.
pub fn blend(over: Pixel, under: Pixel) -> Pixel {
  spec weight = alpha(over)

  claim is_nearest(red(result), red(over) * weight + red(under) * (255 - weight))
  claim is_nearest(green(result), green(over) * weight + green(under) * (255 - weight))
  claim is_nearest(blue(result), blue(over) * weight + blue(under) * (255 - weight))
  claim is_nearest(alpha(result), 255 * weight + alpha(under) * (255 - weight))

  // These two are why a run can be skipped or copied instead of blended.
  claim if weight == 0 { result == under }
  claim if weight == 255 { result == over }

  // A sprite never makes a hole in what's under it.
  claim alpha(result) >= alpha(under)

  rgba(
    u8(mix(red(over), red(under), alpha(over))),
    u8(mix(green(over), green(under), alpha(over))),
    u8(mix(blue(over), blue(under), alpha(over))),
    u8(mix(255, alpha(under), alpha(over))),
  )
}

// Multiplies two channels, as fractions of 255.
pub inline fn scale(channel: Level, factor: Level) -> Level {
  claim is_nearest(result, channel * factor)

  divide_by_255(channel * factor)
}

// Multiplies a pixel by a team's color, whose alpha is ignored.
pub fn tint(pixel: Pixel, team: Pixel) -> Pixel {
  claim is_nearest(red(result), red(pixel) * red(team))
  claim is_nearest(green(result), green(pixel) * green(team))
  claim is_nearest(blue(result), blue(pixel) * blue(team))

  // No team is harder to see through, or to hit, than another.
  claim alpha(result) == alpha(pixel)

  // This is why white can stand for no team.
  claim if team == white { result == pixel }

  rgba(
    u8(scale(red(pixel), red(team))),
    u8(scale(green(pixel), green(team))),
    u8(scale(blue(pixel), blue(team))),
    alpha(pixel),
  )
}

// What drawing one pixel of a picture makes of the one that's under it.
pub spec fn drawn(pixel: Pixel, is_marked: Bool, team: Pixel, under: Pixel) -> Pixel {
  opaque

  claim if alpha(pixel) == 0 { result == under }

  // A team's color changes only the marked pixels.
  claim is_marked or result == blend(pixel, under)

  blend(if is_marked { tint(pixel, team) } else { pixel }, under)
}
