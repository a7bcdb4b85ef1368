// Works on sixteen pixels at once. In a `simd fn`, each loop here becomes a few vector
// instructions.

import ./color { Pixel }

pub const block_size = 16
pub const quad_size = 4

pub type Block = [Pixel; block_size]

// A block's bits as 16-bit lanes, each with two channels. Converting costs no instructions.
type Halves = [u16; 2 * block_size]

pub inline fn load(pixels: [Pixel], at: Int) -> Block {
  require 0 <= at <= pixels.size - block_size
  claim every k in 0..block_size { result[k] == pixels[at + k] }

  var block = [u32(0); block_size]
  for k in 0..block_size { block[k] = pixels[at + k] }
  block
}

pub inline fn store(edit pixels: [Pixel], at: Int, block: Block) {
  require 0 <= at <= pixels.size - block_size
  claim every i in 0..pixels.size {
    pixels[i] == if at <= i < at + block_size { block[i - at] } else { (old pixels)[i] }
  }

  for k in 0..block_size { pixels[at + k] = block[k] }
}

pub inline fn load_quads(pixels: [Pixel], a: Int, b: Int, c: Int, d: Int) -> Block {
  require 0 <= a <= pixels.size - quad_size, 0 <= b <= pixels.size - quad_size
  require 0 <= c <= pixels.size - quad_size, 0 <= d <= pixels.size - quad_size
  claim every k in 0..block_size {
    result[k] == pixels[[a, b, c, d][k / quad_size] + k % quad_size]
  }

  var block = [u32(0); block_size]
  for k in 0..quad_size { block[k] = pixels[a + k] }
  for k in 0..quad_size { block[4 + k] = pixels[b + k] }
  for k in 0..quad_size { block[8 + k] = pixels[c + k] }
  for k in 0..quad_size { block[12 + k] = pixels[d + k] }
  block
}

pub inline fn store_quads(edit pixels: [Pixel], a: Int, b: Int, c: Int, d: Int, block: Block) {
  require 0 <= a <= pixels.size - quad_size, 0 <= b <= pixels.size - quad_size
  require 0 <= c <= pixels.size - quad_size, 0 <= d <= pixels.size - quad_size
  claim every i in 0..pixels.size {
    pixels[i]
      == if d <= i < d + quad_size {
        block[12 + i - d]
      } else if c <= i < c + quad_size {
        block[8 + i - c]
      } else if b <= i < b + quad_size {
        block[4 + i - b]
      } else if a <= i < a + quad_size {
        block[i - a]
      } else {
        (old pixels)[i]
      }
  }

  for k in 0..quad_size { pixels[a + k] = block[k] }
  for k in 0..quad_size { pixels[b + k] = block[4 + k] }
  for k in 0..quad_size { pixels[c + k] = block[8 + k] }
  for k in 0..quad_size { pixels[d + k] = block[12 + k] }
}

pub inline fn reversed(block: Block) -> Block {
  var turned = block
  for k in 0..block_size { turned[k] = block[block_size - 1 - k] }
  turned
}

pub inline fn reversed_quads(block: Block) -> Block {
  claim every k in 0..block_size { result[k] == block[k + 3 - 2 * (k % quad_size)] }

  var turned = block
  for k in 0..block_size { turned[k] = block[k ^ 3] }
  turned
}

// Takes the first `count` pixels from `first`, and the others from `rest`.
pub inline fn splice(first: Block, count: i32, rest: Block) -> Block {
  var block = rest
  for k in 0..block_size {
    block[k] = if i32(k) < count { first[k] } else { rest[k] }
  }

  block
}

// Like `splice`, but counts from the end.
pub inline fn splice_end(last: Block, count: i32, rest: Block) -> Block {
  var block = rest
  for k in 0..block_size {
    block[k] = if i32(block_size - 1 - k) < count { last[k] } else { rest[k] }
  }

  block
}

pub inline fn blend(over: Block, under: Block) -> Block {
  claim every k in 0..block_size { result[k] == color.blend(over[k], under[k]) }

  var opaque = over
  for k in 0..block_size { opaque[k] = over[k] | 0xff00_0000 }

  (alphas, above, below) = (halves(over), halves(opaque), halves(under))
  var weights = [u16(0); 2 * block_size], mixed = [u16(0); 2 * block_size]
  for k in 0..2 * block_size { weights[k] = alphas[k | 1] }
  for k in 0..2 * block_size {
    low = color.mix(above[k] & 255, below[k] & 255, weights[k] >> 8)
    high = color.mix(above[k] >> 8, below[k] >> 8, weights[k] >> 8)
    mixed[k] = low | (high << 8)
  }

  prove every k in 0..2 * block_size { is_mixed(mixed[k], above[k], below[k], weights[k] >> 8) }
  prove every k in 0..block_size {
    weights[2 * k] == alphas[2 * k + 1] and weights[2 * k + 1] == alphas[2 * k + 1]
  }

  prove every k in 0..block_size { (alphas[2 * k + 1] >> 8) == color.alpha(over[k]) }
  prove every k in 0..block_size {
    are_halves(mixed[2 * k], mixed[2 * k + 1], color.blend(over[k], under[k]))
  } by {
    mixed_halves_blend(
      over[k],
      under[k],
      (above[2 * k], above[2 * k + 1]),
      (below[2 * k], below[2 * k + 1]),
      (mixed[2 * k], mixed[2 * k + 1]),
    )
  }

  joined(mixed)
}

spec fn is_mixed(lane: u16, over: u16, under: u16, weight: color.Level) -> Bool {
  opaque

  (lane & 255) == color.mix(over & 255, under & 255, weight)
    and (lane >> 8) == color.mix(over >> 8, under >> 8, weight)
}

proof fn mixed_halves_blend(
  over: Pixel,
  under: Pixel,
  above: (u16, u16),
  below: (u16, u16),
  mixed: (u16, u16),
) {
  require are_halves(above.0, above.1, over | 0xff00_0000), are_halves(below.0, below.1, under)
  require is_mixed(mixed.0, above.0, below.0, color.alpha(over))
  require is_mixed(mixed.1, above.1, below.1, color.alpha(over))
  claim are_halves(mixed.0, mixed.1, color.blend(over, under))
}

pub inline fn tint(block: Block, team: Pixel) -> Block {
  claim every k in 0..block_size { result[k] == color.tint(block[k], team) }

  (channels, factors) = (halves(block), halves([team | 0xff00_0000; block_size]))
  var tinted = [u16(0); 2 * block_size]
  for k in 0..2 * block_size {
    low = color.scale(channels[k] & 255, factors[k] & 255)
    high = color.scale(channels[k] >> 8, factors[k] >> 8)
    tinted[k] = low | (high << 8)
  }

  prove every k in 0..2 * block_size {
    (tinted[k] & 255) == color.scale(channels[k] & 255, factors[k] & 255)
      and (tinted[k] >> 8) == color.scale(channels[k] >> 8, factors[k] >> 8)
  }

  prove every k in 0..block_size {
    are_halves(tinted[2 * k], tinted[2 * k + 1], color.tint(block[k], team))
  }

  joined(tinted)
}

// Tints the solid pixels that are marked by an alpha of 0, and gives them their alpha back.
pub inline fn tint_marked(block: Block, team: Pixel) -> Block {
  claim every k in 0..block_size {
    result[k]
      == if color.alpha(block[k]) >= 128 {
        block[k]
      } else {
        color.tint(block[k], team) | 0xff00_0000
      }
  }

  var tinted = tint(block, team)
  for k in 0..block_size {
    tinted[k] = if i32.wrap(block[k]) < 0 { block[k] } else { tinted[k] | 0xff00_0000 }
  }

  tinted
}

spec fn are_halves(low: u16, high: u16, pixel: Pixel) -> Bool {
  (low & 255) == color.blue(pixel)
    and (low >> 8) == color.green(pixel)
    and (high & 255) == color.red(pixel)
    and (high >> 8) == color.alpha(pixel)
}

inline fn halves(block: Block) -> Halves {
  claim every k in 0..block_size { are_halves(result[2 * k], result[2 * k + 1], block[k]) }

  var lanes = [u16(0); 2 * block_size]
  for k in 0..2 * block_size { lanes[k] = u16.wrap(block[k / 2] >> (16 * (k % 2))) }
  lanes
}

inline fn joined(lanes: Halves) -> Block {
  claim every k in 0..block_size { are_halves(lanes[2 * k], lanes[2 * k + 1], result[k]) }

  var block = [u32(0); block_size]
  for k in 0..block_size { block[k] = u32(lanes[2 * k]) | (u32(lanes[2 * k + 1]) << 16) }
  block
}
