// Works on eight pixels, or other 32-bit numbers, at once. In a `simd fn`, each loop here becomes a
// few vector instructions.

import ./color { Pixel }

pub const block_size = 8

pub type Block = [Pixel; block_size]

// A block's bits as 16-bit lanes, each with two channels. Converting costs no instructions.
type Halves = [u16; 2 * block_size]

pub inline fn load(pixels: [Pixel], at: Int) -> Block {
  require 0 <= at <= pixels.size - block_size

  var block = [u32(0); block_size]
  for k in 0..block_size { block[k] = pixels[at + k] }
  block
}

pub inline fn store(edit pixels: [Pixel], at: Int, block: Block) {
  require 0 <= at <= pixels.size - block_size

  for k in 0..block_size { pixels[at + k] = block[k] }
}

// Takes the first `count` pixels from `first`, and the others from `rest`.
pub inline fn splice(first: Block, count: i32, rest: Block) -> Block {
  var block = rest
  for k in 0..block_size {
    block[k] = if i32(k) < count { first[k] } else { rest[k] }
  }

  block
}

pub inline fn lowest(block: Block) -> u32 {
  var found = u32.max_value()
  for k in 0..block_size { found = min(found, block[k]) }
  found
}

pub inline fn highest(block: Block) -> u32 {
  var found: u32 = 0
  for k in 0..block_size { found = max(found, block[k]) }
  found
}

pub inline fn blend(over: Block, under: Block) -> Block {
  tested claim every k in 0..block_size { result[k] == color.blend(over[k], under[k]) }

  var alphas = over, opaque = over
  for k in 0..block_size {
    alphas[k] = (over[k] >> 24) | ((over[k] >> 24) << 16)
    opaque[k] = over[k] | 0xff00_0000
  }

  (weights, above, below) = (halves(alphas), halves(opaque), halves(under))
  var mixed = [u16(0); 2 * block_size]
  for k in 0..2 * block_size {
    weight = weights[k] & 255
    low = color.mix(above[k] & 255, below[k] & 255, weight)
    high = color.mix(above[k] >> 8, below[k] >> 8, weight)
    mixed[k] = low | (high << 8)
  }

  joined(mixed)
}

pub inline fn tint(block: Block, team: Pixel) -> Block {
  tested claim every k in 0..block_size { result[k] == color.tint(block[k], team) }

  (channels, factors) = (halves(block), halves([team | 0xff00_0000; block_size]))
  var tinted = [u16(0); 2 * block_size]
  for k in 0..2 * block_size {
    low = color.scale(channels[k] & 255, factors[k] & 255)
    high = color.scale(channels[k] >> 8, factors[k] >> 8)
    tinted[k] = low | (high << 8)
  }

  joined(tinted)
}

inline fn halves(block: Block) -> Halves {
  var lanes = [u16(0); 2 * block_size]
  for k in 0..2 * block_size { lanes[k] = u16.wrap(block[k / 2] >> (16 * (k % 2))) }
  lanes
}

inline fn joined(lanes: Halves) -> Block {
  var block = [u32(0); block_size]
  for k in 0..block_size { block[k] = u32(lanes[2 * k]) | (u32(lanes[2 * k + 1]) << 16) }
  block
}
