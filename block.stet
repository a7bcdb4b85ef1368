// Works on sixteen pixels at once. In a `simd fn`, each loop here becomes a few vector
// instructions.

import ./color { Pixel }

pub const block_size = 16
pub const quad_size = 4

pub type Block = [Pixel; block_size]

// A block's bits as 16-bit lanes, each with two channels. Converting costs no instructions.
type Halves = [u16; 2 * block_size]

type Channels = [u8; 4 * block_size]

pub inline fn load(pixels: [Pixel], at: Int) -> Block {
  require 0 <= at <= pixels.size - block_size

  var block = [u32(0); block_size]
  for k in 0..block_size { block[k] = pixels[at + k] }
  block
}

pub inline fn store(edit pixels: [Pixel], at: Int, block: Block) {
  require 0 <= at <= pixels.size - block_size

  for k in 0..block_size { pixels[at + k] = block[k] }
}

pub inline fn load_quads(pixels: [Pixel], a: Int, b: Int, c: Int, d: Int) -> Block {
  require 0 <= a <= pixels.size - quad_size, 0 <= b <= pixels.size - quad_size
  require 0 <= c <= pixels.size - quad_size, 0 <= d <= pixels.size - quad_size

  var block = [u32(0); block_size]
  for k in 0..quad_size { block[k] = pixels[a + k] }
  for k in 0..quad_size { block[4 + k] = pixels[b + k] }
  for k in 0..quad_size { block[8 + k] = pixels[c + k] }
  for k in 0..quad_size { block[12 + k] = pixels[d + k] }
  block
}

pub inline fn store_quads(edit pixels: [Pixel], a: Int, b: Int, c: Int, d: Int, block: Block) {
  require 0 <= a <= pixels.size - quad_size, 0 <= b <= pixels.size - quad_size
  require 0 <= c <= pixels.size - quad_size, 0 <= d <= pixels.size - quad_size

  for k in 0..quad_size { pixels[a + k] = block[k] }
  for k in 0..quad_size { pixels[b + k] = block[4 + k] }
  for k in 0..quad_size { pixels[c + k] = block[8 + k] }
  for k in 0..quad_size { pixels[d + k] = block[12 + k] }
}

pub inline fn reversed(block: Block) -> Block {
  var turned = block
  for k in 0..block_size { turned[k] = block[block_size - 1 - k] }
  turned
}

pub inline fn reversed_quads(block: Block) -> Block {
  var turned = block
  for k in 0..block_size { turned[k] = block[k ^ 3] }
  turned
}

// Takes the first `count` pixels from `first`, and the others from `rest`.
pub inline fn splice(first: Block, count: i32, rest: Block) -> Block {
  var block = rest
  for k in 0..block_size {
    block[k] = if i32(k) < count { first[k] } else { rest[k] }
  }

  block
}

// Like `splice`, but counts from the end.
pub inline fn splice_end(last: Block, count: i32, rest: Block) -> Block {
  var block = rest
  for k in 0..block_size {
    block[k] = if i32(block_size - 1 - k) < count { last[k] } else { rest[k] }
  }

  block
}

// This is `color.blend`, in the shape of x86's instructions. They work on each 16 bytes by itself,
// so the first eight of each are mixed together, and then the last eight, and the two are packed.
pub inline fn blend(over: Block, under: Block) -> Block {
  tested claim every k in 0..block_size { result[k] == color.blend(over[k], under[k]) }

  var above = [u32(0); block_size], below = [u32(0); block_size]
  for k in 0..block_size {
    above[k] = (over[k] | 0xff00_0000) ^ 0x8080_8080
    below[k] = under[k] ^ 0x8080_8080
  }

  low = mix_half(bytes(above), bytes(below), bytes(over), 0)
  high = mix_half(bytes(above), bytes(below), bytes(over), 8)
  var packed = [u8(0); 4 * block_size]
  for k in 0..4 * block_size {
    lane = k / 16 * 8 + k % 8
    packed[k] = u8((if k % 16 < 8 { low[lane] } else { high[lane] }).clamp(0, 255))
  }

  from_bytes(packed)
}

// One instruction multiplies pairs of unsigned bytes by signed ones, and adds each pair's products.
// So the channels come with 128 taken off, and as the weights add up to 255, each sum is 128 * 255
// short. The clamps never change a value, and are only there because the instructions have them.
inline fn mix_half(
  above: Channels,
  below: Channels,
  over: Channels,
  half: Int,
) -> [i16; 2 * block_size] {
  require half == 0 or half == 8

  var pairs = [i8(0); 4 * block_size], weights = [u8(0); 4 * block_size]
  for k in 0..4 * block_size {
    channel = k / 16 * 16 + half + k % 16 / 2
    pairs[k] = i8.wrap(if k % 2 == 0 { above[channel] } else { below[channel] })
  }

  for k in 0..4 * block_size { weights[k] = over[k / 16 * 16 + half + k % 16 / 8 * 4 + 3] }
  for k in 0..4 * block_size {
    weights[k] ^= if k % 2 == 0 { 0 } else { 255 }
  }

  var sums = [i16(0); 2 * block_size], mixed = [i16(0); 2 * block_size]
  for k in 0..2 * block_size {
    sum = i32(weights[2 * k]) * i32(pairs[2 * k]) + i32(weights[2 * k + 1]) * i32(pairs[2 * k + 1])
    sums[k] = i16(sum.clamp(-32768, 32767))
  }

  // This puts the 128 * 255 back, adds 128 to round, and divides by 255.
  for k in 0..2 * block_size {
    mixed[k] = i16((u32(u16.wrap(sums[k]) ^ 0x8000) * 257) >> 16)
  }

  mixed
}

pub inline fn tint(block: Block, team: Pixel) -> Block {
  tested claim every k in 0..block_size { result[k] == color.tint(block[k], team) }

  (channels, factors) = (halves(block), halves([team | 0xff00_0000; block_size]))
  var tinted = [u16(0); 2 * block_size]
  for k in 0..2 * block_size {
    low = color.scale(channels[k] & 255, factors[k] & 255)
    high = color.scale(channels[k] >> 8, factors[k] >> 8)
    tinted[k] = low | (high << 8)
  }

  joined(tinted)
}

// Tints the solid pixels that are marked by an alpha of 0, and gives them their alpha back.
pub inline fn tint_marked(block: Block, team: Pixel) -> Block {
  var tinted = tint(block, team)
  for k in 0..block_size {
    tinted[k] = if i32.wrap(block[k]) < 0 { block[k] } else { tinted[k] | 0xff00_0000 }
  }

  tinted
}

inline fn halves(block: Block) -> Halves {
  var lanes = [u16(0); 2 * block_size]
  for k in 0..2 * block_size { lanes[k] = u16.wrap(block[k / 2] >> (16 * (k % 2))) }
  lanes
}

inline fn joined(lanes: Halves) -> Block {
  var block = [u32(0); block_size]
  for k in 0..block_size { block[k] = u32(lanes[2 * k]) | (u32(lanes[2 * k + 1]) << 16) }
  block
}

inline fn bytes(block: Block) -> Channels {
  var lanes = [u8(0); 4 * block_size]
  for k in 0..4 * block_size { lanes[k] = u8.wrap(block[k / 4] >> (8 * (k % 4))) }
  lanes
}

inline fn from_bytes(lanes: Channels) -> Block {
  var block = [u32(0); block_size]
  for k in 0..block_size {
    block[k] = u32(lanes[4 * k])
      | (u32(lanes[4 * k + 1]) << 8)
      | (u32(lanes[4 * k + 2]) << 16)
      | (u32(lanes[4 * k + 3]) << 24)
  }

  block
}
