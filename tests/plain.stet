// The slow, obvious version, which works on the original picture one pixel at a time. It shares no
// code with the package, and has to stay that way.

import sprites { Canvas, Collision, Contact, Pixel, Rect }
import ./pictures { Picture }

// A picture at a position.
pub data Pose {
  picture: Picture,
  x: Int,
  y: Int,
  mirror_x: Bool = false,
  mirror_y: Bool = false,
  team: Pixel? = none,
}

// Returns the picture's pixel that lands on (x, y), if one does.
fn Pose.pixel_on(self, x: Int, y: Int) -> Pixel? {
  var column = x - @x, row = y - @y
  if not (0 <= column < @picture.width and 0 <= row < @picture.height) { return none }
  if @mirror_x { column = @picture.width - 1 - column }
  if @mirror_y { row = @picture.height - 1 - row }

  at = row * @picture.width + column
  pixel = @picture.pixels[at]
  if @team is some(team) and @picture.team_mask.get(at) == true { tint(pixel, team) } else { pixel }
}

fn channel(pixel: Pixel, shift: Int) -> Int { Int((pixel >> shift) & 255) }

fn tint(pixel: Pixel, team: Pixel) -> Pixel {
  var tinted = channel(pixel, 24) << 24
  for shift in [0, 8, 16] {
    tinted += ((channel(pixel, shift) * channel(team, shift) + 127) / 255) << shift
  }

  u32(tinted)
}

fn blend(over: Pixel, under: Pixel) -> Pixel {
  alpha = channel(over, 24)
  var blended = 0
  for shift in [0, 8, 16, 24] {
    full = if shift == 24 { 255 } else { channel(over, shift) }
    blended += ((full * alpha + channel(under, shift) * (255 - alpha) + 127) / 255) << shift
  }

  u32(blended)
}

pub fn draw(edit canvas: Canvas, pose: Pose, clip: Rect? = none) {
  for y in 0..canvas.height {
    for x in 0..canvas.width {
      if clip is some(c) and not (c.left <= x < c.right and c.top <= y < c.bottom) { continue }
      pixel = pose.pixel_on(x, y) else continue
      at = y * canvas.width + x
      canvas.pixels[at] = blend(pixel, canvas.pixels[at])
    }
  }
}

fn Pose.is_solid_on(self, x: Int, y: Int) -> Bool {
  @pixel_on(x, y) is some(pixel) and channel(pixel, 24) == 255
}

// Lists each (x, y) that's solid in both, in reading order.
pub fn shared_pixels(a: Pose, b: Pose) -> List<(Int, Int)> {
  var found = List<(Int, Int)>()
  for y in max(a.y, b.y)..min(a.y + a.picture.height, b.y + b.picture.height) {
    for x in max(a.x, b.x)..min(a.x + a.picture.width, b.x + b.picture.width) {
      if a.is_solid_on(x, y) and b.is_solid_on(x, y) { found.push((x, y)) }
    }
  }

  found
}

// Joins the shared pixels that are side by side.
pub fn stretches(a: Pose, b: Pose) -> List<Rect> {
  var found = List<Rect>()
  for (x, y) in shared_pixels(a, b) {
    if edit found.last() is some(last) and last.top == y and last.right == x {
      last.right += 1
    } else {
      found.push(Rect { left: x, top: y, right: x + 1, bottom: y + 1 })
    }
  }

  found
}

pub fn contact(a: Pose, b: Pose) -> Contact? {
  found = shared_pixels(a, b)
  (xs, ys) = (found.map(((x, _)) => x), found.map(((_, y)) => y))
  bounds = Rect {
    left: try xs.min(),
    top: try ys.min(),
    right: (try xs.max()) + 1,
    bottom: (try ys.max()) + 1,
  }

  Contact { count: found.size, bounds }
}

pub fn collisions(poses: [Pose]) -> List<Collision> {
  var found = List<Collision>()
  for first in 0..poses.size {
    for second in first + 1..poses.size {
      if contact(poses[first], poses[second]) is some(met) {
        found.push(Collision { first, second, contact: met })
      }
    }
  }

  found
}
