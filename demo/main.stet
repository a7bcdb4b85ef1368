// Draws two schools of fish that swim through each other, lights up the pixels where rivals touch,
// and saves the picture as fish.bmp.

import io
import random
import sprites { Canvas, Placed, Sprite, rgba }
import ./art

const width = 960
const height = 540
const orange = rgba(255, 150, 40)
const teal = rgba(70, 220, 190)

fn sea() -> Canvas {
  pixels = List.filled_by(width * height, at => {
    depth = at / width * 100 / height
    rgba(u8(25 - depth / 5), u8(120 - depth), u8(170 - depth))
  })

  Canvas { width, height, pixels }
}

fn main() {
  // Prepare each picture once.
  fishes = [art.fish(2), art.fish(3), art.fish(4)]
  bubbles = [art.bubble(12), art.bubble(24), art.bubble(56)]
  spark = Sprite.new(1, 1, [rgba(255, 30, 90, 200)])

  // The rest is what a game would do in each frame. The teal school is the one that faces left.
  var rng = random.new(7), scene = List<Placed>(), canvas = sea()
  for i in 0..70 {
    faces_left = i % 2 == 1
    x = rng.below(width * 2 / 3) + if faces_left { width / 3 } else { -50 }
    scene.push(fishes[i * 3 / 70].at(x, rng.below(height + 20) - 30, mirror_x: faces_left))
  }

  for fish in scene {
    canvas.draw(fish, team: if fish.mirror_x { teal } else { orange })
  }

  for _ in 0..40 {
    canvas.draw(bubbles[rng.below(3)].at(rng.below(width) - 20, rng.below(height) - 20))
  }

  for hit in sprites.collisions(scene) {
    (a, b) = (scene[hit.first], scene[hit.second])
    if a.mirror_x == b.mirror_x { continue }

    Console.print("fish {hit.first} and fish {hit.second} share {hit.contact.count} pixels")

    // Fish can touch off the screen too, and drawing clips what's there.
    for stretch in a.shared_pixels(b) {
      for x in stretch.left..stretch.right { canvas.draw(spark.at(x, stretch.top)) }
    }
  }

  io.save("fish.bmp", bmp(canvas))
  Console.print("saved fish.bmp")
}

// A BMP file with 32 bits for each pixel lays them out as a canvas does.
fn bmp(canvas: Canvas) -> List<u8> {
  header_size = 54
  var file = copy "BM".bytes
  for n in [header_size + 4 * canvas.pixels.size, 0, header_size, 40, canvas.width] {
    file.put_le32(u32(n))
  }

  file.put_le32(u32.wrap(-canvas.height))  // A negative height puts the top row first.
  file.put_le16(1)                         // Planes
  file.put_le16(32)                        // Bits in a pixel
  file.grow_to(header_size, 0)
  for pixel in canvas.pixels { file.put_le32(pixel) }
  file
}
