# sprites
A Stet package that draws sprites and tests them for exact collisions. It converts each picture once into rows of skip, copy and blend runs. Drawing skips the transparent runs, copies the solid ones and blends only the rest, with clipping, mirroring and team colors. The solid runs also tell where two sprites touch.

Add it with `stet add PATH/TO/THIS/FOLDER games/sprites`.

```stet
import games/sprites { Canvas, Sprite, rgba }

fn main() {
  // Pixels are 0xAARRGGBB, row by row. The mask marks those that take a team's color.
  (clear, smoke, hull) = (rgba(0, 0, 0, 0), rgba(90, 90, 90, 128), rgba(255, 255, 255))
  pixels = [clear, hull, clear, clear, smoke, hull, hull, hull]
  mask = [false, true, false, false, false, true, true, false]
  ship = Sprite.new(4, 2, pixels, team_mask: mask)  // Do this once, and not in each frame.

  scene = [ship.at(-1, 3), ship.at(1, 3, mirror_x: true)]

  var canvas = Canvas.new(320, 200, rgba(0, 0, 40))
  canvas.draw_all(scene, teams: [rgba(255, 0, 0), rgba(0, 128, 255)])
  Console.print(canvas.pixels[3 * canvas.width].hex(8))  // ffff0000

  for hit in sprites.collisions(scene) {
    // 0 and 1 share 2 pixels
    Console.print("{hit.first} and {hit.second} share {hit.contact.count} pixels")
  }
}
```

| Call | What it does |
|-|-|
| `Sprite.new(width, height, pixels, team_mask)` | Prepares a picture, whose colors aren't multiplied by their alpha. The mask is optional. It fails if a list is the wrong size. |
| `sprite.at(x, y, mirror_x, mirror_y)` | Places its top left corner, for drawing and colliding alike. |
| `Canvas.new(width, height, background)` | Makes a canvas. `Canvas { width, height, pixels }` takes a list of your own. |
| `canvas.draw(placed, team, clip)` | Draws what's inside the canvas and the optional `clip`, a `Rect { left, top, right, bottom }` that leaves out its right and bottom. Marked pixels are multiplied by `team`, so paint them in grays. |
| `canvas.draw_all(scene, teams, clip)` | Gives the same pixels as `draw` on each sprite in turn, and shares a large scene among the cores. `teams` is optional, and has a color for each sprite. |
| `a.touches(b)` | Says whether a pixel is solid in both. Only an alpha of 255 is solid. |
| `a.contact(b)` | Gives the `count` of such pixels and the `bounds` around them, or none. |
| `a.shared_pixels(b)` | Lists those very pixels, as rectangles one row high. |
| `collisions(scene)` | Gives every pair that touches, with its contact, in order of their indexes. It shares a large scene among the cores too. |
| `sprite.runs(y)` | Lists a row's runs, such as `[:skip(2), :blend(1), :copy(5)]`. |

Each color is blended as `(sprite * alpha + canvas * (255 - alpha)) / 255`, rounded to the nearest. A canvas that isn't opaque holds colors that are multiplied by their alpha.

## Demo
This draws two schools of fish into fish.bmp, and lights up the pixels where rivals touch. demo/main.stet is a good place to start a program.

    stet build demo/main.stet -o tmp/demo && tmp/demo

## Speed
    stet build bench/game/main.stet -o tmp/game && tmp/game

This plays 600 frames of a busy game at 1920 x 1080, with 1,000 pictures and 8,104 sprites. Each frame draws them all, finds about 16,800 collisions and asks whether 500 pairs touch. The times are from a shared 2.1 GHz Xeon with AVX-512, and vary by a third from run to run. Preparing the pictures takes 10 ms.

| | Drawing | Collisions | Whole frame | Peak memory |
|-|-:|-:|-:|-:|
| Four cores, with `draw_all` | 1.6 ms | 1.2 ms | 3.0 ms | 22 MB |
| The same, without AVX-512 | 1.9 ms | 1.2 ms | 3.4 ms | 22 MB |
| Four cores, with `draw` for each sprite | 3.9 ms | 1.1 ms | 5.3 ms | 21 MB |
| One core (`STET_CORES=1`), either way | 4 ms | 2.5 ms | 7 ms | 20 MB |

The canvas is 8 MB of that memory. bench/main.stet times other sizes of sprite, beside code that goes one pixel at a time.

A sprite is kept as tiles of 128 x 128, with each visible pixel stored once. Its runs are cut into pieces of up to 16 pixels to be drawn, and the solid ones are also kept in columns, so that 16 rows are compared at once. Art that changes kind at every pixel, such as dithering, is the worst case for runs, and takes about 2.5 ns a pixel to draw.

## What's proved
- The formula for one pixel rounds each channel to the nearest value, in a blend and in a team's color.
- By that formula, a transparent pixel changes nothing, a solid one replaces what's under it, and none makes the canvas less opaque. A team's color never changes an alpha, and white changes nothing.
- The intersection of two rectangles, which clipping uses, holds exactly the pixels that are in both.
- A picture is refused exactly when its pixels or its mask are the wrong size.

## What's only tested
- That drawing from runs gives that formula's pixels, at every edge, clipped, mirrored and in a team's color, whether by `draw` or `draw_all`.
- That collisions, their counts and their places are exact, and that a scene's pairs are each found once.

Both are compared with the pixel-by-pixel version in tests/plain.tests, at every offset of some small sprites and on random scenes. test/full_size.sh checks the built program, on all cores and both with and without AVX-512: its blend on every value, and its pixels and counts on thousands of sprites.

Indexes are checked at run time, as are the ranges of sizes (under 2^31) and positions (within ±2^60). A number outside its range panics.
