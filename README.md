# sprites
A Stet package that draws sprites and tests them for exact collisions. It converts each picture once into rows of skip, copy and blend runs. Drawing skips the transparent runs, copies the solid ones and blends only the rest, with clipping, mirroring and team colors. The solid runs also tell where two sprites touch.

Add it with `stet add PATH/TO/THIS/FOLDER games/sprites`.

```stet
import games/sprites { Canvas, Sprite, rgba }

fn main() {
  // Pixels are 0xAARRGGBB, row by row. The mask marks those that take a team's color.
  (clear, smoke, hull) = (rgba(0, 0, 0, 0), rgba(90, 90, 90, 128), rgba(255, 255, 255))
  pixels = [clear, hull, clear, clear, smoke, hull, hull, hull]
  mask = [false, true, false, false, false, true, true, false]
  ship = Sprite.new(4, 2, pixels, team_mask: mask)  // Do this once, and not in each frame.

  scene = [ship.at(-1, 3), ship.at(1, 3, mirror_x: true)]

  var canvas = Canvas.new(320, 200, rgba(0, 0, 40))
  canvas.draw_all(scene, teams: [rgba(255, 0, 0), rgba(0, 128, 255)])
  Console.print(canvas.pixels[3 * canvas.width].hex(8))  // ffff0000

  for hit in sprites.collisions(scene) {
    // 0 and 1 share 2 pixels
    Console.print("{hit.first} and {hit.second} share {hit.contact.count} pixels")
  }
}
```

| Call | What it does |
|-|-|
| `Sprite.new(width, height, pixels, team_mask)` | Prepares a picture, whose colors aren't multiplied by their alpha. The mask is optional. It fails if a list is the wrong size. |
| `sprite.at(x, y, mirror_x, mirror_y)` | Places its top left corner, for drawing and colliding alike. |
| `Canvas.new(width, height, background)` | Makes a canvas. `Canvas { width, height, pixels }` takes a list of your own. |
| `canvas.draw(placed, team, clip)` | Draws what's inside the canvas and the optional `clip`, a `Rect { left, top, right, bottom }` that leaves out its right and bottom. Marked pixels are multiplied by `team`, so paint them in grays. |
| `canvas.draw_all(scene, teams, clip)` | Gives the same pixels as `draw` on each sprite in turn, and shares a large scene among the cores. `teams` is optional, and has a color for each sprite. |
| `a.touches(b)` | Says whether a pixel is solid in both. Only an alpha of 255 is solid. |
| `a.contact(b)` | Gives the `count` of such pixels and the `bounds` around them, or none. |
| `a.shared_pixels(b)` | Lists those very pixels, as rectangles one row high. |
| `collisions(scene)` | Gives every pair that touches, with its contact, in order of their indexes. It shares a large scene among the cores too. |
| `sprite.runs(y)` | Lists a row's runs, such as `[:skip(2), :blend(1), :copy(5)]`. |

Each color is blended as `(sprite * alpha + canvas * (255 - alpha)) / 255`, rounded to the nearest. A canvas that isn't opaque holds colors that are multiplied by their alpha.

## Demo
This draws two schools of fish into fish.bmp, and lights up the pixels where rivals touch. demo/main.stet is a good place to start a program.

    stet build demo/main.stet -o tmp/demo && tmp/demo

## Speed
    stet build bench/game/main.stet -o tmp/game && tmp/game

This plays 600 frames of a busy game at 1920 x 1080, with 1,000 pictures and 8,104 sprites. Each frame draws them all, finds about 16,800 collisions and asks whether 500 pairs touch. The times are from a shared 2.1 GHz Xeon with AVX-512, and vary by a third from run to run. Preparing the pictures takes 10 ms.

| | Drawing | Collisions | Whole frame | Peak memory |
|-|-:|-:|-:|-:|
| Four cores, with `draw_all` | 1.6 ms | 1.2 ms | 3.0 ms | 22 MB |
| The same, without AVX-512 | 1.9 ms | 1.2 ms | 3.4 ms | 22 MB |
| Four cores, with `draw` for each sprite | 3.9 ms | 1.1 ms | 5.3 ms | 21 MB |
| One core (`STET_CORES=1`), either way | 4 ms | 2.5 ms | 7 ms | 20 MB |

The canvas is 8 MB of that memory. bench/main.stet times other sizes of sprite, beside code that goes one pixel at a time.

A sprite is kept as tiles of 128 x 128, with each visible pixel stored once. Its runs are cut into pieces of up to 16 pixels to be drawn, and the solid ones are also kept in columns, so that 16 rows are compared at once. Art that changes kind at every pixel, such as dithering, is the worst case for runs, and takes about 2.5 ns a pixel to draw. Two tiles that each have a row of more than six solid runs are turned into bits to be compared, which takes up to 1.5 ns for each pixel where their bounds overlap. So 2,000 dithered sprites of 64 x 64 take 6 ms to collide, where solid ones take 1 ms.

`collisions` sorts a scene into cells whose size follows the mean sprite's. So a dense crowd of tiny sprites can take 15 times as long if the scene also has many huge ones.

## What's proved
These hold for every picture, position, mirroring, team color, clip and scene, on every call that returns. The claims are on the calls in sprites.stet, and the longer proofs are in proofs/. The first `stet prove` of a program that imports this package checks some of them again, which takes about half a minute.

- **Exact pixels.** `draw` leaves each pixel of the canvas as blending the original picture's pixel there would, by the formula above. Only marked pixels take the team's color, and nothing outside the clip changes. That covers cutting rows into runs, the tiles, the vector code and every edge.
- `draw_all` gives the pixels of drawing each sprite in turn, whether or not it works in bands.
- **Exact collisions.** `touches` is true, and `contact` gives an answer, exactly when some pixel is solid in both sprites, where `draw` would put them. The `count` is the number of such pixels, and `bounds` is the smallest rectangle around them.
- `shared_pixels` lists just those pixels, each once, in reading order and in stretches that are as wide as they can be.
- `collisions` reports each pair that touches once, in order and with that exact contact. It reports no other pair, and no sprite with itself, whichever cells share a bucket.
- The formula for one pixel rounds each channel to the nearest value, in a blend and in a team's color. By it, a transparent pixel changes nothing, a solid one replaces what's under it, and none makes the canvas less opaque. A team's color never changes an alpha, and white changes nothing.
- `runs` lists a row's longest stretches of transparent, solid and partly transparent pixels, in order. A blend run also ends where the team mask changes.
- `rgba` gives 0xAARRGGBB, and `Canvas.new` gives a canvas of that size that's all background.
- A picture is refused exactly when its pixels or its mask are the wrong size.

### Where the proofs stop
- They don't say that a call doesn't panic, and they say nothing of time or memory.
- `Sprite.new`, `runs`, `draw`, `touches`, `contact` and `shared_pixels` are proved to end. Of `draw_all` and `collisions`, that's only proved for the work on one band or one batch.
- They're about the source. They take a parallel loop to give what its passes would in order, as Stet promises, and the vector instructions to do what the loops say.

## What's only tested
- **That valid calls return.** The tests in tests/ compare them with the pixel-by-pixel version in tests/plain.stet, at every offset of some small sprites, on random scenes, and on tiles that are as full as they can be.
- **That the built code gives those answers on any number of cores.** test/built.sh compares each call that draws or collides with the plain version, mirrored, clipped and in teams' colors. It does so on 1, 2, 3 and 8 cores, both with and without AVX-512, if the processor has that. test/full_size.sh tries the blend on every value, and thousands of sprites on a full screen.
- **That collisions stay quick.** pairs.tests counts the pairs that are tried among evenly spaced sprites, and test/pace.sh times dithered ones beside the plain version.

## What's checked at run time
Indexes and sums are checked wherever the compiler can't prove them safe, as are the ranges of sizes (under 2^31) and positions (within ±2^60), a canvas's number of pixels, the row for `runs` and the number of `teams`. One that's out of range panics.
