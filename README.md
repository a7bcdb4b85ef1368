# sprites
A Stet package that draws sprites and tests them for exact collisions. It converts each picture once into rows of skip, copy and blend runs. Drawing skips the transparent runs, copies the solid ones and blends only the rest, with clipping, mirroring and team colors. The solid runs also tell where two sprites touch, whether they stand or move.

Add it with `stet add PATH/TO/THIS/FOLDER games/sprites`.

```stet
import games/sprites { Canvas, Sprite, rgba }

fn main() {
  // Pixels are 0xAARRGGBB, row by row. The mask marks those that take a team's color.
  (clear, smoke, hull) = (rgba(0, 0, 0, 0), rgba(90, 90, 90, 128), rgba(255, 255, 255))
  pixels = [clear, hull, clear, clear, smoke, hull, hull, hull]
  mask = [false, true, false, false, false, true, true, false]
  ship = Sprite.new(4, 2, pixels, team_mask: mask)  // Do this once, and not in each frame.

  scene = [ship.at(-1, 3), ship.at(1, 3, mirror_x: true)]

  var canvas = Canvas.new(320, 200, rgba(0, 0, 40))
  canvas.draw_all(scene, teams: [rgba(255, 0, 0), rgba(0, 128, 255)])
  Console.print(canvas.pixels[3 * canvas.width].hex(8))  // ffff0000

  for hit in sprites.collisions(scene) {
    // 0 and 1 share 2 pixels
    Console.print("{hit.first} and {hit.second} share {hit.contact.count} pixels")
  }
}
```

| Call | What it does |
|-|-|
| `Sprite.new(width, height, pixels, team_mask)` | Prepares a picture, whose colors aren't multiplied by their alpha. The mask is optional. It fails if a list is the wrong size. |
| `sprite.at(x, y, mirror_x, mirror_y)` | Places its top left corner, for drawing and colliding alike. |
| `Canvas.new(width, height, background)` | Makes a canvas. `Canvas { width, height, pixels }` takes a list of your own. |
| `canvas.draw(placed, team, clip)` | Draws what's inside the canvas and the optional `clip`, a `Rect { left, top, right, bottom }` that leaves out its right and bottom. Marked pixels are multiplied by `team`, so paint them in grays. |
| `canvas.draw_all(scene, teams, clip)` | Gives the same pixels as `draw` on each sprite in turn, and shares a large scene among the cores. `teams` is optional, and has a color for each sprite. |
| `a.touches(b)` | Says whether a pixel is solid in both. Only an alpha of 255 is solid. |
| `a.contact(b)` | Gives the `count` of such pixels and the `bounds` around them, or none. |
| `a.shared_pixels(b)` | Lists those very pixels, as rectangles one row high. |
| `collisions(scene)` | Gives every pair that touches, with its contact, in order of their indexes. It shares a large scene among the cores too. |
| `a.first_touch(move, b, b_move)` | Gives the first touch of two moving sprites, or none: its `time`, its `direction`, where they stand (`first_at` and `second_at`) and their `contact`. `b_move` is optional. |
| `moving_collisions(scene, moves)` | Gives every pair that touches on the way, with its first `touch`, earliest first. A touch stops nobody. It shares the work among the cores. |
| `a.slide(move, obstacles, climb)` | Drops each step that would collide, and gives the `x` and `y` where it ends. With the optional `climb`, it steps up bumps of up to that many pixels. `blocked_sideways_by`, `blocked_vertically_by` and `stuck_in` are each an obstacle's index, or none. |
| `a.can_move(move)` | Says whether a move would end within the range of positions. Those three calls panic if one wouldn't. |
| `sprite.runs(y)` | Lists a row's runs, such as `[:skip(2), :blend(1), :copy(5)]`. |

Each color is blended as `(sprite * alpha + canvas * (255 - alpha)) / 255`, rounded to the nearest. A canvas that isn't opaque holds colors that are multiplied by their alpha.

## Moves
A `Move { dx, dy }` is up to a billion pixels each way. It takes from time 0 to time 1, in steps of one pixel that are never diagonal. Its k-th sideways step is at (2k - 1) / (2|dx|), its k-th vertical one is at (2k - 1) / (2|dy|), and at equal times sideways comes first. For two sprites, the second is held still and the first takes its own move minus the second's, so `direction` is relative. A time is a fraction in lowest terms.

```stet
import games/sprites { Move, Sprite, rgba }

fn block(width: Int, height: Int) -> Sprite {
  Sprite.new(width, height, List.filled(width * height, rgba(255, 255, 255)))
}

fn main() {
  (bullet, wall, floor, hero) = (block(4, 4), block(2, 40), block(100, 2), block(8, 16))

  // The bullet starts before the wall and would end beyond it.
  scene = [bullet.at(40, 10), wall.at(50, 0), floor.at(0, 40)]
  for hit in sprites.moving_collisions(scene, [Move { dx: 20 }, Move {}, Move {}]) {
    (time, at) = (hit.touch.time, hit.touch.first_at)

    // 0 hits 1 at 13/40, from (47, 10)
    Console.print(
      "{hit.first} hits {hit.second} at {time.numerator}/{time.denominator}, from {(at.x, at.y)}"
    )
  }

  // The hero lands, and walks on as far as the wall. Leave a sprite out of its own obstacles.
  end = hero.at(20, 15).slide(Move { dx: 30, dy: 30 }, scene[1..])

  // (42, 24), landed: true
  Console.print("{(end.x, end.y)}, landed: {end.blocked_vertically_by is not none}")
}
```

### Climbing
A slide's `climb` is how high the sprite can step up, from 0 to 64 pixels. It's 0 unless given. A sprite is standing when one step down would collide. If a standing sprite's sideways step would collide too, it's lifted by the fewest pixels that free the step, and isn't reported as blocked. It rises before it steps across, so it needs that much room overhead. Only the move's own vertical steps bring it back down.

```stet
import games/sprites { Move, Sprite, rgba }

fn main() {
  // A slope of 1 in 4, which is 80 pixels long and 20 high.
  (grass, white) = (rgba(90, 160, 60), rgba(255, 255, 255))
  pixels = List.filled_by(80 * 20, at => if at % 80 / 4 + at / 80 >= 19 { grass } else { 0 })
  (slope, hero) = (Sprite.new(80, 20, pixels), Sprite.new(8, 16, List.filled(8 * 16, white)))
  ground = [slope.at(0, 20)]

  // The hero walks for 30 frames. Each move also presses it to the ground, as gravity would.
  var x = -4, y = 23
  for _ in 0..30 {
    end = hero.at(x, y).slide(Move { dx: 2, dy: 2 }, ground, climb: 1)
    (x, y) = (end.x, end.y)
  }

  // (56, 8). With no climb, it would still be at (-4, 23).
  Console.print("{(x, y)}")
}
```

## Demo
This draws two schools of fish into fish.bmp, and lights up the pixels where rivals touch. demo/main.stet is a good place to start a program.

    stet build demo/main.stet -o tmp/demo && tmp/demo

## Speed
    stet build bench/game/main.stet -o tmp/game && tmp/game

This plays 600 frames of a busy game at 1920 x 1080, with 1,000 pictures and 8,104 sprites. Each frame draws them all, finds about 16,800 collisions and asks whether 500 pairs touch. The times are from a shared 2.1 GHz Xeon with AVX-512, and vary by a third from run to run. Preparing the pictures takes 10 ms.

| | Drawing | Collisions | Whole frame | Peak memory |
|-|-:|-:|-:|-:|
| Four cores, with `draw_all` | 1.6 ms | 1.2 ms | 3.0 ms | 22 MB |
| The same, without AVX-512 | 1.9 ms | 1.2 ms | 3.4 ms | 22 MB |
| Four cores, with `draw` for each sprite | 3.9 ms | 1.1 ms | 5.3 ms | 21 MB |
| One core (`STET_CORES=1`), either way | 4 ms | 2.5 ms | 7 ms | 20 MB |

The canvas is 8 MB of that memory. bench/main.stet times other sizes of sprite, beside code that goes one pixel at a time.

A sprite is kept as tiles of 128 x 128, with each visible pixel stored once. Its runs are cut into pieces of up to 16 pixels to be drawn, and the solid ones are also kept in columns, so that 16 rows are compared at once. Art that changes kind at every pixel, such as dithering, is the worst case for runs, and takes about 2.5 ns a pixel to draw. Two tiles that each have a row of more than six solid runs are turned into bits to be compared, which takes up to 1.5 ns for each pixel where their bounds overlap. So 2,000 dithered sprites of 64 x 64 take 6 ms to collide, where solid ones take 1 ms.

`collisions` sorts a scene into cells whose size follows the mean sprite's. Many huge sprites make the cells too large for a dense crowd of tiny ones, and the scene is then treated as a moving one with no moves. That takes up to about a microsecond for each sprite, which is 10 to 20 times as long as its sizes would take apart. So 100,000 dots take 6 ms, and 100,000 squares of 2048 x 2048 take 5 ms, but together they take about 150 ms.

However its sizes are mixed, a scene takes at most twice as long as `moving_collisions` would with no moves. Two kinds of scene can be over that for other reasons, though they're quick either way. A heap of up to a few hundred sprites, each within 128 x 128 and with few runs, is left to one core, which takes a few milliseconds. And `collisions` spends about 20 ns on each sprite with no solid pixel, which a moving scene skips.

### With moves
    tmp/game 600 moving

This also gives each of the game's 8,104 sprites a move of up to 30 pixels each way, in every frame. It finds their 33,000 first touches, and slides the 2,000 characters among the 100 rocks. These times are from a slower, shared 2.0 GHz Xeon, so `collisions` is there to compare. Peak memory is 40 MB.

| | `moving_collisions` | 2,000 slides | `collisions` |
|-|-:|-:|-:|
| Four cores | 17 ms | 2.6 ms | 1.9 ms |
| One core | 40 ms | 2.2 ms | 3.6 ms |

Crossing the space between sprites, or pushing against a wall or into a corner, takes about a microsecond or less, however long the move is. What takes time is what a move passes:

- Each step is tried while the rectangles around two sprites' solid pixels overlap, though a large sprite's empty tiles are passed 128 steps at a time. Pressing on a floor while sliding along it takes about 0.15 microseconds for each pixel of floor.
- **Large sprites that interlock can take seconds to pass.** Each of those steps compares the whole overlap again, so the time grows as the overlap's area times the number of steps for which it lasts. Take two combs that are solid in every other column, and move one right through the other, between its teeth. `first_touch` takes 18 ms to find no touch if they're 256 x 256, 1.2 s if they're 1024 x 1024, and 9 s if they're 2048 x 2048. So twice the width, height and move take eight times as long. `slide` and `moving_collisions` pay the same.
- A slide looks at every obstacle once, which takes about 3 ns each. It looks again at those in the rectangle of its move, but the further away one is, the less often. So its time follows what it passes, in whatever order they're listed: a floor of 3,000 tiles of 16 x 16 takes 6 ms, and one of 30,000 takes 70 ms. An obstacle in that rectangle that stays a few hundred pixels away adds about 0.2 microseconds or less.
- A climb adds little until a sideways step is blocked: walking 15,000 pixels along the lowest of 250 floors takes 1.4 ms with no climb, and 2 ms with any. From then on, that rectangle reaches as high as climbing at every sideways step would go. Going up 10,000 separate stairs in one slide takes about 25 ms. Finding that a wall is too high for a climb of 64 takes about 10 microseconds.
- A scene's sprites are grouped by where they are at each time, so long moves cost little if they're few, or alike. If thousands cross the whole scene in every direction, many more pairs have to be tried: 8,000 such sprites take 80 ms where short moves take 5, and 100,000 take 6 s. That stops growing once the moves are longer than the scene.

## What's proved
These hold for every picture, position, mirroring, team color, clip, move, climb and scene, on every call that returns. The claims are on the calls in sprites.stet, and the longer proofs are in proofs/. The first `stet prove` of a program that imports this package checks some of them again, which takes up to a minute.

- **Exact pixels.** `draw` leaves each pixel of the canvas as blending the original picture's pixel there would, by the formula above. Only marked pixels take the team's color, and nothing outside the clip changes. That holds at every edge of the canvas.
- `draw_all` gives the pixels of drawing each sprite in turn.
- **Exact collisions.** `touches` is true, and `contact` gives an answer, exactly when some pixel is solid in both sprites, where `draw` would put them. The `count` is the number of such pixels, and `bounds` is the smallest rectangle around them.
- `shared_pixels` lists just those pixels, each once, in reading order and in stretches that are as wide as they can be.
- `collisions` reports each pair that touches once, in order and with that exact contact. It reports no other pair, and no sprite with itself.
- **Exact first touches.** Hold the second sprite still, and let the first take its own move minus the second's. `first_touch` gives an answer exactly when they collide at the start or after one of those steps. It gives the earliest, with its time in lowest terms, its direction, both places and the exact contact there. If both sprites move, playing each one's own steps instead can show a graze that isn't reported.
- `moving_collisions` reports each pair that touches on the way once, with that first touch, and no other pair. They're in order of time, then sideways before vertical, then of their indexes.
- **Exact slides.** `slide` ends where trying each step in turn would. It drops a step only if that step would collide and can't climb. It names the obstacle that blocked the first dropped sideways step, and the first dropped vertical one. A sprite that starts in an obstacle stays put, and is reported as stuck in it. Of several obstacles, the one with the lowest index is named.
- A sliding sprite that starts free never enters or crosses an obstacle's solid pixels, even while it climbs.
- **Exact climbs.** A sprite is lifted only when it's standing and its sideways step would collide. It rises by the fewest pixels that free the step, and never by more than the climb, so a climb of 0 lifts nothing.
- If such a lift exists, the sprite takes it, with two exceptions. It doesn't if an obstacle is in the way as it rises straight up, or if the lift and the move's remaining steps up would take it out of the range of positions.
- The formula for one pixel rounds each channel to the nearest value, in a blend and in a team's color. By it, a transparent pixel changes nothing, a solid one replaces what's under it, and none makes the canvas less opaque. A team's color never changes an alpha, and white changes nothing.
- `runs` lists a row's longest stretches of transparent, solid and partly transparent pixels, in order. A blend run also ends where the team mask changes.
- `rgba` gives 0xAARRGGBB, and `Canvas.new` gives a canvas of that size that's all background.
- A picture is refused exactly when its pixels or its mask are the wrong size.

### Where the proofs stop
- They don't say that a call doesn't panic, or which moves `can_move` allows. They say nothing of time or memory.
- `Sprite.new`, `runs`, `draw`, `touches`, `contact`, `shared_pixels`, `first_touch` and `slide` are proved to end. For `draw_all`, `collisions` and `moving_collisions`, that's proved only of parts of their work.
- They're about the source. They take a parallel loop to give what its passes would in order, as Stet promises, and the vector instructions to do what the loops say.

## What's only tested
- **That valid calls return.** The tests in tests/ compare them with the pixel-by-pixel version in tests/plain.stet, at every offset of some small sprites, on random scenes, and on tiles that are as full as they can be.
- **That the built code gives those answers on any number of cores.** test/built.sh compares each call that draws, collides or moves with the plain version, mirrored, clipped and in teams' colors. It does so on 1, 2, 3 and 8 cores, both with and without AVX-512, if the processor has that. It tries the blend on every value too, and test/bench_answers.sh tries thousands of sprites on a full screen.
- **That collisions stay quick.** pairs.tests counts the pairs that are tried among evenly spaced sprites, and test/dithered_contacts.sh times dithered ones beside the plain version. test/mixed_scenes.sh times scenes of mixed sizes beside the same moving scenes with no moves.
- **That long moves stay quick.** test/long_moves.sh times the longest moves beside shorter ones, with climbs too, and trails.tests counts the groups that meet. test/long_slides.sh times slides over floors, walls, stairs and stepping stones, beside shorter ones and among far obstacles. It also times walks with a climb beside those with none.
- **That a moving scene with no moves gives what `collisions` does,** and that a move or a climb that's out of range panics.

## What's checked at run time
Indexes and sums are checked wherever the compiler can't prove them safe, as are the ranges of sizes (under 2^31), positions (within ±2^60), moves (within ±10^9) and climbs (0 to 64), where a move would end, a canvas's number of pixels, the row for `runs` and the numbers of `teams` and `moves`. One that's out of range panics.
