# sprites
This is a Stet package for 2D games. It draws sprites into a list of pixels, and tells you exactly where they touch, whether they stand still or move. It prepares each picture once, as runs of pixels to skip, copy or blend, so it's quick enough for thousands of sprites in each frame. It doesn't open a window or read picture files.

## Your first program
In an empty folder, make a project and add the package to it. Put the path of this README's folder in place of `PATH/TO/SPRITES`.

```sh
stet new . tool empty
stet add PATH/TO/SPRITES games/sprites
```

Replace src/main.stet with this program. It draws two small ships in their teams' colors, and asks whether they collide.

```stet
import games/sprites { Canvas, Sprite, rgba }

fn main() {
  // Pixels are 0xAARRGGBB, row by row. The mask marks those that take a team's color.
  (clear, smoke, hull) = (rgba(0, 0, 0, 0), rgba(90, 90, 90, 128), rgba(255, 255, 255))
  pixels = [clear, hull, clear, clear, smoke, hull, hull, hull]
  mask = [false, true, false, false, false, true, true, false]
  ship = Sprite.new(4, 2, pixels, team_mask: mask)  // Do this once, and not in each frame.

  scene = [ship.at(-1, 3), ship.at(1, 3, mirror_x: true)]

  var canvas = Canvas.new(320, 200, rgba(0, 0, 40))
  canvas.draw_all(scene, teams: [rgba(255, 0, 0), rgba(0, 128, 255)])
  Console.print("the pixel at (0, 3) is {canvas.pixels[3 * canvas.width].hex(8)}")

  for hit in sprites.collisions(scene) {
    Console.print("{hit.first} and {hit.second} share {hit.contact.count} pixels")
  }
}
```

Then `stet run` prints this:

```text
the pixel at (0, 3) is ffff0000
0 and 1 share 2 pixels
```

For a real game, use `stet build`, which writes a much faster program to tmp/main.

To see a picture, run the demo from this README's folder. It draws two schools of fish into fish.bmp, and lights up the pixels where rivals touch.

```sh
stet build demo/main.stet -o tmp/demo && tmp/demo
```

## The calls
A scene is a list of placed sprites. Only an alpha of 255 is solid, so shadows, smoke and soft edges never collide. The calls that take a whole scene share a large one among the cores. sprites.stet has every call and type.

| Call | What it does |
|-|-|
| `Sprite.new(width, height, pixels, team_mask)` | It prepares a picture, whose colors aren't multiplied by their alpha. The mask is optional. It fails if a list is the wrong size. |
| `sprite.at(x, y, mirror_x, mirror_y)` | It places the sprite's top left corner, for drawing and colliding alike. |
| `sprite.runs(y)` | It lists a row's runs, such as `[:skip(2), :blend(1), :copy(5)]`. A blend run also ends where the team mask changes. |
| `Canvas.new(width, height, background)` | It makes a canvas. `Canvas { width, height, pixels }` takes a list of your own. |
| `canvas.draw(placed, team, clip)` | It draws what's inside the canvas and the optional `clip`, a `Rect` that leaves out its right and bottom. Marked pixels are multiplied by `team`, so paint them in grays. |
| `canvas.draw_all(scene, teams, clip)` | It draws each sprite in turn. `teams` is optional, and has a color for each sprite. |
| `a.touches(b)` | It says whether a pixel is solid in both. |
| `a.contact(b)` | It gives the `count` of such pixels and the `bounds` around them, or none. |
| `a.shared_pixels(b)` | It lists those very pixels, as rectangles one row high. |
| `collisions(scene)` | It gives every pair that touches, with its contact, in order of their indexes. |
| `a.first_touch(move, b, b_move)` | It gives the `time`, `direction`, places and `contact` of two moving sprites' first touch, or none. `b_move` is optional. |
| `moving_collisions(scene, moves)` | It gives every pair that touches on the way, with its first `touch`. A touch stops nobody. |
| `a.slide(move, obstacles, climb)` | It moves a sprite as far as the obstacles let it, and gives the `x` and `y` where it ends. `climb` is optional. |
| `a.can_move(move)` | It says whether a move would end within the range of positions. |

Each color is blended as `(sprite * alpha + canvas * (255 - alpha)) / 255`, rounded to the nearest. A canvas that isn't opaque holds colors that are multiplied by their alpha.

Sizes have to be under 2^31, positions within ±2^60, each part of a move within ±1,000,000,000, and a climb from 0 to 64. Anything else panics. So does a move that would end out of range, a row that a sprite doesn't have, or a list of the wrong size for a canvas, for `teams` or for `moves`.

## Moving sprites
A `Move { dx, dy }` takes from time 0 to time 1, in steps of one pixel that are never diagonal. Its k-th sideways step is at (2k - 1) / (2|dx|), and its k-th vertical one is at (2k - 1) / (2|dy|). At equal times, sideways comes first. A time is a fraction in lowest terms, and a scene's touches are in order of time, then sideways before vertical, then of their indexes.

To find a first touch, the second sprite is held still and the first takes its own move minus the second's, so `direction` is relative. If both move, playing each one's own steps instead can show a graze that isn't reported.

A slide tries each step in turn, and drops any that would collide. `blocked_sideways_by` and `blocked_vertically_by` give the index of the obstacle that blocked the first dropped step of each kind. A sprite that starts in an obstacle stays put, and `stuck_in` names it. Of several obstacles, the one with the lowest index is named.

```stet
import games/sprites { Move, Sprite, rgba }

fn block(width: Int, height: Int) -> Sprite {
  Sprite.new(width, height, List.filled(width * height, rgba(255, 255, 255)))
}

fn main() {
  (bullet, wall, floor, hero) = (block(4, 4), block(2, 40), block(100, 2), block(8, 16))

  // The bullet starts before the wall and would end beyond it.
  scene = [bullet.at(40, 10), wall.at(50, 0), floor.at(0, 40)]
  for hit in sprites.moving_collisions(scene, [Move { dx: 20 }, Move {}, Move {}]) {
    (time, at) = (hit.touch.time, hit.touch.first_at)

    // 0 hits 1 at 13/40, from (47, 10)
    Console.print(
      "{hit.first} hits {hit.second} at {time.numerator}/{time.denominator}, from {(at.x, at.y)}"
    )
  }

  // The hero lands, and walks on as far as the wall. Leave a sprite out of its own obstacles.
  end = hero.at(20, 15).slide(Move { dx: 30, dy: 30 }, scene[1..])

  // (42, 24), landed: true
  Console.print("{(end.x, end.y)}, landed: {end.blocked_vertically_by is not none}")
}
```

### Climbing
A slide's `climb` is how many pixels the sprite can step up, and is 0 unless given. A sprite is standing when one step down would collide. If a standing sprite's sideways step would collide too, it's lifted by the fewest pixels that free the step, and isn't reported as blocked. It rises before it steps across, so it needs that much room overhead. Each later sideways step may climb again, and only the move's own vertical steps bring it back down.

```stet
import games/sprites { Move, Sprite, rgba }

fn main() {
  // A slope of 1 in 4, which is 80 pixels long and 20 high.
  (grass, white) = (rgba(90, 160, 60), rgba(255, 255, 255))
  pixels = List.filled_by(80 * 20, at => if at % 80 / 4 + at / 80 >= 19 { grass } else { 0 })
  (slope, hero) = (Sprite.new(80, 20, pixels), Sprite.new(8, 16, List.filled(8 * 16, white)))
  ground = [slope.at(0, 20)]

  // The hero walks for 30 frames. Each move also presses it to the ground, as gravity would.
  var x = -4, y = 23
  for _ in 0..30 {
    end = hero.at(x, y).slide(Move { dx: 2, dy: 2 }, ground, climb: 1)
    (x, y) = (end.x, end.y)
  }

  // (56, 8). With no climb, it would still be at (-4, 23).
  Console.print("{(x, y)}")
}
```

## Speed
A busy game of 8,104 sprites at 1920 x 1080 takes about 2 ms a frame to draw and 1.5 ms to collide on four cores, and two or three times as long on one. Finding every first touch when they all move takes about 14 ms, and 2,000 short slides take 2 ms. Crossing empty space, or pushing against a wall, takes no longer as the move grows. Empty space is what lies outside the rectangles around sprites' solid pixels.

To time that game on your machine, run this from this README's folder. `tmp/game 600 moving` times the moves too.

```sh
stet build bench/game/main.stet -o tmp/game && tmp/game
```

### Slow cases
- **Large sprites that interlock can take seconds to pass.** While the rectangles around two sprites' solid pixels overlap, each step compares the whole overlap again. Moving one comb right through another, between its teeth, takes 18 ms if they're 256 x 256, 1.2 s if they're 1024 x 1024, and 9 s if they're 2048 x 2048. `first_touch`, `slide` and `moving_collisions` all pay that.
- **Thousands of long moves in every direction are slow.** If 8,000 sprites each cross the whole scene, they take 80 ms where short moves take 5, and 100,000 take 6 s. Long moves cost little if they're few, or alike.
- **Many huge sprites slow down a dense crowd of tiny ones.** 100,000 dots take 6 ms to collide, and 100,000 squares of 2048 x 2048 take 5 ms, but together they take about 150 ms.
- **Dithered art is the worst case for runs.** It takes about 2.5 ns a pixel to draw, and 2,000 dithered sprites of 64 x 64 take 6 ms to collide, where solid ones take 1 ms.
- **A slide pays for what it passes.** It looks at every obstacle once, for about 3 ns each, and far ones add little more. Pressing along a floor of 3,000 blocks of 16 x 16 takes 6 ms, and one of 30,000 takes 70 ms. A climb adds little until a sideways step is blocked.

However its sizes are mixed, `collisions` takes at most twice as long as `moving_collisions` would with no moves. Two kinds of scene can be over that for other reasons, though they're quick either way. A heap of up to a few hundred small, plain sprites is left to one core, which takes a few milliseconds. And `collisions` spends about 20 ns on each sprite with no solid pixel, which a moving scene skips.

## What's proved
The compiler proves these for every input, on every call that returns. The claims are on the calls in sprites.stet. The first `stet prove` of a program that imports this package checks some of them again, which takes up to a minute.

- **Drawing is exact.** `draw` and `draw_all` give the pixels of blending each original picture in turn, by the formula above, at every edge of the canvas. Only marked pixels take a team's color, which never changes an alpha, and nothing outside the clip changes.
- **Collisions are exact.** `touches`, `contact` and `shared_pixels` report just the pixels that are solid in both sprites, where `draw` would put them. The `bounds` are the smallest rectangle around those. `collisions` reports each pair that touches once, in order and with that contact, and no other pair.
- **First touches are exact.** `first_touch` gives an answer exactly when two sprites collide at the start or after a step of their relative path. It gives the earliest, with the right time, direction, places and contact. `moving_collisions` reports each such pair once, in order, and no other.
- **Slides are exact.** `slide` ends where trying each step in turn would, and names the obstacles as described above. A sprite that starts free never enters or crosses an obstacle's solid pixels, even while it climbs.
- **Climbs are exact.** A sprite is lifted only when it's standing and its sideways step would collide, by the fewest pixels that free the step, and never by more than the climb. It takes such a lift unless an obstacle is in the way as it rises, or the lift and the move's remaining steps up would take it out of range.
- **Preparing is exact.** A picture is refused exactly when its pixels or its mask are the wrong size, and `runs` lists a row's longest runs in order.

Most calls are also proved to end, but `draw_all`, `collisions` and `moving_collisions` only in part. The proofs are about the source, so they trust Stet's parallel loops and vector instructions.

## What's only tested
- **Valid calls don't panic.** Any index or sum that isn't proved safe is checked as the program runs. The tests compare the calls with a slow version that goes one pixel at a time, on chosen and random scenes.
- **The built code gives the same answers on any number of cores.** It's tried on 1, 2, 3 and 8, both with and without AVX-512 if the processor has that.
- **Calls stay quick.** Scripts time dithered art, mixed sizes, long moves, long slides and unused climbs, each beside a simpler job. The times above are only measurements, and nothing is proved about time or memory.
- **A position, move, climb or row that's out of range panics,** as does a list of the wrong size for a canvas or a scene. Which moves `can_move` allows is only tested too.
- **A moving scene with no moves gives what `collisions` does.**

To check all of this, run `stet prove --thorough` and then `stet test --thorough --scripts` in this README's folder.

## The source files
Each file begins by saying what it does, and NOTES.md has the rules that a change has to keep. In the source, a tile is a part of a sprite, of up to 128 x 128 pixels.

| Files | What they do |
|-|-|
| sprites.stet | It has every public call, with its claims. Start here. |
| geometry.stet, color.stet, contacts.stet, counting.stet | They define rectangles, the arithmetic of a pixel, and what an exact contact is. |
| tiles.stet, cuts.stet | They divide a picture into tiles, and find each tile's runs. |
| art.stet, block.stet, paint.stet, bands.stet | They keep the runs for drawing, draw them, and share a scene's drawing among the cores. |
| body.stet, body/, overlap.stet, spans.stet | They keep the solid runs, and compare two tiles or two sprites. |
| scenes.stet, scenes/, pairs.stet | They find a still scene's collisions, with a grid. |
| path.stet, sweep.stet, touches.stet | They work out a move's steps, and two sprites' first touch. |
| moving.stet, trails.stet | They find a moving scene's touches, with a tree. |
| sliding.stet, sliding/ | They slide a sprite among obstacles, by the rule in sliding/rule.stet. |
| proofs/ | It has the longer proofs. |
| tests/, test/ | The first has the tests and the slow version, plain.stet. The second has scripts that run built code. |
| bench/, demo/ | They have the benchmarks and the demo. |
