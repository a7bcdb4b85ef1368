# Reviews

## 2027-01-07, at 9b2357b: no bug found

### What was tried
All of it ran as built code, from callers that aren't committed.
- About 800,000 random cases against tests/plain.stet, with and without AVX-512: drawing, collisions, first touches, slides, and climbs over rough ground under ceilings. They had sizes around the tiles' edges, dithered, striped and empty pictures, clips that are inside out or as large as an Int, and positions at ±2^31, 2^53 and ±2^60.
- About 280,000 scenes whose moves, of up to a billion pixels, were aimed at one point. `moving_collisions` agreed with `first_touch` on each pair, in either order, and no slide ended in an obstacle.
- Ties and sizes with known counts: 3,000 sprites in one place, 2,000 that all meet at once, a million on one background, a sprite of 16,384 x 16,384 and a canvas of over 2^31 pixels. Also calls from inside a parallel loop.
- Times for 100,000 sprites, in eight layouts with six kinds of move. The slowest took 0.3 s.
- README.md's three examples, from a new project after `stet add`. Each prints what it says.

### For the owner to decide
These follow from rules or gaps that README.md or NOTES.md already names. Pictures are solid unless it says otherwise.
1. **A low ceiling stops a climb that the ticket would allow** (the first open question in NOTES.md). A 2 x 2 crate at (0, 8) stands on a 40 x 1 floor at (-10, 10), under a 4 x 8 lintel at (0, 0), with a pebble at (5, 9). By (8, 0) with a climb of 1, it stops at (3, 8), blocked by the pebble. (4, 7) is free, so by the ticket's words it would end at (8, 7). Likewise it can't go up a passage at 45 degrees that just fits it. The other choice lets sprites through thin ceilings.
2. **One long slide over a level of many tiles is slow, and a climb can make it 100 times slower.** Take 16 x 16 tiles in 250 floors of 1,000, 64 pixels apart. Walking a 12 x 24 sprite by (15000, 100) along the lowest takes 10 ms with no climb, and 1.2 s with a climb of 4, though it never climbs. Along one floor of 30,000 tiles, it takes 8 s either way. A frame's move of (3, 2) in the first level takes 1.4 ms, with or without a climb.
3. **Mixed sizes can slow `collisions` far more than README.md's "15 times".** 100,000 dots within 1000 x 1000 take 7 ms. With 10,000 sprites of 2048 x 2048 that touch nothing they take 140 ms, and with 100,000 of those, 0.7 to 1 s. `moving_collisions` with no moves takes 83 ms on that last scene.
4. **Two moving sprites can graze unreported.** A dot at (0, 0) moves (2, 0), and a dot at (0, 1) moves (1, -1). By their own steps both are on (1, 0) from time 1/2 to 3/4, but `first_touch` gives none. That's right by the rule that holds the second still, but a game that plays each move step by step would show them overlap.
5. **Large sprites that interlock are slow to move past each other.** Two of 2048 x 2048 are solid in every other column. One starts at (1, -2048) and moves (0, 4096) through the other, at (0, 0), without touching. `first_touch` takes 11 s.

The second open question in NOTES.md behaves as it says, and only matters near y = -2^60.

## 2027-01-07, at 57295ef: no bug found

### What was tried
This looked where the review above didn't. The callers aren't committed.
- **A separate model,** written in Python from README.md and NOTES.md, without tests/plain.stet. It agreed on 6,000 scenes of drawing, collisions, shared pixels, first touches and slides. Each ran through an importing library, built natively, as JavaScript and as WebAssembly.
- 10,000 more slides against such a model, natively and from six threads at once, over stairs, pits and ledges. 6,299 of them climbed, some by over 128 pixels, and a third started near y = -2^60. Also `can_move` at each end of the range.
- **Importing it.** A web page that draws, collides and slides passes a test and builds. A program passes `stet prove` in 38 s, `stet prove deps` and `stet release`. The package's own `stet release` passes too.
- **The longest sprites and canvases,** 2^31 - 1 pixels wide or high, mirrored and at ±2^60. The answers were right. For the tall one, `Sprite.new` took 33 s and `shared_pixels` about 47 s.
- **The ticket's walk.** A character 12 pixels wide crosses all 560 pixels of a slope of 1 in 20, and of hills, with a climb of 1, 4 or 64. It ends in the same place whether it takes 280 slides or one, and whether the ground is one sprite or one for each pixel.
- **No climb is as before.** The busy game gives the same checksums as at da47a7c, before climbs, and its 2,000 slides take 2.0 ms in both.
- **Times for patterned scenes** of a million sprites: rings, spirals, long thin lines, rotation, shear, lanes, and up to 1,000 very long moves among still sprites. The slowest took 1.8 s. Sliding a ball of 1024 x 1024 over 7,000 pixels of hills takes 35 ms.
- The guards that `stet review --guards` lists, by reading the code. I saw none that a valid call could fail. The demo's picture looks right.

Builds for ARM, macOS and Windows weren't tried, since this toolchain lacks their runtimes.

### For the owner to decide
Nothing new. The five points above are still open.
