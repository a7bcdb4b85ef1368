# Notes

## Open questions
- **Does "twice as long as a moving scene" hold for scenes that are slow for other reasons than their sizes?** It's taken to be about sizes. On four cores, a heap of up to a few hundred small, plain sprites can take about three times as long, which is a few milliseconds. Sharing such a heap among the cores would slow the busy game. A scene of sprites that have no solid pixels is also over, at about 20 ns for each.

## Rules that must always hold
1. Drawing a sprite gives exactly the pixels that blending its original picture one pixel at a time would, however it's mirrored or colored.
2. That holds at every edge, and nothing outside the canvas or the clip is touched, wherever the sprite is.
3. A team's color changes only the marked pixels, and never a sprite's shape.
4. Two sprites collide exactly when a solid pixel of one is on a solid pixel of the other, as they're drawn.
5. The count of overlapping pixels is exact, and so is the place that's reported.
6. Among many sprites, every pair that collides is reported once, and no other pair is.
7. `draw_all` gives the pixels that drawing each sprite in turn would, and no answer depends on the number of cores.
8. No moving sprite passes through another unreported, however fast or thin. The touch that's reported is the very first, and its contact is exact.
9. In a moving scene, every pair that touches on the way is reported once, and no other, on any number of cores.
10. A sliding sprite that starts free never enters or crosses an obstacle's solid pixels, and never loses a step that was free. That holds while it climbs too.
11. With no climb, or a climb of 0, a slide never lifts a sprite, and spends no time on climbing.
12. A sprite is lifted only when it's standing and its sideways step would collide, by no more than it needs, and by no more than the climb in any one step.
13. An obstacle adds little to a slide's time while it's far from the sprite, however long the move is and whatever the climb. That distance is between the rectangles around their solid pixels.

## Other rules
- The blend is source-over on the stored 8-bit values, with no gamma, and rounded once.
- Only alpha 255 is solid, so shadows, smoke and soft edges never collide. A team's color multiplies the marked pixels.
- A move (dx, dy) takes steps of one pixel, never diagonal. Its k-th sideways step is at time (2k - 1) / (2|dx|), and its k-th vertical one at (2k - 1) / (2|dy|). At equal times, sideways comes first.
- A first touch is found on the path of the first sprite's move minus the second's. The second then stands where its own steps up to and including that moment put it, and the first where the path put it relative to the second. A graze that only the sprites' own steps would show isn't a touch.
- A touch's time is in lowest terms, and is 0/1 at the start.
- A moving scene's pairs are in order of time, then sideways before vertical, then of first index and of second. A touch stops nobody.
- A slide drops each step that would collide and doesn't climb, and still tries the later ones. It names the obstacle that blocked the first dropped step of each kind, or that it's stuck in, and the lowest index if there are several. A stuck sprite isn't also reported as blocked.
- A slide's climb is from 0 to 64 pixels, and is 0 unless given. Any other panics.
- A sprite is standing when one step down would collide. If its sideways step would collide too, it takes that step and is lifted by the fewest pixels, from 1 up to the climb, that leave it free. Each later sideways step may climb again, and no lift goes outside the range of positions.
- A lift needs room overhead at each pixel of its rise, and room in the range of positions for the move's remaining steps up, even if an obstacle would stop those.
- A lift uses up none of the move's vertical steps, and only those bring the sprite back down.
- A step that climbs names no obstacle. One that can't is blocked by the obstacle that the unlifted step would have hit.
- Each part of a move is within ±1,000,000,000. A larger one panics, as does a move that would end outside the range of positions, or a list of moves that isn't as long as its scene. A slide's whole move counts, even if it's blocked or stuck.
- Crossing empty space, or pushing against a wall, takes no longer as the move grows. Empty space is what lies outside the rectangles around sprites' solid pixels.
- Sliding ten times as far, over ten times as many tiles, takes at most 25 times as long, in any direction and whatever order they're listed in.
- A walk that's never blocked sideways takes at most three times as long with any climb as with none.
- However its sizes are mixed, a still scene takes at most twice as long as the same sprites do as a moving scene with no moves. The open question has two exceptions.
- A mirrored sprite stays in its picture's rectangle, transparent margins included.
- Collisions know nothing of a canvas or a clip, so sprites collide off the screen too.
- A team color's alpha is ignored.
- A picture or a canvas may have a width or a height of 0, and a clip that's empty or inside out draws nothing.
- `Sprite.runs` also ends a blend run where the team mask changes, and panics for a row that the sprite doesn't have.
- `draw_all` panics if `teams` is neither empty nor as long as the scene.
