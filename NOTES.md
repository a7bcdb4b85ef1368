# Notes

## Rules that must always hold
1. Drawing gives exactly the pixels that blending each sprite's original picture in turn, one pixel at a time, would. That holds however a sprite is mirrored or colored, and at every edge. Nothing outside the canvas or the clip is touched.
2. A team's color changes only the marked pixels, and never a sprite's shape.
3. Two sprites collide exactly when a solid pixel of one is on a solid pixel of the other, as they're drawn. The count of those pixels is exact, and so is the place that's reported.
4. No moving sprite passes through another unreported, however fast or thin. The touch that's reported is the very first, and its contact is exact.
5. In a scene, still or moving, every pair that touches is reported once, and no other pair is.
6. No answer depends on the number of cores.
7. A sliding sprite that starts free never enters or crosses an obstacle's solid pixels, and never loses a step that was free. That holds while it climbs too.
8. A sprite is lifted only when it's standing and its sideways step would collide, by no more than it needs, and by no more than the climb in any one step. So a climb of 0 lifts nothing, and it takes no time.
9. An obstacle adds little to a slide's time while it's far from the sprite, however long the move is and whatever the climb. That distance is between the rectangles around their solid pixels.

## Other rules
These are the ones that neither SPEC.md nor README.md gives.

- A blend works on the stored 8-bit values, with no gamma, and is rounded once. A team color's alpha is ignored.
- A mirrored sprite stays in its picture's rectangle, transparent margins included.
- A picture or a canvas may have a width or a height of 0, and a clip that's empty or inside out draws nothing.
- Collisions know nothing of a canvas or a clip, so sprites collide off the screen too.
- At a first touch, the second sprite stands where its own steps up to and including that moment put it, and the first stands where the path put it relative to the second. A touch at the start has the time 0/1.
- A stuck sprite isn't also reported as blocked.
- A sideways step that can't climb is blocked by the obstacle that the unlifted step would have hit.
- A lift uses up none of the move's vertical steps. It has to leave room in the range of positions for the remaining steps up, even if an obstacle would stop those.
- A slide's whole move has to end within the range of positions, even if the sprite is blocked or stuck.
- Sliding ten times as far, over ten times as many obstacles, takes at most 25 times as long, in any direction and whatever order they're listed in.
- A walk that's never blocked sideways takes at most three times as long with any climb as with none.
