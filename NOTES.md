# Notes

## Open questions
- **Which blend?** The spec names none. It's taken to be source-over on the stored 8-bit values, with no gamma, and rounded once to the nearest value.
- **What is solid?** Only a pixel whose alpha is 255, as for copy runs. So shadows, smoke and soft edges never collide, even at alpha 254.
- **How are team colors marked?** By a mask that's given with the picture. A marked pixel is multiplied by the team's color, so gray art keeps its shading.

## Rules that must always hold
1. Drawing a sprite gives exactly the pixels that blending its original picture one pixel at a time would, however it's mirrored or colored.
2. That holds at every edge, and nothing outside the canvas or the clip is touched, wherever the sprite is.
3. A team's color changes only the marked pixels, and never a sprite's shape.
4. Two sprites collide exactly when a solid pixel of one is on a solid pixel of the other, as they're drawn.
5. The count of overlapping pixels is exact, and so is the place that's reported.
6. Among many sprites, every pair that collides is reported once, and no other pair is.
7. `draw_all` gives the pixels that drawing each sprite in turn would, and no answer depends on the number of cores.

## Other rules
- A mirrored sprite stays in its picture's rectangle, transparent margins included.
- Collisions know nothing of a canvas or a clip, so sprites collide off the screen too.
- A team color's alpha is ignored.
- A picture or a canvas may have a width or a height of 0, and a clip that's empty or inside out draws nothing.
- `Sprite.runs` also ends a blend run where the team mask changes, and panics for a row that the sprite doesn't have.
- `draw_all` panics if `teams` is neither empty nor as long as the scene.
