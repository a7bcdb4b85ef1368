// Slides for slide.tests and climb.tests, which are given as poses.

import sprites { Climb, Move, Slide }
import ./plain { Pose }
import ./poses { Cast }

// Slides a sprite, and expects the plain version to agree.
pub fn checked_slide(pose: Pose, move: Move, obstacles: [Pose], climb: Climb = 0) -> Slide {
  end = unchecked_slide(pose, move, obstacles, climb)
  expect end == plain.slide(pose, move, obstacles, climb)
  end
}

// This is for a move that's too long for the plain version, which tries every step.
pub fn unchecked_slide(pose: Pose, move: Move, obstacles: [Pose], climb: Climb) -> Slide {
  scene = Cast([pose].list() + obstacles).scene()
  scene[0].slide(move, scene[1..], climb)
}
