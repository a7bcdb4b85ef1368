// The first touch of two sprites that both move.

import ./body { Contact }
import ./geometry { Coordinate }
import ./path { Direction, Fraction, Move }
import ./sprites { Placed }
import ./sweep

pub data Point { x: Coordinate, y: Coordinate }

pub data Touch {
  time: Fraction,
  direction: Direction?,
  first_at: Point,
  second_at: Point,
  contact: Contact,
}

pub fn first_touch(a: Placed, a_move: Move, b: Placed, b_move: Move) -> Touch? {
  touch_after(try sweep.steps_to_touch(a, a_move.minus(b_move), b), a, a_move, b, b_move)
}

// Describes the touch of two sprites that collide after so many steps of their path.
pub fn touch_after(steps: Int, a: Placed, a_move: Move, b: Placed, b_move: Move) -> Touch {
  path = a_move.minus(b_move)
  instant = path.instant(steps)
  direction: Direction? = if steps == 0 { none } else { path.direction(steps) }
  (own, relative) = (b_move.offset_by(instant), path.offset(steps))
  first_at = Point { x: a.x + own.x + relative.x, y: a.y + own.y + relative.y }
  second_at = Point { x: b.x + own.x, y: b.y + own.y }
  contact = Placed { ..a, x: first_at.x, y: first_at.y }.contact(Placed {
    ..b,
    x: second_at.x,
    y: second_at.y,
  }) else panic("two sprites still touch if both are moved alike")

  Touch { time: instant.time(), direction, first_at, second_at, contact }
}
