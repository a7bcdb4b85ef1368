// The first touch of two sprites that both move.

import ./body { Contact }
import ./geometry { Coordinate }
import ./path { Direction, Fraction, Move, start_time }
import ./sprites { Placed }
import ./sweep

pub data Point { x: Coordinate, y: Coordinate }

pub data Touch {
  time: Fraction,
  direction: Direction?,
  first_at: Point,
  second_at: Point,
  contact: Contact,
}

internal inline fn Touch.is_vertical(self) -> Bool { @direction is :up | :down }

pub fn first_touch(a: Placed, a_move: Move, b: Placed, b_move: Move) -> Touch? {
  path = a_move.minus(b_move)
  steps = try sweep.steps_to_touch(a, path, b)
  time = if steps == 0 { start_time } else { path.time(steps) }
  direction: Direction? = if steps == 0 { none } else { path.direction(steps) }
  (own, relative) = (b_move.offset_by(time, direction is :up | :down), path.offset(steps))
  first_at = Point { x: a.x + own.x + relative.x, y: a.y + own.y + relative.y }
  second_at = Point { x: b.x + own.x, y: b.y + own.y }
  contact = Placed { ..a, x: first_at.x, y: first_at.y }.contact(Placed {
    ..b,
    x: second_at.x,
    y: second_at.y,
  }) else panic("two sprites still touch if both are moved alike")

  Touch { time, direction, first_at, second_at, contact }
}
