// The first touch of two sprites that both move.

import ./contacts { Contact }
import ./geometry { Coordinate }
import ./path { Direction, Fraction, Move, Path, has_stepped }
import ./scenes { is_contact }
import ./sprites { Placed }
import ./sweep { ever_collide, first_collide_after }

pub data Point { x: Coordinate, y: Coordinate }

pub data Touch {
  time: Fraction,
  direction: Direction?,
  first_at: Point,
  second_at: Point,
  contact: Contact,
}

// The path that the first sprite takes if the second is held still.
pub spec fn relative_path(a_move: Move, b_move: Move) -> Path {
  Path { dx: a_move.dx - b_move.dx, dy: a_move.dy - b_move.dy }
}

pub spec fn touch_on_the_way(a: Placed, a_move: Move, b: Placed, b_move: Move) -> Bool {
  ever_collide(a, relative_path(a_move, b_move), b)
}

pub spec fn is_first_touch(touch: Touch, a: Placed, a_move: Move, b: Placed, b_move: Move) -> Bool {
  opaque

  path = relative_path(a_move, b_move)
  any steps in 0..=path.length() {
    first_collide_after(steps, a, path, b) and describes(touch, steps, a, path, b, b_move)
  }
}

// Whether it has the time, the direction, the places and the contact after so many steps.
pub spec fn describes(
  touch: Touch,
  steps: Int,
  a: Placed,
  path: Path,
  b: Placed,
  b_move: Move,
) -> Bool {
  opaque

  Touch { time: Fraction { numerator, denominator }, first_at, second_at, .. } = touch
  (own_x, own_y) = (second_at.x - b.x, second_at.y - b.y)
  path.is_timed(steps, numerator, denominator)
    and numerator >= 0
    and denominator > 0
    and numerator.gcd(denominator) == 1
    and (if touch.direction is some(direction) {
      steps > 0 and path.goes(steps, direction)
    } else {
      steps == 0
    })
    and has_stepped(own_x, b_move.dx, numerator, denominator, with_tie: true)
    and has_stepped(own_y, b_move.dy, numerator, denominator, with_tie: touch.is_vertical())
    and first_at.x == a.x + own_x + path.x(steps)
    and first_at.y == a.y + own_y + path.y(steps)
    and is_contact(
      touch.contact,
      Placed { ..a, x: first_at.x, y: first_at.y },
      Placed { ..b, x: second_at.x, y: second_at.y },
    )
}

pub spec fn Touch.is_vertical(self) -> Bool { @direction is :up | :down }

pub fn first_touch(a: Placed, a_move: Move, b: Placed, b_move: Move) -> Touch? {
  claim (result is not none) == touch_on_the_way(a, a_move, b, b_move)
  claim if result is some(touch) { is_first_touch(touch, a, a_move, b, b_move) }

  touch_after(try sweep.steps_to_touch(a, a_move.minus(b_move), b), a, a_move, b, b_move)
}

// Describes the touch of two sprites that collide after so many steps of their path.
pub fn touch_after(steps: Int, a: Placed, a_move: Move, b: Placed, b_move: Move) -> Touch {
  claim describes(result, steps, a, relative_path(a_move, b_move), b, b_move)

  path = a_move.minus(b_move)
  moment = path.moment(steps)
  direction: Direction? = if steps == 0 { none } else { path.direction(steps) }
  (own, relative) = (b_move.offset_by(moment), path.offset(steps))
  first_at = Point { x: a.x + own.x + relative.x, y: a.y + own.y + relative.y }
  second_at = Point { x: b.x + own.x, y: b.y + own.y }
  contact = Placed { ..a, x: first_at.x, y: first_at.y }.contact(Placed {
    ..b,
    x: second_at.x,
    y: second_at.y,
  }) else panic("two sprites still touch if both are moved alike")

  time = moment.time()

  // These say that lowest terms are the same time. Leaving the prover to find that takes long.
  prove path.is_timed(steps, time.numerator, time.denominator)
  prove has_stepped(own.x, b_move.dx, time.numerator, time.denominator, with_tie: true)
  prove has_stepped(own.y, b_move.dy, time.numerator, time.denominator, moment.is_vertical)
  Touch { time, direction, first_at, second_at, contact }
}
