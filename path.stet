// The steps of a move, and when each is taken. Any step can be found without taking those before.

part proofs/path

import ./geometry { Rect }

const farthest = 1_000_000_000

// The most that a sliding sprite can be lifted in one step.
const highest_climb = 64

pub type Climb = Int where 0 <= it <= highest_climb
pub type Distance = Int where -farthest <= it <= farthest
pub data Move { dx: Distance = 0, dy: Distance = 0 }

// One move minus another can go twice as far.
type Difference = Int where -2 * farthest <= it <= 2 * farthest

// Its steps are numbered from 1, so step n ends where it is after n steps.
pub data Path { dx: Difference, dy: Difference }

// How many of its first `steps` go sideways. This is the rule itself: the next step is whichever
// has the earlier time, and the sideways one if they tie.
pub spec fn Path.sideways(self, steps: Int) -> Int {
  opaque

  claim 0 <= result <= max(steps, 0)

  if steps <= 0 { return 0 }

  (width, height) = (@dx.abs(), @dy.abs())
  across = @sideways(steps - 1)
  down = steps - 1 - across
  is_earlier = (2 * across + 1) * height <= (2 * down + 1) * width
  if across < width and (down >= height or is_earlier) { across + 1 } else { across }
}

// How many of its first `steps` go along one axis.
pub spec fn Path.along(self, is_vertical: Bool, steps: Int) -> Int {
  if is_vertical { steps - @sideways(steps) } else { @sideways(steps) }
}

pub spec fn Path.is_vertical(self, step: Int) -> Bool { @sideways(step) == @sideways(step - 1) }

// Where it is after so many steps.
pub spec fn Path.x(self, steps: Int) -> Int {
  if @dx < 0 { -@sideways(steps) } else { @sideways(steps) }
}

pub spec fn Path.y(self, steps: Int) -> Int {
  if @dy < 0 { @sideways(steps) - steps } else { steps - @sideways(steps) }
}

// Whether a step goes that way.
pub spec fn Path.goes(self, step: Int, direction: Direction) -> Bool {
  (across, down) = (@x(step) - @x(step - 1), @y(step) - @y(step - 1))
  match direction {
    :left => across == -1 and down == 0
    :right => across == 1 and down == 0
    :up => across == 0 and down == -1
    :down => across == 0 and down == 1
  }
}

// Whether it has just taken so many steps at the time `numerator / denominator`.
pub spec fn Path.is_timed(self, steps: Int, numerator: Int, denominator: Int) -> Bool {
  is_vertical = @is_vertical(steps)
  (k, count) = (@along(is_vertical, steps), if is_vertical { @dy.abs() } else { @dx.abs() })
  denominator > 0
    and if steps == 0 { numerator == 0 } else { numerator * 2 * count == denominator * (2 * k - 1) }
}

// A slide can go higher than its move, since each sideways step may lift it by a whole climb.
const farthest_up = farthest + highest_climb * farthest

type Height = Int where -farthest_up <= it <= farthest_up

// How far something is from where it started.
pub data Offset { x: Difference, y: Height }

pub fn Offset.plus(self, other: Offset) -> Offset { Offset { x: @x + other.x, y: @y + other.y } }
pub fn Offset.minus(self, other: Offset) -> Offset { Offset { x: @x - other.x, y: @y - other.y } }

pub type Direction = left | right | up | down

internal fn Direction.offset(self) -> Offset {
  match self {
    :left => Offset { x: -1, y: 0 }
    :right => Offset { x: 1, y: 0 }
    :up => Offset { x: 0, y: -1 }
    :down => Offset { x: 0, y: 1 }
  }
}

pub fn Direction.is_vertical(self) -> Bool { self is :up | :down }

// A time during a move, in lowest terms.
pub data Fraction { numerator: Int, denominator: Int }

// A time during a move, which needn't be in lowest terms, and the order of ties. It hides the
// prelude's Moment, which is a clock's.
pub data Moment { numerator: u32, denominator: u32 where it > 0, is_vertical: Bool }

pub fn Moment.time(self) -> Fraction {
  claim result.numerator >= 0, result.denominator > 0
  claim result.numerator * @denominator == result.denominator * @numerator
  claim result.numerator.gcd(result.denominator) == 1

  common = Int(@numerator).gcd(@denominator)
  proof nothing_more_is_common(@numerator, @denominator, common)
  Fraction { numerator: @numerator / common, denominator: @denominator / common }
}

internal fn Move.path(self) -> Path { Path { dx: @dx, dy: @dy } }

internal fn Move.minus(self, other: Move) -> Path {
  Path { dx: @dx - other.dx, dy: @dy - other.dy }
}

pub inline fn Path.length(self) -> Int { @dx.abs() + @dy.abs() }

inline fn Path.distance(self, is_vertical: Bool) -> Int {
  if is_vertical { @dy } else { @dx }
}

// Of the first n steps, each axis has its share, rounded to the nearest. Adding this before
// dividing by the length does that, and rounds a half in favor of sideways.
inline fn Path.bias(self, is_vertical: Bool) -> Int { (@length() - Int(is_vertical)) / 2 }

inline fn Path.taken(self, is_vertical: Bool, steps: Int) -> Int {
  require 0 <= steps <= @length()
  claim result == @along(is_vertical, steps), 0 <= result <= @distance(is_vertical).abs()

  proof has_its_share(self, is_vertical, steps)
  if steps == 0 { return 0 }

  (steps * @distance(is_vertical).abs() + @bias(is_vertical)) / @length()
}

// The fewest steps that have `count` along an axis, or one more than the length if none do.
inline fn Path.steps_for(self, is_vertical: Bool, count: Int) -> Int {
  claim 0 <= result <= @length() + 1
  claim every steps in 0..=@length() {
    (steps >= result) == (@along(is_vertical, steps) >= count)
  } by {
    has_its_share(self, is_vertical, steps)
  }

  if count <= 0 { return 0 }
  if count > @distance(is_vertical).abs() { return @length() + 1 }

  (count * @length() - @bias(is_vertical)).ceil_div(@distance(is_vertical).abs())
}

inline fn signed(count: Int, distance: Int) -> Int {
  if distance < 0 { -count } else { count }
}

pub inline fn Path.offset(self, steps: Int) -> Offset {
  require 0 <= steps <= @length()
  claim result.x == @x(steps), result.y == @y(steps)

  sideways = @taken(is_vertical: false, steps)
  Offset { x: signed(sideways, @dx), y: signed(steps - sideways, @dy) }
}

// Returns the smallest rectangle around its offsets after `first` to `last` steps.
pub fn Path.reach(self, first: Int, last: Int) -> Rect {
  require 0 <= first <= last <= @length()
  claim every steps in first..=last { result.has(@x(steps), @y(steps)) } by {
    never_turns_back(self, steps, last)
  }

  (a, b) = (@offset(first), @offset(last))
  Rect {
    left: min(a.x, b.x),
    top: min(a.y, b.y),
    right: max(a.x, b.x) + 1,
    bottom: max(a.y, b.y) + 1,
  }
}

pub inline fn Path.direction(self, step: Int) -> Direction {
  require 1 <= step <= @length()
  claim @goes(step, result), result.is_vertical() == @is_vertical(step)

  // This asks whether one step fewer has a smaller share, without dividing again.
  across = @taken(is_vertical: false, step)
  proof has_its_share(self, false, step - 1)
  if (step - 1) * @dx.abs() + @bias(is_vertical: false) < across * @length() {
    if @dx < 0 { :left } else { :right }
  } else {
    if @dy < 0 { :up } else { :down }
  }
}

// When it has taken so many steps.
pub fn Path.moment(self, steps: Int) -> Moment {
  require 0 <= steps <= @length()
  claim @is_timed(steps, result.numerator, result.denominator)
  claim result.is_vertical == (steps > 0 and @is_vertical(steps))

  if steps == 0 {
    return Moment { numerator: 0, denominator: 1, is_vertical: false }
  }

  is_vertical = @direction(steps).is_vertical()
  Moment {
    numerator: u32(2 * @taken(is_vertical, steps) - 1),
    denominator: u32(2 * @distance(is_vertical).abs()),
    is_vertical,
  }
}

// Returns the last of the steps that go the same way as this one, with no turn between.
pub fn Path.end_of_straight(self, step: Int) -> Int {
  require 1 <= step <= @length()
  claim step <= result <= @length()
  claim every later in step..=result { @is_vertical(later) == @is_vertical(step) } by {
    never_turns_back(self, step, max(later - 1, step))
  }

  claim result == @length() or @is_vertical(result + 1) != @is_vertical(step)

  other = not @direction(step).is_vertical()
  @steps_for(other, @taken(other, step) + 1) - 1
}

// The numbers of steps from..to, which may be none at all.
pub data Window { from: Int, to: Int }

// Returns the numbers of steps after which its offset is in `area`.
pub inline fn Path.window(self, area: Rect) -> Window {
  claim 0 <= result.from, result.to <= @length() + 1
  claim every steps in 0..=@length() {
    (result.from <= steps < result.to) == area.has(@x(steps), @y(steps))
  }

  across = @window_along(is_vertical: false, area.left, area.right)
  down = @window_along(is_vertical: true, area.top, area.bottom)
  Window { from: max(across.from, down.from), to: min(across.to, down.to) }
}

inline fn Path.window_along(self, is_vertical: Bool, low: Int, high: Int) -> Window {
  (first, end) = if @distance(is_vertical) < 0 { (1 - high, 1 - low) } else { (low, high) }
  Window { from: @steps_for(is_vertical, first), to: @steps_for(is_vertical, end) }
}

// Whether `offset` is where the steps of one part of a move lead, if it takes just those that come
// before a time, and with `with_tie`, one at that very time.
pub spec fn has_stepped(
  offset: Int,
  distance: Distance,
  numerator: Int,
  denominator: Int,
  with_tie: Bool,
) -> Bool {
  (taken, count) = (if distance < 0 { -offset } else { offset }, distance.abs())
  0 <= taken <= count and every k in 1..=count {
    (own, limit) = ((2 * k - 1) * denominator, numerator * 2 * count)
    (k <= taken) == (own < limit or (with_tie and own == limit))
  }
}

// Where its steps lead, up to and including a moment.
internal fn Move.offset_by(self, moment: Moment) -> Offset {
  Offset {
    x: moment.offset_along(@dx, with_tie: true),
    y: moment.offset_along(@dy, with_tie: moment.is_vertical),
  }
}

fn Moment.offset_along(self, distance: Distance, with_tie: Bool) -> Int {
  claim if @numerator < @denominator {
    has_stepped(result, distance, @numerator, @denominator, with_tie)
  }

  rounded = 2 * distance.abs() * @numerator + @denominator - Int(not with_tie)
  signed(rounded / (2 * Int(@denominator)), distance)
}
