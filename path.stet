// The steps of a move, and when each is taken. Any step can be found without taking those before.

import ./geometry { Rect }

const farthest = 1_000_000_000

pub type Distance = Int where -farthest <= it <= farthest
pub data Move { dx: Distance = 0, dy: Distance = 0 }

// One move minus another can go twice as far.
type Difference = Int where -2 * farthest <= it <= 2 * farthest

// Its steps are numbered from 1, so step n ends where it is after n steps.
pub data Path { dx: Difference, dy: Difference }

// How far something is from where it started.
pub data Offset { x: Difference, y: Difference }

pub fn Offset.plus(self, other: Offset) -> Offset { Offset { x: @x + other.x, y: @y + other.y } }
pub fn Offset.minus(self, other: Offset) -> Offset { Offset { x: @x - other.x, y: @y - other.y } }

pub type Direction = left | right | up | down

internal fn Direction.offset(self) -> Offset {
  match self {
    :left => Offset { x: -1, y: 0 }
    :right => Offset { x: 1, y: 0 }
    :up => Offset { x: 0, y: -1 }
    :down => Offset { x: 0, y: 1 }
  }
}

pub fn Direction.is_vertical(self) -> Bool { self is :up | :down }

// A time during a move, in lowest terms.
pub data Fraction { numerator: Int, denominator: Int }

// What the rules call a moment: a time, which needn't be in lowest terms, and the order of ties.
pub data Instant { numerator: u32, denominator: u32, is_vertical: Bool }

pub fn Instant.time(self) -> Fraction {
  common = Int(@numerator).gcd(@denominator)
  Fraction { numerator: @numerator / common, denominator: @denominator / common }
}

internal fn Move.path(self) -> Path { Path { dx: @dx, dy: @dy } }

internal fn Move.minus(self, other: Move) -> Path {
  Path { dx: @dx - other.dx, dy: @dy - other.dy }
}

pub inline fn Path.length(self) -> Int { @dx.abs() + @dy.abs() }

// The steps that go along one axis. Of a path's first n steps, they have their share of n, rounded
// to the nearest. The two axes' biases round a half in favor of sideways.
data Axis { distance: Difference, bias: Int, length: Int }

inline fn Path.axis(self, is_vertical: Bool) -> Axis {
  length = @length()
  if is_vertical {
    Axis { distance: @dy, bias: (length - 1) / 2, length }
  } else {
    Axis { distance: @dx, bias: length / 2, length }
  }
}

// How many of the path's first `steps` are on this axis.
inline fn Axis.taken(self, steps: Int) -> Int {
  if steps == 0 { 0 } else { (steps * @distance.abs() + @bias) / @length }
}

// The fewest steps that have `count` on this axis, or one more than the length if none do.
inline fn Axis.steps_for(self, count: Int) -> Int {
  if count <= 0 { return 0 }
  if count > @distance.abs() { return @length + 1 }

  (count * @length - @bias).ceil_div(@distance.abs())
}

inline fn signed(count: Int, distance: Int) -> Int {
  if distance < 0 { -count } else { count }
}

pub inline fn Path.offset(self, steps: Int) -> Offset {
  sideways = @axis(is_vertical: false).taken(steps)
  Offset { x: signed(sideways, @dx), y: signed(steps - sideways, @dy) }
}

// Returns the smallest rectangle around its offsets after `first` to `last` steps.
pub fn Path.reach(self, first: Int, last: Int) -> Rect {
  (a, b) = (@offset(first), @offset(last))
  Rect {
    left: min(a.x, b.x),
    top: min(a.y, b.y),
    right: max(a.x, b.x) + 1,
    bottom: max(a.y, b.y) + 1,
  }
}

pub fn Path.direction(self, step: Int) -> Direction {
  if @offset(step).x != @offset(step - 1).x {
    if @dx < 0 { :left } else { :right }
  } else {
    if @dy < 0 { :up } else { :down }
  }
}

// When it has taken so many steps.
pub fn Path.instant(self, steps: Int) -> Instant {
  if steps == 0 {
    return Instant { numerator: 0, denominator: 1, is_vertical: false }
  }

  is_vertical = @direction(steps).is_vertical()
  axis = @axis(is_vertical)
  Instant {
    numerator: u32(2 * axis.taken(steps) - 1),
    denominator: u32(2 * axis.distance.abs()),
    is_vertical,
  }
}

// Returns the last of the steps that go the same way as this one, with no turn between.
pub fn Path.end_of_straight(self, step: Int) -> Int {
  other = @axis(not @direction(step).is_vertical())
  other.steps_for(other.taken(step) + 1) - 1
}

// The numbers of steps from..to, which may be none at all.
pub data Window { from: Int, to: Int }

// Returns the numbers of steps after which its offset is in `area`.
pub inline fn Path.window(self, area: Rect) -> Window {
  across = @axis(is_vertical: false).window(area.left, area.right)
  down = @axis(is_vertical: true).window(area.top, area.bottom)
  Window { from: max(across.from, down.from), to: min(across.to, down.to) }
}

inline fn Axis.window(self, low: Int, high: Int) -> Window {
  (first, end) = if @distance < 0 { (1 - high, 1 - low) } else { (low, high) }
  Window { from: @steps_for(first), to: @steps_for(end) }
}

// Where its steps lead, up to and including an instant.
internal fn Move.offset_by(self, instant: Instant) -> Offset {
  Offset {
    x: signed(instant.steps_of(@dx.abs(), with_tie: true), @dx),
    y: signed(instant.steps_of(@dy.abs(), with_tie: instant.is_vertical), @dy),
  }
}

// How many of an axis's `count` steps come before this time, or else at it too.
fn Instant.steps_of(self, count: Int, with_tie: Bool) -> Int {
  (2 * count * @numerator + @denominator - Int(not with_tie)) / (2 * Int(@denominator))
}
