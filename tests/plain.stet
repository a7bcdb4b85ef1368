// The slow, obvious version, which works on the original picture one pixel at a time. It shares no
// code with the package, and has to stay that way.

import sprites {
  Canvas, Collision, Contact, Direction, Fraction, Move, MovingCollision, Pixel, Point, Rect, Slide,
  Touch,
}
import ./pictures { Picture }

// A picture at a position.
pub data Pose {
  picture: Picture,
  x: Int,
  y: Int,
  mirror_x: Bool = false,
  mirror_y: Bool = false,
  team: Pixel? = none,
}

// Returns the picture's pixel that lands on (x, y), if one does.
fn Pose.pixel_on(self, x: Int, y: Int) -> Pixel? {
  var column = x - @x, row = y - @y
  if not (0 <= column < @picture.width and 0 <= row < @picture.height) { return none }
  if @mirror_x { column = @picture.width - 1 - column }
  if @mirror_y { row = @picture.height - 1 - row }

  at = row * @picture.width + column
  pixel = @picture.pixels[at]
  if @team is some(team) and @picture.team_mask.get(at) == true { tint(pixel, team) } else { pixel }
}

fn channel(pixel: Pixel, shift: Int) -> Int { Int((pixel >> shift) & 255) }

fn tint(pixel: Pixel, team: Pixel) -> Pixel {
  var tinted = channel(pixel, 24) << 24
  for shift in [0, 8, 16] {
    tinted += ((channel(pixel, shift) * channel(team, shift) + 127) / 255) << shift
  }

  u32(tinted)
}

fn blend(over: Pixel, under: Pixel) -> Pixel {
  alpha = channel(over, 24)
  var blended = 0
  for shift in [0, 8, 16, 24] {
    full = if shift == 24 { 255 } else { channel(over, shift) }
    blended += ((full * alpha + channel(under, shift) * (255 - alpha) + 127) / 255) << shift
  }

  u32(blended)
}

pub fn draw(edit canvas: Canvas, pose: Pose, clip: Rect? = none) {
  for y in 0..canvas.height {
    for x in 0..canvas.width {
      if clip is some(c) and not (c.left <= x < c.right and c.top <= y < c.bottom) { continue }
      pixel = pose.pixel_on(x, y) else continue
      at = y * canvas.width + x
      canvas.pixels[at] = blend(pixel, canvas.pixels[at])
    }
  }
}

fn Pose.is_solid_on(self, x: Int, y: Int) -> Bool {
  @pixel_on(x, y) is some(pixel) and channel(pixel, 24) == 255
}

// Lists each (x, y) that's solid in both, in reading order.
pub fn shared_pixels(a: Pose, b: Pose) -> List<(Int, Int)> {
  var found = List<(Int, Int)>()
  for y in max(a.y, b.y)..min(a.y + a.picture.height, b.y + b.picture.height) {
    for x in max(a.x, b.x)..min(a.x + a.picture.width, b.x + b.picture.width) {
      if a.is_solid_on(x, y) and b.is_solid_on(x, y) { found.push((x, y)) }
    }
  }

  found
}

// Joins the shared pixels that are side by side.
pub fn stretches(a: Pose, b: Pose) -> List<Rect> {
  var found = List<Rect>()
  for (x, y) in shared_pixels(a, b) {
    if edit found.last() is some(last) and last.top == y and last.right == x {
      last.right += 1
    } else {
      found.push(Rect { left: x, top: y, right: x + 1, bottom: y + 1 })
    }
  }

  found
}

pub fn contact(a: Pose, b: Pose) -> Contact? {
  found = shared_pixels(a, b)
  (xs, ys) = (found.map(((x, _)) => x), found.map(((_, y)) => y))
  bounds = Rect {
    left: try xs.min(),
    top: try ys.min(),
    right: (try xs.max()) + 1,
    bottom: (try ys.max()) + 1,
  }

  Contact { count: found.size, bounds }
}

pub fn collisions(poses: [Pose]) -> List<Collision> {
  var found = List<Collision>()
  for first in 0..poses.size {
    for second in first + 1..poses.size {
      if contact(poses[first], poses[second]) is some(met) {
        found.push(Collision { first, second, contact: met })
      }
    }
  }

  found
}

// A time, which needn't be in lowest terms, and the tie order.
data Moment { over: Int, under: Int, is_vertical: Bool }

fn Moment.is_before(self, other: Moment) -> Bool {
  (@over * other.under, @is_vertical) < (other.over * @under, other.is_vertical)
}

data Step { moment: Moment, direction: Direction, dx: Int, dy: Int }

fn steps_of(dx: Int, dy: Int) -> List<Step> {
  var steps = List<Step>()
  for k in 1..=dx.abs() {
    moment = Moment { over: 2 * k - 1, under: 2 * dx.abs(), is_vertical: false }
    steps.push(Step {
      moment,
      direction: if dx < 0 { :left } else { :right },
      dx: dx.sign(),
      dy: 0,
    })
  }

  for k in 1..=dy.abs() {
    moment = Moment { over: 2 * k - 1, under: 2 * dy.abs(), is_vertical: true }
    steps.push(Step { moment, direction: if dy < 0 { :up } else { :down }, dx: 0, dy: dy.sign() })
  }

  steps.sort_with((a, b) => a.moment.is_before(b.moment))
  steps
}

fn Pose.take_step(edit self, step: Step) { (@x, @y) = (@x + step.dx, @y + step.dy) }

pub fn first_touch(a: Pose, a_move: Move, b: Pose, b_move: Move) -> Touch? {
  var first = copy a, second = copy b, last: Step? = none
  for step in steps_of(a_move.dx - b_move.dx, a_move.dy - b_move.dy) {
    if contact(first, second) is not none { break }
    first.take_step(step)
    last = step
  }

  moment = last?.moment else Moment { over: 0, under: 1, is_vertical: false }
  for step in steps_of(b_move.dx, b_move.dy) {
    if moment.is_before(step.moment) { break }
    first.take_step(step)
    second.take_step(step)
  }

  common = moment.over.gcd(moment.under)
  Touch {
    time: Fraction { numerator: moment.over / common, denominator: moment.under / common },
    direction: last?.direction,
    first_at: Point { x: first.x, y: first.y },
    second_at: Point { x: second.x, y: second.y },
    contact: try contact(first, second),
  }
}

pub fn moving_collisions(poses: [Pose], moves: [Move]) -> List<MovingCollision> {
  var found = List<MovingCollision>()
  for first in 0..poses.size {
    for second in first + 1..poses.size {
      touch = first_touch(poses[first], moves[first], poses[second], moves[second]) else continue
      found.push(MovingCollision { first, second, touch })
    }
  }

  // The sort is stable, so pairs of the same moment stay in order.
  found.sort_with((a, b) => moment_of(a.touch).is_before(moment_of(b.touch)))
  found
}

fn moment_of(touch: Touch) -> Moment {
  is_vertical = touch.direction is :up | :down
  Moment { over: touch.time.numerator, under: touch.time.denominator, is_vertical }
}

fn first_obstacle(pose: Pose, obstacles: [Pose]) -> Size? {
  obstacles.find_where(obstacle => contact(pose, obstacle) is not none)
}

// Returns the lift by which a sprite takes the first of its remaining steps, a sideways one that
// would collide, if it can climb.
fn lift_for(start: Pose, remaining: [Step], obstacles: [Pose], climb: Int) -> Int? {
  var pose = copy start
  pose.y += 1
  if first_obstacle(pose, obstacles) is none { return none }

  pose.x += remaining[0].dx
  lifts = List.filled_by(climb, i => i + 1)
  fewest = try lifts.first_where(lift => {
    pose.y = start.y - lift
    first_obstacle(pose, obstacles) is none
  })

  if start.y - fewest - remaining.count(step => step.dy < 0) < -(1 << 60) { return none }

  // It mustn't cross an obstacle on the way up.
  pose.x = start.x
  for y in start.y - fewest..start.y {
    pose.y = y
    if first_obstacle(pose, obstacles) is not none { return none }
  }

  fewest
}

pub fn slide(start: Pose, move: Move, obstacles: [Pose], climb: Int = 0) -> Slide {
  if first_obstacle(start, obstacles) is some(index) {
    return Slide { x: start.x, y: start.y, stuck_in: index }
  }

  var pose = copy start, sideways: Size? = none, vertical: Size? = none
  steps = steps_of(move.dx, move.dy)
  for i, step in steps {
    (x, y) = (pose.x, pose.y)
    pose.take_step(step)
    index = first_obstacle(pose, obstacles) else continue
    (pose.x, pose.y) = (x, y)
    if step.dx != 0 and lift_for(pose, steps[i..], obstacles, climb) is some(lift) {
      (pose.x, pose.y) = (x + step.dx, y - lift)
      continue
    }

    if step.dx != 0 and sideways is none { sideways = index }
    if step.dy != 0 and vertical is none { vertical = index }
  }

  Slide { x: pose.x, y: pose.y, blocked_sideways_by: sideways, blocked_vertically_by: vertical }
}
