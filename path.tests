// Lists each step's time over a common denominator, and its direction, sorted as the rule says.
fn listed_steps(path: Path) -> List<(Int, Direction)> {
  (across, down) = (path.dx.abs(), path.dy.abs())
  sideways: Direction = if path.dx < 0 { :left } else { :right }
  vertical: Direction = if path.dy < 0 { :up } else { :down }
  steps = List.filled_by(across, k => ((2 * k + 1) * max(down, 1), sideways))
    + List.filled_by(down, k => ((2 * k + 1) * max(across, 1), vertical))
  steps.sorted_by(((time, _)) => time)
}

test "each step of a small path has the rule's direction, time and place" {
  path = Path { dx: each(-9..10), dy: each(-9..10) }
  (steps, whole) = (listed_steps(path), 2 * max(path.dx.abs(), 1) * max(path.dy.abs(), 1))
  expect path.length() == steps.size and path.offset(0) == Offset { x: 0, y: 0 }

  var x = 0, y = 0
  for i, (time, direction) in steps {
    x += Int(direction is :right) - Int(direction is :left)
    y += Int(direction is :down) - Int(direction is :up)
    expect path.offset(i + 1) == Offset { x, y } and path.direction(i + 1) == direction

    found = path.moment(i + 1).time()
    expect found.numerator * whole == time * found.denominator
    expect found.numerator.gcd(found.denominator) == 1
    expect Move { dx: path.dx, dy: path.dy }.offset_by(path.moment(i + 1)) == Offset { x, y }

    straight = steps[i..].find_where(((_, later)) => later != direction) else (steps.size - i)
    expect path.end_of_straight(i + 1) == i + straight
  }
}

type Small = Int where -12 <= it <= 12

test "a window has just the steps that end in its area" (
  dx: Small,
  dy: Small,
  corner: (Small, Small),
  size: (Small, Small),
) {
  (path, (left, top)) = (Path { dx, dy }, corner)
  area = Rect { left, top, right: left + size.0 + 9, bottom: top + size.1 + 9 }
  Window { from, to } = path.window(area)
  expect from >= 0 and to <= path.length() + 1
  for steps in 0..=path.length() {
    expect (from <= steps < to) == area.has(path.offset(steps).x, path.offset(steps).y)
  }
}

test "the longest paths don't overflow" {
  (there, back) = (Move { dx: farthest, dy: -farthest }, Move { dx: -farthest, dy: farthest })
  (path, end) = (there.minus(back), 2 * farthest)
  expect path.offset(2 * end) == Offset { x: end, y: -end }
  expect path.window(Rect { left: end, top: -end, right: end + 1, bottom: 2 - end })
    == Window { from: 2 * end - 1, to: 2 * end + 1 }

  last = path.moment(2 * end)
  expect last.time() == Fraction { numerator: 2 * end - 1, denominator: 2 * end }
  expect back.offset_by(last) == Offset { x: -farthest, y: farthest }
}
