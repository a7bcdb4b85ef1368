// Why rounding each axis's share of the steps gives the order of their times.

part of path

pub proof fn never_turns_back(path: Path, earlier: Int, later: Int) {
  require 0 <= earlier <= later
  decreases later
  claim 0 <= path.sideways(later) - path.sideways(earlier) <= later - earlier

  if earlier < later { never_turns_back(path, earlier, later - 1) }
}

// The last step along each axis comes before the next one along the other.
proof fn steps_are_in_order(path: Path, steps: Int) {
  spec (width, height) = (path.dx.abs(), path.dy.abs())
  spec (across, down) = (path.sideways(steps), steps - path.sideways(steps))

  require 0 <= steps <= path.length()
  decreases steps

  claim 0 <= across <= width, 0 <= down <= height
  claim (2 * across - 1) * height <= (2 * down + 1) * width
  claim path.length() == 0 or (2 * down - 1) * width < (2 * across + 1) * height

  if steps > 0 { steps_are_in_order(path, steps - 1) }
}

proof fn has_its_share(path: Path, is_vertical: Bool, steps: Int) {
  spec (count, taken) = (path.distance(is_vertical).abs(), path.along(is_vertical, steps))
  spec length = path.length()

  require 0 <= steps <= length

  claim 0 <= taken <= count, taken <= steps
  claim length == 0
    or taken * length <= steps * count + path.bias(is_vertical) < (taken + 1) * length

  steps_are_in_order(path, steps)
}

// It's never a whole pixel from the straight line, and it ends where the move does.
pub proof fn stays_near_its_line(path: Path, steps: Int) {
  spec (length, x, y) = (path.length(), path.x(steps), path.y(steps))

  require 0 <= steps <= length

  claim length == 0 or (x - 1) * length < steps * path.dx < (x + 1) * length
  claim length == 0 or (y - 1) * length < steps * path.dy < (y + 1) * length
  claim if steps == length { x == path.dx and y == path.dy }

  has_its_share(path, false, steps)
}

proof fn nothing_more_is_common(a: u32, b: u32, common: Int) {
  require b > 0, common == Int(a).gcd(b)
  claim (a / common).gcd(b / common) == 1

  spec (p, q) = (a / common, b / common)
  spec more = p.gcd(q)
  divides_multiple(a, p / more, more * common)
  divides_multiple(b, q / more, more * common)
  prove common % (more * common) == 0
}

proof fn divides_multiple(n: Int, times: Int, divisor: Int) {
  require divisor > 0, times >= 0, n == times * divisor
  claim n % divisor == 0
}
