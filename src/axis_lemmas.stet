// The arithmetic behind `Axis.nearest_to`. None of this is run.
part of axis

// What Euclid's algorithm finds for two numbers: a common divisor, what's left of each when that's
// divided out, and the multiples of those parts that add up to 1.
spec data Euclid { divisor: Int, a_part: Int, b_part: Int, a_times: Int, b_times: Int }

spec fn euclid(a: Int, b: Int) -> Euclid {
  decreases max(b, -b)
  claim result.divisor >= 0
  claim a == result.divisor * result.a_part and b == result.divisor * result.b_part
  claim result.a_part * result.a_times + result.b_part * result.b_times == 1

  if b == 0 {
    sign = if a < 0 { -1 } else { 1 }
    return Euclid { divisor: a * sign, a_part: sign, b_part: 0, a_times: sign, b_times: 0 }
  }

  rest = euclid(b, a % b)
  Euclid {
    divisor: rest.divisor,
    a_part: a / b * rest.a_part + rest.b_part,
    b_part: rest.a_part,
    a_times: rest.b_times,
    b_times: rest.a_times - a / b * rest.b_times,
  }
}

proof fn euclid_gives_gcd(a: Int, b: Int) {
  require -2 * reach <= a <= 2 * reach and -2 * reach <= b <= 2 * reach and (a != 0 or b != 0)

  claim a / a.gcd(b) == euclid(a, b).a_part and b / a.gcd(b) == euclid(a, b).b_part

  (found, gcd) = (euclid(a, b), a.gcd(b))
  prove a % found.divisor == 0 and b % found.divisor == 0
  prove found.divisor == gcd * (a / gcd * found.a_times + b / gcd * found.b_times)
  prove found.divisor == gcd
}

// How many steps lead to (x, y), along a line from the origin through (dx, dy).
spec fn steps_to(dx: Int, dy: Int, x: Int, y: Int) -> Int {
  x * euclid(dx, dy).a_times + y * euclid(dx, dy).b_times
}

proof fn in_line_is_whole_steps(dx: Int, dy: Int, x: Int, y: Int) {
  require dx * y == dy * x and (dx != 0 or dy != 0)

  claim x == steps_to(dx, dy, x, y) * euclid(dx, dy).a_part
  claim y == steps_to(dx, dy, x, y) * euclid(dx, dy).b_part

  found = euclid(dx, dy)
  prove found.a_part * y == found.b_part * x
}

// On either side of the rounded number of steps, each further step leads no nearer to (x, y).
proof fn nearer_count_is_nearer(
  step_x: Int,
  step_y: Int,
  x: Int,
  y: Int,
  rounded: Int,
  near: Int,
  far: Int,
) {
  spec along = x * step_x + y * step_y
  spec square = step_x * step_x + step_y * step_y

  require 2 * square * rounded <= 2 * along + square < 2 * square * (rounded + 1)
  require far == near or (far < near <= rounded) or (rounded <= near < far)

  claim (near * step_x - x) * (near * step_x - x) + (near * step_y - y) * (near * step_y - y)
    <= (far * step_x - x) * (far * step_x - x) + (far * step_y - y) * (far * step_y - y)

  prove if far < near { (far + near) * square <= 2 * along }
  prove if far > near { (far + near) * square >= 2 * along }

  // This is the difference between the two squared distances.
  prove (far - near) * ((far + near) * square - 2 * along) >= 0
}
