// Which side of the action axis a camera is on, and whether a cut jumps across it.
part axis_lemmas

// The grid reaches 10 km each way, so every cross product fits in an Int.
pub type Centimetres = Int where -1_000_000 <= it <= 1_000_000
const reach: Centimetres = 1_000_000

// Seen from above, x runs to the right and y runs up the page.
pub data Point { x: Centimetres, y: Centimetres }

pub fn Point.text(self) -> Text { "({@x}, {@y})" }

// The endless line through two points.
pub data Axis { from: Point, to: Point } where from != to

// Left and right are as seen from the axis's `from`, facing its `to`.
pub type Side = left | neutral | right

// Where a shot's camera starts, and where it ends up if it moves during the shot.
pub data Camera { start: Point, moves_to: Point? = none }

pub fn Camera.end(self) -> Point {
  claim if @moves_to is some(point) { result == point } else { result == @start }

  @moves_to else @start
}

// The cross product of the vectors from `origin` to `a` and to `b`. It's positive if `b` is to the
// left of `a`, for someone who stands at `origin`.
pub spec fn cross(origin: Point, a: Point, b: Point) -> Int {
  (a.x - origin.x) * (b.y - origin.y) - (a.y - origin.y) * (b.x - origin.x)
}

pub fn Axis.side_of(self, point: Point) -> Side {
  claim (result is :left) == (cross(@from, @to, point) > 0)
  claim (result is :neutral) == (cross(@from, @to, point) == 0)
  claim (result is :right) == (cross(@from, @to, point) < 0)

  product = (@to.x - @from.x) * (point.y - @from.y) - (@to.y - @from.y) * (point.x - @from.x)
  if product > 0 { :left } else if product < 0 { :right } else { :neutral }
}

spec fn distance_squared(a: Point, b: Point) -> Int {
  (a.x - b.x) * (a.x - b.x) + (a.y - b.y) * (a.y - b.y)
}

// To the nearest centimetre.
pub fn Point.distance_to(self, other: Point) -> Int {
  // The true distance is less than half a centimetre from the result.
  claim result >= 0 and 4 * distance_squared(self, other) < (2 * result + 1) * (2 * result + 1)
  claim if result > 0 {
    (2 * result - 1) * (2 * result - 1) < 4 * distance_squared(self, other)
  }

  (dx, dy) = (@x - other.x, @y - other.y)
  ((4 * (dx * dx + dy * dy)).isqrt() + 1) / 2
}

// Whether `spot` is on the axis, and no point of the grid that's on it is nearer to `point`.
pub spec fn Axis.is_nearest(self, spot: Point, point: Point) -> Bool {
  cross(@from, @to, spot) == 0 and every other: Point {
    cross(@from, @to, other) != 0 or distance_squared(spot, point) <= distance_squared(other, point)
  }
}

// So a camera that's already on the axis stays where it is.
pub proof fn neutral_point_is_its_own_nearest(axis: Axis, spot: Point, point: Point) {
  require axis.is_nearest(spot, point) and cross(axis.from, axis.to, point) == 0

  claim spot == point
}

// The nearest point of the grid that's exactly on the axis. Of two as near, it's the one further in
// the axis's direction.
//
// Rounding the foot of the perpendicular would leave a slanted axis. The grid meets the axis only
// at whole steps from `from`, so this rounds the number of steps.
pub fn Axis.nearest_to(self, point: Point) -> Point {
  claim @is_nearest(result, point)
  claim never panics

  (dx, dy) = (@to.x - @from.x, @to.y - @from.y)
  parts = dx.gcd(dy)
  (step_x, step_y) = (dx / parts, dy / parts)
  along = (point.x - @from.x) * step_x + (point.y - @from.y) * step_y
  square = step_x * step_x + step_y * step_y
  rounded = (2 * along + square).floor_div(2 * square)
  within_x = steps_on_grid(@from.x, step_x, rounded)
  steps = steps_on_grid(@from.y, step_y, within_x)

  // Taking fewer steps for y's sake keeps x on the grid.
  prove min(within_x * step_x, 0) <= steps * step_x <= max(within_x * step_x, 0)
  spot = Point { x: @from.x + steps * step_x, y: @from.y + steps * step_y }
  prove square > 0

  // `rounded` is within half a step of the foot of the perpendicular.
  prove 2 * square * rounded <= 2 * along + square < 2 * square * (rounded + 1)

  // Whole steps stay on the axis.
  prove cross(@from, @to, spot) == 0

  prove every other: Point {
    if cross(@from, @to, other) == 0 {
      distance_squared(spot, point) <= distance_squared(other, point)
    }
  } by {
    euclid_gives_gcd(dx, dy)
    in_line_is_whole_steps(dx, dy, other.x - @from.x, other.y - @from.y)
    spec count = steps_to(dx, dy, other.x - @from.x, other.y - @from.y)
    prove other.x == @from.x + count * step_x and other.y == @from.y + count * step_y
    prove count == steps or (count < steps <= rounded) or (rounded <= steps < count)
    nearer_count_is_nearer(
      step_x,
      step_y,
      point.x - @from.x,
      point.y - @from.y,
      rounded,
      steps,
      count,
    )
  }

  spot
}

// As many of the `wanted` steps, forward or back, as keep one coordinate on the grid.
fn steps_on_grid(start: Centimetres, step: Int, wanted: Int) -> Int {
  claim min(wanted, 0) <= result <= max(wanted, 0)
  claim if result < wanted { not (-reach <= start + (result + 1) * step <= reach) }
  claim if result > wanted { not (-reach <= start + (result - 1) * step <= reach) }
  claim -reach <= start + result * step <= reach

  end = start + wanted * step
  if end > reach { return (reach - start) / step }
  if end < -reach { return (-reach - start) / step }
  wanted
}

// Whether a cut is flagged, or else why it isn't.
pub type Verdict = flagged | same_side | neutral | carried_across

// The spec's rule: at the moment of the cut, the two cameras stand on opposite sides.
pub spec fn jumps(axis: Axis, outgoing: Camera, incoming: Camera) -> Bool {
  before = cross(axis.from, axis.to, outgoing.moves_to else outgoing.start)
  after = cross(axis.from, axis.to, incoming.start)
  (before > 0 and after < 0) or (before < 0 and after > 0)
}

pub fn Axis.judge(self, outgoing: Camera, incoming: Camera) -> Verdict {
  spec began = cross(@from, @to, outgoing.start)
  spec ended = cross(@from, @to, outgoing.moves_to else outgoing.start)
  spec next = cross(@from, @to, incoming.start)

  claim (result is :flagged) == jumps(self, outgoing, incoming)
  claim (result is :neutral) == (ended == 0 or next == 0)
  claim (result is :carried_across)
    == ((began > 0 and ended < 0 and next < 0) or (began < 0 and ended > 0 and next > 0))

  verdict(@side_of(outgoing.start), @side_of(outgoing.end()), @side_of(incoming.start))
}

table verdict(outgoing_start: Side, outgoing_end: Side, incoming_start: Side) -> Verdict {
  _      | :neutral | _        => :neutral
  _      | _        | :neutral => :neutral
  _      | :left    | :right   => :flagged
  _      | :right   | :left    => :flagged
  :left  | :right   | :right   => :carried_across
  :right | :left    | :left    => :carried_across
  _      | _        | _        => :same_side
}

// The harm that flags are there to catch, as the audience sees it: one character is screen left of
// the other before the cut, and screen right after it. No such cut is missed, and no other cut is
// flagged.
pub proof fn flags_match_the_screen(axis: Axis, outgoing: Camera, incoming: Camera) {
  claim (axis.judge(outgoing, incoming) is :flagged)
    == (changes_sides(axis.from, axis.to, outgoing.end(), incoming.start)
      or changes_sides(axis.to, axis.from, outgoing.end(), incoming.start))
}

spec fn changes_sides(character: Point, other: Point, before: Point, after: Point) -> Bool {
  cross(before, other, character) > 0 and cross(after, other, character) < 0
}

// It makes no difference which of its two characters the axis was drawn from.
pub proof fn direction_is_ignored(axis: Axis, outgoing: Camera, incoming: Camera) {
  claim Axis { from: axis.to, to: axis.from }.judge(outgoing, incoming)
    == axis.judge(outgoing, incoming)
}
