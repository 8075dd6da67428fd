const east = Axis { from: Point { x: 0, y: 0 }, to: Point { x: 200, y: 0 } }

// Cameras for `east`, which has its left where y is positive.
fn still(y: Centimetres) -> Camera { Camera { start: Point { x: 50, y } } }

fn moving(from_y: Centimetres, to_y: Centimetres) -> Camera {
  Camera { start: Point { x: 50, y: from_y }, moves_to: Point { x: 150, y: to_y } }
}

test "one centimetre decides a camera's side" {
  expect east.side_of(Point { x: 100, y: 1 }) is :left
  expect east.side_of(Point { x: 100, y: -1 }) is :right
}

test "the axis runs on past both characters" {
  expect east.side_of(Point { x: each(-500, 0, 100, 200, 900), y: 0 }) is :neutral
}

test "a side is exact from corner to corner of the grid" {
  from = Point { x: -1_000_000, y: -1_000_000 }
  expect Axis { from, to: Point { x: 1_000_000, y: 1_000_000 } }.side_of(Point { x: 7, y: 7 })
    is :neutral

  // These miss the axis by a few nanometres.
  skewed = Axis { from, to: Point { x: 999_999, y: 999_998 } }
  expect skewed.side_of(Point { x: 999_998, y: 999_997 }) is :right
  expect skewed.side_of(Point { x: 1_000_000, y: 999_999 }) is :left
}

test "a cut between still cameras is flagged if they're on opposite sides" {
  expect east.judge(still(300), still(-300)) is :flagged
  expect east.judge(still(-1), still(1)) is :flagged
  expect east.judge(still(300), still(1)) is :same_side
  expect east.judge(still(-300), still(-1)) is :same_side
}

test "a cut to or from a neutral shot isn't flagged" {
  other = still(each(-300, 0, 300))
  expect east.judge(other, still(0)) is :neutral
  expect east.judge(still(0), other) is :neutral
}

test "a move across the axis excuses a cut to the new side, but not one back" {
  y = each(300, -300)
  expect east.judge(moving(y, -y), still(-y)) is :carried_across
  expect east.judge(moving(y, -y), still(y)) is :flagged
}

test "a move that stays on its side, or comes after the cut, excuses nothing" {
  expect east.judge(moving(300, 1), still(-300)) is :flagged
  expect east.judge(still(300), moving(-300, 300)) is :flagged
}

test "a shot is neutral only while its camera is on the axis" {
  expect east.judge(moving(300, 0), still(-300)) is :neutral
  expect east.judge(still(300), moving(0, -300)) is :neutral
  expect east.judge(moving(0, 300), still(-300)) is :flagged
  expect east.judge(still(300), moving(-300, 0)) is :flagged
}

pub fn at(x: Centimetres, y: Centimetres) -> Point { Point { x, y } }

fn from_origin(x: Centimetres, y: Centimetres) -> Axis { Axis { from: at(0, 0), to: at(x, y) } }

test "the nearest spot on the axis may be between the characters, on one or behind one" {
  x = each(-80, 0, 20, 200, 280)
  expect east.nearest_to(at(x, each(-60, 0, 300))) == at(x, 0)
  expect from_origin(0, -300).nearest_to(at(190, x)) == at(0, x)
}

test "on a slanted axis, it's the nearest whole-centimetre point that's exactly on it" {
  expect from_origin(200, 200).nearest_to(at(20, 300)) == at(160, 160)

  // The perpendiculars land at about (106.2, 265.5) and (-31.7, -79.3).
  expect from_origin(100, 250).nearest_to(at(20, 300)) == at(106, 265)
  expect from_origin(100, 250).nearest_to(at(-80, -60)) == at(-32, -80)

  // This axis meets the grid only every two metres.
  expect from_origin(200, 1).nearest_to(at(20, 300)) == at(0, 0)
  expect from_origin(200, 1).nearest_to(at(320, -5)) == at(400, 2)
}

test "of two spots as near, it's the one further in the axis's direction" {
  expect from_origin(200, 200).nearest_to(at(0, 5)) == at(3, 3)
  expect from_origin(200, 200).nearest_to(at(0, -5)) == at(-2, -2)
  expect from_origin(-200, -200).nearest_to(at(0, 5)) == at(2, 2)
}

test "if the nearest spot would be off the grid, it's the last one that's on it" {
  (x, y) = (each(1, -1), each(1, -1))
  corner = at(x * 1_000_000, y * 1_000_000)
  expect from_origin(x * 3, y).nearest_to(corner) == at(x * 999_999, y * 333_333)
  expect from_origin(-x, -y * 3).nearest_to(corner) == at(x * 333_333, y * 999_999)

  longest = Axis { from: at(-x * 1_000_000, -y * 1_000_000), to: at(x * 999_999, y * 999_998) }
  expect longest.nearest_to(corner) == longest.to
}

type Offset = Int where -6 <= it <= 6
data Spot { x: Offset, y: Offset }

// The three points are in the middle of the grid, or up against an edge or a corner.
test "a search of the floor finds the same spot" (from: Spot, to: Spot, camera: Spot) {
  if from == to { return }
  middle = at(each(-999_994, 0, 999_994), each(-999_994, 0, 999_994))
  [a, b, point] = [from, to, camera].map(spot => at(middle.x + spot.x, middle.y + spot.y)) else {
    panic("there are three")
  }

  var spots = List<Point>()
  for x in max(point.x - 17, -1_000_000)..=min(point.x + 17, 1_000_000) {
    for y in max(point.y - 17, -1_000_000)..=min(point.y + 17, 1_000_000) {
      if (x - a.x) * (y - b.y) == (y - a.y) * (x - b.x) { spots.push(at(x, y)) }
    }
  }

  expect Axis { from: a, to: b }.nearest_to(point) == spots.min_by(
    spot => (
      (spot.x - point.x).pow(2) + (spot.y - point.y).pow(2),
      spot.x * (a.x - b.x) + spot.y * (a.y - b.y),
    )
  )
}
