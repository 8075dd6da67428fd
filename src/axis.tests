const east = Axis { from: Point { x: 0, y: 0 }, to: Point { x: 200, y: 0 } }

// Cameras for `east`, which has its left where y is positive.
fn still(y: Centimetres) -> Camera { Camera { start: Point { x: 50, y } } }

fn moving(from_y: Centimetres, to_y: Centimetres) -> Camera {
  Camera { start: Point { x: 50, y: from_y }, moves_to: Point { x: 150, y: to_y } }
}

test "one centimetre decides a camera's side" {
  expect east.side_of(Point { x: 100, y: 1 }) is :left
  expect east.side_of(Point { x: 100, y: -1 }) is :right
}

test "the axis runs on past both characters" {
  expect east.side_of(Point { x: each(-500, 0, 100, 200, 900), y: 0 }) is :neutral
}

test "a side is exact from corner to corner of the grid" {
  from = Point { x: -1_000_000, y: -1_000_000 }
  expect Axis { from, to: Point { x: 1_000_000, y: 1_000_000 } }.side_of(Point { x: 7, y: 7 })
    is :neutral

  // These miss the axis by a few nanometres.
  skewed = Axis { from, to: Point { x: 999_999, y: 999_998 } }
  expect skewed.side_of(Point { x: 999_998, y: 999_997 }) is :right
  expect skewed.side_of(Point { x: 1_000_000, y: 999_999 }) is :left
}

test "a cut between still cameras is flagged if they're on opposite sides" {
  expect east.judge(still(300), still(-300)) is :flagged
  expect east.judge(still(-1), still(1)) is :flagged
  expect east.judge(still(300), still(1)) is :same_side
  expect east.judge(still(-300), still(-1)) is :same_side
}

test "a cut to or from a neutral shot isn't flagged" {
  other = still(each(-300, 0, 300))
  expect east.judge(other, still(0)) is :neutral
  expect east.judge(still(0), other) is :neutral
}

test "a move across the axis excuses a cut to the new side, but not one back" {
  y = each(300, -300)
  expect east.judge(moving(y, -y), still(-y)) is :carried_across
  expect east.judge(moving(y, -y), still(y)) is :flagged
}

test "a move that stays on its side, or comes after the cut, excuses nothing" {
  expect east.judge(moving(300, 1), still(-300)) is :flagged
  expect east.judge(still(300), moving(-300, 300)) is :flagged
}

test "a shot is neutral only while its camera is on the axis" {
  expect east.judge(moving(300, 0), still(-300)) is :neutral
  expect east.judge(still(300), moving(0, -300)) is :neutral
  expect east.judge(moving(0, 300), still(-300)) is :flagged
  expect east.judge(still(300), moving(-300, 0)) is :flagged
}
