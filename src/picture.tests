// Reads a drawing as a person does, by the numbers on its grid. It uses none of drawing.stet's
// code.
import ./axis { Camera, Point }
import ./elements { Element }

// All that a picture should show.
pub data Plan {
  marks: List<(Text, Point)>,
  axis: (Point, Point)?,
  shots: List<(Text, Camera)>,
  jumps: List<(Point, Point)>,
  walks: List<(Point, Point)> = [],
}

pub fn expect_to_show(svg: Element, plan: Plan) {
  grid = Grid.of(svg)
  expect_lines(svg.all("line.jump"), plan.jumps, grid)
  expect_lines(svg.all("line.walk"), plan.walks, grid)
  expect_arrowheads(svg.all("polygon.walk-head"), svg.all("line.walk"))
  expect_shapes(svg.all("circle.mark"), plan.marks.map(mark => mark.1), grid)
  expect_shapes(svg.all("rect.camera"), plan.shots.map(shot => shot.1.start), grid)

  var moves = List<(Point, Point)>(), labels = copy plan.marks
  for (label, camera) in plan.shots {
    labels.push((label, camera.start))
    end = camera.moves_to else continue
    moves.push((camera.start, end))
    labels.push(("{label} ends", end))
  }

  expect_lines(svg.all("line.move"), moves, grid)
  expect_shapes(svg.all("rect.move-end"), moves.map(move => move.1), grid)
  expect_labels(svg.all("text.label"), labels, grid)
  if plan.axis is some((from, to)) {
    expect_axis(svg.one("g"), from, to, grid)
  } else {
    expect svg.all("line.axis").is_empty() and svg.all("rect.left").is_empty()
  }
}

// A place in the picture, in pixels right and down from its top left corner.
data Place { x: F64, y: F64 }

// The grid's lines and the shapes are each rounded to a whole pixel, and those errors add up.
const slack = 3.0

fn Place.is_near(self, other: Place, reach: F64 = slack) -> Bool {
  (@x - other.x).abs() <= reach and (@y - other.y).abs() <= reach
}

fn number(text: Str?) -> F64 { text?.to_float() else panic("a number is missing") }

fn place(shape: Element, x: Str, y: Str) -> Place {
  Place { x: number(shape.get(x)), y: number(shape.get(y)) }
}

// `origin` is where (0, 0) would be drawn, and `corner` is the picture's bottom right.
data Grid { origin: Place, pixels_per_cm: F64, corner: Place }

// x runs to the right and y runs up, at one scale, and every number on the grid agrees with that.
fn Grid.of(svg: Element) -> Grid {
  var columns = List<(F64, F64)>(), rows = List<(F64, F64)>()  // centimetres and pixels
  numbers = svg.all("text.scale")
  for i, line in svg.all("line.grid") {
    (start, written) = (place(line, "x1", "y1"), place(numbers[i], "x", "y"))
    is_upright = line.get("x1") == line.get("x2")
    expect (if is_upright { written.x - start.x } else { written.y - start.y }).abs() <= slack
    centimetres = number(numbers[i].text())
    if is_upright {
      columns.push((centimetres, start.x))
    } else {
      rows.push((centimetres, start.y))
    }
  }

  (first, last) = (columns[0], columns[columns.size - 1])
  pixels_per_cm = (last.1 - first.1) / (last.0 - first.0)
  origin = Place { x: first.1 - first.0 * pixels_per_cm, y: rows[0].1 + rows[0].0 * pixels_per_cm }
  expect pixels_per_cm > 0.0 and rows.size >= 2
  for (x, pixel) in columns { expect (origin.x + x * pixels_per_cm - pixel).abs() <= slack }
  for (y, pixel) in rows { expect (origin.y - y * pixels_per_cm - pixel).abs() <= slack }

  ["0", "0", width, height] =
    (svg.get("viewbox") else "").words().list() else panic("the picture has no size")
  Grid { origin, pixels_per_cm, corner: Place { x: number(width), y: number(height) } }
}

// Where a point belongs, which has to be inside the picture.
fn Grid.place_of(self, point: Point) -> Place {
  x = @origin.x + F64(point.x) * @pixels_per_cm
  y = @origin.y - F64(point.y) * @pixels_per_cm
  expect 0.0 < x < @corner.x and 0.0 < y < @corner.y
  Place { x, y }
}

fn expect_lines(lines: [Element], expected: [(Point, Point)], grid: Grid) {
  expect lines.size == expected.size
  for i, (from, to) in expected {
    expect place(lines[i], "x1", "y1").is_near(grid.place_of(from))
    expect place(lines[i], "x2", "y2").is_near(grid.place_of(to))
  }
}

// Each line that has any length has a head near its end, which points away from its start.
fn expect_arrowheads(heads: [Element], lines: [Element]) {
  shafts = lines.filter(line => place(line, "x1", "y1") != place(line, "x2", "y2"))
  expect heads.size == shafts.size
  for i, head in heads {
    corners = (head.get("points") else "").words().map(pair => {
      Place { x: number(pair.cut(',').0), y: number(pair.cut(',').1) }
    })

    [tip, left, right] = corners else panic("an arrowhead is a triangle")
    (start, end) =
      (inside(head, place(shafts[i], "x1", "y1")), inside(head, place(shafts[i], "x2", "y2")))
    expect tip.is_near(end, reach: 10.0) and (start.y - tip.y).abs() < 0.5
    expect start.x < end.x and left.x == right.x and left.x < tip.x and left.y < tip.y < right.y
  }
}

// Points that are close together may share a shape.
fn expect_shapes(shapes: [Element], expected: [Point], grid: Grid) {
  (drawn, wanted) = (shapes.map(shape => centre(shape)), expected.map(at => grid.place_of(at)))
  expect wanted.all(at => drawn.any(other => other.is_near(at)))
  expect drawn.all(at => wanted.any(other => other.is_near(at)))
}

fn centre(shape: Element) -> Place {
  if shape.name == "circle" { return place(shape, "cx", "cy") }

  (corner, size) = (place(shape, "x", "y"), place(shape, "width", "height"))
  Place { x: corner.x + size.x / 2.0, y: corner.y + size.y / 2.0 }
}

// README.md's allowance for a letter, and the size that style.css gives a label.
const letter_width = 8.0
const line_height = 14.0

// The room that a label takes. It's written on both sides of its place, and above it.
data Extent { left: F64, right: F64, top: F64, bottom: F64 }

fn Extent.of(label: Element) -> Extent {
  (at, half) = (place(label, "x", "y"), letter_width * F64(label.text().char_count()) / 2.0)
  Extent { left: at.x - half, right: at.x + half, top: at.y - line_height, bottom: at.y }
}

// A label is within a line or two of its spot. Its middle is too, unless it's against an edge of
// the picture, and then it still has to run past the spot.
fn Extent.is_next_to(self, spot: Place, grid: Grid) -> Bool {
  middle = Place { x: (@left + @right) / 2.0, y: @bottom }
  is_at_edge = @left < letter_width or @right > grid.corner.x - letter_width
  middle.is_near(spot, reach: 30.0)
    or (is_at_edge and @left <= spot.x <= @right and (@bottom - spot.y).abs() <= 30.0)
}

// Every label is inside the picture. Each name is written once, next to its point, or else it's
// counted by a label there.
fn expect_labels(labels: [Element], expected: [(Text, Point)], grid: Grid) {
  var written = List<(Text, Extent)>(), counted = List<(Int, Extent)>()
  for label in labels {
    extent = Extent.of(label)
    expect 0.0 <= extent.left and extent.right <= grid.corner.x
    expect 0.0 <= extent.top and extent.bottom + line_height / 2.0 <= grid.corner.y
    (names, rest) = label.text().cut_text(", and ")
    for name in names.split_text(", ") { written.push((name, extent)) }
    if rest is some(more) {
      counted.push((more.trim_suffix(" more").to_int() else panic("a count is missing"), extent))
    }
  }

  expect written.size + counted.sum(each => each.0) == expected.size
  missing = expected.filter(((name, at)) => {
    not written.any(each => each.0 == name and each.1.is_next_to(grid.place_of(at), grid))
  })

  expect missing.size == counted.sum(each => each.0)
  for (_, at) in missing {
    expect counted.any(each => each.1.is_next_to(grid.place_of(at), grid))
  }
}

// Whether any two of a picture's labels are written over each other.
pub fn has_overlap(svg: Element) -> Bool {
  extents = svg.all("text.label").map(label => Extent.of(label))
  extents.any(a => {
    extents.count(
      b => a.left < b.right and b.left < a.right and a.top < b.bottom and b.top < a.bottom
    ) > 1
  })
}

// The axis runs through both of its marks and out of the picture. All that's on the left of someone
// who stands at `from` and faces `to` is tinted, and nothing that's on their right.
fn expect_axis(group: Element, from: Point, to: Point, grid: Grid) {
  (line, tint) = (group.one("line.axis"), group.one("rect.left"))
  (start, end) = (place(line, "x1", "y1"), place(line, "x2", "y2"))
  expect start.y == end.y
  for mark in [from, to] {
    expect (inside(group, grid.place_of(mark)).y - start.y).abs() <= slack
  }

  // Rows count down the picture, so this is the way that they face on the floor, turned left.
  (left_x, left_y) = (F64(from.y - to.y), F64(from.x - to.x))
  (stand, middle, size) = (grid.place_of(from), centre(tint), place(tint, "width", "height"))
  for column in 0..=4 {
    for row in 0..=4 {
      at = Place { x: grid.corner.x * F64(column) / 4.0, y: grid.corner.y * F64(row) / 4.0 }
      seen = inside(group, at)
      expect min(start.x, end.x) <= seen.x <= max(start.x, end.x)

      is_tinted =
        (seen.x - middle.x).abs() <= size.x / 2.0 and (seen.y - middle.y).abs() <= size.y / 2.0
      to_the_left = ((at.x - stand.x) * left_x + (at.y - stand.y) * left_y) / left_x.hypot(left_y)
      if to_the_left.abs() > slack { expect is_tinted == (to_the_left > 0.0) }
    }
  }
}

// A place in the picture, in the coordinates of a group that SVG moves and then turns clockwise.
fn inside(group: Element, at: Place) -> Place {
  transform = (group.get("transform") else "").replace("(", " ").replace(")", " ")
  ["translate", left, top, "rotate", degrees] =
    transform.words().list() else panic("the transform isn't a move and a turn")

  (x, y, angle) = (at.x - number(left), at.y - number(top), number(degrees).to_radians())
  Place { x: x * angle.cos() + y * angle.sin(), y: y * angle.cos() - x * angle.sin() }
}
