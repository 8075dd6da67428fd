// Draws a diagram from above, as SVG. Rounding here only affects the picture, and never a verdict.
import markup
import ./axis { Axis, Point }
import ./canvas { Pixel, height, width }
import ./diagram { Cut, Diagram, Mark, Shot }
import ./labels { Spots }

const margin = 56        // pixels between the outermost points and the picture's edge
const min_span = 300     // centimetres, so that a lone mark doesn't fill the picture
const min_grid_gap = 56  // pixels
const mark_radius = 9    // pixels

pub const legend: Html = """
  <p class="hint">Circles are marks, and squares are cameras. The dashed line is the axis, and its left side is tinted. A blue line is a camera move, and a red one is a flagged cut. A green arrow is a walk.</p>
  """

// A figure for the opening, and another for the end of each shot that has a walk or turn.
pub fn of_scene(drawn: Diagram) -> Html {
  flagged = drawn.flagged_cuts()
  var figures = List<Html>(), ended = 0
  for i, shot in drawn.shots {
    if shot.has_action() {
      figures.push(figure(drawn, flagged, ended, i + 1))
      ended = i + 1
    }
  }

  figures.push(figure(drawn, flagged, ended, drawn.shots.size))
  "{figures}"
}

data Walk { from: Point, to: Point }

// The scene as it stands from when `ended` shots have ended, until `until` have. The shots at both
// ends of that time are in it, but the cut after the last of them belongs to the next figure.
fn figure(drawn: Diagram, flagged: [Cut], ended: Int, until: Int) -> Html {
  var when = "As the scene opens", walks = List<Walk>()
  if drawn.shots.get(ended - 1) is some(shot) {
    when = "From the end of shot {shot.label} (order {ended})"
    walks = shot.walks.map((key, to) => Walk { from: drawn.mark_after(ended - 1, key).at, to })
  }

  line = drawn.line_after(ended)
  joined = if line is some(known) { "the axis runs {known.text()}" } else { "there's no axis yet" }
  picture = draw(
    drawn.marks.map((key, _) => drawn.mark_after(ended, key)),
    line?.axis(),
    drawn.shots[max(ended - 1, 0)..until],
    flagged.filter(cut => ended <= cut.number < until),
    walks,
  )

  "<figure><figcaption>{when}, {joined}.</figcaption>{picture}</figure>"
}

// Just one flagged cut: the line that judged it, its two characters and the shots on either side.
pub fn of_cut(cut: Cut) -> Html {
  draw([cut.line.from, cut.line.to], cut.line.axis(), [cut.outgoing, cut.incoming], [cut])
}

fn draw(marks: [Mark], line: Axis?, shots: [Shot], flagged: [Cut], walks: [Walk] = []) -> Html {
  var points = marks.map(mark => mark.at) + walks.map(walk => walk.from)
  for shot in shots { points.extend([shot.camera.start, shot.camera.end()]) }
  view = View.around(points)

  var parts = view.grid()
  if line is some(known) { parts.push(view.axis(known)) }
  for cut in flagged {
    parts.push(
      segment("jump", view.pixel(cut.outgoing.camera.end()), view.pixel(cut.incoming.camera.start))
    )
  }

  for walk in walks {
    parts.push(arrow(view.pixel(walk.from), view.pixel(walk.to)))
  }

  (mark_spots, camera_spots) = (view.names_by_spot(marks), view.slates_by_spot(shots))
  for at, _ in mark_spots { parts.push(circle(at)) }
  parts.append(view.cameras(shots))
  parts.append(labels.draw(above: mark_spots, below: camera_spots))
  """
    <svg class="diagram" viewBox="0 0 {width} {height}" role="img" aria-label="Overhead diagram">{parts}</svg>
    """
}

// The part of the floor that's shown. Both directions have one scale, so that angles are true.
data View { centre_x: F64, centre_y: F64, pixels_per_cm: F64 }

fn View.around(points: [Point]) -> View {
  (centre_x, span_x) = extent(points.map(point => Int(point.x)))
  (centre_y, span_y) = extent(points.map(point => Int(point.y)))
  pixels_per_cm = min(F64(width - 2 * margin) / span_x, F64(height - 2 * margin) / span_y)
  View { centre_x, centre_y, pixels_per_cm }
}

// The middle of these coordinates, and the length that's needed to show them.
fn extent(values: [Int]) -> (F64, F64) {
  (low, high) = (values.min() else 0, values.max() else 0)
  (F64(low + high) / 2.0, F64(max(high - low, min_span)))
}

fn nearest(value: F64) -> Int {
  value.round().to_int() else panic("a view's scale is finite")
}

fn View.column(self, x: Int) -> Int { width / 2 + nearest((F64(x) - @centre_x) * @pixels_per_cm) }

fn View.row(self, y: Int) -> Int { height / 2 - nearest((F64(y) - @centre_y) * @pixels_per_cm) }

fn View.pixel(self, point: Point) -> Pixel { Pixel { x: @column(point.x), y: @row(point.y) } }

// The centimetres between grid lines, which is 1, 2 or 5 times a power of ten.
fn View.grid_step(self) -> Int {
  var power = 1
  loop {
    for step in [power, 2 * power, 5 * power] {
      if F64(step) * @pixels_per_cm >= F64(min_grid_gap) { return step }
    }

    power *= 10
  }
}

// The coordinates of the grid lines that fit in `pixels`, with room at each end for a number.
fn View.grid_lines(self, centre: F64, pixels: Int) -> List<Int> {
  (step, reach) = (@grid_step(), F64(pixels / 2 - 20) / @pixels_per_cm)
  (first, last) = (nearest(centre - reach).ceil_div(step), nearest(centre + reach).floor_div(step))
  List.filled_by(last - first + 1, i => (first + i) * step)
}

fn View.grid(self) -> List<Html> {
  var parts = List<Html>()
  for x in @grid_lines(@centre_x, width) {
    column = @column(x)
    parts.push(segment("grid", Pixel { x: column, y: 0 }, Pixel { x: column, y: height }))
    parts.push("<text class='scale' x='{column + 3}' y='{height - 4}'>{x}</text>")
  }

  for y in @grid_lines(@centre_y, height) {
    row = @row(y)
    parts.push(segment("grid", Pixel { x: 0, y: row }, Pixel { x: width, y: row }))
    parts.push("<text class='scale' x='3' y='{row - 3}'>{y}</text>")
  }

  parts
}

// The axis, from edge to edge of the picture, with its left side tinted.
fn View.axis(self, line: Axis) -> Html {
  from = @pixel(line.from)
  degrees = F64(line.from.y - line.to.y).atan2(F64(line.to.x - line.from.x)).to_degrees()
  reach = width + height
  """
    <g transform="translate({from.x} {from.y}) rotate({degrees})">
    <rect class="left" x="{-reach}" y="{-reach}" width="{2 * reach}" height="{reach}"/>
    {segment("axis", Pixel { x: -reach, y: 0 }, Pixel { x: reach, y: 0 })}
    </g>
    """
}

// The moves come first, so that none is drawn over a camera.
fn View.cameras(self, shots: [Shot]) -> List<Html> {
  var parts = List<Html>()
  for shot in shots {
    end = @pixel(shot.camera.moves_to else continue)
    parts.push("{segment("move", @pixel(shot.camera.start), end)}{square("move-end", end)}")
  }

  for shot in shots { parts.push(square("camera", @pixel(shot.camera.start))) }
  parts
}

fn View.names_by_spot(self, marks: [Mark]) -> Spots {
  var spots: Spots = Map()
  for mark in marks { spots.get_or_insert(@pixel(mark.at), []).push(mark.name) }
  spots
}

fn View.slates_by_spot(self, shots: [Shot]) -> Spots {
  var spots: Spots = Map()
  for shot in shots {
    spots.get_or_insert(@pixel(shot.camera.start), []).push(shot.label)
    if shot.camera.moves_to is some(end) {
      spots.get_or_insert(@pixel(end), []).push("{shot.label} ends")
    }
  }

  spots
}

fn segment(class: Literal, from: Pixel, to: Pixel) -> Html {
  "<line class='{class}' x1='{from.x}' y1='{from.y}' x2='{to.x}' y2='{to.y}'/>"
}

// Its tip touches the mark at `to`. A walk that's too short to see has no direction to point in.
fn arrow(from: Pixel, to: Pixel) -> Html {
  shaft = segment("walk", from, to)
  if from == to { return shaft }

  degrees = F64(to.y - from.y).atan2(F64(to.x - from.x)).to_degrees()
  (tip, base) = (-mark_radius, -mark_radius - 14)
  """
    {shaft}<polygon class="walk-head" points="{tip},0 {base},-6 {base},6" transform="translate({to.x} {to.y}) rotate({degrees})"/>
    """
}

fn circle(at: Pixel) -> Html {
  "<circle class='mark' cx='{at.x}' cy='{at.y}' r='{mark_radius}'/>"
}

fn square(class: Literal, at: Pixel) -> Html {
  "<rect class='{class}' x='{at.x - 7}' y='{at.y - 7}' width='14' height='14'/>"
}
