import unicode
import ./axis { Camera, at }
import ./diagram { Setup }
import ./elements
import ./picture { Plan, expect_to_show, has_overlap }

// The axis runs north from Ann to Bo. A is west of it, and B and C share a spot to its east.
fn sample() -> Diagram {
  var drawn = Diagram()
  drawn.place_mark(Mark { name: "Ann", at: at(0, -164) })
  drawn.place_mark(Mark { name: "<Bo>", at: at(0, 164) })
  drawn.draw_axis("Ann", "<Bo>")
  for (name, camera) in [
    ("A", Camera { start: at(-100, 0), moves_to: at(-100, 50) }),
    ("B", Camera { start: at(100, 0) }),
    ("C", Camera { start: at(100, 0) }),
  ] {
    drawn.add_shot(name, Setup { label: name, camera }, none)
  }

  drawn
}

// The sample is drawn at one pixel to the centimetre, with (0, 0) at (320, 220).
test "y runs up the picture, and a flagged cut starts where the camera's move ends" {
  svg = of_scene(sample()).into_text()
  expect svg.contains("<text class='label' x='320' y='41'>&lt;Bo&gt;</text>")
  expect svg.contains("translate(320 384) rotate(-90)")
  expect svg.contains("<line class='move' x1='220' y1='220' x2='220' y2='170'/>")
  expect svg.contains("<line class='jump' x1='220' y1='170' x2='420' y2='220'/>")
  expect svg.count("class='jump'") == 1 and svg.contains(">B, C</text>")
}

test "an empty scene is just a grid" {
  svg = of_scene(Diagram()).into_text()
  expect svg.contains("class='grid'") and not svg.contains("class='axis'")
}

test "every point is inside the picture, on a grid of a few lines" (points: List<Point>) {
  view = View.around(points)
  for point in points {
    pixel = view.pixel(point)
    expect margin <= pixel.x <= width - margin and margin <= pixel.y <= height - margin
  }

  expect 4 <= view.grid_lines(view.centre_x, width).size <= 11
}

type Cameras = List<Camera> where it.size <= 5

test "any scene's picture has all of it, and a flagged cut's has just that cut" (
  line: Axis,
  bystander: Point,
  cameras: Cameras,
) {
  marks: List<(Text, Point)> = [("Ann", line.from), ("Bo", line.to), ("Cy", bystander)]
  shots = List.filled_by(cameras.size, i => ("S{i}", cameras[i]))
  var drawn = Diagram()
  for (name, point) in marks { drawn.place_mark(Mark { name, at: point }) }
  for (label, camera) in shots { drawn.add_shot(label, Setup { label, camera }, none) }
  expect_to_show(svg_of(of_scene(drawn)), Plan { marks, axis: none, shots, jumps: [] })

  drawn.draw_axis("Ann", "Bo")
  var plan = Plan { marks, axis: (line.from, line.to), shots, jumps: [] }
  for cut in drawn.flagged_cuts() {
    jump = (cameras[cut.number - 1].end(), cameras[cut.number].start)
    expect_to_show(svg_of(of_cut(cut)), Plan {
      marks: marks[..2],
      axis: plan.axis,
      shots: shots[cut.number - 1..cut.number + 1],
      jumps: [jump],
    })

    plan.jumps.push(jump)
  }

  expect_to_show(svg_of(of_scene(drawn)), plan)
}

type Column = Int where -3 <= it <= 3
type Length = Int where 1 <= it <= 40
type Count = Int where 1 <= it <= 30

// Names that share one of a few spots. Each is its number, padded to `length` letters.
data Crowd { x: Column, y: Column, count: Count, length: Length, role: Role }
type Role = marks | cameras | moves
type Crowds = List<Crowd> where 1 <= it.size <= 5

test "however many names share a spot, and however long they are, none is lost off the picture" (
  crowds: Crowds,
) {
  var drawn = Diagram(), plan = Plan { marks: [], axis: none, shots: [], jumps: [] }
  for i, crowd in crowds {
    spot = at(crowd.x * 100, crowd.y * 100)
    for j in 0..crowd.count {
      name = unicode.pad_end("{i * 100 + j}", crowd.length, 'é')
      if crowd.role is :marks {
        drawn.place_mark(Mark { name, at: spot })
        plan.marks.push((name, spot))
      } else {
        camera = if crowd.role is :moves {
          Camera { start: at(0, 0), moves_to: spot }
        } else {
          Camera { start: spot }
        }

        drawn.add_shot(name, Setup { label: name, camera }, none)
        plan.shots.push((name, camera))
      }
    }
  }

  expect_to_show(svg_of(of_scene(drawn)), plan)
}

test "two spots' slates are whole for as long as they fit, and never cover each other" {
  (west, east) = (each(1..=18), each(1, 6, 9, 16, 18))
  var drawn = Diagram(), shots = List<(Text, Camera)>()
  for i in 0..west + east {
    (label, camera) = ("{i + 10}A", Camera { start: at(if i < west { -150 } else { 350 }, -60) })
    drawn.add_shot(label, Setup { label, camera }, none)
    shots.push((label, camera))
  }

  svg = svg_of(of_scene(drawn))
  expect_to_show(svg, Plan { marks: [], axis: none, shots, jumps: [] })
  expect not has_overlap(svg)
  expect svg.texts("text.label").map(text => text.ends_with("more")) == [west > 16, east > 16]
}

fn svg_of(take drawing: Html) -> elements.Element { elements.parse(drawing.into_text()).one("svg") }

test "the tint is on the axis's left, whichever way it points" {
  (x, y) = each((90, 0), (90, 30), (0, 90), (-30, 90), (-90, 0), (-90, -30), (0, -90), (30, -90))
  var drawn = Diagram()
  drawn.place_mark(Mark { name: "Ann", at: at(0, 0) })
  drawn.place_mark(Mark { name: "Bo", at: at(x, y) })
  drawn.draw_axis("Ann", "Bo")
  marks: List<(Text, Point)> = [("Ann", at(0, 0)), ("Bo", at(x, y))]
  plan = Plan { marks, axis: (at(0, 0), at(x, y)), shots: [], jumps: [] }
  expect_to_show(svg_of(of_scene(drawn)), plan)
  expect legend.into_text().contains("its left side is tinted")
}

fn captions(drawn: Diagram) -> List<Text> {
  elements.parse(of_scene(drawn).into_text()).texts("figcaption")
}

test "each shot that has a walk or turn ends with a figure of its own, even the last" {
  var drawn = sample()
  expect captions(drawn) == ["As the scene opens, the axis runs from Ann to <Bo>."]
  drawn.set_turn("C", "<Bo>", "Ann")
  drawn.set_walk("A", "Ann", at(0, -164))
  expect captions(drawn) == [
    "As the scene opens, the axis runs from Ann to <Bo>.",
    "From the end of shot A (order 1), the axis runs from Ann to <Bo>.",
    "From the end of shot C (order 3), the axis runs from <Bo> to Ann.",
  ]

  figures = elements.parse(of_scene(drawn).into_text()).all("figure")
  expect figures.map(each => each.all("rect.camera").size) == [1, 3, 1]
  expect figures.map(each => each.all("line.jump").size) == [0, 1, 0]
}

test "a walk's arrow runs from where the character last stood, wherever that is" (
  first: Point,
  second: Point,
  third: Point,
  camera: Camera,
) {
  var drawn = Diagram()
  drawn.place_mark(Mark { name: "Ann", at: first })
  for label in ["A", "B"] { drawn.add_shot(label, Setup { label, camera }, none) }
  drawn.set_walk("A", "Ann", second)
  drawn.set_walk("B", "Ann", third)
  expect captions(drawn)[1] == "From the end of shot A (order 1), there's no axis yet."
  expect_to_show(elements.parse(of_scene(drawn).into_text()).all("svg")[2], Plan {
    marks: [("Ann", third)],
    axis: none,
    shots: [("B", camera)],
    jumps: [],
    walks: [(second, third)],
  })
}
