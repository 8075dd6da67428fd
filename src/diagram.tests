// The diagrams that the tests of this module's parts start from, and a test of its lines.
import ./axis { Centimetres, at }

fn mark(name: Name, x: Centimetres, y: Centimetres) -> Mark { Mark { name, at: at(x, y) } }

// The axis runs east from Ann to Bo, and Cy stands north of Ann.
fn three_hander() -> Diagram {
  var diagram = Diagram()
  for each in [mark("Ann", 0, 0), mark("Bo", 200, 0), mark("Cy", 0, 200)] {
    diagram.place_mark(each)
  }

  diagram.draw_axis("Ann", "Bo")
  diagram
}

fn shot(label: Name, x: Centimetres, y: Centimetres) -> Shot {
  Shot { id: label, label, camera: Camera { start: at(x, y) } }
}

fn setup(label: Name, x: Centimetres, y: Centimetres) -> Setup { shot(label, x, y).setup() }

fn with_shots(shots: [Shot]) -> Diagram {
  var diagram = three_hander()
  for each in shots { diagram.add_shot(each.id, each.setup(), none) }
  diagram
}

fn three_shots() -> Diagram {
  with_shots([shot("A", 0, 0), shot("B", 0, 0), shot("C", 0, 0)])
}

// A diagram as it was saved when only case and surrounding spaces were ignored in a name. It may
// have two marks for one character, which no edit makes.
pub fn as_saved(marks: [Mark]) -> Diagram {
  Diagram { marks: Map.of(marks, each => (unicode.name_key(each.name), each)) }
}

// Rick and `first` hold the axis, and `second` is the same name spelled another way.
pub fn with_doubled_mark(first: Name, second: Name) -> Diagram {
  Diagram {
    ..as_saved([mark("Rick", 0, 0), mark(first, 200, 0), mark(second, 0, 200)]),
    axis_ends: AxisEnds { from: "rick", to: unicode.name_key(first) },
    shots: [shot("1A", 50, -100), shot("1B", 150, 100)],
  }
}

// As it was saved when ı and I were different letters. The axis stayed behind with Aslı.
pub fn with_two_turkish_marks() -> Diagram {
  Diagram {
    ..as_saved([mark("Rick", 0, 0), mark("Aslı", 200, 0), mark("ASLI", 200, 300)]),
    axis_ends: AxisEnds { from: "rick", to: "aslı" },
    shots: [shot("1A", 50, 100), shot("1B", 150, 200)],
  }
}

fn with_walk(shot: Shot, key: Text, x: Centimetres, y: Centimetres) -> Shot {
  var walks = copy shot.walks
  walks[key] = at(x, y)
  Shot { ..shot, walks }
}

fn with_turn(shot: Shot, from: Text, to: Text) -> Shot {
  Shot { ..shot, turn: AxisEnds { from, to } }
}

fn lines_in_words(diagram: Diagram) -> List<Text> {
  diagram.lines().map(line => {
    "{line.from.name} {line.from.at.text()} {line.to.name} {line.to.at.text()}"
  })
}

test "walks and a turn take effect together as their shot ends, and last until they're changed" {
  shots: List<Shot> = [
    with_walk(shot("A", 0, 0), "cy", 5, 5),
    with_walk(with_walk(shot("B", 0, 0), "ann", 200, 0), "bo", 0, 0),
    shot("C", 0, 0),
    with_turn(shot("D", 0, 0), "cy", "ann"),
    with_turn(with_walk(shot("E", 0, 0), "cy", 200, 0), "bo", "cy"),
  ]

  expect lines_in_words(Diagram { ..three_hander(), shots }) == [
    "Ann (0, 0) Bo (200, 0)",
    "Ann (0, 0) Bo (200, 0)",
    "Ann (200, 0) Bo (0, 0)",
    "Ann (200, 0) Bo (0, 0)",
    "Cy (5, 5) Ann (200, 0)",
    "Bo (0, 0) Cy (200, 0)",
  ]
}
