import ./axis { Centimetres }

fn mark(name: Name, x: Centimetres, y: Centimetres) -> Mark { Mark { name, at: Point { x, y } } }

// The axis runs east from Ann to Bo, and Cy stands north of Ann.
fn three_hander() -> Diagram {
  var diagram = Diagram()
  for each in [mark("Ann", 0, 0), mark("Bo", 200, 0), mark("Cy", 0, 200)] {
    diagram.place_mark(each)
  }

  diagram.draw_axis("Ann", "Bo")
  diagram
}

test "the axis follows its marks, however their names are typed" {
  var diagram = three_hander()
  diagram.place_mark(mark("BO", 300, 50))
  expect diagram.marks.size == 3
  expect diagram.axis() == Axis { from: Point { x: 0, y: 0 }, to: Point { x: 300, y: 50 } }
  diagram.draw_axis("cy", "ann")
  expect diagram.axis() == Axis { from: Point { x: 0, y: 200 }, to: Point { x: 0, y: 0 } }
}

test "the axis needs two marks at different places" {
  var diagram = three_hander()
  expect diagram.draw_axis("Ann", "Di") fails :no_such_mark
  expect diagram.draw_axis("Ann", "ann") fails :axis_has_no_length
  expect diagram.place_mark(mark("Ann", 200, 0)) fails :axis_has_no_length
  expect diagram.place_mark(mark("Bo", 0, 0)) fails :axis_has_no_length

  // Someone who isn't on the axis may share a mark.
  diagram.place_mark(mark("Cy", 0, 0))
  expect diagram.draw_axis("Ann", "Cy") fails :axis_has_no_length
}

test "a mark can be removed unless the axis ends at it" {
  var diagram = three_hander()
  expect diagram.remove_mark(each("Ann", "Bo")) fails :mark_is_on_axis
  diagram.remove_mark("Cy")
  expect diagram.marks.values().map(each => each.name) == ["Ann", "Bo"]
  expect diagram.remove_mark("Cy") fails :no_such_mark
}

test "a full diagram takes no new mark, but its marks can move" {
  var diagram = Diagram()
  for i in 0..200 { diagram.place_mark(mark("{i}", 0, 0)) }
  expect diagram.place_mark(mark("Ann", 0, 0)) fails :too_many_marks
  diagram.place_mark(mark("7", 1, 1))

  diagram.remove_mark("7")
  for name in ["O'Hara", "O’Hara"] { diagram.place_mark(mark(name, 0, 0)) }
}

fn shot(label: Name, x: Centimetres, y: Centimetres) -> Shot {
  Shot { id: label, label, camera: Camera { start: Point { x, y } } }
}

fn setup(label: Name, x: Centimetres, y: Centimetres) -> Setup { shot(label, x, y).setup() }

fn with_shots(shots: [Shot]) -> Diagram {
  var diagram = three_hander()
  for each in shots { diagram.add_shot(each.id, each.setup(), none) }
  diagram
}

fn order(diagram: Diagram) -> Text { diagram.shots.map(each => each.id).join("") }

test "a shot can go anywhere in the shooting order, and nowhere outside it" {
  var diagram = with_shots([shot("A", 0, 0), shot("B", 0, 0)])
  expect diagram.add_shot("C", setup("C", 0, 0), each(0, 4, Int.min_value())) fails :bad_position
  diagram.add_shot("C", setup("C", 0, 0), 1)
  expect order(diagram) == "CAB"
  diagram.replace_shot("C", setup("C", 0, 0), 3, none)
  diagram.replace_shot("B", setup("B", 5, 5), none, none)
  expect order(diagram) == "ABC" and diagram.shots[1] == shot("B", 5, 5)
  expect diagram.replace_shot("A", setup("A", 0, 0), each(0, 4), none) fails :bad_position
  expect diagram.replace_shot("D", setup("D", 0, 0), none, none) fails :no_such_shot
  expect diagram.remove_shot("D") fails :no_such_shot
}

test "a scene has at most 500 shots" {
  var diagram = with_shots(List.filled_by(500, i => shot("{i}", 0, 0)))
  expect diagram.add_shot("A", setup("A", 0, 0), none) fails :too_many_shots
}

// A diagram as it was saved when only case and surrounding spaces were ignored in a name. It may
// have two marks for one character, which no edit makes.
pub fn as_saved(marks: [Mark]) -> Diagram {
  Diagram { marks: Map.of(marks, each => (unicode.name_key(each.name), each)) }
}

// Rick and `first` hold the axis, and `second` is the same name spelled another way.
pub fn with_doubled_mark(first: Name, second: Name) -> Diagram {
  Diagram {
    ..as_saved([mark("Rick", 0, 0), mark(first, 200, 0), mark(second, 0, 200)]),
    axis_ends: AxisEnds { from: "rick", to: unicode.name_key(first) },
    shots: [shot("1A", 50, -100), shot("1B", 150, 100)],
  }
}

// As it was saved when ı and I were different letters. The axis stayed behind with Aslı.
pub fn with_two_turkish_marks() -> Diagram {
  Diagram {
    ..as_saved([mark("Rick", 0, 0), mark("Aslı", 200, 0), mark("ASLI", 200, 300)]),
    axis_ends: AxisEnds { from: "rick", to: "aslı" },
    shots: [shot("1A", 50, 100), shot("1B", 150, 200)],
  }
}

fn with_walk(shot: Shot, key: Text, x: Centimetres, y: Centimetres) -> Shot {
  var walks = copy shot.walks
  walks[key] = Point { x, y }
  Shot { ..shot, walks }
}

fn with_turn(shot: Shot, from: Text, to: Text) -> Shot {
  Shot { ..shot, turn: AxisEnds { from, to } }
}

fn lines_in_words(diagram: Diagram) -> List<Text> {
  diagram.lines().map(line => {
    "{line.from.name} {line.from.at.text()} {line.to.name} {line.to.at.text()}"
  })
}

test "walks and a turn take effect together as their shot ends, and last until they're changed" {
  shots: List<Shot> = [
    with_walk(shot("A", 0, 0), "cy", 5, 5),
    with_walk(with_walk(shot("B", 0, 0), "ann", 200, 0), "bo", 0, 0),
    shot("C", 0, 0),
    with_turn(shot("D", 0, 0), "cy", "ann"),
    with_turn(with_walk(shot("E", 0, 0), "cy", 200, 0), "bo", "cy"),
  ]

  expect lines_in_words(Diagram { ..three_hander(), shots }) == [
    "Ann (0, 0) Bo (200, 0)",
    "Ann (0, 0) Bo (200, 0)",
    "Ann (200, 0) Bo (0, 0)",
    "Ann (200, 0) Bo (0, 0)",
    "Cy (5, 5) Ann (200, 0)",
    "Bo (0, 0) Cy (200, 0)",
  ]
}

fn at(x: Centimetres, y: Centimetres) -> Point { Point { x, y } }

fn three_shots() -> Diagram {
  with_shots([shot("A", 0, 0), shot("B", 0, 0), shot("C", 0, 0)])
}

test "a walk or turn that's set again is replaced, and can be removed just once" {
  var diagram = three_shots()
  diagram.set_walk("B", "Cy", at(1, 1))
  diagram.set_walk("B", " CY ", at(2, 2))
  diagram.set_turn("B", "Ann", "Cy")
  diagram.set_turn("B", "cy", "bo")
  acted = with_turn(with_walk(shot("B", 0, 0), "cy", 2, 2), "cy", "bo")
  expect diagram.shots == [shot("A", 0, 0), acted, shot("C", 0, 0)]

  diagram.replace_shot("B", setup("B", 0, 0), 3, setup("B", 0, 0))
  expect diagram.shots[2] == acted

  diagram.remove_walk("B", "cy")
  expect diagram.remove_walk("B", "Cy") fails :no_such_walk
  diagram.remove_turn("B")
  expect diagram.remove_turn("B") fails :no_such_turn
  expect diagram.shots[2] == shot("B", 0, 0)
}

test "a walk or turn needs its shot and its marks, and a turn needs the axis" {
  var diagram = three_shots()
  expect diagram.set_walk("D", "Cy", at(1, 1)) fails :no_such_shot
  expect diagram.set_turn("D", "Ann", "Cy") fails :no_such_shot
  expect diagram.set_walk("A", "Di", at(1, 1)) fails :no_such_mark
  expect diagram.remove_walk("A", "Di") fails :no_such_mark
  (from, to) = each(("Ann", "Di"), ("Di", "Ann"))
  expect diagram.set_turn("A", from, to) fails :no_such_mark

  diagram = Diagram { ..diagram, axis_ends: none }
  expect diagram.set_turn("A", "Ann", "Cy") fails :no_axis_to_turn
}

test "no edit leaves the line's two characters on one spot as a shot ends" {
  var diagram = three_shots()
  expect diagram.set_turn("B", "Cy", "cy") fails :line_has_no_length_after("B")
  expect diagram.set_walk("B", "Bo", at(0, 0)) fails :line_has_no_length_after("B")

  // Once the line has turned away from Bo, he can join Ann.
  diagram.set_turn("A", "Ann", "Cy")
  diagram.set_walk("B", "Bo", at(0, 0))
  before = copy diagram
  expect diagram.remove_turn("A") fails :line_has_no_length_after("B")
  expect diagram.remove_shot("A") fails :line_has_no_length_after("B")
  expect diagram.replace_shot("A", setup("A", 0, 0), 2, none) fails :line_has_no_length_after("B")
  expect diagram.set_turn("C", "Bo", "Ann") fails :line_has_no_length_after("C")
  expect diagram.place_mark(mark("Cy", 0, 0)) fails :line_has_no_length_after("A")
  expect diagram == before
}

test "walks that meet are kept until an axis would join them, and the first is named" {
  var diagram = Diagram { ..three_shots(), axis_ends: none }
  diagram.set_walk("C", "Ann", at(7, 7))
  diagram.set_walk("C", "Bo", at(7, 7))
  diagram.set_walk("B", "Bo", at(0, 0))
  expect diagram.draw_axis("Ann", "Bo") fails :line_has_no_length_after("B")
  diagram.draw_axis("Ann", "Cy")
  expect diagram.draw_axis("Bo", "Ann") fails :line_has_no_length_after("B")
}

test "a mark can't be removed while a walk or turn names it" {
  var diagram = three_shots()
  diagram.set_walk("C", "Cy", at(1, 1))
  (from, to) = each(("Ann", "Cy"), ("Cy", "Ann"))
  diagram.set_turn("B", from, to)
  expect diagram.remove_mark(each("Cy", "Ann")) fails :mark_is_named_in("B")
  diagram.remove_shot("B")
  expect diagram.remove_mark("Cy") fails :mark_is_named_in("C")
  diagram.remove_walk("C", "Cy")
  diagram.remove_mark("Cy")
}

test "a scene has room for 50 walks and turns in all, and those can still be replaced" {
  var diagram = with_shots(List.filled_by(18, i => shot("{i}", 0, 0)))
  for i in 0..17 {
    diagram.set_walk("{i}", "Cy", at(1, 1))
    diagram.set_turn("{i}", "Ann", "Bo")
    if i < 16 { diagram.set_walk("{i}", "Bo", at(2, 2)) }
  }

  expect diagram.set_walk(each("16", "17"), "Bo", at(3, 3)) fails :too_many_actions
  expect diagram.set_turn("17", "Ann", "Cy") fails :too_many_actions
  diagram.set_walk("0", "Bo", at(3, 3))
  diagram.set_turn("0", "Ann", "Cy")
  diagram.remove_turn("0")
  diagram.set_walk("17", "Bo", at(3, 3))
}
