import ../axis { Axis, at }

test "the axis follows its marks, however their names are typed" {
  var diagram = three_hander()
  diagram.place_mark(mark("BO", 300, 50))
  expect diagram.marks.size == 3
  expect diagram.line_after(0)?.axis()
    == Axis { from: Point { x: 0, y: 0 }, to: Point { x: 300, y: 50 } }
  diagram.draw_axis("cy", "ann")
  expect diagram.line_after(0)?.axis()
    == Axis { from: Point { x: 0, y: 200 }, to: Point { x: 0, y: 0 } }
}

test "the axis needs two marks at different places" {
  var diagram = three_hander()
  expect diagram.draw_axis("Ann", "Di") fails :no_such_mark
  expect diagram.draw_axis("Ann", "ann") fails :axis_has_no_length
  expect diagram.place_mark(mark("Ann", 200, 0)) fails :axis_has_no_length
  expect diagram.place_mark(mark("Bo", 0, 0)) fails :axis_has_no_length

  // Someone who isn't on the axis may share a mark.
  diagram.place_mark(mark("Cy", 0, 0))
  expect diagram.draw_axis("Ann", "Cy") fails :axis_has_no_length
}

test "a mark can be removed unless the axis ends at it" {
  var diagram = three_hander()
  expect diagram.remove_mark(each("Ann", "Bo")) fails :mark_is_on_axis
  diagram.remove_mark("Cy")
  expect diagram.marks.values().map(each => each.name) == ["Ann", "Bo"]
  expect diagram.remove_mark("Cy") fails :no_such_mark
}

test "a mark can't be removed while a walk or turn names it" {
  var diagram = three_shots()
  diagram.set_walk("C", "Cy", at(1, 1))
  (from, to) = each(("Ann", "Cy"), ("Cy", "Ann"))
  diagram.set_turn("B", from, to)
  expect diagram.remove_mark(each("Cy", "Ann")) fails :mark_is_named_in("B")
  diagram.remove_shot("B")
  expect diagram.remove_mark("Cy") fails :mark_is_named_in("C")
  diagram.remove_walk("C", "Cy")
  diagram.remove_mark("Cy")
}

test "a full diagram takes no new mark, but its marks can move" {
  var diagram = Diagram()
  for i in 0..200 { diagram.place_mark(mark("{i}", 0, 0)) }
  expect diagram.place_mark(mark("Ann", 0, 0)) fails :too_many_marks
  diagram.place_mark(mark("7", 1, 1))

  diagram.remove_mark("7")
  for name in ["O'Hara", "O’Hara"] { diagram.place_mark(mark(name, 0, 0)) }
}
