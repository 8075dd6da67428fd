import ../axis { at }

test "a walk or turn that's set again is replaced, and can be removed just once" {
  var diagram = three_shots()
  diagram.set_walk("B", "Cy", at(1, 1))
  diagram.set_walk("B", " CY ", at(2, 2))
  diagram.set_turn("B", "Ann", "Cy")
  diagram.set_turn("B", "cy", "bo")
  acted = with_turn(with_walk(shot("B", 0, 0), "cy", 2, 2), "cy", "bo")
  expect diagram.shots == [shot("A", 0, 0), acted, shot("C", 0, 0)]

  diagram.replace_shot("B", setup("B", 0, 0), 3, setup("B", 0, 0))
  expect diagram.shots[2] == acted

  diagram.remove_walk("B", "cy")
  expect diagram.remove_walk("B", "Cy") fails :no_such_walk
  diagram.remove_turn("B")
  expect diagram.remove_turn("B") fails :no_such_turn
  expect diagram.shots[2] == shot("B", 0, 0)
}

test "a walk or turn needs its shot and its marks, and a turn needs the axis" {
  var diagram = three_shots()
  expect diagram.set_walk("D", "Cy", at(1, 1)) fails :no_such_shot
  expect diagram.set_turn("D", "Ann", "Cy") fails :no_such_shot
  expect diagram.set_walk("A", "Di", at(1, 1)) fails :no_such_mark
  expect diagram.remove_walk("A", "Di") fails :no_such_mark
  (from, to) = each(("Ann", "Di"), ("Di", "Ann"))
  expect diagram.set_turn("A", from, to) fails :no_such_mark

  diagram = Diagram { ..diagram, axis_ends: none }
  expect diagram.set_turn("A", "Ann", "Cy") fails :no_axis_to_turn
}

test "a scene has room for 50 walks and turns in all, and those can still be replaced" {
  var diagram = with_shots(List.filled_by(18, i => shot("{i}", 0, 0)))
  for i in 0..17 {
    diagram.set_walk("{i}", "Cy", at(1, 1))
    diagram.set_turn("{i}", "Ann", "Bo")
    if i < 16 { diagram.set_walk("{i}", "Bo", at(2, 2)) }
  }

  expect diagram.set_walk(each("16", "17"), "Bo", at(3, 3)) fails :too_many_actions
  expect diagram.set_turn("17", "Ann", "Cy") fails :too_many_actions
  diagram.set_walk("0", "Bo", at(3, 3))
  diagram.set_turn("0", "Ann", "Cy")
  diagram.remove_turn("0")
  diagram.set_walk("17", "Bo", at(3, 3))
}
