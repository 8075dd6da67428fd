import ../axis { at }

test "no edit leaves the line's two characters on one spot as a shot ends" {
  var diagram = three_shots()
  expect diagram.set_turn("B", "Cy", "cy") fails :line_has_no_length_after("B")
  expect diagram.set_walk("B", "Bo", at(0, 0)) fails :line_has_no_length_after("B")

  // Once the line has turned away from Bo, he can join Ann.
  diagram.set_turn("A", "Ann", "Cy")
  diagram.set_walk("B", "Bo", at(0, 0))
  before = copy diagram
  expect diagram.remove_turn("A") fails :line_has_no_length_after("B")
  expect diagram.remove_shot("A") fails :line_has_no_length_after("B")
  expect diagram.replace_shot("A", setup("A", 0, 0), 2, none) fails :line_has_no_length_after("B")
  expect diagram.set_turn("C", "Bo", "Ann") fails :line_has_no_length_after("C")
  expect diagram.place_mark(mark("Cy", 0, 0)) fails :line_has_no_length_after("A")
  expect diagram == before
}

test "walks that meet are kept until an axis would join them, and the first is named" {
  var diagram = Diagram { ..three_shots(), axis_ends: none }
  diagram.set_walk("C", "Ann", at(7, 7))
  diagram.set_walk("C", "Bo", at(7, 7))
  diagram.set_walk("B", "Bo", at(0, 0))
  expect diagram.draw_axis("Ann", "Bo") fails :line_has_no_length_after("B")
  diagram.draw_axis("Ann", "Cy")
  expect diagram.draw_axis("Bo", "Ann") fails :line_has_no_length_after("B")
}
