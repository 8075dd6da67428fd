fn order(diagram: Diagram) -> Text { diagram.shots.map(each => each.id).join("") }

test "a shot can go anywhere in the shooting order, and nowhere outside it" {
  var diagram = with_shots([shot("A", 0, 0), shot("B", 0, 0)])
  expect diagram.add_shot("C", setup("C", 0, 0), each(0, 4, Int.min_value())) fails :bad_position
  diagram.add_shot("C", setup("C", 0, 0), 1)
  expect order(diagram) == "CAB"
  diagram.replace_shot("C", setup("C", 0, 0), 3, none)
  diagram.replace_shot("B", setup("B", 5, 5), none, none)
  expect order(diagram) == "ABC" and diagram.shots[1] == shot("B", 5, 5)
  expect diagram.replace_shot("A", setup("A", 0, 0), each(0, 4), none) fails :bad_position
  expect diagram.replace_shot("D", setup("D", 0, 0), none, none) fails :no_such_shot
  expect diagram.remove_shot("D") fails :no_such_shot
}

test "a scene has at most 500 shots" {
  var diagram = with_shots(List.filled_by(500, i => shot("{i}", 0, 0)))
  expect diagram.add_shot("A", setup("A", 0, 0), none) fails :too_many_shots
}
