fn flags(diagram: Diagram) -> Text {
  diagram.flagged_cuts().map(cut => "{cut.outgoing.label}>{cut.incoming.label}").join(" ")
}

test "nothing is flagged without an axis, or without two shots" {
  var diagram = Diagram()
  for each in [shot("A", 0, 100), shot("B", 0, -100)] {
    diagram.add_shot(each.id, each.setup(), none)
  }

  expect diagram.cuts().is_empty()
  expect with_shots([]).cuts().is_empty() and with_shots([shot("A", 0, 100)]).cuts().is_empty()
}

test "a neutral shot clears only the jump that it comes in the middle of" {
  var diagram = with_shots([shot("A", 50, 100), shot("B", 50, -100), shot("C", 90, 100)])
  expect flags(diagram) == "A>B B>C"
  diagram.add_shot("N", setup("N", -300, 0), 2)
  expect flags(diagram) == "B>C"
  diagram.remove_shot("N")
  expect flags(diagram) == "A>B B>C"
}

test "redrawing the axis judges every cut again" {
  var diagram = with_shots([shot("A", 50, 100), shot("B", 50, -100), shot("C", -50, -100)])
  expect flags(diagram) == "A>B"
  diagram.draw_axis("Ann", "Cy")
  expect flags(diagram) == "B>C"
  diagram.place_mark(mark("Cy", 100, 200))  // The axis now runs through A and C.
  expect diagram.cuts().map(cut => cut.verdict) == [:neutral, :neutral]
  diagram.place_mark(mark("Cy", 100, 100))  // Only A is north of the diagonal.
  expect flags(diagram) == "A>B"
}

test "both of a cut's cameras are judged against the line as it stands at that cut" {
  (a, b, c) = (shot("A", 50, 100), shot("B", 50, -100), shot("C", -50, -100))
  expect flags(Diagram { ..three_hander(), shots: [a, b, c] }) == "A>B"

  // Each of these has the line run north from Ann.
  (early, late) = each(
    (with_walk(a, "bo", 0, 300), with_walk(b, "bo", 0, 300)),
    (with_turn(a, "ann", "cy"), with_turn(b, "ann", "cy")),
  )

  expect flags(Diagram { ..three_hander(), shots: [early, b, c] }) == "B>C"
  expect flags(Diagram { ..three_hander(), shots: [a, late, c] }) == "A>B B>C"

  // Turning the line round swaps every camera's side, and so flags nothing.
  reversed = Diagram { ..three_hander(), shots: [with_turn(b, "bo", "ann"), c] }
  expect reversed.cuts().map(cut => cut.verdict) == [:same_side]
}
