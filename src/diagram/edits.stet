// What the edits to a diagram share. Each is either made whole, or refused.
part of diagram

// Why an edit was refused. The diagram is then as it was.
pub type Refusal =
  | no_such_mark
  | name_is_unclear
  | too_many_marks
  | axis_has_no_length
  | mark_is_on_axis
  | no_such_shot
  | shot_has_changed
  | too_many_shots
  | bad_position
  | no_axis_to_put_it_on
  | no_axis_to_turn
  | no_such_walk
  | no_such_turn
  | too_many_actions
  | mark_is_named_in(shot: Name)
  | line_has_no_length_after(shot: Name)

// The key of the mark that an edit names. The edit is refused if there isn't just one.
fn Diagram.require_mark(self, name: Str) -> Text {
  key = names.resolve(@marks, name) else fail Refusal.name_is_unclear
  if not @marks.has(key) { fail Refusal.no_such_mark }
  key
}

spec fn Diagram.mark_named(self, name: Str) -> Mark? { @marks.get(try names.resolve(@marks, name)) }

fn Diagram.index_of(self, id: Str) -> Int {
  @shots.find_where(shot => shot.id == id) else fail Refusal.no_such_shot
}

fn Diagram.set_shots(edit self, take shots: List<Shot>) {
  claim succeeds == stays_apart(old @marks, old @axis_ends, old shots)
  claim if fails { identical(self, old self) }
  claim if succeeds { identical(self, Diagram { ..old self, shots: old shots }) }

  check_lines(@marks, @axis_ends, shots)
  @shots = shots
}

// Refuses a scene in which some shot would end with the line's two characters on one spot.
fn check_lines(marks: Map<Text, Mark>, opening: AxisEnds?, shots: [Shot]) {
  proved require stays_apart(marks, opening, [])

  claim succeeds == stays_apart(marks, opening, shots)

  if blocking.first_collision(marks, opening, shots) is some(index) {
    fail Refusal.line_has_no_length_after(shots[index].label)
  }
}

spec fn Diagram.differs_only_in_shots(self, was: Diagram) -> Bool {
  identical(@marks, was.marks) and @axis_ends == was.axis_ends
}
