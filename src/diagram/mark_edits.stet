// Placing and removing marks, and drawing the opening axis between two of them.
part of diagram

// Adds a character's mark, or moves it if they have one. The axis moves with its marks.
pub fn Diagram.place_mark(edit self, mark: Mark) {
  spec picked = names.resolve(old @marks, mark.name)
  spec placed = picked else ""
  spec is_one_too_many = not (old @marks).has(placed) and old @marks.size >= max_marks
  spec meets_other_end = (old @axis_ends) is some(ends)
    and ((placed == ends.from and mark.at == (old @marks)[ends.to].at)
      or (placed == ends.to and mark.at == (old @marks)[ends.from].at))
  spec meets_later =
    not stays_apart(with_entry(old @marks, placed, mark), old @axis_ends, old @shots)

  claim fails == (picked is none or is_one_too_many or meets_other_end or meets_later)
  claim if fails { identical(self, old self) }
  claim if succeeds { @marks.get(placed) == mark }
  claim @differs_only_in_mark(old self, placed)

  // The harm: someone who has a mark is never given another.
  claim every had, _ in old @marks {
    if names.is_same_character(had, unicode.name_key(mark.name)) { @marks.size == old @marks.size }
  }

  key = names.resolve(@marks, mark.name) else fail Refusal.name_is_unclear
  if not @marks.has(key) and @marks.size >= max_marks { fail Refusal.too_many_marks }
  if @other_end(key) is some(other) and @marks[other].at == mark.at {
    fail Refusal.axis_has_no_length
  }

  marks = with_entry(@marks, key, mark)
  check_lines(marks, @axis_ends, @shots)
  @marks = marks
}

pub fn Diagram.remove_mark(edit self, name: Str) {
  spec picked = names.resolve(old @marks, name)
  spec removed = picked else ""
  spec holds_axis = (old @axis_ends) is some(ends) and (removed == ends.from or removed == ends.to)
  spec is_named = any shot in old @shots {
    shot.walks.has(removed) or shot.turn?.from == removed or shot.turn?.to == removed
  }

  claim succeeds
    == (picked is not none and (old @marks).has(removed) and not holds_axis and not is_named)
  claim if fails { identical(self, old self) }
  claim if succeeds { not @marks.has(removed) }
  claim @differs_only_in_mark(old self, removed)

  key = @require_mark(name)
  if @shots.first_where(shot => shot.names_mark(key)) is some(shot) {
    fail Refusal.mark_is_named_in(shot.label)
  }

  if @other_end(key) is not none { fail Refusal.mark_is_on_axis }
  @marks.retain((each, _) => each != key)
}

// Whether one of its walks, or its turn, names the mark that has this key.
fn Shot.names_mark(self, key: Str) -> Bool {
  @walks.has(key) or (@turn is some(ends) and (key == ends.from or key == ends.to))
}

spec fn Diagram.differs_only_in_mark(self, was: Diagram, key: Str) -> Bool {
  @axis_ends == was.axis_ends
    and @shots == was.shots
    and every other: Text { other == key or @marks.get(other) == was.marks.get(other) }
}

pub fn Diagram.draw_axis(edit self, from: Str, to: Str) {
  spec first = (old self).mark_named(from)
  spec second = (old self).mark_named(to)
  spec asked = AxisEnds {
    from: names.resolve(old @marks, from) else "",
    to: names.resolve(old @marks, to) else "",
  }

  claim succeeds
    == (first is some(a)
      and second is some(b)
      and a.at != b.at
      and stays_apart(old @marks, asked, old @shots))
  claim if fails { identical(self, old self) }
  claim if succeeds {
    @axis_ends is some(drawn)
      and names.resolve(old @marks, from) == drawn.from
      and names.resolve(old @marks, to) == drawn.to
  }

  claim if succeeds {
    @line_after(0) is some(line) and line.from.at == first?.at and line.to.at == second?.at
  }

  claim identical(@marks, old @marks) and @shots == old @shots

  ends = AxisEnds { from: @require_mark(from), to: @require_mark(to) }
  if @marks[ends.from].at == @marks[ends.to].at { fail Refusal.axis_has_no_length }
  check_lines(@marks, ends, @shots)
  @axis_ends = ends
}

// If the axis ends at this mark, returns the key of the mark at its other end.
fn Diagram.other_end(self, key: Str) -> Text? {
  ends = try @axis_ends
  if key == ends.from { ends.to } else if key == ends.to { ends.from } else { none }
}
