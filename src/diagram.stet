// One scene's overhead diagram, and the edits that can be made to it.
import unicode
import server/store
import ./axis { Axis, Point }
import ./words { Name }

pub const max_marks = 200

pub data Mark { name: Name, at: Point }

// The keys of the two marks that the axis runs through.
pub data AxisEnds { from: Text, to: Text }

// Marks are keyed by `unicode.name_key`, so "Ann" and "ann" are one character.
pub type Diagram {
  pub readonly marks: Map<Text, Mark> = Map(),
  pub readonly axis_ends: AxisEnds? = none,
}
  // The axis always runs through two marks that are at different places.
  claim if @axis_ends is some(ends) {
    @marks.get(ends.from) is some(from) and @marks.get(ends.to) is some(to) and from.at != to.at
  }

pub Diagram is store.Row

// Why an edit was refused. The diagram is then as it was.
pub type Refusal = no_such_mark | too_many_marks | axis_has_no_length | mark_is_on_axis

pub fn Diagram.new() -> Diagram { Diagram {} }

// The marks that the axis runs from and to, once it's been drawn.
pub fn Diagram.axis_marks(self) -> (Mark, Mark)? {
  ends = try @axis_ends
  (@marks[ends.from], @marks[ends.to])
}

pub fn Diagram.axis(self) -> Axis? {
  claim (result is none) == (@axis_ends is none)
  claim if result is some(line) and @axis_ends is some(ends) {
    line.from == @marks[ends.from].at and line.to == @marks[ends.to].at
  }

  (from, to) = try @axis_marks()
  Axis { from: from.at, to: to.at }
}

// Adds a character's mark, or moves it if they have one. The axis moves with its marks.
pub fn Diagram.place_mark(edit self, mark: Mark) {
  claim if fails { identical(self, old self) }

  key = unicode.name_key(mark.name)
  if not @marks.has(key) and @marks.size >= max_marks { fail Refusal.too_many_marks }
  if @other_end(key) is some(other) and @marks[other].at == mark.at {
    fail Refusal.axis_has_no_length
  }

  @marks[key] = mark
}

pub fn Diagram.remove_mark(edit self, name: Str) {
  claim if fails { identical(self, old self) }

  key = @key_of(name)
  if @other_end(key) is not none { fail Refusal.mark_is_on_axis }
  @marks.retain((each, _) => each != key)
}

pub fn Diagram.draw_axis(edit self, from: Str, to: Str) {
  claim if fails { identical(self, old self) }

  ends = AxisEnds { from: @key_of(from), to: @key_of(to) }
  if @marks[ends.from].at == @marks[ends.to].at { fail Refusal.axis_has_no_length }
  @axis_ends = ends
}

fn Diagram.key_of(self, name: Str) -> Text {
  key = unicode.name_key(name)
  if not @marks.has(key) { fail Refusal.no_such_mark }
  key
}

// If the axis ends at this mark, returns the key of the mark at its other end.
fn Diagram.other_end(self, key: Str) -> Text? {
  ends = try @axis_ends
  if key == ends.from { ends.to } else if key == ends.to { ends.from } else { none }
}
