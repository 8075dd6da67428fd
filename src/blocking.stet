// Where the characters stand, and whom the line joins, partway through a scene.
//
// `marks` and `opening` say how the scene opens, and `ended` is the shots that have ended so far.
import ./axis { Axis }
import ./diagram { AxisEnds, Mark, Shot }

// The axis at some moment, with its two characters where they then stand.
pub data Line { from: Mark, to: Mark } where from.at != to.at

pub fn Line.axis(self) -> Axis { Axis { from: @from.at, to: @to.at } }

pub fn Line.text(self) -> Text { "from {@from.name} to {@to.name}" }

// A character is where their latest walk took them, or else on their mark.
pub fn mark_after(marks: Map<Text, Mark>, ended: [Shot], key: Str) -> Mark? {
  mark = try marks.get(key)
  latest = ended.last_where(shot => shot.walks.has(key)) else return mark
  Mark { name: mark.name, at: latest.walks[key] }
}

// The latest turn says whom the line joins. Returns none if there's no axis yet, or if those two
// aren't at different places.
pub fn line_after(marks: Map<Text, Mark>, opening: AxisEnds?, ended: [Shot]) -> Line? {
  first = try opening
  ends = ended.last_where(shot => shot.turn is not none)?.turn else first
  (from, to) = (try mark_after(marks, ended, ends.from), try mark_after(marks, ended, ends.to))
  if from.at == to.at { none } else { Line { from, to } }
}

// The index of the first shot that would end with the line's two characters on one spot.
pub fn first_collision(marks: Map<Text, Mark>, opening: AxisEnds?, shots: [Shot]) -> Int? {
  if opening is none { return none }

  for i, shot in shots {
    if shot.has_action() and line_after(marks, opening, shots[..i + 1]) is none { return i }
  }

  none
}
