// Where the characters stand, and whom the line joins, partway through a scene.
//
// `marks` and `opening` say how the scene opens, and `ended` is the shots that have ended so far.
import ./axis { Axis, Point }
import ./diagram { AxisEnds, Mark, Shot }

// The rule for walks: each takes effect as its shot ends, and lasts until a later shot changes it.
pub spec fn spot_after(start: Point, ended: [Shot], key: Str) -> Point {
  claim result == start or any shot in ended { shot.walks.has(key) }

  last = ended.last() else return start
  last.walks.get(key) else spot_after(start, ended[..ended.size - 1], key)
}

// The same rule for turns.
pub spec fn ends_after(opening: AxisEnds, ended: [Shot]) -> AxisEnds {
  claim result == opening or any shot in ended { shot.turn == result }

  last = ended.last() else return opening
  last.turn else ends_after(opening, ended[..ended.size - 1])
}

// Whether the line then joins two characters who are at different places.
pub spec fn is_apart(marks: Map<Text, Mark>, opening: AxisEnds, ended: [Shot]) -> Bool {
  ends = ends_after(opening, ended)
  marks.get(ends.from) is some(from)
    and marks.get(ends.to) is some(to)
    and spot_after(from.at, ended, ends.from) != spot_after(to.at, ended, ends.to)
}

// Whether it does so as the scene opens and as each shot ends, if the axis has been drawn.
pub spec fn stays_apart(marks: Map<Text, Mark>, opening: AxisEnds?, shots: [Shot]) -> Bool {
  first = opening else return true
  every count in 0..=shots.size { is_apart(marks, first, shots[..count]) }
}

// The axis at some moment, with its two characters where they then stand.
pub data Line { from: Mark, to: Mark } where from.at != to.at

pub fn Line.axis(self) -> Axis {
  claim result.from == @from.at and result.to == @to.at

  Axis { from: @from.at, to: @to.at }
}

pub fn Line.text(self) -> Text { "from {@from.name} to {@to.name}" }

// A character is where their latest walk took them, or else on their mark.
pub fn mark_after(marks: Map<Text, Mark>, ended: [Shot], key: Str) -> Mark? {
  claim (result is not none) == marks.has(key)
  claim if result is some(now) {
    now.name == marks[key].name and now.at == spot_after(marks[key].at, ended, key)
  }

  mark = try marks.get(key)
  for i, shot in reverse ended {
    invariant spot_after(mark.at, ended, key) == spot_after(mark.at, ended[..i], key)

    if shot.walks.get(key) is some(at) { return Mark { name: mark.name, at } }
  }

  mark
}

fn latest_ends(opening: AxisEnds, ended: [Shot]) -> AxisEnds {
  claim result == ends_after(opening, ended)

  for i, shot in reverse ended {
    invariant ends_after(opening, ended) == ends_after(opening, ended[..i])

    if shot.turn is some(ends) { return ends }
  }

  opening
}

// The latest turn says whom the line joins. Returns none if there's no axis yet, or if those two
// aren't at different places.
pub fn line_after(marks: Map<Text, Mark>, opening: AxisEnds?, ended: [Shot]) -> Line? {
  claim (result is not none) == (opening is some(first) and is_apart(marks, first, ended))
  claim if result is some(line) and opening is some(first) { line.is_after(marks, first, ended) }

  ends = latest_ends(try opening, ended)
  (from, to) = (try mark_after(marks, ended, ends.from), try mark_after(marks, ended, ends.to))
  if from.at == to.at { none } else { Line { from, to } }
}

// Whether this is the line that those rules give.
pub spec fn Line.is_after(self, marks: Map<Text, Mark>, opening: AxisEnds, ended: [Shot]) -> Bool {
  ends = ends_after(opening, ended)
  marks.get(ends.from) is some(from)
    and marks.get(ends.to) is some(to)
    and @from.name == from.name
    and @to.name == to.name
    and @from.at == spot_after(from.at, ended, ends.from)
    and @to.at == spot_after(to.at, ended, ends.to)
}

// The index of the first shot that would end with the line's two characters on one spot. It takes
// them to be apart as the scene opens.
pub fn first_collision(marks: Map<Text, Mark>, opening: AxisEnds?, shots: [Shot]) -> Int? {
  claim if stays_apart(marks, opening, shots) { result is none }
  claim if stays_apart(marks, opening, []) {
    if result is some(index) {
      0 <= index < shots.size
        and stays_apart(marks, opening, shots[..index])
        and not stays_apart(marks, opening, shots[..index + 1])
    } else {
      stays_apart(marks, opening, shots)
    }
  }

  first = try opening
  for i, shot in shots {
    if shot.has_action() and line_after(marks, first, shots[..i + 1]) is none { return i }
  }

  none
}

// A shot in which nobody walks or turns can go anywhere in the order.
pub proof fn still_shot_fits(
  marks: Map<Text, Mark>,
  opening: AxisEnds?,
  shots: [Shot],
  index: Int,
  still: Shot,
) {
  require 0 <= index <= shots.size and not still.has_action()
  require stays_apart(marks, opening, shots)

  claim stays_apart(marks, opening, shots[..index] + [still] + shots[index..])

  first = opening else return
  longer = shots[..index] + [still] + shots[index..]
  prove every count in 0..=longer.size { is_apart(marks, first, longer[..count]) } by {
    if count > index {
      still_shot_is_ignored(first, shots[..index], still, shots[index..count - 1])
    }
  }
}

proof fn still_shot_is_ignored(opening: AxisEnds, before: [Shot], still: Shot, after: [Shot]) {
  require not still.has_action()

  claim ends_after(opening, before + [still] + after) == ends_after(opening, before + after)
  claim every start: Point, key: Text {
    spot_after(start, before + [still] + after, key) == spot_after(start, before + after, key)
  }

  if after.size > 0 {
    still_shot_is_ignored(opening, before, still, after[..after.size - 1])
  }
}

// Only the shots' walks and turns bear on the line.
pub proof fn cameras_are_ignored(
  marks: Map<Text, Mark>,
  opening: AxisEnds?,
  was: [Shot],
  now: [Shot],
) {
  require now.size == was.size
  require every i, shot in now {
    identical(shot.walks, was[i].walks) and shot.turn == was[i].turn
  }

  claim stays_apart(marks, opening, now) == stays_apart(marks, opening, was)

  first = opening else return
  prove every count in 0..=now.size {
    is_apart(marks, first, now[..count]) == is_apart(marks, first, was[..count])
  } by {
    same_actions_end_alike(first, was[..count], now[..count])
  }
}

proof fn same_actions_end_alike(opening: AxisEnds, was: [Shot], now: [Shot]) {
  require now.size == was.size
  require every i, shot in now {
    identical(shot.walks, was[i].walks) and shot.turn == was[i].turn
  }

  claim ends_after(opening, now) == ends_after(opening, was)
  claim every start: Point, key: Text { spot_after(start, now, key) == spot_after(start, was, key) }

  if now.size > 0 {
    same_actions_end_alike(opening, was[..was.size - 1], now[..now.size - 1])
  }
}
