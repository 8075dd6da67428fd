// One scene's overhead diagram, as it's stored, and the line at each moment of the scene. Its parts
// judge its cuts and make its edits.
part diagram/cuts
part diagram/edits, diagram/mark_edits, diagram/shot_edits, diagram/action_edits
part diagram/put_on_axis

import json { Json }
import unicode
import server/store
import ./axis { Axis, Camera, Point, Verdict }
import ./blocking { Line, stays_apart }
import ./maps { with_entry, without_entry }
import ./names
import ./words { Name }

pub const max_marks = 200
pub const max_shots = 500
pub const max_actions = 50  // walks and turns, in all of a scene's shots

pub data Mark { name: Name, at: Point }

// Its walks and its turn take effect together, as it ends.
pub data Shot {
  id: Text,
  label: Name,
  camera: Camera,
  walks: Map<Text, Point> = Map(),  // where each walker ends up, by their mark's key
  turn: AxisEnds? = none,
}

// Whether anyone walks or turns in this shot.
pub fn Shot.has_action(self) -> Bool { not @walks.is_empty() or @turn is not none }

// The part of a shot that its form shows and saves.
pub data Setup is Json { label: Name, camera: Camera }

pub fn Shot.setup(self) -> Setup {
  claim result.label == @label and result.camera == @camera

  Setup { label: @label, camera: @camera }
}

// The keys of the two marks that the axis runs through.
pub data AxisEnds { from: Text, to: Text }

// The marks and the axis say how the scene opens.
pub type Diagram {
  pub readonly marks: Map<Text, Mark> = Map(),  // by the keys that names.stet gives
  pub readonly axis_ends: AxisEnds? = none,
  pub readonly shots: List<Shot> = [],  // in shooting order
}
  // The axis always runs through two marks that are at different places.
  claim if @axis_ends is some(ends) {
    @marks.get(ends.from) is some(from) and @marks.get(ends.to) is some(to) and from.at != to.at
  }

  // So does the line, as each shot ends. Saved data is tested against the first way of saying that.
  claim blocking.first_collision(@marks, @axis_ends, @shots) is none
  claim stays_apart(@marks, @axis_ends, @shots)

pub Diagram is store.Row

pub fn Diagram.new() -> Diagram { Diagram {} }

// The marks that the axis runs from and to, once it's been drawn.
pub fn Diagram.axis_marks(self) -> (Mark, Mark)? {
  claim (result is none) == (@axis_ends is none)
  claim if result is some((from, to)) and @axis_ends is some(ends) {
    from == @marks[ends.from] and to == @marks[ends.to]
  }

  ends = try @axis_ends
  (@marks[ends.from], @marks[ends.to])
}

pub fn Diagram.axis(self) -> Axis? {
  claim (result is none) == (@axis_ends is none)
  claim if result is some(line) and @axis_ends is some(ends) {
    line.from == @marks[ends.from].at and line.to == @marks[ends.to].at
  }

  (from, to) = try @axis_marks()
  Axis { from: from.at, to: to.at }
}

// Where a character who has a mark stands once `count` shots have ended.
pub fn Diagram.mark_after(self, count: Int, key: Str) -> Mark {
  blocking.mark_after(@marks, @shots[..count], key) else panic("the key is one of the marks'")
}

// The line once `count` shots have ended, or none if the axis hasn't been drawn.
pub fn Diagram.line_after(self, count: Int) -> Line? {
  require 0 <= count <= @shots.size

  claim (result is none) == (@axis_ends is none)
  claim if result is some(line) and @axis_ends is some(opening) {
    line.is_after(@marks, opening, @shots[..count])
  }

  blocking.line_after(@marks, @axis_ends, @shots[..count])
}

// The line as the scene opens, and then as each shot ends. It's empty until the axis is drawn.
// Shots that leave the line alone share it, since a production's page judges every scene's cuts.
pub fn Diagram.lines(self) -> List<Frozen<Line>> {
  claim result.size == if @axis_ends is none { 0 } else { @shots.size + 1 }
  claim every count, each in result { @line_after(count) == each.value }

  var line = Frozen.of(@line_after(0) else return [])
  var lines: List<Frozen<Line>> = [line]
  for i, shot in @shots {
    invariant lines.size == i + 1 and @line_after(i) == line.value
    invariant every count, each in lines { @line_after(count) == each.value }

    if shot.has_action() {
      line = Frozen.of(@line_after(i + 1) else panic("no edit leaves the line without a length"))
    }

    lines.push(line)
  }

  lines
}

// A scene with no walks or turns is judged by its opening axis throughout.
pub proof fn still_scene_has_one_line(scene: Diagram, count: Int) {
  require 0 <= count <= scene.shots.size
  require every shot in scene.shots { shot.walks.is_empty() and shot.turn is none }

  claim scene.line_after(count).map(line => (line.from, line.to)) == scene.axis_marks()
}
