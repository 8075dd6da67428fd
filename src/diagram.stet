// One scene's overhead diagram, as it's stored, and the line at each moment of the scene. Its parts
// judge its cuts and make its edits.
part diagram/cuts
part diagram/edits, diagram/mark_edits, diagram/shot_edits, diagram/action_edits
part diagram/put_on_axis

import json { Json }
import unicode
import server/store
import ./axis { Camera, Point, Verdict }
import ./blocking { Line, stays_apart }
import ./maps { with_entry, without_entry }
import ./names
import ./words { Name }

pub const max_marks = 200
pub const max_shots = 500
pub const max_actions = 50  // walks and turns, in all of a scene's shots

pub data Mark { name: Name, at: Point }

// Its walks and its turn take effect together, as it ends.
pub data Shot {
  id: Text,
  label: Name,
  camera: Camera,
  walks: Map<Text, Point> = Map(),  // where each walker ends up, by their mark's key
  turn: AxisEnds? = none,
}

// Whether anyone walks or turns in this shot.
pub fn Shot.has_action(self) -> Bool { not @walks.is_empty() or @turn is not none }

// The part of a shot that its form shows and saves.
pub data Setup is Json { label: Name, camera: Camera }

pub fn Shot.setup(self) -> Setup {
  claim result.label == @label and result.camera == @camera

  Setup { label: @label, camera: @camera }
}

// The keys of the two marks that the axis runs through.
pub data AxisEnds { from: Text, to: Text }

// The marks and the axis say how the scene opens.
pub type Diagram {
  pub readonly marks: Map<Text, Mark> = Map(),  // by the keys that names.stet gives
  pub readonly axis_ends: AxisEnds? = none,
  pub readonly shots: List<Shot> = [],  // in shooting order
}
  // As the scene opens, the axis joins two marks that are at different places.
  claim if @axis_ends is some(ends) {
    @marks.get(ends.from) is some(from) and @marks.get(ends.to) is some(to) and from.at != to.at
  }

  // No shot's walks or turn then put the line's two characters on one spot. This doesn't look at
  // the opening, so it needs the claim above. A saved scene is tested against both as it's read.
  claim blocking.first_collision(@marks, @axis_ends, @shots) is none

  // The same rule for the whole scene, in the form that the proofs use. It can't be run, since it's
  // built on recursive spec functions, so for a saved scene it's proved from those two tests.
  claim stays_apart(@marks, @axis_ends, @shots)

pub Diagram is store.Row

pub fn Diagram.new() -> Diagram { Diagram {} }

pub fn Diagram.has_axis(self) -> Bool { @axis_ends is not none }

// Where a character who has a mark stands once `count` shots have ended.
pub fn Diagram.mark_after(self, count: Int, key: Str) -> Mark {
  blocking.mark_after(@marks, @shots[..count], key) else panic("the key is one of the marks'")
}

// The line once `count` shots have ended, or none if the axis hasn't been drawn. So the opening
// axis is `line_after(0)`.
pub fn Diagram.line_after(self, count: Int) -> Line? {
  require 0 <= count <= @shots.size

  claim (result is not none) == @has_axis()
  claim if result is some(line) and @axis_ends is some(opening) {
    line.is_after(@marks, opening, @shots[..count])
  }

  blocking.line_after(@marks, @axis_ends, @shots[..count])
}

// The line as the scene opens, and then as each shot ends. It's empty until the axis is drawn.
// Shots that leave the line alone share it, since a production's page judges every scene's cuts.
pub fn Diagram.lines(self) -> List<Frozen<Line>> {
  claim result.size == if @has_axis() { @shots.size + 1 } else { 0 }
  claim every count, each in result { @line_after(count) == each.value }

  var line = Frozen.of(@line_after(0) else return [])
  var lines: List<Frozen<Line>> = [line]
  for i, shot in @shots {
    invariant lines.size == i + 1 and @line_after(i) == line.value
    invariant every count, each in lines { @line_after(count) == each.value }

    if shot.has_action() {
      line = Frozen.of(@line_after(i + 1) else panic("no edit leaves the line without a length"))
    }

    lines.push(line)
  }

  lines
}

// A scene with no walks or turns is judged by its opening axis throughout.
pub proof fn still_scene_has_one_line(scene: Diagram, count: Int) {
  require 0 <= count <= scene.shots.size
  require every shot in scene.shots { shot.walks.is_empty() and shot.turn is none }

  claim scene.line_after(count) == scene.line_after(0)
  claim if scene.axis_ends is some(ends) {
    scene.line_after(count) is some(line)
      and line.from == scene.marks[ends.from]
      and line.to == scene.marks[ends.to]
  }
}
