// One scene's overhead diagram, as it's stored, and the line at each moment of the scene. Its parts
// judge its cuts and make its edits.
part diagram/cuts

import json { Json }
import unicode
import server/store
import ./axis { Axis, Camera, Point, Verdict }
import ./blocking { Line, stays_apart }
import ./names
import ./words { Name }

pub const max_marks = 200
pub const max_shots = 500
pub const max_actions = 50  // walks and turns, in all of a scene's shots

pub data Mark { name: Name, at: Point }

// Its walks and its turn take effect together, as it ends.
pub data Shot {
  id: Text,
  label: Name,
  camera: Camera,
  walks: Map<Text, Point> = Map(),  // where each walker ends up, by their mark's key
  turn: AxisEnds? = none,
}

// Whether anyone walks or turns in this shot.
pub fn Shot.has_action(self) -> Bool { not @walks.is_empty() or @turn is not none }

fn Shot.action_count(self) -> Int {
  @walks.size + if @turn is none { 0 } else { 1 }
}

// Whether one of its walks, or its turn, names the mark that has this key.
fn Shot.names_mark(self, key: Str) -> Bool {
  @walks.has(key) or (@turn is some(ends) and (key == ends.from or key == ends.to))
}

// The part of a shot that its form shows and saves.
pub data Setup is Json { label: Name, camera: Camera }

pub fn Shot.setup(self) -> Setup {
  claim result.label == @label and result.camera == @camera

  Setup { label: @label, camera: @camera }
}

// The keys of the two marks that the axis runs through.
pub data AxisEnds { from: Text, to: Text }

// The marks and the axis say how the scene opens.
pub type Diagram {
  pub readonly marks: Map<Text, Mark> = Map(),  // by the keys that names.stet gives
  pub readonly axis_ends: AxisEnds? = none,
  pub readonly shots: List<Shot> = [],  // in shooting order
}
  // The axis always runs through two marks that are at different places.
  claim if @axis_ends is some(ends) {
    @marks.get(ends.from) is some(from) and @marks.get(ends.to) is some(to) and from.at != to.at
  }

  // So does the line, as each shot ends. Saved data is tested against the first way of saying that.
  claim blocking.first_collision(@marks, @axis_ends, @shots) is none
  claim stays_apart(@marks, @axis_ends, @shots)

pub Diagram is store.Row

// Why an edit was refused. The diagram is then as it was.
pub type Refusal =
  | no_such_mark
  | name_is_unclear
  | too_many_marks
  | axis_has_no_length
  | mark_is_on_axis
  | no_such_shot
  | shot_has_changed
  | too_many_shots
  | bad_position
  | no_axis_to_put_it_on
  | no_axis_to_turn
  | no_such_walk
  | no_such_turn
  | too_many_actions
  | mark_is_named_in(shot: Name)
  | line_has_no_length_after(shot: Name)

pub fn Diagram.new() -> Diagram { Diagram {} }

// The marks that the axis runs from and to, once it's been drawn.
pub fn Diagram.axis_marks(self) -> (Mark, Mark)? {
  claim (result is none) == (@axis_ends is none)
  claim if result is some((from, to)) and @axis_ends is some(ends) {
    from == @marks[ends.from] and to == @marks[ends.to]
  }

  ends = try @axis_ends
  (@marks[ends.from], @marks[ends.to])
}

pub fn Diagram.axis(self) -> Axis? {
  claim (result is none) == (@axis_ends is none)
  claim if result is some(line) and @axis_ends is some(ends) {
    line.from == @marks[ends.from].at and line.to == @marks[ends.to].at
  }

  (from, to) = try @axis_marks()
  Axis { from: from.at, to: to.at }
}

// Where a character who has a mark stands once `count` shots have ended.
pub fn Diagram.mark_after(self, count: Int, key: Str) -> Mark {
  blocking.mark_after(@marks, @shots[..count], key) else panic("the key is one of the marks'")
}

// The line once `count` shots have ended, or none if the axis hasn't been drawn.
pub fn Diagram.line_after(self, count: Int) -> Line? {
  require 0 <= count <= @shots.size

  claim (result is none) == (@axis_ends is none)
  claim if result is some(line) and @axis_ends is some(opening) {
    line.is_after(@marks, opening, @shots[..count])
  }

  blocking.line_after(@marks, @axis_ends, @shots[..count])
}

// The line as the scene opens, and then as each shot ends. It's empty until the axis is drawn.
// Shots that leave the line alone share it, since a production's page judges every scene's cuts.
pub fn Diagram.lines(self) -> List<Frozen<Line>> {
  claim result.size == if @axis_ends is none { 0 } else { @shots.size + 1 }
  claim every count, each in result { @line_after(count) == each.value }

  var line = Frozen.of(@line_after(0) else return [])
  var lines: List<Frozen<Line>> = [line]
  for i, shot in @shots {
    invariant lines.size == i + 1 and @line_after(i) == line.value
    invariant every count, each in lines { @line_after(count) == each.value }

    if shot.has_action() {
      line = Frozen.of(@line_after(i + 1) else panic("no edit leaves the line without a length"))
    }

    lines.push(line)
  }

  lines
}

// A scene with no walks or turns is judged by its opening axis throughout.
pub proof fn still_scene_has_one_line(scene: Diagram, count: Int) {
  require 0 <= count <= scene.shots.size
  require every shot in scene.shots { shot.walks.is_empty() and shot.turn is none }

  claim scene.line_after(count).map(line => (line.from, line.to)) == scene.axis_marks()
}

// Adds a character's mark, or moves it if they have one. The axis moves with its marks.
pub fn Diagram.place_mark(edit self, mark: Mark) {
  spec picked = names.resolve(old @marks, mark.name)
  spec placed = picked else ""
  spec is_one_too_many = not (old @marks).has(placed) and old @marks.size >= max_marks
  spec meets_other_end = (old @axis_ends) is some(ends)
    and ((placed == ends.from and mark.at == (old @marks)[ends.to].at)
      or (placed == ends.to and mark.at == (old @marks)[ends.from].at))
  spec meets_later =
    not stays_apart(with_entry(old @marks, placed, mark), old @axis_ends, old @shots)

  claim fails == (picked is none or is_one_too_many or meets_other_end or meets_later)
  claim if fails { identical(self, old self) }
  claim if succeeds { @marks.get(placed) == mark }
  claim @differs_only_in_mark(old self, placed)

  // The harm: someone who has a mark is never given another.
  claim every had, _ in old @marks {
    if names.is_same_character(had, unicode.name_key(mark.name)) { @marks.size == old @marks.size }
  }

  key = names.resolve(@marks, mark.name) else fail Refusal.name_is_unclear
  if not @marks.has(key) and @marks.size >= max_marks { fail Refusal.too_many_marks }
  if @other_end(key) is some(other) and @marks[other].at == mark.at {
    fail Refusal.axis_has_no_length
  }

  marks = with_entry(@marks, key, mark)
  check_lines(marks, @axis_ends, @shots)
  @marks = marks
}

fn with_entry<T: Copy + Owned>(map: Map<Text, T>, key: Str, take value: T) -> Map<Text, T> {
  var changed = copy map
  changed[key] = value
  changed
}

fn without_entry<T: Copy + Owned>(map: Map<Text, T>, key: Str) -> Map<Text, T> {
  var changed = copy map
  changed.retain((each, _) => each != key)
  changed
}

pub fn Diagram.remove_mark(edit self, name: Str) {
  spec picked = names.resolve(old @marks, name)
  spec removed = picked else ""
  spec holds_axis = (old @axis_ends) is some(ends) and (removed == ends.from or removed == ends.to)
  spec is_named = any shot in old @shots {
    shot.walks.has(removed) or shot.turn?.from == removed or shot.turn?.to == removed
  }

  claim succeeds
    == (picked is not none and (old @marks).has(removed) and not holds_axis and not is_named)
  claim if fails { identical(self, old self) }
  claim if succeeds { not @marks.has(removed) }
  claim @differs_only_in_mark(old self, removed)

  key = @require_mark(name)
  if @shots.first_where(shot => shot.names_mark(key)) is some(shot) {
    fail Refusal.mark_is_named_in(shot.label)
  }

  if @other_end(key) is not none { fail Refusal.mark_is_on_axis }
  @marks.retain((each, _) => each != key)
}

spec fn Diagram.differs_only_in_mark(self, was: Diagram, key: Str) -> Bool {
  @axis_ends == was.axis_ends
    and @shots == was.shots
    and every other: Text { other == key or @marks.get(other) == was.marks.get(other) }
}

pub fn Diagram.draw_axis(edit self, from: Str, to: Str) {
  spec first = (old self).mark_named(from)
  spec second = (old self).mark_named(to)
  spec asked = AxisEnds {
    from: names.resolve(old @marks, from) else "",
    to: names.resolve(old @marks, to) else "",
  }

  claim succeeds
    == (first is some(a)
      and second is some(b)
      and a.at != b.at
      and stays_apart(old @marks, asked, old @shots))
  claim if fails { identical(self, old self) }
  claim if succeeds {
    @axis_ends is some(drawn)
      and names.resolve(old @marks, from) == drawn.from
      and names.resolve(old @marks, to) == drawn.to
  }

  claim if succeeds {
    @axis() is some(line) and line.from == first?.at and line.to == second?.at
  }

  claim identical(@marks, old @marks) and @shots == old @shots

  ends = AxisEnds { from: @require_mark(from), to: @require_mark(to) }
  if @marks[ends.from].at == @marks[ends.to].at { fail Refusal.axis_has_no_length }
  check_lines(@marks, ends, @shots)
  @axis_ends = ends
}

// Refuses a scene in which some shot would end with the line's two characters on one spot.
fn check_lines(marks: Map<Text, Mark>, opening: AxisEnds?, shots: [Shot]) {
  proved require stays_apart(marks, opening, [])

  claim succeeds == stays_apart(marks, opening, shots)

  if blocking.first_collision(marks, opening, shots) is some(index) {
    fail Refusal.line_has_no_length_after(shots[index].label)
  }
}

// The key of the mark that an edit names. The edit is refused if there isn't just one.
fn Diagram.require_mark(self, name: Str) -> Text {
  key = names.resolve(@marks, name) else fail Refusal.name_is_unclear
  if not @marks.has(key) { fail Refusal.no_such_mark }
  key
}

spec fn Diagram.mark_named(self, name: Str) -> Mark? { @marks.get(try names.resolve(@marks, name)) }

// If the axis ends at this mark, returns the key of the mark at its other end.
fn Diagram.other_end(self, key: Str) -> Text? {
  ends = try @axis_ends
  if key == ends.from { ends.to } else if key == ends.to { ends.from } else { none }
}

// Adds a shot at `position` in the shooting order, which counts from 1, or else at the end.
pub fn Diagram.add_shot(edit self, id: Str, setup: Setup, position: Int?) {
  spec shot = Shot { id, label: setup.label, camera: setup.camera }
  spec to = (position else (old @shots.size + 1)) - 1

  claim succeeds == (old @shots.size < max_shots and 0 <= to <= old @shots.size)
  claim if fails { identical(self, old self) }
  claim if succeeds { @shots.get(to) == shot and without(@shots, to) == old @shots }
  claim @differs_only_in_shots(old self)

  if @shots.size >= max_shots { fail Refusal.too_many_shots }
  number = position else (@shots.size + 1)
  if not (1 <= number <= @shots.size + 1) { fail Refusal.bad_position }
  proof blocking.still_shot_fits(@marks, @axis_ends, @shots, to, shot)
  @shots.insert(number - 1, Shot { id, label: setup.label, camera: setup.camera })
}

// Replaces a shot's setup, and moves the shot to `position` if one is given, with its walks and
// turn. `seen` is the setup as its editor saw it, or none if they mean to replace whatever is
// there.
pub fn Diagram.replace_shot(edit self, id: Str, setup: Setup, position: Int?, seen: Setup?) {
  spec found = (old @shots).find_where(each => each.id == id)
  spec is_out_of_date = found is some(at)
    and seen is some(was)
    and (old @shots)[at].setup() != was
    and (old @shots)[at].setup() != setup
  spec from = found else 0
  spec to = (position else (from + 1)) - 1

  claim succeeds
    == (found is not none
      and not is_out_of_date
      and 0 <= to < old @shots.size
      and stays_apart(
        old @marks,
        old @axis_ends,
        with_inserted(without(old @shots, from), to, Shot {
          ..(old @shots)[from],
          label: setup.label,
          camera: setup.camera,
        }),
      ))
  claim if fails { identical(self, old self) }
  claim if succeeds {
    @shots.get(to) == Shot { ..(old @shots)[from], label: setup.label, camera: setup.camera }
      and without(@shots, to) == without(old @shots, from)
  }

  claim @differs_only_in_shots(old self)

  // The harm: no shot is lost but one that the editor saw.
  claim if seen is some(was) {
    every each in old @shots { (each.id == id and each.setup() == was) or @shots.has(each) }
  }

  index = @index_of(id)
  stored = @shots[index].setup()
  if seen is some(was) and stored != was and stored != setup { fail Refusal.shot_has_changed }

  number = position else (index + 1)
  if not (1 <= number <= @shots.size) { fail Refusal.bad_position }
  var shots = copy @shots
  shot = shots.remove(index)
  shots.insert(number - 1, Shot { ..shot, label: setup.label, camera: setup.camera })
  @set_shots(shots)
}

// Where `put_on_axis` would take a camera, how far that is, and who stands there as its shot
// begins.
pub data Forecast { spot: Point, centimetres: Int, standing: List<Name> }

// For the shot at `index`, or none if the axis hasn't been drawn.
pub fn Diagram.forecast(self, index: Int) -> Forecast? {
  require 0 <= index < @shots.size

  claim (result is none) == (@axis_ends is none)
  claim if result is some(told) {
    told.centimetres == @shots[index].camera.start.distance_to(told.spot)
  }

  start = @shots[index].camera.start
  spot = (try @line_after(index)).axis().nearest_to(start)
  there = @marks.map((key, _) => @mark_after(index, key)).filter(mark => mark.at == spot)
  Forecast { spot, centimetres: start.distance_to(spot), standing: there.map(mark => mark.name) }
}

// Moves the start of a shot's camera to the nearest spot on the line, as that shot begins.
pub fn Diagram.put_on_axis(edit self, id: Str) {
  spec found = (old @shots).find_where(each => each.id == id)

  claim succeeds == (found is not none and (old @axis_ends) is not none)
  claim if fails { identical(self, old self) }
  claim if succeeds and found is some(at) {
    (old self).line_after(at) is some(line)
      and line.axis().is_nearest(@shots[at].camera.start, (old @shots)[at].camera.start)
  }

  // The harm: the shot doesn't start neutral after all, or something else has changed.
  claim if succeeds and found is some(at) {
    @line_after(at) is some(line) and line.axis().side_of(@shots[at].camera.start) is :neutral
  }

  claim if succeeds and found is some(at) { @differs_only_in_start(old self, at) }

  // Or the camera goes somewhere that its page didn't give.
  claim if succeeds and found is some(at) {
    (old self).forecast(at)?.spot == @shots[at].camera.start
  }

  index = @index_of(id)
  line = @line_after(index) else fail Refusal.no_axis_to_put_it_on
  @shots[index].camera.start = line.axis().nearest_to(@shots[index].camera.start)
  proof blocking.cameras_are_ignored(@marks, @axis_ends, old @shots, @shots)
}

// Whether nothing has changed but where the camera of the shot at `index` starts.
spec fn Diagram.differs_only_in_start(self, was: Diagram, index: Int) -> Bool {
  now = @shots.get(index) else return false
  before = was.shots.get(index) else return false
  @differs_only_in_shots(was)
    and identical(@shots[..index], was.shots[..index])
    and identical(@shots[index + 1..], was.shots[index + 1..])
    and identical(now, Shot {
      ..before,
      camera: Camera { ..before.camera, start: now.camera.start },
    })
}

pub fn Diagram.remove_shot(edit self, id: Str) {
  spec found = (old @shots).find_where(each => each.id == id)

  claim succeeds
    == (found is some(from) and stays_apart(old @marks, old @axis_ends, without(old @shots, from)))
  claim if fails { identical(self, old self) }
  claim if succeeds and found is some(from) { @shots == without(old @shots, from) }
  claim @differs_only_in_shots(old self)

  var shots = copy @shots
  _ = shots.remove(@index_of(id))
  @set_shots(shots)
}

// Has a character walk to `to` during a shot, in place of any walk that they have in it.
pub fn Diagram.set_walk(edit self, id: Str, name: Str, to: Point) {
  spec found = (old @shots).find_where(each => each.id == id)
  spec walker = names.resolve(old @marks, name) else ""

  claim succeeds
    == (found is some(at)
      and (old self).mark_named(name) is not none
      and (old self).allows(
        at,
        with_entry((old @shots)[at].walks, walker, to),
        (old @shots)[at].turn,
      ))
  claim if fails { identical(self, old self) }
  claim if succeeds and found is some(at) {
    @shots[at].walks.get(walker) == to and @differs_only_in_walk(old self, at, walker)
  }

  (index, key) = (@index_of(id), @require_mark(name))
  @set_action(index, with_entry(@shots[index].walks, key, to), @shots[index].turn)
}

pub fn Diagram.remove_walk(edit self, id: Str, name: Str) {
  spec found = (old @shots).find_where(each => each.id == id)
  spec walker = names.resolve(old @marks, name) else ""

  claim succeeds
    == (found is some(at)
      and (old self).mark_named(name) is not none
      and (old @shots)[at].walks.has(walker)
      and (old self).allows(
        at,
        without_entry((old @shots)[at].walks, walker),
        (old @shots)[at].turn,
      ))
  claim if fails { identical(self, old self) }
  claim if succeeds and found is some(at) {
    not @shots[at].walks.has(walker) and @differs_only_in_walk(old self, at, walker)
  }

  (index, key) = (@index_of(id), @require_mark(name))
  if not @shots[index].walks.has(key) { fail Refusal.no_such_walk }
  @set_action(index, without_entry(@shots[index].walks, key), @shots[index].turn)
}

// Has the axis turn during a shot, in place of any turn that it has.
pub fn Diagram.set_turn(edit self, id: Str, from: Str, to: Str) {
  spec found = (old @shots).find_where(each => each.id == id)
  spec asked = AxisEnds {
    from: names.resolve(old @marks, from) else "",
    to: names.resolve(old @marks, to) else "",
  }

  claim succeeds
    == (found is some(at)
      and (old @axis_ends) is not none
      and (old self).mark_named(from) is not none
      and (old self).mark_named(to) is not none
      and (old self).allows(at, (old @shots)[at].walks, asked))
  claim if fails { identical(self, old self) }
  claim if succeeds and found is some(at) {
    @shots[at].turn == asked and @differs_only_in_turn(old self, at)
  }

  index = @index_of(id)
  if @axis_ends is none { fail Refusal.no_axis_to_turn }
  ends = AxisEnds { from: @require_mark(from), to: @require_mark(to) }
  @set_action(index, @shots[index].walks, ends)
}

pub fn Diagram.remove_turn(edit self, id: Str) {
  spec found = (old @shots).find_where(each => each.id == id)

  claim succeeds
    == (found is some(at)
      and (old @shots)[at].turn is not none
      and (old self).allows(at, (old @shots)[at].walks, none))
  claim if fails { identical(self, old self) }
  claim if succeeds and found is some(at) {
    @shots[at].turn is none and @differs_only_in_turn(old self, at)
  }

  index = @index_of(id)
  if @shots[index].turn is none { fail Refusal.no_such_turn }
  @set_action(index, @shots[index].walks, none)
}

// Whether the scene has room for the shot at `index` to have just these walks and this turn, and
// the line's characters would stay apart.
spec fn Diagram.allows(self, index: Int, walks: Map<Text, Point>, turn: AxisEnds?) -> Bool {
  shot = @shots.get(index) else return false
  shots = @shots[..index] + [Shot { ..shot, walks, turn }] + @shots[index + 1..]
  shots.sum(each => each.walks.size + if each.turn is none { 0 } else { 1 }) <= max_actions
    and stays_apart(@marks, @axis_ends, shots)
}

spec fn Diagram.differs_only_in_walk(self, was: Diagram, index: Int, key: Str) -> Bool {
  @differs_only_in_action(was, index)
    and @shots[index].turn == was.shots[index].turn
    and every other: Text {
      other == key or @shots[index].walks.get(other) == was.shots[index].walks.get(other)
    }
}

spec fn Diagram.differs_only_in_turn(self, was: Diagram, index: Int) -> Bool {
  @differs_only_in_action(was, index) and @shots[index].walks == was.shots[index].walks
}

// Whether nothing has changed but the walks and the turn of the shot at `index`.
spec fn Diagram.differs_only_in_action(self, was: Diagram, index: Int) -> Bool {
  @differs_only_in_shots(was)
    and 0 <= index < @shots.size
    and @shots.size == was.shots.size
    and identical(@shots[..index], was.shots[..index])
    and identical(@shots[index + 1..], was.shots[index + 1..])
    and @shots[index].id == was.shots[index].id
    and @shots[index].setup() == was.shots[index].setup()
}

fn Diagram.set_action(edit self, index: Int, walks: Map<Text, Point>, turn: AxisEnds?) {
  require 0 <= index < @shots.size

  claim succeeds == (old self).allows(index, walks, turn)
  claim if fails { identical(self, old self) }
  claim if succeeds {
    @differs_only_in_action(old self, index)
      and identical(@shots[index].walks, walks)
      and @shots[index].turn == turn
  }

  var shots = copy @shots
  shots[index] = Shot { ..@shots[index], walks, turn }
  if shots.sum(each => each.action_count()) > max_actions { fail Refusal.too_many_actions }
  @set_shots(shots)
}

fn Diagram.set_shots(edit self, take shots: List<Shot>) {
  claim succeeds == stays_apart(old @marks, old @axis_ends, old shots)
  claim if fails { identical(self, old self) }
  claim if succeeds { identical(self, Diagram { ..old self, shots: old shots }) }

  check_lines(@marks, @axis_ends, shots)
  @shots = shots
}

// All the shots but the one at `index`, with their labels and cameras, in their order.
spec fn without(shots: [Shot], index: Int) -> [Shot] {
  if 0 <= index < shots.size { shots[..index] + shots[index + 1..] } else { shots }
}

spec fn with_inserted(shots: [Shot], index: Int, shot: Shot) -> [Shot] {
  if 0 <= index <= shots.size { shots[..index] + [shot] + shots[index..] } else { shots }
}

spec fn Diagram.differs_only_in_shots(self, was: Diagram) -> Bool {
  identical(@marks, was.marks) and @axis_ends == was.axis_ends
}

fn Diagram.index_of(self, id: Str) -> Int {
  @shots.find_where(shot => shot.id == id) else fail Refusal.no_such_shot
}
