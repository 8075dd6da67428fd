// Setting and removing a shot's walks and its turn.
part of diagram

// Has a character walk to `to` during a shot, in place of any walk that they have in it.
pub fn Diagram.set_walk(edit self, id: Str, name: Str, to: Point) {
  spec found = (old @shots).find_where(each => each.id == id)
  spec walker = names.resolve(old @marks, name) else ""

  claim succeeds
    == (found is some(at)
      and (old self).mark_named(name) is not none
      and (old self).allows(
        at,
        with_entry((old @shots)[at].walks, walker, to),
        (old @shots)[at].turn,
      ))
  claim if fails { identical(self, old self) }
  claim if succeeds and found is some(at) {
    @shots[at].walks.get(walker) == to and @differs_only_in_walk(old self, at, walker)
  }

  (index, key) = (@index_of(id), @require_mark(name))
  @set_action(index, with_entry(@shots[index].walks, key, to), @shots[index].turn)
}

pub fn Diagram.remove_walk(edit self, id: Str, name: Str) {
  spec found = (old @shots).find_where(each => each.id == id)
  spec walker = names.resolve(old @marks, name) else ""

  claim succeeds
    == (found is some(at)
      and (old self).mark_named(name) is not none
      and (old @shots)[at].walks.has(walker)
      and (old self).allows(
        at,
        without_entry((old @shots)[at].walks, walker),
        (old @shots)[at].turn,
      ))
  claim if fails { identical(self, old self) }
  claim if succeeds and found is some(at) {
    not @shots[at].walks.has(walker) and @differs_only_in_walk(old self, at, walker)
  }

  (index, key) = (@index_of(id), @require_mark(name))
  if not @shots[index].walks.has(key) { fail Refusal.no_such_walk }
  @set_action(index, without_entry(@shots[index].walks, key), @shots[index].turn)
}

// Has the axis turn during a shot, in place of any turn that it has.
pub fn Diagram.set_turn(edit self, id: Str, from: Str, to: Str) {
  spec found = (old @shots).find_where(each => each.id == id)
  spec asked = AxisEnds {
    from: names.resolve(old @marks, from) else "",
    to: names.resolve(old @marks, to) else "",
  }

  claim succeeds
    == (found is some(at)
      and (old self).has_axis()
      and (old self).mark_named(from) is not none
      and (old self).mark_named(to) is not none
      and (old self).allows(at, (old @shots)[at].walks, asked))
  claim if fails { identical(self, old self) }
  claim if succeeds and found is some(at) {
    @shots[at].turn == asked and @differs_only_in_turn(old self, at)
  }

  index = @index_of(id)
  if not @has_axis() { fail Refusal.no_axis_to_turn }
  ends = AxisEnds { from: @require_mark(from), to: @require_mark(to) }
  @set_action(index, @shots[index].walks, ends)
}

pub fn Diagram.remove_turn(edit self, id: Str) {
  spec found = (old @shots).find_where(each => each.id == id)

  claim succeeds
    == (found is some(at)
      and (old @shots)[at].turn is not none
      and (old self).allows(at, (old @shots)[at].walks, none))
  claim if fails { identical(self, old self) }
  claim if succeeds and found is some(at) {
    @shots[at].turn is none and @differs_only_in_turn(old self, at)
  }

  index = @index_of(id)
  if @shots[index].turn is none { fail Refusal.no_such_turn }
  @set_action(index, @shots[index].walks, none)
}

// Whether the scene has room for the shot at `index` to have just these walks and this turn, and
// the line's characters would stay apart.
spec fn Diagram.allows(self, index: Int, walks: Map<Text, Point>, turn: AxisEnds?) -> Bool {
  shot = @shots.get(index) else return false
  shots = @shots[..index] + [Shot { ..shot, walks, turn }] + @shots[index + 1..]
  shots.sum(each => each.walks.size + if each.turn is none { 0 } else { 1 }) <= max_actions
    and stays_apart(@marks, @axis_ends, shots)
}

spec fn Diagram.differs_only_in_walk(self, was: Diagram, index: Int, key: Str) -> Bool {
  @differs_only_in_action(was, index)
    and @shots[index].turn == was.shots[index].turn
    and every other: Text {
      other == key or @shots[index].walks.get(other) == was.shots[index].walks.get(other)
    }
}

spec fn Diagram.differs_only_in_turn(self, was: Diagram, index: Int) -> Bool {
  @differs_only_in_action(was, index) and @shots[index].walks == was.shots[index].walks
}

// Whether nothing has changed but the walks and the turn of the shot at `index`.
spec fn Diagram.differs_only_in_action(self, was: Diagram, index: Int) -> Bool {
  @differs_only_in_shots(was)
    and 0 <= index < @shots.size
    and @shots.size == was.shots.size
    and identical(@shots[..index], was.shots[..index])
    and identical(@shots[index + 1..], was.shots[index + 1..])
    and @shots[index].id == was.shots[index].id
    and @shots[index].setup() == was.shots[index].setup()
}

fn Diagram.set_action(edit self, index: Int, walks: Map<Text, Point>, turn: AxisEnds?) {
  require 0 <= index < @shots.size

  claim succeeds == (old self).allows(index, walks, turn)
  claim if fails { identical(self, old self) }
  claim if succeeds {
    @differs_only_in_action(old self, index)
      and identical(@shots[index].walks, walks)
      and @shots[index].turn == turn
  }

  var shots = copy @shots
  shots[index] = Shot { ..@shots[index], walks, turn }
  if shots.sum(each => each.action_count()) > max_actions { fail Refusal.too_many_actions }
  @set_shots(shots)
}

fn Shot.action_count(self) -> Int {
  @walks.size + if @turn is none { 0 } else { 1 }
}
