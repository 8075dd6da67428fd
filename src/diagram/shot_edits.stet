// Adding, replacing, reordering and removing shots.
part of diagram

// Adds a shot at `position` in the shooting order, which counts from 1, or else at the end.
pub fn Diagram.add_shot(edit self, id: Str, setup: Setup, position: Int?) {
  spec shot = Shot { id, label: setup.label, camera: setup.camera }
  spec to = (position else (old @shots.size + 1)) - 1

  claim succeeds == (old @shots.size < max_shots and 0 <= to <= old @shots.size)
  claim if fails { identical(self, old self) }
  claim if succeeds { @shots.get(to) == shot and without(@shots, to) == old @shots }
  claim @differs_only_in_shots(old self)

  if @shots.size >= max_shots { fail Refusal.too_many_shots }
  number = position else (@shots.size + 1)
  if not (1 <= number <= @shots.size + 1) { fail Refusal.bad_position }
  proof blocking.still_shot_fits(@marks, @axis_ends, @shots, to, shot)
  @shots.insert(number - 1, Shot { id, label: setup.label, camera: setup.camera })
}

// Replaces a shot's setup, and moves the shot to `position` if one is given, with its walks and
// turn. `seen` is the setup as its editor saw it, or none if they mean to replace whatever is
// there.
pub fn Diagram.replace_shot(edit self, id: Str, setup: Setup, position: Int?, seen: Setup?) {
  spec found = (old @shots).find_where(each => each.id == id)
  spec is_out_of_date = found is some(at)
    and seen is some(was)
    and (old @shots)[at].setup() != was
    and (old @shots)[at].setup() != setup
  spec from = found else 0
  spec to = (position else (from + 1)) - 1

  claim succeeds
    == (found is not none
      and not is_out_of_date
      and 0 <= to < old @shots.size
      and stays_apart(
        old @marks,
        old @axis_ends,
        with_inserted(without(old @shots, from), to, Shot {
          ..(old @shots)[from],
          label: setup.label,
          camera: setup.camera,
        }),
      ))
  claim if fails { identical(self, old self) }
  claim if succeeds {
    @shots.get(to) == Shot { ..(old @shots)[from], label: setup.label, camera: setup.camera }
      and without(@shots, to) == without(old @shots, from)
  }

  claim @differs_only_in_shots(old self)

  // The harm: no shot is lost but one that the editor saw.
  claim if seen is some(was) {
    every each in old @shots { (each.id == id and each.setup() == was) or @shots.has(each) }
  }

  index = @index_of(id)
  stored = @shots[index].setup()
  if seen is some(was) and stored != was and stored != setup { fail Refusal.shot_has_changed }

  number = position else (index + 1)
  if not (1 <= number <= @shots.size) { fail Refusal.bad_position }
  var shots = copy @shots
  shot = shots.remove(index)
  shots.insert(number - 1, Shot { ..shot, label: setup.label, camera: setup.camera })
  @set_shots(shots)
}

pub fn Diagram.remove_shot(edit self, id: Str) {
  spec found = (old @shots).find_where(each => each.id == id)

  claim succeeds
    == (found is some(from) and stays_apart(old @marks, old @axis_ends, without(old @shots, from)))
  claim if fails { identical(self, old self) }
  claim if succeeds and found is some(from) { @shots == without(old @shots, from) }
  claim @differs_only_in_shots(old self)

  var shots = copy @shots
  _ = shots.remove(@index_of(id))
  @set_shots(shots)
}

// All the shots but the one at `index`, with their labels and cameras, in their order.
spec fn without(shots: [Shot], index: Int) -> [Shot] {
  if 0 <= index < shots.size { shots[..index] + shots[index + 1..] } else { shots }
}

spec fn with_inserted(shots: [Shot], index: Int, shot: Shot) -> [Shot] {
  if 0 <= index <= shots.size { shots[..index] + [shot] + shots[index..] } else { shots }
}
