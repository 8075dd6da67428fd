// "Put it on the axis", and the forecast of where that would take a camera.
part of diagram

// Where `put_on_axis` would take a camera, how far that is, and who stands there as its shot
// begins.
pub data Forecast { spot: Point, centimetres: Int, standing: List<Name> }

// For the shot at `index`, or none if the axis hasn't been drawn.
pub fn Diagram.forecast(self, index: Int) -> Forecast? {
  require 0 <= index < @shots.size

  claim (result is not none) == @has_axis()
  claim if result is some(told) {
    told.centimetres == @shots[index].camera.start.distance_to(told.spot)
  }

  start = @shots[index].camera.start
  spot = (try @line_after(index)).axis().nearest_to(start)
  there = @marks.map((key, _) => @mark_after(index, key)).filter(mark => mark.at == spot)
  Forecast { spot, centimetres: start.distance_to(spot), standing: there.map(mark => mark.name) }
}

// Moves the start of a shot's camera to the nearest spot on the line, as that shot begins.
pub fn Diagram.put_on_axis(edit self, id: Str) {
  spec found = (old @shots).find_where(each => each.id == id)

  claim succeeds == (found is not none and (old self).has_axis())
  claim if fails { identical(self, old self) }
  claim if succeeds and found is some(at) {
    (old self).line_after(at) is some(line)
      and line.axis().is_nearest(@shots[at].camera.start, (old @shots)[at].camera.start)
  }

  // The harm: the shot doesn't start neutral after all, or something else has changed.
  claim if succeeds and found is some(at) {
    @line_after(at) is some(line) and line.axis().side_of(@shots[at].camera.start) is :neutral
  }

  claim if succeeds and found is some(at) { @differs_only_in_start(old self, at) }

  // Or the camera goes somewhere that its page didn't give.
  claim if succeeds and found is some(at) {
    (old self).forecast(at)?.spot == @shots[at].camera.start
  }

  index = @index_of(id)
  line = @line_after(index) else fail Refusal.no_axis_to_put_it_on
  @shots[index].camera.start = line.axis().nearest_to(@shots[index].camera.start)
  proof blocking.cameras_are_ignored(@marks, @axis_ends, old @shots, @shots)
}

// Whether nothing has changed but where the camera of the shot at `index` starts.
spec fn Diagram.differs_only_in_start(self, was: Diagram, index: Int) -> Bool {
  now = @shots.get(index) else return false
  before = was.shots.get(index) else return false
  @differs_only_in_shots(was)
    and identical(@shots[..index], was.shots[..index])
    and identical(@shots[index + 1..], was.shots[index + 1..])
    and identical(now, Shot {
      ..before,
      camera: Camera { ..before.camera, start: now.camera.start },
    })
}
