// Compares the whole server, from the forms on its pages to its tables, pictures and sheets, with a
// plain model of the spec. The model calls none of the program's code.
import server/scenarios { TestClient, kill, start }
import ./axis { Camera, Point }
import ./browser
import ./helpers {
  empty_scene, new_film, refusal_in, sheet_rows, sign_up, try_placing, try_walking, with_server,
}
import ./picture { Plan, expect_to_show }

// On so small a floor, cameras often stand exactly on the axis, and marks often meet.
type Coordinate = Int where -2 <= it <= 2
data Spot { x: Coordinate, y: Coordinate }
data Take { start: Spot, end: Spot? }
type Character = rick | ilsa | sam

// Close spots test that sides are exact, and wide ones can be told apart in a picture.
table Spacing | centimetres: Int {
  close       | 1
  wide        | 100
}

fn Spacing.point(self, spot: Spot) -> Point {
  Point { x: spot.x * @centimetres, y: spot.y * @centimetres }
}

fn Spacing.camera(self, shot: Take) -> Camera {
  Camera { start: @point(shot.start), moves_to: shot.end.map(spot => @point(spot)) }
}

type Action = walk(Character, Spot) | turn(Character, Character)

type Edit =
  | place(Character, Spot)
  | draw_axis(Character, Character)
  | add_shot(Take, u8)
  | move_shot(Take, u8, u8)
  | put_on_axis(u8)
  | remove_shot(u8)
  | act(u8, Action)
  | remove_action(u8)
  | crash

type Takes = List<Take> where 2 <= it.size <= 6
type Actions = List<(u8, Action)> where it.size <= 6
type Edits = List<Edit> where it.size <= 10

// `marks` has a point for each Character, in their order. Walks and turns go by their shot's label.
data Model {
  marks: List<Point>,
  has_axis: Bool = false,
  from: Character = :rick,
  to: Character = :ilsa,
  shots: List<(Text, Camera)> = [],
  walks: List<(Text, Character, Point)> = [],
  turns: List<(Text, Character, Character)> = [],
}

// Plays the first `count` shots, and returns a scene that opens as they leave this one.
fn Model.after(self, count: Int) -> Model {
  var now = copy self
  for (label, _) in @shots[..count] {
    for (shot, who, to) in @walks {
      if shot == label { now.marks[Int(who)] = to }
    }

    for (shot, from, to) in @turns {
      if shot == label { (now.from, now.to) = (from, to) }
    }
  }

  now
}

// How many shots have ended when the line first has no length, if it ever does.
fn Model.first_meeting(self) -> Int? {
  if not @has_axis { return none }
  for count in 0..=@shots.size {
    now = @after(count)
    if now.mark(now.from).1 == now.mark(now.to).1 { return count }
  }

  none
}

fn Model.actions_in_words(self, label: Str) -> List<Text> {
  walks = @walks.filter(walk => walk.0 == label)
  turns = @turns.filter(turn => turn.0 == label)
  walks.map(((_, who, to)) => "{who.name} walks to ({to.x}, {to.y}).")
    + turns.map(((_, from, to)) => "The axis turns to run from {from.name} to {to.name}.")
}

fn Model.mark(self, who: Character) -> (Text, Point) { (who.name, @marks[Int(who)]) }

// Whether a camera sees the axis's first character to the left of the second, or none if it sees
// them in line.
fn Model.sees_on_left(self, camera: Point) -> Bool? {
  (a, b) = (@mark(@from).1, @mark(@to).1)
  (ax, ay, bx, by) = (a.x - camera.x, a.y - camera.y, b.x - camera.x, b.y - camera.y)
  if bx * ay == by * ax { none } else { bx * ay > by * ax }
}

// Someone on the right of a character who faces the other sees that character on the left.
fn Model.side(self, camera: Point) -> Str {
  if (@sees_on_left(camera) else return "neutral") { "right" } else { "left" }
}

fn Model.sides_of_shot(self, index: Int) -> Text {
  if not @has_axis { return "" }
  camera = @shots[index].1
  (begins, ends) = (@after(index), @after(index + 1))
  (first, last) = (begins.side(camera.start), ends.side(camera.moves_to else camera.start))
  if first == last { first } else { "{first} → {last}" }
}

// Tries the point of the axis in each column and row of the grid, as far out as its first mark.
fn Model.nearest_in_line(self, camera: Point) -> Point {
  (a, b) = (@mark(@from).1, @mark(@to).1)
  (dx, dy) = (b.x - a.x, b.y - a.y)
  radius = (camera.x - a.x).abs() + (camera.y - a.y).abs()
  var spots = List<Point>()
  for offset in -radius..=radius {
    (x, y) = (camera.x + offset, camera.y + offset)
    if dx != 0 { spots.push(Point { x, y: a.y + (x - a.x) * dy / dx }) }
    if dy != 0 { spots.push(Point { x: a.x + (y - a.y) * dx / dy, y }) }
  }

  spots.retain(spot => @side(spot) == "neutral")
  spots.min_by(spot => {
    ((spot.x - camera.x).pow(2) + (spot.y - camera.y).pow(2), -(spot.x * dx + spot.y * dy))
  }) else panic("its first mark is on the axis")
}

// What a shot's page says that "Put it on the axis" would do.
fn Model.forecast(self, index: Int) -> Text {
  if not @has_axis { return "There's no axis yet to put it on." }
  (now, start) = (@after(index), @shots[index].1.start)
  if now.side(start) == "neutral" {
    return "The saved camera is already on the line as the shot begins."
  }

  spot = now.nearest_in_line(start)
  distance = F64(spot.x - start.x).hypot(F64(spot.y - start.y)).round()
  way = "The saved camera would go to ({spot.x}, {spot.y}), {distance} cm away."
  names = Character.all.filter(who => now.mark(who).1 == spot).map(who => who.name)
  if names.is_empty() { return way }
  "{way} {names.join(" and ")} {if names.size == 1 { "stands" } else { "stand" }} there as the shot begins."
}

// Where the camera is just before and just after a cut. Cut 1 follows the first shot.
fn Model.jump(self, cut: Int) -> (Point, Point) {
  (outgoing, incoming) = (@shots[cut - 1].1, @shots[cut].1)
  (outgoing.moves_to else outgoing.start, incoming.start)
}

// The cuts at which the two characters swap places on screen.
fn Model.flags(self) -> List<Int> {
  if not @has_axis { return [] }
  var flags = List<Int>()
  for cut in 1..@shots.size {
    before = @after(cut).sees_on_left(@jump(cut).0) else continue
    after = @after(cut).sees_on_left(@jump(cut).1) else continue
    if before != after { flags.push(cut) }
  }

  flags
}

fn Model.sheet_row(self, cut: Int) -> Text {
  (before, after) = @jump(cut)
  outgoing = "{@shots[cut - 1].0},{before.x},{before.y},{@side(before)}"
  incoming = "{@shots[cut].0},{after.x},{after.y},{@side(after)}"
  "Cafe,{cut},{outgoing},{incoming},{@from.name},{@to.name}"
}

fn Model.sheet(self) -> List<Text> {
  if not @has_axis and @shots.size >= 2 { return ["Cafe,not judged: no axis" + ",".repeat(10)] }
  @flags().map(cut => @after(cut).sheet_row(cut))
}

fn Model.plan(self, who: [Character], shots: [(Text, Camera)], cuts: [Int]) -> Plan {
  Plan {
    marks: who.map(each => @mark(each)),
    axis: if @has_axis { (@mark(@from).1, @mark(@to).1) } else { none },
    shots,
    jumps: cuts.map(cut => @jump(cut)),
  }
}

// What each diagram on the scene's page shows, in order.
fn Model.plans(self) -> List<Plan> {
  var plans: List<Plan> = [@plan(Character.all, [], [])]
  for i, shot in @shots {
    plans[plans.size - 1].shots.push(shot)
    if not @actions_in_words(shot.0).is_empty() {
      var plan = @after(i + 1).plan(Character.all, [shot], [])
      for (label, who, to) in @walks {
        if label == shot.0 { plan.walks.push((@after(i).mark(who).1, to)) }
      }

      plans.push(plan)
    }

    if @flags().has(i + 1) { plans[plans.size - 1].jumps.push(@jump(i + 1)) }
  }

  plans
}

fn expect_to_agree(model: Model, client: TestClient, film: Str, scene: Str) {
  flags = model.flags()
  for page in [film, scene] { expect sheet_rows(client, page) == model.sheet() }

  var tab = browser.open(client, scene)
  rows = tab.rows(["Shot", "Side", "Walks and turn", "Cut to the next shot"])
  expect rows.size == model.shots.size
  for i, (label, _) in model.shots {
    actions = model.actions_in_words(label).join(" ")
    expect rows[i].starts_with("{label} | {model.sides_of_shot(i)} | {actions} |")
    expect rows[i].contains("Crosses the axis") == flags.has(i + 1)
  }

  expect tab.rows(["Camera (cm)"]) == model.shots.map(((_, camera)) => {
    start = "({camera.start.x}, {camera.start.y})"
    camera.moves_to.map(end => "{start} → ({end.x}, {end.y})") else start
  })

  pictures = tab.page().one("#live").all("svg")
  expect pictures.size == model.plans().size
  for i, plan in model.plans() { expect_to_show(pictures[i], plan) }

  tab.click("List the flagged cuts")
  page = tab.page()
  expect page.texts("h2")
    == flags.map(cut => "Cut {cut}: {model.shots[cut - 1].0} to {model.shots[cut].0}")
  expect page.all("svg").size == flags.size
  for i, cut in flags {
    now = model.after(cut)
    expect_to_show(page.all("svg")[i], now.plan([now.from, now.to], now.shots[cut - 1..cut + 1], [
      cut,
    ]))
    expect page.texts("p").filter(text => text.starts_with("At this cut"))[i]
      == "At this cut, the axis runs from {now.from.name} to {now.to.name}."
  }
}

fn enter_shot(edit tab: browser.Tab, button: Str, label: Str, camera: Camera, index: Int) {
  tab.try_press(button, [
    ("Shot", label),
    ("Camera x (cm)", "{camera.start.x}"),
    ("Camera y (cm)", "{camera.start.y}"),
    ("Moves to x", camera.moves_to.map(end => "{end.x}") else ""),
    ("Moves to y", camera.moves_to.map(end => "{end.y}") else ""),
    ("Order", "{index + 1}"),
  ])
}

// Sets a walk or turn in the model, and on the page of the shot that has this label.
fn act(edit model: Model, edit tab: browser.Tab, label: Str, action: Action, spacing: Spacing) {
  match action {
    :walk(who, spot) => {
      to = spacing.point(spot)
      match model.walks.find_where(walk => walk.0 == label and walk.1 == who) {
        some(index) => model.walks[index].2 = to
        none => model.walks.push((label, who, to))
      }

      tab.click("Edit", in_row: label)
      try_walking(edit tab, who.name, to)
    }
    :turn(from, to) => if model.has_axis {
      model.turns.retain(turn => turn.0 != label)
      model.turns.push((label, from, to))
      tab.click("Edit", in_row: label)
      tab.try_press("Set the turn", [("From", from.name), ("To", to.name)])
    }
  }
}

fn remove_action(edit model: Model, edit tab: browser.Tab, which: Int) {
  if which < model.walks.size {
    (label, who, to) = model.walks.remove(which)
    tab.click("Edit", in_row: label)
    tab.try_press("Remove the walk", in_row: "{who.name} walks to ({to.x}, {to.y}).")
  } else {
    (label, _, _) = model.turns.remove(which - model.walks.size)
    tab.click("Edit", in_row: label)
    tab.try_press("Remove the turn")
  }
}

test "after any edits, the pages and sheets flag just the cuts that swap the characters on screen" (
  spacing: Spacing,
  takes: Takes,
  actions: Actions,
  steps_before_axis: u8,
  edits: Edits,
) with scenarios {
  set_time_limit(120s)
  with_server(() => {
    ann = sign_up("ann")
    film = new_film(ann)
    scene = empty_scene(ann, film)
    spots = [Spot { x: -1, y: 0 }, Spot { x: 1, y: 1 }, Spot { x: 0, y: -2 }]
    var model = Model { marks: spots.map(spot => spacing.point(spot)) }
    var tab = browser.open(ann, scene)
    for who in Character.all { try_placing(edit tab, who.name, model.mark(who).1) }

    // The axis may be drawn before the shots and their walks, among them or after them.
    var opening = takes.map(shot => Edit.add_shot(shot, 0))
      + actions.map(((which, action)) => Edit.act(which, action))
    opening.insert(Int(steps_before_axis) % (opening.size + 1), :draw_axis(:rick, :ilsa))

    for step, change in opening + edits {
      var next = copy model
      tab = browser.open(ann, scene)
      match change {
        :place(who, spot) => {
          next.marks[Int(who)] = spacing.point(spot)
          try_placing(edit tab, who.name, spacing.point(spot))
        }
        :draw_axis(from, to) => {
          (next.has_axis, next.from, next.to) = (true, from, to)
          tab.try_press("Draw the axis", [("From", from.name), ("To", to.name)])
        }
        :add_shot(shot, to) => {
          index = Int(to) % (next.shots.size + 1)
          next.shots.insert(index, ("S{step}", spacing.camera(shot)))
          enter_shot(edit tab, "Add the shot", "S{step}", spacing.camera(shot), index)
        }
        :move_shot(shot, which, to) => if not next.shots.is_empty() {
          index = Int(to) % next.shots.size
          (label, _) = next.shots.remove(Int(which) % next.shots.size)
          next.shots.insert(index, (label, spacing.camera(shot)))
          tab.click("Edit", in_row: label)
          enter_shot(edit tab, "Save the shot", label, spacing.camera(shot), index)
        }
        :put_on_axis(which) => if not next.shots.is_empty() {
          index = Int(which) % next.shots.size
          (label, camera) = model.shots[index]
          tab.click("Edit", in_row: label)
          expect tab.beside("Put it on the axis") == model.forecast(index)
          tab.try_press("Put it on the axis")
          if model.has_axis {
            next.shots[index].1.start = model.after(index).nearest_in_line(camera.start)
          }
        }
        :remove_shot(which) => if not next.shots.is_empty() {
          (label, _) = next.shots.remove(Int(which) % next.shots.size)
          tab.click("Edit", in_row: label)
          tab.try_press("Remove the shot")
          next.walks.retain(walk => walk.0 != label)
          next.turns.retain(turn => turn.0 != label)
        }
        :act(which, action) => if not next.shots.is_empty() {
          act(edit next, edit tab, model.shots[Int(which) % model.shots.size].0, action, spacing)
        }
        :remove_action(which) => {
          count = next.walks.size + next.turns.size
          if count > 0 { remove_action(edit next, edit tab, Int(which) % count) }
        }
        :crash => {
          kill()
          start([])
        }
      }

      meeting = next.first_meeting()
      lacks_axis = change is :put_on_axis(_) and not model.has_axis and not model.shots.is_empty()
      expect tab.reply.status() == if meeting is none and not lacks_axis { 200 } else { 409 }
      if meeting is some(count) and count > 0 {
        expect refusal_in(tab.reply).ends_with("as shot {next.shots[count - 1].0} ends.")
      }

      if meeting is none { model = next }
      expect_to_agree(model, ann, film, scene)
    }

    for i, (label, _) in model.shots {
      tab = browser.open(ann, scene)
      tab.click("Edit", in_row: label)
      expect tab.beside("Put it on the axis") == model.forecast(i)
    }
  })
}
