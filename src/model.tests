// Compares the whole server, from the forms on its pages to its tables, pictures and sheets, with a
// plain model of the spec. The model calls none of the program's code.
import server/scenarios { TestClient, kill, start }
import ./axis { Camera, Point }
import ./browser
import ./helpers { sign_up, submit, with_server }
import ./picture { Plan, expect_to_show }

// On so small a floor, cameras often stand exactly on the axis, and marks often meet.
type Coordinate = Int where -2 <= it <= 2
data Spot { x: Coordinate, y: Coordinate }
data Take { start: Spot, end: Spot? }
type Character = rick | ilsa | sam

// Close spots test that sides are exact, and wide ones can be told apart in a picture.
table Spacing | centimetres: Int {
  close       | 1
  wide        | 100
}

fn Spacing.point(self, spot: Spot) -> Point {
  Point { x: spot.x * @centimetres, y: spot.y * @centimetres }
}

fn Spacing.camera(self, shot: Take) -> Camera {
  Camera { start: @point(shot.start), moves_to: shot.end.map(spot => @point(spot)) }
}

type Edit =
  | place(Character, Spot)
  | draw_axis(Character, Character)
  | add_shot(Take, u8)
  | move_shot(Take, u8, u8)
  | remove_shot(u8)
  | crash

type Takes = List<Take> where 2 <= it.size <= 6
type Edits = List<Edit> where it.size <= 10

// `marks` has a point for each Character, in their order.
data Model {
  marks: List<Point>,
  has_axis: Bool = false,
  from: Character = :rick,
  to: Character = :ilsa,
  shots: List<(Text, Camera)> = [],
}

fn Model.mark(self, who: Character) -> (Text, Point) { (who.name, @marks[Int(who)]) }

// Whether a camera sees the axis's first character to the left of the second, or none if it sees
// them in line.
fn Model.sees_on_left(self, camera: Point) -> Bool? {
  (a, b) = (@mark(@from).1, @mark(@to).1)
  (ax, ay, bx, by) = (a.x - camera.x, a.y - camera.y, b.x - camera.x, b.y - camera.y)
  if bx * ay == by * ax { none } else { bx * ay > by * ax }
}

// Someone on the right of a character who faces the other sees that character on the left.
fn Model.side(self, camera: Point) -> Str {
  if (@sees_on_left(camera) else return "neutral") { "right" } else { "left" }
}

// Where the camera is just before and just after a cut. Cut 1 follows the first shot.
fn Model.jump(self, cut: Int) -> (Point, Point) {
  (outgoing, incoming) = (@shots[cut - 1].1, @shots[cut].1)
  (outgoing.moves_to else outgoing.start, incoming.start)
}

// The cuts at which the two characters swap places on screen.
fn Model.flags(self) -> List<Int> {
  if not @has_axis { return [] }
  var flags = List<Int>()
  for cut in 1..@shots.size {
    before = @sees_on_left(@jump(cut).0) else continue
    after = @sees_on_left(@jump(cut).1) else continue
    if before != after { flags.push(cut) }
  }

  flags
}

fn Model.sheet_row(self, cut: Int) -> Text {
  (before, after) = @jump(cut)
  outgoing = "{@shots[cut - 1].0},{before.x},{before.y},{@side(before)}"
  incoming = "{@shots[cut].0},{after.x},{after.y},{@side(after)}"
  "Cafe,{cut},{outgoing},{incoming},{@from.name},{@to.name}"
}

fn Model.sheet(self) -> List<Text> {
  if not @has_axis and @shots.size >= 2 { return ["Cafe,not judged: no axis" + ",".repeat(10)] }
  @flags().map(cut => @sheet_row(cut))
}

fn Model.plan(self, who: [Character], shots: [(Text, Camera)], cuts: [Int]) -> Plan {
  Plan {
    marks: who.map(each => @mark(each)),
    axis: if @has_axis { (@mark(@from).1, @mark(@to).1) } else { none },
    shots,
    jumps: cuts.map(cut => @jump(cut)),
  }
}

fn expect_to_agree(model: Model, client: TestClient, film: Str, scene: Str) {
  flags = model.flags()
  for sheet in [client.get("{film}/flags.csv"), client.get("{scene}/flags.csv")] {
    unquoted = sheet.body.replace(`"`, "")  // The sheet may put quotes around any cell.
    expect unquoted.lines()[1..].map(line => copy line) == model.sheet()
  }

  var tab = browser.open(client, scene)
  rows = tab.rows(["Shot", "Cut to the next shot"])
  expect rows.size == model.shots.size
  for i, (label, _) in model.shots {
    expect rows[i].starts_with("{label} |")
    expect rows[i].contains("Crosses the axis") == flags.has(i + 1)
  }

  expect_to_show(tab.page().one("#live").one("svg"), model.plan(Character.all, model.shots, flags))

  tab.click("List the flagged cuts")
  page = tab.page()
  expect page.texts("h2")
    == flags.map(cut => "Cut {cut}: {model.shots[cut - 1].0} to {model.shots[cut].0}")
  expect page.all("svg").size == flags.size
  for i, cut in flags {
    plan = model.plan([model.from, model.to], model.shots[cut - 1..cut + 1], [cut])
    expect_to_show(page.all("svg")[i], plan)
  }
}

fn place(edit tab: browser.Tab, who: Character, at: Point) {
  tab.try_press("Place the mark", [
    ("Character", who.name),
    ("x (cm)", "{at.x}"),
    ("y (cm)", "{at.y}"),
  ])
}

fn enter_shot(edit tab: browser.Tab, button: Str, label: Str, camera: Camera, index: Int) {
  tab.press(button, [
    ("Shot", label),
    ("Camera x (cm)", "{camera.start.x}"),
    ("Camera y (cm)", "{camera.start.y}"),
    ("Moves to x", camera.moves_to.map(end => "{end.x}") else ""),
    ("Moves to y", camera.moves_to.map(end => "{end.y}") else ""),
    ("Order", "{index + 1}"),
  ])
}

test "after any edits, the pages and sheets flag just the cuts that swap the characters on screen" (
  spacing: Spacing,
  takes: Takes,
  shots_after_axis: u8,
  edits: Edits,
) with scenarios {
  set_time_limit(120s)
  with_server(() => {
    ann = sign_up("ann")
    film = submit(ann, "/productions", "title=Rope")
    scene = submit(ann, "{film}/scenes", "title=Cafe")
    spots = [Spot { x: -1, y: 0 }, Spot { x: 1, y: 1 }, Spot { x: 0, y: -2 }]
    var model = Model { marks: spots.map(spot => spacing.point(spot)) }
    var tab = browser.open(ann, scene)
    for who in Character.all { place(edit tab, who, model.mark(who).1) }

    // The axis may be drawn before the shots, among them or after them.
    var opening = takes.map(shot => Edit.add_shot(shot, 0))
    opening.insert(takes.size - Int(shots_after_axis) % (takes.size + 1), :draw_axis(:rick, :ilsa))

    for step, change in opening + edits {
      var next = copy model
      tab = browser.open(ann, scene)
      match change {
        :place(who, spot) => {
          next.marks[Int(who)] = spacing.point(spot)
          place(edit tab, who, spacing.point(spot))
        }
        :draw_axis(from, to) => {
          (next.has_axis, next.from, next.to) = (true, from, to)
          tab.try_press("Draw the axis", [("From", from.name), ("To", to.name)])
        }
        :add_shot(shot, to) => {
          index = Int(to) % (next.shots.size + 1)
          next.shots.insert(index, ("S{step}", spacing.camera(shot)))
          enter_shot(edit tab, "Add the shot", "S{step}", spacing.camera(shot), index)
        }
        :move_shot(shot, which, to) => if not next.shots.is_empty() {
          index = Int(to) % next.shots.size
          (label, _) = next.shots.remove(Int(which) % next.shots.size)
          next.shots.insert(index, (label, spacing.camera(shot)))
          tab.click("Edit", in_row: label)
          enter_shot(edit tab, "Save the shot", label, spacing.camera(shot), index)
        }
        :remove_shot(which) => if not next.shots.is_empty() {
          (label, _) = next.shots.remove(Int(which) % next.shots.size)
          tab.click("Edit", in_row: label)
          tab.press("Remove the shot")
        }
        :crash => {
          kill()
          start([])
        }
      }

      has_no_length = next.mark(next.from).1 == next.mark(next.to).1
      expect tab.reply.status() == if has_no_length { 409 } else { 200 }
      if not has_no_length { model = next }
      expect_to_agree(model, ann, film, scene)
    }
  })
}
