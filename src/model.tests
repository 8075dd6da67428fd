// Compares the whole server, from its forms to its sheet, with a plain model of the spec. The model
// calls none of the program's code.
import server/scenarios { kill, start }
import ./helpers { shot_address, sign_up, status_of, submit, two_hander, with_server }

// On so small a floor, cameras often stand exactly on the axis, and marks often meet.
type Coordinate = Int where -2 <= it <= 2
data Spot { x: Coordinate, y: Coordinate }
data Take { start: Spot, end: Spot? }
type Character = rick | ilsa | sam

type Edit =
  | place(Character, Spot)
  | draw_axis(Character, Character)
  | add_shot(Take, u8)
  | move_shot(Take, u8, u8)
  | remove_shot(u8)
  | crash

type Takes = List<Take> where 2 <= it.size <= 6
type Edits = List<Edit> where it.size <= 10

// Whether a camera sees `a` to the left of `b`, or none if it sees them in line.
fn sees_on_left(camera: Spot, a: Spot, b: Spot) -> Bool? {
  (ax, ay, bx, by) = (a.x - camera.x, a.y - camera.y, b.x - camera.x, b.y - camera.y)
  if bx * ay == by * ax { none } else { bx * ay > by * ax }
}

// The cuts at which the two characters swap places on screen.
fn expected_flags(a: Spot, b: Spot, shots: [(Text, Take)]) -> List<Text> {
  var flags = List<Text>()
  for i in 1..shots.size {
    (outgoing, incoming) = (shots[i - 1], shots[i])
    before = sees_on_left(outgoing.1.end else outgoing.1.start, a, b) else continue
    after = sees_on_left(incoming.1.start, a, b) else continue
    if before != after { flags.push("{i} {outgoing.0} {incoming.0}") }
  }

  flags
}

// The sheet may put quotes around any cell. None of these has a comma.
fn exported_flags(sheet: Str) -> List<Text> {
  sheet.replace(`"`, "").lines()[1..].map(line => {
    cells = line.split(',').list()
    "{cells[1]} {cells[2]} {cells[6]}"
  })
}

fn shot_form(label: Str, shot: Take, index: Int) -> Text {
  end = if shot.end is some(spot) { "&end_x={spot.x}&end_y={spot.y}" } else { "" }
  "label={label}&x={shot.start.x}&y={shot.start.y}{end}&position={index + 1}"
}

test "after any edits, the sheet has just the cuts that swap the characters on screen" (
  takes: Takes,
  edits: Edits,
) with scenarios {
  set_time_limit(120s)
  with_server(() => {
    ann = sign_up("ann")
    film = submit(ann, "/productions", "title=Rope")
    scene = two_hander(ann, film)
    var marks = [Spot { x: -1, y: 0 }, Spot { x: 1, y: 1 }, Spot { x: 0, y: -2 }]
    for who in Character.all {
      _ = submit(
        ann,
        "{scene}/marks",
        "name={who.name}&x={marks[Int(who)].x}&y={marks[Int(who)].y}",
      )
    }

    var from = Int(Character.rick), to = Int(Character.ilsa), shots = List<(Text, Take)>()
    for step, change in takes.map(shot => Edit.add_shot(shot, 0)) + edits {
      match change {
        :place(who, spot) => {
          var moved = marks
          moved[Int(who)] = spot
          status = status_of(ann, "{scene}/marks", "name={who.name}&x={spot.x}&y={spot.y}")
          expect status == if moved[from] == moved[to] { 409 } else { 303 }
          if status == 303 { marks = moved }
        }
        :draw_axis(a, b) => {
          status = status_of(ann, "{scene}/axis", "from={a.name}&to={b.name}")
          expect status == if marks[Int(a)] == marks[Int(b)] { 409 } else { 303 }
          if status == 303 { (from, to) = (Int(a), Int(b)) }
        }
        :add_shot(shot, place) => {
          index = Int(place) % (shots.size + 1)
          _ = submit(ann, "{scene}/shots", shot_form("S{step}", shot, index))
          shots.insert(index, ("S{step}", shot))
        }
        :move_shot(shot, which, place) => if not shots.is_empty() {
          index = Int(place) % shots.size
          (label, _) = shots.remove(Int(which) % shots.size)
          _ = submit(ann, shot_address(ann, scene, label), shot_form(label, shot, index))
          shots.insert(index, (label, shot))
        }
        :remove_shot(which) => if not shots.is_empty() {
          (label, _) = shots.remove(Int(which) % shots.size)
          _ = submit(ann, "{shot_address(ann, scene, label)}/delete")
        }
        :crash => {
          kill()
          start([])
        }
      }

      expected = expected_flags(marks[from], marks[to], shots)
      expect exported_flags(ann.get("{film}/flags.csv").body) == expected
      expect ann.get(scene).body.count("Crosses the axis") == expected.size
    }
  })
}
