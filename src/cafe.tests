// Worked examples, which each start from the same scene.
import tasks
import server/scenarios { TestClient, kill, start }
import ./axis { Camera, at }
import ./browser { Tab }
import ./helpers {
  add_crew, empty_scene, refusal_in, rows_in, scene_html, shot_address, sign_up, status_of, submit,
  with_server,
}
import ./picture { Plan, expect_to_show }

const rick = at(0, 0)
const ilsa = at(200, 0)
const sam = at(100, 250)

const cameras: List<(Text, Camera)> = [
  ("1A", Camera { start: at(100, -400) }),
  ("1B", Camera { start: at(-80, -60) }),
  ("1C", Camera { start: at(280, -60) }),
  ("1D", Camera { start: at(190, -90) }),
  ("1E", Camera { start: at(20, 300) }),
]

const cut_4: Text = "Cafe,4,1D,190,-90,right,1E,20,300,left,Rick,Ilsa"

data Cafe { ann: TestClient, film: Text, scene: Text }

fn Cafe.new(has_axis: Bool = true) -> Cafe {
  ann = sign_up("ann")
  film = submit(ann, "/productions", "title=Casablanca")
  scene = empty_scene(ann, film)
  for (name, mark) in [("Rick", rick), ("Ilsa", ilsa), ("Sam", sam)] {
    _ = submit(ann, "{scene}/marks", "name={name}&x={mark.x}&y={mark.y}")
  }

  if has_axis { _ = submit(ann, "{scene}/axis", "from=Rick&to=Ilsa") }
  for (label, camera) in cameras {
    _ = submit(ann, "{scene}/shots", "label={label}&x={camera.start.x}&y={camera.start.y}")
  }

  Cafe { ann, film, scene }
}

fn Cafe.shot(self, label: Str) -> Text { shot_address(@ann, @scene, label) }

fn Cafe.post(self, path: Str, form: Str = "") { _ = submit(@ann, path, form) }

fn Cafe.walk(self, label: Str, name: Str, x: Int, y: Int) {
  @post("{@shot(label)}/walks", "name={name}&x={x}&y={y}")
}

fn Cafe.turn(self, label: Str, from: Str, to: Str) {
  @post("{@shot(label)}/turn", "from={from}&to={to}")
}

fn Cafe.put_on_axis(self, label: Str) {
  var tab = browser.open(@ann, @shot(label))
  tab.press("Put it on the axis")
  expect tab.path == @scene
}

fn Cafe.expect_conflict(self, path: Str, form: Str, naming: Str) {
  before = @html()
  reply = @ann.post(path, form, :form)
  expect reply.status() == 409 and refusal_in(reply).contains("shot {naming} ")
  expect @html() == before
}

fn Cafe.html(self) -> Text { scene_html(@ann, @scene) }

fn Cafe.tab(self) -> Tab { browser.open(@ann, @scene) }

fn Cafe.rows(self) -> List<Text> {
  sheet = @ann.get("{@scene}/flags.csv")
  expect @ann.get("{@film}/flags.csv").body == sheet.body
  rows_in(sheet)
}

fn Cafe.flags(self) -> List<Text> { @rows().map(row => copy row.split(',').list()[1]) }

// Each shot's camera and side, as in "(20, 300) | left".
fn Cafe.cameras(self) -> List<Text> { @tab().rows(["Camera (cm)", "Side"]) }

fn Cafe.verdicts(self) -> List<Text> { @tab().rows(["Cut to the next shot"]) }

test "a walk takes the line with it, and has its own diagram" with scenarios {
  with_server(() => {
    cafe = Cafe()
    expect cafe.rows() == [cut_4]
    cafe.walk("1C", "Ilsa", 0, 300)
    expect cafe.rows().is_empty()

    [opening, later] = cafe.tab().page().all("svg") else panic("the page has two diagrams")
    expect_to_show(opening, Plan {
      marks: [("Rick", rick), ("Ilsa", ilsa), ("Sam", sam)],
      axis: (rick, ilsa),
      shots: cameras[..3],
      jumps: [],
    })

    expect_to_show(later, Plan {
      marks: [("Rick", rick), ("Ilsa", at(0, 300)), ("Sam", sam)],
      axis: (rick, at(0, 300)),
      shots: cameras[2..],
      jumps: [],
      walks: [(ilsa, at(0, 300))],
    })

    cafe.walk("1B", "Ilsa", 0, 300)
    expect cafe.tab().rows(["Side"])[1] == "right → left"
    expect cafe.rows() == ["Cafe,2,1B,-80,-60,left,1C,280,-60,right,Rick,Ilsa"]
    expect cafe.tab().page().all("svg").map(svg => svg.all("line.jump").size) == [0, 1, 0]
  })
}

test "a turn gives the line to other characters" with scenarios {
  with_server(() => {
    cafe = Cafe()
    cafe.turn("1D", "Ilsa", "Sam")
    expect cafe.rows().is_empty()
    expect cafe.tab().rows(["Side"])[3] == "right → left" and cafe.verdicts()[3] == "OK: same side"

    cafe.turn("1C", "Ilsa", "Sam")
    expect cafe.rows() == ["Cafe,3,1C,280,-60,right,1D,190,-90,left,Ilsa,Sam"]
    flags = browser.open(cafe.ann, "{cafe.scene}/flags").page()
    expect flags.text().contains("the axis runs from Ilsa to Sam.")
    expect not flags.text().contains("Rick")
    expect_to_show(flags.one("svg"), Plan {
      marks: [("Ilsa", ilsa), ("Sam", sam)],
      axis: (ilsa, sam),
      shots: cameras[2..4],
      jumps: [(at(280, -60), at(190, -90))],
    })

    cafe.post("{cafe.shot("1C")}/turn/delete")
    expect cafe.rows().is_empty()
    expect status_of(cafe.ann, "{cafe.shot("1C")}/turn/delete") == 404
  })
}

test "a centimetre of a walk decides a cut, and a camera move still excuses it" with scenarios {
  with_server(() => {
    cafe = Cafe()
    cafe.walk("1D", "Ilsa", 2, 30)
    expect cafe.tab().rows(["Side"])[4] == "neutral" and cafe.rows().is_empty()
    cafe.walk("1D", "Ilsa", 3, 30)
    expect cafe.tab().rows(["Walks and turn"])[3] == "Ilsa walks to (3, 30)."
    expect cafe.rows() == [cut_4]
    cafe.post(cafe.shot("1D"), "label=1D&x=190&y=-90&end_x=-100&end_y=100")
    expect cafe.rows().is_empty() and cafe.verdicts()[3] == "OK: the move carried it across"
  })
}

test "changing the opening leaves a turn as it was entered" with scenarios {
  with_server(() => {
    cafe = Cafe()
    cafe.turn("1D", "Ilsa", "Sam")
    cafe.post("{cafe.scene}/axis", "from=Rick&to=Sam")
    redrawn: List<Text> = [
      "Cafe,1,1A,100,-400,right,1B,-80,-60,left,Rick,Sam",
      "Cafe,2,1B,-80,-60,left,1C,280,-60,right,Rick,Sam",
    ]
    expect cafe.rows() == redrawn
    cafe.post("{cafe.scene}/marks", "name=Sam&x=300&y=250")
    expect cafe.rows() == redrawn + ["Cafe,4,1D,190,-90,right,1E,20,300,left,Ilsa,Sam"]
  })
}

test "an edit that would put the line's characters on one spot names the shot" with scenarios {
  with_server(() => {
    cafe = Cafe()
    shot = cafe.shot("1B")
    cafe.expect_conflict("{shot}/walks", "name=Ilsa&x=0&y=0", naming: "1B")
    cafe.walk("1B", "Ilsa", 0, 300)
    cafe.walk("1D", "Rick", 200, 0)
    expect cafe.flags() == ["2", "4"]
    cafe.expect_conflict("{shot}/delete", "", naming: "1D")
    cafe.expect_conflict("{shot}/walks/delete", "name=Ilsa", naming: "1D")
    cafe.expect_conflict(shot, "label=1B&x=-80&y=-60&position=5", naming: "1D")
    cafe.expect_conflict("{cafe.scene}/marks", "name=Rick&x=0&y=300", naming: "1B")
  })
}

test "a walk stays with its shot, and doesn't put its form out of date" with scenarios {
  with_server(() => {
    cafe = Cafe()
    shot = cafe.shot("1C")
    var form = browser.open(cafe.ann, shot)
    cafe.walk("1C", "Ilsa", 0, 300)
    form.press("Save the shot", [("Shot", "1X"), ("Order", "1")])
    first_row = "1X | Ilsa walks to (0, 300)."
    expect form.rows(["Shot", "Walks and turn"])[0] == first_row and cafe.flags() == ["2", "3"]

    cafe.post(shot, "label=1X&x=280&y=-60")
    kill()
    start([])
    expect cafe.tab().rows(["Shot", "Walks and turn"])[0] == first_row
    expect cafe.flags() == ["2", "3"]
    cafe.post("{shot}/delete")
    expect cafe.rows() == ["Cafe,3,1D,190,-90,right,1E,20,300,left,Rick,Ilsa"]
  })
}

test "a bystander's walk holds their mark, and the crew can only watch it" with scenarios {
  with_server(() => {
    (cafe, bo, cy) = (Cafe(), sign_up("bo"), sign_up("cy"))
    _ = add_crew(cafe.ann, cafe.film, "bo")
    events = bo.stream("{cafe.scene}/changes")
    expect events.next(2s).contains("changed")
    cafe.walk("1A", "sam", 0, -300)
    expect cafe.rows() == [cut_4] and events.next(2s).contains("changed")
    live = browser.open(bo, cafe.scene).page().one("#live")
    expect live.text().contains("Sam walks to (0, -300).")

    shot = cafe.shot("1A")
    cafe.expect_conflict("{cafe.scene}/marks/delete", "name=Sam", naming: "1A")
    expect status_of(cafe.ann, "{shot}/walks", "name=Louis&x=0&y=0") == 404
    for route in ["walks", "walks/delete", "turn", "turn/delete"] {
      form = "name=Sam&x=1&y=1&from=Ilsa&to=Sam"
      expect [bo, cy].map(client => status_of(client, "{shot}/{route}", form)) == [403, 404]
    }

    cafe.post("{shot}/walks/delete", "name=Sam")
    cafe.post("{cafe.scene}/marks/delete", "name=Sam")
  })
}

test "a scene with no axis takes a walk, but not a turn" with scenarios {
  with_server(() => {
    cafe = Cafe(has_axis: false)
    expect status_of(cafe.ann, "{cafe.shot("1D")}/turn", "from=Ilsa&to=Sam") == 409
    cafe.walk("1C", "Ilsa", 0, 300)
    expect cafe.rows() == ["Cafe,not judged: no axis,,,,,,,,,,"]
    cafe.post("{cafe.scene}/axis", "from=Rick&to=Ilsa")
    expect cafe.rows().is_empty()
  })
}

test "a camera that's put on the axis clears its cut, for the crew too, and stays there"
    with scenarios {
  with_server(() => {
    (cafe, bo) = (Cafe(), sign_up("bo"))
    _ = add_crew(cafe.ann, cafe.film, "bo")
    events = bo.stream("{cafe.scene}/changes")
    expect events.next(2s).contains("changed")
    expected = cafe.cameras()[..4] + ["(20, 0) | neutral"]

    cafe.put_on_axis("1E")
    expect cafe.cameras() == expected and cafe.rows().is_empty()
    expect events.next(2s).contains("changed")
    expect browser.open(bo, cafe.scene).page().one("#live").texts("td").has("(20, 0)")

    expect submit(cafe.ann, "{cafe.shot("1E")}/neutral") == cafe.scene
    kill()
    start([])
    expect cafe.cameras() == expected
  })
}

test "a camera may go on the axis behind a character" with scenarios {
  with_server(() => {
    cafe = Cafe()
    cafe.put_on_axis("1B")
    expect cafe.cameras()[1] == "(-80, 0) | neutral" and cafe.rows() == [cut_4]
    cafe.post(cafe.shot("1E"), "label=1E5&x=20&y=300")
    expect cafe.rows() == ["Cafe,4,1D,190,-90,right,'1E5,20,300,left,Rick,Ilsa"]
  })
}

test "a camera goes on the line as its shot begins, and doesn't follow it later" with scenarios {
  with_server(() => {
    cafe = Cafe()
    cafe.walk("1C", "Ilsa", 0, 300)
    cafe.put_on_axis("1D")
    cafe.put_on_axis("1C")
    expect cafe.cameras()[2..4] == ["(280, 0) | neutral → right", "(0, -90) | neutral"]
    expect cafe.tab().rows(["Walks and turn"])[2] == "Ilsa walks to (0, 300)."

    cafe.post("{cafe.shot("1C")}/walks/delete", "name=Ilsa")
    expect cafe.cameras()[3] == "(0, -90) | right"
    expect cafe.rows() == ["Cafe,4,1D,0,-90,right,1E,20,300,left,Rick,Ilsa"]
  })
}

test "a camera move that's put on the axis keeps its end" with scenarios {
  with_server(() => {
    cafe = Cafe()
    cafe.post(cafe.shot("1D"), "label=1D&x=190&y=-90&end_x=150&end_y=-200")
    cafe.put_on_axis("1D")
    expect cafe.cameras()[3] == "(190, 0) → (150, -200) | neutral → right"
    expect cafe.rows() == ["Cafe,4,1D,150,-200,right,1E,20,300,left,Rick,Ilsa"]
  })
}

test "a camera goes on a slanted axis, even if the perpendicular lands between centimetres"
    with scenarios {
  with_server(() => {
    cafe = Cafe()
    cafe.post("{cafe.scene}/marks", "name=Ilsa&x=200&y=200")
    expect cafe.flags() == ["1", "2", "4"]
    cafe.put_on_axis("1E")
    expect cafe.cameras()[4] == "(160, 160) | neutral" and cafe.flags() == ["1", "2"]

    cafe.turn("1A", "Rick", "Sam")
    cafe.put_on_axis("1B")
    expect cafe.cameras()[1] == "(-32, -80) | neutral"
  })
}

test "putting a camera on the axis puts its form out of date, unless it was there" with scenarios {
  with_server(() => {
    cafe = Cafe()
    var form = browser.open(cafe.ann, cafe.shot("1E"))
    cafe.put_on_axis("1E")
    form.try_press("Save the shot", [("Shot", "1X")])
    expect form.reply.status() == 409
    expect cafe.tab().rows(["Shot", "Camera (cm)"])[4] == "1E | (20, 0)"

    cafe.put_on_axis("1E")
    form.press("Save the shot", [("Shot", "1X")])
    expect form.rows(["Shot", "Camera (cm)"])[4] == "1X | (20, 0)"
  })
}

test "a press goes wholly before or after a typed edit and a walk that are made at the same time"
    with scenarios {
  with_server(() => {
    cafe = Cafe()
    (earlier, shot) = (cafe.shot("1C"), cafe.shot("1E"))
    statuses = simulate(
      only: [],
      () => tasks.all(
        () => status_of(cafe.ann, "{shot}/neutral"),
        () => status_of(cafe.ann, shot, "label=1X&x=70&y=80&end_x=5&end_y=6"),
        () => status_of(cafe.ann, "{earlier}/walks", "name=Ilsa&x=0&y=300"),
      ),
    )

    expect statuses == (303, 303, 303)
    rows = cafe.tab().rows(["Shot", "Camera (cm)", "Walks and turn"])
    expect rows[2] == "1C | (280, -60) | Ilsa walks to (0, 300)."
    expect ["(70, 80)", "(70, 0)", "(0, 80)"].any(start => rows[4] == "1X | {start} → (5, 6) | ")
  })
}

test "only the supervisor can put a camera on the axis, and only if its shot is there"
    with scenarios {
  with_server(() => {
    (cafe, bo, cy) = (Cafe(), sign_up("bo"), sign_up("cy"))
    _ = add_crew(cafe.ann, cafe.film, "bo")
    (shot, before) = (cafe.shot("1E"), cafe.html())
    expect [bo, cy].map(client => status_of(client, "{shot}/neutral")) == [403, 404]
    expect cafe.html() == before

    cafe.post("{shot}/delete")
    without_it = cafe.html()
    expect status_of(cafe.ann, "{shot}/neutral") == 404 and cafe.html() == without_it
  })
}

test "a camera can't be put on an axis that isn't drawn" with scenarios {
  with_server(() => {
    cafe = Cafe(has_axis: false)
    before = cafe.html()
    reply = cafe.ann.post("{cafe.shot("1E")}/neutral", "", :form)
    expect reply.status() == 409 and refusal_in(reply).starts_with("Draw the scene's axis")
    expect status_of(cafe.ann, "{cafe.scene}/shots/none/neutral") == 404
    expect cafe.html() == before
  })
}
