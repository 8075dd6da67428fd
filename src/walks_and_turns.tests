// Worked examples of how walks and turns change the line, the flags and the diagrams.
import server/scenarios { kill, start }
import ./axis { at }
import ./browser
import ./helpers { add_crew, refusal_in, sign_up, status_of, with_server }
import ./picture { Plan, expect_to_show }
import ./sample_scene { Cafe, cameras, cut_4, ilsa, rick, sam }

fn Cafe.expect_conflict(self, path: Str, form: Str, naming: Str) {
  before = @html()
  reply = @ann.post(path, form, :form)
  expect reply.status() == 409 and refusal_in(reply).contains("shot {naming} ")
  expect @html() == before
}

fn Cafe.verdicts(self) -> List<Text> { @tab().rows(["Cut to the next shot"]) }

test "a walk takes the line with it, and has its own diagram" with scenarios {
  with_server(() => {
    cafe = Cafe()
    expect cafe.rows() == [cut_4]
    cafe.walk("1C", "Ilsa", 0, 300)
    expect cafe.rows().is_empty()

    [opening, later] = cafe.tab().page().all("svg") else panic("the page has two diagrams")
    expect_to_show(opening, Plan {
      marks: [("Rick", rick), ("Ilsa", ilsa), ("Sam", sam)],
      axis: (rick, ilsa),
      shots: cameras[..3],
      jumps: [],
    })

    expect_to_show(later, Plan {
      marks: [("Rick", rick), ("Ilsa", at(0, 300)), ("Sam", sam)],
      axis: (rick, at(0, 300)),
      shots: cameras[2..],
      jumps: [],
      walks: [(ilsa, at(0, 300))],
    })

    cafe.walk("1B", "Ilsa", 0, 300)
    expect cafe.tab().rows(["Side"])[1] == "right → left"
    expect cafe.rows() == ["Cafe,2,1B,-80,-60,left,1C,280,-60,right,Rick,Ilsa"]
    expect cafe.tab().page().all("svg").map(svg => svg.all("line.jump").size) == [0, 1, 0]
  })
}

test "a turn gives the line to other characters" with scenarios {
  with_server(() => {
    cafe = Cafe()
    cafe.turn("1D", "Ilsa", "Sam")
    expect cafe.rows().is_empty()
    expect cafe.tab().rows(["Side"])[3] == "right → left" and cafe.verdicts()[3] == "OK: same side"

    cafe.turn("1C", "Ilsa", "Sam")
    expect cafe.rows() == ["Cafe,3,1C,280,-60,right,1D,190,-90,left,Ilsa,Sam"]
    flags = browser.open(cafe.ann, "{cafe.scene}/flags").page()
    expect flags.text().contains("the axis runs from Ilsa to Sam.")
    expect not flags.text().contains("Rick")
    expect_to_show(flags.one("svg"), Plan {
      marks: [("Ilsa", ilsa), ("Sam", sam)],
      axis: (ilsa, sam),
      shots: cameras[2..4],
      jumps: [(at(280, -60), at(190, -90))],
    })

    cafe.post("{cafe.shot("1C")}/turn/delete")
    expect cafe.rows().is_empty()
    expect status_of(cafe.ann, "{cafe.shot("1C")}/turn/delete") == 404
  })
}

test "a centimetre of a walk decides a cut, and a camera move still excuses it" with scenarios {
  with_server(() => {
    cafe = Cafe()
    cafe.walk("1D", "Ilsa", 2, 30)
    expect cafe.tab().rows(["Side"])[4] == "neutral" and cafe.rows().is_empty()
    cafe.walk("1D", "Ilsa", 3, 30)
    expect cafe.tab().rows(["Walks and turn"])[3] == "Ilsa walks to (3, 30)."
    expect cafe.rows() == [cut_4]
    cafe.post(cafe.shot("1D"), "label=1D&x=190&y=-90&end_x=-100&end_y=100")
    expect cafe.rows().is_empty() and cafe.verdicts()[3] == "OK: the move carried it across"
  })
}

test "changing the opening leaves a turn as it was entered" with scenarios {
  with_server(() => {
    cafe = Cafe()
    cafe.turn("1D", "Ilsa", "Sam")
    cafe.post("{cafe.scene}/axis", "from=Rick&to=Sam")
    redrawn: List<Text> = [
      "Cafe,1,1A,100,-400,right,1B,-80,-60,left,Rick,Sam",
      "Cafe,2,1B,-80,-60,left,1C,280,-60,right,Rick,Sam",
    ]
    expect cafe.rows() == redrawn
    cafe.post("{cafe.scene}/marks", "name=Sam&x=300&y=250")
    expect cafe.rows() == redrawn + ["Cafe,4,1D,190,-90,right,1E,20,300,left,Ilsa,Sam"]
  })
}

test "an edit that would put the line's characters on one spot names the shot" with scenarios {
  with_server(() => {
    cafe = Cafe()
    shot = cafe.shot("1B")
    cafe.expect_conflict("{shot}/walks", "name=Ilsa&x=0&y=0", naming: "1B")
    cafe.walk("1B", "Ilsa", 0, 300)
    cafe.walk("1D", "Rick", 200, 0)
    expect cafe.flags() == ["2", "4"]
    cafe.expect_conflict("{shot}/delete", "", naming: "1D")
    cafe.expect_conflict("{shot}/walks/delete", "name=Ilsa", naming: "1D")
    cafe.expect_conflict(shot, "label=1B&x=-80&y=-60&position=5", naming: "1D")
    cafe.expect_conflict("{cafe.scene}/marks", "name=Rick&x=0&y=300", naming: "1B")
  })
}

test "a walk stays with its shot, and doesn't put its form out of date" with scenarios {
  with_server(() => {
    cafe = Cafe()
    shot = cafe.shot("1C")
    var form = browser.open(cafe.ann, shot)
    cafe.walk("1C", "Ilsa", 0, 300)
    form.press("Save the shot", [("Shot", "1X"), ("Order", "1")])
    first_row = "1X | Ilsa walks to (0, 300)."
    expect form.rows(["Shot", "Walks and turn"])[0] == first_row and cafe.flags() == ["2", "3"]

    cafe.post(shot, "label=1X&x=280&y=-60")
    kill()
    start([])
    expect cafe.tab().rows(["Shot", "Walks and turn"])[0] == first_row
    expect cafe.flags() == ["2", "3"]
    cafe.post("{shot}/delete")
    expect cafe.rows() == ["Cafe,3,1D,190,-90,right,1E,20,300,left,Rick,Ilsa"]
  })
}

test "a bystander's walk holds their mark, and the crew can only watch it" with scenarios {
  with_server(() => {
    (cafe, bo, cy) = (Cafe(), sign_up("bo"), sign_up("cy"))
    _ = add_crew(cafe.ann, cafe.film, "bo")
    events = bo.stream("{cafe.scene}/changes")
    expect events.next(2s).contains("changed")
    cafe.walk("1A", "sam", 0, -300)
    expect cafe.rows() == [cut_4] and events.next(2s).contains("changed")
    live = browser.open(bo, cafe.scene).page().one("#live")
    expect live.text().contains("Sam walks to (0, -300).")

    shot = cafe.shot("1A")
    cafe.expect_conflict("{cafe.scene}/marks/delete", "name=Sam", naming: "1A")
    expect status_of(cafe.ann, "{shot}/walks", "name=Louis&x=0&y=0") == 404
    for route in ["walks", "walks/delete", "turn", "turn/delete"] {
      form = "name=Sam&x=1&y=1&from=Ilsa&to=Sam"
      expect [bo, cy].map(client => status_of(client, "{shot}/{route}", form)) == [403, 404]
    }

    cafe.post("{shot}/walks/delete", "name=Sam")
    cafe.post("{cafe.scene}/marks/delete", "name=Sam")
  })
}

test "a scene with no axis takes a walk, but not a turn" with scenarios {
  with_server(() => {
    cafe = Cafe(has_axis: false)
    expect status_of(cafe.ann, "{cafe.shot("1D")}/turn", "from=Ilsa&to=Sam") == 409
    cafe.walk("1C", "Ilsa", 0, 300)
    expect cafe.rows() == ["Cafe,not judged: no axis,,,,,,,,,,"]
    cafe.post("{cafe.scene}/axis", "from=Rick&to=Ilsa")
    expect cafe.rows().is_empty()
  })
}
