// Worked examples of "Put it on the axis", and of the forecast that's beside that button.
import tasks
import server/scenarios { kill, start }
import ./browser
import ./helpers {
  add_crew, clean_scene, new_film, refusal_in, sign_up, status_of, submit, with_server,
}
import ./sample_scene { Cafe, cut_4 }

fn Cafe.put_on_axis(self, label: Str) {
  var tab = browser.open(@ann, @shot(label))
  tab.press("Put it on the axis")
  expect tab.path == @scene
}

fn Cafe.forecast(self, label: Str) -> Text {
  browser.open(@ann, @shot(label)).beside("Put it on the axis")
}

// Each shot's camera and side, as in "(20, 300) | left".
fn Cafe.cameras(self) -> List<Text> { @tab().rows(["Camera (cm)", "Side"]) }

test "a camera that's put on the axis clears its cut, for the crew too, and stays there"
    with scenarios {
  with_server(() => {
    (cafe, bo) = (Cafe(), sign_up("bo"))
    _ = add_crew(cafe.ann, cafe.film, "bo")
    events = bo.stream("{cafe.scene}/changes")
    expect events.next(2s).contains("changed")
    expected = cafe.cameras()[..4] + ["(20, 0) | neutral"]

    cafe.put_on_axis("1E")
    expect cafe.cameras() == expected and cafe.rows().is_empty()
    expect events.next(2s).contains("changed")
    expect browser.open(bo, cafe.scene).page().one("#live").texts("td").has("(20, 0)")

    expect submit(cafe.ann, "{cafe.shot("1E")}/neutral") == cafe.scene
    kill()
    start([])
    expect cafe.cameras() == expected
  })
}

test "a camera may go on the axis behind a character" with scenarios {
  with_server(() => {
    cafe = Cafe()
    cafe.put_on_axis("1B")
    expect cafe.cameras()[1] == "(-80, 0) | neutral" and cafe.rows() == [cut_4]
    cafe.post(cafe.shot("1E"), "label=1E5&x=20&y=300")
    expect cafe.rows() == ["Cafe,4,1D,190,-90,right,'1E5,20,300,left,Rick,Ilsa"]
  })
}

test "a camera goes on the line as its shot begins, and doesn't follow it later" with scenarios {
  with_server(() => {
    cafe = Cafe()
    cafe.walk("1C", "Ilsa", 0, 300)
    cafe.put_on_axis("1D")
    cafe.put_on_axis("1C")
    expect cafe.cameras()[2..4] == ["(280, 0) | neutral → right", "(0, -90) | neutral"]
    expect cafe.tab().rows(["Walks and turn"])[2] == "Ilsa walks to (0, 300)."

    cafe.post("{cafe.shot("1C")}/walks/delete", "name=Ilsa")
    expect cafe.cameras()[3] == "(0, -90) | right"
    expect cafe.rows() == ["Cafe,4,1D,0,-90,right,1E,20,300,left,Rick,Ilsa"]
  })
}

test "a camera move that's put on the axis keeps its end" with scenarios {
  with_server(() => {
    cafe = Cafe()
    cafe.post(cafe.shot("1D"), "label=1D&x=190&y=-90&end_x=150&end_y=-200")
    cafe.put_on_axis("1D")
    expect cafe.cameras()[3] == "(190, 0) → (150, -200) | neutral → right"
    expect cafe.rows() == ["Cafe,4,1D,150,-200,right,1E,20,300,left,Rick,Ilsa"]
  })
}

test "a camera goes on a slanted axis, even if the perpendicular lands between centimetres"
    with scenarios {
  with_server(() => {
    cafe = Cafe()
    cafe.post("{cafe.scene}/marks", "name=Ilsa&x=200&y=200")
    expect cafe.flags() == ["1", "2", "4"]
    cafe.put_on_axis("1E")
    expect cafe.cameras()[4] == "(160, 160) | neutral" and cafe.flags() == ["1", "2"]

    cafe.turn("1A", "Rick", "Sam")
    cafe.put_on_axis("1B")
    expect cafe.cameras()[1] == "(-32, -80) | neutral"
  })
}

test "putting a camera on the axis puts its form out of date, unless it was there" with scenarios {
  with_server(() => {
    cafe = Cafe()
    var form = browser.open(cafe.ann, cafe.shot("1E"))
    cafe.put_on_axis("1E")
    form.try_press("Save the shot", [("Shot", "1X")])
    expect form.reply.status() == 409
    expect cafe.tab().rows(["Shot", "Camera (cm)"])[4] == "1E | (20, 0)"

    cafe.put_on_axis("1E")
    form.press("Save the shot", [("Shot", "1X")])
    expect form.rows(["Shot", "Camera (cm)"])[4] == "1X | (20, 0)"
  })
}

test "a press goes wholly before or after a typed edit and a walk that are made at the same time"
    with scenarios {
  with_server(() => {
    cafe = Cafe()
    (earlier, shot) = (cafe.shot("1C"), cafe.shot("1E"))
    statuses = simulate(
      only: [],
      () => tasks.all(
        () => status_of(cafe.ann, "{shot}/neutral"),
        () => status_of(cafe.ann, shot, "label=1X&x=70&y=80&end_x=5&end_y=6"),
        () => status_of(cafe.ann, "{earlier}/walks", "name=Ilsa&x=0&y=300"),
      ),
    )

    expect statuses == (303, 303, 303)
    rows = cafe.tab().rows(["Shot", "Camera (cm)", "Walks and turn"])
    expect rows[2] == "1C | (280, -60) | Ilsa walks to (0, 300)."
    expect ["(70, 80)", "(70, 0)", "(0, 80)"].any(start => rows[4] == "1X | {start} → (5, 6) | ")
  })
}

test "only the supervisor can put a camera on the axis, and only if its shot is there"
    with scenarios {
  with_server(() => {
    (cafe, bo, cy) = (Cafe(), sign_up("bo"), sign_up("cy"))
    _ = add_crew(cafe.ann, cafe.film, "bo")
    (shot, before) = (cafe.shot("1E"), cafe.html())
    expect [bo, cy].map(client => status_of(client, "{shot}/neutral")) == [403, 404]
    expect cafe.html() == before

    cafe.post("{shot}/delete")
    without_it = cafe.html()
    expect status_of(cafe.ann, "{shot}/neutral") == 404 and cafe.html() == without_it
  })
}

test "a camera can't be put on an axis that isn't drawn" with scenarios {
  with_server(() => {
    cafe = Cafe(has_axis: false)
    before = cafe.html()
    reply = cafe.ann.post("{cafe.shot("1E")}/neutral", "", :form)
    expect reply.status() == 409 and refusal_in(reply).starts_with("Draw the scene's axis")
    expect status_of(cafe.ann, "{cafe.scene}/shots/none/neutral") == 404
    expect cafe.html() == before
  })
}

// Just Rick and Ilsa, with 1A at (50, 100) and 1B at (150, 200).
fn two_shot_cafe() -> Cafe {
  ann = sign_up("ann")
  film = new_film(ann)
  Cafe { ann, film, scene: clean_scene(ann, film) }
}

test "a shot's page says where a press would take its camera, by the line as it begins"
    with scenarios {
  with_server(() => {
    cafe = two_shot_cafe()
    expect cafe.forecast("1B") == "The saved camera would go to (150, 0), 200 cm away."

    cafe.walk("1A", "Ilsa", 0, 200)
    expect cafe.forecast("1B")
      == "The saved camera would go to (0, 200), 150 cm away. Ilsa stands there as the shot begins."
    expect cafe.forecast("1A") == "The saved camera would go to (50, 0), 100 cm away."
    cafe.put_on_axis("1B")
    expect cafe.cameras()[1] == "(0, 200) | neutral"
    expect cafe.forecast("1B") == "The saved camera is already on the line as the shot begins."
  })
}

test "a shot's page warns of a long way to a slanted line, and of everyone who stands there"
    with scenarios {
  with_server(() => {
    cafe = two_shot_cafe()
    cafe.post("{cafe.scene}/marks", "name=Ilsa&x=317&y=140")
    cafe.post("{cafe.scene}/shots", "label=1C&x=158&y=70")
    way = "The saved camera would go to (0, 0), 173 cm away."
    expect cafe.forecast("1C") == "{way} Rick stands there as the shot begins."
    cafe.post("{cafe.scene}/marks", "name=<Sam>&x=0&y=0")
    expect cafe.forecast("1C") == "{way} Rick and <Sam> stand there as the shot begins."
    cafe.put_on_axis("1C")
    expect cafe.cameras()[2] == "(0, 0) | neutral"

    cafe.post("{cafe.scene}/marks", "name=Ilsa&x=173&y=101")
    cafe.post("{cafe.scene}/shots", "label=1D&x=-260&y=-152")
    expect cafe.forecast("1D") == "The saved camera would go to (-346, -202), 99 cm away."
  })
}

test "a shot's page says if there's no axis to put its camera on" with scenarios {
  with_server(() => {
    cafe = Cafe(has_axis: false)
    expect cafe.forecast("1A") == "There's no axis yet to put it on."
  })
}
