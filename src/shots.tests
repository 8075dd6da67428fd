import tasks
import server/scenarios { Reply, TestClient }
import ./browser
import ./helpers {
  add_crew, new_film, shot_address, sign_up, status_of, submit, two_hander, with_server,
}

test "the page gives each shot's side, and each cut's verdict" with scenarios {
  with_server(() => {
    ann = sign_up("ann")
    scene = two_hander(ann, new_film(ann))
    for form in [
      "label=A&x=0&y=100&end_x=&end_y=&position=",  // as a browser sends blank inputs
      "label=B&x=200&y=100&end_x=200&end_y=-100",
      "label=C&x=0&y=-100",
      "label=D&x=0&y=100",
      "label=E&x=-100&y=0",
    ] {
      _ = submit(ann, "{scene}/shots", form)
    }

    tab = browser.open(ann, scene)
    expect tab.rows(["Shot", "Camera (cm)", "Side", "Cut to the next shot"]) == [
      "A | (0, 100) | left | OK: same side",
      "B | (200, 100) → (200, -100) | left → right | OK: the move carried it across",
      "C | (0, -100) | right | Crosses the axis",
      "D | (0, 100) | left | OK: a camera is on the axis",
      "E | (-100, 0) | neutral | ",
    ]

    expect tab.rows(["Walks and turn", ""]).all(cells => cells == " | Edit")
    expect tab.page().texts("strong.flagged") == ["1 flagged cut", "Crosses the axis"]
  })
}

test "the supervisor corrects and removes a shot, and the crew can't" with scenarios {
  with_server(() => {
    (ann, bo) = (sign_up("ann"), sign_up("bo"))
    film = new_film(ann)
    _ = add_crew(ann, film, "bo")
    scene = two_hander(ann, film)
    _ = submit(ann, "{scene}/shots", "label=A&x=0&y=100")
    _ = submit(ann, "{scene}/shots", "label=B&x=1&y=2&end_x=3&end_y=-4&position=1")
    expect bo.get(film).contains(">1 flagged cut<")
    expect bo.get(scene).body.count("<form") == 1  // to log out

    shot = shot_address(ann, scene, "B")
    expect bo.get(shot).status() == 403 and status_of(bo, "{shot}/delete") == 403
    for input in [`"x" value="1"`, `"y" value="2"`, `"end_x" value="3"`, `"end_y" value="-4"`] {
      expect ann.get(shot).body.contains(input)
    }

    expect status_of(ann, shot, "label=B&x=1&y=2&end_x=3") == 400
    expect status_of(ann, shot, "label=B&x=1&y=2&position=3") == 400
    _ = submit(ann, shot, "label=B2&x=1&y=2&position=2")
    expect ann.get(scene).contains("<td>2</td><td>B2</td><td>(1, 2)</td>")
    expect bo.get(film).contains("No flagged cuts")

    _ = submit(ann, "{shot}/delete")
    expect ann.get(shot).status() == 404 and not ann.get(scene).contains("B2")
  })
}

fn add_shot(client: TestClient, scene: Str, i: Int) -> Reply {
  client.with_header("idempotency-key", "key-{i}")
    .post("{scene}/shots", "label=S{i}&x=0&y=1", :form)
}

test "whatever fails, shots that are added at once are all kept, and a retry adds none twice"
    with scenarios {
  with_server(() => {
    ann = sign_up("ann")
    scene = two_hander(ann, new_film(ann))
    replies = simulate(() => tasks.map_index(3, i => add_shot(ann, scene, i)))

    saved = ann.get(scene)
    for i, reply in replies {
      if reply.end is :status(303) { expect saved.contains("<td>S{i}</td>") }
    }

    expect tasks.map_index(3, i => add_shot(ann, scene, i)).all(reply => reply.status() == 303)
    for i in 0..3 { expect ann.get(scene).body.count("<td>S{i}</td>") == 1 }
  })
}

test "an axis can't be drawn to a mark that's removed at the same time" with scenarios {
  with_server(() => {
    ann = sign_up("ann")
    scene = two_hander(ann, new_film(ann))
    _ = submit(ann, "{scene}/marks", "name=Sam&x=0&y=100")
    statuses = simulate(
      only: [],
      () => tasks.all(
        () => status_of(ann, "{scene}/axis", "from=Rick&to=Sam"),
        () => status_of(ann, "{scene}/marks/delete", "name=Sam"),
      ),
    )

    expect statuses == (303, 409) or statuses == (404, 303)
    expect ann.get(scene).contains("from Rick to Sam.") == (statuses.0 == 303)
  })
}

test "the forms for shots do what their labels say" with scenarios {
  with_server(() => {
    ann = sign_up("ann")
    var tab = browser.open(ann, two_hander(ann, new_film(ann)))
    columns: [Str] = ["Order", "Shot", "Camera (cm)", "Side", "Cut to the next shot"]
    tab.press("Add the shot", [("Shot", "A"), ("Camera x (cm)", "-5"), ("Camera y (cm)", "6")])
    tab.press("Add the shot", [
      ("Shot", "B"),
      ("Camera x (cm)", "-1"),
      ("Camera y (cm)", "2"),
      ("Moves to x", "3"),
      ("Moves to y", "-4"),
      ("Order", "1"),
    ])

    entered: List<Text> = [
      "1 | B | (-1, 2) → (3, -4) | left → right | Crosses the axis",
      "2 | A | (-5, 6) | left | ",
    ]
    expect tab.rows(columns) == entered

    // A shot's own form starts with all that it has, so saving that changes nothing.
    for label in ["A", "B"] {
      tab.click("Edit", in_row: label)
      tab.press("Save the shot")
      expect tab.rows(columns) == entered
    }

    tab.click("Edit", in_row: "B")
    tab.press("Save the shot", [("Moves to y", "7")])
    expect tab.rows(columns)[0] == "1 | B | (-1, 2) → (3, 7) | left | OK: same side"

    tab.click("Edit", in_row: "B")
    tab.press("Save the shot", [("Moves to x", ""), ("Moves to y", ""), ("Order", "2")])
    expect tab.rows(["Shot", "Camera (cm)"]) == ["A | (-5, 6)", "B | (-1, 2)"]

    tab.click("Edit", in_row: "B")
    tab.press("Remove the shot")
    expect tab.rows(["Shot"]) == ["A"]
  })
}
