import tasks
import server/scenarios
import ./axis { at }
import ./browser
import ./helpers {
  crossed_scene, new_film, refusal_in, scene_html, shot_address, sign_up, status_of, submit,
  try_walking, with_server,
}

test "the forms for walks and turns do what their labels say" with scenarios {
  with_server(() => {
    ann = sign_up("ann")
    odd = `O'Hara & "Zoë" <2>`
    var tab = browser.open(ann, crossed_scene(ann, new_film(ann), other: odd))
    for (name, to) in [("Rick", at(1, 2)), (odd, at(3, -4)), ("Rick", at(5, 6))] {
      tab.click("Edit", in_row: "1B")
      try_walking(edit tab, name, to)
      expect tab.reply.status() == 200
    }

    tab.click("Edit", in_row: "1B")
    tab.press("Set the turn", [("From", odd), ("To", "Rick")])
    listed: List<Text> = [
      "Rick walks to (5, 6).",
      "{odd} walks to (3, -4).",
      "The axis turns to run from {odd} to Rick.",
    ]
    expect tab.rows(["Walks and turn"]) == ["", listed.join(" ")]

    // The menus start at the turn that's there.
    tab.click("Edit", in_row: "1B")
    tab.press("Set the turn")
    tab.click("Edit", in_row: "1B")
    expect tab.page().all("tr").map(row => copy row.texts("td")[0]) == listed

    tab.press("Remove the walk", in_row: listed[1])
    expect tab.rows(["Walks and turn"]) == ["", "{listed[0]} {listed[2]}"]
    tab.click("Edit", in_row: "1B")
    tab.press("Remove the turn")
    expect tab.rows(["Walks and turn"]) == ["", listed[0]]
  })
}

test "a shot's page offers no turn until the axis is drawn" with scenarios {
  with_server(() => {
    ann = sign_up("ann")
    has_axis = each(false, true)
    tab = browser.open(
      ann,
      shot_address(ann, crossed_scene(ann, new_film(ann), has_axis: has_axis), "1A"),
    )
    expect tab.reply.contains("Set the walk") and tab.reply.contains("Set the turn") == has_axis
  })
}

test "a bad walk or turn is refused with a reason, and changes nothing" with scenarios {
  with_server(() => {
    ann = sign_up("ann")
    scene = crossed_scene(ann, new_film(ann))
    shot = shot_address(ann, scene, "1A")
    label = `<b>{shot}&`
    _ = submit(ann, shot, "label={label.percent_encode()}&x=0&y=0")
    before = scene_html(ann, scene)
    for (path, form, status) in [
      ("{shot}/walks", "name=Rick&x=1000001&y=0", 400),
      ("{shot}/walks", "name=Rick&x=1", 400),
      ("{shot}/walks/delete", "name=Rick", 404),
      ("{shot}/turn", "from=Rick", 400),
      ("{shot}/turn", "from=Rick&to=Sam", 404),
      ("{shot}/turn/delete", "", 404),
      ("{scene}/shots/none/walks", "name=Rick&x=1&y=1", 404),
      ("{scene}/shots/none/turn", "from=Rick&to=Ilsa", 404),
    ] {
      expect status_of(ann, path, form) == status
    }

    // A script that repeats its request is told the same.
    for _ in 0..2 {
      reply =
        ann.with_header("idempotency-key", "key").post("{shot}/turn", "from=Rick&to=rick", :form)
      expect reply.status() == 409
      expect refusal_in(reply)
        == "That would leave the axis's two characters on one spot as shot {label} ends."
    }

    expect scene_html(ann, scene) == before
  })
}

test "a walk and a turn follow their character's mark, however it's spelled" with scenarios {
  with_server(() => {
    ann = sign_up("ann")
    scene = crossed_scene(ann, new_film(ann), other: "O'Hara")
    shot = shot_address(ann, scene, "1A")
    _ = submit(ann, "{shot}/walks", "name=o’hara&x=1&y=2")
    _ = submit(ann, "{shot}/walks", "name=O‘HARA&x=3&y=4")
    _ = submit(ann, "{shot}/turn", "from=o’hara&to=+RICK")
    _ = submit(ann, "{scene}/marks", "name=O’Hara&x=9&y=9")
    expect browser.open(ann, scene).rows(["Walks and turn"])
      == ["O’Hara walks to (3, 4). The axis turns to run from O’Hara to Rick.", ""]
    _ = submit(ann, "{shot}/walks/delete", "name=o‘hara")
  })
}

test "of two walks to one spot that are entered at once, just one is accepted" with scenarios {
  with_server(() => {
    ann = sign_up("ann")
    scene = crossed_scene(ann, new_film(ann))
    (first, second) = (shot_address(ann, scene, "1A"), shot_address(ann, scene, "1B"))
    statuses = simulate(
      only: [],
      () => tasks.all(
        () => status_of(ann, "{first}/walks", "name=Rick&x=5&y=5"),
        () => status_of(ann, "{second}/walks", "name=Ilsa&x=5&y=5"),
        () => status_of(ann, first, "label=1X&x=0&y=0"),
      ),
    )

    rows = browser.open(ann, scene).rows(["Shot", "Walks and turn"])
    expect (statuses == (303, 409, 303) and rows == ["1X | Rick walks to (5, 5).", "1B | "])
      or (statuses == (409, 303, 303) and rows == ["1X | ", "1B | Ilsa walks to (5, 5)."])
  })
}
