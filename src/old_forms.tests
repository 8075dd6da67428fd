// A shot's form may be saved long after it was opened, when another device has changed the shot.
import server/scenarios { TestClient, kill, start }
import ./browser { Tab }
import ./helpers { crossed_scene, shot_address, sign_up, submit, with_server }

fn new_cafe(supervisor: TestClient) -> Text {
  crossed_scene(supervisor, submit(supervisor, "/productions", "title=Rope"))
}

fn open_form(supervisor: TestClient, scene: Str, label: Str) -> Tab {
  browser.open(supervisor, shot_address(supervisor, scene, label))
}

fn listed_shots(client: TestClient, scene: Str) -> List<Text> {
  browser.open(client, scene).rows(["Shot", "Camera (cm)"])
}

test "an old form can't undo a correction, and its refusal has the shot to edit" with scenarios {
  with_server(() => {
    ann = sign_up("ann")
    scene = new_cafe(ann)
    var laptop = open_form(ann, scene, "1B"), tablet = open_form(ann, scene, "1B")
    laptop.press("Save the shot", [("Camera y (cm)", "-100")])
    expect laptop.reply.contains("No flagged cuts")

    tablet.try_press("Save the shot", [("Shot", "1C")])
    expect listed_shots(ann, scene) == ["1A | (50, -100)", "1B | (150, -100)"]
    expect tablet.reply.status() == 409
    expect tablet.page().one("p.warning").text().starts_with("This shot has changed")
    expect tablet.value("Shot") == "1B" and tablet.value("Camera y (cm)") == "-100"

    tablet.press("Save the shot", [("Shot", "1C")])
    expect listed_shots(ann, scene) == ["1A | (50, -100)", "1C | (150, -100)"]
    expect tablet.reply.contains("No flagged cuts")
  })
}

test "other edits don't put a form out of date, and it may be sent twice" with scenarios {
  with_server(() => {
    ann = sign_up("ann")
    scene = new_cafe(ann)
    form = open_form(ann, scene, "1B")
    _ = submit(ann, "{scene}/shots", "label=1X&x=-100&y=0&position=2")
    _ = submit(ann, "{scene}/marks", "name=Ilsa&x=300&y=0")
    for _ in 0..2 {
      var tab = copy form
      tab.press("Save the shot", [("Shot", "1C")])
      expect listed_shots(ann, scene) == ["1A | (50, -100)", "1X | (-100, 0)", "1C | (150, 100)"]
      expect tab.reply.contains("No flagged cuts")
    }
  })
}

test "a script's edit puts a form out of date, even after a restart" with scenarios {
  with_server(() => {
    ann = sign_up("ann")
    scene = new_cafe(ann)
    var tab = open_form(ann, scene, "1B")
    _ = submit(ann, tab.path, "label=1B&x=150&y=100&end_x=150&end_y=-100")
    kill()
    start([])
    tab.try_press("Save the shot", [("Shot", "1C")])
    expect listed_shots(ann, scene) == ["1A | (50, -100)", "1B | (150, 100) → (150, -100)"]
    expect tab.reply.status() == 409
  })
}

test "an old form still removes its shot, and can't bring it back" with scenarios {
  with_server(() => {
    ann = sign_up("ann")
    scene = new_cafe(ann)
    var laptop = open_form(ann, scene, "1B"), tablet = open_form(ann, scene, "1B")
    _ = submit(ann, tablet.path, "label=1B&x=150&y=-100")
    tablet.press("Remove the shot")
    laptop.try_press("Save the shot")
    expect laptop.reply.status() == 404 and listed_shots(ann, scene) == ["1A | (50, -100)"]
  })
}
