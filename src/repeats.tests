// A form that adds something may be sent more than once, as by a double tap.
import tasks
import server/scenarios { TestClient, kill, start }
import ./browser { Tab }
import ./helpers { clean_scene, sheet_rows, shot_address, sign_up, submit, with_server }

// Sends a form that stays open, and returns the page that it leads to.
fn send(form: Tab, button: Str, typed: [(Str, Str)]) -> Text {
  var tab = copy form
  tab.press(button, typed)
  tab.path
}

fn add_shot(form: Tab, label: Str, x: Int, y: Int) -> Text {
  send(form, "Add the shot", [("Shot", label), ("Camera x (cm)", "{x}"), ("Camera y (cm)", "{y}")])
}

fn labels(client: TestClient, scene: Str) -> List<Text> {
  browser.open(client, scene).rows(["Shot"])
}

test "a shot's form that's sent again adds nothing, at once, after a restart or after an edit"
    with scenarios {
  with_server(() => {
    ann = sign_up("ann")
    scene = clean_scene(ann, submit(ann, "/productions", "title=Rope"))
    form = browser.open(ann, scene)
    typed: [(Str, Str)] = [
      ("Shot", "1C"),
      ("Camera x (cm)", "50"),
      ("Camera y (cm)", "150"),
      ("Moves to x", "100"),
      ("Moves to y", "-150"),
    ]

    for _ in 0..2 { expect send(form, "Add the shot", typed) == scene }
    expect sheet_rows(ann, scene).is_empty()
    expect tasks.map_index(8, _ => send(form, "Add the shot", typed)).all(path => path == scene)
    kill()
    start([])
    expect send(form, "Add the shot", typed) == scene
    expect labels(ann, scene) == ["1A", "1B", "1C"] and sheet_rows(ann, scene).is_empty()

    _ = send(browser.open(ann, shot_address(ann, scene, "1C")), "Save the shot", [("Shot", "1X")])
    expect send(form, "Add the shot", typed) == scene
    expect labels(ann, scene) == ["1A", "1B", "1X"]
  })
}

test "a changed form adds its shot, and so do a fresh one and a script" with scenarios {
  with_server(() => {
    ann = sign_up("ann")
    scene = clean_scene(ann, submit(ann, "/productions", "title=Rope"))
    form = browser.open(ann, scene)
    for (label, x) in [("1C", 50), ("1D", 60), ("1C", 50)] { _ = add_shot(form, label, x, 150) }
    expect labels(ann, scene) == ["1A", "1B", "1C", "1D"]

    _ = add_shot(browser.open(ann, scene), "1D", 60, 150)
    for _ in 0..2 { _ = submit(ann, "{scene}/shots", "label=1E&x=0&y=50") }
    expect labels(ann, scene) == ["1A", "1B", "1C", "1D", "1D", "1E", "1E"]
  })
}

test "a form for a production or a scene that's sent twice leads to the one that it added"
    with scenarios {
  with_server(() => {
    ann = sign_up("ann")
    var page = "/"
    for (button, label) in [
      ("Start a production", "Title"),
      ("Add a scene", "Number and heading"),
    ] {
      form = browser.open(ann, page)
      added = send(form, button, [(label, "Rope")])
      expect send(form, button, [(label, "Rope")]) == added
      links = browser.open(ann, page).page().all("a")
      expect links.filter(link => link.text() == "Rope").map(link => link.get("href")) == [added]
      page = added
    }
  })
}
