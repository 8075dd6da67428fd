// A shot's form may be saved long after it was opened, when another device has changed the shot.
import tasks
import server/scenarios { TestClient, kill, start }
import ./browser { Tab }
import ./helpers {
  add_crew, crossed_scene, new_film, shot_address, sign_up, status_of, submit, with_server,
}

fn open_form(supervisor: TestClient, scene: Str, label: Str) -> Tab {
  browser.open(supervisor, shot_address(supervisor, scene, label))
}

fn listed_shots(client: TestClient, scene: Str) -> List<Text> {
  browser.open(client, scene).rows(["Shot", "Camera (cm)"])
}

test "an old form can't undo a correction, and its refusal has the shot to edit" with scenarios {
  with_server(() => {
    ann = sign_up("ann")
    scene = crossed_scene(ann, new_film(ann))
    var laptop = open_form(ann, scene, "1B"), tablet = open_form(ann, scene, "1B")
    expect tablet.page().one("main").all("form")[0].get("autocomplete") == "off"
    laptop.press("Save the shot", [("Camera y (cm)", "-100")])
    expect laptop.reply.contains("No flagged cuts")

    tablet.try_press("Save the shot", [("Shot", "1C")])
    expect listed_shots(ann, scene) == ["1A | (50, -100)", "1B | (150, -100)"]
    expect tablet.reply.status() == 409
    expect tablet.page().one("p.warning").text().starts_with("This shot has changed")
    expect tablet.value("Shot") == "1B" and tablet.value("Camera y (cm)") == "-100"

    tablet.press("Save the shot", [("Shot", "1C")])
    expect listed_shots(ann, scene) == ["1A | (50, -100)", "1C | (150, -100)"]
    expect tablet.reply.contains("No flagged cuts")
  })
}

test "other edits don't put a form out of date, and it may be sent twice" with scenarios {
  with_server(() => {
    ann = sign_up("ann")
    scene = crossed_scene(ann, new_film(ann))
    form = open_form(ann, scene, "1B")
    _ = submit(ann, "{scene}/shots", "label=1X&x=-100&y=0&position=2")
    _ = submit(ann, "{scene}/marks", "name=Ilsa&x=300&y=0")
    for _ in 0..2 {
      var tab = copy form
      tab.press("Save the shot", [("Shot", "1C")])
      expect listed_shots(ann, scene) == ["1A | (50, -100)", "1X | (-100, 0)", "1C | (150, 100)"]
      expect tab.reply.contains("No flagged cuts")
    }
  })
}

test "a script's edit puts a form out of date, even after a restart" with scenarios {
  with_server(() => {
    ann = sign_up("ann")
    scene = crossed_scene(ann, new_film(ann))
    var tab = open_form(ann, scene, "1B")
    _ = submit(ann, tab.path, "label=1B&x=150&y=100&end_x=150&end_y=-100")
    kill()
    start([])
    tab.try_press("Save the shot", [("Shot", "1C")])
    expect listed_shots(ann, scene) == ["1A | (50, -100)", "1B | (150, 100) → (150, -100)"]
    expect tab.reply.status() == 409
  })
}

test "an old form still removes its shot, and can't bring it back" with scenarios {
  with_server(() => {
    ann = sign_up("ann")
    scene = crossed_scene(ann, new_film(ann))
    var laptop = open_form(ann, scene, "1B"), tablet = open_form(ann, scene, "1B")
    _ = submit(ann, tablet.path, "label=1B&x=150&y=-100")
    tablet.press("Remove the shot")
    laptop.try_press("Save the shot")
    expect laptop.reply.status() == 404 and listed_shots(ann, scene) == ["1A | (50, -100)"]
  })
}

test "a form whose record of the shot is damaged is refused, and not taken for a script's"
    with scenarios {
  with_server(() => {
    ann = sign_up("ann")
    scene = crossed_scene(ann, new_film(ann))
    expect status_of(ann, shot_address(ann, scene, "1B"), "label=1C&x=0&y=0&seen=%7B") == 400
    expect listed_shots(ann, scene) == ["1A | (50, -100)", "1B | (150, 100)"]
  })
}

test "an old form's refusal shows the shot to nobody but the supervisor" with scenarios {
  with_server(() => {
    (ann, bo, cy) = (sign_up("ann"), sign_up("bo"), sign_up("cy"))
    film = new_film(ann)
    _ = add_crew(ann, film, "bo")
    tab = open_form(ann, crossed_scene(ann, film), "1B")
    seen = tab.page().all("input").first_where(input => input.get("name") == "seen")?.get("value")
    _ = submit(ann, tab.path, "label=Secret&x=0&y=0")
    form = "label=1C&x=0&y=0&seen={(seen else "").percent_encode()}"
    replies = [ann, bo, cy].map(client => client.post(tab.path, form, :form))
    expect replies.map(reply => (reply.status(), reply.contains("Secret")))
      == [(409, true), (403, false), (404, false)]
  })
}

// Each field has just two values, so that edits often agree, or put back what was there.
table Field | label: Str      | name: Str | first: Str | second: Str {
  shot      | "Shot"          | "label"   | "1B"       | ` 1B' "<é>" &amp; `
  x         | "Camera x (cm)" | "x"       | "150"      | "-150"
  y         | "Camera y (cm)" | "y"       | "100"      | "-100"
  end_x     | "Moves to x"    | "end_x"   | "10"       | "20"
  end_y     | "Moves to y"    | "end_y"   | "30"       | "40"
}

// What a shot's form holds, with a text for each Field.
data Values { texts: List<Text> }

type Change = nothing | retype(Field) | add_or_drop_move

fn Values.after(self, change: Change) -> Values {
  var texts = copy @texts
  match change {
    :nothing => {}
    :retype(field) => if not texts[Int(field)].is_empty() {
      texts[Int(field)] = if texts[Int(field)] == field.first { field.second } else { field.first }
    }
    :add_or_drop_move => for field in [Field.end_x, Field.end_y] {
      texts[Int(field)] = if texts[Int(field)].is_empty() { field.first } else { "" }
    }
  }

  Values { texts }
}

fn Values.typed(self) -> List<(Str, Str)> {
  Field.all.map(field => (field.label, @texts[Int(field)][..]))
}

fn Values.posted(self) -> Text {
  Field.all.map(field => "{field.name}={@texts[Int(field)].percent_encode()}").join("&")
}

fn values_in(tab: Tab) -> Values {
  Values { texts: Field.all.map(field => tab.value(field.label)) }
}

type Device = tablet | laptop
type Place = Int where 1 <= it <= 2

type Step =
  | open(Device)
  | save(Device, Change, Place?)
  | script(Change)
  | move_other_shot(Place)
  | crash

// A scene is only run a few times, so each run is long.
type Steps = List<Step> where 30 <= it.size <= 40

test "whatever is edited meanwhile, a form only replaces the shot that it showed" (
  has_move: Bool,
  steps: Steps,
) with scenarios {
  set_time_limit(120s)
  with_server(() => {
    ann = sign_up("ann")
    scene = crossed_scene(ann, new_film(ann))
    (shot, other) = (shot_address(ann, scene, "1B"), shot_address(ann, scene, "1A"))
    var stored = Values { texts: ["1B", "150", "100", "", ""] }, place = 2
    if has_move { stored = stored.after(:add_or_drop_move) }
    _ = submit(ann, shot, stored.posted())
    var forms = Device.all.map(_ => browser.open(ann, shot))

    for step in steps {
      match step {
        :open(device) => forms[Int(device)] = browser.open(ann, shot)
        :save(device, change, order) => {
          var tab = copy forms[Int(device)]  // An accepted form stays open, to be sent again.
          shown = values_in(tab)
          asked = shown.after(change)
          order_typed = order.map(number => "{number}") else ""
          tab.try_press("Save the shot", asked.typed() + [("Order", order_typed[..])])
          if stored == shown or stored == asked {
            expect tab.reply.status() == 200
            (stored, place) = (asked, order else place)
          } else {
            expect tab.reply.status() == 409 and values_in(tab) == stored
            forms[Int(device)] = tab
          }
        }
        :script(change) => {
          stored = stored.after(change)
          _ = submit(ann, shot, stored.posted())
        }
        :move_other_shot(to) => {
          _ = submit(ann, other, "label=1A&x={to}&y=-100&position={to}")
          place = 3 - to
        }
        :crash => {
          kill()
          start([])
        }
      }

      expect values_in(browser.open(ann, shot)) == stored
      expect listed_shots(ann, scene)[2 - place].starts_with("1A |")
    }
  })
}

test "of the forms that are saved at once with different changes, just one is accepted"
    with scenarios {
  with_server(() => {
    ann = sign_up("ann")
    form = open_form(ann, crossed_scene(ann, new_film(ann)), "1B")
    asked = [Field.shot, Field.x, Field.y].map(field => values_in(form).after(:retype(field)))
    statuses = simulate(only: [], () => tasks.map_index(asked.size, i => {
      var tab = copy form
      tab.try_press("Save the shot", asked[i].typed())
      tab.reply.status()
    }))

    expect statuses.sorted() == [200, 409, 409]
    expect statuses.find(200).map(i => asked[i]) == values_in(browser.open(ann, form.path))
  })
}
