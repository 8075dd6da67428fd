// A form that adds something may be sent more than once, as by a double tap.
import tasks
import server/scenarios { TestClient, kill, power_loss, start, stored_rows, wait }
import ./browser { Tab }
import ./elements { Element }
import ./helpers {
  add_crew, clean_scene, jpeg, new_film, sheet_rows, shot_address, sign_up, status_of, submit,
  with_server,
}

// Sends a form that stays open, and returns the page that it leads to.
fn send(form: Tab, button: Str, typed: [(Str, Str)]) -> Text {
  var tab = copy form
  tab.press(button, typed)
  tab.path
}

fn add_shot(form: Tab, label: Str, x: Int, y: Int) -> Text {
  send(form, "Add the shot", [("Shot", label), ("Camera x (cm)", "{x}"), ("Camera y (cm)", "{y}")])
}

fn labels(client: TestClient, scene: Str) -> List<Text> {
  browser.open(client, scene).rows(["Shot"])
}

test "a shot's form that's sent again adds nothing, at once, after a restart or after an edit"
    with scenarios {
  with_server(() => {
    ann = sign_up("ann")
    scene = clean_scene(ann, new_film(ann))
    form = browser.open(ann, scene)
    typed: [(Str, Str)] = [
      ("Shot", "1C"),
      ("Camera x (cm)", "50"),
      ("Camera y (cm)", "150"),
      ("Moves to x", "100"),
      ("Moves to y", "-150"),
    ]

    for _ in 0..2 { expect send(form, "Add the shot", typed) == scene }
    expect sheet_rows(ann, scene).is_empty()
    expect tasks.map_index(8, _ => send(form, "Add the shot", typed)).all(path => path == scene)
    kill()
    start([])
    expect send(form, "Add the shot", typed) == scene
    expect labels(ann, scene) == ["1A", "1B", "1C"] and sheet_rows(ann, scene).is_empty()

    _ = send(browser.open(ann, shot_address(ann, scene, "1C")), "Save the shot", [("Shot", "1X")])
    expect send(form, "Add the shot", typed) == scene
    expect labels(ann, scene) == ["1A", "1B", "1X"]
  })
}

test "a changed form adds its shot, and so do a fresh one and a script" with scenarios {
  with_server(() => {
    ann = sign_up("ann")
    scene = clean_scene(ann, new_film(ann))
    form = browser.open(ann, scene)
    for (label, x) in [("1C", 50), ("1D", 60), ("1C", 50)] { _ = add_shot(form, label, x, 150) }
    expect labels(ann, scene) == ["1A", "1B", "1C", "1D"]

    _ = add_shot(browser.open(ann, scene), "1D", 60, 150)
    for _ in 0..2 { _ = submit(ann, "{scene}/shots", "label=1E&x=0&y=50") }
    expect labels(ann, scene) == ["1A", "1B", "1C", "1D", "1D", "1E", "1E"]
  })
}

test "a form for a production or a scene that's sent twice leads to the one that it added"
    with scenarios {
  with_server(() => {
    ann = sign_up("ann")
    var page = "/"
    for (button, label) in [
      ("Start a production", "Title"),
      ("Add a scene", "Number and heading"),
    ] {
      form = browser.open(ann, page)
      added = send(form, button, [(label, "Rope")])
      expect send(form, button, [(label, "Rope")]) == added
      links = browser.open(ann, page).page().all("a")
      expect links.filter(link => link.text() == "Rope").map(link => link.get("href")) == [added]
      page = added
    }
  })
}

// A new production's pages, and the list that it's in.
fn new_pages(supervisor: TestClient) -> List<Text> {
  film = new_film(supervisor)
  scene = clean_scene(supervisor, film)
  ["/", film, scene, shot_address(supervisor, scene, "1B")]
}

// Something for each field that has to be filled in. Two menus get different choices.
fn answers(form: Element) -> List<(Text, Text)> {
  var typed = List<(Text, Text)>()
  for i, label in form.all("label") {
    if label.all("option").get(i + 1) is some(option) { typed.push((label.text(), option.text())) }
    if label.all("input").any(input => input.has("required")) { typed.push((label.text(), "7")) }
  }

  typed
}

// This finds the forms by itself, including any that's added to these pages later.
test "whatever a form does, a second tap does no more" with scenarios {
  set_time_limit(120s)
  with_server(() => {
    (ann, _) = (sign_up("ann"), sign_up("7"))
    counts = new_pages(ann).map(page => browser.open(ann, page).page().one("main").all("form").size)
    for which, count in counts {
      for i in 0..count {
        pages = new_pages(ann)
        opened = browser.open(ann, pages[which])
        form = opened.page().one("main").all("form")[i]
        typed = answers(form)
        taps = List.filled_by(2, _ => {
          reply = opened.post(form, typed.map(pair => (pair.0[..], pair.1[..])), jpeg("plan"))
          (reply.status(), pages.map(page => browser.open(ann, page).page().text()))
        })

        // These marks hold the axis, so they can't be removed.
        expect taps[0].0 == if form.texts("button") == ["Remove"] { 409 } else { 303 }
        expect (form.texts("button"), taps[1].1) == (form.texts("button"), taps[0].1)
      }
    }
  })
}

table Kind   | button: Str          | name_field: Str      | removal: Str {
  production | "Start a production" | "Title"              | "Delete it and all that's in it, for good"
  scene      | "Add a scene"        | "Number and heading" | "Delete it and all that's in it, for good"
  shot       | "Add the shot"       | "Shot"               | "Remove the shot"
}

// Each of these differs from the usual values in one field, or in where one ends and the next
// begins.
type Variation = usual | name | case | x | y | split | end_x | end_y | order

fn Kind.typed(self, variation: Variation) -> List<(Str, Str)> {
  name = match variation {
    :name => "B"
    :case => "a"
    else => "A"
  }

  if self is not :shot { return [(@name_field, name)] }
  [
    (@name_field, name),
    ("Camera x (cm)", if variation is :x | :split { "11" } else { "1" }),
    ("Camera y (cm)", if variation is :y | :split { "2" } else { "12" }),
    ("Moves to x", if variation is :end_x { "5" } else { "3" }),
    ("Moves to y", if variation is :end_y { "5" } else { "4" }),
    ("Order", if variation is :order { "1" } else { "" }),
  ]
}

// The addresses of all that a page lists of this kind.
fn Kind.listed(self, client: TestClient, page: Str) -> List<Text> {
  links = browser.open(client, page).page().all("a").filter_map(link => link.get("href"))
  links.filter(address => address.cut_last('/').0.ends_with("/{@name}s"))
}

type Device = tablet | laptop
type Step = open(Device) | tap(Device, Variation) | tap_again | remove_last | crash | wait_two_days

// A scene is only run a few times, so each run is long.
type Steps = List<Step> where 25 <= it.size <= 35

test "whatever happens meanwhile, a form adds one thing for each set of values that it's sent with" (
  steps: Steps,
) with scenarios {
  set_time_limit(120s)
  with_server(() => {
    ann = sign_up("ann")
    pages = new_pages(ann)
    var days = 0
    for kind in Kind.all {
      page = pages[Int(kind)]
      kept = kind.listed(ann, page)

      // Each device's form, and where each set of values that it was sent with has led.
      var forms = Device.all.map(_ => (browser.open(ann, page), Map<Text, Text>()))
      var count = kept.size, last = (Device.tablet, Variation.usual)
      for step in steps {
        match step {
          :open(device) => forms[Int(device)] = (browser.open(ann, page), Map())
          :tap(_, _) | :tap_again => {
            if step is :tap(device, variation) { last = (device, variation) }
            edit form = forms[Int(last.0)]
            typed = kind.typed(last.1)
            var tab = copy form.0
            tab.try_press(kind.button, typed)
            if not form.1.has("{typed}") {
              expect tab.reply.status() == 200
              count += 1
            }

            expect tab.path == form.1.get_or_insert("{typed}", tab.path)
          }
          :remove_last => if kind.listed(ann, page).last_where(it => not kept.has(it))
              is some(added) {
            _ = send(browser.open(ann, added), kind.removal, [])
            count -= 1
          }
          :crash => {
            kill()
            start([])
          }
          :wait_two_days => if days < 20 {  // A login only lasts for 30.
            wait(48h)
            days += 2
          }
        }

        expect kind.listed(ann, page).size == count
      }
    }
  })
}

test "whatever fails, a form that's sent several times at once adds one thing" with scenarios {
  with_server(() => {
    ann = sign_up("ann")
    kind = each(Kind.all)
    page = new_pages(ann)[Int(kind)]
    (form, before) = (browser.open(ann, page), kind.listed(ann, page))
    replies =
      simulate(() => tasks.map_index(3, _ => form.post(form.form(kind.button), kind.typed(:usual))))
    power_loss()
    start([])
    if replies.any(reply => reply.end is :status(303)) {
      expect kind.listed(ann, page).size == before.size + 1
    }

    leads_to = send(form, kind.button, kind.typed(:usual))
    expect kind.listed(ann, page).size == before.size + 1
    for reply in replies {
      if reply.end is :status(303) { expect reply.header("location") == leads_to }
    }
  })
}

test "a form is only a repeat for its own sender and its own scene" with scenarios {
  with_server(() => {
    (ann, bo, cy) = (sign_up("ann"), sign_up("bo"), sign_up("cy"))
    start_one = "title=Rope&form_id=same"
    film = submit(ann, "/productions", start_one)
    expect submit(bo, "/productions", start_one) != film
    _ = add_crew(ann, film, "bo")
    add_one = "label=1C&x=0&y=1&form_id=same"
    for scene in [clean_scene(ann, film), clean_scene(ann, film)] {
      expect [ann, bo, cy].map(client => status_of(client, "{scene}/shots", add_one))
        == [303, 403, 404]
      expect labels(ann, scene) == ["1A", "1B", "1C"]
    }
  })
}

test "a form that was refused can be sent again, and a repeat needs no room" with scenarios {
  with_server(() => {
    ann = sign_up("ann")
    films = List.filled_by(100, _ => new_film(ann))
    form = browser.open(ann, "/")
    expect form.post(form.form("Start a production"), [("Title", "Vertigo")]).status() == 409
    _ = submit(ann, "{films[0]}/delete")
    added = send(form, "Start a production", [("Title", "Vertigo")])
    expect send(form, "Start a production", [("Title", "Vertigo")]) == added
  })
}

test "after a restart, each form leads where it first did, even to a scene that has been deleted"
    with scenarios {
  with_server(() => {
    ann = sign_up("ann")
    film = submit(ann, "/productions", "title=Casablanca")
    scene = clean_scene(ann, film)
    (scene_page, film_page, home) =
      (browser.open(ann, scene), browser.open(ann, film), browser.open(ann, "/"))
    expect add_shot(scene_page, "1C", 50, 150) == scene
    bar = send(film_page, "Add a scene", [("Number and heading", "Bar")])
    rope = send(home, "Start a production", [("Title", "Rope")])

    kill()
    start([])
    expect add_shot(scene_page, "1C", 50, 150) == scene
    expect send(film_page, "Add a scene", [("Number and heading", "Bar")]) == bar
    expect send(home, "Start a production", [("Title", "Rope")]) == rope
    expect labels(ann, scene) == ["1A", "1B", "1C"]
    expect Kind.scene.listed(ann, film) == [scene, bar]
    expect Kind.production.listed(ann, "/") == [film, rope]

    _ = submit(ann, "{bar}/delete")
    var tab = copy film_page
    tab.try_press("Add a scene", [("Number and heading", "Bar")])
    expect tab.path == bar and tab.reply.status() == 404
    expect Kind.scene.listed(ann, film) == [scene]
  })
}

// Receipts are kept for good, so a build that hashed anything else would add old forms' things
// again.
test "a receipt's key is the one that earlier builds saved for the same form" with scenarios {
  with_server(() => {
    ann = sign_up("ann")
    film = submit(ann, "/productions", "title=Rope&form_id=f")
    scene = submit(ann, "{film}/scenes", "title=Bar&form_id=f")
    _ = submit(ann, "{scene}/shots", "label=1C&x=50&y=150&form_id=f")
    _ = submit(ann, "{scene}/shots", "label=1D&x=1&y=2&end_x=3&end_y=4&position=1&form_id=f")
    saved: [(Str, Str)] = [
      ("/productions", `"Rope"`),
      ("{film}/scenes", `"Bar"`),
      ("{scene}/shots", `[{"label":"1C","camera":{"start":{"x":50,"y":150}}},null]`),
      (
        "{scene}/shots",
        `[{"label":"1D","camera":{"start":{"x":1,"y":2},"moves_to":{"x":3,"y":4}}},1]`,
      ),
    ]

    for (path, values) in saved {
      key = codec.hex(sha256.sha256(json.encode(["f", path, values])))
      expect stored_rows("receipts").any(row => row.key.contains(key))
    }
  })
}

test "only a form that adds something heeds `form_id`, and only one that saves a shot heeds `seen`"
    with scenarios {
  with_server(() => {
    ann = sign_up("ann")
    film = submit(ann, "/productions", "title=Casablanca")
    scene = clean_scene(ann, film)
    shot = shot_address(ann, scene, "1A")
    for x in [1, 2, 1] { _ = submit(ann, shot, "label=1A&x={x}&y=100&form_id=f") }
    expect browser.open(ann, scene).rows(["Camera (cm)"])[0] == "(1, 100)"

    for page in [scene, film] {
      for title in ["Bar", "Roof", "Bar"] {
        _ = submit(ann, "{page}/title", "title={title}&form_id=f")
      }

      expect browser.open(ann, page).page().one("h1").text() == "Bar"
    }

    _ = submit(ann, "{scene}/shots", "label=1C&x=0&y=50&seen=%7B")
    expect labels(ann, scene) == ["1A", "1B", "1C"]
  })
}

test "a hidden field that's malformed or sent twice gets 400, even where it isn't heeded"
    with scenarios {
  with_server(() => {
    ann = sign_up("ann")
    [_, film, scene, shot] = new_pages(ann) else panic("there are four pages")
    for (path, field) in [
      ("{film}/title", "form_id"),
      ("{scene}/title", "form_id"),
      (shot, "form_id"),
      ("{scene}/shots", "seen"),
    ] {
      for hidden in ["{field}=%FF", "{field}=a&{field}=b"] {
        expect status_of(ann, path, "title=Bar&label=1C&x=0&y=50&{hidden}") == 400
      }
    }
  })
}
