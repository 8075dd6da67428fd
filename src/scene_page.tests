import server/scenarios { TestClient, anonymous }
import ./axis { Camera, Point }
import ./browser { Tab }
import ./helpers {
  add_crew, between, jpeg, new_film, send_photo, shot_address, sign_up, submit, two_hander,
  with_server,
}
import ./picture { Plan, expect_to_show }

test "an open page hears of every edit to its scene, and finds it in the live part" with scenarios {
  with_server(() => {
    (ann, bo) = (sign_up("ann"), sign_up("bo"))
    film = new_film(ann)
    _ = add_crew(ann, film, "bo")
    scene = two_hander(ann, film)
    _ = submit(ann, "{scene}/shots", "label=A&x=0&y=100")
    _ = send_photo(ann, scene, jpeg("plan"))
    shot = shot_address(ann, scene, "A")

    events = bo.stream("{scene}/changes")
    expect events.next(2s).contains("changed")
    var shown = live_part(bo.get(scene).body)
    for (path, form) in [
      ("{scene}/shots", "label=B&x=0&y=-100"),
      (shot, "label=A&x=0&y=0"),
      ("{shot}/walks", "name=Rick&x=5&y=5"),
      ("{shot}/turn", "from=Ilsa&to=Rick"),
      ("{shot}/walks/delete", "name=Rick"),
      ("{shot}/turn/delete", ""),
      ("{shot}/delete", ""),
      ("{scene}/marks", "name=Sam&x=0&y=100"),
      ("{scene}/axis", "from=Rick&to=Sam"),
      ("{scene}/marks/delete", "name=Ilsa"),
      ("{scene}/title", "title=Bar"),
      ("{scene}/photo/delete", ""),
    ] {
      _ = submit(ann, path, form)
      expect events.next(2s).contains("changed")
      latest = live_part(bo.get(scene).body)
      expect latest != shown
      shown = latest
    }

    _ = two_hander(ann, film, "Another")
    expect events.read_for(5s).is_empty()
  })
}

fn live_part(page: Str) -> Text { between(page, `<section id="live">`, "</section>") }

test "a stream ends when its scene is deleted, or its viewer is taken off the crew" with scenarios {
  with_server(() => {
    (ann, bo) = (sign_up("ann"), sign_up("bo"))
    film = new_film(ann)
    removal = add_crew(ann, film, "bo")
    scene = two_hander(ann, film)
    events = bo.stream("{scene}/changes")
    expect events.next(2s).contains("changed")

    _ = submit(ann, each(removal, "{scene}/delete"))
    expect events.wait_for_close(2s) is not none
    expect bo.stream("{scene}/changes").response.status() == 404
  })
}

// Ann's scene, which has a camera move and then a flagged cut, as she or her crew sees it.
fn open_sample(as_crew: Bool) -> Tab {
  (ann, bo) = (sign_up("ann"), sign_up("bo"))
  film = new_film(ann)
  _ = add_crew(ann, film, "bo")
  scene = two_hander(ann, film)
  _ = submit(ann, "{scene}/shots", "label=A&x=0&y=90&end_x=50&end_y=120")
  _ = submit(ann, "{scene}/shots", "label=B&x=150&y=-100")
  browser.open(if as_crew { bo } else { ann }, scene)
}

test "the live part has the diagram and its legend, and the flagged cut has a picture too"
    with scenarios {
  with_server(() => {
    (rick, ilsa) = (Point { x: 0, y: 0 }, Point { x: 200, y: 0 })
    (before, after) = (Point { x: 50, y: 120 }, Point { x: 150, y: -100 })
    plan = Plan {
      marks: [("Rick", rick), ("Ilsa", ilsa)],
      axis: (rick, ilsa),
      shots: [
        ("A", Camera { start: Point { x: 0, y: 90 }, moves_to: before }),
        ("B", Camera { start: after }),
      ],
      jumps: [(before, after)],
    }

    var tab = open_sample(as_crew: each(false, true))
    live = tab.page().one("#live")
    expect_to_show(live.one("svg"), plan)
    expect live.text().contains("its left side is tinted")
    tab.click("List the flagged cuts")
    expect_to_show(tab.page().one("svg"), plan)
  })
}

// The labels in a scene's diagram that are wholly inside it, if a letter is 8 pixels wide.
fn whole_labels(client: TestClient, scene: Str) -> List<Text> {
  labels = browser.open(client, scene).page().one("svg").all("text.label")
  labels.filter_map(label => {
    (middle, half) = (try label.get("x")?.to_int(), 4 * label.text().char_count())
    if half <= middle <= 640 - half { label.text() } else { none }
  })
}

test "the slates at a spot near the edge are inside the picture, or else counted" with scenarios {
  with_server(() => {
    ann = sign_up("ann")
    scene = two_hander(ann, new_film(ann))
    for i, letter in "ABCDEFGHJKLM".char_list() {
      _ = submit(
        ann,
        "{scene}/shots",
        "label=12{letter}&x={if i % 2 == 0 { -150 } else { 350 }}&y=-60",
      )
    }

    (west, east) = ("12A, 12C, 12E, 12G, 12J, 12L", "12B, 12D, 12F, 12H, 12K, 12M")
    expect whole_labels(ann, scene) == ["Rick", "Ilsa", west, east]
    name = "n".repeat(40)
    _ = submit(ann, "{scene}/marks", "name={name}&x=-150&y=100")
    expect whole_labels(ann, scene) == ["Rick", "Ilsa", name, west, east]

    for i in 10..64 { _ = submit(ann, "{scene}/shots", "label={i}X&x=-150&y=-60") }
    sixty = "{west}, 10X, 11X, 12X, 13X, 14X, 15X, 16X, and 47 more"
    expect whole_labels(ann, scene) == ["Rick", "Ilsa", name, sixty, east]
  })
}

// Adds a shot such as 10A for each number, at two spots in turn, and returns the spots' labels.
fn add_slates(supervisor: TestClient, scene: Str, first: Int, last: Int) -> List<Text> {
  for i in first..=last {
    _ = submit(
      supervisor,
      "{scene}/shots",
      "label={i}A&x={if i % 2 == 0 { -150 } else { 350 }}&y=-60",
    )
  }

  labels = browser.open(supervisor, scene).page().one("svg").all("text.label")
  labels[2..].map(label => "{label.text()} at ({label.get("x") else ""}, {label.get("y") else ""})")
}

test "a label that would run into another goes above its spot" with scenarios {
  with_server(() => {
    ann = sign_up("ann")
    scene = two_hander(ann, new_film(ann))
    west = "10A, 12A, 14A, 16A, 18A, 20A, 22A, 24A"
    east = "11A, 13A, 15A, 17A, 19A, 21A, 23A, 25A"
    expect add_slates(ann, scene, 10, 25) == ["{west} at (156, 276)", "{east} at (484, 276)"]
    expect add_slates(ann, scene, 26, 27)
      == ["{west}, 26A at (176, 237)", "{east}, 27A at (464, 276)"]
  })
}

test "the page's style sheet gives the diagram the colours that its legend names" with scenarios {
  with_server(() => {
    tab = open_sample(as_crew: true)
    sheet = anonymous().get(tab.page().one("link").get("href") else "")
    expect tab.page().one("link").get("rel") == "stylesheet"
    expect sheet.header("content-type").starts_with("text/css")
    expect tab.page().all("svg.diagram").size == 1

    expect hue(style(sheet.body, "jump", "stroke")) == "red"
    expect hue(style(sheet.body, "move", "stroke")) == "blue"
    expect hue(style(sheet.body, "walk", "stroke")) == "green"
    expect hue(style(sheet.body, "walk-head", "fill")) == "green"
    expect hue(style(sheet.body, "axis", "stroke")) == "dark"
    expect style(sheet.body, "axis", "stroke-dasharray").words().count() == 2

    // picture.tests takes a label's size and place from these.
    expect style(sheet.body, "label", "font-size") == "14px"
    expect style(sheet.body, "label", "text-anchor") == "middle"

    // The tint has to show, without hiding the grid.
    expect hue(style(sheet.body, "left", "fill")) == "yellow"
    expect style(sheet.body, "left", "fill-opacity").to_float() is some(opacity)
      and 0.05 <= opacity <= 0.5
  })
}

fn style(sheet: Str, class: Str, property: Str) -> Text {
  expect sheet.count(" .{class} ") == 1
  between(between(sheet, "\n.diagram .{class} \{", "}"), " {property}: ", ";")
}

// Roughly what a colour such as #c81e1e would be called.
fn hue(colour: Str) -> Str {
  match [1, 3, 5].map(at => (colour[at..at + 2].parse_digits(16) else 0) >= 0x80) {
    [true, false, false] => "red"
    [false, true, false] => "green"
    [false, false, true] => "blue"
    [true, true, false] => "yellow"
    [false, false, false] => "dark"
    else => "other"
  }
}

// test/live.sh runs the script itself, but only where Node is installed.
test "the page loads a script that asks for this server's stream, event and elements"
    with scenarios {
  with_server(() => {
    tab = open_sample(as_crew: each(false, true))
    main = tab.page().one("main")
    served = tab.client.get(main.one("script").get("src") else "")
    expect served.header("content-type").starts_with("text/javascript")
    expect tab.reply.header("content-security-policy").starts_with("script-src 'self'")

    // It looks for its elements as soon as it's loaded.
    expect main.children.last()?.name == "script"
    ids = served.body.split_text(`getElementById("`).list()[1..].map(rest => rest.cut('"').0)
    expect ids == ["live", "not-live", "live"]
    expect main.one("#not-live").has("hidden") and not main.one("#live").has("hidden")

    // What it replaces has nothing to type in.
    expect main.one("#live").all("label").is_empty()

    stream = between(served.body, "new EventSource(`$\{location.pathname}", "`)")
    event = tab.client.stream("{tab.path}{stream}").next(2s).header("event")
    expect served.body.contains("events.addEventListener(\"{event}\", refresh)")
  })
}

test "a stream ends when its viewer logs out" with scenarios {
  with_server(() => {
    tab = open_sample(as_crew: true)
    events = tab.client.stream("{tab.path}/changes")
    expect events.next(2s).contains("changed")
    _ = submit(tab.client, "/logout")
    expect events.wait_for_close(1m) is not none
  })
}
