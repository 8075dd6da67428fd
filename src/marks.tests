import error
import system
import server/members
import server/rules
import server/saved_state
import server/scenarios { send_sigterm, start }
import ./axis { at }
import ./browser { Tab }
import ./diagram { with_doubled_mark, with_two_turkish_marks }
import ./helpers {
  clean_scene, crossed_scene, empty_scene, new_film, refusal_in, scene_html, sheet_rows,
  shot_address, sign_up, status_of, submit, try_placing, two_hander, with_server,
}
import ./main
import ./state { database }

test "the page shows the marks and the axis as they change" with scenarios {
  with_server(() => {
    ann = sign_up("ann")
    scene = two_hander(ann, new_film(ann))
    expect ann.get(scene).contains("The axis runs from Rick to Ilsa.")

    _ = submit(ann, "{scene}/marks", "name=Sam&x=0&y=100")
    _ = submit(ann, "{scene}/marks", "name=sam&x=-1000000&y=1000000")
    _ = submit(ann, "{scene}/axis", "from=Ilsa&to=Sam")
    _ = submit(ann, "{scene}/marks/delete", "name=Rick")
    page = ann.get(scene)
    expect page.contains("<td>sam</td><td>(-1000000, 1000000)</td>")
    expect page.contains("The axis runs from Ilsa to sam.") and not page.contains("Rick")
  })
}

test "a bad mark or axis is refused with a reason, and changes nothing" with scenarios {
  with_server(() => {
    ann = sign_up("ann")
    scene = two_hander(ann, new_film(ann))
    before = scene_html(ann, scene)
    for form in ["name=Sam&x=1000001&y=0", "name=Sam&x=1.5&y=0", "name=Sam&x=1", "name=&x=1&y=1"] {
      expect status_of(ann, "{scene}/marks", form) == 400
    }

    expect status_of(ann, "{scene}/axis", "from=Rick&to=Sam") == 404
    expect status_of(ann, "{scene}/axis", "from=Rick&to=Rick") == 409
    expect status_of(ann, "{scene}/marks", "name=Rick&x=200&y=0") == 409
    refusal = ann.post("{scene}/marks/delete", "name=Rick", :form)
    expect refusal.status() == 409 and refusal.contains("Redraw the axis first.")
    expect scene_html(ann, scene) == before
  })
}

fn listed_marks(tab: Tab) -> List<Text> {
  tab.page().all("table")[1].all("tr").map(row => row.texts("td")[..2].join(" "))
}

fn says(tab: Tab, sentence: Str) -> Bool { tab.page().texts("p").any(text => text == sentence) }

test "the forms for marks and the axis do what their labels say" with scenarios {
  with_server(() => {
    ann = sign_up("ann")
    film = new_film(ann)
    var tab = browser.open(ann, empty_scene(ann, film))

    // A name has to come back whole from the page's menus and hidden fields.
    odd = `O'Hara & "Zoë" <2>`
    tab.press("Place the mark", [("Character", "Rick"), ("x (cm)", "10"), ("y (cm)", "-20")])
    tab.press("Place the mark", [("Character", odd), ("x (cm)", "30"), ("y (cm)", "40")])
    expect listed_marks(tab) == ["Rick (10, -20)", "{odd} (30, 40)"]
    expect says(tab, "The axis hasn't been drawn yet.")

    tab.press("Draw the axis", [("From", odd), ("To", "Rick")])
    expect says(tab, "The axis runs from {odd} to Rick.")

    // The menus start at the axis that's there, so one end can be changed alone.
    tab.press("Place the mark", [("Character", "Sam"), ("x (cm)", "50"), ("y (cm)", "60")])
    tab.press("Draw the axis", [("To", "Sam")])
    expect says(tab, "The axis runs from {odd} to Sam.")
    tab.press("Draw the axis", [("From", "Rick")])
    expect says(tab, "The axis runs from Rick to Sam.")

    tab.press("Remove", in_row: odd)
    tab.press("Place the mark", [("Character", " RICK "), ("x (cm)", "1"), ("y (cm)", "2")])
    expect listed_marks(tab) == ["RICK (1, 2)", "Sam (50, 60)"]
  })
}

test "a curly apostrophe moves the mark that has a straight one" with scenarios {
  with_server(() => {
    ann = sign_up("ann")
    scene = crossed_scene(ann, new_film(ann), other: "O'Hara")
    var tab = browser.open(ann, scene)
    try_placing(edit tab, "O’Hara", at(0, 0))
    expect refusal_in(tab.reply) == "The axis needs two marks at different places."

    tab = browser.open(ann, scene)
    try_placing(edit tab, "O’Hara", at(0, 200))
    expect listed_marks(tab) == ["Rick (0, 0)", "O’Hara (0, 200)"]
    expect says(tab, "The axis runs from Rick to O’Hara.")
    expect tab.rows(["Side"]) == ["right", "right"] and tab.reply.contains("No flagged cuts")

    // The menus still start at the axis, though a name has been spelled anew.
    tab.press("Draw the axis")
    expect says(tab, "The axis runs from Rick to O’Hara.")
  })
}

test "any spaces inside a name count as one, but not as none" with scenarios {
  with_server(() => {
    ann = sign_up("ann")
    film = new_film(ann)
    var tab = browser.open(ann, crossed_scene(ann, film, other: "Mary Ann"))
    try_placing(edit tab, "MaryAnn", at(0, 200))
    expect listed_marks(tab) == ["Rick (0, 0)", "Mary Ann (200, 0)", "MaryAnn (0, 200)"]
    expect tab.reply.contains(">1 flagged cut<")

    name = each("mary  ann", "mary\u{a0}ann")
    try_placing(edit tab, name, at(0, 200))
    expect listed_marks(tab).size == 3 and tab.reply.contains("No flagged cuts")
    expect tab.reply.body.contains("<td>{name}</td><td>(0, 200)</td>")
  })
}

test "I, i, İ and ı are one letter in a mark, a walk, a turn and the axis" with scenarios {
  with_server(() => {
    ann = sign_up("ann")
    film = new_film(ann)
    for (first, second) in [
      ("Aslı", "ASLI"),
      ("Işık", "IŞIK"),
      ("Ali", "ALİ"),
      ("İpek", "ipek"),
      ("Aslı", "Asli"),
    ] {
      scene = clean_scene(ann, film, other: first)
      var tab = browser.open(ann, scene)
      try_placing(edit tab, second, at(200, 300))
      expect listed_marks(tab) == ["Rick (0, 0)", "{second} (200, 300)"]
      expect sheet_rows(ann, scene) == ["Cafe,1,1A,50,100,left,1B,150,200,right,Rick,{second}"]

      shot = shot_address(ann, scene, "1B")
      _ = submit(ann, "{scene}/axis", "from={second}&to=Rick")
      _ = submit(ann, "{shot}/walks", "name={first}&x=1&y=1")
      _ = submit(ann, "{shot}/walks", "name={second}&x=5&y=5")
      _ = submit(ann, "{shot}/turn", "from=Rick&to={second}")
      tab = browser.open(ann, scene)
      expect says(tab, "The axis runs from {second} to Rick.")
      expect tab.rows(["Walks and turn"])[1]
        == "{second} walks to (5, 5). The axis turns to run from Rick to {second}."
    }
  })
}

test "any other accent still tells two characters apart" with scenarios {
  with_server(() => {
    ann = sign_up("ann")
    film = new_film(ann)
    for (first, second) in [("Lois", "Loïs"), ("Işık", "Isik"), ("Iza", "Iża")] {
      var tab = browser.open(ann, clean_scene(ann, film, other: first))
      try_placing(edit tab, second, at(200, 300))
      expect listed_marks(tab) == ["Rick (0, 0)", "{first} (200, 0)", "{second} (200, 300)"]
    }
  })
}

// Saves a diagram that has a doubled mark in every scene, while the server is stopped.
fn double_marks(doubled: Diagram) {
  opened =
    database.open(saved_state.Options { members: members.Options { token_transport: :cookie } })
  operator = opened.operator()
  with saved_state.Store = take opened {
    for (production, scene) in database.state().scenes.all().keys() {
      database.change(rules.no_caller(), (stored, tx) => {
        tx.act_for(operator, error.found(stored.productions.get(production)).supervisor)
        scene_edits.change_diagram(edit stored, tx, production, scene, drawn => { drawn = doubled })
      })
    }

    database.close()
  }
}

fn main_that_may_double_marks() -> u8 {
  if Env.get("DOUBLE") == "yes" {
    double_marks(with_doubled_mark("O’Hara", "O'Hara")) catch _ { return 1 }
  } else if Env.get("DOUBLE") == "turkish" {
    double_marks(with_two_turkish_marks()) catch _ { return 1 }
  }

  main.main()
}

test "a saved scene keeps a doubled mark, until one of the two is removed" with scenarios {
  scenarios.run(main_that_may_double_marks, () => {
    ann = sign_up("ann")
    scene = two_hander(ann, new_film(ann))
    send_sigterm()
    start(["DOUBLE=yes"])

    var tab = browser.open(ann, scene)
    expect listed_marks(tab) == ["Rick (0, 0)", "O’Hara (200, 0)", "O'Hara (0, 200)"]
    expect says(tab, "The axis runs from Rick to O’Hara.") and tab.reply.contains(">1 flagged cut<")

    before = scene_html(ann, scene)
    for (route, form) in [
      ("marks", "name=O‘Hara&x=5&y=5"),
      ("marks/delete", "name=O‘Hara"),
      ("axis", "from=Rick&to=O‘Hara"),
      ("axis", "from=O‘Hara&to=Rick"),
    ] {
      reply = ann.post("{scene}/{route}", form, :form)
      expect reply.status() == 409
      expect refusal_in(reply).starts_with("That spelling could mean more than one mark")
      expect scene_html(ann, scene) == before
    }

    tab.press("Remove", in_row: "O'Hara")
    expect listed_marks(tab) == ["Rick (0, 0)", "O’Hara (200, 0)"]
    try_placing(edit tab, "O'Hara", at(0, 200))
    expect listed_marks(tab) == ["Rick (0, 0)", "O'Hara (0, 200)"]
    expect tab.reply.contains("No flagged cuts")
  })
}

test "a saved scene keeps both Aslı and ASLI, and each name picks its own" with scenarios {
  scenarios.run(main_that_may_double_marks, () => {
    ann = sign_up("ann")
    scene = two_hander(ann, new_film(ann))
    send_sigterm()
    start(["DOUBLE=turkish"])

    var tab = browser.open(ann, scene)
    expect listed_marks(tab) == ["Rick (0, 0)", "Aslı (200, 0)", "ASLI (200, 300)"]
    expect sheet_rows(ann, scene).is_empty()
    try_placing(edit tab, "Aslı", at(200, 350))
    expect listed_marks(tab) == ["Rick (0, 0)", "Aslı (200, 350)", "ASLI (200, 300)"]
    expect sheet_rows(ann, scene) == ["Cafe,1,1A,50,100,left,1B,150,200,right,Rick,Aslı"]
  })
}

test "ASLİ could mean either of a saved scene's Aslı and ASLI, until one is removed"
    with scenarios {
  scenarios.run(main_that_may_double_marks, () => {
    ann = sign_up("ann")
    scene = two_hander(ann, new_film(ann))
    send_sigterm()
    start(["DOUBLE=turkish"])

    var tab = browser.open(ann, scene)
    try_placing(edit tab, "ASLİ", at(200, 350))
    expect tab.reply.status() == 409
    expect refusal_in(tab.reply)
      == "That spelling could mean more than one mark. Copy the name from the list, or remove a mark."

    _ = submit(ann, "{scene}/marks/delete", "name=asli")
    tab = browser.open(ann, scene)
    expect listed_marks(tab) == ["Rick (0, 0)", "Aslı (200, 0)"]
    try_placing(edit tab, "ASLİ", at(200, 350))
    expect listed_marks(tab) == ["Rick (0, 0)", "ASLİ (200, 350)"]
    expect sheet_rows(ann, scene) == ["Cafe,1,1A,50,100,left,1B,150,200,right,Rick,ASLİ"]
  })
}

test "an old button for the walk of one of a doubled mark doesn't remove the other's"
    with scenarios {
  scenarios.run(main_that_may_double_marks, () => {
    ann = sign_up("ann")
    scene = two_hander(ann, new_film(ann))
    send_sigterm()
    start(["DOUBLE=yes"])
    shot = shot_address(ann, scene, "1A")
    expect status_of(ann, "{shot}/walks", "name=O‘Hara&x=5&y=5") == 409
    for name in ["O’Hara", "O'Hara"] { _ = submit(ann, "{shot}/walks", "name={name}&x=5&y=5") }

    var first = browser.open(ann, shot)
    var second = copy first
    first.press("Remove the walk", in_row: "O'Hara walks to (5, 5).")
    first.press("Remove", in_row: "O'Hara")
    second.try_press("Remove the walk", in_row: "O'Hara walks to (5, 5).")
    expect second.reply.status() == 404
    expect browser.open(ann, scene).rows(["Walks and turn"]) == ["O’Hara walks to (5, 5).", ""]
  })
}

test "tapping Remove twice on one of a doubled mark doesn't remove the other" with scenarios {
  scenarios.run(main_that_may_double_marks, () => {
    ann = sign_up("ann")
    scene = two_hander(ann, new_film(ann))
    send_sigterm()
    start(["DOUBLE=yes"])
    _ = submit(ann, "{scene}/marks", "name=Sam&x=0&y=100")
    _ = submit(ann, "{scene}/axis", "from=Rick&to=Sam")

    page = browser.open(ann, scene)
    for status in [200, 404] {
      var tab = copy page
      tab.try_press("Remove", in_row: "O'Hara")
      expect listed_marks(browser.open(ann, scene))
        == ["Rick (0, 0)", "O’Hara (200, 0)", "Sam (0, 100)"]
      expect tab.reply.status() == status
    }

    // A mark's own button still works once its name has been spelled anew.
    _ = submit(ann, "{scene}/marks", "name=O‘Hara&x=1&y=1")
    var tab = copy page
    tab.press("Remove", in_row: "O’Hara")
    expect listed_marks(tab) == ["Rick (0, 0)", "Sam (0, 100)"]
  })
}
