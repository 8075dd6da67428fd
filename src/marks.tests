import server/scenarios
import ./browser { Tab }
import ./helpers { sign_up, status_of, submit, two_hander, with_server }

test "the page shows the marks and the axis as they change" with scenarios {
  with_server(() => {
    ann = sign_up("ann")
    scene = two_hander(ann, submit(ann, "/productions", "title=Rope"))
    expect ann.get(scene).contains("The axis runs from Rick to Ilsa.")

    _ = submit(ann, "{scene}/marks", "name=Sam&x=0&y=100")
    _ = submit(ann, "{scene}/marks", "name=sam&x=-1000000&y=1000000")
    _ = submit(ann, "{scene}/axis", "from=Ilsa&to=Sam")
    _ = submit(ann, "{scene}/marks/delete", "name=Rick")
    page = ann.get(scene)
    expect page.contains("<td>sam</td><td>(-1000000, 1000000)</td>")
    expect page.contains("The axis runs from Ilsa to sam.") and not page.contains("Rick")
  })
}

test "a bad mark or axis is refused with a reason, and changes nothing" with scenarios {
  with_server(() => {
    ann = sign_up("ann")
    scene = two_hander(ann, submit(ann, "/productions", "title=Rope"))
    before = ann.get(scene).body
    for form in ["name=Sam&x=1000001&y=0", "name=Sam&x=1.5&y=0", "name=Sam&x=1", "name=&x=1&y=1"] {
      expect status_of(ann, "{scene}/marks", form) == 400
    }

    expect status_of(ann, "{scene}/axis", "from=Rick&to=Sam") == 404
    expect status_of(ann, "{scene}/axis", "from=Rick&to=Rick") == 409
    expect status_of(ann, "{scene}/marks", "name=Rick&x=200&y=0") == 409
    refusal = ann.post("{scene}/marks/delete", "name=Rick", :form)
    expect refusal.status() == 409 and refusal.contains("Redraw the axis first.")
    expect ann.get(scene).body == before
  })
}

fn listed_marks(tab: Tab) -> List<Text> {
  tab.page().all("table")[1].all("tr").map(row => row.texts("td")[..2].join(" "))
}

fn says(tab: Tab, sentence: Str) -> Bool { tab.page().texts("p").any(text => text == sentence) }

test "the forms for marks and the axis do what their labels say" with scenarios {
  with_server(() => {
    ann = sign_up("ann")
    film = submit(ann, "/productions", "title=Rope")
    var tab = browser.open(ann, submit(ann, "{film}/scenes", "title=Cafe"))

    // A name has to come back whole from the page's menus and hidden fields.
    odd = `O'Hara & "Zoë" <2>`
    tab.press("Place the mark", [("Character", "Rick"), ("x (cm)", "10"), ("y (cm)", "-20")])
    tab.press("Place the mark", [("Character", odd), ("x (cm)", "30"), ("y (cm)", "40")])
    expect listed_marks(tab) == ["Rick (10, -20)", "{odd} (30, 40)"]
    expect says(tab, "The axis hasn't been drawn yet.")

    tab.press("Draw the axis", [("From", odd), ("To", "Rick")])
    expect says(tab, "The axis runs from {odd} to Rick.")

    // The menus start at the axis that's there, so one end can be changed alone.
    tab.press("Place the mark", [("Character", "Sam"), ("x (cm)", "50"), ("y (cm)", "60")])
    tab.press("Draw the axis", [("To", "Sam")])
    expect says(tab, "The axis runs from {odd} to Sam.")
    tab.press("Draw the axis", [("From", "Rick")])
    expect says(tab, "The axis runs from Rick to Sam.")

    tab.press("Remove", in_row: odd)
    tab.press("Place the mark", [("Character", " RICK "), ("x (cm)", "1"), ("y (cm)", "2")])
    expect listed_marks(tab) == ["RICK (1, 2)", "Sam (50, 60)"]
  })
}
