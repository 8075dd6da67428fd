// Goes through the site from its front page, using only the links and forms that are shown.
import server/scenarios { anonymous }
import ./browser { Tab }
import ./helpers { jpeg, rows_in, with_server }

fn join(name: Str) -> Tab {
  var tab = browser.open(anonymous(), "/")
  tab.press("Sign up", [("Name", name), ("Password", "a long password")])
  tab
}

fn heading(tab: Tab) -> Text { tab.page().one("h1").text() }

fn links(tab: Tab) -> List<Text> { tab.page().one("main").texts("a") }

// Ann is at the page of her production's first scene.
fn start_scene() -> Tab {
  var ann = join("ann")
  ann.press("Start a production", [("Title", "Rope")])
  ann.press("Add a scene", [("Number and heading", "Cafe")])
  ann
}

test "a supervisor enters a scene, attaches its plan and downloads its flags" with scenarios {
  with_server(() => {
    var ann = start_scene()
    ann.press("Place the mark", [("Character", "Rick"), ("x (cm)", "0"), ("y (cm)", "0")])
    ann.press("Place the mark", [("Character", "Ilsa"), ("x (cm)", "200"), ("y (cm)", "0")])
    ann.press("Draw the axis", [("From", "Rick"), ("To", "Ilsa")])
    ann.press("Add the shot", [("Shot", "A"), ("Camera x (cm)", "50"), ("Camera y (cm)", "90")])
    ann.press("Add the shot", [("Shot", "B"), ("Camera x (cm)", "60"), ("Camera y (cm)", "-80")])

    ann.press("Attach the photo", file: jpeg("plan"))
    expect ann.client.get(ann.page().one("img").get("src") else "").bytes() == jpeg("plan")
    ann.press("Remove the photo")
    expect ann.page().all("img").is_empty()

    for link in each(
      ["List the flagged cuts", "Download as CSV"],
      ["Rope", "Download every flagged cut as CSV"],
    ) {
      ann.click(link)
    }

    expect rows_in(ann.reply) == ["Cafe,1,A,50,90,left,B,60,-80,right,Rick,Ilsa"]
  })
}

test "a page's Rename and Delete act on what that page is about" with scenarios {
  with_server(() => {
    var ann = start_scene()
    ann.press("Rename", [("Title", "Bar")])
    expect heading(ann) == "Bar"
    ann.click("Rope")
    ann.press("Rename", [("Title", "Vertigo")])
    ann.press("Add a scene", [("Number and heading", "Street")])
    ann.click("Vertigo")
    expect links(ann) == ["Bar", "Street", "Download every flagged cut as CSV"]

    ann.click("Bar")
    ann.press("Delete it and all that's in it, for good")
    expect links(ann) == ["Street", "Download every flagged cut as CSV"]
    ann.press("Delete it and all that's in it, for good")
    expect heading(ann) == "Productions" and links(ann).is_empty()
  })
}

test "the crew finds a scene, until they leave or their own row is removed" with scenarios {
  with_server(() => {
    var ann = start_scene(), bo = join("bo"), cy = join("cy")
    ann.click("Rope")
    for name in ["bo", "cy"] {
      ann.press("Add to the crew", [("The name that they log in with", name)])
    }

    ann.press("Remove", in_row: "cy")
    cy.click("Productions")
    expect links(cy).is_empty()

    bo.press("Log out")
    expect bo.client.get("/").status() == 303
    bo.press("Log in", [("Name", "bo"), ("Password", "a long password")])
    for link in ["Rope", "Cafe"] { bo.click(link) }
    expect heading(bo) == "Cafe" and bo.page().texts("button") == ["Log out"]

    bo.click("Rope")
    bo.press("Leave this production's crew")
    expect heading(bo) == "Productions" and links(bo).is_empty()
  })
}
