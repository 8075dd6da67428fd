import server/scenarios { TestClient, anonymous }
import ./browser
import ./elements
import ./helpers {
  clean_scene, crossed_scene, empty_scene, new_film, sheet_rows, shot_address, sign_up, submit,
  two_hander, with_server,
}

test "the page and the sheets have just the flagged cuts, for the axis as it is now"
    with scenarios {
  with_server(() => {
    ann = sign_up("ann")
    film = new_film(ann)
    cafe = two_hander(ann, film, "Cafe")
    _ = submit(ann, "{film}/scenes", "title=Empty")
    street = two_hander(ann, film, "Street")
    for (scene, form) in [
      (cafe, "label=1A&x=-10&y=-20&end_x=30&end_y=40"),
      (cafe, "label=1B&x=50&y=-60&end_x=70&end_y=-80"),
      (cafe, "label=1C&x=-90&y=-5"),
      (cafe, "label=1D&x=-90&y=5"),
      (street, "label=2A&x=1&y=2"),
      (street, "label=2B&x=3&y=-4"),
    ] {
      _ = submit(ann, "{copy scene}/shots", form)
    }

    in_cafe: List<Text> = [
      "Cafe,1,1A,30,40,left,1B,50,-60,right,Rick,Ilsa",
      "Cafe,3,1C,-90,-5,right,1D,-90,5,left,Rick,Ilsa",
    ]
    in_street: List<Text> = ["Street,1,2A,1,2,left,2B,3,-4,right,Rick,Ilsa"]
    expect sheet_rows(ann, cafe) == in_cafe
    expect sheet_rows(ann, film) == in_cafe + in_street
    page = ann.get("{cafe}/flags").body
    expect page.contains("Cut 1: 1A to 1B") and page.count("<svg") == 2
    expect page.contains("from (30, 40) on the left of the axis to (50, -60) on its right")

    _ = submit(ann, "{cafe}/marks", "name=Sam&x=0&y=100")
    _ = submit(ann, "{cafe}/axis", "from=Rick&to=Sam")
    redrawn: List<Text> = ["Cafe,2,1B,70,-80,right,1C,-90,-5,left,Rick,Sam"]
    expect sheet_rows(ann, film) == redrawn + in_street
    expect ann.get("{cafe}/flags").contains("Cut 2: 1B to 1C")
  })
}

test "the page of flags gives the opening axis only until someone walks, even a bystander"
    with scenarios {
  with_server(() => {
    ann = sign_up("ann")
    scene = clean_scene(ann, new_film(ann))
    _ = submit(ann, "{scene}/marks", "name=Sam&x=100&y=250")
    opening = "The axis runs from Rick to Ilsa."
    expect ann.get("{scene}/flags").contains(opening)

    _ = submit(ann, "{shot_address(ann, scene, "1B")}/walks", "name=Sam&x=100&y=300")
    expect not ann.get("{scene}/flags").contains(opening)
    expect browser.open(ann, scene).page().all("svg").size == 2
    expect sheet_rows(ann, scene).is_empty()
  })
}

test "a spreadsheet can't take a title for a formula, or a shot for a number" with scenarios {
  with_server(() => {
    ann = sign_up("ann")
    film = new_film(ann)
    scene = two_hander(ann, film, "%3DSUM(A1)")
    expect sheet_rows(ann, film).is_empty()
    _ = submit(ann, "{scene}/shots", "label=12E3&x=0&y=1")
    _ = submit(ann, "{scene}/shots", "label=12&x=0&y=-1")
    expect sheet_rows(ann, each(film, scene))
      == ["'=SUM(A1),1,'12E3,0,1,left,12,0,-1,right,Rick,Ilsa"]
    unjudged = crossed_scene(ann, film, "%3DSUM(A2)", has_axis: false)
    expect sheet_rows(ann, unjudged) == ["'=SUM(A2),not judged: no axis,,,,,,,,,,"]
    expect sign_up("bo").get("{film}/flags.csv").status() == 404
  })
}

// Puts `text` in every cell that someone types, and expects both sheets to have `written` there.
fn expect_sheets_to_write(ann: TestClient, text: Str, written: Str) {
  film = new_film(ann)
  typed = text.percent_encode()
  scene = two_hander(ann, film, typed)
  _ = submit(ann, "{scene}/marks", "name={typed}&x=-200&y=0")
  for y in [1, -1] { _ = submit(ann, "{scene}/shots", "label={typed}&x=0&y={y}") }
  _ = crossed_scene(ann, film, typed, has_axis: false)
  unjudged = "{written},not judged: no axis,,,,,,,,,,"
  for (ends, row) in [
    ("from={typed}&to=Rick", "{written},0,1,left,{written},0,-1,right,{written},Rick"),
    ("from=Rick&to={typed}", "{written},0,1,right,{written},0,-1,left,Rick,{written}"),
  ] {
    _ = submit(ann, "{scene}/axis", ends)
    expect sheet_rows(ann, scene) == ["{written},1,{row}"]
    expect sheet_rows(ann, film) == ["{written},1,{row}", unjudged]
  }
}

test "a slate such as 12E is written bare, and nothing else loses its '" with scenarios {
  with_server(() => {
    ann = sign_up("ann")
    for text in ["12E", "1e", "007E", "{"9".repeat(39)}E"] {
      expect_sheets_to_write(ann, text, text)
    }

    for text in ["1E5", "1EE", "1eE", "1E+", "1.5E", "1 2E", "-1E", "+1E", "=1E", "007", "TRUE"] {
      expect_sheets_to_write(ann, text, "'{text}")
    }
  })
}

test "a bare slate doesn't unguard the rest of its row" with scenarios {
  with_server(() => {
    ann = sign_up("ann")
    scene = two_hander(ann, new_film(ann), "%3DSUM(A1)")
    for form in ["label=12E&x=0&y=1", "label=12E3&x=0&y=-1", "label=+12E&x=0&y=1"] {
      _ = submit(ann, "{scene}/shots", form)
    }

    expect sheet_rows(ann, scene) == [
      "'=SUM(A1),1,12E,0,1,left,'12E3,0,-1,right,Rick,Ilsa",
      "'=SUM(A1),2,'12E3,0,-1,right,' 12E,0,1,left,Rick,Ilsa",
    ]
  })
}

test "a browser keeps no copy of a page or a sheet that has flags" with scenarios {
  with_server(() => {
    ann = sign_up("ann")
    film = new_film(ann)
    scene = two_hander(ann, film)
    for path in [film, "{film}/flags.csv", scene, "{scene}/flags", "{scene}/flags.csv"] {
      expect ann.get(path).header("cache-control").contains("no-store")
    }
  })
}

test "a scene that has no axis never looks clean" with scenarios {
  with_server(() => {
    ann = sign_up("ann")
    film = new_film(ann)
    scene = empty_scene(ann, film)
    for y in [100, -100] { _ = submit(ann, "{scene}/shots", "label=A&x=0&y={y}") }
    for path in [film, scene, "{scene}/flags"] {
      page = ann.get(path)
      expect page.contains("No axis yet, so no cut is judged")
      expect not page.contains("No flagged cuts") and not page.contains("OK: ")
    }
  })
}

test "a scene whose cuts aren't judged has one row, until its axis is drawn" with scenarios {
  with_server(() => {
    ann = sign_up("ann")
    film = new_film(ann)
    street = crossed_scene(ann, film, "Street", has_axis: false)
    _ = crossed_scene(ann, film, "Cafe")
    roof = submit(ann, "{film}/scenes", "title=Roof")
    _ = submit(ann, "{roof}/shots", "label=3A&x=0&y=0")

    unjudged: Text = "Street,not judged: no axis,,,,,,,,,,"
    in_cafe: Text = "Cafe,1,1A,50,-100,right,1B,150,100,left,Rick,Ilsa"
    expect sheet_rows(ann, film) == [unjudged, in_cafe]
    expect sheet_rows(ann, street) == [unjudged]
    expect sheet_rows(ann, roof).is_empty()

    _ = submit(ann, "{street}/axis", "from=Rick&to=Ilsa")
    expect sheet_rows(ann, film) == [in_cafe.replace("Cafe", "Street"), in_cafe]
    _ = submit(ann, "{street}/marks", "name=Ilsa&x=0&y=200")
    expect sheet_rows(ann, film) == [in_cafe]
    expect sheet_rows(ann, street).is_empty()
  })
}

test "once a login has ended, a sheet gets 401 and a link to log in, whether or not it exists"
    with scenarios {
  with_server(() => {
    (ann, bo) = (sign_up("ann"), sign_up("bo"))
    film = new_film(ann)
    scene = two_hander(ann, film)
    _ = submit(ann, "/logout")

    first = anonymous().get("{film}/flags.csv")
    for page in [film, scene, "/productions/none", "{film}/scenes/none"] {
      reply = ann.get("{page}/flags.csv")
      expect reply.status() == 401 and reply.body == first.body
      expect bo.get("{page}/flags.csv").status() == 404
    }

    expect elements.parse(first.body).one("a").get("href") == "/login"
    expect ann.get(scene).status() == 303 and ann.get(scene).header("location") == "/login"
  })
}
