// What the tests of the whole server share. They run it on a simulated network, disk and clock.
import multipart
import server/scenarios { Reply, TestClient, anonymous, as_user }
import ./axis { Point }
import ./browser { Tab }
import ./elements
import ./main

pub fn with_server(scenario: fn()) { scenarios.run(main.main, scenario) }

pub fn sign_up(name: Str) -> TestClient { enter("/join", name) }

pub fn log_in(name: Str) -> TestClient { enter("/login", name) }

fn enter(path: Str, name: Str) -> TestClient {
  as_user(name).with_login(anonymous().post(path, "name={name}&password={name}+password", :form))
}

// Sends a form that should be accepted, and returns the page that it leads to.
pub fn submit(client: TestClient, path: Str, form: Str = "") -> Text {
  reply = client.post(path, form, :form)
  expect reply.status() == 303
  reply.header("location")
}

pub fn status_of(client: TestClient, path: Str, form: Str = "") -> Int {
  client.post(path, form, :form).status()
}

// The reason that an error page gives.
pub fn refusal_in(reply: Reply) -> Text {
  expect reply.status() >= 400
  elements.parse(reply.body).all("p")[0].text()
}

// Adds someone to a production's crew, and returns the path that removes them.
pub fn add_crew(supervisor: TestClient, production: Str, name: Str) -> Text {
  _ = submit(supervisor, "{production}/crew", "name={name}")
  row = between(supervisor.get(production).body, "<td>{name.lower_ascii()}</td>", "</tr>")
  between(row, `action="`, `"`)
}

// Starts a production, and returns its page.
pub fn new_film(supervisor: TestClient) -> Text { submit(supervisor, "/productions", "title=Rope") }

// Adds a scene that has nothing in it, and returns its page.
pub fn empty_scene(supervisor: TestClient, production: Str, title: Str = "Cafe") -> Text {
  submit(supervisor, "{production}/scenes", "title={title}")
}

// Adds a scene with Rick at (0, 0) and `other` at (200, 0), and no shots. If it has an axis, that
// runs east from Rick to `other`.
pub fn two_hander(
  supervisor: TestClient,
  production: Str,
  title: Str = "Cafe",
  other: Str = "Ilsa",
  has_axis: Bool = true,
) -> Text {
  scene = empty_scene(supervisor, production, title)
  _ = submit(supervisor, "{scene}/marks", "name=Rick&x=0&y=0")
  _ = submit(supervisor, "{scene}/marks", "name={other.percent_encode()}&x=200&y=0")
  if has_axis {
    _ = submit(supervisor, "{scene}/axis", "from=Rick&to={other.percent_encode()}")
  }

  scene
}

// A `two_hander` whose shots 1A and 1B are on either side of the axis, so the cut is flagged.
pub fn crossed_scene(
  supervisor: TestClient,
  production: Str,
  title: Str = "Cafe",
  other: Str = "Ilsa",
  has_axis: Bool = true,
) -> Text {
  scene = two_hander(supervisor, production, title, other, has_axis)
  _ = submit(supervisor, "{scene}/shots", "label=1A&x=50&y=-100")
  _ = submit(supervisor, "{scene}/shots", "label=1B&x=150&y=100")
  scene
}

// A `two_hander` whose shots 1A and 1B are both on the left of the axis, so no cut is flagged.
pub fn clean_scene(
  supervisor: TestClient,
  production: Str,
  other: Str = "Ilsa",
  has_axis: Bool = true,
) -> Text {
  scene = two_hander(supervisor, production, other: other, has_axis: has_axis)
  _ = submit(supervisor, "{scene}/shots", "label=1A&x=50&y=100")
  _ = submit(supervisor, "{scene}/shots", "label=1B&x=150&y=200")
  scene
}

// All of a scene's page but the id of its form for a new shot, which is different each time.
pub fn scene_html(supervisor: TestClient, scene: Str) -> Text {
  page = supervisor.get(scene).body
  page.replace(between(page, "name='form_id' value='", "'"), "")
}

const sheet_header = "Scene,Cut,From shot,From x (cm),From y (cm),From side,To shot,To x (cm),To y (cm),To side,Axis from,Axis to"

// A sheet's rows below its header, without the quotes that it may put around any cell.
pub fn rows_in(sheet: Reply) -> List<Text> {
  expect sheet.status() == 200 and sheet.header("content-disposition").contains("flagged-cuts.csv")
  text = sheet.body.replace(`"`, "")
  expect text.starts_with("\u{feff}{sheet_header}\r\n")
  text.lines()[1..].map(line => copy line)
}

// `page` is the address of a scene or a production.
pub fn sheet_rows(client: TestClient, page: Str) -> List<Text> {
  rows_in(client.get("{page}/flags.csv"))
}

// The page that edits the first shot with this label.
pub fn shot_address(supervisor: TestClient, scene: Str, label: Str) -> Text {
  between(between(supervisor.get(scene).body, "</td><td>{label}</td>", "</tr>"), "href='", "'")
}

// Fills in the form for a mark, on a scene's page.
pub fn try_placing(edit tab: Tab, name: Str, at: Point) {
  tab.try_press("Place the mark", [("Character", name), ("x (cm)", "{at.x}"), ("y (cm)", "{at.y}")])
}

// Fills in the form for a walk, on a shot's page.
pub fn try_walking(edit tab: Tab, name: Str, to: Point) {
  tab.try_press("Set the walk", [
    ("Character", name),
    ("Walks to x (cm)", "{to.x}"),
    ("Walks to y (cm)", "{to.y}"),
  ])
}

// The server only looks at a photo's first bytes.
pub fn jpeg(contents: Str) -> List<u8> { concat([[0xff, 0xd8, 0xff], contents]) }

pub fn send_photo(client: TestClient, scene: Str, photo: [u8]) -> Reply {
  form = multipart.encode([:file("photo", "plan.jpg", "image/jpeg", photo)]) catch _ {
    panic("the form couldn't be encoded")
  }

  client.with_header("content-type", form.content_type)
    .call_with_bytes("POST", "{scene}/photo", form.body)
}

// The text after the first `start`, up to the next `end`.
pub fn between(text: Str, start: Str, end: Str) -> Text {
  rest = text.cut_text(start).1 else panic("the text doesn't have {start}")
  rest.cut_text(end).0
}
