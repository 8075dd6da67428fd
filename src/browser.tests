// Uses the pages as a person does. A test names links, buttons and fields by the words beside them,
// and what's sent, and where to, comes from the page.
import multipart
import server/scenarios { Reply, TestClient }
import ./elements { Element, only }

pub type Tab { pub readonly client: TestClient, pub readonly path: Text, pub readonly reply: Reply }

pub fn open(client: TestClient, path: Str) -> Tab { arrive(client, path, client.get(path)) }

fn arrive(client: TestClient, path: Str, reply: Reply) -> Tab {
  if reply.status() != 303 { return Tab { client, path, reply } }

  has_logged_in = path == "/join" or path == "/login"
  open(if has_logged_in { client.with_login(reply) } else { client }, reply.header("location"))
}

pub fn Tab.page(self) -> Element { elements.parse(@reply.body) }

// The whole page, or else just the table row that has this cell.
fn Tab.part(self, in_row: Str?) -> Element {
  cell = in_row else return @page()
  only(@page().all("tr").filter(row => row.texts("td").any(text => text == cell)))
}

pub fn Tab.click(edit self, link: Str, in_row: Str? = none) {
  found = only(@part(in_row).all("a").filter(each => each.text() == link))
  self = open(@client, found.get("href") else panic("{link} leads nowhere"))
  expect @reply.status() == 200
}

// Fills in the form that has this button, and presses it. `typed` has each field's label, and what
// to type or choose there. The other fields stay as the page has them.
pub fn Tab.try_press(
  edit self,
  button: Str,
  typed: [(Str, Str)] = [],
  in_row: Str? = none,
  file: [u8] = [],
) {
  form = @form(button, in_row)
  self = arrive(@client, form.get("action") else @path, @post(form, typed, file))
}

pub fn Tab.form(self, button: Str, in_row: Str? = none) -> Element {
  only(@part(in_row).all("form").filter(each => each.texts("button") == [button]))
}

// The words that are beside a button, in its form.
pub fn Tab.beside(self, button: Str) -> Text { @form(button).texts("span").join(" ") }

// Fills in one of the page's forms and sends it, without following the reply.
pub fn Tab.post(self, form: Element, typed: [(Str, Str)], file: [u8] = []) -> Reply {
  expect form.get("method") == "post" and not form.one("button").has("disabled")
  for (label, _) in typed { expect form.texts("label").count(text => text == label) == 1 }

  var fields = List<(Text, Text)>()
  for hidden in form.all("input").filter(input => input.get("type") == "hidden") {
    fields.push((name_of(hidden), hidden.get("value") else ""))
  }

  for label in form.all("label") {
    control = only(label.all("input") + label.all("select"))
    if control.get("type") == "file" { continue }
    value = value_of(control, typed.first_where(pair => pair.0 == label.text())?.1)
    expect not (control.has("required") and value.is_empty())  // or a browser won't send the form
    fields.push((name_of(control), value))
  }

  action = form.get("action") else @path
  if form.get("enctype") == "multipart/form-data" {
    expect fields.is_empty()
    send_file(@client, action, name_of(form.one("input")), file)
  } else {
    encoded = fields.map(((name, value)) => "{name}={value.percent_encode(space_is_plus: true)}")
    @client.post(action, encoded.join("&"), :form)
  }
}

// Like `try_press`, for a form that should be accepted.
pub fn Tab.press(
  edit self,
  button: Str,
  typed: [(Str, Str)] = [],
  in_row: Str? = none,
  file: [u8] = [],
) {
  @try_press(button, typed, in_row, file)
  expect @reply.status() == 200
}

// What the field that has this label starts with.
pub fn Tab.value(self, label: Str) -> Text {
  value_of(only(@page().all("label").filter(each => each.text() == label)).one("input"), none)
}

fn name_of(control: Element) -> Text {
  expect not control.has("disabled")
  control.get("name") else panic("a field has no name")
}

fn value_of(control: Element, typed: Str?) -> Text {
  if control.name == "input" { return typed else control.get("value") else "" }

  options = control.all("option")
  chosen = if typed is some(words) {
    only(options.filter(option => option.text() == words))
  } else {
    options.last_where(option => option.has("selected")) else options[0]
  }

  chosen.get("value") else chosen.text()
}

fn send_file(client: TestClient, action: Str, name: Str, file: [u8]) -> Reply {
  form = multipart.encode([:file(name, "plan.jpg", "image/jpeg", file)]) catch _ {
    panic("the form couldn't be encoded")
  }

  client.with_header("content-type", form.content_type).call_with_bytes("POST", action, form.body)
}

// The rows of the table that has these headings, with just those cells, as in "1 | 1A".
pub fn Tab.rows(self, headings: [Str]) -> List<Text> {
  grid =
    only(@page().all("table").filter(each => each.texts("th").any(text => text == headings[0])))
  columns = headings.map(heading => {
    grid.texts("th").find_where(text => text == heading) else panic("no column is {heading}")
  })

  grid.all("tr")[1..].map(row => columns.map(column => copy row.texts("td")[column]).join(" | "))
}
