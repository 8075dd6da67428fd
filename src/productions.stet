// The routes for productions, each of which holds one film's scenes.
import markup
import server/http { Request, Response, SignedIn }
import server/private_rows { Private }
import server/verbs { Verbs }
import ./access
import ./addresses
import ./crew
import ./forms { NewTitleForm, RenameForm }
import ./layout
import ./repeats
import ./scenes
import ./state { database, Production, State }
import ./words { Title }

pub fn add_routes(edit router: http.Router<Text>) {
  router.read("GET /", list)
  router.write("POST /productions", create)
  router.read("GET /productions/:production", show)
  router.write("POST /productions/:production/title", rename)
  router.write("POST /productions/:production/delete", delete)
}

fn list(caller: SignedIn<Text>, request: Request) -> Response {
  form_id = repeats.new_form_id()
  database.read(request, state => list_page(state, caller, form_id))
}

pub fn list_page(state: State, caller: SignedIn<Text>, form_id: Str) -> Response {
  var items = List<Html>()
  for id in state.productions_of(caller.id) {
    title = access.viewer_for(state, caller, id).title(state)
    items.push("<li><a href='/productions/{id}'>{title}</a></li>")
  }

  layout.member_page(
    "Productions",
    """
      <h1>Productions</h1>
      <ul>{items}</ul>
      <form method="post" action="/productions">{repeats.hidden_field(form_id)}
      <label>Title <input name="title" required></label>
      <button>Start a production</button>
      </form>
      """,
  )
}

fn create(caller: SignedIn<Text>, request: Request, form: NewTitleForm) -> Response {
  repeats.write_once(
    caller,
    request,
    form.form_id,
    form.title,
    addresses.of_production,
    (state, tx, id) => {
      title = Private<Title>(id, form.title)
      state.productions.insert(id, Production { supervisor: tx.user_id, title })
    },
  )
}

fn show(caller: SignedIn<Text>, request: Request, production: Str) -> Response {
  form_id = repeats.new_form_id()
  database.read(request, state => page(state, caller, production, form_id))
}

pub fn page(state: State, caller: SignedIn<Text>, production: Str, form_id: Str) -> Response {
  viewer = access.viewer_for(state, caller, production)
  title = viewer.title(state)
  address = addresses.of_production(production)
  controls: Html = if viewer.may_edit {
    "{crew.section(state, viewer)}{layout.settings(address, "production", title)}"
  } else {
    layout.button("{address}/leave", "Leave this production's crew")
  }

  layout.member_page(title, "<h1>{title}</h1>{scenes.section(state, viewer, form_id)}{controls}")
}

fn rename(caller: SignedIn<Text>, request: Request, production: Str, form: RenameForm) -> Response {
  database.write(request, caller, (state, tx) => {
    _ = access.supervisor_for(state, tx, production)
    title = Private<Title>(production, form.title)
    _ = state.productions.update(production, row => { row.title = title })
    http.redirect(addresses.of_production(production))
  })
}

fn delete(caller: SignedIn<Text>, request: Request, production: Str) -> Response {
  database.write(request, caller, (state, tx) => {
    _ = access.supervisor_for(state, tx, production)
    state.remove_production(production)
    http.redirect("/")
  })
}
