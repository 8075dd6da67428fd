// The routes for productions, each of which holds one film's scenes.
import markup
import server/http { Request, Response, SignedIn }
import server/private_rows { Private }
import server/verbs { Verbs }
import ./access
import ./crew
import ./layout
import ./scenes
import ./state { database, Production, State }
import ./words { Title }

pub fn add_routes(edit router: http.Router<Text>) {
  router.read("GET /", list)
  router.write("POST /productions", create)
  router.read("GET /productions/:production", show)
  router.write("POST /productions/:production/title", rename)
  router.write("POST /productions/:production/delete", delete)
}

fn list(caller: SignedIn<Text>, request: Request) -> Response {
  database.read(request, state => list_page(state, caller))
}

pub fn list_page(state: State, caller: SignedIn<Text>) -> Response {
  var items = List<Html>()
  for id in state.productions_of(caller.id) {
    title = access.viewer_for(state, caller, id).title(state)
    items.push("<li><a href='/productions/{id}'>{title}</a></li>")
  }

  layout.member_page(
    "Productions",
    """
      <h1>Productions</h1>
      <ul>{items}</ul>
      <form method="post" action="/productions">
      <label>Title <input name="title" required></label>
      <button>Start a production</button>
      </form>
      """,
  )
}

data TitleForm is http.Form { title: Title }

fn create(caller: SignedIn<Text>, request: Request, form: TitleForm) -> Response {
  database.write(request, caller, (state, tx) => {
    id = tx.new_id()
    title = Private<Title>(id, form.title)
    state.productions.insert(id, Production { supervisor: tx.user_id, title })
    http.redirect("/productions/{id}")
  })
}

fn show(caller: SignedIn<Text>, request: Request, production: Str) -> Response {
  database.read(request, state => page(state, caller, production))
}

pub fn page(state: State, caller: SignedIn<Text>, production: Str) -> Response {
  viewer = access.viewer_for(state, caller, production)
  title = viewer.title(state)
  address: Href = "/productions/{production}"
  forms: Html = if viewer.may_edit {
    "{crew.section(state, viewer)}{layout.settings(address, "production", title)}"
  } else {
    layout.button("{address}/leave", "Leave this production's crew")
  }

  layout.member_page(title, "<h1>{title}</h1>{scenes.section(state, viewer)}{forms}")
}

fn rename(caller: SignedIn<Text>, request: Request, production: Str, form: TitleForm) -> Response {
  database.write(request, caller, (state, tx) => {
    _ = access.supervisor_for(state, tx, production)
    title = Private<Title>(production, form.title)
    _ = state.productions.update(production, row => { row.title = title })
    http.redirect("/productions/{production}")
  })
}

fn delete(caller: SignedIn<Text>, request: Request, production: Str) -> Response {
  database.write(request, caller, (state, tx) => {
    _ = access.supervisor_for(state, tx, production)
    state.remove_production(production)
    http.redirect("/")
  })
}
