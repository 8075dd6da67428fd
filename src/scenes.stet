// Adding, renaming and deleting a production's scenes.
import error
import markup
import server/http { Request, Response, SignedIn }
import server/private_rows { Private }
import server/saved_state { Tx }
import server/verbs { Verbs }
import ./access { Viewer }
import ./diagram { Diagram }
import ./state { database, Scene, State }
import ./words { Title }

pub fn add_routes(edit router: http.Router<Text>) {
  router.write("POST /productions/:production/scenes", create)
  router.write("POST /productions/:production/scenes/:scene/title", rename)
  router.write("POST /productions/:production/scenes/:scene/delete", delete)
}

pub fn address(production: Str, scene: Str) -> Href { "/productions/{production}/scenes/{scene}" }

// Makes the supervisor's edit to a scene, and sends them back to its page. The scene is read inside
// the change, so that edits made at the same time don't undo each other.
pub fn change<E>(
  edit state: State,
  tx: Tx,
  production: Str,
  id: Str,
  make_edit: fn(edit Scene) fails E | error.Error,
) -> Response fails E | error.Error {
  var scene = access.supervisor_for(state, tx, production).scene(state, id)
  make_edit(edit scene)
  state.scenes.put((production, id), Private(production, scene))
  http.redirect(address(production, id))
}

// The part of a production's page that lists its scenes, in the order that they were added.
pub fn section(state: State, viewer: Viewer) -> Html {
  production = viewer.production()
  var rows = List<Html>()
  for row in state.scenes.all().under(production) {
    (_, id) = row.key()
    scene = viewer.open(row.value())
    rows.push("""
      <tr><td><a href="{address(production, id)}">{scene.title}</a></td><td>{summary(scene.diagram)}</td></tr>
      """)
  }

  form: Html = if not viewer.may_edit {
    ""
  } else {
    """
      <form method="post" action="/productions/{production}/scenes">
      <label>Number and heading <input name="title" required placeholder="12. INT. DINER - NIGHT"></label>
      <button>Add a scene</button>
      </form>
      """
  }

  "<h2>Scenes</h2><table>{rows}</table>{form}"
}

// How many of a scene's cuts are flagged. A scene that can't be judged mustn't look clean.
pub fn summary(drawn: Diagram) -> Html {
  if drawn.axis() is none {
    return "<span class='hint'>No axis yet, so no cut is judged</span>"
  }

  count = drawn.flagged_cuts().size
  if count == 0 { return "<span class='clear'>No flagged cuts</span>" }
  "<strong class='flagged'>{count.with_noun("flagged cut", "flagged cuts")}</strong>"
}

data TitleForm is http.Form { title: Title }

fn create(caller: SignedIn<Text>, request: Request, production: Str, form: TitleForm) -> Response {
  database.write(request, caller, (state, tx) => {
    _ = access.supervisor_for(state, tx, production)
    id = tx.new_id()
    scene = Scene { title: form.title, diagram: Diagram() }
    state.scenes.insert((production, id), Private(production, scene))
    http.redirect(address(production, id))
  })
}

fn rename(
  caller: SignedIn<Text>,
  request: Request,
  production: Str,
  scene: Str,
  form: TitleForm,
) -> Response {
  database.write(request, caller, (state, tx) => {
    change(edit state, tx, production, scene, row => { row.title = form.title })
  })
}

fn delete(caller: SignedIn<Text>, request: Request, production: Str, scene: Str) -> Response {
  database.write(request, caller, (state, tx) => {
    _ = access.supervisor_for(state, tx, production).scene(state, scene)
    state.scenes.remove((production, scene))
    http.redirect("/productions/{production}")
  })
}
