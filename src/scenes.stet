// Listing, adding, renaming and deleting a production's scenes.
import markup
import server/http { Request, Response, SignedIn }
import server/private_rows { Private }
import server/verbs { Verbs }
import ./access { Viewer }
import ./addresses
import ./diagram { Diagram }
import ./forms { NewTitleForm, RenameForm }
import ./repeats
import ./scene_edits
import ./state { database, Scene, State }

pub fn add_routes(edit router: http.Router<Text>) {
  router.write("POST /productions/:production/scenes", create)
  router.write("POST /productions/:production/scenes/:scene/title", rename)
  router.write("POST /productions/:production/scenes/:scene/delete", delete)
}

// The part of a production's page that lists its scenes, in the order that they were added.
pub fn section(state: State, viewer: Viewer, form_id: Str) -> Html {
  production = viewer.production()
  var rows = List<Html>()
  for row in state.scenes.all().under(production) {
    (_, id) = row.key()
    scene = viewer.open(row.value())
    rows.push("""
      <tr><td><a href="{addresses.of_scene(production, id)}">{scene.title}</a></td><td>{summary(scene.diagram)}</td></tr>
      """)
  }

  form: Html = if not viewer.may_edit {
    ""
  } else {
    """
      <form method="post" action="/productions/{production}/scenes">{repeats.hidden_field(form_id)}
      <label>Number and heading <input name="title" required placeholder="12. INT. DINER - NIGHT"></label>
      <button>Add a scene</button>
      </form>
      """
  }

  """
    <h2>Scenes</h2>
    <table>{rows}</table>
    <p><a href="/productions/{production}/flags.csv">Download every flagged cut as CSV</a></p>
    {form}
    """
}

// How many of a scene's cuts are flagged. A scene that can't be judged mustn't look clean.
pub fn summary(drawn: Diagram) -> Html {
  if not drawn.has_axis() {
    return "<span class='hint'>No axis yet, so no cut is judged</span>"
  }

  count = drawn.flagged_cuts().size
  if count == 0 { return "<span class='clear'>No flagged cuts</span>" }
  "<strong class='flagged'>{count.with_noun("flagged cut", "flagged cuts")}</strong>"
}

fn create(
  caller: SignedIn<Text>,
  request: Request,
  production: Str,
  form: NewTitleForm,
) -> Response {
  repeats.write_once(
    caller,
    request,
    form.form_id,
    form.title,
    id => addresses.of_scene(production, id),
    (state, tx, id) => {
      _ = access.supervisor_for(state, tx, production)
      scene = Scene { title: form.title, diagram: Diagram() }
      state.scenes.insert((production, id), Private(production, scene))
    },
  )
}

fn rename(
  caller: SignedIn<Text>,
  request: Request,
  production: Str,
  scene: Str,
  form: RenameForm,
) -> Response {
  database.write(request, caller, (state, tx) => {
    scene_edits.change(edit state, tx, production, scene, row => { row.title = form.title })
    http.redirect(addresses.of_scene(production, scene))
  })
}

fn delete(caller: SignedIn<Text>, request: Request, production: Str, scene: Str) -> Response {
  database.write(request, caller, (state, tx) => {
    _ = access.supervisor_for(state, tx, production).scene(state, scene)
    state.scenes.remove((production, scene))
    http.redirect(addresses.of_production(production))
  })
}
