// Adding, renaming and deleting a production's scenes.
import error
import markup
import server/http { Request, Response, SignedIn }
import server/private_rows { Private }
import server/saved_state { Tx }
import server/verbs { Verbs }
import ./access { Viewer }
import ./diagram { Diagram, Refusal }
import ./refusals
import ./repeats
import ./state { database, Scene, State }
import ./words { Title }

pub fn add_routes(edit router: http.Router<Text>) {
  router.write("POST /productions/:production/scenes", create)
  router.write("POST /productions/:production/scenes/:scene/title", rename)
  router.write("POST /productions/:production/scenes/:scene/delete", delete)
}

pub fn address(production: Str, scene: Str) -> Href { "/productions/{production}/scenes/{scene}" }

// Makes the supervisor's edit to a scene, and sends them back to its page. The scene is read inside
// the change, so that edits made at the same time don't undo each other.
pub fn change(
  edit state: State,
  tx: Tx,
  production: Str,
  id: Str,
  make_edit: fn(edit Scene) fails error.Error,
) -> Response {
  // Every other scene, and every production and crew, stays as it was.
  claim state.scenes.differs_only_at(old state.scenes, (production, id))
  claim identical(state, State { ..old state, scenes: state.scenes })
  claim if fails { identical(state, old state) }

  // This holds whatever the edit does, so the rule on revisions needn't look inside each one.
  claim if succeeds {
    reader = private_rows.read_as(production)
    (old state).scenes.row((production, id))?.read(reader) is some(was)
      and state.scenes.row((production, id))?.read(reader) is some(now)
      and now.revision > was.revision
  }

  var scene = access.supervisor_for(state, tx, production).scene(state, id)
  revision = scene.revision + 1
  make_edit(edit scene)
  scene.revision = revision
  state.scenes.put((production, id), Private(production, scene))
  http.redirect(address(production, id))
}

pub fn change_diagram(
  edit state: State,
  tx: Tx,
  production: Str,
  id: Str,
  make_edit: fn(edit Diagram) fails Refusal,
) -> Response {
  change(edit state, tx, production, id, scene => {
    make_edit(edit scene.diagram) catch refusal { fail refusals.explain(refusal) }
  })
}

// A proof, which nothing calls. The supervisor's edit is given the diagram as it's stored, what the
// edit leaves is what's stored next, and the scene keeps its title and its photo.
pub fn diagram_edit_is_saved(
  edit state: State,
  tx: Tx,
  production: Str,
  id: Str,
  edited: Diagram,
) -> ProofOnly<Bool> fails nothing {
  claim result

  viewer = access.supervisor_for(state, tx, production) catch _ { return proof_only(true) }
  before = viewer.scene(state, id) catch _ { return proof_only(true) }
  var given = copy edited
  _ = change_diagram(
    edit state,
    tx,
    production,
    id,
    drawn => swap(edit drawn, edit given),
  ) catch _ {
    return proof_only(false)
  }

  after = viewer.scene(state, id) catch _ { return proof_only(false) }
  proof_only(
    identical(given, before.diagram)
      and identical(after, Scene { ..before, diagram: edited, revision: after.revision })
  )
}

// The part of a production's page that lists its scenes, in the order that they were added.
pub fn section(state: State, viewer: Viewer, form_id: Str) -> Html {
  production = viewer.production()
  var rows = List<Html>()
  for row in state.scenes.all().under(production) {
    (_, id) = row.key()
    scene = viewer.open(row.value())
    rows.push("""
      <tr><td><a href="{address(production, id)}">{scene.title}</a></td><td>{summary(scene.diagram)}</td></tr>
      """)
  }

  form: Html = if not viewer.may_edit {
    ""
  } else {
    """
      <form method="post" action="/productions/{production}/scenes">{repeats.hidden_field(form_id)}
      <label>Number and heading <input name="title" required placeholder="12. INT. DINER - NIGHT"></label>
      <button>Add a scene</button>
      </form>
      """
  }

  """
    <h2>Scenes</h2>
    <table>{rows}</table>
    <p><a href="/productions/{production}/flags.csv">Download every flagged cut as CSV</a></p>
    {form}
    """
}

// How many of a scene's cuts are flagged. A scene that can't be judged mustn't look clean.
pub fn summary(drawn: Diagram) -> Html {
  if not drawn.has_axis() {
    return "<span class='hint'>No axis yet, so no cut is judged</span>"
  }

  count = drawn.flagged_cuts().size
  if count == 0 { return "<span class='clear'>No flagged cuts</span>" }
  "<strong class='flagged'>{count.with_noun("flagged cut", "flagged cuts")}</strong>"
}

data TitleForm is http.Form { title: Title, form_id: Text? = none }

fn create(caller: SignedIn<Text>, request: Request, production: Str, form: TitleForm) -> Response {
  sent = repeats.fingerprint(request, form.form_id, form.title)
  database.write(request, caller, (stored, write) => {
    added = repeats.add_once(edit stored, edit write, sent, (state, tx, id) => {
      _ = access.supervisor_for(state, tx, production)
      scene = Scene { title: form.title, diagram: Diagram() }
      state.scenes.insert((production, id), Private(production, scene))
    })

    http.redirect(address(production, added))
  })
}

fn rename(
  caller: SignedIn<Text>,
  request: Request,
  production: Str,
  scene: Str,
  form: TitleForm,
) -> Response {
  database.write(request, caller, (state, tx) => {
    change(edit state, tx, production, scene, row => { row.title = form.title })
  })
}

fn delete(caller: SignedIn<Text>, request: Request, production: Str, scene: Str) -> Response {
  database.write(request, caller, (state, tx) => {
    _ = access.supervisor_for(state, tx, production).scene(state, scene)
    state.scenes.remove((production, scene))
    http.redirect("/productions/{production}")
  })
}
