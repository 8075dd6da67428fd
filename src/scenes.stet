// Adding, renaming and deleting a production's scenes.
import error
import markup
import server/http { Request, Response, SignedIn }
import server/private_rows { Private }
import server/saved_state { Tx }
import server/verbs { Verbs }
import ./access { Viewer }
import ./diagram { Diagram, Refusal }
import ./repeats
import ./state { database, Scene, State }
import ./words { Title }

pub fn add_routes(edit router: http.Router<Text>) {
  router.write("POST /productions/:production/scenes", create)
  router.write("POST /productions/:production/scenes/:scene/title", rename)
  router.write("POST /productions/:production/scenes/:scene/delete", delete)
}

pub fn address(production: Str, scene: Str) -> Href { "/productions/{production}/scenes/{scene}" }

// Makes the supervisor's edit to a scene, and sends them back to its page. The scene is read inside
// the change, so that edits made at the same time don't undo each other.
pub fn change(
  edit state: State,
  tx: Tx,
  production: Str,
  id: Str,
  make_edit: fn(edit Scene) fails error.Error,
) -> Response {
  // Every other scene, and every production and crew, stays as it was.
  claim state.scenes.differs_only_at(old state.scenes, (production, id))
  claim identical(state, State { ..old state, scenes: state.scenes })
  claim if fails { identical(state, old state) }

  // This holds whatever the edit does, so the rule on revisions needn't look inside each one.
  claim if succeeds {
    reader = private_rows.read_as(production)
    (old state).scenes.row((production, id))?.read(reader) is some(was)
      and state.scenes.row((production, id))?.read(reader) is some(now)
      and now.revision > was.revision
  }

  var scene = access.supervisor_for(state, tx, production).scene(state, id)
  revision = scene.revision + 1
  make_edit(edit scene)
  scene.revision = revision
  state.scenes.put((production, id), Private(production, scene))
  http.redirect(address(production, id))
}

pub fn change_diagram(
  edit state: State,
  tx: Tx,
  production: Str,
  id: Str,
  make_edit: fn(edit Diagram) fails Refusal,
) -> Response {
  change(edit state, tx, production, id, scene => {
    make_edit(edit scene.diagram) catch refusal { fail explain(refusal) }
  })
}

// A proof, which nothing calls. The supervisor's edit is given the diagram as it's stored, what the
// edit leaves is what's stored next, and the scene keeps its title and its photo.
pub fn diagram_edit_is_saved(
  edit state: State,
  tx: Tx,
  production: Str,
  id: Str,
  edited: Diagram,
) -> ProofOnly<Bool> fails nothing {
  claim result

  viewer = access.supervisor_for(state, tx, production) catch _ { return proof_only(true) }
  before = viewer.scene(state, id) catch _ { return proof_only(true) }
  var given = copy edited
  _ = change_diagram(
    edit state,
    tx,
    production,
    id,
    drawn => swap(edit drawn, edit given),
  ) catch _ {
    return proof_only(false)
  }

  after = viewer.scene(state, id) catch _ { return proof_only(false) }
  proof_only(
    identical(given, before.diagram)
      and identical(after, Scene { ..before, diagram: edited, revision: after.revision })
  )
}

fn explain(refusal: Refusal) -> error.Error {
  match refusal {
    :no_such_mark => error.not_found("This scene has no mark with that name.")
    :name_is_unclear => error.conflict(
      "That spelling could mean more than one mark. Copy the name from the list, or remove a mark."
    )
    :too_many_marks => error.conflict("A scene has room for {diagram.max_marks} marks.")
    :axis_has_no_length => error.conflict("The axis needs two marks at different places.")
    :mark_is_on_axis => error.conflict("The axis ends at that mark. Redraw the axis first.")
    :no_such_shot => error.not_found("This scene has no such shot.")
    :shot_has_changed => error.conflict("This shot has changed.", code: "shot_has_changed")
    :too_many_shots => error.conflict("A scene has room for {diagram.max_shots} shots.")
    :bad_position => error.bad_request("The shooting order has no such position.")
    :no_axis_to_put_it_on => error.conflict("Draw the scene's axis before you put a camera on it.")
    :no_axis_to_turn => error.conflict("Draw the scene's axis before you turn it.")
    :no_such_walk => error.not_found("That character has no walk in this shot.")
    :no_such_turn => error.not_found("This shot has no turn.")
    :too_many_actions =>
      error.conflict("A scene has room for {diagram.max_actions} walks and turns in all.")
    :mark_is_named_in(shot) =>
      conflict_in(shot, `A walk or turn in shot {shot} names that mark. Remove that first.`)
    :line_has_no_length_after(shot) => conflict_in(
      shot,
      `That would leave the axis's two characters on one spot as shot {shot} ends.`,
    )
  }
}

// An error's reason may be logged, so a shot's label goes beside it, for the error page to fill in.
fn conflict_in(shot: Str, sentence: Literal) -> error.Error {
  conflict = error.conflict("A shot is in the way.", code: "shot_in_the_way")
  error.with_sentence(conflict, sentence, [("shot", shot)])
}

// The part of a production's page that lists its scenes, in the order that they were added.
pub fn section(state: State, viewer: Viewer, form_id: Str) -> Html {
  production = viewer.production()
  var rows = List<Html>()
  for row in state.scenes.all().under(production) {
    (_, id) = row.key()
    scene = viewer.open(row.value())
    rows.push("""
      <tr><td><a href="{address(production, id)}">{scene.title}</a></td><td>{summary(scene.diagram)}</td></tr>
      """)
  }

  form: Html = if not viewer.may_edit {
    ""
  } else {
    """
      <form method="post" action="/productions/{production}/scenes">{repeats.hidden_field(form_id)}
      <label>Number and heading <input name="title" required placeholder="12. INT. DINER - NIGHT"></label>
      <button>Add a scene</button>
      </form>
      """
  }

  """
    <h2>Scenes</h2>
    <table>{rows}</table>
    <p><a href="/productions/{production}/flags.csv">Download every flagged cut as CSV</a></p>
    {form}
    """
}

// How many of a scene's cuts are flagged. A scene that can't be judged mustn't look clean.
pub fn summary(drawn: Diagram) -> Html {
  if not drawn.has_axis() {
    return "<span class='hint'>No axis yet, so no cut is judged</span>"
  }

  count = drawn.flagged_cuts().size
  if count == 0 { return "<span class='clear'>No flagged cuts</span>" }
  "<strong class='flagged'>{count.with_noun("flagged cut", "flagged cuts")}</strong>"
}

data TitleForm is http.Form { title: Title, form_id: Text? = none }

fn create(caller: SignedIn<Text>, request: Request, production: Str, form: TitleForm) -> Response {
  sent = repeats.fingerprint(request, form.form_id, form.title)
  database.write(request, caller, (stored, write) => {
    added = repeats.add_once(edit stored, edit write, sent, (state, tx, id) => {
      _ = access.supervisor_for(state, tx, production)
      scene = Scene { title: form.title, diagram: Diagram() }
      state.scenes.insert((production, id), Private(production, scene))
    })

    http.redirect(address(production, added))
  })
}

fn rename(
  caller: SignedIn<Text>,
  request: Request,
  production: Str,
  scene: Str,
  form: TitleForm,
) -> Response {
  database.write(request, caller, (state, tx) => {
    change(edit state, tx, production, scene, row => { row.title = form.title })
  })
}

fn delete(caller: SignedIn<Text>, request: Request, production: Str, scene: Str) -> Response {
  database.write(request, caller, (state, tx) => {
    _ = access.supervisor_for(state, tx, production).scene(state, scene)
    state.scenes.remove((production, scene))
    http.redirect("/productions/{production}")
  })
}
