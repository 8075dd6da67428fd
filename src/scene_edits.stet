// The path by which every edit to a scene is checked and saved.
import error
import server/http { Request, Response, SignedIn }
import server/private_rows { Private }
import server/saved_state { Tx }
import ./access
import ./addresses
import ./diagram { Diagram, Refusal }
import ./refusals
import ./state { database, Scene, State }

// Makes the supervisor's edit to a scene. The scene is read inside the change, so that edits made
// at the same time don't undo each other.
pub fn change(
  edit state: State,
  tx: Tx,
  production: Str,
  id: Str,
  make_edit: fn(edit Scene) fails error.Error,
) {
  // Every other scene, and every production and crew, stays as it was.
  claim state.scenes.differs_only_at(old state.scenes, (production, id))
  claim identical(state, State { ..old state, scenes: state.scenes })
  claim if fails { identical(state, old state) }

  // This holds whatever the edit does, so the rule on revisions needn't look inside each one.
  claim if succeeds {
    reader = private_rows.read_as(production)
    (old state).scenes.row((production, id))?.read(reader) is some(was)
      and state.scenes.row((production, id))?.read(reader) is some(now)
      and now.revision > was.revision
  }

  var scene = access.supervisor_for(state, tx, production).scene(state, id)
  revision = scene.revision + 1
  make_edit(edit scene)
  scene.revision = revision
  state.scenes.put((production, id), Private(production, scene))
}

pub fn change_diagram(
  edit state: State,
  tx: Tx,
  production: Str,
  id: Str,
  make_edit: fn(edit Diagram) fails Refusal,
) {
  change(edit state, tx, production, id, scene => {
    make_edit(edit scene.diagram) catch refusal { fail refusals.explain(refusal) }
  })
}

// A whole route for an edit to a diagram. It saves the edit, and leads back to the scene's page.
pub fn write_diagram(
  caller: SignedIn<Text>,
  request: Request,
  production: Str,
  id: Str,
  make_edit: fn(edit Diagram) fails Refusal,
) -> Response {
  database.write(request, caller, (state, tx) => {
    change_diagram(edit state, tx, production, id, make_edit)
    http.redirect(addresses.of_scene(production, id))
  })
}

// A proof, which nothing calls. The supervisor's edit is given the diagram as it's stored, what the
// edit leaves is what's stored next, and the scene keeps its title and its photo.
pub fn diagram_edit_is_saved(
  edit state: State,
  tx: Tx,
  production: Str,
  id: Str,
  edited: Diagram,
) -> ProofOnly<Bool> fails nothing {
  claim result

  viewer = access.supervisor_for(state, tx, production) catch _ { return proof_only(true) }
  before = viewer.scene(state, id) catch _ { return proof_only(true) }
  var given = copy edited
  change_diagram(edit state, tx, production, id, drawn => swap(edit drawn, edit given)) catch _ {
    return proof_only(false)
  }

  after = viewer.scene(state, id) catch _ { return proof_only(false) }
  proof_only(
    identical(given, before.diagram)
      and identical(after, Scene { ..before, diagram: edited, revision: after.revision })
  )
}
