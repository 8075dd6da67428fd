// Who may do what. Handlers look inside rows only through these functions.
import error
import server/http { SignedIn }
import server/private_rows { Private, Reader }
import server/saved_state { Tx }
import ./state { Scene, State }

// Someone who may see one production. Only this module can make one.
pub check Viewer { reader: Reader, pub readonly may_edit: Bool }

// Anyone else's production gets 404, as if it didn't exist.
pub fn viewer_for(state: State, caller: SignedIn<Text>, production: Str) -> Viewer {
  claim succeeds
    == (state.is_supervisor(caller.id, production) or state.is_crew(caller.id, production))
  claim if succeeds { result.reader.owner == production }
  claim if succeeds {
    result.may_edit == state.is_supervisor(caller.id, production)
  }

  may_edit = state.is_supervisor(caller.id, production)
  if not may_edit and not state.is_crew(caller.id, production) { fail error.not_found() }
  Viewer { reader: private_rows.read_as(production), may_edit }
}

// The same inside a change, which only the supervisor may make.
pub fn supervisor_for(state: State, tx: Tx, production: Str) -> Viewer {
  claim succeeds == state.is_supervisor(tx.user_id, production)
  claim if succeeds { result.reader.owner == production }
  claim if fails refusal and not state.is_crew(tx.user_id, production) {
    identical(refusal, error.not_found())
  }

  if not state.is_supervisor(tx.user_id, production) {
    fail if state.is_crew(tx.user_id, production) { supervisor_only() } else { error.not_found() }
  }

  Viewer { reader: private_rows.read_as(production), may_edit: true }
}

fn supervisor_only() -> error.Error { error.forbidden("Only the supervisor can change this.") }

// For a page that only has forms.
pub fn Viewer.check_may_edit(self) {
  if not @may_edit { fail supervisor_only() }
}

pub fn Viewer.production(self) -> Str { @reader.owner }

pub fn Viewer.open<T: Copy>(self, stored: Private<T>) -> T {
  stored.read(@reader) else panic("a row is stored under the production that owns it")
}

pub fn Viewer.title(self, state: State) -> Text {
  @open(error.found(state.productions.get(@production())).title)
}

pub fn Viewer.scene(self, state: State, id: Str) -> Scene {
  spec stored = state.scenes.row((@reader.owner, id))

  claim succeeds == (stored is not none)
  claim if succeeds {
    stored?.read(@reader) is some(scene) and identical(result, scene)
  }

  @open(error.found(state.scenes.get((@production(), id))))
}
