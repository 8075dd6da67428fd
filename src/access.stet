// Who may do what. Handlers look inside rows only through these functions.
import error
import server/http { SignedIn }
import server/private_rows { Private, Reader }
import server/saved_state { Tx }
import ./state { State }

// Someone who may see one production. The field is private, so only this module can make one.
pub check Viewer { reader: Reader }

// Anyone else's production gets 404, as if it didn't exist.
pub fn viewer_for(state: State, caller: SignedIn<Text>, production: Str) -> Viewer {
  claim succeeds == state.is_supervisor(caller.id, production)
  claim if succeeds { result.reader.owner == production }

  if not state.is_supervisor(caller.id, production) { fail error.not_found() }
  Viewer { reader: private_rows.read_as(production) }
}

// The same inside a change, which only the supervisor may make.
pub fn supervisor_for(state: State, tx: Tx, production: Str) -> Viewer {
  claim succeeds == state.is_supervisor(tx.user_id, production)
  claim if succeeds { result.reader.owner == production }

  if not state.is_supervisor(tx.user_id, production) { fail error.not_found() }
  Viewer { reader: private_rows.read_as(production) }
}

pub fn Viewer.production(self) -> Str { @reader.owner }

pub fn Viewer.open<T: Copy>(self, stored: Private<T>) -> T {
  stored.read(@reader) else panic("a row is stored under the production that owns it")
}

pub fn Viewer.title(self, state: State) -> Text {
  @open(error.found(state.productions.get(@production())).title)
}
