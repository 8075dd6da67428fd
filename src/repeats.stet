// Keeps a form from adding the same thing twice, as a double tap would.
//
// Each copy of such a form has an id of its own. What it adds is saved with a receipt, whose key is
// a hash of that id and of all that the form asked for.
import codec
import error
import json { Json }
import markup
import sha256
import server/http { Request, Response, SignedIn }
import server/saved_state { Tx }
import ./state { database, State }

pub fn new_form_id() -> Text { codec.hex(Random.bytes(16)) }

pub fn hidden_field(form_id: Str) -> Html {
  "<input type='hidden' name='form_id' value='{form_id}'>"
}

// A whole route for a form that adds something. `values` is all that the form asks for. `add` is
// given the new thing's id, and so is `leads_to`, which is the page to show next.
pub fn write_once<T: Json>(
  caller: SignedIn<Text>,
  request: Request,
  form_id: Text?,
  values: T,
  leads_to: fn(Str) -> Href,
  add: fn(edit State, Tx, Str) fails error.Error,
) -> Response {
  sent = fingerprint(request, form_id, values)
  database.write(request, caller, (state, tx) => {
    http.redirect(leads_to(add_once(edit state, edit tx, sent, add)))
  })
}

// What a form has in common with its repeats, and with nothing else. A script may send no id.
// Receipts are kept for good, so what's hashed for a form mustn't change.
fn fingerprint<T: Json>(request: Request, form_id: Text?, values: T) -> Text? {
  codec.hex(sha256.sha256(json.encode([try form_id, request.path, json.encode(values)])))
}

// Calls `add` with a new id, unless this form has been accepted before. Either way, it returns the
// id of what the form added, which may have been changed or deleted since.
fn add_once(
  edit state: State,
  edit tx: Tx,
  fingerprint: Text?,
  add: fn(edit State, Tx, Str) fails error.Error,
) -> Text {
  claim if fingerprint is some(sent) and (old state).receipts.row((tx.user_id, sent)) is some(id) {
    succeeds and result == id and identical(state, old state)
  }

  claim if succeeds and fingerprint is some(sent) {
    state.receipts.row((tx.user_id, sent)) == result
  }

  if fingerprint is some(sent) and state.receipts.get((tx.user_id, sent)) is some(id) { return id }

  id = tx.new_id()
  add(edit state, tx, id)
  if fingerprint is some(sent) { state.receipts.insert((tx.user_id, sent), id) }
  id
}
