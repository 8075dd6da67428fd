// A production's crew, who may see all of it and change none of it.
import error
import markup
import server/http { Request, Response, SignedIn }
import server/private_rows { Private }
import server/verbs { Verbs }
import ./access { Viewer }
import ./addresses
import ./layout
import ./state { database, State }

pub fn add_routes(edit router: http.Router<Text>) {
  router.write("POST /productions/:production/crew", add)
  router.write("POST /productions/:production/crew/:member/delete", remove)
  router.write("POST /productions/:production/leave", leave)
}

// The part of a production's page where its supervisor chooses the crew.
pub fn section(state: State, viewer: Viewer) -> Html {
  address: Href = "/productions/{viewer.production()}/crew"
  var rows = List<Html>()
  for row in state.crew.all().under(viewer.production()) {
    (_, member) = row.key()
    button = layout.button("{address}/{member}/delete", "Remove")
    rows.push("<tr><td>{viewer.open(row.value())}</td><td>{button}</td></tr>")
  }

  """
    <h2>Crew</h2>
    <p class="hint">They can see every scene, but can't change anything. Each has to sign up first.</p>
    <table>{rows}</table>
    <form method="post" action="{address}">
    <label>The name that they log in with <input name="name" required></label>
    <button>Add to the crew</button>
    </form>
    """
}

data NameForm is http.Form { name: Text }

fn add(caller: SignedIn<Text>, request: Request, production: Str, form: NameForm) -> Response {
  database.write(request, caller, (state, tx) => {
    _ = access.supervisor_for(state, tx, production)
    member = tx.members.any_by_name(form.name.trim())
      else fail error.bad_request("Nobody has signed up with that name.")

    if member.id == tx.user_id { fail error.conflict("You're this production's supervisor.") }
    state.crew.put((production, member.id), Private(production, member.name))
    http.redirect(addresses.of_production(production))
  })
}

fn remove(caller: SignedIn<Text>, request: Request, production: Str, member: Str) -> Response {
  database.write(request, caller, (state, tx) => {
    _ = access.supervisor_for(state, tx, production)
    drop_member(edit state, production, member)
    http.redirect(addresses.of_production(production))
  })
}

fn leave(caller: SignedIn<Text>, request: Request, production: Str) -> Response {
  database.write(request, caller, (state, tx) => {
    drop_member(edit state, production, tx.user_id)
    http.redirect("/")
  })
}

fn drop_member(edit state: State, production: Str, member: Str) {
  if not state.is_crew(member, production) { fail error.not_found() }
  state.crew.remove((production, member))
}
