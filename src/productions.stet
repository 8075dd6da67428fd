// The routes for productions, each of which holds one film's scenes.
import server/http { Request, Response, SignedIn }
import server/private_rows { Private }
import server/verbs { Verbs }
import ./state { database, Production }
import ./words { Title }

pub fn add_routes(edit router: http.Router<Text>) { router.write("POST /productions", create) }

data TitleForm is http.Form { title: Title }

fn create(caller: SignedIn<Text>, request: Request, form: TitleForm) -> Response {
  database.write(request, caller, (state, tx) => {
    id = tx.new_id()
    title = Private<Title>(id, form.title)
    state.productions.insert(id, Production { supervisor: tx.user_id, title })
    http.redirect("/productions/{id}")
  })
}
