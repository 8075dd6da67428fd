// Signing up, logging in and logging out.
import server/account
import server/http { Anyone, NoLimit, Request, Response, SignedIn }
import server/members
import server/verbs { Verbs }
import ./layout
import ./state { database }

pub fn add_routes(edit router: http.Router<Text>) {
  router.read("GET /login", show_forms)
  router.write("POST /logout", log_out)

  // These hash a password, so they get a longer time limit. server/members limits their rate.
  router.with(members.slow, group => {
    group.write("POST /join", join)
    group.write("POST /login", log_in)
  })
}

fn show_forms(_: Anyone) -> Response {
  layout.public_page(
    200,
    "Log in",
    """
      <form method="post" action="/login">
      <label>Name <input name="name" required autocomplete="username"></label>
      <label>Password <input name="password" type="password" required autocomplete="current-password"></label>
      <button>Log in</button>
      </form>
      <h2>New here?</h2>
      <form method="post" action="/join">
      <label>Name <input name="name" required autocomplete="username"></label>
      <label>Password <input name="password" type="password" required minlength="8" autocomplete="new-password"></label>
      <button>Sign up</button>
      </form>
      """,
  )
}

data LoginForm is http.Form { name: Text, password: account.Password }

fn join(_: Anyone<NoLimit>, request: Request, form: LoginForm) -> Response {
  login = members.Login(form.name, form.password)
  members.sign_up_and_log_in(request, login, database, (_, _) => http.redirect("/"))
}

fn log_in(_: Anyone<NoLimit>, request: Request, form: LoginForm) -> Response {
  login = members.Login(form.name, form.password)
  members.log_in(request, login, database, (_, _) => http.redirect("/"))
}

fn log_out(caller: SignedIn<Text>, request: Request) -> Response {
  members.log_out(request, caller, database, http.redirect("/login"))
}
