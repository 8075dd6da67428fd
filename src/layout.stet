// What every page shares, and the page for a request that fails.
import error
import markup
import server/http { Anyone, Request, Response }
import server/page
import server/verbs { Verbs }
import ./refusals

const style: Literal = embed "style.css"

pub fn add_routes(edit router: http.Router<Text>) {
  router.read("GET /style.css", (_: Anyone) => http.asset("text/css; charset=utf-8", style))
}

// A page for someone who has logged in.
pub fn member_page(title: Str, body: Html, status: u16 = 200) -> Response {
  page.html(status, document(title, """
    <nav><a href="/">Productions</a>{button("/logout", "Log out")}</nav>
    <main>{body}</main>
    """))
}

pub fn public_page(status: u16, title: Str, body: Html) -> Response {
  page.html(status, document(title, "<main><h1>{title}</h1>{body}</main>"))
}

fn document(title: Str, body: Html) -> Html {
  """
    <!doctype html>
    <html lang="en">
    <head>
    <meta charset="utf-8">
    <meta name="viewport" content="width=device-width, initial-scale=1">
    <title>{title} · Screen Direction Checker</title>
    <link rel="stylesheet" href="/style.css">
    </head>
    <body>{body}</body>
    </html>
    """
}

// A form that has nothing to fill in.
pub fn button(action: Href, label: Str) -> Html {
  """
    <form method="post" action="{action}"><button>{label}</button></form>
    """
}

pub fn number_input(label: Str, name: Literal, value: Int?, is_required: Bool = false) -> Html {
  """
    <label>{label} <input type="number" name="{name}" value="{value}" required={is_required}></label>
    """
}

// The forms that rename and delete the `noun` whose page is at `address`.
pub fn settings(address: Href, noun: Str, title: Str) -> Html {
  """
    <h2>This {noun}</h2>
    <form method="post" action="{address}/title">
    <label>Title <input name="title" required value="{title}"></label>
    <button>Rename</button>
    </form>
    <details>
    <summary>Delete this {noun}</summary>
    {button("{address}/delete", "Delete it and all that's in it, for good")}
    </details>
    """
}

pub fn error_page(request: Request, failure: error.Error) -> Response {
  if http.refusal_of(failure) is some(:not_signed_in) and request.method == "GET" {
    // To a script, a redirect would look like a sheet with no flags.
    if not request.route().ends_with(".csv") { return http.redirect("/login") }
    return public_page(
      401,
      "You aren't logged in",
      """
        <p role="alert">Your login may have ended. <a href="/login">Log in</a>, and download the sheet again.</p>
        """,
    )
  }

  public_page(
    failure.status,
    "That didn't work",
    """
      <p role="alert">{explanation(failure)}</p>
      <p>Go back to try again, or go to <a href="/">your productions</a>.</p>
      """,
  )
}

// The errors' own words for these are a bare code, or need some context.
fn explanation(failure: error.Error) -> Text {
  if refusals.with_label(failure) is some(words) { return words }

  match failure.code {
    "bad_password" if failure.status == 401 => "That name or password is wrong."
    "bad_password" => "Choose another password. It was refused because {failure.public_message()}."
    "bad_name" => "A name can't be empty or very long, or have a slash or an invisible character."
    "taken" => "Someone has already signed up with that name."
    "too_many" => "There have been too many tries. Wait a little, and try again."
    "over_quota" => "You have no room for that photo. Remove another first."
    code if code == failure.public_message() => error.new(failure.status).public_message()
    else => failure.public_message()
  }
}
