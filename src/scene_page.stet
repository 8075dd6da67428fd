// A scene's page, which the whole crew can see. The supervisor's has forms too.
import markup
import server/http { Anyone, Request, Response, SignedIn }
import server/updates
import server/verbs { Verbs }
import ./access
import ./addresses
import ./drawing
import ./layout
import ./marks
import ./photos
import ./repeats
import ./scenes
import ./shots
import ./state { database, Scene, State }

const script: Literal = embed "live.js"

pub fn add_routes(edit router: http.Router<Text>) {
  router.read("GET /productions/:production/scenes/:scene", show)
  router.stream("GET /productions/:production/scenes/:scene/changes", watch)
  router.read("GET /live.js", (_: Anyone) => http.asset("text/javascript; charset=utf-8", script))
}

fn show(caller: SignedIn<Text>, request: Request, production: Str, scene: Str) -> Response {
  form_id = repeats.new_form_id()
  database.read(request, state => page(state, caller, production, scene, form_id))
}

pub fn page(
  state: State,
  caller: SignedIn<Text>,
  production: Str,
  scene: Str,
  form_id: Str,
) -> Response {
  viewer = access.viewer_for(state, caller, production)
  shown = viewer.scene(state, scene)
  address = addresses.of_scene(production, scene)
  editing: Html = if viewer.may_edit { forms(shown, address, form_id) } else { "" }
  body: Html = """
    <p><a href="/productions/{production}">{viewer.title(state)}</a></p>
    <p id="not-live" class="warning" role="alert" hidden>This page may be out of date. You may be offline or logged out, or the scene may be gone.</p>
    <div class="columns">
    <section id="live">{live_section(shown, address, viewer.may_edit)}</section>
    {editing}
    </div>
    <script src="/live.js"></script>
    """

  layout.member_page(shown.title, body)
}

// live.js replaces this after each edit, so it mustn't have anything to type in.
fn live_section(scene: Scene, address: Href, may_edit: Bool) -> Html {
  """
    <h1>{scene.title}</h1>
    <p>{scenes.summary(scene.diagram)} · <a href="{address}/flags">List the flagged cuts</a></p>
    {drawing.of_scene(scene.diagram)}
    {drawing.legend}
    {shots.section(scene.diagram, address, may_edit)}
    {marks.section(scene.diagram, address, may_edit)}
    {photos.section(scene.photo, address)}
    """
}

fn forms(scene: Scene, address: Href, form_id: Str) -> Html {
  """
    <aside>
    {shots.new_shot_form(address, form_id)}
    {marks.forms(scene.diagram, address)}
    {photos.forms(scene.photo, address)}
    {layout.settings(address, "scene", scene.title)}
    </aside>
    """
}

// Access is checked at each look, so the stream ends as soon as the caller or the scene is gone.
fn watch(
  caller: SignedIn<Text>,
  edit out: http.Stream,
  request: Request,
  production: Str,
  scene: Str,
) {
  updates.notify_on_change(request, caller.id, edit out, () => {
    some(revision(database.state(), caller, production, scene))
  })
}

pub fn revision(state: State, caller: SignedIn<Text>, production: Str, scene: Str) -> Int {
  access.viewer_for(state, caller, production).scene(state, scene).revision
}
