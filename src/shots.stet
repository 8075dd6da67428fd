// Entering a scene's shots, and showing the verdict on each cut between them.
import error
import json
import markup
import server/http { Request, Response, SignedIn }
import server/verbs { Verbs }
import ./access
import ./actions
import ./addresses
import ./axis { Camera, Centimetres, Point, Verdict }
import ./blocking { Line }
import ./diagram { Diagram, Forecast, Setup }
import ./forms { Unused }
import ./layout { number_input }
import ./refusals
import ./repeats
import ./scene_edits
import ./state { database, Scene, State }
import ./words { Name }

pub fn add_routes(edit router: http.Router<Text>) {
  router.write("POST /productions/:production/scenes/:scene/shots", add)
  router.read("GET /productions/:production/scenes/:scene/shots/:shot", show)
  router.write("POST /productions/:production/scenes/:scene/shots/:shot", replace_shot)
  router.write("POST /productions/:production/scenes/:scene/shots/:shot/neutral", put_on_axis)
  router.write("POST /productions/:production/scenes/:scene/shots/:shot/delete", remove)
}

// `scene` is the address of the scene's page.
pub fn section(drawn: Diagram, scene: Href, may_edit: Bool) -> Html {
  (lines, cuts) = (drawn.lines(), drawn.cuts())
  var rows = List<Html>()
  for i, shot in drawn.shots {
    side = if drawn.has_axis() { sides(shot.camera, lines[i], lines[i + 1]) } else { "" }
    cut: Html = if cuts.get(i) is some(next) { verdict_in_words(next.verdict) } else { "" }
    link: Html = if may_edit { "<a href='{scene}/shots/{shot.id}'>Edit</a>" } else { "" }
    rows.push("""
      <tr><td>{i + 1}</td><td>{shot.label}</td><td>{path(shot.camera)}</td><td>{side}</td><td>{cut}</td><td>{actions.in_words(drawn, shot)}</td><td>{link}</td></tr>
      """)
  }

  """
    <h2>Shots</h2>
    <table>
    <tr><th>Order</th><th>Shot</th><th>Camera (cm)</th><th>Side</th><th>Cut to the next shot</th><th>Walks and turn</th><th></th></tr>
    {rows}
    </table>
    """
}

fn path(camera: Camera) -> Text {
  end = camera.moves_to else return camera.start.text()
  "{camera.start.text()} → {end.text()}"
}

fn sides(camera: Camera, at_start: Line, at_end: Line) -> Text {
  (start, end) = (at_start.axis().side_of(camera.start), at_end.axis().side_of(camera.end()))
  if start == end { start.name } else { "{start.name} → {end.name}" }
}

fn verdict_in_words(verdict: Verdict) -> Html {
  match verdict {
    :flagged => "<strong class='flagged'>Crosses the axis</strong>"
    :same_side => "OK: same side"
    :neutral => "OK: a camera is on the axis"
    :carried_across => "OK: the move carried it across"
  }
}

pub fn new_shot_form(scene: Href, form_id: Str) -> Html {
  form = shot_form("{scene}/shots", none, repeats.hidden_field(form_id), "Add the shot")
  "<h2>Add a shot</h2>{form}"
}

// The form sends back what it showed, so that it can't undo a later edit.
fn edit_form(action: Href, shown: Setup) -> Html {
  seen: Html = "<input type='hidden' name='seen' value='{json.encode(shown)}'>"
  shot_form(action, shown, seen, "Save the shot")
}

fn shot_form(action: Href, shot: Setup?, hidden_field: Html, verb: Str) -> Html {
  (start, end) = (shot?.camera.start, shot?.camera.moves_to)

  // After Back, a browser would otherwise put old typing in a form whose `seen` is new.
  autocomplete = if shot is none { "on" } else { "off" }
  """
    <form method="post" action="{action}" autocomplete="{autocomplete}">{hidden_field}
    <label>Shot <input name="label" required size="8" placeholder="12A" value="{shot?.label}"></label>
    {number_input("Camera x (cm)", "x", start?.x, is_required: true)}
    {number_input("Camera y (cm)", "y", start?.y, is_required: true)}
    {number_input("Moves to x", "end_x", end?.x)}
    {number_input("Moves to y", "end_y", end?.y)}
    {number_input("Order", "position", none)}
    <button>{verb}</button>
    </form>
    <p class="hint">Leave “moves to” blank unless the camera moves while it rolls. Give an order only to put the shot at that place in the list.</p>
    """
}

// What's typed in either of a shot's forms.
fn typed_setup(label: Name, start: Point, end_x: Centimetres?, end_y: Centimetres?) -> Setup {
  moves_to: Point? = match (end_x, end_y) {
    (some(x), some(y)) => Point { x, y }
    (none, none) => none
    else => fail error.bad_request("A camera move needs both an x and a y.")
  }

  Setup { label, camera: Camera { start, moves_to } }
}

data NewShotForm is http.Form {
  label: Name,
  x: Centimetres,
  y: Centimetres,
  end_x: Centimetres? = none,
  end_y: Centimetres? = none,
  position: Int? = none,
  seen: Unused? = none,
  form_id: Text? = none,
}

fn add(
  caller: SignedIn<Text>,
  request: Request,
  production: Str,
  scene: Str,
  form: NewShotForm,
) -> Response {
  setup = typed_setup(form.label, Point { x: form.x, y: form.y }, form.end_x, form.end_y)
  repeats.write_once(
    caller,
    request,
    form.form_id,
    (setup, form.position),
    _ => addresses.of_scene(production, scene),
    (state, tx, id) => {
      scene_edits.change_diagram(edit state, tx, production, scene, drawn => {
        drawn.add_shot(id, setup, form.position)
      })
    },
  )
}

fn show(
  caller: SignedIn<Text>,
  request: Request,
  production: Str,
  scene: Str,
  shot: Str,
) -> Response {
  database.read(request, state => page(state, caller, production, scene, shot))
}

pub fn page(
  state: State,
  caller: SignedIn<Text>,
  production: Str,
  scene: Str,
  shot: Str,
) -> Response {
  viewer = access.viewer_for(state, caller, production)
  viewer.check_may_edit()
  edit_page(viewer.scene(state, scene), addresses.of_scene(production, scene), shot)
}

// `has_changed` says that this page is the reply to a form that was out of date.
fn edit_page(shown: Scene, address: Href, shot: Str, has_changed: Bool = false) -> Response {
  index = error.found(shown.diagram.shots.find_where(each => each.id == shot))
  found = shown.diagram.shots[index]
  warning: Html = if not has_changed {
    ""
  } else {
    """
      <p class="warning" role="alert">This shot has changed since you opened its form, so your edit wasn't saved. Here it is as it now is, for you to edit.</p>
      """
  }

  body: Html = """
    <p><a href="{address}">{shown.title}</a></p>
    <h1>Shot {found.label}</h1>
    {warning}
    {edit_form("{address}/shots/{shot}", found.setup())}
    <form method="post" action="{address}/shots/{shot}/neutral">
    <button>Put it on the axis</button>
    <span>{forecast_in_words(shown.diagram.forecast(index))}</span>
    </form>
    <p class="hint">That moves the camera's start to the nearest whole-centimetre spot that's exactly on the axis. Save anything that you've typed first.</p>
    {layout.button("{address}/shots/{shot}/delete", "Remove the shot")}
    {actions.section(shown.diagram, found, "{address}/shots/{shot}")}
    """

  layout.member_page("Shot {found.label}", body, status: if has_changed { 409 } else { 200 })
}

fn forecast_in_words(forecast: Forecast?) -> Text {
  told = forecast else return "There's no axis yet to put it on."
  if told.centimetres == 0 {
    return "The saved camera is already on the line as the shot begins."
  }

  way = "The saved camera would go to {told.spot.text()}, {told.centimetres} cm away."
  if told.standing.is_empty() { return way }
  verb = if told.standing.size == 1 { "stands" } else { "stand" }
  "{way} {told.standing.join(" and ")} {verb} there as the shot begins."
}

// `seen` is the Setup that the form showed, as JSON. A script may leave it out.
data SaveShotForm is http.Form {
  label: Name,
  x: Centimetres,
  y: Centimetres,
  end_x: Centimetres? = none,
  end_y: Centimetres? = none,
  position: Int? = none,
  seen: Text? = none,
  form_id: Unused? = none,
}

fn SaveShotForm.seen_setup(self) -> Setup? {
  json.try_decode<Setup>(try @seen) else fail error.bad_request("Open the shot's form again.")
}

fn replace_shot(
  caller: SignedIn<Text>,
  request: Request,
  production: Str,
  scene: Str,
  shot: Str,
  form: SaveShotForm,
) -> Response {
  setup = typed_setup(form.label, Point { x: form.x, y: form.y }, form.end_x, form.end_y)
  seen = form.seen_setup()
  address = addresses.of_scene(production, scene)
  database.write(request, caller, (state, tx) => {
    scene_edits.change_diagram(edit state, tx, production, scene, drawn => {
      drawn.replace_shot(shot, setup, form.position, seen)
    }) catch error.Error { code: refusals.shot_has_changed, .. } {
      current = access.supervisor_for(state, tx, production).scene(state, scene)
      return edit_page(current, address, shot, has_changed: true)
    }

    http.redirect(address)
  })
}

fn put_on_axis(
  caller: SignedIn<Text>,
  request: Request,
  production: Str,
  scene: Str,
  shot: Str,
) -> Response {
  scene_edits.write_diagram(caller, request, production, scene, drawn => drawn.put_on_axis(shot))
}

fn remove(
  caller: SignedIn<Text>,
  request: Request,
  production: Str,
  scene: Str,
  shot: Str,
) -> Response {
  scene_edits.write_diagram(caller, request, production, scene, drawn => drawn.remove_shot(shot))
}
