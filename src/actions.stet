// Entering what the actors do on screen during a shot: their walks, and a turn of the axis.
import markup
import server/http { Request, Response, SignedIn }
import server/verbs { Verbs }
import ./axis { Point }
import ./diagram { AxisEnds, Diagram, Shot }
import ./layout
import ./marks { AxisForm, MarkForm, NameForm }
import ./scene_edits

pub fn add_routes(edit router: http.Router<Text>) {
  router.write("POST /productions/:production/scenes/:scene/shots/:shot/walks", set_walk)
  router.write("POST /productions/:production/scenes/:scene/shots/:shot/walks/delete", remove_walk)
  router.write("POST /productions/:production/scenes/:scene/shots/:shot/turn", set_turn)
  router.write("POST /productions/:production/scenes/:scene/shots/:shot/turn/delete", remove_turn)
}

// A sentence for each of a shot's walks, and then for its turn.
pub fn in_words(drawn: Diagram, shot: Shot) -> Text {
  var sentences = shot.walks.map((key, to) => walk_in_words(drawn, key, to))
  if shot.turn is some(turn) { sentences.push(turn_in_words(drawn, turn)) }
  sentences.join(" ")
}

fn walk_in_words(drawn: Diagram, key: Str, to: Point) -> Text {
  "{drawn.marks[key].name} walks to {to.text()}."
}

fn turn_in_words(drawn: Diagram, turn: AxisEnds) -> Text {
  "The axis turns to run from {drawn.marks[turn.from].name} to {drawn.marks[turn.to].name}."
}

// The part of a shot's page that lists and edits these. `address` is that page's.
pub fn section(drawn: Diagram, shot: Shot, address: Href) -> Html {
  var rows = List<Html>()
  for key, to in shot.walks {
    removal =
      marks.remove_button("{address}/walks/delete", key, drawn.marks[key].name, "Remove the walk")
    rows.push("<tr><td>{walk_in_words(drawn, key, to)}</td><td>{removal}</td></tr>")
  }

  if shot.turn is some(turn) {
    removal = layout.button("{address}/turn/delete", "Remove the turn")
    rows.push("<tr><td>{turn_in_words(drawn, turn)}</td><td>{removal}</td></tr>")
  }

  """
    <h2>Walks and turn</h2>
    <p class="hint">These take effect together as the shot ends, and last until a later shot changes them. Setting one again replaces it.</p>
    <table>{rows}</table>
    {walk_form(drawn, address)}
    {turn_form(drawn, shot, address)}
    """
}

fn walk_form(drawn: Diagram, address: Href) -> Html {
  if drawn.marks.is_empty() {
    return "<p class='hint'>Place a mark to give someone a walk.</p>"
  }

  """
    <form method="post" action="{address}/walks">
    <label>Character <select name="name" required>{marks.choices(drawn, none)}</select></label>
    {layout.number_input("Walks to x (cm)", "x", none, is_required: true)}
    {layout.number_input("Walks to y (cm)", "y", none, is_required: true)}
    <button>Set the walk</button>
    </form>
    """
}

fn turn_form(drawn: Diagram, shot: Shot, address: Href) -> Html {
  if not drawn.has_axis() {
    return "<p class='hint'>Draw the scene's axis to turn it.</p>"
  }

  marks.axis_form(drawn, "{address}/turn", shot.turn, "Set the turn")
}

fn set_walk(
  caller: SignedIn<Text>,
  request: Request,
  production: Str,
  scene: Str,
  shot: Str,
  form: MarkForm,
) -> Response {
  scene_edits.write_diagram(caller, request, production, scene, drawn => {
    drawn.set_walk(shot, form.name, Point { x: form.x, y: form.y })
  })
}

fn remove_walk(
  caller: SignedIn<Text>,
  request: Request,
  production: Str,
  scene: Str,
  shot: Str,
  form: NameForm,
) -> Response {
  scene_edits.write_diagram(caller, request, production, scene, drawn => {
    form.check_key(drawn)
    drawn.remove_walk(shot, form.name)
  })
}

fn set_turn(
  caller: SignedIn<Text>,
  request: Request,
  production: Str,
  scene: Str,
  shot: Str,
  form: AxisForm,
) -> Response {
  scene_edits.write_diagram(caller, request, production, scene, drawn => {
    drawn.set_turn(shot, form.from, form.to)
  })
}

fn remove_turn(
  caller: SignedIn<Text>,
  request: Request,
  production: Str,
  scene: Str,
  shot: Str,
) -> Response {
  scene_edits.write_diagram(caller, request, production, scene, drawn => drawn.remove_turn(shot))
}
