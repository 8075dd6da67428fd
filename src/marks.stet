// Placing the characters' marks, and drawing the axis between two of them.
import markup
import server/http { Request, Response, SignedIn }
import server/verbs { Verbs }
import ./axis { Centimetres, Point }
import ./diagram { AxisEnds, Diagram, Mark, Refusal }
import ./layout
import ./scene_edits
import ./words { Name }

pub fn add_routes(edit router: http.Router<Text>) {
  router.write("POST /productions/:production/scenes/:scene/marks", place)
  router.write("POST /productions/:production/scenes/:scene/marks/delete", remove)
  router.write("POST /productions/:production/scenes/:scene/axis", draw_axis)
}

// `scene` is the address of the scene's page.
pub fn section(drawn: Diagram, scene: Href, may_edit: Bool) -> Html {
  var rows = List<Html>()
  for key, mark in drawn.marks {
    removal: Html = if not may_edit {
      ""
    } else {
      remove_button("{scene}/marks/delete", key, mark.name, "Remove")
    }

    rows.push("<tr><td>{mark.name}</td><td>{mark.at.text()}</td><td>{removal}</td></tr>")
  }

  "<h2>Marks, as the scene opens</h2><p>{axis_in_words(drawn)}</p><table>{rows}</table>"
}

// Sends a NameForm for one mark.
pub fn remove_button(action: Href, key: Str, name: Str, label: Str) -> Html {
  """
    <form method="post" action="{action}">
    <input type="hidden" name="key" value="{key}">
    <input type="hidden" name="name" value="{name}"><button>{label}</button>
    </form>
    """
}

pub fn axis_in_words(drawn: Diagram) -> Text {
  opening = drawn.line_after(0) else return "The axis hasn't been drawn yet."
  "The axis runs {opening.text()}."
}

pub fn forms(drawn: Diagram, scene: Href) -> Html {
  for_axis: Html = if drawn.marks.size < 2 {
    "<p class='hint'>Place two marks to draw the axis.</p>"
  } else {
    axis_form(drawn, "{scene}/axis", drawn.axis_ends, "Draw the axis")
  }

  """
    <h2>Place or move a mark</h2>
    <form method="post" action="{scene}/marks">
    <label>Character <input name="name" required></label>
    {layout.number_input("x (cm)", "x", none, is_required: true)}
    {layout.number_input("y (cm)", "y", none, is_required: true)}
    <button>Place the mark</button>
    </form>
    {for_axis}
    """
}

pub fn axis_form(drawn: Diagram, action: Href, chosen: AxisEnds?, verb: Str) -> Html {
  """
    <form method="post" action="{action}">
    <label>From <select name="from" required>{choices(drawn, chosen?.from)}</select></label>
    <label>To <select name="to" required>{choices(drawn, chosen?.to)}</select></label>
    <button>{verb}</button>
    </form>
    """
}

pub fn choices(drawn: Diagram, chosen: Text?) -> List<Html> {
  var options: List<Html> = ["<option value=''>Choose a mark</option>"]
  for key, mark in drawn.marks {
    options.push("<option value='{mark.name}' selected={chosen == key}>{mark.name}</option>")
  }

  options
}

pub data MarkForm is http.Form { name: Name, x: Centimetres, y: Centimetres }

fn place(
  caller: SignedIn<Text>,
  request: Request,
  production: Str,
  scene: Str,
  form: MarkForm,
) -> Response {
  mark = Mark { name: form.name, at: Point { x: form.x, y: form.y } }
  scene_edits.write_diagram(caller, request, production, scene, drawn => drawn.place_mark(mark))
}

// A button also sends its mark's key. Once that mark has gone, its name may pick a look-alike.
pub data NameForm is http.Form { name: Name, key: Text? = none }

pub fn NameForm.check_key(self, drawn: Diagram) {
  if @key is some(key) and not drawn.marks.has(key) { fail Refusal.no_such_mark }
}

fn remove(
  caller: SignedIn<Text>,
  request: Request,
  production: Str,
  scene: Str,
  form: NameForm,
) -> Response {
  scene_edits.write_diagram(caller, request, production, scene, drawn => {
    form.check_key(drawn)
    drawn.remove_mark(form.name)
  })
}

pub data AxisForm is http.Form { from: Name, to: Name }

fn draw_axis(
  caller: SignedIn<Text>,
  request: Request,
  production: Str,
  scene: Str,
  form: AxisForm,
) -> Response {
  scene_edits.write_diagram(caller, request, production, scene, drawn => {
    drawn.draw_axis(form.from, form.to)
  })
}
