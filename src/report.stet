// The flagged cuts, as a page for each scene and as a sheet for the continuity report.
import csv
import markup
import server/http { Request, Response, SignedIn }
import server/sheets
import server/verbs { Verbs }
import ./access
import ./addresses
import ./diagram { Cut }
import ./drawing
import ./layout
import ./marks
import ./scenes
import ./state { database, Scene, State }

pub fn add_routes(edit router: http.Router<Text>) {
  router.read("GET /productions/:production/scenes/:scene/flags", show_flags)
  router.read("GET /productions/:production/scenes/:scene/flags.csv", export_scene)

  // A stream's CPU time counts from when it last sent something, and a production with no flags has
  // to be read to its end with nothing to send. Other requests get their turns meanwhile.
  router.with(http.Options { cpu: 10s }, group => {
    group.stream("GET /productions/:production/flags.csv", export_production)
  })
}

fn show_flags(caller: SignedIn<Text>, request: Request, production: Str, scene: Str) -> Response {
  database.read(request, state => flags_page(state, caller, production, scene))
}

pub fn flags_page(state: State, caller: SignedIn<Text>, production: Str, scene: Str) -> Response {
  shown = access.viewer_for(state, caller, production).scene(state, scene)
  list_flags(shown, addresses.of_scene(production, scene))
}

fn list_flags(shown: Scene, address: Href) -> Response {
  // If the line changes, the opening's may have judged none of these cuts.
  has_one_line = not shown.diagram.shots.any(shot => shot.has_action())
  opening: Html = if has_one_line { "<p>{marks.axis_in_words(shown.diagram)}</p>" } else { "" }
  body: Html = """
    <h1>Flagged cuts in <a href="{address}">{shown.title}</a></h1>
    <p>{scenes.summary(shown.diagram)} · <a href="{address}/flags.csv">Download as CSV</a></p>
    {opening}
    {shown.diagram.flagged_cuts().map(cut => describe(cut))}
    """

  layout.member_page("Flagged cuts in {shown.title}", body)
}

fn describe(cut: Cut) -> Html {
  line = cut.line.axis()
  (from, to) = (cut.outgoing.camera.end(), cut.incoming.camera.start)
  """
    <h2>Cut {cut.number}: {cut.outgoing.label} to {cut.incoming.label}</h2>
    <p>The camera jumps from {from.text()} on the {line.side_of(from).name} of the axis to {to.text()} on its {line.side_of(to).name}.</p>
    <p>At this cut, the axis runs {cut.line.text()}.</p>
    {drawing.of_cut(cut)}
    """
}

const file_name = "flagged-cuts.csv"

// A spreadsheet would take a shot such as 12E3 for a number, unless its column is one of words.
const columns: List<(Text, csv.ColumnFormat)> = [
  ("Scene", :words),
  ("Cut", :general),
  ("From shot", :words),
  ("From x (cm)", :general),
  ("From y (cm)", :general),
  ("From side", :words),
  ("To shot", :words),
  ("To x (cm)", :general),
  ("To y (cm)", :general),
  ("To side", :words),
  ("Axis from", :words),
  ("Axis to", :words),
]

fn new_sheet() -> csv.Writer {
  var sheet = csv.Writer.for_people(',')
  sheet.write_row(columns.map(column => column.0))
  sheet
}

fn write_flags(edit sheet: csv.Writer, scene: Scene) {
  for row in rows_for(scene) {
    formats =
      List.filled_by(row.size, i => if is_e_slate(row[i]) { :general } else { columns[i].1 })

    // There are no nulls, but this is the call that takes a format for each cell.
    sheet.write_row_with_nulls(row, [], formats)
  }
}

// Whether a text is only digits and then one E or e. A column of words would give it a ', though a
// spreadsheet leaves it alone.
fn is_e_slate(text: Str) -> Bool {
  digits = text.strip_suffix("E") else text.strip_suffix("e") else return false
  not digits.is_empty() and digits.bytes.all(byte => byte.is_digit())
}

// A row for each flagged cut, or else one to say that the cuts haven't been judged.
fn rows_for(scene: Scene) -> List<List<Text>> {
  spec drawn = scene.diagram

  claim if drawn.has_axis() {
    result.size == drawn.flagged_cuts().size
  } else {
    result.size == if drawn.shots.size >= 2 { 1 } else { 0 }
  }

  // The harm: a scene looks clean, though one of its cuts jumps the axis or was never judged.
  claim if result.is_empty() {
    every i in 1..drawn.shots.size {
      drawn.line_after(i) is not none and not drawn.jumps_after(i - 1)
    }
  }

  if not scene.diagram.has_axis() {
    if scene.diagram.shots.size < 2 { return [] }
    var cells: List<Text> = [scene.title, "not judged: no axis"]
    cells.grow_to(columns.size, "")
    return [cells]
  }

  scene.diagram.flagged_cuts().map(cut => {
    var cells: List<Text> = [scene.title, "{cut.number}"]
    for (shot, at) in [
      (cut.outgoing, cut.outgoing.camera.end()),
      (cut.incoming, cut.incoming.camera.start),
    ] {
      cells.append([shot.label, "{at.x}", "{at.y}", cut.line.axis().side_of(at).name])
    }

    cells.append([cut.line.from.name, cut.line.to.name])
    cells
  })
}

fn export_scene(caller: SignedIn<Text>, request: Request, production: Str, scene: Str) -> Response {
  database.read(request, state => scene_sheet(state, caller, production, scene))
}

pub fn scene_sheet(state: State, caller: SignedIn<Text>, production: Str, scene: Str) -> Response {
  var sheet = new_sheet()
  write_flags(edit sheet, access.viewer_for(state, caller, production).scene(state, scene))
  sheets.download(file_name, sheet)
}

pub fn scene_keys(state: State, caller: SignedIn<Text>, production: Str) -> List<(Text, Text)> {
  state.scenes.all().under(access.viewer_for(state, caller, production).production()).keys()
}

// A whole production's sheet may be too large for memory, so it's read and sent a scene at a time.
fn export_production(
  caller: SignedIn<Text>,
  edit out: http.Stream,
  request: Request,
  production: Str,
) {
  keys = database.read(request, state => scene_keys(state, caller, production))
  out.send_with(http.bytes(200, sheets.content_type, []).as_attachment(file_name), to => {
    var sheet = new_sheet()
    to.add("\u{feff}{sheet.take_text()}")  // Excel needs this mark to read UTF-8.
    for key in keys {
      scene = database.read(request, state => {
        viewer = access.viewer_for(state, caller, production)
        state.scenes.get(key).map(stored => viewer.open(stored))
      })

      write_flags(edit sheet, scene else continue)  // It may have been deleted meanwhile.
      to.add_now(sheet.take_text())
    }
  })
}
