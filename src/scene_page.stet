// A scene's page, which the whole crew can see. The supervisor's has forms too.
import markup
import server/http { Request, Response, SignedIn }
import server/verbs { Verbs }
import ./access
import ./drawing
import ./layout
import ./marks
import ./photos
import ./scenes
import ./shots
import ./state { database }

pub fn add_routes(edit router: http.Router<Text>) {
  router.read("GET /productions/:production/scenes/:scene", show)
}

fn show(caller: SignedIn<Text>, request: Request, production: Str, scene: Str) -> Response {
  database.read(request, state => {
    viewer = access.viewer_for(state, caller, production)
    shown = viewer.scene(state, scene)
    address = scenes.address(production, scene)
    forms: Html = if viewer.may_edit {
      """
        {shots.new_shot_form(address)}
        {marks.forms(shown.diagram, address)}
        {photos.forms(shown.photo, address)}
        {layout.settings(address, "scene", shown.title)}
        """
    } else {
      ""
    }

    body: Html = """
      <p><a href="/productions/{production}">{viewer.title(state)}</a></p>
      <h1>{shown.title}</h1>
      <p>{scenes.summary(shown.diagram)} · <a href="{address}/flags">List the flagged cuts</a></p>
      {drawing.of_scene(shown.diagram)}
      {drawing.legend}
      {shots.section(shown.diagram, address, viewer.may_edit)}
      {marks.section(shown.diagram, address, viewer.may_edit)}
      {photos.section(shown.photo, address)}
      {forms}
      """

    layout.member_page(shown.title, body)
  })
}
