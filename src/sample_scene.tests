// The scene that the worked examples start from, with three characters and five shots.
import server/scenarios { TestClient }
import ./axis { Camera, at }
import ./browser { Tab }
import ./helpers { empty_scene, new_film, rows_in, scene_html, shot_address, sign_up, submit }

pub const rick = at(0, 0)
pub const ilsa = at(200, 0)
pub const sam = at(100, 250)

pub const cameras: List<(Text, Camera)> = [
  ("1A", Camera { start: at(100, -400) }),
  ("1B", Camera { start: at(-80, -60) }),
  ("1C", Camera { start: at(280, -60) }),
  ("1D", Camera { start: at(190, -90) }),
  ("1E", Camera { start: at(20, 300) }),
]

// The sheet's one row, until the scene is edited.
pub const cut_4: Text = "Cafe,4,1D,190,-90,right,1E,20,300,left,Rick,Ilsa"

// The supervisor, and the addresses of her production and its one scene.
pub data Cafe { ann: TestClient, film: Text, scene: Text }

pub fn Cafe.new(has_axis: Bool = true) -> Cafe {
  ann = sign_up("ann")
  film = new_film(ann)
  scene = empty_scene(ann, film)
  for (name, mark) in [("Rick", rick), ("Ilsa", ilsa), ("Sam", sam)] {
    _ = submit(ann, "{scene}/marks", "name={name}&x={mark.x}&y={mark.y}")
  }

  if has_axis { _ = submit(ann, "{scene}/axis", "from=Rick&to=Ilsa") }
  for (label, camera) in cameras {
    _ = submit(ann, "{scene}/shots", "label={label}&x={camera.start.x}&y={camera.start.y}")
  }

  Cafe { ann, film, scene }
}

pub fn Cafe.shot(self, label: Str) -> Text { shot_address(@ann, @scene, label) }

pub fn Cafe.post(self, path: Str, form: Str = "") { _ = submit(@ann, path, form) }

pub fn Cafe.walk(self, label: Str, name: Str, x: Int, y: Int) {
  @post("{@shot(label)}/walks", "name={name}&x={x}&y={y}")
}

pub fn Cafe.turn(self, label: Str, from: Str, to: Str) {
  @post("{@shot(label)}/turn", "from={from}&to={to}")
}

pub fn Cafe.html(self) -> Text { scene_html(@ann, @scene) }

pub fn Cafe.tab(self) -> Tab { browser.open(@ann, @scene) }

pub fn Cafe.rows(self) -> List<Text> {
  sheet = @ann.get("{@scene}/flags.csv")
  expect @ann.get("{@film}/flags.csv").body == sheet.body
  rows_in(sheet)
}

pub fn Cafe.flags(self) -> List<Text> { @rows().map(row => copy row.split(',').list()[1]) }
