// The photo of a scene's hand-drawn floor plan.
import error
import markup
import multipart
import server/attachments
import server/http { Request, Response, SignedIn }
import server/verbs { Verbs }
import ./access
import ./addresses
import ./layout
import ./scene_edits
import ./state { database, Photo, State }

const max_photo_megabytes = 25
const max_photo_bytes = max_photo_megabytes << 20
const room_for_form = 65_536  // what a browser wraps the file in

pub fn add_routes(edit router: http.Router<Text>) {
  router.stream("GET /productions/:production/scenes/:scene/photo", show)
  router.write("POST /productions/:production/scenes/:scene/photo/delete", remove)

  // A set's network may be slow.
  upload_limits = http.Options {
    max_body: max_photo_bytes + room_for_form,
    time_limit: 15m,
    cpu: 2s,
  }

  router.with(upload_limits, group => {
    group.write("POST /productions/:production/scenes/:scene/photo", upload)
  })
}

// `scene` is the address of the scene's page. The hash makes an open page load a new photo.
pub fn section(photo: Photo?, scene: Href) -> Html {
  shown = photo else return ""
  """
    <h2>Floor plan</h2>
    <img class="photo" src="{scene}/photo?version={shown.file.sha256}" alt="The hand-drawn floor plan">
    """
}

pub fn forms(photo: Photo?, scene: Href) -> Html {
  removal: Html = if photo is none {
    ""
  } else {
    layout.button("{scene}/photo/delete", "Remove the photo")
  }

  """
    <h2>Attach the floor plan</h2>
    <form method="post" action="{scene}/photo" enctype="multipart/form-data">
    <label>A JPEG, PNG or WebP photo of up to {max_photo_megabytes} MB, which replaces any other
    <input type="file" name="photo" required accept="image/jpeg,image/png,image/webp"></label>
    <button>Attach the photo</button>
    </form>
    {removal}
    """
}

// A client can claim any type for a file, so go by its first bytes.
fn media_type_of(bytes: [u8]) -> Str? {
  match bytes {
    [0xff, 0xd8, 0xff, ..] => "image/jpeg"
    [0x89, 'P', 'N', 'G', '\r', '\n', 0x1a, '\n', ..] => "image/png"
    ['R', 'I', 'F', 'F', _, _, _, _, 'W', 'E', 'B', 'P', ..] => "image/webp"
    else => none
  }
}

fn upload(caller: SignedIn<Text>, production: Str, scene: Str, form: multipart.Form) -> Response {
  // This keeps a stranger's file off the disk. The change checks again.
  access.viewer_for(database.state(), caller, production).check_may_edit()

  sent = form.file("photo") else fail error.bad_request("Choose a photo first.")
  if sent.content.size > max_photo_bytes {
    fail error.new(413, "A photo can be up to {max_photo_megabytes} MB.")
  }

  media_type =
    media_type_of(sent.content) else fail error.new(415, "That isn't a JPEG, PNG or WebP photo.")
  attachments.create_many(
    caller,
    caller.id,
    database.upload_folder(),
    [sent.content],
    database,
    (state, tx, files) => {
      scene_edits.change(edit state, tx, production, scene, row => {
        row.photo = Photo { file: files[0], media_type }
      })

      http.redirect(addresses.of_scene(production, scene))
    },
  )
}

fn show(
  caller: SignedIn<Text>,
  edit out: http.Stream,
  request: Request,
  production: Str,
  scene: Str,
) {
  photo = database.read(request, state => find(state, caller, production, scene))
  attachments.show(request, database.upload_folder(), photo.file, photo.media_type, edit out)
}

pub fn find(state: State, caller: SignedIn<Text>, production: Str, scene: Str) -> Photo {
  error.found(access.viewer_for(state, caller, production).scene(state, scene).photo)
}

fn remove(caller: SignedIn<Text>, request: Request, production: Str, scene: Str) -> Response {
  database.write(request, caller, (state, tx) => {
    scene_edits.change(edit state, tx, production, scene, row => { row.photo = none })
    http.redirect(addresses.of_scene(production, scene))
  })
}
