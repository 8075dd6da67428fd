// A service where script supervisors enter each scene's overhead diagram, and see which cuts cross
// the action axis. NOTES.md lists the rules that must always hold.

import cores
import settings
import system
import server/attachments
import server/auth
import server/config
import server/http
import server/members
import server/private_rows
import server/saved_state
import ./access
import ./accounts
import ./actions
import ./crew
import ./layout
import ./marks
import ./photos
import ./privacy
import ./productions
import ./report
import ./scene_page
import ./scenes
import ./shots
import ./state { database }

// What's stored for a production can only be read for the people whom access.stet lets in,
// and by the rules on each change.
claim never uses private_rows.read_as except [
  access.viewer_for,
  access.supervisor_for,
  state.State.rules,
]

fn add_routes(edit router: http.Router<Text>) {
  layout.add_routes(edit router)
  accounts.add_routes(edit router)
  productions.add_routes(edit router)
  crew.add_routes(edit router)
  scenes.add_routes(edit router)
  scene_page.add_routes(edit router)
  marks.add_routes(edit router)
  shots.add_routes(edit router)
  actions.add_routes(edit router)
  report.add_routes(edit router)
  photos.add_routes(edit router)
  router.health("/healthz", () => true)
}

fn sign_in(request: http.SignInRequest) -> auth.SignIn<Text> {
  members.identify_caller(request, database.members())
}

// HOSTS lists the names that the server answers to, and DATA is the folder for its data.
pub fn main() { serve(photo_quota: 10 << 30) }

// `photo_quota` is the bytes of photos that each supervisor may keep.
pub fn serve(photo_quota: Size) {
  system.private_file_modes()  // so that this machine's other users can't read what it saves
  host = settings.host("HOST") else "127.0.0.1"
  port = settings.port("PORT") else 8080
  http_config = http.Config { max_body: 65_536, logged_params: ["production", "scene"] }
  store_options = saved_state.Options {
    members: members.Options { token_transport: :cookie },
    files: attachments.Options { max_bytes_per_owner: photo_quota },
  }

  // Check the settings first, since opening the data may upgrade it, and that can't be undone.
  http_config.validate(host)
  with saved_state.Store = database.open(store_options) {
    cores.each(config.core_count(port), _ => {
      http.serve(
        host,
        port,
        http_config,
        sign_in,
        layout.error_page,
        add_routes,
        store: database.upkeep(),
      )
    })
  }
}
