// A store of built documentation that follows pages from one release to another. README.md lists
// the routes and the modules, and NOTES.md has the rules that must always hold.
import cores
import settings
import system
import server/auth
import server/config
import server/http
import server/members
import server/saved_state
import server/saved_state_disk
import ./accounts
import ./browsers
import ./contents
import ./correcting
import ./counterparts
import ./publishing
import ./reading
import ./relinking
import ./review
import ./roles
import ./state { database }
import ./uploads
import ./visits

// One change has to hold the largest file.
const store_options = saved_state.Options { max_change_bytes: 256 << 20 }

fn add_routes(edit router: http.Router<Text>) {
  accounts.add_routes(edit router)
  uploads.add_routes(edit router)
  publishing.add_routes(edit router)
  reading.add_routes(edit router)
  counterparts.add_routes(edit router)
  correcting.add_routes(edit router)
  review.add_routes(edit router)
  visits.add_saver(edit router)
  router.health("/healthz", () => true)
}

fn sign_in(request: http.SignInRequest) -> auth.SignIn<Text> {
  members.identify_caller(request, database.members())
}

pub fn main() {
  system.private_file_modes()  // so that this machine's other users can't read what it saves
  host = settings.host("HOST") else "127.0.0.1"
  port = settings.port("PORT") else 8080
  http_config = http.Config {
    max_body: 65_536,
    staff_role: roles.maintainer,
    logged_params: ["name"],
    expected_memory_per_long_call: contents.chunk_bytes + (64 << 10),  // a stalled download's
  }

  // Check the settings first, since opening the data may upgrade it, and that can't be undone.
  http_config.validate(host)
  with saved_state.Store = saved_state_disk.open(database, store_options),
      visits.Tally = visits.Unsaved() {
    members.add_admin_from_env("OWNER_NAME", "OWNER_PASSWORD", database, role: roles.owner)
    relinking.renew_links()
    cores.each(config.core_count(port), _ => {
      http.serve(
        host,
        port,
        http_config,
        sign_in,
        browsers.error_reply,
        add_routes,
        store: database.upkeep(),
      )
    })
  }
}
