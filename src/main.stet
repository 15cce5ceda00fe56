// A bench for trying rate-limit settings on packet traces. Nobody signs in, so everyone who can
// reach it shares its traces and runs. NOTES.md lists what must always hold.

import cores
import settings
import system
import server/auth
import server/config
import server/http
import server/saved_state
import server/saved_state_disk
import ./compare
import ./downloads
import ./layout
import ./runs
import ./searches
import ./state { database }
import ./trace_list
import ./trace_page
import ./uploads

fn add_routes(edit router: http.Router<()>) {
  trace_list.add_routes(edit router)
  uploads.add_routes(edit router)
  trace_page.add_routes(edit router)
  runs.add_routes(edit router)
  downloads.add_routes(edit router)
  compare.add_routes(edit router)
  searches.add_routes(edit router)
  router.health("/healthz", () => true)
}

// A test can only share the server's turns if it starts a function other than `main`.
pub fn main() { serve() }

// HOSTS lists the names that the server answers to, and DATA is the folder for its data.
pub fn serve(limits: uploads.Limits = uploads.default_limits) {
  system.private_file_modes()  // so that this machine's other users can't read what it saves
  host = settings.host("HOST") else "127.0.0.1"
  port = settings.port("PORT") else 8080
  http_config = http.Config { max_body: 65_536 }

  // Check the settings first, since opening the data may upgrade it, and that can't be undone.
  http_config.validate(host)
  with saved_state.Store = saved_state_disk.open(database, saved_state.Options { files: limits }),
      settings.Given = settings.give(limits) {
    cores.each(config.core_count(port), _ => {
      http.serve(
        host,
        port,
        http_config,
        auth.no_sign_in,
        layout.error_page,
        add_routes,
        store: database.upkeep(),
      )
    })
  }
}
