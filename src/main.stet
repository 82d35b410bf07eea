// A service that finds where the damp in a greenhouse starts. NOTES.md has the rules that must
// always hold, and README.md says what checks each one.
import cores
import settings
import system
import server/config
import server/http
import server/saved_state
import server/saved_state_disk
import ./access
import ./routes/clocks
import ./routes/events
import ./routes/exports
import ./routes/ignored
import ./routes/neighbors
import ./routes/readings
import ./routes/reports
import ./routes/tuning
import ./routes/windows
import ./state { database }

fn add_routes(edit router: http.Router<Text>) {
  clocks.add_routes(edit router)
  events.add_routes(edit router)
  exports.add_routes(edit router)
  ignored.add_routes(edit router)
  neighbors.add_routes(edit router)
  readings.add_routes(edit router)
  reports.add_routes(edit router)
  tuning.add_routes(edit router)
  windows.add_routes(edit router)
  router.health("/healthz", () => true)
}

fn main() {
  system.private_file_modes()  // so that this machine's other users can't read what it saves
  host = settings.host("HOST") else "127.0.0.1"
  port = settings.port("PORT") else 8080
  tokens = access.read_tokens()
  http_config = http.Config {
    max_body: 65_536,
    // The largest export takes about 15 s, and this leaves room for a slow machine.
    time_limit: 2m,
    staff_role: access.grower_role,
  }

  // Any number of sensors may share a token, and send a key with each reading. Keys are kept on
  // disk, and only for a day.
  store_options = saved_state.Options { max_idempotency_keys_per_caller: system.no_limit }

  // Check the settings first, since opening the data may upgrade it, and that can't be undone.
  http_config.validate(host)
  with saved_state.Store = saved_state_disk.open(database, store_options) {
    cores.each(config.core_count(port), _ => {
      http.serve(
        host,
        port,
        http_config,
        request => tokens.sign_in(request),
        http.coded_errors,
        add_routes,
        store: database.upkeep(),
      )
    })
  }
}
