// A household's receipt store, which keeps receipts attached to the entries of a plain text ledger
// as that's edited. NOTES.md lists what must always hold, and README.md says what checks each rule.

import cores
import settings
import system
import server/attachments
import server/auth
import server/config
import server/http
import server/members
import server/saved_state
import ./access { Role }
import ./bookkeepers
import ./exemption_routes
import ./ledger_routes
import ./link_routes
import ./people_routes
import ./privacy
import ./receipt_routes
import ./report_routes
import ./state { database }
import ./waiver_routes

fn add_routes(edit router: http.Router<Text>) {
  people_routes.add_routes(edit router)
  receipt_routes.add_routes(edit router)
  ledger_routes.add_routes(edit router)
  link_routes.add_routes(edit router)
  exemption_routes.add_routes(edit router)
  waiver_routes.add_routes(edit router)
  report_routes.add_routes(edit router)
  router.health("/healthz", () => true)
}

fn sign_in(request: http.SignInRequest) -> auth.SignIn<Text> {
  members.identify_caller(request, database.members())
}

pub fn main() {
  system.private_file_modes()  // so that this machine's other users can't read what it saves
  host = settings.host("HOST") else "127.0.0.1"
  port = settings.port("PORT") else 8080
  to_remove = settings.text("REMOVE_BOOKKEEPER")
  http_config = http.Config {
    max_body: 65_536,
    staff_role: Role.bookkeeper.level,
    logged_params: ["id"],  // The log shows each write's :id, so it mustn't be a secret.
  }

  // Check the settings first, since opening the data may upgrade it, and that can't be undone.
  http_config.validate(host)
  options = saved_state.Options { files: attachments.Options { max_bytes_per_owner: 20 << 30 } }
  with saved_state.Store = database.open(options) {
    members.add_admin_from_env(
      "BOOKKEEPER_NAME",
      "BOOKKEEPER_PASSWORD",
      database,
      Role.bookkeeper.level,
    )
    if to_remove is some(name) { bookkeepers.remove(name) }
    cores.each(config.core_count(port), _ => {
      http.serve(
        host,
        port,
        http_config,
        sign_in,
        http.coded_errors,
        add_routes,
        store: database.upkeep(),
      )
    })
  }
}
