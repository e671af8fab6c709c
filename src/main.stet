// A bridge inspection service. NOTES.md lists the rules that must always hold, and README.md says
// how each one is checked.

import cores
import settings
import system
import server/account
import server/auth
import server/config
import server/http
import server/members
import server/private_rows
import server/saved_state
import ./stored/access
import ./stored/privacy
import ./stored/visits
import ./accounts
import ./backlog
import ./bridges
import ./history
import ./inspections
import ./overview
import ./reports
import ./sheets
import ./stored/state { database }
import ./stops
import ./structure

// A bridge's rows can only be read for someone on its crew.
claim never uses private_rows.read_as except [
  access.viewer_for,
  access.writer_for,
  access.lead_for,
  state.State.rules,
]

// No route skips the check that keeps a bridge's stored replies to its crew.
claim never uses saved_state.Database.write except [access.write, bridges.create]

// Only the route that drops a stop can unplan one, and no sheet is drawn up afresh in its place.
claim never uses sheets.Sheet.dropped except [visits.drop_stop]
claim never uses visits.drop_stop except [stops.drop]
claim never uses sheets.Sheet.new except [visits.begin]

// No account is made but by the route that asks for the join code.
claim never uses account.sign_up_with_rules except [accounts.join]
claim never uses members.add_account except [accounts.join]

fn add_routes(edit router: http.Router<Text>) {
  accounts.add_routes(edit router)
  bridges.add_routes(edit router)
  structure.add_routes(edit router)
  inspections.add_routes(edit router)
  stops.add_routes(edit router)
  reports.add_routes(edit router)
  history.add_routes(edit router)
  overview.add_routes(edit router)
  backlog.add_routes(edit router)
  router.health("/healthz", () => true)
}

fn sign_in(request: http.SignInRequest) -> auth.SignIn<Text> {
  members.identify_caller(request, database.members())
}

// HOSTS lists the names that the server answers to, and DATA is the folder for its data.
fn main() {
  system.private_file_modes()  // so that this machine's other users can't read what it saves
  host = settings.host("HOST") else "127.0.0.1"
  port = settings.port("PORT") else 8080
  http_config = http.Config { max_body: 65_536 }

  // Check the settings first, since opening the data may upgrade it, and that can't be undone.
  http_config.validate(host)
  join_code = accounts.JoinCode { code: settings.secret("JOIN_CODE") }
  with settings.Given = settings.give(join_code), saved_state.Store = database.open() {
    cores.each(config.core_count(port), _ => {
      http.serve(
        host,
        port,
        http_config,
        sign_in,
        http.coded_errors,
        add_routes,
        store: database.upkeep(),
      )
    })
  }
}
