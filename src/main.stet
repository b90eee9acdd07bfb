// The winter heating allowance service. routes/ has the handlers, and state.stet has the data.
// NOTES.md lists what must always hold, and README.md says what checks each of those rules.

import cores
import settings
import system
import server/auth
import server/config
import server/http
import server/members
import server/saved_state
import ./ledger/guarantees
import ./local_time
import ./privacy
import ./routes/accounts
import ./routes/deliveries
import ./routes/homes
import ./routes/invoices
import ./routes/levels
import ./routes/policies
import ./routes/reports
import ./routes/sessions
import ./routes/settlements
import ./routes/support
import ./routes/temperatures
import ./state { admin_rank, database, staff_rank }

fn add_routes(edit router: http.Router<Text>) {
  sessions.add_routes(edit router)
  homes.add_routes(edit router)
  policies.add_routes(edit router)
  temperatures.add_routes(edit router)
  accounts.add_routes(edit router)
  support.add_routes(edit router)
  levels.add_routes(edit router)
  deliveries.add_routes(edit router)
  invoices.add_routes(edit router)
  settlements.add_routes(edit router)
  reports.add_routes(edit router)
  router.health("/healthz", () => true)
}

fn sign_in(request: http.SignInRequest) -> auth.SignIn<Text> {
  members.identify_caller(request, database.members())
}

// Only a higher rank can close an account, so a new name in the settings outranks everyone so far.
// A name that's taken adds nobody, and logs a warning unless its member has at least `role`.
fn add_admin() {
  everyone = database.members()
  highest = everyone.list().items.map(member => member.role).max() else 0

  // Nobody confirms an email address here, so `by_name` would miss an admin who goes by one.
  is_taken = settings.text("ADMIN_NAME") is some(name) and everyone.any_by_name(name) is not none
  role = if is_taken { admin_rank } else { max(highest, admin_rank) + 1 }
  members.add_admin_from_env("ADMIN_NAME", "ADMIN_PASSWORD", database, role)
}

pub fn main() {
  system.private_file_modes()  // so that this machine's other users can't read what it saves
  host = settings.host("HOST") else "127.0.0.1"
  port = settings.port("PORT") else 8080
  time_zone = local_time.zone_from_settings()
  http_config = http.Config { max_body: 65_536, staff_role: staff_rank, logged_params: ["id"] }

  // Check the settings first, since opening the data may upgrade it, and that can't be undone.
  http_config.validate(host)
  with saved_state.Store = database.open(), settings.Given = settings.give(time_zone) {
    add_admin()
    cores.each(config.core_count(port), _ => {
      http.serve(
        host,
        port,
        http_config,
        sign_in,
        http.coded_errors,
        add_routes,
        store: database.upkeep(),
      )
    })
  }
}
