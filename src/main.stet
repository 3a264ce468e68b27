// A weaving mill's service, which traces the faults on finished rolls back to the loom. NOTES.md
// lists what must always hold, and README.md says what makes sure of it.

import cores
import settings
import system
import server/auth
import server/config
import server/http
import server/members
import server/saved_state
import ./accounts
import ./cloths
import ./faults
import ./loom_totals
import ./looms
import ./roll_grades
import ./roll_report
import ./rolls
import ./standard
import ./tags
import ./weaving
import ./state { database, Role }

fn add_routes(edit router: http.Router<Text>) {
  accounts.add_routes(edit router)
  looms.add_routes(edit router)
  weaving.add_routes(edit router)
  cloths.add_routes(edit router)
  rolls.add_routes(edit router)
  faults.add_routes(edit router)
  tags.add_routes(edit router)
  standard.add_routes(edit router)
  roll_grades.add_routes(edit router)
  roll_report.add_routes(edit router)
  loom_totals.add_routes(edit router)
  router.health("/healthz", () => true)
}

fn sign_in(request: http.SignInRequest) -> auth.SignIn<Text> {
  members.identify_caller(request, database.members())
}

pub fn main() {
  system.private_file_modes()  // so that this machine's other users can't read what it saves
  host = settings.host("HOST") else "127.0.0.1"
  port = settings.port("PORT") else 8080
  http_config = http.Config {
    max_body: 65_536,
    staff_role: Role.manager.rank,
    logged_params: ["id"],
  }

  // Check the settings first, since opening the data may upgrade it, and that can't be undone.
  http_config.validate(host)
  with saved_state.Store = database.open() {
    members.add_admin_from_env("ADMIN_NAME", "ADMIN_PASSWORD", database, role: Role.admin.rank)
    cores.each(config.core_count(port), _ => {
      http.serve(
        host,
        port,
        http_config,
        sign_in,
        http.coded_errors,
        add_routes,
        store: database.upkeep(),
      )
    })
  }
}
