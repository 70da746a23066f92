// Confidential catch tables for an abalone divers' association. NOTES.md lists the rules that must
// always hold, and README.md says what checks each of them.

import cores
import settings
import system
import server/auth
import server/config
import server/http
import server/members
import server/private_rows
import server/saved_state
import ./access
import ./accounts
import ./areas
import ./catches
import ./fields
import ./groupings
import ./privacy
import ./publishing
import ./report
import ./state { database }
import ./tables

// A saved catch can only be read for its own diver, or to work out a table's figures. That takes
// this claim and those in access.stet.
claim never uses private_rows.read_as except [
  access.viewer_for,
  access.writer_for,
  report.figures_for,
]

// Figures that were worked out for any other route would be live, and show each catch as it landed.
claim never uses report.figures_for except [publishing.publish]

fn add_routes(edit router: http.Router<Text>) {
  accounts.add_routes(edit router)
  router.with(http.Options { max_body: 1 << 20 }, group => {
    areas.add_routes(edit group)
    fields.add_routes(edit group)
    groupings.add_routes(edit group)
    catches.add_routes(edit group)
    tables.add_routes(edit group)
  })

  router.health("/healthz", () => true)
}

fn sign_in(request: http.SignInRequest) -> auth.SignIn<Text> {
  members.identify_caller(request, database.members())
}

fn main() {
  system.private_file_modes()  // so that this machine's other users can't read the logs
  host = settings.host("HOST") else "127.0.0.1"
  port = settings.port("PORT") else 8080
  http_config = http.Config { max_body: 65_536, staff_role: access.officer_role }

  // Check the settings first, since opening the data may upgrade it, and that can't be undone.
  http_config.validate(host)
  with saved_state.Store = database.open() {
    members.add_admin_from_env("OFFICER_NAME", "OFFICER_PASSWORD", database, access.officer_role)
    cores.each(config.core_count(port), _ => {
      http.serve(
        host,
        port,
        http_config,
        sign_in,
        http.coded_errors,
        add_routes,
        store: database.upkeep(),
      )
    })
  }
}
