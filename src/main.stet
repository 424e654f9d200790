// An accreditation service for championships. core/ has the rules as pure functions, routes/ has
// the HTTP API, state.stet has the stored data, and access.stet says who may do what.

import cores
import settings
import system
import server/auth
import server/config
import server/http
import server/members
import server/private_rows
import server/saved_state
import ./access
import ./founders
import ./routes/accounts
import ./routes/championships
import ./routes/roles
import ./routes/sites
import ./routes/delegations
import ./routes/matches
import ./routes/results
import ./routes/groups
import ./routes/athletes
import ./routes/staff
import ./routes/passes
import ./routes/transfers
import ./routes/previews
import ./state { database }

// A championship's rows can only be read for someone who has a role in it.
claim never uses private_rows.read_as except [access.viewer, access.writer]

fn add_routes(edit router: http.Router<Text>) {
  accounts.add_routes(edit router)
  championships.add_routes(edit router)
  roles.add_routes(edit router)
  sites.add_routes(edit router)
  delegations.add_routes(edit router)
  matches.add_routes(edit router)
  results.add_routes(edit router)
  groups.add_routes(edit router)
  athletes.add_routes(edit router)
  staff.add_routes(edit router)
  passes.add_routes(edit router)
  transfers.add_routes(edit router)
  previews.add_routes(edit router)
  router.health("/healthz", () => true)
}

fn sign_in(request: http.SignInRequest) -> auth.SignIn<Text> {
  members.identify_caller(request, database.members())
}

// HOSTS lists the names that the server answers to, DATA is the folder for its data, and FOUNDERS
// names the members who may found a championship.
fn main() {
  system.private_file_modes()  // so that this machine's other users can't read what it saves
  host = settings.host("HOST") else "127.0.0.1"
  port = settings.port("PORT") else 8080
  allowed = founders.from_settings()

  http_config = http.Config { max_body: 65_536 }

  // Check the settings first, since opening the data may upgrade it, and that can't be undone.
  http_config.validate(host)
  with settings.Given = settings.give(allowed), saved_state.Store = database.open() {
    // Up to four cores serve requests. They share what's provided above, and each has its own
    // copy of anything that's created inside this call.
    cores.each(config.core_count(port), _ => {
      http.serve(
        host,
        port,
        http_config,
        sign_in,
        http.coded_errors,
        add_routes,
        store: database.upkeep(),
      )
    })
  }
}
