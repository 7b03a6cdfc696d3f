// Decision records for a small team. NOTES.md lists the rules that must always hold, and README.md
// says what checks each of them.

import settings
import system
import server/auth
import server/http
import server/members
import server/saved_state
import ./absence_routes
import ./accounts
import ./decision_routes
import ./governing_routes
import ./proofs/privacy
import ./proposal_routes
import ./state { database }

fn add_routes(edit router: http.Router<Text>) {
  absence_routes.add_routes(edit router)
  accounts.add_routes(edit router)
  decision_routes.add_routes(edit router)
  governing_routes.add_routes(edit router)
  proposal_routes.add_routes(edit router)
  router.health("/healthz", () => true)
}

fn sign_in(request: http.SignInRequest) -> auth.SignIn<Text> {
  caller = members.identify_caller(request, database.members())
  if governing_routes.refuses_token(request, caller) { :bad } else { caller }
}

// HOSTS lists the names that the server answers to, and DATA is the folder for its data.
// ADMIN_NAME and ADMIN_PASSWORD add the first engineer, who invites the others.
pub fn main() {
  system.private_file_modes()  // so that this machine's other users can't read what it saves
  host = settings.host("HOST") else "127.0.0.1"
  port = settings.port("PORT") else 8080

  // The longest proposal fits in a body, even with every character escaped.
  http_config = http.Config {
    max_body: 256 << 10,
    logged_params: ["id"],
    staff_role: accounts.admin_role,
  }

  // Check the settings first, since opening the data may upgrade it, and that can't be undone.
  http_config.validate(host)
  with saved_state.Store = database.open() {
    members.add_admin_from_env("ADMIN_NAME", "ADMIN_PASSWORD", database, accounts.admin_role)
    http.serve(
      host,
      port,
      http_config,
      sign_in,
      http.coded_errors,
      add_routes,
      store: database.upkeep(),
    )
  }
}
