// A news aggregator's service, which issues passes to display the excerpts that publishers permit.
// NOTES.md lists the rules that must always hold, and README.md says how each is checked.

import cores
import settings
import system
import server/auth
import server/config
import server/http
import server/members
import server/rules
import server/saved_state
import ./line
import ./reviews
import ./routes/accounts
import ./routes/articles
import ./routes/passes
import ./routes/publishers
import ./routes/stock_phrases
import ./state { admin_role, database }
import ./changes
import ./background

fn add_routes(edit router: http.Router<Text>) {
  accounts.add_routes(edit router)
  publishers.add_routes(edit router)
  articles.add_routes(edit router)
  passes.add_routes(edit router)
  stock_phrases.add_routes(edit router)
  background.add_jobs(edit router)
  router.health("/healthz", () => true)
}

fn sign_in(request: http.SignInRequest) -> auth.SignIn<Text> {
  members.identify_caller(request, database.members())
}

fn bring_passes_up_to_date() {
  started_at = Clock.now()
  var is_done = false
  while not is_done {
    is_done = database.change(rules.no_caller(), (state, tx) => {
      tx.allow_when_full()
      changes.upgrade(edit state, started_at)
    })
  }

  // Sites can still read their passes if nothing can be saved.
  database.change(rules.no_caller(), (state, tx) => {
    tx.allow_when_full()
    line.resume(edit state, tx.now)
  }) catch e {
    Log.line("couldn't resume the reviews: {e}")
  }
}

pub fn main() {
  system.private_file_modes()  // so that this machine's other users can't read what it saves
  host = settings.host("HOST") else "127.0.0.1"
  port = settings.port("PORT") else 8080
  http_config = http.Config { max_body: 65_536, staff_role: admin_role, logged_params: ["id"] }

  // Check the settings first, since opening the data may upgrade it, and that can't be undone.
  http_config.validate(host)
  with saved_state.Store = database.open() {
    members.add_admin_from_env("ADMIN_NAME", "ADMIN_PASSWORD", database, role: admin_role)
    bring_passes_up_to_date()
    cores.each(config.core_count(port), _ => {
      http.serve(
        host,
        port,
        http_config,
        sign_in,
        http.coded_errors,
        add_routes,
        store: database.upkeep(),
      )
    })
  }
}
