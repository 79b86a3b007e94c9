// An HTTP service on Postgres that infers the MTU of paths through nested tunnels, and flags their
// black holes. Any number of copies can share the database. NOTES.md lists the rules that must
// always hold, and README.md says what checks each.

import cores
import settings
import system
import server/account
import server/api_keys_sql
import server/config
import server/db { Db }
import server/http
import server/members
import server/password_reset
import server/session
import server/session_sql
import ./access { accounts }
import ./admins
import ./agents
import ./database
import ./engineers
import ./nightly
import ./origins
import ./paths
import ./probes
import ./retests
import ./sessions
import ./stacks
import ./suspects
import ./tunnel_types
import ./wanted_probes

// An invitation or a key outlasts the session that asks for it. So the request has to give its
// caller's password too, or ending a stolen session wouldn't shut the thief out.
claim before password_reset.invite_by_hand inside http.run_route {
  members.confirm_password returned _
}

claim before api_keys_sql.add inside http.run_route { members.confirm_password returned _ }

// This stops a new route from beginning a session without origins.with_turn.
claim before session.begin_with inside http.run_route { origins.origin_of returned _ }

fn add_routes(edit router: http.Router<Text>) {
  // A stranger can only sign in, take up an invitation or see that the server is up.
  claim before http.Router.adds(_, route, _) {
    route.entry is :credential | :staff
      or route.text == "POST /login"
      or route.text == "POST /join"
      or route.text == "GET /healthz"
  }

  tunnel_types.add_routes(edit router)
  engineers.add_routes(edit router)
  sessions.add_routes(edit router)
  stacks.add_routes(edit router)
  agents.add_routes(edit router)
  paths.add_routes(edit router)
  probes.add_routes(edit router)
  retests.add_routes(edit router)
  wanted_probes.add_routes(edit router)
  router.background(nightly.run)
  suspects.add_routes(edit router)
  router.health("/healthz", () => true)
}

// HOSTS lists the names that the server answers to, and DATABASE_URL names the database.
fn main() {
  system.private_file_modes()  // so that this machine's other users can't read what it saves
  host = settings.host("HOST") else "127.0.0.1"
  port = settings.port("PORT") else 8080
  http_config = http.Config { max_body: 65_536, staff_role: access.admin_role }

  // Check the settings first, since a migration can't be undone.
  session.bearer_only()
  http_config.validate(host)
  account.reserve_hash_memory()

  // Transactions behave as if they ran one at a time, across all copies of the server. So what a
  // handler has checked is still true when it commits.
  var opened = db.open_from_settings(db.all_serializable())
  opened.migrate<database.Migrations>()
  with Db = opened { admins.add_from_settings() }

  cores.each(config.core_count(port), _ => {
    with Db = opened, session.Sessions = session_sql.in_db() {
      http.serve(host, port, http_config, access.sign_in, http.json_errors, add_routes)
    }
  })
}
