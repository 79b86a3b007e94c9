// Engineers sign in, see where they're signed in, and end any session that they don't recognize.
import error
import format
import json { Json }
import server/http { Anyone, NoLimit, Request, Response }
import server/idempotency_sql
import server/members { SessionInfo }
import server/members_sql
import server/rules
import server/verbs { Verbs }
import ./access { Engineer, accounts }
import ./origins { Origin }

pub fn add_routes(edit router: http.Router<Text>) {
  router.with(members.slow, group => group.write("POST /login", start_session))
  router.write("POST /logout", end_this_session)
  router.read("GET /sessions", list_sessions)
  router.write("DELETE /sessions/:id", end_session)
}

// server/members slows a guesser down itself. The reply's role only says whether they're an admin.
fn start_session(_: Anyone<NoLimit>, request: Request) -> Response {
  login = members.login_in(request, "name")
  origins.with_turn(request, turn => members.log_in(request, login, accounts, (tx, member) => {
    turn.start(edit tx, member)
    members.Member { ..member, role: min(member.role, access.admin_role) }.to_response()
  }))
}

fn end_this_session(engineer: Engineer, request: Request) -> Response {
  members.log_out(request, engineer, accounts)
}

data Session is Json { info: format.Flat<SessionInfo>, origin: format.Flat<Origin> }
data Sessions is Json { items: List<Session> }

fn list_sessions(engineer: Engineer, request: Request) -> Sessions {
  live = live_sessions(engineer, request)
  found = origins.of_each(engineer, live)
  Sessions {
    items: List.filled_by(live.size, i => Session {
      info: format.Flat(live[i]),
      origin: format.Flat(found[i]),
    }),
  }
}

fn live_sessions(engineer: Engineer, request: Request) -> List<SessionInfo> {
  members_sql.list_sessions(request, rules.caller(engineer), accounts)
}

// A mistyped id gets 404, so that nobody believes that they've shut out a thief when they haven't.
fn end_session(engineer: Engineer, request: Request, id: Str) -> Response {
  if not live_sessions(engineer, request).any(session => session.id == id) {
    fail error.not_found()
  }

  idempotency_sql.write(request, engineer, tx => {
    members.end_session(edit tx, engineer.id, id, accounts)
    http.empty(204)
  })
}
