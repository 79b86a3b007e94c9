// Where each session came from: the address and the user agent of the request that began it.
//
// The library saves a session after the login's own transaction, and doesn't say which it was. So
// an engineer's logins take turns, and a session came from the login in whose turn it started.
// Logins with the same origin needn't be told apart, so their turns may overlap.
import backoff
import error
import json { Json }
import sql { Row }
import uuid
import server/db { Tx }
import server/http { Request, Response }
import server/members { Member, SessionInfo }
import ./access { Engineer, accounts }

pub data Origin is Row { address: Text?, user_agent: Text? }
pub Origin is Json { writes_null = true }

// A turn usually lasts milliseconds. This ends one whose request has died.
const longest_turn = 10s

pub type Turn { id: uuid.Uuid, origin: Origin }

// Runs `begin`, which begins a session, and has to call `Turn.start` in the transaction before
// that. It's run again if another login has the turn.
pub fn with_turn(request: Request, begin: fn(Turn) -> Response fails error.Error) -> Response {
  turn = Turn { id: uuid.v4(Random.bytes(16)), origin: origin_of(request) }
  var pauses = backoff.Backoff.new(max_attempts: 100, first_delay: 10ms, max_delay: 1s)
  loop {
    response = begin(turn) catch refusal {
      if refusal.client_code() == "signing_in" and pauses.wait() { continue }
      fail refusal
    }

    turn.end()
    return response
  }
}

pub fn origin_of(request: Request) -> Origin {
  user_agent = (request.header("user-agent") else "").first_chars(255)
  Origin {
    address: request.address().map(address => "{address}"),
    user_agent: if user_agent.is_empty() { none } else { user_agent },
  }
}

// This comes after the password has been checked, so a guesser can't hold up anyone's login.
pub fn Turn.start(self, edit tx: Tx, member: Member) {
  turns = access.login_turns()
  Origin { address, user_agent } = @origin
  rival = tx.one<uuid.Uuid>("""
    select id from {turns}
    where member_id = {member.id}
      and ends_at >= date_trunc('milliseconds', now()) and starts_at <= now() + {longest_turn}
      and (address is distinct from {address} or user_agent is distinct from {user_agent})
    limit 1
    """)
  if rival is not none {
    fail error.unavailable("another login has the turn", code: "signing_in")
  }

  tx.execute("""
    insert into {turns} (id, member_id, address, user_agent, starts_at, ends_at)
    values ({@id}, {member.id}, {address}, {user_agent}, date_trunc('milliseconds', now()),
      date_trunc('milliseconds', now()) + {longest_turn})
    """)

  // The sessions of these have all ended.
  tx.execute("""
    delete from {turns} where member_id = {member.id} and ends_at < now() - {accounts.options.lifetime}
    """)
}

// A session's start is shown to the millisecond, so a turn is rounded outward.
fn Turn.end(self) {
  // A new password has just ended its caller's session.
  ended = db.skip_caller_check(() => db.execute("""
    update {access.login_turns()} set ends_at = date_trunc('milliseconds', now()) + interval '1 ms'
    where id = {@id} and now() < ends_at
    """))

  // A late session could show another login's origin, so nobody gets its token.
  if ended == 0 { fail error.other("a login outlasted its turn") }
}

// Returns the origin of each of the engineer's sessions. An older build's have none.
pub fn of_each(engineer: Engineer, sessions: [SessionInfo]) -> List<Origin> {
  db.all<Origin>("""
    select turn.address, turn.user_agent
    from unnest({sessions.map(each => each.started_at)}::timestamptz[])
      with ordinality session (started_at, place)
    left join lateral (
      select address, user_agent from {access.own_login_turns(engineer)}
      where starts_at <= session.started_at
        and ends_at between session.started_at and session.started_at + {longest_turn}
      limit 1) turn on true
    order by session.place
    """)
}
