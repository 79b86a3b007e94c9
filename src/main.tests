// Tests of the whole server. Each feature's own are beside its module.
import json
import keys { FakeKeys }
import server/access_test { Customer }
import server/scenarios { TestClient, as_user, wait }
import server/test_db
import ./inference { Outcome }
import ./scenes {
  add_agent, add_engineer, declare, define, invite, log_in, make_key, open_retests, password_of,
  probe, register, report, session_id, skip, try_join, try_log_in, with_core_stack, with_key,
  with_server,
}

with scenarios
with Keys, KeyChecks = FakeKeys.with_keys([("DATABASE_URL", "".bytes)])

fn set_up_team(name: Str) -> Customer {
  admin = log_in("admin")
  password = password_of(name)
  same_password = json.object().put("old_password", password).put("new_password", password).finish()
  engineer = as_user(name).with_login(add_engineer(admin, name).put("/password", same_password))
  _ = log_in(name)
  _ = declare(engineer, name, 24)
  _ = declare(engineer, "{name}-unused", 24)
  _ = define(engineer, name, 1500, [name])
  _ = define(engineer, "{name}-unused", 1500, [name])
  agent = with_key("{name}-agent", make_key(engineer, register(engineer, name, name).int_at("id")))
  _ = probe(agent, 1200, "arrived", stack: name)
  _ = probe(agent, 1300, "vanished", stack: name)
  _ = report(agent, 1400, "1250", stack: name)
  path_ids = ["a", "b"].map(target => probe(agent, 1200, "arrived", name, target).int_at("path_id"))
  _ = open_retests(engineer, path_ids, name)
  for list in ["/paths", "/suspects.csv"] { _ = engineer.get("{list}?filter=id%3E0&sort=-id") }
  Customer {
    people: [engineer, agent],
    staff: [admin],
    staff_only: ["/engineers/*"],
    refused: [
      (agent, "/* except /probes /wanted-probes /login /join /healthz"),
      (engineer, "/probes"),
      (engineer, "/wanted-probes"),
    ] + shut_out(admin, engineer).map(client => (client, "/* except /login /join /healthz")),
  }
}

// Returns a session that its engineer ended, a removed engineer's session, and a revoked key.
fn shut_out(admin: TestClient, engineer: TestClient) -> List<TestClient> {
  name = engineer.name
  ended = as_user("{name}-thief").with_login(try_log_in(name, password_of(name)))
  expect engineer.delete("/sessions/{session_id(ended)}").status() == 204

  invited = invite(admin, "{name}-leaver")
  _ = try_join("{name}-leaver", invited.text_at("code"))
  removed = log_in("{name}-leaver")
  expect admin.delete("/engineers/{invited.text_at("id")}").status() == 204

  agent_id = register(engineer, "{name}-retired", name).int_at("id")
  made = make_key(engineer, agent_id)
  expect engineer.delete("/agents/{agent_id}/keys/{made.text_at("id")}").status() == 204
  [ended, removed, with_key("{name}-retired", made)]
}

// This finds each route by itself, including any that are added later. Engineers share everything,
// so what's left to check is strangers, forged credentials and roles.
test "each route is closed to those who shouldn't use it" {
  set_time_limit(5m)
  access_test.run(with_server, set_up_team, [:shared("/*")])
}

test "whatever fails, a probe is saved along with its effect on its path, or not at all" {
  set_time_limit(5m)
  with_server(() => {
    admin = with_core_stack()
    agent = add_agent(admin, "edge1", "ams")
    _ = probe(agent, 1200, "arrived")
    reply = simulate(() => probe(agent, 1300, "vanished"))
    wait(1m)

    saved = test_db.rows("select status, (select count(*) from probe) from path")
    was_saved = saved == [[some("black_hole"), some("2")]]
    expect was_saved or saved == [[some("healthy"), some("1")]]
    if reply.end is :status(201) { expect was_saved }
  })
}

// Sizes close around the stack's MTU of 1400, so that ties are common.
type NearMtu = Int where 1398 <= it <= 1402
type Shortfall = Int where 1 <= it <= 4

// If it bounces, it reports its size less any `shortfall`.
data Sent { size: NearMtu, outcome: Outcome, shortfall: Shortfall? }
type History = List<Sent> where 1 <= it.size <= 8

// The spec's two rules, checked on what the server replies. It's from the spec's words alone.
fn expect_the_rules_hold(history: [Sent]) {
  path = log_in("admin").get("/paths/1")
  arrived = history.filter(sent => sent.outcome == :arrived).map(sent => Int(sent.size))
  vanished = history.filter(sent => sent.outcome == :vanished).map(sent => Int(sent.size))
  if not arrived.is_empty() and arrived.all(size => vanished.all(lost => size < lost)) {
    mtu = path.int_at("inferred_mtu")
    expect arrived.all(size => size <= mtu) and vanished.all(lost => mtu < lost)
    expect (path.text_at("status") == "black_hole") == not vanished.is_empty()
  } else {
    expect path.json_at("inferred_mtu") == "null"
  }

  if path.text_at("status") == "black_hole" {
    expect vanished.any(lost => arrived.any(size => size < lost))
  }
}

test "any probes leave a path that keeps the rules, before and after a pass" (history: History) {
  set_time_limit(5m)
  with_server(() => {
    agent = add_agent(with_core_stack(), "edge1", "ams")
    for sent in history {
      reply = if sent.outcome == :bounced and sent.shortfall is some(bytes) {
        report(agent, sent.size, "{sent.size - bytes}")
      } else {
        probe(agent, sent.size, sent.outcome.name)
      }

      expect reply.status() == 201
    }

    expect_the_rules_hold(history)

    skip(48h)
    expect_the_rules_hold(history)
  })
}
