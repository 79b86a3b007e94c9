// Tests of the whole server. Each feature's own are beside its module.
import keys { FakeKeys }
import server/access_test { Customer }
import server/scenarios { kill, start, wait }
import server/test_db
import ./inference { Outcome }
import ./scenes {
  add_agent, add_engineer, declare, define, log_in, make_key, probe, register, with_core_stack,
  with_key, with_server,
}

with scenarios
with Keys, KeyChecks = FakeKeys.with_keys([("DATABASE_URL", "".bytes)])

fn set_up_team(name: Str) -> Customer {
  admin = log_in("admin")
  engineer = add_engineer(admin, name)
  _ = log_in(name)
  _ = declare(engineer, name, 24)
  _ = declare(engineer, "{name}-unused", 24)
  _ = define(engineer, name, 1500, [name])
  _ = define(engineer, "{name}-unused", 1500, [name])
  agent = with_key("{name}-agent", make_key(engineer, register(engineer, name, name).int_at("id")))
  _ = probe(agent, 1200, "arrived", stack: name)
  _ = probe(agent, 1300, "vanished", stack: name)
  for list in ["/paths", "/suspects.csv"] { _ = engineer.get("{list}?filter=id%3E0&sort=-id") }
  Customer {
    people: [engineer, agent],
    staff: [admin],
    staff_only: ["/engineers/*"],
    refused: [(agent, "/* except /probes /login /join /healthz"), (engineer, "/probes")],
  }
}

// This finds each route by itself, including any that are added later. Engineers share everything,
// so what's left to check is strangers, forged credentials and roles.
test "each route is closed to those who shouldn't use it" {
  set_time_limit(5m)
  access_test.run(with_server, set_up_team, [:shared("/*")])
}

test "whatever fails, a probe is saved along with its effect on its path, or not at all" {
  set_time_limit(5m)
  with_server(() => {
    admin = with_core_stack()
    agent = add_agent(admin, "edge1", "ams")
    _ = probe(agent, 1200, "arrived")
    reply = simulate(() => probe(agent, 1300, "vanished"))
    wait(1m)

    saved = test_db.rows("select status, (select count(*) from probe) from path")
    was_saved = saved == [[some("black_hole"), some("2")]]
    expect was_saved or saved == [[some("healthy"), some("1")]]
    if reply.end is :status(201) { expect was_saved }
  })
}

// Sizes close around the stack's MTU of 1400, so that ties are common.
type NearMtu = Int where 1398 <= it <= 1402
data Sent { size: NearMtu, outcome: Outcome }
type History = List<Sent> where 1 <= it.size <= 8

// The spec's two rules, checked on what the server replies. It's from the spec's words alone.
fn expect_the_rules_hold(history: [Sent]) {
  path = log_in("admin").get("/paths/1")
  arrived = history.filter(sent => sent.outcome == :arrived).map(sent => Int(sent.size))
  vanished = history.filter(sent => sent.outcome == :vanished).map(sent => Int(sent.size))
  if not arrived.is_empty() and arrived.all(size => vanished.all(lost => size < lost)) {
    mtu = path.int_at("inferred_mtu")
    expect arrived.all(size => size <= mtu) and vanished.all(lost => mtu < lost)
    expect (path.text_at("status") == "black_hole") == not vanished.is_empty()
  } else {
    expect path.json_at("inferred_mtu") == "null"
  }

  if path.text_at("status") == "black_hole" {
    expect vanished.any(lost => arrived.any(size => size < lost))
  }
}

test "any probes leave a path that keeps the rules, before and after a pass" (history: History) {
  set_time_limit(5m)
  with_server(() => {
    agent = add_agent(with_core_stack(), "edge1", "ams")
    for sent in history {
      expect probe(agent, sent.size, sent.outcome.name).status() == 201
    }

    expect_the_rules_hold(history)

    kill()
    wait(48h)
    start([])
    wait(10s)
    expect_the_rules_hold(history)
  })
}
