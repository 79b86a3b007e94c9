// What bounces' reports do to a path's MTU, as an engineer sees it.
import csv
import keys { FakeKeys }
import tasks
import server/scenarios { TestClient }
import ./scenes {
  add_agent, after_a_pass, column_of, log_in, open_retests, pair, path_is, probe, report, set_link,
  skip, with_core_stack, with_server,
}

with scenarios
with Keys, KeyChecks = FakeKeys.with_keys([("DATABASE_URL", "".bytes)])

// On path 1, whose stack's MTU is 1400, a probe of 1200 has arrived.
fn with_an_arrival(scene: fn(TestClient, TestClient)) {
  with_server(() => {
    admin = with_core_stack()
    agent = add_agent(admin, "edge1", "ams")
    _ = probe(agent, 1200, "arrived")
    scene(admin, agent)
  })
}

// Returns none if the path's evidence leaves it out.
fn smallest_reported(engineer: TestClient, id: Int = 1) -> Int? {
  path = engineer.get("/paths/{id}")
  if path.contains("smallest_reported") { path.int_at("evidence.smallest_reported") } else { none }
}

test "a report is its path's MTU, and a null one changes nothing" {
  with_an_arrival((admin, agent) => {
    _ = report(agent, 1400, "1380")
    expect path_is(admin) == "healthy/1380" and smallest_reported(admin) == 1380
    expect pair(admin.get("/paths"), "items.0.") == "healthy/1380"
    listed = admin.get("/paths/1/probes")
    expect [0, 1].map(i => listed.json_at("items.{i}.reported_mtu")) == ["1380", "null"]

    _ = report(agent, 1200, "null", "arrived", target: "second")
    _ = report(agent, 1400, "null", target: "second")
    expect path_is(admin, 2) == "healthy/1200" and smallest_reported(admin, 2) is none
  })
}

test "the smallest report outlasts later bounces and passes, until one no larger bounces" {
  with_an_arrival((admin, agent) => {
    _ = report(agent, 1400, "1380")
    _ = report(agent, 1380, "1340")
    expect path_is(admin) == "healthy/1340"

    _ = probe(agent, 1380, "bounced")
    _ = report(agent, 1400, "1380")
    expect path_is(admin) == "healthy/1340"
    for _ in 0..3 { expect after_a_pass() == "healthy/1340" }

    _ = probe(agent, 1300, "bounced")
    later = log_in("admin")
    expect path_is(later) == "healthy/1200" and smallest_reported(later) == 1340
  })
}

test "a report is used only if it's below the stack's MTU, and something arrived" {
  with_an_arrival((admin, agent) => {
    _ = report(agent, 1500, "1380")
    expect path_is(admin) == "healthy/1380"

    _ = probe(agent, 1200, "arrived", target: "second")
    _ = report(agent, 1500, "1450", target: "second")
    expect path_is(admin, 2) == "healthy/1400"

    _ = report(agent, 1400, "1380", target: "third")
    expect path_is(admin, 3) == "nothing_arrived/null" and smallest_reported(admin, 3) == 1380
  })
}

test "a report shows on the sheet and in a retest's `before`, and its search starts as usual" {
  with_an_arrival((admin, agent) => {
    _ = report(agent, 1400, "1300")
    _ = probe(agent, 1390, "vanished")
    sheet = csv.rows(admin.get("/suspects.csv").body, ',')
    expect sheet[0][5..9] == ["status", "stack_mtu", "inferred_mtu", "largest_arrived"]
    expect sheet[1][5..9] == ["black_hole", "1400", "1300", "1200"]

    expect pair(open_retests(admin, [1]), "items.0.before.") == "black_hole/1300"
    expect column_of(agent.get("/wanted-probes"), "size") == ["1400"]
  })
}

// A search that finds the limit leaves a report no room to differ from the largest arrival. This
// one ends early, since 68 fails, and shows the report only if that's below 68.
test "a report doesn't steer a retest's search, and is in its `after`" {
  with_an_arrival((admin, agent) => {
    _ = open_retests(admin, [1])
    _ = probe(agent, 40, "arrived")
    for (size, mtu) in [(1400, "1340"), (68, "60")] {
      for sent in ["null", mtu, "null"] {
        expect column_of(agent.get("/wanted-probes"), "size") == ["{size}"]
        _ = report(agent, size, sent)
      }
    }

    expect pair(admin.get("/retests"), "items.0.after.") == "healthy/60"
    expect path_is(admin) == "healthy/60"
  })
}

test "a report that a retest has set aside stays aside when the stack grows again" {
  with_an_arrival((admin, agent) => {
    _ = report(agent, 1400, "1300")
    expect path_is(admin) == "healthy/1300"
    set_link(admin, 1380)
    expect path_is(admin) == "healthy/1280"

    _ = open_retests(admin, [1])
    for _ in 0..3 { _ = probe(agent, 1280, "arrived") }
    expect smallest_reported(admin) is none

    set_link(admin, 1500)
    expect path_is(admin) == "healthy/1400" and after_a_pass() == "healthy/1400"
    expect log_in("admin").get("/paths/1/probes").int_at("items.3.reported_mtu") == 1300
  })
}

test "of reports that are logged at once, the smallest is used" {
  with_an_arrival((admin, agent) => {
    sent = ["1380", "1340", "null", "1360"]
    replies = simulate(only: [], () => tasks.map_index(4, i => report(agent, 1400, sent[i])))
    expect replies.all(reply => reply.status() == 201) and path_is(admin) == "healthy/1340"
  })
}

test "a path that's been widened past its report has its largest arrival, until it's retested" {
  with_an_arrival((admin, agent) => {
    _ = report(agent, 1500, "1300")
    expect path_is(admin) == "healthy/1300"

    skip(72h)
    _ = probe(agent, 1350, "arrived")
    _ = report(agent, 1500, "1380")
    expect path_is(log_in("admin")) == "healthy/1350" and smallest_reported(log_in("admin")) == 1300
    for _ in 0..2 { expect after_a_pass() == "healthy/1350" }

    later = log_in("admin")
    expect pair(open_retests(later, [1]), "items.0.before.") == "healthy/1350"
    expect column_of(agent.get("/wanted-probes"), "size") == ["1400"]
    for _ in 0..3 { _ = probe(agent, 1400, "arrived") }
    expect pair(later.get("/retests"), "items.0.after.") == "healthy/1400"
  })
}

test "a report below the stack's MTU that can't be used leaves the largest arrival" {
  with_an_arrival((admin, agent) => {
    _ = probe(agent, 1390, "arrived")
    _ = report(agent, 1500, "1380")
    expect path_is(admin) == "healthy/1390"

    for target in ["2", "3", "4", "5"] { _ = probe(agent, 1200, "arrived", target: target) }
    _ = report(agent, 1500, "1380", target: "2")
    expect path_is(admin, 2) == "healthy/1380"
    _ = report(agent, 1500, "576", target: "2")
    expect path_is(admin, 2) == "healthy/1200"

    _ = report(agent, 1500, "576", target: "3")
    _ = probe(agent, 1450, "vanished", target: "3")
    sheet = csv.rows(admin.get("/suspects.csv").body, ',')
    expect sheet[1..].map(row => "{row[0]} {row[5]}/{row[7]}") == ["3 black_hole/1200"]

    _ = report(agent, 1500, "1400", target: "4")
    _ = report(agent, 1500, "null", target: "5")
    expect path_is(admin, 4) == "healthy/1400" and path_is(admin, 5) == "healthy/1400"
  })
}
