// Whole retests, from opening to finishing, as an engineer and an agent see them.
import csv
import keys { FakeKeys }
import tasks
import server/scenarios { TestClient, wait }
import server/test_db
import ./scenes {
  add_agent, add_engineer, after_a_pass, column_of, items_of, log_in, make_key, open_retests, pair,
  path_is, probe, redefine, register, report, set_link, skip, start_with_admin, with_core_stack,
  with_key, with_server,
}

with scenarios
with Keys, KeyChecks = FakeKeys.with_keys([("DATABASE_URL", "".bytes)])

// Returns each retest's state, `before` and `after`, newest first.
fn results(engineer: TestClient, query: Str = "") -> List<Text> {
  items_of(engineer.get("/retests?{query}")).map(retest => {
    after = if retest.json_at("after") == "null" { "null" } else { pair(retest, "after.") }
    "{retest.text_at("state")} {pair(retest, "before.")} {after}"
  })
}

fn wanted(agent: TestClient) -> List<Text> { column_of(agent.get("/wanted-probes"), "size") }

// Returns the last cell of each of the sheet's rows.
fn on_the_sheet(engineer: TestClient) -> List<Text> {
  csv.rows(engineer.get("/suspects.csv?sort=id").body, ',')[1..].map(row => copy row[row.size - 1])
}

fn log(agent: TestClient, times: Int, size: Int, outcome: Str, target: Str = "") {
  for _ in 0..times {
    expect probe(agent, size, outcome, target: target).status() == 201
  }
}

// Logs what's asked for on a path that carries up to 1360 bytes, and returns the sizes.
fn answer_all(agent: TestClient, when_too_large: Str) -> List<Int> {
  var sizes = List<Int>()
  while wanted(agent) is [text] {
    expect sizes.size < 100
    size = text.to_int() else panic("a size is a number")
    log(agent, 1, size, if size <= 1360 { "arrived" } else { when_too_large })
    sizes.push(size)
  }

  sizes
}

// Path 1 is a black hole, with an inferred MTU of 1300.
fn with_a_black_hole(scene: fn(TestClient, TestClient)) {
  with_server(() => {
    admin = with_core_stack()
    agent = add_agent(admin, "edge1", "ams")
    log(agent, 1, 1300, "arrived")
    log(agent, 1, 1400, "vanished")
    scene(admin, agent)
  })
}

test "three arrivals of the stack's MTU clear a black hole, and two don't" {
  with_a_black_hole((admin, agent) => {
    _ = open_retests(admin, [1], "CHG-1")
    expect path_is(admin) == "black_hole/1300" and on_the_sheet(admin) == ["CHG-1"]
    expect wanted(agent) == ["1400"]

    log(agent, 2, 1400, "arrived")
    expect path_is(admin) == "inconsistent/null" and wanted(agent) == ["1400"]

    expect probe(agent, 1400, "arrived").text_at("path_status") == "healthy"
    path = admin.get("/paths/1")
    expect pair(path) == "healthy/1400" and path.json_at("retest") == "null"
    expect on_the_sheet(admin).is_empty() and wanted(agent).is_empty()
    expect results(admin) == ["finished black_hole/1300 healthy/1400"]
    expect admin.get("/retests").text_at("items.0.opened_by") == "admin"
    expect admin.get("/retests").text_at("items.0.ended_at") == path.text_at("last_probe_at")
    expect admin.delete("/retests/1").status() == 409

    expect admin.get("/paths/1/probes").int_at("items.size") == 5
    filter = `probes.any(outcome = "vanished")`.percent_encode()
    expect column_of(admin.get("/paths?filter={filter}"), "id") == ["1"]
    expect after_a_pass() == "healthy/1400"
  })
}

test "a retest finds a lower MTU to the byte, and a second confirms that the stack now fits" {
  (when_too_large, found) = each(("vanished", "black_hole/1360"), ("bounced", "healthy/1360"))
  with_server(() => {
    admin = with_core_stack()
    agent = add_agent(admin, "edge1", "ams")
    log(agent, 1, 1400, "arrived")
    _ = open_retests(admin, [1])
    sizes = [1400, 68, 734, 1067, 1233, 1316, 1358, 1379, 1368, 1363, 1360, 1361]
    expect answer_all(agent, when_too_large) == sizes.flat_map(size => List.filled(3, size))
    first = "finished healthy/1400 {found}"
    expect results(admin) == [first]

    set_link(admin, 1460)
    expect path_is(admin) == found
    _ = open_retests(admin, [1])
    expect answer_all(agent, when_too_large) == [1360, 1360, 1360]
    expect path_is(admin) == "healthy/1360" and after_a_pass() == "healthy/1360"
    expect results(log_in("admin"), "path_id=1") == ["finished {found} healthy/1360", first]
  })
}

test "a retest's own losses count" {
  with_server(() => {
    admin = with_core_stack()
    agent = add_agent(admin, "edge1", "ams")
    for target in ["a", "b"] { log(agent, 1, 1400, "arrived", target) }
    _ = open_retests(admin, [1, 2])
    for outcome in ["vanished", "arrived", "arrived"] { log(agent, 1, 1400, outcome, "a") }
    for size in [1400, 68] { log(agent, 3, size, "vanished", "b") }
    expect results(admin)
      == ["finished healthy/1400 nothing_arrived/null", "finished healthy/1400 inconsistent/null"]
    expect admin.get("/paths/2").json_at("evidence")
      == `{"smallest_vanished":68,"largest_missing":1400}`
    expect on_the_sheet(admin) == ["", ""]
  })
}

test "a size is decided by its first three probes, asked for or not, and a repeat isn't one" {
  with_server(() => {
    admin = with_core_stack()
    agent = add_agent(admin, "edge1", "ams")
    log(agent, 1, 1400, "vanished")
    _ = open_retests(admin, [1])
    log(agent, 3, 68, "arrived")
    expect wanted(agent) == ["1400"]
    log(agent.with_header("idempotency-key", "first"), 3, 1400, "bounced")
    expect wanted(agent) == ["1400"]
    log(agent, 2, 1400, "bounced")
    expect wanted(agent) == ["734"]
    log(agent, 1, 1400, "arrived")
    expect wanted(agent) == ["734"]

    // That fourth one doesn't end the search when it's next worked out, either.
    log(agent, 3, 734, "arrived")
    expect wanted(agent) == ["1067"]
  })
}

test "a cancelled retest sets nothing aside, and the next starts from the new MTU" {
  with_a_black_hole((admin, agent) => {
    _ = open_retests(admin, [1])
    log(agent, 2, 1400, "arrived")
    expect redefine(admin, "core", 1500, ["gre", "ipsec"]).status() == 200
    expect results(admin) == ["open black_hole/1300 null"]

    _ = admin.put("/tunnel-types/gre", `{"overhead":28}`)
    expect results(admin) == ["cancelled black_hole/1300 null"] and wanted(agent).is_empty()
    log(agent, 1, 1400, "arrived")
    expect path_is(admin) == "inconsistent/null"

    _ = open_retests(admin, [1])
    expect wanted(agent) == ["1396"]
    expect admin.delete("/retests/2").status() == 204 and admin.delete("/retests/2").status() == 409
  })
}

test "a retest outlasts its engineer, and another agent has no part in it" {
  with_a_black_hole((admin, agent) => {
    neighbor = add_agent(admin, "edge2", "ams")
    log(neighbor, 1, 1400, "vanished")
    _ = open_retests(add_engineer(admin, "ann"), [1], "=1+1")
    expect admin.delete("/engineers/{admin.get("/engineers").text_at("items.1.id")}").status()
      == 204
    expect admin.get("/retests?state=open").text_at("items.0.opened_by") == "ann"
    expect on_the_sheet(admin) == ["'=1+1", ""] and wanted(neighbor).is_empty()

    log(neighbor, 3, 1400, "arrived")
    expect results(admin) == ["open black_hole/1300 null"] and wanted(agent) == ["1400"]
  })
}

test "a probe that a pass has dropped counts again when its retest finishes, until the next" {
  with_a_black_hole((admin, agent) => {
    _ = open_retests(admin, [1])
    log(agent, 1, 1400, "vanished")
    skip(48h)
    log(agent, 1, 1400, "arrived")
    expect after_a_pass() == "healthy/1400"

    expect probe(agent, 1400, "arrived").text_at("path_status") == "inconsistent"
    expect after_a_pass() == "healthy/1400"
    expect results(log_in("admin")) == ["finished black_hole/1300 inconsistent/null"]
  })
}

test "a retest that finishes keeps its own reports, and sets the earlier ones aside" {
  with_a_black_hole((admin, agent) => {
    _ = report(agent, 1500, "1340")
    _ = open_retests(admin, [1])
    for mtu in ["1450", "1420", "null"] { _ = report(agent, 1500, mtu) }
    log(agent, 2, 1400, "arrived")
    expect admin.get("/paths/1").int_at("evidence.smallest_reported") == 1340

    log(agent, 1, 1400, "arrived")
    expect admin.get("/paths/1").int_at("evidence.smallest_reported") == 1420
    skip(24h)
    expect log_in("admin").get("/paths/1").int_at("evidence.smallest_reported") == 1420
  })
}

test "a thief's probes outlast their admin and their key, until the path is retested" {
  with_server(() => {
    thief = with_core_stack()
    thief_id = thief.get("/engineers").text_at("items.0.id")
    agent_id = register(thief, "edge1", "ams").int_at("id")
    (real_key, stolen_key) = (make_key(thief, agent_id), make_key(thief, agent_id))
    log(with_key("edge1", real_key), 1, 1200, "arrived")
    log(with_key("edge1", real_key), 1, 1400, "vanished")
    _ = open_retests(thief, [1])
    log(with_key("impostor", stolen_key), 3, 1400, "arrived")

    start_with_admin("owner")
    owner = log_in("owner")
    expect owner.delete("/engineers/{thief_id}").status() == 204
    for key in [real_key, stolen_key] {
      expect owner.delete("/agents/{agent_id}/keys/{key.text_at("id")}").status() == 204
    }

    agent = with_key("edge1", make_key(owner, agent_id))
    _ = open_retests(owner, [1])
    expect answer_all(agent, "vanished").size == 36
    expect results(owner)
      == ["finished healthy/1400 black_hole/1360", "finished black_hole/1200 healthy/1400"]
  })
}

// ## Races and faults

test "a retest's last probe and its cancellation can't both take effect" {
  is_by_hand = each(true, false)
  with_a_black_hole((admin, agent) => {
    _ = open_retests(admin, [1])
    log(agent, 2, 1400, "arrived")
    replies = simulate(only: [], () => tasks.map_index(2, i => {
      if i == 0 { return probe(agent, 1400, "arrived") }
      if is_by_hand { return admin.delete("/retests/1") }
      admin.put("/tunnel-types/gre", `{"overhead":28}`)
    }))

    has_finished = replies[0].text_at("path_status") == "healthy"
    expect replies[1].status()
      == if not is_by_hand { 200 } else if has_finished { 409 } else { 204 }
    expect (results(admin)[0], path_is(admin))
      == if has_finished {
        (Text("finished black_hole/1300 healthy/1400"), Text("healthy/1400"))
      } else {
        (Text("cancelled black_hole/1300 null"), Text("inconsistent/null"))
      }
  })
}

test "a probe that's logged as a retest opens is in its `before` or is one of its probes" {
  with_a_black_hole((admin, agent) => {
    replies = simulate(only: [], () => tasks.map_index(2, i => {
      if i == 0 { probe(agent, 1400, "arrived") } else { open_retests(admin, [1]) }
    }))

    expect replies.all(reply => reply.status() == 201)

    log(agent, 2, 1400, "arrived")
    expect results(admin) is ["open inconsistent/null null"]
      | ["finished black_hole/1300 healthy/1400"]
  })
}

test "of four probes at once, the third finishes the retest" {
  with_a_black_hole((admin, agent) => {
    _ = open_retests(admin, [1])
    replies = simulate(only: [], () => tasks.map_index(4, _ => probe(agent, 1400, "arrived")))
    expect replies.sorted_by(reply => reply.int_at("id")).map(reply => reply.text_at("path_status"))
      == ["inconsistent", "inconsistent", "healthy", "healthy"]
    expect results(admin) == ["finished black_hole/1300 healthy/1400"]
  })
}

test "whatever fails, a last probe is saved with its retest's end and its path's, or not at all" {
  set_time_limit(5m)
  with_a_black_hole((admin, agent) => {
    _ = open_retests(admin, [1])
    log(agent, 2, 1400, "arrived")
    reply = simulate(() => probe(agent, 1400, "arrived"))
    wait(1m)

    saved = test_db.rows("select status, state, (select count(*) from probe) from path, retest")
    was_saved = saved == [[some("healthy"), some("finished"), some("5")]]
    expect was_saved or saved == [[some("inconsistent"), some("open"), some("4")]]
    if reply.end is :status(201) { expect was_saved }
  })
}
