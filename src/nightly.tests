import csv
import keys { FakeKeys }
import server/scenarios { kill, start, wait }
import server/test_db
import ./scenes {
  add_agent, after_a_pass, at, found, log_in, path_is, probe, report, set_link, skip, skip_to,
  with_core_stack, with_server,
}

with Keys, KeyChecks = FakeKeys.with_keys([("DATABASE_URL", "".bytes)])

test "the next pass is at 03:00 UTC, and never now" {
  expect next_pass(at("2027-03-01T02:59:59.999Z")) == at("2027-03-01T03:00:00Z")
  expect next_pass(at("2027-03-01T03:00:00Z")) == at("2027-03-02T03:00:00Z")
  expect next_pass(at("2999-12-31T23:00:00Z")) == at("3000-01-01T03:00:00Z")
}

test "the pass drops a stale loss, at night and not before" with scenarios {
  with_server(() => {
    agent = add_agent(with_core_stack(), "edge1", "ams")
    _ = probe(agent, 1300, "vanished")
    skip_to("2027-03-02T20:00:00Z")
    expect probe(agent, 1350, "arrived").text_at("path_status") == "inconsistent"

    skip_to("2027-03-03T02:59:00Z")
    admin = log_in("admin")
    expect admin.get("/paths/1").json_at("inferred_mtu") == "null"
    wait(1m)
    path = admin.get("/paths/1")
    expect path.text_at("status") == "healthy" and path.int_at("inferred_mtu") == 1400
    expect path.json_at("is_stale") == "false"
    expect admin.get("/paths/1/probes").int_at("items.size") == 2
  })
}

test "the pass counts the 24 hours up to a path's last probe, to the second" with scenarios {
  with_server(() => {
    agent = add_agent(with_core_stack(), "edge1", "ams")
    skip_to("2027-03-01T12:00:00Z")
    _ = probe(agent, 1300, "vanished")
    wait(2s)
    _ = probe(agent, 1350, "vanished")
    skip_to("2027-03-02T12:00:01Z")
    _ = probe(agent, 1200, "arrived")
    _ = probe(agent, 1300, "bounced")

    // That overrules both losses. However late the pass is, it drops only the first.
    skip_to(each("2027-03-03T03:00:00Z", "2027-04-01T03:00:00Z"))
    path = log_in("admin").get("/paths/1")
    expect path.int_at("evidence.smallest_vanished") == 1350
    expect path.text_at("status") == "black_hole"
  })
}

test "a path goes stale once its last probe is over 24 hours old at a pass" with scenarios {
  with_server(() => {
    agent = add_agent(with_core_stack(), "edge1", "ams")
    skip_to("2027-03-02T02:59:45Z")
    _ = probe(agent, 1200, "arrived", target: "before")
    wait(10s)
    _ = probe(agent, 1200, "arrived", target: "after")

    skip_to("2027-03-03T02:59:00Z")
    expect found(log_in("admin"), "is_stale=true").is_empty()
    wait(1m)
    expect found(log_in("admin"), "is_stale=true") == [1]

    // The other is stale seconds later, but isn't marked until the next pass.
    skip_to("2027-03-04T02:59:00Z")
    expect found(log_in("admin"), "is_stale=true") == [1]
    wait(1m)
    expect found(log_in("admin"), "is_stale=true") == [1, 2]
  })
}

test "a stale path's next pass is after a fresh one's" with scenarios {
  with_server(() => {
    agent = add_agent(with_core_stack(), "edge1", "ams")
    _ = probe(agent, 1200, "arrived", target: "stale")
    skip(24h)
    _ = probe(agent, 1200, "arrived", target: "fresh")
    skip_to("2027-03-03T03:00:00Z")
    expect test_db.rows("select target from path order by review_at, id")
      == [[some("fresh")], [some("stale")]]
  })
}

test "a silent path goes stale and stays a black hole, even if passes were missed" with scenarios {
  with_server(() => {
    agent = add_agent(with_core_stack(), "edge1", "ams")
    _ = probe(agent, 1300, "vanished")
    skip_to("2027-03-02T04:00:00Z")
    _ = probe(agent, 1200, "arrived")

    // Only the arrival is under a day old.
    skip_to("2027-03-03T03:00:00Z")
    expect found(log_in("admin"), "status=black_hole&is_stale=false") == [1]

    skip_to("2027-03-09T12:00:00Z")
    admin = log_in("admin")
    expect found(admin, "status=black_hole&is_stale=true") == [1]
    expect admin.get("/paths/1").int_at("inferred_mtu") == 1200

    _ = probe(agent, 1250, "arrived")
    expect found(admin, "status=black_hole&is_stale=false") == [1]
    expect found(admin, "is_stale=true").is_empty()
  })
}

test "the pass changes nothing about paths whose probes are all fresh" with scenarios {
  with_server(() => {
    admin = with_core_stack()
    agent = add_agent(admin, "edge1", "ams")

    // Each target gets the same probes, in an order that gives it a different status.
    for outcome in ["vanished", "arrived", "vanished"] {
      _ = probe(agent, 1300, outcome, target: "a")
    }

    for outcome in ["vanished", "vanished", "arrived"] {
      _ = probe(agent, 1300, outcome, target: "b")
    }

    for target in ["a", "b"] { _ = probe(agent, 1200, "arrived", target: target) }
    before = admin.get("/paths")
    expect before.text_at("items.0.status") == "black_hole"
    expect before.text_at("items.1.status") == "inconsistent"

    skip_to("2027-03-02T03:00:00Z")
    expect log_in("admin").get("/paths").body == before.body
  })
}

test "a probe that's logged during the pass still counts" with scenarios {
  with_server(() => {
    agent = add_agent(with_core_stack(), "edge1", "ams")
    _ = probe(agent, 1200, "arrived")
    kill()
    wait(48h)
    start([])
    expect simulate(only: [], () => probe(agent, 1500, "bounced")).status() == 201
    wait(10s)
    path = log_in("admin").get("/paths/1")
    expect path.int_at("evidence.smallest_bounced") == 1500 and path.json_at("is_stale") == "false"
  })
}

test "a small probe after a day's silence doesn't clear a black hole or move its MTU"
    with scenarios {
  with_server(() => {
    agent = add_agent(with_core_stack(), "edge1", "ams")
    _ = probe(agent, 1200, "arrived")
    _ = probe(agent, 1300, "vanished")
    skip_to("2027-03-03T12:00:00Z")
    _ = probe(agent, 64, "arrived")

    skip_to("2027-03-04T03:00:00Z")
    path = log_in("admin").get("/paths/1")
    expect (path.text_at("status"), path.int_at("inferred_mtu")) == ("black_hole", 1200)
  })
}

test "a black hole whose only arrival is overruled stays on the sheet" with scenarios {
  with_server(() => {
    admin = with_core_stack()
    agent = add_agent(admin, "edge1", "ams")
    _ = probe(agent, 1200, "arrived")
    _ = probe(agent, 1400, "vanished")
    expect path_is(admin) == "black_hole/1200"

    skip(72h)
    expect probe(agent, 1200, "vanished").text_at("path_status") == "black_hole"
    expect after_a_pass() == "nothing_arrived/null"
    sheet = csv.rows(log_in("admin").get("/suspects.csv").body, ',')
    expect sheet[1..].map(cells => "{cells[0]} {cells[5]}") == ["1 nothing_arrived"]
  })
}

test "a stale arrival stops counting once it's too large for its stack" with scenarios {
  with_server(() => {
    admin = with_core_stack()
    agent = add_agent(admin, "edge1", "ams")
    _ = probe(agent, 1400, "arrived")
    set_link(admin, 1499)
    skip_to("2027-03-02T12:00:00Z")
    _ = probe(agent, 1200, "arrived")

    skip_to("2027-03-03T03:00:00Z")
    expect log_in("admin").get("/paths/1").int_at("inferred_mtu") == 1399
  })
}

test "a stale report counts until a probe as large as its bounce arrives" with scenarios {
  (arrival, smallest_reported) = each((1399, 1340), (1400, 1380))
  with_server(() => {
    agent = add_agent(with_core_stack(), "edge1", "ams")
    _ = report(agent, 1400, "1340")
    skip_to("2027-03-02T12:00:00Z")
    _ = probe(agent, arrival, "arrived")

    // Later bounces of the same size neither hide its report nor keep it alive.
    for mtu in ["1380", "null"] { _ = report(agent, 1400, mtu) }
    expect log_in("admin").get("/paths/1").int_at("evidence.smallest_reported") == 1340

    skip_to("2027-03-03T03:00:00Z")
    expect log_in("admin").get("/paths/1").int_at("evidence.smallest_reported") == smallest_reported

    // The path only goes stale if the database accepts its pass.
    skip_to("2027-03-04T03:00:00Z")
    expect found(log_in("admin"), "is_stale=true") == [1]
  })
}

fn shows_as_stale() -> Bool {
  admin = log_in("admin")
  is_listed = found(admin, "is_stale=true") == [1]
  expect admin.get("/paths/1").json_at("is_stale") == "{is_listed}"
  is_listed
}

test "the next pass judges a stale path by its stack's new MTU" with scenarios {
  changes_the_link = each(true, false)
  with_server(() => {
    agent = add_agent(with_core_stack(), "edge1", "ams")
    _ = probe(agent, 1400, "arrived")
    skip(72h)
    _ = probe(agent, 1200, "arrived")
    skip(72h)
    expect path_is(log_in("admin")) == "healthy/1400" and shows_as_stale()

    if changes_the_link {
      set_link(log_in("admin"), 1380)
    } else {
      expect log_in("admin").put("/tunnel-types/ipsec", `{"overhead":196}`).status() == 200
    }

    skip_to("2027-03-08T02:59:00Z")
    expect path_is(log_in("admin")) == "healthy/1400" and shows_as_stale()
    wait(1m)
    expect path_is(log_in("admin")) == "healthy/1280" and shows_as_stale()
  })
}

test "a stale path's black hole comes back once its stack has room for the arrival" with scenarios {
  with_server(() => {
    agent = add_agent(with_core_stack(), "edge1", "ams")
    _ = probe(agent, 1300, "arrived")
    skip(48h)
    _ = probe(agent, 1400, "vanished")
    expect path_is(log_in("admin")) == "black_hole/1300"

    set_link(log_in("admin"), 1380)
    skip(72h)
    expect path_is(log_in("admin")) == "nothing_arrived/null" and shows_as_stale()

    set_link(log_in("admin"), 1500)
    expect after_a_pass() == "black_hole/1300" and shows_as_stale()
    expect found(log_in("admin"), "status=black_hole") == [1]
  })
}
