import keys { FakeKeys }
import server/scenarios
import ./scenes { add_agent, found, open_retests, report, with_four_paths, with_server }

with scenarios
with Keys, KeyChecks = FakeKeys.with_keys([("DATABASE_URL", "".bytes)])

fn filtered(filter: Str) -> Text { "filter={filter.percent_encode()}" }

test "paths are filtered by site, stack and status, alone or together" {
  with_server(() => {
    admin = with_four_paths()
    expect found(admin, "") == [1, 2, 3, 4]
    expect found(admin, "site=fra") == [3, 4]
    expect found(admin, "stack=core") == [1, 3, 4]
    expect found(admin, "status=black_hole") == [2, 4]
    expect found(admin, "status=black_hole&stack=core&site=fra") == [4]
    expect found(admin, "status=healthy&status=nothing_arrived") == [1, 3]
    expect found(admin, "site={"ams' or '1'='1".percent_encode()}").is_empty()
    for bad in ["status=blackhole", "status=", "site=", "stack="] {
      expect admin.get("/paths?{bad}").status() == 400
    }

    expect admin.get("/paths").json_at("items.1") == admin.get("/paths/2").body
  })
}

test "a filter can compare fields and look at probes" {
  with_server(() => {
    admin = with_four_paths()
    expect found(admin, filtered("smallest_bounced <= stack_mtu")) == [3]
    expect found(admin, filtered(`probes.any(outcome = "vanished" and size < 1400)`)) == [4]
    expect found(admin, "site=ams&" + filtered("id = 1 or id = 3")) == [1]
    for bad in ["secret = 1", "id =", `id = "x"`] {
      expect admin.get("/paths?{filtered(bad)}").status() == 400
    }
  })
}

test "each field of a filter finds the paths that show that value" {
  with_server(() => {
    admin = with_four_paths()
    cases: [(Str, List<Int>)] = [
      (`site = "ams"`, [1, 2]),
      (`host = "edge2"`, [3, 4]),
      (`target = "lhr"`, [4]),
      (`stack = "backup"`, [2]),
      ("stack_mtu = 1476", [2]),
      (`status = "healthy"`, [1]),
      ("smallest_arrived = 1200", [4]),
      ("largest_arrived > 1200", [1, 2]),
      ("smallest_bounced = 1200", [3]),
      ("smallest_vanished = 1450", [2]),
      ("largest_missing = 1350", [4]),
      ("last_probe_at < 2027-03-02T00:00:00Z", [1, 2, 3, 4]),
      ("is_stale = true", []),
      ("probes.any(id = 3)", [2]),
      ("probes.any(size = 1200 and logged_at > 2027-03-01T00:00:00Z)", [3, 4]),
    ]
    for (filter, ids) in cases {
      expect (filter, found(admin, filtered(filter))) == (filter, ids)
    }
  })
}

test "paths are found by their reports" {
  with_server(() => {
    admin = with_four_paths()
    agent = add_agent(admin, "edge3", "lhr")
    for mtu in ["1380", "1340"] { _ = report(agent, 1400, mtu, target: mtu) }
    expect found(admin, filtered("probes.any(reported_mtu = 1380)")) == [5]
    expect found(admin, filtered("smallest_reported < 1380")) == [6]
    expect found(admin, "site=lhr&sort=smallest_reported") == [6, 5]
  })
}

test "a sorted list comes a page at a time" {
  with_server(() => {
    admin = with_four_paths()
    query = "sort=status,-id&limit=3"
    expect found(admin, query) == [4, 2, 1]
    expect found(admin, "{query}&after={admin.get("/paths?{query}").text_at("next")}") == [3]
  })
}

test "a path shows the reason of its open retest, and is found and sorted by that" {
  with_server(() => {
    admin = with_four_paths()
    _ = open_retests(admin, [2, 3], "CHG-1")
    for id in [1, 2] { _ = admin.delete("/retests/{id}") }
    _ = open_retests(admin, [4, 2], "CHG-2")
    expect [1, 2, 3, 4].map(id => admin.get("/paths/{id}").json_at("retest"))
      == ["null", `"CHG-2"`, "null", `"CHG-2"`]

    expect found(admin, "") == [1, 2, 3, 4]
    expect found(admin, filtered(`retest = "CHG-2"`)) == [2, 4]
    expect found(admin, filtered("retest = null")) == [1, 3]

    query = "sort=retest,id&limit=3"
    expect found(admin, query) == [2, 4, 1]
    expect found(admin, "{query}&after={admin.get("/paths?{query}").text_at("next")}") == [3]
  })
}
