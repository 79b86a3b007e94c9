import keys { FakeKeys }
import tasks
import server/scenarios { TestClient }
import server/test_db
import ./scenes {
  add_engineer, column_of, definition, log_in, open_retests, redefine, skip, with_four_paths,
  with_server,
}

with scenarios
with Keys, KeyChecks = FakeKeys.with_keys([("DATABASE_URL", "".bytes)])

// Returns the paths of the retests that a query string finds.
fn retested(engineer: TestClient, query: Str) -> List<Text> {
  column_of(engineer.get("/retests?{query}"), "path_id")
}

test "a request opens a retest on each path, in the order given" {
  with_server(() => {
    admin = with_four_paths()
    opened = open_retests(add_engineer(admin, "Ann"), [4, 1, 3])
    expect opened.status() == 201 and column_of(opened, "path_id") == ["4", "1", "3"]

    opened_at = opened.text_at("items.0.opened_at")
    expect opened_at.starts_with("2027-03-01T09:")
    expect opened.json_at("items.0")
      == `{"id":1,"path_id":4,"reason":"CHG-1","state":"open","opened_by":"Ann",`
        + "\"opened_at\":\"{opened_at}\","
        + `"ended_at":null,"before":{"status":"black_hole","inferred_mtu":1200},"after":null}`
    expect opened.json_at("items.2.before") == `{"status":"nothing_arrived","inferred_mtu":null}`
    expect admin.get("/retests").json_at("items.2") == opened.json_at("items.0")
  })
}

test "a refused request opens no retest" {
  with_server(() => {
    admin = with_four_paths()
    (a, b, unknown) = (1, 2, 5)
    _ = open_retests(admin, [a])
    expect open_retests(admin, [b, a]).status() == 409

    bad_lists: [List<Int>] = [[b, b], [b, unknown], [a, unknown], [a, a], []]
    for ids in bad_lists { expect open_retests(admin, ids).status() == 400 }
    for reason in ["", " \t", "x".repeat(256), "a\u{0}"] {
      expect open_retests(admin, [b], reason).status() == 400
    }

    expect open_retests(admin, [b, b]).text_at("code") == "repeated_path"
    expect open_retests(admin, [b, unknown]).contains("path_ids[1]")
    expect retested(admin, "state=open") == ["{a}"]
    expect open_retests(admin, [b], "é".repeat(255)).status() == 201
  })
}

test "retests are listed newest first, by path, reason and state" {
  with_server(() => {
    admin = with_four_paths()
    _ = open_retests(admin, [3, 1], "CHG-1")
    _ = open_retests(admin, [2], "CHG-2")
    expect retested(admin, "") == ["2", "1", "3"]
    expect retested(admin, "reason=CHG-1") == ["1", "3"]
    expect retested(admin, "path_id=3&path_id=2") == ["2", "3"]
    expect retested(admin, "path_id=3&path_id=2&reason=CHG-2&state=open") == ["2"]
    expect retested(admin, each("state=finished", "reason=chg-1", "path_id=9")).is_empty()
    for bad in ["state=done", "state=", "reason=", "path_id=", "path_id=x"] {
      expect admin.get("/retests?{bad}").status() == 400
    }

    expect retested(admin, "after={admin.get("/retests?limit=2").text_at("next")}") == ["3"]
  })
}

test "of two requests at once for the same path, one opens all of its retests and the other none" {
  with_server(() => {
    admin = with_four_paths()
    requests: [List<Int>] = [[1, 2], [3, 2]]
    replies = simulate(only: [], () => tasks.map_index(2, i => open_retests(admin, requests[i])))
    statuses = (replies[0].status(), replies[1].status())
    expect statuses is (201, 409) | (409, 201)
    expect retested(admin, "") == ["2", if statuses.0 == 201 { "1" } else { "3" }]
  })
}

fn states(engineer: TestClient) -> List<Text> {
  column_of(engineer.get("/retests"), "state").reversed()
}

test "any engineer can cancel an open retest, once, which frees its path for another" {
  with_server(() => {
    admin = with_four_paths()
    paths = admin.get("/paths").body
    _ = open_retests(admin, [2, 4])
    ann = add_engineer(admin, "ann")
    expect ann.delete("/retests/1").status() == 204 and states(ann) == ["cancelled", "open"]

    cancelled = ann.get("/retests?state=cancelled")
    expect cancelled.json_at("items.0.after") == "null"
    expect cancelled.text_at("items.0.ended_at").starts_with("2027-03-01T09:")
    expect ann.delete("/retests/1").status() == 409
    expect ann.delete(each("/retests/3", "/retests/x")).status() == 404
    expect ann.get("/retests?state=cancelled").body == cancelled.body

    expect ann.delete("/retests/2").status() == 204 and admin.get("/paths").body == paths
    expect open_retests(ann, [2]).status() == 201
  })
}

test "a change to a stack's MTU cancels its open retests, and no other stack's" {
  with_server(() => {
    admin = with_four_paths()
    _ = open_retests(admin, [1, 2, 3, 4])
    _ = admin.delete("/retests/4")
    already_ended = admin.get("/retests?path_id=4").body
    (route, change) = each(
      ("/stacks/core", definition(1501, ["ipsec", "gre"])),
      ("/stacks/core", definition(1500, ["ipsec", "gre:25"])),
      ("/tunnel-types/ipsec", `{"overhead":77}`),
    )
    expect admin.put(route, change).status() == 200
    expect states(admin) == ["cancelled", "open", "cancelled", "cancelled"]
    expect admin.get("/retests?path_id=1").text_at("items.0.ended_at").starts_with("2027-03-01T09:")
    expect admin.get("/retests?path_id=4").body == already_ended
  })
}

test "neither time nor a change that leaves the MTU as it was cancels a retest" {
  with_server(() => {
    admin = with_four_paths()
    _ = open_retests(admin, [1])
    for (route, change, status) in [
      ("/stacks/core", definition(1504, ["gre:28", "ipsec"]), 200),
      ("/tunnel-types/gre", `{"overhead":30}`, 200),
      ("/tunnel-types/ipsec", `{"overhead":76}`, 200),
      ("/tunnel-types/ipsec", `{"overhead":1500}`, 400),
    ] {
      expect admin.put(route, change).status() == status
    }

    skip(400 * 24h)
    expect states(log_in("admin")) == ["open"]
  })
}

test "a retest that's opened as its stack changes is cancelled, or else has the new MTU" {
  with_server(() => {
    admin = with_four_paths()
    replies = simulate(only: [], () => tasks.map_index(2, i => {
      if i == 0 { return open_retests(admin, [1]) }
      redefine(admin, "core", 1460, ["ipsec", "gre"])
    }))

    expect replies[0].status() == 201 and replies[1].status() == 200

    saved = test_db.rows("select state, stack_mtu from retest")
    expect saved == [[some("cancelled"), some("1400")]] or saved == [[some("open"), some("1360")]]
  })
}
