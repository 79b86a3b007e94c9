import keys { FakeKeys }
import tasks
import server/scenarios { TestClient, anonymous }
import ./scenes {
  add_agent, add_engineer, define, log_in, make_key, probe, register, report, set_link, skip,
  with_core_stack, with_key, with_server,
}

with scenarios
with Keys, KeyChecks = FakeKeys.with_keys([("DATABASE_URL", "".bytes)])

test "probes add up to a path's status and MTU, which follows its stack" {
  with_server(() => {
    admin = with_core_stack()
    agent = add_agent(admin, "edge1", "ams")
    expect probe(agent, 1300, "vanished").text_at("path_status") == "nothing_arrived"
    expect admin.get("/paths/1").json_at("inferred_mtu") == "null"
    expect probe(agent, 1200, "arrived").text_at("path_status") == "black_hole"

    path = admin.get("/paths/1")
    expect path.text_at("site") == "ams" and path.text_at("status") == "black_hole"
    expect path.int_at("stack_mtu") == 1400 and path.int_at("inferred_mtu") == 1200
    expect path.int_at("evidence.smallest_vanished") == 1300
    expect admin.get("/paths/1/probes").text_at("items.0.outcome") == "arrived"

    set_link(admin, 1350)
    expect admin.get("/paths/1").int_at("inferred_mtu") == 1250
    expect admin.delete("/stacks/core").status() == 409
    expect admin.get("/paths/2").status() == 404 and admin.get("/paths/2/probes").status() == 404
  })
}

test "an arrival on another path makes no black hole" {
  with_server(() => {
    admin = with_core_stack()
    _ = define(admin, "backup", 1500, ["gre"])
    (agent, neighbor) = (add_agent(admin, "edge1", "ams"), add_agent(admin, "edge2", "ams"))
    _ = probe(neighbor, 1200, "arrived")
    _ = probe(agent, 1200, "arrived", stack: "backup")
    _ = probe(agent, 1200, "arrived", target: "fra")
    lost = probe(agent, 1300, "vanished")
    expect lost.int_at("path_id") == 4 and lost.text_at("path_status") == "nothing_arrived"
  })
}

test "a probe needs a known stack, a positive size and one of the three outcomes" {
  with_server(() => {
    admin = with_core_stack()
    agent = add_agent(admin, "edge1", "ams")
    expect probe(agent, 1200, "arrived", stack: "other").text_at("code") == "unknown_stack"
    expect probe(agent, 0, "arrived").status() == 400 and probe(agent, 1200, "lost").status() == 400
    expect admin.get("/paths/1").status() == 404
  })
}

test "only a bounce has a report, which is a whole number from 1 to below its size" {
  with_server(() => {
    admin = with_core_stack()
    agent = add_agent(admin, "edge1", "ams")
    for bad in ["0", "-1", "1400", "1401", "1380.5", `"1380"`] {
      expect (bad, report(agent, 1400, bad).status()) == (bad, 400)
    }

    for outcome in ["arrived", "vanished"] {
      expect report(agent, 1400, "1380", outcome).status() == 400
    }

    expect admin.get("/paths").int_at("items.size") == 0
    for good in ["1", "1399", "null"] { expect report(agent, 1400, good).status() == 201 }
    expect report(agent, 1400, "null", "arrived").status() == 201
    listed = admin.get("/paths/1/probes")
    expect [0, 1, 2, 3].map(i => listed.json_at("items.{i}.reported_mtu"))
      == ["null", "null", "1399", "1"]
  })
}

test "only a live key logs probes, and it outlasts the engineer who made it" {
  with_server(() => {
    admin = with_core_stack()
    made = make_key(add_engineer(admin, "ann"), register(admin, "edge1", "ams").int_at("id"))
    _ = admin.delete("/engineers/{admin.get("/engineers").text_at("items.1.id")}")
    agent = with_key("edge1", made)
    expect probe(agent, 1200, "arrived").status() == 201
    expect probe(admin, 1200, "arrived").status() == 401
    expect probe(anonymous(), 1200, "arrived").status() == 401

    _ = admin.delete("/agents/1/keys/{made.text_at("id")}")
    expect probe(agent, 1200, "arrived").status() == 401
    expect admin.get("/paths/1/probes").int_at("items.size") == 1
  })
}

test "a probe that races its key's revocation is logged before it, or not at all" {
  with_server(() => {
    admin = with_core_stack()
    made = make_key(admin, register(admin, "edge1", "ams").int_at("id"))
    agent = with_key("edge1", made)
    _ = probe(agent, 1200, "arrived")
    (status, when_revoked) = simulate(only: [], () => {
      results = tasks.map_index(2, i => {
        if i == 0 { return probe(agent, 1300, "vanished").status() }
        expect admin.delete("/agents/1/keys/{made.text_at("id")}").status() == 204
        admin.get("/paths/1/probes").int_at("items.size")
      })

      (results[0], results[1])
    })

    in_the_end = admin.get("/paths/1/probes").int_at("items.size")
    expect (status, when_revoked, in_the_end) is (201, 2, 2) | (401, 1, 1)
  })
}

test "probes that are logged at once on a new path all count" {
  with_server(() => {
    admin = with_core_stack()
    agent = add_agent(admin, "edge1", "ams")
    sent: [(Int, Str)] = [
      (1100, "arrived"),
      (1200, "arrived"),
      (1300, "vanished"),
      (1500, "bounced"),
    ]
    replies = simulate(only: [], () => tasks.map_index(4, i => probe(agent, sent[i].0, sent[i].1)))
    expect replies.all(reply => reply.status() == 201)

    id = replies[0].int_at("path_id")
    expect admin.get("/paths/{id}/probes").int_at("items.size") == 4
    expect admin.get("/paths/{id}").json_at("evidence")
      == `{"smallest_arrived":1100,"largest_arrived":1200,"smallest_bounced":1500,`
        + `"smallest_vanished":1300,"largest_missing":1300}`
  })
}

test "a probe that's sent again under its idempotency key counts once, even if a reply is lost" {
  with_server(() => {
    admin = with_core_stack()
    agent = add_agent(admin, "edge1", "ams").with_header("idempotency-key", "first")
    _ = simulate(only: [:lost_reply], () => probe(agent, 1200, "arrived"))
    id = probe(agent, 1200, "arrived").int_at("path_id")
    expect admin.get("/paths/{id}/probes").int_at("items.size") == 1
  })
}

// Returns a client for each of a new agent's two keys. Both send the same idempotency key.
fn with_two_keys(admin: TestClient) -> List<TestClient> {
  id = register(admin, "edge1", "ams").int_at("id")
  List.filled_by(2, i => {
    with_key("key{i}", make_key(admin, id)).with_header("idempotency-key", "first")
  })
}

test "a probe that's sent again is logged once, with any of its agent's keys and however late" {
  with_server(() => {
    admin = with_core_stack()
    senders = with_two_keys(admin)
    first = probe(senders[0], 1300, "vanished")
    expect first.status() == 201 and probe(senders[1], 1300, "vanished").body == first.body

    skip(30 * 24h)
    before = log_in("admin").get("/paths/1").body
    for sender in senders {
      again = probe(sender, 1300, "vanished")
      expect again.status() == 201 and again.body == first.body
    }

    later = log_in("admin")
    expect later.get("/paths/1").body == before
    expect later.get("/paths/1/probes").int_at("items.size") == 1
  })
}

test "a probe that's sent with both of its agent's keys at once is logged once" {
  with_server(() => {
    admin = with_core_stack()
    senders = with_two_keys(admin)
    replies = simulate(only: [], () => tasks.map_index(2, i => probe(senders[i], 1300, "vanished")))
    expect replies.all(reply => reply.status() == 201) and replies[0].body == replies[1].body
    expect admin.get("/paths/{replies[0].int_at("path_id")}/probes").int_at("items.size") == 1
  })
}

test "an idempotency key never makes a different probe look as if it was logged" {
  with_server(() => {
    admin = with_core_stack()
    senders = with_two_keys(admin)
    _ = probe(senders[0], 1300, "vanished")
    for sender in senders {
      for reply in [probe(sender, 1301, "vanished"), probe(sender, 1300, "arrived")] {
        expect reply.status() == 409 and reply.text_at("code") == "key_reused"
      }
    }

    // The same probe under a new key is a new one, and so is another agent's under the same key.
    neighbor = add_agent(admin, "edge2", "ams")
    for key in ["first", "second"] {
      expect probe(neighbor.with_header("idempotency-key", key), 1300, "vanished").status() == 201
    }

    expect admin.get("/paths/1/probes").int_at("items.size") == 1
    expect admin.get("/paths/2/probes").int_at("items.size") == 2
  })
}

test "a repeat is marked as one, and an empty key or one that's used on another path is refused" {
  with_server(() => {
    admin = with_core_stack()
    agent = add_agent(admin, "edge1", "ams")
    sender = agent.with_header("idempotency-key", "first")
    _ = probe(sender, 1300, "vanished")
    expect probe(sender, 1300, "vanished").header("x-already-done") == "1"
    expect probe(sender, 1300, "vanished", target: "fra").text_at("code") == "key_reused"
    expect probe(agent.with_header("idempotency-key", `""`), 1300, "vanished").text_at("code")
      == "odd_key"
    expect admin.get("/paths").int_at("items.size") == 1
    expect admin.get("/paths/1/probes").int_at("items.size") == 1
  })
}

test "an idempotency key is free on another path, with another of the agent's keys or after a day" {
  with_server(() => {
    admin = with_core_stack()
    senders = with_two_keys(admin)
    expect probe(senders[0], 1300, "vanished", target: "a").status() == 201
    expect probe(senders[1], 1300, "vanished", target: "b").status() == 201
    for id in [1, 2] {
      expect admin.get("/paths/{id}/probes").int_at("items.size") == 1
    }

    // The day counts from the first probe, and not from its repeat.
    skip(24h - 1m)
    expect probe(senders[0], 1300, "vanished", target: "a").int_at("id") == 1
    for target in ["b", "c"] {
      expect probe(senders[0], 1300, "vanished", target: target).status() == 409
    }

    skip(1m)
    expect probe(senders[0], 1300, "vanished", target: "c").status() == 201
  })
}

test "a repeat is the same probe however its JSON is spelled" {
  with_server(() => {
    admin = with_core_stack()
    senders = with_two_keys(admin)
    id = probe(senders[0], 1300, "vanished", target: "a").int_at("id")
    respelled = `{ "outcome" : "vanished",  "size": 1300, "target": "\u0061", "stack": "core" }`
    for sender in senders {
      again = sender.post("/probes", respelled)
      expect again.status() == 201 and again.int_at("id") == id
    }

    expect admin.get("/paths/1/probes").int_at("items.size") == 1
  })
}

test "under one idempotency key, a different report or a missing one makes another probe" {
  with_server(() => {
    admin = with_core_stack()
    senders = with_two_keys(admin)
    expect [0, 0, 1].map(i => report(senders[i], 1400, "1380").int_at("id")) == [1, 1, 1]
    for sender in senders {
      for reply in [report(sender, 1400, "1340"), probe(sender, 1400, "bounced")] {
        expect reply.status() == 409 and reply.text_at("code") == "key_reused"
      }
    }

    expect admin.get("/paths/1/probes").int_at("items.size") == 1

    // After a day, only the probe itself remembers its key.
    skip(30 * 24h)
    expect report(senders[0], 1400, "1340").status() == 409
    expect probe(senders[0], 1400, "bounced").status() == 409
    expect report(senders[0], 1400, "1380").int_at("id") == 1
  })
}

test "under one idempotency key, a null report is the same as none" {
  with_server(() => {
    admin = with_core_stack()
    senders = with_two_keys(admin)
    first = probe(senders[0], 1400, "bounced")
    for sender in senders {
      expect report(sender, 1400, "1380").status() == 409
      again = report(sender, 1400, "null")
      expect again.status() == 201 and again.body == first.body
      expect probe(sender, 1400, "bounced").body == first.body
    }

    expect admin.get("/paths/1/probes").int_at("items.size") == 1
  })
}
