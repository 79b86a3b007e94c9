import keys { FakeKeys }
import tasks
import server/scenarios { TestClient, anonymous }
import server/two_worlds
import ./scenes {
  add_agent, column_of, define, make_key, open_retests, probe, register, with_core_stack, with_key,
  with_server,
}

with scenarios
with Keys, KeyChecks = FakeKeys.with_keys([("DATABASE_URL", "".bytes)])

fn targets(agent: TestClient, query: Str = "") -> List<Text> {
  column_of(agent.get("/wanted-probes?{query}"), "target")
}

test "an agent is asked for its stack's MTU on each of its open retests, oldest first" {
  with_server(() => {
    admin = with_core_stack()
    _ = define(admin, "backup", 1500, ["gre"])
    (agent, neighbor) = (add_agent(admin, "edge1", "ams"), add_agent(admin, "edge2", "ams"))
    _ = probe(agent, 1200, "arrived", stack: "backup")
    for target in ["b", "c", "d"] { _ = probe(agent, 1200, "arrived", target: target) }
    _ = probe(neighbor, 1200, "arrived", target: "e")
    expect targets(agent).is_empty()

    _ = open_retests(admin, [4, 5, 1])
    _ = open_retests(admin, [3, 2])
    expect targets(agent) == ["d", "", "c", "b"] and targets(neighbor) == ["e"]

    first = agent.get("/wanted-probes?limit=2")
    expect first.json_at("items.0") == `{"stack":"core","target":"d","size":1400}`
    expect first.json_at("items.1") == `{"stack":"backup","target":"","size":1476}`

    // One that's cancelled and opened again goes to the back.
    _ = admin.delete("/retests/1")
    expect targets(agent) == ["", "c", "b"]
    _ = open_retests(admin, [4])
    expect targets(agent, "after={first.text_at("next")}") == ["c", "b", "d"]
  })
}

test "only a live key reads the wanted probes, and it can't use the engineers' routes" {
  with_server(() => {
    admin = with_core_stack()
    made = make_key(admin, register(admin, "edge1", "ams").int_at("id"))
    agent = with_key("edge1", made)
    _ = probe(agent, 1200, "arrived")
    expect open_retests(agent, [1]).status() == 401
    expect open_retests(admin, [1]).status() == 201
    expect agent.get("/retests").status() == 401 and agent.delete("/retests/1").status() == 401
    expect agent.get("/wanted-probes").status() == 200

    _ = admin.delete("/agents/1/keys/{made.text_at("id")}")
    for caller in [agent, admin, anonymous()] {
      expect caller.get("/wanted-probes").status() == 401
    }
  })
}

test "retests that are opened at once for one agent each get a place in its list" {
  with_server(() => {
    admin = with_core_stack()
    agent = add_agent(admin, "edge1", "ams")
    for target in ["1", "2"] { _ = probe(agent, 1200, "arrived", target: target) }
    replies = simulate(only: [], () => tasks.map_index(2, i => open_retests(admin, [i + 1])))
    expect replies.all(reply => reply.status() == 201)
    expect targets(agent) == column_of(admin.get("/retests"), "path_id").reversed()
  })
}

test "no reply to an agent depends on another agent's retests" {
  set_time_limit(5m)
  two_worlds.run(with_server, worlds => {
    admin = with_core_stack()
    (agent, neighbor) = (add_agent(admin, "edge1", "ams"), add_agent(admin, "edge2", "ams"))
    _ = probe(neighbor, 1200, "arrived", target: "a")
    for target in ["a", "b"] { _ = probe(agent, 1200, "arrived", target: target) }
    _ = worlds.secretly(admin, [agent, anonymous()], () => open_retests(admin, [1]))
    _ = open_retests(admin, [2, 3])
    worlds.also_get(["/wanted-probes?limit=1"])
  })
}
