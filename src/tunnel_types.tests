import keys { FakeKeys }
import tasks
import server/scenarios { anonymous }
import ./scenes { declare, define, log_in, with_core_stack, with_server }

with scenarios

// The test database accepts any client, so its password is empty.
with Keys, KeyChecks = FakeKeys.with_keys([("DATABASE_URL", "".bytes)])

test "an engineer declares a tunnel type once" {
  with_server(() => {
    admin = log_in("admin")
    expect declare(anonymous(), "gre", 24).status() == 401
    expect declare(admin, "gre", 24).body == `{"name":"gre","overhead":24}`
    expect declare(admin, "gre", 28).status() == 409
    expect declare(admin, "plain", 0).status() == 201
  })
}

test "a tunnel type needs a usable name and a whole, non-negative overhead" {
  with_server(() => {
    admin = log_in("admin")
    for name in ["", "gre:24", "a b", "..", "a/b", "é"] {
      expect declare(admin, name, 24).status() == 400
    }

    for overhead in ["-1", "1.5", `"24"`, "null", "99999999999999999999"] {
      body = `{"name":"gre","overhead":` + overhead + "}"
      expect admin.post("/tunnel-types", body).status() == 400
    }
  })
}

test "a new overhead reaches every stack, apart from layers that have their own" {
  with_server(() => {
    admin = with_core_stack()
    _ = define(admin, "mixed", 1500, ["gre", "gre:24", "gre"])
    expect admin.put("/tunnel-types/gre", `{"overhead":28}`).status() == 200
    expect admin.get("/stacks/core").int_at("effective_mtu") == 1500 - 76 - 28
    expect admin.get("/stacks/mixed").int_at("effective_mtu") == 1500 - 28 - 24 - 28
    expect admin.put("/tunnel-types/vxlan", `{"overhead":50}`).status() == 404
  })
}

test "a new overhead that would leave one stack no room changes nothing" {
  with_server(() => {
    admin = with_core_stack()
    _ = define(admin, "tight", 28, ["gre"])
    refused = admin.put("/tunnel-types/gre", `{"overhead":28}`)
    expect refused.status() == 400 and refused.text_at("field") == "stacks.tight"
    expect admin.get("/tunnel-types").json_at("items.0") == `{"name":"gre","overhead":24}`
    expect admin.get("/stacks/core").int_at("effective_mtu") == 1400
  })
}

test "of a new stack and a new overhead that don't fit together, only one is saved" {
  with_server(() => {
    admin = with_core_stack()
    statuses = simulate(only: [], () => tasks.map_index(2, i => {
      if i == 0 { return define(admin, "tight", 28, ["gre"]).status() }
      admin.put("/tunnel-types/gre", `{"overhead":28}`).status()
    }))

    expect statuses == [201, 400] or statuses == [400, 200]
  })
}

test "a tunnel type can only be removed once no stack uses it" {
  with_server(() => {
    admin = with_core_stack()
    expect admin.delete("/tunnel-types/gre").status() == 409
    _ = admin.delete("/stacks/core")
    expect admin.delete("/tunnel-types/gre").status() == 204
    expect define(admin, "core", 1500, ["gre"]).status() == 400
  })
}
