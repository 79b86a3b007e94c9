import keys { FakeKeys }
import server/scenarios
import ./scenes { declare, define, execute, redefine, with_core_stack, with_server }

with scenarios
with Keys, KeyChecks = FakeKeys.with_keys([("DATABASE_URL", "".bytes)])

test "a stack keeps its layers in order, and counts each of them" {
  with_server(() => {
    admin = with_core_stack()
    added = define(admin, "deep", 9000, ["gre:28", "ipsec", "gre"])
    expect added.status() == 201 and added.int_at("effective_mtu") == 9000 - 28 - 76 - 24
    expect added.json_at("layers.0")
      == `{"tunnel_type":"gre","overhead":28,"has_own_overhead":true}`
    expect added.text_at("layers.1.tunnel_type") == "ipsec"
    expect added.int_at("layers.2.overhead") == 24
    expect admin.get("/stacks/deep").body == added.body
    expect admin.get("/stacks").json_at("items.1") == added.body
    expect define(admin, "deep", 1500, []).status() == 409
    expect define(admin, "bare", 1500, []).int_at("effective_mtu") == 1500
  })
}

test "names that differ only in case are different tunnel types, and different stacks" {
  with_server(() => {
    admin = with_core_stack()
    expect declare(admin, "GRE", 28).status() == 201
    expect define(admin, "Core", 1500, ["gre", "GRE"]).int_at("effective_mtu") == 1448
    expect admin.get("/stacks/core").int_at("effective_mtu") == 1400
  })
}

test "a stack whose overheads meet or exceed its link's MTU is refused" {
  with_server(() => {
    admin = with_core_stack()
    for link_mtu in [100, 99] {
      refused = define(admin, "tight", link_mtu, ["ipsec", "gre"])
      expect refused.status() == 400 and refused.contains("no_room")
    }

    expect define(admin, "tight", 0, []).status() == 400
    expect admin.get("/stacks/tight").status() == 404
    expect define(admin, "tight", 101, ["ipsec", "gre"]).int_at("effective_mtu") == 1
  })
}

test "a refusal says which layer is wrong, and how" {
  with_server(() => {
    admin = with_core_stack()
    for (layer, code) in [("vxlan:50", "undeclared"), ("gre:-24", "bad_byte_count")] {
      refused = define(admin, "odd", 1500, ["gre", layer])
      expect refused.status() == 400 and refused.contains("layers[1]") and refused.contains(code)
    }

    expect admin.get("/stacks").int_at("items.size") == 1
  })
}

test "a stack is redefined whole or not at all, and can be removed" {
  with_server(() => {
    admin = with_core_stack()
    before = admin.get("/stacks/core").body
    expect redefine(admin, "core", 24, ["gre"]).status() == 400
    expect admin.get("/stacks/core").body == before

    changed = redefine(admin, "core", 9000, ["gre"])
    expect changed.int_at("effective_mtu") == 8976 and changed.int_at("layers.size") == 1
    expect redefine(admin, "other", 9000, ["gre"]).status() == 404
    expect admin.delete("/stacks/core").status() == 204
    expect admin.get("/stacks/core").status() == 404
  })
}

test "the database refuses a wrong MTU, whatever writes it" {
  with_server(() => {
    _ = with_core_stack()
    expect execute(["update stack set effective_mtu = 1401"]) fails
    expect execute(["update stack set link_mtu = 100, effective_mtu = 0"]) fails
    expect execute(["update tunnel_type set overhead = 28 where name = 'gre'"]) fails
    expect execute(["delete from layer where depth = 0"]) fails
    expect execute(["update stack set link_mtu = 1501, effective_mtu = 1401"]) == 1
  })
}
