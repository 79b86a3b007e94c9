import keys { FakeKeys }
import server/scenarios
import ./scenes { declare, log_in, make_key, register, with_key, with_server }

with scenarios
with Keys, KeyChecks = FakeKeys.with_keys([("DATABASE_URL", "".bytes)])

test "a site has each host once" {
  with_server(() => {
    admin = log_in("admin")
    expect register(admin, "edge1", "ams").body == `{"id":1,"host":"edge1","site":"ams"}`
    expect register(admin, "edge1", "fra").status() == 201
    expect register(admin, "edge1", "ams").status() == 409
    expect register(admin, "edge2", " ").status() == 400
    expect admin.get("/agents").int_at("items.size") == 2
  })
}

test "a key takes the engineer's password, is shown once, and is revoked by itself" {
  with_server(() => {
    admin = log_in("admin")
    (id, other) =
      (register(admin, "a", "ams").int_at("id"), register(admin, "b", "ams").int_at("id"))
    expect admin.post("/agents/{id}/keys", `{"password":"only a guess"}`).status() == 403
    expect make_key(admin, 99).status() == 404

    (first, second) = (make_key(admin, id), make_key(admin, id))
    listed = admin.get("/agents/{id}/keys")
    expect listed.int_at("items.size") == 2 and not listed.contains(first.text_at("key"))

    expect admin.delete("/agents/{other}/keys/{first.text_at("id")}").status() == 404
    expect admin.delete("/agents/{id}/keys/{first.text_at("id")}").status() == 204
    left = admin.get("/agents/{id}/keys")
    expect left.int_at("items.size") == 1 and left.text_at("items.0.id") == second.text_at("id")
  })
}

test "an agent's key is no good for an engineer's work" {
  with_server(() => {
    admin = log_in("admin")
    agent = with_key("edge1", make_key(admin, register(admin, "edge1", "ams").int_at("id")))
    expect declare(agent, "gre", 24).status() == 401 and agent.get("/stacks").status() == 401
  })
}
