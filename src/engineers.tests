import keys { FakeKeys }
import tasks
import server/scenarios { anonymous, as_user, move_clock }
import ./scenes {
  add_engineer, declare, invite, log_in, password_of, redefine, session_id, start_with_admin,
  try_join, try_log_in, with_core_stack, with_server,
}

with scenarios
with Keys, KeyChecks = FakeKeys.with_keys([("DATABASE_URL", "".bytes)])

test "an invitation's code works once, and only the admin gives them out" {
  with_server(() => {
    admin = log_in("admin")
    code = invite(admin, "ann").text_at("code")
    expect try_log_in("ann", password_of("ann")).status() == 401
    expect try_join("ann", "not the code").status() == 403
    expect try_join("ann", code).status() == 204
    expect try_join("mallory", code).status() == 403

    ann = log_in("ann")
    expect declare(ann, "gre", 24).status() == 201
    expect invite(ann, "bo").status() == 403 and invite(anonymous(), "bo").status() == 401
    expect ann.get("/engineers").status() == 403

    // Another invitation would let the admin take over her account.
    expect invite(admin, "ann").status() == 409
  })
}

test "an invitation lasts a week" {
  with_server(() => {
    admin = log_in("admin")
    codes = ["ann", "bo"].map(name => invite(admin, name).text_at("code"))
    move_clock(7 * 24h - 1m)
    expect try_join("ann", codes[0]).status() == 204
    move_clock(2m)
    expect try_join("bo", codes[1]).status() == 403
  })
}

test "an engineer who is removed is shut out at once" {
  with_server(() => {
    admin = log_in("admin")
    ann = add_engineer(admin, "ann")
    everyone = admin.get("/engineers")
    expect everyone.text_at("items.1.name") == "ann"
    (admin_id, ann_id) = (everyone.text_at("items.0.id"), everyone.text_at("items.1.id"))
    expect ann.delete("/engineers/{admin_id}").status() == 403
    expect admin.delete("/engineers/{admin_id}").status() == 403

    expect admin.delete("/engineers/{ann_id}").status() == 204
    expect declare(ann, "gre", 24).status() == 401
    expect try_log_in("ann", password_of("ann")).status() == 401
  })
}

test "a new password takes the old one, and ends every earlier session" {
  with_server(() => {
    (admin, thief) = (log_in("admin"), log_in("admin"))
    guess = `{"old_password":"only a guess","new_password":"the thief's own"}`
    expect thief.put("/password", guess).status() == 403

    change = `{"old_password":"admin has a long password","new_password":"a much better one"}`
    renewed = as_user("admin").with_login(admin.put("/password", change))
    expect declare(thief, "gre", 24).status() == 401
    expect declare(renewed, "gre", 24).status() == 201
    expect try_log_in("admin", "a much better one").status() == 200
  })
}

test "a stolen session of the admin's can't get the thief an account that outlasts it" {
  with_server(() => {
    (admin, thief) = (log_in("admin"), log_in("admin"))
    expect thief.post("/engineers", `{"name":"mallory"}`).status() == 400
    expect thief.post("/engineers", `{"name":"mallory","password":"only a guess"}`).status() == 403
    expect admin.get("/engineers").int_at("items.size") == 1
  })
}

test "an invitation that's sent again gets a new code, which ends the first" {
  with_server(() => {
    admin = log_in("admin").with_header("idempotency-key", "first")
    (first, second) = (invite(admin, "ann"), invite(admin, "ann"))
    expect try_join("ann", first.text_at("code")).status() == 403
    expect try_join("ann", second.text_at("code")).status() == 204
  })
}

test "an invitation that races the end of its session is saved before that, or not at all" {
  with_server(() => {
    (admin, other) = (log_in("admin"), log_in("admin"))
    id = session_id(other)
    results = simulate(only: [], () => tasks.map_index(2, i => {
      if i == 0 { return invite(other, "ann").status() }
      expect admin.delete("/sessions/{id}").status() == 204
      admin.get("/engineers").int_at("items.size")
    }))

    // It's 403 if the session ends between sign-in and the library's check of the password.
    in_the_end = admin.get("/engineers").int_at("items.size")
    expect (results[0], results[1], in_the_end) is (201, 2, 2) | (401 | 403, 1, 1)
  })
}

test "a new admin shuts out a thief who has changed the old one's password" {
  with_server(() => {
    admin = with_core_stack()
    id = admin.get("/engineers").text_at("items.0.id")
    change = `{"old_password":"admin has a long password","new_password":"the thief's own"}`
    thief = as_user("thief").with_login(admin.put("/password", change))

    start_with_admin("admin2")
    admin2 = log_in("admin2")
    expect admin2.delete("/engineers/{id}").status() == 204

    expect redefine(thief, "core", 576, []).status() == 401
    expect admin2.get("/stacks/core").int_at("effective_mtu") == 1400
    for password in [password_of("admin"), "the thief's own"] {
      expect try_log_in("admin", password).status() == 401
    }
  })
}
