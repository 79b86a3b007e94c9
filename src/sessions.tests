import json
import keys { FakeKeys }
import tasks
import server/scenarios { TestClient, anonymous, as_user, kill, move_clock, start, wait }
import server/test_db
import server/two_worlds
import ./scenes {
  add_agent, add_engineer, column_of, current_session, declare, execute, log_in, password_of, probe,
  session_id, try_log_in, with_core_stack, with_server,
}

with scenarios
with Keys, KeyChecks = FakeKeys.with_keys([("DATABASE_URL", "".bytes)])

const firefox: Str = "Mozilla/5.0 (X11; Linux x86_64; rv:128.0) Gecko/20100101 Firefox/128.0"

test "an engineer ends a session that they don't recognize, and keeps their own" {
  with_server(() => {
    admin = log_in("admin")
    wait(1m)
    login = `{"name":"admin","password":"admin has a long password"}`
    browser = anonymous().with_header("user-agent", firefox)
    thief = as_user("thief").with_login(browser.post("/login", login))

    listed = admin.get("/sessions")
    expect listed.int_at("items.size") == 2
    expect listed.json_at("items.0.is_current") == "true"
    expect listed.json_at("items.1.is_current") == "false"
    expect listed.text_at("items.1.device") == "Firefox on Linux"

    expect admin.delete("/sessions/{listed.text_at("items.1.id")}").status() == 204
    expect declare(thief, "gre", 24).status() == 401 and thief.get("/sessions").status() == 401
    expect admin.get("/sessions").int_at("items.size") == 1
  })
}

test "nobody sees or ends someone else's session, not even the admin" {
  with_server(() => {
    admin = log_in("admin")
    ann = add_engineer(admin, "ann")
    id = ann.get("/sessions").text_at("items.0.id")
    expect not admin.get("/sessions").contains(id)
    expect admin.delete("/sessions/{id}").status() == 404
    expect ann.delete("/sessions/mistyped").status() == 404
    expect ann.get("/sessions").int_at("items.size") == 1
  })
}

test "no reply to anyone else depends on an engineer's sessions" {
  set_time_limit(5m)
  two_worlds.run(with_server, worlds => {
    admin = with_core_stack()
    (ann, agent) = (add_engineer(admin, "ann"), add_agent(admin, "edge1", "ams"))
    outsiders = [admin, agent, anonymous()]
    _ = worlds.secretly(ann, outsiders, () => try_log_in("ann", password_of("ann")))
    _ = probe(agent, 1200, "arrived")
    _ = admin.delete("/sessions/{session_id(ann)}")
  })
}

test "a session takes the password, outlasts a restart, and ends at logout or when it's idle" {
  with_server(() => {
    expect try_log_in("admin", "only a guess").status() == 401
    (first, second) = (log_in("admin"), log_in("admin"))
    kill()
    start([])
    expect first.post("/logout", "").status() == 204
    expect first.get("/sessions").status() == 401 and second.get("/sessions").status() == 200

    kill()
    wait(13h)
    start([])
    expect second.get("/sessions").status() == 401
  })
}

test "a session ends after 12 idle hours, or after 30 days however busy it is" {
  with_server(() => {
    (idle, busy) = (log_in("admin"), log_in("admin"))
    for half_days in 1..=60 {
      move_clock(11h + 59m)
      expect busy.get("/sessions").status() == 200
      if half_days == 1 {
        move_clock(2m)
        expect idle.get("/sessions").status() == 401 and busy.get("/sessions").status() == 200
      }
    }

    // That has taken 58 minutes less than 30 days.
    move_clock(1h)
    expect busy.get("/sessions").status() == 401
  })
}

test "a 21st session ends the first, if none has been used" {
  with_server(() => {
    first = add_engineer(log_in("admin"), "ann")
    others = List.filled_by(20, _ => log_in("ann"))
    expect first.get("/sessions").status() == 401
    for ann in others { expect ann.get("/sessions").int_at("items.size") == 20 }
  })
}

fn client_at(address: Str, user_agent: Str) -> TestClient {
  anonymous().with_header("x-forwarded-for", address).with_header("user-agent", user_agent)
}

fn log_in_from(client: TestClient, name: Str = "admin") -> TestClient {
  body = json.object().put("name", name).put("password", password_of(name)).finish()
  as_user(name).with_login(client.post("/login", body))
}

// Returns the address and the user agent that the engineer's own session shows, as JSON.
fn origin_of(engineer: TestClient) -> Text {
  session = current_session(engineer)
  "{session.json_at("address")} {session.json_at("user_agent")}"
}

test "a session shows where it began, whatever it says and wherever it's used" {
  with_server(() => {
    mine = log_in_from(anonymous().with_header("user-agent", "curl/8.5.0"))
    thief = log_in_from(client_at("192.0.2.9", "python-requests/2.31"))
    expect origin_of(mine) == `"127.0.0.1" "curl/8.5.0"`

    kill()
    start([])
    wait(2m)
    expect origin_of(thief.with_header("user-agent", "curl/8.5.0"))
      == `"127.0.0.1" "python-requests/2.31"`
    expect column_of(mine.get("/sessions"), "device") == ["", ""]
  })
}

test "a session shows the first 255 characters of its user agent, or null if it had none" {
  with_server(() => {
    expect origin_of(log_in("admin")) == `"127.0.0.1" null`
    expect origin_of(log_in_from(anonymous().with_header("user-agent", ""))) == `"127.0.0.1" null`
    for letter in ["a", "é"] {
      engineer = log_in_from(anonymous().with_header("user-agent", letter.repeat(300)))
      expect origin_of(engineer) == "\"127.0.0.1\" \"{letter.repeat(255)}\""
    }
  })
}

fn trust_a_proxy() {
  kill()
  start(["STET_BEHIND_PROXY=https"])
}

test "behind a proxy, a session shows the address that the proxy gave" {
  with_server(() => {
    trust_a_proxy()
    expect origin_of(log_in_from(client_at("10.0.0.1, 192.0.2.9", "a"))) == `"192.0.2.9" "a"`
    expect origin_of(log_in_from(client_at("[2001:db8::1]:4711", "a"))) == `"2001:db8::1" "a"`
    expect origin_of(log_in_from(client_at("unknown", "a"))) == `null "a"`
    expect origin_of(log_in("admin")) == "null null"
  })
}

test "behind two proxies, a session shows the address that the outer one gave" {
  with_server(() => {
    kill()
    start(["STET_BEHIND_PROXY=https,2"])
    through_both = log_in_from(client_at("10.0.0.1, 192.0.2.9, 10.0.0.2", "a"))
    expect origin_of(through_both) == `"192.0.2.9" "a"`
    expect origin_of(log_in_from(client_at("192.0.2.9", "a"))) == `null "a"`
  })
}

fn change_password_from(engineer: TestClient, address: Str, user_agent: Str) -> TestClient {
  password = password_of(engineer.name)
  body = json.object().put("old_password", password).put("new_password", password).finish()
  client = engineer.with_header("x-forwarded-for", address).with_header("user-agent", user_agent)
  as_user(engineer.name).with_login(client.put("/password", body))
}

test "the session that a new password begins shows where that request came from" {
  with_server(() => {
    trust_a_proxy()
    renewed = change_password_from(log_in_from(client_at("192.0.2.1", "old")), "192.0.2.2", "new")
    expect origin_of(renewed) == `"192.0.2.2" "new"`
    expect renewed.get("/sessions").int_at("items.size") == 1
  })
}

type Choice = Int where 1 <= it <= 2
data Login { is_admin: Bool, address: Choice, user_agent: Choice }
type Logins = List<Login> where 2 <= it.size <= 5

test "however logins overlap, each session shows its own origin" (logins: Logins) {
  set_time_limit(5m)
  with_server(() => {
    _ = add_engineer(log_in("admin"), "ann")
    trust_a_proxy()
    engineers = simulate(only: [], () => tasks.map_index(logins.size, i => {
      client = client_at("192.0.2.{logins[i].address}", "{logins[i].user_agent}")
      log_in_from(client, if logins[i].is_admin { "admin" } else { "ann" })
    }))

    for i, login in logins {
      expect origin_of(engineers[i]) == "\"192.0.2.{login.address}\" \"{login.user_agent}\""
    }
  })
}

test "whatever fails, a login that succeeds shows its own origin, and the next one works" {
  set_time_limit(5m)
  with_server(() => {
    trust_a_proxy()
    login = `{"name":"admin","password":"admin has a long password"}`
    replies = simulate(() => {
      tasks.map_index(2, i => client_at("192.0.2.{i}", "a").post("/login", login))
    })

    wait(1m)
    for i, reply in replies {
      if reply.end is :status(200) {
        expect origin_of(as_user("admin").with_login(reply)) == "\"192.0.2.{i}\" \"a\""
      }
    }

    expect origin_of(log_in_from(client_at("192.0.2.9", "b"))) == `"192.0.2.9" "b"`
  })
}

test "a session that an older build began still works, and shows no origin" {
  with_server(() => {
    earlier = log_in("admin")
    _ = execute(["delete from login_turn"])
    later = log_in_from(client_at("192.0.2.9", "new"))
    expect origin_of(earlier) == "null null" and origin_of(later) == `"127.0.0.1" "new"`
  })
}

test "a login or a new password waits for the turn of one that died, and no longer" {
  with_server(() => {
    earlier = log_in_from(client_at("192.0.2.9", "died"))
    _ = execute(["update login_turn set ends_at = starts_at + interval '10 s'"])
    began = Clock.now()
    later = if each(true, false) {
      log_in_from(client_at("192.0.2.9", "next"))
    } else {
      change_password_from(earlier, "192.0.2.9", "next")
    }

    expect 9s < Clock.now() - began < 12s and origin_of(later) == `"127.0.0.1" "next"`
  })
}

test "a login whose session is saved after its turn gets no token" {
  with_server(() => {
    _ = execute([
      """
        create rule too_late as on insert to st_session
        do also update login_turn set ends_at = starts_at
        """,
    ])
    reply = try_log_in("admin", password_of("admin"))
    expect reply.status() == 500 and not reply.contains("token")
  })
}

test "an origin is kept for as long as its session can last, or until its engineer is removed" {
  with_server(() => {
    _ = add_engineer(log_in("admin"), "ann")
    move_clock(30 * 24h - 1m)
    admin = log_in("admin")
    expect test_db.rows("select id from login_turn").size == 3
    expect admin.delete("/engineers/{admin.get("/engineers").text_at("items.1.id")}").status()
      == 204
    expect test_db.rows("select id from login_turn").size == 2

    move_clock(2m)
    _ = log_in("admin")
    expect test_db.rows("select id from login_turn").size == 2
  })
}
