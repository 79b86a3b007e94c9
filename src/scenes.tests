// What the scenes share. A scene runs the real server beside an empty database, on a simulated
// network and clock, which starts on 2027-03-01 just after 09:00 UTC.
import json
import sql
import time
import server/db { Db, Schema }
import server/scenarios { Reply, TestClient, anonymous, as_user, kill, start, wait }
import server/test_db
import ./database
import ./main

// ## The server and its clock

pub fn password_of(name: Str) -> Text { "{name} has a long password" }

pub const first_admin: [Str] = ["ADMIN_NAME=admin", "ADMIN_PASSWORD=admin has a long password"]

pub fn with_server(scene: fn()) {
  test_db.run(main.main, database.Migrations.steps, settings: first_admin, scene)
}

// Returns the migrations of a build from before `later`, which is one of database.stet's lists.
pub fn schema_before(later: [db.Step]) -> List<db.Step> {
  steps = database.Migrations.steps
  first = steps.find_where(step => step.statement() == later[0].statement())
    else panic("that isn't among the migrations")
  steps[..first]
}

// Starts the server again, as whoever runs it does to add an admin.
pub fn start_with_admin(name: Str) {
  start(["ADMIN_NAME={name}", "ADMIN_PASSWORD={password_of(name)}"])
}

pub fn at(text: Str) -> Moment { time.parse(text) else panic("not a time") }

// Time passes quickest while the server is off. It then has 10 s to make any pass that's due.
pub fn skip(duration: Duration) {
  kill()
  wait(duration)
  start([])
  wait(10s)
}

pub fn skip_to(text: Str) { skip(at(text) - Clock.now()) }

// ## Engineers

pub fn try_log_in(name: Str, password: Str) -> Reply {
  anonymous().post("/login", json.object().put("name", name).put("password", password).finish())
}

pub fn log_in(name: Str) -> TestClient {
  as_user(name).with_login(try_log_in(name, password_of(name)))
}

// Returns the session that this client is using, as its list shows it.
pub fn current_session(engineer: TestClient) -> Reply {
  items_of(engineer.get("/sessions")).first_where(item => item.json_at("is_current") == "true")
    else panic("a signed-in client always has a current session")
}

pub fn session_id(engineer: TestClient) -> Text { current_session(engineer).text_at("id") }

pub fn invite(admin: TestClient, name: Str) -> Reply {
  body = json.object().put("name", name).put("password", password_of(admin.name)).finish()
  admin.post("/engineers", body)
}

pub fn try_join(name: Str, code: Str) -> Reply {
  body = json.object().put("code", code).put("password", password_of(name)).finish()
  anonymous().post("/join", body)
}

pub fn add_engineer(admin: TestClient, name: Str) -> TestClient {
  expect try_join(name, invite(admin, name).text_at("code")).status() == 204
  log_in(name)
}

// ## Tunnel types and stacks

pub fn declare(engineer: TestClient, name: Str, overhead: Int) -> Reply {
  engineer.post("/tunnel-types", json.object().put("name", name).put("overhead", overhead).finish())
}

pub fn define(engineer: TestClient, name: Str, link_mtu: Int, layers: List<Text>) -> Reply {
  body = json.object().put("name", name).put("link_mtu", link_mtu).put("layers", layers).finish()
  engineer.post("/stacks", body)
}

// Returns the body of a request that redefines a stack.
pub fn definition(link_mtu: Int, layers: List<Text>) -> Text {
  json.object().put("link_mtu", link_mtu).put("layers", layers).finish()
}

pub fn redefine(engineer: TestClient, name: Str, link_mtu: Int, layers: List<Text>) -> Reply {
  engineer.put("/stacks/{name}", definition(link_mtu, layers))
}

// Signs in the admin, who defines the stack "core", with an effective MTU of 1400.
pub fn with_core_stack() -> TestClient {
  admin = log_in("admin")
  expect declare(admin, "ipsec", 76).status() == 201 and declare(admin, "gre", 24).status() == 201
  expect define(admin, "core", 1500, ["ipsec", "gre"]).int_at("effective_mtu") == 1400
  admin
}

// Gives the stack "core" another link. Its effective MTU is 100 less than the link's.
pub fn set_link(engineer: TestClient, link_mtu: Int) {
  expect redefine(engineer, "core", link_mtu, ["ipsec", "gre"]).status() == 200
}

// ## Agents, probes and retests

pub fn register(engineer: TestClient, host: Str, site: Str) -> Reply {
  engineer.post("/agents", json.object().put("host", host).put("site", site).finish())
}

pub fn make_key(engineer: TestClient, agent_id: Int) -> Reply {
  body = json.object().put("password", password_of(engineer.name)).finish()
  engineer.post("/agents/{agent_id}/keys", body)
}

pub fn with_key(name: Str, made: Reply) -> TestClient {
  as_user(name).with_header("authorization", "Bearer {made.text_at("key")}")
}

pub fn add_agent(engineer: TestClient, host: Str, site: Str) -> TestClient {
  with_key(host, make_key(engineer, register(engineer, host, site).int_at("id")))
}

pub fn probe(
  agent: TestClient,
  size: Int,
  outcome: Str,
  stack: Str = "core",
  target: Str = "",
) -> Reply {
  body = json.object().put("stack", stack).put("target", target).put("size", size)
  agent.post("/probes", body.put("outcome", outcome).finish())
}

// Logs a probe with a `reported_mtu`, which is given as JSON so that it can be anything.
pub fn report(
  agent: TestClient,
  size: Int,
  reported_mtu: Str,
  outcome: Str = "bounced",
  stack: Str = "core",
  target: Str = "",
) -> Reply {
  agent.post(
    "/probes",
    """
      \{"stack":"{stack}","target":"{target}","size":{size},"outcome":"{outcome}",
        "reported_mtu":{reported_mtu}}
      """,
  )
}

// Logs the probes of four paths, and returns the admin.
//   1  ams  core    healthy
//   2  ams  backup  black_hole
//   3  fra  core    nothing_arrived
//   4  fra  core    black_hole
pub fn with_four_paths() -> TestClient {
  admin = with_core_stack()
  _ = define(admin, "backup", 1500, ["gre"])
  (ams, fra) = (add_agent(admin, "edge1", "ams"), add_agent(admin, "edge2", "fra"))
  _ = probe(ams, 1400, "arrived")
  _ = probe(ams, 1300, "arrived", stack: "backup")
  _ = probe(ams, 1450, "vanished", stack: "backup")
  _ = probe(fra, 1200, "bounced")
  _ = probe(fra, 1200, "arrived", target: "lhr")
  _ = probe(fra, 1350, "vanished", target: "lhr")
  admin
}

pub fn open_retests(engineer: TestClient, path_ids: List<Int>, reason: Str = "CHG-1") -> Reply {
  engineer.post("/retests", json.object().put("path_ids", path_ids).put("reason", reason).finish())
}

// ## Reading replies

// Returns the items of a list, each as if it were a reply of its own.
pub fn items_of(page: Reply) -> List<Reply> {
  List.filled_by(Size(page.int_at("items.size")), i => {
    Reply { end: page.end, body: page.json_at("items.{i}") }
  })
}

// Returns one field of each item in a list.
pub fn column_of(page: Reply, field: Str) -> List<Text> { columns_of(page, [field]) }

// Returns several fields of each item in a list, with spaces between them.
pub fn columns_of(page: Reply, fields: [Str]) -> List<Text> {
  items_of(page).map(item => fields.map(field => item.text_at(field)).join(" "))
}

// Returns the ids of the paths that a query string finds.
pub fn found(engineer: TestClient, query: Str) -> List<Int> {
  items_of(engineer.get("/paths?{query}")).map(path => path.int_at("id"))
}

// Returns a status and an inferred MTU, such as "healthy/1400".
pub fn pair(reply: Reply, prefix: Str = "") -> Text {
  "{reply.text_at("{prefix}status")}/{reply.json_at("{prefix}inferred_mtu")}"
}

pub fn path_is(engineer: TestClient, id: Int = 1) -> Text { pair(engineer.get("/paths/{id}")) }

pub fn after_a_pass() -> Text {
  skip(24h)
  path_is(log_in("admin"))
}

// ## Going round the server

// Sends one transaction to the scene's database, and returns how many rows it wrote.
pub fn execute(statements: [sql.Statement]) -> Int {
  with db.Pool = db.new_pool(), Db = test_db.of_scene() {
    db.transaction(tx => statements.map(statement => tx.execute_and_count(statement)).sum())
  }
}

// Returns whether the database lets that transaction commit.
pub fn commits(statements: [sql.Statement]) -> Bool {
  _ = execute(statements) catch _ { return false }
  true
}
