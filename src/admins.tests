// Who may remove whom, however admins and engineers have come and gone.
import keys { FakeKeys }
import server/db { Db }
import server/members
import server/scenarios { TestClient }
import server/test_db
import ./database
import ./main
import ./scenes {
  add_engineer, invite, items_of, log_in, make_key, password_of, probe, register, schema_before,
  start_with_admin, try_join, try_log_in, with_core_stack, with_key, with_server,
}

with scenarios
with Keys, KeyChecks = FakeKeys.with_keys([("DATABASE_URL", "".bytes)])

// There are few names, so that they're often used again. The server begins with `admin`.
type Who = admin | bo | cy | di
type Step = start(Who) | invite(Who, Who) | remove(Who, Who)
type History = List<Step> where 1 <= it.size <= 12

data Person { id: Text, name: Text, is_admin: Bool, client: TestClient }

// A model of README.md's "Admins", with no roles. `people` are in the order that they were added.
data Team { people: List<Person> = [], removed: List<Person> = [], used_names: List<Text> = [] }

fn Team.find(self, name: Str) -> Int? { @people.find_where(person => person.name == name) }

fn Team.may_remove(self, by: Int, whom: Int) -> Bool {
  @people[by].is_admin and (not @people[whom].is_admin or whom < by)
}

fn Team.add(edit self, name: Str, is_admin: Bool) {
  login = try_log_in(name, password_of(name))
  client = scenarios.as_user(name).with_login(login)
  @people.push(Person { id: login.text_at("id"), name, is_admin, client })
}

fn Team.try_remove(edit self, by: Int, whom: Int) {
  status = @people[by].client.delete("/engineers/{@people[whom].id}").status()
  expect status == if @may_remove(by, whom) { 204 } else { 403 }
  if status == 204 { @removed.push(@people.remove(whom)) }
}

fn Team.play(edit self, step: Step) {
  match step {
    :start(who) => {
      start_with_admin(who.name)
      if not @used_names.has(who.name) and @find(who.name) is none { @add(who.name, true) }
      @used_names.push(who.name)
    }
    :invite(by, who) => {
      inviter = @people[@find(by.name) else return]
      reply = invite(inviter.client, who.name)
      if not inviter.is_admin {
        expect reply.status() == 403
      } else if @find(who.name) is not none {
        expect reply.status() == 409  // A code for that name would take over its account.
      } else {
        expect try_join(who.name, reply.text_at("code")).status() == 204
        @add(who.name, false)
      }
    }
    :remove(by, whom) => @try_remove(@find(by.name) else return, @find(whom.name) else return)
  }
}

fn Team.newest_admin(self) -> Int {
  @people.find_last_where(person => person.is_admin) else panic("the newest is never removed")
}

fn Team.expect_the_same(self) {
  listed = @people[@newest_admin()].client.get("/engineers")
  expect listed.int_at("items.size") == @people.size
  for i, person in @people {
    expect listed.text_at("items.{i}.id") == person.id
    expect listed.json_at("items.{i}.is_admin") == "{person.is_admin}"
  }

  for person in @removed {
    expect person.client.get("/stacks").status() == 401
    if @find(person.name) is none {
      expect try_log_in(person.name, password_of(person.name)).status() == 401
    }
  }
}

fn play(history: [Step]) {
  var team = Team { used_names: ["admin"] }
  team.add("admin", true)
  for step in history {
    team.play(step)
    team.expect_the_same()
  }

  // However it came to this, the server can be taken back, and nobody can strike first.
  start_with_admin("owner")
  team.add("owner", true)
  for by in 0..team.people.size {
    for whom in 0..team.people.size {
      if not team.may_remove(by, whom) { team.try_remove(by, whom) }
    }
  }

  while team.people.size > 1 { team.try_remove(team.newest_admin(), 0) }
  team.expect_the_same()
}

test "an admin can remove just the engineers, and the admins who came before" (history: History) {
  set_time_limit(5m)
  with_server(() => play(history))
}

// Generated histories are short, so they seldom free a name and then start with it.
test "the model holds when names pass between admins and engineers" {
  with_server(() => play([
    :invite(:admin, :bo),
    :start(:bo),
    :remove(:admin, :bo),
    :start(:bo),
    :invite(:admin, :cy),
    :remove(:admin, :cy),
    :start(:cy),
    :remove(:cy, :admin),
    :invite(:cy, :admin),
    :start(:admin),
    :remove(:admin, :cy),
  ]))
}

fn id_of(admin: TestClient, name: Str) -> Text {
  listed = items_of(admin.get("/engineers"))
  account =
    listed.first_where(item => item.text_at("name") == name) else panic("nobody has that name")
  account.text_at("id")
}

fn remove(admin: TestClient, name: Str) -> Int {
  admin.delete("/engineers/{id_of(admin, name)}").status()
}

// Returns each name, and whether it's an admin's.
fn everyone(admin: TestClient) -> List<Text> {
  items_of(admin.get("/engineers")).map(item => "{item.text_at("name")} {item.json_at("is_admin")}")
}

test "an earlier admin still invites and removes engineers, but can't touch a later admin" {
  with_server(() => {
    start_with_admin("admin2")
    (admin, admin2) = (log_in("admin"), log_in("admin2"))
    expect remove(admin, "admin2") == 403 and remove(admin2, "admin2") == 403
    expect invite(admin, "admin2").status() == 409 and invite(admin, "ADMIN2").status() == 409
    expect everyone(admin) == ["admin true", "admin2 true"]

    ann = add_engineer(admin, "ann")
    for name in ["admin", "admin2"] {
      expect ann.delete("/engineers/{id_of(admin, name)}").status() == 403
    }

    roles =
      ["admin", "admin2", "ann"].map(name => try_log_in(name, password_of(name)).int_at("role"))
    expect roles == [1, 1, 0]
    expect remove(admin, "ann") == 204
  })
}

test "a name that's been used adds nobody, keeps its place, and doesn't come back" {
  with_server(() => {
    for name in ["b", "c", "admin"] { start_with_admin(name) }
    expect remove(log_in("admin"), "b") == 403
    c = log_in("c")
    expect remove(c, "b") == 204 and remove(c, "admin") == 204

    for name in ["admin", "Admin"] {
      start_with_admin(name)
      expect try_log_in(name, password_of(name)).status() == 401
      expect everyone(c) == ["c true"]
    }
  })
}

test "an admin who's added after a removal still comes last" {
  with_server(() => {
    start_with_admin("b")
    expect remove(log_in("b"), "admin") == 204
    start_with_admin("c")
    expect remove(log_in("b"), "c") == 403 and remove(log_in("c"), "b") == 204
  })
}

test "a thief who takes the next admin's name only makes the owner choose another" {
  with_server(() => {
    thief = log_in("admin")
    code = invite(thief, "admin2").text_at("code")
    start_with_admin("admin2")
    expect try_log_in("admin2", password_of("admin2")).status() == 401
    expect try_join("admin2", code).status() == 204
    expect everyone(thief) == ["admin true", "admin2 false"]

    start_with_admin("unforeseen")
    owner = log_in("unforeseen")
    expect remove(owner, "admin") == 204 and remove(owner, "admin2") == 204

    // The name is used up, so a copy that's still set to it puts nobody above the owner.
    start_with_admin("admin2")
    expect everyone(owner) == ["unforeseen true"]
  })
}

fn add_two_admins_as_an_older_build_did() {
  with Db = db.open_from_settings(db.all_serializable()) {
    members.add_admin_from_env("FIRST_NAME", "FIRST_PASSWORD", access.accounts, 1)
    members.add_admin_from_env("SECOND_NAME", "SECOND_PASSWORD", access.accounts, 1)
  }
}

// Those two are there before the server brings the database up to date.
fn upgraded_main() -> u8 {
  add_two_admins_as_an_older_build_did() catch _ { return 1 }
  main.main()
}

test "the admins of an older build come before any who's added now" {
  settings: [Str] = [
    "FIRST_NAME=admin",
    "FIRST_PASSWORD=admin has a long password",
    "SECOND_NAME=admin2",
    "SECOND_PASSWORD=admin2 has a long password",
  ]
  test_db.run(upgraded_main, schema_before(database.admin_order), settings: settings, () => {
    start_with_admin("admin2")
    earlier = ["admin", "admin2"].map(name => log_in(name))
    for admin in earlier { expect everyone(admin) == ["admin true", "admin2 true"] }

    start_with_admin("admin3")
    for admin in earlier { expect remove(admin, "admin3") == 403 }
    for admin in earlier { expect remove(log_in("admin3"), admin.name) == 204 }
  })
}

test "what a removed admin made stays valid, until README.md's steps find and end it" {
  with_server(() => {
    thief = with_core_stack()
    (thief_id, ann) = (id_of(thief, "admin"), add_engineer(thief, "ann"))
    agent_id = register(ann, "edge1", "ams").int_at("id")
    honest_key = with_key("honest", make_key(ann, agent_id))

    // The thief hides one key behind an account that they then remove.
    mallory = add_engineer(thief, "mallory")
    codes = ["trudy", "oscar"].map(name => invite(thief, name).text_at("code"))
    makers = [thief, mallory, add_engineer(thief, "eve")]
    stolen_keys = makers.map(maker => with_key("{maker.name}-key", make_key(maker, agent_id)))
    expect remove(thief, "eve") == 204

    start_with_admin("owner")
    owner = log_in("owner")
    expect remove(owner, "admin") == 204
    expect mallory.get("/stacks").status() == 200 and try_join("trudy", codes[0]).status() == 204
    for key in stolen_keys { expect probe(key, 1200, "arrived").status() == 201 }

    expect everyone(owner)
      == ["ann false", "mallory false", "trudy false", "oscar false", "owner true"]
    expect owner.get("/engineers").json_at("items.3.has_joined") == "false"
    for name in ["mallory", "trudy", "oscar"] { expect remove(owner, name) == 204 }

    (team, keys) = (owner.get("/engineers"), owner.get("/agents/{agent_id}/keys"))
    expect keys.text_at("items.1.creator") == thief_id
    for key in items_of(keys) {
      if team.contains(key.text_at("creator")) { continue }
      expect owner.delete("/agents/{agent_id}/keys/{key.text_at("id")}").status() == 204
    }

    expect mallory.get("/stacks").status() == 401 and try_join("oscar", codes[1]).status() == 403
    expect try_log_in("trudy", password_of("trudy")).status() == 401
    for key in stolen_keys { expect probe(key, 1200, "arrived").status() == 401 }
    expect probe(honest_key, 1200, "arrived").status() == 201
  })
}
