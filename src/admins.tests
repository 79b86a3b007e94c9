// Who may remove whom, however admins and engineers have come and gone.
import keys { FakeKeys }
import server/scenarios { TestClient }
import ./scenes {
  add_engineer, invite, log_in, password_of, start_with_admin, try_log_in, with_server,
}

with scenarios
with Keys, KeyChecks = FakeKeys.with_keys([("DATABASE_URL", "".bytes)])

// There are few names, so that they're often used again. The server begins with `admin`.
type Who = admin | bo | cy | di
type Step = start(Who) | invite(Who, Who) | remove(Who, Who)
type History = List<Step> where 1 <= it.size <= 12

data Person { id: Text, name: Text, is_admin: Bool, client: TestClient }

// The ticket's rules, with no roles. `people` are in the order that they were added.
data Team { people: List<Person> = [], removed: List<Person> = [], used_names: List<Text> = [] }

fn Team.find(self, name: Str) -> Int? { @people.find_where(person => person.name == name) }

fn Team.may_remove(self, by: Int, whom: Int) -> Bool {
  @people[by].is_admin and (not @people[whom].is_admin or whom < by)
}

fn Team.add(edit self, name: Str, is_admin: Bool) {
  login = try_log_in(name, password_of(name))
  client = scenarios.as_user(name).with_login(login)
  @people.push(Person { id: login.text_at("id"), name, is_admin, client })
  if is_admin { @used_names.push(name) }
}

fn Team.try_remove(edit self, by: Int, whom: Int) {
  status = @people[by].client.delete("/engineers/{@people[whom].id}").status()
  expect status == if @may_remove(by, whom) { 204 } else { 403 }
  if status == 204 { @removed.push(@people.remove(whom)) }
}

fn Team.play(edit self, step: Step) {
  match step {
    :start(who) => {
      start_with_admin(who.name)
      if not @used_names.has(who.name) and @find(who.name) is none { @add(who.name, true) }
    }
    :invite(by, who) => {
      inviter = @people[@find(by.name) else return]
      reply = invite(inviter.client, who.name)
      if not inviter.is_admin {
        expect reply.status() == 403
      } else if @find(who.name) is not none {
        expect reply.status() == 409  // A code for that name would take over its account.
      } else {
        expect scenes.try_join(who.name, reply.text_at("code")).status() == 204
        @add(who.name, false)
      }
    }
    :remove(by, whom) => @try_remove(@find(by.name) else return, @find(whom.name) else return)
  }
}

fn Team.newest_admin(self) -> Int {
  @people.find_last_where(person => person.is_admin) else panic("the newest is never removed")
}

fn Team.expect_the_same(self) {
  listed = @people[@newest_admin()].client.get("/engineers")
  expect listed.int_at("items.size") == @people.size
  for i, person in @people {
    expect listed.text_at("items.{i}.id") == person.id
    expect listed.json_at("items.{i}.is_admin") == "{person.is_admin}"
  }

  for person in @removed {
    expect person.client.get("/stacks").status() == 401
    if @find(person.name) is none {
      expect try_log_in(person.name, password_of(person.name)).status() == 401
    }
  }
}

fn play(history: [Step]) {
  var team = Team {}
  team.add("admin", true)
  for step in history {
    team.play(step)
    team.expect_the_same()
  }

  // However it came to this, the server can be taken back, and nobody can strike first.
  start_with_admin("owner")
  team.add("owner", true)
  for by in 0..team.people.size {
    for whom in 0..team.people.size {
      if not team.may_remove(by, whom) { team.try_remove(by, whom) }
    }
  }

  while team.people.size > 1 { team.try_remove(team.newest_admin(), 0) }
  team.expect_the_same()
}

test "an admin can remove just the engineers, and the admins who came before" (history: History) {
  set_time_limit(5m)
  with_server(() => play(history))
}
