// Runs histories of several paths and days on the server and on a plain model, and compares what an
// engineer sees. The model is written from README.md, and mustn't call the server's own code.
import csv
import keys { FakeKeys }
import random
import server/scenarios { TestClient }
import ./scenes {
  add_agent, at, columns_of, define, items_of, log_in, open_retests, probe, redefine, report, skip,
  with_core_stack, with_server,
}

with scenarios
with Keys, KeyChecks = FakeKeys.with_keys([("DATABASE_URL", "".bytes)])

// Each differs from the first in one of the three things that make a path.
table Route    | agent: Int | stack: Str | target: Str {
  first        | 0          | "core"     | ""
  other_agent  | 1          | "core"     | ""
  other_stack  | 0          | "backup"   | ""
  other_target | 0          | "core"     | "fra"
}

type Fate = arrived | bounced | vanished
type NearMtu = Int where 1398 <= it <= 1402
type Shortfall = Int where 1 <= it <= 4
type Hours = Int where 0 <= it <= 30

// What follows a step's probe, on the same path. When the agent answers once, its probe has the
// step's fate. When it answers all, only those as large as the step's size do, and the rest arrive.
type Sequel = nothing | open_retest | cancel_retest | answer_once | answer_all

// A probe, and how long it is until the next step. If there's a `shortfall`, each of the step's
// bounces reports that much less than its size. A `new_mtu` is given to the probe's stack, after
// the sequel.
data Step {
  route: Route,
  size: NearMtu,
  fate: Fate,
  shortfall: Shortfall? = none,
  sequel: Sequel = :nothing,
  new_mtu: NearMtu? = none,
  pause: Hours,
}

type History = List<Step> where 1 <= it.size <= 10

// ## The model

data ModelProbe {
  id: Int,
  size: Int,
  fate: Fate,
  reported: Int?,
  time: Moment,
  counts: Bool = true,
}

// `first` is the position in its path's probes of its own first one.
data ModelRetest { id: Int, first: Int, before: Text, state: Text = "open", after: Text = "null" }

data ModelPath {
  id: Int,
  stack_mtu: Int,
  mtu_at_last_pass: Int? = none,
  probes: List<ModelProbe> = [],
  set_aside: List<ModelProbe> = [],
  is_stale: Bool = false,
  open: ModelRetest? = none,
  ended: List<ModelRetest> = [],

  // These show that a history got that far.
  has_used_a_report: Bool = false,
  has_lost_its_smallest_report: Bool = false,
  has_changed_while_stale: Bool = false,
}

fn ModelPath.is_overruled(self, earlier: ModelProbe) -> Bool {
  @probes.any(
    later => later.id > earlier.id and match (earlier.fate, later.fate) {
      (:arrived, :bounced | :vanished) => later.size <= earlier.size
      (:bounced | :vanished, :arrived) => later.size >= earlier.size
      (:vanished, :bounced) => later.size <= earlier.size and not @is_overruled(later)
      else => false
    }
  )
}

fn ModelPath.make_pass(edit self, now: Moment) {
  (last, reported) = (@probes[@probes.size - 1].time, @smallest_reported())
  earlier_evidence = @evidence_json()
  for index in 0..@probes.size {
    each = @probes[index]
    is_too_large = each.fate == :arrived and each.size > @stack_mtu
    @probes[index].counts = last - each.time <= 24h or not (@is_overruled(each) or is_too_large)
  }

  if @is_stale and @evidence_json() != earlier_evidence { @has_changed_while_stale = true }
  @is_stale = now - last > 24h
  @mtu_at_last_pass = @stack_mtu
  if @smallest_reported() != reported { @has_lost_its_smallest_report = true }
}

fn ModelPath.counted(self, fate: Fate) -> List<ModelProbe> {
  @probes.filter(each => each.counts and each.fate == fate)
}

fn ModelPath.sizes(self, fate: Fate) -> List<Int> { @counted(fate).map(each => each.size) }

// The sizes that vanished, with none as large arriving since.
fn ModelPath.missing(self) -> List<Int> {
  (vanished, arrived) = (@counted(:vanished), @counted(:arrived))
  vanished
    .filter(lost => not arrived.any(later => later.id > lost.id and later.size >= lost.size))
    .map(lost => lost.size)
}

fn ModelPath.status(self) -> Str {
  (arrived, failed) = (@sizes(:arrived), @sizes(:bounced) + @sizes(:vanished))
  if arrived.is_empty() { return "nothing_arrived" }
  if @missing().any(lost => arrived.any(size => size < lost)) { return "black_hole" }
  if failed.any(lost => arrived.any(size => size >= lost)) { "inconsistent" } else { "healthy" }
}

fn ModelPath.smallest_reported(self) -> Int? {
  @counted(:bounced).filter_map(each => each.reported).min()
}

fn ModelPath.usable_report(self) -> Int? {
  reported = try @smallest_reported()
  if @sizes(:arrived).is_empty() or reported >= @stack_mtu { return none }
  if @sizes(:bounced).any(size => size <= reported) { return none }
  if @sizes(:arrived).any(size => size > reported) { return none }
  if @sizes(:vanished).any(size => size <= reported) { return none }
  reported
}

fn ModelPath.inferred_mtu(self) -> Int? {
  if @usable_report() is some(reported) { return reported }
  largest = try @sizes(:arrived).max()
  if @sizes(:vanished).any(lost => lost <= largest) { return none }
  if @smallest_reported() is some(reported) and reported < @stack_mtu { return largest }
  failed = @sizes(:bounced) + @sizes(:vanished)
  if largest <= @stack_mtu and failed.all(lost => lost > @stack_mtu) { @stack_mtu } else { largest }
}

fn ModelPath.reading(self) -> Text {
  mtu = @inferred_mtu().map(size => "{size}") else "null"
  "\{\"status\":\"{@status()}\",\"inferred_mtu\":{mtu}}"
}

fn ModelPath.wanted(self) -> Int? {
  retest = try @open
  var size = @stack_mtu, passed = List<Int>(), failed = List<Int>()
  loop {
    tries = @probes[retest.first..].filter(each => each.size == size)
    if tries.size < 3 { return size }
    if tries[..3].any(each => each.fate == :arrived) {
      passed.push(size)
    } else {
      failed.push(size)
    }

    high = try failed.last()
    if high <= 68 or passed.last() == high - 1 { return none }
    size = passed.last().map(low => (low + high) / 2) else 68
  }
}

fn ModelPath.log(edit self, new: ModelProbe) {
  @probes.push(new)
  @is_stale = false
  if @wanted() is none and @open.take() is some(retest) {
    @set_aside.extend(@probes[..retest.first])
    @probes = @probes[retest.first..].map(each => ModelProbe { ..each, counts: true })
    @ended.push(ModelRetest { ..retest, state: "finished", after: @reading() })
  }
}

fn passes_until(time: Moment) -> Int { (time - at("2027-03-01T03:00:00Z")).seconds() / 86_400 }

// ## Comparing them

fn ModelPath.evidence_json(self) -> Text {
  sizes: List<(Str, Int?)> = [
    ("smallest_arrived", @sizes(:arrived).min()),
    ("largest_arrived", @sizes(:arrived).max()),
    ("smallest_bounced", @sizes(:bounced).min()),
    ("smallest_vanished", @sizes(:vanished).min()),
    ("largest_missing", @missing().max()),
    ("smallest_reported", @smallest_reported()),
  ]
  "\{{sizes.filter_map(((name, size)) => "\"{name}\":{try size}").join(",")}}"
}

fn expect_the_same(engineer: TestClient, model: Map<Route, ModelPath>) {
  listed = engineer.get("/paths")
  expect listed.int_at("items.size") == model.size
  var suspects = List<Text>()
  for _, path in model {
    item = "items.{path.id - 1}"
    mtu = path.inferred_mtu().map(size => "{size}") else "null"
    expect listed.json_at("{item}.evidence") == path.evidence_json()
    expect listed.text_at("{item}.status") == path.status()
    expect listed.json_at("{item}.inferred_mtu") == mtu
    expect listed.json_at("{item}.is_stale") == "{path.is_stale}"
    expect listed.json_at("{item}.retest") == (path.open.map(_ => `"CHG-1"`) else "null")
    if path.status() != "healthy" { suspects.push("{path.id} {path.status()} {path.is_stale}") }
  }

  sheet = csv.rows(engineer.get("/suspects.csv?sort=id").body, ',')
  expect sheet[1..].map(row => "{row[0]} {row[5]} {row[12]}") == suspects
}

fn expect_the_same_retests(engineer: TestClient, model: Map<Route, ModelPath>) {
  var expected = List<(Int, Text)>()
  for _, path in model {
    for retest in path.ended + (path.open.map(open => List.filled(1, open)) else []) {
      expected.push((-retest.id, "{path.id} {retest.state} {retest.before} {retest.after}"))
    }
  }

  listed = items_of(engineer.get("/retests")).map(retest => {
    "{retest.int_at("path_id")} {retest.text_at("state")} "
      + "{retest.json_at("before")} {retest.json_at("after")}"
  })

  expect listed == expected.sorted().map(each => each.1)
}

fn expect_the_same_wanted(agent: TestClient, number: Int, model: Map<Route, ModelPath>) {
  expected = model.filter_map((route, path) => {
    if route.agent != number { return none }
    ((try path.open).id, "{route.stack} {route.target} {try path.wanted()}")
  })

  listed = columns_of(agent.get("/wanted-probes"), ["stack", "target", "size"])
  expect listed == expected.sorted().map(each => each.1)
}

// The spec's bounds on the MTU, over every probe that no finished retest has set aside. This
// doesn't ask which of them count, so it holds whatever a pass drops. Only a later probe can lift a
// bound.
fn expect_no_harm(engineer: TestClient, path: ModelPath) {
  shown = engineer.get("/paths/{path.id}")
  (mtu, status) = (shown.json_at("inferred_mtu").to_int(), shown.text_at("status"))
  for index, sent in path.probes {
    later = path.probes[index + 1..]
    has_got_through = later.any(each => each.fate == :arrived and each.size >= sent.size)
    has_failed = later.any(each => each.fate != :arrived and each.size <= sent.size)
    has_bounced = later.any(each => each.fate == :bounced and each.size <= sent.size)
    if sent.fate == :vanished and not has_got_through {
      expect status != "healthy" or has_bounced
      if mtu is some(size) { expect size < sent.size }
    }

    fitted = sent.size <= (path.mtu_at_last_pass else sent.size)
    if sent.fate == :arrived and not has_failed and fitted {
      expect status != "nothing_arrived"
      if mtu is some(size) { expect size >= sent.size }
    }
  }
}

fn send(agent: TestClient, step: Step, edit path: ModelPath, size: Int, fate: Fate) {
  (route, time) = (step.route, Clock.now())
  reported = if fate == :bounced { step.shortfall.map(bytes => size - bytes) } else { none }
  reply = if reported is some(mtu) {
    report(agent, size, "{mtu}", fate.name, route.stack, route.target)
  } else {
    probe(agent, size, fate.name, route.stack, route.target)
  }

  path.log(ModelProbe { id: reply.int_at("id"), size, fate, reported, time })
  if path.usable_report() is not none { path.has_used_a_report = true }
  expect reply.int_at("path_id") == path.id and reply.text_at("path_status") == path.status()
}

fn play_sequel(engineer: TestClient, agent: TestClient, step: Step, edit path: ModelPath) {
  match step.sequel {
    :nothing => {}
    :open_retest => {
      reply = open_retests(engineer, [path.id])
      expect reply.status() == if path.open is none { 201 } else { 409 }
      if path.open is none {
        id = reply.int_at("items.0.id")
        path.open = ModelRetest { id, first: path.probes.size, before: path.reading() }
      }
    }
    :cancel_retest => if path.open.take() is some(retest) {
      expect engineer.delete("/retests/{retest.id}").status() == 204
      path.ended.push(ModelRetest { ..retest, state: "cancelled" })
    }
    :answer_once => if path.wanted() is some(size) { send(agent, step, edit path, size, step.fate) }
    :answer_all => while path.wanted() is some(size) {
      send(agent, step, edit path, size, if size < step.size { :arrived } else { step.fate })
    }
  }
}

fn set_mtu(engineer: TestClient, stack: Str, mtu: Int, edit model: Map<Route, ModelPath>) {
  expect redefine(engineer, stack, mtu, []).status() == 200
  for route, edit path in model {
    if route.stack != stack or path.stack_mtu == mtu { continue }
    path.stack_mtu = mtu
    if path.open.take() is some(retest) {
      path.ended.push(ModelRetest { ..retest, state: "cancelled" })
    }
  }
}

// Returns the model as it ends up.
fn play(history: [Step]) -> Map<Route, ModelPath> {
  var engineer = with_core_stack()
  _ = define(engineer, "backup", 1399, [])
  agents = [add_agent(engineer, "edge1", "ams"), add_agent(engineer, "edge2", "ams")]
  var model = Map<Route, ModelPath>()
  var stack_mtus = Map<Text, Int>.of_pairs([("core", 1400), ("backup", 1399)])
  for step in history {
    (route, time) = (step.route, Clock.now())
    new_id = model.size + 1
    edit path =
      model.get_or_insert(route, ModelPath { id: new_id, stack_mtu: stack_mtus[route.stack] })
    send(agents[route.agent], step, edit path, step.size, step.fate)
    play_sequel(engineer, agents[route.agent], step, edit path)
    if step.new_mtu is some(mtu) {
      stack_mtus[route.stack] = mtu
      set_mtu(engineer, route.stack, mtu, edit model)
    }

    if step.pause > 0 {
      skip(step.pause * 1h)
      engineer = log_in("admin")
      if passes_until(Clock.now()) > passes_until(time) {
        for _, edit each in model { each.make_pass(Clock.now()) }
      }
    }

    for _, each in model { expect_no_harm(engineer, each) }
    expect_the_same(engineer, model)
    expect_the_same_retests(engineer, model)
    for number, agent in agents { expect_the_same_wanted(agent, number, model) }
  }

  // A probe that no longer counts is still listed.
  for _, path in model {
    listed = items_of(engineer.get("/paths/{path.id}/probes"))
      .map(item => { (item.int_at("id"), item.json_at("reported_mtu").to_int()) })

    expect listed == (path.set_aside + path.probes).reversed().map(each => (each.id, each.reported))
  }

  model
}

test "the server agrees with a plain model, over several paths and days" (history: History) {
  set_time_limit(5m)
  with_server(() => { _ = play(history) })
}

// Generated histories are short, so they seldom have many probes on both sides of the 24 hours.
test "the server agrees with the model over two busy weeks" {
  set_time_limit(5m)
  var rng = random.new(1)
  pauses: [Hours] = [0, 0, 0, 0, 1, 2, 3, 5]
  history = List.filled_by(160, i => Step {
    route: Route.all[rng.below(4)],
    size: 1398 + rng.below(5),
    fate: Fate.all[rng.below(3)],
    pause: if i % 40 == 39 { 30 } else { pauses[rng.below(8)] },
  })

  with_server(() => {
    expect play(history).all((_, path) => path.probes.any(each => not each.counts))
  })
}

// Nor do they often finish a retest, and then go on for days.
test "the server agrees with the model over two weeks of retests" {
  set_time_limit(5m)
  var rng = random.new(1)
  pauses: [Hours] = [0, 0, 0, 0, 0, 3, 8, 14]
  sequels: [Sequel] = [
    :open_retest,
    :open_retest,
    :open_retest,
    :cancel_retest,
    :answer_once,
    :answer_once,
    :answer_all,
    :answer_all,
  ]
  history = List.filled_by(120, _ => Step {
    route: Route.all[rng.below(4)],
    size: 1398 + rng.below(5),
    fate: Fate.all[rng.below(3)],
    sequel: sequels[rng.below(8)],
    pause: pauses[rng.below(8)],
  })

  with_server(() => {
    model = play(history)
    expect model.all((_, path) => not path.set_aside.is_empty())
    expect model.any((_, path) => path.set_aside.any(each => each.size == 68))
    expect model.any((_, path) => path.ended.any(retest => retest.state == "cancelled"))
    expect model.any((_, path) => path.probes.any(each => not each.counts))
  })
}

// A report is only used if the probes agree with it, so here most of the small ones arrive.
test "the server agrees with the model over weeks of reports" {
  set_time_limit(5m)
  var rng = random.new(1)
  pauses: [Hours] = [0, 0, 0, 0, 0, 3, 14, 26]
  shortfalls: [Shortfall?] = [none, none, 1, 1, 2, 3]
  sequels: [Sequel] = [
    :nothing,
    :nothing,
    :nothing,
    :nothing,
    :open_retest,
    :open_retest,
    :answer_once,
    :answer_all,
  ]
  history = List.filled_by(120, _ => {
    size = 1398 + rng.below(5)
    usual: Fate = if size < 1399 + rng.below(2) { :arrived } else { :bounced }
    Step {
      route: Route.all[rng.below(4)],
      size,
      fate: if rng.below(4) == 0 { Fate.all[rng.below(3)] } else { usual },
      shortfall: shortfalls[rng.below(6)],
      sequel: sequels[rng.below(8)],
      pause: pauses[rng.below(8)],
    }
  })

  with_server(() => {
    model = play(history)
    expect model.any((_, path) => path.has_used_a_report)
    expect model.any((_, path) => path.set_aside.any(each => each.reported is not none))
    expect model.any((_, path) => path.has_lost_its_smallest_report)
  })
}

// One path on the stack "core" is busy, so the others are often stale when that's redefined.
test "the server agrees with the model over weeks of changes to the stacks" {
  set_time_limit(5m)
  var rng = random.new(1)
  pauses: [Hours] = [0, 14, 26, 30]
  sequels: [Sequel] = [:nothing, :nothing, :nothing, :open_retest, :answer_once]
  history = List.filled_by(60, _ => Step {
    route: if rng.below(2) == 0 { :first } else { Route.all[rng.below(4)] },
    size: 1398 + rng.below(5),
    fate: if rng.below(4) == 0 { Fate.all[rng.below(3)] } else { :arrived },
    sequel: sequels[rng.below(5)],
    new_mtu: if rng.below(2) == 0 { some(1398 + rng.below(5)) } else { none },
    pause: pauses[rng.below(4)],
  })

  with_server(() => {
    model = play(history)
    expect model.any((_, path) => path.has_changed_while_stale)
    expect model.any((_, path) => path.ended.any(retest => retest.state == "cancelled"))
  })
}
