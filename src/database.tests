// No route should be able to break the database's rules, so these send it statements of their own.
import keys { FakeKeys }
import sql
import server/scenarios
import server/test_db
import ./inference { Status }
import ./main
import ./scenes {
  add_agent, commits, execute, first_admin, found, log_in, make_key, open_retests, path_is, probe,
  schema_before, skip_to, with_core_stack, with_key, with_server,
}

with scenarios
with Keys, KeyChecks = FakeKeys.with_keys([("DATABASE_URL", "".bytes)])

test "the database refuses any status but the one that a path's evidence gives" {
  with_server(() => {
    agent = add_agent(with_core_stack(), "edge1", "ams")
    paths: [(Str, Status, [(Int, Str)])] = [
      ("a", :nothing_arrived, [(1300, "vanished")]),
      ("b", :healthy, [(1200, "arrived"), (1201, "bounced")]),
      ("c", :black_hole, [(1200, "arrived"), (1201, "vanished")]),
      ("d", :inconsistent, [(1200, "arrived"), (1200, "vanished")]),
      ("e", :inconsistent, [(1200, "arrived"), (1200, "bounced")]),
    ]
    for (target, right, probes) in paths {
      for (size, outcome) in probes { _ = probe(agent, size, outcome, target: target) }
      expect execute(["update path set status = {right} where target = {target}"]) == 1
      for wrong in Status.all.filter(status => status != right) {
        expect execute(["update path set status = {wrong} where target = {target}"]) fails
      }
    }
  })
}

// Path 1 is a black hole, whose first loss is 25 hours before its last. Its pass is yet to come.
fn with_a_stale_loss(scene: fn()) {
  with_server(() => {
    agent = add_agent(with_core_stack(), "edge1", "ams")
    _ = probe(agent, 1250, "vanished")
    skip_to("2027-03-02T10:00:00Z")
    for size in [1100, 1200] { _ = probe(agent, size, "arrived") }
    _ = probe(agent, 1300, "vanished")
    _ = probe(agent, 1500, "bounced")
    _ = probe(agent, 1000, "arrived", target: "another path")
    scene()
  })
}

test "the database refuses evidence that a path's probes don't give" {
  with_a_stale_loss(() => {
    expect not commits([
      """
        update path set status = 'healthy', smallest_vanished = null, largest_missing = null
        where id = 1
        """,
    ])
    expect not commits(["update path set smallest_arrived = 1000 where id = 1"])
    expect not commits(["update path set largest_arrived = 1201 where id = 1"])
    expect not commits(["update path set smallest_bounced = 1499 where id = 1"])
    expect not commits(["update path set smallest_vanished = 1300 where id = 1"])
    expect not commits(["update path set largest_missing = 1250 where id = 1"])
    expect not commits(["update path set last_probe_at = now() where id = 1"])
    expect not commits([
      """
        insert into path (agent_id, stack, target, smallest_arrived, status, last_probe_at)
        values (1, 'core', 'never probed', 1200, 'healthy', now())
        """,
    ])

    // An operator may bring a pass forward.
    expect commits(["update path set review_at = review_at - interval '1 hour'"])
  })
}

test "the database refuses a pass that counts too many probes or too few" {
  with_a_stale_loss(() => {
    next_pass = Clock.now() + 48h

    // The stale loss can't be dropped until a later probe overrules it.
    expect not commits([
      "update path set smallest_vanished = 1300, review_at = {next_pass} where id = 1",
    ])
    expect can_log([(1250, "arrived")], largest_arrived: 1250)

    for (smallest_vanished, is_right) in [(1250, false), (1301, false), (1300, true)] {
      expect is_right == commits([
        """
          update path set smallest_vanished = {smallest_vanished}, review_at = {next_pass}
          where id = 1
          """,
      ])
    }

    // Nor can a pass start the 24 hours later, as if it went back from now.
    expect not commits([
      """
        update path set last_probe_at = last_probe_at + interval '1 hour',
          review_at = {next_pass + 24h}
        where id = 2
        """,
    ])
  })
}

test "the database refuses to leave a path with no next pass" {
  with_a_stale_loss(() => {
    expect not commits(["update path set review_at = null where id = {each(1, 2)}"])
  })
}

// Saves probes on path 1, and changes only its time and its largest arrival.
fn can_log(probes: [(Int, Str)], largest_arrived: Int = 1200) -> Bool {
  (now, sizes, outcomes) =
    (Clock.now(), probes.map(each => each.0), probes.map(each => Text(each.1)))
  commits([
    """
      insert into probe (path_id, size, outcome, logged_at)
      select 1, unnest({sizes}::bigint[]), unnest({outcomes}::text[]), {now}
      """,
    "update path set last_probe_at = {now}, largest_arrived = {largest_arrived} where id = 1",
  ])
}

test "the database refuses a probe that isn't counted toward its path" {
  with_a_stale_loss(() => {
    expect not commits([
      "insert into probe (path_id, size, outcome, logged_at) values (1, 1150, 'arrived', now())",
    ])
    uncounted: [(Int, Str)] = [
      (1099, "arrived"),
      (1201, "arrived"),
      (1499, "bounced"),
      (1249, "vanished"),
      (1301, "vanished"),
    ]
    for each_probe in uncounted {
      expect not can_log([each_probe])

      // It can't hide behind a later one that changes nothing, either.
      expect not can_log([each_probe, (1150, "arrived")])
    }

    expect can_log([(1201, "arrived")], largest_arrived: 1201)
  })
}

// Saves a probe on path 1 that its evidence already covers, apart from the report, and counts that.
fn can_report(size: Int, outcome: Str, reported_mtu: Int) -> Bool {
  now = Clock.now()
  commits([
    """
      insert into probe (path_id, size, outcome, reported_mtu, logged_at)
      values (1, {size}, {outcome}, {reported_mtu}, {now})
      """,
    "update path set last_probe_at = {now}, smallest_reported = {reported_mtu} where id = 1",
  ])
}

test "the database refuses a report, unless it's a bounce's and is from 1 to below its size" {
  with_a_stale_loss(() => {
    expect not can_report(1200, "arrived", 1100) and not can_report(1300, "vanished", 1100)
    expect not can_report(1500, "bounced", 0) and not can_report(1500, "bounced", 1500)
    expect can_report(1500, "bounced", 1499) and can_report(1500, "bounced", 1)
  })
}

test "the database refuses a smallest report that a path's probes don't give" {
  with_a_stale_loss(() => {
    expect not commits(["update path set smallest_reported = 1250 where id = 1"])
    expect can_report(1500, "bounced", 1250)
    expect not can_report(1500, "bounced", 1251)

    // Nor can a pass lose it or change it.
    next_pass = Clock.now() + 48h
    for wrong in [none, some(1249), some(1251)] {
      expect not commits(["update path set smallest_reported = {wrong} where id = 1"])
      expect not commits([
        "update path set smallest_reported = {wrong}, review_at = {next_pass} where id = 1",
      ])
    }

    expect commits(["update path set review_at = {next_pass} where id = 1"])

    // A report can't hide behind a later probe that has none.
    now = Clock.now()
    for (reported_mtu, is_counted) in [(1249, false), (1250, true)] {
      expect is_counted == commits([
        """
          insert into probe (path_id, size, outcome, reported_mtu, logged_at)
          values (1, 1500, 'bounced', {reported_mtu}, {now}), (1, 1500, 'bounced', null, {now})
          """,
        "update path set last_probe_at = {now}, review_at = {now} where id = 1",
      ])
    }
  })
}

test "the database never changes or removes a probe" {
  with_a_stale_loss(() => {
    expect not commits(["update probe set outcome = 'arrived' where id = 4"])
    expect not commits(["delete from probe where id = 4"])
  })
}

test "the database lets only a finished retest set probes aside, and for good" {
  with_a_stale_loss(() => {
    admin = log_in("admin")
    _ = open_retests(admin, [1])
    expect can_log([(1150, "arrived"), (1100, "arrived")])

    start_afresh: sql.Statement = """
      update path set last_set_aside = 5, status = 'healthy', largest_arrived = 1150,
        smallest_bounced = null, smallest_vanished = null, largest_missing = null
      where id = 1
      """
    finish: sql.Statement = """
      update retest
      set state = 'finished', wanted_size = null, ended_at = now(), after_status = 'healthy'
      """
    expect not commits([start_afresh])
    expect not commits([finish, "update path set last_set_aside = 5 where id = 1"])
    expect commits([finish, start_afresh])

    // Neither a pass nor anything else can bring back the black hole from before it.
    last_set_aside = each(0, 5)
    expect not commits([
      """
        update path set last_set_aside = {last_set_aside}, review_at = review_at + interval '1 day',
          status = 'black_hole', largest_arrived = 1200, smallest_bounced = 1500,
          smallest_vanished = 1250, largest_missing = 1300
        where id = 1
        """,
    ])
  })
}

test "the database cancels a retest whatever changes the MTU, and never changes it after that" {
  with_a_stale_loss(() => {
    admin = log_in("admin")
    _ = open_retests(admin, [1])
    expect not commits(["update retest set wanted_size = 1401"])
    expect commits(["update stack set link_mtu = 1501, effective_mtu = 1401"])
    expect admin.get("/retests").text_at("items.0.state") == "cancelled"
    expect not commits(["update retest set state = 'open', wanted_size = 68, ended_at = null"])
  })
}

test "the rules are added to a database that's in use, whose paths then carry on" {
  inserts: [Sql] = [
    "insert into stack values ('core', 1400, 1400)",
    "insert into agent (host, site) values ('edge1', 'ams')",
    """
      insert into path (agent_id, stack, target, smallest_vanished, largest_missing, status,
        last_probe_at, review_at)
      values (1, 'core', '', 1300, 1300, 'nothing_arrived', now(), '2027-03-02T03:00:00Z')
      """,
    """
      insert into probe (path_id, size, outcome, logged_at)
      select 1, 1300, 'vanished', last_probe_at from path
      """,
  ]
  test_db.run(main.main, schema_before(probe_keys), settings: first_admin, inserts: inserts, () => {
    agent = with_key("edge1", make_key(log_in("admin"), 1))
    expect probe(agent, 1200, "arrived").text_at("path_status") == "black_hole"
    skip_to("2027-03-03T03:00:00Z")
    expect found(log_in("admin"), "status=black_hole&is_stale=true") == [1]

    expect open_retests(log_in("admin"), [1]).status() == 201
    for _ in 0..3 { _ = probe(agent, 1400, "arrived") }
    expect found(log_in("admin"), "status=healthy&is_stale=false") == [1]
  })
}

test "an upgrade finds a stale path's black hole, which an older build's pass had dropped" {
  inserts: [Sql] = [
    "insert into stack values ('core', 1400, 1400)",
    "insert into agent (host, site) values ('edge1', 'ams')",
    """
      insert into path (agent_id, stack, target, smallest_arrived, largest_arrived, status,
        last_probe_at)
      values (1, 'core', '', 1200, 1200, 'healthy', '2027-02-10T00:00:00Z')
      """,
    """
      insert into probe (path_id, size, outcome, logged_at)
      values (1, 1300, 'vanished', '2027-02-01T00:00:00Z'),
        (1, 1200, 'arrived', '2027-02-10T00:00:00Z')
      """,
  ]
  test_db.run(main.main, schema_before(probe_keys), settings: first_admin, inserts: inserts, () => {
    scenarios.wait(10s)
    expect found(log_in("admin"), "status=black_hole&is_stale=true") == [1]
  })
}

// 600 probes over three paths, in kinds that have from none to dozens. Their times are in no order.
const scattered_probes: [Sql] = [
  "insert into stack values ('core', 1400, 1400)",
  "insert into agent (host, site) values ('edge1', 'ams')",
  """
    insert into path (agent_id, stack, target, status, last_probe_at)
    select 1, 'core', n::text, 'nothing_arrived', now() from generate_series(1, 4) n
    """,
  "alter table probe disable trigger probe_is_counted",
  """
    insert into probe (path_id, size, outcome, reported_mtu, logged_at)
    select (array[1, 1, 1, 2, 4])[1 + get_byte(drawn, 0) % 5], 1398 + get_byte(drawn, 1) % 4, outcome,
      case outcome when 'bounced' then nullif(get_byte(drawn, 2) % 4, 0) end,
      '2027-01-01Z'::timestamptz + get_byte(drawn, 3) % 50 * interval '1 hour'
    from generate_series(1, 600) n, sha256(n::text::bytea) drawn,
      lateral (select (array['arrived', 'bounced', 'vanished'])[1 + get_byte(drawn, 4) % 3]) o (outcome)
    order by n
    """,
]

test "skipping from kind to kind finds just what reading every probe does" {
  test_db.run(main.main, Migrations.steps, settings: first_admin, inserts: scattered_probes, () => {
    skipped = test_db.rows("""
      select path.id, after_id, hours, probe_id, size, outcome, reported_mtu, is_fresh
      from path, generate_series(0, 600, 60) after_id, generate_series(0, 50, 7) hours,
        last_of_each_kind(path.id, after_id, '2027-01-01Z'::timestamptz + hours * interval '1 hour')
      order by 1, 2, 3, 4
      """)
    expect skipped.size > 1000
      and skipped == test_db.rows("""
        select path_id, after_id, hours, max(id), size, outcome, reported_mtu,
          max(logged_at) >= '2027-01-01Z'::timestamptz + hours * interval '1 hour'
        from probe, generate_series(0, 600, 60) after_id, generate_series(0, 50, 7) hours
        where id > after_id group by path_id, after_id, hours, size, outcome, reported_mtu
        order by 1, 2, 3, 4
        """)

    firsts = test_db.rows("""
      select path.id, after_id, first.id
      from path, generate_series(0, 600, 60) after_id, generate_series(1397, 1402) of_size,
        first_of_each_kind(path.id, after_id, of_size, 3) first
      order by 1, 2, 3
      """)
    expect firsts.size > 1000
      and firsts == test_db.rows("""
        select path_id, after_id, id
        from (
          select *, row_number() over (partition by path_id, after_id, size, outcome, reported_mtu order by id)
          from probe, generate_series(0, 600, 60) after_id where id > after_id) numbered
        where row_number <= 3 order by 1, 2, 3
        """)

    expect test_db.rows("select path.id, last.id from path, last_probe(path.id) last order by 1")
      == test_db.rows("select path_id, max(id) from probe group by path_id order by 1")
  })
}

test "an upgrade puts right the stale paths that missed a change to their stack" {
  inserts: [Sql] = [
    "insert into stack values ('core', 1280, 1280)",
    "insert into agent (host, site) values ('edge1', 'ams')",
    "alter table path disable trigger evidence_follows_probes",
    "alter table probe disable trigger probe_is_counted",
    """
      insert into path (agent_id, stack, target, smallest_arrived, largest_arrived, status,
        last_probe_at)
      values (1, 'core', '', 1200, 1400, 'healthy', '2027-02-10T00:00:00Z')
      """,
    """
      insert into probe (path_id, size, outcome, logged_at)
      values (1, 1400, 'arrived', '2027-02-07T00:00:00Z'),
        (1, 1200, 'arrived', '2027-02-10T00:00:00Z')
      """,
    "alter table path enable trigger evidence_follows_probes",
    "alter table probe enable trigger probe_is_counted",
  ]
  schema = schema_before(long_histories)
  test_db.run(main.main, schema, settings: first_admin, inserts: inserts, () => {
    admin = log_in("admin")
    expect found(admin, "is_stale=true") == [1]
    scenarios.wait(10s)
    expect path_is(admin) == "healthy/1280" and found(admin, "is_stale=true") == [1]
  })
}
