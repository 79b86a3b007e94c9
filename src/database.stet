// The migrations that make the tables, and the rules that the database keeps about their rows. Its
// triggers and other functions are in database/functions.stet.
import server/api_keys_sql
import server/db
import server/db_rules
import server/idempotency_sql
import server/jobs_sql
import server/members_sql
import server/session_sql
import ./database/functions
import ./database/replaced

pub type Migrations {}

// At startup the server runs any of these that it hasn't run before. To change a table, add a list
// of steps at the end, and never edit a step that has run.
pub Migrations is db.Schema {
  steps = first_tables
    + probe_keys
    + evidence_checks
    + probe_aging
    + admin_order
    + retests
    + reports
    + long_histories
    + passes_for_stale_paths
    + login_turns
}

pub const first_tables: List<db.Step> = [
  db.app_id("837a1d9689df36b7"),
  idempotency_sql.create_table,
  members_sql.create_table,
  session_sql.create_table,
  db.step(
    "create_tunnel_type",
    """
      create table tunnel_type (
        name text primary key,
        overhead bigint not null check (overhead >= 0))
      """,
  ),
  jobs_sql.create_calls_table,
  members_sql.create_reset_table,
  db.step(
    "create_stack",
    """
      create table stack (
        name text primary key,
        link_mtu bigint not null,
        effective_mtu bigint not null check (effective_mtu > 0));
      create table layer (
        stack text not null references stack on delete cascade,
        depth bigint not null,
        tunnel_type text not null references tunnel_type,
        own_overhead bigint check (own_overhead >= 0),
        primary key (stack, depth));
      create index layer_by_tunnel_type on layer (tunnel_type)
      """,
  ),
  db_rules.always(
    "stack_adds_up",
    "stack",
    """
      effective_mtu = link_mtu - (
        select coalesce(sum(coalesce(layer.own_overhead, tunnel_type.overhead)), 0)
        from layer join tunnel_type on tunnel_type.name = layer.tunnel_type
        where layer.stack = stack.name)
      """,
  ),
  api_keys_sql.create_table,
  db.step(
    "create_agent",
    """
      create table agent (
        id bigserial primary key,
        host text not null,
        site text not null,
        unique (site, host))
      """,
  ),
  db.step(
    "create_path_and_probe",
    """
      create table path (
        id bigserial primary key,
        agent_id bigint not null references agent,
        stack text not null references stack,
        target text not null,
        smallest_arrived bigint,
        largest_arrived bigint,
        smallest_bounced bigint,
        smallest_vanished bigint,
        largest_missing bigint,
        status text not null,
        last_probe_at timestamptz not null,
        unique (agent_id, stack, target),
        constraint black_hole_has_evidence
          check (status <> 'black_hole' or (largest_missing > smallest_arrived) is true));
      create index path_by_stack on path (stack, id);
      create index path_by_status on path (status, id);
      create table probe (
        id bigserial primary key,
        path_id bigint not null references path,
        size bigint not null check (size > 0),
        outcome text not null check (outcome in ('arrived', 'bounced', 'vanished')),
        logged_at timestamptz not null);
      create index probe_by_path on probe (path_id, id)
      """,
  ),

  // `review_at` is the time of a path's next pass. Today a stale path has one too.
  db.step(
    "add_path_review_at",
    """
      alter table path add column review_at timestamptz;
      update path set review_at = now();
      comment on column path.review_at is 'The next nightly pass, or null if the path is stale';
      create index path_by_review_at on path (review_at, id) where review_at is not null
      """,
  ),
]

pub const probe_keys: List<db.Step> = [
  db.step("add_probe_key_hash", "alter table probe add column key_hash bytea").ignorable(),
  db.step(
    "index_probe_by_key",
    """
      create unique index concurrently if not exists probe_by_key on probe (path_id, key_hash)
      where key_hash is not null
      """,
  ),
]

pub const evidence_checks: List<db.Step> = [
  db.step(
    "add_status_follows_evidence",
    """
      alter table path add constraint status_follows_evidence check (status = case
        when smallest_arrived is null then 'nothing_arrived'
        when largest_missing > smallest_arrived then 'black_hole'
        when least(smallest_bounced, smallest_vanished) <= largest_arrived then 'inconsistent'
        else 'healthy' end) not valid
      """,
  ).ignorable(),
  db.step(
    "validate_status_follows_evidence",
    "alter table path validate constraint status_follows_evidence",
  ).ignorable(),
  db_rules.on_update("probe_never_changes", "probe", "false").ignorable(),
  db_rules.on_delete("probe_is_never_removed", "probe", "false").ignorable(),
  db.step("check_probe_is_counted", replaced.probe_is_counted_v1).ignorable(),
  db.step("check_evidence_follows_probes", replaced.evidence_follows_probes_v1).ignorable(),
]

pub const probe_aging: List<db.Step> = [
  // An older build's pass would be refused on any path whose stale probes still count.
  db.step("keep_stale_probes_until_overruled", replaced.evidence_follows_probes_v2),

  // When this was added, a stale path had no next pass. This gave it one more, by the new rule.
  db.step("review_stale_paths_again", "update path set review_at = now() where review_at is null"),
]

pub const admin_order: List<db.Step> = [
  // Its one row has the highest role that's been given. An older build gives every admin role 1.
  db.step(
    "create_admin_roles",
    """
      create table admin_roles (
        is_the_row boolean primary key default true check (is_the_row),
        highest bigint not null);
      insert into admin_roles (highest) values (1)
      """,
  ),
]

pub const retests: List<db.Step> = [
  // A retest repeats its path's agent and stack, which never change, to be found by either.
  db.step(
    "create_retest",
    """
      create table retest (
        id bigserial primary key,
        path_id bigint not null references path,
        agent_id bigint not null,
        place_in_queue bigint not null,
        stack text not null,
        stack_mtu bigint not null,
        reason text not null,
        opened_by text not null,
        opened_at timestamptz not null,
        last_earlier_probe bigint not null,
        before_status text not null,
        before_mtu bigint,
        state text not null check (state in ('open', 'finished', 'cancelled')),
        wanted_size bigint check (wanted_size between 1 and stack_mtu),
        ended_at timestamptz,
        after_status text,
        after_mtu bigint,
        check ((state = 'open') = (wanted_size is not null)),
        check ((state = 'open') = (ended_at is null)),
        check ((state = 'finished') = (after_status is not null)));
      comment on column retest.last_earlier_probe is 'Its probes are those with a higher id';
      create unique index one_open_retest on retest (path_id) where state = 'open';
      create unique index retest_queue on retest (agent_id, place_in_queue) where state = 'open';
      create index retest_by_path on retest (path_id, id);
      create index retest_by_reason on retest (reason, id)
      """,
  ),
  db_rules.on_update("ended_retest_never_changes", "retest", "old.state = 'open'"),
  db.step("cancel_retests_on_new_mtu", functions.cancel_retests),
  db.step(
    "add_path_last_set_aside",
    """
      alter table path add column last_set_aside bigint not null default 0;
      comment on column path.last_set_aside is 'Only probes with a higher id can count'
      """,
  ),

  // An older build's pass would be refused on a path whose retest has set probes aside.
  db.step("start_afresh_after_a_retest", replaced.evidence_follows_probes_v3),
]

pub const reports: List<db.Step> = [
  db.step(
    "add_probe_reported_mtu",
    """
      alter table probe add column reported_mtu bigint,
        add constraint only_a_bounce_reports check (reported_mtu is null
          or (outcome = 'bounced' and reported_mtu >= 1 and reported_mtu < size)) not valid
      """,
  ),
  db.step(
    "validate_only_a_bounce_reports",
    "alter table probe validate constraint only_a_bounce_reports",
  ).ignorable(),
  db.step("add_path_smallest_reported", "alter table path add column smallest_reported bigint"),

  // An older build's pass or retest would be refused if it should change the smallest report.
  db.step("check_evidence_follows_reports", replaced.evidence_follows_probes_v4),
  db.step("check_report_is_counted", functions.probe_is_counted).ignorable(),
]

pub const long_histories: List<db.Step> = [
  db.step(
    "index_probe_by_kind",
    """
      create index concurrently if not exists probe_by_kind
      on probe (path_id, size, outcome, coalesce(reported_mtu, 0), id)
      """,
  ),
  db.step(
    "index_probe_by_kind_and_time",
    """
      create index concurrently if not exists probe_by_kind_and_time
      on probe (path_id, size, outcome, coalesce(reported_mtu, 0), logged_at)
      """,
  ),
  db.step("read_probes_by_kind", functions.probe_readers).ignorable(),
  db.step("check_evidence_by_kind", functions.evidence_follows_probes).ignorable(),
]

pub const passes_for_stale_paths: List<db.Step> = [
  // An older build gives a stale path no further pass, and is refused if it tries that. It shows
  // no path as stale.
  db.step(
    "add_path_last_pass_at",
    """
      alter table path add column last_pass_at timestamptz,
        add constraint has_a_next_pass check (review_at is not null
          or coalesce(smallest_arrived, smallest_bounced, smallest_vanished) is null) not valid;
      comment on column path.review_at is 'The next nightly pass, or null until the first probe'
      """,
  ),
  db.step(
    "give_stale_paths_a_next_pass",
    """
      update path set last_pass_at = now(), review_at = now()
      where review_at is null and id in (select id from path where review_at is null limit 1000)
      """,
  ).repeat_until_done(),
  db.step("validate_has_a_next_pass", "alter table path validate constraint has_a_next_pass")
    .ignorable(),
]

pub const login_turns: List<db.Step> = [
  db.step(
    "create_login_turn",
    """
      create table login_turn (
        id uuid primary key,
        member_id text not null references st_member on delete cascade,
        address text,
        user_agent text,
        starts_at timestamptz not null,
        ends_at timestamptz not null);
      create index login_turn_by_member on login_turn (member_id, ends_at)
      """,
  ).ignorable(),
]
