// The tables, and the rules that the database keeps about their rows.
import sql
import server/api_keys_sql
import server/db
import server/db_rules
import server/idempotency_sql
import server/jobs_sql
import server/members_sql
import server/session_sql

pub type Migrations {}

// At startup the server runs any of these that it hasn't run before. To change a table, add a step
// at the end, and never edit one that has run.
pub Migrations is db.Schema {
  steps = [
    db.app_id("837a1d9689df36b7"),
    idempotency_sql.create_table,
    members_sql.create_table,
    session_sql.create_table,
    db.step(
      "create_tunnel_type",
      """
        create table tunnel_type (
          name text primary key,
          overhead bigint not null check (overhead >= 0))
        """,
    ),
    jobs_sql.create_calls_table,
    members_sql.create_reset_table,
    db.step(
      "create_stack",
      """
        create table stack (
          name text primary key,
          link_mtu bigint not null,
          effective_mtu bigint not null check (effective_mtu > 0));
        create table layer (
          stack text not null references stack on delete cascade,
          depth bigint not null,
          tunnel_type text not null references tunnel_type,
          own_overhead bigint check (own_overhead >= 0),
          primary key (stack, depth));
        create index layer_by_tunnel_type on layer (tunnel_type)
        """,
    ),
    db_rules.always(
      "stack_adds_up",
      "stack",
      """
        effective_mtu = link_mtu - (
          select coalesce(sum(coalesce(layer.own_overhead, tunnel_type.overhead)), 0)
          from layer join tunnel_type on tunnel_type.name = layer.tunnel_type
          where layer.stack = stack.name)
        """,
    ),
    api_keys_sql.create_table,
    db.step(
      "create_agent",
      """
        create table agent (
          id bigserial primary key,
          host text not null,
          site text not null,
          unique (site, host))
        """,
    ),
    db.step(
      "create_path_and_probe",
      """
        create table path (
          id bigserial primary key,
          agent_id bigint not null references agent,
          stack text not null references stack,
          target text not null,
          smallest_arrived bigint,
          largest_arrived bigint,
          smallest_bounced bigint,
          smallest_vanished bigint,
          largest_missing bigint,
          status text not null,
          last_probe_at timestamptz not null,
          unique (agent_id, stack, target),
          constraint black_hole_has_evidence
            check (status <> 'black_hole' or (largest_missing > smallest_arrived) is true));
        create index path_by_stack on path (stack, id);
        create index path_by_status on path (status, id);
        create table probe (
          id bigserial primary key,
          path_id bigint not null references path,
          size bigint not null check (size > 0),
          outcome text not null check (outcome in ('arrived', 'bounced', 'vanished')),
          logged_at timestamptz not null);
        create index probe_by_path on probe (path_id, id)
        """,
    ),
    db.step(
      "add_path_review_at",
      """
        alter table path add column review_at timestamptz;
        update path set review_at = now();
        comment on column path.review_at is 'The next nightly pass, or null if the path is stale';
        create index path_by_review_at on path (review_at, id) where review_at is not null
        """,
    ),
    db.step("add_probe_key_hash", "alter table probe add column key_hash bytea").ignorable(),
    db.step(
      "index_probe_by_key",
      """
        create unique index concurrently if not exists probe_by_key on probe (path_id, key_hash)
        where key_hash is not null
        """,
    ),
    db.step(
      "add_status_follows_evidence",
      """
        alter table path add constraint status_follows_evidence check (status = case
          when smallest_arrived is null then 'nothing_arrived'
          when largest_missing > smallest_arrived then 'black_hole'
          when least(smallest_bounced, smallest_vanished) <= largest_arrived then 'inconsistent'
          else 'healthy' end) not valid
        """,
    ).ignorable(),
    db.step(
      "validate_status_follows_evidence",
      "alter table path validate constraint status_follows_evidence",
    ).ignorable(),
    db_rules.on_update("probe_never_changes", "probe", "false").ignorable(),
    db_rules.on_delete("probe_is_never_removed", "probe", "false").ignorable(),
    db.step("check_probe_is_counted", probe_is_counted).ignorable(),
    db.step("check_evidence_follows_probes", evidence_follows_probes).ignorable(),

    // An older build's pass would be refused on any path whose stale probes still count.
    db.step("keep_stale_probes_until_overruled", evidence_follows_counted_probes),

    // A stale path gets no further pass, so it would keep what the last one made of it.
    db.step(
      "review_stale_paths_again",
      "update path set review_at = now() where review_at is null",
    ),

    // Its one row has the highest role that's been given. An older build gives every admin role 1.
    db.step(
      "create_admin_roles",
      """
        create table admin_roles (
          is_the_row boolean primary key default true check (is_the_row),
          highest bigint not null);
        insert into admin_roles (highest) values (1)
        """,
    ),

    // A retest repeats its path's agent and stack, which never change, to be found by either.
    db.step(
      "create_retest",
      """
        create table retest (
          id bigserial primary key,
          path_id bigint not null references path,
          agent_id bigint not null,
          place_in_queue bigint not null,
          stack text not null,
          stack_mtu bigint not null,
          reason text not null,
          opened_by text not null,
          opened_at timestamptz not null,
          last_earlier_probe bigint not null,
          before_status text not null,
          before_mtu bigint,
          state text not null check (state in ('open', 'finished', 'cancelled')),
          wanted_size bigint check (wanted_size between 1 and stack_mtu),
          ended_at timestamptz,
          after_status text,
          after_mtu bigint,
          check ((state = 'open') = (wanted_size is not null)),
          check ((state = 'open') = (ended_at is null)),
          check ((state = 'finished') = (after_status is not null)));
        comment on column retest.last_earlier_probe is 'Its probes are those with a higher id';
        create unique index one_open_retest on retest (path_id) where state = 'open';
        create unique index retest_queue on retest (agent_id, place_in_queue) where state = 'open';
        create index retest_by_path on retest (path_id, id);
        create index retest_by_reason on retest (reason, id)
        """,
    ),
    db_rules.on_update("ended_retest_never_changes", "retest", "old.state = 'open'"),
    db.step("cancel_retests_on_new_mtu", cancel_retests_on_new_mtu),
    db.step(
      "add_path_last_set_aside",
      """
        alter table path add column last_set_aside bigint not null default 0;
        comment on column path.last_set_aside is 'Only probes with a higher id can count'
        """,
    ),

    // An older build's pass would be refused on a path whose retest has set probes aside.
    db.step("start_afresh_after_a_retest", evidence_follows_retests),
    db.step(
      "add_probe_reported_mtu",
      """
        alter table probe add column reported_mtu bigint,
          add constraint only_a_bounce_reports check (reported_mtu is null
            or (outcome = 'bounced' and reported_mtu >= 1 and reported_mtu < size)) not valid
        """,
    ),
    db.step(
      "validate_only_a_bounce_reports",
      "alter table probe validate constraint only_a_bounce_reports",
    ).ignorable(),
    db.step("add_path_smallest_reported", "alter table path add column smallest_reported bigint"),

    // An older build's pass or retest would be refused if it should change the smallest report.
    db.step("check_evidence_follows_reports", evidence_follows_reports),
    db.step("check_report_is_counted", report_is_counted).ignorable(),
    db.step(
      "index_probe_by_kind",
      """
        create index concurrently if not exists probe_by_kind
        on probe (path_id, size, outcome, coalesce(reported_mtu, 0), id)
        """,
    ),
    db.step(
      "index_probe_by_kind_and_time",
      """
        create index concurrently if not exists probe_by_kind_and_time
        on probe (path_id, size, outcome, coalesce(reported_mtu, 0), logged_at)
        """,
    ),
    db.step("read_probes_by_kind", read_probes_by_kind).ignorable(),
    db.step("check_evidence_by_kind", evidence_follows_kinds).ignorable(),

    // An older build gives a stale path no further pass, and is refused if it tries that. It shows
    // no path as stale.
    db.step(
      "add_path_last_pass_at",
      """
        alter table path add column last_pass_at timestamptz,
          add constraint has_a_next_pass check (review_at is not null
            or coalesce(smallest_arrived, smallest_bounced, smallest_vanished) is null) not valid;
        comment on column path.review_at is 'The next nightly pass, or null until the first probe'
        """,
    ),
    db.step(
      "give_stale_paths_a_next_pass",
      """
        update path set last_pass_at = now(), review_at = now()
        where review_at is null and id in (select id from path where review_at is null limit 1000)
        """,
    ).repeat_until_done(),
    db.step("validate_has_a_next_pass", "alter table path validate constraint has_a_next_pass")
      .ignorable(),
    db.step(
      "create_login_turn",
      """
        create table login_turn (
          id uuid primary key,
          member_id text not null references st_member on delete cascade,
          address text,
          user_agent text,
          starts_at timestamptz not null,
          ends_at timestamptz not null);
        create index login_turn_by_member on login_turn (member_id, ends_at)
        """,
    ).ignorable(),
  ]
}

// A retest's search starts from its stack's MTU. This is a trigger, so that it covers every way
// that the MTU can change.
const cancel_retests_on_new_mtu: Sql = """
  create function cancel_retests() returns trigger language plpgsql as $$
  begin
    update retest set state = 'cancelled', wanted_size = null, ended_at = now()
    where stack = new.name and state = 'open';
    return null;
  end $$;
  create trigger cancel_retests after update on stack
  for each row when (new.effective_mtu <> old.effective_mtu) execute function cancel_retests()
  """

// ## Keeping a path's evidence equal to that of its probes
// These check each change, so that a new probe costs the same however many came before it. They're
// plain triggers, because as db_rules they halved the rate of probes. The lock on the path's row
// already makes its writers take turns.

// This adds the trigger. Its function is replaced by the one below.
const probe_is_counted: Sql = """
  create function probe_is_counted() returns trigger language plpgsql as $$
  begin
    perform from path
    where id = new.path_id and last_probe_at = new.logged_at and review_at is not null
      and case new.outcome
        when 'arrived' then new.size between smallest_arrived and largest_arrived
          and (largest_missing is null or largest_missing > new.size)
        when 'bounced' then new.size >= smallest_bounced
        else new.size between smallest_vanished and largest_missing end;
    if not found then
      raise 'probe % is not counted toward its path', new.id;
    end if;
    return null;
  end $$;
  create constraint trigger probe_is_counted after insert on probe
  deferrable initially deferred for each row execute function probe_is_counted()
  """

// By the commit, a new probe has to be its path's last, and to be covered by the evidence.
const report_is_counted: Sql = """
  create or replace function probe_is_counted() returns trigger language plpgsql as $$
  begin
    perform from path
    where id = new.path_id and last_probe_at = new.logged_at and review_at is not null
      and case new.outcome
        when 'arrived' then new.size between smallest_arrived and largest_arrived
          and (largest_missing is null or largest_missing > new.size)
        when 'bounced' then new.size >= smallest_bounced
          and (new.reported_mtu is null or new.reported_mtu >= smallest_reported)
        else new.size between smallest_vanished and largest_missing end;
    if not found then
      raise 'probe % is not counted toward its path', new.id;
    end if;
    return null;
  end $$
  """

// This adds the trigger. Its function is replaced by the one below.
const evidence_follows_probes: Sql = """
  create function evidence_follows_probes() returns trigger language plpgsql as $$
  declare
    expected bigint[];
  begin
    if tg_op = 'INSERT' then
      expected = array[null, null, null, null, null];
    elsif old.review_at < coalesce(new.review_at, 'infinity') then
      select array[
        min(size) filter (where outcome = 'arrived'),
        max(size) filter (where outcome = 'arrived'),
        min(size) filter (where outcome = 'bounced'),
        min(size) filter (where outcome = 'vanished'),
        max(size) filter (where outcome = 'vanished' and size > largest_arrived_since)]
      into expected
      from (
        select size, outcome,
          max(case outcome when 'arrived' then size else 0 end) over (order by id desc)
            as largest_arrived_since
        from probe
        where path_id = new.id and logged_at >= new.last_probe_at - interval '24 hours') counted
      having new.last_probe_at = old.last_probe_at;
    else
      select array[
        least(old.smallest_arrived, case outcome when 'arrived' then size end),
        greatest(old.largest_arrived, case outcome when 'arrived' then size end),
        least(old.smallest_bounced, case outcome when 'bounced' then size end),
        least(old.smallest_vanished, case outcome when 'vanished' then size end),
        case
          when outcome = 'vanished' then greatest(old.largest_missing, size)
          when outcome = 'bounced' or size < old.largest_missing then old.largest_missing end]
      into expected
      from (select * from probe where path_id = new.id order by id desc limit 1) latest
      where logged_at = new.last_probe_at;
    end if;

    if expected is distinct from array[new.smallest_arrived, new.largest_arrived,
        new.smallest_bounced, new.smallest_vanished, new.largest_missing] then
      raise 'the evidence of path % does not follow from its probes', new.id;
    end if;
    return null;
  end $$;
  create constraint trigger evidence_follows_probes after insert or update on path
  deferrable initially deferred for each row execute function evidence_follows_probes()
  """

// This one is replaced in turn.
const evidence_follows_counted_probes: Sql = """
  create or replace function evidence_follows_probes() returns trigger language plpgsql as $$
  declare
    expected bigint[];
  begin
    if tg_op = 'INSERT' then
      expected = array[null, null, null, null, null];
    elsif old.review_at < coalesce(new.review_at, 'infinity') then
      select array[
        min(size) filter (where outcome = 'arrived'),
        max(size) filter (where outcome = 'arrived'),
        min(size) filter (where outcome = 'bounced'),
        min(size) filter (where outcome = 'vanished'),
        max(size) filter (where outcome = 'vanished' and size > arrived_since)]
      into expected
      from (
        select *,
          min(size) filter (where outcome <> 'arrived') over since as failed_since,
          min(size) filter (where outcome = 'bounced' and size > arrived_since) over since
            as bouncing_since
        from (
          select *,
            max(case outcome when 'arrived' then size else 0 end)
              over (order by is_fresh desc, last_id desc) as arrived_since
          from (
            select size, outcome, max(id) as last_id,
              max(logged_at) >= new.last_probe_at - interval '24 hours' as is_fresh
            from probe where path_id = new.id group by size, outcome) last_of_each) in_order
        window since as (order by is_fresh desc, last_id desc)) judged
      where is_fresh or case outcome
        when 'arrived' then failed_since <= size
          or size > (select effective_mtu from stack where name = new.stack)
        when 'bounced' then arrived_since >= size
        else arrived_since >= size or bouncing_since <= size end is not true
      having new.last_probe_at = old.last_probe_at;
    else
      select array[
        least(old.smallest_arrived, case outcome when 'arrived' then size end),
        greatest(old.largest_arrived, case outcome when 'arrived' then size end),
        least(old.smallest_bounced, case outcome when 'bounced' then size end),
        least(old.smallest_vanished, case outcome when 'vanished' then size end),
        case
          when outcome = 'vanished' then greatest(old.largest_missing, size)
          when outcome = 'bounced' or size < old.largest_missing then old.largest_missing end]
      into expected
      from (select * from probe where path_id = new.id order by id desc limit 1) latest
      where logged_at = new.last_probe_at;
    end if;

    if expected is distinct from array[new.smallest_arrived, new.largest_arrived,
        new.smallest_bounced, new.smallest_vanished, new.largest_missing] then
      raise 'the evidence of path % does not follow from its probes', new.id;
    end if;
    return null;
  end $$
  """

// And so is this one.
const evidence_follows_retests: Sql = """
  create or replace function evidence_follows_probes() returns trigger language plpgsql as $$
  declare
    expected bigint[];
    is_finishing boolean = new.last_set_aside <> coalesce(old.last_set_aside, 0);
  begin
    if is_finishing then
      perform from retest where path_id = new.id and state = 'finished'
      having max(last_earlier_probe) = new.last_set_aside;
      if not found then
        raise 'no finished retest sets aside those probes of path %', new.id;
      end if;
    end if;

    if tg_op = 'INSERT' then
      expected = array[null, null, null, null, null];
    elsif is_finishing or old.review_at < coalesce(new.review_at, 'infinity') then
      select array[
        min(size) filter (where outcome = 'arrived'),
        max(size) filter (where outcome = 'arrived'),
        min(size) filter (where outcome = 'bounced'),
        min(size) filter (where outcome = 'vanished'),
        max(size) filter (where outcome = 'vanished' and size > arrived_since)]
      into expected
      from (
        select *,
          min(size) filter (where outcome <> 'arrived') over since as failed_since,
          min(size) filter (where outcome = 'bounced' and size > arrived_since) over since
            as bouncing_since
        from (
          select *,
            max(case outcome when 'arrived' then size else 0 end)
              over (order by is_fresh desc, last_id desc) as arrived_since
          from (
            select size, outcome, max(id) as last_id,
              is_finishing or max(logged_at) >= new.last_probe_at - interval '24 hours' as is_fresh
            from probe where path_id = new.id and id > new.last_set_aside
            group by size, outcome) last_of_each) in_order
        window since as (order by is_fresh desc, last_id desc)) judged
      where is_fresh or case outcome
        when 'arrived' then failed_since <= size
          or size > (select effective_mtu from stack where name = new.stack)
        when 'bounced' then arrived_since >= size
        else arrived_since >= size or bouncing_since <= size end is not true
      having is_finishing or new.last_probe_at = old.last_probe_at;
    else
      select array[
        least(old.smallest_arrived, case outcome when 'arrived' then size end),
        greatest(old.largest_arrived, case outcome when 'arrived' then size end),
        least(old.smallest_bounced, case outcome when 'bounced' then size end),
        least(old.smallest_vanished, case outcome when 'vanished' then size end),
        case
          when outcome = 'vanished' then greatest(old.largest_missing, size)
          when outcome = 'bounced' or size < old.largest_missing then old.largest_missing end]
      into expected
      from (select * from probe where path_id = new.id order by id desc limit 1) latest
      where logged_at = new.last_probe_at;
    end if;

    if expected is distinct from array[new.smallest_arrived, new.largest_arrived,
        new.smallest_bounced, new.smallest_vanished, new.largest_missing] then
      raise 'the evidence of path % does not follow from its probes', new.id;
    end if;
    return null;
  end $$
  """

// And this one.
const evidence_follows_reports: Sql = """
  create or replace function evidence_follows_probes() returns trigger language plpgsql as $$
  declare
    expected bigint[];
    is_finishing boolean = new.last_set_aside <> coalesce(old.last_set_aside, 0);
  begin
    if is_finishing then
      perform from retest where path_id = new.id and state = 'finished'
      having max(last_earlier_probe) = new.last_set_aside;
      if not found then
        raise 'no finished retest sets aside those probes of path %', new.id;
      end if;
    end if;

    if tg_op = 'INSERT' then
      expected = array[null, null, null, null, null, null];
    elsif is_finishing or old.review_at < coalesce(new.review_at, 'infinity') then
      select array[
        min(size) filter (where outcome = 'arrived'),
        max(size) filter (where outcome = 'arrived'),
        min(size) filter (where outcome = 'bounced'),
        min(size) filter (where outcome = 'vanished'),
        max(size) filter (where outcome = 'vanished' and size > arrived_since),
        min(reported_mtu)]
      into expected
      from (
        select *,
          min(size) filter (where outcome <> 'arrived') over since as failed_since,
          min(size) filter (where outcome = 'bounced' and size > arrived_since) over since
            as bouncing_since
        from (
          select *,
            max(case outcome when 'arrived' then size else 0 end)
              over (order by is_fresh desc, last_id desc) as arrived_since
          from (
            select size, outcome, reported_mtu, max(id) as last_id,
              is_finishing or max(logged_at) >= new.last_probe_at - interval '24 hours' as is_fresh
            from probe where path_id = new.id and id > new.last_set_aside
            group by size, outcome, reported_mtu) last_of_each) in_order
        window since as (order by is_fresh desc, last_id desc)) judged
      where is_fresh or case outcome
        when 'arrived' then failed_since <= size
          or size > (select effective_mtu from stack where name = new.stack)
        when 'bounced' then arrived_since >= size
        else arrived_since >= size or bouncing_since <= size end is not true
      having is_finishing or new.last_probe_at = old.last_probe_at;
    else
      select array[
        least(old.smallest_arrived, case outcome when 'arrived' then size end),
        greatest(old.largest_arrived, case outcome when 'arrived' then size end),
        least(old.smallest_bounced, case outcome when 'bounced' then size end),
        least(old.smallest_vanished, case outcome when 'vanished' then size end),
        case
          when outcome = 'vanished' then greatest(old.largest_missing, size)
          when outcome = 'bounced' or size < old.largest_missing then old.largest_missing end,
        least(old.smallest_reported, reported_mtu)]
      into expected
      from (select * from probe where path_id = new.id order by id desc limit 1) latest
      where logged_at = new.last_probe_at;
    end if;

    if expected is distinct from array[new.smallest_arrived, new.largest_arrived,
        new.smallest_bounced, new.smallest_vanished, new.largest_missing, new.smallest_reported] then
      raise 'the evidence of path % does not follow from its probes', new.id;
    end if;
    return null;
  end $$
  """

// A path starts with no evidence. An update that sets probes aside has to come with the retest that
// it finishes, and to count all of that retest's probes. One that puts off the path's review is a
// nightly pass. Of the probes that aren't set aside, it has to count exactly the 24 hours up to the
// last, and the earlier ones that aging.stet keeps. Any other update adds the last probe to what
// was there, unless it changes only the times of the path's passes.
const evidence_follows_kinds: Sql = """
  create or replace function evidence_follows_probes() returns trigger language plpgsql as $$
  declare
    expected bigint[];
    is_finishing boolean = new.last_set_aside <> coalesce(old.last_set_aside, 0);
  begin
    if is_finishing then
      perform from retest where path_id = new.id and state = 'finished'
      having max(last_earlier_probe) = new.last_set_aside;
      if not found then
        raise 'no finished retest sets aside those probes of path %', new.id;
      end if;
    end if;

    if tg_op = 'INSERT' then
      expected = array[null, null, null, null, null, null];
    elsif is_finishing or old.review_at < new.review_at then
      select array[
        min(size) filter (where outcome = 'arrived'),
        max(size) filter (where outcome = 'arrived'),
        min(size) filter (where outcome = 'bounced'),
        min(size) filter (where outcome = 'vanished'),
        max(size) filter (where outcome = 'vanished' and size > arrived_since),
        min(reported_mtu)]
      into expected
      from (
        select *,
          min(size) filter (where outcome <> 'arrived') over since as failed_since,
          min(size) filter (where outcome = 'bounced' and size > arrived_since) over since
            as bouncing_since
        from (
          select *,
            max(case outcome when 'arrived' then size else 0 end)
              over (order by is_fresh desc, probe_id desc) as arrived_since
          from last_of_each_kind(new.id, new.last_set_aside, case when is_finishing then '-infinity'
            else new.last_probe_at - interval '24 hours' end)) in_order
        window since as (order by is_fresh desc, probe_id desc)) judged
      where is_fresh or case outcome
        when 'arrived' then failed_since <= size
          or size > (select effective_mtu from stack where name = new.stack)
        when 'bounced' then arrived_since >= size
        else arrived_since >= size or bouncing_since <= size end is not true
      having is_finishing or new.last_probe_at = old.last_probe_at;
    elsif new.last_probe_at = old.last_probe_at
      and to_jsonb(new) - 'review_at' - 'last_pass_at'
        = to_jsonb(old) - 'review_at' - 'last_pass_at' then
      return null;
    else
      select array[
        least(old.smallest_arrived, case outcome when 'arrived' then size end),
        greatest(old.largest_arrived, case outcome when 'arrived' then size end),
        least(old.smallest_bounced, case outcome when 'bounced' then size end),
        least(old.smallest_vanished, case outcome when 'vanished' then size end),
        case
          when outcome = 'vanished' then greatest(old.largest_missing, size)
          when outcome = 'bounced' or size < old.largest_missing then old.largest_missing end,
        least(old.smallest_reported, reported_mtu)]
      into expected
      from last_probe(new.id)
      where logged_at = new.last_probe_at;
    end if;

    if expected is distinct from array[new.smallest_arrived, new.largest_arrived,
        new.smallest_bounced, new.smallest_vanished, new.largest_missing, new.smallest_reported] then
      raise 'the evidence of path % does not follow from its probes', new.id;
    end if;
    return null;
  end $$
  """

// ## Reading a long history
// A transaction that reads many probes keeps conflicting with the agents', and may never commit. So
// these skip through an index from one kind of probe to the next, where a kind is a size, an
// outcome and a report. They cost the same however many there are of each.
//
// Each query is in an order that only one index gives, and sorting is off. Otherwise Postgres may
// choose to read the whole path, when its statistics say that's short.

const read_probes_by_kind: Sql = """
  create function last_probe(of_path bigint) returns setof probe
  language plpgsql stable set enable_sort = off set enable_incremental_sort = off as $$
  begin
    return query
    select * from probe where path_id between of_path and of_path
    order by path_id desc, id desc limit 1;
  end $$;

  create function last_of_each_kind(of_path bigint, after_id bigint, fresh_since timestamptz,
    smallest bigint = 1, largest bigint = 9223372036854775807)
  returns table (probe_id bigint, size bigint, outcome text, reported_mtu bigint, is_fresh boolean)
  language plpgsql stable set enable_sort = off set enable_incremental_sort = off as $$
  #variable_conflict use_column
  begin
    return query
    with recursive kind as (
      (select * from probe where path_id = of_path and size between smallest and largest
        order by size desc, outcome desc, coalesce(reported_mtu, 0) desc, id desc limit 1)
      union all
      select lower.* from kind, lateral (
        select * from probe
        where path_id = of_path and size >= smallest and (size, outcome, coalesce(reported_mtu, 0))
          < (kind.size, kind.outcome, coalesce(kind.reported_mtu, 0))
        order by size desc, outcome desc, coalesce(reported_mtu, 0) desc, id desc limit 1) lower)
    select id, size, outcome, reported_mtu, logged_at >= fresh_since or (
      select id from probe
      where path_id = of_path and size = kind.size and outcome = kind.outcome
        and coalesce(reported_mtu, 0) = coalesce(kind.reported_mtu, 0)
        and logged_at >= fresh_since and id > after_id
      order by logged_at desc limit 1) is not null
    from kind where id > after_id;
  end $$;
  comment on function last_of_each_kind is
    'A kind is fresh if any of its probes is. That may not be its last, if a clock went back';

  create function first_of_each_kind(of_path bigint, after_id bigint, of_size bigint, how_many bigint)
  returns setof probe
  language plpgsql stable set enable_sort = off set enable_incremental_sort = off as $$
  begin
    return query
    select first.* from last_of_each_kind(of_path, after_id, '-infinity', of_size, of_size) kind,
      lateral (
        select * from probe
        where path_id = of_path and size = of_size and outcome = kind.outcome
          and (coalesce(reported_mtu, 0), id) > (coalesce(kind.reported_mtu, 0), after_id)
        order by coalesce(reported_mtu, 0), id limit how_many) first
    where first.reported_mtu is not distinct from kind.reported_mtu;
  end $$
  """
