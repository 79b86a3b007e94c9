// Earlier versions of the functions in functions.stet. They're kept only because a migration can't
// change once it has run. Each first version also creates its trigger, which is still in use and
// calls today's function.

import sql

// This didn't look at a probe's report.
pub const probe_is_counted_v1: Sql = """
  create function probe_is_counted() returns trigger language plpgsql as $$
  begin
    perform from path
    where id = new.path_id and last_probe_at = new.logged_at and review_at is not null
      and case new.outcome
        when 'arrived' then new.size between smallest_arrived and largest_arrived
          and (largest_missing is null or largest_missing > new.size)
        when 'bounced' then new.size >= smallest_bounced
        else new.size between smallest_vanished and largest_missing end;
    if not found then
      raise 'probe % is not counted toward its path', new.id;
    end if;
    return null;
  end $$;
  create constraint trigger probe_is_counted after insert on probe
  deferrable initially deferred for each row execute function probe_is_counted()
  """

// In this version, a pass counted only the 24 hours up to the last probe.
pub const evidence_follows_probes_v1: Sql = """
  create function evidence_follows_probes() returns trigger language plpgsql as $$
  declare
    expected bigint[];
  begin
    if tg_op = 'INSERT' then
      expected = array[null, null, null, null, null];
    elsif old.review_at < coalesce(new.review_at, 'infinity') then
      select array[
        min(size) filter (where outcome = 'arrived'),
        max(size) filter (where outcome = 'arrived'),
        min(size) filter (where outcome = 'bounced'),
        min(size) filter (where outcome = 'vanished'),
        max(size) filter (where outcome = 'vanished' and size > largest_arrived_since)]
      into expected
      from (
        select size, outcome,
          max(case outcome when 'arrived' then size else 0 end) over (order by id desc)
            as largest_arrived_since
        from probe
        where path_id = new.id and logged_at >= new.last_probe_at - interval '24 hours') counted
      having new.last_probe_at = old.last_probe_at;
    else
      select array[
        least(old.smallest_arrived, case outcome when 'arrived' then size end),
        greatest(old.largest_arrived, case outcome when 'arrived' then size end),
        least(old.smallest_bounced, case outcome when 'bounced' then size end),
        least(old.smallest_vanished, case outcome when 'vanished' then size end),
        case
          when outcome = 'vanished' then greatest(old.largest_missing, size)
          when outcome = 'bounced' or size < old.largest_missing then old.largest_missing end]
      into expected
      from (select * from probe where path_id = new.id order by id desc limit 1) latest
      where logged_at = new.last_probe_at;
    end if;

    if expected is distinct from array[new.smallest_arrived, new.largest_arrived,
        new.smallest_bounced, new.smallest_vanished, new.largest_missing] then
      raise 'the evidence of path % does not follow from its probes', new.id;
    end if;
    return null;
  end $$;
  create constraint trigger evidence_follows_probes after insert or update on path
  deferrable initially deferred for each row execute function evidence_follows_probes()
  """

// This kept a stale probe until a later one overruled it.
pub const evidence_follows_probes_v2: Sql = """
  create or replace function evidence_follows_probes() returns trigger language plpgsql as $$
  declare
    expected bigint[];
  begin
    if tg_op = 'INSERT' then
      expected = array[null, null, null, null, null];
    elsif old.review_at < coalesce(new.review_at, 'infinity') then
      select array[
        min(size) filter (where outcome = 'arrived'),
        max(size) filter (where outcome = 'arrived'),
        min(size) filter (where outcome = 'bounced'),
        min(size) filter (where outcome = 'vanished'),
        max(size) filter (where outcome = 'vanished' and size > arrived_since)]
      into expected
      from (
        select *,
          min(size) filter (where outcome <> 'arrived') over since as failed_since,
          min(size) filter (where outcome = 'bounced' and size > arrived_since) over since
            as bouncing_since
        from (
          select *,
            max(case outcome when 'arrived' then size else 0 end)
              over (order by is_fresh desc, last_id desc) as arrived_since
          from (
            select size, outcome, max(id) as last_id,
              max(logged_at) >= new.last_probe_at - interval '24 hours' as is_fresh
            from probe where path_id = new.id group by size, outcome) last_of_each) in_order
        window since as (order by is_fresh desc, last_id desc)) judged
      where is_fresh or case outcome
        when 'arrived' then failed_since <= size
          or size > (select effective_mtu from stack where name = new.stack)
        when 'bounced' then arrived_since >= size
        else arrived_since >= size or bouncing_since <= size end is not true
      having new.last_probe_at = old.last_probe_at;
    else
      select array[
        least(old.smallest_arrived, case outcome when 'arrived' then size end),
        greatest(old.largest_arrived, case outcome when 'arrived' then size end),
        least(old.smallest_bounced, case outcome when 'bounced' then size end),
        least(old.smallest_vanished, case outcome when 'vanished' then size end),
        case
          when outcome = 'vanished' then greatest(old.largest_missing, size)
          when outcome = 'bounced' or size < old.largest_missing then old.largest_missing end]
      into expected
      from (select * from probe where path_id = new.id order by id desc limit 1) latest
      where logged_at = new.last_probe_at;
    end if;

    if expected is distinct from array[new.smallest_arrived, new.largest_arrived,
        new.smallest_bounced, new.smallest_vanished, new.largest_missing] then
      raise 'the evidence of path % does not follow from its probes', new.id;
    end if;
    return null;
  end $$
  """

// This let a finished retest set probes aside.
pub const evidence_follows_probes_v3: Sql = """
  create or replace function evidence_follows_probes() returns trigger language plpgsql as $$
  declare
    expected bigint[];
    is_finishing boolean = new.last_set_aside <> coalesce(old.last_set_aside, 0);
  begin
    if is_finishing then
      perform from retest where path_id = new.id and state = 'finished'
      having max(last_earlier_probe) = new.last_set_aside;
      if not found then
        raise 'no finished retest sets aside those probes of path %', new.id;
      end if;
    end if;

    if tg_op = 'INSERT' then
      expected = array[null, null, null, null, null];
    elsif is_finishing or old.review_at < coalesce(new.review_at, 'infinity') then
      select array[
        min(size) filter (where outcome = 'arrived'),
        max(size) filter (where outcome = 'arrived'),
        min(size) filter (where outcome = 'bounced'),
        min(size) filter (where outcome = 'vanished'),
        max(size) filter (where outcome = 'vanished' and size > arrived_since)]
      into expected
      from (
        select *,
          min(size) filter (where outcome <> 'arrived') over since as failed_since,
          min(size) filter (where outcome = 'bounced' and size > arrived_since) over since
            as bouncing_since
        from (
          select *,
            max(case outcome when 'arrived' then size else 0 end)
              over (order by is_fresh desc, last_id desc) as arrived_since
          from (
            select size, outcome, max(id) as last_id,
              is_finishing or max(logged_at) >= new.last_probe_at - interval '24 hours' as is_fresh
            from probe where path_id = new.id and id > new.last_set_aside
            group by size, outcome) last_of_each) in_order
        window since as (order by is_fresh desc, last_id desc)) judged
      where is_fresh or case outcome
        when 'arrived' then failed_since <= size
          or size > (select effective_mtu from stack where name = new.stack)
        when 'bounced' then arrived_since >= size
        else arrived_since >= size or bouncing_since <= size end is not true
      having is_finishing or new.last_probe_at = old.last_probe_at;
    else
      select array[
        least(old.smallest_arrived, case outcome when 'arrived' then size end),
        greatest(old.largest_arrived, case outcome when 'arrived' then size end),
        least(old.smallest_bounced, case outcome when 'bounced' then size end),
        least(old.smallest_vanished, case outcome when 'vanished' then size end),
        case
          when outcome = 'vanished' then greatest(old.largest_missing, size)
          when outcome = 'bounced' or size < old.largest_missing then old.largest_missing end]
      into expected
      from (select * from probe where path_id = new.id order by id desc limit 1) latest
      where logged_at = new.last_probe_at;
    end if;

    if expected is distinct from array[new.smallest_arrived, new.largest_arrived,
        new.smallest_bounced, new.smallest_vanished, new.largest_missing] then
      raise 'the evidence of path % does not follow from its probes', new.id;
    end if;
    return null;
  end $$
  """

// This added the smallest report. It still read all of a path's probes.
pub const evidence_follows_probes_v4: Sql = """
  create or replace function evidence_follows_probes() returns trigger language plpgsql as $$
  declare
    expected bigint[];
    is_finishing boolean = new.last_set_aside <> coalesce(old.last_set_aside, 0);
  begin
    if is_finishing then
      perform from retest where path_id = new.id and state = 'finished'
      having max(last_earlier_probe) = new.last_set_aside;
      if not found then
        raise 'no finished retest sets aside those probes of path %', new.id;
      end if;
    end if;

    if tg_op = 'INSERT' then
      expected = array[null, null, null, null, null, null];
    elsif is_finishing or old.review_at < coalesce(new.review_at, 'infinity') then
      select array[
        min(size) filter (where outcome = 'arrived'),
        max(size) filter (where outcome = 'arrived'),
        min(size) filter (where outcome = 'bounced'),
        min(size) filter (where outcome = 'vanished'),
        max(size) filter (where outcome = 'vanished' and size > arrived_since),
        min(reported_mtu)]
      into expected
      from (
        select *,
          min(size) filter (where outcome <> 'arrived') over since as failed_since,
          min(size) filter (where outcome = 'bounced' and size > arrived_since) over since
            as bouncing_since
        from (
          select *,
            max(case outcome when 'arrived' then size else 0 end)
              over (order by is_fresh desc, last_id desc) as arrived_since
          from (
            select size, outcome, reported_mtu, max(id) as last_id,
              is_finishing or max(logged_at) >= new.last_probe_at - interval '24 hours' as is_fresh
            from probe where path_id = new.id and id > new.last_set_aside
            group by size, outcome, reported_mtu) last_of_each) in_order
        window since as (order by is_fresh desc, last_id desc)) judged
      where is_fresh or case outcome
        when 'arrived' then failed_since <= size
          or size > (select effective_mtu from stack where name = new.stack)
        when 'bounced' then arrived_since >= size
        else arrived_since >= size or bouncing_since <= size end is not true
      having is_finishing or new.last_probe_at = old.last_probe_at;
    else
      select array[
        least(old.smallest_arrived, case outcome when 'arrived' then size end),
        greatest(old.largest_arrived, case outcome when 'arrived' then size end),
        least(old.smallest_bounced, case outcome when 'bounced' then size end),
        least(old.smallest_vanished, case outcome when 'vanished' then size end),
        case
          when outcome = 'vanished' then greatest(old.largest_missing, size)
          when outcome = 'bounced' or size < old.largest_missing then old.largest_missing end,
        least(old.smallest_reported, reported_mtu)]
      into expected
      from (select * from probe where path_id = new.id order by id desc limit 1) latest
      where logged_at = new.last_probe_at;
    end if;

    if expected is distinct from array[new.smallest_arrived, new.largest_arrived,
        new.smallest_bounced, new.smallest_vanished, new.largest_missing, new.smallest_reported] then
      raise 'the evidence of path % does not follow from its probes', new.id;
    end if;
    return null;
  end $$
  """
