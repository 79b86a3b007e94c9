// The database's functions as they are today.
//
// Each text is a migration's, so it can't be edited. To change a function, move its text to
// replaced.stet, write the new one here, and add a step for it in database.stet.

// ## Keeping a path's evidence equal to that of its probes
// These check each change, so that a new probe costs the same however many came before it. They're
// plain triggers, because as db_rules they halved the rate of probes. The lock on the path's row
// already makes its writers take turns.

import sql

// This runs at the commit, for each new probe. By then the probe has to be its path's last, and to
// be covered by the evidence.
pub const probe_is_counted: Sql = """
  create or replace function probe_is_counted() returns trigger language plpgsql as $$
  begin
    perform from path
    where id = new.path_id and last_probe_at = new.logged_at and review_at is not null
      and case new.outcome
        when 'arrived' then new.size between smallest_arrived and largest_arrived
          and (largest_missing is null or largest_missing > new.size)
        when 'bounced' then new.size >= smallest_bounced
          and (new.reported_mtu is null or new.reported_mtu >= smallest_reported)
        else new.size between smallest_vanished and largest_missing end;
    if not found then
      raise 'probe % is not counted toward its path', new.id;
    end if;
    return null;
  end $$
  """

// This runs at the commit, for each insert or update of a path.
// - A path starts with no evidence.
// - An update that sets probes aside has to come with the retest that it finishes, and to count all
//   of that retest's probes.
// - One that puts off `review_at`, the time of the next pass, is a nightly pass. Of the probes that
//   aren't set aside, it has to count exactly the 24 hours up to the last, and the earlier ones
//   that aging.stet keeps.
// - Any other update adds the last probe to what was there, unless it changes only the times of the
//   path's passes.
pub const evidence_follows_probes: Sql = """
  create or replace function evidence_follows_probes() returns trigger language plpgsql as $$
  declare
    expected bigint[];
    is_finishing boolean = new.last_set_aside <> coalesce(old.last_set_aside, 0);
  begin
    if is_finishing then
      perform from retest where path_id = new.id and state = 'finished'
      having max(last_earlier_probe) = new.last_set_aside;
      if not found then
        raise 'no finished retest sets aside those probes of path %', new.id;
      end if;
    end if;

    if tg_op = 'INSERT' then
      expected = array[null, null, null, null, null, null];
    elsif is_finishing or old.review_at < new.review_at then
      select array[
        min(size) filter (where outcome = 'arrived'),
        max(size) filter (where outcome = 'arrived'),
        min(size) filter (where outcome = 'bounced'),
        min(size) filter (where outcome = 'vanished'),
        max(size) filter (where outcome = 'vanished' and size > arrived_since),
        min(reported_mtu)]
      into expected
      from (
        select *,
          min(size) filter (where outcome <> 'arrived') over since as failed_since,
          min(size) filter (where outcome = 'bounced' and size > arrived_since) over since
            as bouncing_since
        from (
          select *,
            max(case outcome when 'arrived' then size else 0 end)
              over (order by is_fresh desc, probe_id desc) as arrived_since
          from last_of_each_kind(new.id, new.last_set_aside, case when is_finishing then '-infinity'
            else new.last_probe_at - interval '24 hours' end)) in_order
        window since as (order by is_fresh desc, probe_id desc)) judged
      where is_fresh or case outcome
        when 'arrived' then failed_since <= size
          or size > (select effective_mtu from stack where name = new.stack)
        when 'bounced' then arrived_since >= size
        else arrived_since >= size or bouncing_since <= size end is not true
      having is_finishing or new.last_probe_at = old.last_probe_at;
    elsif new.last_probe_at = old.last_probe_at
      and to_jsonb(new) - 'review_at' - 'last_pass_at'
        = to_jsonb(old) - 'review_at' - 'last_pass_at' then
      return null;
    else
      select array[
        least(old.smallest_arrived, case outcome when 'arrived' then size end),
        greatest(old.largest_arrived, case outcome when 'arrived' then size end),
        least(old.smallest_bounced, case outcome when 'bounced' then size end),
        least(old.smallest_vanished, case outcome when 'vanished' then size end),
        case
          when outcome = 'vanished' then greatest(old.largest_missing, size)
          when outcome = 'bounced' or size < old.largest_missing then old.largest_missing end,
        least(old.smallest_reported, reported_mtu)]
      into expected
      from last_probe(new.id)
      where logged_at = new.last_probe_at;
    end if;

    if expected is distinct from array[new.smallest_arrived, new.largest_arrived,
        new.smallest_bounced, new.smallest_vanished, new.largest_missing, new.smallest_reported] then
      raise 'the evidence of path % does not follow from its probes', new.id;
    end if;
    return null;
  end $$
  """

// ## Cancelling retests

// A retest's search starts from its stack's MTU. This is a trigger, so that it covers every way
// that the MTU can change.
pub const cancel_retests: Sql = """
  create function cancel_retests() returns trigger language plpgsql as $$
  begin
    update retest set state = 'cancelled', wanted_size = null, ended_at = now()
    where stack = new.name and state = 'open';
    return null;
  end $$;
  create trigger cancel_retests after update on stack
  for each row when (new.effective_mtu <> old.effective_mtu) execute function cancel_retests()
  """

// ## Reading a long history
// A transaction that reads many probes keeps conflicting with the agents', and may never commit. So
// these skip through an index from one kind of probe to the next, where a kind is a size, an
// outcome and a report. They cost the same however many there are of each.
//
// Each query is in an order that only one index gives, and sorting is off. Otherwise Postgres may
// choose to read the whole path, when its statistics say that's short.

// - `last_probe` returns a path's last probe. Its `between` keeps Postgres to probe_by_path. With
//   `=`, if another path has nearly all the probes, it goes back through all of those.
// - `last_of_each_kind` returns the last probe of each kind after `after_id`, and whether any of
//   that kind is fresh, which means logged since `fresh_since`.
// - `first_of_each_kind` returns the first `how_many` after `after_id`, of each kind of one size.
pub const probe_readers: Sql = """
  create function last_probe(of_path bigint) returns setof probe
  language plpgsql stable set enable_sort = off set enable_incremental_sort = off as $$
  begin
    return query
    select * from probe where path_id between of_path and of_path
    order by path_id desc, id desc limit 1;
  end $$;

  create function last_of_each_kind(of_path bigint, after_id bigint, fresh_since timestamptz,
    smallest bigint = 1, largest bigint = 9223372036854775807)
  returns table (probe_id bigint, size bigint, outcome text, reported_mtu bigint, is_fresh boolean)
  language plpgsql stable set enable_sort = off set enable_incremental_sort = off as $$
  #variable_conflict use_column
  begin
    return query
    with recursive kind as (
      (select * from probe where path_id = of_path and size between smallest and largest
        order by size desc, outcome desc, coalesce(reported_mtu, 0) desc, id desc limit 1)
      union all
      select lower.* from kind, lateral (
        select * from probe
        where path_id = of_path and size >= smallest and (size, outcome, coalesce(reported_mtu, 0))
          < (kind.size, kind.outcome, coalesce(kind.reported_mtu, 0))
        order by size desc, outcome desc, coalesce(reported_mtu, 0) desc, id desc limit 1) lower)
    select id, size, outcome, reported_mtu, logged_at >= fresh_since or (
      select id from probe
      where path_id = of_path and size = kind.size and outcome = kind.outcome
        and coalesce(reported_mtu, 0) = coalesce(kind.reported_mtu, 0)
        and logged_at >= fresh_since and id > after_id
      order by logged_at desc limit 1) is not null
    from kind where id > after_id;
  end $$;
  comment on function last_of_each_kind is
    'A kind is fresh if any of its probes is. That may not be its last, if a clock went back';

  create function first_of_each_kind(of_path bigint, after_id bigint, of_size bigint, how_many bigint)
  returns setof probe
  language plpgsql stable set enable_sort = off set enable_incremental_sort = off as $$
  begin
    return query
    select first.* from last_of_each_kind(of_path, after_id, '-infinity', of_size, of_size) kind,
      lateral (
        select * from probe
        where path_id = of_path and size = of_size and outcome = kind.outcome
          and (coalesce(reported_mtu, 0), id) > (coalesce(kind.reported_mtu, 0), after_id)
        order by coalesce(reported_mtu, 0), id limit how_many) first
    where first.reported_mtu is not distinct from kind.reported_mtu;
  end $$
  """
