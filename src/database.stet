// The tables, and the rules that the database keeps about their rows.
import server/api_keys_sql
import server/db
import server/db_rules
import server/idempotency_sql
import server/jobs_sql
import server/members_sql
import server/session_sql

pub type Migrations {}

// At startup the server runs any of these that it hasn't run before. To change a table, add a step
// at the end, and never edit one that has run.
pub Migrations is db.Schema {
  steps = [
    db.app_id("837a1d9689df36b7"),
    idempotency_sql.create_table,
    members_sql.create_table,
    session_sql.create_table,
    db.step(
      "create_tunnel_type",
      """
        create table tunnel_type (
          name text primary key,
          overhead bigint not null check (overhead >= 0))
        """,
    ),
    jobs_sql.create_calls_table,
    members_sql.create_reset_table,
    db.step(
      "create_stack",
      """
        create table stack (
          name text primary key,
          link_mtu bigint not null,
          effective_mtu bigint not null check (effective_mtu > 0));
        create table layer (
          stack text not null references stack on delete cascade,
          depth bigint not null,
          tunnel_type text not null references tunnel_type,
          own_overhead bigint check (own_overhead >= 0),
          primary key (stack, depth));
        create index layer_by_tunnel_type on layer (tunnel_type)
        """,
    ),
    db_rules.always(
      "stack_adds_up",
      "stack",
      """
        effective_mtu = link_mtu - (
          select coalesce(sum(coalesce(layer.own_overhead, tunnel_type.overhead)), 0)
          from layer join tunnel_type on tunnel_type.name = layer.tunnel_type
          where layer.stack = stack.name)
        """,
    ),
    api_keys_sql.create_table,
    db.step(
      "create_agent",
      """
        create table agent (
          id bigserial primary key,
          host text not null,
          site text not null,
          unique (site, host))
        """,
    ),
    db.step(
      "create_path_and_probe",
      """
        create table path (
          id bigserial primary key,
          agent_id bigint not null references agent,
          stack text not null references stack,
          target text not null,
          smallest_arrived bigint,
          largest_arrived bigint,
          smallest_bounced bigint,
          smallest_vanished bigint,
          largest_missing bigint,
          status text not null,
          last_probe_at timestamptz not null,
          unique (agent_id, stack, target),
          constraint black_hole_has_evidence
            check (status <> 'black_hole' or (largest_missing > smallest_arrived) is true));
        create index path_by_stack on path (stack, id);
        create index path_by_status on path (status, id);
        create table probe (
          id bigserial primary key,
          path_id bigint not null references path,
          size bigint not null check (size > 0),
          outcome text not null check (outcome in ('arrived', 'bounced', 'vanished')),
          logged_at timestamptz not null);
        create index probe_by_path on probe (path_id, id)
        """,
    ),
    db.step(
      "add_path_review_at",
      """
        alter table path add column review_at timestamptz;
        update path set review_at = now();
        comment on column path.review_at is 'The next nightly pass, or null if the path is stale';
        create index path_by_review_at on path (review_at, id) where review_at is not null
        """,
    ),
    db.step("add_probe_key_hash", "alter table probe add column key_hash bytea").ignorable(),
    db.step(
      "index_probe_by_key",
      """
        create unique index concurrently if not exists probe_by_key on probe (path_id, key_hash)
        where key_hash is not null
        """,
    ),
    db.step(
      "add_status_follows_evidence",
      """
        alter table path add constraint status_follows_evidence check (status = case
          when smallest_arrived is null then 'nothing_arrived'
          when largest_missing > smallest_arrived then 'black_hole'
          when least(smallest_bounced, smallest_vanished) <= largest_arrived then 'inconsistent'
          else 'healthy' end) not valid
        """,
    ).ignorable(),
    db.step(
      "validate_status_follows_evidence",
      "alter table path validate constraint status_follows_evidence",
    ).ignorable(),
  ]
}
