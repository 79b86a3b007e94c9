// The tables, and the rules that the database keeps about their rows.
import server/db
import server/idempotency_sql
import server/jobs_sql
import server/members_sql
import server/session_sql

pub type Migrations {}

// At startup the server runs any of these that it hasn't run before. To change a table, add a step
// at the end, and never edit one that has run.
pub Migrations is db.Schema {
  steps = [
    db.app_id("837a1d9689df36b7"),
    idempotency_sql.create_table,
    members_sql.create_table,
    session_sql.create_table,
    db.step(
      "create_tunnel_type",
      """
        create table tunnel_type (
          name text primary key,
          overhead bigint not null check (overhead >= 0))
        """,
    ),
    jobs_sql.create_calls_table,
    members_sql.create_reset_table,
  ]
}
