// The tables, and the rules that the database keeps whichever route writes to them.
import server/db
import server/idempotency_sql

pub type Migrations {}

// At startup the server runs any of these that it hasn't run before. To change a table, add a step
// at the end, and never edit one that has run.
pub Migrations is db.Schema {
  steps = [
    db.app_id("47ea0478887f889c"),
    idempotency_sql.create_table,
    db.step(
      "create_party",
      """
        create table party (
          id bigserial primary key,
          name text not null unique,
          kind text not null check (kind in ('institution', 'community', 'user')),
          token_hash bytea unique)
        """,
    ),
  ]
}
