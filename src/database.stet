// The tables, and the rules that the database keeps whichever route writes to them.
import server/db
import server/db_rules
import server/idempotency_sql

pub type Migrations {}

// At startup the server runs any of these that it hasn't run before. To change a table, add a step
// at the end, and never edit one that has run.
pub Migrations is db.Schema {
  steps = [
    db.app_id("47ea0478887f889c"),
    idempotency_sql.create_table,
    db.step(
      "create_party",
      """
        create table party (
          id bigserial primary key,
          name text not null unique,
          kind text not null check (kind in ('institution', 'community', 'user')),
          token_hash bytea unique)
        """,
    ),

    // Custody is of a collection, so all of its items have the same custodians.
    db.step(
      "create_collection",
      """
        create table collection (id bigserial primary key, title text not null);
        create table custody (
          collection_id bigint not null references collection,
          party_id bigint not null references party,
          primary key (collection_id, party_id));
        create index custody_by_party on custody (party_id, collection_id)
        """,
    ),
    db_rules.always(
      "collection_has_a_custodian",
      "collection",
      "exists (select 1 from custody where custody.collection_id = collection.id)",
    ),
  ]
}
