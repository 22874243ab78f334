// The tables, and the rules that the database keeps whichever route writes to them.
import server/db
import server/db_rules
import server/idempotency_sql

pub type Migrations {}

// At startup the server runs any of these that it hasn't run before. To change a table, add a step
// at the end, and never edit one that has run.
pub Migrations is db.Schema {
  steps = [
    db.app_id("47ea0478887f889c"),
    idempotency_sql.create_table,
    db.step(
      "create_party",
      """
        create table party (
          id bigserial primary key,
          name text not null unique,
          kind text not null check (kind in ('institution', 'community', 'user')),
          token_hash bytea unique)
        """,
    ),

    // Custody is of a collection, so all of its items have the same custodians.
    db.step(
      "create_collection",
      """
        create table collection (id bigserial primary key, title text not null);
        create table custody (
          collection_id bigint not null references collection,
          party_id bigint not null references party,
          primary key (collection_id, party_id));
        create index custody_by_party on custody (party_id, collection_id)
        """,
    ),
    db_rules.always(
      "collection_has_a_custodian",
      "collection",
      "exists (select 1 from custody where custody.collection_id = collection.id)",
    ),

    // A transcript or a description has a source. Any other item is a record, and is its own
    // `record_id`. An id is random, so that only those who were told it can ask about the item.
    db.step(
      "create_item",
      """
        create table item (
          id uuid primary key default gen_random_uuid(),
          collection_id bigint not null references collection,
          kind text not null,
          source_id uuid references item,
          record_id uuid not null generated always as (coalesce(source_id, id)) stored,
          title text not null,
          content text not null,
          added_by bigint not null references party,
          added_at timestamptz not null default now(),
          check ((kind in ('transcript', 'description')) = (source_id is not null)));
        create index item_by_collection on item (collection_id, added_at, id);
        create index item_by_record on item (record_id);
        create index item_by_source on item (source_id)
        """,
    ),
    db_rules.always(
      "item_is_held_with_its_source",
      "item",
      """
        source_id is null
          or array(select custody.party_id from custody
               where custody.collection_id = item.collection_id order by 1)
           = array(select custody.party_id from item source
               join custody on custody.collection_id = source.collection_id
               where source.id = item.source_id order by 1)
        """,
    ),
    db.step(
      "add_conditions",
      """
        alter table party
          add allowed text[] not null default array[]::text[],
          add refused text[] not null default array[]::text[],
          add terms text[] not null default array[]::text[];
        alter table custody
          add ask_first text[] not null default array[]::text[],
          add extra_terms text[] not null default array[]::text[]
        """,
    ),
    db.step(
      "create_use",
      """
        create table item_use (
          id bigserial primary key,
          item_id uuid not null references item,
          user_id bigint not null references party,
          purpose text not null,
          note text not null,
          requested_at timestamptz not null default now());
        create unique index use_is_asked_once on item_use (item_id, user_id, purpose);
        create index use_by_user on item_use (user_id, id);
        create table decision (
          use_id bigint not null references item_use,
          party_id bigint not null references party,
          decision text not null,
          primary key (use_id, party_id))
        """,
    ),

    // A withdrawn use is replaced when it's asked for again.
    db.step(
      "add_use_state",
      """
        alter table item_use add state text not null default 'live'
          check (state in ('live', 'withdrawn', 'replaced'));
        drop index use_is_asked_once;
        create unique index use_is_asked_once on item_use (item_id, user_id, purpose)
          where state <> 'replaced';
        create index use_by_item on item_use (item_id, id)
        """,
    ),
    db.step(
      "create_concern",
      """
        create table concern (
          record_id uuid not null references item,
          named_by bigint not null references party,
          community_id bigint not null references party,
          primary key (record_id, named_by, community_id));
        create index concern_by_community on concern (community_id, record_id)
        """,
    ),

    // `community_ids` is whom the giver named for the item's record when it made the offer.
    db.step(
      "create_transfer",
      """
        create table transfer (
          id bigserial primary key,
          collection_id bigint not null references collection,
          title text not null,
          giver_id bigint not null references party,
          recipient_id bigint not null references party check (recipient_id <> giver_id),
          state text not null default 'open'
            check (state in ('open', 'accepted', 'declined', 'withdrawn')),
          offered_at timestamptz not null default now(),
          closed_at timestamptz);
        create unique index offer_is_open_once on transfer (collection_id, giver_id, recipient_id)
          where state = 'open';
        create index transfer_by_giver on transfer (giver_id, id);
        create index transfer_by_recipient on transfer (recipient_id, id);
        create table offered_item (
          transfer_id bigint not null references transfer,
          item_id uuid not null references item,
          community_ids bigint[] not null,
          primary key (transfer_id, item_id));
        create index offered_item_by_item on offered_item (item_id)
        """,
    ),
    db_rules.on_update("closed_transfer_is_final", "transfer", "old.state = 'open'"),
    db.step(
      "create_claim",
      """
        create table claim (
          id bigserial primary key,
          record_id uuid not null references item,
          community_id bigint not null references party,
          is_sole boolean not null,
          statement text not null,
          made_at timestamptz not null default now(),
          unique (record_id, community_id));
        create index claim_by_community on claim (community_id, id)
        """,
    ),
    db.step(
      "add_acceptance",
      """
        alter table collection add divided_from bigint references collection;
        alter table offered_item add outcome text
        """,
    ),
    db_rules.always(
      "custodians_have_accepted",
      "item",
      """
        not exists (
          select 1 from custody
          where custody.collection_id = item.collection_id and custody.party_id <> item.added_by
            and not exists (
              select 1 from offered_item join transfer on transfer.id = offered_item.transfer_id
              where offered_item.item_id = item.id and transfer.recipient_id = custody.party_id
                and transfer.state = 'accepted'
                and offered_item.outcome in ('handed_over', 'shared')))
        """,
    ),

    // `consent` is the recipient's, as it was just after the transfer.
    db.step(
      "create_transferred_use",
      """
        create table transferred_use (
          transfer_id bigint not null references transfer,
          use_id bigint not null references item_use,
          was_allowed boolean not null,
          consent text not null,
          primary key (transfer_id, use_id))
        """,
    ),

    // An older build would let a user past a standing refusal or an `until`, so it must not start.
    db.step(
      "create_standing_decision",
      """
        create table standing_decision (
          id bigserial primary key,
          collection_id bigint not null references collection,
          party_id bigint not null references party,
          user_id bigint not null references party,
          purpose text not null,
          decision text not null,
          reason text,
          until timestamptz check (until is null or decision in ('approved', 'granted_before')),
          reopen boolean not null check (not reopen or decision = 'approved'),
          decided_at timestamptz not null default now(),
          unique (collection_id, user_id, purpose, party_id));
        create index standing_decision_by_collection on standing_decision (collection_id, id)
        """,
    ).block_rollback(),

    // It's deferred because an acceptance deletes a collection's custodians, and inserts the new.
    db.step(
      "only_custodians_have_standing_decisions",
      """
        alter table standing_decision add constraint only_custodians_have_standing_decisions
          foreign key (collection_id, party_id) references custody deferrable initially deferred
        """,
    ),

    // An older build wouldn't record a list that it's sent, so it must not start.
    db.step(
      "add_sent_ask_first",
      "alter table custody add sent_ask_first text[] not null default array[]::text[]",
    ).block_rollback(),

    // Sending a purpose drops its inherited grants, so one that still has any wasn't sent. Any
    // other may have been.
    db.step(
      "fill_sent_ask_first",
      """
        update custody set sent_ask_first = array(
          select listed from unnest(ask_first) listed
          except select item_use.purpose
          from item join item_use on item_use.item_id = item.id
            join decision on decision.use_id = item_use.id
          where item.collection_id = custody.collection_id and item_use.state <> 'replaced'
            and decision.party_id = custody.party_id and decision.decision = 'granted_before')
        where cardinality(ask_first) > 0
        """,
    ),

    // An `until` that covered a use before its item was filed elsewhere. `standing_id` is the
    // decision that it follows, if any. It's no foreign key, since the row has to outlast a
    // decision that a transfer deletes. An older build would let a user past the end.
    db.step(
      "create_carried_until",
      """
        create table carried_until (
          item_id uuid not null references item,
          user_id bigint not null references party,
          purpose text not null,
          until timestamptz not null,
          standing_id bigint);
        create index carried_until_by_use on carried_until (item_id, user_id, purpose);
        create index carried_until_by_standing on carried_until (standing_id)
        """,
    ).block_rollback(),

    // It's the same rule, but finds each transfer by its id. With a join, Postgres could check
    // every item again for each collection or transfer that the recipient already had.
    db_rules.always(
      "custodians_have_accepted_each_item",
      "item",
      """
        not exists (
          select 1 from custody
          where custody.collection_id = item.collection_id and custody.party_id <> item.added_by
            and not exists (
              select 1 from offered_item
              where offered_item.item_id = item.id and offered_item.outcome in ('handed_over', 'shared')
                and custody.party_id = (select transfer.recipient_id from transfer
                  where transfer.id = offered_item.transfer_id and transfer.state = 'accepted')))
        """,
    ),
    db_rules.drop("custodians_have_accepted"),

    // Every id is above 0, so this only keeps the index for the list, which says so too. Postgres
    // could otherwise use it to find one user's decision, and read the whole collection's each
    // time.
    db.step(
      "index_standing_decisions_for_the_list",
      """
        create index concurrently if not exists standing_decision_in_order
          on standing_decision (collection_id, id) where id > 0
        """,
    ),
    db.step(
      "drop_standing_decision_by_collection",
      "drop index concurrently if exists standing_decision_by_collection",
    ),
  ]
}
