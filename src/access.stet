// Who is calling, and which rows they may reach. A statement takes each table from one of these
// functions, so a handler can't forget whose rows it may see.

import error
import json { Json }
import keys
import sql { Row }
import uuid
import server/auth
import server/db { Tx }
import server/http { SignedIn, Staff }
import server/row
import server/row_ids { Id }
import server/tables
import server/verbs
import ./consent { Conditions, Consent, Custodian, Decision, Purpose, StandingDecision }

// ## Callers

// Institutions and communities can hold items. Any party can ask to use one.
pub type Kind = institution | community | user
pub Kind is Json
pub Kind is Row

// The governance group isn't a party, so it can't hold, use or decide anything.
pub const governance_role = 1
const governance_id: Str = "governance"
const party_role = 0

data TokenOwner is Row { id: Int }

// The governance group's token is a setting. A party's is stored, as its hash.
pub fn sign_in(request: http.SignInRequest, admin_token: keys.Key) -> auth.SignIn<Text> {
  proof = auth.verify_key("ADMIN_TOKEN", request.bearer(), admin_token) catch e {
    return auth.key_unavailable(e)
  }

  if proof is not none {
    return auth.by_proof_lookup(proof, _ => :found(copy governance_id, governance_role))
  }

  auth.by_hash(request.bearer(), hash => {
    owner = Parties.whole().find_by_token<TokenOwner>("token_hash", hash) else return :unknown
    :found("{owner.id}", party_role)
  })
}

// A signed-in party, which is any caller but the governance group.
pub check Party { pub readonly id: Int, pub readonly kind: Kind }

pub Party is verbs.Caller<Text> {
  checks = ["party"]

  fn admit(take by: SignedIn<Text>, _given: (), edit tx: Tx) -> Party {
    id = by.id.to_int() else fail error.forbidden("Only a party can do that.")
    Party {
      id,
      kind: row.required(tx.one<Kind>("select kind from {Parties.rows()} where id = {id}")),
    }
  }
}

fn Party.check_can_hold(self) {
  if @kind is :user {
    fail error.forbidden("Only an institution or a community can do that.")
  }
}

pub fn Party.check_can_claim(self) {
  if @kind is not :community { fail error.forbidden("Only a community can do that.") }
}

// ## Locks
// A write locks the record or the collection that it's about, and only then reads what it checks.
// The rows that it may change are only given out with that lock. So it ends before an acceptance of
// the same items begins, or begins after that has ended. Locks are taken in this order: a transfer,
// parties, records, collections.

// A record's lock covers its transcripts and descriptions, and their concerns, claims and uses.
pub check LockedRecord { pub readonly id: ItemId }

// A collection's lock covers its custodians, their restrictions and standing decisions, and which
// items are in it. It's also enough for `drop_inherited_grants`.
pub check LockedCollection { pub readonly id: Int }

// Locks the record that this item is, or belongs to.
pub fn lock_record(edit tx: Tx, item_id: ItemId) -> LockedRecord {
  record_id = error.found(tx.find<Place>(places(), item_id)).record_id
  LockedRecord { id: row.required(tx.find_for_update<Place>(Items.rows(), record_id)).id }
}

// The caller may have given the collection away during the wait, so look for it again afterward.
pub fn lock_collection(me: Party, edit tx: Tx, id: Int) -> LockedCollection {
  _ = error.found(tx.one<Int>("""
    select id from {Collections.rows()}
    where id = {id}
      and id in (select custody.collection_id from {Custody.rows()} where custody.party_id = {me.id})
    for no key update
    """))
  LockedCollection { id }
}

// Takes them in the order of their ids, as an acceptance does, and returns them as they were given.
pub fn lock_two_collections(
  me: Party,
  edit tx: Tx,
  one: Int,
  other: Int,
) -> (LockedCollection, LockedCollection) {
  lower = lock_collection(me, edit tx, min(one, other))
  higher = lock_collection(me, edit tx, max(one, other))
  if one <= other { (lower, higher) } else { (higher, lower) }
}

// ## Parties

pub type Parties {}

Parties is tables.Shared {
  name = "party"
  fixed = ["kind"]
}

pub fn parties_for_governance(_: Staff<Text>) -> sql.Writable<Parties, sql.Everyone> {
  Parties.rows()
}

pub data Profile is Json, Row { id: Int, name: Text, kind: Kind }

// Everyone who is signed in may see who takes part.
pub fn directory() -> sql.Rows<Profile> { "select id, name, kind from {Parties.rows()}" }

pub data PartyConditions is Row { id: Int, conditions: Conditions }

// Conditions are no secret, since those who ask for an item need to know them.
pub fn all_conditions() -> sql.Rows<PartyConditions> {
  "select id, allowed, refused, terms from {Parties.rows()}"
}

pub fn own_conditions(me: Party) -> sql.Writable<Parties, sql.Everyone> {
  me.check_can_hold()
  Parties.rows().where("id = {me.id}")
}

// ## Collections

pub type Collections {}
Collections is tables.Shared { name = "collection" }

pub type Custody {}

Custody is tables.Shared {
  name = "custody"
  fixed = ["collection_id", "party_id"]
}

// The caller's own place in each collection that it holds.
pub fn own_custody(me: Party) -> sql.Rows<Custody> {
  Custody.rows().where("party_id = {me.id}").read_only()
}

pub fn custody_to_change(
  me: Party,
  collection: LockedCollection,
) -> sql.Writable<Custody, sql.Everyone> {
  Custody.rows().restrict_to("party_id = {me.id} and collection_id = {collection.id}")
}

pub fn held_collections(me: Party) -> sql.Rows<Collections> {
  Collections.rows()
    .where("id in (select custody.collection_id from {own_custody(me)})")
    .read_only()
}

// A collection and its first custodian are added together.
pub fn start_collection(edit tx: Tx, me: Party, title: Str) -> Int {
  me.check_can_hold()
  id = row.required(
    tx.execute_one<Int>("insert into {Collections.rows()} (title) values ({title}) returning id")
  )
  tx.execute("insert into {Custody.rows()} (collection_id, party_id) values ({id}, {me.id})")
  id
}

pub data Holding is Row { collection_id: Int, party_id: Int, custodian: Custodian }

// Who holds each collection, and on what conditions. Only show this for one that the caller has
// reached in another way.
pub fn holdings() -> sql.Rows<Holding> {
  """
    select collection_id, party_id, ask_first, sent_ask_first, extra_terms, allowed, refused, terms
    from {Custody.rows()} join {Parties.rows()} on party.id = custody.party_id
    """
}

// ## Items

pub type Items {}

Items is tables.Shared {
  name = "item"
  fixed = ["kind", "source_id", "added_by"]
}

pub Items is row_ids.Table {
  Key = uuid.Uuid
  fn column() -> row_ids.Column { Items.whole().ids_in("id") }
}

pub type ItemId = Id<Items>

pub fn held_items(me: Party) -> sql.Rows<Items> {
  Items.rows()
    .where("collection_id in (select custody.collection_id from {own_custody(me)})")
    .read_only()
}

pub fn items_to_add(me: Party, collection: LockedCollection) -> sql.Writable<Items, sql.Everyone> {
  Items.rows().restrict_to("""
    collection_id = {collection.id}
      and collection_id in (select custody.collection_id from {own_custody(me)})
    """)
}

// For two collections that have the same custodians. package.stet lets only filing.stet call this.
pub fn refile(
  edit tx: Tx,
  record: LockedRecord,
  id: ItemId,
  from: LockedCollection,
  to: LockedCollection,
) {
  tx.must_change("""
    update {Items.rows()} set collection_id = {to.id}
    where id = {id} and record_id = {record.id} and collection_id = {from.id}
    """)
}

pub data Place is Row { id: ItemId, collection_id: Int, record_id: ItemId }

// Where each item is, with none of its text.
pub fn places() -> sql.Rows<Place> { "select id, collection_id, record_id from {Items.rows()}" }

// For a use that every custodian allows. package.stet lets only uses.stet call this.
pub fn item_to_open(id: ItemId) -> sql.Rows<Items> { Items.rows().where("id = {id}").read_only() }

// ## Uses

pub type Uses {}

Uses is tables.Shared {
  name = "item_use"
  fixed = ["item_id", "user_id", "purpose", "note"]
}

pub type UseDecisions {}
UseDecisions is tables.Shared { name = "decision" }

pub fn visible_uses(me: Party) -> sql.Rows<Uses> { all_visible_uses(me).read_only() }

pub fn uses_to_change(me: Party, _: LockedRecord) -> sql.Writable<Uses, sql.Everyone> {
  all_visible_uses(me)
}

pub fn own_uses(me: Party, _: LockedRecord) -> sql.Writable<Uses, sql.Everyone> {
  Uses.rows().restrict_to("user_id = {me.id}")
}

// This asks about one use at a time, as plans.stet says to, so it doesn't read all that's held.
fn all_visible_uses(me: Party) -> sql.Writable<Uses, sql.Everyone> {
  Uses.rows().where("""
    user_id = {me.id} or exists (
      select 1 from {own_custody(me)} where custody.collection_id
        = (select item.collection_id from {Items.rows()} where item.id = item_use.item_id) offset 0)
    """)
}

// What a list of uses is filtered by. These are for finding a page's ids, and the uses that it
// shows have to come from `visible_uses`.
pub data UseKey is Row { id: Int, item_id: ItemId, user_id: Int, purpose: Purpose, state: Text }

pub fn all_use_keys() -> sql.Rows<UseKey> {
  "select id, item_id, user_id, purpose, state from {Uses.rows()}"
}

pub fn visible_use_keys(me: Party, ids: [Int]) -> sql.Rows<UseKey> {
  "select id, item_id, user_id, purpose, state from {visible_uses(me)} where id = any({ids})"
}

// This goes through each item that the caller holds.
pub fn held_use_keys(me: Party) -> sql.Rows<UseKey> {
  """
    select asked.* from {own_custody(me)}
    cross join lateral (
      select id from {Items.rows()} where item.collection_id = custody.collection_id offset 0) item
    cross join lateral (select * from {all_use_keys()} asked where asked.item_id = item.id offset 0) asked
    order by asked.id offset 0
    """
}

pub fn held_or_own_use_keys(me: Party) -> sql.Rows<UseKey> {
  """
    select * from {held_use_keys(me)} held where user_id <> {me.id}
    union all select * from {all_use_keys()} own where user_id = {me.id}
    """
}

// Asking again starts with no approvals, but it mustn't be a way to shake off a refusal.
pub fn carry_objections(edit tx: Tx, _: LockedRecord, from_use: Int, to_use: Int) {
  objections = tx.all<Decided>("""
    select {to_use} as use_id, party_id, decision from {UseDecisions.rows()}
    where use_id = {from_use} and decision in ('refused', 'not_granted_before')
    """)
  _ = tx.insert_all(UseDecisions.rows(), objections)
}

pub fn own_decisions(me: Party, _: LockedRecord) -> sql.Writable<UseDecisions, sql.Everyone> {
  UseDecisions.rows().restrict_to("party_id = {me.id}")
}

// Makes these purposes' uses that are `granted_before` for the caller into requests that it hasn't
// answered. Only an acceptance or filing an item brings such a grant, and those need the
// collection's lock, so no record is locked. It has to be one statement: Postgres then looks again
// at a row that the caller is deciding on meanwhile, and leaves it.
pub fn drop_inherited_grants(
  edit tx: Tx,
  me: Party,
  collection: LockedCollection,
  purposes: [Purpose],
) {
  tx.execute("""
    delete from {UseDecisions.rows()}
    where party_id = {me.id} and decision = 'granted_before' and use_id in (
      select item_use.id from {Uses.rows()} join {Items.rows()} on item.id = item_use.item_id
      where item.collection_id = {collection.id} and item_use.purpose = any({purposes}::text[]))
    """)
}

// The same for one item, without going through the rest of its collection.
pub fn drop_grants_of_item(
  edit tx: Tx,
  me: Party,
  record: LockedRecord,
  id: ItemId,
  purposes: [Purpose],
) {
  tx.execute("""
    delete from {own_decisions(me, record)}
    where decision = 'granted_before' and use_id in (
      select item_use.id from {Uses.rows()}
      where item_use.item_id = {id} and item_use.purpose = any({purposes}::text[]))
    """)
}

pub data Decided is Row { use_id: Int, party_id: Int, decision: Decision }

// Only show these for a use that the caller has reached in another way.
pub fn decisions() -> sql.Rows<Decided> {
  "select use_id, party_id, decision from {UseDecisions.rows()}"
}

// ## Standing decisions

pub type StandingRows {}

StandingRows is tables.Shared {
  name = "standing_decision"
  fixed = ["collection_id", "party_id", "user_id", "purpose"]
}

// Every custodian's, in the collections that the caller holds.
pub fn held_standing(me: Party) -> sql.Rows<StandingRows> {
  StandingRows.rows()
    .where("collection_id in (select custody.collection_id from {own_custody(me)})")
    .read_only()
}

pub fn standing_to_change(
  me: Party,
  collection: LockedCollection,
) -> sql.Writable<StandingRows, sql.Everyone> {
  StandingRows.rows().restrict_to("party_id = {me.id} and collection_id = {collection.id}")
}

// What a standing decision is about.
pub data Subject is Row { collection_id: Int, user_id: Int, purpose: Purpose }

pub data Stood is Row { subject: Subject, party_id: Int, standing: StandingDecision }

// Every standing decision, without its reason. Only show what these say of a use that the caller
// has reached in another way.
pub fn standing_decisions() -> sql.Rows<Stood> {
  """
    select collection_id, user_id, purpose, party_id, id, decision, until, reopen
    from {StandingRows.rows()}
    """
}

// ## Carried untils
// An `until` goes on binding the uses that it covered when their item is filed elsewhere. These go
// by user and purpose, and not by the use's id, so that asking again doesn't shake one off.

pub data CarriedUntil is Row { item_id: ItemId, user_id: Int, purpose: Purpose, until: Moment }
CarriedUntil is tables.Shared { name = "carried_until" }

// Only show these for a use that the caller has reached in another way.
pub fn carried_untils() -> sql.Rows<CarriedUntil> { CarriedUntil.rows().read_only() }

pub fn carry_untils(
  edit tx: Tx,
  _: LockedRecord,
  id: ItemId,
  from: LockedCollection,
  to: LockedCollection,
) {
  // An item that's going back is covered by the decision itself again.
  tx.execute("""
    delete from {CarriedUntil.rows()}
    where item_id = {id} and exists (
      select 1 from {StandingRows.rows()}
      where standing_decision.id = carried_until.standing_id
        and standing_decision.collection_id = {to.id} and standing_decision.until = carried_until.until)
    """)
  tx.execute("""
    insert into {CarriedUntil.rows()} (item_id, user_id, purpose, until, standing_id)
    select item_use.item_id, item_use.user_id, item_use.purpose, stood.until, stood.id
    from {Uses.rows()} join {standing_decisions()} stood
      on (stood.collection_id, stood.user_id, stood.purpose) = ({from.id}, item_use.user_id, item_use.purpose)
    where item_use.item_id = {id} and item_use.state <> 'replaced' and stood.until is not null
    """)
}

// These two have a carried `until` follow the standing decision that it came from. Each has to be
// one statement: Postgres then waits for an acceptance that's detaching a row, and leaves that row.
pub fn move_carried_untils(edit tx: Tx, _: LockedCollection, standing_id: Int, until: Moment) {
  tx.execute("update {CarriedUntil.rows()} set until = {until} where standing_id = {standing_id}")
}

pub fn lift_carried_untils(edit tx: Tx, _: LockedCollection, standing_id: Int) {
  tx.execute("delete from {CarriedUntil.rows()} where standing_id = {standing_id}")
}

// ## Concerns

pub data Concern is Row { record_id: ItemId, named_by: Int, community_id: Int }
Concern is tables.Shared { name = "concern" }

pub fn own_concerns(me: Party) -> sql.Rows<Concern> { concerns().where("named_by = {me.id}") }

pub fn concerns_to_change(me: Party, record: LockedRecord) -> sql.Writable<Concern, sql.Everyone> {
  Concern.rows().restrict_to("named_by = {me.id} and record_id = {record.id}")
}

// Only show these for a record that the caller has reached in another way.
pub fn concerns() -> sql.Rows<Concern> { Concern.rows().read_only() }

// What may be shown of an item to a community that it concerns, which is all but its content.
pub data Label is Row {
  id: ItemId,
  collection_id: Int,
  source_id: ItemId?,
  kind: Text,
  title: Text,
  added_at: Moment,
}

// Only show these for an item that the caller has reached in another way.
pub fn labels() -> sql.Rows<Label> {
  "select id, collection_id, source_id, kind, title, added_at from {Items.rows()}"
}

pub fn records_about(me: Party) -> sql.Rows<Label> {
  labels().where(
    "id in (select concern.record_id from {Concern.rows()} where concern.community_id = {me.id})"
  )
}

// ## Transfers

pub type Transfers {}

Transfers is tables.Shared {
  name = "transfer"
  fixed = ["collection_id", "giver_id", "recipient_id"]
}

pub type OfferedItems {}

OfferedItems is tables.Shared {
  name = "offered_item"
  fixed = ["transfer_id", "item_id", "community_ids"]
}

pub fn own_transfers(me: Party) -> sql.Writable<Transfers, sql.Everyone> {
  Transfers.rows().where_any(["giver_id = {me.id}", "recipient_id = {me.id}"])
}

// A withdrawn offer may have gone to the wrong community, so that no longer sees what was in it.
pub fn offered_items(me: Party) -> sql.Writable<OfferedItems, sql.Everyone> {
  OfferedItems.rows().where("""
    transfer_id in (select transfer.id from {own_transfers(me)}
      where transfer.giver_id = {me.id} or transfer.state <> 'withdrawn')
    """)
}

pub data TransferredUse is Row {
  transfer_id: Int,
  use_id: Int,
  was_allowed: Bool,
  consent: Consent,
}

TransferredUse is tables.Shared { name = "transferred_use" }

pub fn transferred_uses(me: Party) -> sql.Rows<TransferredUse> {
  TransferredUse.rows()
    .where("transfer_id in (select transfer.id from {own_transfers(me)})")
    .read_only()
}

// ## Claims

pub type Claims {}

Claims is tables.Shared {
  name = "claim"
  fixed = ["record_id", "community_id", "is_sole"]
}

// This is the only way to write to a claim, so nobody but its claimant can remove one.
pub fn own_claims(me: Party, record: LockedRecord) -> sql.Writable<Claims, sql.Everyone> {
  me.check_can_claim()
  Claims.rows().restrict_to("community_id = {me.id} and record_id = {record.id}")
}

// Those who would have to settle a record's claims see them: its claimants, its custodians, and the
// communities that they name. Only take a statement from `readable_statements`.
pub fn visible_claims(me: Party) -> sql.Rows<Claims> {
  Claims.rows()
    .where_any([
      "record_id in (select claim.record_id from {Claims.rows()} where claim.community_id = {me.id})",
      "record_id in (select item.id from {held_items(me)})",
      "record_id in (select label.id from {records_about(me)} label)",
    ])
    .read_only()
}

pub data ClaimStatement is Row { id: Int, statement: Text }

// Any community can become a claimant, so that alone doesn't show it another's statement.
pub fn readable_statements(me: Party) -> sql.Rows<ClaimStatement> {
  // With an `exists` for each side of the union, Postgres may read all that the caller holds.
  """
    select id, statement from {Claims.rows()}
    where community_id = {me.id} or exists (
      select 1 from {held_items(me)} where item.id = claim.record_id
      union all select 1 from {records_about(me)} label where label.id = claim.record_id)
    """
}

// ## Accepting a transfer

pub data EveryRow {
  parties: sql.Writable<Parties, sql.Everyone>,
  collections: sql.Writable<Collections, sql.Everyone>,
  custody: sql.Writable<Custody, sql.Everyone>,
  items: sql.Writable<Items, sql.Everyone>,
  concerns: sql.Writable<Concern, sql.Everyone>,
  decisions: sql.Writable<UseDecisions, sql.Everyone>,
  standing: sql.Writable<StandingRows, sql.Everyone>,
  carried_untils: sql.Writable<CarriedUntil, sql.Everyone>,
  transferred_uses: sql.Writable<TransferredUse, sql.Everyone>,
  uses: sql.Rows<Uses>,
  claims: sql.Rows<Claims>,
  offered_items: sql.Rows<OfferedItems>,
}

// An acceptance changes whose rows are whose, so it can't be held to one party's. package.stet lets
// only handover.stet call this.
pub fn for_handover() -> EveryRow {
  EveryRow {
    parties: Parties.rows(),
    collections: Collections.rows(),
    custody: Custody.rows(),
    items: Items.rows(),
    concerns: Concern.rows(),
    decisions: UseDecisions.rows(),
    standing: StandingRows.rows(),
    carried_untils: CarriedUntil.rows(),
    transferred_uses: TransferredUse.rows(),
    uses: Uses.rows().read_only(),
    claims: Claims.rows().read_only(),
    offered_items: OfferedItems.rows().read_only(),
  }
}
