// A custodian offers a community its part of a collection. An offer changes nothing by itself.
import error
import json { Json }
import sql { Row }
import server/db { Page, Tx }
import server/http { Created }
import server/owned
import server/verbs { Verbs }
import ./access { ItemId, Party }
import ./collections
import ./consent { Consent }
import ./handover
import ./items { ItemKind }
import ./placement { Outcome }

pub fn add_routes(edit router: http.Router<Text>) {
  router.with(http.Options { time_limit: 10m }, group => {
    group.change("POST /collections/:id/transfers", offer)
  })

  router.query("GET /transfers", list_transfers)
  router.query("GET /transfers/:id", find)
  router.query("GET /transfers/:id/items", list_offered)
  router.query("GET /transfers/:id/uses", list_uses)
  router.change("POST /transfers/:id/decline", decline)
  router.change("POST /transfers/:id/withdraw", withdraw)
}

data NewOffer is Json { recipient_id: Int }
data Offered is Json { id: Int, item_count: Int }

// The offer lists the collection's records for which the giver names that community, and their
// transcripts and descriptions from whichever collections those are in.
fn offer(me: Party, edit tx: Tx, id: Int, new: NewOffer) -> Created<Offered> {
  _ = access.lock_collection(me, edit tx, id)
  handover.wait_out_locks(edit tx)
  collection = collections.find(me, edit tx, id)
  recipient = tx.find<access.Profile>(access.directory(), new.recipient_id)
  error.check(
    recipient is some(party) and party.kind is :community and party.id != me.id,
    "The recipient has to be a community, and not the giver.",
  )

  transfer_id = tx.execute_one<Int>("""
    insert into {access.own_transfers(me)} (collection_id, title, giver_id, recipient_id)
    values ({id}, {collection.title}, {me.id}, {new.recipient_id})
    on conflict do nothing returning id
    """)
    else fail error.conflict("That offer is already open.", code: "already_offered")

  item_count = tx.execute_and_count("""
    insert into {access.offered_items(me)} (transfer_id, item_id, community_ids)
    select {transfer_id}, place.id, named.community_ids
    from (
      select concern.record_id, array_agg(concern.community_id order by concern.community_id) as community_ids
      from {access.own_concerns(me)} join {access.places()} record on record.id = concern.record_id
      where record.collection_id = {id} group by concern.record_id) named
    join {access.places()} place on place.record_id = named.record_id
    where {new.recipient_id} = any(named.community_ids)
    """)
  if item_count == 0 {
    fail error.conflict(
      "No record in that collection names that community.",
      code: "nothing_to_offer",
    )
  }

  Created(Offered { id: transfer_id, item_count })
}

pub type State = open | accepted | declined | withdrawn
pub State is Json
pub State is Row

pub data Transfer is Json, Row {
  id: Int,
  collection_id: Int,
  title: Text,
  giver_id: Int,
  recipient_id: Int,
  state: State,
  offered_at: Moment,
  closed_at: Moment?,
}

data Filter is http.Query { awaiting: Bool = false }

fn list_transfers(
  me: Party,
  edit tx: Tx,
  filter: Filter,
  paging: owned.Wanted<100>,
) -> Page<Transfer> {
  var rows = access.own_transfers(me)
  if filter.awaiting {
    rows = rows.where("recipient_id = {me.id} and state = 'open'")
  }

  tx.page<Transfer>(rows, "id", paging.page())
}

pub fn find(me: Party, edit tx: Tx, id: Int) -> Transfer {
  error.found(tx.find<Transfer>(access.own_transfers(me), id))
}

data OfferedItem is Json, Row {
  id: ItemId,
  kind: ItemKind,
  title: Text,
  source_id: ItemId?,
  community_ids: List<Int>,
  outcome: Outcome?,
}

// While an offer is open, each item's outcome is what accepting now would do with it.
fn list_offered(me: Party, edit tx: Tx, id: Int, paging: owned.Wanted<100>) -> Page<OfferedItem> {
  transfer = find(me, edit tx, id)
  rows: sql.Rows<OfferedItem> = """
    select offered_item.item_id as id, label.kind, label.title, label.source_id,
      offered_item.community_ids, offered_item.outcome
    from {access.offered_items(me)} join {access.labels()} label on label.id = offered_item.item_id
    where offered_item.transfer_id = {id}
    """
  var page = tx.page<OfferedItem>(rows, "id", paging.page())

  if transfer.state is :open {
    record_ids = page.items.map(item => item.source_id else item.id)
    placed = handover.place_records(me, edit tx, transfer, record_ids)
    outcomes = Map.of(placed, item => (item.id, item.outcome))
    for edit item in page.items { item.outcome = outcomes[item.id] }
  }

  page
}

data UseReport is Json, Row { use_id: Int, was_allowed: Bool, consent: Consent }

// How each use of the items that moved stood with the recipient, just after the transfer.
fn list_uses(me: Party, edit tx: Tx, id: Int, paging: owned.Wanted<100>) -> Page<UseReport> {
  _ = find(me, edit tx, id)
  rows = access.transferred_uses(me).where("transfer_id = {id}")
  tx.page<UseReport>(rows, "use_id", paging.page())
}

fn decline(me: Party, edit tx: Tx, id: Int) { _ = close(me, edit tx, id, :declined) }
fn withdraw(me: Party, edit tx: Tx, id: Int) { _ = close(me, edit tx, id, :withdrawn) }

// Only the giver withdraws an offer, and only the recipient answers it.
pub fn close(me: Party, edit tx: Tx, id: Int, state: State) -> Transfer {
  claim if succeeds and state is :accepted {
    result.recipient_id == me.id and result.state is :open
  }

  transfer = error.found(tx.find_for_update<Transfer>(access.own_transfers(me), id))
  if me.id != if state is :withdrawn { transfer.giver_id } else { transfer.recipient_id } {
    fail error.forbidden("That's for the other party to do.")
  }

  if transfer.state is not :open { fail error.conflict("That offer is closed.", code: "closed") }

  tx.must_change(
    "update {access.own_transfers(me)} set state = {state}, closed_at = now() where id = {id}"
  )
  transfer
}
