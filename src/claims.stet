// A community can claim a record, whether or not its custodians name it. The service records the
// claim and shows it to those involved. Only the claimant can withdraw it, and nobody can rule on
// it.
import error
import format
import json { Json }
import sql { Row }
import server/db { Page, Tx }
import server/http { Created }
import server/owned
import server/verbs { Verbs }
import ./access { ClaimStatement, ItemId, Party }
import ./items
import ./uses { Note }

pub fn add_routes(edit router: http.Router<Text>) {
  router.change("POST /items/:id/claims", make_claim)
  router.query("GET /claims", list_claims)
  router.change("DELETE /claims/:id", withdraw)
}

// A sole claim says that no other community should hold the record.
data NewClaim is Json { is_sole: Bool, statement: Note }
data Made is Json, Row { id: Int }

fn make_claim(me: Party, edit tx: Tx, id: ItemId, new: NewClaim) -> Created<Made> {
  me.check_can_claim()
  record = access.lock_record(edit tx, id)
  if record.id != id { fail items.not_a_record() }

  Created(
    tx.execute_one<Made>("""
      insert into {access.own_claims(me, record)} (record_id, community_id, is_sole, statement)
      values ({id}, {me.id}, {new.is_sole}, {new.statement})
      on conflict do nothing returning id
      """)
      else fail error.conflict("You already claim that record.", code: "already_claimed")
  )
}

data Summary is Json, Row {
  id: Int,
  record_id: ItemId,
  community_id: Int,
  is_sole: Bool,
  made_at: Moment,
}

data ClaimView is Json { summary: format.Flat<Summary>, statement: Text? }

fn views(me: Party, edit tx: Tx, found: [Summary]) -> List<ClaimView> {
  readable = tx.all<ClaimStatement>("""
    select * from {access.readable_statements(me)} readable
    where id = any({found.map(each => each.id)})
    """)
  statements = Map.of(readable, each => (each.id, each.statement))
  found.map(each => ClaimView { summary: format.Flat(each), statement: statements.get(each.id) })
}

data Filter is http.Query { record_id: ItemId?, awaiting: Bool = false }

fn list_claims(
  me: Party,
  edit tx: Tx,
  filter: Filter,
  paging: owned.Wanted<100>,
) -> Page<ClaimView> {
  var rows = access.visible_claims(me)
  if filter.record_id is some(id) { rows = rows.where("record_id = {id}") }

  // Another's claim awaits a custodian until the claimant holds the record, or for as long as it's
  // sole.
  if filter.awaiting {
    rows = rows.where("""
      community_id <> {me.id} and exists (
        select 1 from {access.held_items(me)} where item.id = claim.record_id
          and (claim.is_sole or not exists (
            select 1 from {access.holdings()} holding
            where holding.collection_id = item.collection_id and holding.party_id = claim.community_id)))
      """)
  }

  page = tx.page<Summary>(rows, "id", paging.page())
  Page { items: views(me, edit tx, page.items), next: page.next }
}

fn withdraw(me: Party, edit tx: Tx, id: Int) {
  me.check_can_claim()
  made = error.found(tx.find<Summary>(access.visible_claims(me), id))
  record = access.lock_record(edit tx, made.record_id)
  tx.must_change("delete from {access.own_claims(me, record)} where id = {id}")
}
