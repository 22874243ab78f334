// Which communities a record concerns. Each custodian names them for itself, and a record only goes
// to a community that all of its custodians name.
import error
import json { Json }
import sql { Row }
import server/db { Page, Tx }
import server/http
import server/owned
import server/verbs { Verbs }
import ./access { Concern, ItemId, Party }
import ./items { ItemKind }
import ./placement { Names }

pub fn add_routes(edit router: http.Router<Text>) {
  router.change("PUT /items/:id/concerns", name_communities)
  router.query("GET /items/:id/concerns", show_concerns)
  router.query("GET /records-about-us", list_records_about)
}

data Named is Json { community_ids: List<Int> }

fn name_communities(me: Party, edit tx: Tx, id: ItemId, new: Named) {
  record = access.lock_record(edit tx, id)
  _ = items.find_record(me, edit tx, id)
  communities = tx.all<Int>("""
    select id from {access.directory()} profile
    where id = any({new.community_ids}) and kind = 'community'
    """)
  error.check(communities.size == Set.of(new.community_ids).size, "Only a community can be named.")

  mine = access.concerns_to_change(me, record)
  tx.execute("delete from {mine}")
  _ = tx.insert_all(mine, communities.map(community_id => Concern {
    record_id: id,
    named_by: me.id,
    community_id,
  }))
}

// Returns whom the custodians name for each of these records.
pub fn load(edit tx: Tx, record_ids: [ItemId]) -> Map<ItemId, Names> {
  rows = tx.all<Concern>("""
    select * from {access.concerns()} concern
    where record_id = any({record_ids}::uuid[]) order by named_by, community_id
    """)

  var by_record = Map.of(record_ids, id => (id, Names()))
  for each in rows {
    by_record[each.record_id].get_or_insert(each.named_by, []).push(each.community_id)
  }

  by_record
}

data Naming is Json { custodian_id: Int, community_ids: List<Int> }
data Namings is Json { custodians: List<Naming> }

fn show_concerns(me: Party, edit tx: Tx, id: ItemId) -> Namings {
  record = items.find_record(me, edit tx, id)
  names = load(edit tx, [id])[id]
  Namings {
    custodians: record.custodian_ids.map(custodian_id => {
      Naming { custodian_id, community_ids: names.get(custodian_id) else [] }
    }),
  }
}

data Record is Json, Row {
  id: ItemId,
  kind: ItemKind,
  title: Text,
  custodian_ids: List<Int>,
  added_at: Moment,
}

fn list_records_about(me: Party, edit tx: Tx, paging: owned.Wanted<100>) -> Page<Record> {
  rows: sql.Rows<Record> = """
    select label.id, label.kind, label.title, label.added_at,
      array(select holding.party_id from {access.holdings()} holding
        where holding.collection_id = label.collection_id order by 1) as custodian_ids
    from {access.records_about(me)} label
    """
  tx.page<Record>(rows, "added_at, id", paging.page())
}
