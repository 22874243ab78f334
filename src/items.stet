// Custodians add items to their collections, and see all that's held in their name.
import error
import format
import json { Json }
import sql { Row }
import server/db { Page, Tx }
import server/http { Created }
import server/owned
import server/row
import server/verbs { Verbs }
import ./access { ItemId, Party }
import ./collections { Title }

pub fn add_routes(edit router: http.Router<Text>) {
  router.with(http.Options { max_body: 2_000_000 }, group => {
    group.change("POST /collections/:id/items", add_item)
  })

  router.query("GET /items", list_items)
  router.query("GET /items/:id", show_item)
}

pub table ItemKind | has_source: Bool {
  recording        | false
  document         | false
  image            | false
  transcript       | true
  description      | true
}

pub ItemKind is Json
pub ItemKind is Row

// `content` is the item's text, or says where the original is kept.
data NewItem is Json { kind: ItemKind, title: Title, content: Text, source_id: ItemId? }
data Added is Json, Row { id: ItemId }

fn add_item(me: Party, edit tx: Tx, id: Int, new: NewItem) -> Created<Added> {
  error.check(
    new.kind.has_source == (new.source_id is not none),
    "A transcript or a description needs a source_id, and nothing else may have one.",
  )

  if new.source_id is some(source_id) { _ = access.lock_record(edit tx, source_id) }
  collection = access.lock_collection(me, edit tx, id)
  check_held_alone(me, edit tx, id)
  if new.source_id is some(source_id) {
    check_held_alone(me, edit tx, find_record(me, edit tx, source_id).collection_id)
  }

  Created(row.required(tx.execute_one<Added>("""
    insert into {access.items_to_add(me, collection)} (collection_id, kind, source_id, title, content, added_by)
    values ({id}, {new.kind}, {new.source_id}, {new.title}, {new.content}, {me.id})
    returning id
    """)))
}

// Adding to what's held jointly would make the others custodians of an item that they never
// accepted.
fn check_held_alone(me: Party, edit tx: Tx, collection_id: Int) {
  if collections.find(me, edit tx, collection_id).custodian_ids.size > 1 {
    fail error.conflict("Nothing can be added to what is held jointly.", code: "held_jointly")
  }
}

pub data Item is Json, Row {
  id: ItemId,
  collection_id: Int,
  kind: ItemKind,
  title: Text,
  source_id: ItemId?,
  custodian_ids: List<Int>,
  added_at: Moment,
}

fn held_by(me: Party) -> sql.Rows<Item> {
  """
    select item.id, item.collection_id, item.kind, item.title, item.source_id, item.added_at,
      array(select holding.party_id from {access.holdings()} holding
        where holding.collection_id = item.collection_id order by 1) as custodian_ids
    from {access.held_items(me)}
    """
}

pub fn find(me: Party, edit tx: Tx, id: ItemId) -> Item {
  error.found(tx.find<Item>(held_by(me), id))
}

// Returns a record that the caller holds. Its transcripts and descriptions don't count as records.
pub fn find_record(me: Party, edit tx: Tx, id: ItemId) -> Item {
  item = find(me, edit tx, id)
  if item.kind.has_source { fail not_a_record() }
  item
}

pub fn not_a_record() -> error.Error {
  error.conflict("That item follows its source, so name the source.", code: "not_a_record")
}

data Filter is http.Query { collection_id: Int?, source_id: ItemId? }

fn list_items(me: Party, edit tx: Tx, filter: Filter, paging: owned.Wanted<100>) -> Page<Item> {
  var rows = held_by(me)
  if filter.collection_id is some(id) { rows = rows.where("collection_id = {id}") }
  if filter.source_id is some(id) { rows = rows.where("source_id = {id}") }
  tx.page<Item>(rows, "added_at, id", paging.page())
}

data WholeItem is Json { item: format.Flat<Item>, content: Text }

fn show_item(me: Party, edit tx: Tx, id: ItemId) -> WholeItem {
  item = find(me, edit tx, id)
  content =
    row.required(tx.one<Text>("select content from {access.held_items(me)} where id = {id}"))
  WholeItem { item: format.Flat(item), content }
}
