// A custodian files an item in another of its collections. Custody is of a collection, so it has to
// hold both alone, or the item would change hands.
import error
import json { Json }
import server/db { Tx }
import server/http
import server/verbs { Verbs }
import ./access { ItemId, Party }
import ./collections
import ./conditions
import ./items

pub fn add_routes(edit router: http.Router<Text>) {
  router.change("PUT /items/:id/collection", file_item)
}

data Destination is Json { collection_id: Int }

fn file_item(me: Party, edit tx: Tx, id: ItemId, new: Destination) {
  record = access.lock_record(edit tx, id)
  item = items.find(me, edit tx, id)
  (from, to) = access.lock_two_collections(me, edit tx, item.collection_id, new.collection_id)
  destination = collections.find(me, edit tx, to.id)
  if item.custodian_ids != [me.id] or destination.custodian_ids != [me.id] {
    fail error.conflict(
      "Nothing can be moved into or out of what is held jointly.",
      code: "held_jointly",
    )
  }

  if from.id == to.id { return }
  access.refile(edit tx, record, id, from, to)
  access.carry_untils(edit tx, record, id, from, to)

  // Under an `ask_first` that the custodian sent, only its own approval counts.
  own = conditions.load_custodians_without_terms(edit tx, [to.id])[to.id][me.id]
  access.drop_grants_of_item(edit tx, me, record, id, own.sent_ask_first)
}
