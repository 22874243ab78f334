// A custodian files an item in another of its collections. Custody is of a collection, so it has to
// hold both alone, or the item would change hands.
import error
import json { Json }
import server/db { Tx }
import server/http
import server/verbs { Verbs }
import ./access { ItemId, Party }
import ./collections
import ./conditions
import ./items

pub fn add_routes(edit router: http.Router<Text>) {
  router.change("PUT /items/:id/collection", file_item)
}

data Destination is Json { collection_id: Int }

fn file_item(me: Party, edit tx: Tx, id: ItemId, new: Destination) {
  // The item only goes from its own collection to the one that was named, and only if the caller
  // was found to hold both alone. So it never changes hands.
  claim before access.refile(_, _, moved, source, target) {
    moved == id
      and target.id == new.collection_id
      and (any items.find(_, _, asked) returned found {
        asked == id and found.collection_id == source.id and found.custodian_ids == [me.id]
      })
      and any collections.find(_, _, asked) returned found {
        asked == target.id and found.custodian_ids == [me.id]
      }
  }

  // Each of those is read under its lock.
  claim before items.find(_, _, asked) { access.lock_record(_, asked) returned _ }
  claim before collections.find(_, _, asked) { access.lock_collection(_, _, asked) returned _ }

  // It does go, unless it's there already.
  claim if succeeds {
    any items.find(_, _, _) returned found {
      (found.collection_id != new.collection_id) == (access.refile called)
    }
  }

  // It never goes without its untils, or without the pause that the custodian sent for that
  // collection.
  claim if succeeds {
    after access.refile(_, _, _, source, target) returned _ {
      access.carry_untils(_, _, id, source, target) returned _
        and any conditions.load_custodians_without_terms(_, _) returned loaded {
          any access.drop_grants_of_item(_, whose, _, paused, purposes) returned _ {
            whose.id == me.id
              and paused == id
              and purposes == loaded[target.id][me.id].sent_ask_first
          }
        }
    }
  }

  record = access.lock_record(edit tx, id)
  item = items.find(me, edit tx, id)
  (from, to) = access.lock_two_collections(me, edit tx, item.collection_id, new.collection_id)
  destination = collections.find(me, edit tx, to.id)
  if item.custodian_ids != [me.id] or destination.custodian_ids != [me.id] {
    fail error.conflict(
      "Nothing can be moved into or out of what is held jointly.",
      code: "held_jointly",
    )
  }

  if from.id == to.id { return }
  access.refile(edit tx, record, id, from, to)
  access.carry_untils(edit tx, record, id, from, to)

  // Under an `ask_first` that the custodian sent, only its own approval counts.
  own = conditions.load_custodians_without_terms(edit tx, [to.id])[to.id][me.id]
  access.drop_grants_of_item(edit tx, me, record, id, own.sent_ask_first)
}
