// Institutions and communities keep their items in collections.
import error
import json { Json }
import sql { Row }
import server/db { Page, Tx }
import server/http { Created }
import server/owned
import server/verbs { Verbs }
import ./access { Party }

pub fn add_routes(edit router: http.Router<Text>) {
  router.change("POST /collections", start_collection)
  router.query("GET /collections", list_collections)
  router.query("GET /collections/:id", find)
}

pub type Title = Text where 1 <= it.char_count() <= 500 and not it.is_blank()

data NewCollection is Json { title: Title }
data Started is Json { id: Int }

fn start_collection(me: Party, edit tx: Tx, new: NewCollection) -> Created<Started> {
  Created(Started { id: access.start_collection(edit tx, me, new.title) })
}

pub data Collection is Json, Row {
  id: Int,
  title: Text,
  divided_from: Int?,
  custodian_ids: List<Int>,
}

fn held_by(me: Party) -> sql.Rows<Collection> {
  """
    select collection.id, collection.title, collection.divided_from,
      array(select holding.party_id from {access.holdings()} holding
        where holding.collection_id = collection.id order by 1) as custodian_ids
    from {access.held_collections(me)}
    """
}

fn list_collections(me: Party, edit tx: Tx, paging: owned.Wanted<100>) -> Page<Collection> {
  tx.page<Collection>(held_by(me), "id", paging.page())
}

pub fn find(me: Party, edit tx: Tx, id: Int) -> Collection {
  error.found(tx.find<Collection>(held_by(me), id))
}
