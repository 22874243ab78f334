// The governance group registers the institutions, communities and users that take part.
import error
import json { Json }
import sql { Row }
import server/auth
import server/db { Page, Tx }
import server/http { Created, SignedIn, Staff }
import server/owned
import server/verbs { Verbs }
import ./access { Kind, Profile }

pub fn add_routes(edit router: http.Router<Text>) {
  router.change("POST /parties", register)
  router.read("GET /parties", list_parties)

  // A token is never stored, so a retry can't be sent the same one. It gets a new one.
  router.change("POST /parties/:id/token", replace_token, key: :ignored)
}

type Name = Text where 1 <= it.char_count() <= 200 and not it.is_blank()

data NewParty is Json { name: Name, kind: Kind }
data Registered is Json, Row { id: Int }

fn register(staff: Staff<Text>, edit tx: Tx, new: NewParty) -> Created<Registered> {
  Created(
    tx.execute_one<Registered>("""
      insert into {access.parties_for_governance(staff)} (name, kind)
      values ({new.name}, {new.kind})
      on conflict (name) do nothing returning id
      """)
      else fail error.conflict("A party already has that name.", code: "name_taken")
  )
}

fn list_parties(_: SignedIn<Text>, paging: owned.Wanted<100>) -> Page<Profile> {
  db.page<Profile>(access.directory(), "id", paging.page())
}

// The party's last token stops working.
fn replace_token(staff: Staff<Text>, edit tx: Tx, id: Int) -> http.Response {
  token = auth.new_token()
  parties = access.parties_for_governance(staff)
  tx.must_change("update {parties} set token_hash = {token.hash} where id = {id}")
  http.json_with_token(201, "token", token)
}
