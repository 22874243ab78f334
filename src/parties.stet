// The governance group registers the institutions, communities and users that take part.
import error
import json { Json }
import sql { Row }
import server/db { Tx }
import server/http { Created, Staff }
import server/verbs { Verbs }
import ./access { Kind }

pub fn add_routes(edit router: http.Router<Text>) { router.change("POST /parties", register) }

type Name = Text where 1 <= it.char_count() <= 200 and not it.is_blank()

data NewParty is Json { name: Name, kind: Kind }
data Registered is Json, Row { id: Int }

fn register(staff: Staff<Text>, edit tx: Tx, new: NewParty) -> Created<Registered> {
  Created(
    tx.execute_one<Registered>("""
      insert into {access.parties_for_governance(staff)} (name, kind)
      values ({new.name}, {new.kind})
      on conflict (name) do nothing returning id
      """)
      else fail error.conflict("A party already has that name.", code: "name_taken")
  )
}
