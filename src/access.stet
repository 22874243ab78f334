// Who is calling, and which rows they may reach. A statement takes each table from one of these
// functions, so a handler can't forget whose rows it may see.

import json { Json }
import keys
import sql { Row }
import server/auth
import server/http { Staff }
import server/tables

// ## Callers

// Institutions and communities can hold items. Any party can ask to use one.
pub type Kind = institution | community | user
pub Kind is Json
pub Kind is Row

// The governance group isn't a party, so it can't hold, use or decide anything.
pub const governance_role = 1
const governance_id: Str = "governance"
const party_role = 0

data TokenOwner is Row { id: Int }

// The governance group's token is a setting. A party's is stored, as its hash.
pub fn sign_in(request: http.SignInRequest, admin_token: keys.Key) -> auth.SignIn<Text> {
  proof = auth.verify_key("ADMIN_TOKEN", request.bearer(), admin_token) catch e {
    return auth.key_unavailable(e)
  }

  if proof is not none {
    return auth.by_proof_lookup(proof, _ => :found(copy governance_id, governance_role))
  }

  auth.by_hash(request.bearer(), hash => {
    owner = Parties.whole().find_by_token<TokenOwner>("token_hash", hash) else return :unknown
    :found("{owner.id}", party_role)
  })
}

// ## Parties

pub type Parties {}

Parties is tables.Shared {
  name = "party"
  fixed = ["kind"]
}

pub fn parties_for_governance(_: Staff<Text>) -> sql.Writable<Parties, sql.Everyone> {
  Parties.rows()
}

pub data Profile is Json, Row { id: Int, name: Text, kind: Kind }

// Everyone who is signed in may see who takes part.
pub fn directory() -> sql.Rows<Profile> { "select id, name, kind from {Parties.rows()}" }
