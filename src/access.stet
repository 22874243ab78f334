// Who is calling, and which rows they may reach. A statement takes each table from one of these
// functions, so a handler can't forget whose rows it may see.

import json { Json }
import keys
import sql { Row }
import server/auth
import server/http { Staff }
import server/tables

// ## Callers

// Institutions and communities can hold items. Any party can ask to use one.
pub type Kind = institution | community | user
pub Kind is Json
pub Kind is Row

// The governance group isn't a party, so it can't hold, use or decide anything.
pub const governance_role = 1
const governance_id: Str = "governance"

// The governance group's token is a setting.
pub fn sign_in(request: http.SignInRequest, admin_token: keys.Key) -> auth.SignIn<Text> {
  proof = auth.verify_key("ADMIN_TOKEN", request.bearer(), admin_token) catch e {
    return auth.key_unavailable(e)
  }

  auth.by_proof_lookup(proof, _ => :found(copy governance_id, governance_role))
}

// ## Parties

pub type Parties {}

Parties is tables.Shared {
  name = "party"
  fixed = ["kind"]
}

pub fn parties_for_governance(_: Staff<Text>) -> sql.Writable<Parties, sql.Everyone> {
  Parties.rows()
}
