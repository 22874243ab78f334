// Each custodian enters its own conditions, and may add restrictions to them for one collection.
import error
import json { Json }
import server/db { Tx }
import server/http { SignedIn }
import server/verbs { Verbs }
import ./access { Holding, Party }
import ./consent { Conditions, Custodians, Purpose, Restrictions }

pub fn add_routes(edit router: http.Router<Text>) {
  router.change("PUT /conditions", set_conditions)
  router.query(
    "GET /parties/:id/conditions",
    (_: SignedIn<Text>, edit tx: Tx, id: Int) => of_party(edit tx, id),
  )
  router.change("PUT /collections/:id/restrictions", set_restrictions)
  router.query("GET /collections/:id/restrictions", show_restrictions)
}

fn set_conditions(me: Party, edit tx: Tx, new: Conditions) {
  profile = access.own_conditions(me)
  error.check(
    not new.allowed.any(purpose => new.refused.has(purpose)),
    "A purpose can't be both allowed and refused.",
  )

  tx.must_change("""
    update {profile}
    set allowed = {without_repeats(new.allowed)}::text[], refused = {without_repeats(new.refused)}::text[],
      terms = {new.terms}::text[]
    """)
}

fn without_repeats(purposes: [Purpose]) -> List<Purpose> {
  Purpose.all.filter(each => purposes.has(each))
}

pub fn of_party(edit tx: Tx, id: Int) -> Conditions {
  error.found(tx.find<access.PartyConditions>(access.all_conditions(), id)).conditions
}

pub fn check_can_approve(me: Party, edit tx: Tx, collection_id: Int, purpose: Purpose) {
  own = load_custodians_without_terms(edit tx, [collection_id])[collection_id][me.id].conditions
  if own.refused.has(purpose) {
    fail error.conflict("Your own conditions refuse that purpose.", code: "against_conditions")
  }
}

// What's left out stays as it is, since inherited terms can be too many to send back.
data NewRestrictions is Json { ask_first: List<Purpose>?, extra_terms: List<Text>? }

fn set_restrictions(me: Party, edit tx: Tx, id: Int, new: NewRestrictions) {
  // Sending `ask_first` always pauses inherited uses, of just those purposes and that collection.
  claim if succeeds and new.ask_first is not none { access.drop_inherited_grants called }
  claim before access.drop_inherited_grants(_, whose, locked, paused) {
    whose.id == me.id
      and new.ask_first is some(sent)
      and paused == sent
      and any access.lock_collection(_, _, wanted) returned found {
        wanted == id and found.id == locked.id
      }
  }

  error.check(
    new.ask_first is not none or new.extra_terms is not none,
    "Send ask_first, extra_terms or both.",
  )

  collection = access.lock_collection(me, edit tx, id)
  custody = access.custody_to_change(me, collection)
  if new.ask_first is some(purposes) {
    listed = without_repeats(purposes)
    tx.must_change(
      "update {custody} set ask_first = {listed}::text[], sent_ask_first = {listed}::text[]"
    )

    // An inherited use goes on past an inherited list, but not past one that its custodian sent.
    access.drop_inherited_grants(edit tx, me, collection, purposes)
  }

  if new.extra_terms is some(terms) {
    tx.must_change("update {custody} set extra_terms = {terms}::text[]")
  }
}

fn show_restrictions(me: Party, edit tx: Tx, id: Int) -> Restrictions {
  error.found(
    tx.one<Restrictions>("select * from {access.own_custody(me)} where collection_id = {id}")
  )
}

// Returns the custodians of each of these collections, by the collection's id.
pub fn load_custodians(edit tx: Tx, collection_ids: [Int]) -> Map<Int, Custodians> {
  by_collection(tx.all<Holding>("""
    select * from {access.holdings()} holding
    where collection_id = any({collection_ids}) order by party_id
    """))
}

// Terms play no part in consent, and a custodian can have any number of them. So use this unless
// they're to be shown or inherited.
pub fn load_custodians_without_terms(edit tx: Tx, collection_ids: [Int]) -> Map<Int, Custodians> {
  by_collection(tx.all<Holding>("""
    select collection_id, party_id, allowed, refused, ask_first, sent_ask_first,
      array[]::text[] as terms, array[]::text[] as extra_terms
    from {access.holdings()} holding
    where collection_id = any({collection_ids}) order by party_id
    """))
}

fn by_collection(holdings: [Holding]) -> Map<Int, Custodians> {
  // No custodian is left out, and each has its own conditions and its restrictions for that
  // collection.
  claim every each in holdings {
    result.get(each.collection_id) is some(custodians) and custodians.has(each.party_id)
  }

  claim every collection_id, custodians in result {
    every party_id, custodian in custodians {
      holdings.has(Holding { collection_id, party_id, custodian })
    }
  }

  var found = Map<Int, Custodians>()
  for each in holdings {
    found.get_or_insert(each.collection_id, Map()).put(each.party_id, each.custodian)
  }

  found
}
