// A standing decision is a custodian's word on all of one user's uses of a collection, for one
// purpose. consent.stet says what it does to a use, and succession.stet what a transfer does to it.
import error
import json { Json }
import sql { Row }
import time
import server/db { Page, Tx }
import server/http
import server/owned
import server/row
import server/verbs { Verbs }
import ./access { ItemId, LockedRecord, Party, Stood, Subject }
import ./collections
import ./conditions
import ./consent { Covers, Decision, Purpose, StandingDecisions }
import ./uses { Note, Verdict }

pub fn add_routes(edit router: http.Router<Text>) {
  router.change("PUT /collections/:id/standing-decisions", decide)
  router.query("GET /collections/:id/standing-decisions", list_decisions)
  router.change("DELETE /standing-decisions/:id", remove)
}

data NewStanding is Json {
  user_id: Int,
  purpose: Purpose,
  decision: Verdict,
  reason: Note?,
  until: time.Timestamp?,  // A Moment can be past the year 9999, which RFC 3339 can't show.
  reopen: Bool?,
}

data Saved is Json, Row { id: Int }

fn decide(me: Party, edit tx: Tx, id: Int, new: NewStanding) -> Saved {
  collection = access.lock_collection(me, edit tx, id)
  _ = collections.find(me, edit tx, id)
  user = tx.find<access.Profile>(access.directory(), new.user_id)
  _ = error.check_field("user_id", user, "isn't a party")
  error.check(
    new.decision is :approved or (new.until is none and new.reopen is none),
    "Only an approval can have until or reopen.",
  )

  until = new.until.map(sent => sent.moment())
  if until is some(end) {
    error.check(end > read_clock(edit tx), "until has to be in the future.")
  }

  if new.decision is :approved { conditions.check_can_approve(me, edit tx, id, new.purpose) }

  saved = row.required(tx.execute_one<Saved>("""
    insert into {access.standing_to_change(me, collection)}
      (collection_id, party_id, user_id, purpose, decision, reason, until, reopen)
    values ({id}, {me.id}, {new.user_id}, {new.purpose}, {new.decision.decision}, {new.reason},
      {until}, {new.reopen else false})
    on conflict (collection_id, user_id, purpose, party_id) do update
    set decision = excluded.decision, reason = excluded.reason, until = excluded.until,
      reopen = excluded.reopen, decided_at = excluded.decided_at
    returning id
    """))

  // A refusal doesn't reach the items that were filed elsewhere, so their uses keep their end.
  if new.decision is :approved {
    match until {
      some(end) => access.move_carried_untils(edit tx, collection, saved.id, end)
      none => access.lift_carried_untils(edit tx, collection, saved.id)
    }
  }

  saved
}

// An `until` goes by the database's clock, which all copies of the server share. Unlike `now()`,
// this counts the time that the transaction has waited for its locks.
pub fn read_clock(edit tx: Tx) -> Moment {
  row.required(tx.one<Moment>("select clock_timestamp()"))
}

data Listed is Json, Row {
  id: Int,
  party_id: Int,
  user_id: Int,
  purpose: Purpose,
  decision: Decision,
  reason: Text?,
  until: Moment?,
  reopen: Bool,
  decided_at: Moment,
}

fn list_decisions(me: Party, edit tx: Tx, id: Int, paging: owned.Wanted<100>) -> Page<Listed> {
  _ = collections.find(me, edit tx, id)

  // database.stet says why its index needs `id > 0`.
  rows = access.held_standing(me).where("collection_id = {id} and id > 0")
  tx.page<Listed>(rows, "id", paging.page())
}

fn remove(me: Party, edit tx: Tx, id: Int) {
  collection_id = error.found(
    tx.one<Int>(
      "select collection_id from {access.held_standing(me)} where id = {id} and party_id = {me.id}"
    )
  )
  collection = access.lock_collection(me, edit tx, collection_id)
  tx.must_change("delete from {access.standing_to_change(me, collection)} where id = {id}")
  access.lift_carried_untils(edit tx, collection, id)
}

// A standing refusal would override the approval, so its custodian has to remove that first.
pub fn check_not_refused(
  me: Party,
  edit tx: Tx,
  record: LockedRecord,
  item_id: ItemId,
  user_id: Int,
  purpose: Purpose,
) {
  refusals = tx.all<Int>("""
    select id from {access.standing_decisions()} stood
    where party_id = {me.id} and user_id = {user_id} and purpose = {purpose} and decision = 'refused'
      and collection_id in (
        select place.collection_id from {access.places()} place where place.id in ({item_id}, {record.id}))
    """)
  if not refusals.is_empty() {
    fail error.conflict(
      "Your own standing decision refuses that use.",
      code: "against_standing_decision",
    )
  }
}

// ## Loading them

// A subject that nobody has decided on is left out.
pub type BySubject = Map<Subject, StandingDecisions>

pub fn load(edit tx: Tx, subjects: [Subject]) -> BySubject {
  by_subject(tx.all<Stood>("""
    select * from {access.standing_decisions()} stood
    where (collection_id, user_id, purpose) in (select * from unnest(
      {subjects.map(each => each.collection_id)}::bigint[], {subjects.map(each => each.user_id)}::bigint[],
      {subjects.map(each => each.purpose)}::text[]))
    """))
}

pub fn load_all(edit tx: Tx, collection_ids: [Int]) -> BySubject {
  by_subject(tx.all<Stood>("""
    select * from {access.standing_decisions()} stood
    where collection_id = any({collection_ids}) order by id
    """))
}

fn by_subject(rows: [Stood]) -> BySubject {
  // None is left out, or counted for another collection, user, purpose or party.
  claim every each in rows {
    result.get(each.subject) is some(standing) and standing.has(each.party_id)
  }

  claim every subject, by_party in result {
    every party_id, standing in by_party { rows.has(Stood { subject, party_id, standing }) }
  }

  var found = BySubject()
  for each in rows {
    found.get_or_insert(each.subject, Map()).put(each.party_id, each.standing)
  }

  found
}

// `subject` is a use's user and purpose, in its item's collection.
pub fn covers(
  loaded: BySubject,
  subject: Subject,
  record_collection_id: Int,
  carried_until: Moment?,
  now: Moment,
) -> Covers {
  Covers {
    on_item: loaded.get(subject) else Map(),
    on_record: loaded.get(Subject { ..subject, collection_id: record_collection_id }) else Map(),
    carried_until,
    now,
  }
}
