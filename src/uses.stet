// Every use of an item begins as a request, and is available only while all of its custodians
// allow it. Nothing stores that answer: it's worked out from their conditions and decisions, and
// the time.
import error
import json { Json }
import sql { Row }
import server/db { Page, PageRequest, Tx }
import server/http { Created }
import server/owned
import server/row
import server/verbs { Verbs }
import ./access { Decided, ItemId, LockedRecord, Party, Subject, UseKey }
import ./conditions
import ./consent { Consent, Covers, Custodians, Decision, Decisions, Purpose }
import ./items
import ./plans
import ./standing { BySubject }

pub fn add_routes(edit router: http.Router<Text>) {
  router.change("POST /items/:id/uses", request_use)
  router.change("POST /items/:id/permissions", record_permission)
  router.query("GET /uses", list_uses)
  router.query("GET /uses/:id", show_use)
  router.change("DELETE /uses/:id", withdraw)
  router.change("PUT /uses/:id/decision", decide)
  router.query("GET /uses/:id/content", open_item)
}

pub type Note = Text where it.char_count() <= 4000

type Status = allowed | awaiting | refused | withdrawn

data NewUse is Json { purpose: Purpose, note: Note }
data Outcome is Json { id: Int, status: Status }

fn request_use(me: Party, edit tx: Tx, id: ItemId, new: NewUse) -> Created<Outcome> {
  record = access.lock_record(edit tx, id)
  Created(outcome(me, edit tx, add_use(me, edit tx, record, id, me.id, new)))
}

data NewPermission is Json { user_id: Int, purpose: Purpose, note: Note }

// Enters a permission that a custodian gave outside the service. It's only that custodian's
// approval.
fn record_permission(me: Party, edit tx: Tx, id: ItemId, new: NewPermission) -> Created<Outcome> {
  record = access.lock_record(edit tx, id)
  _ = items.find(me, edit tx, id)
  user = tx.find<access.Profile>(access.directory(), new.user_id)
  _ = error.check_field("user_id", user, "isn't a party")
  standing.check_not_refused(me, edit tx, record, id, new.user_id, new.purpose)
  use_id =
    add_use(me, edit tx, record, id, new.user_id, NewUse { purpose: new.purpose, note: new.note })
  Created(decide(me, edit tx, use_id, NewDecision { decision: :approved }))
}

fn add_use(
  me: Party,
  edit tx: Tx,
  record: LockedRecord,
  item_id: ItemId,
  user_id: Int,
  new: NewUse,
) -> Int {
  uses = access.uses_to_change(me, record)
  replaced = tx.execute_one<Int>("""
    update {uses} set state = 'replaced'
    where item_id = {item_id} and user_id = {user_id} and purpose = {new.purpose}
      and state = 'withdrawn'
    returning id
    """)

  id = tx.execute_one<Int>("""
    insert into {uses} (item_id, user_id, purpose, note)
    values ({item_id}, {user_id}, {new.purpose}, {new.note})
    on conflict do nothing returning id
    """)
    else fail error.conflict("That use has already been asked for.", code: "already_requested")

  if replaced is some(earlier) { access.carry_objections(edit tx, record, earlier, id) }
  id
}

fn lock_record_of_use(me: Party, edit tx: Tx, id: Int) -> LockedRecord {
  item_id =
    error.found(tx.one<ItemId>("select item_id from {access.visible_uses(me)} where id = {id}"))
  access.lock_record(edit tx, item_id)
}

fn withdraw(me: Party, edit tx: Tx, id: Int) {
  record = lock_record_of_use(me, edit tx, id)
  tx.must_change(
    "update {access.own_uses(me, record)} set state = 'withdrawn' where id = {id} and state = 'live'"
  )
}

fn outcome(me: Party, edit tx: Tx, id: Int) -> Outcome {
  Outcome { id, status: show_use(me, edit tx, id).status }
}

data Use is Row {
  id: Int,
  item_id: ItemId,
  collection_id: Int,
  record_collection_id: Int,
  item_title: Text?,  // Only a custodian is told this.
  user_id: Int,
  user_name: Text,
  purpose: Purpose,
  note: Text,
  requested_at: Moment,
  is_live: Bool,
  carried_until: Moment?,
  read_at: Moment,
}

fn seen_by(me: Party) -> sql.Rows<Use> {
  """
    select item_use.id, item_use.item_id, place.collection_id, item_use.user_id, item_use.purpose,
      item_use.note, item_use.requested_at, item_use.state = 'live' as is_live,
      profile.name as user_name, now() as read_at,
      (select record.collection_id from {access.places()} record where record.id = place.record_id)
        as record_collection_id,
      (select min(carried.until) from {access.carried_untils()} carried
        where (carried.item_id, carried.user_id, carried.purpose)
          = (item_use.item_id, item_use.user_id, item_use.purpose)) as carried_until,
      (select item.title from {access.held_items(me)} where item.id = item_use.item_id) as item_title
    from {access.visible_uses(me)}
    join {access.places()} place on place.id = item_use.item_id
    join {access.directory()} profile on profile.id = item_use.user_id
    """
}

// Those of these uses for which `Custodian.consent` says that the caller is still to answer. It's
// said again in SQL so that the list can be paged, and it decides nothing about access. A test
// compares the two in every case. plans.stet says why each join is a subquery.
fn awaiting(me: Party, candidates: sql.Rows<UseKey>) -> sql.Rows<UseKey> {
  """
    select asked.* from {candidates} asked
    cross join lateral (select * from {access.places()} place where id = asked.item_id offset 0) place
    cross join lateral (select * from {access.holdings()} holding
      where collection_id = place.collection_id and party_id = {me.id} offset 0) mine
    left join lateral (select * from {access.decisions()} decided
      where use_id = asked.id and party_id = {me.id} offset 0) decided on true
    left join lateral (select * from {access.standing_decisions()} stood
      where (collection_id, user_id, purpose, party_id)
        = (place.collection_id, asked.user_id, asked.purpose, {me.id}) offset 0) on_item on true
    left join lateral (select * from {access.standing_decisions()} stood
      where place.record_id <> place.id and (collection_id, user_id, purpose, party_id) = (
        (select record.collection_id from {access.places()} record where record.id = place.record_id),
        asked.user_id, asked.purpose, {me.id}) offset 0) on_record on true
    where asked.state = 'live' and asked.purpose <> all(mine.refused) and case
      when 'refused' in (decided.decision, on_item.decision, on_record.decision) then false
      when decided.decision = 'approved' then false
      when on_item.until <= now() or exists (select 1 from {access.carried_untils()} carried
        where (carried.item_id, carried.user_id, carried.purpose) = (asked.item_id, asked.user_id, asked.purpose)
          and carried.until <= now() offset 0) then true
      when 'not_granted_before' in (decided.decision, on_item.decision, on_record.decision)
        then on_item.reopen is not true
      when on_item.decision = 'approved' then false
      when decided.decision = 'granted_before' then asked.purpose <> all(mine.allowed)
      else asked.purpose <> all(mine.allowed) or asked.purpose = any(mine.ask_first) end
    """
}

fn Use.subject(self, collection_id: Int) -> Subject {
  Subject { collection_id, user_id: @user_id, purpose: @purpose }
}

fn Use.subjects(self) -> List<Subject> {
  [@subject(@collection_id), @subject(@record_collection_id)]
}

fn Use.covers(self, stood: BySubject) -> Covers {
  standing.covers(stood, @subject(@collection_id), @record_collection_id, @carried_until, @read_at)
}

fn Use.status(self, custodians: Custodians, decisions: Decisions, stood: BySubject) -> Status {
  claim (result is :allowed)
    == (@is_live and consent.joint(custodians, @purpose, decisions, @covers(stood)) is :allowed)

  // Nothing gets this user past a custodian's refusal, in the item's collection or its record's.
  claim every subject, by_party in stood {
    if (subject.user_id, subject.purpose) == (@user_id, @purpose)
        and (subject.collection_id == @collection_id
          or subject.collection_id == @record_collection_id) {
      every id, each in by_party {
        if custodians.has(id) and each.decision is :refused { result is not :allowed }
      }
    }
  }

  // Nor past a custodian's `until`, unless that custodian has approved this very use.
  claim every subject, by_party in stood {
    if (subject.collection_id, subject.user_id, subject.purpose)
        == (@collection_id, @user_id, @purpose) {
      every id, each in by_party {
        if custodians.has(id)
            and each.until is some(end)
            and end <= @read_at
            and result is :allowed {
          decisions.get(id) is some(:approved)
        }
      }
    }
  }

  // Nor past one that the use brought from another collection, unless they all have.
  claim if @carried_until is some(end) and end <= @read_at and result is :allowed {
    every id, _ in custodians { decisions.get(id) is some(:approved) }
  }

  if not @is_live { return :withdrawn }
  match consent.joint(custodians, @purpose, decisions, @covers(stood)) {
    :allowed => :allowed
    :awaiting => :awaiting
    :refused => :refused
  }
}

// Returns the decisions on each of these uses, by the use's id.
pub fn load_decisions(edit tx: Tx, use_ids: [Int]) -> Map<Int, Decisions> {
  by_use(
    use_ids,
    tx.all<Decided>("select * from {access.decisions()} decided where use_id = any({use_ids})"),
  )
}

fn by_use(use_ids: [Int], rows: [Decided]) -> Map<Int, Decisions> {
  // No decision is left out, or counted for another use or another party.
  claim every each in rows {
    result.get(each.use_id) is some(decisions) and decisions.has(each.party_id)
  }

  claim every use_id, decisions in result {
    every party_id, decision in decisions { rows.has(Decided { use_id, party_id, decision }) }
  }

  var found = Map.of(use_ids, id => (id, Decisions()))
  for each in rows {
    found.get_or_insert(each.use_id, Map()).put(each.party_id, each.decision)
  }

  found
}

data Answer is Json { party_id: Int, consent: Consent, decision: Decision?, until: Moment? }

data UseView is Json {
  id: Int,
  item_id: ItemId,
  item_title: Text?,
  user_id: Int,
  user_name: Text,
  purpose: Purpose,
  note: Text,
  requested_at: Moment,
  status: Status,
  custodians: List<Answer>,
}

fn Use.view(self, custodians: Custodians, decisions: Decisions, stood: BySubject) -> UseView {
  covers = @covers(stood)
  UseView {
    id: @id,
    item_id: @item_id,
    item_title: @item_title,
    user_id: @user_id,
    user_name: @user_name,
    purpose: @purpose,
    note: @note,
    requested_at: @requested_at,
    status: @status(custodians, decisions, stood),
    custodians: custodians.map((party_id, custodian) => {
      (decision, cover) = (decisions.get(party_id), covers.by(party_id))
      Answer {
        party_id,
        consent: custodian.consent(@purpose, decision, cover),
        decision,
        until: cover.until(),
      }
    }),
  }
}

fn views(edit tx: Tx, found: [Use]) -> List<UseView> {
  custodians =
    conditions.load_custodians_without_terms(edit tx, found.map(each => each.collection_id))
  decisions = load_decisions(edit tx, found.map(each => each.id))
  stood = standing.load(edit tx, found.flat_map(each => each.subjects()))
  found.map(each => each.view(custodians[each.collection_id], decisions[each.id], stood))
}

data Filter is http.Query { item_id: ItemId?, user_id: Int?, awaiting: Bool = false }

fn Filter.by_item_and_user(self, take keys: sql.Rows<UseKey>) -> sql.Rows<UseKey> {
  var rows = keys
  if @item_id is some(id) { rows = rows.where("item_id = {id}") }
  if @user_id is some(id) { rows = rows.where("user_id = {id}") }
  rows
}

fn list_uses(me: Party, edit tx: Tx, filter: Filter, paging: owned.Wanted<100>) -> Page<UseView> {
  plans.follow_indexes(edit tx)
  page = find_page(me, edit tx, filter, paging.page())
  ids = page.items.map(each => each.id)
  found = tx.all<Use>("select * from {seen_by(me)} seen where id = any({ids}) order by id")
  Page { items: views(edit tx, found), next: page.next }
}

data UseId is Row { id: Int }

const look_ahead = 1000

// A large party's page is usually among the next few uses of anyone's. If it isn't, this goes
// through what the caller holds, so a small party never waits for a large one's uses to be read.
fn find_page(me: Party, edit tx: Tx, filter: Filter, wanted: PageRequest) -> Page<UseId> {
  ahead = tx.page<UseId>(filter.by_item_and_user(access.all_use_keys()), "id", PageRequest {
    after: wanted.after,
    limit: look_ahead,
  })

  near = access.visible_use_keys(me, ahead.items.map(each => each.id))
  page = tx.page<UseId>(if filter.awaiting { awaiting(me, near) } else { near }, "id", wanted)
  if page.next is not none or ahead.next is none { return page }

  all = if filter.awaiting {
    awaiting(me, access.held_use_keys(me))
  } else {
    access.held_or_own_use_keys(me)
  }

  tx.page<UseId>(filter.by_item_and_user(all), "id", wanted)
}

fn show_use(me: Party, edit tx: Tx, id: Int) -> UseView {
  views(edit tx, [error.found(tx.find<Use>(seen_by(me), id))])[0]
}

pub table Verdict | decision: Decision {
  approved        | :approved
  refused         | :refused
}

pub Verdict is Json

data NewDecision is Json { decision: Verdict }

// A custodian may change its mind at any time, so this also revokes a permission. It may refuse a
// withdrawn use too, or a user who withdraws each time could never be refused.
fn decide(me: Party, edit tx: Tx, id: Int, new: NewDecision) -> Outcome {
  record = lock_record_of_use(me, edit tx, id)
  wanted = error.found(tx.find<Use>(seen_by(me), id))
  if wanted.item_title is none { fail error.forbidden("Only a custodian can decide.") }
  if new.decision is :approved {
    standing.check_not_refused(me, edit tx, record, wanted.item_id, wanted.user_id, wanted.purpose)
    if not wanted.is_live {
      fail error.conflict("That use was withdrawn.", code: "withdrawn")
    }

    conditions.check_can_approve(me, edit tx, wanted.collection_id, wanted.purpose)
  }

  latest_id = find_latest(me, edit tx, record, wanted)
  tx.execute("""
    insert into {access.own_decisions(me, record)} (use_id, party_id, decision)
    values ({latest_id}, {me.id}, {new.decision.decision})
    on conflict (use_id, party_id) do update set decision = excluded.decision
    """)
  outcome(me, edit tx, id)
}

// Returns the id of this user's latest use of the same item and purpose. Only that one's refusals
// are carried to the next request, and it stays the latest for as long as the record is locked.
fn find_latest(me: Party, edit tx: Tx, record: LockedRecord, named: Use) -> Int {
  if named.is_live { return named.id }
  row.required(tx.one<Int>("""
    select id from {access.uses_to_change(me, record)}
    where item_id = {named.item_id} and user_id = {named.user_id} and purpose = {named.purpose}
      and state <> 'replaced'
    """))
}

data Opened is Json { title: Text, content: Text, terms: List<Text> }
data Content is Row { title: Text, content: Text }

// This is the only way to an item's content for someone who doesn't hold it.
fn open_item(me: Party, edit tx: Tx, id: Int) -> Opened {
  // The use is the caller's own, and is of that item. It's allowed by the custodians of the item's
  // collection, going by the decisions on that use, and the standing ones about its user and
  // purpose.
  claim before access.item_to_open(opened) {
    any Use.status(checked, custodians, decisions, stood) returned status {
      status is :allowed
        and checked.user_id == me.id
        and checked.item_id == opened
        and (any conditions.load_custodians(_, ids) returned loaded {
          ids.has(checked.collection_id)
            and identical(loaded.get(checked.collection_id), some(custodians))
        })
        and (any load_decisions(_, ids) returned loaded {
          ids.has(checked.id) and identical(loaded.get(checked.id), some(decisions))
        })
        and (any standing.load(_, subjects) returned loaded {
          identical(loaded, stood)
            and every collection_id in [checked.collection_id, checked.record_collection_id] {
              subjects.has(Subject { collection_id, user_id: me.id, purpose: checked.purpose })
            }
        })
    }
  }

  // The content comes with every term of every one of them.
  claim if succeeds {
    every Use.status(_, custodians, _, _) returned _ {
      every _, custodian in custodians {
        every term in custodian.terms() { result.terms.has(term) }
      }
    }
  }

  wanted = error.found(tx.find<Use>(seen_by(me), id))
  if wanted.user_id != me.id { fail error.not_found() }

  custodians = conditions.load_custodians(edit tx, [wanted.collection_id])[wanted.collection_id]
  decisions = load_decisions(edit tx, [wanted.id])[wanted.id]
  stood = standing.load(edit tx, wanted.subjects())
  if wanted.status(custodians, decisions, stood) is not :allowed {
    fail error.forbidden(
      "This use is withdrawn, or not every custodian allows it.",
      code: "not_allowed",
    )
  }

  item = row.required(
    tx.one<Content>("select title, content from {access.item_to_open(wanted.item_id)}")
  )
  Opened { title: item.title, content: item.content, terms: consent.all_terms(custodians) }
}
