// Every use of an item begins as a request, and is available only while all of its custodians
// allow it. Nothing stores that answer: it's worked out from their conditions and decisions.
import error
import json { Json }
import sql { Row }
import server/db { Page, Tx }
import server/http { Created }
import server/owned
import server/row
import server/verbs { Verbs }
import ./access { ItemId, Party }
import ./conditions
import ./consent { Consent, Custodians, Decision, Decisions, Purpose }

pub fn add_routes(edit router: http.Router<Text>) {
  router.change("POST /items/:id/uses", request_use)
  router.query("GET /uses", list_uses)
  router.query("GET /uses/:id", show_use)
  router.change("PUT /uses/:id/decision", decide)
  router.query("GET /uses/:id/content", open_item)
}

pub type Note = Text where it.char_count() <= 4000

data NewUse is Json { purpose: Purpose, note: Note }
data Outcome is Json { id: Int, status: Consent }

fn request_use(me: Party, edit tx: Tx, id: ItemId, new: NewUse) -> Created<Outcome> {
  _ = error.found(tx.find<access.Place>(access.places(), id))
  use_id = tx.execute_one<Int>("""
    insert into {access.own_uses(me)} (item_id, user_id, purpose, note)
    values ({id}, {me.id}, {new.purpose}, {new.note})
    on conflict do nothing returning id
    """)
    else fail error.conflict("That use has already been asked for.", code: "already_requested")

  Created(outcome(me, edit tx, use_id))
}

fn outcome(me: Party, edit tx: Tx, id: Int) -> Outcome {
  Outcome { id, status: show_use(me, edit tx, id).status }
}

data Use is Row {
  id: Int,
  item_id: ItemId,
  collection_id: Int,
  item_title: Text?,  // Only a custodian is told this.
  user_id: Int,
  user_name: Text,
  purpose: Purpose,
  note: Text,
  requested_at: Moment,
}

fn seen_by(me: Party) -> sql.Rows<Use> {
  """
    select item_use.id, item_use.item_id, place.collection_id, item_use.user_id, item_use.purpose,
      item_use.note, item_use.requested_at, profile.name as user_name,
      (select item.title from {access.held_items(me)} where item.id = item_use.item_id) as item_title
    from {access.visible_uses(me)}
    join {access.places()} place on place.id = item_use.item_id
    join {access.directory()} profile on profile.id = item_use.user_id
    """
}

// Returns the decisions on each of these uses, by the use's id.
pub fn load_decisions(edit tx: Tx, use_ids: [Int]) -> Map<Int, Decisions> {
  var by_use = Map.of(use_ids, id => (id, Decisions()))
  rows = tx.all<access.Decided>(
    "select * from {access.decisions()} decided where use_id = any({use_ids})"
  )
  for each in rows {
    by_use.get_or_insert(each.use_id, Map()).put(each.party_id, each.decision)
  }

  by_use
}

data Answer is Json { party_id: Int, consent: Consent, decision: Decision? }

data UseView is Json {
  id: Int,
  item_id: ItemId,
  item_title: Text?,
  user_id: Int,
  user_name: Text,
  purpose: Purpose,
  note: Text,
  requested_at: Moment,
  status: Consent,
  custodians: List<Answer>,
}

fn Use.view(self, custodians: Custodians, decisions: Decisions) -> UseView {
  UseView {
    id: @id,
    item_id: @item_id,
    item_title: @item_title,
    user_id: @user_id,
    user_name: @user_name,
    purpose: @purpose,
    note: @note,
    requested_at: @requested_at,
    status: consent.joint(custodians, @purpose, decisions),
    custodians: custodians.map((party_id, custodian) => {
      decision = decisions.get(party_id)
      Answer { party_id, consent: custodian.consent(@purpose, decision), decision }
    }),
  }
}

fn views(edit tx: Tx, found: [Use]) -> List<UseView> {
  custodians = conditions.load_custodians(edit tx, found.map(each => each.collection_id))
  decisions = load_decisions(edit tx, found.map(each => each.id))
  found.map(each => each.view(custodians[each.collection_id], decisions[each.id]))
}

data Filter is http.Query { item_id: ItemId?, user_id: Int? }

fn list_uses(me: Party, edit tx: Tx, filter: Filter, paging: owned.Wanted<100>) -> Page<UseView> {
  var rows = seen_by(me)
  if filter.item_id is some(id) { rows = rows.where("item_id = {id}") }
  if filter.user_id is some(id) { rows = rows.where("user_id = {id}") }
  page = tx.page<Use>(rows, "id", paging.page())
  Page { items: views(edit tx, page.items), next: page.next }
}

fn show_use(me: Party, edit tx: Tx, id: Int) -> UseView {
  views(edit tx, [error.found(tx.find<Use>(seen_by(me), id))])[0]
}

type Verdict = approved | refused
data NewDecision is Json { decision: Verdict }

// A custodian may change its mind at any time, so this also revokes a permission.
fn decide(me: Party, edit tx: Tx, id: Int, new: NewDecision) -> Outcome {
  wanted = error.found(tx.find<Use>(seen_by(me), id))
  if wanted.item_title is none { fail error.forbidden("Only a custodian can decide.") }

  decision: Decision = match new.decision {
    :approved => :approved
    :refused => :refused
  }

  if decision is :approved and conditions.of_party(edit tx, me.id).refused.has(wanted.purpose) {
    fail error.conflict("Your own conditions refuse that purpose.", code: "against_conditions")
  }

  tx.execute("""
    insert into {access.own_decisions(me)} (use_id, party_id, decision)
    values ({id}, {me.id}, {decision})
    on conflict (use_id, party_id) do update set decision = excluded.decision
    """)
  outcome(me, edit tx, id)
}

data Opened is Json { title: Text, content: Text, terms: List<Text> }
data Content is Row { title: Text, content: Text }

// This is the only way to an item's content for someone who doesn't hold it.
fn open_item(me: Party, edit tx: Tx, id: Int) -> Opened {
  wanted = error.found(tx.find<Use>(seen_by(me).where("user_id = {me.id}"), id))
  custodians = conditions.load_custodians(edit tx, [wanted.collection_id])[wanted.collection_id]
  decisions = load_decisions(edit tx, [id])[id]
  if consent.joint(custodians, wanted.purpose, decisions) is not :allowed {
    fail error.forbidden("Not every custodian allows this use.", code: "not_allowed")
  }

  item = row.required(
    tx.one<Content>("select title, content from {access.item_to_open(wanted.item_id)}")
  )
  Opened {
    title: item.title,
    content: item.content,
    terms: custodians.values().flat_map(custodian => custodian.terms()),
  }
}
