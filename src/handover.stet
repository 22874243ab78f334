// Accepting a transfer. It's one transaction, which asks placement.stet where each record goes and
// succession.stet what the community inherits, and saves their answers. Its statements are written
// as plans.stet says.
import error
import json { Json }
import sql { Row }
import server/db { Tx }
import server/http
import server/row
import server/verbs { Verbs }
import ./access { Concern, Decided, ItemId, Party, Subject, TransferredUse }
import ./concerns
import ./conditions
import ./consent { Covers, Decisions, Purpose, Restrictions, StandingDecision }
import ./placement { Claim, Outcome, Standing }
import ./plans
import ./standing
import ./succession { Succession }
import ./transfers { Transfer }
import ./uses

pub fn add_routes(edit router: http.Router<Text>) {
  // A whole collection moves at once, however large it is.
  router.with(http.Options { time_limit: 10m, cpu: 5s, memory: 1 << 30 }, group => {
    group.change("POST /transfers/:id/accept", accept)
  })
}

// The first three count items. `collection_ids` are the collections that the community now finds
// them in.
data Accepted is Json {
  handed_over: Int,
  shared: Int,
  held_back: Int,
  collection_ids: List<Int>,
  uses_needing_decision: Int,
}

fn accept(me: Party, edit tx: Tx, id: Int) -> Accepted {
  // Only the recipient of an open offer moves anything, and only the items that were placed so.
  claim before move_part(_, transfer, from_id, item_ids, giver_stays, _) {
    transfer.recipient_id == me.id
      and transfer.state is :open
      and any place_records(_, _, asked, _) returned placed {
        asked == transfer and every item_id in item_ids {
          any item in placed { item.id == item_id and item.is_in_part(from_id, giver_stays) }
        }
      }
  }

  // None of those is left behind.
  claim if succeeds { place_records called }
  claim if succeeds {
    after place_records(_, _, _, _) returned placed {
      every item in placed {
        if item.outcome.moves { was_moved(item) }
      }
    }
  }

  claim if succeeds { last is_carried_out returned true }

  // Uses are marked by how things stood before anything moved.
  claim before read_outset(_, _) { move_part never called }
  claim before move_part(_, _, _, _, _, outset) {
    any read_outset(_, _) returned first { identical(first, outset) }
  }

  // Nothing moves with a carried `until` that the giver could still lift.
  claim before move_part(_, _, _, _, _, _) { detach_carried_untils(_, _) returned _ }
  claim before detach_carried_untils(_, item_ids) {
    any place_records(_, _, _, _) returned placed {
      every item in placed {
        if item.outcome.moves { item_ids.has(item.id) }
      }
    }
  }

  // It takes its locks before it reads how the records stand.
  claim before place_records(_, _, transfer, ids) {
    lock_for_acceptance(_, transfer, ids) returned _
  }

  transfer = transfers.close(me, edit tx, id, :accepted)
  wait_out_locks(edit tx)
  plans.follow_indexes(edit tx)
  record_ids = tx.all<ItemId>("""
    select distinct place.record_id
    from {access.offered_items(me)} cross join lateral (
      select record_id from {access.places()} place where id = offered_item.item_id offset 0) place
    where offered_item.transfer_id = {id}
    """)

  lock_for_acceptance(edit tx, transfer, record_ids)
  placed = place_records(me, edit tx, transfer, record_ids)
  if not placed.any(item => item.outcome.moves) {
    fail error.conflict(
      "Nothing in that offer can move yet. Its items say why.",
      code: "nothing_can_move",
    )
  }

  for outcome, items in placed.group_by(item => item.outcome) {
    tx.execute("""
      update {access.offered_items(me)} set outcome = {outcome}
      where transfer_id = {id} and item_id = any({items.map(item => item.id)}::uuid[])
      """)
  }

  detach_carried_untils(edit tx, placed.filter(item => item.outcome.moves).map(item => item.id))
  outset = read_outset(edit tx, placed)
  plans.save_new_plans(edit tx)

  // If nothing of a collection stays behind, the last part to move keeps its id. That's the shared
  // part, since the giver still holds it.
  handed_over_in = move_parts(edit tx, transfer, placed, :handed_over, outset)
  shared_in = move_parts(edit tx, transfer, placed, :shared, outset)
  if not is_carried_out(edit tx, transfer) { panic("an acceptance left rows as they were") }

  Accepted {
    handed_over: placed.count(item => item.outcome is :handed_over),
    shared: placed.count(item => item.outcome is :shared),
    held_back: placed.count(item => not item.outcome.moves),
    collection_ids: handed_over_in + shared_in,
    uses_needing_decision: row.required(tx.one<Int>("""
      select count(*) from {access.transferred_uses(me)}
      where transfer_id = {id} and consent = 'awaiting'
      """)),
  }
}

// ## Locking what it goes by

// An offer or an acceptance is costly to send again, so it waits for as long as its route allows.
pub fn wait_out_locks(edit tx: Tx) { tx.execute("set local lock_timeout = 0") }

// The two parties' locks cover their conditions, and are shared with their other acceptances.
// access.stet says what the others cover.
fn lock_for_acceptance(edit tx: Tx, transfer: Transfer, record_ids: [ItemId]) {
  every_row = access.for_handover()
  _ = tx.all<Int>("""
    select id from {every_row.parties}
    where id in ({transfer.giver_id}, {transfer.recipient_id}) order by id for share
    """)
  _ = tx.all<ItemId>("""
    select id from {every_row.items}
    where id = any({record_ids}::uuid[]) order by id for no key update
    """)

  // With the records locked, their items stay in these collections.
  _ = tx.all<Int>("""
    select id from {every_row.collections}
    where id = any(array(select distinct item.collection_id from {every_row.items}
      where item.record_id = any({record_ids}::uuid[])))
    order by id for no key update
    """)
}

// ## Placing records

pub data Placed { id: ItemId, collection_id: Int, outcome: Outcome }

// `offered_for` is none for a transcript or a description that was added after the offer.
data Member is Row { place: access.Place, offered_for: List<Int>? }

// Returns what accepting now would do with each offered item of these records. It saves nothing.
pub fn place_records(
  me: Party,
  edit tx: Tx,
  transfer: Transfer,
  record_ids: [ItemId],
) -> List<Placed> {
  members = tx.all<Member>("""
    select place.id, place.collection_id, place.record_id,
      (select offered_item.community_ids from {access.offered_items(me)}
        where offered_item.transfer_id = {transfer.id} and offered_item.item_id = place.id) as offered_for
    from {access.places()} place
    where place.record_id = any({record_ids}::uuid[]) order by place.collection_id
    """)
  custodians = conditions.load_custodians_without_terms(
    edit tx,
    Set.of(members.map(each => each.place.collection_id)).keys(),
  )
  names = concerns.load(edit tx, record_ids)
  claims = load_claims(edit tx, record_ids)

  var changed = Set<ItemId>()
  for Member { place, offered_for } in members {
    if offered_for != names[place.record_id].get(transfer.giver_id) { changed.add(place.record_id) }
  }

  // Only a record is asked about, so that its related items can't end differently.
  var outcomes = Map<ItemId, Outcome>()
  for Member { place, .. } in members {
    if place.id != place.record_id { continue }
    standing = Standing {
      custodian_ids: custodians[place.collection_id].keys(),
      names: names[place.id],
      claims: claims[place.id],
      is_as_offered: not changed.has(place.id),
    }

    outcomes.put(place.id, standing.outcome(transfer.giver_id, transfer.recipient_id))
  }

  members.filter(each => each.offered_for is not none).map(each => Placed {
    id: each.place.id,
    collection_id: each.place.collection_id,
    outcome: outcomes[each.place.record_id],
  })
}

data RecordClaim is Row { record_id: ItemId, made: Claim }

fn load_claims(edit tx: Tx, record_ids: [ItemId]) -> Map<ItemId, List<Claim>> {
  rows = tx.all<RecordClaim>("""
    select record_id, community_id, is_sole from {access.for_handover().claims}
    where record_id = any({record_ids}::uuid[])
    """)

  var by_record = Map.of(record_ids, id => (id, List<Claim>()))
  for each in rows { by_record[each.record_id].push(each.made) }
  by_record
}

// ## Moving them

// The giver keeps the standing decisions that these items' untils were carried from. Changing one
// mustn't open what the recipient holds.
fn detach_carried_untils(edit tx: Tx, item_ids: [ItemId]) {
  tx.execute("""
    update {access.for_handover().carried_untils} set standing_id = null
    where item_id = any({item_ids}::uuid[]) and standing_id is not null
    """)
}

// What covers each use before any part has moved. A record's part may move ahead of its
// transcript's, and leave the giver with no standing refusal for the transcript's uses to go by.
data Outset { collection_ids: Map<ItemId, Int>, stood: standing.BySubject, now: Moment }

fn read_outset(edit tx: Tx, placed: [Placed]) -> Outset {
  Outset {
    collection_ids: Map.of(placed, item => (item.id, item.collection_id)),
    stood: standing.load_all(edit tx, Set.of(placed.map(item => item.collection_id)).keys()),
    now: standing.read_clock(edit tx),
  }
}

fn Outset.covers(self, each: Use) -> Covers {
  subject = Subject {
    collection_id: @collection_ids[each.item_id],
    user_id: each.user_id,
    purpose: each.purpose,
  }

  standing.covers(@stood, subject, @collection_ids[each.record_id], each.carried_until, @now)
}

spec fn Placed.is_in_part(self, from_id: Int, giver_stays: Bool) -> Bool {
  @collection_id == from_id
    and if giver_stays { @outcome is :shared } else { @outcome is :handed_over }
}

spec fn was_moved(item: Placed) -> Bool {
  any move_part(_, _, from_id, item_ids, giver_stays, _) returned _ {
    item_ids.has(item.id) and item.is_in_part(from_id, giver_stays)
  }
}

// A part is the items of one collection that end the same way. This moves each part that has this
// outcome, and returns the collections that they end in.
fn move_parts(
  edit tx: Tx,
  transfer: Transfer,
  placed: [Placed],
  outcome: Outcome,
  outset: Outset,
) -> List<Int> {
  require outcome.moves
  claim if succeeds {
    every item in placed {
      if item.outcome == outcome { was_moved(item) }
    }
  }

  parts = placed.filter(item => item.outcome == outcome).group_by(item => item.collection_id)
  var collection_ids = List<Int>()
  prove every item in placed {
    if item.outcome == outcome {
      parts.get(item.collection_id) is some(items) and items.has(item)
    }
  }

  for from_id, items in parts {
    invariant every item in placed {
      if item.outcome == outcome and not _rest.has(item.collection_id) { was_moved(item) }
    }

    item_ids = items.map(item => item.id)
    collection_ids.push(move_part(edit tx, transfer, from_id, item_ids, outcome is :shared, outset))
  }

  collection_ids
}

// Gives these items of one collection their new custodians, and returns the collection they end in.
fn move_part(
  edit tx: Tx,
  transfer: Transfer,
  from_id: Int,
  item_ids: [ItemId],
  giver_stays: Bool,
  outset: Outset,
) -> Int {
  // One succession gives the custodians and both kinds of decision. It's between the offer's
  // parties, and starts from those who held these items.
  claim if succeeds {
    any save_custodians(_, collection_id, change) returned _ {
      collection_id == result
        and (change.giver, change.recipient) == (transfer.giver_id, transfer.recipient_id)
        and change.giver_stays == giver_stays
        and (any conditions.load_custodians(_, _) returned loaded {
          identical(loaded.get(from_id), some(change.before))
        })
        and conditions.of_party(_, transfer.recipient_id) returned change.recipient_conditions
        and (any reopen_uses(_, _, same, ids, stood) returned _ {
          identical(same, change) and ids == item_ids and identical(stood, outset)
        })
        and (any pass_on_standing(_, old_id, new_id, same) returned _ {
          identical(same, change) and (old_id, new_id) == (from_id, collection_id)
        })
    }
  }

  claim if succeeds { set_apart(_, from_id, item_ids) returned result }

  change = Succession {
    before: conditions.load_custodians(edit tx, [from_id])[from_id],
    giver: transfer.giver_id,
    recipient: transfer.recipient_id,
    recipient_conditions: conditions.of_party(edit tx, transfer.recipient_id),
    giver_stays,
  }

  collection_id = set_apart(edit tx, from_id, item_ids)
  save_custodians(edit tx, collection_id, change)
  pass_on_standing(edit tx, from_id, collection_id, change)
  pass_on_names(edit tx, change, item_ids)
  reopen_uses(edit tx, transfer.id, change, item_ids, outset)
  collection_id
}

// Returns a collection that has just these items. If theirs has others too, it's divided.
fn set_apart(edit tx: Tx, from_id: Int, item_ids: [ItemId]) -> Int {
  every_row = access.for_handover()
  size = row.required(
    tx.one<Int>("select count(*) from {every_row.items} where collection_id = {from_id}")
  )
  if size == item_ids.size { return from_id }

  title =
    row.required(tx.one<Text>("select title from {every_row.collections} where id = {from_id}"))
  id = row.required(tx.execute_one<Int>("""
    insert into {every_row.collections} (title, divided_from) values ({title}, {from_id})
    returning id
    """))
  tx.execute("update {every_row.items} set collection_id = {id} where id = any({item_ids}::uuid[])")
  id
}

data NewCustody is Row {
  collection_id: Int,
  party_id: Int,
  restrictions: Restrictions,
  sent_ask_first: List<Purpose>,
}

fn save_custodians(edit tx: Tx, collection_id: Int, change: Succession) {
  // What's saved is just the custodians that the succession gives, with their restrictions.
  claim if succeeds {
    any Tx.insert_all<access.Custody, sql.Everyone, NewCustody>(_, _, items, _) returned _ {
      every each: NewCustody {
        items.has(each)
          == (each.collection_id == collection_id
            and change.custodians().get(each.party_id) is some(custodian)
            and each.restrictions == custodian.restrictions
            and each.sent_ask_first == custodian.sent_ask_first)
      }
    }
  }

  custody = access.for_handover().custody
  tx.execute("delete from {custody} where collection_id = {collection_id}")
  _ = tx.insert_all(custody, change.custodians().map((party_id, custodian) => {
    NewCustody {
      collection_id,
      party_id,
      restrictions: custodian.restrictions,
      sent_ask_first: custodian.sent_ask_first,
    }
  }))
}

data Kept { party_id: Int, standing: StandingDecision }

// Gives a part the standing decisions that the succession makes of its old collection's.
fn pass_on_standing(edit tx: Tx, from_id: Int, collection_id: Int, change: Succession) {
  claim if succeeds {
    any standing.load_all(_, ids) returned before {
      ids == [from_id]
        and (kept_standing(change, before).is_empty()
          or any save_standing(_, saved_in, kept) returned _ {
            saved_in == collection_id and kept == kept_standing(change, before)
          })
    }
  }

  kept = kept_standing(change, standing.load_all(edit tx, [from_id]))
  if not kept.is_empty() { save_standing(edit tx, collection_id, kept) }
  if not change.giver_stays {
    tx.execute("""
      delete from {access.for_handover().standing}
      where collection_id = {collection_id} and party_id = {change.giver}
      """)
  }
}

fn kept_standing(change: Succession, before: standing.BySubject) -> List<Kept> {
  claim every _, each in before {
    every party_id, after in change.standing(each) {
      result.has(Kept { party_id, standing: after })
    }
  }

  claim every kept in result {
    any _, each in before {
      change.standing(each).get(kept.party_id) == some(kept.standing)
    }
  }

  before.values().flat_map(each => {
    change.standing(each).map((party_id, after) => Kept { party_id, standing: after })
  })
}

// The rest of each row is copied from the one that it came from, so no reason has to be loaded. A
// custodian's decision keeps its id if the collection does.
fn save_standing(edit tx: Tx, collection_id: Int, kept: [Kept]) {
  all_standing = access.for_handover().standing
  tx.execute("""
    insert into {all_standing}
      (collection_id, party_id, decision, until, reopen, user_id, purpose, reason, decided_at)
    select {collection_id}, kept.party_id, kept.decision, standing_decision.until, kept.reopen,
      standing_decision.user_id, standing_decision.purpose, standing_decision.reason,
      standing_decision.decided_at
    from unnest({kept.map(each => each.standing.id)}::bigint[], {kept.map(each => each.party_id)}::bigint[],
      {kept.map(each => each.standing.decision)}::text[], {kept.map(each => each.standing.reopen)}::boolean[])
      as kept (id, party_id, decision, reopen)
    cross join lateral (select * from {all_standing} where id = kept.id offset 0) standing_decision
    order by kept.id, kept.party_id
    on conflict (collection_id, user_id, purpose, party_id) do update
    set decision = excluded.decision, reason = excluded.reason, until = excluded.until,
      reopen = excluded.reopen, decided_at = excluded.decided_at
    """)
}

// A new custodian begins by naming the communities that it saw named in the offer.
fn pass_on_names(edit tx: Tx, change: Succession, item_ids: [ItemId]) {
  all_names = access.for_handover().concerns
  if not change.before.has(change.recipient) {
    inherited = tx.all<Concern>("""
      select record_id, {change.recipient} as named_by, community_id from {all_names}
      where named_by = {change.giver} and record_id = any({item_ids}::uuid[])
      """)
    _ = tx.insert_all(all_names, inherited)
  }

  if not change.giver_stays {
    tx.execute("""
      delete from {all_names} where named_by = {change.giver} and record_id = any({item_ids}::uuid[])
      """)
  }
}

data Use is Row {
  id: Int,
  item_id: ItemId,
  record_id: ItemId,
  user_id: Int,
  purpose: Purpose,
  is_live: Bool,
  carried_until: Moment?,
}

// Withdrawn uses get new decisions too, since asking again revives their refusals.
fn load_uses(edit tx: Tx, item_ids: [ItemId]) -> List<Use> {
  tx.all<Use>("""
    select item_use.id, item_id, user_id, purpose, state = 'live' as is_live,
      (select place.record_id from {access.places()} place where place.id = item_use.item_id) as record_id,
      (select min(carried.until) from {access.carried_untils()} carried
        where (carried.item_id, carried.user_id, carried.purpose)
          = (item_use.item_id, item_use.user_id, item_use.purpose)) as carried_until
    from {access.for_handover().uses}
    where item_id = any({item_ids}::uuid[]) and state <> 'replaced'
    """)
}

fn reopen_uses(
  edit tx: Tx,
  transfer_id: Int,
  change: Succession,
  item_ids: [ItemId],
  outset: Outset,
) {
  // What's saved for each of these items' uses is just what the succession makes of its decisions.
  claim if succeeds {
    any load_uses(_, ids) returned found {
      ids == item_ids and any uses.load_decisions(_, use_ids) returned before {
        (every each in found { use_ids.has(each.id) })
          and any Tx.insert_all<access.UseDecisions, sql.Everyone, Decided>(
            _, _, items, _,
          ) returned _ { items == inherited_decisions(change, found, before, outset) }
      }
    }
  }

  found = load_uses(edit tx, item_ids)
  use_ids = found.map(each => each.id)
  before = uses.load_decisions(edit tx, use_ids)

  every_row = access.for_handover()
  tx.execute("delete from {every_row.decisions} where use_id = any({use_ids})")
  _ = tx.insert_all(every_row.decisions, inherited_decisions(change, found, before, outset))
  _ = tx.insert_all(every_row.transferred_uses, report(transfer_id, change, found, before, outset))
}

// The keys of `before` are uses' ids.
fn inherited_decisions(
  change: Succession,
  found: [Use],
  before: Map<Int, Decisions>,
  outset: Outset,
) -> List<Decided> {
  claim every each in found {
    every party_id, decision in change.decisions(
      each.purpose,
      before[each.id],
      outset.covers(each),
    ) {
      result.has(Decided { use_id: each.id, party_id, decision })
    }
  }

  claim every saved in result {
    any each in found {
      each.id == saved.use_id
        and change.decisions(each.purpose, before[each.id], outset.covers(each)).get(saved.party_id)
          == some(saved.decision)
    }
  }

  found.flat_map(each => {
    after = change.decisions(each.purpose, before[each.id], outset.covers(each))
    after.map((party_id, decision) => Decided { use_id: each.id, party_id, decision })
  })
}

// Says how each live use stands with the recipient.
fn report(
  transfer_id: Int,
  change: Succession,
  found: [Use],
  before: Map<Int, Decisions>,
  outset: Outset,
) -> List<TransferredUse> {
  recipient = change.custodians()[change.recipient]
  found.filter(each => each.is_live).map(each => {
    covers = outset.covers(each)
    after = change.decisions(each.purpose, before[each.id], covers)
    TransferredUse {
      transfer_id,
      use_id: each.id,
      was_allowed: consent.joint(change.before, each.purpose, before[each.id], covers) is :allowed,
      consent: recipient.consent(
        each.purpose,
        after.get(change.recipient),
        change.covers(covers).by(change.recipient),
      ),
    }
  })
}

// ## Checking what was saved

// A proof can't see what a statement does, so this reads back whether they reached every row. As a
// rule of the database's, its triggers would make an acceptance a quarter slower.
fn is_carried_out(edit tx: Tx, transfer: Transfer) -> Bool {
  every_row = access.for_handover()

  // Each offered item is held as its outcome says.
  misplaced = tx.all<ItemId>("""
    select offered_item.item_id
    from {every_row.offered_items} cross join lateral (
      select array(select custody.party_id from {every_row.custody}
        where custody.collection_id = place.collection_id) as party_ids
      from {access.places()} place where place.id = offered_item.item_id offset 0) held
    where offered_item.transfer_id = {transfer.id} and (
      offered_item.outcome is null
      or (offered_item.outcome in ('handed_over', 'shared') and {transfer.recipient_id} <> all(held.party_ids))
      or (offered_item.outcome in ('handed_over', 'no_longer_held')) = ({transfer.giver_id} = any(held.party_ids)))
    """)

  // Each live use of what moved is in the report, and no use is left with the word of a giver that
  // has gone, which would count for nothing.
  missed = tx.all<Int>("""
    select item_use.id
    from {every_row.offered_items} cross join lateral (
      select id, state from {every_row.uses} where item_id = offered_item.item_id offset 0) item_use
    where offered_item.transfer_id = {transfer.id} and item_use.state <> 'replaced'
      and offered_item.outcome in ('handed_over', 'shared') and (
        (item_use.state = 'live' and not exists (
          select 1 from {every_row.transferred_uses}
          where transferred_use.transfer_id = {transfer.id} and transferred_use.use_id = item_use.id offset 0))
        or (offered_item.outcome = 'handed_over' and exists (
          select 1 from {every_row.decisions}
          where decision.use_id = item_use.id and decision.party_id = {transfer.giver_id} offset 0)))
    """)

  misplaced.is_empty() and missed.is_empty()
}
