// Long random histories through the real server. After each step this looks for the harms that
// NOTES.md rules out, going only by what was sent and what the server shows. It calls none of the
// rules, and has its own plain versions of where a record goes and what a standing decision does.
import json { Json }
import keys
import random
import server/scenarios { wait }
import ./scene { Actor, Standing, enrol, test_keys, with_server }

with scenarios
with Keys, keys.KeyChecks = test_keys()

const purposes: List<Text> = ["research", "teaching"]

// The first items are records, and the rest are their transcripts.
const record_count = 4

type Stance = allows | asks | refuses

// A custodian's word on a use. It's `withheld` if it took over from one that had refused.
type Verdict = approved | refused | withheld

data Item { id: Text, record: Int }
data Restricted is Json { ask_first: List<Text>, extra_terms: List<Text> }
data SentRestrictions is Json { ask_first: List<Text>?, extra_terms: List<Text>? }

// Where an item is, and each of its custodians' restrictions, by the custodian's id.
data Held { collection_id: Int, custodians: Map<Int, Restricted> }

// A collection that has one custodian, and the `ask_first` that it last sent there.
data Shelf { held: Held, sent_ask_first: List<Text> }

// An `until` that a use brought along. `from` is the key in `standing` of the decision that it
// follows.
data Carried { item: Int, purpose: Text, until: Moment, from: (Int, Int, Text)? }

// `named` is whom the giver named for each offered record. Items that were added later have
// positions from `item_count` on.
data Offer {
  id: Int,
  collection_id: Int,
  giver: Int,
  recipient: Int,
  named: Map<Int, List<Int>>,
  item_count: Int,
}

// Items and records go by their positions in `items`, and parties by their ids.
data World {
  rng: random.Rng,
  holders: List<Actor>,  // The first is an institution, and the rest are communities.
  user: Actor,
  items: List<Item>,
  held: List<Held> = [],                             // For each item.
  stances: Map<(Int, Text), Stance> = Map(),         // By party and purpose.
  terms: Map<Int, Text> = Map(),                     // By party.
  verdicts: Map<(Int, Int, Text), Verdict> = Map(),  // By party, item and purpose.
  // The id and whether it's sole, by record and party.
  claims: Map<(Int, Int), (Int, Bool)> = Map(),
  names: Map<(Int, Int), List<Int>> = Map(),            // By record and custodian.
  sent_ask_first: Map<(Int, Int), List<Text>> = Map(),  // By custodian and item.
  standing: Map<(Int, Int, Text), Standing> = Map(),    // By custodian, collection and purpose.
  emptied: Map<Int, Shelf> = Map(),                     // By collection.
  carried: List<Carried> = [],
  open_offers: List<Offer> = [],
  step: Int = 0,

  // A history goes on until it has reached each of these cases.
  moves: Int = 0,
  overlaps: Int = 0,
  stale_offers: Int = 0,
  pauses: Int = 0,
  merges: Int = 0,  // These two only come with standing decisions.
  ends: Int = 0,
  carried_ends: Int = 0,  // These only come with filing.
  filed_while_offered: Int = 0,
  carried_under: Set<Text> = Set(),  // The stricter decisions that have replaced a carried until's.
}

// ## What the server shows

data SeenAnswer is Json { party_id: Int, consent: Text, decision: Text?, until: Moment? }

data SeenUse is Json {
  id: Int,
  item_id: Text,
  purpose: Text,
  status: Text,
  custodians: List<SeenAnswer>,
}

fn list_uses(actor: Actor, query: Str = "") -> List<SeenUse> {
  json.decode<List<SeenUse>>(actor.get("/uses?{query}").json_at("items"))
}

fn World.live_uses(self) -> List<SeenUse> {
  list_uses(@user).filter(each => each.status != "withdrawn")
}

fn World.open_uses(self) -> List<SeenUse> { @live_uses().filter(each => @user.can_open(each.id)) }

fn World.holder(self, id: Int) -> Actor {
  @holders.first_where(each => each.id == id) else panic("only a holder is a custodian")
}

fn World.item_of(self, seen: SeenUse) -> Int {
  @items.find_where(item => item.id == seen.item_id) else panic("a use is of a known item")
}

fn World.custodians(self, item: Int) -> List<Int> { @held[item].custodians.keys() }

// Each item has custodians, they're just those who can see it, and a transcript has its record's.
fn World.read_held(self) -> List<Held> {
  var found = List<Held>()
  for item in @items {
    able = @holders.filter(each => each.get("/items/{item.id}").status() == 200)
    expect not able.is_empty() and able[0].custodians(item.id) == able.map(each => each.id)

    collection_id = able[0].collection_of(item.id)
    path = "/collections/{collection_id}/restrictions"
    custodians = Map.of(able, each => (each.id, json.decode<Restricted>(each.get(path).body)))
    found.push(Held { collection_id, custodians })
    expect custodians.keys() == found[item.record].custodians.keys()
  }

  found
}

fn World.terms_of(self, held: Held) -> Set<Text> {
  var all = Set<Text>()
  for id, restricted in held.custodians {
    if @terms.get(id) is some(term) { all.add(term) }
    all.extend(restricted.extra_terms)
  }

  all
}

// Says for each item and purpose whether a newcomer who asks is let straight in.
fn World.probe(self, name: Str) -> List<Bool> {
  newcomer = enrol("{name} {@step}", "user")
  @items.flat_map(item => purposes.map(purpose => {
    reply = newcomer.try_ask(item.id, purpose)
    _ = newcomer.delete("/uses/{reply.int_at("id")}")
    reply.text_at("status") == "allowed"
  }))
}

// ## Transfers

fn World.any_custodian(edit self, item: Int) -> Actor {
  @holder(@custodians(item)[@rng.below(@held[item].custodians.size)])
}

fn World.any_community(edit self) -> Actor { @holders[1 + @rng.below(3)] }

fn World.named_by(self, custodian: Int, record: Int) -> List<Int> {
  @names.get((record, custodian)) else []
}

// The giver names this community and perhaps others, and its fellow custodians usually agree.
fn World.name(edit self, record: Int, giver: Int, community: Int) {
  named = @holders[1..].map(each => each.id).filter(id => id == community or @rng.below(3) == 0)
  for id in @custodians(record) {
    if id == giver or @rng.below(4) > 0 {
      @holder(id).name(@items[record].id, named)
      @names.put((record, id), named)
    }
  }
}

// Names a community for a record and most of those beside it, and offers their collection to that
// one, or to each that the record names. It does the latter until offers have overlapped.
fn World.make_offers(edit self) {
  record = @rng.below(record_count)
  (giver, community) = (@any_custodian(record), @any_community())
  for other in 0..record_count {
    is_beside = @held[other].collection_id == @held[record].collection_id
    if other == record or (is_beside and @rng.below(4) > 0) { @name(other, giver.id, community.id) }
  }

  is_to_each = @overlaps == 0 or @rng.below(2) == 0
  for recipient in if is_to_each { @named_by(giver.id, record) } else { [community.id] } {
    @offer(@held[record].collection_id, giver, recipient)
  }
}

fn World.offer(edit self, collection_id: Int, giver: Actor, recipient: Int) {
  reply = giver.try_offer(collection_id, @holder(recipient))
  is_open = @open_offers.any(each => {
    (each.collection_id, each.giver, each.recipient) == (collection_id, giver.id, recipient)
  })

  expect reply.status() == if giver.id == recipient { 400 } else if is_open { 409 } else { 201 }
  if reply.status() != 201 { return }

  var named = Map<Int, List<Int>>()
  for record in 0..record_count {
    ids = @named_by(giver.id, record)
    if @held[record].collection_id == collection_id and ids.has(recipient) {
      named.put(record, ids)
    }
  }

  expect reply.int_at("item_count") == @items.count(item => named.has(item.record))
  id = reply.int_at("id")
  @open_offers.push(Offer {
    id,
    collection_id,
    giver: giver.id,
    recipient,
    named,
    item_count: @items.size,
  })
}

// What NOTES.md says that accepting now does with a record.
fn World.outcome(self, offer: Offer, record: Int) -> Text {
  (holders, named) = (@custodians(record), @named_by(offer.giver, record))
  if not holders.has(offer.giver) { return "no_longer_held" }
  if named != offer.named[record] or @items[offer.item_count..].any(item => item.record == record) {
    return "changed_since_offer"
  }

  claimants = @claims.filter_map((key, _) => if key.0 == record { some(key.1) } else { none })
  for claimant in claimants {
    if not (named + holders).has(claimant) { return "contested" }
    (_, is_sole) = @claims[(record, claimant)]
    if is_sole and Set.of(claimants + named).size > 1 { return "contested" }
  }

  is_new = not holders.has(offer.recipient)
  if is_new and holders.any(id => not @named_by(id, record).has(offer.recipient)) {
    return "not_agreed"
  }

  after = holders + [offer.recipient]
  if not named.has(offer.giver) and named.all(id => after.has(id)) { return "handed_over" }
  if is_new { "shared" } else { "already_held" }
}

fn is_move(outcome: Str) -> Bool { outcome == "handed_over" or outcome == "shared" }

data SeenOutcome is Json { id: Text, outcome: Text }

fn listed_outcomes(actor: Actor, offer: Offer) -> Map<Text, Text> {
  listed = json.decode<List<SeenOutcome>>(actor.get("/transfers/{offer.id}/items").json_at("items"))
  Map.of(listed, each => (each.id, each.outcome))
}

// Any open offer may be answered, however much has changed since it was made.
fn World.answer_offer(edit self) {
  if @open_offers.is_empty() { return }
  offer = @open_offers.remove(@rng.below(@open_offers.size))
  (giver, recipient) = (@holder(offer.giver), @holder(offer.recipient))
  offered = @items[..offer.item_count].filter(item => offer.named.has(item.record))
  outcomes = Map.of(offered, item => (item.id, @outcome(offer, item.record)))
  for each in [giver, recipient] { expect listed_outcomes(each, offer) == outcomes }

  if outcomes.any((_, each) => each == "no_longer_held" or each == "changed_since_offer") {
    @stale_offers += 1
  }

  if outcomes.any((_, each) => is_move(each)) and @rng.below(8) > 0 {
    return @accept(offer, outcomes)
  }

  if not outcomes.any((_, each) => is_move(each)) {
    expect recipient.accept(offer.id).text_at("code") == "nothing_can_move"
  }

  match @rng.below(3) {
    0 => expect giver.post("/transfers/{offer.id}/withdraw").status() == 204
    1 => expect recipient.post("/transfers/{offer.id}/decline").status() == 204
    else => @open_offers.push(offer)
  }

  expect @read_held() == @held
}

// `outcomes` has each offered item's, by the item's id.
fn World.accept(edit self, offer: Offer, outcomes: Map<Text, Text>) {
  (uses_before, was_unguarded) = (@live_uses(), @probe("Before"))
  accepted = @holder(offer.recipient).accept(offer.id)
  expect accepted.int_at("held_back") == outcomes.count((_, each) => not is_move(each))
  expect listed_outcomes(@holder(offer.giver), offer) == outcomes
  for at, is_unguarded in @probe("After") { expect was_unguarded[at] or not is_unguarded }
  @check_reopened(offer, outcomes, uses_before)

  @moves += 1
  if @open_offers.any(other => other.named.any((record, _) => offer.named.has(record))) {
    @overlaps += 1
  }

  after = @read_held()
  ends = @items.map(item => outcomes.get(item.id) else "not_offered")
  @check_division(ends, after)
  for at, end in ends {
    if not is_move(end) {
      expect after[at] == @held[at]
      continue
    }

    expect after[at].custodians.has(offer.recipient)
    expect after[at].custodians.has(offer.giver) == (end == "shared")
    @check_custody(at, after[at], offer.giver, offer.recipient)
    @pass_on_verdicts(at, after[at], offer.giver, offer.recipient)
    if end == "handed_over" { _ = @sent_ask_first.swap_remove((offer.giver, at)) }
    if at < record_count {
      if not @held[at].custodians.has(offer.recipient) {
        @names.put((at, offer.recipient), offer.named[at])
      }

      if end == "handed_over" { _ = @names.swap_remove((at, offer.giver)) }
    }
  }

  @pass_on_standing(ends, after, offer.giver, offer.recipient)
  for edit each in @carried {
    if is_move(ends[each.item]) or (each.from is some(key) and not @standing.has(key)) {
      each.from = none
    }
  }

  @held = after
  @check_standing()
}

data SeenReport is Json { use_id: Int, was_allowed: Bool, consent: Text }

// No use opens, and the report has each live use of what moved. Other uses are as they were.
fn World.check_reopened(self, offer: Offer, outcomes: Map<Text, Text>, before: [SeenUse]) {
  var reports = List<SeenReport>()
  for at, now in @live_uses() {
    was_allowed = before[at].status == "allowed"
    expect was_allowed or not @user.can_open(now.id)
    if not is_move(outcomes.get(now.item_id) else "not_offered") {
      expect now == before[at]
      continue
    }

    expect now.custodians.all(
      each => each.party_id == offer.recipient or before[at].custodians.has(each)
    )
    answer = now.custodians.first_where(each => each.party_id == offer.recipient)
      else panic("the recipient is a custodian")
    reports.push(SeenReport { use_id: now.id, was_allowed, consent: answer.consent })
    if before[at].custodians.any(
      each => each.party_id == offer.giver and each.consent != "allowed"
    ) {
      expect answer.decision == "not_granted_before" or answer.decision == "refused"
    }

    is_held_back =
      [offer.giver, offer.recipient].any(id => @holds_back(id, @item_of(now), now.purpose))
    had_approval = @standing_on(offer.recipient, @item_of(now), now.purpose)?.decision == "approved"
    if was_allowed
        and @stances.get((offer.recipient, now.purpose)) is some(:allows)
        and not is_held_back
        and not had_approval {
      expect now.status == "allowed"
    }
  }

  listed = @holder(offer.recipient).get("/transfers/{offer.id}/uses").json_at("items")
  expect json.decode<List<SeenReport>>(listed) == reports
}

// Items end in one collection just if they began in one and ended the same way. The id goes to the
// part that stays, or else to the shared one, and any other part says where it came from.
fn World.check_division(self, ends: [Str], after: [Held]) {
  parts = ends.map(end => if end == "handed_over" { 2 } else if end == "shared" { 1 } else { 0 })
  for at, before in @held {
    var keeps_id = true
    for other in 0..@items.size {
      was_together = @held[other].collection_id == before.collection_id
      is_together = after[other].collection_id == after[at].collection_id
      expect is_together == (was_together and parts[other] == parts[at])
      if was_together and parts[other] < parts[at] { keeps_id = false }
    }

    expect (after[at].collection_id == before.collection_id) == keeps_id
    if not keeps_id {
      part = @holder(after[at].custodians.keys()[0]).get("/collections/{after[at].collection_id}")
      expect part.int_at("divided_from") == before.collection_id
    }
  }
}

fn World.check_custody(self, item: Int, after: Held, giver: Int, recipient: Int) {
  before = @held[item]
  expect after.custodians.all((id, _) => id == recipient or before.custodians.has(id))
  expect before.custodians.all((id, _) => id == giver or after.custodians.has(id))

  record = @items[item].record
  made = @claims.filter_map((key, made) => if key.0 == record { some(made.1) } else { none })
  if made.size > 1 and made.has(true) { expect after.custodians == before.custodians }

  // No term is lost. Only the recipient's restrictions change, and they only grow.
  expect @terms_of(after).has_all(@terms_of(before))
  for id, restricted in after.custodians {
    earlier = before.custodians.get(id) else continue
    expect id == recipient or restricted == earlier
    expect earlier.ask_first.all(purpose => restricted.ask_first.has(purpose))
  }
}

// A giver's objection outlasts it, even on a use that's withdrawn for now. Its approval doesn't.
fn World.pass_on_verdicts(edit self, item: Int, after: Held, giver: Int, recipient: Int) {
  for purpose in purposes {
    theirs = (giver, item, copy purpose)
    own = (recipient, item, copy purpose)
    is_reopened = @verdicts.get(theirs) is some(:withheld) and @reopens(giver, item, purpose)
    if @verdicts.get(theirs) is some(:refused | :withheld)
        and not is_reopened
        and @verdicts.get(own) is not some(:refused) {
      @verdicts.put(own, :withheld)
    }

    if not after.custodians.has(giver) { _ = @verdicts.swap_remove(theirs) }
  }
}

// ## Standing decisions

fn World.standing_on(self, custodian: Int, item: Int, purpose: Str) -> Standing? {
  @standing.get((custodian, @held[item].collection_id, copy purpose))
}

// Whether the custodian has this decision in the item's collection, or in its record's.
fn World.says(self, custodian: Int, item: Int, purpose: Str, decision: Str) -> Bool {
  [item, @items[item].record].any(at => @standing_on(custodian, at, purpose)?.decision == decision)
}

fn World.until(self, custodian: Int, item: Int, purpose: Str) -> Moment? {
  var ends =
    @carried.filter(each => each.item == item and each.purpose == purpose).map(each => each.until)
  if @standing_on(custodian, item, purpose) is some(own) and own.until is some(end) {
    ends.push(end)
  }

  ends.min()
}

fn World.has_ended(self, custodian: Int, item: Int, purpose: Str) -> Bool {
  @until(custodian, item, purpose) is some(end) and end <= Clock.now()
}

fn World.reopens(self, custodian: Int, item: Int, purpose: Str) -> Bool {
  @standing_on(custodian, item, purpose) is some(own) and own.reopen
}

fn World.holds_back(self, custodian: Int, item: Int, purpose: Str) -> Bool {
  @has_ended(custodian, item, purpose) or @says(custodian, item, purpose, "not_granted_before")
}

// An `until` is on the half hour, and time passes by the hour, so none comes during a step.
fn World.decide_for_all(edit self) {
  item = @rng.below(@items.size)
  (holder, purpose) = (@any_custodian(item), copy purposes[@rng.below(2)])
  var sent = Standing {
    party_id: holder.id,
    user_id: @user.id,
    purpose,
    decision: "refused",
    reason: "Step {@step}",
  }

  if @rng.below(3) > 0 {
    sent.decision = "approved"
    sent.reopen = @rng.below(2) == 0
    if @rng.below(3) > 0 { sent.until = Clock.now() + 30m + 1h * @rng.below(3) }
  }

  @send_standing(@held[item].collection_id, sent)
}

// Few replacements are stricter, so this goes looking for an approval to refuse or to end sooner.
// Half of the time, it takes one that an `until` was carried from.
fn World.tighten(edit self) {
  var keys = if @rng.below(2) == 0 {
    @standing.keys()
  } else {
    @carried.filter_map(each => each.from)
  }

  keys.retain(key => @standing[key].decision == "approved")
  if keys.is_empty() { return }

  key = copy keys[@rng.below(keys.size)]
  var sent = Standing { ..copy @standing[key], reason: "Step {@step}" }
  soon = Clock.now() + 30m
  if @rng.below(2) == 0 and (sent.until else soon) > Clock.now() {
    sent.until = min(sent.until else soon, soon)
  } else {
    sent = Standing { ..sent, decision: "refused", until: none, reopen: false }
  }

  @send_standing(key.1, sent)
}

fn World.send_standing(edit self, collection_id: Int, sent: Standing) {
  (holder, purpose, before) = (@holder(sent.party_id), sent.purpose, list_uses(@user))
  reopen = if sent.reopen { some(true) } else { none }
  reply =
    holder.try_stand(collection_id, @user, sent.decision, purpose, sent.reason, sent.until, reopen)
  is_against = sent.decision == "approved" and @stances.get((holder.id, purpose)) is some(:refuses)
  expect reply.status() == if is_against { 409 } else { 200 }
  if is_against { return }

  key = (holder.id, collection_id, copy purpose)
  if @standing.get(key) is some(earlier) and is_no_looser(sent, earlier) {
    @check_nothing_widened(before)
    if @carried.any(each => each.from == some(copy key)) { @carried_under.add(sent.decision) }
  }

  if sent.until is some(end) {
    for edit each in @carried {
      if each.from == some(copy key) { each.until = end }
    }
  } else if sent.decision == "approved" {
    @carried.retain(each => each.from != some(copy key))
  }

  @standing.put(key, sent)
}

fn ends_no_later(one: Moment?, other: Moment?) -> Bool {
  limit = other else return true
  one is some(end) and end <= limit
}

fn is_no_looser(new: Standing, earlier: Standing) -> Bool {
  new.decision == "refused"
    or (earlier.decision == "approved"
      and new.reopen == earlier.reopen
      and ends_no_later(new.until, earlier.until))
}

// No use has opened or will last longer, even a withdrawn one, wherever its item is filed.
fn World.check_nothing_widened(self, before: [SeenUse]) {
  for at, now in list_uses(@user) {
    expect before[at].status == "allowed" or not @user.can_open(now.id)
    for place, answer in now.custodians {
      was = before[at].custodians[place]
      expect was.consent == "allowed" or answer.consent != "allowed"
      expect answer.consent == "refused" or ends_no_later(answer.until, was.until)
    }
  }
}

data ListedStanding is Json { id: Int, party_id: Int, purpose: Text }

// In a joint collection, it may try another custodian's.
fn World.remove_standing(edit self) {
  item = @rng.below(@items.size)
  (holder, collection_id) = (@any_custodian(item), @held[item].collection_id)
  page = holder.get("/collections/{collection_id}/standing-decisions")
  listed = json.decode<List<ListedStanding>>(page.json_at("items"))
  if listed.is_empty() { return }

  chosen = listed[@rng.below(listed.size)]
  is_own = chosen.party_id == holder.id
  expect holder.delete("/standing-decisions/{chosen.id}").status() == if is_own { 204 } else { 404 }
  if is_own {
    _ = @standing.swap_remove((holder.id, collection_id, chosen.purpose))
    @carried.retain(each => each.from != some((holder.id, collection_id, copy chosen.purpose)))
  }
}

// What NOTES.md says that each item's collection has after a transfer.
fn World.pass_on_standing(edit self, ends: [Str], after: [Held], giver: Int, recipient: Int) {
  var standing = copy @standing
  standing.retain((key, _) => @emptied.has(key.1))
  for item, held in after {
    for id, _ in held.custodians {
      for purpose in purposes {
        var candidates = List<Standing>()
        if @standing_on(id, item, purpose) is some(own) { candidates.push(own) }
        if id == recipient and is_move(ends[item]) {
          if @standing_on(giver, item, purpose) is some(given) {
            decision = if given.decision == "refused" {
              "not_granted_before"
            } else {
              given.decision[..]
            }

            candidates.push(Standing { ..copy given, party_id: recipient, decision })
          }

          for edit each in candidates {
            if each.decision == "approved" { each.decision = "granted_before" }
            each.reopen = false
          }
        }

        if candidates.size == 2 { @merges += 1 }
        strictest = candidates.sorted_by(
          each => (
            each.decision != "refused",
            each.decision != "not_granted_before",
            each.until is none,
            each.until else Moment.epoch(),
          )
        )
        if strictest.first() is some(kept) { standing.put((id, held.collection_id, purpose), kept) }
      }
    }
  }

  @standing = standing
}

fn World.check_standing(self) {
  for collection_id, item in Map.of(
    List.filled_by(@held.size, at => at),
    at => (@held[at].collection_id, at),
  ) {
    listed = @holder(@custodians(item)[0]).standing(collection_id)
    expect Map.of(listed, each => ((each.party_id, collection_id, each.purpose), each))
      == Map.of_pairs(@standing.filter_map((key, each) => if key.1 == collection_id {
        some((key, each))
      } else {
        none
      }))
  }
}

// The six rules of consent in NOTES.md, going by the decision on the use that the server shows.
fn World.consent(self, answer: SeenAnswer, item: Int, purpose: Str) -> Str {
  (id, decision) = (answer.party_id, answer.decision else "")
  stance = @stances.get((id, copy purpose)) else :asks
  if stance is :refuses or decision == "refused" or @says(id, item, purpose, "refused") {
    return "refused"
  }

  if decision == "approved" { return "allowed" }
  if @has_ended(id, item, purpose) { return "awaiting" }
  if decision == "not_granted_before" or @says(id, item, purpose, "not_granted_before") {
    if not @reopens(id, item, purpose) { return "awaiting" }
  }

  if @standing_on(id, item, purpose)?.decision == "approved" { return "allowed" }
  is_asked = @held[item].custodians[id].ask_first.has(purpose) and decision != "granted_before"
  if stance is :allows and not is_asked { "allowed" } else { "awaiting" }
}

fn World.check_answers(edit self) {
  for each in @live_uses() {
    item = @item_of(each)
    for answer in each.custodians {
      expect answer.consent == @consent(answer, item, each.purpose)
      expect answer.until == @until(answer.party_id, item, each.purpose)
      if @has_ended(answer.party_id, item, each.purpose) { @ends += 1 }
    }

    @carried_ends += @carried.count(
      end => end.item == item and end.purpose == each.purpose and end.until <= Clock.now()
    )
  }
}

// ## Filing

fn World.shelf_of(self, item: Int) -> Shelf {
  Shelf {
    held: @held[item],
    sent_ask_first: @sent_ask_first.get((@custodians(item)[0], item)) else [],
  }
}

fn World.start_shelf(edit self, holder: Actor) -> Shelf {
  custodians = Map.of_pairs([(holder.id, Restricted { ask_first: [], extra_terms: [] })])
  held = Held { collection_id: holder.start_collection("Shelf {@step}"), custodians }
  Shelf { held, sent_ask_first: [] }
}

// It mostly names a collection that the custodian holds, and sometimes a new one.
fn World.file(edit self) {
  item = @rng.below(@items.size)
  holder = @any_custodian(item)
  var shelves = List.filled_by(@items.size, at => @shelf_of(at)) + @emptied.values()
  if @rng.below(6) > 0 { shelves.retain(each => each.held.custodians.has(holder.id)) }
  is_new = @custodians(item).size == 1 and @rng.below(5) == 0
  to = if is_new { @start_shelf(holder) } else { copy shelves[@rng.below(shelves.size)] }

  status = if not to.held.custodians.has(holder.id) {
    404
  } else if to.held.custodians.size > 1 or @custodians(item).size > 1 {
    409
  } else {
    204
  }

  before = list_uses(@user)
  expect holder.try_file(@items[item].id, to.held.collection_id).status() == status
  if status == 204 and to.held != @held[item] {
    @follow_filing(item, holder.id, to, before)
  } else {
    expect list_uses(@user) == before
  }

  expect @read_held() == @held
  @check_standing()
}

// What NOTES.md says that filing does. The only decisions to change are the item's inherited
// grants.
fn World.follow_filing(edit self, item: Int, holder: Int, to: Shelf, before: [SeenUse]) {
  for at, now in list_uses(@user) {
    is_listed = @item_of(now) == item and to.sent_ask_first.has(now.purpose)
    expect now.id == before[at].id
    for place, was in before[at].custodians {
      is_paused = is_listed and was.decision == "granted_before"
      expect now.custodians[place].party_id == was.party_id
      if now.status != "withdrawn" {
        expect now.custodians[place].decision == if is_paused { none } else { was.decision }
      }
    }
  }

  from = @shelf_of(item)
  (from_id, to_id) = (from.held.collection_id, to.held.collection_id)
  for purpose in purposes {
    there = (holder, to_id, copy purpose)
    if @standing.get(there) is some(own) and own.until is some(end) {
      @carried.retain(each => (each.item, each.from, each.until) != (item, some(copy there), end))
    }

    is_asked = before.any(each => @item_of(each) == item and each.purpose == purpose)
    if is_asked and @standing_on(holder, item, purpose) is some(own) and own.until is some(until) {
      @carried.push(Carried { item, purpose, until, from: (holder, from_id, copy purpose) })
    }
  }

  @held[item] = to.held
  @sent_ask_first.put((holder, item), to.sent_ask_first)
  _ = @emptied.swap_remove(to_id)
  if not @held.any(each => each.collection_id == from_id) { @emptied.put(from_id, from) }
  if @open_offers.any(offer => offer.named.has(@items[item].record)) { @filed_while_offered += 1 }
}

// ## Other steps

fn World.change_conditions(edit self) {
  holder = copy @holders[@rng.below(4)]
  for purpose in purposes {
    @stances.put((holder.id, purpose), [Stance.allows, :allows, :asks, :refuses][@rng.below(4)])
  }

  @terms.put(holder.id, "Term {@step}")
  holder.set_conditions(
    purposes.filter(each => @stances[(holder.id, each)] is :allows).map(each => each[..]),
    purposes.filter(each => @stances[(holder.id, each)] is :refuses).map(each => each[..]),
    [@terms[holder.id]],
  )
}

// Half of the time, this lifts the restrictions that it sends. It may leave either kind out.
fn World.restrict(edit self) {
  item = @rng.below(@items.size)
  (holder, collection_id) = (@any_custodian(item), @held[item].collection_id)
  var sent = SentRestrictions { ask_first: some([]), extra_terms: some([]) }
  if @rng.below(2) == 0 {
    sent.ask_first = purposes.filter(_ => @rng.below(2) == 0)
    sent.extra_terms = some(["Term {@step}"])
  }

  match @rng.below(4) {
    0 => sent.ask_first = none
    1 => sent.extra_terms = none
    else => {}
  }

  @send_restrictions(holder, collection_id, sent)
}

// Few uses are inherited, so this goes looking for one.
fn World.pause_inherited(edit self) {
  for each in @live_uses() {
    answer =
      each.custodians.first_where(answer => answer.decision == "granted_before") else continue
    sent = SentRestrictions { ask_first: some([copy each.purpose]), extra_terms: none }
    return @send_restrictions(@holder(answer.party_id), @held[@item_of(each)].collection_id, sent)
  }
}

// The only decisions to change are the sender's inherited grants, there, of the purposes sent.
fn World.send_restrictions(edit self, holder: Actor, collection_id: Int, sent: SentRestrictions) {
  before = list_uses(@user)
  expect holder.put("/collections/{collection_id}/restrictions", json.encode(sent)).status() == 204
  for at, now in list_uses(@user) {
    is_listed = @held[@item_of(now)].collection_id == collection_id
      and sent.ask_first is some(listed)
      and listed.has(now.purpose)
    for place, was in before[at].custodians {
      is_paused = is_listed and was.party_id == holder.id and was.decision == "granted_before"
      expect now.custodians[place].decision == if is_paused { none } else { was.decision }
      if is_paused { @pauses += 1 }
    }
  }

  for at in 0..@held.size {
    if @held[at].collection_id != collection_id { continue }
    edit own = @held[at].custodians[holder.id]
    if sent.extra_terms is some(terms) { own.extra_terms = terms }
    if sent.ask_first is some(listed) {
      own.ask_first = listed
      @sent_ask_first.put((holder.id, at), listed)
    }
  }
}

// Either of these makes an open offer of the record stale.
fn World.rename_or_transcribe(edit self) {
  record = @rng.below(record_count)
  holder = @any_custodian(record)
  if @items.size == 8 or @rng.below(2) == 0 { return @name(record, holder.id, @any_community().id) }

  reply = holder.try_add(@held[record].collection_id, "transcript", "Late words", @items[record].id)
  expect reply.status() == if @held[record].custodians.size == 1 { 201 } else { 409 }
  if reply.status() == 201 {
    @items.push(Item { id: reply.text_at("id"), record })
    @held.push(copy @held[record])
  }
}

// Asking again loses a use's approvals, and nothing else.
fn World.ask(edit self, item: Int, purpose: Str) {
  if @user.try_ask(@items[item].id, purpose).status() != 201 { return }
  @verdicts.retain((key, verdict) => key.1 != item or key.2 != purpose or verdict is not :approved)
}

fn World.ask_or_withdraw(edit self) {
  (item, purpose) = (@rng.below(@items.size), copy purposes[@rng.below(2)])
  live = @live_uses().first_where(each => @item_of(each) == item and each.purpose == purpose)
  match live {
    some(asked) => expect @user.delete("/uses/{asked.id}").status() == 204
    none => @ask(item, purpose)
  }
}

fn World.decide(edit self) {
  live = @live_uses()
  if live.is_empty() { return }

  chosen = live[@rng.below(live.size)]
  for answer in chosen.custodians {
    verdict: Verdict = if @rng.below(4) == 0 { :refused } else { :approved }
    if @holder(answer.party_id).decide(chosen.id, verdict.name).status() == 200 {
      @verdicts.put((answer.party_id, @item_of(chosen), chosen.purpose), verdict)
    }
  }
}

// It counts against whichever use the user has, or next asks for, of that item and purpose.
fn World.refuse_withdrawn(edit self) {
  withdrawn = list_uses(@user).filter(each => each.status == "withdrawn")
  if withdrawn.is_empty() { return }

  chosen = withdrawn[@rng.below(withdrawn.size)]
  item = @item_of(chosen)
  holder = @any_custodian(item)
  expect holder.decide(chosen.id, "approved").status() == 409
  expect holder.decide(chosen.id, "refused").text_at("status") == "withdrawn"
  @verdicts.put((holder.id, item, chosen.purpose), :refused)
  if @rng.below(2) == 0 { @ask(item, chosen.purpose) }
}

fn World.claim_or_withdraw(edit self) {
  (record, community) = (@rng.below(record_count), @any_community())
  if @claims.size >= 4 {
    for (_, party), (id, _) in @claims {
      expect @holder(party).delete("/claims/{id}").status() == 204
    }

    @claims = Map()
  } else if not @claims.has((record, community.id)) {
    is_sole = @rng.below(2) == 0
    id = community.try_claim(@items[record].id, is_sole).int_at("id")
    @claims.put((record, community.id), (id, is_sole))
  }
}

// ## What's checked after every step

// An open use has each custodian's own consent, and is shown all of their terms.
fn World.check_open_uses(self) {
  for each in @open_uses() {
    item = @item_of(each)
    for id, restricted in @held[item].custodians {
      stance = @stances.get((id, each.purpose)) else :asks
      verdict = @verdicts.get((id, item, each.purpose))
      expect stance is not :refuses and verdict is not some(:refused)
      expect not @says(id, item, each.purpose, "refused")
      if verdict is some(:approved) { continue }

      expect not @has_ended(id, item, each.purpose)
      if verdict is some(:withheld) or @says(id, item, each.purpose, "not_granted_before") {
        expect @reopens(id, item, each.purpose)
      }

      if @standing_on(id, item, each.purpose)?.decision == "approved" { continue }

      if @sent_ask_first.get((id, item)) is some(listed) { expect not listed.has(each.purpose) }
      is_inherited =
        each.custodians.any(answer => answer.party_id == id and answer.decision == "granted_before")
      expect stance is :allows and (is_inherited or not restricted.ask_first.has(each.purpose))
    }

    expect @user.terms(each.id) == @terms_of(@held[item]).keys().sorted()
  }
}

// A refusal stands, whichever of the user's requests it named and however many have come since.
fn World.check_refusals(self) {
  for each in @live_uses() {
    item = @item_of(each)
    if @custodians(item).any(id => @verdicts.get((id, item, each.purpose)) is some(:refused)) {
      expect each.status == "refused"
    }
  }
}

fn World.check_awaiting(self) {
  live = @live_uses()
  for holder in @holders {
    due = live.filter(each => each.custodians.any(answer => {
      answer.party_id == holder.id and answer.consent == "awaiting"
    }))

    expect list_uses(holder, "awaiting=true") == due
  }
}

data ListedItem is Json { id: Text }
data Listed is Json { id: Int }
data ListedClaim is Json { id: Int, statement: Text? }

fn listed_items(actor: Actor, path: Str) -> Set<Text> {
  Set.of(json.decode<List<ListedItem>>(actor.get(path).json_at("items")).map(each => each.id))
}

fn listed_ids(actor: Actor, path: Str) -> Set<Int> {
  Set.of(json.decode<List<Listed>>(actor.get(path).json_at("items")).map(each => each.id))
}

// A party's lists have all that it holds or that concerns it, and nothing else. Only filing may
// empty a collection, so this also finds an empty one that a transfer left behind.
fn World.check_lists(self, party: Actor) {
  positions = List.filled_by(@items.size, at => at)
  held = positions.filter(at => @custodians(at).has(party.id))
  expect listed_items(party, "/items") == Set.of(held.map(at => @items[at].id))
  empty = @emptied.keys().filter(id => @emptied[id].held.custodians.has(party.id))
  expect listed_ids(party, "/collections")
    == Set.of(held.map(at => @held[at].collection_id) + empty)
  expect list_uses(party, "user_id={@user.id}")
    == list_uses(@user).filter(each => held.has(@item_of(each)))

  named = positions.filter(at => @custodians(at).any(id => @named_by(id, at).has(party.id)))
  expect listed_items(party, "/records-about-us") == Set.of(named.map(at => @items[at].id))

  due_offers = @open_offers.filter(offer => offer.recipient == party.id).map(offer => offer.id)
  expect listed_ids(party, "/transfers?awaiting=true") == Set.of(due_offers)

  var seen_claims = Set<Int>(), readable_claims = Set<Int>(), due_claims = Set<Int>()
  for (record, claimant), (id, is_sole) in @claims {
    if held.has(record) or named.has(record) or @claims.has((record, party.id)) {
      seen_claims.add(id)
    }

    if held.has(record) or named.has(record) or claimant == party.id { readable_claims.add(id) }

    is_unmet = is_sole or not @custodians(record).has(claimant)
    if held.has(record) and claimant != party.id and is_unmet { due_claims.add(id) }
  }

  listed = json.decode<List<ListedClaim>>(party.get("/claims").json_at("items"))
  expect Set.of(listed.map(each => each.id)) == seen_claims
  for each in listed {
    expect (each.statement is not none) == readable_claims.has(each.id)
  }

  expect listed_ids(party, "/claims?awaiting=true") == due_claims
}

// Three records share a collection. One's transcript is beside it, and another's is with the
// fourth.
fn new_world(seed: Int) -> World {
  archive = enrol("Archive", "institution")
  holders = [copy archive] + ["Iwi", "Hapū", "Marae"].map(name => enrol(name, "community"))
  (tapes, papers) = (archive.start_collection("Tapes"), archive.start_collection("Papers"))
  var items = List<Item>()
  for record, collection in [tapes, tapes, tapes, papers] {
    items.push(Item { id: archive.add_recording(collection, "Record {record}"), record })
  }

  for record, collection in [papers, tapes] {
    items.push(Item { id: archive.add_transcript(collection, "Words", items[record].id), record })
  }

  var world = World { rng: random.new(seed), holders, user: enrol("Tom", "user"), items }
  world.held = world.read_held()
  for item in 0..world.items.size { world.ask(item, purposes[world.rng.below(2)]) }
  world
}

fn World.has_reached_every_case(self) -> Bool {
  @moves >= 4 and @overlaps > 0 and @stale_offers > 0 and @pauses > 0
}

fn World.take_step(edit self) {
  match @rng.below(23) {
    0..=2 => @ask_or_withdraw()
    3..=4 => @change_conditions()
    5..=7 => @decide()
    8..=9 => @claim_or_withdraw()
    10..=11 => @restrict()
    12 => @rename_or_transcribe()
    13..=15 => @make_offers()
    16 => @refuse_withdrawn()
    17 => @pause_inherited()
    else => @answer_offer()
  }
}

fn World.check_all(edit self) {
  @check_open_uses()
  @check_refusals()
  @check_answers()
  @check_awaiting()
  @check_lists(@holders[@step % @holders.size])
}

test "no history loses a custodian or term, widens access, settles a claim or shows the wrong rows" {
  set_time_limit(5m)
  seed = each(1..=12)
  with_server(() => {
    var world = new_world(seed)
    while world.step < 80 or not world.has_reached_every_case() {
      world.step += 1
      expect world.step <= 300
      world.take_step()
      world.check_all()
    }

    expect world.read_held() == world.held
  })
}

test "nor does one with standing decisions, which are made, removed, inherited and outlived" {
  set_time_limit(5m)
  seed = each(1..=6)
  with_server(() => {
    var world = new_world(seed)
    while world.step < 80 or world.moves < 4 or world.merges == 0 or world.ends == 0 {
      world.step += 1
      expect world.step <= 300
      match world.rng.below(12) {
        0..=4 => world.decide_for_all()
        5 => world.remove_standing()
        6 => wait(1h)
        else => {}
      }

      world.take_step()
      world.check_all()
    }

    world.check_standing()
  })
}

test "nor does one in which items are filed elsewhere, under open offers and untils" {
  set_time_limit(5m)
  seed = each(1..=6)
  with_server(() => {
    var world = new_world(seed)

    // Nothing can be filed once it's held jointly, so this begins before any transfer.
    while world.carried.size < 3 or world.carried_under.size < 2 {
      world.step += 1
      expect world.step <= 300
      world.decide_for_all()
      world.file()
      if world.rng.below(3) == 0 { world.tighten() }
      world.check_all()
    }

    while world.step < 80
        or world.moves < 4
        or world.carried_ends == 0
        or world.filed_while_offered == 0 {
      world.step += 1
      expect world.step <= 300
      match world.rng.below(14) {
        0..=3 => world.decide_for_all()
        4 => world.remove_standing()
        5 => wait(1h)
        6..=7 => world.tighten()
        else => world.file()
      }

      world.take_step()
      world.check_all()
    }
  })
}
