// Long random histories through the real server. After each step this looks for the harms that
// NOTES.md rules out, going only by what was sent and what the server shows. It calls none of the
// rules.
import json { Json }
import keys
import random
import server/scenarios
import ./scene { Actor, enrol, test_keys, with_server }

with scenarios
with Keys, keys.KeyChecks = test_keys()

const purposes: List<Text> = ["research", "teaching"]

// The first items are records, and the rest are their transcripts.
const record_count = 4

type Stance = allows | asks | refuses

// A custodian's word on a use. It's `withheld` if it took over from one that had refused.
type Verdict = approved | refused | withheld

data Item { id: Text, record: Int }
data Restricted is Json { ask_first: List<Text>, extra_terms: List<Text> }

// Where an item is, and each of its custodians' restrictions, by the custodian's id.
data Held { collection_id: Int, custodians: Map<Int, Restricted> }

// Items and records go by their positions in `items`, and parties by their ids.
data World {
  rng: random.Rng,
  holders: List<Actor>,  // The first is an institution, and the rest are communities.
  user: Actor,
  items: List<Item>,
  held: List<Held> = [],                             // For each item.
  stances: Map<(Int, Text), Stance> = Map(),         // By party and purpose.
  terms: Map<Int, Text> = Map(),                     // By party.
  verdicts: Map<(Int, Int, Text), Verdict> = Map(),  // By party, item and purpose.
  // The id and whether it's sole, by record and party.
  claims: Map<(Int, Int), (Int, Bool)> = Map(),
  step: Int = 0,
  moves: Int = 0,
}

// ## What the server shows

data SeenAnswer is Json { party_id: Int, consent: Text, decision: Text? }

data SeenUse is Json {
  id: Int,
  item_id: Text,
  purpose: Text,
  status: Text,
  custodians: List<SeenAnswer>,
}

fn list_uses(actor: Actor, query: Str = "") -> List<SeenUse> {
  json.decode<List<SeenUse>>(actor.get("/uses?{query}").json_at("items"))
}

fn World.live_uses(self) -> List<SeenUse> {
  list_uses(@user).filter(each => each.status != "withdrawn")
}

fn World.open_uses(self) -> List<SeenUse> { @live_uses().filter(each => @user.can_open(each.id)) }

fn World.holder(self, id: Int) -> Actor {
  @holders.first_where(each => each.id == id) else panic("only a holder is a custodian")
}

fn World.item_of(self, seen: SeenUse) -> Int {
  @items.find_where(item => item.id == seen.item_id) else panic("a use is of a known item")
}

fn World.custodians(self, item: Int) -> List<Int> { @held[item].custodians.keys() }

// Each item has custodians, they're just those who can see it, and a transcript has its record's.
fn World.read_held(self) -> List<Held> {
  var found = List<Held>()
  for item in @items {
    able = @holders.filter(each => each.get("/items/{item.id}").status() == 200)
    expect not able.is_empty() and able[0].custodians(item.id) == able.map(each => each.id)

    collection_id = able[0].collection_of(item.id)
    path = "/collections/{collection_id}/restrictions"
    custodians = Map.of(able, each => (each.id, json.decode<Restricted>(each.get(path).body)))
    found.push(Held { collection_id, custodians })
    expect custodians.keys() == found[item.record].custodians.keys()
  }

  found
}

fn World.terms_of(self, held: Held) -> Set<Text> {
  var all = Set<Text>()
  for id, restricted in held.custodians {
    if @terms.get(id) is some(term) { all.add(term) }
    all.extend(restricted.extra_terms)
  }

  all
}

// Says for each item and purpose whether a newcomer who asks is let straight in.
fn World.probe(self, name: Str) -> List<Bool> {
  newcomer = enrol("{name} {@step}", "user")
  @items.flat_map(item => purposes.map(purpose => {
    reply = newcomer.try_ask(item.id, purpose)
    _ = newcomer.delete("/uses/{reply.int_at("id")}")
    reply.text_at("status") == "allowed"
  }))
}

// ## Transfers

fn World.any_custodian(edit self, item: Int) -> Actor {
  @holder(@custodians(item)[@rng.below(@held[item].custodians.size)])
}

fn World.any_community(edit self) -> Actor { @holders[1 + @rng.below(3)] }

fn World.transfer(edit self) {
  record = @rng.below(record_count)
  (giver, recipient) = (@any_custodian(record), @any_community())
  named = [recipient.id] + @holders[1..].map(each => each.id).filter(_ => @rng.below(3) == 0)
  for id in @custodians(record) {
    if id == giver.id or @rng.below(4) > 0 { @holder(id).name(@items[record].id, named) }
  }

  offer = giver.try_offer(@held[record].collection_id, recipient)
  expect (offer.status() == 201) == (giver.id != recipient.id)
  if giver.id == recipient.id { return }

  (was_open, was_unguarded) = (@open_uses().map(each => each.id), @probe("Before"))
  accepted = recipient.accept(offer.int_at("id"))
  if accepted.status() == 200 {
    @moves += 1
  } else {
    expect accepted.text_at("code") == "nothing_can_move"
    _ = recipient.post("/transfers/{offer.int_at("id")}/decline")
  }

  expect @open_uses().all(each => was_open.has(each.id))
  for at, is_unguarded in @probe("After") { expect was_unguarded[at] or not is_unguarded }

  after = @read_held()
  for at in 0..@items.size {
    @check_custody(at, after[at], giver.id, recipient.id)
    if after[at].custodians.keys() != @custodians(at) {
      @pass_on_verdicts(at, after[at], giver.id, recipient.id)
    }
  }

  @held = after
}

fn World.check_custody(self, item: Int, after: Held, giver: Int, recipient: Int) {
  before = @held[item]
  expect after.custodians.all((id, _) => id == recipient or before.custodians.has(id))
  expect before.custodians.all((id, _) => id == giver or after.custodians.has(id))

  record = @items[item].record
  made = @claims.filter_map((key, made) => if key.0 == record { some(made.1) } else { none })
  if made.size > 1 and made.has(true) { expect after.custodians == before.custodians }

  // No term is lost. Only the recipient's restrictions change, and they only grow.
  expect @terms_of(after).has_all(@terms_of(before))
  for id, restricted in after.custodians {
    earlier = before.custodians.get(id) else continue
    expect id == recipient or restricted == earlier
    expect earlier.ask_first.all(purpose => restricted.ask_first.has(purpose))
  }
}

// A giver's objection outlasts it, even on a use that's withdrawn for now. Its approval doesn't.
fn World.pass_on_verdicts(edit self, item: Int, after: Held, giver: Int, recipient: Int) {
  for purpose in purposes {
    theirs = (giver, item, copy purpose)
    own = (recipient, item, copy purpose)
    if @verdicts.get(theirs) is some(:refused | :withheld)
        and @verdicts.get(own) is not some(:refused) {
      @verdicts.put(own, :withheld)
    }

    if not after.custodians.has(giver) { _ = @verdicts.swap_remove(theirs) }
  }
}

// ## Other steps

fn World.change_conditions(edit self) {
  holder = copy @holders[@rng.below(4)]
  for purpose in purposes {
    @stances.put((holder.id, purpose), [Stance.allows, :allows, :asks, :refuses][@rng.below(4)])
  }

  @terms.put(holder.id, "Term {@step}")
  holder.set_conditions(
    purposes.filter(each => @stances[(holder.id, each)] is :allows).map(each => each[..]),
    purposes.filter(each => @stances[(holder.id, each)] is :refuses).map(each => each[..]),
    [@terms[holder.id]],
  )
}

// Half of the time, this lifts every restriction.
fn World.restrict(edit self) {
  item = @rng.below(@items.size)
  (holder, collection_id) = (@any_custodian(item), @held[item].collection_id)
  var new = Restricted { ask_first: [], extra_terms: [] }
  if @rng.below(2) == 0 {
    new = Restricted {
      ask_first: purposes.filter(_ => @rng.below(2) == 0),
      extra_terms: ["Term {@step}"],
    }
  }

  expect holder.put("/collections/{collection_id}/restrictions", json.encode(new)).status() == 204
  for edit each in @held {
    if each.collection_id == collection_id { each.custodians.put(holder.id, new) }
  }
}

// Asking again loses a use's approvals, and nothing else.
fn World.ask(edit self, item: Int, purpose: Str) {
  if @user.try_ask(@items[item].id, purpose).status() != 201 { return }
  @verdicts.retain((key, verdict) => key.1 != item or key.2 != purpose or verdict is not :approved)
}

fn World.ask_or_withdraw(edit self) {
  (item, purpose) = (@rng.below(@items.size), copy purposes[@rng.below(2)])
  live = @live_uses().first_where(each => @item_of(each) == item and each.purpose == purpose)
  match live {
    some(asked) => expect @user.delete("/uses/{asked.id}").status() == 204
    none => @ask(item, purpose)
  }
}

fn World.decide(edit self) {
  live = @live_uses()
  if live.is_empty() { return }

  chosen = live[@rng.below(live.size)]
  for answer in chosen.custodians {
    verdict: Verdict = if @rng.below(4) == 0 { :refused } else { :approved }
    if @holder(answer.party_id).decide(chosen.id, verdict.name).status() == 200 {
      @verdicts.put((answer.party_id, @item_of(chosen), chosen.purpose), verdict)
    }
  }
}

fn World.claim_or_withdraw(edit self) {
  (record, community) = (@rng.below(record_count), @any_community())
  if @claims.size >= 4 {
    for (_, party), (id, _) in @claims {
      expect @holder(party).delete("/claims/{id}").status() == 204
    }

    @claims = Map()
  } else if not @claims.has((record, community.id)) {
    is_sole = @rng.below(2) == 0
    id = community.try_claim(@items[record].id, is_sole).int_at("id")
    @claims.put((record, community.id), (id, is_sole))
  }
}

// ## What's checked after every step

// An open use has each custodian's own consent, and is shown all of their terms.
fn World.check_open_uses(self) {
  for each in @open_uses() {
    item = @item_of(each)
    for id, restricted in @held[item].custodians {
      stance = @stances.get((id, each.purpose)) else :asks
      verdict = @verdicts.get((id, item, each.purpose))
      expect stance is not :refuses and verdict is not some(:refused | :withheld)
      if verdict is some(:approved) { continue }

      is_inherited =
        each.custodians.any(answer => answer.party_id == id and answer.decision == "granted_before")
      expect stance is :allows and (is_inherited or not restricted.ask_first.has(each.purpose))
    }

    expect @user.terms(each.id) == @terms_of(@held[item]).keys().sorted()
  }
}

fn World.check_awaiting(self) {
  live = @live_uses()
  for holder in @holders {
    due = live.filter(each => each.custodians.any(answer => {
      answer.party_id == holder.id and answer.consent == "awaiting"
    }))

    expect list_uses(holder, "awaiting=true") == due
  }
}

// Three records share a collection. One's transcript is beside it, and another's is with the
// fourth.
fn new_world(seed: Int) -> World {
  archive = enrol("Archive", "institution")
  holders = [copy archive] + ["Iwi", "Hapū", "Marae"].map(name => enrol(name, "community"))
  (tapes, papers) = (archive.start_collection("Tapes"), archive.start_collection("Papers"))
  var items = List<Item>()
  for record, collection in [tapes, tapes, tapes, papers] {
    items.push(Item { id: archive.add_recording(collection, "Record {record}"), record })
  }

  for record, collection in [papers, tapes] {
    items.push(Item { id: archive.add_transcript(collection, "Words", items[record].id), record })
  }

  var world = World { rng: random.new(seed), holders, user: enrol("Tom", "user"), items }
  world.held = world.read_held()
  for item in 0..world.items.size { world.ask(item, purposes[world.rng.below(2)]) }
  world
}

test "no history loses a custodian or a term, widens access or settles a claim" {
  set_time_limit(5m)
  seed = each(1..=12)
  with_server(() => {
    var world = new_world(seed)
    for step in 0..70 {
      world.step = step
      match world.rng.below(15) {
        0..=2 => world.ask_or_withdraw()
        3..=4 => world.change_conditions()
        5..=7 => world.decide()
        8..=9 => world.claim_or_withdraw()
        10..=11 => world.restrict()
        else => world.transfer()
      }

      world.check_open_uses()
      world.check_awaiting()
    }

    expect world.moves >= 2 and world.read_held() == world.held
  })
}
