// Long random histories through the real server. After each step this looks for the harms that
// NOTES.md rules out, going only by what was sent and what the server shows. It calls none of the
// rules.
import json { Json }
import keys
import random
import server/scenarios
import ./scene { Actor, enrol, test_keys, with_server }

with scenarios
with Keys, keys.KeyChecks = test_keys()

const purposes: List<Text> = ["research", "teaching"]

type Stance = allows | asks | refuses

data World {
  rng: random.Rng,
  holders: List<Actor>,  // The first is an institution, and the rest are communities.
  user: Actor,
  items: List<Text>,                          // Two records, and then a transcript of the first.
  custodians: List<List<Int>> = [],           // For each item.
  stances: Map<(Int, Text), Stance> = Map(),  // By party and purpose.
  verdicts: Map<(Int, Int), Text> = Map(),    // By party and use.
  // The id and whether it's sole, by record and party.
  claims: Map<(Int, Int), (Int, Bool)> = Map(),
  moves: Int = 0,
}

data SeenAnswer is Json { party_id: Int, consent: Text }

data SeenUse is Json {
  id: Int,
  item_id: Text,
  purpose: Text,
  status: Text,
  custodians: List<SeenAnswer>,
}

fn list_uses(actor: Actor, query: Str = "") -> List<SeenUse> {
  json.decode<List<SeenUse>>(actor.get("/uses?{query}").json_at("items"))
}

fn World.holder(self, id: Int) -> Actor {
  @holders.first_where(each => each.id == id) else panic("only a holder is a custodian")
}

fn World.any_custodian(edit self, item: Int) -> Actor {
  @holder(@custodians[item][@rng.below(@custodians[item].size)])
}

// Each item has custodians, they're just those who can see it, and a transcript has its record's.
fn World.read_custodians(self) -> List<List<Int>> {
  var found = List<List<Int>>()
  for item in @items {
    ids = @holders.filter(each => each.get("/items/{item}").status() == 200).map(each => each.id)
    expect not ids.is_empty() and @holder(ids[0]).custodians(item) == ids
    found.push(ids)
  }

  expect found[2] == found[0]
  found
}

fn World.open_uses(self) -> List<SeenUse> {
  list_uses(@user).filter(each => each.status != "withdrawn" and @user.can_open(each.id))
}

// Says for each item and purpose whether a newcomer who asks is let straight in.
fn World.probe(self, name: Str) -> List<Bool> {
  newcomer = enrol(name, "user")
  @items.flat_map(item => purposes.map(purpose => {
    reply = newcomer.try_ask(item, purpose)
    _ = newcomer.delete("/uses/{reply.int_at("id")}")
    reply.text_at("status") == "allowed"
  }))
}

fn World.transfer(edit self, step: Int) {
  record = @rng.below(2)
  (giver, recipient) = (@any_custodian(record), copy @holders[1 + @rng.below(3)])
  var named = [recipient.id] + @holders[1..].map(each => each.id).filter(_ => @rng.below(3) == 0)
  for id in @custodians[record] {
    if id == giver.id or @rng.below(4) > 0 { @holder(id).name(@items[record], named) }
  }

  offer = giver.try_offer(giver.get("/items/{@items[record]}").int_at("collection_id"), recipient)
  expect (offer.status() == 201) == (giver.id != recipient.id)
  if giver.id == recipient.id { return }

  (was_open, was_unguarded) = (@open_uses().map(each => each.id), @probe("Before {step}"))
  accepted = recipient.accept(offer.int_at("id"))
  if accepted.status() == 200 {
    @moves += 1
  } else {
    expect accepted.text_at("code") == "nothing_can_move"
    _ = recipient.post("/transfers/{offer.int_at("id")}/decline")
  }

  expect @open_uses().all(each => was_open.has(each.id))
  for at, is_unguarded in @probe("After {step}") { expect was_unguarded[at] or not is_unguarded }

  after = @read_custodians()
  for at in 0..2 {
    expect after[at].all(id => id == recipient.id or @custodians[at].has(id))
    expect @custodians[at].all(id => id == giver.id or after[at].has(id))
    made = @claims.filter_map((key, made) => if key.0 == at { some(made.1) } else { none })
    if made.size > 1 and made.has(true) { expect after[at] == @custodians[at] }
  }

  // A party that leaves takes its word with it.
  for each in list_uses(@user) {
    if not each.custodians.any(answer => answer.party_id == giver.id) {
      _ = @verdicts.swap_remove((giver.id, each.id))
    }
  }

  @custodians = after
}

fn World.change_conditions(edit self) {
  holder = copy @holders[@rng.below(4)]
  for purpose in purposes {
    @stances.put((holder.id, purpose), [Stance.allows, :allows, :asks, :refuses][@rng.below(4)])
  }

  holder.set_conditions(
    purposes.filter(each => @stances[(holder.id, each)] is :allows).map(each => each[..]),
    purposes.filter(each => @stances[(holder.id, each)] is :refuses).map(each => each[..]),
  )
}

fn World.decide(edit self) {
  live = list_uses(@user).filter(each => each.status != "withdrawn")
  if live.is_empty() { return }

  chosen = live[@rng.below(live.size)]
  for answer in chosen.custodians {
    verdict: Text = if @rng.below(5) == 0 { "refused" } else { "approved" }
    if @holder(answer.party_id).decide(chosen.id, verdict).status() == 200 {
      @verdicts.put((answer.party_id, chosen.id), verdict)
    }
  }
}

fn World.claim_or_withdraw(edit self) {
  (record, community) = (@rng.below(2), copy @holders[1 + @rng.below(3)])
  if @claims.size >= 2 {
    for (_, party), (id, _) in @claims {
      expect @holder(party).delete("/claims/{id}").status() == 204
    }

    @claims = Map()
  } else if not @claims.has((record, community.id)) {
    is_sole = @rng.below(2) == 0
    id = community.try_claim(@items[record], is_sole).int_at("id")
    @claims.put((record, community.id), (id, is_sole))
  }
}

// An open use has each custodian's own consent, and each custodian's list has what awaits it.
fn World.check_uses(self) {
  for each in @open_uses() {
    for id in @custodians[@items.find(each.item_id) else panic("a use is of a known item")] {
      (stance, verdict) =
        (@stances.get((id, each.purpose)) else :asks, @verdicts.get((id, each.id)) else "")
      expect stance is not :refuses and verdict != "refused"
      expect stance is :allows or verdict == "approved"
    }
  }

  live = list_uses(@user).filter(each => each.status != "withdrawn")
  for holder in @holders {
    due = live.filter(each => each.custodians.has(SeenAnswer {
      party_id: holder.id,
      consent: "awaiting",
    }))

    expect list_uses(holder, "awaiting=true") == due
  }
}

test "no history loses a custodian, widens access or settles a claim" {
  set_time_limit(5m)
  seed = each(1..=12)
  with_server(() => {
    holders = [enrol("Archive", "institution")]
      + ["Iwi", "Hapū", "Marae"].map(name => enrol(name, "community"))
    (tapes, papers) = (holders[0].start_collection("Tapes"), holders[0].start_collection("Papers"))
    var items = ["Hui", "Haka"].map(title => holders[0].add_recording(tapes, title))
    items.push(holders[0].add_transcript(papers, "Minutes", items[0]))

    var world = World { rng: random.new(seed), holders, user: enrol("Tom", "user"), items }
    world.custodians = world.read_custodians()
    for step in 0..50 {
      item = world.rng.below(3)
      match world.rng.below(14) {
        0..=2 => _ = world.user.try_ask(world.items[item], purposes[world.rng.below(2)])
        3..=4 => world.change_conditions()
        5..=7 => world.decide()
        8 => world.claim_or_withdraw()
        9 => {
          holder = world.any_custodian(item)
          collection = holder.get("/items/{world.items[item]}").int_at("collection_id")
          _ = holder.put(
            "/collections/{collection}/restrictions",
            `{"ask_first":[],"extra_terms":[]}`,
          )
        }
        10 => if list_uses(world.user).last() is some(newest) {
          _ = world.user.delete("/uses/{newest.id}")
        }
        else => world.transfer(step)
      }

      world.check_uses()
    }

    expect world.moves >= 2 and world.read_custodians() == world.custodians
  })
}
