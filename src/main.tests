// Races, failures, and searches that try every route.
import json
import keys
import tasks
import server/access_test { Customer }
import server/request_search
import server/scenarios
import ./scene { Actor, enrol, test_keys, with_distinct_ids, with_server }

with scenarios
with Keys, keys.KeyChecks = test_keys()

// An archive's recording, which concerns two communities and is offered to both.
data Offers { archive: Actor, iwi: Actor, hapu: Actor, hui: Text, to_iwi: Int, to_hapu: Int }

fn offer_to_both() -> Offers {
  archive = enrol("Archive", "institution")
  (iwi, hapu) = (enrol("Iwi", "community"), enrol("Hapū", "community"))
  tapes = archive.start_collection("Tapes")
  hui = archive.add_recording(tapes, "Hui")
  _ = archive.add_recording(tapes, "Birds")
  archive.name(hui, [iwi.id, hapu.id])
  (to_iwi, to_hapu) = (archive.offer(tapes, iwi), archive.offer(tapes, hapu))
  Offers { archive, iwi, hapu, hui, to_iwi, to_hapu }
}

test "two communities that accept at once both hold the record, and the giver leaves" {
  with_server(() => {
    Offers { iwi, hapu, hui, to_iwi, to_hapu, .. } = offer_to_both()
    simulate(only: [], () => {
      (first, second) = tasks.all(() => iwi.accept(to_iwi), () => hapu.accept(to_hapu))
      expect first.status() == 200 and second.status() == 200
    })

    expect iwi.custodians(hui) == [iwi.id, hapu.id]
  })
}

test "an offer that's accepted and withdrawn at once is only one of those" {
  with_server(() => {
    Offers { archive, iwi, hui, to_iwi, .. } = offer_to_both()
    simulate(only: [], () => {
      (accepted, withdrawn) =
        tasks.all(() => iwi.accept(to_iwi), () => archive.post("/transfers/{to_iwi}/withdraw"))
      expect [(200, 409), (409, 204)].has((accepted.status(), withdrawn.status()))
      expect archive.custodians(hui).has(iwi.id) == (accepted.status() == 200)
    })
  })
}

test "a refusal that races with the giver's leaving either holds or is turned away" {
  with_server(() => {
    Offers { archive, iwi, hapu, hui, to_iwi, to_hapu } = offer_to_both()
    for each in [archive, iwi, hapu] { each.set_conditions(["research"]) }
    tom = enrol("Tom", "user")
    study = tom.ask(hui, "research")
    _ = iwi.accept(to_iwi)
    simulate(only: [], () => {
      (accepted, refused) =
        tasks.all(() => hapu.accept(to_hapu), () => archive.decide(study, "refused"))
      expect accepted.status() == 200
      expect refused.status() == if tom.can_open(study) { 404 } else { 200 }
    })
  })
}

test "whatever fails during an acceptance, a retry leaves it done once" {
  set_time_limit(5m)
  with_server(() => {
    Offers { archive, iwi, hui, to_iwi, .. } = offer_to_both()
    retrying = Actor { id: iwi.id, client: iwi.client.with_header("idempotency-key", "once") }
    _ = simulate(() => retrying.accept(to_iwi))
    expect retrying.accept(to_iwi).int_at("shared") == 1
    expect iwi.custodians(hui) == [archive.id, iwi.id]
    expect archive.get("/collections").int_at("items.size") == 2
  })
}

// A customer is an archive, the community that it deals with, and a user of their items.
fn set_up_customer(name: Str) -> Customer {
  // Parties' names are public, so they leave out the word by which the test knows a leak.
  number = access_test.names.find_where(each => each == name) else panic("it's a customer's name")
  archive = enrol("Archive {number}", "institution")
  (iwi, user) = (enrol("Iwi {number}", "community"), enrol("User {number}", "user"))
  tapes = archive.start_collection("{name} tapes")
  records = ["hui", "haka", "birds"].map(title => archive.add_recording(tapes, "{name} {title}"))
  _ = archive.add_transcript(tapes, "{name} minutes", records[0])
  _ = archive.try_add(tapes, "description", "{name} notes", records[2])
  iwi.set_conditions(["research", "cultural"], ["commercial", "ai_training"], ["Ask.", "Tell."])
  _ = archive.put(
    "/collections/{tapes}/restrictions",
    `{"ask_first":[],"extra_terms":["Be kind."]}`,
  )
  _ = archive.decide(user.ask(records[0], "research"), "approved")
  _ = user.ask(records[1], "teaching")
  permission = json.object().put("user_id", user.id).put("purpose", "commercial").put("note", "")
  _ = archive.post("/items/{records[2]}/permissions", permission.finish())
  _ = iwi.try_claim(records[1])
  archive.file(records[2], archive.start_collection("{name} field notes"))
  _ = archive.approve_all(tapes, user, "{name} project", Clock.now() + 24h, reopen: true)
  _ = archive.refuse_all(tapes, iwi, "teaching", "{name} dispute")

  archive.name(records[0], [iwi.id])
  _ = iwi.accept(archive.offer(tapes, iwi))
  archive.name(records[1], [iwi.id])
  _ = iwi.post("/transfers/{archive.offer(tapes, iwi)}/decline")
  _ = archive.post("/transfers/{archive.offer(tapes, iwi)}/withdraw")
  _ = archive.offer(tapes, iwi)
  Customer { people: [iwi.client, archive.client, user.client] }
}

test "each route keeps strangers out" {
  set_time_limit(10m)
  access_test.run(with_distinct_ids, set_up_customer, [
    :shared("/parties/*"),  // Who takes part and their conditions are no secret.

    // Any party can be named, offered a collection, given a permission or decided about.
    :shared_input("PUT /items/:id/concerns", ""),  // The test has no name for a list's items.
    :shared_input("POST /collections/:id/transfers", "recipient_id"),
    :shared_input("POST /items/:id/permissions", "user_id"),
    :shared_input("PUT /collections/:id/standing-decisions", "user_id"),

    // Whoever has been told an item's id may ask to use it, or claim it.
    :shared_input("POST /items/:id/uses", "id"),
    :shared_input("POST /items/:id/claims", "id"),
  ])
}

test "no request breaks one of the database's rules" {
  set_time_limit(10m)
  seed = request_search.Seed.of(each(0..8)) else panic("there are 128 seeds")
  request_search.run(with_server, seed, set_up_customer, requests: 200)
}
