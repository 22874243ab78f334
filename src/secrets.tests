// Each test plays one scene in two worlds that differ in a secret. Those who mustn't know it then
// try every route, and have to be sent the same bytes in both.
import json
import keys
import server/scenarios { Reply, TestClient }
import server/two_worlds
import ./scene { Actor, enrol, governance, test_keys, with_server }

with scenarios
with Keys, keys.KeyChecks = test_keys()

// The iwi holds a record, which the giver handed over. Each of the others has some tie to it.
data Cast {
  iwi: Actor,
  giver: Actor,
  user: Actor,  // One of its uses of the record is allowed, and another awaits an answer.
  claimant: Actor,
  named: Actor,     // The iwi names it, and has offered it the record.
  mistaken: Actor,  // It was named and offered the record, and both were taken back.
  collection: Int,
  record: Text,
  lesson: Int,  // The user's allowed use.
}

fn assemble() -> Cast {
  (giver, iwi) = (enrol("Archive", "institution"), enrol("Iwi", "community"))
  collection = giver.start_collection("Tapes")
  record = giver.add_recording(collection, "Hui")
  (user, named) = (enrol("Tom", "user"), enrol("Hapū", "community"))
  lesson = user.ask(record, "teaching")

  // The giver's offer to the named community is still open when it leaves.
  giver.name(record, [named.id])
  _ = giver.offer(collection, named)
  giver.name(record, [iwi.id])
  expect iwi.accept(giver.offer(collection, iwi)).int_at("handed_over") == 1
  expect iwi.decide(lesson, "approved").text_at("status") == "allowed"

  // The outsiders copy these requests. One that they made up would be empty, and get 400.
  iwi.restrict(collection, ["research"], ["Name the iwi."])

  // This isn't about an outsider, whose own requests would rightly show which items it covers.
  _ = iwi.refuse_all(collection, enrol("Studio", "user"), "commercial", "Not for sale")

  (claimant, mistaken) = (enrol("Marae", "community"), enrol("Rūnanga", "community"))
  cast = Cast { iwi, giver, user, claimant, named, mistaken, collection, record, lesson }
  cast.tie_to(record)
  cast
}

fn Cast.tie_to(self, record: Str) {
  collection = @iwi.collection_of(record)
  _ = @user.ask(record, "research")
  expect @claimant.try_claim(record).status() == 201
  @iwi.name(record, [@mistaken.id])
  expect @iwi.post("/transfers/{@iwi.offer(collection, @mistaken)}/withdraw").status() == 204
  @iwi.name(record, [@named.id])
  _ = @iwi.offer(collection, @named)
}

fn clients(actors: [Actor]) -> List<TestClient> { actors.map(each => each.client) + [governance()] }

fn Actor.add_document(self, collection: Int, title: Str, content: Str) -> Reply {
  body = json.object().put("kind", "document").put("title", title).put("content", content)
  @post("/collections/{collection}/items", body.finish())
}

// These four secrets share a test because each test is slow. A leak of any one of them fails it.
test "only a custodian learns an item's content, who else uses it, what's kept beside it and a reason" {
  set_time_limit(10m)
  two_worlds.run(with_server, worlds => {
    cast = assemble()
    (iwi, ana) = (cast.iwi, enrol("Ana", "user"))
    (papers, spare) = (iwi.start_collection("Papers"), iwi.start_collection("Spare"))

    // Uses are numbered across the whole service, so each world has one more.
    added = worlds.secretly_either(
      iwi.client,
      clients([cast.giver, cast.user, cast.claimant, cast.named, cast.mistaken]),
      () => {
        letter = iwi.add_document(papers, "Letter", "Where the burial caves are")
        _ = iwi.refuse_all(papers, cast.user, "publication", "He misquoted us")
        _ = iwi.add_recording(cast.collection, "Karakia")
        _ = iwi.decide(ana.ask(cast.record, "publication"), "approved")
        letter
      },
      () => {
        letter = iwi.add_document(papers, "Letter", "Nothing")
        _ = iwi.refuse_all(papers, cast.user, "publication")
        _ = iwi.decide(ana.ask(iwi.add_recording(spare, "Birds"), "cultural"), "refused")
        letter
      },
    )

    cast.tie_to(added.text_at("id"))
    _ = cast.user.try_ask(cast.record, "publication")
    expect cast.user.try_ask(added.text_at("id"), "publication").text_at("status") == "refused"
  })
}

test "a user, a claimant or a community whose offer was withdrawn doesn't learn a title" {
  set_time_limit(10m)
  two_worlds.run(with_server, worlds => {
    cast = assemble()
    papers = cast.iwi.start_collection("Papers")

    // One of these sorts before the other record's title, and one after it.
    added = worlds.secretly_either(
      cast.iwi.client,
      clients([cast.giver, cast.user, cast.claimant, cast.mistaken]),
      () => cast.iwi.add_document(papers, "Burial caves", "A map"),
      () => cast.iwi.add_document(papers, "Letter", "A map"),
    )
    cast.tie_to(added.text_at("id"))
  })
}

test "a community that neither holds a record nor is named for it doesn't learn a statement" {
  set_time_limit(10m)
  two_worlds.run(with_server, worlds => {
    cast = assemble()
    _ = worlds.secretly_either(
      cast.iwi.client,
      clients([cast.giver, cast.user, cast.claimant, cast.mistaken]),
      () => cast.named.try_claim(cast.record, statement: "Our whakapapa, from Hine to Rangi"),
      () => cast.named.try_claim(cast.record, statement: ""),
    )

    // It was named once, and now tries claiming to read and then withdrawing.
    spying = cast.mistaken.try_claim(cast.record).int_at("id")
    expect cast.mistaken.get("/claims").int_at("items.size") == 3
    expect cast.mistaken.delete("/claims/{spying}").status() == 204
  })
}

test "a giver that has left learns nothing of what becomes of a record" {
  set_time_limit(10m)

  // By asking for a use it would become a user, and those see each custodian's answer.
  two_worlds.run(with_server, except: ["POST /items/:id/uses"], worlds => {
    cast = assemble()
    offers = cast.named.get("/transfers")
    (stale, onward) = (offers.int_at("items.0.id"), offers.int_at("items.1.id"))
    _ = worlds.secretly(cast.iwi.client, clients([cast.giver]), () => {
      _ = cast.iwi.decide(cast.lesson, "refused")
      expect cast.user.delete("/uses/{cast.lesson}").status() == 204
      claim_id = cast.claimant.get("/claims").int_at("items.0.id")
      expect cast.claimant.delete("/claims/{claim_id}").status() == 204
      cast.iwi.restrict(cast.collection, ["cultural"], ["Not near food."])
      _ = cast.iwi.refuse_all(cast.collection, cast.user, reason: "He misquoted us")
      accepted = cast.named.accept(onward)
      expect accepted.int_at("handed_over") == 1
      accepted
    })

    expect cast.giver.post("/transfers/{onward}/decline").status() == 404
    expect cast.named.post("/transfers/{stale}/decline").status() == 204
  })
}
