import keys
import sql
import tasks
import server/db { Schema }
import server/scenarios { wait }
import server/test_db
import ./database
import ./main
import ./scene { Actor, enrol, test_keys, with_server }

with scenarios
with Keys, keys.KeyChecks = test_keys()

// Returns the iwi, which allows research, a user, and two collections that the iwi holds.
fn set_up() -> (Actor, Actor, Int, Int) {
  iwi = enrol("Iwi", "community")
  iwi.set_conditions(["research"])
  (iwi, enrol("Tom", "user"), iwi.start_collection("Tapes"), iwi.start_collection("Tapu"))
}

data ListedItem is Json { id: Text }

fn Actor.items_in(self, collection: Int) -> List<Text> {
  listed = @get("/items?collection_id={collection}").json_at("items")
  json.decode<List<ListedItem>>(listed).map(each => each.id)
}

test "a filed item goes by its new collection's restrictions, in place of the old one's" {
  with_server(() => {
    (iwi, tom, tapes, tapu) = set_up()
    (karakia, haka) = (iwi.add_recording(tapes, "Karakia"), iwi.add_recording(tapes, "Haka"))
    iwi.restrict(tapu, ["research"], ["Not near food."])
    (first, second) = (tom.ask(karakia, "research"), tom.ask(haka, "research"))
    for id in [first, second] { expect tom.status_of(id) == "allowed" }
    added_at = iwi.get("/items/{karakia}").text_at("added_at")

    wait(1h)
    iwi.file(karakia, tapu)
    expect iwi.collection_of(karakia) == tapu
    expect iwi.get("/items/{karakia}").text_at("added_at") == added_at
    expect iwi.items_in(tapu) == [karakia] and iwi.items_in(tapes) == [haka]
    expect tom.status_of(first) == "awaiting" and iwi.awaiting() == [first]
    expect not tom.can_open(first) and tom.status_of(second) == "allowed"

    _ = iwi.decide(first, "approved")
    expect tom.terms(first) == ["Not near food."]
    iwi.file(karakia, tapes)
    expect tom.terms(first).is_empty()
  })
}

test "decisions on an item's uses go with it, and asking again doesn't shake off a refusal" {
  with_server(() => {
    (iwi, tom, tapes, tapu) = set_up()
    hui = iwi.add_recording(tapes, "Hui")
    (study, lesson) = (tom.ask(hui, "research"), tom.ask(hui, "teaching"))
    _ = iwi.decide(study, "refused")
    _ = iwi.decide(lesson, "approved")

    iwi.file(hui, tapu)
    expect tom.status_of(study) == "refused" and tom.status_of(lesson) == "allowed"
    expect tom.delete("/uses/{study}").status() == 204
    again = tom.ask(hui, "research")
    expect tom.status_of(again) == "refused"

    // Nor does a standing approval where it's filed.
    _ = iwi.approve_all(tapes, tom, reopen: true)
    iwi.file(hui, tapes)
    expect tom.status_of(again) == "refused" and not tom.can_open(again)
  })
}

test "only that item moves, and a collection that's left empty stays" {
  with_server(() => {
    (iwi, tom, tapes, tapu) = set_up()
    (ana, hui) = (enrol("Ana", "user"), iwi.add_recording(tapes, "Hui"))
    words = iwi.add_transcript(tapes, "Words", hui)
    ids = [tom.ask(hui, "research"), tom.ask(words, "research")]
    for id in ids { expect tom.status_of(id) == "allowed" }
    _ = iwi.refuse_all(tapu, tom)

    iwi.file(hui, tapu)
    expect iwi.items_in(tapes) == [words]
    for id in ids { expect tom.status_of(id) == "refused" }
    for item in [hui, words] { expect ana.status_of(ana.ask(item, "research")) == "allowed" }

    iwi.file(words, tapu)
    expect iwi.items_in(tapes).is_empty() and iwi.get("/collections").int_at("items.0.id") == tapes
  })
}

test "a standing decision stays with its collection, even an empty one" {
  with_server(() => {
    (iwi, tom, tapes, tapu) = set_up()
    hui = iwi.add_recording(tapu, "Hui")
    (study, lesson) = (tom.ask(hui, "research"), tom.ask(hui, "teaching"))
    _ = iwi.refuse_all(tapu, tom)
    expect iwi.try_stand(tapu, tom, "approved", "teaching").status() == 200
    iwi.restrict(tapu, ["cultural"], ["Not near food."])
    (restrictions, standing) =
      (iwi.get("/collections/{tapu}/restrictions").body, iwi.standing(tapu))

    iwi.file(hui, tapes)
    expect tom.status_of(study) == "allowed" and tom.status_of(lesson) == "awaiting"
    expect iwi.get("/collections/{tapu}/restrictions").body == restrictions
    expect iwi.standing(tapu) == standing and iwi.standing(tapes).is_empty()

    iwi.file(hui, tapu)
    expect tom.status_of(study) == "refused" and tom.status_of(lesson) == "allowed"
  })
}

test "a filed record keeps its concerns, its claims and its place in an open offer" {
  with_server(() => {
    (archive, iwi) = (enrol("Archive", "institution"), enrol("Iwi", "community"))
    (tapes, reels) = (archive.start_collection("Tapes"), archive.start_collection("Reels"))
    (hui, birds) = (archive.add_recording(tapes, "Hui"), archive.add_recording(reels, "Birds"))
    archive.name(hui, [iwi.id])
    offer = archive.offer(tapes, iwi)
    made = iwi.try_claim(hui).int_at("id")

    archive.file(hui, reels)
    for each in [archive, iwi] { expect each.get("/claims").int_at("items.0.id") == made }
    expect iwi.get("/records-about-us").text_at("items.0.id") == hui

    accepted = iwi.accept(offer)
    expect ["handed_over", "shared", "held_back"].map(key => accepted.int_at(key)) == [1, 0, 0]
    expect iwi.get("/transfers/{offer}/items").text_at("items.0.outcome") == "handed_over"
    expect iwi.custodians(hui) == [iwi.id] and archive.custodians(birds) == [archive.id]
    expect archive.items_in(reels) == [birds]
  })
}

test "an item that's filed in an offered collection isn't part of the offer" {
  with_server(() => {
    (iwi, _, tapes, tapu) = set_up()
    hapu = enrol("Hapū", "community")
    (hui, karakia) = (iwi.add_recording(tapes, "Hui"), iwi.add_recording(tapu, "Karakia"))
    for record in [hui, karakia] { iwi.name(record, [hapu.id]) }
    offer = iwi.offer(tapes, hapu)

    iwi.file(karakia, tapes)
    expect hapu.accept(offer).int_at("handed_over") == 1
    expect iwi.custodians(karakia) == [iwi.id] and iwi.items_in(tapes) == [karakia]
  })
}

test "nothing is filed into or out of a joint collection" {
  with_server(() => {
    (iwi, _, tapes, own) = set_up()
    hapu = enrol("Hapū", "community")
    (hui, haka) = (iwi.add_recording(tapes, "Hui"), iwi.add_recording(own, "Haka"))
    _ = iwi.give([hui], [hapu, iwi])

    for (item, collection) in [(hui, own), (haka, tapes), (hui, tapes)] {
      reply = iwi.try_file(item, collection)
      expect reply.status() == 409 and reply.text_at("code") == "held_jointly"
    }

    expect iwi.try_file(hui, hapu.start_collection("Theirs")).status() == 404
    expect hapu.try_file(haka, tapes).status() == 404
    expect iwi.collection_of(hui) == tapes and iwi.custodians(hui) == [iwi.id, hapu.id]
    expect iwi.collection_of(haka) == own and iwi.custodians(haka) == [iwi.id]
  })
}

test "the caller has to hold both the item and the collection" {
  with_server(() => {
    (iwi, tom, tapes, _) = set_up()
    hapu = enrol("Hapū", "community")
    (hui, theirs) = (iwi.add_recording(tapes, "Hui"), hapu.start_collection("Theirs"))

    for collection in [theirs, 999, -1] { expect iwi.try_file(hui, collection).status() == 404 }
    for collection in [theirs, tapes] {
      for each in [hapu, tom] { expect each.try_file(hui, collection).status() == 404 }
    }

    expect iwi.try_file("00000000-0000-4000-8000-000000000000", tapes).status() == 404
    expect iwi.put("/items/{hui}/collection", "\{}").status() == 400
    iwi.file(hui, tapes)
    expect iwi.collection_of(hui) == tapes
  })
}

test "two items can be filed in each other's collections at once" {
  with_server(() => {
    (iwi, _, tapes, tapu) = set_up()
    (hui, haka) = (iwi.add_recording(tapes, "Hui"), iwi.add_recording(tapu, "Haka"))
    simulate(only: [], () => {
      _ = tasks.all(() => iwi.file(hui, tapu), () => iwi.file(haka, tapes))
    })

    expect iwi.items_in(tapu) == [hui] and iwi.items_in(tapes) == [haka]
  })
}

// ## Inherited uses

// An archive that allows nothing unasked permits a use, and hands its recording over. So the iwi
// inherits the use, and a collection with every purpose in `ask_first`. Returns the item and the
// use.
fn Actor.inherit(self, user: Actor, title: Str) -> (Text, Int) {
  archive = enrol("Archive of {title}", "institution")
  record = archive.add_recording(archive.start_collection(title), title)
  study = archive.permit(user, record, "research")
  _ = archive.give([record], [self])
  expect user.status_of(study) == "allowed"
  (record, study)
}

test "an inherited use is paused when it's filed under an ask_first that its custodian sent" {
  with_server(() => {
    (iwi, tom, _, tapu) = set_up()
    ((hui, study), (haka, approved)) = (iwi.inherit(tom, "Hui"), iwi.inherit(tom, "Haka"))
    (waiata, untouched) = iwi.inherit(tom, "Waiata")
    _ = iwi.decide(approved, "approved")
    iwi.ask_first(tapu, ["research"])

    for item in [hui, haka] { iwi.file(item, tapu) }
    expect iwi.awaiting() == [study] and not tom.can_open(study)
    expect tom.can_open(approved) and tom.can_open(untouched)

    // The pause ends as any other does, and is only for the purposes that were sent.
    iwi.ask_first(tapu, ["teaching"])
    expect tom.can_open(study)
    iwi.file(waiata, tapu)
    expect tom.get("/uses/{untouched}").text_at("custodians.0.decision") == "granted_before"
  })
}

test "inherited uses go on when they're gathered under an inherited ask_first" {
  with_server(() => {
    (iwi, tom, _, _) = set_up()
    ((hui, _), (haka, study)) = (iwi.inherit(tom, "Hui"), iwi.inherit(tom, "Haka"))
    gathered = iwi.collection_of(hui)
    expect iwi.put("/collections/{gathered}/restrictions", `{"extra_terms":[]}`).status() == 204

    iwi.file(haka, gathered)
    expect tom.can_open(study) and iwi.awaiting().is_empty()
    expect enrol("Ana", "user").try_ask(haka, "research").text_at("status") == "awaiting"
  })
}

test "a list still counts as sent after its collection is divided, shared and handed back" {
  with_server(() => {
    (iwi, tom, tapes, _) = set_up()
    hapu = enrol("Hapū", "community")
    (karakia, _) = (iwi.add_recording(tapes, "Karakia"), iwi.add_recording(tapes, "Birds"))
    iwi.ask_first(tapes, ["research"])
    _ = iwi.give([karakia], [hapu, iwi])
    _ = hapu.give([karakia], [iwi])

    (hui, study) = iwi.inherit(tom, "Hui")
    expect iwi.collection_of(karakia) != tapes
    iwi.file(hui, iwi.collection_of(karakia))
    expect tom.status_of(study) == "awaiting"
  })
}

test "an older version's list counts as sent, but for the purposes that still have a grant" {
  old_steps = database.Migrations.steps[..19]
  old_rows: List<Sql> = [
    "insert into party (name, kind) values ('Iwi', 'community'), ('Tom', 'user')",
    """
      with added as (insert into collection (title) values ('Tapes'), ('Tapu') returning id)
      insert into custody (collection_id, party_id, ask_first)
      select id, 1, array['research', 'teaching'] from added
      """,
    """
      insert into item (collection_id, kind, title, content, added_by)
      values (1, 'recording', 'Hui', '', 1)
      """,
    """
      insert into item_use (item_id, user_id, purpose, note)
      select id, 2, unnest(array['research', 'teaching']), '' from item
      """,
    """
      insert into decision
      select id, 1, case purpose when 'research' then 'granted_before' else 'approved' end
      from item_use
      """,
  ]

  test_db.run(main.main, old_steps, inserts: old_rows, scene: () => {
    sent =
      test_db.rows("select collection_id || ' ' || unnest(sent_ask_first) from custody order by 1")
    expect sent.map(row => row[0] else "") == ["1 teaching", "2 research", "2 teaching"]
  })
}

// ## Untils

// Tom's research on a recording in the tapes is approved for an hour.
data Lent {
  iwi: Actor,
  tom: Actor,
  tapes: Int,
  tapu: Int,
  hui: Text,
  study: Int,
  approval: Int,
  end: Moment,
}

fn lend_for_an_hour() -> Lent {
  (iwi, tom, tapes, tapu) = set_up()
  (hui, end) = (iwi.add_recording(tapes, "Hui"), Clock.now() + 1h)
  (study, approval) = (tom.ask(hui, "research"), iwi.approve_all(tapes, tom, until: end))
  Lent { iwi, tom, tapes, tapu, hui, study, approval, end }
}

test "a use doesn't outlast its until by being filed elsewhere, before that comes or after" {
  (is_filed_first, has_approval_there) = (each(true, false), each(true, false))
  with_server(() => {
    Lent { iwi, tom, tapu, hui, study, end, .. } = lend_for_an_hour()
    if has_approval_there {
      _ = iwi.approve_all(tapu, tom, until: end + 24h, reopen: true)
    }

    if not is_filed_first { wait(1h) }
    iwi.file(hui, tapu)
    expect tom.can_open(study) == is_filed_first and tom.until_in(study) == some(end)

    wait(1h)
    expect not tom.can_open(study) and iwi.awaiting() == [study]
    expect tom.delete("/uses/{study}").status() == 204
    again = tom.ask(hui, "research")
    expect tom.status_of(again) == "awaiting"
    _ = iwi.decide(again, "approved")
    expect tom.can_open(again)
  })
}

test "an until only follows the filed item's own uses, even withdrawn ones, and approves nothing" {
  with_server(() => {
    Lent { iwi, tom, tapes, tapu, hui, study, .. } = lend_for_an_hour()
    (haka, words) = (iwi.add_recording(tapes, "Haka"), iwi.add_transcript(tapu, "Words", hui))
    iwi.set_conditions(["teaching"])
    iwi.file(hui, tapu)
    expect tom.status_of(study) == "awaiting"

    iwi.set_conditions(["research", "teaching"])
    waiata = iwi.add_recording(tapes, "Waiata")
    _ = tom.ask_and_withdraw(waiata, "research")
    for item in [haka, waiata] { iwi.file(item, tapu) }
    wait(1h)
    others = [
      tom.try_ask(haka, "research"),
      tom.try_ask(words, "research"),
      tom.try_ask(hui, "teaching"),
      enrol("Ana", "user").try_ask(hui, "research"),
    ]
    for reply in others { expect reply.text_at("status") == "allowed" }
    again = tom.ask(waiata, "research")
    expect iwi.awaiting() == [study, again]
  })
}

test "each carried until follows its own decision, and the earliest counts" {
  with_server(() => {
    Lent { iwi, tom, tapes, tapu, hui, study, end, .. } = lend_for_an_hour()
    second = iwi.approve_all(tapu, tom, until: end + 1h)
    iwi.file(hui, tapu)
    iwi.file(hui, iwi.start_collection("Spare"))
    wait(2h)
    expect tom.until_in(study) == some(end)

    later = Clock.now() + 1h
    first = iwi.approve_all(tapes, tom, until: later)
    expect tom.until_in(study) == some(end + 1h) and not tom.can_open(study)
    expect iwi.delete("/standing-decisions/{second}").status() == 204
    expect tom.until_in(study) == some(later) and tom.can_open(study)
    expect iwi.delete("/standing-decisions/{first}").status() == 204
    expect tom.until_in(study) is none and tom.can_open(study)
  })
}

test "a giver can't lift a carried until from what it has handed over or shared" {
  is_shared = each(true, false)
  with_server(() => {
    Lent { iwi, tom, tapu, hui, study, approval, end, .. } = lend_for_an_hour()
    hapu = enrol("Hapū", "community")
    hapu.set_conditions(["research"])
    iwi.file(hui, tapu)
    _ = iwi.give([hui], if is_shared { [copy hapu, copy iwi] } else { [copy hapu] })
    expect tom.can_open(study)

    expect iwi.delete("/standing-decisions/{approval}").status() == 204
    wait(1h)
    expect not tom.can_open(study) and tom.until_in(study) == some(end)
    expect hapu.awaiting() == [study]
  })
}

test "a use whose carried until came before the acceptance is marked as not granted" {
  with_server(() => {
    Lent { iwi, tom, tapu, hui, study, .. } = lend_for_an_hour()
    hapu = enrol("Hapū", "community")
    hapu.set_conditions(["research"])
    iwi.file(hui, tapu)
    wait(1h)
    expect iwi.give([hui], [hapu]).int_at("uses_needing_decision") == 1
    expect tom.get("/uses/{study}").text_at("custodians.0.decision") == "not_granted_before"
  })
}

test "nor is it lifted by handing over the collection that it came from, or by that one's heir" {
  with_server(() => {
    Lent { iwi, tom, tapes, tapu, hui, study, .. } = lend_for_an_hour()
    hapu = enrol("Hapū", "community")
    iwi.file(hui, tapu)
    _ = iwi.give([iwi.add_recording(tapes, "Haka")], [hapu])
    _ = hapu.approve_all(tapes, tom)
    wait(1h)
    expect not tom.can_open(study)
  })
}

test "an item that's filed back is as it was, so an heir can lift the until that it inherits" {
  with_server(() => {
    Lent { iwi, tom, tapes, tapu, hui, study, .. } = lend_for_an_hour()
    hapu = enrol("Hapū", "community")
    iwi.file(hui, tapu)
    iwi.file(hui, tapes)
    _ = iwi.give([hui], [hapu])
    _ = hapu.approve_all(tapes, tom)
    wait(1h)
    expect tom.can_open(study)
  })
}

// ## Replacing the decision that an until came from

// Tom also uses a second recording, which stays in the tapes. Returns both uses, the filed first.
fn Lent.file_one_of_two(self) -> List<Int> {
  beside = @tom.ask(@iwi.add_recording(@tapes, "Haka"), "research")
  @iwi.file(@hui, @tapu)
  [@study, beside]
}

test "a refusal leaves a carried until as it was, until the refusal is removed" {
  with_server(() => {
    lent = lend_for_an_hour()
    both = lent.file_one_of_two()
    Lent { iwi, tom, tapes, hui, study, end, .. } = lent
    wait(1h)
    expect both.map(id => tom.status_of(id)) == ["awaiting", "awaiting"]

    refusal = iwi.refuse_all(tapes, tom)
    expect both.map(id => tom.status_of(id)) == ["awaiting", "refused"]
    expect tom.until_in(study) == some(end) and iwi.awaiting() == [study]
    expect not tom.can_open(study) and tom.delete("/uses/{study}").status() == 204
    again = tom.ask(hui, "research")
    expect tom.status_of(again) == "awaiting"

    expect iwi.delete("/standing-decisions/{refusal}").status() == 204
    for id in [again, both[1]] { expect tom.status_of(id) == "allowed" }
  })
}

test "bringing an end forward brings a carried until with it, even on a withdrawn use" {
  is_withdrawn = each(false, true)
  with_server(() => {
    lent = lend_for_an_hour()
    var both = lent.file_one_of_two()
    Lent { iwi, tom, tapes, hui, study, .. } = lent
    if is_withdrawn { expect tom.delete("/uses/{study}").status() == 204 }
    end = Clock.now() + 5s
    _ = iwi.approve_all(tapes, tom, until: end)
    if is_withdrawn { both[0] = tom.ask(hui, "research") }
    for id in both {
      expect tom.status_of(id) == "allowed" and tom.until_in(id) == some(end)
    }

    wait(5s)
    for id in both {
      expect tom.status_of(id) == "awaiting" and not tom.can_open(id)
    }
  })
}

test "a later end reopens a filed use until then, and an approval with no end lifts it" {
  is_refused_between = each(false, true)
  with_server(() => {
    lent = lend_for_an_hour()
    both = lent.file_one_of_two()
    Lent { iwi, tom, tapes, .. } = lent
    wait(1h)
    if is_refused_between { _ = iwi.refuse_all(tapes, tom) }
    end = Clock.now() + 5s
    _ = iwi.approve_all(tapes, tom, until: end)
    for id in both {
      expect tom.status_of(id) == "allowed" and tom.until_in(id) == some(end)
    }

    wait(5s)
    for id in both { expect tom.status_of(id) == "awaiting" }
    _ = iwi.approve_all(tapes, tom)
    for id in both {
      expect tom.status_of(id) == "allowed" and tom.until_in(id) is none
    }
  })
}

test "a new reason keeps a carried until, and a refusal lets the filed use run to it" {
  with_server(() => {
    lent = lend_for_an_hour()
    both = lent.file_one_of_two()
    Lent { iwi, tom, tapes, study, end, .. } = lent
    _ = iwi.approve_all(tapes, tom, reason: "A thesis", until: end)
    for id in both { expect tom.until_in(id) == some(end) }

    _ = iwi.refuse_all(tapes, tom)
    expect both.map(id => tom.status_of(id)) == ["allowed", "refused"]
    wait(1h)
    expect tom.status_of(study) == "awaiting"
  })
}

test "filing an item back under the refusal and away again doesn't shake off its until" {
  with_server(() => {
    Lent { iwi, tom, tapes, tapu, hui, study, end, .. } = lend_for_an_hour()
    iwi.file(hui, tapu)
    wait(1h)
    _ = iwi.refuse_all(tapes, tom)
    iwi.file(hui, tapes)
    expect tom.status_of(study) == "refused"
    iwi.file(hui, tapu)
    expect not tom.can_open(study) and tom.until_in(study) == some(end)
  })
}

test "a giver's new end doesn't reach a carried until that a transfer has cut loose" {
  with_server(() => {
    (archive, iwi) = (enrol("Archive", "institution"), enrol("Iwi", "community"))
    for party in [archive, iwi] { party.set_conditions(["research"]) }
    (tom, tapes) = (enrol("Tom", "user"), archive.start_collection("Tapes"))
    (hui, end) = (archive.add_recording(tapes, "Hui"), Clock.now() + 5s)
    _ = archive.approve_all(tapes, tom, until: end)
    study = tom.ask(hui, "research")
    archive.file(hui, archive.start_collection("Reels"))
    _ = archive.give([hui], [iwi])

    wait(5s)
    _ = archive.approve_all(tapes, tom, until: Clock.now() + 1h)
    expect tom.status_of(study) == "awaiting" and tom.until_in(study) == some(end)
    expect iwi.decide(study, "approved").text_at("status") == "allowed"
  })
}
