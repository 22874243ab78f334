import keys
import server/db
import server/scenarios
import server/test_db
import ./scene { Actor, breaks, enrol, execute, test_keys, with_server }

with scenarios
with Keys, keys.KeyChecks = test_keys()

fn three_parties() -> (Actor, Actor, Actor) {
  (enrol("Archive", "institution"), enrol("Iwi", "community"), enrol("Hapū", "community"))
}

test "a mixed collection is divided, and transcripts move with their records" {
  with_server(() => {
    (archive, iwi, hapu) = three_parties()
    (tapes, papers) = (archive.start_collection("Tapes"), archive.start_collection("Papers"))
    (waiata, hui) = (archive.add_recording(tapes, "Waiata"), archive.add_recording(tapes, "Hui"))
    birds = archive.add_recording(tapes, "Birds")
    (words, minutes) = (
      archive.add_transcript(papers, "Words", waiata),
      archive.add_transcript(papers, "Minutes", hui),
    )
    archive.name(waiata, [iwi.id])
    archive.name(hui, [iwi.id, hapu.id])
    (to_iwi, to_hapu) = (archive.offer(tapes, iwi), archive.offer(tapes, hapu))

    expect archive.accept(to_iwi).status() == 403 and hapu.accept(to_iwi).status() == 404
    accepted = iwi.accept(to_iwi)
    expect accepted.int_at("handed_over") == 2 and accepted.int_at("shared") == 2
    expect iwi.accept(to_iwi).text_at("code") == "closed"
    for item in [waiata, words] { expect iwi.custodians(item) == [iwi.id] }
    for item in [hui, minutes] { expect iwi.custodians(item) == [archive.id, iwi.id] }
    expect archive.get("/items/{words}").status() == 404
      and hapu.get("/items/{hui}").status() == 404

    expect hapu.accept(to_hapu).int_at("handed_over") == 2
    for item in [hui, minutes] { expect hapu.custodians(item) == [iwi.id, hapu.id] }
    left = archive.get("/items")
    expect left.int_at("items.size") == 1 and left.text_at("items.0.id") == birds

    part = iwi.get("/items/{hui}").int_at("collection_id")
    expect iwi.get("/collections/{part}").int_at("divided_from") == tapes
    expect iwi.try_add(part, "recording", "Extra").text_at("code") == "held_jointly"
    expect iwi.try_add(iwi.start_collection("Own"), "transcript", "Extra", hui).text_at("code")
      == "held_jointly"
  })
}

test "the database refuses a custodian who hasn't accepted" {
  with_server(() => {
    (archive, iwi, _) = three_parties()
    (tapes, own) = (archive.start_collection("Tapes"), iwi.start_collection("Own"))
    archive.name(archive.add_recording(tapes, "Waiata"), [iwi.id])
    _ = archive.offer(tapes, iwi)

    rule = "custodians_have_accepted_each_item"
    expect breaks(rule, "insert into custody (collection_id, party_id) values ({tapes}, {iwi.id})")
    expect breaks(rule, "update item set collection_id = {own}")
  })
}

test "it takes that party's own accepted transfer, in which the item moved" {
  (state, outcome) = (each(transfers.State.all), each(Outcome.all))
  with_server(() => {
    (archive, iwi, hapu) = three_parties()
    (tapes, _) = one_record(archive, [iwi.id])
    _ = archive.offer(tapes, iwi)
    execute("update offered_item set outcome = {outcome}")
    execute("update transfer set state = {state}")

    for party in [hapu, iwi] {
      has_accepted =
        party.id == iwi.id and state is :accepted and outcome is (:handed_over | :shared)
      expect has_accepted != breaks(
        "custodians_have_accepted_each_item",
        "insert into custody (collection_id, party_id) values ({tapes}, {party.id})",
      )
    }
  })
}

// Returns a new collection, and its one record, which names these communities.
fn one_record(holder: Actor, community_ids: [Int]) -> (Int, Text) {
  tapes = holder.start_collection("Tapes")
  record = holder.add_recording(tapes, "Hui")
  holder.name(record, community_ids)
  (tapes, record)
}

// A step that an acceptance might leave out.
type Slip = nothing | outcome | recipient_joining | giver_leaving | live_use | withdrawn_use

// Hands over the only item in the database with plain statements, but for one step.
fn accept_by_hand(edit tx: db.Tx, slip: Slip) {
  tx.execute("update transfer set state = 'accepted'")
  outcome: Outcome = if slip is :recipient_joining { :shared } else { :handed_over }
  if slip is not :outcome { tx.execute("update offered_item set outcome = {outcome}") }
  if slip is not (:outcome | :recipient_joining) {
    tx.execute("insert into custody select collection_id, recipient_id from transfer")
    if slip is not :giver_leaving {
      tx.execute("delete from custody where party_id in (select giver_id from transfer)")
    }
  }

  if slip is not :live_use {
    tx.execute("""
      insert into transferred_use
      select transfer.id, item_use.id, false, 'awaiting' from transfer, item_use
      where item_use.state = 'live'
      """)
  }

  if slip is not :withdrawn_use {
    tx.execute("""
      update decision
      set party_id = (select recipient_id from transfer), decision = 'not_granted_before'
      """)
  }
}

test "an acceptance that leaves a step out is noticed before it's committed" {
  slip = each(Slip.all)
  with_server(() => {
    (archive, iwi, _) = three_parties()
    (tom, (tapes, hui)) = (enrol("Tom", "user"), one_record(archive, [iwi.id]))
    (_, lesson) = (tom.ask(hui, "research"), tom.ask(hui, "teaching"))
    _ = archive.decide(lesson, "refused")
    _ = tom.delete("/uses/{lesson}")
    _ = archive.offer(tapes, iwi)

    with db.Pool = db.new_pool(), db.Db = test_db.of_scene() {
      db.transaction(tx => {
        accept_by_hand(edit tx, slip)
        transfer = row.required(tx.one<Transfer>("select * from transfer"))
        expect is_carried_out(edit tx, transfer) == (slip is :nothing)
      })
    }
  })
}

test "earlier permissions go on, wait or stop, by the community's own conditions" {
  with_server(() => {
    (archive, iwi, _) = three_parties()
    (tom, (tapes, hui)) = (enrol("Tom", "user"), one_record(archive, [iwi.id]))
    ids = ["teaching", "research", "commercial"].map(purpose => tom.ask(hui, purpose))
    for id in ids { _ = archive.decide(id, "approved") }
    iwi.set_conditions(["teaching"], ["commercial"])

    transfer = archive.offer(tapes, iwi)
    expect iwi.accept(transfer).int_at("uses_needing_decision") == 1
    expect ids.map(id => tom.can_open(id)) == [true, false, false]
    report = iwi.get("/transfers/{transfer}/uses")
    for at, consent in ["allowed", "awaiting", "refused"] {
      expect report.json_at("items.{at}")
        == json.object()
          .put("use_id", ids[at])
          .put("was_allowed", true)
          .put("consent", consent)
          .finish()
    }

    waiting = iwi.get("/uses?awaiting=true")
    expect waiting.int_at("items.size") == 1
    expect waiting.text_at("items.0.custodians.0.decision") == "granted_before"
    expect archive.decide(ids[1], "approved").status() == 404
    expect iwi.decide(ids[1], "approved").text_at("status") == "allowed"
  })
}

test "a transfer opens nothing and drops no term, until the community says so" {
  with_server(() => {
    (archive, iwi, _) = three_parties()
    (tom, (tapes, hui)) = (enrol("Tom", "user"), one_record(archive, [iwi.id]))
    archive.set_conditions(["teaching", "cultural"], terms: ["No names."])
    iwi.set_conditions(["teaching", "cultural", "research"])
    lesson = tom.ask(hui, "teaching")
    _ = archive.decide(lesson, "refused")
    _ = tom.delete("/uses/{lesson}")

    _ = iwi.accept(archive.offer(tapes, iwi))
    (again, study) = (tom.ask(hui, "teaching"), tom.ask(hui, "research"))
    expect not tom.can_open(again) and not tom.can_open(study)
    expect tom.get("/uses/{tom.ask(hui, "cultural")}/content").json_at("terms") == `["No names."]`

    _ = iwi.put("/collections/{tapes}/restrictions", `{"ask_first":[],"extra_terms":[]}`)
    expect tom.can_open(study) and not tom.can_open(again)
  })
}

test "a transfer passes on the refusal of a withdrawn use" {
  with_server(() => {
    (archive, iwi, _) = three_parties()
    (tom, ana) = (enrol("Tom", "user"), enrol("Ana", "user"))
    (tapes, hui) = one_record(archive, [iwi.id])
    for each in [archive, iwi] { each.set_conditions(["research"]) }
    study = tom.ask_and_withdraw(hui, "research")
    expect archive.decide(study, "refused").status() == 200
    expect iwi.accept(archive.offer(tapes, iwi)).int_at("handed_over") == 1

    again = tom.get("/uses/{tom.ask(hui, "research")}")
    expect again.text_at("status") == "awaiting"
    expect again.text_at("custodians.0.decision") == "not_granted_before"
    expect ana.status_of(ana.ask(hui, "research")) == "allowed"
    expect archive.decide(study, "refused").status() == 404
  })
}

// The iwi allows both purposes. `ids` are Tom's research, Ana's research and Tom's teaching.
data Inherited { iwi: Actor, tom: Actor, tapes: Int, ids: List<Int> }

fn inherit_three_permissions() -> Inherited {
  (archive, iwi, _) = three_parties()
  (tom, ana) = (enrol("Tom", "user"), enrol("Ana", "user"))
  (tapes, hui) = one_record(archive, [iwi.id])
  ids: List<Int> = [
    archive.permit(tom, hui, "research"),
    archive.permit(ana, hui, "research"),
    archive.permit(tom, hui, "teaching"),
  ]
  iwi.set_conditions(["research", "teaching"])
  _ = iwi.accept(archive.offer(tapes, iwi))
  for id in ids { expect iwi.status_of(id) == "allowed" }
  Inherited { iwi, tom, tapes, ids }
}

test "sending ask_first pauses an inherited use, until the purpose is taken out again" {
  with_server(() => {
    Inherited { iwi, tom, tapes, ids } = inherit_three_permissions()
    _ = iwi.decide(ids[1], "approved")
    iwi.ask_first(tapes, ["research"])
    expect ids.map(id => iwi.status_of(id)) == ["awaiting", "allowed", "allowed"]
    expect not tom.can_open(ids[0])
    waiting = iwi.get("/uses?awaiting=true")
    expect waiting.int_at("items.size") == 1 and waiting.int_at("items.0.id") == ids[0]

    iwi.ask_first(tapes, [])
    for id in ids { expect iwi.status_of(id) == "allowed" }
  })
}

test "leaving ask_first out pauses nothing, and sending the inherited list back does" {
  with_server(() => {
    Inherited { iwi, tapes, ids, .. } = inherit_three_permissions()
    path = "/collections/{tapes}/restrictions"
    expect iwi.put(path, `{"extra_terms":["Name the iwi."]}`).status() == 204
    expect iwi.put(path, `{}`).status() == 400
    for id in ids { expect iwi.status_of(id) == "allowed" }
    expect iwi.get(path).int_at("ask_first.size") == 7

    expect iwi.put(path, iwi.get(path).body).status() == 204
    for id in ids { expect iwi.status_of(id) == "awaiting" }
  })
}

test "ask_first pauses a use for its sender alone, and in that collection alone" {
  with_server(() => {
    (archive, iwi, hapu) = three_parties()
    (tom, (tapes, hui)) = (enrol("Tom", "user"), one_record(archive, [iwi.id, hapu.id]))
    words = archive.add_transcript(archive.start_collection("Papers"), "Words", hui)
    (study, reading) =
      (archive.permit(tom, hui, "research"), archive.permit(tom, words, "research"))
    for each in [iwi, hapu] {
      each.set_conditions(["research"])
      _ = each.accept(archive.offer(tapes, each))
    }

    expect archive.put("/collections/{tapes}/restrictions", `{"ask_first":["research"]}`).status()
      == 404
    iwi.ask_first(tapes, ["research"])
    expect tom.status_of(study) == "awaiting" and tom.can_open(reading)
    expect tom.get("/uses/{study}").json_at("custodians")
      == `[{"party_id":2,"consent":"awaiting"},`
        + `{"party_id":3,"consent":"allowed","decision":"granted_before"}]`
    expect iwi.get("/uses?awaiting=true").int_at("items.0.id") == study
    expect hapu.get("/uses?awaiting=true").int_at("items.size") == 0
  })
}

test "sending ask_first and lifting it opens nothing that was refused or never granted" {
  with_server(() => {
    (archive, iwi, _) = three_parties()
    (tom, ana) = (enrol("Tom", "user"), enrol("Ana", "user"))
    (tapes, hui) = one_record(archive, [iwi.id])
    (unanswered, granted) = (tom.ask(hui, "research"), archive.permit(ana, hui, "research"))
    iwi.set_conditions(["research"])
    _ = iwi.accept(archive.offer(tapes, iwi))
    _ = iwi.decide(granted, "refused")

    iwi.ask_first(tapes, ["research"])
    iwi.ask_first(tapes, [])
    expect tom.status_of(unanswered) == "awaiting" and ana.status_of(granted) == "refused"
  })
}

test "a paused use stays paused when another custodian hands its share over" {
  with_server(() => {
    (_, iwi, hapu) = three_parties()
    (tom, (tapes, hui)) = (enrol("Tom", "user"), one_record(hapu, [iwi.id, hapu.id]))
    study = hapu.permit(tom, hui, "research")
    iwi.set_conditions(["research"])
    expect iwi.accept(hapu.offer(tapes, iwi)).int_at("shared") == 1 and tom.can_open(study)
    iwi.ask_first(tapes, ["research"])

    hapu.name(hui, [iwi.id])
    expect iwi.accept(hapu.offer(tapes, iwi)).int_at("handed_over") == 1
    expect tom.status_of(study) == "awaiting"
    expect iwi.decide(study, "approved").text_at("status") == "allowed"
  })
}

test "a contested record stays until the communities agree" {
  with_server(() => {
    (archive, iwi, hapu) = three_parties()
    (tapes, hui) = one_record(archive, [iwi.id])
    transfer = archive.offer(tapes, iwi)
    _ = iwi.try_claim(hui, is_sole: true)
    rival = hapu.try_claim(hui, is_sole: true).int_at("id")

    expect iwi.get("/transfers/{transfer}/items").text_at("items.0.outcome") == "contested"
    expect iwi.accept(transfer).text_at("code") == "nothing_can_move"
    expect archive.custodians(hui) == [archive.id]

    _ = hapu.delete("/claims/{rival}")
    expect iwi.accept(transfer).int_at("handed_over") == 1
    expect archive.get("/transfers/{transfer}/items").text_at("items.0.outcome") == "handed_over"
  })
}

test "a community gets only what it was offered, and the rest of the offer still moves" {
  with_server(() => {
    (archive, iwi, hapu) = three_parties()
    (tapes, hui) = one_record(archive, [iwi.id])
    (haka, waiata) = (archive.add_recording(tapes, "Haka"), archive.add_recording(tapes, "Waiata"))
    for record in [haka, waiata] { archive.name(record, [iwi.id]) }
    transfer = archive.offer(tapes, iwi)

    _ = archive.add_transcript(tapes, "Late minutes", hui)
    archive.name(haka, [iwi.id, hapu.id])
    archive.name(archive.add_recording(tapes, "Late find"), [iwi.id])
    expect iwi.accept(transfer).int_at("held_back") == 2
    expect iwi.get("/items").int_at("items.size") == 1 and iwi.custodians(waiata) == [iwi.id]

    _ = iwi.accept(archive.offer(tapes, iwi))
    expect iwi.get("/items").int_at("items.size") == 5
  })
}

test "one joint custodian can't bring in a community without the other" {
  with_server(() => {
    (archive, iwi, hapu) = three_parties()
    (tapes, hui) = one_record(iwi, [iwi.id, hapu.id])
    _ = hapu.accept(iwi.offer(tapes, hapu))
    marae = enrol("Marae", "community")

    iwi.name(hui, [iwi.id, hapu.id, marae.id])
    transfer = iwi.offer(tapes, marae)
    expect marae.get("/transfers/{transfer}/items").text_at("items.0.outcome") == "not_agreed"
    hapu.name(hui, [iwi.id, hapu.id, marae.id])
    expect marae.accept(transfer).int_at("shared") == 1
    expect marae.custodians(hui) == [iwi.id, hapu.id, marae.id]
    expect archive.get("/items/{hui}").status() == 404
  })
}

test "a joint record needs both communities, and shows the terms of each once" {
  with_server(() => {
    (archive, iwi, hapu) = three_parties()
    (tom, (tapes, hui)) = (enrol("Tom", "user"), one_record(archive, [iwi.id, hapu.id]))
    archive.set_conditions([], terms: ["No names."])
    hapu.set_conditions([], terms: ["Send us a copy."])
    offers = [archive.offer(tapes, iwi), archive.offer(tapes, hapu)]
    expect iwi.accept(offers[0]).status() == 200 and hapu.accept(offers[1]).status() == 200

    study = tom.ask(hui, "research")
    expect iwi.decide(study, "approved").text_at("status") == "awaiting" and not tom.can_open(study)
    expect hapu.decide(study, "approved").text_at("status") == "allowed"
    expect tom.get("/uses/{study}/content").json_at("terms") == `["No names.","Send us a copy."]`
    expect iwi.decide(study, "refused").text_at("status") == "refused" and not tom.can_open(study)
  })
}

test "when all of a collection moves, the shared part keeps its id and none is left empty" {
  is_shared_first = each(true, false)
  with_server(() => {
    (archive, iwi, hapu) = three_parties()
    (tapes, papers) = (archive.start_collection("Tapes"), archive.start_collection("Papers"))
    records = ["Hui", "Waiata"].map(title => archive.add_recording(tapes, title))
    transcripts = records.map(record => archive.add_transcript(papers, "Words", record))
    (shared, given) = if is_shared_first { (0, 1) } else { (1, 0) }
    archive.name(records[shared], [iwi.id, hapu.id])
    archive.name(records[given], [iwi.id])
    _ = iwi.accept(archive.offer(tapes, iwi))

    for (old_id, items) in [(tapes, records), (papers, transcripts)] {
      expect archive.collection_of(items[shared]) == old_id
      expect iwi.custodians(items[shared]) == [archive.id, iwi.id]
      expect not iwi.get("/collections/{old_id}").contains("divided_from")

      part = iwi.get("/collections/{iwi.collection_of(items[given])}")
      expect part.int_at("divided_from") == old_id and part.json_at("custodian_ids") == "[{iwi.id}]"
    }

    expect archive.get("/collections").int_at("items.size") == 2
    expect iwi.get("/collections").int_at("items.size") == 4
  })
}

test "a collection that moves whole keeps its id, and so does the part that stays" {
  with_server(() => {
    (archive, iwi, _) = three_parties()
    ((whole, hui), (mixed, haka)) = (one_record(archive, [iwi.id]), one_record(archive, [iwi.id]))
    birds = archive.add_recording(mixed, "Birds")
    for id in [whole, mixed] { _ = iwi.accept(archive.offer(id, iwi)) }

    expect iwi.collection_of(hui) == whole and archive.get("/collections/{whole}").status() == 404
    expect archive.collection_of(birds) == mixed and iwi.get("/collections/{mixed}").status() == 404
    expect iwi.get("/collections/{iwi.collection_of(haka)}").int_at("divided_from") == mixed
  })
}

test "terms last through a division, a second transfer and a change to the giver's conditions" {
  with_server(() => {
    (archive, iwi, hapu) = three_parties()
    (tom, (tapes, hui)) = (enrol("Tom", "user"), one_record(archive, [iwi.id, hapu.id]))
    papers = archive.start_collection("Papers")
    minutes = archive.add_transcript(papers, "Minutes", hui)
    _ = archive.add_recording(tapes, "Birds")
    for each in [iwi, hapu] { each.set_conditions(["research"]) }
    archive.set_conditions(["research"], terms: ["No names."])
    archive.restrict(tapes, [], ["No copies."])
    archive.restrict(papers, [], ["No quotes."])
    (listening, reading) = (tom.ask(hui, "research"), tom.ask(minutes, "research"))

    // The archive adds a term after the iwi has joined, so only the hapū inherits that one.
    to_hapu = archive.offer(tapes, hapu)
    _ = iwi.accept(archive.offer(tapes, iwi))
    archive.set_conditions(["research"], terms: ["No films."])
    _ = hapu.accept(to_hapu)
    archive.set_conditions([])
    iwi.name(hui, [hapu.id])
    _ = hapu.accept(iwi.offer(iwi.collection_of(hui), hapu))

    expect hapu.custodians(hui) == [hapu.id]
    expect tom.terms(listening) == ["No copies.", "No films.", "No names."]
    expect tom.terms(reading) == ["No films.", "No names.", "No quotes."]
  })
}
