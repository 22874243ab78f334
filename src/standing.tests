import keys
import time
import server/scenarios { Reply, wait }
import ./scene { Actor, Standing, breaks, enrol, execute, test_keys, with_server }

with scenarios
with Keys, keys.KeyChecks = test_keys()

// Returns the iwi, a user, and a collection that the iwi holds.
fn set_up() -> (Actor, Actor, Int) {
  iwi = enrol("Iwi", "community")
  (iwi, enrol("Tom", "user"), iwi.start_collection("Tapes"))
}

test "a standing decision replaces the caller's earlier one, until it's removed" {
  with_server(() => {
    (iwi, tom, tapes) = set_up()
    end = Clock.now() + 24h
    first = iwi.approve_all(tapes, tom, reason: "For a day", until: end, reopen: true)
    lessons = iwi.refuse_all(tapes, tom, purpose: "teaching")
    _ = iwi.refuse_all(iwi.start_collection("Papers"), tom)
    barred = Standing { party_id: iwi.id, user_id: tom.id, decision: "refused" }
    expect iwi.standing(tapes) == [
      Standing {
        ..copy barred,
        decision: "approved",
        reason: "For a day",
        until: end,
        reopen: true,
      },
      Standing { ..copy barred, purpose: "teaching" },
    ]

    wait(1h)
    expect iwi.try_stand(tapes, tom, "approved", until: Clock.now() - 1s).status() == 400
    expect iwi.refuse_all(tapes, tom) == first
    expect iwi.standing(tapes) == [copy barred, Standing { ..copy barred, purpose: "teaching" }]
    decided_at = iwi.get("/collections/{tapes}/standing-decisions").text_at("items.0.decided_at")
    expect time.parse(decided_at) is some(moment) and moment > Clock.now() - 1m

    expect iwi.delete("/standing-decisions/{lessons}").status() == 204
    expect iwi.delete("/standing-decisions/{lessons}").status() == 404
    expect iwi.standing(tapes) == [barred]
  })
}

test "a standing decision that's turned away leaves the earlier one as it was" {
  with_server(() => {
    (iwi, tom, tapes) = set_up()
    _ = iwi.approve_all(tapes, tom, reason: "ā".repeat(4000))
    path = "/collections/{tapes}/standing-decisions"
    before = iwi.get(path).body
    for rest in [
      `"user_id":9,"decision":"approved"`,
      `"user_id":2,"decision":"approved","until":"2020-01-01T00:00:00Z"`,
      `"user_id":2,"decision":"approved","until":"2099-01-01"`,
      `"user_id":2,"decision":"approved","until":"9999-12-31T23:59:59-12:00"`,
      `"user_id":2,"decision":"refused","until":"2099-01-01T00:00:00Z"`,
      `"user_id":2,"decision":"refused","reopen":true`,
      `"user_id":2,"decision":"refused","reopen":false`,
      `"user_id":2,"decision":"refused","reason":"\u0000"`,
      `"user_id":2,"decision":"granted_before"`,
    ] {
      expect iwi.put(path, `{"purpose":"research",` + rest + "}").status() == 400
    }

    expect iwi.try_stand(tapes, tom, "refused", reason: "a".repeat(4001)).status() == 400
    iwi.set_conditions([], ["research"])
    against = iwi.try_stand(tapes, tom, "approved")
    expect against.status() == 409 and against.text_at("code") == "against_conditions"
    expect iwi.get(path).body == before
    expect iwi.try_stand(tapes, tom, "refused").status() == 200
  })
}

test "an until may be in any zone, and as late as RFC 3339 goes" {
  with_server(() => {
    (iwi, _, tapes) = set_up()
    path = "/collections/{tapes}/standing-decisions"
    for sent in ["2099-01-01T13:00:00.25+13:00", "9999-12-31T23:59:59.999999Z"] {
      body = `{"user_id":2,"purpose":"research","decision":"approved","until":"` + sent + `"}`
      expect iwi.put(path, body).status() == 200
      expect iwi.standing(tapes)[0].until == time.parse(sent)
    }
  })
}

test "only a collection's custodians make, see or remove its standing decisions" {
  with_server(() => {
    (iwi, tom, tapes) = set_up()
    id = iwi.refuse_all(tapes, tom)
    for other in [tom, enrol("Hapū", "community")] {
      expect other.try_stand(tapes, other, "approved").status() == 404
      expect other.try_stand(tapes, other, "refused", reopen: true).status() == 404
      expect other.get("/collections/{tapes}/standing-decisions").status() == 404
      expect other.delete("/standing-decisions/{id}").status() == 404
    }

    expect iwi.standing(tapes).size == 1
  })
}

test "the list of standing decisions is paged" {
  with_server(() => {
    (iwi, _, tapes) = set_up()
    for at in 0..15 {
      user = enrol("User {at}", "user")
      for purpose in Purpose.all { _ = iwi.refuse_all(tapes, user, purpose: purpose.name) }
    }

    path = "/collections/{tapes}/standing-decisions"
    first = iwi.get(path)
    expect first.int_at("items.size") == 100
    expect iwi.get("{path}?after={first.text_at("next")}").int_at("items.size") == 5
  })
}

// ## What they cover

test "a standing refusal covers a record's transcript, however the user asks, until it's removed" {
  with_server(() => {
    (iwi, tom, tapes) = set_up()
    (ana, hui) = (enrol("Ana", "user"), iwi.add_recording(tapes, "Hui"))
    words = iwi.add_transcript(iwi.start_collection("Papers"), "Words", hui)
    iwi.set_conditions(["research", "teaching"])
    (study, reading) = (tom.ask(hui, "research"), tom.ask(words, "research"))
    _ = iwi.decide(study, "approved")

    refusal = iwi.refuse_all(tapes, tom)
    for id in [study, reading] {
      expect tom.status_of(id) == "refused" and not tom.can_open(id)
      approval = iwi.decide(id, "approved")
      expect approval.status() == 409 and approval.text_at("code") == "against_standing_decision"
    }

    expect tom.delete("/uses/{reading}").status() == 204
    permission =
      json.object().put("user_id", tom.id).put("purpose", "research").put("note", "").finish()
    for item in [hui, words] {
      expect iwi.post("/items/{item}/permissions", permission).text_at("code")
        == "against_standing_decision"
    }

    again = tom.ask(words, "research")
    expect tom.status_of(again) == "refused"
    for item in [hui, words] {
      expect ana.status_of(ana.ask(item, "research")) == "allowed"
      expect tom.can_open(iwi.permit(tom, item, "teaching"))
    }

    expect iwi.delete("/standing-decisions/{refusal}").status() == 204
    for id in [study, again] { expect tom.status_of(id) == "allowed" and tom.can_open(id) }
  })
}

test "a standing approval doesn't reach a transcript in another collection, and nor does its until" {
  with_server(() => {
    (iwi, tom, tapes) = set_up()
    hui = iwi.add_recording(tapes, "Hui")
    words = iwi.add_transcript(iwi.start_collection("Papers"), "Words", hui)
    _ = iwi.approve_all(tapes, tom, until: Clock.now() + 1h)
    (study, reading) = (tom.ask(hui, "research"), tom.ask(words, "research"))
    expect tom.status_of(study) == "allowed" and tom.status_of(reading) == "awaiting"

    iwi.set_conditions(["research"])
    wait(1h)
    expect not tom.can_open(study) and tom.can_open(reading) and tom.until_in(reading) is none
  })
}

test "a standing approval ends at its until, except for a use that was itself approved" {
  with_server(() => {
    (iwi, tom, tapes) = set_up()
    iwi.set_conditions(["research"])
    ids = ["Hui", "Haka"].map(title => tom.ask(iwi.add_recording(tapes, title), "research"))
    _ = iwi.decide(ids[1], "approved")
    end = Clock.now() + 5s
    _ = iwi.approve_all(tapes, tom, reason: "A thesis", until: end)
    for id in ids {
      expect tom.status_of(id) == "allowed" and tom.until_in(id) == some(end)
    }

    expect not tom.get("/uses").contains("A thesis")

    wait(5s)
    expect tom.status_of(ids[0]) == "awaiting" and not tom.can_open(ids[0])
    expect iwi.awaiting() == [ids[0]] and tom.can_open(ids[1])

    _ = iwi.approve_all(tapes, tom, until: Clock.now() + 1h)
    expect tom.can_open(ids[0]) and iwi.standing(tapes).size == 1
  })
}

// ## Transfers

fn three_parties() -> (Actor, Actor, Actor) {
  (enrol("Archive", "institution"), enrol("Iwi", "community"), enrol("Hapū", "community"))
}

test "a recipient inherits standing decisions, and passes them on unchanged" {
  with_server(() => {
    (archive, iwi, hapu) = three_parties()
    (tom, tapes, end) = (enrol("Tom", "user"), archive.start_collection("Tapes"), Clock.now() + 24h)
    hui = archive.add_recording(tapes, "Hui")
    approval = archive.approve_all(tapes, tom, reason: "A thesis", until: end, reopen: true)
    _ = archive.refuse_all(tapes, tom, "teaching", "A dispute")
    path = "/collections/{tapes}/standing-decisions"
    decided_at = archive.get(path).text_at("items.0.decided_at")

    for (giver, recipient) in [(archive, copy iwi), (iwi, hapu)] {
      _ = giver.give([hui], [recipient])
      granted = Standing { party_id: recipient.id, user_id: tom.id, decision: "granted_before" }
      expect recipient.standing(tapes) == [
        Standing { ..copy granted, reason: "A thesis", until: end },
        Standing {
          ..copy granted,
          purpose: "teaching",
          decision: "not_granted_before",
          reason: "A dispute",
        },
      ]
      expect recipient.get(path).text_at("items.0.decided_at") == decided_at
      expect giver.get(path).status() == 404
      expect giver.delete("/standing-decisions/{approval}").status() == 404
    }
  })
}

test "each custodian keeps its standing decisions on each part that it holds, to change separately" {
  with_server(() => {
    (archive, iwi, hapu) = three_parties()
    (tom, tapes) = (enrol("Tom", "user"), archive.start_collection("Tapes"))
    (hui, haka) = (archive.add_recording(tapes, "Hui"), archive.add_recording(tapes, "Haka"))
    birds = archive.add_recording(tapes, "Birds")
    words = archive.add_transcript(archive.start_collection("Papers"), "Words", haka)
    id = archive.approve_all(tapes, tom, reopen: true)
    archive.name(hui, [iwi.id, hapu.id])
    _ = archive.give([haka], [iwi])

    own = Standing { party_id: archive.id, user_id: tom.id, decision: "approved", reopen: true }
    inherited = Standing { party_id: iwi.id, user_id: tom.id, decision: "granted_before" }
    shared = iwi.collection_of(hui)
    expect archive.collection_of(birds) == tapes and archive.standing(tapes) == [copy own]
    expect iwi.standing(shared) == [copy own, copy inherited]
    expect iwi.standing(iwi.collection_of(haka)) == [copy inherited]
    expect iwi.standing(iwi.collection_of(words)) == []

    expect archive.delete("/standing-decisions/{id}").status() == 204
    _ = iwi.refuse_all(iwi.collection_of(haka), tom)
    expect archive.standing(tapes) == [] and iwi.standing(shared) == [own, inherited]
  })
}

test "a fellow custodian's standing decision is untouched by a transfer, whole or divided" {
  is_divided = each(false, true)
  with_server(() => {
    (archive, iwi, hapu) = three_parties()
    (tom, tapes) = (enrol("Tom", "user"), archive.start_collection("Tapes"))
    (hui, haka) = (archive.add_recording(tapes, "Hui"), archive.add_recording(tapes, "Haka"))
    _ = archive.give([hui, haka], [iwi, hapu])
    id = iwi.approve_all(tapes, tom, reason: "A thesis", reopen: true)
    before = iwi.standing(tapes)
    if is_divided { archive.name(haka, [iwi.id]) }
    _ = archive.give([hui], [hapu, iwi])

    expect (iwi.collection_of(hui) != tapes) == is_divided
    for record in [hui, haka] { expect iwi.standing(iwi.collection_of(record)) == before }
    expect iwi.delete("/standing-decisions/{id}").status() == 204
  })
}

// `early` and `late` are approvals that end, and `withheld` is a refusal that was inherited.
type Word = nothing | approval | late | early | withheld | refusal

test "a recipient that already held the part keeps the stricter of two standing decisions" {
  with_server(() => {
    (_, iwi, hapu) = three_parties()
    tapes = hapu.start_collection("Tapes")
    hui = hapu.add_recording(tapes, "Hui")
    _ = hapu.give([hui], [iwi, hapu])

    now = Clock.now()
    var expected = List<Standing>()
    for given in Word.all {
      for own in Word.all {
        user = enrol("{given.name} {own.name}", "user")
        hapu.say(given, tapes, user, now)
        iwi.say(own, tapes, user, now)

        // The words are in order of strictness, but the giver's refusal is only inherited.
        theirs = if given is :refusal { Word.withheld } else { given }
        (kept, by) = if Int(theirs) > Int(own) { (theirs, hapu.id) } else { (own, iwi.id) }
        if kept is :nothing { continue }
        expected.push(Standing {
          party_id: iwi.id,
          user_id: user.id,
          decision: match kept {
            :refusal => "refused"
            :withheld => "not_granted_before"
            else => "granted_before"
          },
          reason: "By {by}",
          until: kept.until(now),
        })
      }
    }

    _ = hapu.give([hui], [iwi])
    expect iwi.standing(tapes).sorted_by(each => each.user_id) == expected
  })
}

fn Word.until(self, now: Moment) -> Moment? {
  match self {
    :early => now + 1h
    :late => now + 2h
    else => none
  }
}

fn Actor.say(self, word: Word, collection: Int, user: Actor, now: Moment) {
  if word is :nothing { return }
  if word is not (:withheld | :refusal) {
    _ = @approve_all(collection, user, "By {@id}", word.until(now), reopen: true)
    return
  }

  id = @refuse_all(collection, user, reason: "By {@id}")
  if word is :withheld {
    execute("update standing_decision set decision = 'not_granted_before' where id = {id}")
  }
}

test "the database refuses a standing decision by anyone but a custodian" {
  with_server(() => {
    (iwi, tom, tapes) = set_up()
    _ = iwi.refuse_all(tapes, tom)
    expect breaks(
      "only_custodians_have_standing_decisions",
      "update standing_decision set party_id = {tom.id}",
    )
  })
}

test "a transcript's uses are marked by the refusal on its record, whichever part moves first" {
  is_record_first = each(true, false)
  with_server(() => {
    (archive, iwi, _) = three_parties()
    (first, second) = (archive.start_collection("First"), archive.start_collection("Second"))
    (tapes, papers) = if is_record_first { (first, second) } else { (second, first) }
    (tom, hui) = (enrol("Tom", "user"), archive.add_recording(tapes, "Hui"))
    (words, notes) =
      (archive.add_transcript(papers, "Words", hui), archive.add_transcript(papers, "Notes", hui))
    for party in [archive, iwi] { party.set_conditions(["research"]) }
    reading = archive.permit(tom, words, "research")
    _ = archive.refuse_all(tapes, tom)

    expect archive.give([hui], [iwi]).int_at("uses_needing_decision") == 1
    expect iwi.get("/transfers/1/uses").json_at("items")
      == `[{"use_id":1,"was_allowed":false,"consent":"awaiting"}]`
    later = tom.ask(notes, "research")
    expect iwi.awaiting() == [reading, later] and not tom.can_open(later)

    expect iwi.delete(
      "/standing-decisions/{iwi.get("/collections/{tapes}/standing-decisions").int_at("items.0.id")}"
    ).status() == 204
    expect not tom.can_open(reading) and tom.can_open(later)
  })
}

// ## Deciding on what was inherited

test "one standing approval answers 500 inherited permissions, and later requests and items" {
  set_time_limit(5m)
  with_server(() => {
    (archive, iwi, _) = three_parties()
    (tom, ana) = (enrol("Tom", "user"), enrol("Ana", "user"))
    tapes = archive.start_collection("Tapes")
    records = List.filled_by(500, at => archive.add_recording(tapes, "Reel {at}"))
    ids = records.map(record => archive.permit(tom, record, "research"))
    _ = archive.give(records.map(record => record[..]), [iwi])
    expect iwi.awaiting() == ids

    approval = iwi.approve_all(tapes, tom)
    expect iwi.awaiting() == [] and ids.all(id => tom.status_of(id) == "allowed")

    added = iwi.add_recording(tapes, "New")
    (study, others) =
      (tom.ask(added, "research"), [tom.ask(added, "teaching"), ana.ask(added, "research")])
    expect tom.can_open(study) and others.all(id => iwi.status_of(id) == "awaiting")
    expect iwi.decide(ids[0], "refused").text_at("status") == "refused"

    expect iwi.delete("/standing-decisions/{approval}").status() == 204
    expect iwi.awaiting() == ids[1..] + [study] + others
  })
}

test "a standing approval only opens what the giver refused if it says to reopen" {
  with_server(() => {
    (archive, iwi, _) = three_parties()
    (tom, tapes) = (enrol("Tom", "user"), archive.start_collection("Tapes"))
    (hui, haka) = (archive.add_recording(tapes, "Hui"), archive.add_recording(tapes, "Haka"))
    (granted, refused) = (archive.permit(tom, hui, "research"), tom.ask(haka, "research"))
    _ = archive.decide(refused, "refused")
    _ = archive.give([hui, haka], [iwi])

    _ = iwi.approve_all(tapes, tom)
    expect tom.status_of(granted) == "allowed" and tom.status_of(refused) == "awaiting"
    _ = iwi.approve_all(tapes, tom, reopen: true)
    expect tom.status_of(granted) == "allowed" and tom.status_of(refused) == "allowed"

    // It's the custodian's own approval, so `ask_first` doesn't pause it.
    iwi.ask_first(tapes, ["research"])
    expect tom.can_open(granted) and tom.can_open(refused)
  })
}

test "a user who was barred before asking awaits the recipient, until it removes that" {
  with_server(() => {
    (archive, iwi, _) = three_parties()
    (tom, ana) = (enrol("Tom", "user"), enrol("Ana", "user"))
    for party in [archive, iwi] { party.set_conditions(["research"]) }
    tapes = archive.start_collection("Tapes")
    (hui, birds) = (archive.add_recording(tapes, "Hui"), archive.add_recording(tapes, "Birds"))
    _ = archive.refuse_all(tapes, tom, reason: "A dispute")
    part = archive.give([hui], [iwi]).int_at("collection_ids.0")
    expect iwi.standing(part) == [
      Standing {
        party_id: iwi.id,
        user_id: tom.id,
        decision: "not_granted_before",
        reason: "A dispute",
      },
    ]

    ids = [tom.ask(hui, "research"), tom.ask(birds, "research")]
    expect ids.map(id => tom.status_of(id)) == ["awaiting", "refused"]
    for record in [hui, birds] {
      expect ana.status_of(ana.ask(record, "research")) == "allowed"
    }

    inherited = iwi.get("/collections/{part}/standing-decisions").int_at("items.0.id")
    expect iwi.delete("/standing-decisions/{inherited}").status() == 204
    expect ids.map(id => tom.status_of(id)) == ["allowed", "refused"]
  })
}

test "an inherited approval approves nothing new, and still ends" {
  with_server(() => {
    (archive, iwi, _) = three_parties()
    (tom, tapes) = (enrol("Tom", "user"), archive.start_collection("Tapes"))
    (hui, haka) = (archive.add_recording(tapes, "Hui"), archive.add_recording(tapes, "Haka"))
    end = Clock.now() + 5s
    _ = archive.approve_all(tapes, tom, until: end)
    study = tom.ask(hui, "research")
    expect tom.status_of(study) == "allowed"

    iwi.set_conditions(["research"])
    _ = archive.give([hui, haka], [iwi])
    expect tom.status_of(study) == "allowed" and tom.until_in(study) == some(end)
    expect tom.status_of(tom.ask(haka, "research")) == "awaiting"
    wait(5s)
    expect tom.status_of(study) == "awaiting"

    // Neither lifting its restrictions nor asking again gets past the end.
    iwi.ask_first(tapes, [])
    expect not tom.can_open(study) and tom.delete("/uses/{study}").status() == 204
    expect not tom.can_open(tom.ask(hui, "research"))
  })
}

test "a use whose until came before the acceptance is marked as not granted" {
  with_server(() => {
    (archive, iwi, _) = three_parties()
    (tom, tapes) = (enrol("Tom", "user"), archive.start_collection("Tapes"))
    hui = archive.add_recording(tapes, "Hui")
    for party in [archive, iwi] { party.set_conditions(["research"]) }
    _ = archive.approve_all(tapes, tom, until: Clock.now() + 5s)
    study = tom.ask(hui, "research")
    wait(5s)

    expect archive.give([hui], [iwi]).int_at("uses_needing_decision") == 1
    expect tom.get("/uses/{study}").text_at("custodians.0.decision") == "not_granted_before"
    expect iwi.decide(study, "approved").text_at("status") == "allowed"
  })
}

test "joint custodians see each other's standing decisions, and each gives its own" {
  with_server(() => {
    (archive, iwi, hapu) = three_parties()
    (tom, tapes) = (enrol("Tom", "user"), archive.start_collection("Tapes"))
    hui = archive.add_recording(tapes, "Hui")
    _ = archive.give([hui], [iwi, hapu])
    _ = archive.give([hui], [hapu, iwi])
    study = tom.ask(hui, "research")

    id = iwi.approve_all(tapes, tom, reason: "A thesis")
    expect tom.status_of(study) == "awaiting"
      and iwi.awaiting() == []
      and hapu.awaiting() == [study]
    expect hapu.standing(tapes)
      == [Standing { party_id: iwi.id, user_id: tom.id, decision: "approved", reason: "A thesis" }]
    expect hapu.delete("/standing-decisions/{id}").status() == 404
    for other in [tom, archive] {
      expect other.get("/collections/{tapes}/standing-decisions").status() == 404
    }

    _ = hapu.approve_all(tapes, tom)
    expect tom.status_of(study) == "allowed"

    // Another's standing refusal closes the use, but doesn't stop the hapū from approving it.
    _ = iwi.refuse_all(tapes, tom)
    expect hapu.decide(study, "approved").text_at("status") == "refused"
  })
}

test "a joint custodian's standing approval doesn't become enough when the other leaves" {
  with_server(() => {
    (_, iwi, hapu) = three_parties()
    (tom, tapes) = (enrol("Tom", "user"), hapu.start_collection("Tapes"))
    (hui, haka) = (hapu.add_recording(tapes, "Hui"), hapu.add_recording(tapes, "Haka"))
    _ = hapu.give([hui, haka], [iwi, hapu])
    _ = iwi.approve_all(tapes, tom, reopen: true)
    study = tom.ask(hui, "research")

    _ = hapu.give([hui, haka], [iwi])
    expect not tom.can_open(study) and not tom.can_open(tom.ask(haka, "research"))
  })
}
