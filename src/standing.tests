import keys
import time
import server/scenarios { wait }
import ./scene { Actor, Standing, enrol, test_keys, with_server }

with scenarios
with Keys, keys.KeyChecks = test_keys()

// Returns the iwi, a user, and a collection that the iwi holds.
fn set_up() -> (Actor, Actor, Int) {
  iwi = enrol("Iwi", "community")
  (iwi, enrol("Tom", "user"), iwi.start_collection("Tapes"))
}

test "a standing decision replaces the caller's earlier one, until it's removed" {
  with_server(() => {
    (iwi, tom, tapes) = set_up()
    end = Clock.now() + 24h
    first = iwi.approve_all(tapes, tom, reason: "For a day", until: end, reopen: true)
    lessons = iwi.refuse_all(tapes, tom, purpose: "teaching")
    _ = iwi.refuse_all(iwi.start_collection("Papers"), tom)
    barred = Standing { party_id: iwi.id, user_id: tom.id, decision: "refused" }
    expect iwi.standing(tapes) == [
      Standing {
        ..copy barred,
        decision: "approved",
        reason: "For a day",
        until: end,
        reopen: true,
      },
      Standing { ..copy barred, purpose: "teaching" },
    ]

    wait(1h)
    expect iwi.refuse_all(tapes, tom) == first
    expect iwi.standing(tapes) == [copy barred, Standing { ..copy barred, purpose: "teaching" }]
    decided_at = iwi.get("/collections/{tapes}/standing-decisions").text_at("items.0.decided_at")
    expect time.parse(decided_at) is some(moment) and moment > Clock.now() - 1m

    expect iwi.delete("/standing-decisions/{lessons}").status() == 204
    expect iwi.delete("/standing-decisions/{lessons}").status() == 404
    expect iwi.standing(tapes) == [barred]
  })
}

test "a standing decision that's turned away leaves the earlier one as it was" {
  with_server(() => {
    (iwi, tom, tapes) = set_up()
    _ = iwi.approve_all(tapes, tom, reason: "ā".repeat(4000))
    path = "/collections/{tapes}/standing-decisions"
    before = iwi.get(path).body
    for rest in [
      `"user_id":9,"decision":"approved"`,
      `"user_id":2,"decision":"approved","until":"2020-01-01T00:00:00Z"`,
      `"user_id":2,"decision":"approved","until":"2099-01-01"`,
      `"user_id":2,"decision":"approved","until":"9999-12-31T23:59:59-12:00"`,
      `"user_id":2,"decision":"refused","until":"2099-01-01T00:00:00Z"`,
      `"user_id":2,"decision":"refused","reopen":true`,
      `"user_id":2,"decision":"refused","reopen":false`,
      `"user_id":2,"decision":"refused","reason":"\u0000"`,
      `"user_id":2,"decision":"granted_before"`,
    ] {
      expect iwi.put(path, `{"purpose":"research",` + rest + "}").status() == 400
    }

    expect iwi.try_stand(tapes, tom, "refused", reason: "a".repeat(4001)).status() == 400
    iwi.set_conditions([], ["research"])
    against = iwi.try_stand(tapes, tom, "approved")
    expect against.status() == 409 and against.text_at("code") == "against_conditions"
    expect iwi.get(path).body == before
    expect iwi.try_stand(tapes, tom, "refused").status() == 200
  })
}

test "an until may be in any zone, and as late as RFC 3339 goes" {
  with_server(() => {
    (iwi, _, tapes) = set_up()
    path = "/collections/{tapes}/standing-decisions"
    for sent in ["2099-01-01T13:00:00.25+13:00", "9999-12-31T23:59:59.999999Z"] {
      body = `{"user_id":2,"purpose":"research","decision":"approved","until":"` + sent + `"}`
      expect iwi.put(path, body).status() == 200
      expect iwi.standing(tapes)[0].until == time.parse(sent)
    }
  })
}

test "only a collection's custodians make, see or remove its standing decisions" {
  with_server(() => {
    (iwi, tom, tapes) = set_up()
    id = iwi.refuse_all(tapes, tom)
    for other in [tom, enrol("Hapū", "community")] {
      expect other.try_stand(tapes, other, "approved").status() == 404
      expect other.try_stand(tapes, other, "refused", reopen: true).status() == 404
      expect other.get("/collections/{tapes}/standing-decisions").status() == 404
      expect other.delete("/standing-decisions/{id}").status() == 404
    }

    expect iwi.standing(tapes).size == 1
  })
}

test "the list of standing decisions is paged" {
  with_server(() => {
    (iwi, _, tapes) = set_up()
    for at in 0..15 {
      user = enrol("User {at}", "user")
      for purpose in Purpose.all { _ = iwi.refuse_all(tapes, user, purpose: purpose.name) }
    }

    path = "/collections/{tapes}/standing-decisions"
    first = iwi.get(path)
    expect first.int_at("items.size") == 100
    expect iwi.get("{path}?after={first.text_at("next")}").int_at("items.size") == 5
  })
}
