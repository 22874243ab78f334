import keys
import server/scenarios
import ./consent { Conditions, Cover, Custodian, Restrictions, StandingDecision }
import ./scene { Actor, enrol, execute, test_keys, with_server }

with scenarios
with Keys, keys.KeyChecks = test_keys()

// Returns an archive, a user, and a recording that the archive holds.
fn set_up() -> (Actor, Actor, Text) {
  archive = enrol("Archive", "institution")
  waiata = archive.add_recording(archive.start_collection("Tapes"), "Waiata")
  (archive, enrol("Tom", "user"), waiata)
}

test "a use is available from its approval until it's revoked" {
  with_server(() => {
    (archive, tom, waiata) = set_up()
    study = tom.ask(waiata, "research")
    expect not tom.can_open(study) and not tom.get("/uses").contains("Waiata")
    expect tom.try_ask(waiata, "research").text_at("code") == "already_requested"
    expect tom.decide(study, "approved").status() == 403
    expect archive.decide(study, "granted_before").status() == 400

    expect archive.decide(study, "approved").text_at("status") == "allowed"
    expect tom.get("/uses/{study}/content").text_at("content") == "Content of Waiata"
    expect archive.get("/uses?item_id={waiata}").text_at("items.0.user_name") == "Tom"

    expect archive.decide(study, "refused").text_at("status") == "refused"
    expect not tom.can_open(study)
  })
}

test "conditions answer a request, and a change to them takes effect at once" {
  with_server(() => {
    (archive, tom, waiata) = set_up()
    archive.set_conditions(["teaching"], ["commercial"], ["Name the singer."])
    (lesson, advert) = (tom.ask(waiata, "teaching"), tom.ask(waiata, "commercial"))
    expect tom.get("/uses/{lesson}/content").json_at("terms") == `["Name the singer."]`
    expect tom.get("/uses/{advert}").text_at("status") == "refused"
    expect archive.decide(advert, "approved").text_at("code") == "against_conditions"

    _ = archive.put("/collections/1/restrictions", `{"ask_first":["teaching"],"extra_terms":[]}`)
    expect not tom.can_open(lesson)
    _ = archive.decide(lesson, "approved")
    expect tom.can_open(lesson)
    archive.set_conditions([], ["teaching"])
    expect not tom.can_open(lesson)
  })
}

test "a stranger can't see, decide or borrow a use" {
  with_server(() => {
    (archive, tom, waiata) = set_up()
    (study, museum) = (tom.ask(waiata, "research"), enrol("Museum", "institution"))
    _ = archive.decide(study, "approved")
    expect museum.get("/uses").int_at("items.size") == 0
    expect museum.get("/uses/{study}").status() == 404
    expect museum.get("/uses/{study}/content").status() == 404
    expect museum.decide(study, "refused").status() == 404
    expect tom.try_ask("00000000-0000-4000-8000-000000000000", "research").status() == 404
  })
}

test "a use opens nothing for anyone else, or of any other item or collection" {
  with_server(() => {
    (archive, tom, waiata) = set_up()
    (ana, papers) = (enrol("Ana", "user"), archive.start_collection("Papers"))
    (words, haka) =
      (archive.add_transcript(papers, "Words", waiata), archive.add_recording(1, "Haka"))
    archive.set_conditions(["teaching"])
    archive.restrict(papers, ["teaching"])
    (lesson, study) = (tom.ask(waiata, "teaching"), tom.ask(waiata, "research"))
    _ = archive.decide(study, "approved")
    expect tom.can_open(lesson) and tom.can_open(study)

    // A custodian can see the use, but it isn't its own.
    for other in [archive, ana] { expect other.get("/uses/{study}/content").status() == 404 }
    expect not ana.can_open(ana.ask(waiata, "research"))
    expect not tom.can_open(tom.ask(haka, "research"))
    expect not tom.can_open(tom.ask(words, "teaching"))
  })
}

test "asking again loses an approval, and keeps a refusal" {
  with_server(() => {
    (archive, tom, waiata) = set_up()
    archive.set_conditions(["teaching"])
    (study, lesson) = (tom.ask(waiata, "research"), tom.ask(waiata, "teaching"))
    _ = archive.decide(study, "approved")
    _ = archive.decide(lesson, "refused")

    expect archive.delete("/uses/{study}").status() == 404
    for id in [study, lesson] { expect tom.delete("/uses/{id}").status() == 204 }
    expect not tom.can_open(study)
    expect archive.decide(study, "approved").text_at("code") == "withdrawn"

    expect tom.try_ask(waiata, "research").text_at("status") == "awaiting"
    expect tom.try_ask(waiata, "teaching").text_at("status") == "refused"
    expect archive.get("/uses/{study}").text_at("status") == "withdrawn"
  })
}

test "a user who asks, reads and withdraws can be refused, until the custodian approves" {
  with_server(() => {
    (iwi, tom) = (enrol("Iwi", "community"), enrol("Tom", "user"))
    hui = iwi.add_recording(iwi.start_collection("Tapes"), "Hui")
    iwi.set_conditions(["research"])
    study = tom.ask(hui, "research")
    expect tom.can_open(study) and tom.delete("/uses/{study}").status() == 204

    approval = iwi.decide(study, "approved")
    expect approval.status() == 409 and approval.text_at("code") == "withdrawn"
    refusal = iwi.decide(study, "refused")
    expect refusal.status() == 200
    expect refusal.int_at("id") == study and refusal.text_at("status") == "withdrawn"

    again = tom.ask(hui, "research")
    expect tom.status_of(again) == "refused" and not tom.can_open(again)
    expect iwi.decide(study, "approved").status() == 409 and not tom.can_open(again)
    expect iwi.decide(again, "approved").text_at("status") == "allowed" and tom.can_open(again)
  })
}

test "refusing an early request refuses that user's latest, and no other use" {
  with_server(() => {
    (iwi, hapu) = (enrol("Iwi", "community"), enrol("Hapū", "community"))
    (tom, ana, tapes) = (enrol("Tom", "user"), enrol("Ana", "user"), iwi.start_collection("Tapes"))
    hui = iwi.add_recording(tapes, "Hui")
    words = iwi.add_transcript(tapes, "Words", hui)
    iwi.set_conditions(["research", "teaching"])
    first = tom.ask_and_withdraw(hui, "research")
    _ = tom.ask_and_withdraw(hui, "research")
    third = tom.ask(hui, "research")
    others = [tom.ask(hui, "teaching"), ana.ask(hui, "research"), tom.ask(words, "research")]

    expect tom.decide(first, "refused").status() == 403
    expect hapu.decide(first, "refused").status() == 404
    expect tom.status_of(third) == "allowed"

    refusal = iwi.decide(first, "refused")
    expect refusal.int_at("id") == first and refusal.text_at("status") == "withdrawn"
    expect tom.status_of(third) == "refused" and not tom.can_open(third)
    for id in others { expect iwi.status_of(id) == "allowed" }
  })
}

test "refusing an early request overrides an approval of the latest, even once that's withdrawn" {
  is_withdrawn = each(false, true)
  with_server(() => {
    (archive, tom, waiata) = set_up()
    first = tom.ask_and_withdraw(waiata, "research")
    var latest = tom.ask(waiata, "research")
    _ = archive.decide(latest, "approved")
    if is_withdrawn { _ = tom.delete("/uses/{latest}") }

    expect archive.decide(first, "refused").status() == 200
    if is_withdrawn {
      _ = tom.ask_and_withdraw(waiata, "research")
      latest = tom.ask(waiata, "research")
    }

    expect tom.status_of(latest) == "refused"
  })
}

test "a custodian enters a permission that it gave earlier" {
  with_server(() => {
    (archive, tom, waiata) = set_up()
    path = "/items/{waiata}/permissions"
    body = `{"user_id":2,"purpose":"publication","note":"By letter, 1998"}`
    expect tom.post(path, body).status() == 404
    expect archive.post(path, body.replace(":2,", ":9,")).status() == 400
    expect tom.can_open(archive.post(path, body).int_at("id"))
  })
}

test "a custodian sees just the requests that await it" {
  with_server(() => {
    (archive, tom, waiata) = set_up()
    archive.set_conditions(["teaching"], ["commercial"])
    ids = ["teaching", "commercial", "research", "exhibition", "publication"].map(
      purpose => tom.ask(waiata, purpose)
    )
    _ = archive.decide(ids[2], "approved")
    _ = tom.delete("/uses/{ids[3]}")

    waiting = archive.get("/uses?awaiting=true")
    expect waiting.int_at("items.size") == 1 and waiting.int_at("items.0.id") == ids[4]
    expect tom.get("/uses?awaiting=true").int_at("items.size") == 0
  })
}

// Between them, the purposes are allowed, refused and neither, each in `ask_first` and out of it.
const every_stance = Custodian {
  conditions: Conditions {
    allowed: [:cultural, :research],
    refused: [:teaching, :exhibition],
    terms: [],
  },
  restrictions: Restrictions { ask_first: [:research, :exhibition, :commercial], extra_terms: [] },
  sent_ask_first: [],
}

data Listed is Json { id: Int }

test "the uses that await a custodian are those that its consent awaits, in every case" {
  with_server(() => {
    (iwi, hapu) = (enrol("Iwi", "community"), enrol("Hapū", "community"))
    (tapes, papers) = (iwi.start_collection("Tapes"), iwi.start_collection("Papers"))
    hui = iwi.add_recording(tapes, "Hui")
    iwi.name(hui, [iwi.id, hapu.id])
    _ = hapu.accept(iwi.offer(tapes, hapu))
    _ = iwi.put("/conditions", json.encode(every_stance.conditions))
    _ = iwi.put("/collections/{tapes}/restrictions", json.encode(every_stance.restrictions))

    // None of these counts: its other collection's restrictions, or what its fellow custodian says.
    iwi.restrict(papers, ["cultural"])
    hapu.set_conditions(["publication"], ["research"])

    var due = List<Listed>()
    for at, decision in Decision.all.map(each => some(each)) + [none] {
      (user, leaver) = (enrol("User {at}", "user"), enrol("Leaver {at}", "user"))
      for purpose in Purpose.all {
        (live, withdrawn) = (user.ask(hui, purpose.name), leaver.ask(hui, purpose.name))
        _ = leaver.delete("/uses/{withdrawn}")
        _ = hapu.decide(live, "refused")
        if decision is some(word) {
          execute(
            "insert into decision select id, {iwi.id}, {word} from item_use where id >= {live}"
          )
        }

        cover = Cover { on_item: none, on_record: none, carried_until: none, now: Clock.now() }
        if every_stance.consent(purpose, decision, cover) is :awaiting {
          due.push(Listed { id: live })
        }
      }
    }

    expect due.size == 12
    expect json.decode<List<Listed>>(iwi.get("/uses?awaiting=true").json_at("items")) == due
  })
}

// Each kind of standing decision that the database can have, and none.
fn every_standing(now: Moment) -> List<StandingDecision?> {
  var all: List<StandingDecision?> = [none]
  for decision in [Decision.refused, :not_granted_before] {
    all.push(StandingDecision { id: 0, decision, until: none, reopen: false })
  }

  for (decision, reopen) in [
    (Decision.approved, true),
    (Decision.approved, false),
    (Decision.granted_before, false),
  ] {
    for until in [none, some(now - 1h), some(now + 24h)] {
      all.push(StandingDecision { id: 0, decision, until, reopen })
    }
  }

  all
}

fn insert_standing(collection: Int, party: Int, user: Int, standing: StandingDecision?) {
  given = standing else return
  execute("""
    insert into standing_decision (collection_id, party_id, user_id, purpose, decision, until, reopen)
    select {collection}, {party}, {user}, unnest({Purpose.all}::text[]), {given.decision},
      {given.until}, {given.reopen}
    """)
}

data Shown is Json { user_id: Int, purpose: Purpose }
data ShownPage is Json { items: List<Shown>, next: Text? }

test "the uses that await a custodian follow its consent under every pair of standing decisions" {
  set_time_limit(5m)
  decision = each(Decision.all.map(word => some(word)) + [none])
  carried_for: Duration? = each(none, some(-1h), some(24h))
  with_server(() => {
    (iwi, hapu) = (enrol("Iwi", "community"), enrol("Hapū", "community"))
    (tapes, papers) = (iwi.start_collection("Tapes"), iwi.start_collection("Papers"))
    hui = iwi.add_recording(tapes, "Hui")
    words = iwi.add_transcript(papers, "Words", hui)
    iwi.name(hui, [iwi.id, hapu.id])
    _ = hapu.accept(iwi.offer(tapes, hapu))
    _ = iwi.put("/conditions", json.encode(every_stance.conditions))
    _ = iwi.put("/collections/{papers}/restrictions", json.encode(every_stance.restrictions))

    // Each pair has a user of its own, who asks for the transcript for every purpose.
    now = Clock.now()
    carried_until = carried_for.map(left => now + left)
    var due = List<Shown>(), user_id = 100
    for on_item in every_standing(now) {
      for on_record in every_standing(now) {
        user_id += 1
        execute(
          "insert into party (id, name, kind) values ({user_id}, 'User ' || {user_id}::bigint, 'user')"
        )
        insert_standing(papers, iwi.id, user_id, on_item)
        insert_standing(tapes, iwi.id, user_id, on_record)
        for purpose in Purpose.all {
          if every_stance.consent(purpose, decision, Cover {
            on_item,
            on_record,
            carried_until,
            now,
          }) is :awaiting {
            due.push(Shown { user_id, purpose })
          }
        }
      }
    }

    execute("""
      insert into item_use (item_id, user_id, purpose, note)
      select {words}::text::uuid, id, purpose, ''
      from party, unnest({Purpose.all}::text[]) with ordinality purposes (purpose, at)
      where id > 100 order by id, at
      """)
    if decision is some(word) {
      execute("insert into decision select id, {iwi.id}, {word} from item_use")
    }

    if carried_until is some(end) {
      execute("insert into carried_until select item_id, user_id, purpose, {end} from item_use")
    }

    // Its fellow custodian's refusals don't count.
    execute("""
      insert into standing_decision (collection_id, party_id, user_id, purpose, decision, reopen)
      select id, {hapu.id}, user_id, purpose, 'refused', false
      from collection, (select user_id, purpose from item_use) asked
      """)

    var page = json.decode<ShownPage>(iwi.get("/uses?awaiting=true").body)
    var listed = copy page.items
    while page.next is some(after) {
      page = json.decode<ShownPage>(iwi.get("/uses?awaiting=true&after={after}").body)
      listed.extend(page.items)
    }

    expect listed == due
    expect due.is_empty() == (decision is some(:approved | :refused))
  })
}

test "another party's terms can't break a custodian's list of uses" {
  with_server(() => {
    (archive, tom, waiata) = set_up()
    museum = enrol("Museum", "institution")
    permission = json.object().put("user_id", archive.id).put("purpose", "research").put("note", "")
    for _ in 0..99 {
      photo = museum.add_recording(museum.start_collection("Photos"), "Harbour")
      expect museum.post("/items/{photo}/permissions", permission.finish()).status() == 201
    }

    // These are as many as fit in one request.
    museum.set_conditions([], terms: List.filled(21_000, ""))
    study = tom.ask(waiata, "research")

    listed = archive.get("/uses")
    expect listed.status() == 200 and listed.int_at("items.99.id") == study
  })
}

// ## Paging

data Asked { id: Int, item: Text, user_id: Int, is_live: Bool }
data ListedPage is Json { items: List<Listed>, next: Text? }

fn Actor.every_page(self, query: Str) -> List<Int> {
  var ids = List<Int>(), after = ""
  loop {
    page = json.decode<ListedPage>(@get("/uses?{query}&after={after}").body)
    expect ids.is_empty() or not page.items.is_empty()
    ids.extend(page.items.map(each => each.id))
    after = page.next else return ids
  }
}

// A page is looked for among the next 1,000 uses, and then among all that the caller can see.
test "the pages have each use once, however many others lie between" {
  (gap, is_gap_held) = (each(997, 1000), each(false, true))
  with_server(() => {
    (iwi, hapu, tom) = (enrol("Iwi", "community"), enrol("Hapū", "community"), enrol("Tom", "user"))
    (hui, haka) = (
      iwi.add_recording(iwi.start_collection("Tapes"), "Hui"),
      iwi.add_recording(iwi.start_collection("Reels"), "Haka"),
    )
    theirs = hapu.add_recording(hapu.start_collection("Theirs"), "Waiata")

    var all = List<Asked>()
    for purpose in ["research", "teaching", "cultural"] {
      if not all.is_empty() {
        item = if is_gap_held { hui[..] } else { theirs[..] }
        execute("""
          insert into item_use (item_id, user_id, purpose, note, state)
          select {item}::text::uuid, {tom.id}, 'research', '', 'replaced' from generate_series(1, {gap})
          """)
        for _ in 0..gap {
          all.push(Asked { id: all.size + 1, item, user_id: tom.id, is_live: false })
        }
      }

      for item in [hui, haka, theirs] {
        for user in [tom, iwi] {
          all.push(Asked { id: user.ask(item, purpose), item, user_id: user.id, is_live: true })
        }
      }
    }

    limit = if is_gap_held { 100 } else { 2 }
    for is_awaiting in [false, true] {
      seen = all.filter(each => if is_awaiting {
        each.item != theirs and each.is_live
      } else {
        each.item != theirs or each.user_id == iwi.id
      })

      query = "limit={limit}&awaiting={is_awaiting}"
      expect iwi.every_page(query) == seen.map(each => each.id)
      for user in [tom, iwi] {
        expect iwi.every_page("{query}&user_id={user.id}")
          == seen.filter(each => each.user_id == user.id).map(each => each.id)
      }

      for item in [hui, theirs] {
        expect iwi.every_page("{query}&item_id={item}")
          == seen.filter(each => each.item == item).map(each => each.id)
      }
    }
  })
}
