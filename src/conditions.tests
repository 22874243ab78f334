import keys
import server/scenarios
import ./scene { enrol, execute, test_keys, with_server }

with scenarios
with Keys, keys.KeyChecks = test_keys()

test "each community enters its own conditions, which anyone taking part may read" {
  with_server(() => {
    (iwi, hapu, tom) = (enrol("Iwi", "community"), enrol("Hapū", "community"), enrol("Tom", "user"))
    body = `{"allowed":["teaching"],"refused":["commercial"],"terms":["Name the iwi."]}`
    expect iwi.put("/conditions", body).status() == 204
    expect tom.get("/parties/{iwi.id}/conditions").body == body
    expect tom.get("/parties/{hapu.id}/conditions").body == `{"allowed":[],"refused":[],"terms":[]}`
    expect tom.put("/conditions", body).status() == 403
    expect iwi.put("/conditions", body.replace("commercial", "teaching")).status() == 400
    expect iwi.put("/conditions", `{"allowed":["teaching"]}`).status() == 400
  })
}

test "only a collection's custodian restricts it" {
  with_server(() => {
    (iwi, hapu) = (enrol("Iwi", "community"), enrol("Hapū", "community"))
    path = "/collections/{iwi.start_collection("Karakia")}/restrictions"
    body = `{"ask_first":["teaching"],"extra_terms":["Not near food."]}`
    expect iwi.put(path, body).status() == 204
    expect hapu.put(path, `{"ask_first":[],"extra_terms":[]}`).status() == 404
    expect hapu.get(path).status() == 404
    expect iwi.get(path).body == body
  })
}

test "a restriction that's left out or null stays as it is, and an empty one is lifted" {
  with_server(() => {
    iwi = enrol("Iwi", "community")
    karakia = iwi.start_collection("Karakia")
    path = "/collections/{karakia}/restrictions"
    for (sent, status, kept) in [
      (`{"ask_first":["cultural"]}`, 204, `{"ask_first":["cultural"],"extra_terms":["Ask."]}`),
      (`{"ask_first":[],"extra_terms":null}`, 204, `{"ask_first":[],"extra_terms":["Ask."]}`),
      (`{"extra_terms":["Tell."]}`, 204, `{"ask_first":["teaching"],"extra_terms":["Tell."]}`),
      (`{"ask_first":null,"extra_terms":[]}`, 204, `{"ask_first":["teaching"],"extra_terms":[]}`),
      (`{}`, 400, `{"ask_first":["teaching"],"extra_terms":["Ask."]}`),
      (`{"ask_first":null}`, 400, `{"ask_first":["teaching"],"extra_terms":["Ask."]}`),
    ] {
      iwi.restrict(karakia, ["teaching"], ["Ask."])
      expect iwi.put(path, sent).status() == status
      expect iwi.get(path).body == kept
    }
  })
}

fn long_terms(word: Str) -> List<Text> {
  List.filled_by(100, at => "{word} {at}".pad_end(400, '.'))
}

test "a community changes ask_first and keeps more terms than a request can carry" {
  with_server(() => {
    (archive, iwi) = (enrol("Archive", "institution"), enrol("Iwi", "community"))
    tapes = archive.start_collection("Tapes")
    (standing, extra) = (long_terms("Standing"), long_terms("Extra"))
    archive.set_conditions([], terms: standing.map(term => term[..]))
    archive.restrict(tapes, [], extra.map(term => term[..]))
    archive.name(archive.add_recording(tapes, "Hui"), [iwi.id])
    _ = iwi.accept(archive.offer(tapes, iwi))

    path = "/collections/{tapes}/restrictions"
    expect iwi.put(path, `{"ask_first":["research"]}`).status() == 204
    expect json.decode<Restrictions>(iwi.get(path).body)
      == Restrictions { ask_first: [:research], extra_terms: standing + extra }
  })
}

// A party chooses how many terms it has, so a request that loads them costs what that party likes.
// Here they can't be loaded at all, which must only matter to a route that shows or inherits them.
test "no reply that leaves terms out depends on them" {
  with_server(() => {
    (archive, iwi) = (enrol("Archive", "institution"), enrol("Iwi", "community"))
    (tom, tapes) = (enrol("Tom", "user"), archive.start_collection("Tapes"))
    hui = archive.add_recording(tapes, "Hui")
    archive.name(hui, [iwi.id])
    (study, transfer) = (tom.ask(hui, "research"), archive.offer(tapes, iwi))
    _ = iwi.try_claim(hui)

    paths: List<Text> = [
      "/parties",
      "/collections",
      "/collections/{tapes}",
      "/items",
      "/items/{hui}",
      "/items/{hui}/concerns",
      "/records-about-us",
      "/claims?awaiting=true",
      "/transfers",
      "/transfers/{transfer}",
      "/transfers/{transfer}/items",
      "/transfers/{transfer}/uses",
      "/uses",
      "/uses?awaiting=true",
      "/uses/{study}",
    ]
    before = [archive, iwi, tom].map(party => paths.map(path => party.get(path).body))

    execute("update party set terms = array[null]")
    execute("update custody set extra_terms = array[null]")
    expect archive.get("/collections/{tapes}/restrictions").status() == 500
    expect [archive, iwi, tom].map(party => paths.map(path => party.get(path).body)) == before
    expect tom.try_ask(hui, "teaching").text_at("status") == "awaiting"
    expect archive.decide(study, "refused").text_at("status") == "refused"
    expect archive.put("/collections/{tapes}/restrictions", `{"ask_first":[]}`).status() == 204
  })
}
