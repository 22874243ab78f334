import keys
import server/scenarios
import ./scene { enrol, execute, test_keys, with_server }

with scenarios
with Keys, keys.KeyChecks = test_keys()

test "each community enters its own conditions, which anyone taking part may read" {
  with_server(() => {
    (iwi, hapu, tom) = (enrol("Iwi", "community"), enrol("Hapū", "community"), enrol("Tom", "user"))
    body = `{"allowed":["teaching"],"refused":["commercial"],"terms":["Name the iwi."]}`
    expect iwi.put("/conditions", body).status() == 204
    expect tom.get("/parties/{iwi.id}/conditions").body == body
    expect tom.get("/parties/{hapu.id}/conditions").body == `{"allowed":[],"refused":[],"terms":[]}`
    expect tom.put("/conditions", body).status() == 403
    expect iwi.put("/conditions", body.replace("commercial", "teaching")).status() == 400
    expect iwi.put("/conditions", `{"allowed":["teaching"]}`).status() == 400
  })
}

test "only a collection's custodian restricts it" {
  with_server(() => {
    (iwi, hapu) = (enrol("Iwi", "community"), enrol("Hapū", "community"))
    path = "/collections/{iwi.start_collection("Karakia")}/restrictions"
    body = `{"ask_first":["teaching"],"extra_terms":["Not near food."]}`
    expect iwi.put(path, body).status() == 204
    expect hapu.put(path, `{"ask_first":[],"extra_terms":[]}`).status() == 404
    expect hapu.get(path).status() == 404
    expect iwi.get(path).body == body
  })
}

// A party chooses how many terms it has, so a request that loads them costs what that party likes.
// Here they can't be loaded at all, which must only matter to a route that shows or inherits them.
test "no reply that leaves terms out depends on them" {
  with_server(() => {
    (archive, iwi) = (enrol("Archive", "institution"), enrol("Iwi", "community"))
    (tom, tapes) = (enrol("Tom", "user"), archive.start_collection("Tapes"))
    hui = archive.add_recording(tapes, "Hui")
    archive.name(hui, [iwi.id])
    (study, transfer) = (tom.ask(hui, "research"), archive.offer(tapes, iwi))
    _ = iwi.try_claim(hui)

    paths: List<Text> = [
      "/parties",
      "/collections",
      "/collections/{tapes}",
      "/items",
      "/items/{hui}",
      "/items/{hui}/concerns",
      "/records-about-us",
      "/claims?awaiting=true",
      "/transfers",
      "/transfers/{transfer}",
      "/transfers/{transfer}/items",
      "/transfers/{transfer}/uses",
      "/uses",
      "/uses?awaiting=true",
      "/uses/{study}",
    ]
    before = [archive, iwi, tom].map(party => paths.map(path => party.get(path).body))

    execute("update party set terms = array[null]")
    execute("update custody set extra_terms = array[null]")
    expect archive.get("/collections/{tapes}/restrictions").status() == 500
    expect [archive, iwi, tom].map(party => paths.map(path => party.get(path).body)) == before
    expect tom.try_ask(hui, "teaching").text_at("status") == "awaiting"
    expect archive.decide(study, "refused").text_at("status") == "refused"
  })
}
