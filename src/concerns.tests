import keys
import server/scenarios
import ./scene { enrol, test_keys, with_server }

with scenarios
with Keys, keys.KeyChecks = test_keys()

test "a community learns of the records that concern it, but can't read them yet" {
  with_server(() => {
    archive = enrol("Archive", "institution")
    (iwi, hapu) = (enrol("Iwi", "community"), enrol("Hapū", "community"))
    hui = archive.add_recording(archive.start_collection("Tapes"), "Hui")

    archive.name(hui, [hapu.id, iwi.id, hapu.id])
    expect archive.get("/items/{hui}/concerns").json_at("custodians.0.community_ids") == "[2,3]"
    about = hapu.get("/records-about-us")
    expect about.text_at("items.0.title") == "Hui" and not about.contains("Content of")
    expect hapu.get("/items/{hui}").status() == 404

    archive.name(hui, [iwi.id])
    expect hapu.get("/records-about-us").int_at("items.size") == 0
  })
}

test "only a custodian names, only communities, and only on a record" {
  with_server(() => {
    (archive, iwi) = (enrol("Archive", "institution"), enrol("Iwi", "community"))
    tapes = archive.start_collection("Tapes")
    hui = archive.add_recording(tapes, "Hui")
    words = archive.add_transcript(tapes, "Words", hui)
    expect iwi.put("/items/{hui}/concerns", `{"community_ids":[2]}`).status() == 404
    expect archive.put("/items/{hui}/concerns", `{"community_ids":[1]}`).status() == 400
    expect archive.put("/items/{hui}/concerns", `{"community_ids":[2,9]}`).status() == 400
    expect archive.put("/items/{words}/concerns", `{"community_ids":[2]}`).status() == 409
  })
}
