import keys
import server/scenarios
import ./scene { breaks, enrol, test_keys, with_server }

with scenarios
with Keys, keys.KeyChecks = test_keys()

test "a custodian sees its items, and nobody else does" {
  with_server(() => {
    (archive, iwi) = (enrol("Archive", "institution"), enrol("Iwi", "community"))
    (tapes, papers) = (archive.start_collection("Tapes"), archive.start_collection("Papers"))
    waiata = archive.add_recording(tapes, "Waiata")
    words = archive.add_transcript(papers, "Words", waiata)

    expect archive.get("/items/{waiata}").text_at("content") == "Content of Waiata"
    expect archive.get("/items/{words}").json_at("custodian_ids") == "[{archive.id}]"
    expect archive.get("/items").int_at("items.size") == 2
    expect archive.get("/items?collection_id={tapes}").int_at("items.size") == 1
    expect archive.get("/items?source_id={waiata}").text_at("items.0.id") == words

    expect iwi.get("/items/{waiata}").status() == 404
    expect iwi.get("/items").int_at("items.size") == 0
    expect iwi.try_add(tapes, "recording", "Intruder").status() == 404
  })
}

test "a transcript's source is a record that the same custodian holds" {
  with_server(() => {
    (archive, museum) = (enrol("Archive", "institution"), enrol("Museum", "institution"))
    (tapes, copies) = (archive.start_collection("Tapes"), museum.start_collection("Copies"))
    waiata = archive.add_recording(tapes, "Waiata")
    words = archive.add_transcript(tapes, "Words", waiata)

    expect archive.try_add(tapes, "transcript", "Of nothing").status() == 400
    expect archive.try_add(tapes, "recording", "A copy", waiata).status() == 400
    expect archive.try_add(tapes, "description", "Of words", words).text_at("code")
      == "not_a_record"
    expect museum.try_add(copies, "transcript", "Overheard", waiata).status() == 404
    expect breaks(
      "item_is_held_with_its_source",
      "update item set collection_id = {copies} where kind = 'transcript'",
    )
    expect breaks(
      "item_is_held_with_its_source",
      "update item set collection_id = {copies} where kind = 'recording'",
    )
  })
}
