import keys
import server/scenarios
import ./scene { breaks, enrol, test_keys, with_server }

with scenarios
with Keys, keys.KeyChecks = test_keys()

test "an offer lists a community's records and their transcripts, and gives it nothing yet" {
  with_server(() => {
    archive = enrol("Archive", "institution")
    (iwi, hapu) = (enrol("Iwi", "community"), enrol("Hapū", "community"))
    (tapes, papers) = (archive.start_collection("Tapes"), archive.start_collection("Papers"))
    (waiata, haka) = (archive.add_recording(tapes, "Waiata"), archive.add_recording(tapes, "Haka"))
    words = archive.add_transcript(papers, "Words", waiata)
    archive.name(waiata, [iwi.id])
    archive.name(haka, [hapu.id])

    id = archive.offer(tapes, iwi)
    listed = iwi.get("/transfers/{id}/items")
    expect listed.int_at("items.size") == 2 and listed.contains(words)
    expect not listed.contains("Haka") and not listed.contains("Content of")
    expect iwi.get("/transfers?awaiting=true").text_at("items.0.title") == "Tapes"
    expect archive.get("/transfers?awaiting=true").int_at("items.size") == 0
    expect iwi.get("/items").int_at("items.size") == 0
    expect hapu.get("/transfers/{id}/items").status() == 404

    expect archive.try_offer(tapes, iwi).text_at("code") == "already_offered"
    expect archive.try_offer(papers, iwi).text_at("code") == "nothing_to_offer"
    expect archive.try_offer(tapes, archive).status() == 400
    expect iwi.try_offer(tapes, hapu).status() == 404
  })
}

test "the recipient declines or the giver withdraws, and either is final" {
  with_server(() => {
    (archive, iwi) = (enrol("Archive", "institution"), enrol("Iwi", "community"))
    tapes = archive.start_collection("Tapes")
    archive.name(archive.add_recording(tapes, "Waiata"), [iwi.id])

    first = archive.offer(tapes, iwi)
    expect archive.post("/transfers/{first}/decline").status() == 403
    expect iwi.post("/transfers/{first}/withdraw").status() == 403
    expect iwi.post("/transfers/{first}/decline").status() == 204
    expect archive.post("/transfers/{first}/withdraw").text_at("code") == "closed"
    expect breaks("closed_transfer_is_final", "update transfer set state = 'accepted'")

    second = archive.offer(tapes, iwi)
    expect archive.post("/transfers/{second}/withdraw").status() == 204
    expect iwi.get("/transfers/{second}").text_at("state") == "withdrawn"
    expect iwi.get("/transfers/{second}/items").int_at("items.size") == 0
  })
}
