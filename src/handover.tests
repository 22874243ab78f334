import keys
import server/scenarios
import ./scene { Actor, breaks, enrol, test_keys, with_server }

with scenarios
with Keys, keys.KeyChecks = test_keys()

fn three_parties() -> (Actor, Actor, Actor) {
  (enrol("Archive", "institution"), enrol("Iwi", "community"), enrol("Hapū", "community"))
}

test "a mixed collection is divided, and transcripts move with their records" {
  with_server(() => {
    (archive, iwi, hapu) = three_parties()
    (tapes, papers) = (archive.start_collection("Tapes"), archive.start_collection("Papers"))
    (waiata, hui) = (archive.add_recording(tapes, "Waiata"), archive.add_recording(tapes, "Hui"))
    birds = archive.add_recording(tapes, "Birds")
    (words, minutes) = (
      archive.add_transcript(papers, "Words", waiata),
      archive.add_transcript(papers, "Minutes", hui),
    )
    archive.name(waiata, [iwi.id])
    archive.name(hui, [iwi.id, hapu.id])
    (to_iwi, to_hapu) = (archive.offer(tapes, iwi), archive.offer(tapes, hapu))

    expect archive.accept(to_iwi).status() == 403 and hapu.accept(to_iwi).status() == 404
    accepted = iwi.accept(to_iwi)
    expect accepted.int_at("handed_over") == 2 and accepted.int_at("shared") == 2
    expect iwi.accept(to_iwi).text_at("code") == "closed"
    for item in [waiata, words] { expect iwi.custodians(item) == [iwi.id] }
    for item in [hui, minutes] { expect iwi.custodians(item) == [archive.id, iwi.id] }
    expect archive.get("/items/{words}").status() == 404
      and hapu.get("/items/{hui}").status() == 404

    expect hapu.accept(to_hapu).int_at("handed_over") == 2
    for item in [hui, minutes] { expect hapu.custodians(item) == [iwi.id, hapu.id] }
    left = archive.get("/items")
    expect left.int_at("items.size") == 1 and left.text_at("items.0.id") == birds

    part = iwi.get("/items/{hui}").int_at("collection_id")
    expect iwi.get("/collections/{part}").int_at("divided_from") == tapes
    expect iwi.try_add(part, "recording", "Extra").text_at("code") == "held_jointly"
    expect iwi.try_add(iwi.start_collection("Own"), "transcript", "Extra", hui).text_at("code")
      == "held_jointly"
  })
}

test "the database refuses a custodian who hasn't accepted" {
  with_server(() => {
    (archive, iwi, _) = three_parties()
    (tapes, own) = (archive.start_collection("Tapes"), iwi.start_collection("Own"))
    archive.name(archive.add_recording(tapes, "Waiata"), [iwi.id])
    _ = archive.offer(tapes, iwi)

    rule = "custodians_have_accepted"
    expect breaks(rule, "insert into custody (collection_id, party_id) values ({tapes}, {iwi.id})")
    expect breaks(rule, "update item set collection_id = {own}")
  })
}
