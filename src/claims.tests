import keys
import server/scenarios
import ./scene { enrol, governance, test_keys, with_server }

with scenarios
with Keys, keys.KeyChecks = test_keys()

test "a claim is shown to those involved, and only its claimant can end it" {
  with_server(() => {
    archive = enrol("Archive", "institution")
    (iwi, hapu) = (enrol("Iwi", "community"), enrol("Hapū", "community"))
    hui = archive.add_recording(archive.start_collection("Tapes"), "Hui")
    id = iwi.try_claim(hui, is_sole: true).int_at("id")

    expect archive.get("/claims?awaiting=true").int_at("items.0.community_id") == iwi.id
    expect iwi.get("/claims?awaiting=true").int_at("items.size") == 0
    expect iwi.get("/items/{hui}").status() == 404
    expect hapu.get("/claims").int_at("items.size") == 0
    archive.name(hui, [hapu.id])
    expect hapu.get("/claims?record_id={hui}").int_at("items.size") == 1

    expect archive.delete("/claims/{id}").status() == 403
    expect governance().delete("/claims/{id}").status() == 403
    expect hapu.delete("/claims/{id}").status() == 404
    expect iwi.delete("/claims/{id}").status() == 204
    expect archive.get("/claims").int_at("items.size") == 0
  })
}

test "only a community claims, only a record, and only once" {
  with_server(() => {
    (archive, iwi) = (enrol("Archive", "institution"), enrol("Iwi", "community"))
    tapes = archive.start_collection("Tapes")
    hui = archive.add_recording(tapes, "Hui")
    expect enrol("Tom", "user").try_claim(hui).status() == 403
    expect iwi.try_claim(archive.add_transcript(tapes, "Words", hui)).text_at("code")
      == "not_a_record"
    expect iwi.try_claim(hui).status() == 201
    expect iwi.try_claim(hui).text_at("code") == "already_claimed"
  })
}
