import json { Json }
import keys
import server/scenarios
import ./scene { Actor, enrol, governance, test_keys, with_server }

with scenarios
with Keys, keys.KeyChecks = test_keys()

test "a claim is shown to those involved, and only its claimant can end it" {
  with_server(() => {
    archive = enrol("Archive", "institution")
    (iwi, hapu) = (enrol("Iwi", "community"), enrol("Hapū", "community"))
    hui = archive.add_recording(archive.start_collection("Tapes"), "Hui")
    id = iwi.try_claim(hui, is_sole: true).int_at("id")

    expect archive.get("/claims?awaiting=true").int_at("items.0.community_id") == iwi.id
    expect iwi.get("/claims?awaiting=true").int_at("items.size") == 0
    expect iwi.get("/items/{hui}").status() == 404
    expect hapu.get("/claims").int_at("items.size") == 0
    archive.name(hui, [hapu.id])
    expect hapu.get("/claims?record_id={hui}").int_at("items.size") == 1

    expect archive.delete("/claims/{id}").status() == 403
    expect governance().delete("/claims/{id}").status() == 403
    expect hapu.delete("/claims/{id}").status() == 404
    expect iwi.delete("/claims/{id}").status() == 204
    expect archive.get("/claims").int_at("items.size") == 0
  })
}

data Seen is Json { statement: Text? }

fn statements(actor: Actor, query: Str = "") -> List<Text> {
  listed = json.decode<List<Seen>>(actor.get("/claims?{query}").json_at("items"))
  listed.map(each => each.statement else "hidden")
}

test "a rival claimant reads another's statement only while a custodian names it" {
  with_server(() => {
    archive = enrol("Archive", "institution")
    (iwi, hapu) = (enrol("Iwi", "community"), enrol("Hapū", "community"))
    tapes = archive.start_collection("Tapes")
    hui = archive.add_recording(tapes, "Hui")
    archive.name(hui, [iwi.id])
    _ = iwi.try_claim(hui, statement: "Our kuia")
    _ = hapu.try_claim(hui, statement: "Our koro")

    // Holding or being named for some other record counts for nothing.
    archive.name(archive.add_recording(tapes, "Haka"), [hapu.id])
    _ = hapu.add_recording(hapu.start_collection("Own"), "Karakia")

    for each in [archive, iwi] { expect statements(each) == ["Our kuia", "Our koro"] }
    expect statements(archive, "awaiting=true") == ["Our kuia", "Our koro"]
    for query in ["", "record_id={hui}"] {
      expect statements(hapu, query) == ["hidden", "Our koro"]
    }

    expect hapu.get("/claims").int_at("items.0.community_id") == iwi.id
    expect not hapu.get("/claims").json_at("items.0").contains("statement")

    archive.name(hui, [iwi.id, hapu.id])
    expect statements(hapu) == ["Our kuia", "Our koro"]
    archive.name(hui, [iwi.id])
    expect statements(hapu) == ["hidden", "Our koro"]
  })
}

test "a claimant that has given the record away no longer reads another's statement" {
  with_server(() => {
    (iwi, hapu) = (enrol("Iwi", "community"), enrol("Hapū", "community"))
    tapes = iwi.start_collection("Tapes")
    hui = iwi.add_recording(tapes, "Hui")
    _ = iwi.try_claim(hui, statement: "Our kuia")
    _ = hapu.try_claim(hui, statement: "Our koro")
    expect statements(iwi) == ["Our kuia", "Our koro"]

    iwi.name(hui, [hapu.id])
    expect hapu.accept(iwi.offer(tapes, hapu)).int_at("handed_over") == 1
    expect statements(iwi) == ["Our kuia", "hidden"]
    expect statements(hapu) == ["Our kuia", "Our koro"]
  })
}

test "only a community claims, only a record, and only once" {
  with_server(() => {
    (archive, iwi) = (enrol("Archive", "institution"), enrol("Iwi", "community"))
    tapes = archive.start_collection("Tapes")
    hui = archive.add_recording(tapes, "Hui")
    expect enrol("Tom", "user").try_claim(hui).status() == 403
    expect iwi.try_claim(archive.add_transcript(tapes, "Words", hui)).text_at("code")
      == "not_a_record"
    expect iwi.try_claim(hui).status() == 201
    expect iwi.try_claim(hui).text_at("code") == "already_claimed"
  })
}
