import keys
import server/scenarios
import ./scene { enrol, test_keys, with_server }

with scenarios
with Keys, keys.KeyChecks = test_keys()

test "each community enters its own conditions, which anyone taking part may read" {
  with_server(() => {
    (iwi, hapu, tom) = (enrol("Iwi", "community"), enrol("Hapū", "community"), enrol("Tom", "user"))
    body = `{"allowed":["teaching"],"refused":["commercial"],"terms":["Name the iwi."]}`
    expect iwi.put("/conditions", body).status() == 204
    expect tom.get("/parties/{iwi.id}/conditions").body == body
    expect tom.get("/parties/{hapu.id}/conditions").body == `{"allowed":[],"refused":[],"terms":[]}`
    expect tom.put("/conditions", body).status() == 403
    expect iwi.put("/conditions", body.replace("commercial", "teaching")).status() == 400
    expect iwi.put("/conditions", `{"allowed":["teaching"]}`).status() == 400
  })
}

test "only a collection's custodian restricts it" {
  with_server(() => {
    (iwi, hapu) = (enrol("Iwi", "community"), enrol("Hapū", "community"))
    path = "/collections/{iwi.start_collection("Karakia")}/restrictions"
    body = `{"ask_first":["teaching"],"extra_terms":["Not near food."]}`
    expect iwi.put(path, body).status() == 204
    expect hapu.put(path, `{"ask_first":[],"extra_terms":[]}`).status() == 404
    expect hapu.get(path).status() == 404
    expect iwi.get(path).body == body
  })
}
