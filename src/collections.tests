import keys
import server/scenarios
import ./scene { breaks, enrol, governance, test_keys, with_server }

with scenarios
with Keys, keys.KeyChecks = test_keys()

test "a collection is held by whoever started it, and only they see it" {
  with_server(() => {
    (archive, iwi) = (enrol("Archive", "institution"), enrol("Iwi", "community"))
    id = archive.start_collection("Field recordings")
    expect archive.get("/collections/{id}").json_at("custodian_ids") == "[{archive.id}]"
    expect archive.get("/collections").text_at("items.0.title") == "Field recordings"
    expect iwi.get("/collections/{id}").status() == 404
    expect iwi.get("/collections").int_at("items.size") == 0
  })
}

test "neither a user nor the governance group can hold a collection" {
  with_server(() => {
    expect enrol("Tom", "user").post("/collections", `{"title":"Mine"}`).status() == 403
    expect governance().post("/collections", `{"title":"Ours"}`).status() == 403
  })
}

test "the database refuses a collection with no custodian" {
  with_server(() => {
    _ = enrol("Archive", "institution").start_collection("Field recordings")
    rule = "collection_has_a_custodian"
    expect breaks(rule, "delete from custody")
    expect breaks(rule, "insert into collection (title) values ('Unheld')")
  })
}
