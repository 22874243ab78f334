import keys
import server/scenarios { anonymous }
import ./scene { enrol, governance, test_keys, with_server }

with scenarios
with Keys, keys.KeyChecks = test_keys()

test "the governance group registers each party once" {
  with_server(() => {
    body = `{"name":"Ngāti Awa","kind":"community"}`
    expect anonymous().post("/parties", body).status() == 401
    expect governance().post("/parties", body).status() == 201
    expect governance().post("/parties", body).status() == 409
    expect governance().post("/parties", `{"name":" ","kind":"user"}`).status() == 400
    expect governance().post("/parties", `{"name":"Tom","kind":"staff"}`).status() == 400
  })
}

test "only the governance group issues tokens, and a new one ends the last" {
  with_server(() => {
    archive = enrol("Archive", "institution")
    expect archive.get("/parties").json_at("items")
      == `[{"id":1,"name":"Archive","kind":"institution"}]`
    expect anonymous().get("/parties").status() == 401
    expect archive.post("/parties", `{"name":"Tom","kind":"user"}`).status() == 403
    expect archive.post("/parties/{archive.id}/token").status() == 403
    expect governance().post("/parties/99/token", "").status() == 404
    expect governance().post("/parties/{archive.id}/token", "").status() == 201
    expect archive.get("/parties").status() == 401
  })
}
