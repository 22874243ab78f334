import keys
import server/scenarios { anonymous }
import ./scene { governance, test_keys, with_server }

with scenarios
with Keys, keys.KeyChecks = test_keys()

test "the governance group registers each party once" {
  with_server(() => {
    body = `{"name":"Ngāti Awa","kind":"community"}`
    expect anonymous().post("/parties", body).status() == 401
    expect governance().post("/parties", body).status() == 201
    expect governance().post("/parties", body).status() == 409
    expect governance().post("/parties", `{"name":" ","kind":"user"}`).status() == 400
    expect governance().post("/parties", `{"name":"Tom","kind":"staff"}`).status() == 400
  })
}
