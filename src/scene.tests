// Steps that the tests share. They run the real server beside an empty database.
import json { Json }
import keys { FakeKeys }
import sql
import server/db { Schema }
import server/scenarios { Reply, TestClient, as_user }
import server/test_db
import ./database
import ./main

const admin_token: Str = "the admin's token for tests"

// The test database accepts any client, so its password is empty.
pub fn test_keys() -> FakeKeys {
  FakeKeys.with_keys([("DATABASE_URL", "".bytes), ("ADMIN_TOKEN", admin_token.bytes)])
}

pub fn with_server(scene: fn()) { test_db.run(main.main, database.Migrations.steps, scene) }

// No two tables share an id here, so a test that makes up requests can tell which kind each is.
pub fn with_distinct_ids(scene: fn()) {
  test_db.run(main.main, database.Migrations.steps, scene: scene, inserts: [
    "alter sequence party_id_seq restart 11000",
    "alter sequence collection_id_seq restart 12000",
    "alter sequence item_use_id_seq restart 13000",
    "alter sequence transfer_id_seq restart 14000",
    "alter sequence claim_id_seq restart 15000",
    "alter sequence standing_decision_id_seq restart 16000",
  ])
}

pub fn with_token(name: Str, token: Str) -> TestClient {
  as_user(name).with_header("authorization", "Bearer {token}")
}

pub fn governance() -> TestClient { with_token("governance", admin_token) }

pub data Actor { id: Int, client: TestClient }

pub fn enrol(name: Str, kind: Str) -> Actor {
  body = json.object().put("name", name).put("kind", kind).finish()
  id = governance().post("/parties", body).int_at("id")
  token = governance().post("/parties/{id}/token", "").text_at("token")
  Actor { id, client: with_token(name, token) }
}

pub fn Actor.get(self, path: Str) -> Reply { @client.get(path) }
pub fn Actor.delete(self, path: Str) -> Reply { @client.delete(path) }
pub fn Actor.put(self, path: Str, body: Str) -> Reply { @client.put(path, body) }
pub fn Actor.post(self, path: Str, body: Str = "") -> Reply { @client.post(path, body) }

pub fn Actor.start_collection(self, title: Str) -> Int {
  @post("/collections", json.object().put("title", title).finish()).int_at("id")
}

// Sends a statement straight to the database.
pub fn execute(statement: sql.Statement) {
  with db.Pool = db.new_pool(), db.Db = test_db.of_scene() {
    db.transaction(tx => tx.execute(statement))
  }
}

// Sends a statement straight to the database, and returns whether the named rule refused it.
pub fn breaks(rule: Str, statement: sql.Statement) -> Bool {
  execute(statement) catch e { return "{e.detail()}".contains(rule) }
  false
}

// An item's content is its title after "Content of ".
pub fn Actor.try_add(self, collection: Int, kind: Str, title: Str, source: Str? = none) -> Reply {
  var body =
    json.object().put("kind", kind).put("title", title).put("content", "Content of {title}")
  if source is some(id) { body = body.put("source_id", id) }
  @post("/collections/{collection}/items", body.finish())
}

pub fn Actor.add_recording(self, collection: Int, title: Str) -> Text {
  @try_add(collection, "recording", title).text_at("id")
}

pub fn Actor.add_transcript(self, collection: Int, title: Str, source: Str) -> Text {
  @try_add(collection, "transcript", title, source).text_at("id")
}

pub fn Actor.try_file(self, item: Str, collection: Int) -> Reply {
  @put("/items/{item}/collection", json.object().put("collection_id", collection).finish())
}

pub fn Actor.file(self, item: Str, collection: Int) {
  expect @try_file(item, collection).status() == 204
}

pub fn Actor.set_conditions(self, allowed: [Str], refused: [Str] = [], terms: [Str] = []) {
  body = json.object().put("allowed", allowed).put("refused", refused).put("terms", terms)
  expect @put("/conditions", body.finish()).status() == 204
}

pub fn Actor.restrict(self, collection: Int, ask_first: [Str], extra_terms: [Str] = []) {
  body = json.object().put("ask_first", ask_first).put("extra_terms", extra_terms).finish()
  expect @put("/collections/{collection}/restrictions", body).status() == 204
}

pub fn Actor.ask_first(self, collection: Int, purposes: [Str]) {
  body = json.object().put("ask_first", purposes).finish()
  expect @put("/collections/{collection}/restrictions", body).status() == 204
}

pub fn Actor.permit(self, user: Actor, item: Str, purpose: Str) -> Int {
  body = json.object().put("user_id", user.id).put("purpose", purpose).put("note", "").finish()
  @post("/items/{item}/permissions", body).int_at("id")
}

pub fn Actor.try_ask(self, item: Str, purpose: Str) -> Reply {
  @post("/items/{item}/uses", json.object().put("purpose", purpose).put("note", "Please").finish())
}

pub fn Actor.ask(self, item: Str, purpose: Str) -> Int { @try_ask(item, purpose).int_at("id") }

pub fn Actor.ask_and_withdraw(self, item: Str, purpose: Str) -> Int {
  id = @ask(item, purpose)
  expect @delete("/uses/{id}").status() == 204
  id
}

pub fn Actor.status_of(self, use_id: Int) -> Text { @get("/uses/{use_id}").text_at("status") }

pub fn Actor.decide(self, use_id: Int, decision: Str) -> Reply {
  @put("/uses/{use_id}/decision", json.object().put("decision", decision).finish())
}

data SentStanding is Json {
  user_id: Int,
  purpose: Text,
  decision: Text,
  reason: Text?,
  until: Moment?,
  reopen: Bool?,
}

pub fn Actor.try_stand(
  self,
  collection: Int,
  user: Actor,
  decision: Str,
  purpose: Str = "research",
  take reason: Text? = none,
  until: Moment? = none,
  reopen: Bool? = none,
) -> Reply {
  sent = SentStanding { user_id: user.id, purpose, decision, reason, until, reopen }
  @put("/collections/{collection}/standing-decisions", json.encode(sent))
}

// These two return the standing decision's id.
pub fn Actor.approve_all(
  self,
  collection: Int,
  user: Actor,
  reason: Text? = none,
  until: Moment? = none,
  reopen: Bool? = none,
) -> Int {
  @try_stand(collection, user, "approved", "research", reason, until, reopen).int_at("id")
}

pub fn Actor.refuse_all(
  self,
  collection: Int,
  user: Actor,
  purpose: Str = "research",
  reason: Text? = none,
) -> Int {
  @try_stand(collection, user, "refused", purpose, reason).int_at("id")
}

// A standing decision as it's listed, without its id or its date.
pub data Standing {
  party_id: Int,
  user_id: Int,
  purpose: Text = "research",
  decision: Text,
  reason: Text? = none,
  until: Moment? = none,
  reopen: Bool = false,
}

pub Standing is Json

pub fn Actor.standing(self, collection: Int) -> List<Standing> {
  listed = @get("/collections/{collection}/standing-decisions").json_at("items")
  json.decode<List<Standing>>(listed)
}

pub fn Actor.can_open(self, use_id: Int) -> Bool {
  reply = @get("/uses/{use_id}/content")
  if reply.status() == 200 { return true }
  expect reply.status() == 403 and not reply.contains("Content of")
  false
}

// Returns the terms that an allowed use is shown, in alphabetical order.
pub fn Actor.terms(self, use_id: Int) -> List<Text> {
  json.decode<List<Text>>(@get("/uses/{use_id}/content").json_at("terms")).sorted()
}

pub fn Actor.name(self, record: Str, community_ids: [Int]) {
  body = json.object().put("community_ids", community_ids).finish()
  expect @put("/items/{record}/concerns", body).status() == 204
}

pub fn Actor.try_offer(self, collection: Int, recipient: Actor) -> Reply {
  body = json.object().put("recipient_id", recipient.id).finish()
  @post("/collections/{collection}/transfers", body)
}

pub fn Actor.offer(self, collection: Int, recipient: Actor) -> Int {
  @try_offer(collection, recipient).int_at("id")
}

pub fn Actor.try_claim(
  self,
  record: Str,
  is_sole: Bool = false,
  statement: Str = "Our kuia speaks here.",
) -> Reply {
  body = json.object().put("is_sole", is_sole).put("statement", statement).finish()
  @post("/items/{record}/claims", body)
}

pub fn Actor.accept(self, transfer: Int) -> Reply { @post("/transfers/{transfer}/accept") }

pub fn Actor.custodians(self, item: Str) -> List<Int> {
  json.decode<List<Int>>(@get("/items/{item}").json_at("custodian_ids"))
}

pub fn Actor.collection_of(self, item: Str) -> Int { @get("/items/{item}").int_at("collection_id") }

data Numbered is Json { id: Int }
data NumberedPage is Json { items: List<Numbered>, next: Text? }

// Returns the ids of the uses that await this custodian, from every page.
pub fn Actor.awaiting(self) -> List<Int> {
  var ids = List<Int>(), after = ""
  loop {
    page = json.decode<NumberedPage>(@get("/uses?awaiting=true&after={after}").body)
    ids.extend(page.items.map(each => each.id))
    after = page.next else return ids
  }
}

pub fn Actor.until_in(self, use_id: Int) -> Moment? {
  json.decode<List<ShownAnswer>>(@get("/uses/{use_id}").json_at("custodians"))[0].until
}

data ShownAnswer is Json { until: Moment? }

// Names these communities for the records, and has the first accept them.
pub fn Actor.give(self, records: [Str], named: [Actor]) -> Reply {
  for record in records { @name(record, named.map(each => each.id)) }
  accepted = named[0].accept(@offer(@collection_of(records[0]), named[0]))
  expect accepted.status() == 200
  accepted
}
