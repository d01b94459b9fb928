// Helpers for the tests that run the real server on a simulated network, disk and clock.
import json
import server/scenarios { Reply, TestClient, as_user }
import ./main

const front_end_token = "front-end-token-for-tests"
const staff_token = "staff-token-for-tests"
const other_staff_token = "other-staff-token-for-tests"

pub fn with_server(scene: fn()) {
  tokens = [
    "FRONT_END_TOKENS=web:{front_end_token}",
    "STAFF_TOKENS=sam:{staff_token},tess:{other_staff_token}",
  ]

  scenarios.run(main.main, settings: tokens, scene)
}

fn bearer(name: Str, token: Str) -> TestClient {
  as_user(name).with_header("authorization", "Bearer {token}")
}

pub fn front_end() -> TestClient { bearer("front end", front_end_token) }
pub fn staff() -> TestClient { bearer("staff", staff_token) }
pub fn other_staff() -> TestClient { bearer("other staff", other_staff_token) }

// One sign-in. `account` is the id that the identity's account had then.
pub data Person { client: TestClient, token: Text, identity: Text, account: Text }

pub fn sign_in(issuer: Str, subject: Str, employer: Str?, addresses: List<Text>) -> Person {
  report = json.object().put("issuer", issuer).put("subject", subject).put("addresses", addresses)
  whose = if employer is some(name) { json.quote(name) } else { "null" }
  reply = front_end().post("/sign-ins", "\{\"employer\":{whose},{report.finish()[1..]}")
  token = reply.text_at("token")
  Person {
    client: bearer("{subject} at {issuer}", token),
    token,
    identity: reply.text_at("identity"),
    account: reply.text_at("account"),
  }
}

pub fn at_home(name: Str) -> Person { sign_in("mail", name, none, ["{name}@mail.test"]) }
pub fn at_work(name: Str) -> Person { sign_in("sso", name, "acme", ["{name}@acme.test"]) }

// Whoever signs in with that work identity once it's reclaimed, as a client with a name of its own.
pub fn next_holder_of(name: Str) -> Person {
  person = at_work(name)
  Person { ..person, client: bearer("next holder", person.token) }
}

pub fn try_grant(person: Person, group: Str, role: Str) -> Reply {
  body = json.object().put("role", role).finish()
  staff().put("/identities/{person.identity}/memberships/{group}", body)
}

pub fn give_role(person: Person, group: Str, role: Str) {
  expect try_grant(person, group, role).status() == 204
}

pub fn try_move(person: Person, group: Str, to: Person, caller: TestClient = staff()) -> Reply {
  body = json.object().put("to", to.identity).finish()
  caller.post("/identities/{person.identity}/memberships/{group}/move", body)
}

pub fn name_owner(group: Str, employer: Str = "acme") -> Reply {
  staff().put("/groups/{group}/owner", json.object().put("employer", employer).finish())
}

pub fn settle(group: Str) -> Reply {
  staff().put("/groups/{group}/owner", `{"employer":"acme","settle":true}`)
}

pub fn Person.set(self, name: Str, value: Str) {
  body = json.object().put("value", value).finish()
  expect @client.put("/me/settings/{name}", body).status() == 204
}

pub fn Person.remove(self, name: Str) {
  expect @client.delete("/me/settings/{name}").status() == 204
}

pub fn Person.value_of(self, name: Str) -> Text {
  @client.get("/me").text_at("settings.{name}.value")
}

pub fn Person.try_merge(self, other: Person) -> Reply {
  @client.post("/me/merges", json.object().put("other_token", other.token).finish())
}

// Returns the merge's id.
pub fn Person.merge(self, other: Person) -> Text { @try_merge(other).text_at("id") }

pub fn Person.identity_count(self) -> Int { @client.get("/me").int_at("identities.size") }

// `choices` is a JSON object.
pub fn merge_body(other: Person, choices: Str) -> Text {
  "\{\"other_token\":\"{other.token}\",\"choices\":{choices}}"
}

pub fn Person.split(self, merge: Str) -> Reply { @client.post("/me/merges/{merge}/split", "") }

pub fn Person.decision_count(self) -> Int { @client.get("/me/decisions").int_at("items.size") }

pub fn Person.answer(self, id: Str, given: Str) -> Reply {
  @client.post("/me/decisions/{id}", json.object().put("answer", given).finish())
}

pub fn Person.accept_oldest(self) {
  expect @answer(@client.get("/me/decisions").text_at("items.0.id"), "accept").status() == 204
}

pub fn staff_split(merge: Str) -> Reply { staff().post("/merges/{merge}/split", "") }

pub fn staff_answer(id: Str, given: Str) -> Reply {
  staff().post("/decisions/{id}", json.object().put("answer", given).finish())
}

pub fn reclaim(person: Person) -> Reply {
  staff().post("/identities/{person.identity}/reclaim", `{"employer":"acme"}`)
}

// Reads one of staff's lists to its end, and returns a field of each item. `path` has a query.
pub fn listed(path: Str, field: Str) -> List<Text> {
  var found = List<Text>(), cursor = ""
  loop {
    page = staff().get("{path}&from={cursor}")
    for i in 0..page.int_at("items.size") { found.push(page.text_at("items.{i}.{field}")) }
    if page.json_at("next") == "null" { return found }
    cursor = page.text_at("next")
  }
}

// Returns the code of a 409.
pub fn conflict(reply: Reply) -> Text {
  expect reply.status() == 409
  reply.text_at("error")
}

pub fn revoke(person: Person, group: Str) {
  expect staff().delete("/identities/{person.identity}/memberships/{group}").status() == 204
}

pub fn members(group: Str, field: Str = "identity") -> List<Text> {
  listed("/groups/{group}/members?limit=1", field)
}

pub fn history_of(person: Person) -> Reply { staff().get("/accounts/{person.account}/history") }
