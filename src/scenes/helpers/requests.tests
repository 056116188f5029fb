// What scenes send. A helper that returns the reply leaves it to the test, and any other expects
// its request to be accepted. All but a lead's answers are sent as the administrator.
import json { Json }
import server/scenarios { Reply, TestClient }
import ./callers { admin }
import ./tools { Contract, Offer }

// ## Contracts and offers

pub fn send_contract(id: Str, contract: Contract) -> Reply {
  admin().put("/contracts/{id}", contract.body())
}

pub fn load_contract(id: Str, contract: Contract) {
  expect send_contract(id, contract).status() == 204
}

pub const offer_path: Str = "/contracts/forge/offer"

pub fn set_offer(id: Str, offer: Offer) {
  expect admin().put("/contracts/{id}/offer", offer.body()).status() == 204
}

// ## Batches, and their items

pub fn batch_of(items: [Text]) -> Text { `{"items":[` + items.join(",") + "]}" }

pub fn send(path: Str, items: [Text]) -> Reply { admin().post(path, batch_of(items)) }
pub fn load(path: Str, items: [Text]) { expect send(path, items).status() == 204 }

pub fn person(id: Str, department: Str, team: Str, started_on: Str = "2020-01-01") -> Text {
  json.object()
    .put("id", id)
    .put("name", "{id} Doe")
    .put("department", department)
    .put("team", team)
    .put("started_on", started_on)
    .finish()
}

pub fn leave(person_id: Str, first_day: Str, last_day: Text?) -> Text {
  json.object()
    .put("person_id", person_id)
    .put("first_day", first_day)
    .put("last_day", last_day)
    .finish()
}

pub fn seat(person_id: Str, tier: Str, assigned_on: Text? = none) -> Text {
  json.object()
    .put("person_id", person_id)
    .put("tier", tier)
    .put("assigned_on", assigned_on)
    .finish()
}

pub fn send_seats(contract_id: Str, seats: [Text]) -> Reply {
  admin().put("/contracts/{contract_id}/seats", batch_of(seats))
}

pub fn load_seats(contract_id: Str, seats: [Text]) {
  expect send_seats(contract_id, seats).status() == 204
}

// A seat at `tier` for each of these people.
pub fn seats_at(tier: Str, ids: [Text]) -> List<Text> { ids.map(id => seat(id, tier)) }

// The day is in both of the windows below.
pub fn used(person_id: Str, feature: Str, day: Str = "2026-12-01") -> Text {
  json.object().put("person_id", person_id).put("feature", feature).put("day", day).finish()
}

pub fn load_use(contract_id: Str, uses: [Text]) { load("/contracts/{contract_id}/usage", uses) }

// ## Reviews

pub data Window is Json {
  first_day: Text,
  last_day: Text,
  starter_days: Int? = none,
  leave_days: Int? = none,
}

pub const last_quarter = Window { first_day: "2026-10-01", last_day: "2026-12-31" }
pub const winter = Window { first_day: "2026-12-01", last_day: "2027-02-28" }

pub fn open_review(window: Window) -> Reply { admin().post("/reviews", json.encode(window)) }

// ## Decisions in review 1

pub fn answer(
  person_id: Str,
  suggestion: Str,
  verdict: Str,
  tier: Str = "pro",
  reason: Text? = none,
  contract_id: Str = "forge",
) -> Text {
  usual: Text? = if verdict == "contested" { "It's needed at year end." } else { none }
  json.object()
    .put("person_id", person_id)
    .put("contract_id", contract_id)
    .put("tier", tier)
    .put("suggestion", json.try_decode<json.Tree>(suggestion) else panic("a suggestion is JSON"))
    .put("verdict", verdict)
    .put("reason", reason else usual)
    .finish()
}

pub fn send_answers(lead: TestClient, answers: [Text]) -> Reply {
  lead.post("/reviews/1/decisions", batch_of(answers))
}

pub fn decide(lead: TestClient, answers: [Text]) {
  expect send_answers(lead, answers).status() == 204
}
