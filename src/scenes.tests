// Helpers for tests that run the real server beside an empty database. Its clock starts on
// 2027-03-01.
import json
import server/scenarios { Reply, TestClient }
import ./scenes/helpers/callers { admin }
import ./scenes/helpers/tools {
  Contract, Discount, Offer, anvil, basic, fifth_off_ten, forge, plus, pro, quill,
}

// Its list price is 1,200.00, and it costs 1,080.00.
pub const bank_forge = Contract {
  ..forge([basic(seats: 2), pro(seats: 4)]),
  minimum_seats: 3,
  discounts: [Discount { from_seats: 5, percent: 10 }],
}

pub fn send_contract(id: Str, contract: Contract) -> Reply {
  admin().put("/contracts/{id}", contract.body())
}

pub fn load_contract(id: Str, contract: Contract) {
  expect send_contract(id, contract).status() == 204
}

pub fn set_offer(id: Str, offer: Offer) {
  expect admin().put("/contracts/{id}/offer", offer.body()).status() == 204
}

pub fn load_contracts() {
  load_contract("forge", bank_forge)
  load_contract("quill", quill)
}

pub fn batch_of(items: [Text]) -> Text { `{"items":[` + items.join(",") + "]}" }

pub fn person(id: Str, department: Str, team: Str, started_on: Str = "2020-01-01") -> Text {
  json.object()
    .put("id", id)
    .put("name", "{id} Doe")
    .put("department", department)
    .put("team", team)
    .put("started_on", started_on)
    .finish()
}

pub fn leave(person_id: Str, first_day: Str, last_day: Text?) -> Text {
  json.object()
    .put("person_id", person_id)
    .put("first_day", first_day)
    .put("last_day", last_day)
    .finish()
}

pub fn send(path: Str, items: [Text]) -> Reply { admin().post(path, batch_of(items)) }
pub fn load(path: Str, items: [Text]) { expect send(path, items).status() == 204 }

pub fn seat(person_id: Str, tier: Str, assigned_on: Text? = none) -> Text {
  json.object()
    .put("person_id", person_id)
    .put("tier", tier)
    .put("assigned_on", assigned_on)
    .finish()
}

pub fn assign(contract_id: Str, seats: [Text]) -> Reply {
  admin().put("/contracts/{contract_id}/seats", batch_of(seats))
}

pub fn used(person_id: Str, feature: Str, day: Str = "2027-02-01") -> Text {
  json.object().put("person_id", person_id).put("feature", feature).put("day", day).finish()
}

// Opens review 1 of a small bank. Ann could do with a cheaper tier, Bo is idle, Cy holds two
// editors, Di is new and Ed is on leave. One of Forge's six seats isn't assigned.
pub fn load_bank() {
  load_contracts()
  load("/people", [
    person("ann", "retail", "cards"),
    person("bo", "retail", "cards"),
    person("cy", "markets", "rates"),
    person("di", "markets", "rates", started_on: "2027-02-15"),
    person("ed", "markets", "rates"),
  ])

  load("/leave", [leave("ed", "2026-10-01", none)])
  expect assign("forge", forge_seats()).status() == 204
  expect assign("quill", [seat("cy", "standard")]).status() == 204
  load("/contracts/forge/usage", [used("ann", "edit"), used("cy", "edit")])
  load("/contracts/quill/usage", [used("cy", "spell")])
  open_review()
}

pub fn forge_seats() -> List<Text> {
  [seat("ann", "pro"), seat("bo", "pro"), seat("cy", "basic"), seat("di", "pro"), seat("ed", "pro")]
}

pub fn open_review() {
  review = admin().post("/reviews", `{"first_day":"2026-12-01","last_day":"2027-02-28"}`)
  expect review.int_at("id") == 1
}

pub const last_quarter: Str = `{"first_day":"2026-10-01","last_day":"2026-12-31"}`

// Opens review 1 of a bank whose only seat is Ann's in Forge pro. No use is loaded.
pub fn load_one_seat() {
  load_contract("forge", forge([basic(), pro(seats: 1)]))
  load_contract("anvil", anvil)
  load("/people", [person("ann", "retail", "cards"), person("bob", "retail", "cards")])
  move_ann("pro")
  expect admin().post("/reviews", last_quarter).int_at("id") == 1
}

pub fn move_ann(tier: Str) { expect assign("forge", [seat("ann", tier)]).status() == 204 }

pub fn load_use(contract_id: Str, person_id: Str, feature: Str, day: Str = "2026-12-01") {
  load("/contracts/{contract_id}/usage", [used(person_id, feature, day)])
}

// It costs 2,000.00.
pub const ten_seat_forge = Contract {
  ..forge([basic(), pro(seats: 10)]),
  discounts: [fifth_off_ten],
}

pub fn debuggers() -> List<Text> { List.filled_by(8, n => "dev{n}") }

// Opens review 1 of a team that holds ten Forge pro seats. Only Ann's and Bob's are idle.
pub fn load_ten_seats() {
  load_contract("forge", ten_seat_forge)
  load("/people", [person("ann", "retail", "cards"), person("bob", "markets", "cards")])
  load("/people", debuggers().map(id => person(id, "risk", "cards")))
  seats = [seat("ann", "pro"), seat("bob", "pro")] + debuggers().map(id => seat(id, "pro"))
  expect assign("forge", seats).status() == 204
  load("/contracts/forge/usage", debuggers().map(id => used(id, "debug", "2026-12-01")))
  expect admin().post("/reviews", last_quarter).int_at("id") == 1
}

// `leave_days` is JSON.
pub fn open_last_quarter(leave_days: Str) -> Reply {
  admin().post("/reviews", last_quarter.replace("}", `,"leave_days":` + leave_days + "}"))
}

// Opens review 1, with `leave_days` 20, of a team that holds three seats. Only Cy used theirs.
pub fn load_three_seats() {
  ids = ["ann", "bob", "cy"]
  load_contract("forge", trio_forge)
  load("/people", ids.map(id => person(id, "retail", "cards")))
  expect assign("forge", ids.map(id => seat(id, "pro"))).status() == 204
  load_use("forge", "cy", "debug")
  expect open_last_quarter(leave_days: "20").int_at("id") == 1
}

// It costs 750.00.
pub const trio_forge = forge([basic(), plus(), pro(seats: 3)])

pub const trio: List<Text> = ["ann", "bob", "cy"]

// Opens review 1 of a team of three. Neither Forge's seats nor its use are loaded.
pub fn load_three_tiers() {
  load_contract("forge", trio_forge)
  load("/people", trio.map(id => person(id, "retail", "cards")))
  expect admin().post("/reviews", last_quarter).int_at("id") == 1
}

pub fn give_pro(ids: [Text]) {
  expect assign("forge", ids.map(id => seat(id, "pro"))).status() == 204
}

pub fn load_debugging(ids: [Text]) {
  load("/contracts/forge/usage", ids.map(id => used(id, "debug", "2026-12-01")))
}

// An answer about a Forge seat.
pub fn answer(
  person_id: Str,
  suggestion: Str,
  verdict: Str,
  tier: Str = "pro",
  reason: Text? = none,
) -> Text {
  usual: Text? = if verdict == "contested" { "It's needed at year end." } else { none }
  json.object()
    .put("person_id", person_id)
    .put("contract_id", "forge")
    .put("tier", tier)
    .put("suggestion", json.try_decode<json.Tree>(suggestion) else panic("a suggestion is JSON"))
    .put("verdict", verdict)
    .put("reason", reason else usual)
    .finish()
}

pub fn decide(lead: TestClient, answers: [Text]) -> Reply {
  lead.post("/reviews/1/decisions", batch_of(answers))
}
