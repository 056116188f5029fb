// Reads the lists, the report and the database. These are about review 1 unless they say otherwise,
// and find a person or a contract by its id.
import json
import server/scenarios { Reply, TestClient }
import server/test_db
import /src/findings { Holder }
import /src/rules/renewal { Share }
import /src/rules/verdicts { Counting }
import ./callers { admin }

// The path of the item of `list` whose `key` is `id`.
fn path_to(reply: Reply, list: Str, key: Str, id: Str) -> Text {
  paths = List.filled_by(reply.int_at("{list}.size"), at => "{list}.{at}")
  paths.first_where(path => reply.text_at("{path}.{key}") == id) else panic("{list} lacks {id}")
}

// ## Lists

pub fn holders(client: TestClient, review_id: Int = 1, query: Str = "") -> List<Holder> {
  json.decode<List<Holder>>(client.get("/reviews/{review_id}/people{query}").json_at("items"))
}

// A field of someone's seat, as JSON.
pub fn listed(person_id: Str, contract_id: Str, field: Str, review_id: Int = 1) -> Text {
  listing = admin().get("/reviews/{review_id}/people")
  holder = path_to(listing, "items", "person.id", person_id)
  listing.json_at("{path_to(listing, "{holder}.seats", "contract_id", contract_id)}.{field}")
}

// Has a line for each seat that the client can see.
pub fn actions(client: TestClient, query: Str = "") -> List<Text> {
  holders(client, query: query).flat_map(holder => holder.seats.map(finding => {
    action = json.parse(json.encode(finding.suggestion)).at("action").text()
    "{holder.person.id} {finding.contract_id} {action}"
  }))
}

// Has a line for each seat that has a decision.
pub fn decided(review_id: Int = 1) -> List<Text> {
  holders(admin(), review_id).flat_map(holder => holder.seats.filter_map(finding => {
    finding.decision.map(decision => "{holder.person.id} {decision.verdict.name}")
  }))
}

// Suggestions, as a list shows them and an answer repeats them.
pub const keep: Str = `{"action":"keep"}`
pub const to_basic: Str = `{"action":"change_tier","tier":"basic"}`
pub const to_plus: Str = `{"action":"change_tier","tier":"plus"}`
pub const release_idle: Str = `{"action":"release_idle"}`
pub const no_usage_data: Str = `{"action":"protected","reason":"no_usage_data"}`

// ## The report

fn report(review_id: Int = 1, counting: Counting? = none) -> Reply {
  query = if counting is some(which) { "?counting={which.name}" } else { "" }
  admin().get("/reviews/{review_id}/savings{query}")
}

// A field of a contract's line, as JSON.
pub fn reported(contract_id: Str, field: Str) -> Text {
  reply = report()
  reply.json_at("{path_to(reply, "contracts", "id", contract_id)}.{field}")
}

// As in "basic 0+2, pro 8+0: 1760.00", for each tier's new and spare seats and then their price.
pub fn order(contract_id: Str, counting: Counting? = none) -> Text {
  reply = report(counting: counting)
  line = path_to(reply, "contracts", "id", contract_id)
  tiers = List.filled_by(reply.int_at("{line}.tiers.size"), at => {
    tier = "{line}.tiers.{at}"
    (new, spare) = (reply.int_at("{tier}.new_seats"), reply.int_at("{tier}.spare_seats"))
    "{reply.text_at("{tier}.name")} {new}+{spare}"
  })

  "{tiers.join(", ")}: {reply.json_at("{line}.new_price.total")}"
}

pub fn total_saving(review_id: Int = 1, counting: Counting? = none) -> Text {
  report(review_id, counting).json_at("saving")
}

// As in "retail 120.00, none 0.00".
pub fn by_department(counting: Counting? = none) -> Text {
  shares = json.decode<List<Share>>(report(counting: counting).json_at("by_department"))
  shares.map(share => "{share.department else "none"} {share.saving}").join(", ")
}

// ## What's stored

pub fn has_offer() -> Bool { admin().get("/contracts").contains(`"offer"`) }

// How many records of a person, a day and a feature the contract has.
pub fn stored_uses(contract_id: Str) -> Int {
  test_db.rows("select contract_id from usage_year, generate_series(1, bit_count(days))")
    .count(row => row[0] == contract_id)
}
