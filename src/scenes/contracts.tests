// Loading and deleting contracts.
import keys { KeyChecks }
import tasks
import server/scenarios
import /src/main { with_server }
import ./helpers/banks { bank_forge, load_bank_contracts, with_bank, with_one_seat }
import ./helpers/callers { add_buyer, add_lead, admin }
import ./helpers/replies {
  actions, decided, keep, listed, release_idle, reported, stored_uses, to_basic,
}
import ./helpers/requests {
  answer, decide, last_quarter, load_contract, load_seats, load_use, open_review, seat, send,
  send_contract, send_seats, used,
}
import ./helpers/tools { Contract, Discount, Tier, anvil, basic, forge, one_tier, pro, quill }

with scenarios
with Keys, KeyChecks = callers.test_keys()

// ## Loading

test "a contract is loaded, priced, replaced and deleted" {
  with_server(() => {
    buyer = add_buyer()
    load_bank_contracts()
    expect buyer.get("/contracts").json_at("items.0.price.total") == "1080.00"
    expect buyer.put("/contracts/forge", quill.body()).status() == 403
    expect add_lead("cards").get("/contracts").status() == 403

    load_contract("forge", quill)
    listing = buyer.get("/contracts")
    expect listing.json_at("items.0.contract.terms") == listing.json_at("items.1.contract.terms")

    expect buyer.delete("/contracts/forge").status() == 403
    expect admin().delete("/contracts/forge").status() == 204
    expect admin().delete("/contracts/forge").status() == 404
    expect buyer.get("/contracts").int_at("items.size") == 1
  })
}

test "a tier's features are shown as they were loaded, in their order and with any repeats" {
  with_server(() => {
    features: List<Text> = ["spell", "edit", "spell"]
    load_contract("quill", one_tier("Quill", 59.99, features))
    expect admin().get("/contracts").json_at("items.0.contract.terms.tiers.0.features")
      == `["spell","edit","spell"]`
  })
}

test "terms that make no sense are refused" {
  with_server(() => {
    (cheap, dear) = (basic(seats: 2), pro(seats: 4))
    tenth_off = Discount { from_seats: 5, percent: 10 }
    refused = [
      forge([cheap, Tier { ..dear, name: "basic" }]),
      forge([cheap, Tier { ..dear, price: -1 }]),
      forge([cheap, Tier { ..dear, price: 250.001 }]),
      forge([]),
      Contract { ..bank_forge, discounts: [Discount { ..tenth_off, percent: 100.01 }] },
      Contract { ..bank_forge, discounts: [tenth_off, Discount { from_seats: 5, percent: 20 }] },
      Contract { ..bank_forge, discounts: [tenth_off, Discount { from_seats: 2, percent: 20 }] },
    ]

    for contract in refused { expect send_contract("forge", contract).status() == 400 }
    expect admin().get("/contracts").int_at("items.size") == 0
  })
}

// ## Deleting

fn delete_anvil_after_use() {
  load_use("forge", [used("ann", "edit")])
  load_use("anvil", [used("ann", "debug")])
  expect admin().delete("/contracts/anvil").status() == 204
}

test "a deleted contract's use still counts, in old and new reviews" {
  with_one_seat(() => {
    delete_anvil_after_use()
    expect open_review(last_quarter).int_at("id") == 2
    for review_id in [1, 2] {
      expect listed("ann", "forge", "suggestion", review_id) == keep
      expect listed("ann", "forge", "features_used", review_id) == `["edit","debug"]`
    }

    expect admin().get("/contracts").int_at("items.size") == 1
    expect admin().get("/reviews/1/savings").int_at("contracts.size") == 1
    expect reported("forge", "saving") == "0.00"
  })
}

test "a deleted contract's routes answer 404, and leave its use alone" {
  with_one_seat(() => {
    delete_anvil_after_use()
    expect admin().delete("/contracts/anvil").status() == 404
    expect admin().get("/contracts/anvil/seats").status() == 404
    expect send_seats("anvil", []).status() == 404
    expect send("/contracts/anvil/usage", [used("bob", "edit")]).status() == 404
    expect admin().delete("/contracts/anvil/usage/2026-12-01").status() == 404
    expect stored_uses("anvil") == 1
  })
}

test "a contract that's loaded again has its old use, for the job that it has now" {
  with_one_seat(() => {
    delete_anvil_after_use()
    load_contract("anvil", Contract { ..anvil, job: "wiki" })
    expect listed("ann", "forge", "suggestion") == to_basic
    expect admin().delete("/contracts/anvil").status() == 204
    expect listed("ann", "forge", "suggestion") == to_basic

    load_contract("anvil", anvil)
    expect listed("ann", "forge", "suggestion") == keep
    expect admin().delete("/contracts/anvil/usage/2026-12-01").status() == 204
    expect listed("ann", "forge", "suggestion") == to_basic
      and reported("forge", "saving") == "150.00"
  })
}

test "a deleted contract's decisions don't come back with it, and no other's are lost" {
  with_bank(() => {
    load_seats("quill", [seat("bo", "standard")])
    for_quill = answer("bo", release_idle, "contested", "standard", contract_id: "quill")
    answers = [answer("ann", to_basic, "confirmed"), for_quill]
    decide(add_lead("cards"), answers)

    load_seats("quill", [])
    expect admin().delete("/contracts/quill").status() == 204
    load_contract("quill", quill)
    load_seats("quill", [seat("bo", "standard")])
    expect actions(admin()).has("bo quill release_idle") and decided() == ["ann confirmed"]
  })
}

test "when a contract is deleted as its seats and use are loaded, just what's accepted is saved" {
  with_one_seat(() => {
    load_use("forge", [used("ann", "edit")])
    statuses = simulate(only: [], () => tasks.map_index(3, at => match at {
      0 => admin().delete("/contracts/anvil").status()
      1 => send_seats("anvil", [seat("bob", "standard")]).status()
      else => send("/contracts/anvil/usage", [used("ann", "debug")]).status()
    }))

    expect statuses[..2] == [204, 404] or statuses == [409, 204, 204]
    expect statuses[2] is 204 | 404
    expect actions(admin()).has("ann forge keep") == (statuses[2] == 204)
    expect actions(admin()).has("bob anvil release_idle") == (statuses[1] == 204)
  })
}
