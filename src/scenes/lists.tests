// Reviews, and the suggestions in their lists.
import keys { KeyChecks }
import server/scenarios
import /src/main { with_server }
import ./helpers/banks {
  bank_forge, give_trio_pro, open_first_review, trio_forge, with_bank, with_trio,
}
import ./helpers/callers { add_buyer, add_lead, admin }
import ./helpers/replies { actions, keep, listed, to_basic, total_saving }
import ./helpers/requests {
  Window, last_quarter, load, load_contract, load_seats, load_use, open_review, person, seat, used,
  winter,
}
import ./helpers/tools { Contract, Tier, basic, forge, one_tier, probe, quill }

with scenarios
with Keys, KeyChecks = callers.test_keys()

// ## Windows

test "a window can't be backwards, or end after today" {
  with_server(() => {
    for (last_day, status) in [("2027-01-31", 400), ("2027-03-01", 201), ("2027-03-02", 400)] {
      expect open_review(Window { first_day: "2027-02-01", last_day }).status() == status
    }
  })
}

test "a window and a starter's days may be as long as their types allow" {
  with_bank(() => {
    window = Window { ..winter, first_day: "0001-01-01", starter_days: Int.max_value() }
    expect open_review(window).status() == 201
    load("/people", [person("bo", "retail", "cards", started_on: "0001-01-01")])
    listing = admin().get("/reviews/2/people")
    expect listing.text_at("items.1.seats.0.suggestion.reason") == "new_starter"
  })
}

// ## Suggestions

test "each lead sees the suggestions for their own team, and procurement sees none" {
  with_bank(() => {
    cards = add_lead("cards")
    expect actions(cards) == ["ann forge change_tier", "bo forge release_idle"]
    expect actions(cards, "?team=rates") == []
    expect actions(admin(), "?team=cards") == actions(cards)
    expect actions(add_lead("rates"))
      == ["cy forge release_duplicate", "cy quill keep", "di forge protected", "ed forge protected"]

    expect add_buyer().get("/reviews/1/people").status() == 403
    expect cards.get("/reviews/2/people").status() == 404
  })
}

test "of two cheaper tiers at one price, the first by name is suggested" {
  with_bank(() => {
    load_contract("forge", bank_forge.with_tier(Tier { ..basic(), name: "lite" }))
    expect admin().get("/reviews/1/people").json_at("items.0.seats.0.suggestion") == to_basic
  })
}

test "one feature that no tier lists leaves a seat as it is, until the tiers list it" {
  with_trio(() => {
    give_trio_pro(debugging: ["bob", "cy"])
    load_use("forge", [used("ann", "edit"), used("ann", "login")])
    expect listed("ann", "forge", "suggestion") == `{"action":"no_covering_tier"}`
    expect total_saving() == "0.00"

    tiers = trio_forge.tiers.map(tier => Tier { ..tier, features: tier.features + ["login"] })
    load_contract("forge", forge(tiers))
    expect listed("ann", "forge", "suggestion") == to_basic and total_saving() == "150.00"
  })
}

test "two tools for one job are listed, even if both are needed" {
  with_bank(() => {
    load_use("forge", [used("cy", "debug")])
    expect actions(admin(), "?overlapping=true") == ["cy forge change_tier", "cy quill keep"]
    expect admin().get("/reviews/1/people").json_at("items.2.seats.0.overlaps_with") == `["quill"]`

    load_contract("quill", Contract { ..quill, job: "wiki" })
    expect actions(admin(), "?overlapping=true") == []
  })
}

// ## Work in a former tool

test "once a duplicate is taken away, the tool that was kept still has to do its work" {
  with_bank(() => {
    load_contract("probe", probe)
    load_seats("probe", [seat("ann", "standard")])
    load_use("probe", [used("ann", "debug")])
    expect actions(admin(), "?team=cards")
      == ["ann forge keep", "ann probe release_duplicate", "bo forge release_idle"]

    load_seats("probe", [])
    expect actions(admin(), "?team=cards") == ["ann forge keep", "bo forge release_idle"]
  })
}

test "someone who has been moved to another tool for the same job isn't idle" {
  with_bank(() => {
    load_use("quill", [used("bo", "edit"), used("bo", "spell")])
    expect actions(admin(), "?team=cards") == ["ann forge change_tier", "bo forge change_tier"]
    expect admin().get("/reviews/1/people").json_at("items.1.seats.0.features_used") == `["edit"]`

    load_contract("quill", Contract { ..quill, job: "wiki" })
    expect actions(admin(), "?team=cards") == ["ann forge change_tier", "bo forge release_idle"]
  })
}

test "a former tool's work doesn't keep an idle seat if one that's in use can do it" {
  with_bank(() => {
    load_contract("probe", probe)
    load_seats("quill", [seat("bo", "standard")])
    load_use("probe", [used("bo", "edit")])
    expect actions(admin(), "?overlapping=true")
      == ["bo forge change_tier", "bo quill release_idle"]

    load_use("quill", [used("bo", "spell")])
    expect actions(admin(), "?overlapping=true") == ["bo forge release_idle", "bo quill keep"]
  })
}

test "with three tools for one job, carrying out a release can undo a downgrade" {
  tiers: List<Tier> = [
    Tier { name: "basic", price: 50, features: ["lint"] },
    Tier { name: "pro", price: 400, seats: 1, features: ["lint", "debug"] },
  ]

  held: List<(Text, Contract, Text, Text)> = [
    ("a", Contract { product: "A", tiers }, "pro", "lint"),
    ("b", one_tier("B", 100, ["edit", "debug"]), "standard", "edit"),
    ("c", one_tier("C", 80, ["debug"]), "standard", "debug"),
  ]

  with_server(() => {
    load("/people", [person("ann", "retail", "cards")])
    open_first_review(last_quarter)
    for (id, contract, tier, feature) in held {
      load_contract(id, contract)
      load_seats(id, [seat("ann", tier)])
      load_use(id, [used("ann", feature)])
    }

    expect listed("ann", "a", "suggestion") == to_basic and total_saving() == "430.00"
    expect listed("ann", "c", "suggestion") == `{"action":"release_duplicate","covered_by":"b"}`

    load_seats("c", [])
    expect listed("ann", "a", "suggestion") == keep and total_saving() == "80.00"
  })
}
