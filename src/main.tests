import json
import random
import sql
import tasks
import server/access_test { Customer }
import server/db { Schema }
import server/scenarios { Reply, anonymous }
import server/test_db
import server/two_worlds
import ./scenes/helpers/banks {
  bank_forge, bank_forge_seats, debuggers, give_trio_pro, open_first_review, ten_seat_forge, trio,
  with_ann_and_bo, with_bank, with_one_seat, with_ten_seats, with_trio,
}
import ./scenes/helpers/callers { add_buyer, add_lead, admin }
import ./scenes/helpers/replies {
  actions, by_department, decided, has_offer, keep, listed, no_usage_data, order, release_idle,
  reported, stored_uses, to_basic, total_saving,
}
import ./scenes/helpers/requests {
  Window, answer, batch_of, decide, last_quarter, leave, load, load_contract, load_seats, load_use,
  offer_path, open_review, person, seat, seats_at, send, send_answers, send_contract, send_seats,
  set_offer, used, winter,
}
import ./scenes/helpers/tools {
  Contract, Discount, Offer, Tier, anvil, basic, fifth_off_ten, forge, no_discounts, offer,
  offer_at, one_tier, pro, probe, quill, viewer,
}

with scenarios
with Keys, KeyChecks = callers.test_keys()

// Runs the real server beside an empty database. Its clock starts on 2027-03-01.
pub fn with_server(scene: fn()) { test_db.run(main, database.Migrations.steps, scene) }

// Each of these had run so many of the migrations in src/database.stet, and stored a row for each
// day's use. The comments name the first migration that it lacks.
pub table EarlierBuild  | migrations: Size {
  before_answer_numbers | 11  // add_contract_is_deleted, just before add_decision_answer_number
  before_leave_days     | 14  // add_review_leave_days
  before_seat_lists     | 15  // add_contract_has_seat_list
}

// Starts today's server on the database of an earlier build, which had stored `rows`.
pub fn after_upgrade(build: EarlierBuild, rows: Sql, scene: fn()) {
  test_db.run(main, database.Migrations.steps[..build.migrations], inserts: [rows], scene)
}

// ## People and leave

test "loading a person again updates them, and a batch that names one twice is refused" {
  with_server(() => {
    load("/people", [person("ann", "retail", "cards")])
    load("/people", [person("ann", "markets", "rates")])
    load("/people", [])
    twice = send("/people", [person("bo", "retail", "cards"), person("bo", "markets", "rates")])
    expect twice.status() == 400 and twice.text_at("field") == "items[1]"

    listing = admin().get("/people")
    expect listing.int_at("items.size") == 1 and listing.text_at("items.0.team") == "rates"
  })
}

test "leave is loaded, given an end and deleted" {
  with_server(() => {
    load("/people", [person("ann", "retail", "cards")])
    load("/leave", [leave("ann", "2027-01-04", none)])
    load("/leave", [leave("ann", "2027-01-04", "2027-01-04")])
    expect send("/leave", [leave("ann", "2027-01-04", "2027-01-03")]).status() == 400
    expect send("/leave", [leave("nobody", "2027-01-04", none)]).status() == 400
    expect admin().get("/leave").text_at("items.0.last_day") == "2027-01-04"

    expect admin().delete("/leave/ann/2027-01-04").status() == 204
    expect admin().get("/leave").int_at("items.size") == 0
  })
}

// ## Seats and usage

test "use that's sent twice is saved once, and a day can be taken back" {
  with_ann_and_bo(() => {
    path = "/contracts/forge/usage"
    load(path, [used("ann", "edit"), used("ann", "edit")])
    load(path, [used("ann", "edit"), used("ann", "edit", "2026-12-02")])
    expect send(path, [used("bo", "edit"), used("nobody", "edit")]).text_at("field") == "items[1]"
    expect stored_uses("forge") == 2

    expect admin().delete("{path}/2026-12-02").status() == 204
    expect stored_uses("forge") == 1
  })
}

// ## Lists

test "a window can't be backwards, or end after today" {
  with_server(() => {
    for (last_day, status) in [("2027-01-31", 400), ("2027-03-01", 201), ("2027-03-02", 400)] {
      expect open_review(Window { first_day: "2027-02-01", last_day }).status() == status
    }
  })
}

test "each lead sees the suggestions for their own team, and procurement sees none" {
  with_bank(() => {
    cards = add_lead("cards")
    expect actions(cards) == ["ann forge change_tier", "bo forge release_idle"]
    expect actions(cards, "?team=rates") == []
    expect actions(admin(), "?team=cards") == actions(cards)
    expect actions(add_lead("rates"))
      == ["cy forge release_duplicate", "cy quill keep", "di forge protected", "ed forge protected"]

    expect add_buyer().get("/reviews/1/people").status() == 403
    expect cards.get("/reviews/2/people").status() == 404
  })
}

test "two tools for one job are listed, even if both are needed" {
  with_bank(() => {
    load_use("forge", [used("cy", "debug")])
    expect actions(admin(), "?overlapping=true") == ["cy forge change_tier", "cy quill keep"]
    expect admin().get("/reviews/1/people").json_at("items.2.seats.0.overlaps_with") == `["quill"]`

    load_contract("quill", Contract { ..quill, job: "wiki" })
    expect actions(admin(), "?overlapping=true") == []
  })
}

test "once a duplicate is taken away, the tool that was kept still has to do its work" {
  with_bank(() => {
    load_contract("probe", probe)
    load_seats("probe", [seat("ann", "standard")])
    load_use("probe", [used("ann", "debug")])
    expect actions(admin(), "?team=cards")
      == ["ann forge keep", "ann probe release_duplicate", "bo forge release_idle"]

    load_seats("probe", [])
    expect actions(admin(), "?team=cards") == ["ann forge keep", "bo forge release_idle"]
  })
}

test "someone who has been moved to another tool for the same job isn't idle" {
  with_bank(() => {
    load_use("quill", [used("bo", "edit"), used("bo", "spell")])
    expect actions(admin(), "?team=cards") == ["ann forge change_tier", "bo forge change_tier"]
    expect admin().get("/reviews/1/people").json_at("items.1.seats.0.features_used") == `["edit"]`

    load_contract("quill", Contract { ..quill, job: "wiki" })
    expect actions(admin(), "?team=cards") == ["ann forge change_tier", "bo forge release_idle"]
  })
}

test "a former tool's work doesn't keep an idle seat if one that's in use can do it" {
  with_bank(() => {
    load_contract("probe", probe)
    load_seats("quill", [seat("bo", "standard")])
    load_use("probe", [used("bo", "edit")])
    expect actions(admin(), "?overlapping=true")
      == ["bo forge change_tier", "bo quill release_idle"]

    load_use("quill", [used("bo", "spell")])
    expect actions(admin(), "?overlapping=true") == ["bo forge release_idle", "bo quill keep"]
  })
}

test "of two cheaper tiers at one price, the first by name is suggested" {
  with_bank(() => {
    load_contract("forge", bank_forge.with_tier(Tier { ..basic(), name: "lite" }))
    expect admin().get("/reviews/1/people").json_at("items.0.seats.0.suggestion") == to_basic
  })
}

test "use counts on the window's first and last days, and not outside it" {
  with_bank(() => {
    load_use("forge", [used("ann", "debug", "2026-11-30"), used("bo", "debug", "2027-03-01")])
    expect actions(admin(), "?team=cards") == ["ann forge change_tier", "bo forge release_idle"]

    load_use("forge", [used("ann", "debug", "2026-12-01"), used("bo", "debug", "2027-02-28")])
    expect actions(admin(), "?team=cards") == ["ann forge keep", "bo forge keep"]
  })
}

test "a new seat or leave protects someone, even if it's loaded after the review opened" {
  with_bank(() => {
    reason = "items.1.seats.0.suggestion.reason"
    load_seats("forge", [seat("bo", "pro", "2027-02-20")])
    expect admin().get("/reviews/1/people").text_at(reason) == "new_seat"

    load("/leave", [leave("bo", "2027-03-01", "2027-09-01")])
    expect admin().get("/reviews/1/people").text_at(reason) == "on_leave"
  })
}

test "a window and a starter's days may be as long as their types allow" {
  with_bank(() => {
    window = Window { ..winter, first_day: "0001-01-01", starter_days: Int.max_value() }
    expect open_review(window).status() == 201
    load("/people", [person("bo", "retail", "cards", started_on: "0001-01-01")])
    listing = admin().get("/reviews/2/people")
    expect listing.text_at("items.1.seats.0.suggestion.reason") == "new_starter"
  })
}

test "a feature counts as used even if its name means something in a SQL array" {
  with_bank(() => {
    features: List<Text> = ["NULL", `a,"b"\{}`]
    load_use("forge", features.map(feature => used("bo", feature)))
    listing = admin().get("/reviews/1/people")
    expect listing.json_at("items.1.seats.0.features_used") == json.encode(features)
    expect listing.text_at("items.1.seats.0.suggestion.action") == "no_covering_tier"
  })
}

// ## Savings

test "procurement sees the savings by contract, department and month" {
  with_bank(() => {
    report = add_buyer().get("/reviews/1/savings")

    // One basic seat and two pro seats are left, and that's too few for the discount.
    expect report.json_at("contracts.0.tiers")
      == `[{"name":"basic","old_seats":2,"new_seats":1,"spare_seats":0},`
        + `{"name":"pro","old_seats":4,"new_seats":2,"spare_seats":0}]`
    expect report.json_at("contracts.0.old_price.total") == "1080.00"
    expect report.json_at("contracts.0.new_price.total") == "600.00"
    expect report.json_at("contracts.0.discount_lost") == "60.00"
    expect report.int_at("contracts.0.days_with_usage") == 1
    expect report.json_at("saving") == "480.00"

    expect report.json_at("by_department.0") == `{"department":"markets","saving":78.00}`
    expect report.json_at("by_department.1") == `{"department":"retail","saving":312.00}`
    expect report.json_at("by_department.2") == `{"department":null,"saving":90.00}`
    expect report.text_at("by_month.0.month") == "2027-06"
    expect report.json_at("by_month.0.by_department") == report.json_at("by_department")
    expect report.json_at("by_month.1.saving") == "0.00"

    expect add_lead("cards").get("/reviews/1/savings").status() == 403
  })
}

test "a contested change saves nothing, and a pending one isn't counted as confirmed" {
  with_bank(() => {
    confirmed = "/reviews/1/savings?counting=confirmed"
    expect admin().get(confirmed).json_at("saving") == "90.00"

    answers = [answer("ann", to_basic, "confirmed"), answer("bo", release_idle, "contested")]
    decide(add_lead("cards"), answers)
    expect admin().get(confirmed).json_at("saving") == "225.00"

    report = admin().get("/reviews/1/savings")
    expect report.json_at("saving") == "230.00"
    expect report.json_at("contracts.0.changes") == `{"pending":1,"confirmed":1,"contested":1}`
  })
}

// ## Contracts with no recorded use

test "a seat is protected until its contract has someone's use in the window" {
  with_one_seat(() => {
    load_contract("forge", forge([basic(), pro(seats: 3)]))
    for day in ["2026-09-30", "2027-01-01"] {
      load_use("forge", [used("ann", "edit", day)])
      expect listed("ann", "forge", "suggestion") == no_usage_data
      expect reported("forge", "saving") == "500.00"
      expect reported("forge", "by_department") == `[{"department":null,"saving":500.00}]`
    }

    for day in ["2026-10-01", "2026-12-31"] {
      load_use("forge", [used("bob", "edit", day)])
      expect listed("ann", "forge", "suggestion") == release_idle
      expect reported("forge", "saving") == "750.00"

      expect admin().delete("/contracts/forge/usage/{day}").status() == 204
      expect listed("ann", "forge", "suggestion") == no_usage_data
    }
  })
}

test "a seat is protected though it takes over a former tool's work" {
  with_one_seat(() => {
    load_use("anvil", [used("ann", "edit")])
    expect listed("ann", "forge", "suggestion") == no_usage_data
    expect listed("ann", "forge", "features_used") == `["edit"]`
    expect reported("forge", "saving") == "0.00"
  })
}

// ## Free tiers

test "a free tier doesn't fill a minimum" {
  free = Tier { ..viewer(), name: "free" }
  paid = Tier { ..pro(seats: 100), features: ["view", "edit"] }
  with_one_seat(() => {
    load_contract("forge", Contract { ..forge([free, paid]), minimum_seats: 100 })
    load_use("forge", [used("ann", "view")])
    expect listed("ann", "forge", "suggestion") == `{"action":"change_tier","tier":"free"}`
    expect reported("forge", "new_price.seats") == "1"
      and reported("forge", "new_price.billed_seats") == "100"
    expect reported("forge", "new_price.total") == "25000.00"
      and reported("forge", "saving") == "0.00"
  })
}

test "free seats aren't billed, and don't earn a discount" {
  with_one_seat(() => {
    tiers: List<Tier> = [basic(), pro(seats: 4), viewer(seats: 10)]
    load_contract("forge", Contract { ..bank_forge, tiers })
    load_use("forge", [used("ann", "debug")])
    expect reported("forge", "old_price.seats") == "14"
      and reported("forge", "old_price.billed_seats") == "4"
    expect reported("forge", "old_price.discount") == "0.00"
      and reported("forge", "old_price.total") == "1000.00"
    expect reported("forge", "new_price.total") == "450.00"
      and reported("forge", "saving") == "550.00"
  })
}

// ## Spare seats

test "spare seats keep a discount, whether the seats that go are idle or unheld" {
  with_ten_seats(() => {
    expect order("forge") == "basic 0+2, pro 8+0: 1760.00"
      and reported("forge", "new_price.seats") == "10"
    expect total_saving() == "240.00"
      and by_department() == "markets 120.00, retail 120.00, none 0.00"
    expect reported("forge", "has_offer") == "false"
    expect reported("forge", "vendor_increase") == "0.00"
      and reported("forge", "discount_lost") == "0.00"

    load_seats("forge", seats_at("pro", debuggers()))
    expect order("forge") == "basic 0+2, pro 8+0: 1760.00"
    expect total_saving() == "240.00" and by_department() == "none 240.00"
  })
}

test "there are no spare seats if the minimum spend would be due anyway" {
  with_ten_seats(() => {
    load_contract("forge", Contract { ..ten_seat_forge, minimum_spend: 2000 })
    expect order("forge") == "basic 0+0, pro 8+0: 2000.00"
      and reported("forge", "new_price.seats") == "8"
    expect reported("forge", "saving") == "0.00" and reported("forge", "discount_lost") == "400.00"
  })
}

fn add_free_viewer() {
  load_contract("forge", Contract { ..ten_seat_forge.with_tier(viewer()), minimum_seats: 9 })
}

test "spare seats fill a shortfall, and aren't in a free tier" {
  with_ten_seats(() => {
    add_free_viewer()
    expect order("forge") == "viewer 0+0, basic 0+2, pro 8+0: 1760.00"
      and reported("forge", "saving") == "240.00"
  })
}

// ## Offers

// Replies that show all that's stored about contracts and offers, and what comes of it.
fn everything() -> List<Text> {
  ["/contracts", "/reviews/1/savings"].map(path => admin().get(path).body)
}

const gold = Tier { name: "gold", price: 900 }

test "an offer is set, shown beside today's price, replaced whole and withdrawn" {
  with_ten_seats(() => {
    (buyer, before) = (add_buyer(), everything())
    expect not has_offer()
    expect buyer.put(offer_path, Offer { ..offer, minimum_spend: 5 }.body()).status() == 204
    listing = buyer.get("/contracts")
    expect listing.json_at("items.0.price.total") == "2000.00"
    expect listing.json_at("items.0.offer")
      == `{"tiers":[{"name":"basic","price":110.00},{"name":"pro","price":275.00}],`
        + `"minimum_seats":0,"minimum_spend":5.00,"discounts":[{"from_seats":10,"percent":20.00}]}`
    expect listing.body.replace(`,"offer":` + listing.json_at("items.0.offer"), "") == before[0]

    set_offer("forge", Offer {
      tiers: offer_at([("basic", 1), ("pro", 0)]).tiers,
      minimum_seats: 9,
    })

    expect buyer.get("/contracts").json_at("items.0.offer")
      == `{"tiers":[{"name":"pro","price":0.00},{"name":"basic","price":1.00}],`
        + `"minimum_seats":9,"minimum_spend":0.00,"discounts":[]}`

    expect buyer.delete(offer_path).status() == 204 and everything() == before
    expect buyer.delete(offer_path).status() == 404
  })
}

test "an offer that makes no sense, or is a lead's, is refused and changes nothing" {
  refused = [
    offer_at([]),
    offer_at([("pro", 275)]),
    offer_at([("pro", 110), ("pro", 275)]),
    offer_at([("pro", 275), ("basic", 110), ("pro", 275)]),
    offer_at([("gold", 900), ("basic", 110), ("pro", 275)]),
    offer_at([("basic", -1), ("pro", 275)]),
    offer_at([("basic", 1000000.01), ("pro", 275)]),
    Offer { ..offer, minimum_seats: 1_000_001 },
    Offer { ..offer, discounts: [fifth_off_ten, Discount { from_seats: 10, percent: 30 }] },
    Offer { ..offer, discounts: [fifth_off_ten, Discount { from_seats: 2, percent: 30 }] },
  ]

  with_features =
    `{"tiers":[{"name":"basic","price":110,"features":["edit"]},{"name":"pro","price":275}]}`
  bodies = refused.map(each => each.body()) + [with_features]
  with_ten_seats(() => {
    set_offer("forge", offer)
    (lead, before) = (add_lead("cards"), everything())
    for body in bodies { expect admin().put(offer_path, body).status() == 400 }

    expect lead.put(offer_path, offer_at([("basic", 1), ("pro", 275)]).body()).status() == 403
    expect lead.delete(offer_path).status() == 403
    expect admin().put("/contracts/nothing/offer", offer.body()).status() == 404
    expect admin().delete("/contracts/nothing/offer").status() == 404
    expect everything() == before
  })
}

test "a contract keeps its offer and its tiers until it's loaded with another date" {
  with_ten_seats(() => {
    set_offer("forge", offer)
    before = everything()
    no_basic = Contract { ..ten_seat_forge, tiers: [pro(seats: 10)] }
    no_pro = Contract { ..ten_seat_forge, tiers: [basic(), Tier { ..pro(seats: 10), name: "max" }] }
    for contract in [ten_seat_forge.with_tier(gold), no_basic, no_pro] {
      reply = send_contract("forge", contract)
      expect reply.status() == 409 and reply.text_at("code") == "has_offer"
    }

    expect send_contract("forge", Contract { ..no_pro, renews_on: "2028-06-30" }).text_at("code")
      == "tier_held"
    expect admin().delete("/contracts/forge").text_at("code") == "tier_held"
    expect everything() == before
    load_contract("forge", ten_seat_forge)
    load_contract("quill", quill)
    expect admin().delete("/contracts/quill").status() == 204
    expect everything() == before

    load_contract("forge", Contract { ..ten_seat_forge, renews_on: "2028-06-30" })
    expect not has_offer() and reported("forge", "saving") == "240.00"
    expect admin().delete(offer_path).status() == 404

    set_offer("forge", offer)
    load_contract("forge", ten_seat_forge.with_tier(gold))
    expect not has_offer()
  })
}

test "a deleted contract can't have an offer, and its old one doesn't come back with it" {
  with_ten_seats(() => {
    set_offer("forge", offer)
    load_seats("forge", [])
    expect admin().delete("/contracts/forge").status() == 204
    expect admin().put(offer_path, offer.body()).status() == 404
    expect admin().delete(offer_path).status() == 404

    load_contract("forge", ten_seat_forge)
    expect not has_offer()
  })
}

test "when an offer is set as its contract gains a tier, just one of them is accepted" {
  with_one_seat(() => {
    statuses = simulate(only: [], () => tasks.map_index(2, at => match at {
      0 => admin().put(offer_path, offer.body()).status()
      else => send_contract("forge", forge([gold, basic(), pro(seats: 1)])).status()
    }))

    expect statuses == [204, 409] or statuses == [400, 204]
    expect has_offer() == (statuses[0] == 204)
    expect admin().get("/reviews/1/savings").contains("gold") == (statuses[1] == 204)
  })
}

test "of two offers that are set at once one stands whole, and none outlasts a deletion" {
  with_one_seat(() => {
    var outcomes = List<List<Text>>()
    expect admin().delete("/contracts/anvil").status() == 204
    for terms in [offer, no_discounts] {
      set_offer("forge", terms)
      outcomes.push(everything())
    }

    expect admin().delete(offer_path).status() == 204
    load_contract("anvil", anvil)
    statuses = simulate(only: [], () => tasks.map_index(4, at => match at {
      0 => admin().put(offer_path, offer.body()).status()
      1 => admin().put(offer_path, no_discounts.body()).status()
      2 => admin().delete("/contracts/anvil").status()
      else => admin().put("/contracts/anvil/offer", offer_at([("standard", 50)]).body()).status()
    }))

    expect statuses[..3] == [204, 204, 204] and statuses[3] is 204 | 404
    expect outcomes.has(everything()) and test_db.rows("select * from offer").size == 1
  })
}

// ## Renewal terms

// The vendor's increase for each contract, for each month and for the whole report.
fn increases() -> List<Text> {
  report = admin().get("/reviews/1/savings")
  parts = ["contracts", "by_month"].flat_map(list => {
    List.filled_by(report.int_at("{list}.size"), at => "{list}.{at}.vendor_increase")
  })

  parts.map(path => report.json_at(path)) + [report.json_at("vendor_increase")]
}

test "the order is priced on the offer, under either way of counting" {
  with_ten_seats(() => {
    old_price = reported("forge", "old_price")
    set_offer("forge", offer)
    expect order("forge") == "basic 0+2, pro 8+0: 1936.00"
      and reported("forge", "old_price") == old_price
    expect reported("forge", "has_offer") == "true"
      and increases() == ["200.00", "200.00", "200.00"]
    expect total_saving() == "64.00"
      and by_department() == "markets 132.00, retail 132.00, none -200.00"

    decide(add_lead("cards"), [answer("ann", release_idle, "contested")])
    expect order("forge") == "basic 0+1, pro 9+0: 2068.00"
    expect total_saving() == "-68.00" and by_department() == "markets 132.00, none -200.00"
    expect order("forge", :confirmed) == "basic 0+0, pro 10+0: 2200.00"
    expect total_saving(counting: :confirmed) == "-200.00"
    expect by_department(:confirmed) == "none -200.00"
  })
}

test "a discount that an offer leaves out is lost, at today's rate" {
  with_ten_seats(() => {
    set_offer("forge", offer)
    set_offer("forge", no_discounts)
    expect order("forge") == "basic 0+0, pro 8+0: 2310.00"
      and reported("forge", "discount_lost") == "462.00"
    expect reported("forge", "new_price.seats") == "8"
      and reported("forge", "new_price.billed_seats") == "9"
    expect reported("forge", "vendor_increase") == "750.00"
    expect total_saving() == "-310.00"
      and by_department() == "markets 220.00, retail 220.00, none -750.00"
  })
}

test "an increase is for the seats that are paid for, with no spare ones, and can be negative" {
  with_ten_seats(() => {
    set_offer("forge", Offer { ..offer, discounts: [Discount { from_seats: 11, percent: 20 }] })
    expect order("forge") == "basic 0+3, pro 8+0: 2024.00"
    for (id, renews_on) in [("quill", "2027-09-01"), ("wren", "2027-06-01")] {
      load_contract(id, Contract { ..quill, renews_on })
      set_offer(id, offer_at([("standard", 50)]))
    }

    expect increases() == ["750.00", "-9.99", "-9.99", "740.01", "-9.99", "730.02"]
  })
}

test "an offer decides which tiers are free" {
  with_ten_seats(() => {
    add_free_viewer()
    set_offer("forge", offer_at([("viewer", 10), ("basic", 100), ("pro", 250)]))
    expect order("forge") == "viewer 0+2, basic 0+0, pro 8+0: 1616.00"
      and reported("forge", "saving") == "384.00"

    set_offer("forge", offer_at([("viewer", 0), ("basic", 0), ("pro", 250)]))
    expect order("forge") == "viewer 0+0, basic 0+0, pro 8+0: 2000.00"
  })
}

test "of tiers that an offer prices alike, the first by name is suggested and has the spare seats" {
  with_ten_seats(() => {
    load_contract("forge", ten_seat_forge.with_tier(Tier { ..basic(), name: "lite", price: 50 }))
    load_use("forge", [used("ann", "edit")])
    expect order("forge") == "lite 1+1, basic 0+0, pro 8+0: 1680.00"

    set_offer("forge", offer_at([("lite", 100), ("basic", 100), ("pro", 250)]))
    expect listed("ann", "forge", "suggestion") == to_basic
    expect order("forge") == "lite 0+0, basic 1+1, pro 8+0: 1760.00"
  })
}

test "an offer decides which duplicate goes, and is for its own contract only" {
  with_one_seat(() => {
    load_seats("anvil", [seat("ann", "standard")])
    for id in ["anvil", "forge"] { load_use(id, [used("ann", "edit")]) }
    expect actions(admin()) == ["ann anvil keep", "ann forge release_duplicate"]

    set_offer("anvil", offer_at([("standard", 101)]))
    expect actions(admin()) == ["ann anvil release_duplicate", "ann forge change_tier"]

    set_offer("forge", offer)
    expect actions(admin()) == ["ann anvil keep", "ann forge release_duplicate"]
  })
}

test "an offer's tiers have the features that their contract was last loaded with" {
  with_ten_seats(() => {
    load_use("forge", [used("ann", "edit")])
    set_offer("forge", offer)
    expect listed("ann", "forge", "suggestion") == to_basic
    tiers: List<Tier> = [Tier { ..basic(), features: ["view"] }, pro(seats: 10)]
    load_contract("forge", Contract { ..ten_seat_forge, tiers })
    expect has_offer() and listed("ann", "forge", "suggestion") == keep
  })
}

// ## How much leave protects a seat

// Today is 2027-01-08, and the review's `leave_days` is 20. Only Cy used their seat.
fn with_two_unused_seats(scene: fn()) {
  with_trio(Window { ..last_quarter, leave_days: 20 }, () => {
    scenarios.move_clock(scenarios.day * -52)
    give_trio_pro(debugging: ["cy"])
    scene()
  })
}

// For each person's first seat, the reason that it's protected, or else its action.
fn outcomes(review_id: Int = 1) -> List<Text> {
  listing = json.parse(admin().get("/reviews/{review_id}/people").body)
  listing.at("items").items().map(holder => {
    suggestion = holder.at("seats").item(0).at("suggestion")
    suggestion.at("reason").opt_text() else suggestion.at("action").text()
  })
}

fn load_holiday_and_long_leave() {
  load("/leave", [
    leave("ann", "2026-11-02", "2026-11-06"),
    leave("bob", "2026-10-05", "2026-11-30"),
  ])
}

test "each review has its own leave_days, which is 1 unless it's given" {
  with_two_unused_seats(() => {
    load_holiday_and_long_leave()
    expect outcomes() == ["release_idle", "on_leave", "keep"] and total_saving() == "250.00"

    expect open_review(last_quarter).int_at("window.leave_days") == 1
    expect outcomes(2) == ["on_leave", "on_leave", "keep"] and total_saving(2) == "0.00"
    expect total_saving(1) == "250.00"

    most = Int.max_value()
    expect open_review(Window { ..last_quarter, leave_days: most }).int_at("window.leave_days")
      == most
    expect outcomes(3) == ["release_idle", "release_idle", "keep"]

    listing = admin().get("/reviews")
    expect [0, 1, 2].map(at => listing.int_at("items.{at}.window.leave_days")) == [most, 1, 20]
  })
}

test "leave_days has to be a whole number of at least 1" {
  with_server(() => {
    for leave_days in ["0", "-1", "2.5", "null", "true", `"20"`] {
      body = `{"first_day":"2026-10-01","last_day":"2026-12-31","leave_days":` + leave_days + "}"
      expect admin().post("/reviews", body).status() == 400
    }

    expect admin().get("/reviews").int_at("items.size") == 0
    expect open_review(Window { ..last_quarter, leave_days: 1 }).status() == 201
  })
}

test "exactly leave_days of leave protect a seat, and a day less doesn't" {
  with_two_unused_seats(() => {
    load("/leave", [
      leave("ann", "2026-11-02", "2026-11-21"),
      leave("bob", "2026-11-02", "2026-11-20"),
    ])
    expect outcomes() == ["on_leave", "release_idle", "keep"]
  })
}

test "separate spells of leave add up, and a day in two of them counts once" {
  with_two_unused_seats(() => {
    load("/leave", [
      leave("ann", "2026-10-05", "2026-10-14"),
      leave("ann", "2026-12-07", "2026-12-16"),
      leave("bob", "2026-11-02", "2026-11-13"),
      leave("bob", "2026-11-09", "2026-11-20"),
    ])

    expect outcomes() == ["on_leave", "release_idle", "keep"]
  })
}

test "leave before the window doesn't count, and leave since it does" {
  with_two_unused_seats(() => {
    load("/leave", [
      leave("ann", "2026-06-01", "2026-10-19"),
      leave("bob", "2026-12-17", "2027-01-05"),
    ])
    expect outcomes() == ["release_idle", "on_leave", "keep"]
  })
}

test "with too little leave, another reason still protects a seat" {
  with_two_unused_seats(() => {
    load("/leave", ["ann", "bob"].map(id => leave(id, "2026-11-02", "2026-11-06")))
    load("/people", [person("ann", "retail", "cards", started_on: "2026-10-15")])
    seats = [seat("ann", "pro"), seat("bob", "pro", "2026-10-15"), seat("cy", "pro")]
    load_seats("forge", seats)
    expect outcomes() == ["new_starter", "new_seat", "keep"] and total_saving() == "0.00"
  })
}

test "a confirmed release lapses when more leave is loaded, until that's taken back" {
  with_two_unused_seats(() => {
    load_holiday_and_long_leave()
    (lead, answers) = (add_lead("cards"), [answer("ann", release_idle, "confirmed")])
    decide(lead, answers)
    expect total_saving(counting: :confirmed) == "250.00"

    load("/leave", [leave("ann", "2026-12-07", "2026-12-21")])
    expect outcomes() == ["on_leave", "on_leave", "keep"] and decided() == []
    expect total_saving() == "0.00" and total_saving(counting: :confirmed) == "0.00"
    expect send_answers(lead, answers).status() == 409

    expect admin().delete("/leave/ann/2026-12-07").status() == 204
    expect decided() == ["ann confirmed"]
    expect total_saving() == "250.00" and total_saving(counting: :confirmed) == "250.00"
  })
}

test "nobody is idle while they're on leave, however little they've had" {
  with_two_unused_seats(() => {
    load("/leave", [leave("ann", "2027-01-08", "2027-01-08"), leave("bob", "2027-01-09", none)])
    expect outcomes() == ["on_leave", "release_idle", "keep"]

    scenarios.move_clock(scenarios.day)
    expect outcomes() == ["release_idle", "on_leave", "keep"]
  })
}

const review_with_one_day_off: Sql = """
  insert into contract values ('forge', 'Forge', 'editor', '2027-06-30', 0, 0);
  insert into tier values ('forge', 'pro', 250, 3, array['edit']);
  insert into person select id, id, 'retail', 'cards', '2020-01-01'
    from unnest(array['ann', 'bob', 'cy']) id;
  insert into seat select 'forge', id, 'pro' from person;
  insert into usage values ('forge', 'cy', '2026-12-01', 'edit');
  insert into leave values ('ann', '2026-11-02', '2026-11-02');
  insert into review (first_day, last_day, starter_days) values ('2026-10-01', '2026-12-31', 90)
  """

test "one day of leave protects a seat in a review that an earlier build opened" {
  after_upgrade(:before_leave_days, review_with_one_day_off, () => {
    expect admin().get("/reviews").int_at("items.0.window.leave_days") == 1
    expect outcomes() == ["on_leave", "release_idle", "keep"] and total_saving() == "250.00"
  })
}

// ## Use over the years

// These are at the ends of years, leap years and the calendar, and a year apart.
const edge_days: List<Text> = [
  "0001-01-01", "2023-12-31", "2024-01-01", "2024-02-29", "2024-12-30", "2024-12-31", "2025-01-01",
  "2025-12-31", "2026-01-01", "2026-01-02", "2026-12-31", "2027-01-01", "9999-12-31",
]

data Use { person_id: Text, feature: Text, day: Text }

// Checks a new review of the trio's Forge seats against a plain list of their use.
fn check_window(first_day: Str, last_day: Str, uses: [Use]) {
  path = "/reviews/{open_review(Window { first_day, last_day }).int_at("id")}"
  inside = uses.filter(use => first_day <= use.day <= last_day)
  listing = admin().get("{path}/people")
  for at, id in trio {
    features = Set.of(inside.filter(use => use.person_id == id).map(use => use.feature))
    expect listing.json_at("items.{at}.seats.0.features_used")
      == json.encode(features.keys().sorted())
    expect (listing.json_at("items.{at}.seats.0.suggestion") == no_usage_data) == inside.is_empty()
  }

  expect admin().get("{path}/savings").int_at("contracts.0.days_with_usage")
    == Set.of(inside.map(use => use.day)).size
}

test "a window has just its own days' use, however that was loaded and taken back" (seed: u64) {
  set_time_limit(5m)
  with_trio(() => {
    give_trio_pro(debugging: [])
    var uses = List<Use>(), rng = random.new(seed)
    for _ in 0..8 {
      added = List.filled_by(rng.below(6), _ => Use {
        person_id: trio[rng.below(3)],
        feature: if rng.below(2) == 0 { "edit" } else { "debug" },
        day: edge_days[rng.below(edge_days.size)],
      })

      load_use("forge", added.map(use => used(use.person_id, use.feature, use.day)))
      uses.extend(added)

      day = edge_days[rng.below(edge_days.size)]
      status = admin().delete("/contracts/forge/usage/{day}").status()
      expect status == if uses.any(use => use.day == day) { 204 } else { 404 }
      uses.retain(use => use.day != day)

      ends = List.filled_by(2, _ => edge_days[rng.below(edge_days.size - 1)]).sorted()
      check_window(ends[0], ends[1], uses)
    }
  })
}

// Everyone used `edit` on each edge day, and a feature that's named after it.
const use_by_day: Sql = """
  insert into contract values ('forge', 'Forge', 'editor', '2027-06-30', 0, 0);
  insert into tier values ('forge', 'pro', 250, 3, array['edit']);
  insert into person select id, id, 'retail', 'cards', '2020-01-01'
    from unnest(array['ann', 'bob', 'cy']) id;
  insert into seat select 'forge', id, 'pro' from person;
  insert into usage select 'forge', id, day::date, feature
    from person, unnest(array[
      '0001-01-01', '2023-12-31', '2024-01-01', '2024-02-29', '2024-12-30', '2024-12-31',
      '2025-01-01', '2025-12-31', '2026-01-01', '2026-01-02', '2026-12-31', '2027-01-01',
      '9999-12-31']) day, unnest(array['edit', day]) feature
  """

test "use that an earlier build stored keeps its days" {
  uses = edge_days.flat_map(day => trio.flat_map(person_id => {
    [Use { person_id, feature: "edit", day }, Use { person_id, feature: day, day }]
  }))

  after_upgrade(:before_seat_lists, use_by_day, () => {
    expect stored_uses("forge") == uses.size
    for day in edge_days[..edge_days.size - 1] { check_window(day, day, uses) }
    check_window("2024-01-02", "2026-01-01", uses)
    check_window("2024-03-01", "2024-12-29", uses)

    expect admin().delete("/contracts/forge/usage/2024-12-31").status() == 204
    check_window("0001-01-01", "2027-01-01", uses.filter(use => use.day != "2024-12-31"))
  })
}

test "loads of the same people's use on different days are all kept when they race" {
  with_trio(() => {
    give_trio_pro(debugging: [])
    days: List<Text> = ["2026-12-01", "2026-12-02", "2026-12-03"]
    statuses = simulate(only: [], () => tasks.map_index(days.size, at => {
      send("/contracts/forge/usage", trio.map(id => used(id, "edit", days[at]))).status()
    }))

    expect statuses == [204, 204, 204]
    expect stored_uses("forge") == 9 and reported("forge", "days_with_usage") == "3"
  })
}

test "when a day is taken back as it's loaded, the load is kept whole or not at all" {
  loaded: List<Text> = each(["ann"], ["bob"], ["ann", "bob"])
  with_trio(() => {
    give_trio_pro(debugging: ["ann", "cy"])
    _ = simulate(only: [], () => tasks.map_index(2, at => match at {
      0 => load_use("forge", loaded.map(id => used(id, "debug")))
      else => expect admin().delete("/contracts/forge/usage/2026-12-01").status() == 204
    }))

    kept: List<Text> = if stored_uses("forge") == 0 { [] } else { loaded }
    uses = kept.map(person_id => Use { person_id, feature: "debug", day: "2026-12-01" })
    check_window("2026-10-01", "2026-12-31", uses)
  })
}

// ## Query options

test "an option that a route doesn't take is refused, and the others work" {
  with_trio(() => {
    give_trio_pro(debugging: trio)
    refusal = admin().delete("/contracts/forge/usage/2026-12-01?person_id=bob")
    expect refusal.status() == 400 and refusal.text_at("field") == "person_id"
    expect actions(admin()) == trio.map(id => "{id} forge keep")

    expect send("/people?dry_run=true", [person("di", "retail", "cards")]).status() == 400
    expect admin().get("/people").int_at("items.size") == 3
    for option in ["countng=confirmed", "team=cards"] {
      expect admin().get("/reviews/1/savings?{option}").status() == 400
    }

    path = "/reviews/1/people?team=cards&overlapping=false&limit=1"
    next = admin().get(path).text_at("next")
    expect admin().get("{path}&after={next}").text_at("items.0.person.id") == "bob"
    expect anonymous().get("/healthz?x=1").status() == 200
  })
}

// A request that works once the bank is loaded, and the options that its route takes.
data Call { method: Text, path: Text, body: Text = "", takes: List<Text> = [] }

fn every_route() -> List<Call> {
  paging: List<Text> = ["after", "limit"]
  decisions = batch_of([answer("ann", to_basic, "confirmed")])
  pages = ["/accounts", "/people", "/leave", "/contracts/forge/seats", "/reviews"]
  pages.map(path => Call { method: "GET", path, takes: paging }) + [
    Call { method: "GET", path: "/reviews/1/people", takes: paging + ["team", "overlapping"] },
    Call { method: "GET", path: "/reviews/1/savings", takes: ["counting"] },
    Call { method: "HEAD", path: "/reviews/1/savings", takes: ["counting"] },
    Call { method: "GET", path: "/contracts" },
    Call { method: "POST", path: "/reviews/1/decisions", body: decisions },
    Call { method: "POST", path: "/reviews", body: json.encode(last_quarter) },
    Call { method: "POST", path: "/accounts", body: `{"name":"Al","role":"admin"}` },
    Call { method: "POST", path: "/accounts/2/token" },
    Call { method: "DELETE", path: "/accounts/2/token" },
    Call { method: "POST", path: "/people", body: batch_of([person("al", "risk", "risk")]) },
    Call { method: "POST", path: "/leave", body: batch_of([leave("al", "2027-01-04", none)]) },
    Call { method: "DELETE", path: "/leave/al/2027-01-04" },
    Call { method: "PUT", path: offer_path, body: offer.body() },
    Call { method: "DELETE", path: offer_path },
    Call { method: "PUT", path: "/contracts/probe", body: probe.body() },
    Call { method: "PUT", path: "/contracts/probe/seats", body: batch_of([]) },
    Call { method: "POST", path: "/contracts/probe/usage", body: batch_of([used("al", "x")]) },
    Call { method: "DELETE", path: "/contracts/probe/usage/2026-12-01" },
    Call { method: "DELETE", path: "/contracts/probe" },
  ]
}

// Every row of every table.
fn all_rows() -> List<List<Text?>> {
  test_db.rows("""
    select query_to_xml('select * from ' || tablename, true, false, '')::text
    from pg_tables where schemaname = 'public' order by tablename
    """)
}

test "each route refuses every option but its own, and then changes nothing" {
  set_time_limit(5m)
  known = ["after=", "limit=1", "team=cards", "overlapping=true", "counting=confirmed"]
  unknown = ["id=1", "dry_run", "Limit=1", "limit%20=1", "limit[]=1", "=1", "%FF"]
  with_bank(() => {
    lead = add_lead("cards")
    for call in every_route() {
      client = if call.path.ends_with("decisions") { lead } else { admin() }
      own = known.filter(option => call.takes.has(option.cut('=').0))
      before = all_rows()
      for option in known.filter(each => not own.has(each)) + unknown[..] {
        query = (own + [option]).join("&")
        expect client.call(call.method, "{call.path}?{query}", call.body).status() == 400
      }

      expect all_rows() == before
      expect anonymous().call(call.method, "{call.path}?id=1", call.body).status() == 401
      expect client.call(call.method, "{call.path}?{own.join("&")}", call.body).status() < 300
    }
  })
}

// ## Names

test "a name can't be loaded with an invisible space at either end, but can have one inside" {
  with_one_seat(() => {
    two = send("/people", [person("cy", "retail", "cards"), person("di", "retail", "cards\u{A0}")])
    expect two.status() == 400 and two.text_at("field") == "items[1].team"
    expect admin().get("/people").int_at("items.size") == 2

    expect send("/contracts/forge/usage", [used("ann", "\u{FEFF}edit")]).status() == 400
    load("/people", [person("cy", "retail", "credit\u{A0}cards")])
  })
}

// A method, a path and a body for each field that loads a name, which goes in place of NAME.
fn loads_of_names() -> List<(Text, Text, Text)> {
  [
    ("POST", "/accounts", `{"name":"NAME","role":"admin"}`),
    ("POST", "/accounts", `{"name":"Lee","role":"lead","team":"NAME"}`),
    ("PUT", "/contracts/quill", Contract { ..quill, product: "NAME" }.body()),
    ("PUT", "/contracts/quill", Contract { ..quill, job: "NAME" }.body()),
    ("PUT", "/contracts/quill", one_tier("Quill", 59.99, ["edit", "NAME"]).body()),
    (
      "PUT",
      "/contracts/quill",
      Contract { ..quill, tiers: [Tier { ..basic(), name: "NAME" }] }.body(),
    ),
    ("PUT", "/contracts/quill/seats", batch_of([seat("ann", "NAME")])),
    ("POST", "/contracts/forge/usage", batch_of([used("ann", "NAME")])),
    ("POST", "/people", batch_of([person("cy", "retail", "cards").replace("cy Doe", "NAME")])),
    ("POST", "/people", batch_of([person("cy", "NAME", "cards")])),
    ("POST", "/people", batch_of([person("cy", "retail", "NAME")])),
  ]
}

// Unicode's White_Space, and then the two of no width.
const space_codes: Str = `
  0009 000A 000B 000C 000D 0020 0085 00A0 1680 2000 2001 2002 2003 2004 2005 2006 2007 2008 2009
  200A 2028 2029 202F 205F 3000 200B FEFF
  `

test "each name that's loaded is refused for any space at either end, just as for a plain one" {
  with_one_seat(() => {
    for (method, path, body) in loads_of_names() {
      plain = admin().call(method, path, body.replace("NAME", "x "))
      expect plain.contains("no space at either end")
      for code in space_codes.words() {
        for name in ["x\\u{code}", "\\u{code}x"] {
          reply = admin().call(method, path, body.replace("NAME", name))
          expect reply.status() == 400 and reply.body == plain.body
        }
      }

      // U+200C isn't a space, and the last byte of à is that of U+00A0.
      expect admin().call(method, path, body.replace("NAME", "\u{200C}\u{A0}à")).status() < 300
    }
  })
}

// Every name ends in a no-break space, as earlier builds allowed.
const spaced_names: Sql = """
  insert into account (name, role, team) values ('Lee' || chr(160), 'lead', 'cards' || chr(160));
  insert into contract
    values ('forge', 'Forge' || chr(160), 'editor' || chr(160), '2027-06-30', 0, 0);
  insert into tier values
    ('forge', 'basic', 50, 0, array['edit']),
    ('forge', 'basic' || chr(160), 100, 0, array['edit' || chr(160)]),
    ('forge', 'pro' || chr(160), 250, 1, array['edit' || chr(160)]);
  insert into person
    values ('ann', 'Ann' || chr(160), 'retail' || chr(160), 'cards' || chr(160), '2020-01-01');
  insert into seat values ('forge', 'ann', 'pro' || chr(160));
  insert into usage values ('forge', 'ann', '2026-12-01', 'edit' || chr(160))
  """

test "names that were stored with such a space still work in lists, decisions, offers and reports" {
  after_upgrade(:before_seat_lists, spaced_names, () => {
    open_first_review(winter)
    for path in ["/accounts", "/people", "/contracts", "/contracts/forge/seats"] {
      listing = admin().get(path)
      expect listing.status() == 200 and listing.contains("\u{A0}")
    }

    lead = callers.client_for("lee", 2)
    expect actions(lead) == ["ann forge change_tier"]
    expect actions(admin(), "?team=cards%C2%A0") == actions(lead)
    expect actions(add_lead("cards")) == []
    expect reported("forge", "by_department.0")
      == "\{\"department\":\"retail\u{A0}\",\"saving\":150.00}"

    to_spaced_basic = json.object().put("action", "change_tier").put("tier", "basic\u{A0}").finish()
    decide(lead, [answer("ann", to_spaced_basic, "contested", "pro\u{A0}")])
    expect reported("forge", "saving") == "0.00"

    set_offer("forge", offer_at([("basic", 50), ("basic\u{A0}", 100), ("pro\u{A0}", 240)]))
    expect reported("forge", "saving") == "10.00"
  })
}

// ## Faults and access

test "whatever fails while an offer is replaced, it's the old one or the new one" {
  set_time_limit(5m)
  with_server(() => {
    load_contract("forge", ten_seat_forge)
    set_offer("forge", no_discounts)
    after = admin().get("/contracts").body
    set_offer("forge", offer)
    before = admin().get("/contracts").body

    reply = simulate(() => admin().put(offer_path, no_discounts.body()))
    stored = admin().get("/contracts").body
    expect stored == after or (stored == before and reply.end is not :status(204))
  })
}

// A team with contracts of its own, whose lead has answered each kind of change. The spare
// contract is put back, so that the test can repeat the request that deletes it.
fn set_up_team(name: Str) -> Customer {
  (lead, buyer) = (add_lead(name), add_buyer())
  (id, tester, writer) = ("{name}-developer", "{name}-tester", "{name}-writer")

  // `never_sees` only looks for values of 8 bytes or more.
  tiers: List<Tier> = [basic(seats: 2), Tier { ..pro(seats: 4), price: 98765.43 }]
  load_contract(name, Contract { ..bank_forge, tiers })
  load_contract("{name}-quill", quill)
  spare = Contract { ..bank_forge, minimum_seats: none, minimum_spend: 3 }
  load_contract("{name}-spare", spare)
  expect admin().delete("/contracts/{name}-spare").status() == 204
  load_contract("{name}-spare", spare)
  expect admin().post("/accounts", `{"name":"Al","role":"admin"}`).status() == 201

  path = "/contracts/{name}/offer"
  terms = Offer { ..offer, tiers: offer_at([("basic", 110), ("pro", 87654.32)]).tiers }
  expect buyer.put(path, terms.body()).status() == 204 and buyer.delete(path).status() == 204
  expect buyer.put(path, Offer { ..terms, minimum_spend: 76543.21 }.body()).status() == 204

  load("/people", [id, tester, writer].map(each => person(each, "retail", name)))
  load("/leave", [leave(id, "2026-01-01", "2026-01-02")])
  load_seats(name, seats_at("pro", [id, tester, writer]))
  load_seats("{name}-quill", [seat(writer, "standard")])
  load_use(name, [used(id, "edit", "2026-01-05"), used(tester, "edit"), used(writer, "edit")])
  load_use("{name}-quill", [used(writer, "spell")])

  duplicate =
    json.object().put("action", "release_duplicate").put("covered_by", "{name}-quill").finish()
  decide(lead, [answer(id, release_idle, "contested", contract_id: name)])
  decide(lead, [answer(tester, to_basic, "confirmed", contract_id: name)])
  decide(lead, [answer(writer, duplicate, "confirmed", contract_id: name)])

  _ = lead.get("/reviews/1/people?after={lead.get("/reviews/1/people?limit=1").text_at("next")}")
  Customer {
    people: [lead],
    staff: [admin(), buyer],
    staff_only: [
      "/accounts/*", "/contracts/*", "/people", "/leave/*", "POST /reviews", "/reviews/:id/savings",
    ],
    never_sees: [
      ([buyer], "select id, name from person"),
      ([lead], "select price from tier"),
      ([lead], "select price from offer_tier"),
      ([lead], "select minimum_spend from offer"),
    ],
    never_changes: [
      ([buyer], "select * from decision"),
      ([buyer], "select * from contract"),
      ([buyer], "select * from tier"),
      ([buyer], "select * from discount"),
    ],
    refused: [
      (buyer, "POST PUT DELETE /* except /contracts/:id/offer"),
      (admin(), "/reviews/:id/decisions"),
    ],
  }
}

fn with_review(scene: fn()) {
  with_server(() => {
    open_first_review(winter)
    scene()
  })
}

// This finds each route by itself, including any that's added later. It notes that some case of
// `suggestion` never worked. No lead may answer one that isn't a change, so a scene tests those.
test "each route keeps teams apart, and people from procurement" {
  set_time_limit(5m)
  access_test.run(with_review, set_up_team, [:shared("GET /reviews")], read_rows: test_db.rows)
}

// ## Secrets
// Each of these plays a scene with a secret and without it, and an outsider tries every route. So
// they notice a leak through a count, an order or a refusal.

test "a lead can't tell who is in another team, or what's loaded or decided for them" {
  set_time_limit(5m)
  two_worlds.run(with_bank, worlds => {
    (cards, rates) = (add_lead("cards"), add_lead("rates"))
    answers = [answer("dan", to_basic, "contested")]
    _ = worlds.secretly(owner: cards, outsiders: [rates, anonymous()], () => {
      load("/people", [person("dan", "markets", "cards")])
      load("/leave", [leave("dan", "2027-02-20", none)])
      load_seats("forge", bank_forge_seats() + [seat("dan", "pro")])
      load_use("forge", [used("dan", "edit")])
      reply = send_answers(cards, answers)
      expect reply.status() == 204
      reply
    })

    expect send_answers(rates, answers).status() == 404
    worlds.also_get(list_paths)
  })
}

const list_paths: List<Text> = [
  "/reviews/1/people?team=cards", "/reviews/1/people?overlapping=true", "/reviews/1/people?limit=1",
]

// Adds someone in retail whose unused seat is protected.
fn add_absentee(id: Str, team: Str, started_on: Str, away: [Text]) -> Reply {
  load("/people", [person(id, "retail", team, started_on)])
  load("/leave", away)
  send_seats("forge", bank_forge_seats() + [seat(id, "pro")])
}

test "procurement can't tell who holds a seat, or whether they're new or on leave" {
  set_time_limit(5m)
  two_worlds.run(with_bank, worlds => {
    buyer = add_buyer()
    reply = worlds.secretly_either(
      owner: admin(),
      outsiders: [buyer],
      () => add_absentee("abe", "cards", "2020-01-01", [leave("abe", "2027-01-04", none)]),
      () => add_absentee("zoe", "loans", "2027-02-15", []),
    )

    expect reply.status() == 204
    expect buyer.delete("/contracts/forge").status() == 403
    worlds.also_get(["/reviews/1/savings", "/reviews/1/savings?counting=confirmed"])
  })
}

test "a lead can't tell a contract's prices or terms, as long as the same choices are cheapest" {
  set_time_limit(5m)
  other_terms = Contract {
    ..forge([Tier { ..basic(seats: 30), price: 77.77 }, Tier { ..pro(seats: 1), price: 9000 }]),
    renews_on: "2029-01-31",
    minimum_spend: 50_000,
  }

  two_worlds.run(with_bank, worlds => {
    load("/people", [person("cy", "markets", "cards")])
    cards = add_lead("cards")
    reply = worlds.secretly_either(
      owner: admin(),
      outsiders: [cards],
      () => send_contract("forge", bank_forge),
      () => send_contract("forge", other_terms),
    )

    expect reply.status() == 204
    decide(cards, [answer("ann", to_basic, "confirmed")])
    expect send_answers(cards, [answer("bo", to_basic, "confirmed")]).status() == 409
    expect cards.delete("/contracts/forge").status() == 403
    expect cards.put(offer_path, offer.body()).status() == 403
    worlds.also_get(list_paths)
  })
}

test "a lead can't tell that there's an offer, as long as the same choices are cheapest" {
  set_time_limit(5m)
  terms = Offer { ..offer, minimum_seats: 7, minimum_spend: 50_000 }
  two_worlds.run(with_one_seat, worlds => {
    load_use("forge", [used("ann", "edit")])
    (buyer, cards) = (add_buyer(), add_lead("cards"))
    _ = worlds.secretly(owner: buyer, outsiders: [cards], () => {
      reply = buyer.put(offer_path, terms.body())
      expect reply.status() == 204
      reply
    })

    decide(cards, [answer("ann", to_basic, "confirmed")])
    expect cards.put(offer_path, offer.body()).status() == 403
      and cards.delete(offer_path).status() == 403
    expect cards.delete("/contracts/forge").status() == 403
    worlds.also_get(list_paths)
  })
}
