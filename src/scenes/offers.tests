// Vendors' offers.
import keys { KeyChecks }
import tasks
import server/scenarios
import server/test_db
import /src/main { with_server }
import ./helpers/banks { ten_seat_forge, with_one_seat, with_ten_seats }
import ./helpers/callers { add_buyer, add_lead, admin }
import ./helpers/replies {
  actions, by_department, has_offer, keep, listed, order, release_idle, reported, to_basic,
  total_saving,
}
import ./helpers/requests {
  answer, decide, load_contract, load_seats, load_use, offer_path, seat, send_contract, set_offer,
  used,
}
import ./helpers/tools {
  Contract, Discount, Offer, Tier, anvil, basic, fifth_off_ten, forge, no_discounts, offer,
  offer_at, pro, quill,
}

with scenarios
with Keys, KeyChecks = callers.test_keys()

// ## Setting and removing one

// Replies that show all that's stored about contracts and offers, and what comes of it.
fn everything() -> List<Text> {
  ["/contracts", "/reviews/1/savings"].map(path => admin().get(path).body)
}

const gold = Tier { name: "gold", price: 900 }

test "an offer is set, shown beside today's price, replaced whole and withdrawn" {
  with_ten_seats(() => {
    (buyer, before) = (add_buyer(), everything())
    expect not has_offer()
    expect buyer.put(offer_path, Offer { ..offer, minimum_spend: 5 }.body()).status() == 204
    listing = buyer.get("/contracts")
    expect listing.json_at("items.0.price.total") == "2000.00"
    expect listing.json_at("items.0.offer")
      == `{"tiers":[{"name":"basic","price":110.00},{"name":"pro","price":275.00}],`
        + `"minimum_seats":0,"minimum_spend":5.00,"discounts":[{"from_seats":10,"percent":20.00}]}`
    expect listing.body.replace(`,"offer":` + listing.json_at("items.0.offer"), "") == before[0]

    set_offer("forge", Offer {
      tiers: offer_at([("basic", 1), ("pro", 0)]).tiers,
      minimum_seats: 9,
    })

    expect buyer.get("/contracts").json_at("items.0.offer")
      == `{"tiers":[{"name":"pro","price":0.00},{"name":"basic","price":1.00}],`
        + `"minimum_seats":9,"minimum_spend":0.00,"discounts":[]}`

    expect buyer.delete(offer_path).status() == 204 and everything() == before
    expect buyer.delete(offer_path).status() == 404
  })
}

test "an offer that makes no sense, or is a lead's, is refused and changes nothing" {
  refused = [
    offer_at([]),
    offer_at([("pro", 275)]),
    offer_at([("pro", 110), ("pro", 275)]),
    offer_at([("pro", 275), ("basic", 110), ("pro", 275)]),
    offer_at([("gold", 900), ("basic", 110), ("pro", 275)]),
    offer_at([("basic", -1), ("pro", 275)]),
    offer_at([("basic", 1000000.01), ("pro", 275)]),
    Offer { ..offer, minimum_seats: 1_000_001 },
    Offer { ..offer, discounts: [fifth_off_ten, Discount { from_seats: 10, percent: 30 }] },
    Offer { ..offer, discounts: [fifth_off_ten, Discount { from_seats: 2, percent: 30 }] },
  ]

  with_features =
    `{"tiers":[{"name":"basic","price":110,"features":["edit"]},{"name":"pro","price":275}]}`
  bodies = refused.map(each => each.body()) + [with_features]
  with_ten_seats(() => {
    set_offer("forge", offer)
    (lead, before) = (add_lead("cards"), everything())
    for body in bodies { expect admin().put(offer_path, body).status() == 400 }

    expect lead.put(offer_path, offer_at([("basic", 1), ("pro", 275)]).body()).status() == 403
    expect lead.delete(offer_path).status() == 403
    expect admin().put("/contracts/nothing/offer", offer.body()).status() == 404
    expect admin().delete("/contracts/nothing/offer").status() == 404
    expect everything() == before
  })
}

test "a contract keeps its offer and its tiers until it's loaded with another date" {
  with_ten_seats(() => {
    set_offer("forge", offer)
    before = everything()
    no_basic = Contract { ..ten_seat_forge, tiers: [pro(seats: 10)] }
    no_pro = Contract { ..ten_seat_forge, tiers: [basic(), Tier { ..pro(seats: 10), name: "max" }] }
    for contract in [ten_seat_forge.with_tier(gold), no_basic, no_pro] {
      reply = send_contract("forge", contract)
      expect reply.status() == 409 and reply.text_at("code") == "has_offer"
    }

    expect send_contract("forge", Contract { ..no_pro, renews_on: "2028-06-30" }).text_at("code")
      == "tier_held"
    expect admin().delete("/contracts/forge").text_at("code") == "tier_held"
    expect everything() == before
    load_contract("forge", ten_seat_forge)
    load_contract("quill", quill)
    expect admin().delete("/contracts/quill").status() == 204
    expect everything() == before

    load_contract("forge", Contract { ..ten_seat_forge, renews_on: "2028-06-30" })
    expect not has_offer() and reported("forge", "saving") == "240.00"
    expect admin().delete(offer_path).status() == 404

    set_offer("forge", offer)
    load_contract("forge", ten_seat_forge.with_tier(gold))
    expect not has_offer()
  })
}

test "a deleted contract can't have an offer, and its old one doesn't come back with it" {
  with_ten_seats(() => {
    set_offer("forge", offer)
    load_seats("forge", [])
    expect admin().delete("/contracts/forge").status() == 204
    expect admin().put(offer_path, offer.body()).status() == 404
    expect admin().delete(offer_path).status() == 404

    load_contract("forge", ten_seat_forge)
    expect not has_offer()
  })
}

test "when an offer is set as its contract gains a tier, just one of them is accepted" {
  with_one_seat(() => {
    statuses = simulate(only: [], () => tasks.map_index(2, at => match at {
      0 => admin().put(offer_path, offer.body()).status()
      else => send_contract("forge", forge([gold, basic(), pro(seats: 1)])).status()
    }))

    expect statuses == [204, 409] or statuses == [400, 204]
    expect has_offer() == (statuses[0] == 204)
    expect admin().get("/reviews/1/savings").contains("gold") == (statuses[1] == 204)
  })
}

test "of two offers that are set at once one stands whole, and none outlasts a deletion" {
  with_one_seat(() => {
    var outcomes = List<List<Text>>()
    expect admin().delete("/contracts/anvil").status() == 204
    for terms in [offer, no_discounts] {
      set_offer("forge", terms)
      outcomes.push(everything())
    }

    expect admin().delete(offer_path).status() == 204
    load_contract("anvil", anvil)
    statuses = simulate(only: [], () => tasks.map_index(4, at => match at {
      0 => admin().put(offer_path, offer.body()).status()
      1 => admin().put(offer_path, no_discounts.body()).status()
      2 => admin().delete("/contracts/anvil").status()
      else => admin().put("/contracts/anvil/offer", offer_at([("standard", 50)]).body()).status()
    }))

    expect statuses[..3] == [204, 204, 204] and statuses[3] is 204 | 404
    expect outcomes.has(everything()) and test_db.rows("select * from offer").size == 1
  })
}

test "whatever fails while an offer is replaced, it's the old one or the new one" {
  set_time_limit(5m)
  with_server(() => {
    load_contract("forge", ten_seat_forge)
    set_offer("forge", no_discounts)
    after = admin().get("/contracts").body
    set_offer("forge", offer)
    before = admin().get("/contracts").body

    reply = simulate(() => admin().put(offer_path, no_discounts.body()))
    stored = admin().get("/contracts").body
    expect stored == after or (stored == before and reply.end is not :status(204))
  })
}

// ## Renewing on its terms

// The vendor's increase for each contract, for each month and for the whole report.
fn increases() -> List<Text> {
  report = admin().get("/reviews/1/savings")
  parts = ["contracts", "by_month"].flat_map(list => {
    List.filled_by(report.int_at("{list}.size"), at => "{list}.{at}.vendor_increase")
  })

  parts.map(path => report.json_at(path)) + [report.json_at("vendor_increase")]
}

test "the order is priced on the offer, under either way of counting" {
  with_ten_seats(() => {
    old_price = reported("forge", "old_price")
    set_offer("forge", offer)
    expect order("forge") == "basic 0+2, pro 8+0: 1936.00"
      and reported("forge", "old_price") == old_price
    expect reported("forge", "has_offer") == "true"
      and increases() == ["200.00", "200.00", "200.00"]
    expect total_saving() == "64.00"
      and by_department() == "markets 132.00, retail 132.00, none -200.00"

    decide(add_lead("cards"), [answer("ann", release_idle, "contested")])
    expect order("forge") == "basic 0+1, pro 9+0: 2068.00"
    expect total_saving() == "-68.00" and by_department() == "markets 132.00, none -200.00"
    expect order("forge", :confirmed) == "basic 0+0, pro 10+0: 2200.00"
    expect total_saving(counting: :confirmed) == "-200.00"
    expect by_department(:confirmed) == "none -200.00"
  })
}

test "a discount that an offer leaves out is lost, at today's rate" {
  with_ten_seats(() => {
    set_offer("forge", offer)
    set_offer("forge", no_discounts)
    expect order("forge") == "basic 0+0, pro 8+0: 2310.00"
      and reported("forge", "discount_lost") == "462.00"
    expect reported("forge", "new_price.seats") == "8"
      and reported("forge", "new_price.billed_seats") == "9"
    expect reported("forge", "vendor_increase") == "750.00"
    expect total_saving() == "-310.00"
      and by_department() == "markets 220.00, retail 220.00, none -750.00"
  })
}

test "an increase is for the seats that are paid for, with no spare ones, and can be negative" {
  with_ten_seats(() => {
    set_offer("forge", Offer { ..offer, discounts: [Discount { from_seats: 11, percent: 20 }] })
    expect order("forge") == "basic 0+3, pro 8+0: 2024.00"
    for (id, renews_on) in [("quill", "2027-09-01"), ("wren", "2027-06-01")] {
      load_contract(id, Contract { ..quill, renews_on })
      set_offer(id, offer_at([("standard", 50)]))
    }

    expect increases() == ["750.00", "-9.99", "-9.99", "740.01", "-9.99", "730.02"]
  })
}

test "of tiers that an offer prices alike, the first by name is suggested and has the spare seats" {
  with_ten_seats(() => {
    load_contract("forge", ten_seat_forge.with_tier(Tier { ..basic(), name: "lite", price: 50 }))
    load_use("forge", [used("ann", "edit")])
    expect order("forge") == "lite 1+1, basic 0+0, pro 8+0: 1680.00"

    set_offer("forge", offer_at([("lite", 100), ("basic", 100), ("pro", 250)]))
    expect listed("ann", "forge", "suggestion") == to_basic
    expect order("forge") == "lite 0+0, basic 1+1, pro 8+0: 1760.00"
  })
}

test "an offer decides which duplicate goes, and is for its own contract only" {
  with_one_seat(() => {
    load_seats("anvil", [seat("ann", "standard")])
    for id in ["anvil", "forge"] { load_use(id, [used("ann", "edit")]) }
    expect actions(admin()) == ["ann anvil keep", "ann forge release_duplicate"]

    set_offer("anvil", offer_at([("standard", 101)]))
    expect actions(admin()) == ["ann anvil release_duplicate", "ann forge change_tier"]

    set_offer("forge", offer)
    expect actions(admin()) == ["ann anvil keep", "ann forge release_duplicate"]
  })
}

test "an offer's tiers have the features that their contract was last loaded with" {
  with_ten_seats(() => {
    load_use("forge", [used("ann", "edit")])
    set_offer("forge", offer)
    expect listed("ann", "forge", "suggestion") == to_basic
    tiers: List<Tier> = [Tier { ..basic(), features: ["view"] }, pro(seats: 10)]
    load_contract("forge", Contract { ..ten_seat_forge, tiers })
    expect has_offer() and listed("ann", "forge", "suggestion") == keep
  })
}
