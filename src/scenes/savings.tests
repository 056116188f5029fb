// The savings report. offers.tests has what an offer does to it.
import keys { KeyChecks }
import server/scenarios
import ./helpers/banks {
  bank_forge, debuggers, ten_seat_forge, with_bank, with_one_seat, with_ten_seats,
}
import ./helpers/callers { add_buyer, add_lead, admin }
import ./helpers/replies {
  by_department, listed, order, release_idle, reported, to_basic, total_saving,
}
import ./helpers/requests {
  answer, decide, load_contract, load_seats, load_use, seats_at, set_offer, used,
}
import ./helpers/tools { Contract, Tier, basic, forge, offer_at, pro, viewer }

with scenarios
with Keys, KeyChecks = callers.test_keys()

// ## Totals

test "procurement sees the savings by contract, department and month" {
  with_bank(() => {
    report = add_buyer().get("/reviews/1/savings")

    // One basic seat and two pro seats are left, and that's too few for the discount.
    expect report.json_at("contracts.0.tiers")
      == `[{"name":"basic","old_seats":2,"new_seats":1,"spare_seats":0},`
        + `{"name":"pro","old_seats":4,"new_seats":2,"spare_seats":0}]`
    expect report.json_at("contracts.0.old_price.total") == "1080.00"
    expect report.json_at("contracts.0.new_price.total") == "600.00"
    expect report.json_at("contracts.0.discount_lost") == "60.00"
    expect report.int_at("contracts.0.days_with_usage") == 1
    expect report.json_at("saving") == "480.00"

    expect report.json_at("by_department.0") == `{"department":"markets","saving":78.00}`
    expect report.json_at("by_department.1") == `{"department":"retail","saving":312.00}`
    expect report.json_at("by_department.2") == `{"department":null,"saving":90.00}`
    expect report.text_at("by_month.0.month") == "2027-06"
    expect report.json_at("by_month.0.by_department") == report.json_at("by_department")
    expect report.json_at("by_month.1.saving") == "0.00"

    expect add_lead("cards").get("/reviews/1/savings").status() == 403
  })
}

test "a contested change saves nothing, and a pending one isn't counted as confirmed" {
  with_bank(() => {
    confirmed = "/reviews/1/savings?counting=confirmed"
    expect admin().get(confirmed).json_at("saving") == "90.00"

    answers = [answer("ann", to_basic, "confirmed"), answer("bo", release_idle, "contested")]
    decide(add_lead("cards"), answers)
    expect admin().get(confirmed).json_at("saving") == "225.00"

    report = admin().get("/reviews/1/savings")
    expect report.json_at("saving") == "230.00"
    expect report.json_at("contracts.0.changes") == `{"pending":1,"confirmed":1,"contested":1}`
  })
}

// ## Spare seats

test "spare seats keep a discount, whether the seats that go are idle or unheld" {
  with_ten_seats(() => {
    expect order("forge") == "basic 0+2, pro 8+0: 1760.00"
      and reported("forge", "new_price.seats") == "10"
    expect total_saving() == "240.00"
      and by_department() == "markets 120.00, retail 120.00, none 0.00"
    expect reported("forge", "has_offer") == "false"
    expect reported("forge", "vendor_increase") == "0.00"
      and reported("forge", "discount_lost") == "0.00"

    load_seats("forge", seats_at("pro", debuggers()))
    expect order("forge") == "basic 0+2, pro 8+0: 1760.00"
    expect total_saving() == "240.00" and by_department() == "none 240.00"
  })
}

test "there are no spare seats if the minimum spend would be due anyway" {
  with_ten_seats(() => {
    load_contract("forge", Contract { ..ten_seat_forge, minimum_spend: 2000 })
    expect order("forge") == "basic 0+0, pro 8+0: 2000.00"
      and reported("forge", "new_price.seats") == "8"
    expect reported("forge", "saving") == "0.00" and reported("forge", "discount_lost") == "400.00"
  })
}

// ## Free tiers

test "a free tier doesn't fill a minimum" {
  free = Tier { ..viewer(), name: "free" }
  paid = Tier { ..pro(seats: 100), features: ["view", "edit"] }
  with_one_seat(() => {
    load_contract("forge", Contract { ..forge([free, paid]), minimum_seats: 100 })
    load_use("forge", [used("ann", "view")])
    expect listed("ann", "forge", "suggestion") == `{"action":"change_tier","tier":"free"}`
    expect reported("forge", "new_price.seats") == "1"
      and reported("forge", "new_price.billed_seats") == "100"
    expect reported("forge", "new_price.total") == "25000.00"
      and reported("forge", "saving") == "0.00"
  })
}

test "free seats aren't billed, and don't earn a discount" {
  with_one_seat(() => {
    tiers: List<Tier> = [basic(), pro(seats: 4), viewer(seats: 10)]
    load_contract("forge", Contract { ..bank_forge, tiers })
    load_use("forge", [used("ann", "debug")])
    expect reported("forge", "old_price.seats") == "14"
      and reported("forge", "old_price.billed_seats") == "4"
    expect reported("forge", "old_price.discount") == "0.00"
      and reported("forge", "old_price.total") == "1000.00"
    expect reported("forge", "new_price.total") == "450.00"
      and reported("forge", "saving") == "550.00"
  })
}

fn add_free_viewer() {
  load_contract("forge", Contract { ..ten_seat_forge.with_tier(viewer()), minimum_seats: 9 })
}

test "spare seats fill a shortfall, and aren't in a free tier" {
  with_ten_seats(() => {
    add_free_viewer()
    expect order("forge") == "viewer 0+0, basic 0+2, pro 8+0: 1760.00"
      and reported("forge", "saving") == "240.00"
  })
}

test "an offer decides which tiers are free" {
  with_ten_seats(() => {
    add_free_viewer()
    set_offer("forge", offer_at([("viewer", 10), ("basic", 100), ("pro", 250)]))
    expect order("forge") == "viewer 0+2, basic 0+0, pro 8+0: 1616.00"
      and reported("forge", "saving") == "384.00"

    set_offer("forge", offer_at([("viewer", 0), ("basic", 0), ("pro", 250)]))
    expect order("forge") == "viewer 0+0, basic 0+0, pro 8+0: 2000.00"
  })
}
