import json
import sql
import tasks
import server/access_test { Customer }
import server/db { Schema }
import server/scenarios { Reply, anonymous }
import server/test_db
import server/two_worlds
import ./scenes/helpers/banks {
  bank_forge, bank_forge_seats, debuggers, give_trio_pro, open_first_review, ten_seat_forge, trio,
  with_bank, with_one_seat, with_ten_seats, with_trio,
}
import ./scenes/helpers/callers { add_buyer, add_lead, admin }
import ./scenes/helpers/replies {
  actions, by_department, has_offer, keep, listed, order, release_idle, reported, to_basic,
  total_saving,
}
import ./scenes/helpers/requests {
  answer, batch_of, decide, last_quarter, leave, load, load_contract, load_seats, load_use,
  offer_path, person, seat, seats_at, send, send_answers, send_contract, send_seats, set_offer,
  used, winter,
}
import ./scenes/helpers/tools {
  Contract, Discount, Offer, Tier, anvil, basic, fifth_off_ten, forge, no_discounts, offer,
  offer_at, one_tier, pro, probe, quill, viewer,
}

with scenarios
with Keys, KeyChecks = callers.test_keys()

// Runs the real server beside an empty database. Its clock starts on 2027-03-01.
pub fn with_server(scene: fn()) { test_db.run(main, database.Migrations.steps, scene) }

// Each of these had run so many of the migrations in src/database.stet, and stored a row for each
// day's use. The comments name the first migration that it lacks.
pub table EarlierBuild  | migrations: Size {
  before_answer_numbers | 11  // add_contract_is_deleted, just before add_decision_answer_number
  before_leave_days     | 14  // add_review_leave_days
  before_seat_lists     | 15  // add_contract_has_seat_list
}

// Starts today's server on the database of an earlier build, which had stored `rows`.
pub fn after_upgrade(build: EarlierBuild, rows: Sql, scene: fn()) {
  test_db.run(main, database.Migrations.steps[..build.migrations], inserts: [rows], scene)
}

// ## Savings

test "procurement sees the savings by contract, department and month" {
  with_bank(() => {
    report = add_buyer().get("/reviews/1/savings")

    // One basic seat and two pro seats are left, and that's too few for the discount.
    expect report.json_at("contracts.0.tiers")
      == `[{"name":"basic","old_seats":2,"new_seats":1,"spare_seats":0},`
        + `{"name":"pro","old_seats":4,"new_seats":2,"spare_seats":0}]`
    expect report.json_at("contracts.0.old_price.total") == "1080.00"
    expect report.json_at("contracts.0.new_price.total") == "600.00"
    expect report.json_at("contracts.0.discount_lost") == "60.00"
    expect report.int_at("contracts.0.days_with_usage") == 1
    expect report.json_at("saving") == "480.00"

    expect report.json_at("by_department.0") == `{"department":"markets","saving":78.00}`
    expect report.json_at("by_department.1") == `{"department":"retail","saving":312.00}`
    expect report.json_at("by_department.2") == `{"department":null,"saving":90.00}`
    expect report.text_at("by_month.0.month") == "2027-06"
    expect report.json_at("by_month.0.by_department") == report.json_at("by_department")
    expect report.json_at("by_month.1.saving") == "0.00"

    expect add_lead("cards").get("/reviews/1/savings").status() == 403
  })
}

test "a contested change saves nothing, and a pending one isn't counted as confirmed" {
  with_bank(() => {
    confirmed = "/reviews/1/savings?counting=confirmed"
    expect admin().get(confirmed).json_at("saving") == "90.00"

    answers = [answer("ann", to_basic, "confirmed"), answer("bo", release_idle, "contested")]
    decide(add_lead("cards"), answers)
    expect admin().get(confirmed).json_at("saving") == "225.00"

    report = admin().get("/reviews/1/savings")
    expect report.json_at("saving") == "230.00"
    expect report.json_at("contracts.0.changes") == `{"pending":1,"confirmed":1,"contested":1}`
  })
}

// ## Free tiers

test "a free tier doesn't fill a minimum" {
  free = Tier { ..viewer(), name: "free" }
  paid = Tier { ..pro(seats: 100), features: ["view", "edit"] }
  with_one_seat(() => {
    load_contract("forge", Contract { ..forge([free, paid]), minimum_seats: 100 })
    load_use("forge", [used("ann", "view")])
    expect listed("ann", "forge", "suggestion") == `{"action":"change_tier","tier":"free"}`
    expect reported("forge", "new_price.seats") == "1"
      and reported("forge", "new_price.billed_seats") == "100"
    expect reported("forge", "new_price.total") == "25000.00"
      and reported("forge", "saving") == "0.00"
  })
}

test "free seats aren't billed, and don't earn a discount" {
  with_one_seat(() => {
    tiers: List<Tier> = [basic(), pro(seats: 4), viewer(seats: 10)]
    load_contract("forge", Contract { ..bank_forge, tiers })
    load_use("forge", [used("ann", "debug")])
    expect reported("forge", "old_price.seats") == "14"
      and reported("forge", "old_price.billed_seats") == "4"
    expect reported("forge", "old_price.discount") == "0.00"
      and reported("forge", "old_price.total") == "1000.00"
    expect reported("forge", "new_price.total") == "450.00"
      and reported("forge", "saving") == "550.00"
  })
}

// ## Spare seats

test "spare seats keep a discount, whether the seats that go are idle or unheld" {
  with_ten_seats(() => {
    expect order("forge") == "basic 0+2, pro 8+0: 1760.00"
      and reported("forge", "new_price.seats") == "10"
    expect total_saving() == "240.00"
      and by_department() == "markets 120.00, retail 120.00, none 0.00"
    expect reported("forge", "has_offer") == "false"
    expect reported("forge", "vendor_increase") == "0.00"
      and reported("forge", "discount_lost") == "0.00"

    load_seats("forge", seats_at("pro", debuggers()))
    expect order("forge") == "basic 0+2, pro 8+0: 1760.00"
    expect total_saving() == "240.00" and by_department() == "none 240.00"
  })
}

test "there are no spare seats if the minimum spend would be due anyway" {
  with_ten_seats(() => {
    load_contract("forge", Contract { ..ten_seat_forge, minimum_spend: 2000 })
    expect order("forge") == "basic 0+0, pro 8+0: 2000.00"
      and reported("forge", "new_price.seats") == "8"
    expect reported("forge", "saving") == "0.00" and reported("forge", "discount_lost") == "400.00"
  })
}

fn add_free_viewer() {
  load_contract("forge", Contract { ..ten_seat_forge.with_tier(viewer()), minimum_seats: 9 })
}

test "spare seats fill a shortfall, and aren't in a free tier" {
  with_ten_seats(() => {
    add_free_viewer()
    expect order("forge") == "viewer 0+0, basic 0+2, pro 8+0: 1760.00"
      and reported("forge", "saving") == "240.00"
  })
}

// ## Offers

// Replies that show all that's stored about contracts and offers, and what comes of it.
fn everything() -> List<Text> {
  ["/contracts", "/reviews/1/savings"].map(path => admin().get(path).body)
}

const gold = Tier { name: "gold", price: 900 }

test "an offer is set, shown beside today's price, replaced whole and withdrawn" {
  with_ten_seats(() => {
    (buyer, before) = (add_buyer(), everything())
    expect not has_offer()
    expect buyer.put(offer_path, Offer { ..offer, minimum_spend: 5 }.body()).status() == 204
    listing = buyer.get("/contracts")
    expect listing.json_at("items.0.price.total") == "2000.00"
    expect listing.json_at("items.0.offer")
      == `{"tiers":[{"name":"basic","price":110.00},{"name":"pro","price":275.00}],`
        + `"minimum_seats":0,"minimum_spend":5.00,"discounts":[{"from_seats":10,"percent":20.00}]}`
    expect listing.body.replace(`,"offer":` + listing.json_at("items.0.offer"), "") == before[0]

    set_offer("forge", Offer {
      tiers: offer_at([("basic", 1), ("pro", 0)]).tiers,
      minimum_seats: 9,
    })

    expect buyer.get("/contracts").json_at("items.0.offer")
      == `{"tiers":[{"name":"pro","price":0.00},{"name":"basic","price":1.00}],`
        + `"minimum_seats":9,"minimum_spend":0.00,"discounts":[]}`

    expect buyer.delete(offer_path).status() == 204 and everything() == before
    expect buyer.delete(offer_path).status() == 404
  })
}

test "an offer that makes no sense, or is a lead's, is refused and changes nothing" {
  refused = [
    offer_at([]),
    offer_at([("pro", 275)]),
    offer_at([("pro", 110), ("pro", 275)]),
    offer_at([("pro", 275), ("basic", 110), ("pro", 275)]),
    offer_at([("gold", 900), ("basic", 110), ("pro", 275)]),
    offer_at([("basic", -1), ("pro", 275)]),
    offer_at([("basic", 1000000.01), ("pro", 275)]),
    Offer { ..offer, minimum_seats: 1_000_001 },
    Offer { ..offer, discounts: [fifth_off_ten, Discount { from_seats: 10, percent: 30 }] },
    Offer { ..offer, discounts: [fifth_off_ten, Discount { from_seats: 2, percent: 30 }] },
  ]

  with_features =
    `{"tiers":[{"name":"basic","price":110,"features":["edit"]},{"name":"pro","price":275}]}`
  bodies = refused.map(each => each.body()) + [with_features]
  with_ten_seats(() => {
    set_offer("forge", offer)
    (lead, before) = (add_lead("cards"), everything())
    for body in bodies { expect admin().put(offer_path, body).status() == 400 }

    expect lead.put(offer_path, offer_at([("basic", 1), ("pro", 275)]).body()).status() == 403
    expect lead.delete(offer_path).status() == 403
    expect admin().put("/contracts/nothing/offer", offer.body()).status() == 404
    expect admin().delete("/contracts/nothing/offer").status() == 404
    expect everything() == before
  })
}

test "a contract keeps its offer and its tiers until it's loaded with another date" {
  with_ten_seats(() => {
    set_offer("forge", offer)
    before = everything()
    no_basic = Contract { ..ten_seat_forge, tiers: [pro(seats: 10)] }
    no_pro = Contract { ..ten_seat_forge, tiers: [basic(), Tier { ..pro(seats: 10), name: "max" }] }
    for contract in [ten_seat_forge.with_tier(gold), no_basic, no_pro] {
      reply = send_contract("forge", contract)
      expect reply.status() == 409 and reply.text_at("code") == "has_offer"
    }

    expect send_contract("forge", Contract { ..no_pro, renews_on: "2028-06-30" }).text_at("code")
      == "tier_held"
    expect admin().delete("/contracts/forge").text_at("code") == "tier_held"
    expect everything() == before
    load_contract("forge", ten_seat_forge)
    load_contract("quill", quill)
    expect admin().delete("/contracts/quill").status() == 204
    expect everything() == before

    load_contract("forge", Contract { ..ten_seat_forge, renews_on: "2028-06-30" })
    expect not has_offer() and reported("forge", "saving") == "240.00"
    expect admin().delete(offer_path).status() == 404

    set_offer("forge", offer)
    load_contract("forge", ten_seat_forge.with_tier(gold))
    expect not has_offer()
  })
}

test "a deleted contract can't have an offer, and its old one doesn't come back with it" {
  with_ten_seats(() => {
    set_offer("forge", offer)
    load_seats("forge", [])
    expect admin().delete("/contracts/forge").status() == 204
    expect admin().put(offer_path, offer.body()).status() == 404
    expect admin().delete(offer_path).status() == 404

    load_contract("forge", ten_seat_forge)
    expect not has_offer()
  })
}

test "when an offer is set as its contract gains a tier, just one of them is accepted" {
  with_one_seat(() => {
    statuses = simulate(only: [], () => tasks.map_index(2, at => match at {
      0 => admin().put(offer_path, offer.body()).status()
      else => send_contract("forge", forge([gold, basic(), pro(seats: 1)])).status()
    }))

    expect statuses == [204, 409] or statuses == [400, 204]
    expect has_offer() == (statuses[0] == 204)
    expect admin().get("/reviews/1/savings").contains("gold") == (statuses[1] == 204)
  })
}

test "of two offers that are set at once one stands whole, and none outlasts a deletion" {
  with_one_seat(() => {
    var outcomes = List<List<Text>>()
    expect admin().delete("/contracts/anvil").status() == 204
    for terms in [offer, no_discounts] {
      set_offer("forge", terms)
      outcomes.push(everything())
    }

    expect admin().delete(offer_path).status() == 204
    load_contract("anvil", anvil)
    statuses = simulate(only: [], () => tasks.map_index(4, at => match at {
      0 => admin().put(offer_path, offer.body()).status()
      1 => admin().put(offer_path, no_discounts.body()).status()
      2 => admin().delete("/contracts/anvil").status()
      else => admin().put("/contracts/anvil/offer", offer_at([("standard", 50)]).body()).status()
    }))

    expect statuses[..3] == [204, 204, 204] and statuses[3] is 204 | 404
    expect outcomes.has(everything()) and test_db.rows("select * from offer").size == 1
  })
}

// ## Renewal terms

// The vendor's increase for each contract, for each month and for the whole report.
fn increases() -> List<Text> {
  report = admin().get("/reviews/1/savings")
  parts = ["contracts", "by_month"].flat_map(list => {
    List.filled_by(report.int_at("{list}.size"), at => "{list}.{at}.vendor_increase")
  })

  parts.map(path => report.json_at(path)) + [report.json_at("vendor_increase")]
}

test "the order is priced on the offer, under either way of counting" {
  with_ten_seats(() => {
    old_price = reported("forge", "old_price")
    set_offer("forge", offer)
    expect order("forge") == "basic 0+2, pro 8+0: 1936.00"
      and reported("forge", "old_price") == old_price
    expect reported("forge", "has_offer") == "true"
      and increases() == ["200.00", "200.00", "200.00"]
    expect total_saving() == "64.00"
      and by_department() == "markets 132.00, retail 132.00, none -200.00"

    decide(add_lead("cards"), [answer("ann", release_idle, "contested")])
    expect order("forge") == "basic 0+1, pro 9+0: 2068.00"
    expect total_saving() == "-68.00" and by_department() == "markets 132.00, none -200.00"
    expect order("forge", :confirmed) == "basic 0+0, pro 10+0: 2200.00"
    expect total_saving(counting: :confirmed) == "-200.00"
    expect by_department(:confirmed) == "none -200.00"
  })
}

test "a discount that an offer leaves out is lost, at today's rate" {
  with_ten_seats(() => {
    set_offer("forge", offer)
    set_offer("forge", no_discounts)
    expect order("forge") == "basic 0+0, pro 8+0: 2310.00"
      and reported("forge", "discount_lost") == "462.00"
    expect reported("forge", "new_price.seats") == "8"
      and reported("forge", "new_price.billed_seats") == "9"
    expect reported("forge", "vendor_increase") == "750.00"
    expect total_saving() == "-310.00"
      and by_department() == "markets 220.00, retail 220.00, none -750.00"
  })
}

test "an increase is for the seats that are paid for, with no spare ones, and can be negative" {
  with_ten_seats(() => {
    set_offer("forge", Offer { ..offer, discounts: [Discount { from_seats: 11, percent: 20 }] })
    expect order("forge") == "basic 0+3, pro 8+0: 2024.00"
    for (id, renews_on) in [("quill", "2027-09-01"), ("wren", "2027-06-01")] {
      load_contract(id, Contract { ..quill, renews_on })
      set_offer(id, offer_at([("standard", 50)]))
    }

    expect increases() == ["750.00", "-9.99", "-9.99", "740.01", "-9.99", "730.02"]
  })
}

test "an offer decides which tiers are free" {
  with_ten_seats(() => {
    add_free_viewer()
    set_offer("forge", offer_at([("viewer", 10), ("basic", 100), ("pro", 250)]))
    expect order("forge") == "viewer 0+2, basic 0+0, pro 8+0: 1616.00"
      and reported("forge", "saving") == "384.00"

    set_offer("forge", offer_at([("viewer", 0), ("basic", 0), ("pro", 250)]))
    expect order("forge") == "viewer 0+0, basic 0+0, pro 8+0: 2000.00"
  })
}

test "of tiers that an offer prices alike, the first by name is suggested and has the spare seats" {
  with_ten_seats(() => {
    load_contract("forge", ten_seat_forge.with_tier(Tier { ..basic(), name: "lite", price: 50 }))
    load_use("forge", [used("ann", "edit")])
    expect order("forge") == "lite 1+1, basic 0+0, pro 8+0: 1680.00"

    set_offer("forge", offer_at([("lite", 100), ("basic", 100), ("pro", 250)]))
    expect listed("ann", "forge", "suggestion") == to_basic
    expect order("forge") == "lite 0+0, basic 1+1, pro 8+0: 1760.00"
  })
}

test "an offer decides which duplicate goes, and is for its own contract only" {
  with_one_seat(() => {
    load_seats("anvil", [seat("ann", "standard")])
    for id in ["anvil", "forge"] { load_use(id, [used("ann", "edit")]) }
    expect actions(admin()) == ["ann anvil keep", "ann forge release_duplicate"]

    set_offer("anvil", offer_at([("standard", 101)]))
    expect actions(admin()) == ["ann anvil release_duplicate", "ann forge change_tier"]

    set_offer("forge", offer)
    expect actions(admin()) == ["ann anvil keep", "ann forge release_duplicate"]
  })
}

test "an offer's tiers have the features that their contract was last loaded with" {
  with_ten_seats(() => {
    load_use("forge", [used("ann", "edit")])
    set_offer("forge", offer)
    expect listed("ann", "forge", "suggestion") == to_basic
    tiers: List<Tier> = [Tier { ..basic(), features: ["view"] }, pro(seats: 10)]
    load_contract("forge", Contract { ..ten_seat_forge, tiers })
    expect has_offer() and listed("ann", "forge", "suggestion") == keep
  })
}

// ## Query options

test "an option that a route doesn't take is refused, and the others work" {
  with_trio(() => {
    give_trio_pro(debugging: trio)
    refusal = admin().delete("/contracts/forge/usage/2026-12-01?person_id=bob")
    expect refusal.status() == 400 and refusal.text_at("field") == "person_id"
    expect actions(admin()) == trio.map(id => "{id} forge keep")

    expect send("/people?dry_run=true", [person("di", "retail", "cards")]).status() == 400
    expect admin().get("/people").int_at("items.size") == 3
    for option in ["countng=confirmed", "team=cards"] {
      expect admin().get("/reviews/1/savings?{option}").status() == 400
    }

    path = "/reviews/1/people?team=cards&overlapping=false&limit=1"
    next = admin().get(path).text_at("next")
    expect admin().get("{path}&after={next}").text_at("items.0.person.id") == "bob"
    expect anonymous().get("/healthz?x=1").status() == 200
  })
}

// A request that works once the bank is loaded, and the options that its route takes.
data Call { method: Text, path: Text, body: Text = "", takes: List<Text> = [] }

fn every_route() -> List<Call> {
  paging: List<Text> = ["after", "limit"]
  decisions = batch_of([answer("ann", to_basic, "confirmed")])
  pages = ["/accounts", "/people", "/leave", "/contracts/forge/seats", "/reviews"]
  pages.map(path => Call { method: "GET", path, takes: paging }) + [
    Call { method: "GET", path: "/reviews/1/people", takes: paging + ["team", "overlapping"] },
    Call { method: "GET", path: "/reviews/1/savings", takes: ["counting"] },
    Call { method: "HEAD", path: "/reviews/1/savings", takes: ["counting"] },
    Call { method: "GET", path: "/contracts" },
    Call { method: "POST", path: "/reviews/1/decisions", body: decisions },
    Call { method: "POST", path: "/reviews", body: json.encode(last_quarter) },
    Call { method: "POST", path: "/accounts", body: `{"name":"Al","role":"admin"}` },
    Call { method: "POST", path: "/accounts/2/token" },
    Call { method: "DELETE", path: "/accounts/2/token" },
    Call { method: "POST", path: "/people", body: batch_of([person("al", "risk", "risk")]) },
    Call { method: "POST", path: "/leave", body: batch_of([leave("al", "2027-01-04", none)]) },
    Call { method: "DELETE", path: "/leave/al/2027-01-04" },
    Call { method: "PUT", path: offer_path, body: offer.body() },
    Call { method: "DELETE", path: offer_path },
    Call { method: "PUT", path: "/contracts/probe", body: probe.body() },
    Call { method: "PUT", path: "/contracts/probe/seats", body: batch_of([]) },
    Call { method: "POST", path: "/contracts/probe/usage", body: batch_of([used("al", "x")]) },
    Call { method: "DELETE", path: "/contracts/probe/usage/2026-12-01" },
    Call { method: "DELETE", path: "/contracts/probe" },
  ]
}

// Every row of every table.
fn all_rows() -> List<List<Text?>> {
  test_db.rows("""
    select query_to_xml('select * from ' || tablename, true, false, '')::text
    from pg_tables where schemaname = 'public' order by tablename
    """)
}

test "each route refuses every option but its own, and then changes nothing" {
  set_time_limit(5m)
  known = ["after=", "limit=1", "team=cards", "overlapping=true", "counting=confirmed"]
  unknown = ["id=1", "dry_run", "Limit=1", "limit%20=1", "limit[]=1", "=1", "%FF"]
  with_bank(() => {
    lead = add_lead("cards")
    for call in every_route() {
      client = if call.path.ends_with("decisions") { lead } else { admin() }
      own = known.filter(option => call.takes.has(option.cut('=').0))
      before = all_rows()
      for option in known.filter(each => not own.has(each)) + unknown[..] {
        query = (own + [option]).join("&")
        expect client.call(call.method, "{call.path}?{query}", call.body).status() == 400
      }

      expect all_rows() == before
      expect anonymous().call(call.method, "{call.path}?id=1", call.body).status() == 401
      expect client.call(call.method, "{call.path}?{own.join("&")}", call.body).status() < 300
    }
  })
}

// ## Names

test "a name can't be loaded with an invisible space at either end, but can have one inside" {
  with_one_seat(() => {
    two = send("/people", [person("cy", "retail", "cards"), person("di", "retail", "cards\u{A0}")])
    expect two.status() == 400 and two.text_at("field") == "items[1].team"
    expect admin().get("/people").int_at("items.size") == 2

    expect send("/contracts/forge/usage", [used("ann", "\u{FEFF}edit")]).status() == 400
    load("/people", [person("cy", "retail", "credit\u{A0}cards")])
  })
}

// A method, a path and a body for each field that loads a name, which goes in place of NAME.
fn loads_of_names() -> List<(Text, Text, Text)> {
  [
    ("POST", "/accounts", `{"name":"NAME","role":"admin"}`),
    ("POST", "/accounts", `{"name":"Lee","role":"lead","team":"NAME"}`),
    ("PUT", "/contracts/quill", Contract { ..quill, product: "NAME" }.body()),
    ("PUT", "/contracts/quill", Contract { ..quill, job: "NAME" }.body()),
    ("PUT", "/contracts/quill", one_tier("Quill", 59.99, ["edit", "NAME"]).body()),
    (
      "PUT",
      "/contracts/quill",
      Contract { ..quill, tiers: [Tier { ..basic(), name: "NAME" }] }.body(),
    ),
    ("PUT", "/contracts/quill/seats", batch_of([seat("ann", "NAME")])),
    ("POST", "/contracts/forge/usage", batch_of([used("ann", "NAME")])),
    ("POST", "/people", batch_of([person("cy", "retail", "cards").replace("cy Doe", "NAME")])),
    ("POST", "/people", batch_of([person("cy", "NAME", "cards")])),
    ("POST", "/people", batch_of([person("cy", "retail", "NAME")])),
  ]
}

// Unicode's White_Space, and then the two of no width.
const space_codes: Str = `
  0009 000A 000B 000C 000D 0020 0085 00A0 1680 2000 2001 2002 2003 2004 2005 2006 2007 2008 2009
  200A 2028 2029 202F 205F 3000 200B FEFF
  `

test "each name that's loaded is refused for any space at either end, just as for a plain one" {
  with_one_seat(() => {
    for (method, path, body) in loads_of_names() {
      plain = admin().call(method, path, body.replace("NAME", "x "))
      expect plain.contains("no space at either end")
      for code in space_codes.words() {
        for name in ["x\\u{code}", "\\u{code}x"] {
          reply = admin().call(method, path, body.replace("NAME", name))
          expect reply.status() == 400 and reply.body == plain.body
        }
      }

      // U+200C isn't a space, and the last byte of à is that of U+00A0.
      expect admin().call(method, path, body.replace("NAME", "\u{200C}\u{A0}à")).status() < 300
    }
  })
}

// Every name ends in a no-break space, as earlier builds allowed.
const spaced_names: Sql = """
  insert into account (name, role, team) values ('Lee' || chr(160), 'lead', 'cards' || chr(160));
  insert into contract
    values ('forge', 'Forge' || chr(160), 'editor' || chr(160), '2027-06-30', 0, 0);
  insert into tier values
    ('forge', 'basic', 50, 0, array['edit']),
    ('forge', 'basic' || chr(160), 100, 0, array['edit' || chr(160)]),
    ('forge', 'pro' || chr(160), 250, 1, array['edit' || chr(160)]);
  insert into person
    values ('ann', 'Ann' || chr(160), 'retail' || chr(160), 'cards' || chr(160), '2020-01-01');
  insert into seat values ('forge', 'ann', 'pro' || chr(160));
  insert into usage values ('forge', 'ann', '2026-12-01', 'edit' || chr(160))
  """

test "names that were stored with such a space still work in lists, decisions, offers and reports" {
  after_upgrade(:before_seat_lists, spaced_names, () => {
    open_first_review(winter)
    for path in ["/accounts", "/people", "/contracts", "/contracts/forge/seats"] {
      listing = admin().get(path)
      expect listing.status() == 200 and listing.contains("\u{A0}")
    }

    lead = callers.client_for("lee", 2)
    expect actions(lead) == ["ann forge change_tier"]
    expect actions(admin(), "?team=cards%C2%A0") == actions(lead)
    expect actions(add_lead("cards")) == []
    expect reported("forge", "by_department.0")
      == "\{\"department\":\"retail\u{A0}\",\"saving\":150.00}"

    to_spaced_basic = json.object().put("action", "change_tier").put("tier", "basic\u{A0}").finish()
    decide(lead, [answer("ann", to_spaced_basic, "contested", "pro\u{A0}")])
    expect reported("forge", "saving") == "0.00"

    set_offer("forge", offer_at([("basic", 50), ("basic\u{A0}", 100), ("pro\u{A0}", 240)]))
    expect reported("forge", "saving") == "10.00"
  })
}

// ## Faults and access

test "whatever fails while an offer is replaced, it's the old one or the new one" {
  set_time_limit(5m)
  with_server(() => {
    load_contract("forge", ten_seat_forge)
    set_offer("forge", no_discounts)
    after = admin().get("/contracts").body
    set_offer("forge", offer)
    before = admin().get("/contracts").body

    reply = simulate(() => admin().put(offer_path, no_discounts.body()))
    stored = admin().get("/contracts").body
    expect stored == after or (stored == before and reply.end is not :status(204))
  })
}

// A team with contracts of its own, whose lead has answered each kind of change. The spare
// contract is put back, so that the test can repeat the request that deletes it.
fn set_up_team(name: Str) -> Customer {
  (lead, buyer) = (add_lead(name), add_buyer())
  (id, tester, writer) = ("{name}-developer", "{name}-tester", "{name}-writer")

  // `never_sees` only looks for values of 8 bytes or more.
  tiers: List<Tier> = [basic(seats: 2), Tier { ..pro(seats: 4), price: 98765.43 }]
  load_contract(name, Contract { ..bank_forge, tiers })
  load_contract("{name}-quill", quill)
  spare = Contract { ..bank_forge, minimum_seats: none, minimum_spend: 3 }
  load_contract("{name}-spare", spare)
  expect admin().delete("/contracts/{name}-spare").status() == 204
  load_contract("{name}-spare", spare)
  expect admin().post("/accounts", `{"name":"Al","role":"admin"}`).status() == 201

  path = "/contracts/{name}/offer"
  terms = Offer { ..offer, tiers: offer_at([("basic", 110), ("pro", 87654.32)]).tiers }
  expect buyer.put(path, terms.body()).status() == 204 and buyer.delete(path).status() == 204
  expect buyer.put(path, Offer { ..terms, minimum_spend: 76543.21 }.body()).status() == 204

  load("/people", [id, tester, writer].map(each => person(each, "retail", name)))
  load("/leave", [leave(id, "2026-01-01", "2026-01-02")])
  load_seats(name, seats_at("pro", [id, tester, writer]))
  load_seats("{name}-quill", [seat(writer, "standard")])
  load_use(name, [used(id, "edit", "2026-01-05"), used(tester, "edit"), used(writer, "edit")])
  load_use("{name}-quill", [used(writer, "spell")])

  duplicate =
    json.object().put("action", "release_duplicate").put("covered_by", "{name}-quill").finish()
  decide(lead, [answer(id, release_idle, "contested", contract_id: name)])
  decide(lead, [answer(tester, to_basic, "confirmed", contract_id: name)])
  decide(lead, [answer(writer, duplicate, "confirmed", contract_id: name)])

  _ = lead.get("/reviews/1/people?after={lead.get("/reviews/1/people?limit=1").text_at("next")}")
  Customer {
    people: [lead],
    staff: [admin(), buyer],
    staff_only: [
      "/accounts/*", "/contracts/*", "/people", "/leave/*", "POST /reviews", "/reviews/:id/savings",
    ],
    never_sees: [
      ([buyer], "select id, name from person"),
      ([lead], "select price from tier"),
      ([lead], "select price from offer_tier"),
      ([lead], "select minimum_spend from offer"),
    ],
    never_changes: [
      ([buyer], "select * from decision"),
      ([buyer], "select * from contract"),
      ([buyer], "select * from tier"),
      ([buyer], "select * from discount"),
    ],
    refused: [
      (buyer, "POST PUT DELETE /* except /contracts/:id/offer"),
      (admin(), "/reviews/:id/decisions"),
    ],
  }
}

fn with_review(scene: fn()) {
  with_server(() => {
    open_first_review(winter)
    scene()
  })
}

// This finds each route by itself, including any that's added later. It notes that some case of
// `suggestion` never worked. No lead may answer one that isn't a change, so a scene tests those.
test "each route keeps teams apart, and people from procurement" {
  set_time_limit(5m)
  access_test.run(with_review, set_up_team, [:shared("GET /reviews")], read_rows: test_db.rows)
}

// ## Secrets
// Each of these plays a scene with a secret and without it, and an outsider tries every route. So
// they notice a leak through a count, an order or a refusal.

test "a lead can't tell who is in another team, or what's loaded or decided for them" {
  set_time_limit(5m)
  two_worlds.run(with_bank, worlds => {
    (cards, rates) = (add_lead("cards"), add_lead("rates"))
    answers = [answer("dan", to_basic, "contested")]
    _ = worlds.secretly(owner: cards, outsiders: [rates, anonymous()], () => {
      load("/people", [person("dan", "markets", "cards")])
      load("/leave", [leave("dan", "2027-02-20", none)])
      load_seats("forge", bank_forge_seats() + [seat("dan", "pro")])
      load_use("forge", [used("dan", "edit")])
      reply = send_answers(cards, answers)
      expect reply.status() == 204
      reply
    })

    expect send_answers(rates, answers).status() == 404
    worlds.also_get(list_paths)
  })
}

const list_paths: List<Text> = [
  "/reviews/1/people?team=cards", "/reviews/1/people?overlapping=true", "/reviews/1/people?limit=1",
]

// Adds someone in retail whose unused seat is protected.
fn add_absentee(id: Str, team: Str, started_on: Str, away: [Text]) -> Reply {
  load("/people", [person(id, "retail", team, started_on)])
  load("/leave", away)
  send_seats("forge", bank_forge_seats() + [seat(id, "pro")])
}

test "procurement can't tell who holds a seat, or whether they're new or on leave" {
  set_time_limit(5m)
  two_worlds.run(with_bank, worlds => {
    buyer = add_buyer()
    reply = worlds.secretly_either(
      owner: admin(),
      outsiders: [buyer],
      () => add_absentee("abe", "cards", "2020-01-01", [leave("abe", "2027-01-04", none)]),
      () => add_absentee("zoe", "loans", "2027-02-15", []),
    )

    expect reply.status() == 204
    expect buyer.delete("/contracts/forge").status() == 403
    worlds.also_get(["/reviews/1/savings", "/reviews/1/savings?counting=confirmed"])
  })
}

test "a lead can't tell a contract's prices or terms, as long as the same choices are cheapest" {
  set_time_limit(5m)
  other_terms = Contract {
    ..forge([Tier { ..basic(seats: 30), price: 77.77 }, Tier { ..pro(seats: 1), price: 9000 }]),
    renews_on: "2029-01-31",
    minimum_spend: 50_000,
  }

  two_worlds.run(with_bank, worlds => {
    load("/people", [person("cy", "markets", "cards")])
    cards = add_lead("cards")
    reply = worlds.secretly_either(
      owner: admin(),
      outsiders: [cards],
      () => send_contract("forge", bank_forge),
      () => send_contract("forge", other_terms),
    )

    expect reply.status() == 204
    decide(cards, [answer("ann", to_basic, "confirmed")])
    expect send_answers(cards, [answer("bo", to_basic, "confirmed")]).status() == 409
    expect cards.delete("/contracts/forge").status() == 403
    expect cards.put(offer_path, offer.body()).status() == 403
    worlds.also_get(list_paths)
  })
}

test "a lead can't tell that there's an offer, as long as the same choices are cheapest" {
  set_time_limit(5m)
  terms = Offer { ..offer, minimum_seats: 7, minimum_spend: 50_000 }
  two_worlds.run(with_one_seat, worlds => {
    load_use("forge", [used("ann", "edit")])
    (buyer, cards) = (add_buyer(), add_lead("cards"))
    _ = worlds.secretly(owner: buyer, outsiders: [cards], () => {
      reply = buyer.put(offer_path, terms.body())
      expect reply.status() == 204
      reply
    })

    decide(cards, [answer("ann", to_basic, "confirmed")])
    expect cards.put(offer_path, offer.body()).status() == 403
      and cards.delete(offer_path).status() == 403
    expect cards.delete("/contracts/forge").status() == 403
    worlds.also_get(list_paths)
  })
}
