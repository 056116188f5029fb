// What each kind of caller can reach, or find out, on any route.
import json
import keys { KeyChecks }
import server/access_test { Customer }
import server/scenarios { Reply, anonymous }
import server/test_db
import server/two_worlds
import /src/main { with_server }
import ./helpers/banks { bank_forge, bank_forge_seats, open_first_review, with_bank, with_one_seat }
import ./helpers/callers { add_buyer, add_lead, admin }
import ./helpers/replies { release_idle, to_basic }
import ./helpers/requests {
  answer, decide, leave, load, load_contract, load_seats, load_use, offer_path, person, seat,
  seats_at, send_answers, send_contract, send_seats, used, winter,
}
import ./helpers/tools { Contract, Offer, Tier, basic, forge, offer, offer_at, pro, quill }

with scenarios
with Keys, KeyChecks = callers.test_keys()

// ## Every route as every caller

// A team with contracts of its own, whose lead has answered each kind of change. The spare
// contract is put back, so that the test can repeat the request that deletes it.
fn set_up_team(name: Str) -> Customer {
  (lead, buyer) = (add_lead(name), add_buyer())
  (id, tester, writer) = ("{name}-developer", "{name}-tester", "{name}-writer")

  // `never_sees` only looks for values of 8 bytes or more.
  tiers: List<Tier> = [basic(seats: 2), Tier { ..pro(seats: 4), price: 98765.43 }]
  load_contract(name, Contract { ..bank_forge, tiers })
  load_contract("{name}-quill", quill)
  spare = Contract { ..bank_forge, minimum_seats: none, minimum_spend: 3 }
  load_contract("{name}-spare", spare)
  expect admin().delete("/contracts/{name}-spare").status() == 204
  load_contract("{name}-spare", spare)
  expect admin().post("/accounts", `{"name":"Al","role":"admin"}`).status() == 201

  path = "/contracts/{name}/offer"
  terms = Offer { ..offer, tiers: offer_at([("basic", 110), ("pro", 87654.32)]).tiers }
  expect buyer.put(path, terms.body()).status() == 204 and buyer.delete(path).status() == 204
  expect buyer.put(path, Offer { ..terms, minimum_spend: 76543.21 }.body()).status() == 204

  load("/people", [id, tester, writer].map(each => person(each, "retail", name)))
  load("/leave", [leave(id, "2026-01-01", "2026-01-02")])
  load_seats(name, seats_at("pro", [id, tester, writer]))
  load_seats("{name}-quill", [seat(writer, "standard")])
  load_use(name, [used(id, "edit", "2026-01-05"), used(tester, "edit"), used(writer, "edit")])
  load_use("{name}-quill", [used(writer, "spell")])

  duplicate =
    json.object().put("action", "release_duplicate").put("covered_by", "{name}-quill").finish()
  decide(lead, [answer(id, release_idle, "contested", contract_id: name)])
  decide(lead, [answer(tester, to_basic, "confirmed", contract_id: name)])
  decide(lead, [answer(writer, duplicate, "confirmed", contract_id: name)])

  _ = lead.get("/reviews/1/people?after={lead.get("/reviews/1/people?limit=1").text_at("next")}")
  Customer {
    people: [lead],
    staff: [admin(), buyer],
    staff_only: [
      "/accounts/*", "/contracts/*", "/people", "/leave/*", "POST /reviews", "/reviews/:id/savings",
    ],
    never_sees: [
      ([buyer], "select id, name from person"),
      ([lead], "select price from tier"),
      ([lead], "select price from offer_tier"),
      ([lead], "select minimum_spend from offer"),
    ],
    never_changes: [
      ([buyer], "select * from decision"),
      ([buyer], "select * from contract"),
      ([buyer], "select * from tier"),
      ([buyer], "select * from discount"),
    ],
    refused: [
      (buyer, "POST PUT DELETE /* except /contracts/:id/offer"),
      (admin(), "/reviews/:id/decisions"),
    ],
  }
}

fn with_review(scene: fn()) {
  with_server(() => {
    open_first_review(winter)
    scene()
  })
}

// This finds each route by itself, including any that's added later. It notes that some case of
// `suggestion` never worked. No lead may answer one that isn't a change, so a scene tests those.
test "each route keeps teams apart, and people from procurement" {
  set_time_limit(5m)
  access_test.run(with_review, set_up_team, [:shared("GET /reviews")], read_rows: test_db.rows)
}

// ## Secrets
// Each of these plays a scene with a secret and without it, and an outsider tries every route. So
// they notice a leak through a count, an order or a refusal.

const list_paths: List<Text> = [
  "/reviews/1/people?team=cards", "/reviews/1/people?overlapping=true", "/reviews/1/people?limit=1",
]

test "a lead can't tell who is in another team, or what's loaded or decided for them" {
  set_time_limit(5m)
  two_worlds.run(with_bank, worlds => {
    (cards, rates) = (add_lead("cards"), add_lead("rates"))
    answers = [answer("dan", to_basic, "contested")]
    _ = worlds.secretly(owner: cards, outsiders: [rates, anonymous()], () => {
      load("/people", [person("dan", "markets", "cards")])
      load("/leave", [leave("dan", "2027-02-20", none)])
      load_seats("forge", bank_forge_seats() + [seat("dan", "pro")])
      load_use("forge", [used("dan", "edit")])
      reply = send_answers(cards, answers)
      expect reply.status() == 204
      reply
    })

    expect send_answers(rates, answers).status() == 404
    worlds.also_get(list_paths)
  })
}

// Adds someone in retail whose unused seat is protected.
fn add_absentee(id: Str, team: Str, started_on: Str, away: [Text]) -> Reply {
  load("/people", [person(id, "retail", team, started_on)])
  load("/leave", away)
  send_seats("forge", bank_forge_seats() + [seat(id, "pro")])
}

test "procurement can't tell who holds a seat, or whether they're new or on leave" {
  set_time_limit(5m)
  two_worlds.run(with_bank, worlds => {
    buyer = add_buyer()
    reply = worlds.secretly_either(
      owner: admin(),
      outsiders: [buyer],
      () => add_absentee("abe", "cards", "2020-01-01", [leave("abe", "2027-01-04", none)]),
      () => add_absentee("zoe", "loans", "2027-02-15", []),
    )

    expect reply.status() == 204
    expect buyer.delete("/contracts/forge").status() == 403
    worlds.also_get(["/reviews/1/savings", "/reviews/1/savings?counting=confirmed"])
  })
}

test "a lead can't tell a contract's prices or terms, as long as the same choices are cheapest" {
  set_time_limit(5m)
  other_terms = Contract {
    ..forge([Tier { ..basic(seats: 30), price: 77.77 }, Tier { ..pro(seats: 1), price: 9000 }]),
    renews_on: "2029-01-31",
    minimum_spend: 50_000,
  }

  two_worlds.run(with_bank, worlds => {
    load("/people", [person("cy", "markets", "cards")])
    cards = add_lead("cards")
    reply = worlds.secretly_either(
      owner: admin(),
      outsiders: [cards],
      () => send_contract("forge", bank_forge),
      () => send_contract("forge", other_terms),
    )

    expect reply.status() == 204
    decide(cards, [answer("ann", to_basic, "confirmed")])
    expect send_answers(cards, [answer("bo", to_basic, "confirmed")]).status() == 409
    expect cards.delete("/contracts/forge").status() == 403
    expect cards.put(offer_path, offer.body()).status() == 403
    worlds.also_get(list_paths)
  })
}

test "a lead can't tell that there's an offer, as long as the same choices are cheapest" {
  set_time_limit(5m)
  terms = Offer { ..offer, minimum_seats: 7, minimum_spend: 50_000 }
  two_worlds.run(with_one_seat, worlds => {
    load_use("forge", [used("ann", "edit")])
    (buyer, cards) = (add_buyer(), add_lead("cards"))
    _ = worlds.secretly(owner: buyer, outsiders: [cards], () => {
      reply = buyer.put(offer_path, terms.body())
      expect reply.status() == 204
      reply
    })

    decide(cards, [answer("ann", to_basic, "confirmed")])
    expect cards.put(offer_path, offer.body()).status() == 403
      and cards.delete(offer_path).status() == 403
    expect cards.delete("/contracts/forge").status() == 403
    worlds.also_get(list_paths)
  })
}
