import json
import sql
import server/access_test { Customer }
import server/db { Schema }
import server/scenarios { Reply, anonymous }
import server/test_db
import server/two_worlds
import ./scenes/helpers/banks {
  bank_forge, bank_forge_seats, give_trio_pro, open_first_review, trio, with_bank, with_one_seat,
  with_trio,
}
import ./scenes/helpers/callers { add_buyer, add_lead, admin }
import ./scenes/helpers/replies { actions, release_idle, reported, to_basic }
import ./scenes/helpers/requests {
  answer, batch_of, decide, last_quarter, leave, load, load_contract, load_seats, load_use,
  offer_path, person, seat, seats_at, send, send_answers, send_contract, send_seats, set_offer,
  used, winter,
}
import ./scenes/helpers/tools {
  Contract, Offer, Tier, basic, forge, offer, offer_at, one_tier, pro, probe, quill,
}

with scenarios
with Keys, KeyChecks = callers.test_keys()

// Runs the real server beside an empty database. Its clock starts on 2027-03-01.
pub fn with_server(scene: fn()) { test_db.run(main, database.Migrations.steps, scene) }

// Each of these had run so many of the migrations in src/database.stet, and stored a row for each
// day's use. The comments name the first migration that it lacks.
pub table EarlierBuild  | migrations: Size {
  before_answer_numbers | 11  // add_contract_is_deleted, just before add_decision_answer_number
  before_leave_days     | 14  // add_review_leave_days
  before_seat_lists     | 15  // add_contract_has_seat_list
}

// Starts today's server on the database of an earlier build, which had stored `rows`.
pub fn after_upgrade(build: EarlierBuild, rows: Sql, scene: fn()) {
  test_db.run(main, database.Migrations.steps[..build.migrations], inserts: [rows], scene)
}

// ## Query options

test "an option that a route doesn't take is refused, and the others work" {
  with_trio(() => {
    give_trio_pro(debugging: trio)
    refusal = admin().delete("/contracts/forge/usage/2026-12-01?person_id=bob")
    expect refusal.status() == 400 and refusal.text_at("field") == "person_id"
    expect actions(admin()) == trio.map(id => "{id} forge keep")

    expect send("/people?dry_run=true", [person("di", "retail", "cards")]).status() == 400
    expect admin().get("/people").int_at("items.size") == 3
    for option in ["countng=confirmed", "team=cards"] {
      expect admin().get("/reviews/1/savings?{option}").status() == 400
    }

    path = "/reviews/1/people?team=cards&overlapping=false&limit=1"
    next = admin().get(path).text_at("next")
    expect admin().get("{path}&after={next}").text_at("items.0.person.id") == "bob"
    expect anonymous().get("/healthz?x=1").status() == 200
  })
}

// A request that works once the bank is loaded, and the options that its route takes.
data Call { method: Text, path: Text, body: Text = "", takes: List<Text> = [] }

fn every_route() -> List<Call> {
  paging: List<Text> = ["after", "limit"]
  decisions = batch_of([answer("ann", to_basic, "confirmed")])
  pages = ["/accounts", "/people", "/leave", "/contracts/forge/seats", "/reviews"]
  pages.map(path => Call { method: "GET", path, takes: paging }) + [
    Call { method: "GET", path: "/reviews/1/people", takes: paging + ["team", "overlapping"] },
    Call { method: "GET", path: "/reviews/1/savings", takes: ["counting"] },
    Call { method: "HEAD", path: "/reviews/1/savings", takes: ["counting"] },
    Call { method: "GET", path: "/contracts" },
    Call { method: "POST", path: "/reviews/1/decisions", body: decisions },
    Call { method: "POST", path: "/reviews", body: json.encode(last_quarter) },
    Call { method: "POST", path: "/accounts", body: `{"name":"Al","role":"admin"}` },
    Call { method: "POST", path: "/accounts/2/token" },
    Call { method: "DELETE", path: "/accounts/2/token" },
    Call { method: "POST", path: "/people", body: batch_of([person("al", "risk", "risk")]) },
    Call { method: "POST", path: "/leave", body: batch_of([leave("al", "2027-01-04", none)]) },
    Call { method: "DELETE", path: "/leave/al/2027-01-04" },
    Call { method: "PUT", path: offer_path, body: offer.body() },
    Call { method: "DELETE", path: offer_path },
    Call { method: "PUT", path: "/contracts/probe", body: probe.body() },
    Call { method: "PUT", path: "/contracts/probe/seats", body: batch_of([]) },
    Call { method: "POST", path: "/contracts/probe/usage", body: batch_of([used("al", "x")]) },
    Call { method: "DELETE", path: "/contracts/probe/usage/2026-12-01" },
    Call { method: "DELETE", path: "/contracts/probe" },
  ]
}

// Every row of every table.
fn all_rows() -> List<List<Text?>> {
  test_db.rows("""
    select query_to_xml('select * from ' || tablename, true, false, '')::text
    from pg_tables where schemaname = 'public' order by tablename
    """)
}

test "each route refuses every option but its own, and then changes nothing" {
  set_time_limit(5m)
  known = ["after=", "limit=1", "team=cards", "overlapping=true", "counting=confirmed"]
  unknown = ["id=1", "dry_run", "Limit=1", "limit%20=1", "limit[]=1", "=1", "%FF"]
  with_bank(() => {
    lead = add_lead("cards")
    for call in every_route() {
      client = if call.path.ends_with("decisions") { lead } else { admin() }
      own = known.filter(option => call.takes.has(option.cut('=').0))
      before = all_rows()
      for option in known.filter(each => not own.has(each)) + unknown[..] {
        query = (own + [option]).join("&")
        expect client.call(call.method, "{call.path}?{query}", call.body).status() == 400
      }

      expect all_rows() == before
      expect anonymous().call(call.method, "{call.path}?id=1", call.body).status() == 401
      expect client.call(call.method, "{call.path}?{own.join("&")}", call.body).status() < 300
    }
  })
}

// ## Names

test "a name can't be loaded with an invisible space at either end, but can have one inside" {
  with_one_seat(() => {
    two = send("/people", [person("cy", "retail", "cards"), person("di", "retail", "cards\u{A0}")])
    expect two.status() == 400 and two.text_at("field") == "items[1].team"
    expect admin().get("/people").int_at("items.size") == 2

    expect send("/contracts/forge/usage", [used("ann", "\u{FEFF}edit")]).status() == 400
    load("/people", [person("cy", "retail", "credit\u{A0}cards")])
  })
}

// A method, a path and a body for each field that loads a name, which goes in place of NAME.
fn loads_of_names() -> List<(Text, Text, Text)> {
  [
    ("POST", "/accounts", `{"name":"NAME","role":"admin"}`),
    ("POST", "/accounts", `{"name":"Lee","role":"lead","team":"NAME"}`),
    ("PUT", "/contracts/quill", Contract { ..quill, product: "NAME" }.body()),
    ("PUT", "/contracts/quill", Contract { ..quill, job: "NAME" }.body()),
    ("PUT", "/contracts/quill", one_tier("Quill", 59.99, ["edit", "NAME"]).body()),
    (
      "PUT",
      "/contracts/quill",
      Contract { ..quill, tiers: [Tier { ..basic(), name: "NAME" }] }.body(),
    ),
    ("PUT", "/contracts/quill/seats", batch_of([seat("ann", "NAME")])),
    ("POST", "/contracts/forge/usage", batch_of([used("ann", "NAME")])),
    ("POST", "/people", batch_of([person("cy", "retail", "cards").replace("cy Doe", "NAME")])),
    ("POST", "/people", batch_of([person("cy", "NAME", "cards")])),
    ("POST", "/people", batch_of([person("cy", "retail", "NAME")])),
  ]
}

// Unicode's White_Space, and then the two of no width.
const space_codes: Str = `
  0009 000A 000B 000C 000D 0020 0085 00A0 1680 2000 2001 2002 2003 2004 2005 2006 2007 2008 2009
  200A 2028 2029 202F 205F 3000 200B FEFF
  `

test "each name that's loaded is refused for any space at either end, just as for a plain one" {
  with_one_seat(() => {
    for (method, path, body) in loads_of_names() {
      plain = admin().call(method, path, body.replace("NAME", "x "))
      expect plain.contains("no space at either end")
      for code in space_codes.words() {
        for name in ["x\\u{code}", "\\u{code}x"] {
          reply = admin().call(method, path, body.replace("NAME", name))
          expect reply.status() == 400 and reply.body == plain.body
        }
      }

      // U+200C isn't a space, and the last byte of à is that of U+00A0.
      expect admin().call(method, path, body.replace("NAME", "\u{200C}\u{A0}à")).status() < 300
    }
  })
}

// Every name ends in a no-break space, as earlier builds allowed.
const spaced_names: Sql = """
  insert into account (name, role, team) values ('Lee' || chr(160), 'lead', 'cards' || chr(160));
  insert into contract
    values ('forge', 'Forge' || chr(160), 'editor' || chr(160), '2027-06-30', 0, 0);
  insert into tier values
    ('forge', 'basic', 50, 0, array['edit']),
    ('forge', 'basic' || chr(160), 100, 0, array['edit' || chr(160)]),
    ('forge', 'pro' || chr(160), 250, 1, array['edit' || chr(160)]);
  insert into person
    values ('ann', 'Ann' || chr(160), 'retail' || chr(160), 'cards' || chr(160), '2020-01-01');
  insert into seat values ('forge', 'ann', 'pro' || chr(160));
  insert into usage values ('forge', 'ann', '2026-12-01', 'edit' || chr(160))
  """

test "names that were stored with such a space still work in lists, decisions, offers and reports" {
  after_upgrade(:before_seat_lists, spaced_names, () => {
    open_first_review(winter)
    for path in ["/accounts", "/people", "/contracts", "/contracts/forge/seats"] {
      listing = admin().get(path)
      expect listing.status() == 200 and listing.contains("\u{A0}")
    }

    lead = callers.client_for("lee", 2)
    expect actions(lead) == ["ann forge change_tier"]
    expect actions(admin(), "?team=cards%C2%A0") == actions(lead)
    expect actions(add_lead("cards")) == []
    expect reported("forge", "by_department.0")
      == "\{\"department\":\"retail\u{A0}\",\"saving\":150.00}"

    to_spaced_basic = json.object().put("action", "change_tier").put("tier", "basic\u{A0}").finish()
    decide(lead, [answer("ann", to_spaced_basic, "contested", "pro\u{A0}")])
    expect reported("forge", "saving") == "0.00"

    set_offer("forge", offer_at([("basic", 50), ("basic\u{A0}", 100), ("pro\u{A0}", 240)]))
    expect reported("forge", "saving") == "10.00"
  })
}

// ## Faults and access

// A team with contracts of its own, whose lead has answered each kind of change. The spare
// contract is put back, so that the test can repeat the request that deletes it.
fn set_up_team(name: Str) -> Customer {
  (lead, buyer) = (add_lead(name), add_buyer())
  (id, tester, writer) = ("{name}-developer", "{name}-tester", "{name}-writer")

  // `never_sees` only looks for values of 8 bytes or more.
  tiers: List<Tier> = [basic(seats: 2), Tier { ..pro(seats: 4), price: 98765.43 }]
  load_contract(name, Contract { ..bank_forge, tiers })
  load_contract("{name}-quill", quill)
  spare = Contract { ..bank_forge, minimum_seats: none, minimum_spend: 3 }
  load_contract("{name}-spare", spare)
  expect admin().delete("/contracts/{name}-spare").status() == 204
  load_contract("{name}-spare", spare)
  expect admin().post("/accounts", `{"name":"Al","role":"admin"}`).status() == 201

  path = "/contracts/{name}/offer"
  terms = Offer { ..offer, tiers: offer_at([("basic", 110), ("pro", 87654.32)]).tiers }
  expect buyer.put(path, terms.body()).status() == 204 and buyer.delete(path).status() == 204
  expect buyer.put(path, Offer { ..terms, minimum_spend: 76543.21 }.body()).status() == 204

  load("/people", [id, tester, writer].map(each => person(each, "retail", name)))
  load("/leave", [leave(id, "2026-01-01", "2026-01-02")])
  load_seats(name, seats_at("pro", [id, tester, writer]))
  load_seats("{name}-quill", [seat(writer, "standard")])
  load_use(name, [used(id, "edit", "2026-01-05"), used(tester, "edit"), used(writer, "edit")])
  load_use("{name}-quill", [used(writer, "spell")])

  duplicate =
    json.object().put("action", "release_duplicate").put("covered_by", "{name}-quill").finish()
  decide(lead, [answer(id, release_idle, "contested", contract_id: name)])
  decide(lead, [answer(tester, to_basic, "confirmed", contract_id: name)])
  decide(lead, [answer(writer, duplicate, "confirmed", contract_id: name)])

  _ = lead.get("/reviews/1/people?after={lead.get("/reviews/1/people?limit=1").text_at("next")}")
  Customer {
    people: [lead],
    staff: [admin(), buyer],
    staff_only: [
      "/accounts/*", "/contracts/*", "/people", "/leave/*", "POST /reviews", "/reviews/:id/savings",
    ],
    never_sees: [
      ([buyer], "select id, name from person"),
      ([lead], "select price from tier"),
      ([lead], "select price from offer_tier"),
      ([lead], "select minimum_spend from offer"),
    ],
    never_changes: [
      ([buyer], "select * from decision"),
      ([buyer], "select * from contract"),
      ([buyer], "select * from tier"),
      ([buyer], "select * from discount"),
    ],
    refused: [
      (buyer, "POST PUT DELETE /* except /contracts/:id/offer"),
      (admin(), "/reviews/:id/decisions"),
    ],
  }
}

fn with_review(scene: fn()) {
  with_server(() => {
    open_first_review(winter)
    scene()
  })
}

// This finds each route by itself, including any that's added later. It notes that some case of
// `suggestion` never worked. No lead may answer one that isn't a change, so a scene tests those.
test "each route keeps teams apart, and people from procurement" {
  set_time_limit(5m)
  access_test.run(with_review, set_up_team, [:shared("GET /reviews")], read_rows: test_db.rows)
}

// ## Secrets
// Each of these plays a scene with a secret and without it, and an outsider tries every route. So
// they notice a leak through a count, an order or a refusal.

test "a lead can't tell who is in another team, or what's loaded or decided for them" {
  set_time_limit(5m)
  two_worlds.run(with_bank, worlds => {
    (cards, rates) = (add_lead("cards"), add_lead("rates"))
    answers = [answer("dan", to_basic, "contested")]
    _ = worlds.secretly(owner: cards, outsiders: [rates, anonymous()], () => {
      load("/people", [person("dan", "markets", "cards")])
      load("/leave", [leave("dan", "2027-02-20", none)])
      load_seats("forge", bank_forge_seats() + [seat("dan", "pro")])
      load_use("forge", [used("dan", "edit")])
      reply = send_answers(cards, answers)
      expect reply.status() == 204
      reply
    })

    expect send_answers(rates, answers).status() == 404
    worlds.also_get(list_paths)
  })
}

const list_paths: List<Text> = [
  "/reviews/1/people?team=cards", "/reviews/1/people?overlapping=true", "/reviews/1/people?limit=1",
]

// Adds someone in retail whose unused seat is protected.
fn add_absentee(id: Str, team: Str, started_on: Str, away: [Text]) -> Reply {
  load("/people", [person(id, "retail", team, started_on)])
  load("/leave", away)
  send_seats("forge", bank_forge_seats() + [seat(id, "pro")])
}

test "procurement can't tell who holds a seat, or whether they're new or on leave" {
  set_time_limit(5m)
  two_worlds.run(with_bank, worlds => {
    buyer = add_buyer()
    reply = worlds.secretly_either(
      owner: admin(),
      outsiders: [buyer],
      () => add_absentee("abe", "cards", "2020-01-01", [leave("abe", "2027-01-04", none)]),
      () => add_absentee("zoe", "loans", "2027-02-15", []),
    )

    expect reply.status() == 204
    expect buyer.delete("/contracts/forge").status() == 403
    worlds.also_get(["/reviews/1/savings", "/reviews/1/savings?counting=confirmed"])
  })
}

test "a lead can't tell a contract's prices or terms, as long as the same choices are cheapest" {
  set_time_limit(5m)
  other_terms = Contract {
    ..forge([Tier { ..basic(seats: 30), price: 77.77 }, Tier { ..pro(seats: 1), price: 9000 }]),
    renews_on: "2029-01-31",
    minimum_spend: 50_000,
  }

  two_worlds.run(with_bank, worlds => {
    load("/people", [person("cy", "markets", "cards")])
    cards = add_lead("cards")
    reply = worlds.secretly_either(
      owner: admin(),
      outsiders: [cards],
      () => send_contract("forge", bank_forge),
      () => send_contract("forge", other_terms),
    )

    expect reply.status() == 204
    decide(cards, [answer("ann", to_basic, "confirmed")])
    expect send_answers(cards, [answer("bo", to_basic, "confirmed")]).status() == 409
    expect cards.delete("/contracts/forge").status() == 403
    expect cards.put(offer_path, offer.body()).status() == 403
    worlds.also_get(list_paths)
  })
}

test "a lead can't tell that there's an offer, as long as the same choices are cheapest" {
  set_time_limit(5m)
  terms = Offer { ..offer, minimum_seats: 7, minimum_spend: 50_000 }
  two_worlds.run(with_one_seat, worlds => {
    load_use("forge", [used("ann", "edit")])
    (buyer, cards) = (add_buyer(), add_lead("cards"))
    _ = worlds.secretly(owner: buyer, outsiders: [cards], () => {
      reply = buyer.put(offer_path, terms.body())
      expect reply.status() == 204
      reply
    })

    decide(cards, [answer("ann", to_basic, "confirmed")])
    expect cards.put(offer_path, offer.body()).status() == 403
      and cards.delete(offer_path).status() == 403
    expect cards.delete("/contracts/forge").status() == 403
    worlds.also_get(list_paths)
  })
}
