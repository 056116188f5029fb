// Query options.
import json
import keys { KeyChecks }
import server/scenarios { anonymous }
import server/test_db
import ./helpers/banks { give_trio_pro, trio, with_bank, with_trio }
import ./helpers/callers { add_buyer, add_lead, admin, with_token }
import ./helpers/replies { actions, to_basic }
import ./helpers/requests { answer, batch_of, last_quarter, leave, offer_path, person, send, used }
import ./helpers/tools { offer, probe }

with scenarios
with Keys, KeyChecks = callers.test_keys()

test "an option that a route doesn't take is refused, and the others work" {
  with_trio(() => {
    give_trio_pro(debugging: trio)
    refusal = admin().delete("/contracts/forge/usage/2026-12-01?person_id=bob")
    expect refusal.status() == 400 and refusal.text_at("field") == "person_id"
    expect actions(admin()) == trio.map(id => "{id} forge keep")

    expect send("/people?dry_run=true", [person("di", "retail", "cards")]).status() == 400
    expect admin().get("/people").int_at("items.size") == 3
    for option in ["countng=confirmed", "team=cards"] {
      expect admin().get("/reviews/1/savings?{option}").status() == 400
    }

    path = "/reviews/1/people?team=cards&overlapping=false&limit=1"
    next = admin().get(path).text_at("next")
    expect admin().get("{path}&after={next}").text_at("items.0.person.id") == "bob"
    expect anonymous().get("/healthz?x=1").status() == 200
  })
}

test "an unknown option is refused after an unknown token, and before the wrong role" {
  with_trio(() => {
    give_trio_pro(debugging: ["bob", "cy"])
    (buyer, stranger) = (add_buyer(), with_token("stranger", "a token that nobody was given"))
    expect buyer.get("/reviews/1/people").status() == 403
    expect buyer.get("/reviews/1/people?teem=cards").status() == 400
    expect stranger.get("/reviews/1/people?teem=cards").status() == 401
  })
}

// A request that works once the bank is loaded, and the options that its route takes.
data Call { method: Text, path: Text, body: Text = "", takes: List<Text> = [] }

fn every_route() -> List<Call> {
  paging: List<Text> = ["after", "limit"]
  decisions = batch_of([answer("ann", to_basic, "confirmed")])
  pages = ["/accounts", "/people", "/leave", "/contracts/forge/seats", "/reviews"]
  pages.map(path => Call { method: "GET", path, takes: paging }) + [
    Call { method: "GET", path: "/reviews/1/people", takes: paging + ["team", "overlapping"] },
    Call { method: "GET", path: "/reviews/1/savings", takes: ["counting"] },
    Call { method: "HEAD", path: "/reviews/1/savings", takes: ["counting"] },
    Call { method: "GET", path: "/contracts" },
    Call { method: "POST", path: "/reviews/1/decisions", body: decisions },
    Call { method: "POST", path: "/reviews", body: json.encode(last_quarter) },
    Call { method: "POST", path: "/accounts", body: `{"name":"Al","role":"admin"}` },
    Call { method: "POST", path: "/accounts/2/token" },
    Call { method: "DELETE", path: "/accounts/2/token" },
    Call { method: "POST", path: "/people", body: batch_of([person("al", "risk", "risk")]) },
    Call { method: "POST", path: "/leave", body: batch_of([leave("al", "2027-01-04", none)]) },
    Call { method: "DELETE", path: "/leave/al/2027-01-04" },
    Call { method: "PUT", path: offer_path, body: offer.body() },
    Call { method: "DELETE", path: offer_path },
    Call { method: "PUT", path: "/contracts/probe", body: probe.body() },
    Call { method: "PUT", path: "/contracts/probe/seats", body: batch_of([]) },
    Call { method: "POST", path: "/contracts/probe/usage", body: batch_of([used("al", "x")]) },
    Call { method: "DELETE", path: "/contracts/probe/usage/2026-12-01" },
    Call { method: "DELETE", path: "/contracts/probe" },
  ]
}

// Every row of every table.
fn all_rows() -> List<List<Text?>> {
  test_db.rows("""
    select query_to_xml('select * from ' || tablename, true, false, '')::text
    from pg_tables where schemaname = 'public' order by tablename
    """)
}

test "each route refuses every option but its own, and then changes nothing" {
  set_time_limit(5m)
  known = ["after=", "limit=1", "team=cards", "overlapping=true", "counting=confirmed"]
  unknown = ["id=1", "dry_run", "Limit=1", "limit%20=1", "limit[]=1", "=1", "%FF"]
  with_bank(() => {
    lead = add_lead("cards")
    for call in every_route() {
      client = if call.path.ends_with("decisions") { lead } else { admin() }
      own = known.filter(option => call.takes.has(option.cut('=').0))
      before = all_rows()
      for option in known.filter(each => not own.has(each)) + unknown[..] {
        query = (own + [option]).join("&")
        expect client.call(call.method, "{call.path}?{query}", call.body).status() == 400
      }

      expect all_rows() == before
      expect anonymous().call(call.method, "{call.path}?id=1", call.body).status() == 401
      expect client.call(call.method, "{call.path}?{own.join("&")}", call.body).status() < 300
    }
  })
}
