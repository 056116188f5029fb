// Accounts, and their tokens.
import keys { KeyChecks }
import tasks
import server/scenarios { TestClient, anonymous, wait }
import server/test_db
import /src/access { Role }
import /src/main { with_server }
import ./helpers/banks { with_bank }
import ./helpers/callers { add_admin, add_buyer, add_lead, admin }
import ./helpers/replies { to_basic }
import ./helpers/requests { answer, batch_of }
import ./helpers/tools { probe }

with scenarios
with Keys, KeyChecks = callers.test_keys()

test "a lead's account has a team, and no other does" {
  with_server(() => {
    expect admin().post("/accounts", `{"name":"Lee","role":"lead","team":"cards"}`).status() == 201
    expect admin().post("/accounts", `{"name":"Pat","role":"procurement"}`).status() == 201
    expect admin().post("/accounts", `{"name":"Lee","role":"lead"}`).status() == 400
    expect admin().post("/accounts", `{"name":"Al","role":"admin","team":"cards"}`).status() == 400
    expect anonymous().post("/accounts", `{"name":"Al","role":"admin"}`).status() == 401
  })
}

test "only administrators hand out tokens, and one that's replaced or revoked stops working" {
  with_server(() => {
    (lead, buyer) = (add_lead("cards"), add_buyer())
    expect admin().get("/accounts").text_at("items.1.team") == "cards"
    for client in [lead, buyer] { expect client.post("/accounts/1/token", "").status() == 403 }

    expect admin().post("/accounts/2/token", "").status() == 201
    expect admin().delete("/accounts/3/token").status() == 204
    for client in [lead, buyer] { expect client.get("/accounts").status() == 401 }
  })
}

test "the token that's a setting can't be replaced or revoked, and the reply says so" {
  with_server(() => {
    for method in ["POST", "DELETE"] {
      reply = admin().call(method, "/accounts/1/token", "")
      expect reply.status() == 409 and reply.text_at("code") == "token_is_a_setting"
    }
  })
}

test "any account's token stops working just if the request to end it succeeds" {
  (at, method) = (each(0..4), each("POST", "DELETE"))
  with_server(() => {
    clients = [admin(), add_lead("cards"), add_buyer(), add_admin()]
    expect admin().get("/accounts").int_at("items.size") == clients.size

    is_ended = admin().call(method, "/accounts/{at + 1}/token", "").status() < 300
    for other, client in clients {
      expect client.get("/reviews").status() == if is_ended and other == at { 401 } else { 200 }
    }
  })
}

// Ends account 2's token by `method`, while the body of its client's request is still arriving.
fn status_as_token_ends(client: TestClient, method: Str, request: (Str, Str, Str)) -> Int {
  (verb, path, body) = request
  statuses = tasks.map_index(2, at => {
    if at == 0 {
      return client.with_slow_body(2s).call(verb, path, body).status()
    }

    wait(1s)
    admin().call(method, "/accounts/2/token", "").status()
  })

  expect statuses[1] == if method == "POST" { 201 } else { 204 }
  statuses[0]
}

test "an administrator who has been revoked can't finish asking for a new token" {
  with_server(() => {
    expect status_as_token_ends(add_admin(), "DELETE", ("POST", "/accounts/2/token", `{}`)) == 401
    expect test_db.rows("select id from account where token_hash is not null").is_empty()
  })
}

test "no kind of caller reads or saves anything with a token that ended as their request arrived" {
  decisions = batch_of([answer("ann", to_basic, "confirmed")])
  cases: List<(Role, (Str, Str, Str))> = [
    (:admin, ("PUT", "/contracts/probe", probe.body())),
    (:admin, ("GET", "/people", `{}`)),
    (:admin, ("GET", "/reviews/1/people", `{}`)),
    (:procurement, ("GET", "/reviews/1/savings", `{}`)),
    (:lead, ("GET", "/reviews", `{}`)),
    (:lead, ("GET", "/reviews/1/people", `{}`)),
    (:lead, ("POST", "/reviews/1/decisions", decisions)),
  ]

  (role, request) = cases[each(0..cases.size)]
  method = each("POST", "DELETE")
  with_bank(() => {
    client = match role {
      :admin => add_admin()
      :procurement => add_buyer()
      :lead => add_lead("cards")
    }

    expect status_as_token_ends(client, method, request) == 401
  })
}
