import server/db { Schema }
import server/scenarios { anonymous }
import server/test_db
import ./scenes { add_buyer, add_lead, admin }

with scenarios
with Keys, KeyChecks = scenes.test_keys()

fn with_server(scene: fn()) { test_db.run(main, database.Migrations.steps, scene) }

// ## Accounts

test "a lead's account has a team, and no other does" {
  with_server(() => {
    expect admin().post("/accounts", `{"name":"Lee","role":"lead","team":"cards"}`).status() == 201
    expect admin().post("/accounts", `{"name":"Pat","role":"procurement"}`).status() == 201
    expect admin().post("/accounts", `{"name":"Lee","role":"lead"}`).status() == 400
    expect admin().post("/accounts", `{"name":"Al","role":"admin","team":"cards"}`).status() == 400
    expect anonymous().post("/accounts", `{"name":"Al","role":"admin"}`).status() == 401
  })
}

test "only administrators hand out tokens, and one that's replaced or revoked stops working" {
  with_server(() => {
    (lead, buyer) = (add_lead("cards"), add_buyer())
    expect admin().get("/accounts").text_at("items.1.team") == "cards"
    for client in [lead, buyer] { expect client.post("/accounts/1/token", "").status() == 403 }

    expect admin().post("/accounts/2/token", "").status() == 201
    expect admin().delete("/accounts/3/token").status() == 204
    for client in [lead, buyer] { expect client.get("/accounts").status() == 401 }
  })
}
