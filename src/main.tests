import server/db { Schema }
import server/scenarios { anonymous }
import server/test_db
import ./scenes { admin }

with scenarios
with Keys, KeyChecks = scenes.test_keys()

fn with_server(scene: fn()) { test_db.run(main, database.Migrations.steps, scene) }

// ## Accounts

test "a lead's account has a team, and no other does" {
  with_server(() => {
    expect admin().post("/accounts", `{"name":"Lee","role":"lead","team":"cards"}`).status() == 201
    expect admin().post("/accounts", `{"name":"Pat","role":"procurement"}`).status() == 201
    expect admin().post("/accounts", `{"name":"Lee","role":"lead"}`).status() == 400
    expect admin().post("/accounts", `{"name":"Al","role":"admin","team":"cards"}`).status() == 400
    expect anonymous().post("/accounts", `{"name":"Al","role":"admin"}`).status() == 401
  })
}
