// The clients that scenes call the server as.
import json
import keys { FakeKeys }
import server/scenarios { TestClient, as_user }

const admin_token: Str = "the admin's token for tests"

// The test database accepts any client, so its password is empty.
pub fn test_keys() -> FakeKeys {
  FakeKeys.with_keys([("DATABASE_URL", "".bytes), ("ADMIN_TOKEN", admin_token.bytes)])
}

pub fn with_token(name: Str, token: Str) -> TestClient {
  as_user(name).with_header("authorization", "Bearer {token}")
}

pub fn admin() -> TestClient { with_token("admin", admin_token) }

fn add_account(name: Str, body: Str) -> TestClient {
  client_for(name, admin().post("/accounts", body).int_at("id"))
}

pub fn client_for(name: Str, id: Int) -> TestClient {
  with_token(name, admin().post("/accounts/{id}/token", "").text_at("token"))
}

pub fn add_lead(team: Str) -> TestClient {
  add_account(team, json.object().put("name", team).put("role", "lead").put("team", team).finish())
}

pub fn add_buyer() -> TestClient { add_account("pat", `{"name":"Pat","role":"procurement"}`) }
pub fn add_admin() -> TestClient { add_account("al", `{"name":"Al","role":"admin"}`) }
