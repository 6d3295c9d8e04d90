// Requests that the scenes in main.tests use to set up a data center.
import json
import server/scenarios { TestClient, as_user }

pub const admin_token: Str = "the admin's token for tests"

fn with_token(name: Str, token: Str) -> TestClient {
  as_user(name).with_header("authorization", "Bearer {token}")
}

pub fn admin() -> TestClient { with_token("admin", admin_token) }

pub data Account { id: Int, client: TestClient }

pub fn add_account(name: Str, role: Str = "customer") -> Account {
  body = json.object().put("name", name).put("role", role).finish()
  id = admin().post("/accounts", body).int_at("id")
  token = admin().post("/accounts/{id}/token", "").text_at("token")
  Account { id, client: with_token(name, token) }
}

pub fn add_supply(name: Str, has_generator: Bool = false) -> Int {
  body = json.object().put("name", name).put("has_generator", has_generator).finish()
  admin().post("/supplies", body).int_at("id")
}
