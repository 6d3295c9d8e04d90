// Requests that the scenes in main.tests use to set up a data center.
import json
import server/scenarios { Reply, TestClient, as_user }

pub const admin_token: Str = "the admin's token for tests"

fn with_token(name: Str, token: Str) -> TestClient {
  as_user(name).with_header("authorization", "Bearer {token}")
}

pub fn admin() -> TestClient { with_token("admin", admin_token) }

pub data Account { id: Int, client: TestClient }

pub fn add_account(name: Str, role: Str = "customer") -> Account {
  body = json.object().put("name", name).put("role", role).finish()
  id = admin().post("/accounts", body).int_at("id")
  token = admin().post("/accounts/{id}/token", "").text_at("token")
  Account { id, client: with_token(name, token) }
}

pub fn add_supply(name: Str, has_generator: Bool = false) -> Int {
  body = json.object().put("name", name).put("has_generator", has_generator).finish()
  admin().post("/supplies", body).int_at("id")
}

pub fn add_rack(name: Str) -> Int {
  admin().post("/racks", json.object().put("name", name).finish()).int_at("id")
}

// By default, outlets 1 to 3 take a c14 and outlet 4 takes a c20.
pub fn post_strip(
  name: Str,
  rack_id: Int,
  supply_id: Int,
  rated_watts: Int = 1000,
  outlets: Str = `[{"plug":"c14","count":3},{"plug":"c20","count":1}]`,
) -> Reply {
  admin().post(
    "/strips",
    """
      \{"name":"{name}","rack_id":{rack_id},"supply_id":{supply_id},
      "rated_watts":{rated_watts},"outlets":{outlets}}
      """,
  )
}
