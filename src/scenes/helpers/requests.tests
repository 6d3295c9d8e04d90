// The requests that scenes send. Each is from the admin.
import json
import server/scenarios { Reply, TestClient, as_user }
import /src/wiring { Move }

pub const admin_token: Str = "the admin's token for tests"

pub fn with_token(name: Str, token: Str) -> TestClient {
  as_user(name).with_header("authorization", "Bearer {token}")
}

pub fn admin() -> TestClient { with_token("admin", admin_token) }

pub data Account { id: Int, client: TestClient }

pub fn add_account(name: Str, role: Str = "customer") -> Account {
  body = json.object().put("name", name).put("role", role).finish()
  id = admin().post("/accounts", body).int_at("id")
  token = admin().post("/accounts/{id}/token", "").text_at("token")
  Account { id, client: with_token(name, token) }
}

pub fn add_supply(name: Str, has_generator: Bool = false) -> Int {
  body = json.object().put("name", name).put("has_generator", has_generator).finish()
  admin().post("/supplies", body).int_at("id")
}

pub fn add_rack(name: Str) -> Int {
  admin().post("/racks", json.object().put("name", name).finish()).int_at("id")
}

// By default, outlets 1 to 3 take a c14 and outlet 4 takes a c20.
pub fn post_strip(
  name: Str,
  rack_id: Int,
  supply_id: Int,
  rated_watts: Int = 1000,
  outlets: Str = `[{"plug":"c14","count":3},{"plug":"c20","count":1}]`,
) -> Reply {
  admin().post(
    "/strips",
    """
      \{"name":"{name}","rack_id":{rack_id},"supply_id":{supply_id},
      "rated_watts":{rated_watts},"outlets":{outlets}}
      """,
  )
}

pub fn patch_strip(id: Int, body: Str) -> Reply { admin().patch("/strips/{id}", body) }

pub fn rename_strip(id: Int, name: Str) -> Reply {
  patch_strip(id, json.object().put("name", name).finish())
}

pub fn set_rating(id: Int, watts: Int) -> Reply {
  patch_strip(id, json.object().put("rated_watts", watts).finish())
}

pub fn set_supply(id: Int, supply_id: Int) -> Reply {
  patch_strip(id, json.object().put("supply_id", supply_id).finish())
}

// Each cord is a strip's id and an outlet.
pub fn server_body(
  name: Str,
  customer_id: Int,
  rack_id: Int,
  cords: [(Int, Int)],
  watts: Int = 100,
  needs_two_supplies: Bool = false,
  plug: Str = "c14",
) -> Text {
  sent = cords.map(
    ((strip, outlet)) => "\{\"plug\":\"{plug}\",\"strip_id\":{strip},\"outlet\":{outlet}}"
  )
  """
    \{"name":"{name}","customer_id":{customer_id},"rack_id":{rack_id},"watts":{watts},
    "needs_two_supplies":{needs_two_supplies},"cords":[{sent.join(",")}]}
    """
}

pub fn post_server(
  name: Str,
  customer_id: Int,
  rack_id: Int,
  cords: [(Int, Int)],
  watts: Int = 100,
  needs_two_supplies: Bool = false,
  plug: Str = "c14",
) -> Reply {
  body = server_body(name, customer_id, rack_id, cords, watts, needs_two_supplies, plug)
  admin().post("/servers", body)
}

pub fn patch_server(id: Int, body: Str) -> Reply { admin().patch("/servers/{id}", body) }

pub fn names_in(page: Reply) -> List<Text> {
  List.filled_by(page.int_at("items.size"), at => page.text_at("items.{at}.name"))
}

pub fn move_cord(id: Int, strip_id: Int, outlet: Int, may_lose_generator: Bool = false) -> Reply {
  var body = json.object().put("strip_id", strip_id).put("outlet", outlet)
  if may_lose_generator { body = body.put("may_lose_generator", true) }
  admin().post("/cords/{id}/move", body.finish())
}

// Each move is a cord's id, a strip's id and an outlet.
pub fn removal_of(moves: [(Int, Int, Int)]) -> Text {
  sent = moves.map(((cord_id, strip_id, outlet)) => Move { cord_id, strip_id, outlet })
  json.object().put("moves", sent).finish()
}

pub fn remove_strip(id: Int, moves: [(Int, Int, Int)]) -> Reply {
  admin().post("/strips/{id}/removal", removal_of(moves))
}

pub fn accept_proposal(strip_id: Int, proposal: Reply) -> Reply {
  admin().post("/strips/{strip_id}/removal", "\{\"moves\":{proposal.json_at("moves")}}")
}

pub fn post_order(strip_id: Int, moves: [(Int, Int, Int)]) -> Reply {
  admin().post("/strips/{strip_id}/work-order", removal_of(moves))
}

pub fn get_order(order: Int) -> Reply { admin().get("/work-orders/{order}") }

pub fn post_done(id: Int, cord_id: Int) -> Reply {
  admin().post("/work-orders/{id}/done", json.object().put("cord_id", cord_id).finish())
}

pub fn post_finish(id: Int) -> Reply { admin().post("/work-orders/{id}/finish", "") }

pub fn post_cancel(id: Int) -> Reply { admin().post("/work-orders/{id}/cancel", "") }
