// These tests run the real server beside an empty database, on a simulated network and clock.
import keys { FakeKeys }
import server/db { Schema }
import server/scenarios { anonymous }
import server/test_db
import ./requests { add_account, add_supply, admin, admin_token }

with scenarios

// The test database accepts any client, so its password is empty.
with Keys, KeyChecks =
  FakeKeys.with_keys([("DATABASE_URL", "".bytes), ("ADMIN_TOKEN", admin_token.bytes)])

fn with_server(scene: fn()) { test_db.run(main, database.Migrations.steps, scene) }

// ## Accounts

test "only technicians hand out tokens, and a new token ends the last one" {
  with_server(() => {
    ann = add_account("ann")
    expect anonymous().post("/accounts/{ann.id}/token", "").status() == 401
    expect ann.client.post("/accounts/{ann.id}/token", "").status() == 403
    expect admin().post("/accounts/{ann.id}/token", "").status() == 201
    expect ann.client.post("/accounts/{ann.id}/token", "").status() == 401
  })
}

// ## Supplies

test "a technician adds supplies, each with its own name" {
  with_server(() => {
    body = `{"name":"B","has_generator":true}`
    expect add_supply("A") == 1
    expect add_account("ann").client.post("/supplies", body).status() == 403
    added = add_account("tom", "technician").client.post("/supplies", body)
    expect added.body == `{"id":2,"name":"B","has_generator":true}`
    expect admin().post("/supplies", body).text_at("code") == "name_taken"
  })
}
