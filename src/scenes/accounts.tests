// Scenes about accounts and their tokens.
import json
import random
import sql
import tasks
import server/db { Schema }
import server/scenarios { Reply, TestClient, anonymous, run_command, set_peer, start, wait }
import server/test_db
import /src/access { Role }
import /src/database
import /src/main
import ./helpers/requests {
  Account, add_account, add_rack, add_supply, admin, admin_token, post_done, post_order,
  post_server, post_strip, server_body, with_token,
}
import ./helpers/service { all_rows, at_once, with_service }
import ./helpers/sites { Site, add_mixed_site, supply_a }

with scenarios

// ## Who adds accounts and makes tokens

test "only technicians hand out tokens, and a new token ends the last one" {
  with_service(() => {
    ann = add_account("ann")
    expect admin().get("/accounts").json_at("items.1") == `{"id":2,"name":"ann","role":"customer"}`
    expect anonymous().post("/accounts/{ann.id}/token", "").status() == 401
    expect ann.client.post("/accounts/{ann.id}/token", "").status() == 403
    expect admin().post("/accounts/{ann.id}/token", "").status() == 201
    expect ann.client.post("/accounts/{ann.id}/token", "").status() == 401
  })
}

test "only account 1 adds a technician, or makes another technician's token" {
  with_service(() => {
    (tom, sue) = (add_account("tom", "technician"), add_account("sue", "technician"))
    (rows, body) = (all_rows(), `{"name":"una","role":"technician"}`)
    expect tom.client.post("/accounts", body).status() == 403
    expect tom.client.post("/accounts/{sue.id}/token", "").status() == 403
    expect sue.client.post("/accounts/{tom.id}/token", "").status() == 403
    expect all_rows() == rows and tom.client.get("/accounts").status() == 200
    expect sue.client.post("/racks", `{"name":"R1"}`).status() == 201

    added = admin().post("/accounts", body)
    expect added.status() == 201 and added.int_at("id") == sue.id + 1
    expect admin().post("/accounts/{sue.id}/token", "").status() == 201
  })
}

test "a new technician with no name gets 400, even from one who may not add technicians" {
  with_service(() => {
    tom = add_account("tom", "technician").client
    expect tom.post("/accounts", `{"name":"","role":"technician"}`).status() == 400
  })
}

test "any technician adds customers, makes their tokens and replaces their own" {
  with_service(() => {
    tom = add_account("tom", "technician")
    id = tom.client.post("/accounts", `{"name":"ann","role":"customer"}`).int_at("id")
    ann = with_token("ann", tom.client.post("/accounts/{id}/token", "").text_at("token"))
    expect ann.get("/servers").status() == 200
    expect tom.client.post("/accounts/{id + 1}/token", "").status() == 404

    renewed = with_token("new", tom.client.post("/accounts/{tom.id}/token", "").text_at("token"))
    expect tom.client.post("/racks", `{"name":"R1"}`).status() == 401
    expect renewed.post("/racks", `{"name":"R1"}`).status() == 201
  })
}

test "each account has one token that works, whoever has tried to replace it" {
  with_service(() => {
    (ann, tom) = (add_account("ann"), add_account("tom", "technician"))
    accounts = [Account { id: 1, client: admin() }, ann, copy tom]
    (account, by) = (accounts[each(0..3)], each(admin(), tom.client))

    reply = by.post("/accounts/{account.id}/token", "")
    is_replaced = reply.status() == 201
    expect account.client.get("/supplies").status() == if is_replaced { 401 } else { 200 }
    if is_replaced {
      expect with_token("new", reply.text_at("token")).get("/supplies").status() == 200
    }
  })
}

// ## The admin's token

test "the service doesn't start without an ADMIN_TOKEN of 16 bytes" {
  setting = each("", "ADMIN_TOKEN={"x".repeat(15)}")
  test_db.run(main.main, database.Migrations.steps, autostart: false, () => {
    ended = run_command(setting)
    expect ended.exit_code == 2 and ended.stderr.contains("ADMIN_TOKEN")
  })
}

test "the admin's token is a setting, so the admin can't be given another" {
  with_service(() => {
    refused = add_account("tom", "technician").client.post("/accounts/1/token", "")
    expect refused.status() == 409 and refused.text_at("code") == "token_is_a_setting"
    expect admin().get("/accounts").status() == 200
  })
}

test "a new ADMIN_TOKEN is the only way in as the admin, even if an older build stored another" {
  older_steps = database.Migrations.steps[..9]
  stored: Sql = "update account set token_hash = sha256('a stored token')"
  test_db.run(
    main.main,
    older_steps,
    settings: ["ADMIN_TOKEN={admin_token}"],
    inserts: [stored],
    () => {
      start(["ADMIN_TOKEN=the admin's second token"])
      expect with_token("new", "the admin's second token").get("/accounts").status() == 200
      expect admin().get("/accounts").status() == 401
      expect with_token("stored", "a stored token").get("/accounts").status() == 401
    },
  )
}

// ## Replacing a token while it's in use

// Gives the account a new token while `request` is under way, and expects nothing to be saved
// once that has been answered. Returns the request's reply, and a client that has the new token.
fn replace_token_during(account: Account, request: fn() -> Reply) -> (Reply, TestClient) {
  (reply, (token, rows)) = tasks.all(request, () => {
    wait(300ms)
    replaced = admin().post("/accounts/{account.id}/token", "")
    (replaced.text_at("token"), all_rows())
  })

  expect all_rows() == rows
  (reply, with_token("renewed", token))
}

test "a technician whose token is replaced can't take the account back with a slow request" {
  with_service(() => {
    tom = add_account("tom", "technician")
    slow = tom.client.with_slow_body(1s)
    (late, renewed) = replace_token_during(tom, () => slow.post("/accounts/{tom.id}/token", "\{}"))
    expect late.status() == 401 and renewed.get("/accounts").status() == 200
  })
}

// One request to each route that writes. They suit `add_mixed_site`, with a server on strip a1,
// and `add_order_elsewhere`.
const every_write: List<(Str, Str, Str)> = [
  ("POST", "/accounts", `{"name":"bo","role":"customer"}`),
  ("POST", "/accounts/2/token", "\{}"),
  ("POST", "/supplies", `{"name":"D","has_generator":true}`),
  ("PATCH", "/supplies/1", `{"has_generator":false}`),
  ("DELETE", "/supplies/3", "\{}"),
  ("POST", "/racks", `{"name":"R2"}`),
  (
    "POST",
    "/strips",
    `{"name":"c","rack_id":1,"supply_id":1,"rated_watts":9,"outlets":[{"plug":"c14","count":1}]}`,
  ),
  ("PATCH", "/strips/1", `{"rated_watts":900}`),
  ("POST", "/strips/1/removal", `{"moves":[{"cord_id":1,"strip_id":2,"outlet":1}]}`),
  (
    "POST",
    "/servers",
    `{"name":"db","customer_id":2,"rack_id":1,"watts":9,"needs_two_supplies":false,`
      + `"cords":[{"plug":"c14","strip_id":1,"outlet":2}]}`,
  ),
  ("PATCH", "/servers/1", `{"watts":9}`),
  ("DELETE", "/servers/1", "\{}"),
  ("POST", "/cords/1/move", `{"strip_id":2,"outlet":1}`),
  ("POST", "/strips/1/work-order", `{"moves":[{"cord_id":1,"strip_id":2,"outlet":1}]}`),
  ("POST", "/work-orders/1/done", `{"cord_id":2}`),
  ("POST", "/work-orders/1/finish", "\{}"),
  ("POST", "/work-orders/1/cancel", "\{}"),
]

// Opens order 1 in a rack of its own, and does its only step.
fn add_order_elsewhere(site: Site) {
  rack = add_rack("elsewhere")
  strips = ["x", "y"].map(name => post_strip(name, rack, supply_a).int_at("id"))
  _ = post_server("far", site.ann.id, rack, [(strips[0], 1)])
  expect post_order(strips[0], [(2, strips[1], 1)]).status() == 201
  expect post_done(1, 2).status() == 200
}

test "no route saves a request whose token was replaced while it was being sent" {
  (method, path, body) = every_write[each(0..every_write.size)]
  with_service(() => {
    site = add_mixed_site()
    _ = site.post_server("web", [(1, 1)])
    add_order_elsewhere(site)
    _ = add_supply("C")
    tom = add_account("tom", "technician")
    slow = tom.client.with_slow_body(1s)
    (late, renewed) = replace_token_during(tom, () => slow.call(method, path, body))
    expect late.status() == 401
    expect renewed.call(method, path, body).status() is 200 | 201 | 204
  })
}

// Each cord takes a round trip to the database, so this write is slower than replacing a token.
test "a write that has begun is saved before its token is replaced, and not after" {
  with_service(() => {
    (site, tom) = (add_mixed_site(), add_account("tom", "technician"))
    strip = site.add_strip("wide", supply_a, rated_watts: 1000)
    body = server_body("web", site.ann.id, site.rack, List.filled_by(8, at => (strip, at + 1)))

    set_peer("sql", :slow(50ms))
    (added, _) = replace_token_during(tom, () => tom.client.post("/servers", body))
    expect added.status() == 201
  })
}

test "of two holders of a token who replace it at once, only one gets a new one" {
  with_service(() => {
    tom = add_account("tom", "technician")
    path = "/accounts/{tom.id}/token"
    replies = at_once(() => tom.client.post(path, ""), () => tom.client.post(path, ""))
    expect replies.map(reply => reply.status()).sorted() == [201, 401]
    for reply in replies.filter(reply => reply.status() == 201) {
      expect with_token("new", reply.text_at("token")).get("/accounts").status() == 200
    }
  })
}

test "the admin's replacement ends a token that its holder is making at the same time" {
  with_service(() => {
    tom = add_account("tom", "technician")
    path = "/accounts/{tom.id}/token"
    replies = at_once(() => tom.client.post(path, ""), () => admin().post(path, ""))

    expect with_token("new", replies[1].text_at("token")).get("/accounts").status() == 200
    if replies[0].status() != 401 {
      expect with_token("holder", replies[0].text_at("token")).get("/accounts").status() == 401
    }
  })
}

// ## A leaked token

// Adds an account of any role, asks for any account's token, or sends any other write.
fn abuse(client: TestClient, edit rng: random.Rng) -> Reply {
  role = Role.all[rng.below(Role.all.size)]
  id = 1 + rng.below(admin().get("/accounts").int_at("items.size") + 1)
  (method, path, body) = every_write[rng.below(every_write.size)]
  match rng.below(4) {
    0 => client.post("/accounts", json.object().put("name", "x").put("role", role).finish())
    1..=2 => client.post("/accounts/{id}/token", "")
    else => client.call(method, path, body)
  }
}

// The holder keeps each token that they're sent, and uses any of those that still work.
test "whatever was done with a leaked token, its holder can't write once it's replaced" {
  set_time_limit(5m)
  var rng = random.new(each(0..8))
  with_service(() => {
    _ = add_mixed_site()
    (tom, _) = (add_account("tom", "technician"), add_account("sue", "technician"))
    var held: List<TestClient> = [copy tom.client]
    for _ in 0..40 {
      working = held.filter(client => client.get("/supplies").status() == 200)
      reply = abuse(working[rng.below(working.size)], edit rng)
      if reply.contains(`"token":`) { held.push(with_token("holder", reply.text_at("token"))) }
    }

    expect admin().post("/accounts/{tom.id}/token", "").status() == 201
    rows = all_rows()
    for client in held {
      for (method, path, body) in every_write {
        expect client.call(method, path, body).status() is 401 | 403
      }
    }

    expect held.size > 1 and all_rows() == rows
  })
}
