// These tests run the real server beside an empty database, on a simulated network and clock.
import error
import json
import tasks
import server/access_test { Customer }
import server/db
import server/scenarios { PeerResponse, Reply, TestClient, anonymous, becomes_true, set_peer, wait }
import server/test_db
import server/two_worlds
import ./wiring { Plug }
import ./scenes/helpers/model { Model }
import ./scenes/helpers/requests {
  Account, add_account, add_rack, add_supply, admin, names_in, post_server, post_strip, set_rating,
}
import ./scenes/helpers/service { with_service }
import ./scenes/helpers/sites {
  Site, add_mixed_site, strip_a1, strip_a2, strip_b1, supply_a, supply_b,
}

with scenarios

// ## The size of a request

test "a technician can send the largest body, and gets 413 for a larger one" {
  with_service(() => {
    tom = add_account("tom", "technician").client
    expect tom.post("/racks", `{"name":"R1"}`.pad_end(65_536)).status() == 201
    expect tom.post("/racks", `{"name":"R2"}`.pad_end(65_537)).status() == 413
  })
}

// ## Outages

test "a server stops when every one of its cords loses power" {
  with_service(() => {
    (site, bo) = (add_mixed_site(), add_account("bo"))
    _ = site.post_server("on a", [(strip_a1, 1)])
    _ = site.post_server("twice on a", [(strip_a1, 2), (strip_a2, 1)])
    _ = site.post_server("on both", [(strip_a1, 3), (strip_b1, 1)])
    _ = site.post_server("on b", [(strip_b1, 2)])
    _ = post_server("bo's", bo.id, site.rack, [(strip_b1, 3)])

    ann = site.ann.client
    expect names_in(ann.get("/supplies/{supply_a}/outage")) == ["on a", "twice on a"]
    expect names_in(ann.get("/supplies/{supply_b}/outage")) == ["on b"]
    expect names_in(ann.get("/supplies/{add_supply("C")}/outage")).is_empty()
    expect ann.get("/supplies/99/outage").status() == 404
    expect names_in(bo.client.get("/supplies/{supply_a}/outage")).is_empty()
    expect names_in(admin().get("/supplies/{supply_b}/outage")) == ["on b", "bo's"]

    next = ann.get("/supplies/{supply_a}/outage?limit=1").text_at("next")
    expect names_in(ann.get("/supplies/{supply_a}/outage?after={next}")) == ["twice on a"]

    expect names_in(ann.get("/blackout")) == ["on b"]
    _ = admin().patch("/supplies/{supply_a}", `{"has_generator":false}`)
    expect names_in(ann.get("/blackout")) == ["on a", "twice on a", "on both", "on b"]
  })
}

// Follows a list to its last page.
fn all_names(client: TestClient, path: Str, limit: Int) -> List<Text> {
  var names = List<Text>(), after = ""
  loop {
    page = client.get("{path}?limit={limit}&after={after}")
    names.append(names_in(page))
    if not page.contains(`"next"`) { return names }
    after = page.text_at("next")
  }
}

// `feeds` has the position of each cord's supply.
data Wired { name: Text, customer_id: Int, feeds: List<Int> }

// Every way to share up to four cords among three supplies, and some ways to share all eight.
fn every_wiring() -> List<List<Int>> {
  var wirings: List<List<Int>> = [[0; 8], [0, 0, 0, 0, 0, 0, 0, 1], [1, 0, 0, 0, 0, 0, 0, 0]]
  for code in 1..125 {
    counts = [code % 5, code / 5 % 5, code / 25]
    if counts.sum() <= 4 {
      wirings.push([0, 1, 2].flat_map(at => List.filled(counts[at], at)))
    }
  }

  wirings
}

// Gives each customer a server of each wiring. The racks are used in turn, and have two strips on
// each supply.
fn add_every_wiring(customers: [Account], supplies: [Int]) -> List<Wired> {
  racks = ["R1", "R2"].map(name => add_rack(name))
  outlets = `[{"plug":"c14","count":128}]`
  strips = racks.map(
    rack => List.filled_by(
      6,
      at => post_strip("s{at}", rack, supplies[at / 2], 100_000, outlets).int_at("id"),
    )
  )

  var wired = List<Wired>(), used = Map<Int, Int>()
  for feeds in every_wiring() {
    for customer in customers {
      (name, rack) = ("server {wired.size}", wired.size % 2)
      var cords = List<(Int, Int)>()
      for at, feed in feeds {
        strip = strips[rack][2 * feed + at % 2]
        used.increment(strip)
        cords.push((strip, used[strip]))
      }

      expect post_server(name, customer.id, racks[rack], cords).status() == 201
      wired.push(Wired { name, customer_id: customer.id, feeds })
    }
  }

  wired
}

test "each caller is told just which servers would stop, for every small wiring and every page" {
  set_time_limit(5m)
  with_service(() => {
    customers = [add_account("ann"), add_account("bo"), add_account("cy")]
    supplies = [add_supply("A"), add_supply("B"), add_supply("C")]
    wired = add_every_wiring(customers, supplies)
    expect wired.size > 100
    views = [(admin(), 100, wired)] + customers.map(
      customer => (customer.client, 3, wired.filter(server => server.customer_id == customer.id))
    )

    // Bit n says whether supply n has a generator.
    for generators in 0..8 {
      for at, supply in supplies {
        body = "\{\"has_generator\":{(generators >> at) & 1 == 1}}"
        expect admin().patch("/supplies/{supply}", body).status() == 200
      }

      for (client, limit, own) in views {
        dark = own.filter(server => server.feeds.all(at => (generators >> at) & 1 == 0))
        expect all_names(client, "/blackout", limit) == dark.map(server => server.name)
        for failed, supply in supplies {
          stopped = own.filter(server => server.feeds.all(at => at == failed))
          expect all_names(client, "/supplies/{supply}/outage", limit)
            == stopped.map(server => server.name)
        }
      }
    }
  })
}

// ## Health

test "the health check fails while the database is cut off, and passes once it's back" {
  with_service(() => {
    expect anonymous().get("/healthz").body == "ok"
    set_peer("sql", :down)
    wait(2s)
    expect anonymous().get("/healthz").status() == 503

    set_peer("sql", :ok)
    expect becomes_true(10s, () => anonymous().get("/healthz").status() == 200)
  })
}

// Three monitors ask at once, and each has to be answered within ten seconds.
fn health() -> List<Reply> {
  began = Clock.monotonic()
  replies = tasks.map_index(3, _ => anonymous().get("/healthz"))
  expect Clock.monotonic() - began < 10s
  replies
}

test "the health check says whether customers can be answered, however the database is lost" {
  fault: PeerResponse = each(:down, :stall, :drop, :slow(1m))
  (lasts, was_busy) = (each(2s, 1m), each(true, false))
  with_service(() => {
    ann = add_account("ann").client
    for _ in 0..2 {
      if was_busy { _ = tasks.map_index(32, _ => ann.get("/blackout")) }
      expect health().all(reply => reply.status() == 200 and reply.body == "ok")

      set_peer("sql", fault)
      wait(lasts)
      for reply in health() {
        expect reply.status() == 503 and reply.body == `{"error":"it can't be done now"}`
      }

      expect ann.get("/blackout").status() >= 500
      set_peer("sql", :ok)
      back_at = Clock.monotonic()
      expect becomes_true(10s, () => health().all(reply => reply.status() == 200))
      expect Clock.monotonic() - back_at < 10s and ann.get("/blackout").status() == 200
      wait(1s)  // While a core asks again, it gives other callers its answer from the last second.
    }
  })
}

// ## The database's own rules

// No route sends these, so they stand for a later route's mistake, or for a write from psql.
test "the database refuses a write that would break a rule" {
  with_service(() => {
    site = add_mixed_site()
    far = post_strip("far", add_rack("R2"), supply_b).int_at("id")
    _ = site.post_server(
      "web",
      [(strip_a1, 1), (strip_b1, 1)],
      watts: 600,
      needs_two_supplies: true,
    )
    _ = site.post_server("db", [(strip_a2, 1)], watts: 401)
    _ = site.post_server("mail", [(strip_a2, 2)])

    with db.Pool = db.new_pool(), db.Db = test_db.of_scene() {
      expect db.execute("update cord set outlet = 1 where id = 4") fails error.Error {
        cause: :duplicate("outlet_holds_one_cord"),
        ..,
      }

      expect db.execute("update cord set outlet = 4 where id = 4") fails error.Error {
        cause: :foreign_key("cord_fits_outlet"),
        ..,
      }

      expect db.execute("update cord set strip_id = {far} where id = 4") fails error.Error {
        cause: :foreign_key("cord_in_rack_of_strip"),
        ..,
      }

      expect db.execute("delete from strip where id = {strip_a2}") fails error.Error {
        cause: :foreign_key(_),
        ..,
      }

      expect db.execute(
        "update cord set strip_id = {strip_a1}, outlet = 2 where id = 3"
      ) fails error.Error { status: 409, .. }
      expect db.execute(
        "update strip set rated_watts = 599 where id = {strip_a1}"
      ) fails error.Error { status: 409, .. }
      expect db.execute(
        "update strip set supply_id = {supply_a} where id = {strip_b1}"
      ) fails error.Error { status: 409, .. }
      expect db.execute("delete from cord where id = 2") fails error.Error { status: 409, .. }

      expect db.execute(
        "update account set token_hash = sha256('x') where id = 1"
      ) fails error.Error { cause: :constraint("admin_has_no_stored_token"), .. }

      expect db.execute("update cord set strip_id = {strip_a1} where id = 4") == 1
    }
  })
}

// ## Against a model

test "the server agrees with a plain model of the rules" {
  set_time_limit(5m)
  seed = each(0..12)
  with_service(() => {
    var model = Model.new(seed)
    for _ in 0..8 {
      for _ in 0..12 { model.take_turn() }
      model.expect_same_answers()
    }
  })
}

test "the server agrees with the model while work orders come and go" {
  set_time_limit(5m)
  seed = each(0..12)
  with_service(() => {
    var model = Model.new(seed)
    for _ in 0..25 {
      for _ in 0..8 { model.take_turn_with_orders() }
      model.expect_same_order()
      model.expect_same_answers()
    }
  })
}

test "the server agrees with the model while strips are corrected, with work orders or without" {
  set_time_limit(5m)
  (seed, has_orders) = (each(0..6), each(true, false))
  with_service(() => {
    var model = Model.new(seed)
    for _ in 0..20 {
      for _ in 0..4 {
        for _ in 0..2 {
          if has_orders { model.take_turn_with_orders() } else { model.take_turn() }
        }

        model.correct_strip()
      }

      model.expect_same_strips()
      model.expect_same_order()
      model.expect_same_answers()
    }
  })
}

// ## Who may do what

fn set_up_customer(name: Str) -> Customer {
  account = add_account(name)
  (rack, supply) = (add_rack("rack {account.id}"), add_supply("supply {account.id}"))
  outlets = Plug.all.map(plug => json.object().put("plug", plug).put("count", 2).finish())
  strip = post_strip("left", rack, supply, outlets: "[{outlets.join(",")}]").int_at("id")
  for at, plug in Plug.all {
    added = post_server("{name} {at}", account.id, rack, [(strip, 2 * at + 1)], plug: plug.name)
    expect added.status() == 201
  }

  expect set_rating(strip, 2000).status() == 200
  _ = admin().get("/strips/{strip}/proposal?onto={post_strip("right", rack, supply).int_at("id")}")
  for list in ["/servers", "/blackout", "/supplies/{supply}/outage"] {
    _ = account.client.get("{list}?after={account.client.get("{list}?limit=1").text_at("next")}")
  }

  Customer {
    people: [account.client],
    staff: [admin()],
    staff_only: [
      "/accounts/*",
      "/racks/*",
      "/strips/*",
      "/cords/*",
      "/work-orders/*",
      "POST PATCH DELETE /supplies/*",
      "POST PATCH DELETE /servers/*",
    ],
  }
}

// This finds each route by itself, and fails if one customer can see or change another's servers.
test "each route keeps customers apart, and only technicians change anything" {
  set_time_limit(5m)
  access_test.run(with_service, set_up_customer, [
    :shared("GET /supplies"),
    :shared_input("GET /supplies/:id/outage", "id"),
  ])
}

// Each of these runs twice, and Bo has to be sent the same bytes by every route both times.
fn keep_from_bo(secret: concurrent fn(edit two_worlds.Worlds, Site, Account)) {
  two_worlds.run(with_service, worlds => {
    (site, bo) = (add_mixed_site(), add_account("bo"))
    for at in 1..=2 {
      expect post_server("bo's {at}", bo.id, site.rack, [(strip_b1, at)]).status() == 201
    }

    secret(edit worlds, site, bo)
    worlds.also_get([
      "/servers?limit=1",
      "/blackout?limit=1",
      "/supplies/{supply_b}/outage?limit=2",
    ])
  })
}

test "a customer can't tell that another has a server, even on the same strip" {
  set_time_limit(5m)
  keep_from_bo((edit worlds, site, bo) => {
    _ = worlds.secretly(
      owner: site.ann.client,
      outsiders: [bo.client, anonymous()],
      () => site.post_server("secret", [(strip_b1, 3)]),
    )
  })
}

// Ids come from one counter, so here Ann has a server in both worlds, and Bo gets a later one.
test "a customer can't tell what another's server is called, what it draws or how it's wired" {
  set_time_limit(5m)
  keep_from_bo((edit worlds, site, bo) => {
    _ = worlds.secretly_either(
      owner: site.ann.client,
      outsiders: [bo.client, anonymous()],
      () => site.post_server(
        "bo's 3",
        [(strip_a1, 1), (strip_b1, 3)],
        700,
        needs_two_supplies: true,
      ),
      () => site.post_server("secret", [(strip_a1, 2), (strip_a2, 2)]),
    )

    expect post_server("bo's 3", bo.id, site.rack, [(strip_a1, 3)]).status() == 201
  })
}
