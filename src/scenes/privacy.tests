// Scenes that try every route as a customer, who may see only their own servers and change nothing.
import json
import server/access_test { Customer }
import server/scenarios { anonymous }
import server/two_worlds
import /src/wiring { Plug }
import ./helpers/requests {
  Account, add_account, add_rack, add_supply, admin, post_server, post_strip, set_rating,
}
import ./helpers/service { with_service }
import ./helpers/sites { Site, add_mixed_site, strip_a1, strip_a2, strip_b1, supply_b }

with scenarios

fn set_up_customer(name: Str) -> Customer {
  account = add_account(name)
  (rack, supply) = (add_rack("rack {account.id}"), add_supply("supply {account.id}"))
  outlets = Plug.all.map(plug => json.object().put("plug", plug).put("count", 2).finish())
  strip = post_strip("left", rack, supply, outlets: "[{outlets.join(",")}]").int_at("id")
  for at, plug in Plug.all {
    added = post_server("{name} {at}", account.id, rack, [(strip, 2 * at + 1)], plug: plug.name)
    expect added.status() == 201
  }

  expect set_rating(strip, 2000).status() == 200
  _ = admin().get("/strips/{strip}/proposal?onto={post_strip("right", rack, supply).int_at("id")}")
  for list in ["/servers", "/blackout", "/supplies/{supply}/outage"] {
    _ = account.client.get("{list}?after={account.client.get("{list}?limit=1").text_at("next")}")
  }

  Customer {
    people: [account.client],
    staff: [admin()],
    staff_only: [
      "/accounts/*",
      "/racks/*",
      "/strips/*",
      "/cords/*",
      "/work-orders/*",
      "POST PATCH DELETE /supplies/*",
      "POST PATCH DELETE /servers/*",
    ],
  }
}

// This finds each route by itself, and fails if one customer can see or change another's servers.
test "each route keeps customers apart, and only technicians change anything" {
  set_time_limit(5m)
  access_test.run(with_service, set_up_customer, [
    :shared("GET /supplies"),
    :shared_input("GET /supplies/:id/outage", "id"),
  ])
}

// Each of these runs twice, and Bo has to be sent the same bytes by every route both times.
fn keep_from_bo(secret: concurrent fn(edit two_worlds.Worlds, Site, Account)) {
  two_worlds.run(with_service, worlds => {
    (site, bo) = (add_mixed_site(), add_account("bo"))
    for at in 1..=2 {
      expect post_server("bo's {at}", bo.id, site.rack, [(strip_b1, at)]).status() == 201
    }

    secret(edit worlds, site, bo)
    worlds.also_get([
      "/servers?limit=1",
      "/blackout?limit=1",
      "/supplies/{supply_b}/outage?limit=2",
    ])
  })
}

test "a customer can't tell that another has a server, even on the same strip" {
  set_time_limit(5m)
  keep_from_bo((edit worlds, site, bo) => {
    _ = worlds.secretly(
      owner: site.ann.client,
      outsiders: [bo.client, anonymous()],
      () => site.post_server("secret", [(strip_b1, 3)]),
    )
  })
}

// Ids come from one counter, so here Ann has a server in both worlds, and Bo gets a later one.
test "a customer can't tell what another's server is called, what it draws or how it's wired" {
  set_time_limit(5m)
  keep_from_bo((edit worlds, site, bo) => {
    _ = worlds.secretly_either(
      owner: site.ann.client,
      outsiders: [bo.client, anonymous()],
      () => site.post_server(
        "bo's 3",
        [(strip_a1, 1), (strip_b1, 3)],
        700,
        needs_two_supplies: true,
      ),
      () => site.post_server("secret", [(strip_a1, 2), (strip_a2, 2)]),
    )

    expect post_server("bo's 3", bo.id, site.rack, [(strip_a1, 3)]).status() == 201
  })
}
