// Scenes in which servers are added, changed, deleted and shown.
import server/scenarios
import ./helpers/requests {
  add_account, add_rack, admin, patch_server, post_server, post_strip, server_body,
}
import ./helpers/service { at_once, expect_error, expect_refused, refusals, with_service }
import ./helpers/sites {
  add_mixed_site, db_server, strip_a, strip_a1, strip_a2, strip_b1, strip_c, supply_a, supply_b,
  with_site,
}

with scenarios

test "a customer sees their own servers and the supplies that feed them" {
  with_service(() => {
    (site, bo) = (add_mixed_site(), add_account("bo"))
    id = site.post_server("web", [(strip_a1, 1), (strip_b1, 2)], needs_two_supplies: true)
      .int_at("id")
    shown = site.ann.client.get("/servers/{id}")
    expect shown.text_at("name") == "web" and shown.int_at("cords.0.supply_id") == supply_a
    expect shown.int_at("cords.1.supply_id") == supply_b and shown.int_at("cords.1.outlet") == 2
    expect admin().get("/servers/{id}").body == shown.body
    expect site.ann.client.get("/servers").int_at("items.size") == 1

    expect bo.client.get("/servers/{id}").status() == 404
    expect bo.client.get("/servers").int_at("items.size") == 0
  })
}

test "a server that would break a rule is refused whole, and the reply says which cord and why" {
  with_service(() => {
    site = add_mixed_site()
    elsewhere = post_strip("far", add_rack("R2"), supply_b).int_at("id")
    expect site.post_server("first", [(strip_a1, 1)], watts: 800).status() == 201
    for (second, code) in [
      ((strip_a1, 1), "outlet_taken"),
      ((strip_a2, 1), "outlet_taken"),
      ((strip_b1, 4), "wrong_plug"),
      ((strip_b1, 5), "no_such_outlet"),
      ((elsewhere, 1), "no_such_outlet"),
      ((strip_a1, 2), "overload"),
    ] {
      refused = site.post_server("next", [(strip_a2, 1), second], watts: 201)
      expect refused.status() == 409 and refused.text_at("code") == code
      expect refused.text_at("field") == "cords[1]"
    }

    promised = site.post_server("next", [(strip_a2, 1), (strip_a1, 2)], needs_two_supplies: true)
    expect promised.text_at("code") == "same_supply"
    expect site.post_server("next", [(strip_a2, 1)], needs_two_supplies: true).status() == 400
    expect site.post_server("next", []).text_at("field") == "cords"
    expect post_server("next", 1, site.rack, [(strip_a2, 1)]).text_at("field") == "customer_id"
    expect site.post_server("first", [(strip_a2, 1)]).text_at("code") == "name_taken"
    expect admin().get("/servers").int_at("items.size") == 1
    expect site.post_server("next", [(strip_a2, 1), (strip_a1, 2)], watts: 200).status() == 201
  })
}

test "a server's watts can rise only as far as each of its strips allows" {
  with_service(() => {
    site = add_mixed_site()
    id = site.post_server("web", [(strip_a1, 1), (strip_b1, 1)]).int_at("id")
    other = site.post_server("db", [(strip_b1, 2)], watts: 700).int_at("id")
    expect admin().patch("/servers/{id}", `{"watts":300}`).int_at("watts") == 300
    refused = admin().patch("/servers/{id}", `{"watts":301}`)
    expect refused.status() == 409 and refused.contains("beyond its rated watts")

    // Deleting a server frees its watts and its outlets.
    expect admin().delete("/servers/{other}").status() == 204
    expect admin().patch("/servers/{id}", `{"watts":900}`).status() == 200
    expect site.post_server("db", [(strip_b1, 2)]).status() == 201
  })
}

test "two supplies can be promised only to a server that has them" {
  with_service(() => {
    site = add_mixed_site()
    one_cord = site.post_server("x", [(strip_a1, 1)]).int_at("id")
    one_supply = site.post_server("y", [(strip_a1, 2), (strip_a2, 2)]).int_at("id")
    two_supplies = site.post_server("z", [(strip_a1, 3), (strip_b1, 3)]).int_at("id")
    for (id, status) in [(one_cord, 409), (one_supply, 409), (two_supplies, 200)] {
      expect admin().patch("/servers/{id}", `{"needs_two_supplies":true}`).status() == status
    }
  })
}

test "a new server's refusal is for its promise, customer, rack, name or cords, in that order" {
  with_site(ratings: [3000; 3], site => {
    site.wire_as_usual()
    (ann, tom, cords) = (site.ann.id, add_account("tom", "technician").id, [(strip_a, 1)])
    promised = post_server("web", 999, 999, cords, 400, needs_two_supplies: true)
    expect promised.status() == 400 and promised.text_at("field") == "cords"
    expect_error(post_server("web", 999, 999, cords, 400), 400, "customer_id: wasn't found")
    expect_error(post_server("web", tom, site.rack, cords, 400), 400, "customer_id: wasn't found")
    expect_error(post_server("web", ann, 999, cords, 400), 400, "rack_id: wasn't found")
    expect_refused("name_taken", () => site.post_server("web", cords, 400))

    taken = "cords[0]: The cord can't go there: the outlet holds another cord."
    expect_error(site.post_server("x", cords, 400), 409, taken, code: "outlet_taken")
  })
}

test "a refused change to a server's watts, promise or name has no code" {
  with_site(ratings: [3000; 3], site => {
    site.wire_as_usual()
    for (body, message) in [
      (`{"watts":2601}`, "A strip would be beyond its rated watts."),
      (
        `{"needs_two_supplies":true}`,
        "A promise of two supplies takes two cords, each on its own supply.",
      ),
      (`{"name":"web"}`, "it already exists"),
    ] {
      expect_error(patch_server(db_server, body), 409, message)
    }
  })
}

test "an idempotency key adds one server, even once that has been deleted" {
  with_site(ratings: [3000; 3], site => {
    site.wire_as_usual()
    client = admin().with_header("idempotency-key", "k")
    body = server_body("k", site.ann.id, site.rack, [(strip_c, 5)], 400)
    first = client.post("/servers", body)
    again = client.post("/servers", body)
    expect first.status() == 201 and again.status() == 201 and again.body == first.body

    other = server_body("other", site.ann.id, site.rack, [(strip_c, 6)], 400)
    expect_refused("key_reused", () => client.post("/servers", other))
    expect admin().delete("/servers/{first.int_at("id")}").status() == 204
    expect_refused("already_done", () => client.post("/servers", body))
  })
}

// ## Technicians who act at the same time

test "only one server gets the last outlet" {
  with_service(() => {
    site = add_mixed_site()
    replies = at_once(
      () => site.post_server("x", [(strip_a1, 1)]),
      () => site.post_server("y", [(strip_a1, 1)]),
    )
    expect refusals(replies) == ["outlet_taken"]
  })
}

test "only one server gets the last watts" {
  with_service(() => {
    site = add_mixed_site()
    replies = at_once(
      () => site.post_server("x", [(strip_a2, 1)], watts: 600),
      () => site.post_server("y", [(strip_a2, 2)], watts: 600),
    )
    expect refusals(replies) == ["overload"]
  })
}
