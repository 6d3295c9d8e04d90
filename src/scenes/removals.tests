// Scenes in which a technician asks for a proposal and removes a strip.
import server/scenarios
import server/test_db
import ./helpers/requests {
  accept_proposal, add_supply, admin, move_cord, post_order, post_strip, removal_of, remove_strip,
}
import ./helpers/service {
  all_rows, at_once, expect_error, expect_one_accepted, expect_refused, with_service,
}
import ./helpers/sites {
  add_mixed_site, db_on_a, db_server, strip_a, strip_a1, strip_a2, strip_b, strip_b1, strip_c,
  supply_a, supply_b, web_on_a, with_site,
}

with scenarios

// ## Proposing and removing

test "a removal places every cord, or changes nothing" {
  with_service(() => {
    site = add_mixed_site()
    _ = site.post_server("web", [(strip_a1, 1), (strip_b1, 1)], needs_two_supplies: true)
    _ = site.post_server("db", [(strip_a1, 2)])
    before = all_rows()

    first = (1, strip_a2, 1)
    expect remove_strip(strip_a1, [first]).text_at("code") == "cords_left"
    expect remove_strip(strip_a1, [first, (2, strip_b1, 2)]).text_at("code") == "not_on_strip"
    expect remove_strip(strip_a1, [first, (3, strip_a2, 1)]).text_at("code") == "outlet_taken"
    refused = remove_strip(strip_a1, [first, (3, strip_b1, 2)])
    expect refused.status() == 409 and refused.text_at("code") == "loses_generator"
    expect refused.text_at("error").starts_with("Cord 3 ")
    expect all_rows() == before and admin().get("/strips/{strip_a1}").status() == 200

    expect remove_strip(strip_a1, [first, (3, strip_a2, 3)]).status() == 200
    expect admin().get("/strips/{strip_a2}").int_at("outlets.2.cord_id") == 3
    expect admin().get("/strips/{strip_a1}").status() == 404
    expect remove_strip(strip_a1, []).status() == 404
  })
}

test "a strip with nowhere to send a cord can be replaced by a new one" {
  with_service(() => {
    site = add_mixed_site()
    _ = site.post_server("web", [(strip_a1, 1), (strip_b1, 1)], needs_two_supplies: true)
    _ = site.post_server("db", [(strip_b1, 2)])
    stuck = admin().get("/strips/{strip_b1}/proposal")
    expect stuck.json_at("moves") == `[{"cord_id":3,"strip_id":2,"outlet":1}]`
    expect stuck.int_at("unplaced.0.cord_id") == 2 and stuck.int_at("unplaced.size") == 1
    expect stuck.text_at("unplaced.0.strips.1.reason") == "same_supply"
    expect accept_proposal(strip_b1, stuck).text_at("code") == "cords_left"

    b2 = post_strip("b2", site.rack, supply_b).int_at("id")
    _ = post_strip("b3", site.rack, supply_b, rated_watts: 5000)
    proposal = admin().get("/strips/{strip_b1}/proposal?onto={b2}&onto={b2}")
    expect proposal.int_at("unplaced.size") == 0
    expect accept_proposal(strip_b1, proposal).status() == 200
    expect admin().get("/strips/{b2}").int_at("load_watts") == 200

    expect admin().get("/strips/{strip_b1}/proposal").status() == 404
    for onto in [b2, 99] {
      expect admin().get("/strips/{b2}/proposal?onto={onto}").text_at("field") == "onto"
    }
  })
}

test "a proposal that the rack has outgrown is refused" {
  with_service(() => {
    site = add_mixed_site()
    _ = site.post_server("web", [(strip_a1, 1)])
    proposal = admin().get("/strips/{strip_a1}/proposal")

    late = site.post_server("late", [(strip_a1, 2)]).int_at("id")
    expect accept_proposal(strip_a1, proposal).text_at("code") == "cords_left"
    _ = admin().delete("/servers/{late}")
    _ = site.post_server("heavy", [(strip_a2, 3)], watts: 901)
    expect accept_proposal(strip_a1, proposal).text_at("code") == "overload"
  })
}

test "a refused removal names the cord of its first bad move, or counts those that are left" {
  with_site(ratings: [3000; 3], site => {
    site.wire_as_usual()
    moves = [(db_on_a, strip_b, 1), (web_on_a, strip_c, 1)]
    for reply in [remove_strip(strip_a, moves), post_order(strip_a, moves)] {
      expect_error(
        reply,
        409,
        "Cord 3 can't go there: the outlet holds another cord.",
        code: "outlet_taken",
      )
    }

    left = "Every cord has to be placed, and 2 would be left on the strip."
    expect_error(remove_strip(strip_a, []), 409, left, code: "cords_left")
  })
}

test "a removal can move a cord along its strip and then off it, though an order can't" {
  with_site(ratings: [3000; 3], site => {
    site.wire_as_usual()
    moves = [(db_on_a, strip_a, 3), (db_on_a, strip_c, 2), (web_on_a, strip_c, 1)]
    expect_error(post_order(strip_a, moves), 400, "moves: can't name a cord twice")

    removed = remove_strip(strip_a, moves)
    expect removed.status() == 200 and removed.body == removal_of(moves)
    expect admin().get("/strips/{strip_c}").int_at("outlets.1.server_id") == db_server
    expect admin().get("/strips/{strip_a}").status() == 404
  })
}

// ## Keeping a server's backup supply

// Expects strip a's proposal to make just these moves and leave no cord, and to be accepted.
fn expect_retired(moves: [(Int, Int, Int)], query: Str = "") {
  proposal = admin().get("/strips/{strip_a}/proposal{query}")
  expect "\{\"moves\":{proposal.json_at("moves")}}" == removal_of(moves)
  expect proposal.json_at("unplaced") == "[]"
  expect accept_proposal(strip_a, proposal).status() == 200
}

// Expects strip a's proposal to have no moves, and to give strip b this reason for each cord.
fn expect_unplaced(cord_ids: [Int], reason: Str) {
  proposal = admin().get("/strips/{strip_a}/proposal")
  expect proposal.json_at("moves") == "[]" and proposal.json_at("is_best") == "true"
  expect proposal.int_at("unplaced.size") == cord_ids.size
  for at, id in cord_ids {
    expect proposal.int_at("unplaced.{at}.cord_id") == id
    expect proposal.json_at("unplaced.{at}.strips")
      == "[\{\"strip_id\":{strip_b},\"reason\":\"{reason}\"}]"
  }
}

test "a cord goes to a third supply, though its server's backup has more room" {
  with_site(ratings: [3000, 9000, 2000], site => {
    site.add_server("web", [(strip_a, 1), (strip_b, 1)])
    expect_retired([(1, strip_c, 1)])
    expect site.stopped_by(supply_b).is_empty()
  })
}

test "a removal can't put a cord on its server's backup, but a single move can" {
  with_site(ratings: [3000, 9000], site => {
    site.add_server("web", [(strip_a, 1), (strip_b, 1)])
    expect_unplaced([1], "loses_backup")
    expect_refused("loses_backup", () => remove_strip(strip_a, [(1, strip_b, 2)]))

    expect move_cord(1, strip_b, 2).status() == 200
    expect remove_strip(strip_a, []).status() == 200
  })
}

test "a server with four cords keeps its backup, and a new strip on its own supply will do" {
  with_site(ratings: [3000, 9000], site => {
    site.add_server("web", [(strip_a, 1), (strip_a, 2), (strip_b, 1), (strip_b, 2)])
    expect_unplaced([1, 2], "loses_backup")

    d = site.add_strip("d", supply_a)
    expect_retired([(1, d, 1), (2, d, 2)])
  })
}

test "ten servers with two cords on each supply aren't put wholly on their backup" {
  with_site(ratings: [8000, 16_000], outlet_count: 40, site => {
    var on_a = List<Int>()
    for at in 0..10 {
      (low, high) = (2 * at + 1, 2 * at + 2)
      site.add_server("s{at}", [(strip_a, low), (strip_a, high), (strip_b, low), (strip_b, high)])
      on_a.extend([4 * at + 1, 4 * at + 2])
    }

    expect_unplaced(on_a, "loses_backup")
  })
}

test "a server with two other supplies has no backup to keep clear of" {
  with_site(ratings: [3000, 9000, 2000], site => {
    site.add_server("web", [(strip_a, 1), (strip_b, 1), (strip_c, 1)])
    expect_retired([(1, strip_b, 2)], "?onto={strip_b}")
  })
}

test "a server that's wholly on the strip has no backup, even once a cord has moved" {
  with_site(ratings: [3000, 9000], site => {
    site.add_server("web", [(strip_a, 1), (strip_a, 2)])
    expect_retired([(1, strip_b, 1), (2, strip_b, 2)])
  })
}

test "a move to the backup that breaks another rule too is given that rule's reason" {
  reason = each("same_supply", "loses_generator", "overload")
  with_site(ratings: [3000, if reason == "overload" { 700 } else { 9000 }], site => {
    if reason == "loses_generator" {
      expect admin().patch("/supplies/{supply_b}", `{"has_generator":false}`).status() == 200
    }

    site.add_server("web", [(strip_a, 1), (strip_b, 1)], is_promised: reason == "same_supply")
    expect_unplaced([1], reason)
    expect_refused(reason, () => remove_strip(strip_a, [(1, strip_b, 2)]))
  })
}

// ## Technicians who act at the same time

test "two removals can't move both of a server's cords to one supply, promised or not" {
  is_promised = each(true, false)
  with_service(() => {
    site = add_mixed_site()
    c = add_supply("C", has_generator: true)
    on_c = [
      post_strip("c1", site.rack, c).int_at("id"),
      post_strip("c2", site.rack, c).int_at("id"),
    ]
    _ = site.post_server("web", [(strip_a1, 1), (strip_b1, 1)], needs_two_supplies: is_promised)
    expect_one_accepted(
      at_once(
        () => remove_strip(strip_a1, [(1, on_c[0], 1)]),
        () => remove_strip(strip_b1, [(2, on_c[1], 1)]),
      )
    )
  })
}

test "a strip isn't removed while a cord is being plugged into it" {
  with_service(() => {
    site = add_mixed_site()
    expect_one_accepted(
      at_once(() => remove_strip(strip_a1, []), () => site.post_server("x", [(strip_a1, 1)]))
    )
  })
}

test "a strip isn't removed while another removal is moving a cord to it" {
  with_service(() => {
    _ = add_mixed_site().post_server("y", [(strip_b1, 1)])
    expect_one_accepted(
      at_once(() => remove_strip(strip_b1, [(1, strip_a2, 1)]), () => remove_strip(strip_a2, []))
    )
  })
}

// ## Crashes and lost replies

// This runs many times, with a different fault each time.
test "a removal is all or nothing if the service crashes or a reply is lost, and can be retried" {
  set_time_limit(5m)
  with_service(() => {
    site = add_mixed_site()
    _ = site.post_server("web", [(strip_a1, 1), (strip_a1, 2)])
    client = admin().with_header("idempotency-key", "k")
    (path, body) = ("/strips/{strip_a1}/removal", removal_of([(1, strip_a2, 1), (2, strip_a2, 2)]))
    _ = simulate(() => client.post(path, body))

    is_removed = test_db.rows("select id from strip where name = 'a1'").is_empty()
    moved = test_db.rows("select id from cord where strip_id = {strip_a2}").size
    expect moved == if is_removed { 2 } else { 0 }
    expect client.post(path, body).status() == 200
    expect admin().get("/strips/{strip_a2}").int_at("load_watts") == 200
  })
}
