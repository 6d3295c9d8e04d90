// Scenes in which a work order is opened, worked through and closed.
import tasks
import server/scenarios { Reply, kill, start }
import server/test_db
import ./helpers/orders { expect_finished, open_order, open_usual_order, step_flags, usual_moves }
import ./helpers/requests {
  add_rack, admin, get_order, move_cord, patch_server, post_cancel, post_done, post_finish,
  post_order, post_strip, removal_of, remove_strip, set_rating, set_supply,
}
import ./helpers/service { all_rows, at_once, expect_error, expect_one_accepted, expect_refused }
import ./helpers/sites {
  Site, db_on_a, db_server, strip_a, strip_b, strip_c, supply_a, supply_b, supply_e, web_on_a,
  web_on_b, web_server, with_site,
}

with scenarios

fn set_generator(supply_id: Int, has_one: Bool) {
  expect admin().patch("/supplies/{supply_id}", "\{\"has_generator\":{has_one}}").status() == 200
}

// ## Opening an order

test "an order shows its steps in the order sent, with their names at opening, and moves nothing" {
  with_site(site => {
    site.wire_as_usual()
    cords = test_db.rows("select * from cord order by id")
    opened = post_order(strip_a, [(db_on_a, strip_b, 5), (web_on_a, strip_c, 3)])
    expect opened.status() == 201
    expect opened.body
      == `{"id":1,"rack_id":1,"strip_id":1,"strip_name":"a","state":"open","steps":[`
        + `{"cord_id":3,"server_id":2,"server_name":"db","from_outlet":2,`
        + `"strip_id":2,"strip_name":"b","outlet":5,"done":false,"blocked":false},`
        + `{"cord_id":1,"server_id":1,"server_name":"web","from_outlet":1,`
        + `"strip_id":3,"strip_name":"c","outlet":3,"done":false,"blocked":false}]}`
    expect test_db.rows("select * from cord order by id") == cords

    expect patch_server(db_server, `{"name":"renamed"}`).status() == 200
    expect admin().get("/work-orders/1").body == opened.body
    expect admin().get("/work-orders/2").status() == 404
  })
}

test "an order is refused as its removal would be, except that naming a cord twice gets 400" {
  with_site(site => {
    site.wire_as_usual()
    refusals: List<(Str, List<(Int, Int, Int)>)> = [
      ("same_supply", [(web_on_a, strip_b, 2), (db_on_a, strip_c, 2)]),
      ("cords_left", [(web_on_a, strip_c, 1)]),
      ("cords_left", [(web_on_a, strip_c, 1), (db_on_a, strip_a, 3)]),
      ("outlet_taken", [(web_on_a, strip_c, 1), (db_on_a, strip_c, 1)]),
      ("no_such_outlet", [(web_on_a, strip_c, 9)]),
      ("not_on_strip", [(web_on_b, strip_c, 1)]),
    ]

    for (code, moves) in refusals {
      expect_refused(code, () => post_order(strip_a, moves))
      expect post_order(strip_a, moves).body == remove_strip(strip_a, moves).body
    }

    twice = post_order(strip_a, [(web_on_a, strip_a, 3)] + usual_moves)
    expect twice.status() == 400 and twice.text_at("field") == "moves"
    expect post_order(99, []).status() == 404

    set_generator(supply_e, false)
    expect_refused("loses_generator", () => post_order(strip_a, usual_moves))
  })
}

test "an open order stops proposals, removals and orders in its own rack alone" {
  with_site(site => {
    _ = open_usual_order(site)
    expect_refused("order_open", () => admin().get("/strips/{strip_b}/proposal"))
    expect_refused("order_open", () => remove_strip(strip_c, []))
    expect_refused("order_open", () => remove_strip(strip_a, []))
    expect_refused("order_open", () => post_order(strip_a, usual_moves))
    expect_refused("order_open", () => post_order(strip_c, []))

    rack = add_rack("R2")
    far = ["x", "y"].map(name => post_strip(name, rack, supply_a).int_at("id"))
    expect admin().get("/strips/{far[0]}/proposal").status() == 200
    expect remove_strip(far[0], []).status() == 200
    expect post_order(far[1], []).status() == 201
  })
}

// ## Doing steps and finishing

// Strip c's `load_watts` and `reserved_watts`.
fn watts_on_c() -> (Int, Int) {
  strip = admin().get("/strips/{strip_c}")
  (strip.int_at("load_watts"), strip.int_at("reserved_watts"))
}

test "the register follows an order's steps, and the order outlasts its strip" {
  with_site(site => {
    order = open_usual_order(site)
    expect site.stopped_by(supply_a) == ["db"] and watts_on_c() == (0, 800)
    expect_refused("cords_left", () => post_finish(order))

    first = post_done(order, db_on_a)
    expect first.status() == 200 and step_flags(first, "done") == [false, true]
    expect site.stopped_by(supply_a).is_empty() and site.stopped_by(supply_e) == ["db"]
    expect watts_on_c() == (400, 400)
    expect_refused("cords_left", () => post_finish(order))

    rows = all_rows()
    again = post_done(order, db_on_a)
    expect again.status() == 200 and again.body == first.body and all_rows() == rows

    expect_finished(order, [web_on_a])
    expect admin().get("/strips/{strip_a}").status() == 404
    expect admin().delete("/supplies/{supply_a}").status() == 204
    finished = get_order(order)
    expect finished.text_at("state") == "finished" and finished.text_at("strip_name") == "a"
    expect step_flags(finished, "done") == [true, true]

    expect_refused("order_closed", () => post_cancel(order))
    expect_refused("order_closed", () => post_finish(order))
    for id in [db_on_a, web_on_b] { expect_refused("order_closed", () => post_done(order, id)) }
    expect post_done(99, db_on_a).status() == 404 and post_finish(99).status() == 404
  })
}

test "an order with no moves can be finished at once" {
  with_site(_ => expect_finished(open_order([]), []))
}

test "a server that was wholly on the strip gets no backup from a step that's done" {
  with_site(site => {
    site.add_server("web", [(strip_a, 1), (strip_a, 2)])
    expect_finished(open_order([(1, strip_b, 1), (2, strip_b, 2)]), each([1, 2], [2, 1]))
  })
}

test "a step is blocked while it would take its cord off a generator" {
  with_site(site => {
    order = open_usual_order(site)
    set_generator(supply_e, false)
    expect step_flags(get_order(order), "blocked") == [true, true]
    for id in [web_on_a, db_on_a] {
      expect_refused("loses_generator", () => post_done(order, id))
    }

    set_generator(supply_e, true)
    expect step_flags(get_order(order), "blocked") == [false, false]
    expect_finished(order, [web_on_a, db_on_a])
  })
}

test "a generator that the strip gains blocks a step too, unless it's done or its order is closed" {
  with_site(site => {
    for id in [supply_a, supply_e] { set_generator(id, false) }
    order = open_usual_order(site)
    expect post_done(order, web_on_a).status() == 200

    set_generator(supply_a, true)
    expect step_flags(post_done(order, web_on_a), "blocked") == [false, true]
    expect_refused("loses_generator", () => post_done(order, db_on_a))
    expect step_flags(post_cancel(order), "blocked") == [false, false]
  })
}

test "an order outlasts a restart, and loses only the remaining steps of a deleted server" {
  with_site(site => {
    order = open_usual_order(site)
    before = post_done(order, web_on_a)
    expect_refused("no_such_step", () => post_done(order, web_on_b))

    kill()
    start([])
    expect get_order(order).body == before.body and watts_on_c() == (400, 400)
    expect admin().get("/strips/{strip_c}").int_at("outlets.1.reserved_for") == db_on_a

    for id in [web_server, db_server] { expect admin().delete("/servers/{id}").status() == 204 }
    expect get_order(order).json_at("steps") == "[{before.json_at("steps.0")}]"
    expect watts_on_c() == (0, 0)
    expect_refused("no_such_step", () => post_done(order, db_on_a))
    expect_finished(order, [web_on_a])
  })
}

// ## Holding the room

fn Site.post_small(self, strip_id: Int, outlet: Int, watts: Int = 200) -> Reply {
  @post_server("small {strip_id} {outlet}", [(strip_id, outlet)], watts)
}

test "a strip shows which cords its outlets are reserved for, and what they draw now" {
  with_site(site => {
    order = open_usual_order(site)
    expect admin()
      .get("/strips/{strip_c}")
      .json_at("outlets")
      .starts_with(
        `[{"number":1,"plug":"c14","reserved_for":1},{"number":2,"plug":"c14","reserved_for":3},`
          + `{"number":3,"plug":"c14"},`
      )

    for id in [strip_a, strip_b] {
      strip = admin().get("/strips/{id}")
      expect strip.int_at("reserved_watts") == 0 and not strip.contains("reserved_for")
    }

    expect patch_server(db_server, `{"watts":600}`).status() == 200
    expect watts_on_c() == (0, 1000)
    expect post_done(order, web_on_a).status() == 200
    expect admin().get("/strips/{strip_c}").json_at("outlets.0")
      == `{"number":1,"plug":"c14","cord_id":1,"server_id":1,"watts":400}`
  })
}

test "an order holds its outlets, its watts and its strip, and leaves the rest free" {
  with_site(site => {
    order = open_usual_order(site)
    expect_refused("reserved", () => site.post_small(strip_c, 1))
    expect_refused("reserved", () => site.post_small(strip_a, 3))
    expect_refused("reserved", () => site.post_small(strip_c, 3, 201))
    expect_refused("reserved", () => patch_server(db_server, `{"watts":601}`))
    expect_refused("reserved", () => move_cord(web_on_b, strip_c, 3))
    expect_refused("overload", () => site.post_small(strip_c, 3, 1001))
    expect_refused("outlet_taken", () => site.post_small(strip_a, 1))

    expect site.post_small(strip_c, 3).status() == 201
    expect_finished(order, [web_on_a, db_on_a])
    expect admin().get("/strips/{strip_c}").int_at("load_watts") == 1000
  })
}

test "a cord that has a step can't be moved singly, even along its strip or once it's done" {
  with_site(site => {
    order = open_usual_order(site)
    for (strip, outlet) in [(strip_b, 2), (strip_a, 3), (strip_a, 2), (strip_c, 2)] {
      expect_refused("reserved", () => move_cord(db_on_a, strip, outlet))
    }

    expect post_done(order, db_on_a).status() == 200
    expect_refused("reserved", () => move_cord(db_on_a, strip_b, 2))
    expect_finished(order, [web_on_a])
    expect move_cord(db_on_a, strip_b, 2).status() == 200
  })
}

fn Site.send_bad_changes(self) -> List<(Int, Text)> {
  [
    patch_server(1, `{"watts":1501}`),
    patch_server(1, `{"needs_two_supplies":true}`),
    patch_server(1, `{"watts":501,"name":"db"}`),
    @post_server("db", [(strip_c, 1)]),
    @post_server("late", [(strip_c, 1), (strip_b, 1)]),
    move_cord(1, strip_b, 1),
  ].map(reply => (reply.status(), reply.body))
}

test "a change that would be refused with no order open gets that same reply, and not `reserved`" {
  with_site(site => {
    site.add_server("web", [(strip_a, 1), (strip_a, 2)])
    site.add_server("db", [(strip_b, 1)])
    without_order = site.send_bad_changes()
    expect without_order.all(((status, _)) => status == 409)
    _ = open_order([(1, strip_c, 1), (2, strip_c, 2)])
    rows = all_rows()
    expect site.send_bad_changes() == without_order and all_rows() == rows
  })
}

test "a server can't be promised two supplies that the remaining steps would take away" {
  with_site(site => {
    site.add_server("web", [(strip_a, 1), (strip_a, 2)])
    order = open_order([(1, strip_b, 1), (2, strip_b, 2)])
    expect post_done(order, 1).status() == 200
    expect_refused("reserved", () => patch_server(1, `{"needs_two_supplies":true}`))
    expect_finished(order, [2])
  })
}

test "a single move can't make a step's destination its server's backup" {
  with_site(site => {
    site.add_server("web", [(strip_a, 1), (strip_b, 1), (strip_c, 1)])
    order = open_order([(1, strip_b, 2)])
    expect_refused("reserved", () => move_cord(3, strip_b, 3))
    expect move_cord(3, strip_c, 2).status() == 200
    expect_finished(order, [1])
  })
}

test "a cord whose step is done doesn't hide its server's backup" {
  with_site(site => {
    site.add_server("web", [(strip_a, 1), (strip_a, 2), (strip_b, 1), (strip_c, 1)])
    order = open_order([(1, strip_c, 2), (2, strip_b, 2)])
    expect post_done(order, 1).status() == 200
    expect_refused("reserved", () => move_cord(4, strip_b, 3))
  })
}

test "a blocked step keeps its room, and stops nothing else" {
  with_site(site => {
    _ = open_usual_order(site)
    set_generator(supply_e, false)
    expect_refused("reserved", () => site.post_small(strip_c, 1))
    expect_refused("reserved", () => site.post_small(strip_c, 3, 201))
    expect site.post_small(strip_c, 3).status() == 201
    expect patch_server(db_server, `{"watts":300}`).status() == 200
    expect move_cord(web_on_b, strip_b, 2).status() == 200
  })
}

test "each of an order's own refusals says why" {
  with_site(ratings: [3000; 3], site => {
    order = open_usual_order(site)
    no_room = "The rack's open work order could no longer be finished."
    expect_error(site.post_server("new", [(strip_c, 1)], 400), 409, no_room, code: "reserved")
    has_step = "That cord has a step in an open work order."
    expect_error(move_cord(db_on_a, strip_b, 2), 409, has_step, code: "reserved")
    proposal = admin().get("/strips/{strip_b}/proposal?onto=999")
    expect_error(proposal, 409, "Work order 1 is open in that rack.", code: "order_open")

    expect post_cancel(order).status() == 200
    expect_error(
      post_finish(order),
      409,
      "That work order has been cancelled.",
      code: "order_closed",
    )
  })
}

// ## Cancelling and listing

test "cancelling releases the room, and keeps the moves that were done" {
  with_site(site => {
    order = open_usual_order(site)
    expect post_done(order, web_on_a).status() == 200
    expect step_flags(post_cancel(order), "done") == [true, false] and watts_on_c() == (400, 0)
    expect_refused("order_closed", () => post_done(order, db_on_a))
    for (strip, at, cord_id) in [
      (strip_c, 0, web_on_a),
      (strip_b, 0, web_on_b),
      (strip_a, 1, db_on_a),
    ] {
      expect admin().get("/strips/{strip}").int_at("outlets.{at}.cord_id") == cord_id
    }

    expect site.post_small(strip_c, 2).status() == 201
    expect admin().get("/strips/{strip_a}/proposal").status() == 200
  })
}

test "a cancelled order frees its rack, and is kept whatever is deleted afterward" {
  with_site(site => {
    order = open_usual_order(site)
    cancelled = post_cancel(order)
    expect cancelled.status() == 200 and cancelled.text_at("state") == "cancelled"
    expect cancelled.int_at("steps.size") == 2
    expect_refused("order_closed", () => post_cancel(order))
    expect post_cancel(99).status() == 404

    for id in [web_server, db_server] { expect admin().delete("/servers/{id}").status() == 204 }
    for id in [strip_a, strip_c] { expect remove_strip(id, []).status() == 200 }
    for id in [supply_a, supply_e] { expect admin().delete("/supplies/{id}").status() == 204 }
    expect admin().get("/work-orders/{order}").body == cancelled.body
  })
}

fn listed(query: Str) -> List<Int> {
  page = admin().get("/work-orders{query}")
  List.filled_by(page.int_at("items.size"), at => page.int_at("items.{at}.id"))
}

test "orders are listed oldest first without their steps, by rack and by state" {
  with_site(site => {
    expect listed("?rack_id={site.rack}").is_empty()
    expect post_cancel(open_usual_order(site)).status() == 200
    rack = add_rack("R2")
    expect post_order(post_strip("far", rack, supply_a).int_at("id"), []).status() == 201
    _ = open_order(usual_moves)

    expect listed("") == [1, 2, 3] and listed("?rack_id={site.rack}") == [1, 3]
    expect listed("?state=open") == [2, 3] and listed("?state=open&rack_id={rack}") == [2]
    expect listed("?state=cancelled") == [1] and listed("?state=finished").is_empty()
    expect admin().get("/work-orders?state=closed").status() == 400

    first = admin().get("/work-orders?limit=1")
    expect first.json_at("items")
      == `[{"id":1,"rack_id":1,"strip_id":1,"strip_name":"a","state":"cancelled"}]`
    expect listed("?after={first.text_at("next")}") == [2, 3]
  })
}

// ## Who may use an order

test "a customer gets 403 from every route, even for an order that moves their own server" {
  with_site(site => {
    (order, ann) = (open_usual_order(site), site.ann.client)
    rows = all_rows()
    replies = [
      ann.post("/strips/{strip_a}/work-order", removal_of(usual_moves)),
      ann.post("/work-orders/{order}/done", `{"cord_id":1}`),
      ann.post("/work-orders/{order}/finish", ""),
      ann.post("/work-orders/{order}/cancel", ""),
      ann.get("/work-orders/{order}"),
      ann.get("/work-orders"),
      ann.get("/strips/{strip_c}"),
    ]

    expect replies.all(reply => reply.status() == 403) and all_rows() == rows
  })
}

// ## Technicians who act at the same time

test "an order isn't opened beside another order, or a change that takes its room" {
  rival = each(0..7)
  with_site(site => {
    site.wire_as_usual()
    replies = at_once(
      () => post_order(strip_a, usual_moves),
      () => match rival {
        0 => post_order(strip_b, [(web_on_b, strip_c, 3)])
        1 => remove_strip(strip_c, [])
        2 => site.post_small(strip_c, 1)
        3 => patch_server(db_server, `{"watts":601}`)
        4 => set_rating(strip_c, 799)
        5 => set_supply(strip_c, supply_b)
        else => move_cord(db_on_a, strip_b, 2)
      },
    )

    expect_one_accepted(replies)
    if replies[0].status() == 201 { expect_finished(listed("")[0], [web_on_a, db_on_a]) }
  })
}

test "an order that's opened as a server is deleted has no step for it" {
  with_site(site => {
    site.wire_as_usual()
    replies =
      at_once(() => post_order(strip_a, usual_moves), () => admin().delete("/servers/{db_server}"))
    expect replies[0].status() is 201 | 409 and replies[1].status() == 204
    if replies[0].status() == 201 { expect_finished(listed("")[0], [web_on_a]) }
  })
}

test "steps that are done at once are all accepted, even if one is sent twice" {
  with_site(site => {
    order = open_usual_order(site)
    cord_ids = [web_on_a, db_on_a, db_on_a]
    expect tasks.map_index(3, at => post_done(order, cord_ids[at]).status()) == [200, 200, 200]
    expect watts_on_c() == (800, 0)

    replies = at_once(() => post_finish(order), () => post_cancel(order))
    expect_one_accepted(replies)
    is_finished = replies[0].status() == 200
    expect admin().get("/strips/{strip_a}").status() == if is_finished { 404 } else { 200 }
  })
}

test "a step is done before its order is cancelled, or not at all" {
  with_site(site => {
    order = open_usual_order(site)
    replies = at_once(() => post_done(order, db_on_a), () => post_cancel(order))
    (done, cancelled) = (replies[0], replies[1])
    is_done = done.status() == 200
    expect is_done or done.text_at("code") == "order_closed"
    expect step_flags(cancelled, "done") == [false, is_done]
      and get_order(order).body == cancelled.body
    expect site.stopped_by(if is_done { supply_e } else { supply_a }) == ["db"]
  })
}

// ## Crashes and lost replies

// This runs many times, with a different fault each time.
test "each of an order's writes is all or nothing, and can be retried" {
  set_time_limit(5m)
  faulty = each(0..3)
  with_site(site => {
    site.add_server("web", [(strip_a, 1)])
    for at, name in ["work-order", "done", "finish"] {
      client = admin().with_header("idempotency-key", name)
      path = if at == 0 {
        "/strips/{strip_a}/{name}"
      } else {
        "/work-orders/{listed("")[0]}/{name}"
      }

      body = [removal_of([(1, strip_c, 1)]), `{"cord_id":1}`, ""][at]
      if at == faulty { _ = simulate(() => client.post(path, body)) }

      // Each pair has to agree: orders and steps, steps done and cords moved, finished and removed.
      expect test_db.rows("""
        select 1 where (select count(*) from work_order) = (select count(*) from work_step)
          and (select count(*) from work_step where done)
            = (select count(*) from cord where strip_id = {strip_c})
          and (select count(*) from work_order where state = 'finished')
            = 3 - (select count(*) from strip)
        """).size
        == 1
      expect client.post(path, body).status() == if at == 0 { 201 } else { 200 }
    }

    expect listed("?state=finished").size == 1 and watts_on_c() == (400, 0)
  })
}

test "a repeat under the same key gets the first reply, even once the strip and server are gone" {
  with_site(site => {
    site.wire_as_usual()
    client = admin().with_header("idempotency-key", "k")
    (path, body) = ("/strips/{strip_a}/work-order", removal_of(usual_moves))
    first = client.post(path, body)
    expect admin().delete("/servers/{db_server}").status() == 204
    expect_finished(first.int_at("id"), [web_on_a])
    expect client.post(path, body).body == first.body
  })
}
