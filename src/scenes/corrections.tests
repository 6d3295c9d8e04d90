// Scenes in which a technician corrects a strip's name, rating or supply.
import json
import server/scenarios { Reply }
import server/test_db
import ./helpers/orders { expect_finished, open_order, open_usual_order, step_flags }
import ./helpers/requests {
  add_rack, add_supply, admin, get_order, move_cord, names_in, patch_strip, post_cancel, post_done,
  post_strip, remove_strip, rename_strip, set_rating, set_supply,
}
import ./helpers/service { all_rows, at_once, expect_refused, refusals }
import ./helpers/sites {
  Site, db_on_a, strip_a, strip_b, strip_c, supply_a, supply_b, supply_e, web_on_a, web_on_b,
  web_server, with_site,
}

with scenarios

// The usual rack and servers, without strip c.
fn with_wired_site(scene: fn(Site)) {
  with_site(ratings: [3000, 3000], site => {
    site.wire_as_usual()
    scene(site)
  })
}

fn correct_all(id: Int, name: Str, supply_id: Int, watts: Int) -> Reply {
  body = json.object().put("name", name).put("supply_id", supply_id).put("rated_watts", watts)
  patch_strip(id, body.finish())
}

// ## Correcting a strip

test "a replacement can take the name of the strip that it replaced" {
  with_wired_site(site => {
    new = site.add_strip("a new", supply_a)
    expect_refused("name_taken", () => rename_strip(new, "a"))
    expect remove_strip(strip_a, [(web_on_a, new, 1), (db_on_a, new, 2)]).status() == 200

    renamed = rename_strip(new, "a")
    expect renamed.status() == 200
    expect renamed.body == `{"id":3,"name":"a","rack_id":1,"supply_id":1,"rated_watts":3000}`
    expect admin().get("/strips").json_at("items.1") == renamed.body
    shown = admin().get("/strips/{new}")
    expect [0, 1].map(at => shown.int_at("outlets.{at}.cord_id")) == [web_on_a, db_on_a]

    far = post_strip("far", add_rack("R2"), supply_a).int_at("id")
    expect rename_strip(far, "a").text_at("name") == "a"
  })
}

test "a rating can fall as far as the strip's load, and later servers are held to it" {
  with_wired_site(site => {
    expect_refused("overload", () => set_rating(strip_a, 799))
    expect set_rating(strip_a, 800).int_at("rated_watts") == 800
    expect_refused("overload", () => site.post_server("tiny", [(strip_a, 3)], 1))
    expect set_rating(strip_a, 801).status() == 200
    expect site.post_server("tiny", [(strip_a, 3)], 1).status() == 201
  })
}

test "outages and a customer's cords follow a corrected supply" {
  with_wired_site(site => {
    expect set_supply(strip_a, supply_e).int_at("supply_id") == supply_e
    expect site.stopped_by(supply_a).is_empty() and site.stopped_by(supply_e) == ["db"]
    expect site.ann.client.get("/servers/{web_server}").json_at("cords")
      == `[{"id":1,"plug":"c14","strip_id":1,"outlet":1,"supply_id":3},`
        + `{"id":2,"plug":"c14","strip_id":2,"outlet":1,"supply_id":2}]`
    expect admin().delete("/supplies/{supply_a}").status() == 204
  })
}

test "a correction can leave a server on one supply only if it has no promise" {
  with_wired_site(site => {
    expect_refused("same_supply", () => set_supply(strip_a, supply_b))
    expect admin().patch("/servers/{web_server}", `{"needs_two_supplies":false}`).status() == 200
    expect set_supply(strip_a, supply_b).status() == 200
    expect site.stopped_by(supply_b) == ["web", "db"]
  })
}

test "a corrected supply needn't have a generator, and blackouts and proposals follow it" {
  with_wired_site(site => {
    supply_n = add_supply("N")
    expect set_supply(strip_a, supply_n).status() == 200
    expect names_in(site.ann.client.get("/blackout")) == ["db"]

    path = "/strips/{strip_a}/proposal?onto={site.add_strip("c", supply_n)}"
    placed = admin().get(path)
    expect placed.int_at("moves.size") == 2 and placed.json_at("unplaced") == "[]"

    expect set_supply(strip_a, supply_a).status() == 200
    stuck = admin().get(path)
    expect stuck.json_at("moves") == "[]" and stuck.int_at("unplaced.size") == 2
    for at in 0..2 {
      expect stuck.text_at("unplaced.{at}.strips.0.reason") == "loses_generator"
    }
  })
}

test "the fields are judged together, and saved together to that strip alone" {
  with_wired_site(_ => {
    expect correct_all(strip_a, "b", 99, 799).status() == 400
    expect_refused("name_taken", () => correct_all(strip_a, "b", supply_b, 799))
    expect_refused("same_supply", () => correct_all(strip_a, "x", supply_b, 799))
    expect_refused("overload", () => correct_all(strip_a, "x", supply_e, 799))

    others = all_rows(but_strip: strip_a)
    saved = correct_all(strip_a, "x", supply_e, 800)
    expect saved.body == `{"id":1,"name":"x","rack_id":1,"supply_id":3,"rated_watts":800}`
    expect admin().get("/strips").json_at("items.0") == saved.body
    expect all_rows(but_strip: strip_a) == others
  })
}

test "a correction with no fields, or with the strip's own values, changes nothing" {
  with_wired_site(_ => {
    (rows, listed) = (all_rows(), admin().get("/strips").json_at("items.0"))
    for reply in [patch_strip(strip_a, "\{}"), correct_all(strip_a, "a", supply_a, 3000)] {
      expect reply.status() == 200 and reply.body == listed
    }

    expect all_rows() == rows
  })
}

test "a correction has a new strip's limits, takes no other field, and is for technicians" {
  with_wired_site(site => {
    rows = all_rows()
    for (field, value) in [
      ("rated_watts", "0"),
      ("rated_watts", "1000001"),
      ("rated_watts", "null"),
      ("name", `""`),
      ("name", json.quote("é".repeat(101))),
      ("name", "null"),
      ("supply_id", "99"),
      ("supply_id", "null"),
      ("id", "1"),
      ("rack_id", "1"),
      ("outlets", `[{"plug":"c14","count":8}]`),
    ] {
      refused = patch_strip(strip_a, "\{\"{field}\":{value}}")
      expect refused.status() == 400 and refused.text_at("field") == field
    }

    expect rename_strip(99, "x").status() == 404 and set_rating(99, 0).status() == 404
    expect site.ann.client.patch("/strips/{strip_a}", `{"name":"x"}`).status() == 403
    expect all_rows() == rows
    expect correct_all(strip_a, "é".repeat(100), supply_a, 1_000_000).status() == 200
  })
}

// ## A correction that would break promises

fn withdraw_promise(id: Int) {
  expect admin().patch("/servers/{id}", `{"needs_two_supplies":false}`).status() == 200
}

fn expect_at_risk(strip: Int, count: Str, ids: Str) {
  expect_refused("same_supply", () => set_supply(strip, supply_b))
  expect set_supply(strip, supply_b).text_at("error")
    == "The strip can't be corrected: {count} would be left on one supply ({ids})."
}

test "a correction names the promises that it would break, and is accepted once they're withdrawn" {
  with_wired_site(site => {
    other = Site { ..site, rack: add_rack("R2") }
    [a, b, c] = other.add_strips([9000; 3], outlet_count: 16) else panic("there are three")
    p = other.post_server("p", [(a, 1), (b, 1)], 400, true).int_at("id")
    other.add_server("q", [(a, 2), (c, 1)], is_promised: true)
    other.add_server("r", [(a, 3), (b, 2)])
    s = other.post_server("s", [(a, 4), (b, 3)], 400, true).int_at("id")

    expect_at_risk(a, "2 promised servers", "ids {p}, {s}")
    withdraw_promise(p)
    expect_at_risk(a, "1 promised server", "id {s}")
    withdraw_promise(s)
    expect set_supply(a, supply_b).status() == 200 and site.stopped_by(supply_b) == ["p", "r", "s"]
  })
}

test "a correction counts every promise that it would break, and names the first ten" {
  count = each(10, 11, 12)
  with_wired_site(site => {
    other = Site { ..site, rack: add_rack("R2") }
    [a, b, _] = other.add_strips([9000; 3], outlet_count: 16) else panic("there are three")
    for at in 0..count {
      other.add_server("s{at}", [(a, 16 - at), (b, at + 1)], is_promised: true)
    }

    more = if count > 10 { " and more" } else { "" }
    expect_at_risk(a, "{count} promised servers", "ids 3, 4, 5, 6, 7, 8, 9, 10, 11, 12{more}")
  })
}

test "two strips' supplies are swapped by way of a third, with every promise kept" {
  with_wired_site(_ => {
    expect_refused("same_supply", () => set_supply(strip_a, supply_b))
    expect_refused("same_supply", () => set_supply(strip_b, supply_a))

    spare = add_supply("spare")
    for (strip, supply) in [(strip_a, spare), (strip_b, supply_a), (strip_a, supply_b)] {
      expect set_supply(strip, supply).status() == 200
    }

    expect admin().delete("/supplies/{spare}").status() == 204
    web = admin().get("/servers/{web_server}")
    expect [0, 1].map(at => web.int_at("cords.{at}.supply_id")) == [supply_b, supply_a]
    expect web.json_at("needs_two_supplies") == "true"
  })
}

// ## Correcting a strip under an open order

test "a strip can't be rated below what it will carry once the remaining steps are done" {
  with_site(site => {
    order = open_usual_order(site)
    expect_refused("reserved", () => set_rating(strip_c, 799))
    expect post_done(order, web_on_a).status() == 200
    expect_refused("reserved", () => set_rating(strip_c, 799))
    expect_refused("overload", () => set_rating(strip_c, 399))

    expect set_rating(strip_c, 800).status() == 200 and set_rating(strip_a, 400).status() == 200
    expect_finished(order, [db_on_a])
  })
}

test "a corrected supply can't make a remaining step break a promise, or go to a backup" {
  is_promised = each(true, false)
  with_site(site => {
    site.add_server("web", [(strip_a, 1), (strip_b, 1)], is_promised)
    order = open_order([(web_on_a, strip_c, 1)])
    expect_refused("reserved", () => set_supply(strip_c, supply_b))
    expect_refused("reserved", () => set_supply(strip_b, supply_e))

    expect post_cancel(order).status() == 200
    expect set_supply(strip_c, supply_b).status() == 200
  })
}

// The order's id is one that no rack, strip, server or cord has.
fn Site.open_ninth_order(self) -> Int {
  @add_server("web", [(strip_a, 1), (strip_b, 1)])
  for _ in 0..8 {
    expect post_cancel(open_order([(web_on_a, strip_c, 1)])).status() == 200
  }

  open_order([(web_on_a, strip_c, 1)])
}

const advice_to_cancel: Str = "Work order 9 could no longer be finished. If the correction is "
  + "true, move no more of that order's cords, cancel the order, and send the correction again."

test "a supply that an order keeps out names the order, and is accepted once that's cancelled" {
  with_site(site => {
    (order, rows) = (site.open_ninth_order(), all_rows())
    refused = set_supply(strip_c, supply_b)
    expect refused.text_at("code") == "reserved" and refused.text_at("error") == advice_to_cancel
    expect all_rows() == rows

    expect post_cancel(order).status() == 200 and set_supply(strip_c, supply_b).status() == 200
    expect admin().get("/strips/{strip_a}/proposal").json_at("unplaced.0.strips")
      == `[{"strip_id":2,"reason":"loses_backup"},{"strip_id":3,"reason":"loses_backup"}]`
  })
}

test "a rating that an order keeps out gets the same advice" {
  with_site(site => {
    _ = site.open_ninth_order()
    refused = set_rating(strip_c, 399)
    expect refused.text_at("code") == "reserved" and refused.text_at("error") == advice_to_cancel
    expect set_rating(strip_c, 400).status() == 200
  })
}

test "a new supply for the order's own strip can't turn its old one into a backup" {
  with_site(site => {
    expect set_supply(strip_b, supply_a).status() == 200
    site.add_server("web", [(strip_a, 1), (strip_b, 1)])
    order = open_order([(web_on_a, strip_b, 2)])
    expect_refused("reserved", () => set_supply(strip_a, supply_e))
    expect_finished(order, [web_on_a])
  })
}

test "a step that's done doesn't stop its server being corrected onto one supply" {
  with_site(site => {
    site.add_server("web", [(strip_a, 1), (strip_b, 1)])
    order = open_order([(web_on_a, strip_c, 1)])
    expect post_done(order, web_on_a).status() == 200
    expect set_supply(strip_c, supply_b).status() == 200 and site.stopped_by(supply_b) == ["web"]
    expect_finished(order, [])
  })
}

test "a corrected supply that has no generator blocks steps, and isn't refused for that" {
  with_site(site => {
    (order, supply_n) = (open_usual_order(site), add_supply("N"))
    expect set_supply(strip_c, supply_n).status() == 200
    expect step_flags(get_order(order), "blocked") == [true, true]
    expect_refused("loses_generator", () => post_done(order, db_on_a))

    expect set_supply(strip_a, supply_n).status() == 200
    expect step_flags(get_order(order), "blocked") == [false, false]
    expect_finished(order, [web_on_a, db_on_a])
  })
}

test "strips can be renamed under an order, which keeps the names that it opened with" {
  with_site(site => {
    order = open_usual_order(site)
    opened = get_order(order).body
    expect_refused("name_taken", () => rename_strip(strip_c, "a"))
    expect_refused("same_supply", () => set_supply(strip_b, supply_a))
    expect rename_strip(strip_a, "old").status() == 200
      and rename_strip(strip_c, "a").status() == 200
    expect get_order(order).body == opened
    expect_finished(order, [web_on_a, db_on_a])
  })
}

// ## Technicians who act at the same time

test "only one strip gets a name, whether its rival is renamed or new" {
  is_new = each(true, false)
  with_wired_site(site => {
    replies = at_once(
      () => if is_new { post_strip("x", site.rack, supply_e) } else { rename_strip(strip_b, "x") },
      () => rename_strip(strip_a, "x"),
    )
    expect refusals(replies) == ["name_taken"]
  })
}

test "a correction and another change can't together break a promise" {
  rival = each(0..3)
  with_wired_site(site => {
    c = site.add_strip("c", supply_e)
    replies = at_once(
      () => set_supply(strip_a, supply_e),
      () => match rival {
        0 => set_supply(strip_b, supply_e)
        1 => move_cord(web_on_b, c, 1)
        else => remove_strip(strip_b, [(web_on_b, c, 1)])
      },
    )
    expect refusals(replies) == ["same_supply"]
  })
}

test "a lower rating and a new server can't together overload a strip" {
  with_wired_site(site => {
    replies =
      at_once(() => set_rating(strip_a, 800), () => site.post_server("tiny", [(strip_a, 3)], 1))
    expect refusals(replies) == ["overload"]
  })
}

test "a supply isn't deleted while a strip is being corrected to it" {
  with_wired_site(_ => {
    replies =
      at_once(() => set_supply(strip_a, supply_e), () => admin().delete("/supplies/{supply_e}"))
    is_corrected = admin().get("/strips/{strip_a}").int_at("supply_id") == supply_e
    expect refusals(replies) == [if is_corrected { "in_use" } else { "400" }]
  })
}

test "two corrections of different fields are both kept" {
  with_wired_site(_ => {
    replies = at_once(() => rename_strip(strip_a, "x"), () => set_rating(strip_a, 900))
    expect refusals(replies).is_empty()
    expect admin().get("/strips").json_at("items.0")
      == `{"id":1,"name":"x","rack_id":1,"supply_id":1,"rated_watts":900}`
  })
}

// ## Crashes and lost replies

// This runs many times, with a different fault each time.
test "a correction is all or nothing, and its repeat doesn't undo a later one" {
  set_time_limit(5m)
  with_wired_site(_ => {
    client = admin().with_header("idempotency-key", "k")
    (path, body) = ("/strips/{strip_a}", `{"name":"x","supply_id":3,"rated_watts":800}`)
    _ = simulate(() => client.patch(path, body))

    expect test_db.rows("""
      select 1 from strip where (name, supply_id, rated_watts) in (('a', 1, 3000), ('x', 3, 800))
      """).size
      == 1
    saved = client.patch(path, body)
    expect saved.body == `{"id":1,"name":"x","rack_id":1,"supply_id":3,"rated_watts":800}`

    expect set_rating(strip_a, 900).status() == 200
    expect client.patch(path, body).body == saved.body
    expect admin().get(path).int_at("rated_watts") == 900
  })
}
