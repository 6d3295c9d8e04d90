// Scenes that try the rules that Postgres keeps. No route sends these statements, so they stand for
// a later route's mistake, or for a write from psql.
import error
import server/db
import server/scenarios
import server/test_db
import ./helpers/orders { open_order, open_usual_order, usual_moves }
import ./helpers/requests { add_rack, post_cancel, post_strip }
import ./helpers/service { with_service }
import ./helpers/sites {
  add_mixed_site, strip_a1, strip_a2, strip_b1, supply_a, supply_b, with_site,
}

with scenarios

test "the database refuses a write that would break a rule" {
  with_service(() => {
    site = add_mixed_site()
    far = post_strip("far", add_rack("R2"), supply_b).int_at("id")
    _ = site.post_server(
      "web",
      [(strip_a1, 1), (strip_b1, 1)],
      watts: 600,
      needs_two_supplies: true,
    )
    _ = site.post_server("db", [(strip_a2, 1)], watts: 401)
    _ = site.post_server("mail", [(strip_a2, 2)])

    with db.Pool = db.new_pool(), db.Db = test_db.of_scene() {
      expect db.execute("update cord set outlet = 1 where id = 4") fails error.Error {
        cause: :duplicate("outlet_holds_one_cord"),
        ..,
      }

      expect db.execute("update cord set outlet = 4 where id = 4") fails error.Error {
        cause: :foreign_key("cord_fits_outlet"),
        ..,
      }

      expect db.execute("update cord set strip_id = {far} where id = 4") fails error.Error {
        cause: :foreign_key("cord_in_rack_of_strip"),
        ..,
      }

      expect db.execute("delete from strip where id = {strip_a2}") fails error.Error {
        cause: :foreign_key(_),
        ..,
      }

      expect db.execute(
        "update cord set strip_id = {strip_a1}, outlet = 2 where id = 3"
      ) fails error.Error { status: 409, .. }
      expect db.execute(
        "update strip set rated_watts = 599 where id = {strip_a1}"
      ) fails error.Error { status: 409, .. }
      expect db.execute(
        "update strip set supply_id = {supply_a} where id = {strip_b1}"
      ) fails error.Error { status: 409, .. }
      expect db.execute("delete from cord where id = 2") fails error.Error { status: 409, .. }

      expect db.execute(
        "update account set token_hash = sha256('x') where id = 1"
      ) fails error.Error { cause: :constraint("admin_has_no_stored_token"), .. }

      expect db.execute("update cord set strip_id = {strip_a1} where id = 4") == 1
    }
  })
}

test "the database refuses a second open order in a rack, and any change to a closed one" {
  with_site(site => {
    expect post_cancel(open_usual_order(site)).status() == 200
    _ = open_order(usual_moves)

    with db.Pool = db.new_pool(), db.Db = test_db.of_scene() {
      expect db.execute(
        "insert into work_order (rack_id, strip_id, strip_name, state) values (1, 2, 'b', 'open')"
      ) fails error.Error { cause: :duplicate("rack_has_one_open_order"), .. }
      expect db.execute("update work_order set state = 'finished' where id = 1") fails error.Error {
        ..,
      }

      expect db.execute("update work_step set done = true where order_id = 1") fails error.Error {
        ..,
      }

      expect db.execute("delete from work_step where order_id = 1") fails error.Error { .. }

      expect db.execute("update work_step set done = true where order_id = 2") == 2
      expect db.execute("delete from work_step where order_id = 2") == 2
    }
  })
}
