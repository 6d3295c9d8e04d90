// Work orders that retire strip a of the usual rack, for the scenes that need one.
import server/scenarios { Reply }
import ./requests { post_done, post_finish, post_order }
import ./sites { Site, db_on_a, strip_a, strip_c, web_on_a }

pub const usual_moves: List<(Int, Int, Int)> = [(web_on_a, strip_c, 1), (db_on_a, strip_c, 2)]

// Opens an order to remove strip a, and returns its id.
pub fn open_order(moves: [(Int, Int, Int)]) -> Int {
  opened = post_order(strip_a, moves)
  expect opened.status() == 201
  opened.int_at("id")
}

// Wires the rack as usual, and returns the id of an order that has the usual moves.
pub fn open_usual_order(site: Site) -> Int {
  site.wire_as_usual()
  open_order(usual_moves)
}

// Each step's `done` or `blocked`.
pub fn step_flags(order: Reply, name: Str) -> List<Bool> {
  List.filled_by(order.int_at("steps.size"), at => order.json_at("steps.{at}.{name}") == "true")
}

// Does those steps, and then finishes the order.
pub fn expect_finished(order: Int, cord_ids: [Int]) {
  for id in cord_ids { expect post_done(order, id).status() == 200 }
  expect post_finish(order).text_at("state") == "finished"
}
