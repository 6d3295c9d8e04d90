// The route that moves one cord.
import json { Json }
import server/db { Tx }
import server/http
import server/verbs { Verbs }
import ./access { User, Writer }
import ./plans { Plan }
import ./stored_orders
import ./stored_racks
import ./wiring { Move, Rack }

pub fn add_routes(edit router: http.Router<User>) {
  router.change("POST /cords/:id/move", move_cord)
}

data Destination is Json { strip_id: Int, outlet: Int, may_lose_generator: Bool = false }

fn move_cord(writer: Writer, edit tx: Tx, id: Int, to: Destination) -> Move {
  spec asked = Move { cord_id: id, strip_id: to.strip_id, outlet: to.outlet }

  // What's judged is the move that was sent, on this cord's rack as it's loaded for the change.
  // The only other moves are an open order's steps, which are tried once that one is accepted.
  claim before stored_orders.load_open(_, _, _) { Rack.move returned _ }
  claim before Rack.move(judged, judged_move, may_lose_generator) {
    if not stored_orders.load_open returned _ {
      judged_move == asked
        and may_lose_generator == to.may_lose_generator
        and any stored_racks.rack_of_cord(cord_id: cord_id) returned rack_id {
          cord_id == id and stored_racks.was_loaded(rack_id, judged)
        }
    }
  }

  // An open order is asked about this cord, on the rack that the move leaves.
  claim before Plan.check_move(_, changed, cord_id) {
    cord_id == id and last Rack.move(left, _, _) returned _ and identical(left, changed)
  }

  claim before stored_racks.save_move(move: _) {
    any stored_racks.rack_of_cord(cord_id: _) returned rack_id {
      stored_orders.was_allowed(rack_id)
    } and if stored_orders.load_open returned some(_) { Plan.check_move returned _ }
  }

  // It's saved once it's accepted, and the route has no refusal of its own.
  claim before stored_racks.save_move(move: saved) { saved == asked and Rack.move returned _ }
  claim if succeeds { stored_racks.save_move returned _ and result == asked }
  claim if fails {
    stored_racks.rack_of_cord failed _
      or stored_racks.load_for_change failed _
      or Rack.move failed _
      or stored_orders.load_open failed _
      or Plan.check_move failed _
  }

  rack_id = stored_racks.rack_of_cord(writer.staff, edit tx, id)
  var rack = stored_racks.load_for_change(writer, edit tx, rack_id)
  move = Move { cord_id: id, strip_id: to.strip_id, outlet: to.outlet }
  rack.move(move, to.may_lose_generator) catch refusal { fail refusal.obstacle.as_error() }
  if stored_orders.load_open(writer.staff, edit tx, rack_id) is some(order) {
    order.plan.check_move(rack, id)
  }

  stored_racks.save_move(writer, edit tx, move)
  move
}
