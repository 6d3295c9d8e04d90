// The route that moves one cord.
import error
import json { Json }
import server/db { Tx }
import server/http { Staff }
import server/verbs { Verbs }
import ./access
import ./stored_racks
import ./wiring { Move }

pub fn add_routes(edit router: http.Router<Text>) {
  router.change("POST /cords/:id/move", move_cord)
}

data Destination is Json { strip_id: Int, outlet: Int, may_lose_generator: Bool = false }

fn move_cord(staff: Staff<Text>, edit tx: Tx, id: Int, to: Destination) -> Move {
  rack_id = error.found(tx.one<Int>("select rack_id from {access.cords(staff)} where id = {id}"))
  var rack = stored_racks.load_for_change(staff, edit tx, rack_id)
  move = Move { cord_id: id, strip_id: to.strip_id, outlet: to.outlet }
  rack.move(move, to.may_lose_generator) catch refusal { fail refusal.obstacle.as_error() }

  stored_racks.save_move(staff, edit tx, move)
  move
}
