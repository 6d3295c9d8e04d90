// The routes for work orders. An order is a removal whose cords are moved one at a time.
import format
import json { Json }
import server/db { Tx }
import server/http { Created, Staff }
import server/row_ids
import server/verbs { Verbs }
import ./access { User, Writer }
import ./removal
import ./stored_orders { OrderRow, StepRow }
import ./stored_racks
import ./wiring { Move }

pub fn add_routes(edit router: http.Router<User>) {
  router.query("GET /work-orders/:id", show_order)
  router.change("POST /strips/:id/work-order", open_order)
}

data OrderView is Json { order: format.Flat<OrderRow>, steps: List<StepRow> }

// The steps' names are the order's own copies, so they outlast their rows.
OrderView is row_ids.Searchable { skip steps }

fn show_order(staff: Staff<User>, edit tx: Tx, id: Int) -> OrderView {
  order = stored_orders.find(staff, edit tx, id)
  OrderView { order: format.Flat(order), steps: stored_orders.steps_of(staff, edit tx, id) }
}

type DistinctMoves = List<Move>
  where Set.of(it.map(move => move.cord_id)).size == it.size, "can't name a cord twice"

data NewOrder is Json { moves: DistinctMoves }

fn open_order(writer: Writer, edit tx: Tx, id: Int, sent: NewOrder) -> Created<OrderView> {
  rack_id = stored_racks.rack_of_strip(writer.staff, edit tx, id)
  rack = stored_racks.load_for_change(writer, edit tx, rack_id)
  stored_orders.check_none_open(writer.staff, edit tx, rack_id)
  _ = removal.remove_strip(rack, id, sent.moves) catch e { fail e.as_error() }

  order_id = stored_orders.add(writer, edit tx, id, sent.moves)
  Created(show_order(writer.staff, edit tx, order_id))
}
