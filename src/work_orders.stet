// The routes for work orders. An order is a removal whose cords are moved one at a time.
import format
import json { Json }
import server/db { Page, Tx }
import server/http { Created, Staff }
import server/row_ids
import server/verbs { Verbs }
import ./access { User, Writer }
import ./inputs { Paging }
import ./plans { Plan }
import ./removal
import ./retirements
import ./stored_orders { OrderRow, State, StepRow }
import ./stored_racks
import ./wiring { Move, Rack }

pub fn add_routes(edit router: http.Router<User>) {
  router.read("GET /work-orders", list_orders)
  router.query("GET /work-orders/:id", show_order)
  router.change("POST /strips/:id/work-order", open_order)
  router.change("POST /work-orders/:id/done", do_step)
  router.change("POST /work-orders/:id/finish", finish_order)
  router.change("POST /work-orders/:id/cancel", cancel_order)
}

data Filter is http.Query { rack_id: Int? = none, state: State? = none }

fn list_orders(staff: Staff<User>, filter: Filter, paging: Paging) -> Page<OrderRow> {
  var rows = access.work_orders(staff)
  if filter.rack_id is some(id) { rows = rows.where("rack_id = {id}") }
  if filter.state is some(state) { rows = rows.where("state = {state}") }
  db.page<OrderRow>(rows, "id", paging.page())
}

data StepView is Json { step: format.Flat<StepRow>, blocked: Bool }
data OrderView is Json { order: format.Flat<OrderRow>, steps: List<StepView> }

// The steps' names are the order's own copies, so they outlast their rows.
OrderView is row_ids.Searchable { skip steps }

fn show_order(staff: Staff<User>, edit tx: Tx, id: Int) -> OrderView {
  order = stored_orders.find(staff, edit tx, id)
  rack = if order.state == :open { stored_racks.load(staff, edit tx, order.rack_id) } else { none }
  steps = stored_orders.steps_of(staff, edit tx, id).map(step => StepView {
    step: format.Flat(step),
    blocked: not step.done and rack is some(now) and now.loses_generator(step.move()),
  })

  OrderView { order: format.Flat(order), steps }
}

type DistinctMoves = List<Move>
  where Set.of(it.map(move => move.cord_id)).size == it.size, "can't name a cord twice"

data NewOrder is Json { moves: DistinctMoves }

fn open_order(writer: Writer, edit tx: Tx, id: Int, sent: NewOrder) -> Created<OrderView> {
  claim before retirements.judge_removal(id: judged_id, moves: moves) {
    judged_id == id and moves == sent.moves
  }

  claim before stored_orders.add(strip_id: strip_id, moves: moves) {
    strip_id == id and moves == sent.moves and retirements.judge_removal returned _
  }

  claim if succeeds { stored_orders.add returned _ }

  retirements.judge_removal(writer, edit tx, id, sent.moves)
  order_id = stored_orders.add(writer, edit tx, id, sent.moves)
  Created(show_order(writer.staff, edit tx, order_id))
}

// For claims: this order was found to be open, and `rack` and `strip_id` are its own.
spec fn is_of_open_order(id: Int, rack: Rack, strip_id: Int) -> Bool {
  any stored_orders.must_be_open(id: asked) returned order {
    asked == id and order.strip_id == strip_id and stored_racks.was_loaded(order.rack_id, rack)
  }
}

data DoneStep is Json { cord_id: Int }

fn do_step(writer: Writer, edit tx: Tx, id: Int, sent: DoneStep) -> OrderView {
  // What's judged is the step that was named, by this order's plan and on its rack.
  claim before Plan.judge_step(judge, judged, cord_id) {
    cord_id == sent.cord_id
      and is_of_open_order(id, judged, judge.strip_id)
      and any stored_orders.plan_of(order: asked) returned loaded {
        loaded == judge and any stored_orders.must_be_open(id: _) returned order { order == asked }
      }
  }

  // A cord is moved and its step is marked together, and only if the step was accepted.
  claim before stored_racks.save_move(move: saved) {
    any Plan.judge_step(_, _, _) returned accepted { accepted == saved }
  }

  claim before stored_orders.mark_done(order_id: order_id, cord_id: cord_id) {
    order_id == id and cord_id == sent.cord_id and stored_racks.save_move returned _
  }

  claim if succeeds {
    Plan.judge_step returned none or stored_orders.mark_done returned _
  }

  // The route has no refusal of its own.
  claim if fails {
    stored_orders.must_be_open failed _
      or stored_racks.load_for_change failed _
      or stored_orders.plan_of failed _
      or Plan.judge_step failed _
      or show_order failed _
  }

  order = stored_orders.must_be_open(writer.staff, edit tx, id)
  rack = stored_racks.load_for_change(writer, edit tx, order.rack_id)
  plan = stored_orders.plan_of(writer.staff, edit tx, order)
  to_save = plan.judge_step(rack, sent.cord_id) catch e { fail e.as_error() }

  if to_save is some(move) {
    stored_racks.save_move(writer, edit tx, move)
    stored_orders.mark_done(writer, edit tx, id, move.cord_id)
  }

  show_order(writer.staff, edit tx, id)
}

// The strip's cords are just those of the remaining steps, so this is a removal with no moves.
fn finish_order(writer: Writer, edit tx: Tx, id: Int) -> OrderView {
  claim before removal.remove_strip(judged, strip_id, moves) {
    moves.is_empty() and is_of_open_order(id, judged, strip_id)
  }

  claim before stored_racks.delete_strip(strip_id: deleted) {
    removal.remove_strip(_, deleted, _) returned _
  }

  claim if succeeds {
    stored_racks.delete_strip returned _
      and stored_orders.close(id: id, state: :finished) returned _
  }

  claim if fails {
    stored_orders.must_be_open failed _
      or stored_racks.load_for_change failed _
      or removal.remove_strip failed _
      or show_order failed _
  }

  order = stored_orders.must_be_open(writer.staff, edit tx, id)
  rack = stored_racks.load_for_change(writer, edit tx, order.rack_id)
  _ = removal.remove_strip(rack, order.strip_id, []) catch e { fail e.as_error() }

  stored_racks.delete_strip(writer, edit tx, order.strip_id)
  stored_orders.close(writer, edit tx, id, :finished)
  show_order(writer.staff, edit tx, id)
}

fn cancel_order(writer: Writer, edit tx: Tx, id: Int) -> OrderView {
  order = stored_orders.must_be_open(writer.staff, edit tx, id)
  stored_racks.lock(writer, edit tx, order.rack_id)
  stored_orders.close(writer, edit tx, id, :cancelled)
  show_order(writer.staff, edit tx, id)
}
