// Reads and writes the rows of work orders and their steps.
import error
import json { Json }
import sql { Row }
import server/db { Tx }
import server/http { Staff }
import server/row
import server/row_ids { Id }
import ./access { User, WorkOrders, Writer }
import ./plans { Plan }
import ./wiring { Move }

pub type State = open | finished | cancelled
pub State is Json
pub State is Row

pub data OrderRow is Json, Row {
  id: Id<WorkOrders>,
  rack_id: Int,
  strip_id: Int,
  strip_name: Text,
  state: State,
}

// The strip and the outlet are the cord's destination.
pub data StepRow is Json, Row {
  cord_id: Int,
  server_id: Int,
  server_name: Text,
  from_outlet: Int,
  strip_id: Int,
  strip_name: Text,
  outlet: Int,
  done: Bool,
}

pub fn StepRow.move(self) -> Move {
  Move { cord_id: @cord_id, strip_id: @strip_id, outlet: @outlet }
}

// Fails with 404 if there's no such order.
pub fn find(staff: Staff<User>, edit tx: Tx, id: Int) -> OrderRow {
  error.found(tx.find<OrderRow>(access.work_orders(staff), id))
}

pub fn must_be_open(staff: Staff<User>, edit tx: Tx, id: Int) -> OrderRow {
  order = find(staff, edit tx, id)
  if order.state != :open {
    fail error.conflict("That work order has been {order.state}.", code: "order_closed")
  }

  order
}

pub fn steps_of(staff: Staff<User>, edit tx: Tx, order_id: Int) -> List<StepRow> {
  tx.all<StepRow>(
    "select * from {access.work_steps(staff)} where order_id = {order_id} order by number"
  )
}

pub fn plan_of(staff: Staff<User>, edit tx: Tx, order: OrderRow) -> Plan {
  steps = steps_of(staff, edit tx, order.id.value)
  Plan {
    strip_id: order.strip_id,
    remaining: steps.filter(step => not step.done).map(step => step.move()),
    done: steps.filter(step => step.done).map(step => step.cord_id),
  }
}

fn find_open(staff: Staff<User>, edit tx: Tx, rack_id: Int) -> OrderRow? {
  tx.one<OrderRow>(
    "select * from {access.work_orders(staff)} where rack_id = {rack_id} and state = 'open'"
  )
}

pub data OpenOrder { id: Int, plan: Plan }

pub fn load_open(staff: Staff<User>, edit tx: Tx, rack_id: Int) -> OpenOrder? {
  order = try find_open(staff, edit tx, rack_id)
  OpenOrder { id: order.id.value, plan: plan_of(staff, edit tx, order) }
}

// For a route's claims: the rack has been found to have no open order.
pub spec fn was_free(rack_id: Int) -> Bool { check_none_open(rack_id: rack_id) returned _ }

// For a route's claims: the rack's open order was looked up, and if it has one, allowed the change.
pub spec fn was_allowed(rack_id: Int) -> Bool {
  any load_open(rack_id: asked) returned found {
    asked == rack_id
      and if found is some(order) {
        any Plan.fits(checked, _) returned true { checked == order.plan }
      }
  }
}

pub data Reservation is Row { outlet: Int, cord_id: Int, watts: Int }

// The strip's outlets that the remaining steps of its rack's open order will take.
pub fn reservations(
  staff: Staff<User>,
  edit tx: Tx,
  rack_id: Int,
  strip_id: Int,
) -> List<Reservation> {
  order = find_open(staff, edit tx, rack_id) else return []
  tx.all<Reservation>("""
    select work_step.outlet, work_step.cord_id, server.watts
    from {access.work_steps(staff)} join {access.servers(staff)} on server.id = work_step.server_id
    where work_step.order_id = {order.id} and work_step.strip_id = {strip_id} and not work_step.done
    """)
}

// Nobody should work on two strips of a rack at once.
pub fn check_none_open(staff: Staff<User>, edit tx: Tx, rack_id: Int) {
  if find_open(staff, edit tx, rack_id) is some(order) {
    fail error.conflict("Work order {order.id.value} is open in that rack.", code: "order_open")
  }
}

// Returns the new order's id.
pub fn add(writer: Writer, edit tx: Tx, strip_id: Int, moves: [Move]) -> Int {
  staff = writer.staff
  id = row.required(tx.execute_one<Int>("""
    insert into {access.writable_work_orders(writer)} (rack_id, strip_id, strip_name, state)
    select rack_id, id, name, 'open' from {access.strips(staff)} where id = {strip_id}
    returning id
    """))

  for number, move in moves {
    tx.must_change("""
      insert into {access.writable_work_steps(writer)}
        (order_id, number, cord_id, server_id, server_name, from_outlet, strip_id, strip_name, outlet)
      select {id}, {number}, cord.id, server.id, server.name, cord.outlet,
        strip.id, strip.name, {move.outlet}
      from {access.cords(staff)}
      join {access.servers(staff)} on server.id = cord.server_id
      join {access.strips(staff)} on strip.id = {move.strip_id}
      where cord.id = {move.cord_id}
      """)
  }

  id
}

pub fn mark_done(writer: Writer, edit tx: Tx, order_id: Int, cord_id: Int) {
  tx.must_change("""
    update {access.writable_work_steps(writer)} set done = true
    where order_id = {order_id} and cord_id = {cord_id}
    """)
}

// Drops the server's remaining steps from its rack's open order, if there is one.
pub fn drop_steps(writer: Writer, edit tx: Tx, rack_id: Int, server_id: Int) {
  order = find_open(writer.staff, edit tx, rack_id) else return
  tx.execute("""
    delete from {access.writable_work_steps(writer)}
    where order_id = {order.id} and server_id = {server_id} and not done
    """)
}

pub fn close(writer: Writer, edit tx: Tx, id: Int, state: State) {
  tx.must_change("update {access.writable_work_orders(writer)} set state = {state} where id = {id}")
}
