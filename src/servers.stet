// The routes for customers' servers. A server is recorded together with its cords.
import error
import format
import json { Json }
import sql { Row }
import server/db { Page, Tx }
import server/db_group
import server/http { Created, MaybeStaff }
import server/row_ids { Id }
import server/verbs { Verbs }
import ./access { Servers, User, Writer }
import ./inputs { Name, Paging }
import ./plans { Plan }
import ./stored_orders
import ./stored_racks
import ./wiring { Cord, Plug, Rack, Watts }

pub fn add_routes(edit router: http.Router<User>) {
  router.read("GET /servers", list_servers)
  router.query("GET /servers/:id", show_server)
  router.change("POST /servers", add_server)
  router.change("PATCH /servers/:id", change_server)
  router.change("DELETE /servers/:id", delete_server)
}

pub data ServerRow is Json, Row {
  id: Id<Servers>,
  name: Text,
  customer_id: Int,
  rack_id: Int,
  watts: Int,
  needs_two_supplies: Bool,
}

pub spec fn may_see_all(user: MaybeStaff<User>, page: Page<ServerRow>) -> Bool {
  every server in page.items { access.may_see(user, server.customer_id) }
}

pub fn checked_page(user: MaybeStaff<User>, take page: Page<ServerRow>) -> Page<ServerRow> {
  claim succeeds == may_see_all(user, page)
  claim if succeeds { identical(result, page) }

  for server in page.items { access.check_owner(user, server.customer_id) }
  page
}

fn list_servers(user: MaybeStaff<User>, paging: Paging) -> Page<ServerRow> {
  claim if succeeds { may_see_all(user, result) }

  checked_page(user, db.page<ServerRow>(access.visible_servers(user), "id", paging.page()))
}

data CordView is Json, Row { id: Int, plug: Plug, strip_id: Int, outlet: Int, supply_id: Int }
data ServerView is Json { server: format.Flat<ServerRow>, cords: List<CordView> }

fn show_server(user: MaybeStaff<User>, edit tx: Tx, id: Int) -> ServerView {
  claim if succeeds { access.may_see(user, result.server.value.customer_id) }

  server = error.found(tx.find<ServerRow>(access.visible_servers(user), id))
  access.check_owner(user, server.customer_id)
  cords = tx.all<CordView>("""
    select cord.id, cord.plug, cord.strip_id, cord.outlet, strip.supply_id
    from {access.visible_cords(user)} join {access.strip_feeds()} on strip.id = cord.strip_id
    where cord.server_id = {id} order by cord.id
    """)

  ServerView { server: format.Flat(server), cords }
}

data NewCord is Json { plug: Plug, strip_id: Int, outlet: Int }
type NewCords = List<NewCord> where 1 <= it.size <= 8

data NewServer is Json {
  name: Name,
  customer_id: Int,
  rack_id: Int,
  watts: Watts,
  needs_two_supplies: Bool,
  cords: NewCords,
}

fn insert_server(writer: Writer, edit tx: Tx, new: NewServer) -> ServerRow {
  tx.execute_one<ServerRow>("""
    insert into {access.writable_servers(writer)}
      (name, customer_id, rack_id, watts, needs_two_supplies)
    values ({new.name}, {new.customer_id}, {new.rack_id}, {new.watts}, {new.needs_two_supplies})
    on conflict (customer_id, name) do nothing returning *
    """)
    else fail error.conflict("That customer has another server of that name.", code: "name_taken")
}

// `cord` is the one that was sent at this position, for the server that has just been inserted.
spec fn is_sent_cord(new: NewServer, at: Int, cord: Cord) -> Bool {
  new.cords.get(at) is some(sent)
    and (cord.plug, cord.strip_id, cord.outlet) == (sent.plug, sent.strip_id, sent.outlet)
    and (cord.watts, cord.needs_two_supplies) == (new.watts, new.needs_two_supplies)
    and any insert_server(new: inserted) returned row {
      inserted == new and row.id.value == cord.server_id
    }
}

fn add_server(writer: Writer, edit tx: Tx, new: NewServer) -> Created<ServerRow> {
  // The first cord is judged on the server's rack as it's loaded for the change, and each later one
  // on the rack that the one before it left.
  claim before Rack.connect(judged, _, _) {
    if Rack.connect called {
      last Rack.connect(left, _, _) returned _ and identical(left, judged)
    } else {
      stored_racks.was_loaded(new.rack_id, judged)
    }
  }

  // Each cord is saved just as it was sent and accepted, and none is left out.
  claim before stored_racks.add_cord(rack_id: rack_id, id: id, cord: cord) {
    rack_id == new.rack_id
      and is_sent_cord(new, stored_racks.add_cord.calls.size, cord)
      and last Rack.connect(_, id, cord) returned _
  }

  claim if succeeds { stored_racks.add_cord.calls.size == new.cords.size }

  // An open order is asked about the rack that the last cord leaves.
  claim if succeeds { stored_orders.was_allowed(new.rack_id) }
  claim before Plan.fits(_, changed) {
    stored_racks.add_cord.calls.size == new.cords.size
      and last Rack.connect(left, _, _) returned _
      and identical(left, changed)
  }

  if new.needs_two_supplies and new.cords.size != 2 {
    fail error.with_field(error.bad_request("A promise of two supplies takes two cords."), "cords")
  }

  inputs.check_customer(writer.staff, edit tx, new.customer_id)
  inputs.check_rack(writer.staff, edit tx, new.rack_id)

  var rack = stored_racks.load_for_change(writer, edit tx, new.rack_id)
  added = insert_server(writer, edit tx, new)

  for at, sent in new.cords {
    id = db_group.next_id(edit tx, "cord (id)")
    cord = Cord {
      server_id: added.id.value,
      needs_two_supplies: new.needs_two_supplies,
      watts: new.watts,
      plug: sent.plug,
      strip_id: sent.strip_id,
      outlet: sent.outlet,
    }

    rack.connect(id, cord) catch refusal {
      fail error.with_field(refusal.obstacle.as_error(), "cords[{at}]")
    }

    stored_racks.add_cord(writer, edit tx, new.rack_id, id, cord)
  }

  if stored_orders.load_open(writer.staff, edit tx, new.rack_id) is some(order) {
    order.plan.check_change(rack)
  }

  Created(added)
}

// Returns the rack's id.
fn lock_rack_of(writer: Writer, edit tx: Tx, id: Int) -> Int {
  server = error.found(tx.find<ServerRow>(access.servers(writer.staff), id))
  stored_racks.lock(writer, edit tx, server.rack_id)
  server.rack_id
}

data Terms is Json, Row { name: Name, watts: Watts, needs_two_supplies: Bool }
data EditableServer is Row { id: Int, terms: Terms }

// The database's rules answer with 409 if a strip can't take the watts, or the cords can't keep
// the promise.
fn change_server(writer: Writer, edit tx: Tx, id: Int, patch: http.Patch<Terms>) -> ServerRow {
  claim if succeeds {
    any lock_rack_of(id: asked) returned locked {
      asked == id and stored_orders.was_allowed(locked)
    }
  }

  rack_id = lock_rack_of(writer, edit tx, id)
  servers = access.writable_servers(writer)
  was = error.found(tx.find<EditableServer>(servers, id))
  tx.save(servers, was, EditableServer { id, terms: patch.applied_to(was.terms) })
  if stored_orders.load_open(writer.staff, edit tx, rack_id) is some(order) {
    // The database's rules would otherwise wait for the commit, and their refusals come first.
    tx.execute("set constraints all immediate")
    order.plan.check_change(stored_racks.load(writer.staff, edit tx, rack_id))
  }

  error.found(tx.find<ServerRow>(servers, id))
}

// Its cords go with it, and so do the steps that would have moved them.
fn delete_server(writer: Writer, edit tx: Tx, id: Int) {
  rack_id = lock_rack_of(writer, edit tx, id)
  stored_orders.drop_steps(writer, edit tx, rack_id, id)
  tx.must_change("delete from {access.writable_servers(writer)} where id = {id}")
}
