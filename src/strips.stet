// The routes that add power strips, show them and correct them.
import error
import format
import json { Json }
import sql { Row }
import server/db { Page, Tx }
import server/http { Created, Staff }
import server/row_ids { Id }
import server/verbs { Verbs }
import ./access { Strips, User, Writer }
import ./corrections { Correction }
import ./inputs { Name, Paging }
import ./plans { Plan }
import ./stored_orders
import ./stored_racks
import ./wiring { Plug, Watts }

pub fn add_routes(edit router: http.Router<User>) {
  router.read("GET /strips", list_strips)
  router.query("GET /strips/:id", show_strip)
  router.change("POST /strips", add_strip)
  router.change("PATCH /strips/:id", correct_strip)
}

data StripRow is Json, Row {
  id: Id<Strips>,
  name: Text,
  rack_id: Int,
  supply_id: Int,
  rated_watts: Int,
}

data Filter is http.Query { rack_id: Int? = none, supply_id: Int? = none }

fn list_strips(staff: Staff<User>, filter: Filter, paging: Paging) -> Page<StripRow> {
  var rows = access.strips(staff)
  if filter.rack_id is some(id) { rows = rows.where("rack_id = {id}") }
  if filter.supply_id is some(id) { rows = rows.where("supply_id = {id}") }
  db.page<StripRow>(rows, "id", paging.page())
}

// The optional fields are those of the outlet's cord, if it has one.
data OutletRow is Json, Row { number: Int, plug: Plug, cord_id: Int?, server_id: Int?, watts: Int? }

// `reserved_for` is the cord that an open order will move to this outlet.
data OutletView is Json { outlet: format.Flat<OutletRow>, reserved_for: Int? }

data StripView is Json {
  strip: format.Flat<StripRow>,
  load_watts: Int,
  reserved_watts: Int,
  outlets: List<OutletView>,
}

fn show_strip(staff: Staff<User>, edit tx: Tx, id: Int) -> StripView {
  strip = error.found(tx.find<StripRow>(access.strips(staff), id))
  rows = tx.all<OutletRow>("""
    select outlet.number, outlet.plug, cord.id as cord_id, cord.server_id, server.watts
    from {access.outlets(staff)}
    left join {access.cords(staff)} on cord.strip_id = outlet.strip_id and cord.outlet = outlet.number
    left join {access.servers(staff)} on server.id = cord.server_id
    where outlet.strip_id = {id} order by outlet.number
    """)

  reservations = stored_orders.reservations(staff, edit tx, strip.rack_id, id)
  reserved_for = Map.of(reservations, each => (each.outlet, each.cord_id))
  StripView {
    strip: format.Flat(strip),
    load_watts: rows.filter_map(row => row.watts).sum(),
    reserved_watts: reservations.sum(each => each.watts),
    outlets: rows.map(row => OutletView {
      outlet: format.Flat(row),
      reserved_for: reserved_for.get(row.number),
    }),
  }
}

const max_outlets = 128

type OutletCount = Int where 1 <= it <= max_outlets

// A run of outlets that take the same plug.
data Bank is Json { plug: Plug, count: OutletCount }

type Banks = List<Bank>
  where 1 <= it.sum(bank => Int(bank.count)) <= max_outlets, "must have 1 to 128 outlets in all"

data NewStrip is Json {
  name: Name,
  rack_id: Int,
  supply_id: Int,
  rated_watts: Watts,
  outlets: Banks,
}

data NewOutlet is Row { strip_id: Int, number: Int, plug: Plug }

fn name_taken() -> error.Error {
  error.conflict("Another strip in that rack has that name.", code: "name_taken")
}

fn add_strip(writer: Writer, edit tx: Tx, new: NewStrip) -> Created<StripRow> {
  inputs.check_rack(writer.staff, edit tx, new.rack_id)
  _ = inputs.find_supply(writer.staff, edit tx, new.supply_id)

  added = tx.execute_one<StripRow>("""
    insert into {access.writable_strips(writer)} (name, rack_id, supply_id, rated_watts)
    values ({new.name}, {new.rack_id}, {new.supply_id}, {new.rated_watts})
    on conflict (rack_id, name) do nothing returning *
    """)
    else fail name_taken()

  var outlets = List<NewOutlet>()
  for bank in new.outlets {
    for _ in 0..bank.count {
      outlets.push(NewOutlet {
        strip_id: added.id.value,
        number: outlets.size + 1,
        plug: bank.plug,
      })
    }
  }

  _ = tx.insert_all(access.writable_outlets(writer), outlets)
  Created(added)
}

data Details is Json, Row { name: Name, supply_id: Int, rated_watts: Watts }

fn check_name_is_free(staff: Staff<User>, edit tx: Tx, rack_id: Int, id: Int, name: Str) {
  other = tx.one<Int>("""
    select id from {access.strips(staff)} where rack_id = {rack_id} and name = {name} and id <> {id}
    """)
  if other is not none { fail name_taken() }
}

data EditableStrip is Row { id: Int, details: Details }

fn save_details(writer: Writer, edit tx: Tx, id: Int, was: Details, details: Details) {
  strips = access.writable_strips(writer)
  tx.save(strips, EditableStrip { id, details: was }, EditableStrip { id, details })
}

fn correct_strip(writer: Writer, edit tx: Tx, id: Int, patch: http.Patch<Details>) -> StripRow {
  // It's judged on this strip's rack as it's loaded for the change, with its new supply's
  // generator.
  claim before corrections.correct(judged, strip_id, correction) {
    strip_id == id
      and (any stored_racks.rack_of_strip(strip_id: asked) returned rack_id {
        asked == id and stored_racks.was_loaded(rack_id, judged)
      })
      and any inputs.find_supply(id: asked) returned supply {
        asked == correction.supply_id and supply.has_generator == correction.has_generator
      }
  }

  // An open order is asked about the rack that the correction leaves.
  claim before Plan.fits(_, changed) {
    last corrections.correct(left, _, _) returned _ and identical(left, changed)
  }

  // It's saved only once its name, its supply and its rating have all been accepted.
  claim before save_details(id: saved_id, details: saved) {
    saved_id == id
      and (any corrections.correct(_, _, accepted) returned _ {
        (accepted.supply_id, accepted.rated_watts) == (saved.supply_id, saved.rated_watts)
      })
      and any stored_racks.rack_of_strip(strip_id: _) returned rack_id {
        check_name_is_free(rack_id: rack_id, id: id, name: saved.name) returned _
          and stored_orders.was_allowed(rack_id)
      }
  }

  claim if succeeds { save_details returned _ }

  staff = writer.staff
  rack_id = stored_racks.rack_of_strip(staff, edit tx, id)
  var rack = stored_racks.load_for_change(writer, edit tx, rack_id)
  was = error.found(tx.find<EditableStrip>(access.strips(staff), id)).details
  details = patch.applied_to(was)
  correction = Correction {
    supply_id: details.supply_id,
    has_generator: inputs.find_supply(staff, edit tx, details.supply_id).has_generator,
    rated_watts: details.rated_watts,
  }

  check_name_is_free(staff, edit tx, rack_id, id, details.name)
  corrections.correct(edit rack, id, correction) catch e { fail e.as_error() }
  if stored_orders.load_open(staff, edit tx, rack_id) is some(order) {
    if not order.plan.fits(rack) { fail corrections.kept_out_by(order.id) }
  }

  save_details(writer, edit tx, id, was, details)
  error.found(tx.find<StripRow>(access.strips(staff), id))
}
