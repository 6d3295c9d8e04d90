// Reads a rack's rows into the plain value that wiring.stet decides on, and saves its moves.
import error
import sql { Row }
import server/db { Tx }
import server/http { Staff }
import ./access { User, Writer }
import ./wiring { Cord, Move, Rack, Strip }

data StripWithId is Row { id: Int, strip: Strip }
data CordWithId is Row { id: Int, cord: Cord }

// The changes to one rack take turns. Serializable transactions would keep the rules without this,
// but two removals that move cords onto each other's strips would deadlock.
pub fn lock(writer: Writer, edit tx: Tx, rack_id: Int) {
  _ = tx.one<Int>(
    "select id from {access.writable_racks(writer)} where id = {rack_id} for no key update"
  )
}

pub fn load_for_change(writer: Writer, edit tx: Tx, rack_id: Int) -> Rack {
  claim before load(rack_id: loaded) { loaded == rack_id and lock(rack_id: rack_id) returned _ }
  claim if succeeds { last load returned rack and identical(rack, result) }

  lock(writer, edit tx, rack_id)
  load(writer.staff, edit tx, rack_id)
}

// For a route's claims: `rack` is what was loaded for this change, under that rack's lock.
pub spec fn was_loaded(rack_id: Int, rack: Rack) -> Bool {
  any load_for_change(rack_id: asked) returned loaded {
    asked == rack_id and identical(loaded, rack)
  }
}

pub fn load(staff: Staff<User>, edit tx: Tx, rack_id: Int) -> Rack {
  strips = tx.all<StripWithId>("""
    select strip.id, strip.supply_id, supply.has_generator, strip.rated_watts,
      array(select outlet.plug from {access.outlets(staff)}
        where outlet.strip_id = strip.id order by outlet.number) as outlets
    from {access.strips(staff)} join {access.supplies(staff)} on supply.id = strip.supply_id
    where strip.rack_id = {rack_id} order by strip.id
    """)
  cords = tx.all<CordWithId>("""
    select cord.id, cord.server_id, server.needs_two_supplies, server.watts,
      cord.plug, cord.strip_id, cord.outlet
    from {access.cords(staff)} join {access.servers(staff)} on server.id = cord.server_id
    where cord.rack_id = {rack_id} and server.rack_id = {rack_id} order by cord.id
    """)

  Rack {
    strips: Map.of(strips, row => (row.id, row.strip)),
    cords: Map.of(cords, row => (row.id, row.cord)),
  }
}

// Fails with 404 if there's no such strip.
pub fn rack_of_strip(staff: Staff<User>, edit tx: Tx, strip_id: Int) -> Int {
  error.found(tx.one<Int>("select rack_id from {access.strips(staff)} where id = {strip_id}"))
}

// Fails with 404 if there's no such cord.
pub fn rack_of_cord(staff: Staff<User>, edit tx: Tx, cord_id: Int) -> Int {
  error.found(tx.one<Int>("select rack_id from {access.cords(staff)} where id = {cord_id}"))
}

pub fn add_cord(writer: Writer, edit tx: Tx, rack_id: Int, id: Int, cord: Cord) {
  tx.execute("""
    insert into {access.writable_cords(writer)} (id, server_id, rack_id, plug, strip_id, outlet)
    values ({id}, {cord.server_id}, {rack_id}, {cord.plug}, {cord.strip_id}, {cord.outlet})
    """)
}

pub fn save_move(writer: Writer, edit tx: Tx, move: Move) {
  tx.must_change("""
    update {access.writable_cords(writer)} set strip_id = {move.strip_id}, outlet = {move.outlet}
    where id = {move.cord_id}
    """)
}

pub fn delete_strip(writer: Writer, edit tx: Tx, strip_id: Int) {
  tx.must_change("delete from {access.writable_strips(writer)} where id = {strip_id}")
}
