// The routes that say which servers would stop. One live cord is enough to keep a server running.
import error
import server/db { Page, Tx }
import server/http { MaybeStaff }
import server/verbs { Verbs }
import ./access { Supply, User }
import ./inputs { Paging }
import ./servers { ServerRow }

pub fn add_routes(edit router: http.Router<User>) {
  router.query("GET /supplies/:id/outage", stopped_by_supply)
  router.read("GET /blackout", stopped_by_blackout)
}

// The supply gives no power at all, even if it has a generator.
fn stopped_by_supply(
  user: MaybeStaff<User>,
  edit tx: Tx,
  id: Int,
  paging: Paging,
) -> Page<ServerRow> {
  claim if succeeds { servers.may_see_all(user, result) }

  // Otherwise a mistyped id would get the answer that nothing stops.
  _ = error.found(tx.find<Supply>(access.readable_supplies(), id))

  stopped = access.visible_servers(user).where("""
    not exists (
      select 1 from {access.visible_cords(user)}
      join {access.strip_feeds()} on strip.id = cord.strip_id
      where cord.server_id = server.id and strip.supply_id <> {id})
    """)
  servers.checked_page(user, tx.page<ServerRow>(stopped, "id", paging.page()))
}

// The grid fails, and only the supplies that have a generator go on.
fn stopped_by_blackout(user: MaybeStaff<User>, paging: Paging) -> Page<ServerRow> {
  claim if succeeds { servers.may_see_all(user, result) }

  stopped = access.visible_servers(user).where("""
    not exists (
      select 1 from {access.visible_cords(user)}
      join {access.strip_feeds()} on strip.id = cord.strip_id
      join {access.readable_supplies()} on supply.id = strip.supply_id
      where cord.server_id = server.id and supply.has_generator)
    """)
  servers.checked_page(user, db.page<ServerRow>(stopped, "id", paging.page()))
}
