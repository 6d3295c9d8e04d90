// A register of a data center's power equipment, served over HTTP from Postgres. Any number of
// copies can share the database. NOTES.md lists the rules that must always hold.

import cores
import keys
import settings
import system
import server/config
import server/db { Db }
import server/http
import ./access { Role, User }
import ./accounts
import ./cords
import ./database
import ./outages
import ./racks
import ./retirements
import ./servers
import ./stored_racks
import ./strips
import ./supplies
import ./work_orders

// Postgres can't keep a removal's rules about generators and backups, since the old wiring is gone
// by the commit. So cords and strips are written only by way of the routes whose claims say that
// they save what was judged. A new route that needs to write one has to make such claims too.
claim never uses access.writable_cords except [stored_racks.add_cord, stored_racks.save_move]

claim never uses access.writable_strips except [
  strips.add_strip,
  strips.save_details,
  stored_racks.delete_strip,
]

claim never uses strips.save_details except [strips.correct_strip]
claim never uses stored_racks.add_cord except [servers.add_server]

claim never uses stored_racks.save_move except [
  cords.move_cord,
  retirements.remove,
  work_orders.do_step,
]

claim never uses stored_racks.delete_strip except [retirements.remove, work_orders.finish_order]

// A change to a server could take an open order's room too, so it has to ask that order.
claim never uses access.writable_servers except [
  servers.add_server,
  servers.change_server,
  servers.delete_server,
]

// The routes that anyone but a technician can call. Each that shows servers claims that they're the
// caller's own, and one that's added here needs such a claim too.
spec fn is_for_customers(route: Str) -> Bool {
  route == "GET /supplies"
    or route == "GET /servers"
    or route == "GET /servers/:id"
    or route == "GET /supplies/:id/outage"
    or route == "GET /blackout"
}

fn add_routes(edit router: http.Router<User>) {
  claim before http.Router.adds(_, route, _) { route.entry is :staff or not route.writes }
  claim before http.Router.adds(_, route, _) {
    route.entry is :staff or is_for_customers(route.text) or route.text == "GET /healthz"
  }

  accounts.add_routes(edit router)
  supplies.add_routes(edit router)
  racks.add_routes(edit router)
  strips.add_routes(edit router)
  servers.add_routes(edit router)
  outages.add_routes(edit router)
  cords.add_routes(edit router)
  retirements.add_routes(edit router)
  work_orders.add_routes(edit router)
  router.health("/healthz", database.is_reachable)
}

// HOSTS lists the names that the server answers to, and DATABASE_URL names the database.
fn main() {
  system.private_file_modes()  // so that this machine's other users can't read what it saves
  host = settings.host("HOST") else "127.0.0.1"
  port = settings.port("PORT") else 8080
  admin_token = Keys.get("ADMIN_TOKEN") else fail config.invalid("ADMIN_TOKEN", "it isn't set")
  if not keys.has_min_size(admin_token, 16) {
    fail config.invalid("ADMIN_TOKEN", "it's under 16 bytes, so it could be guessed")
  }

  http_config = http.Config { max_body: 65_536, staff_role: Int(Role.technician) }

  // Check the settings first, since a migration can't be undone.
  http_config.validate(host)

  // Transactions behave as if they ran one at a time, across all copies of the server. So what a
  // handler has checked is still true when it commits.
  var opened = db.open_from_settings(db.all_serializable())
  opened.migrate<database.Migrations>()

  cores.each(config.core_count(port), _ => {
    with Db = opened {
      http.serve(
        host,
        port,
        http_config,
        request => access.sign_in(request, admin_token),
        http.json_errors,
        add_routes,
      )
    }
  })
}
