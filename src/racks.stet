// The routes for racks, which hold servers and the strips that their cords can reach.
import error
import json { Json }
import sql { Row }
import server/db { Page, Tx }
import server/http { Created, Staff }
import server/row_ids { Id }
import server/verbs { Verbs }
import ./access { Racks, User, Writer }
import ./inputs { Name, Paging }

pub fn add_routes(edit router: http.Router<User>) {
  router.read("GET /racks", list_racks)
  router.change("POST /racks", add_rack)
}

data RackRow is Json, Row { id: Id<Racks>, name: Text }

fn list_racks(staff: Staff<User>, paging: Paging) -> Page<RackRow> {
  db.page<RackRow>(access.racks(staff), "id", paging.page())
}

data NewRack is Json { name: Name }

fn add_rack(writer: Writer, edit tx: Tx, new: NewRack) -> Created<RackRow> {
  added = tx.execute_one<RackRow>("""
    insert into {access.writable_racks(writer)} (name) values ({new.name})
    on conflict (name) do nothing returning *
    """)
    else fail error.conflict("Another rack has that name.", code: "name_taken")

  Created(added)
}
