// The routes for supplies, which feed the strips.
import error
import json { Json }
import server/db { Page, Tx }
import server/http { Created, SignedIn, Staff }
import server/verbs { Verbs }
import ./access { Supply }
import ./inputs { Name, Paging }

pub fn add_routes(edit router: http.Router<Text>) {
  router.read("GET /supplies", list_supplies)
  router.change("POST /supplies", add_supply)
}

fn list_supplies(_: SignedIn<Text>, paging: Paging) -> Page<Supply> {
  db.page<Supply>(access.readable_supplies(), "id", paging.page())
}

data NewSupply is Json { name: Name, has_generator: Bool }

fn add_supply(staff: Staff<Text>, edit tx: Tx, new: NewSupply) -> Created<Supply> {
  added = tx.execute_one<Supply>("""
    insert into {access.supplies(staff)} (name, has_generator)
    values ({new.name}, {new.has_generator})
    on conflict (name) do nothing returning *
    """)
    else fail error.conflict("Another supply has that name.", code: "name_taken")

  Created(added)
}
