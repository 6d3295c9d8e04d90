// The routes for supplies, which feed the strips.
import error
import json { Json }
import sql { Row }
import server/db { Page, Tx }
import server/http { Created, SignedIn }
import server/verbs { Verbs }
import ./access { Supply, User, Writer }
import ./inputs { Name, Paging }

pub fn add_routes(edit router: http.Router<User>) {
  router.read("GET /supplies", list_supplies)
  router.change("POST /supplies", add_supply)
  router.change("PATCH /supplies/:id", change_supply)
  router.change("DELETE /supplies/:id", delete_supply)
}

fn list_supplies(_: SignedIn<User>, paging: Paging) -> Page<Supply> {
  db.page<Supply>(access.readable_supplies(), "id", paging.page())
}

data Details is Json, Row { name: Name, has_generator: Bool }

fn add_supply(writer: Writer, edit tx: Tx, new: Details) -> Created<Supply> {
  added = tx.execute_one<Supply>("""
    insert into {access.writable_supplies(writer)} (name, has_generator)
    values ({new.name}, {new.has_generator})
    on conflict (name) do nothing returning *
    """)
    else fail error.conflict("Another supply has that name.", code: "name_taken")

  Created(added)
}

data EditableSupply is Row { id: Int, details: Details }

// A generator that has broken down is a fact to record, so that's never refused.
fn change_supply(writer: Writer, edit tx: Tx, id: Int, patch: http.Patch<Details>) -> Supply {
  supplies = access.writable_supplies(writer)
  was = error.found(tx.find<EditableSupply>(supplies, id))
  tx.save(supplies, was, EditableSupply { id, details: patch.applied_to(was.details) })
  error.found(tx.find<Supply>(supplies, id))
}

fn delete_supply(writer: Writer, edit tx: Tx, id: Int) {
  if tx.one<Int>("select id from {access.strips(writer.staff)} where supply_id = {id} limit 1")
      is not none {
    fail error.conflict("It still feeds a strip.", code: "in_use")
  }

  tx.must_change("delete from {access.writable_supplies(writer)} where id = {id}")
}
