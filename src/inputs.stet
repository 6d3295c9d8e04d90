// What several routes read from a request.
import error
import sql { Row }
import server/db { Tx }
import server/http { Staff }
import server/owned
import ./access { Supply, User }

pub type Name = Text where 1 <= it.char_count() <= 100

// A list's `after` and `limit`, from the query string.
pub type Paging = owned.Wanted<100>

// ## The rows that a body names by their ids

// Fails with 400 if `rows` doesn't have the id that was sent in `field`.
inline fn find_sent<R: Row>(edit tx: Tx, field: Str, rows: any sql.Readable, id: Int) -> R {
  error.check_field(field, tx.find<R>(rows, id), "wasn't found")
}

data AnyRow is Row { id: Int }

pub fn check_rack(staff: Staff<User>, edit tx: Tx, id: Int) {
  _ = find_sent<AnyRow>(edit tx, "rack_id", access.racks(staff), id)
}

pub fn check_customer(staff: Staff<User>, edit tx: Tx, id: Int) {
  customers = access.accounts(staff).where("role = 'customer'")
  _ = find_sent<AnyRow>(edit tx, "customer_id", customers, id)
}

pub fn find_supply(staff: Staff<User>, edit tx: Tx, id: Int) -> Supply {
  find_sent<Supply>(edit tx, "supply_id", access.supplies(staff), id)
}
