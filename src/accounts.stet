// Technicians add accounts, and hand out their tokens.
import error
import json { Json }
import sql { Row }
import server/auth
import server/db { Page, Tx }
import server/http { Created, Staff }
import server/row
import server/verbs { Verbs }
import ./access { Role, User, Writer }
import ./inputs { Name, Paging }

pub fn add_routes(edit router: http.Router<User>) {
  router.read("GET /accounts", list_accounts)
  router.change("POST /accounts", add_account)

  // A token is never stored, so a retry can't be sent the same one. It gets a new one.
  router.change("POST /accounts/:id/token", replace_token, key: :ignored)
}

data Account is Json, Row { id: Int, name: Text, role: Role }

fn list_accounts(staff: Staff<User>, paging: Paging) -> Page<Account> {
  db.page<Account>(access.accounts(staff), "id", paging.page())
}

data NewAccount is Json { name: Name, role: Role }
data Added is Json, Row { id: Int }

fn add_account(writer: Writer, edit tx: Tx, new: NewAccount) -> Created<Added> {
  // The insert would be refused too, but it wouldn't say why, and would use up an id.
  if new.role == :technician and not writer.is_admin() {
    fail error.forbidden("Only account 1 can add a technician.")
  }

  Created(row.required(tx.execute_one<Added>("""
    insert into {access.writable_accounts(writer)} (name, role) values ({new.name}, {new.role})
    returning *
    """)))
}

// The account's last token stops working.
fn replace_token(writer: Writer, edit tx: Tx, id: Int) -> http.Response {
  if id == access.admin_id {
    fail error.conflict(
      "The admin's token is ADMIN_TOKEN. To replace it, change that and restart the server.",
      code: "token_is_a_setting",
    )
  }

  _ = error.found(tx.find<Account>(access.accounts(writer.staff), id))
  token = auth.new_token()
  changed = tx.execute_and_count(
    "update {access.writable_accounts(writer)} set token_hash = {token.hash} where id = {id}"
  )
  if changed == 0 {
    fail error.forbidden("Only account 1 can make another technician's token.")
  }

  http.json_with_token(201, "token", token)
}
