// Who is calling, and which rows they may reach. A statement takes each table from one of these
// functions, and the library adds the owner's condition, so a handler can't forget it.

import error
import json { Json }
import keys
import sql { Row }
import server/auth
import server/db { Tx }
import server/http { MaybeStaff, SignedIn, Staff }
import server/row_ids { Id }
import server/tables
import server/verbs

// ## Callers

// In order of rank, since the library knows a role by its number. A technician is its `Staff`.
pub type Role = customer | technician
pub Role is Json
pub Role is Row

// The first migration adds this account, which is a technician.
pub const admin_id = 1

// Who sent a request, and with which stored token. The admin has none.
pub type User { pub readonly account_id: Int, token_hash: [u8; 32]? }

// The library knows a caller by this, as when it finds their rows or their idempotency keys.
fn User.name(self) -> Text { "{@account_id}" }

data TokenOwner is Row { id: Int, role: Role }

// The admin's token is a setting. Every other is stored, as its hash.
pub fn sign_in(request: http.SignInRequest, admin_token: keys.Key) -> auth.SignIn<User> {
  proof = auth.verify_key("ADMIN_TOKEN", request.bearer(), admin_token) catch e {
    return auth.key_unavailable(e)
  }

  if proof is not none {
    admin = User { account_id: admin_id, token_hash: none }
    return auth.by_proof_lookup_with_id(
      proof,
      _ => :found(admin, Int(Role.technician)),
      user => user.name(),
    )
  }

  auth.by_hash_with_id(
    request.bearer(),
    hash => {
      owner = Accounts.whole().find_by_token<TokenOwner>("token_hash", hash) else return :unknown
      :found(User { account_id: owner.id, token_hash: hash }, Int(owner.role))
    },
    user => user.name(),
  )
}

// A technician whose token can't be replaced until this change ends. It takes one to write to any
// table.
pub check Writer { pub readonly staff: Staff<User> }

pub Writer is verbs.Caller<User> {
  checks = ["token_is_current"]

  // The token may have been replaced since `sign_in` saw it. The lock isn't a shared one, since a
  // stream of those could keep the replacement waiting.
  fn admit(take staff: Staff<User>, _given: (), edit tx: Tx) -> Writer {
    if staff.id.token_hash is some(hash) and can_save(edit tx) {
      _ = tx.one<Int>("""
        select id from {Accounts.whole().for_staff(staff)} where token_hash = {hash}
        for no key update
        """)
        else fail error.new(401, "That token has been replaced.", code: "token_replaced")
    }

    Writer { staff }
  }
}

pub fn Writer.is_admin(self) -> Bool { @staff.id.account_id == admin_id }

// Before it refuses a body that's too large, the library admits its caller in a snapshot, where
// Postgres allows no locks.
fn can_save(edit tx: Tx) -> Bool {
  tx.one<Text>("select current_setting('transaction_read_only')") != "on"
}

// ## Tables

pub type Accounts {}

Accounts is tables.OfMember {
  name = "account"
  member_column = "id"
}

pub fn accounts(staff: Staff<User>) -> sql.Rows<Accounts> {
  Accounts.whole().for_staff(staff).read_only()
}

// Only the admin can add or change another technician. Otherwise whoever had a leaked token could
// make a second one, which would outlast it.
pub fn writable_accounts(writer: Writer) -> sql.Writable<Accounts, sql.Everyone> {
  everyone = Accounts.whole().for_staff(writer.staff)
  if writer.is_admin() { return everyone }
  everyone.restrict_to("role = 'customer' or id = {writer.staff.id.account_id}")
}

pub type Supplies {}
pub data Supply is Json, Row { id: Id<Supplies>, name: Text, has_generator: Bool }

Supplies is tables.Unowned {
  name = "supply"
  Public = Supply
}

pub Supplies is row_ids.Table {
  Key = Int
  fn column() -> row_ids.Column { Supplies.whole().ids_in("id") }
}

pub fn supplies(staff: Staff<User>) -> sql.Rows<Supplies> {
  Supplies.whole().for_staff(staff).read_only()
}

pub fn writable_supplies(writer: Writer) -> sql.Writable<Supplies, sql.Everyone> {
  Supplies.whole().for_staff(writer.staff)
}

pub fn readable_supplies() -> sql.Rows<Supply> { Supplies.readable() }

pub type Racks {}
Racks is tables.Unowned { name = "rack" }

pub Racks is row_ids.Table {
  Key = Int
  fn column() -> row_ids.Column { Racks.whole().ids_in("id") }
}

pub fn racks(staff: Staff<User>) -> sql.Rows<Racks> { Racks.whole().for_staff(staff).read_only() }

pub fn writable_racks(writer: Writer) -> sql.Writable<Racks, sql.Everyone> {
  Racks.whole().for_staff(writer.staff)
}

pub type Strips {}

// A customer may know which supply feeds a strip, and nothing else about it.
pub data StripFeed is Row { id: Int, supply_id: Int }

Strips is tables.Unowned {
  name = "strip"
  Public = StripFeed
}

pub Strips is row_ids.Table {
  Key = Int
  fn column() -> row_ids.Column { Strips.whole().ids_in("id") }
}

pub fn strips(staff: Staff<User>) -> sql.Rows<Strips> {
  Strips.whole().for_staff(staff).read_only()
}

// main.stet says which functions may call this.
pub fn writable_strips(writer: Writer) -> sql.Writable<Strips, sql.Everyone> {
  Strips.whole().for_staff(writer.staff)
}

pub fn strip_feeds() -> sql.Rows<StripFeed> { Strips.readable() }

pub type Outlets {}
Outlets is tables.Unowned { name = "outlet" }

pub fn outlets(staff: Staff<User>) -> sql.Rows<Outlets> {
  Outlets.whole().for_staff(staff).read_only()
}

pub fn writable_outlets(writer: Writer) -> sql.Writable<Outlets, sql.Everyone> {
  Outlets.whole().for_staff(writer.staff)
}

pub type Servers {}

Servers is tables.OfMember {
  name = "server"
  member_column = "customer_id"
}

pub Servers is row_ids.Table {
  Key = Int
  fn column() -> row_ids.Column { Servers.whole().ids_in("id") }
}

pub fn servers(staff: Staff<User>) -> sql.Rows<Servers> {
  Servers.whole().for_staff(staff).read_only()
}

pub fn writable_servers(writer: Writer) -> sql.Writable<Servers, sql.Everyone> {
  Servers.whole().for_staff(writer.staff)
}

// Technicians see everyone's servers, and a customer only their own.
pub fn visible_servers(user: MaybeStaff<User>) -> sql.Rows<Servers> {
  if user.staff is some(staff) { return servers(staff) }
  Servers.readable(user.caller.owner())
}

// For claims about what a reply shows.
pub spec fn may_see(user: MaybeStaff<User>, customer_id: Int) -> Bool {
  user.staff is not none or user.caller.id.account_id == customer_id
}

// A proof can't see which rows a statement returns, so a server's owner is checked again before
// it's shown. Only a bug in a statement can make this fail.
pub fn check_owner(user: MaybeStaff<User>, customer_id: Int) {
  claim succeeds == may_see(user, customer_id)

  if user.staff is none and user.caller.id.account_id != customer_id {
    fail error.other("a statement returned another customer's server")
  }
}

pub type Cords {}

Cords is tables.OfParent {
  Parent = Servers
  name = "cord"
  parent_column = "server_id"
}

pub fn cords(staff: Staff<User>) -> sql.Rows<Cords> {
  Cords.whole(Servers.whole()).for_staff(staff).read_only()
}

// main.stet says which functions may call this.
pub fn writable_cords(writer: Writer) -> sql.Writable<Cords, sql.Everyone> {
  Cords.whole(Servers.whole()).for_staff(writer.staff)
}

pub fn visible_cords(user: MaybeStaff<User>) -> sql.Rows<Cords> {
  if user.staff is some(staff) { return cords(staff) }
  Cords.under(Servers.as_parents(user.caller.owner())).readable()
}

pub type WorkOrders {}
WorkOrders is tables.Unowned { name = "work_order" }

pub WorkOrders is row_ids.Table {
  Key = Int
  fn column() -> row_ids.Column { WorkOrders.whole().ids_in("id") }
}

pub fn work_orders(staff: Staff<User>) -> sql.Rows<WorkOrders> {
  WorkOrders.whole().for_staff(staff).read_only()
}

pub fn writable_work_orders(writer: Writer) -> sql.Writable<WorkOrders, sql.Everyone> {
  WorkOrders.whole().for_staff(writer.staff)
}

pub type WorkSteps {}
WorkSteps is tables.Unowned { name = "work_step" }

pub fn work_steps(staff: Staff<User>) -> sql.Rows<WorkSteps> {
  WorkSteps.whole().for_staff(staff).read_only()
}

pub fn writable_work_steps(writer: Writer) -> sql.Writable<WorkSteps, sql.Everyone> {
  WorkSteps.whole().for_staff(writer.staff)
}
