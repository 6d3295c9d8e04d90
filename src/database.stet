// The tables, and the rules that the database keeps for every writer.
import tasks
import server/db
import server/db_rules
import server/idempotency_sql

pub type Migrations {}

// At startup the server runs any of these that it hasn't run before. To change a table, add a step
// at the end, and never edit one that has run.
pub Migrations is db.Schema {
  steps = [
    db.app_id("ffba2e334c4c1e68"),
    idempotency_sql.create_table,
    db.step(
      "create_account",
      """
        create table account (
          id bigserial primary key,
          name text not null,
          role text not null,
          token_hash bytea unique);
        insert into account (name, role) values ('admin', 'technician')
        """,
    ),
    db.step(
      "create_supply",
      """
        create table supply (
          id bigserial primary key,
          name text not null unique,
          has_generator boolean not null)
        """,
    ),
    db.step(
      "create_strip",
      """
        create table rack (id bigserial primary key, name text not null unique);
        create table strip (
          id bigserial primary key,
          name text not null,
          rack_id bigint not null references rack,
          supply_id bigint not null references supply,
          rated_watts bigint not null check (rated_watts > 0),
          unique (rack_id, name),
          unique (id, rack_id));
        create index strip_by_supply on strip (supply_id, id);
        create table outlet (
          strip_id bigint not null references strip on delete cascade,
          number bigint not null check (number > 0),
          plug text not null,
          primary key (strip_id, number),
          unique (strip_id, number, plug))
        """,
    ),

    // A change to a cord loads its whole rack, so a rack's size is limited.
    db_rules.always(
      "rack_has_room",
      "rack",
      "(select count(*) from strip where strip.rack_id = rack.id) <= 32",
      message: "A rack holds at most 32 strips.",
    ),
    db.step(
      "create_server",
      """
        create table server (
          id bigserial primary key,
          name text not null,
          customer_id bigint not null references account,
          rack_id bigint not null references rack,
          watts bigint not null check (watts > 0),
          needs_two_supplies boolean not null,
          unique (customer_id, name),
          unique (rack_id, id));
        create index server_by_customer on server (customer_id, id);
        create table cord (
          id bigserial primary key,
          server_id bigint not null,
          rack_id bigint not null,
          plug text not null,
          strip_id bigint not null,
          outlet bigint not null,
          constraint outlet_holds_one_cord unique (strip_id, outlet),
          constraint cord_fits_outlet foreign key (strip_id, outlet, plug)
            references outlet (strip_id, number, plug),
          constraint cord_in_rack_of_strip foreign key (strip_id, rack_id)
            references strip (id, rack_id),
          constraint cord_in_rack_of_server foreign key (rack_id, server_id)
            references server (rack_id, id) on delete cascade);
        create index cord_by_server on cord (server_id);
        create index cord_by_rack on cord (rack_id, server_id)
        """,
    ),
    db_rules.always(
      "strip_within_rating",
      "strip",
      """
        rated_watts >= (
          select coalesce(sum(server.watts), 0)
          from cord join server on server.id = cord.server_id
          where cord.strip_id = strip.id)
        """,
      message: "A strip would be beyond its rated watts.",
    ),
    db_rules.always(
      "promise_is_kept",
      "server",
      """
        not needs_two_supplies or (
          select count(*) = 2 and count(distinct strip.supply_id) = 2
          from cord join strip on strip.id = cord.strip_id
          where cord.server_id = server.id)
        """,
      message: "A promise of two supplies takes two cords, each on its own supply.",
    ),

    // The admin's token is ADMIN_TOKEN. A stored one would outlast a change to that.
    db.step(
      "admin_has_no_stored_token",
      """
        update account set token_hash = null where id = 1;
        alter table account
          add constraint admin_has_no_stored_token check (id <> 1 or token_hash is null)
        """,
    ),

    // An order outlasts its strips, servers and cords, so it copies their names and has no foreign
    // keys to them.
    db.step(
      "create_work_order",
      """
        create table work_order (
          id bigserial primary key,
          rack_id bigint not null references rack,
          strip_id bigint not null,
          strip_name text not null,
          state text not null check (state in ('open', 'finished', 'cancelled')));
        create unique index rack_has_one_open_order on work_order (rack_id) where state = 'open';
        create index work_order_by_rack on work_order (rack_id, id);
        create index work_order_by_state on work_order (state, id);
        create table work_step (
          order_id bigint not null references work_order,
          number bigint not null,
          cord_id bigint not null,
          server_id bigint not null,
          server_name text not null,
          from_outlet bigint not null,
          strip_id bigint not null,
          strip_name text not null,
          outlet bigint not null,
          done boolean not null default false,
          primary key (order_id, cord_id))
        """,
    ),
    db_rules.on_update("closed_order_is_final", "work_order", "old.state = 'open'"),
    db_rules.on_update(
      "closed_step_is_final",
      "work_step",
      "exists (select 1 from work_order where id = old.order_id and state = 'open')",
    ),
    db_rules.on_delete(
      "closed_step_is_kept",
      "work_step",
      "exists (select 1 from work_order where id = old.order_id and state = 'open')",
    ),
  ]
}

// The limit is for a database that's silent. With one second, the pool finds its dead connections
// only one to a call, and with three, a caller can take over ten to learn that it's back.
pub fn is_reachable() -> Bool {
  _ = tasks.limit_waits(2s, () => db.one<Int>("select 1")) catch _ { return false }
  true
}
