// The tables, and the rules that the database keeps for every writer.
import server/db
import server/db_rules
import server/idempotency_sql

pub type Migrations {}

// At startup the server runs any of these that it hasn't run before. To change a table, add a step
// at the end, and never edit one that has run.
pub Migrations is db.Schema {
  steps = [
    db.app_id("ffba2e334c4c1e68"),
    idempotency_sql.create_table,
    db.step(
      "create_account",
      """
        create table account (
          id bigserial primary key,
          name text not null,
          role text not null,
          token_hash bytea unique);
        insert into account (name, role) values ('admin', 'technician')
        """,
    ),
    db.step(
      "create_supply",
      """
        create table supply (
          id bigserial primary key,
          name text not null unique,
          has_generator boolean not null)
        """,
    ),
    db.step(
      "create_strip",
      """
        create table rack (id bigserial primary key, name text not null unique);
        create table strip (
          id bigserial primary key,
          name text not null,
          rack_id bigint not null references rack,
          supply_id bigint not null references supply,
          rated_watts bigint not null check (rated_watts > 0),
          unique (rack_id, name),
          unique (id, rack_id));
        create index strip_by_supply on strip (supply_id, id);
        create table outlet (
          strip_id bigint not null references strip on delete cascade,
          number bigint not null check (number > 0),
          plug text not null,
          primary key (strip_id, number),
          unique (strip_id, number, plug))
        """,
    ),

    // A change to a cord loads its whole rack, so a rack's size is limited.
    db_rules.always(
      "rack_has_room",
      "rack",
      "(select count(*) from strip where strip.rack_id = rack.id) <= 32",
      message: "A rack holds at most 32 strips.",
    ),
  ]
}
