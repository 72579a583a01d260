// The tables, and the rules that the database keeps whichever route writes.
import server/db
import server/idempotency_sql

pub type Migrations {}

// At startup the server runs any of these that it hasn't run before. To change a table, add a step
// at the end, and never edit one that has run.
pub Migrations is db.Schema {
  steps = [
    db.app_id("4d2574794e1eaaa7"),
    idempotency_sql.create_table,
    db.step(
      "create_factory",
      "create table factory (id bigserial primary key, name text not null)",
    ),
    db.step(
      "create_account",
      """
        create table account (
          id bigserial primary key,
          factory_id bigint not null references factory,
          name text not null,
          role text not null check (role in ('engineer', 'operator', 'supplier')),
          token_hash bytea unique,
          unique (factory_id, id))
        """,
    ),
    db.step(
      "create_parts_loop",
      """
        create table parts_loop (
          id bigserial primary key,
          factory_id bigint not null references factory,
          part text not null,
          station text not null,
          parts_per_bin bigint not null check (parts_per_bin > 0),
          supplier_id bigint,
          foreign key (factory_id, supplier_id) references account (factory_id, id),
          unique (factory_id, id),
          constraint one_loop_per_part_and_station unique (factory_id, part, station))
        """,
    ),
  ]
}
