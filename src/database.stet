// The tables, and the rules that the database keeps whichever route writes to them.
import server/db
import server/idempotency_sql

pub type Migrations {}

// At startup the server runs any of these that it hasn't run before. To change a table, add a step
// at the end, and never edit one that has run.
pub Migrations is db.Schema {
  steps = [
    db.app_id("f006307f6eaa8b96"),
    idempotency_sql.create_table,
    db.step(
      "create_account",
      """
        create table account (
          id bigserial primary key,
          name text not null,
          role text not null,
          token_hash bytea unique);
        insert into account (name, role) values ('skipper', 'skipper')
        """,
    ),
    db.step(
      "create_locker",
      "create table locker (id bigserial primary key, name text not null unique)",
    ),
    db.step(
      "create_item",
      """
        create table item (id bigserial primary key, name text not null, unit text not null);
        create unique index item_name on item (lower(name));
        insert into item (name, unit) values ('water', 'ml'), ('gas', 'g')
        """,
    ),
  ]
}
