// The records of all that goes into a locker or comes out of it. `record` is the only code that
// changes a lot, and the database refuses a lot that differs from its records.
import error
import json { Json }
import sql { Row }
import time { Date }
import server/db { Tx }
import server/row
import server/row_ids { Id }
import ./access { Entries, WatchLeader }
import ./lots
import ./units { Amount, Note }

pub type Kind =
  | stowed
  | water_made
  | taken_for_cooking
  | taken_for_drinking
  | taken_for_other
  | spoiled
  | moved
  | counted
  | written_off
  | undone

pub Kind is Json
pub Kind is Row

// What a request asks to record of one lot. `change` is negative for what comes out.
pub data Movement {
  locker_id: Int,
  item_id: Int,
  use_by: Date?,
  kind: Kind,
  change: Int,
  note: Note?,
  undoes: Int? = none,
}

pub data Entry is Json, Row {
  id: Id<Entries>,
  locker_id: Int,
  item_id: Int,
  use_by: Date?,
  kind: Kind,
  change: Int,
  note: Text?,
  account_id: Int,
  recorded_at: Moment,
  undoes: Int?,
}

pub const entry_columns: Sql = """
  id, locker_id, item_id, {lots.use_by_column}, kind, change, note, account_id, recorded_at, undoes
  """

// The records that haven't been undone.
pub fn standing() -> sql.Rows<Entries> {
  access.entries()
    .where("not exists (select 1 from {access.entries()} undo where undo.undoes = entry.id)")
}

pub fn record(edit tx: Tx, leader: WatchLeader, movement: Movement) -> Entry {
  Movement { locker_id, item_id, use_by, kind, change, note, undoes } = movement
  all = lots.of_item(edit tx, locker_id, item_id)
  if all.sum(lot => lot.amount) + change > units.max_amount {
    fail error.conflict("That's more than a locker can hold.", code: "too_much")
  }

  amount = Amount.of(lots.amount_dated(all, use_by) + change)
    else panic("only what a lot holds is taken from it")

  tx.execute("""
    insert into {access.stock_to_change(leader)} (locker_id, item_id, use_by, amount)
    values ({locker_id}, {item_id}, {lots.stored_date(use_by)}, {amount})
    on conflict (locker_id, item_id, use_by) do update set amount = excluded.amount
    """)
  row.required(tx.execute_one<Entry>("""
    insert into {access.entries_to_change(leader)}
      (locker_id, item_id, use_by, kind, change, note, account_id, undoes)
    values ({locker_id}, {item_id}, {lots.stored_date(use_by)}, {kind}, {change}, {note},
      {leader.account_id}, {undoes})
    returning {entry_columns}
    """))
}
