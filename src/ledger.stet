// The records of all that goes into a locker or comes out of it. `record` is the only code that
// changes a locker's stock, and the database refuses a stock that differs from its records.
import error
import json { Json }
import sql { Row }
import server/db { Tx }
import server/row
import server/row_ids { Id }
import ./access { Entries, WatchLeader }
import ./set_aside
import ./units { Amount, Note }

pub type Kind =
  | stowed
  | water_made
  | taken_for_cooking
  | taken_for_drinking
  | taken_for_other
  | spoiled
  | moved
  | counted
  | written_off

pub Kind is Json
pub Kind is Row

// What a request asks to record. `change` is negative for what comes out.
pub data Movement { locker_id: Int, item_id: Int, kind: Kind, change: Int, note: Note? }

pub data Entry is Json, Row {
  id: Id<Entries>,
  locker_id: Int,
  item_id: Int,
  kind: Kind,
  change: Int,
  note: Text?,
  account_id: Int,
  recorded_at: Moment,
}

pub fn record(edit tx: Tx, leader: WatchLeader, movement: Movement) -> Entry {
  Movement { locker_id, item_id, kind, change, note } = movement
  held = held_in(edit tx, locker_id, item_id)
  if held + change < 0 {
    fail error.conflict("The records place only {held} in that locker.", code: "not_enough")
  }

  if kind is :taken_for_cooking {
    free = set_aside.free_for_cooking(edit tx, item_id)
    if -change > free {
      fail error.conflict(
        "Only {free} may be used for cooking. The rest is set aside.",
        code: "set_aside",
      )
    }
  }

  amount = Amount.of(held + change)
    else fail error.conflict("That's more than a locker can hold.", code: "too_much")

  tx.execute("""
    insert into {access.stock_to_change(leader)} (locker_id, item_id, amount)
    values ({locker_id}, {item_id}, {amount})
    on conflict (locker_id, item_id) do update set amount = excluded.amount
    """)
  row.required(tx.execute_one<Entry>("""
    insert into {access.entries_to_change(leader)} (locker_id, item_id, kind, change, note, account_id)
    values ({locker_id}, {item_id}, {kind}, {change}, {note}, {leader.account_id}) returning *
    """))
}

// Fails with 404 if there's no such locker or item.
pub fn held_in(edit tx: Tx, locker_id: Int, item_id: Int) -> Amount {
  error.found(tx.one<Amount>("""
    select coalesce(stock.amount, 0)
    from {access.lockers()} locker cross join {access.items()} item
    left join {access.stock()} stock on stock.locker_id = locker.id and stock.item_id = item.id
    where locker.id = {locker_id} and item.id = {item_id}
    """))
}
