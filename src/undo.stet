// Finds the records of the request that's to be undone, and says whether it still can be.
import error
import server/db { Tx }
import ./access
import ./ledger { Entry, Kind }
import ./lots

// Every record of the request that made this one, in order. Fails with 404 if there's no such
// record, and with 409 if they can't be undone. A locker's limit is left to the ledger.
pub fn records_to_undo(edit tx: Tx, id: Int) -> List<Entry> {
  named = error.found(tx.one<Kind>("select kind from {access.entries()} where id = {id}"))
  if named is :undone {
    fail error.conflict("An undo can't be undone.", code: "cannot_undo")
  }

  if tx.one<Int>("select id from {access.entries()} where undoes = {id}") is not none {
    fail error.conflict("That has already been undone.", code: "already_undone")
  }

  records = request_of(edit tx, id)
  ids = records.map(record => record.id.value)
  if first_to_overtake(edit tx, ids) is some(later) {
    fail error.conflict("Record {later} is a later count or write-off.", code: "overtaken")
  }

  if is_any_lot_short(edit tx, ids) {
    fail error.conflict("A lot no longer holds what would come out of it.", code: "not_enough")
  }

  records
}

// A request is one transaction. A restored database may use a transaction's id again, and the
// oldest records have none, so the time, the account and the kind have to match too.
fn request_of(edit tx: Tx, id: Int) -> List<Entry> {
  tx.all<Entry>("""
    select {ledger.entry_columns} from {access.entries()}
    where id in (
      select part.id
      from {access.entries()} named join {access.entries()} part using (recorded_at, account_id, kind)
      where named.id = {id} and part.transaction_id is not distinct from named.transaction_id)
    order by id
    """)
}

// A count or a write-off says what's really there, so it has already put an earlier mistake right.
// What's counted with no date may be food that the records had lost from any of the item's lots.
fn first_to_overtake(edit tx: Tx, ids: [Int]) -> Int? {
  tx.one<Int>("""
    with own as (select id, locker_id, item_id, use_by from {access.entries()} where id = any({ids}))
    select id from {ledger.standing()}
    where id > (select max(id) from own) and locker_id in (select locker_id from own)
      and (kind = {Kind.written_off} or kind = {Kind.counted}
        and ((locker_id, item_id, use_by) in (select locker_id, item_id, use_by from own)
          or {lots.is_undated} and (locker_id, item_id) in (select locker_id, item_id from own)))
    order by id limit 1
    """)
}

// No request has two records of one lot.
fn is_any_lot_short(edit tx: Tx, ids: [Int]) -> Bool {
  short = tx.one<Int>("""
    select id from {access.entries()} join {access.stock()} using (locker_id, item_id, use_by)
    where id = any({ids}) and amount < change limit 1
    """)
  short is not none
}
