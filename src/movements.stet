// The routes by which watch leaders record what happens to the stores.
import error
import json { Json }
import sql
import server/db { Page, Tx }
import server/http { Created }
import server/owned
import server/verbs { Verbs }
import ./access { Crew, WatchLeader }
import ./ledger { Entry, Kind, Movement }
import ./lots { Lot, LotName }
import ./source
import ./undo
import ./units { Amount, Note, PositiveAmount }

pub fn add_routes(edit router: http.Router<access.Bearer>) {
  router.change("POST /lockers/:id/stow", stow)
  router.change("POST /lockers/:id/water-made", add_water_made)
  router.change("POST /lockers/:id/take", take_stores)
  router.change("POST /lockers/:id/spoil", spoil)
  router.change("POST /lockers/:id/move", move_stores)
  router.change("POST /lockers/:id/count", count_stores)
  router.change("POST /lockers/:id/write-off", write_off)
  router.change("POST /entries/:id/undo", undo_request)
  router.read("GET /entries", list_entries)
}

data Recorded is Json { entries: List<Entry> }

fn record_all(edit tx: Tx, leader: WatchLeader, movements: [Movement]) -> Created<Recorded> {
  Created(Recorded { entries: movements.map(each => ledger.record(edit tx, leader, each)) })
}

// Each route's body lists all of its own fields. Sharing some by a format.Flat would change the
// order in which they're read, and so which of two bad fields a 400 names.
data Goods is Json {
  item_id: Int,
  amount: PositiveAmount,
  use_by: LotName? = none,
  note: Note? = none,
}

fn Goods.into(self, locker_id: Int, kind: Kind) -> Movement {
  Goods { item_id, amount, use_by, note } = self
  lots.check_date(item_id, use_by)
  Movement { locker_id, item_id, use_by: use_by?.use_by, kind, change: amount, note }
}

fn removal(locker_id: Int, part: Lot, kind: Kind, note: Note?) -> Movement {
  Lot { item_id, use_by, amount, .. } = part
  Movement { locker_id, item_id, use_by, kind, change: -amount, note }
}

fn stow(leader: WatchLeader, edit tx: Tx, id: Int, goods: Goods) -> Created<Recorded> {
  record_all(edit tx, leader, [goods.into(id, :stowed)])
}

data WaterMade is Json { amount: PositiveAmount, note: Note? = none }

fn add_water_made(leader: WatchLeader, edit tx: Tx, id: Int, made: WaterMade) -> Created<Recorded> {
  water = Goods { item_id: units.water_id, amount: made.amount, note: made.note }
  record_all(edit tx, leader, [water.into(id, :water_made)])
}

// `other` covers an emergency, washing, and anything else.
table Purpose | kind: Kind {
  cooking     | :taken_for_cooking
  drinking    | :taken_for_drinking
  other       | :taken_for_other
}

data Taking is Json {
  item_id: Int,
  amount: PositiveAmount,
  purpose: Purpose,
  use_by: LotName? = none,
  note: Note? = none,
}

fn take_stores(leader: WatchLeader, edit tx: Tx, id: Int, taking: Taking) -> Created<Recorded> {
  if taking.purpose is :drinking and taking.item_id != units.water_id {
    fail error.bad_request("Only water is taken for drinking.")
  }

  from = source.find(edit tx, id, taking.item_id, taking.use_by)
  parts = if taking.purpose is :cooking {
    from.parts_to_cook(edit tx, taking.amount)
  } else {
    from.parts(taking.amount)
  }

  movements = parts.map(part => removal(id, part, taking.purpose.kind, taking.note))
  record_all(edit tx, leader, movements)
}

fn spoil(leader: WatchLeader, edit tx: Tx, id: Int, goods: Goods) -> Created<Recorded> {
  parts = source.find(edit tx, id, goods.item_id, goods.use_by).parts(goods.amount)
  record_all(edit tx, leader, parts.map(part => removal(id, part, :spoiled, goods.note)))
}

data Move is Json {
  item_id: Int,
  amount: PositiveAmount,
  to_locker_id: Int,
  use_by: LotName? = none,
  note: Note? = none,
}

fn move_stores(leader: WatchLeader, edit tx: Tx, id: Int, move: Move) -> Created<Recorded> {
  if move.to_locker_id == id { fail error.bad_request("Those are the same locker.") }

  var movements = List<Movement>()
  for part in source.find(edit tx, id, move.item_id, move.use_by).parts(move.amount) {
    out = removal(id, part, :moved, move.note)
    movements.extend([out, Movement { ..out, locker_id: move.to_locker_id, change: part.amount }])
  }

  record_all(edit tx, leader, movements)
}

data Count is Json { item_id: Int, amount: Amount, use_by: LotName? = none, note: Note? = none }

// Records the difference between what was found in a lot and what the records said, even if that's
// nothing.
fn count_stores(leader: WatchLeader, edit tx: Tx, id: Int, count: Count) -> Created<Recorded> {
  lots.check_date(count.item_id, count.use_by)
  held = lots.of_item(edit tx, id, count.item_id)
  if count.use_by is none and held.any(lot => lot.use_by is not none) {
    fail error.conflict("Some of that is dated, so say which lot it is.", code: "which_lot")
  }

  use_by = count.use_by?.use_by
  found = Movement {
    locker_id: id,
    item_id: count.item_id,
    use_by,
    kind: :counted,
    change: count.amount - lots.amount_dated(held, use_by),
    note: count.note,
  }

  record_all(edit tx, leader, [found])
}

data Reason is Json { note: Note? = none }

// The contents are read in the transaction that removes them, so nothing can be stowed or taken in
// between. The locker can be used again afterward.
fn write_off(leader: WatchLeader, edit tx: Tx, id: Int, reason: Reason) -> Created<Recorded> {
  // The database sees that one locker is emptied, but can't know which was asked for.
  claim before ledger.record(_, _, movement) {
    movement.locker_id == id and movement.kind is :written_off
  }

  losses = lots.in_locker(edit tx, id).map(lot => removal(id, lot, :written_off, reason.note))
  record_all(edit tx, leader, losses)
}

// A record is never edited, so each of the request's gets a new one that's its opposite.
fn undo_request(leader: WatchLeader, edit tx: Tx, id: Int, reason: Reason) -> Created<Recorded> {
  // The database checks an undo against its request, but only knows one by its kind.
  claim before ledger.record(_, _, movement) { movement.kind is :undone }

  opposites = undo.records_to_undo(edit tx, id).map(original => Movement {
    locker_id: original.locker_id,
    item_id: original.item_id,
    use_by: original.use_by,
    kind: :undone,
    change: -original.change,
    note: reason.note,
    undoes: original.id.value,
  })

  record_all(edit tx, leader, opposites)
}

data Filter is http.Query { locker_id: Int? = none, item_id: Int? = none }

// The newest come first.
fn list_entries(_: Crew, filter: Filter, paging: owned.Wanted<200>) -> Page<Entry> {
  var rows: sql.Rows<Entry> = "select {ledger.entry_columns} from {access.entries()}"
  if filter.locker_id is some(id) { rows = rows.where("locker_id = {id}") }
  if filter.item_id is some(id) { rows = rows.where("item_id = {id}") }
  db.page<Entry>(rows, "id desc", paging.page())
}
