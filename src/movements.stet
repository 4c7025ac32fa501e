// The routes by which watch leaders record what happens to the stores.
import error
import json { Json }
import sql
import server/db { Page, Tx }
import server/http { Created }
import server/owned
import server/verbs { Verbs }
import ./access { Crew, WatchLeader }
import ./ledger { Entry, Kind, Movement }
import ./lots { Lot, LotName }
import ./set_aside
import ./undo
import ./units { Amount, Note, PositiveAmount }
import ./voyage

pub fn add_routes(edit router: http.Router<access.Bearer>) {
  router.change("POST /lockers/:id/stow", stow)
  router.change("POST /lockers/:id/water-made", add_water_made)
  router.change("POST /lockers/:id/take", take_stores)
  router.change("POST /lockers/:id/spoil", spoil)
  router.change("POST /lockers/:id/move", move_stores)
  router.change("POST /lockers/:id/count", count_stores)
  router.change("POST /lockers/:id/write-off", write_off)
  router.change("POST /entries/:id/undo", undo_request)
  router.read("GET /entries", list_entries)
}

data Recorded is Json { entries: List<Entry> }

fn record_all(edit tx: Tx, leader: WatchLeader, movements: [Movement]) -> Created<Recorded> {
  Created(Recorded { entries: movements.map(each => ledger.record(edit tx, leader, each)) })
}

// Water and gas keep for ever.
fn check_date(item_id: Int, named: LotName?) {
  if named?.use_by is not none and (item_id == units.water_id or item_id == units.gas_id) {
    fail error.bad_request("Only food has a use-by date.")
  }
}

data Goods is Json {
  item_id: Int,
  amount: PositiveAmount,
  use_by: LotName? = none,
  note: Note? = none,
}

fn Goods.into(self, locker_id: Int, kind: Kind) -> Movement {
  check_date(@item_id, @use_by)
  Movement {
    locker_id,
    item_id: @item_id,
    use_by: @use_by?.use_by,
    kind,
    change: @amount,
    note: @note,
  }
}

// The lot that the goods name, or else all of the locker's, earliest first. Fails with 409 if those
// don't hold the amount.
fn Goods.lots_in(self, edit tx: Tx, locker_id: Int) -> List<Lot> {
  check_date(@item_id, @use_by)
  var held = lots.of_item(edit tx, locker_id, @item_id)
  if @use_by is some(named) { held.retain(lot => lot.use_by == named.use_by) }

  total = held.sum(lot => lot.amount)
  if total < @amount {
    place: Literal = if @use_by is none { "locker" } else { "lot" }
    fail error.conflict("The records place only {total} in that {place}.", code: "not_enough")
  }

  held
}

// What to take from each lot.
fn Goods.parts_in(self, edit tx: Tx, locker_id: Int) -> List<Lot> {
  lots.first_of(@lots_in(edit tx, locker_id), @amount)
}

// The same for cooking, which passes over what's past its date, and stops at what's set aside.
fn Goods.parts_to_cook(self, edit tx: Tx, locker_id: Int) -> List<Lot> {
  today = voyage.date_of_records(edit tx)
  good = @lots_in(edit tx, locker_id).filter(lot => lot.is_good_on(today))
  total = good.sum(lot => lot.amount)
  if total < @amount {
    fail error.conflict("Only {total} is good. The rest is past its date.", code: "past_use_by")
  }

  parts = lots.first_of(good, @amount)
  for at, part in parts {
    free = set_aside.free_for_cooking(edit tx, @item_id, part.use_by)
    if part.amount > free {
      most = parts[..at].sum(earlier => earlier.amount) + free
      fail error.conflict(
        "Only {most} may be used for cooking. The rest is set aside.",
        code: "set_aside",
      )
    }
  }

  parts
}

fn removal(part: Lot, kind: Kind, note: Note?) -> Movement {
  Lot { locker_id, item_id, use_by, amount } = part
  Movement { locker_id, item_id, use_by, kind, change: -amount, note }
}

fn stow(leader: WatchLeader, edit tx: Tx, id: Int, goods: Goods) -> Created<Recorded> {
  record_all(edit tx, leader, [goods.into(id, :stowed)])
}

data WaterMade is Json { amount: PositiveAmount, note: Note? = none }

fn add_water_made(leader: WatchLeader, edit tx: Tx, id: Int, made: WaterMade) -> Created<Recorded> {
  water = Goods { item_id: units.water_id, amount: made.amount, note: made.note }
  record_all(edit tx, leader, [water.into(id, :water_made)])
}

// `other` covers an emergency, washing, and anything else.
table Purpose | kind: Kind {
  cooking     | :taken_for_cooking
  drinking    | :taken_for_drinking
  other       | :taken_for_other
}

data Taking is Json {
  item_id: Int,
  amount: PositiveAmount,
  purpose: Purpose,
  use_by: LotName? = none,
  note: Note? = none,
}

fn take_stores(leader: WatchLeader, edit tx: Tx, id: Int, taking: Taking) -> Created<Recorded> {
  if taking.purpose is :drinking and taking.item_id != units.water_id {
    fail error.bad_request("Only water is taken for drinking.")
  }

  taken = Goods {
    item_id: taking.item_id,
    amount: taking.amount,
    use_by: taking.use_by,
    note: taking.note,
  }

  parts = if taking.purpose is :cooking {
    taken.parts_to_cook(edit tx, id)
  } else {
    taken.parts_in(edit tx, id)
  }

  record_all(edit tx, leader, parts.map(part => removal(part, taking.purpose.kind, taking.note)))
}

fn spoil(leader: WatchLeader, edit tx: Tx, id: Int, goods: Goods) -> Created<Recorded> {
  parts = goods.parts_in(edit tx, id)
  record_all(edit tx, leader, parts.map(part => removal(part, :spoiled, goods.note)))
}

data Move is Json {
  item_id: Int,
  amount: PositiveAmount,
  to_locker_id: Int,
  use_by: LotName? = none,
  note: Note? = none,
}

fn move_stores(leader: WatchLeader, edit tx: Tx, id: Int, move: Move) -> Created<Recorded> {
  if move.to_locker_id == id { fail error.bad_request("Those are the same locker.") }

  moved = Goods { item_id: move.item_id, amount: move.amount, use_by: move.use_by, note: move.note }
  var movements = List<Movement>()
  for part in moved.parts_in(edit tx, id) {
    out = removal(part, :moved, move.note)
    movements.extend([out, Movement { ..out, locker_id: move.to_locker_id, change: part.amount }])
  }

  record_all(edit tx, leader, movements)
}

data Count is Json { item_id: Int, amount: Amount, use_by: LotName? = none, note: Note? = none }

// Records the difference between what was found in a lot and what the records said, even if that's
// nothing.
fn count_stores(leader: WatchLeader, edit tx: Tx, id: Int, count: Count) -> Created<Recorded> {
  check_date(count.item_id, count.use_by)
  held = lots.of_item(edit tx, id, count.item_id)
  if count.use_by is none and held.any(lot => lot.use_by is not none) {
    fail error.conflict("Some of that is dated, so say which lot it is.", code: "which_lot")
  }

  use_by = count.use_by?.use_by
  found = Movement {
    locker_id: id,
    item_id: count.item_id,
    use_by,
    kind: :counted,
    change: count.amount - lots.amount_dated(held, use_by),
    note: count.note,
  }

  record_all(edit tx, leader, [found])
}

data Reason is Json { note: Note? = none }

// The contents are read in the transaction that removes them, so nothing can be stowed or taken in
// between. The locker can be used again afterward.
fn write_off(leader: WatchLeader, edit tx: Tx, id: Int, reason: Reason) -> Created<Recorded> {
  // The database sees that one locker is emptied, but can't know which was asked for.
  claim before ledger.record(_, _, movement) {
    movement.locker_id == id and movement.kind is :written_off
  }

  losses = lots.in_locker(edit tx, id).map(held => Movement {
    locker_id: id,
    item_id: held.item_id,
    use_by: held.use_by,
    kind: :written_off,
    change: -held.amount,
    note: reason.note,
  })

  record_all(edit tx, leader, losses)
}

// A record is never edited, so each of the request's gets a new one that's its opposite.
fn undo_request(leader: WatchLeader, edit tx: Tx, id: Int, reason: Reason) -> Created<Recorded> {
  // The database checks an undo against its request, but only knows one by its kind.
  claim before ledger.record(_, _, movement) { movement.kind is :undone }

  opposites = undo.records_to_undo(edit tx, id).map(original => Movement {
    locker_id: original.locker_id,
    item_id: original.item_id,
    use_by: original.use_by,
    kind: :undone,
    change: -original.change,
    note: reason.note,
    undoes: original.id.value,
  })

  record_all(edit tx, leader, opposites)
}

data Filter is http.Query { locker_id: Int? = none, item_id: Int? = none }

// The newest come first.
fn list_entries(_: Crew, filter: Filter, paging: owned.Wanted<200>) -> Page<Entry> {
  var rows: sql.Rows<Entry> = "select {ledger.entry_columns} from {access.entries()}"
  if filter.locker_id is some(id) { rows = rows.where("locker_id = {id}") }
  if filter.item_id is some(id) { rows = rows.where("item_id = {id}") }
  db.page<Entry>(rows, "id desc", paging.page())
}
