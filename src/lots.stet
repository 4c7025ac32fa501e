// A lot is all of an item in one locker that has the same use-by date, or that has none.
import error
import sql { Row }
import time { Date }
import server/db { Tx }
import ./access
import ./units { Amount }

pub data Lot is Row { locker_id: Int, item_id: Int, use_by: Date?, amount: Amount }

// Food is good through its date.
pub fn Lot.is_good_on(self, date: Date) -> Bool {
  last = @use_by else return true
  date <= last
}

pub spec fn keeps_until(use_by: Date?, date: Date) -> Bool {
  if use_by is some(last) { time.days_between(date, last) >= 0 } else { true }
}

// How much of some lots is still good on a date.
pub spec fn good_on(held: [Lot], date: Date) -> Int {
  held.sum(lot => if keeps_until(lot.use_by, date) { lot.amount } else { 0 })
}

// A number to sort by, which puts the earliest first and the undated last.
pub fn last_day(use_by: Date?) -> Int {
  if use_by is some(date) { date.day_number() } else { Int.max_value() }
}

// A request's `use_by`, which is a date, or "none" for the undated lot.
pub data LotName { use_by: Date? }

pub LotName is Shown {
  fn text(self) -> Text {
    if @use_by is some(date) { "{date}" } else { "none" }
  }
}

pub LotName is FromText {
  misfit = `must be a date or "none"`
  fn read(text: Str) -> LotName? {
    if text == "none" { return LotName { use_by: none } }
    date = try Date.parse(text)
    if date.year >= 1 { LotName { use_by: date } } else { none }  // Postgres has no year 0.
  }
}

// Water and gas keep for ever.
pub fn check_date(item_id: Int, named: LotName?) {
  if named?.use_by is not none and (item_id == units.water_id or item_id == units.gas_id) {
    fail error.bad_request("Only food has a use-by date.")
  }
}

// The database keeps "undated" as 'infinity', so that it can be part of a key and sorts last. Only
// the migrations and these three pieces of SQL know that.
pub const use_by_column: Sql = "nullif(use_by, 'infinity') as use_by"
pub const is_undated: Sql = "use_by = 'infinity'"

pub fn stored_date(use_by: Date?) -> sql.Fragment<Date> { "coalesce({use_by}::date, 'infinity')" }

// The lots that aren't empty.
fn stocked() -> sql.Rows<Lot> {
  "select locker_id, item_id, {use_by_column}, amount from {access.stock()} where amount > 0"
}

// In order of locker.
pub fn all(edit tx: Tx) -> List<Lot> {
  tx.all<Lot>("select * from {stocked()} lot order by locker_id, item_id, use_by")
}

// In order of item, and then earliest first. Fails with 404 if there's no such locker.
pub fn in_locker(edit tx: Tx, locker_id: Int) -> List<Lot> {
  _ = error.found(tx.one<Int>("select id from {access.lockers()} where id = {locker_id}"))
  tx.all<Lot>("""
    select * from {stocked()} lot where locker_id = {locker_id} order by item_id, use_by nulls last
    """)
}

// Earliest first. Fails with 404 if there's no such locker or item.
pub fn of_item(edit tx: Tx, locker_id: Int, item_id: Int) -> List<Lot> {
  _ = error.found(tx.one<Int>("""
    select locker.id from {access.lockers()} locker cross join {access.items()} item
    where locker.id = {locker_id} and item.id = {item_id}
    """))
  tx.all<Lot>("""
    select * from {stocked()} lot where locker_id = {locker_id} and item_id = {item_id}
    order by use_by nulls last
    """)
}

// What one of an item's lots holds. A lot that isn't listed is empty.
pub fn amount_dated(held: [Lot], use_by: Date?) -> Amount {
  held.first_where(lot => lot.use_by == use_by)?.amount else 0
}
