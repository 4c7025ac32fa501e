// The plain values that every part of the service shares.
import json { Json }
import sql { Row }
import time { Date }
import unicode

pub type Name = Text where 1 <= it.char_count() <= 100 and not it.is_blank()
pub type Note = Text where it.char_count() <= 500

// An item's or a locker's name, which loses the white space at either end as it's read. That's the
// same white space that makes a name blank, and that name_key leaves out in the database.
pub type TrimmedName { name: Name }

pub TrimmedName is Shown {
  fn text(self) -> Text { @name }
}

pub TrimmedName is FromText {
  misfit = "must have 1 to 100 characters"
  fn read(text: Str) -> TrimmedName? {
    TrimmedName { name: try Name.of(unicode.trim_where(text, c => "{c}".is_blank())) }
  }
}

// Every amount is a whole number of its item's unit, so nothing is ever lost to rounding.
pub type Unit = g | ml | piece
pub Unit is Json
pub Unit is Row

pub const max_amount = 1_000_000_000  // a thousand tonnes

pub type Amount = Int where 0 <= it <= max_amount
pub type PositiveAmount = Int where 1 <= it <= max_amount

// An amount for the whole ship, such as the sum over its lockers or its crew.
pub type Total = Int where 0 <= it <= 1_000 * max_amount

// A migration adds these two items. Every other is a food.
pub const water_id = 1
pub const gas_id = 2

pub type People = Int where 1 <= it <= 1_000
pub type Ration = Int where 1 <= it <= 100_000  // one person's millilitres a day

// The service looks a year ahead.
pub const max_days = 366
pub type Days = Int where 0 <= it <= max_days

// Postgres has no year 0, and a Date can't be counted past 9999.
pub type ShipDate = Date where 1 <= it.year <= 9_000, "must be in the years 1 to 9000"

pub fn days_after(date: ShipDate, days: Days) -> Date {
  date.plus_days(days) else panic("a ShipDate has a year to spare")
}
