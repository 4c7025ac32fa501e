// Chooses the lots that a take, a spoil or a move comes out of.
import error
import server/db { Tx }
import ./lots { Lot, LotName }
import ./set_aside
import ./units { Amount }
import ./voyage

// The lots that a request may draw on, earliest first.
pub type Source { held: List<Lot>, is_named: Bool }

// It's the lot that's named, or else all of the item's lots in the locker.
pub fn find(edit tx: Tx, locker_id: Int, item_id: Int, named: LotName?) -> Source {
  lots.check_date(item_id, named)
  var held = lots.of_item(edit tx, locker_id, item_id)
  if named is some(name) { held.retain(lot => lot.use_by == name.use_by) }
  Source { held, is_named: named is not none }
}

// What to take from each lot. Fails with 409 if they don't hold the amount.
pub fn Source.parts(self, amount: Amount) -> List<Lot> {
  @check_holds(amount)
  first_of(@held, amount)
}

// The same for cooking, which passes over what's past its date, and stops at what's set aside.
pub fn Source.parts_to_cook(self, edit tx: Tx, amount: Amount) -> List<Lot> {
  @check_holds(amount)
  today = voyage.date_of_records(edit tx)
  good = @held.filter(lot => lot.is_good_on(today))
  total = good.sum(lot => lot.amount)
  if total < amount {
    fail error.conflict("Only {total} is good. The rest is past its date.", code: "past_use_by")
  }

  parts = first_of(good, amount)
  for at, part in parts {
    free = set_aside.free_for_cooking(edit tx, part.item_id, part.use_by)
    if part.amount > free {
      most = parts[..at].sum(earlier => earlier.amount) + free
      fail error.conflict(
        "Only {most} may be used for cooking. The rest is set aside.",
        code: "set_aside",
      )
    }
  }

  parts
}

fn Source.check_holds(self, amount: Amount) {
  total = @held.sum(lot => lot.amount)
  if total < amount {
    place: Literal = if @is_named { "lot" } else { "locker" }
    fail error.conflict("The records place only {total} in that {place}.", code: "not_enough")
  }
}

// The part of each lot that makes up an amount, if each is emptied before the next is begun.
fn first_of(held: [Lot], amount: Amount) -> List<Lot> {
  var parts = List<Lot>(), missing = amount
  for lot in held {
    part = min(lot.amount, missing)
    if part > 0 { parts.push(Lot { ..lot, amount: part }) }
    missing -= part
  }

  parts
}
