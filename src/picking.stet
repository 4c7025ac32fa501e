// Which lots to take a day's meals from. An item is known here by its position.
import time { Date }
import ./lots { Lot, good_on, keeps_until, last_day }
import ./units { Amount }

// `held[item]` has the item's lots, in order of locker.
pub data Shelves { held: List<List<Lot>> }

pub data Pick { locker_id: Int, item: Size, use_by: Date?, amount: Amount }

// How much of an item some picks take from all lockers together.
pub spec fn picked(picks: [Pick], item: Int) -> Int {
  picks.sum(pick => if pick.item == item { pick.amount } else { 0 })
}

pub spec fn picked_from(picks: [Pick], item: Int, locker_id: Int, use_by: Date?) -> Int {
  picks.sum(pick => if pick.item == item and pick.locker_id == locker_id and pick.use_by == use_by {
    pick.amount
  } else {
    0
  })
}

// How much of that would still have been good on a date.
pub spec fn picked_good_on(picks: [Pick], item: Int, date: Date) -> Int {
  picks.sum(pick => if pick.item == item and keeps_until(pick.use_by, date) {
    pick.amount
  } else {
    0
  })
}

pub spec fn in_lot(held: [Lot], locker_id: Int, use_by: Date?) -> Int {
  held.sum(lot => if lot.locker_id == locker_id and lot.use_by == use_by { lot.amount } else { 0 })
}

// `after` is what's left of one item's lots once the picks have been taken. No amount is negative,
// so no lot has given more than it had.
pub spec fn is_left_by(after: [Lot], picks: [Pick], item: Int, before: [Lot]) -> Bool {
  every locker_id: Int {
    every use_by: Date? {
      in_lot(after, locker_id, use_by) + picked_from(picks, item, locker_id, use_by)
        == in_lot(before, locker_id, use_by)
    }
  }
    and every date: Date {
      good_on(after, date) + picked_good_on(picks, item, date) == good_on(before, date)
    }
}

// Nothing that keeps until any date has been taken while something good that doesn't is left.
pub spec fn went_earliest_first(after: [Lot], today: Date, before: [Lot]) -> Bool {
  every date: Date {
    good_on(after, date) >= min(good_on(before, date), good_on(after, today))
  }
}

// Takes a day's needs, which have an amount for each item, off the shelves. They have to be there,
// and be good that day. The picks are in order of locker, item and date.
pub fn Shelves.pick_day(edit self, needs: [Size], today: Date) -> List<Pick> {
  require needs.size == @held.size
  claim every item, need in needs { picked(result, item) == need }
  claim every pick in result {
    pick.item < needs.size and pick.amount > 0 and keeps_until(pick.use_by, today)
  }

  claim @held.size == needs.size and every item, before in old @held {
    is_left_by(@held[item], result, item, before)
      and went_earliest_first(@held[item], today, before)
  }

  untouched = @copy_for(needs)
  var picks = @draw_each_item(needs, today, open_anyway: Set())

  // An item may have opened a locker for what one that was opened later could have given. If so,
  // the day is picked again, with just the lockers that it needs taken as open. The rest stay shut,
  // since the same amount of each date is drawn again, the open lockers hold that much, and
  // `next_lot` empties those before it opens another.
  opened = Set.of(picks.map(pick => pick.locker_id)).keys()
  needed = untouched.lockers_needed(opened, picks)
  if needed.size < opened.size {
    for item, need in needs {
      if need > 0 { @held[item] = untouched.held[item] }
    }

    picks = @draw_each_item(needs, today, open_anyway: needed)
  }

  picks.sorted_by(pick => (pick.locker_id, pick.item, last_day(pick.use_by)))
}

// A copy that has only the items that are needed, since a day uses few of a large ship's.
fn Shelves.copy_for(self, needs: [Size]) -> Shelves {
  Shelves {
    held: List.filled_by(needs.size, item => if needs[item] > 0 { @held[item] } else { [] }),
  }
}

// Takes the needs off the shelves one item at a time, and returns the picks in that order.
fn Shelves.draw_each_item(
  edit self,
  needs: [Size],
  today: Date,
  take open_anyway: Set<Int>,
) -> List<Pick> {
  require needs.size == @held.size
  claim every item, need in needs { picked(result, item) == need }
  claim every pick in result {
    pick.item < needs.size and pick.amount > 0 and keeps_until(pick.use_by, today)
  }

  claim @held.size == needs.size and every item, before in old @held {
    is_left_by(@held[item], result, item, before)
      and went_earliest_first(@held[item], today, before)
  }

  claim every item, need in needs { need > 0 or @held[item] == (old @held)[item] }

  var wanted = List.filled_by(needs.size, item => item).filter(item => needs[item] > 0)

  // An item whose next lot is only in one locker leaves no choice, and that locker may then do for
  // others.
  wanted.sort_by_int(item => earliest_good(@held[item], today).size)

  var picks = List<Pick>(), opened = open_anyway

  // Each item that's needed comes up once, and is then picked in full.
  prove every item, need in needs {
    wanted.count_of(item) == if need > 0 { 1 } else { 0 }
  }

  for at, item in wanted {
    invariant every each, need in needs {
      picked(picks, each) == wanted[..at].count_of(each) * need
    }

    // The shelves have lost just what's been picked.
    invariant @held.size == needs.size and every each, before in old @held {
      is_left_by(@held[each], picks, each, before)
        and went_earliest_first(@held[each], today, before)
    }

    picks.extend(draw(edit @held[item], item, needs[item], today, edit opened))
  }

  picks
}

// Lots of one item and date can stand in for each other, whichever lockers they're in.
data Batch { item: Size, use_by: Date? }

// How much of a batch one locker could give.
data Offer { batch: Batch, amount: Amount }

// Leaves out each locker if the rest still hold as much of each batch as was picked. The last that
// was opened is tried first, since the earlier ones were preferred.
fn Shelves.lockers_needed(self, opened: [Int], picks: [Pick]) -> Set<Int> {
  var spare = Map<Batch, Int>()  // what the open lockers hold, less what was picked
  for pick in picks {
    spare.get_or_insert(Batch { item: pick.item, use_by: pick.use_by }, 0) -= pick.amount
  }

  var offers_by_locker = Map.of(opened, locker_id => (locker_id, List<Offer>()))
  for batch in spare.keys() {
    for lot in @held[batch.item] {
      if lot.use_by != batch.use_by { continue }

      edit offers = offers_by_locker.get(lot.locker_id) else continue
      offers.push(Offer { batch, amount: lot.amount })
      spare[batch] += lot.amount
    }
  }

  var needed = Set<Int>()
  for locker_id in reverse opened {
    offers = offers_by_locker[locker_id]
    if offers.any(offer => offer.amount > spare[offer.batch]) {
      needed.add(locker_id)
    } else {
      for offer in offers { spare[offer.batch] -= offer.amount }
    }
  }

  needed
}

// Takes one item's need off its lots.
fn draw(
  edit held: List<Lot>,
  item: Size,
  need: Size,
  today: Date,
  edit opened: Set<Int>,
) -> List<Pick> {
  claim picked(result, item) == need
  claim every pick in result {
    pick.item == item and pick.amount > 0 and keeps_until(pick.use_by, today)
  }

  claim is_left_by(held, result, item, old held) and went_earliest_first(held, today, old held)

  var picks = List<Pick>(), missing = need
  while missing > 0 {
    invariant picked(picks, item) + missing == need and missing >= 0
    invariant every pick in picks {
      pick.item == item and pick.amount > 0 and keeps_until(pick.use_by, today)
    }

    invariant is_left_by(held, picks, item, old held) and went_earliest_first(held, today, old held)

    at = next_lot(held, today, opened)
    (locker_id, amount) = (copy held[at].locker_id, min(held[at].amount, missing))
    picks.push(Pick { locker_id, item, use_by: held[at].use_by, amount })
    opened.add(locker_id)
    held[at].amount -= amount

    // Every good lot that's left keeps at least as long as this one.
    prove every date: Date {
      if keeps_until(held[at].use_by, date) { good_on(held, date) >= good_on(held, today) }
    }

    missing -= amount
  }

  picks
}

spec fn is_usable(lot: Lot, today: Date) -> Bool {
  lot.amount > 0 and keeps_until(lot.use_by, today)
}

spec fn goes_first(held: [Lot], at: Int, today: Date) -> Bool {
  0 <= at < held.size and is_usable(held[at], today) and every other in held {
    if is_usable(other, today) { last_day(held[at].use_by) <= last_day(other.use_by) }
  }
}

// Of the lots that go first, one whose locker is open anyway is best. Next is the one in the locker
// with least of the item, so that it's finished before a full one is broached.
fn next_lot(held: [Lot], today: Date, opened: Set<Int>) -> Size {
  claim goes_first(held, result, today)

  earliest_good(held, today)
      .min_by(at => (not opened.has(held[at].locker_id), locker_total(held, at)))
    else panic("a menu only uses what's aboard and good")
}

// How much of the item is in one lot's locker. The other lots there are its neighbors in the list.
fn locker_total(held: [Lot], at: Size) -> Int {
  var first = at, last = at
  while first > 0 and held[first - 1].locker_id == held[at].locker_id { first -= 1 }
  while held.get(last + 1)?.locker_id == held[at].locker_id { last += 1 }
  held[first..=last].sum(lot => lot.amount)
}

// The positions of the lots that share the earliest date, of those that are good and aren't empty.
fn earliest_good(held: [Lot], today: Date) -> List<Size> {
  claim every at in result { goes_first(held, at, today) }

  var found = List<Size>(), earliest = Int.max_value()
  for at, lot in held {
    invariant every each in found {
      each < at and is_usable(held[each], today) and last_day(held[each].use_by) == earliest
    }

    invariant every other in held[..at] {
      if is_usable(other, today) { earliest <= last_day(other.use_by) }
    }

    if lot.amount == 0 or not lot.is_good_on(today) { continue }

    day = last_day(lot.use_by)
    if day < earliest { (found, earliest) = ([], day) }
    if day == earliest { found.push(at) }
  }

  found
}
