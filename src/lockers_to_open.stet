// A day's picks as the cook reads them: locker by locker, with ids and names in place of positions.
import json { Json }
import time { Date }
import ./lots { keeps_until }
import ./picking { Pick, picked, picked_from, picked_good_on }
import ./ship { Ship }
import ./units { Unit }

pub data LockerToOpen { locker_id: Int, name: Text, items: List<ItemToTake> }

// A pick from one lot. The reply leaves out an undated lot's `use_by`.
pub data ItemToTake is Json { item_id: Int, name: Text, use_by: Date?, amount: Int, unit: Unit }

// How much of an item a list has the cook take, from all of its lockers.
pub spec fn taken(lockers: [LockerToOpen], item_id: Int) -> Int {
  lockers.sum(locker => amount_of(locker.items, item_id))
}

// The same, from one lot.
pub spec fn taken_from(
  lockers: [LockerToOpen],
  locker_id: Int,
  item_id: Int,
  use_by: Date?,
) -> Int {
  lockers.sum(locker => if locker.locker_id == locker_id {
    amount_dated(locker.items, item_id, use_by)
  } else {
    0
  })
}

// The same, from the lots that would still have been good on a date.
pub spec fn taken_good_on(lockers: [LockerToOpen], item_id: Int, date: Date) -> Int {
  lockers.sum(locker => amount_good_on(locker.items, item_id, date))
}

pub spec fn are_good_on(lockers: [LockerToOpen], date: Date) -> Bool {
  every listed in lockers {
    every line in listed.items { keeps_until(line.use_by, date) }
  }
}

spec fn amount_dated(lines: [ItemToTake], item_id: Int, use_by: Date?) -> Int {
  lines.sum(line => if line.item_id == item_id and line.use_by == use_by { line.amount } else { 0 })
}

spec fn amount_good_on(lines: [ItemToTake], item_id: Int, date: Date) -> Int {
  lines.sum(line => if line.item_id == item_id and keeps_until(line.use_by, date) {
    line.amount
  } else {
    0
  })
}

spec fn amount_of(lines: [ItemToTake], item_id: Int) -> Int {
  lines.sum(line => if line.item_id == item_id { line.amount } else { 0 })
}

// Each locker and each item is a real one under its own name, and no locker is opened for nothing.
pub spec fn are_on_record(records: Ship, lockers: [LockerToOpen]) -> Bool {
  every listed in lockers {
    listed.items.size > 0
      and any locker in records.lockers {
        locker.id == listed.locker_id and locker.name == listed.name
      }
      and every line in listed.items {
        line.amount > 0 and any item in records.items {
          item.id == line.item_id and item.name == line.name and item.unit == line.unit
        }
      }
  }
}

// Of one item, the list has the cook take just what the picks do, however that's added up.
pub spec fn lists(lockers: [LockerToOpen], item_id: Int, picks: [Pick], row: Int) -> Bool {
  taken(lockers, item_id) == picked(picks, row)
    and every locker_id: Int {
      every use_by: Date? {
        taken_from(lockers, locker_id, item_id, use_by)
          == picked_from(picks, row, locker_id, use_by)
      }
    }
    and every date: Date {
      taken_good_on(lockers, item_id, date) == picked_good_on(picks, row, date)
    }
}

pub fn listed_by_locker(records: Ship, picks: [Pick]) -> List<LockerToOpen> {
  proved require every pick in picks { pick.amount > 0 }
  claim are_on_record(records, result)
  claim every row, item in records.items { lists(result, item.id, picks, row) }
  claim every date: Date {
    if every pick in picks { keeps_until(pick.use_by, date) } { are_good_on(result, date) }
  }

  var lockers = List<LockerToOpen>()
  runs = picks.chunks_by(pick => pick.locker_id)
  for done, from_one in runs {
    invariant every row, item in records.items {
      lists(lockers, item.id, runs[..done].flat_map(run => run), row)
    }

    next = one_locker(records, from_one)
    spec before = runs[..done].flat_map(run => run)
    prove every row, item in records.items {
      lists(lockers + [next], item.id, before + from_one, row)
    } by {
      lists_add_up(lockers, [next], item.id, before, from_one, row)
    }

    lockers.push(next)
  }

  lockers
}

fn one_locker(records: Ship, picks: [Pick]) -> LockerToOpen {
  proved require picks.size > 0
  proved require every pick in picks { pick.amount > 0 and pick.locker_id == picks[0].locker_id }
  claim are_on_record(records, [result])
  claim every row, item in records.items { lists([result], item.id, picks, row) }
  claim every date: Date {
    if every pick in picks { keeps_until(pick.use_by, date) } { are_good_on([result], date) }
  }

  locker = records.lockers.first_where(each => each.id == picks[0].locker_id)
    else panic("a lot refers to its locker")
  items = picks.map(pick => {
    item = records.items[pick.item]
    ItemToTake {
      item_id: item.id,
      name: item.name,
      use_by: pick.use_by,
      amount: pick.amount,
      unit: item.unit,
    }
  })

  LockerToOpen { locker_id: locker.id, name: locker.name, items }
}

proof fn lists_add_up(
  first: [LockerToOpen],
  second: [LockerToOpen],
  item_id: Int,
  first_picks: [Pick],
  second_picks: [Pick],
  row: Int,
) {
  require lists(first, item_id, first_picks, row) and lists(second, item_id, second_picks, row)
  claim lists(first + second, item_id, first_picks + second_picks, row)
}
