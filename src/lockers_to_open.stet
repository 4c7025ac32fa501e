// A day's picks as the cook reads them: locker by locker, with ids and names in place of positions.
import ./picking { Pick, picked, picked_from }
import ./ship { Ship }
import ./units { Unit }

pub data LockerToOpen { locker_id: Int, name: Text, items: List<ItemToTake> }
pub data ItemToTake { item_id: Int, name: Text, amount: Int, unit: Unit }

// How much of an item a list has the cook take, from all of its lockers.
pub spec fn taken(lockers: [LockerToOpen], item_id: Int) -> Int {
  lockers.sum(locker => amount_of(locker.items, item_id))
}

pub spec fn taken_from(lockers: [LockerToOpen], locker_id: Int, item_id: Int) -> Int {
  lockers.sum(locker => if locker.locker_id == locker_id {
    amount_of(locker.items, item_id)
  } else {
    0
  })
}

spec fn amount_of(lines: [ItemToTake], item_id: Int) -> Int {
  lines.sum(line => if line.item_id == item_id { line.amount } else { 0 })
}

// Each locker and each item is a real one under its own name, and no locker is opened for nothing.
pub spec fn are_on_record(records: Ship, lockers: [LockerToOpen]) -> Bool {
  every listed in lockers {
    listed.items.size > 0
      and any locker in records.lockers {
        locker.id == listed.locker_id and locker.name == listed.name
      }
      and every line in listed.items {
        line.amount > 0 and any item in records.items {
          item.id == line.item_id and item.name == line.name and item.unit == line.unit
        }
      }
  }
}

pub fn listed_by_locker(records: Ship, picks: [Pick]) -> List<LockerToOpen> {
  proved require every pick in picks { pick.amount > 0 }
  claim are_on_record(records, result)
  claim every row, item in records.items { taken(result, item.id) == picked(picks, row) }
  claim every row, item in records.items {
    every at, locker in records.lockers {
      taken_from(result, locker.id, item.id) == picked_from(picks, at, row)
    }
  }

  var lockers = List<LockerToOpen>()
  runs = picks.chunks_by(pick => pick.locker)
  for done, from_one in runs {
    invariant are_on_record(records, lockers)
    invariant every row, item in records.items {
      taken(lockers, item.id) == runs[..done].sum(run => picked(run, row))
    }

    invariant every row, item in records.items {
      every at, locker in records.lockers {
        taken_from(lockers, locker.id, item.id)
          == runs[..done].sum(run => picked_from(run, at, row))
      }
    }

    locker = records.lockers[from_one[0].locker]
    items = from_one.map(pick => {
      item = records.items[pick.item]
      ItemToTake { item_id: item.id, name: item.name, amount: pick.amount, unit: item.unit }
    })

    // A run is from one locker, and no two items or lockers share an id.
    prove every pick in from_one { pick.locker == from_one[0].locker }
    prove every row, item in records.items { amount_of(items, item.id) == picked(from_one, row) }
    prove every row in 0..records.items.size {
      every at, other in records.lockers {
        picked_from(from_one, at, row)
          == if other.id == locker.id { picked(from_one, row) } else { 0 }
      }
    }

    lockers.push(LockerToOpen { locker_id: locker.id, name: locker.name, items })
  }

  proof runs_add_up(picks, runs)
  lockers
}

// Splitting the picks into runs changes none of their totals.
proof fn runs_add_up(picks: [Pick], runs: [List<Pick>]) {
  require identical(runs.flat_map(run => run), picks)
  claim every item: Int { runs.sum(run => picked(run, item)) == picked(picks, item) } by {
    sum_by_pieces(picks, runs, pick => if pick.item == item { pick.amount } else { 0 })
  }

  claim every locker: Int {
    every item: Int {
      runs.sum(run => picked_from(run, locker, item)) == picked_from(picks, locker, item)
    }
  } by {
    sum_by_pieces(picks, runs, pick => if pick.locker == locker and pick.item == item {
      pick.amount
    } else {
      0
    })
  }
}
