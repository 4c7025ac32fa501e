import sim { Sim }

const today = Date { year: 2027, month: 3, day: 1 }

// `held[item][locker]` is an undated lot.
fn undated(held: [List<Amount>]) -> Shelves {
  Shelves {
    held: List.filled_by(held.size, item_id => {
      List.filled_by(held[item_id].size, locker_id => {
        Lot { locker_id, item_id, use_by: none, amount: held[item_id][locker_id] }
      })
    }),
  }
}

fn picks_for(edit shelves: Shelves, needs: [Size]) -> List<(Int, Int, Int)> {
  shelves.pick_day(needs, today).map(pick => (pick.locker_id, Int(pick.item), Int(pick.amount)))
}

test "the emptiest locker goes first, but isn't opened for a remnant until that's needed" {
  var shelves = undated([[11, 0, 7]])
  expect picks_for(edit shelves, [5]) == [(2, 0, 5)]
  expect picks_for(edit shelves, [5]) == [(0, 0, 5)]
  expect picks_for(edit shelves, [7]) == [(0, 0, 5), (2, 0, 2)]
  expect picks_for(edit shelves, [1]) == [(0, 0, 1)]
}

test "if either of two lockers could stay shut, the emptier is still finished" {
  var shelves = undated([[5, 4, 7]])
  expect picks_for(edit shelves, [10]) == [(1, 0, 4), (2, 0, 6)]
}

test "a locker that has to be opened for one item gives the others too" {
  var shelves = undated([[10, 90], [0, 90]])
  expect picks_for(edit shelves, [5, 5]) == [(1, 0, 5), (1, 1, 5)]
}

test "each day's picks are just what it needs, and are there to take" (
  held: [[u8; 4]; 3],
  days: List<[u8; 3]>,
) {
  var shelves = undated(held.map(row => row.map(amount => Amount(amount))))
  var left = held.map(row => row.map(amount => Int(amount)))
  for day in days {
    needs = List.filled_by(3, item => Size(min(Int(day[item]), left[item].sum())))
    picks = shelves.pick_day(needs, today)
    for pick in picks {
      left[pick.item][pick.locker_id] -= pick.amount
      expect pick.amount > 0 and left[pick.item][pick.locker_id] >= 0
    }

    for item, need in needs {
      expect picks.filter(pick => pick.item == item).sum(pick => pick.amount) == need
    }
  }
}

// It's good for so many more days.
fn dated(locker_id: Int, days: Int, amount: Amount) -> Lot {
  Lot { locker_id, item_id: 0, use_by: today.plus_days(days), amount }
}

test "the earliest that's good goes first, even if another locker is open or has less" {
  var shelves = Shelves {
    held: [[dated(0, 5, 9)], [dated(0, 1, 3), dated(1, -1, 2), dated(2, 0, 4)]],
  }

  expect picks_for(edit shelves, [1, 5]) == [(0, 0, 1), (0, 1, 1), (2, 1, 4)]
}

test "between lots of one date, an open locker comes first, and then the one with least in all" {
  ties = [dated(0, 1, 5), dated(0, 9, 50), dated(1, 1, 20)]
  var shelves = Shelves { held: [ties] }
  expect picks_for(edit shelves, [3]) == [(1, 0, 3)]

  shelves = Shelves { held: [[dated(0, 0, 1)] + ties] }
  expect picks_for(edit shelves, [3]) == [(0, 0, 1), (0, 0, 2)]

  // The second item is in both lockers, but its date leaves no choice.
  shelves = Shelves { held: [ties, [dated(0, 1, 5), dated(1, 2, 5)]] }
  expect picks_for(edit shelves, [3, 3]) == [(0, 0, 3), (0, 1, 3)]
}

// Each of four items may be in each of five lockers, with up to three dates.
fn draw_shelves() -> Shelves {
  dates = [none, today.plus_days(1), today.plus_days(9)].first_items(1 + Sim.below(3))
  Shelves {
    held: List.filled_by(4, item_id => {
      var held = List<Lot>()
      for locker_id in 0..5 {
        for use_by in dates {
          if Sim.below(2) == 0 {
            held.push(Lot { locker_id, item_id, use_by, amount: 1 + Sim.below(12) })
          }
        }
      }

      held
    }),
  }
}

test "each locker gives something that what's left in the day's others couldn't" (_seed: u64) {
  var shelves = draw_shelves()
  for day in 0..4 {
    date = units.days_after(today, day)
    needs = shelves.held.map(held => {
      Size(min(Sim.below(15), held.filter(lot => lot.is_good_on(date)).sum(lot => lot.amount)))
    })

    picks = shelves.pick_day(needs, date)
    opened = Set.of(picks.map(pick => pick.locker_id))
    for locker_id in opened {
      expect picks.filter(pick => pick.locker_id == locker_id).any(pick => {
        elsewhere = shelves.held[pick.item].filter(lot => {
          lot.use_by == pick.use_by and lot.locker_id != locker_id and opened.has(lot.locker_id)
        })

        pick.amount > elsewhere.sum(lot => lot.amount)
      })
    }
  }
}
