fn picks_for(edit shelves: Shelves, needs: [Size]) -> List<(Int, Int, Int)> {
  shelves.pick_day(needs).map(pick => (Int(pick.locker), Int(pick.item), Int(pick.amount)))
}

test "the emptiest locker is finished first, and isn't opened again" {
  var shelves = Shelves { held: [[50, 0, 7]] }
  expect picks_for(edit shelves, [5]) == [(2, 0, 5)]
  expect picks_for(edit shelves, [5]) == [(0, 0, 3), (2, 0, 2)]
  expect picks_for(edit shelves, [5]) == [(0, 0, 5)]
}

test "a locker that has to be opened for one item gives the others too" {
  var shelves = Shelves { held: [[10, 90], [0, 90]] }
  expect picks_for(edit shelves, [5, 5]) == [(1, 0, 5), (1, 1, 5)]
}

test "each day's picks are just what it needs, and are there to take" (
  held: [[u8; 4]; 3],
  days: List<[u8; 3]>,
) {
  var shelves = Shelves { held: held.map(row => row.map(amount => Amount(amount))) }
  var left = held.map(row => row.map(amount => Int(amount)))
  for day in days {
    needs = List.filled_by(3, item => Size(min(Int(day[item]), left[item].sum())))
    picks = shelves.pick_day(needs)
    for pick in picks {
      left[pick.item][pick.locker] -= pick.amount
      expect pick.amount > 0 and left[pick.item][pick.locker] >= 0
    }

    for item, need in needs {
      expect picks.filter(pick => pick.item == item).sum(pick => pick.amount) == need
    }
  }
}
