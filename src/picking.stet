// Which lockers to open for a day's meals. A locker is known here by its position.
import ./units { Amount }

// `held[item][locker]` is what the records place there.
pub data Shelves { held: List<List<Amount>> }

pub data Pick { locker: Size, item: Size, amount: Amount }

// How much of an item some picks take from all lockers together.
pub spec fn picked(picks: [Pick], item: Int) -> Int {
  picks.sum(pick => if pick.item == item { pick.amount } else { 0 })
}

pub spec fn picked_from(picks: [Pick], locker: Int, item: Int) -> Int {
  picks.sum(pick => if pick.locker == locker and pick.item == item { pick.amount } else { 0 })
}

// `after` is what's left of `before` once the picks have been taken. No amount is negative, so no
// locker has given more than it had.
pub spec fn is_left_by(after: Shelves, picks: [Pick], before: Shelves) -> Bool {
  after.held.size == before.held.size and every item, amounts in before.held {
    after.held[item].size == amounts.size and every locker, amount in amounts {
      after.held[item][locker] == amount - picked_from(picks, locker, item)
    }
  }
}

// Takes a day's needs, which have an amount for each item, off the shelves. They have to be there.
// The picks are in order of locker, and then of item.
pub fn Shelves.pick_day(edit self, needs: [Size]) -> List<Pick> {
  claim every item, need in needs { picked(result, item) == need }
  claim every pick in result { pick.item < needs.size and pick.amount > 0 }
  claim is_left_by(self, result, old self)

  var wanted = List.filled_by(needs.size, item => item).filter(item => needs[item] > 0)

  // An item that's only in one locker leaves no choice, and that locker may then do for others.
  wanted.sort_by_int(item => @held[item].count(amount => amount > 0))

  var picks = List<Pick>(), opened = Set<Int>()

  // Each item that's needed comes up once, and is then picked in full.
  prove every item, need in needs {
    wanted.count_of(item) == if need > 0 { 1 } else { 0 }
  }

  for at, item in wanted {
    invariant every each, need in needs {
      picked(picks, each) == wanted[..at].count_of(each) * need
    }

    invariant every pick in picks { pick.item < needs.size and pick.amount > 0 }

    // The shelves have lost just what's been picked.
    invariant is_left_by(self, picks, old self)

    spec before = picks
    taken = draw(edit @held[item], needs[item], opened)
    for locker, amount in taken {
      // The new picks are what was drawn from the lockers so far, and are all of this item.
      invariant every each: Int {
        picked(picks, each)
          == picked(before, each) + if each == item { taken[..locker].sum() } else { 0 }
      }

      invariant every each: Int {
        every from: Int {
          picked_from(picks, from, each)
            == picked_from(before, from, each)
              + if each == item and 0 <= from < locker { taken[from] } else { 0 }
        }
      }

      if amount == 0 { continue }
      picks.push(Pick { locker, item, amount })
      opened.add(locker)
    }
  }

  picks.sorted_by(pick => (pick.locker, pick.item))
}

// Returns how much of one item to take from each locker.
fn draw(edit held: List<Amount>, need: Size, opened: Set<Int>) -> List<Amount> {
  claim result.sum() == need
  claim result.size == held.size and held.size == (old held).size
  claim every locker in 0..held.size { result[locker] + held[locker] == (old held)[locker] }

  var taken: List<Amount> = List.filled(held.size, 0), missing = need
  while missing > 0 {
    invariant taken.sum() + missing == need and missing >= 0
    invariant taken.size == held.size and held.size == (old held).size
    invariant every locker in 0..held.size { taken[locker] + held[locker] == (old held)[locker] }

    from = next_locker(held, opened)
    amount = min(held[from], missing)
    held[from] -= amount
    taken[from] += amount
    missing -= amount
  }

  taken
}

// A locker that's open anyway comes first, and then the one with least, so that it's finished
// before a full one is broached.
fn next_locker(held: [Amount], opened: Set<Int>) -> Size {
  var stocked = List<Size>()
  for locker, amount in held {
    if amount > 0 { stocked.push(locker) }
  }

  stocked.min_by(locker => (not opened.has(locker), held[locker]))
    else panic("a menu only uses what's aboard")
}
