import ./supply { Drinking, Stock }

const gas = 1
const rice = 2

const boiled_rice = 0
const dry_biscuit = 1

// The crew drink 20 a day. `aboard` and each of `needs` have water, gas, rice and biscuit.
fn at_sea(aboard: [Int], days_to_go: Days) -> Galley {
  Galley {
    stocks: aboard.map(amount => Stock { aboard: amount, reserve: 0 }),
    drinking: Drinking { people: 10, ml_per_person: 2, drawn_today: 0, days_to_go },
    needs: [[5, 2, 1, 0], [0, 0, 0, 1]],
    usual: [[boiled_rice; 3]],
    options: [[boiled_rice, dry_biscuit], [boiled_rice, dry_biscuit], [boiled_rice, dry_biscuit]],
    served_today: 0,
  }
}

fn planned(galley: Galley) -> Forecast { forecast(Frozen.of(galley)) }

test "while there's enough, the usual rotation is served until the latest arrival" {
  found = planned(at_sea([9_000, 60, 900, 6], days_to_go: 4))
  expect found.usual_days == 10 and found.complete_days == 12 and found.runs_out == gas
  expect found.revised.meals == List.filled(12, boiled_rice)
}

test "whichever of food, water and gas is shortest runs out first" {
  for (aboard, item) in [
    ([115, 99, 99, 0], water),
    ([999, 7, 99, 0], gas),
    ([999, 99, 5, 0], rice),
  ] {
    found = planned(at_sea(aboard, days_to_go: 5))
    expect found.complete_days == 1 and found.runs_out == item
  }
}

test "with nothing to drink, there are no complete days" {
  found = planned(at_sea([19, 99, 99, 99], days_to_go: 5))
  expect found.complete_days == 0 and found.runs_out == water and found.revised.meals.is_empty()
}

test "what runs out first is what the usual meals lack, however long the stand-ins last" {
  for (aboard, item) in [
    ([999, 99, 0, 7], rice),
    ([100, 99, 99, 7], water),
    ([999, 2, 99, 7], gas),
  ] {
    found = planned(at_sea(aboard, days_to_go: 5))
    expect found.usual_days == 0 and found.complete_days == 2 and found.runs_out == item
  }
}

test "what runs out first isn't something that the next day could do without" {
  (tinned_stew, tins) = (Size(2), 4)

  // Dinner is always a tin, and there are two. With biscuit for breakfast, the rest would last.
  for aboard in [[999, 10, 99, 99, 2], [79, 99, 99, 99, 2]] {
    found = planned(Galley {
      ..at_sea(aboard[..4], days_to_go: 2),
      stocks: aboard.map(amount => Stock { aboard: amount, reserve: 0 }),
      needs: [[5, 2, 1, 0, 0], [0, 0, 0, 1, 0], [0, 0, 0, 0, 1]],
      usual: [[boiled_rice, boiled_rice, tinned_stew]],
      options: [[boiled_rice, dry_biscuit], [boiled_rice], [tinned_stew]],
    })

    expect found.complete_days == 2 and found.runs_out == tins
  }
}

test "nothing runs out if the stores last the year" {
  found = planned(at_sea([99_000, 9_000, 9_000, 0], days_to_go: 5))
  expect found.complete_days == max_days and found.runs_out is none
}

// Breakfast has to be cooked, and the other meals needn't be.
fn with_hot_breakfasts(aboard: [Int], days_to_go: Days) -> Galley {
  either: List<Size> = [boiled_rice, dry_biscuit]
  Galley { ..at_sea(aboard, days_to_go), options: [[boiled_rice], either, either] }
}

test "gas is saved for the meals that can't do without it" {
  found = planned(with_hot_breakfasts([999, 12, 99, 99], days_to_go: 9))
  expect found.usual_days == 2 and found.complete_days == 6 and found.at_most_days == 6
  expect found.runs_out == gas
}

test "a search that gives up leaves a safe count, and says that there may be more" {
  found = forecast(Frozen.of(with_hot_breakfasts([999, 12, 99, 99], days_to_go: 9)), steps: 0)
  expect found.complete_days == 2 and found.at_most_days >= 6
}

test "only as many meals are swapped as the latest arrival calls for, and they come last" {
  found = planned(with_hot_breakfasts([999, 14, 99, 99], days_to_go: 3))
  (hot, cold) = (boiled_rice, dry_biscuit)
  expect found.complete_days == 7
  expect found.revised.meals[..3] == [hot, hot, hot] and found.revised.meals[6] == hot
  expect found.revised.meals.count(meal => meal == cold) == 2
}

test "stand-ins take turns, even if there's enough of one for every slot" {
  stocked = at_sea([999, 0, 50, 900], days_to_go: 4)
  (biscuit, rice_cakes) = (Size(1), Size(2))
  any_meal: List<Size> = [boiled_rice, biscuit, rice_cakes]
  found = planned(Galley {
    ..stocked,
    needs: stocked.needs + [[0, 0, 1, 0]],
    options: [any_meal, any_meal, any_meal],
  })

  expect found.revised.meals.count(meal => meal == rice_cakes) >= 5
  expect found.revised.meals.count(meal => meal == biscuit) >= 5
}
