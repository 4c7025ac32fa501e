// Ships with too many meals for the models to try. Each is stocked for a menu that's drawn at
// random, so the stores are known to support that many days, with little to spare.
import random
import ./galley { Galley }
import ./planner
import ./supply { Drinking, Stock }
import ./units { Days, Total }

const item_count = 120
const meal_count = 60

// With a `period`, each food comes in lots that only keep until the end of so many days.
fn stocked_for(days: Days, seed: u64, period: Days? = none) -> Galley {
  var rng = random.new(seed)
  needs = List.filled_by(meal_count, _ => {
    var amounts: List<Total> = List.filled(item_count, 0)
    for _ in 0..8 { amounts[rng.below(item_count)] = 100 + rng.below(4_000) }
    amounts
  })

  var stocks = List.filled_by(item_count, _ => Stock { aboard: rng.below(2_000), reserve: 0 })
  stocks[galley.water].aboard += days * 60_000
  var gone_off =
    List.filled(if period is none { 0 } else { units.max_days }, List.filled(item_count, Total(0)))
  for slot in 0..3 * days {
    for item, need in needs[rng.below(meal_count)] {
      stocks[item].aboard += need
      if period is some(length) and item != galley.water and need > 0 {
        for day in (slot / 3 + 1).round_up(length)..gone_off.size { gone_off[day][item] += need }
      }
    }
  }

  every_meal = List.filled_by(meal_count, meal => Size(meal))
  Galley {
    stocks,
    drinking: Drinking { people: 30, ml_per_person: 2_000, drawn_today: 0, days_to_go: days },
    needs,
    usual: List.filled_by(7, _ => [
      rng.below(meal_count),
      rng.below(meal_count),
      rng.below(meal_count),
    ]),
    options: [every_meal, every_meal, every_meal],
    served_today: 0,
    gone_off,
  }
}

test "days that the stores support are never ruled out, and are nearly all found" {
  set_time_limit(120s)
  found = planner.forecast(Frozen.of(stocked_for(25, seed: u64(each(0..12)))))
  expect found.at_most_days >= 25 and found.complete_days >= 23
}

test "supported days are nearly all found if every food goes off, in few periods or in many" {
  set_time_limit(120s)
  ship = stocked_for(25, seed: u64(each(0..2)), period: each(1, 9))
  found = planner.forecast(Frozen.of(ship), steps: 3_000)
  expect 25 <= found.at_most_days <= 27 and found.complete_days >= 23
}

test "no meal is swapped that could be put back" {
  set_time_limit(120s)
  ship = stocked_for(25, seed: u64(each(0..4)))
  revised = planner.forecast(Frozen.of(ship), steps: each(50, 2_000)).revised
  for slot, meal in revised.meals {
    usual = ship.usual_at(slot)
    would_overspend = List.filled_by(item_count, item => {
      revised.used[item] - ship.needs[meal][item] + ship.needs[usual][item]
        > ship.allowance(item, revised.days)
    })

    expect meal == usual or would_overspend.has(true)
  }
}

test "with no dates, no stand-in comes before a day of its usual meal" {
  set_time_limit(120s)
  ship = stocked_for(25, seed: u64(each(0..3)))
  meals = planner.forecast(Frozen.of(ship), steps: 200).revised.meals
  for slot, meal in meals {
    usual = ship.usual_at(slot)
    for later in slot..meals.size by 3 { expect meal == usual or meals[later] != usual }
  }
}
