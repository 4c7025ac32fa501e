// Ships with more items than the models can try, where most meals lack several things at once.
import sim { Sim }
import ./planner
import ./supply { Drinking }
import ./units { Total }

const item_count = 12
const meal_count = 6

fn draw_ship() -> Galley {
  every_meal = List.filled_by(meal_count, meal => Size(meal))
  var stocks =
    List.filled_by(item_count, _ => { Stock { aboard: Sim.below(2) * Sim.below(12), reserve: 0 } })

  stocks[water].aboard += 20
  Galley {
    stocks,
    drinking: Drinking { people: 1, ml_per_person: 1, drawn_today: 0, days_to_go: 20 },
    needs: List.filled_by(meal_count, _ => {
      var amounts: List<Total> = List.filled(item_count, 0)
      for _ in 0..1 + Sim.below(4) { amounts[Sim.below(item_count)] += 1 }
      amounts
    }),
    usual: [[Sim.below(meal_count), Sim.below(meal_count), Sim.below(meal_count)]],
    options: [every_meal, every_meal, every_meal],
    served_today: 0,
  }
}

fn days_with_more_of(ship: Galley, item: Size) -> Days {
  var stocked = copy ship
  stocked.stocks[item].aboard += 1_000
  planner.forecast(Frozen.of(stocked)).complete_days
}

test "stowing what runs out first lengthens the plan, if stowing any one item would" (_seed: u64) {
  ship = draw_ship()
  found = planner.forecast(Frozen.of(ship))
  named = found.runs_out else panic("these stores don't last a year")
  helps = List.filled_by(item_count, item => days_with_more_of(ship, item) > found.complete_days)
  expect helps[named] or not helps.has(true)
}

// There's no food at all. Each meal needs these items, and the first is the usual one.
fn starving(foods_by_meal: [List<Size>], items: Size) -> Galley {
  every_meal = List.filled_by(foods_by_meal.size, meal => Size(meal))
  Galley {
    stocks: List.filled_by(items, item => Stock {
      aboard: if item == water { 9 } else { 0 },
      reserve: 0,
    }),
    drinking: Drinking { people: 1, ml_per_person: 1, drawn_today: 0, days_to_go: 1 },
    needs: foods_by_meal.map(
      foods => List.filled_by(items, item => Total(foods.count(food => food == item)))
    ),
    usual: [[0; 3]],
    options: [every_meal, every_meal, every_meal],
    served_today: 0,
  }
}

test "one item that would do is found behind any number of pairs, and the likelier of two" {
  var meals = List.filled_by(60, meal => [2 * meal + 1, 2 * meal + 2] + List<Size>())
  expect planner.forecast(Frozen.of(starving(meals, items: 123))).runs_out == 1
  meals.extend([[122], [121]])
  expect planner.forecast(Frozen.of(starving(meals, items: 123))).runs_out == 121
  meals.push([122])
  expect planner.forecast(Frozen.of(starving(meals, items: 123))).runs_out == 122
}

test "where searches give up, a repair can find the one item, until patience runs out" {
  galley = Frozen.of(starving([[1, 2], [3]], items: 4))
  (patience_left, named) = each((100, some(Size(3))), (1, none))
  var inquiry = Inquiry { galley, days: 1, near_miss: [1, 1, 1], steps: 1, patience_left }
  expect inquiry.first_to_do_alone([1, 2, 3]) == named
}
