// What undated_model.tests and dated_model.tests share: the menus that they draw, and the questions
// that they put to the planner. Each model passes in its own answers, so nothing here works out
// what a ship can cook.
import sim { Sim }
import ./galley { Galley }
import ./planner

pub const item_count = 3
pub const meal_count = 4

// Sim.below spreads its choices more evenly than a test's parameters do.
pub fn draw_rotation() -> List<[Size; 3]> {
  List.filled_by(1 + Sim.below(2), _ => [draw_meal(), draw_meal(), draw_meal()])
}

fn draw_meal() -> Size { Sim.below(meal_count) }

// Each sitting has its usual meals, and most of the others.
pub fn draw_options(usual: [[Size; 3]]) -> [List<Size>; 3] {
  [draw_options_at(0, usual), draw_options_at(1, usual), draw_options_at(2, usual)]
}

fn draw_options_at(sitting: Size, usual: [[Size; 3]]) -> List<Size> {
  all = List.filled_by(meal_count, meal => Size(meal))
  all.filter(meal => usual.any(day => day[sitting] == meal) or Sim.below(3) > 0)
}

// `fewest_swaps` is given a number of days, and `swaps_in` the meals for them too. Each returns
// none for what the stores don't support.
pub fn expect_best_plan(
  ship: Frozen<Galley>,
  fewest_swaps: fn(Int) -> Int?,
  swaps_in: fn([Size], Int) -> Int?,
) {
  found = planner.forecast(ship)
  days = found.complete_days
  expect fewest_swaps(days) is not none and fewest_swaps(days + 1) is none
  expect found.at_most_days == days
  expect fewest_swaps(found.usual_days) == 0 and fewest_swaps(found.usual_days + 1) != 0

  listed = found.revised
  expect listed.days == min(days, ship.drinking.days_to_go)

  swaps = swaps_in(listed.meals, listed.days)
  expect swaps is not none and swaps == fewest_swaps(listed.days)
}

// `is_possible` says whether the stores would support so many days with plenty of some items. It's
// given a bit for each of those.
pub fn expect_true_shortage(ship: Frozen<Galley>, is_possible: fn(Int, Int) -> Bool) {
  found = planner.forecast(ship)
  named = found.runs_out else panic("these stores don't last a year")
  days = found.complete_days + 1
  expect List.filled_by(1 << item_count, items => items).any(others => {
    not is_possible(days, others) and is_possible(days, others | (1 << named))
  })

  alone = List.filled_by(item_count, item => is_possible(days, 1 << item))
  expect alone[named] or not alone.has(true)
}
