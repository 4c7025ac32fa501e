// Sets the planner against a model that tries every meal in every slot, on small ships whose food
// has dates. The model keeps the lots themselves, and calls nothing of the planner's.
import sim { Sim }
import ./galley { Galley }
import ./menu { Menu }
import ./planner
import ./polish
import ./servings
import ./small_ships {
  draw_options, draw_rotation, expect_best_plan, expect_true_shortage, item_count, meal_count,
}
import ./supply { Drinking, Stock }
import ./units

const keeps = 99  // the last day of an undated lot

data Lot { item: Size, last_day: Int, amount: Int }

// The galley is given its dates by `tables`. The lots are earliest first.
data Ship { galley: Galley, lots: List<Lot> }

// The items are water and two foods.
fn draw_ship() -> Ship {
  var lots = [Lot { item: 0, last_day: keeps, amount: Sim.below(25) }] + List<Lot>()
  for item in 1..item_count {
    for _ in 0..Sim.below(4) {
      lots.push(Lot { item, last_day: Sim.below(7) - 1, amount: 1 + Sim.below(12) })
    }

    lots.push(Lot { item, last_day: keeps, amount: Sim.below(12) })
  }

  usual = draw_rotation()
  galley = Galley {
    stocks: List.filled_by(item_count, _ => Stock { aboard: 0, reserve: Sim.below(5) }),
    drinking: Drinking {
      people: 1,
      ml_per_person: 1,
      drawn_today: 0,
      days_to_go: 1 + Sim.below(7),
    },
    needs: List.filled_by(meal_count, meal => {
      (more, less) = (1 + Sim.below(3), Sim.below(3) / 2)
      if meal % 2 == 0 { [Sim.below(2), more, less] } else { [Sim.below(2), less, more] }
    }),
    options: draw_options(usual),
    usual,
    served_today: Sim.below(4),
  }

  Ship { galley, lots: lots.sorted_by(lot => lot.last_day) }
}

fn Ship.going_off_before(self, day: Int, item: Size) -> Int {
  @lots.filter(lot => lot.item == item and lot.last_day < day).sum(lot => lot.amount)
}

fn Ship.tables(self) -> Frozen<Galley> {
  var dated = copy @galley
  for item, edit stock in dated.stocks { stock.aboard = @going_off_before(keeps + 1, item) }
  dated.gone_off = List.filled_by(units.max_days, day => {
    List.filled_by(item_count, item => units.Total(@going_off_before(min(day, keeps), item)))
  })

  Frozen.of(dated)
}

// What the cook may have of each lot over so many days, or none if there isn't enough to drink.
fn Ship.free(self, days: Int) -> List<Int>? {
  var kept = @galley.stocks.map(stock => Int(stock.reserve)), free = @lots.map(lot => lot.amount)
  if days > max(@going_off_before(keeps + 1, 0) - kept[0], 0) { return none }

  kept[0] += max(days, @galley.drinking.days_to_go)
  for at, lot in reverse @lots {
    part = min(lot.amount, kept[lot.item])
    free[at] -= part
    kept[lot.item] -= part
  }

  free
}

// What's left once a meal is cooked at the sitting `at`, which is counted from today's breakfast.
fn Ship.after_cooking(self, free: [Int], meal: Size, at: Int) -> List<Int>? {
  var left = copy free, missing = @galley.needs[meal].map(need => Int(need))
  for position, lot in @lots {
    if lot.last_day < at / 3 { left[position] = 0 }
    part = min(left[position], missing[lot.item])
    left[position] -= part
    missing[lot.item] -= part
  }

  if missing.sum() == 0 { left } else { none }
}

fn Ship.usual_meal(self, at: Int) -> Size { @galley.usual[at / 3 % @galley.usual.size][at % 3] }

// The fewest swaps with which the stores support so many days, or none if they can't.
fn Ship.fewest_swaps(self, days: Int) -> Int? {
  var swaps_by_left = Map.of_pairs([(try @free(days), 0)])
  for at in @galley.served_today..3 * days {
    var next = Map<List<Int>, Int>()
    for left, swaps in swaps_by_left {
      for meal in @galley.options[at % 3] {
        after = @after_cooking(left, meal, at) else continue
        total = swaps + (if meal == @usual_meal(at) { 0 } else { 1 })
        next[after] = min(total, next.get(after) else total)
      }
    }

    swaps_by_left = next
  }

  swaps_by_left.values().min()
}

fn Ship.can_cook(self, meals: [Size], days: Int) -> Bool {
  var left = @free(days) else return false
  for slot, meal in meals {
    at = @galley.served_today + slot
    if not @galley.options[at % 3].has(meal) { return false }
    left = @after_cooking(left, meal, at) else return false
  }

  true
}

// How many of these meals are swaps, or none if they can't all be served.
fn Ship.swaps_in(self, meals: [Size], days: Int) -> Int? {
  if not @can_cook(meals, days) { return none }

  var swaps = 0
  for slot, meal in meals {
    if meal != @usual_meal(@galley.served_today + slot) { swaps += 1 }
  }

  swaps
}

test "with dates, the planner finds as many days and as few swaps as trying everything" (
  _seed: u64,
) {
  ship = draw_ship()
  expect_best_plan(
    ship.tables(),
    days => ship.fewest_swaps(days),
    (meals, days) => ship.swaps_in(meals, days),
  )
}

// The later day counts even if the meal is only standing in for another there.
fn Ship.expect_usual_meals_first(self, meals: [Size], days: Int) {
  expect @can_cook(meals, days)
  for slot, meal in meals {
    usual = @usual_meal(@galley.served_today + slot)
    for later in slot..meals.size by 3 {
      if meal == usual or meals[later] != usual { continue }

      var changed = copy meals
      changed.swap(slot, later)
      expect not @can_cook(changed, days)
    }
  }
}

fn Ship.without_dates(self) -> Ship {
  Ship { ..self, lots: @lots.map(lot => Lot { ..lot, last_day: keeps }) }
}

test "a stand-in only comes before its usual meal if they couldn't change places" (_seed: u64) {
  drawn = draw_ship()
  for ship in [drawn, drawn.without_dates()] {
    for found in [
      planner.forecast(ship.tables()),
      planner.forecast(ship.tables(), steps: sim.one_of([1, 3, 10])),
    ] {
      ship.expect_usual_meals_first(found.revised.meals, found.revised.days)
    }
  }
}

test "polishing any menu puts usual meals before stand-ins whose food keeps" (_seed: u64) {
  drawn = draw_ship()
  for ship in [drawn, drawn.without_dates()] {
    var chosen = Menu.new(ship.tables())
    for _ in 0..30 {
      over = if chosen.days == 0 { Int(ship.galley.served_today) } else { 0 }
      _ = chosen.add_day(ship.galley.options[over..].map(options => sim.one_of(options)))
    }

    ship.expect_usual_meals_first(polish.polished(chosen), chosen.days)
  }
}

test "a search that gives up never rules out days that the stores support" (_seed: u64) {
  ship = draw_ship()
  found = planner.forecast(ship.tables(), steps: sim.one_of([0, 3, 10, 30]))
  expect ship.fewest_swaps(found.at_most_days + 1) is none
  expect ship.fewest_swaps(found.complete_days) is not none
  expect ship.can_cook(found.revised.meals, found.revised.days)

  days = 1 + Sim.below(9)
  if servings.rules_out(ship.tables(), days, 1_000) { expect ship.fewest_swaps(days) is none }
}

// Each bit of `items` gives the ship all that it could use of one item, undated.
fn Ship.is_possible_with_plenty_of(self, days: Int, items: Int) -> Bool {
  var stocked = copy self
  for edit lot in stocked.lots {
    if lot.last_day == keeps and (items >> lot.item) & 1 == 1 { lot.amount += 1_000 }
  }

  stocked.fewest_swaps(days) is not none
}

test "more of what runs out first is needed for another day, if it's more that keeps" (_seed: u64) {
  ship = draw_ship()
  expect_true_shortage(ship.tables(), (days, items) => ship.is_possible_with_plenty_of(days, items))
}
