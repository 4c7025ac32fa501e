// Sets the planner against a model that tries every meal in every slot, on small ships with no
// dates. The model is written from the rules in NOTES.md and README.md, and calls nothing of the
// planner's.
import sim { Sim }
import ./galley { Galley }
import ./small_ships {
  draw_options, draw_rotation, expect_best_plan, expect_true_shortage, item_count, meal_count,
}
import ./supply { Drinking, Stock }

// The items are water, gas and one food.
fn draw_ship() -> Galley {
  usual = draw_rotation()
  Galley {
    stocks: List.filled_by(item_count, item => {
      Stock { aboard: Sim.below(if item == 0 { 50 } else { 30 }), reserve: Sim.below(4) }
    }),
    drinking: Drinking {
      people: 2,
      ml_per_person: 2,
      drawn_today: Sim.below(6),
      days_to_go: 1 + Sim.below(6),
    },
    needs: List.filled_by(meal_count, _ => [Sim.below(4), Sim.below(5), 1 + Sim.below(3)]),
    options: draw_options(usual),
    usual,
    served_today: Sim.below(4),
  }
}

fn to_drink(ship: Galley, days: Int) -> Int {
  ration = ship.drinking.people * ship.drinking.ml_per_person
  var total = 0
  for day in 0..days {
    total += if day == 0 { max(ration - ship.drinking.drawn_today, 0) } else { ration }
  }

  total
}

fn is_supported(ship: Galley, days: Int, used: [Int; 3]) -> Bool {
  [water, gas, food] = ship.stocks.map(stock => max(stock.aboard - stock.reserve, 0))
    else panic("there are three items")
  leaves_drink = used[0] == 0 or used[0] + to_drink(ship, ship.drinking.days_to_go) <= water
  leaves_drink and used[0] + to_drink(ship, days) <= water and used[1] <= gas and used[2] <= food
}

fn with_meal(ship: Galley, used: [Int; 3], meal: Size) -> [Int; 3] {
  needs = ship.needs[meal]
  [used[0] + needs[0], used[1] + needs[1], used[2] + needs[2]]
}

// The fewest swaps with which the stores support so many days, or none if they can't.
fn fewest_swaps(ship: Galley, days: Int) -> Int? {
  if not is_supported(ship, days, [0, 0, 0]) { return none }

  var swaps_by_use = Map.of_pairs([([0, 0, 0], 0)])
  for at in ship.served_today..3 * days {
    var next = Map<[Int; 3], Int>()
    for used, swaps in swaps_by_use {
      for meal in ship.options[at % 3] {
        after = with_meal(ship, used, meal)
        if not is_supported(ship, days, after) { continue }

        total = swaps + (if meal == usual_meal(ship, at) { 0 } else { 1 })
        next[after] = min(total, next.get(after) else total)
      }
    }

    swaps_by_use = next
  }

  swaps_by_use.values().min()
}

fn usual_meal(ship: Galley, at: Int) -> Size { ship.usual[at / 3 % ship.usual.size][at % 3] }

// How many of these meals are swaps, or none if they can't all be served.
fn swaps_in(ship: Galley, meals: [Size], days: Int) -> Int? {
  var used = [0, 0, 0], swaps = 0
  for slot, meal in meals {
    at = ship.served_today + slot
    if not ship.options[at % 3].has(meal) { return none }
    used = with_meal(ship, used, meal)
    if meal != usual_meal(ship, at) { swaps += 1 }
  }

  if is_supported(ship, days, used) { swaps } else { none }
}

test "with no dates, the planner finds as many days and as few swaps as trying everything" (
  _seed: u64,
) {
  ship = draw_ship()
  expect_best_plan(
    Frozen.of(ship),
    days => fewest_swaps(ship, days),
    (meals, days) => swaps_in(ship, meals, days),
  )
}

// Each bit of `items` gives the ship all that it could use of one item.
fn is_possible_with_plenty_of(ship: Galley, days: Int, items: Int) -> Bool {
  var stocked = copy ship
  for item, edit stock in stocked.stocks {
    if (items >> item) & 1 == 1 { stock.aboard += 1_000 }
  }

  fewest_swaps(stocked, days) is not none
}

test "more of what runs out first gives another day, and by itself if any one item would" (
  _seed: u64,
) {
  ship = draw_ship()
  expect_true_shortage(
    Frozen.of(ship),
    (days, items) => is_possible_with_plenty_of(ship, days, items),
  )
}
