// Sets the planner against a model that tries every meal in every slot, on small ships. The model
// is written from the rules in NOTES.md, and calls nothing of the planner's.
import sim { Sim }
import ./galley { Galley }
import ./planner
import ./supply { Drinking, Stock }

const item_count = 3  // water, gas and one food
const meal_count = 4

// Sim.below spreads its choices more evenly than a test's parameters do.
fn draw_ship() -> Galley {
  usual = List.filled_by(1 + Sim.below(2), _ => [draw_meal(), draw_meal(), draw_meal()])
  Galley {
    stocks: List.filled_by(item_count, item => {
      Stock { aboard: Sim.below(if item == 0 { 50 } else { 30 }), reserve: Sim.below(4) }
    }),
    drinking: Drinking {
      people: 2,
      ml_per_person: 2,
      drawn_today: Sim.below(6),
      days_to_go: 1 + Sim.below(6),
    },
    needs: List.filled_by(meal_count, _ => [Sim.below(4), Sim.below(5), 1 + Sim.below(3)]),
    options: [draw_options(usual, 0), draw_options(usual, 1), draw_options(usual, 2)],
    usual,
    served_today: Sim.below(4),
  }
}

fn draw_meal() -> Size { Sim.below(meal_count) }

fn draw_options(usual: [[Size; 3]], sitting: Size) -> List<Size> {
  all = List.filled_by(meal_count, meal => Size(meal))
  all.filter(meal => usual.any(day => day[sitting] == meal) or Sim.below(3) > 0)
}

fn to_drink(ship: Galley, days: Int) -> Int {
  ration = ship.drinking.people * ship.drinking.ml_per_person
  var total = 0
  for day in 0..days {
    total += if day == 0 { max(ration - ship.drinking.drawn_today, 0) } else { ration }
  }

  total
}

fn is_supported(ship: Galley, days: Int, used: [Int; 3]) -> Bool {
  [water, gas, food] = ship.stocks.map(stock => max(stock.aboard - stock.reserve, 0))
    else panic("there are three items")
  leaves_drink = used[0] == 0 or used[0] + to_drink(ship, ship.drinking.days_to_go) <= water
  leaves_drink and used[0] + to_drink(ship, days) <= water and used[1] <= gas and used[2] <= food
}

fn with_meal(ship: Galley, used: [Int; 3], meal: Size) -> [Int; 3] {
  needs = ship.needs[meal]
  [used[0] + needs[0], used[1] + needs[1], used[2] + needs[2]]
}

// The fewest swaps with which the stores support so many days, or none if they can't.
fn fewest_swaps(ship: Galley, days: Int) -> Int? {
  if not is_supported(ship, days, [0, 0, 0]) { return none }

  var swaps_by_use = Map.of_pairs([([0, 0, 0], 0)])
  for at in ship.served_today..3 * days {
    var next = Map<[Int; 3], Int>()
    for used, swaps in swaps_by_use {
      for meal in ship.options[at % 3] {
        after = with_meal(ship, used, meal)
        if not is_supported(ship, days, after) { continue }

        total = swaps + (if meal == usual_meal(ship, at) { 0 } else { 1 })
        next[after] = min(total, next.get(after) else total)
      }
    }

    swaps_by_use = next
  }

  swaps_by_use.values().min()
}

fn usual_meal(ship: Galley, at: Int) -> Size { ship.usual[at / 3 % ship.usual.size][at % 3] }

test "the planner finds as many days, and as few swaps, as trying everything does" (_seed: u64) {
  ship = draw_ship()
  found = planner.forecast(Frozen.of(ship))
  days = found.complete_days
  expect fewest_swaps(ship, days) is not none and fewest_swaps(ship, days + 1) is none
  expect found.at_most_days == days
  expect fewest_swaps(ship, found.usual_days) == 0 and fewest_swaps(ship, found.usual_days + 1) != 0

  listed = found.revised
  expect listed.days == min(days, ship.drinking.days_to_go)

  var used = [0, 0, 0], swaps = 0
  for slot, meal in listed.meals {
    expect ship.options[(ship.served_today + slot) % 3].has(meal)
    used = with_meal(ship, used, meal)
    if meal != usual_meal(ship, ship.served_today + slot) { swaps += 1 }
  }

  expect is_supported(ship, listed.days, used) and fewest_swaps(ship, listed.days) == swaps
}

// Each bit of `items` gives the ship all that it could use of one item.
fn is_possible_with_plenty_of(ship: Galley, days: Int, items: Int) -> Bool {
  var stocked = copy ship
  for item, edit stock in stocked.stocks {
    if (items >> item) & 1 == 1 { stock.aboard += 1_000 }
  }

  fewest_swaps(stocked, days) is not none
}

test "more of what runs out first gives another day, and by itself if any one item would" (
  _seed: u64,
) {
  ship = draw_ship()
  found = planner.forecast(Frozen.of(ship))
  named = found.runs_out else panic("these stores don't last a year")
  days = found.complete_days + 1
  expect List.filled_by(1 << item_count, items => items).any(others => {
    not is_possible_with_plenty_of(ship, days, others)
      and is_possible_with_plenty_of(ship, days, others | (1 << named))
  })

  alone = List.filled_by(item_count, item => is_possible_with_plenty_of(ship, days, 1 << item))
  expect alone[named] or not alone.has(true)
}
