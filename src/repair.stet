// Makes some meals fit the stores by swapping one at a time. It can't show that they never will, as
// the search in servings.stet can, but among dozens of meals it finds a fit that the search misses.
//
// Each step takes an allowance that's overspent, and a slot whose meal draws on it, and gives that
// slot the meal that overspends least. An item that stays overspent comes to count for more.
import random
import ./galley { Allowance, Galley }
import ./units { Days }

// A step looks at every allowance, so with very many dates it counts as several.
const allowances_per_step = 2_000

// `meals` has one for each slot of so many days.
pub fn fitted(
  galley: Galley,
  days: Days,
  take meals: List<Size>,
  edit steps_left: Size,
) -> List<Size>? {
  var draft = Draft.new(galley, days, meals)
  var rng = random.new(0)  // The same records always give the same plan.
  step_cost = 1 + draft.allowances.size / allowances_per_step
  while steps_left >= step_cost {
    steps_left -= step_cost
    broken = draft.allowances[rng.choice(draft.overspent()) else return draft.meals]
    (item, first) = (broken.item, galley.slot_count(broken.first_day))

    // Nothing is overspent unless some meal uses it, so this ends.
    var slot = first + rng.below(draft.meals.size - first)
    while galley.needs[draft.meals[slot]][item] == 0 {
      slot = first + rng.below(draft.meals.size - first)
    }

    if not draft.swap_for_least_harm(galley, slot) {
      draft.weights[item] += draft.first_weights[item]
    }
  }

  none
}

data Use { item: Size, amount: Int }

type Draft {
  meals: List<Size>,
  uses: List<List<Use>>,  // for each meal, just the items that it needs
  allowances: List<Allowance>,
  of_item: List<List<Size>>,  // for each item, the positions of its allowances
  excess: List<Int>,          // for each allowance, what the meals take beyond it
  first_weights: List<F64>,   // These put grams and pieces on one scale, that of a large serving.
  weights: List<F64>,
}

fn Draft.new(galley: Galley, days: Days, take meals: List<Size>) -> Draft {
  item_count = galley.stocks.size
  weights = List.filled_by(item_count, item => 1.0 / F64(max(galley.largest_need(item), 1)))
  allowances = galley.allowances(days)
  var of_item = List.filled(item_count, List<Size>())
  for at, allowance in allowances { of_item[allowance.item].push(at) }

  var draft = Draft {
    meals,
    uses: galley.needs.map(needs => {
      List
        .filled_by(item_count, item => Use { item, amount: needs[item] })
        .filter(each => each.amount > 0)
    }),
    allowances,
    of_item,
    excess: allowances.map(allowance => -Int(allowance.amount)),
    first_weights: weights,
    weights,
  }

  for slot, meal in meals { draft.count(meal, galley.day_of(slot), 1) }
  draft
}

fn Draft.count(edit self, meal: Size, day: Size, servings: Int) {
  for each in @uses[meal] {
    for at in @of_item[each.item] {
      if @allowances[at].first_day <= day { @excess[at] += servings * each.amount }
    }
  }
}

fn Draft.overspent(self) -> List<Size> {
  var positions = List<Size>()
  for at, excess in @excess {
    if excess > 0 { positions.push(at) }
  }

  positions
}

// Returns false if the slot's own meal does the least harm.
fn Draft.swap_for_least_harm(edit self, galley: Galley, slot: Size) -> Bool {
  (was, day) = (@meals[slot], galley.day_of(slot))
  @count(was, day, -1)
  excesses = @excesses_on(day)
  best = copy (galley.options[galley.sitting_of(slot)].min_by(meal => @harm(meal, excesses))
    else panic("a sitting has its usual meals"))
  @count(best, day, 1)
  @meals[slot] = best
  best != was
}

// For each item, the worst excess of the allowances that a meal on this day would draw on.
fn Draft.excesses_on(self, day: Size) -> List<Int> {
  var worst = copy @excess[..@of_item.size]
  for at in worst.size..@allowances.size {
    allowance = @allowances[at]
    if allowance.first_day > day { break }
    worst[allowance.item] = max(worst[allowance.item], @excess[at])
  }

  worst
}

// How much more would be overspent with another serving of this meal.
fn Draft.harm(self, meal: Size, excesses: [Int]) -> F64 {
  var total = 0.0
  for each in @uses[meal] {
    excess = excesses[each.item]
    total += @weights[each.item] * F64(max(excess + each.amount, 0) - max(excess, 0))
  }

  total
}
