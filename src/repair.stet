// Makes some meals fit the stores by swapping one at a time. It can't show that they never will, as
// the search in servings.stet can, but among dozens of meals it finds a fit that the search misses.
//
// Each step takes an item that's overspent, and a slot whose meal uses it, and gives that slot the
// meal that overspends least. An item that stays overspent comes to count for more.
import random
import ./galley { Galley }
import ./units { Days }

// `meals` has one for each slot of so many days.
pub fn fitted(
  galley: Galley,
  days: Days,
  take meals: List<Size>,
  edit steps_left: Size,
) -> List<Size>? {
  var draft = Draft.new(galley, days, meals)
  var rng = random.new(0)  // The same records always give the same plan.
  while steps_left > 0 {
    steps_left -= 1
    item = copy (rng.choice(draft.overspent()) else return draft.meals)

    // Nothing is overspent unless some meal uses it, so this ends.
    var slot = rng.below(draft.meals.size)
    while galley.needs[draft.meals[slot]][item] == 0 { slot = rng.below(draft.meals.size) }

    if not draft.swap_for_least_harm(slot, galley.options[galley.sitting_of(slot)]) {
      draft.weights[item] += draft.first_weights[item]
    }
  }

  none
}

data Use { item: Size, amount: Int }

type Draft {
  meals: List<Size>,
  uses: List<List<Use>>,     // for each meal, just the items that it needs
  excess: List<Int>,         // for each item, what the meals take beyond its allowance
  first_weights: List<F64>,  // These put grams and pieces on one scale, that of a large serving.
  weights: List<F64>,
}

fn Draft.new(galley: Galley, days: Days, take meals: List<Size>) -> Draft {
  item_count = galley.stocks.size
  weights = List.filled_by(item_count, item => {
    1.0 / F64(max(galley.needs.map(needs => needs[item]).max() else 0, 1))
  })

  var draft = Draft {
    meals,
    uses: galley.needs.map(needs => {
      List
        .filled_by(item_count, item => Use { item, amount: needs[item] })
        .filter(each => each.amount > 0)
    }),
    excess: List.filled_by(item_count, item => -Int(galley.allowance(item, days))),
    first_weights: weights,
    weights,
  }

  for meal in meals { draft.count(meal, 1) }
  draft
}

fn Draft.count(edit self, meal: Size, servings: Int) {
  for each in @uses[meal] { @excess[each.item] += servings * each.amount }
}

fn Draft.overspent(self) -> List<Size> {
  var items = List<Size>()
  for item, excess in @excess {
    if excess > 0 { items.push(item) }
  }

  items
}

// Returns false if the slot's own meal does the least harm.
fn Draft.swap_for_least_harm(edit self, slot: Size, options: [Size]) -> Bool {
  was = @meals[slot]
  @count(was, -1)
  best = copy (options.min_by(meal => @harm(meal)) else panic("a sitting has its usual meals"))
  @count(best, 1)
  @meals[slot] = best
  best != was
}

// How much more would be overspent with another serving of this meal.
fn Draft.harm(self, meal: Size) -> F64 {
  var total = 0.0
  for each in @uses[meal] {
    excess = @excess[each.item]
    total += @weights[each.item] * F64(max(excess + each.amount, 0) - max(excess, 0))
  }

  total
}
