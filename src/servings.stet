// Decides how often each meal is served at each sitting over so many days. Going one day at a time
// would burn the gas on an early dinner when later breakfasts can't do without it.
import ./galley { Galley, sittings_a_day }
import ./units { Days }
import ./whole_numbers { Limit, Variable }

// `times[sitting][meal]`
pub data Servings { times: List<List<Size>> }

pub type Search = found(Servings) | impossible | gave_up

// Looks for any servings that the stores support.
pub fn any_for(galley: Galley, days: Days, steps: Size) -> Search {
  solve(galley, days, stand_ins(galley, days), :first_found, steps)
}

// Looks for the servings that keep the most of the usual rotation.
pub fn fewest_swaps_for(galley: Galley, days: Days, steps: Size) -> Search {
  solve(galley, days, usual_meals(galley, days) + stand_ins(galley, days), :fewest_swaps, steps)
}

// The servings of one meal at one sitting, of which there may be up to `most`.
data Choice { sitting: Size, meal: Size, most: Size, is_swap: Bool }

fn stand_ins(galley: Galley, days: Days) -> List<Choice> {
  var choices = List<Choice>()
  for sitting, options in galley.options {
    for meal in options {
      choices.push(Choice { sitting, meal, most: days, is_swap: true })
    }
  }

  choices
}

fn usual_meals(galley: Galley, days: Days) -> List<Choice> {
  var times = Map<(Size, Size), Int>()
  for slot in 0..galley.slot_count(days) {
    times.increment((galley.sitting_of(slot), galley.usual_at(slot)))
  }

  times.map(((sitting, meal), most) => Choice { sitting, meal, most, is_swap: false })
}

type Goal = first_found | fewest_swaps

// A swap costs 1. Strain only breaks ties: a whole menu's is at most 1 for each item, so at this
// weight it comes to less than the 0.01 that `least_saving` leaves for it.
fn Goal.cost(self, choice: Choice, its_strain: F64, item_count: Size) -> F64 {
  match self {
    :first_found => its_strain
    :fewest_swaps => (if choice.is_swap { 1.0 } else { 0.0 }) + its_strain * 0.009 / F64(item_count)
  }
}

fn Goal.least_saving(self) -> F64 {
  match self {
    :first_found => F64.infinity()
    :fewest_swaps => 0.99
  }
}

fn solve(galley: Galley, days: Days, offered: [Choice], goal: Goal, steps: Size) -> Search {
  if not galley.can_drink_for(days) { return :impossible }

  allowances = List.filled_by(galley.stocks.size, item => Size(galley.allowance(item, days)))
  most_by_meal =
    galley.needs.map(needs => most_servings(needs, allowances, galley.slot_count(days)))
  choices = offered.filter(choice => most_by_meal[choice.meal] > 0)
  variables = choices.map(choice => Variable {
    most: min(choice.most, most_by_meal[choice.meal]),
    cost: goal.cost(choice, strain(galley.needs[choice.meal], allowances), allowances.size),
  })

  limits = every_slot_filled(galley, days, choices)
    + each_meal_within(most_by_meal, choices)
    + each_item_within(galley, allowances, choices)

  answer = whole_numbers.search(variables, limits, goal.least_saving(), steps)
  values = answer.values else return if answer.is_final { :impossible } else { :gave_up }

  var servings = Servings.none_yet(galley)
  for at, choice in choices { servings.times[choice.sitting][choice.meal] += values[at] }
  :found(servings)
}

fn Servings.none_yet(galley: Galley) -> Servings {
  Servings { times: List.filled(sittings_a_day, List.filled(galley.needs.size, Size(0))) }
}

// How many of the slots one meal could fill, if it had the stores to itself.
fn most_servings(needs: [units.Total], allowances: [Size], slots: Size) -> Size {
  var most = slots
  for item, need in needs {
    if need > 0 { most = min(most, allowances[item] / need) }
  }

  most
}

// The shares of the stores that one serving takes, added up. Preferring light meals leaves room to
// round the servings to whole numbers.
fn strain(needs: [units.Total], allowances: [Size]) -> F64 {
  var total = 0.0
  for item, need in needs {
    if need > 0 { total += F64(need) / F64(allowances[item]) }
  }

  total
}

fn every_slot_filled(galley: Galley, days: Days, choices: [Choice]) -> List<Limit> {
  List.filled_by(sittings_a_day, sitting => {
    slots = if sitting < galley.served_today { max(days - 1, 0) } else { days }
    Limit {
      weights: counting(choices, choice => choice.sitting == sitting),
      least: slots,
      most: slots,
    }
  })
}

// The items' limits imply these, but these give the search each meal's total to make whole.
fn each_meal_within(most_by_meal: [Size], choices: [Choice]) -> List<Limit> {
  limits = List.filled_by(most_by_meal.size, meal => {
    Limit { weights: counting(choices, choice => choice.meal == meal), most: most_by_meal[meal] }
  })

  limits.filter(limit => limit.weights.sum() > 1)
}

fn each_item_within(galley: Galley, allowances: [Size], choices: [Choice]) -> List<Limit> {
  limits = List.filled_by(allowances.size, item => {
    Limit {
      weights: choices.map(choice => Size(galley.needs[choice.meal][item])),
      most: allowances[item],
    }
  })

  limits.filter(limit => limit.weights.any(weight => weight > 0))
}

fn counting(choices: [Choice], is_counted: fn(Choice) -> Bool) -> List<Size> {
  choices.map(choice => Size(if is_counted(choice) { 1 } else { 0 }))
}

// Gives each slot a meal. The usual meals keep their earliest slots, so that a ship which arrives
// early has gone without as little as it can. The stand-ins take turns in the rest.
pub fn Servings.lay_out(self, galley: Galley, days: Days) -> List<Size> {
  var unplaced = copy @times, kept = List<Size?>()
  for slot in 0..galley.slot_count(days) {
    usual = galley.usual_at(slot)
    edit times = unplaced[galley.sitting_of(slot)][usual]
    kept.push(if times > 0 { usual } else { none })
    if times > 0 { times -= 1 }
  }

  var meals = List<Size>(), last_served = List.filled(galley.needs.size, -1)
  for slot, usual in kept {
    sitting = galley.sitting_of(slot)
    meal = usual else {
      stand_in = galley.options[sitting]
          .filter(each => unplaced[sitting][each] > 0)
          .min_by(each => last_served[each])
        else panic("each sitting has as many servings as slots")
      unplaced[sitting][stand_in] -= 1
      stand_in
    }

    last_served[meal] = slot
    meals.push(meal)
  }

  meals
}
