// Decides how often each meal is served at each sitting over so many days. Going one day at a time
// would burn the gas on an early dinner when later breakfasts can't do without it.
//
// The days on which food has just gone off split the crossing into periods. Serving a meal sooner
// never needs more of the stores, so each serving is only given the end of a period to come before.
import ./galley { Allowance, Galley, sittings_a_day }
import ./units { Days }
import ./whole_numbers { Limit, Variable }

// `ends` has the day after each period.
pub type Servings { ends: List<Days>, chosen: List<Chosen> }

data Chosen { choice: Choice, times: Size }

pub type Search = found(Servings) | impossible | gave_up

// Periods make a search's table larger, and each step slower. With more cells than `usual_cells` it
// gets fewer steps, and with more than `most_cells` it would get too few to be worth building.
const usual_cells = 100_000
const most_cells = 2_000_000

// Looks for any servings that the stores support.
pub fn any_for(galley: Galley, days: Days, steps: Size) -> Search {
  solve(galley, days, :first_found, steps)
}

// Looks for the servings that keep the most of the usual rotation.
pub fn fewest_swaps_for(galley: Galley, days: Days, steps: Size) -> Search {
  solve(galley, days, :fewest_swaps, steps)
}

// Where there are too many periods to search, this may still show that the stores don't support so
// many days. It tries all of them, then the last half, and so on, each as a single period.
pub fn rules_out(galley: Galley, days: Days, steps: Size) -> Bool {
  var last = days
  while last > 0 {
    if any_for(undated_from(galley, days - last), last, steps) is :impossible { return true }
    last /= 2
  }

  false
}

// The stores on a day, if nothing is cooked before it and nothing more goes off after it.
fn undated_from(galley: Galley, day: Days) -> Galley {
  var later = copy galley
  for item, edit stock in later.stocks { stock.aboard -= galley.lost_by(item, day) }
  later.gone_off = []
  if day > 0 { later.served_today = 0 }
  later
}

// The servings of one meal at one sitting before the day `until`, of which there may be up to
// `most`. Those that aren't swaps are in the period that ends there.
data Choice { sitting: Size, meal: Size, until: Days, most: Size, is_swap: Bool }

// What one serving takes of an allowance, if it comes as late as it may.
fn Choice.need(self, galley: Galley, allowance: Allowance) -> Size {
  if allowance.first_day < @until { galley.needs[@meal][allowance.item] } else { 0 }
}

// The day after each of the periods that some allowances split so many days into.
fn ends_of(allowances: [Allowance], days: Days) -> List<Days> {
  var ends = allowances.map(allowance => allowance.first_day).filter(day => day > 0)
  ends.dedup()
  ends.push(days)
  ends
}

fn end_after(ends: [Days], day: Size) -> Days { ends[ends.partition_point(end => end <= day)] }

// A stand-in only has to go by the dates of its own foods.
fn stand_ins(galley: Galley, days: Days, allowances: [Allowance]) -> List<Choice> {
  ends_by_meal =
    galley.needs.map(needs => ends_of(allowances.filter(each => needs[each.item] > 0), days))
  var choices = List<Choice>()
  for sitting, options in galley.options {
    for meal in options {
      for until in ends_by_meal[meal] {
        choices.push(Choice { sitting, meal, until, most: until, is_swap: true })
      }
    }
  }

  choices
}

fn usual_meals(galley: Galley, days: Days, ends: [Days]) -> List<Choice> {
  var times = Map<(Size, Size, Days), Int>()
  for slot in 0..galley.slot_count(days) {
    until = end_after(ends, galley.day_of(slot))
    times.increment((galley.sitting_of(slot), galley.usual_at(slot), until))
  }

  times.map(((sitting, meal, until), most) => Choice { sitting, meal, until, most, is_swap: false })
}

type Goal = first_found | fewest_swaps

// A swap costs 1. Strain only breaks ties: a whole menu's is at most 1 for each allowance, so at
// this weight it comes to less than the 0.01 that `least_saving` leaves for it.
fn Goal.cost(self, choice: Choice, its_strain: F64, allowance_count: Size) -> F64 {
  match self {
    :first_found => its_strain
    :fewest_swaps =>
      (if choice.is_swap { 1.0 } else { 0.0 }) + its_strain * 0.009 / F64(allowance_count)
  }
}

fn Goal.least_saving(self) -> F64 {
  match self {
    :first_found => F64.infinity()
    :fewest_swaps => 0.99
  }
}

fn solve(galley: Galley, days: Days, goal: Goal, steps: Size) -> Search {
  if not galley.can_drink_for(days) { return :impossible }

  allowances = galley.allowances(days)
  ends = ends_of(allowances, days)
  usual = if goal is :fewest_swaps { usual_meals(galley, days, ends) } else { [] }
  offered = usual + stand_ins(galley, days, allowances)
  cells = if ends.size == 1 {
    0
  } else {
    offered.size * (allowances.size + sittings_a_day * ends.size)
  }

  if cells > most_cells { return :gave_up }

  choices = offered.filter(choice => most_servings(galley, choice, allowances) > 0)
  variables = choices.map(choice => Variable {
    most: min(choice.most, most_servings(galley, choice, allowances)),
    cost: goal.cost(choice, strain(galley, choice, allowances), allowances.size),
  })

  limits = every_slot_filled(galley, days, choices)
    + each_meal_within(galley, days, allowances, choices)
    + each_period_within(galley, ends, choices)
    + each_item_within(galley, allowances, choices)

  its_steps = steps * usual_cells / max(cells, usual_cells)
  answer = whole_numbers.search(variables, limits, goal.least_saving(), its_steps)
  values = answer.values else return if answer.is_final { :impossible } else { :gave_up }

  chosen = List.filled_by(choices.size, at => Chosen { choice: choices[at], times: values[at] })
  :found(Servings { ends, chosen: chosen.filter(each => each.times > 0) })
}

// How many of the slots one choice could fill, if it had the stores to itself.
fn most_servings(galley: Galley, choice: Choice, allowances: [Allowance]) -> Size {
  var most = galley.slot_count(choice.until)
  for allowance in allowances {
    need = choice.need(galley, allowance)
    if need > 0 { most = min(most, allowance.amount / need) }
  }

  most
}

// The shares of the stores that one serving takes, added up. Preferring light meals leaves room to
// round the servings to whole numbers.
fn strain(galley: Galley, choice: Choice, allowances: [Allowance]) -> F64 {
  var total = 0.0
  for allowance in allowances {
    need = choice.need(galley, allowance)
    if need > 0 { total += F64(need) / F64(allowance.amount) }
  }

  total
}

// How many times a sitting comes before a day.
fn slots_at(galley: Galley, sitting: Size, until: Days) -> Size {
  if sitting < galley.served_today { max(until - 1, 0) } else { until }
}

fn every_slot_filled(galley: Galley, days: Days, choices: [Choice]) -> List<Limit> {
  List.filled_by(sittings_a_day, sitting => {
    slots = slots_at(galley, sitting, days)
    Limit {
      weights: counting(choices, choice => choice.sitting == sitting),
      least: slots,
      most: slots,
    }
  })
}

// The items' limits imply these, but these give the search each meal's total to make whole.
fn each_meal_within(
  galley: Galley,
  days: Days,
  allowances: [Allowance],
  choices: [Choice],
) -> List<Limit> {
  from_today = allowances[..galley.stocks.size]
  limits = List.filled_by(galley.needs.size, meal => {
    whenever = Choice { sitting: 0, meal, until: days, most: days, is_swap: true }
    Limit {
      weights: counting(choices, choice => choice.meal == meal),
      most: most_servings(galley, whenever, from_today),
    }
  })

  limits.filter(limit => limit.weights.sum() > 1)
}

// No more servings have to come before the end of a period than there are slots for.
fn each_period_within(galley: Galley, ends: [Days], choices: [Choice]) -> List<Limit> {
  var limits = List<Limit>()
  for end in ends[..ends.size - 1] {
    for sitting in 0..sittings_a_day {
      if not choices.any(
        choice => choice.is_swap and choice.sitting == sitting and choice.until == end
      ) {
        continue
      }

      limits.push(Limit {
        weights: counting(choices, choice => choice.sitting == sitting and choice.until <= end),
        most: slots_at(galley, sitting, end),
      })
    }
  }

  limits
}

fn each_item_within(galley: Galley, allowances: [Allowance], choices: [Choice]) -> List<Limit> {
  limits = allowances.map(allowance => Limit {
    weights: choices.map(choice => choice.need(galley, allowance)),
    most: allowance.amount,
  })

  limits.filter(limit => limit.weights.any(weight => weight > 0))
}

fn counting(choices: [Choice], is_counted: fn(Choice) -> Bool) -> List<Size> {
  choices.map(choice => Size(if is_counted(choice) { 1 } else { 0 }))
}

// Gives each slot a meal. The usual meals keep their earliest slots in each period, so that a ship
// which arrives early has gone without as little as it can. The stand-ins take turns in the rest.
pub fn Servings.lay_out(self, galley: Galley, days: Days) -> List<Size> {
  var unplaced = copy @chosen, kept = List<Size?>()
  for slot in 0..galley.slot_count(days) {
    (sitting, usual) = (galley.sitting_of(slot), galley.usual_at(slot))
    until = end_after(@ends, galley.day_of(slot))
    found = unplaced.find_where(each => {
      each.choice.sitting == sitting and each.choice.meal == usual and each.choice.until == until
    })

    kept.push(found.map(at => place(edit unplaced, at)))
  }

  var meals = List<Size>(), last_served = List.filled(galley.needs.size, -1)
  for slot, usual in kept {
    meal = usual else {
      sitting = galley.sitting_of(slot)
      full_until = first_full_end(galley, slot, kept, unplaced)
      at = unplaced.find_min_by(each => {
        may_come = each.choice.sitting == sitting and each.choice.until <= full_until
        (not may_come, last_served[each.choice.meal])
      }) else panic("each sitting has as many servings as slots")

      place(edit unplaced, at)
    }

    last_served[meal] = slot
    meals.push(meal)
  }

  meals
}

// Takes one serving off the list, and returns its meal.
fn place(edit unplaced: List<Chosen>, at: Size) -> Size {
  meal = copy unplaced[at].choice.meal
  unplaced[at].times -= 1
  if unplaced[at].times == 0 { _ = unplaced.remove(at) }
  meal
}

// The first day before which stand-ins have to fill every free slot of a sitting, from this one on.
// One that can wait any longer mustn't take this slot.
fn first_full_end(galley: Galley, slot: Size, kept: [Size?], unplaced: [Chosen]) -> Size {
  var due = List.filled(units.max_days + 1, 0), spare = 0
  for each in unplaced {
    if each.choice.sitting == galley.sitting_of(slot) { due[each.choice.until] += each.times }
  }

  for later in slot..kept.size by sittings_a_day {
    end = galley.day_of(later) + 1
    spare += (if kept[later] is none { 1 } else { 0 }) - due[end]
    if spare == 0 { return end }
  }

  panic("each sitting has as many servings as slots")
}
