// Decides how often each meal is served at each sitting over so many days. Going one day at a time
// would burn the gas on an early dinner when later breakfasts can't do without it.
//
// The days on which food has just gone off split the crossing into periods. Serving a meal sooner
// never needs more of the stores, so each serving is only given the end of a period to come before.
// layout.stet gives it a day.
import ./galley { Allowance, Galley, sittings_a_day }
import ./units { Days }
import ./whole_numbers { Limit, Variable }

// `ends` has the day after each period.
pub data Servings { ends: List<Days>, chosen: List<Chosen> }

pub data Chosen { choice: Choice, times: Size }

pub type Search = found(Servings) | impossible | gave_up

// Periods make a search's table larger, and each step slower. With more cells than `usual_cells` it
// gets fewer steps, and with more than `most_cells` it would get too few to be worth building.
const usual_cells = 100_000
const most_cells = 2_000_000

// Looks for any servings that the stores support.
pub fn any_for(galley: Galley, days: Days, steps: Size) -> Search {
  solve(galley, days, :first_found, steps)
}

// Looks for the servings that keep the most of the usual rotation.
pub fn fewest_swaps_for(galley: Galley, days: Days, steps: Size) -> Search {
  solve(galley, days, :fewest_swaps, steps)
}

// Where there are too many periods to search, this may still show that the stores don't support so
// many days. It tries all of them, then the last half, and so on, each as a single period.
pub fn rules_out(galley: Galley, days: Days, steps: Size) -> Bool {
  var last = days
  while last > 0 {
    if any_for(undated_from(galley, days - last), last, steps) is :impossible { return true }
    last /= 2
  }

  false
}

// The stores on a day, if nothing is cooked before it and nothing more goes off after it.
fn undated_from(galley: Galley, day: Days) -> Galley {
  var later = copy galley
  for item, edit stock in later.stocks { stock.aboard -= galley.lost_by(item, day) }
  later.gone_off = []
  if day > 0 { later.served_today = 0 }
  later
}

// The servings of one meal at one sitting before the day `until`, of which there may be up to
// `most`. Those that aren't swaps are in the period that ends there.
pub data Choice { sitting: Size, meal: Size, until: Days, most: Size, is_swap: Bool }

// What one serving takes of an allowance, if it comes as late as it may.
fn Choice.need(self, galley: Galley, allowance: Allowance) -> Size {
  if allowance.first_day < @until { galley.needs[@meal][allowance.item] } else { 0 }
}

// The day after each of the periods that some allowances split so many days into.
fn ends_of(allowances: [Allowance], days: Days) -> List<Days> {
  var ends = allowances.map(allowance => allowance.first_day).filter(day => day > 0)
  ends.dedup()
  ends.push(days)
  ends
}

// The end of the period that a day is in.
pub fn end_after(ends: [Days], day: Size) -> Days { ends[ends.partition_point(end => end <= day)] }

// A stand-in only has to go by the dates of its own foods.
fn stand_in_choices(galley: Galley, days: Days, allowances: [Allowance]) -> List<Choice> {
  ends_by_meal =
    galley.needs.map(needs => ends_of(allowances.filter(each => needs[each.item] > 0), days))
  var choices = List<Choice>()
  for sitting, options in galley.options {
    for meal in options {
      for until in ends_by_meal[meal] {
        choices.push(Choice { sitting, meal, until, most: until, is_swap: true })
      }
    }
  }

  choices
}

fn usual_choices(galley: Galley, days: Days, ends: [Days]) -> List<Choice> {
  var times = Map<(Size, Size, Days), Int>()
  for slot in 0..galley.slot_count(days) {
    until = end_after(ends, galley.day_of(slot))
    times.increment((galley.sitting_of(slot), galley.usual_at(slot), until))
  }

  times.map(((sitting, meal, until), most) => Choice { sitting, meal, until, most, is_swap: false })
}

type Goal = first_found | fewest_swaps

// A swap costs 1. Strain only breaks ties: a whole menu's is at most 1 for each allowance, so at
// this weight it comes to less than the 0.01 that `least_saving` leaves for it.
fn Goal.cost(self, choice: Choice, its_strain: F64, allowance_count: Size) -> F64 {
  match self {
    :first_found => its_strain
    :fewest_swaps =>
      (if choice.is_swap { 1.0 } else { 0.0 }) + its_strain * 0.009 / F64(allowance_count)
  }
}

fn Goal.least_saving(self) -> F64 {
  match self {
    :first_found => F64.infinity()
    :fewest_swaps => 0.99
  }
}

fn solve(galley: Galley, days: Days, goal: Goal, steps: Size) -> Search {
  if not galley.can_drink_for(days) { return :impossible }

  allowances = galley.allowances(days)
  ends = ends_of(allowances, days)
  usual = if goal is :fewest_swaps { usual_choices(galley, days, ends) } else { [] }
  offered = usual + stand_in_choices(galley, days, allowances)
  its_steps = steps_for_table(offered.size, allowances.size, ends.size, steps) else return :gave_up

  choices = offered.filter(choice => most_servings(galley, choice, allowances) > 0)
  variables = choices.map(choice => Variable {
    most: min(choice.most, most_servings(galley, choice, allowances)),
    cost: goal.cost(choice, strain(galley, choice, allowances), allowances.size),
  })

  limits = every_slot_filled(galley, days, choices)
    + each_meal_within(galley, days, allowances, choices)
    + each_period_within(galley, ends, choices)
    + each_item_within(galley, allowances, choices)

  answer = whole_numbers.search(variables, limits, goal.least_saving(), its_steps)
  values = answer.values else return if answer.is_final { :impossible } else { :gave_up }

  chosen = List.filled_by(choices.size, at => Chosen { choice: choices[at], times: values[at] })
  :found(Servings { ends, chosen: chosen.filter(each => each.times > 0) })
}

// How many steps a search with so large a table gets, or none if it isn't worth building. With one
// period, as on a ship with no dates, the limits on meals and items keep the table small enough,
// and cutting its steps would only lose a large ship some days.
fn steps_for_table(choice_count: Size, allowance_count: Size, periods: Size, steps: Size) -> Size? {
  if periods == 1 { return steps }

  cells = choice_count * (allowance_count + sittings_a_day * periods)
  if cells > most_cells { none } else { steps * usual_cells / max(cells, usual_cells) }
}

// How many of the slots one choice could fill, if it had the stores to itself.
fn most_servings(galley: Galley, choice: Choice, allowances: [Allowance]) -> Size {
  var most = galley.slot_count(choice.until)
  for allowance in allowances {
    need = choice.need(galley, allowance)
    if need > 0 { most = min(most, allowance.amount / need) }
  }

  most
}

// The shares of the stores that one serving takes, added up. Preferring light meals leaves room to
// round the servings to whole numbers.
fn strain(galley: Galley, choice: Choice, allowances: [Allowance]) -> F64 {
  var total = 0.0
  for allowance in allowances {
    need = choice.need(galley, allowance)
    if need > 0 { total += F64(need) / F64(allowance.amount) }
  }

  total
}

// How many times a sitting comes before a day.
fn slots_at(galley: Galley, sitting: Size, until: Days) -> Size {
  if sitting < galley.served_today { max(until - 1, 0) } else { until }
}

fn every_slot_filled(galley: Galley, days: Days, choices: [Choice]) -> List<Limit> {
  List.filled_by(sittings_a_day, sitting => {
    slots = slots_at(galley, sitting, days)
    Limit {
      weights: counting(choices, choice => choice.sitting == sitting),
      least: slots,
      most: slots,
    }
  })
}

// The items' limits imply these, but these give the search each meal's total to make whole.
fn each_meal_within(
  galley: Galley,
  days: Days,
  allowances: [Allowance],
  choices: [Choice],
) -> List<Limit> {
  from_today = allowances[..galley.stocks.size]
  limits = List.filled_by(galley.needs.size, meal => {
    whenever = Choice { sitting: 0, meal, until: days, most: days, is_swap: true }
    Limit {
      weights: counting(choices, choice => choice.meal == meal),
      most: most_servings(galley, whenever, from_today),
    }
  })

  limits.filter(limit => limit.weights.sum() > 1)
}

// No more servings have to come before the end of a period than there are slots for.
fn each_period_within(galley: Galley, ends: [Days], choices: [Choice]) -> List<Limit> {
  var limits = List<Limit>()
  for end in ends[..ends.size - 1] {
    for sitting in 0..sittings_a_day {
      if not choices.any(
        choice => choice.is_swap and choice.sitting == sitting and choice.until == end
      ) {
        continue
      }

      limits.push(Limit {
        weights: counting(choices, choice => choice.sitting == sitting and choice.until <= end),
        most: slots_at(galley, sitting, end),
      })
    }
  }

  limits
}

fn each_item_within(galley: Galley, allowances: [Allowance], choices: [Choice]) -> List<Limit> {
  limits = allowances.map(allowance => Limit {
    weights: choices.map(choice => choice.need(galley, allowance)),
    most: allowance.amount,
  })

  limits.filter(limit => limit.weights.any(weight => weight > 0))
}

fn counting(choices: [Choice], is_counted: fn(Choice) -> Bool) -> List<Size> {
  choices.map(choice => Size(if is_counted(choice) { 1 } else { 0 }))
}
