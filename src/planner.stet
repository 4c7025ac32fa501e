// Chooses the meals. Nothing here has to be trusted, since a Menu refuses a day that breaks a rule.
import ./galley { Galley, water }
import ./layout
import ./menu { Menu }
import ./polish
import ./repair
import ./servings
import ./shortage { Lack }
import ./units { Days, max_days }

// How long one search may go on. It's counted in steps, so the same records give the same plan.
const search_steps = 10_000
const repairs_per_step = 20  // A repair's steps are much cheaper.

pub data Forecast {
  complete_days: Days,  // the most that the stores support, swapping meals freely from today
  at_most_days: Days,   // the same, unless a search gave up before it could rule out more
  usual_days: Days,     // how many they support with no swap at all
  runs_out: Size?,      // the item that ends the complete days, unless they fill the year
  revised: Menu,        // what to cook until the latest arrival, or for as long as there is
}

pub fn forecast(galley: Frozen<Galley>, steps: Size = search_steps) -> Forecast {
  // Some Menu for these very stores has as many days as each count says.
  claim any menu: Menu { menu.galley == galley and menu.days == result.complete_days }
  claim any menu: Menu { menu.galley == galley and menu.days == result.usual_days }

  claim result.revised.galley == galley
  claim result.revised.days == min(result.complete_days, galley.drinking.days_to_go)

  usual = supported_part(galley, galley.usual_meals(max_days), max_days)

  var longest = copy usual
  extend(edit longest)  // This much is sure, even if every search gives up.
  at_most_days = stretch(edit longest, steps)
  lengthen_by_repair(edit longest, at_most_days, steps * repairs_per_step)
  extend(edit longest)

  runs_out = what_ends(longest, steps)
  revised = revise(usual, longest, steps)
  Forecast { complete_days: longest.days, at_most_days, usual_days: usual.days, runs_out, revised }
}

// The longest menu may go without more than it needs to, if the ship will arrive before it ends.
fn revise(usual: Menu, longest: Menu, steps: Size) -> Menu {
  claim result.galley == longest.galley
  claim result.days == min(longest.days, longest.galley.drinking.days_to_go)

  galley = longest.galley
  days = min(longest.days, galley.drinking.days_to_go)
  if usual.days >= days { return menu_of(galley, usual.meals, days) }

  var repairs_left: Size = steps * repairs_per_step
  meals = match servings.fewest_swaps_for(galley, days, steps) {
    :found(found) => layout.meals_for(found, galley, days)
    :impossible | :gave_up =>
      repair.fitted(galley, days, galley.usual_meals(days), edit repairs_left) else longest.meals
  }

  menu_of(galley, polish.polished(menu_of(galley, meals, days)), days)
}

// Serves these meals for up to so many days, and stops at the first that the stores don't support.
fn supported_part(galley: Frozen<Galley>, meals: [Size], days: Days) -> Menu {
  claim result.galley == galley and result.days <= days

  var part = Menu.new(galley)
  while part.days < days {
    if not part.add_day(meals[part.meals.size..galley.slot_count(part.days + 1)]) { break }
  }

  part
}

// Replaces the menu with the longest that a search finds, and returns the most days that weren't
// ruled out. Stores that support some days support any fewer, so this halves the range each time.
fn stretch(edit longest: Menu, steps: Size) -> Days {
  claim longest.galley == old longest.galley

  galley = longest.galley
  var not_ruled_out: Days = longest.days, at_most: Days = max_days
  while not_ruled_out < at_most {
    days = (not_ruled_out + at_most + 1) / 2
    search = servings.any_for(galley, days, steps)
    if search is :found(found) {
      longest = menu_of(galley, layout.meals_for(found, galley, days), days)
    }

    is_ruled_out = search is :impossible
      or (search is :gave_up
        and galley.has_dates()
        and servings.rules_out(galley, days, steps / 10))
    if is_ruled_out { at_most = days - 1 } else { not_ruled_out = days }
  }

  at_most
}

// Where the search gave up, this adds one usual day at a time, and swaps meals until they fit.
fn lengthen_by_repair(edit longest: Menu, at_most: Days, steps: Size) {
  claim longest.galley == old longest.galley

  galley = longest.galley
  var steps_left = steps
  while longest.days < at_most {
    (days, longer) = (longest.days + 1, with_a_usual_day(longest))
    longest =
      menu_of(galley, repair.fitted(galley, days, longer, edit steps_left) else return, days)
  }
}

// A menu's meals, and then the next day's usual ones, whether or not the stores support those.
fn with_a_usual_day(so_far: Menu) -> List<Size> {
  so_far.meals + so_far.galley.usual_meals(so_far.days + 1)[so_far.meals.size..]
}

fn menu_of(galley: Frozen<Galley>, meals: [Size], days: Days) -> Menu {
  whole = supported_part(galley, meals, days)
  if whole.days < days { panic("searches and repairs keep to the allowances") }
  whole
}

// Adds days for as long as each sitting has some meal left.
fn extend(edit longest: Menu) {
  while longest.days < max_days {
    :meals(meals) = next_day(longest) else return
    if not longest.add_day(meals) { panic("next_day keeps to the allowances") }
  }
}

// The item that runs out first, or none if the menu fills the year.
fn what_ends(longest: Menu, steps: Size) -> Size? {
  if longest.days == max_days { return none }

  :short(lack) = next_day(longest) else panic("the menu was extended as far as it would go")
  shortage.culprit(longest.galley, longest.days + 1, with_a_usual_day(longest), lack, steps)
}

type NextDay = meals(List<Size>) | short(Lack)

fn next_day(so_far: Menu) -> NextDay {
  (galley, days) = (so_far.galley, so_far.days + 1)
  var left = List.filled_by(
    so_far.used.size,
    item => galley.allowance(item, days) - so_far.used_by_next_day(item),
  )
  if not galley.can_drink_for(days) or left[water] < 0 { return :short(:water) }

  var meals = List<Size>()
  for slot in so_far.meals.size..galley.slot_count(days) {
    sitting = galley.sitting_of(slot)
    meal = ([galley.usual_at(slot)] + galley.options[sitting]).first_where(
      each => fits(galley.needs[each], left)
    ) else return :short(:any_meal(sitting, left))

    for item, need in galley.needs[meal] { left[item] -= need }
    meals.push(meal)
  }

  :meals(meals)
}

fn fits(needs: [units.Total], left: [Int]) -> Bool {
  for item, need in needs {
    if need > left[item] { return false }
  }

  true
}
