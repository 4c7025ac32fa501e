// Finds the item that runs out first. What one menu lacks is only a suspect, since another menu may
// not lack it, so each is tried by asking what the stores would support with plenty of it.
import ./galley { Galley, water }
import ./repair
import ./servings
import ./supply { Stock }
import ./units { Days }

// More than any crew can drink in a year.
const full_tanks = Stock { aboard: 1_000 * units.max_amount, reserve: 0 }

// Looking for one item that would do can take two searches for each, and those that give up are
// slow in proportion to the ship's meals times its items. It stops once those products add up to
// this, which takes two searches on the largest ship, and dozens on one with 30 meals.
const patience = 100_000

// Every item, for a sitting at which no meal is left. The first is the one that the usual rotation
// lacks most often there, since the stand-ins were only eaten for want of it. A tie goes to the one
// that more meals lack, and then to water and gas.
pub fn suspects_at(galley: Galley, sitting: Size, left: [Int]) -> List<Size> {
  water_first(galley).sorted_by(
    item => (
      -galley.usual.count(day => galley.needs[day[sitting]][item] > left[item]),
      -galley.options[sitting].count(meal => galley.needs[meal][item] > left[item]),
    )
  )
}

pub fn water_first(galley: Galley) -> List<Size> {
  List.filled_by(galley.stocks.size, item => Size(item))
}

// The item that keeps the stores from supporting so many days. It's the first suspect that would
// make them up by itself, if there is one. `near_miss` has a meal for each of their slots.
pub fn culprit(
  galley: Galley,
  days: Days,
  near_miss: [Size],
  suspects: [Size],
  steps: Size,
) -> Size {
  run = earliest_run(galley, days, suspects, steps) else return suspects[0]
  if run.size == 1 { return run[0] }

  var patience_left: Int = patience
  first_to_do_alone(galley, days, near_miss, suspects, steps, edit patience_left) else run[0]
}

// It may take several items together to make the days up, as with water and gas. This is the
// earliest run of suspects that would do, from the first of them that it can't do without. It's
// none if every search gave up.
fn earliest_run(galley: Galley, days: Days, suspects: [Size], steps: Size) -> [Size]? {
  if would_do(galley, days, suspects[..1], steps) { return suspects[..1] }

  positions = List.filled_by(suspects.size, at => at)
  last = positions.partition_point(at => not would_do(galley, days, suspects[..=at], steps))
  if last == suspects.size { return none }

  first = positions[..last].partition_point(at => {
    would_do(galley, days, suspects[at + 1..=last], steps)
  })

  suspects[first..=last]
}

// If some suspects wouldn't do together, none of them would alone, so one search can clear many.
fn first_to_do_alone(
  galley: Galley,
  days: Days,
  near_miss: [Size],
  suspects: [Size],
  steps: Size,
  edit patience_left: Int,
) -> Size? {
  if patience_left <= 0 { return none }

  stocked = with_plenty_of(galley, suspects)
  match servings.any_for(stocked, days, steps) {
    :found(_) => {}
    :impossible => return none
    :gave_up => {
      patience_left -= galley.needs.size * galley.stocks.size
      var repairs_left = copy steps
      if repair.fitted(stocked, days, copy near_miss, edit repairs_left) is none { return none }
    }
  }

  if suspects.size == 1 { return suspects[0] }

  half = suspects.size / 2

  // allow(may-not-terminate): each call has half as many suspects, and there's always at least one.
  first_to_do_alone(galley, days, near_miss, suspects[..half], steps, edit patience_left)
    else first_to_do_alone(galley, days, near_miss, suspects[half..], steps, edit patience_left)
}

// Whether a search finds so many days if these items never run short.
fn would_do(galley: Galley, days: Days, plentiful: [Size], steps: Size) -> Bool {
  servings.any_for(with_plenty_of(galley, plentiful), days, steps) is :found(_)
}

fn with_plenty_of(galley: Galley, items: [Size]) -> Galley {
  var stocked = copy galley
  for item in items {
    for edit needs in stocked.needs { needs[item] = 0 }
    if item == water { stocked.stocks[water] = full_tanks }
  }

  stocked
}
