// Finds the item that runs out first. What one menu lacks is only a suspect, since another menu may
// not lack it, so each is tried by asking what the stores would support with plenty of it.
import ./galley { Galley, water }
import ./servings
import ./supply { Stock }
import ./units { Days }

// More than any crew can drink in a year.
const full_tanks = Stock { aboard: 1_000 * units.max_amount, reserve: 0 }

// Every item, for a sitting at which no meal is left. The first is the one that the usual rotation
// lacks most often there, since the stand-ins were only eaten for want of it. A tie goes to the one
// that more meals lack, and then to water and gas.
pub fn suspects_at(galley: Galley, sitting: Size, left: [Int]) -> List<Size> {
  water_first(galley).sorted_by(
    item => (
      -galley.usual.count(day => galley.needs[day[sitting]][item] > left[item]),
      -galley.options[sitting].count(meal => galley.needs[meal][item] > left[item]),
    )
  )
}

pub fn water_first(galley: Galley) -> List<Size> {
  List.filled_by(galley.stocks.size, item => Size(item))
}

// The item that keeps the stores from supporting so many days. It may take several together to
// make those days up, as with water and gas. So this finds the earliest run of suspects that would
// do, and then the first of them that the run can't do without.
pub fn culprit(galley: Galley, days: Days, suspects: [Size], steps: Size) -> Size {
  if would_do(galley, days, suspects[..1], steps) { return suspects[0] }

  positions = List.filled_by(suspects.size, at => at)
  last = positions.partition_point(at => not would_do(galley, days, suspects[..=at], steps))
  if last == suspects.size { return suspects[0] }  // Every search gave up.

  first = positions[..last].partition_point(at => {
    would_do(galley, days, suspects[at + 1..=last], steps)
  })

  suspects[first]
}

// Whether a search finds so many days if these items never run short.
fn would_do(galley: Galley, days: Days, plentiful: [Size], steps: Size) -> Bool {
  var stocked = copy galley
  for item in plentiful {
    for edit needs in stocked.needs { needs[item] = 0 }
    if item == water { stocked.stocks[water] = full_tanks }
  }

  servings.any_for(stocked, days, steps) is :found(_)
}
