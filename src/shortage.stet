// Finds the item that runs out first. What one menu lacks is only a suspect, since another menu may
// not lack it, so each is tried by asking what the stores would support with plenty of it.
import ./galley { Galley, water }
import ./repair
import ./servings
import ./supply { Stock }
import ./units { Days }

// More than any crew can drink in a year.
const full_tanks = Stock { aboard: 1_000 * units.max_amount, reserve: 0 }

// Looking for one item that would do can take two searches for each, and those that give up are
// slow in proportion to the ship's meals times its items. It stops once those products add up to
// this, which takes two searches on the largest ship, and dozens on one with 30 meals.
const patience = 100_000

// Why a menu can't have another day. `left` has what remains of each item at that sitting.
pub type Lack = water | any_meal(sitting: Size, left: List<Int>)

// The item that keeps the stores from supporting so many days. `near_miss` has a meal for each of
// their slots.
pub fn culprit(
  galley: Frozen<Galley>,
  days: Days,
  take near_miss: List<Size>,
  lack: Lack,
  steps: Size,
) -> Size {
  suspects = likeliest_first(galley, lack)
  var inquiry = Inquiry { galley, days, near_miss, steps }

  // A few searches narrow the suspects down, and mostly leave just one. Only if they leave several
  // is it worth going through them all for one that would do alone.
  run = inquiry.earliest_run(suspects) else return suspects[0]
  if run.size == 1 { run[0] } else { inquiry.first_to_do_alone(suspects) else run[0] }
}

// Every item. If a sitting has no meal left, the first is the one that the usual rotation lacks
// most often there, since the stand-ins were only eaten for want of it. A tie goes to the one that
// more meals lack, and then to water and gas, which are the first items.
fn likeliest_first(galley: Galley, lack: Lack) -> List<Size> {
  items = List.filled_by(galley.stocks.size, item => Size(item))
  match lack {
    :water => items
    :any_meal(sitting, left) => items.sorted_by(
      item => (
        -galley.usual.count(day => galley.needs[day[sitting]][item] > left[item]),
        -galley.options[sitting].count(meal => galley.needs[meal][item] > left[item]),
      )
    )
  }
}

// Asks which items would make up so many days.
type Inquiry {
  galley: Frozen<Galley>,
  days: Days,
  near_miss: List<Size>,
  steps: Size,
  patience_left: Int = patience,
}

// A search that gives up leaves the question open. `quick` takes that for a no, and `thorough` goes
// on to try a repair, for as long as there's patience.
type Effort = quick | thorough

// Whether the stores would support the days if these items never ran short.
fn Inquiry.would_do(edit self, plentiful: [Size], effort: Effort) -> Bool {
  if effort is :thorough and @patience_left <= 0 { return false }

  stocked = with_plenty_of(@galley, plentiful)
  match servings.any_for(stocked, @days, @steps) {
    :found(_) => true
    :impossible => false
    :gave_up if effort is :quick => false
    :gave_up => {
      @patience_left -= stocked.needs.size * stocked.stocks.size
      var repairs_left = copy @steps
      repair.fitted(stocked, @days, copy @near_miss, edit repairs_left) is not none
    }
  }
}

// It may take several items together to make the days up, as with water and gas. This is the
// earliest run of suspects that would do, from the first of them that it can't do without. It's
// none if every search gave up.
fn Inquiry.earliest_run(edit self, suspects: [Size]) -> List<Size>? {
  if @would_do(suspects[..1], :quick) { return copy suspects[..1] }

  positions = List.filled_by(suspects.size, at => at)
  last = positions.partition_point(at => not @would_do(suspects[..=at], :quick))
  if last == suspects.size { return none }

  first = positions[..last].partition_point(at => @would_do(suspects[at + 1..=last], :quick))
  copy suspects[first..=last]
}

// If some suspects wouldn't do together, none of them would alone, so one search can clear many.
fn Inquiry.first_to_do_alone(edit self, suspects: [Size]) -> Size? {
  if not @would_do(suspects, :thorough) { return none }
  if suspects.size == 1 { return suspects[0] }

  half = suspects.size / 2

  // allow(may-not-terminate): each call has half as many suspects, and there's always at least one.
  @first_to_do_alone(suspects[..half]) else @first_to_do_alone(suspects[half..])
}

fn with_plenty_of(galley: Galley, items: [Size]) -> Galley {
  var stocked = copy galley
  for item in items {
    for edit needs in stocked.needs { needs[item] = 0 }
    if item == water { stocked.stocks[water] = full_tanks }
  }

  stocked
}
