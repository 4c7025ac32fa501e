// Turns the servings that a search has chosen into days of meals.
import ./galley { Galley, sittings_a_day }
import ./servings { Chosen, Servings, end_after }
import ./units { Days }

// Gives each slot a meal. The usual meals keep their earliest slots in each period, so that a ship
// which arrives early has gone without as little as it can. The stand-ins take turns in the rest.
pub fn meals_for(found: Servings, galley: Galley, days: Days) -> List<Size> {
  var unplaced = copy found.chosen, kept = List<Size?>()
  for slot in 0..galley.slot_count(days) {
    (sitting, usual) = (galley.sitting_of(slot), galley.usual_at(slot))
    until = end_after(found.ends, galley.day_of(slot))
    planned = unplaced.find_where(each => {
      each.choice.sitting == sitting and each.choice.meal == usual and each.choice.until == until
    })

    kept.push(planned.map(at => place(edit unplaced, at)))
  }

  var meals = List<Size>(), last_served = List.filled(galley.needs.size, -1)
  for slot, usual in kept {
    meal = usual else {
      sitting = galley.sitting_of(slot)
      full_until = first_full_end(galley, slot, kept, unplaced)
      at = unplaced.find_min_by(each => {
        may_come = each.choice.sitting == sitting and each.choice.until <= full_until
        (not may_come, last_served[each.choice.meal])
      }) else panic("each sitting has as many servings as slots")

      place(edit unplaced, at)
    }

    last_served[meal] = slot
    meals.push(meal)
  }

  meals
}

// Takes one serving off the list, and returns its meal.
fn place(edit unplaced: List<Chosen>, at: Size) -> Size {
  meal = copy unplaced[at].choice.meal
  unplaced[at].times -= 1
  if unplaced[at].times == 0 { _ = unplaced.remove(at) }
  meal
}

// The first day before which stand-ins have to fill every free slot of a sitting, from this one on.
// One that can wait any longer mustn't take this slot.
fn first_full_end(galley: Galley, slot: Size, kept: [Size?], unplaced: [Chosen]) -> Size {
  var due = List.filled(units.max_days + 1, 0), spare = 0
  for each in unplaced {
    if each.choice.sitting == galley.sitting_of(slot) { due[each.choice.until] += each.times }
  }

  for later in slot..kept.size by sittings_a_day {
    end = galley.day_of(later) + 1
    spare += (if kept[later] is none { 1 } else { 0 }) - due[end]
    if spare == 0 { return end }
  }

  panic("each sitting has as many servings as slots")
}
