// Makes a revised menu better to eat, out of the stores that it leaves over.
import ./galley { Allowance, Galley, sittings_a_day }
import ./menu { Menu }

// Nobody minds the same meal again after this many slots, which is three days.
const wide_gap = 9

pub fn polished(revised: Menu) -> List<Size> {
  galley = revised.galley
  allowances = galley.allowances(revised.days)
  var draft = Draft {
    meals: revised.meals,
    allowances,
    left: allowances.map(allowance => {
      later = revised.meals[galley.slot_count(allowance.first_day)..]
      allowance.amount - later.sum(meal => galley.needs[meal][allowance.item])
    }),
  }

  draft.favor_usual_meals(galley)
  draft.vary_stand_ins(galley)
  draft.favor_usual_meals(galley)  // Another stand-in may have freed what one lacked.
  draft.meals
}

// `left` has what the meals leave of each allowance.
type Draft { meals: List<Size>, allowances: List<Allowance>, left: List<Int> }

fn Draft.favor_usual_meals(edit self, galley: Galley) {
  @restore_usual_meals(galley)
  while @put_off_swaps(galley) { @restore_usual_meals(galley) }
}

// A search that gave up may have swapped more than it had to.
fn Draft.restore_usual_meals(edit self, galley: Galley) {
  var has_changed = true
  while has_changed {
    has_changed = false
    for slot in 0..@meals.size {
      usual = galley.usual_at(slot)
      if @meals[slot] == usual or not @can_serve(galley, slot, usual) { continue }
      @serve(galley, slot, usual)
      has_changed = true
    }
  }
}

// A search doesn't mind which period a swap is in, and a repair leaves them anywhere, but one
// should only come early if it has to. Returns whether any was moved.
fn Draft.put_off_swaps(edit self, galley: Galley) -> Bool {
  var has_changed = false
  for slot in 0..@meals.size {
    (stand_in, usual) = (copy @meals[slot], galley.usual_at(slot))
    if stand_in == usual { continue }

    later = @next_serving(usual, slot) else continue
    @serve(galley, slot, usual)  // This may overspend, until the later one is swapped.
    options = [stand_in] + galley.options[galley.sitting_of(slot)]
    if options.first_where(meal => @can_serve(galley, later, meal)) is some(meal) {
      @serve(galley, later, meal)
      has_changed = true
    } else {
      @serve(galley, slot, stand_in)
    }
  }

  has_changed
}

// The next slot at the same sitting that serves a meal. A stand-in that wouldn't keep until then
// wouldn't keep until a later one either.
fn Draft.next_serving(self, meal: Size, slot: Size) -> Size? {
  for later in slot + sittings_a_day..@meals.size by sittings_a_day {
    if @meals[later] == meal { return later }
  }

  none
}

fn Draft.vary_stand_ins(edit self, galley: Galley) {
  for slot in 0..@meals.size {
    if @meals[slot] == galley.usual_at(slot) { continue }

    by_appeal = galley.options[galley.sitting_of(slot)].sorted_by(
      meal => (-@gap(galley, slot, meal), meal != @meals[slot])
    )
    best = copy (by_appeal.first_where(meal => @can_serve(galley, slot, meal))
      else panic("its own meal fits"))
    @serve(galley, slot, best)
  }
}

// How far it is to another serving of this meal. Later stand-ins don't count, since they may
// change.
fn Draft.gap(self, galley: Galley, slot: Size, meal: Size) -> Int {
  for distance in 1..wide_gap {
    (earlier, later) = (slot - distance, slot + distance)
    if @meals.get(earlier) == meal { return distance }
    if @meals.get(later) == meal and galley.usual_at(later) == meal { return distance }
  }

  wide_gap
}

fn Draft.can_serve(self, galley: Galley, slot: Size, meal: Size) -> Bool {
  (needs, freed, day) = (galley.needs[meal], galley.needs[@meals[slot]], galley.day_of(slot))
  for at, allowance in @allowances {
    if allowance.first_day > day { break }
    if needs[allowance.item] > @left[at] + freed[allowance.item] { return false }
  }

  true
}

fn Draft.serve(edit self, galley: Galley, slot: Size, meal: Size) {
  (needs, freed, day) = (galley.needs[meal], galley.needs[@meals[slot]], galley.day_of(slot))
  for at, allowance in @allowances {
    if allowance.first_day > day { break }
    @left[at] += freed[allowance.item] - needs[allowance.item]
  }

  @meals[slot] = meal
}
