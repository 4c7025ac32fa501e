// A Menu is a run of complete days, starting today. Whatever chooses the meals has to add them
// here, so the rules for a plan are kept in this one place.
import ./galley { Galley, sittings_a_day, water }
import ./supply { thirst }
import ./units { Days, Total, max_days }

pub type Menu {
  pub readonly galley: Frozen<Galley>,
  pub readonly days: Days,
  pub readonly meals: List<Size>,  // one for each slot

  // For each item, how much of its allowance has been cooked, earliest first, or has gone off
  // before it could be.
  pub readonly used: List<Total>,
}
  claim @used.size == @galley.stocks.size
  claim every item in 0..@used.size { is_used(@galley, @meals, @days, item, @used[item]) }
  claim is_complete(@galley, @meals, @days)
  claim suit_their_sittings(@galley, @meals)
  claim every meal in @meals {
    meal < @galley.needs.size and @galley.needs[meal].size == @used.size
  }
  claim every item in 0..@used.size { is_supplied(@galley, @meals, @days, item) }

// How much of an item some meals take, for everyone aboard. A Menu's own meals never reach the
// `else`, since its claims say that the table has an amount of every item for each of them.
pub spec fn cooked(galley: Galley, meals: [Size], item: Int) -> Int {
  meals.sum(meal => galley.needs.get(meal)?.get(item) else 0)
}

// The same, for the meals from one day on.
pub spec fn cooked_from(galley: Galley, meals: [Size], day: Int, item: Int) -> Int {
  cooked(galley, meals[min(max(3 * day - galley.served_today, 0), meals.size)..], item)
}

// How much of an item's stock the galley's table has as past its date on a day.
pub spec fn gone_off_by(galley: Galley, day: Int, item: Int) -> Int {
  galley.gone_off.get(day)?.get(item) else 0
}

// What's gone off by a day, other than the reserve, and what's cooked from then on.
spec fn used_from(galley: Galley, meals: [Size], day: Int, item: Int) -> Int {
  stock = galley.stocks.get(item) else return 0
  lost = min(gone_off_by(galley, day, item), max(stock.aboard - stock.reserve, 0))
  lost + cooked_from(galley, meals, day, item)
}

// The amount is the most that `used_from` comes to on any of the days.
spec fn is_used(galley: Galley, meals: [Size], days: Int, item: Int, amount: Int) -> Bool {
  if days == 0 { return amount == 0 }
  every day in 0..days { used_from(galley, meals, day, item) <= amount }
    and any day in 0..days { used_from(galley, meals, day, item) == amount }
}

// Each day has its three meals and its drinking water, without the reserve.
spec fn is_complete(galley: Galley, meals: [Size], days: Int) -> Bool {
  if days == 0 { return meals.size == 0 }
  tanks = galley.stocks[water]
  drink = thirst(galley.drinking, days)
  galley.served_today + meals.size == 3 * days
    and (drink == 0 or tanks.aboard - drink >= tanks.reserve)
}

// Each meal is one that may be served at its slot's sitting.
spec fn suit_their_sittings(galley: Galley, meals: [Size]) -> Bool {
  every slot, meal in meals { galley.options[(galley.served_today + slot) % 3].has(meal) }
}

// From each day on, the meals can be cooked from what's still good on that day.
spec fn is_supplied(galley: Galley, meals: [Size], days: Int, item: Int) -> Bool {
  every day in 0..days {
    is_spare(galley, item, cooked_from(galley, meals, day, item), day, days)
  }
}

// The amount is aboard and is good on this day, and cooking it leaves the reserve and the drinking
// water whole.
spec fn is_spare(galley: Galley, item: Int, amount: Int, day: Int, days: Int) -> Bool {
  stock = galley.stocks.get(item) else return false
  left = stock.aboard - gone_off_by(galley, day, item) - amount - stock.reserve
  if amount == 0 { return true }
  if item != water { return left >= 0 }
  left >= thirst(galley.drinking, galley.drinking.days_to_go)
    and left >= thirst(galley.drinking, days)
}

pub fn Menu.new(galley: Frozen<Galley>) -> Menu {
  Menu { galley, days: 0, meals: [], used: List.filled(galley.stocks.size, 0) }
}

// What's used of an item once the next day has begun, and before its meals are cooked.
pub fn Menu.used_by_next_day(self, item: Size) -> Total {
  max(@used[item], @galley.lost_by(item, @days))
}

// Adds a day with these meals. Returns false if the stores don't support it, or if a meal isn't for
// its sitting.
pub fn Menu.add_day(edit self, meals: [Size]) -> Bool {
  require @days < max_days
  require @meals.size + meals.size == @galley.slot_count(@days + 1)

  // No day of suitable meals that the stores support is refused.
  claim result
    == (is_complete(@galley, old @meals + meals, old @days + 1)
      and suit_their_sittings(@galley, old @meals + meals)
      and every item in 0..@used.size {
        is_supplied(@galley, old @meals + meals, old @days + 1, item)
      })

  claim if result {
    @meals == old @meals + meals and @days == old @days + 1
  } else {
    identical(self, old self)
  }

  days = @days + 1
  if not @galley.can_drink_for(days) { return false }

  for at, meal in meals {
    if not @galley.options[@galley.sitting_of(@meals.size + at)].has(meal) { return false }
  }

  var used = List<Total>()
  for item in 0..@used.size {
    // The items so far have their new totals, and each of those can be spared.
    invariant used.size == item
    invariant every done in 0..item { is_used(@galley, @meals + meals, days, done, used[done]) }
    invariant every done in 0..item { is_supplied(@galley, @meals + meals, days, done) }

    total = @used_by_next_day(item) + need_of(@galley, meals, item)
    prove is_used(@galley, @meals + meals, days, item, total)
    prove is_supplied(@galley, @meals + meals, days, item)
      == (total <= @galley.allowance(item, days))
    if total > @galley.allowance(item, days) { return false }
    used.push(total)
  }

  @days = days
  @meals.extend(meals)
  @used = used
  true
}

// The meals of one day, where day 0 is today and lacks the sittings that are over.
pub spec fn meals_on(menu: Menu, day: Int) -> [Size] {
  require 0 <= day < menu.days

  over = menu.galley.served_today
  menu.meals[max(3 * day - over, 0)..3 * day + 3 - over]
}

// How much of each item one day's meals take.
pub fn Menu.needs_on(self, day: Days) -> List<Size> {
  require day < @days
  claim result.size == @galley.stocks.size
  claim every item, need in result { need == cooked(@galley, meals_on(self, day), item) }

  meals = @meals[@galley.slot_count(day)..@galley.slot_count(day + 1)]
  List.filled_by(@used.size, item => need_of(@galley, meals, item))
}

fn need_of(galley: Galley, meals: [Size], item: Size) -> Size {
  claim result == cooked(galley, meals, item)

  var total = 0
  for meal in meals { total += galley.needs[meal][item] }
  total
}
