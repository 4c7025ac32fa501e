// All that a plan depends on, as plain numbers. An item or a meal is known here by its position.
//
// A slot is one sitting on one day. Slot 0 is the next sitting that hasn't been served, and day 0
// is today.
import ./supply { Drinking, Stock }
import ./units { Days, Total, max_days }

pub const water = 0  // its position among the items
pub const sittings_a_day = 3

pub type SittingCount = Int where 0 <= it <= sittings_a_day

pub data Galley {
  stocks: List<Stock>,
  drinking: Drinking,
  needs: List<List<Total>>,  // for each meal, how much of each item it takes for everyone aboard
  usual: List<[Size; 3]>,    // one turn of the usual rotation, from today
  options: [List<Size>; 3],  // for each sitting, the meals that may be served at it
  served_today: SittingCount,

  // For each day of the year, how much of each item's stock is past its date by then. A ship with
  // no dates has no table.
  gone_off: List<List<Total>> = [],
}
  where not stocks.is_empty()
    and not usual.is_empty()
    and has_no_gaps(needs, options, stocks.size)
    and covers_the_year(gone_off, stocks.size)

// Each meal that may be served has an amount for every item, so none is ever taken to need nothing.
fn has_no_gaps(needs: [List<Total>], options: [List<Size>; 3], item_count: Size) -> Bool {
  needs.all(amounts => amounts.size == item_count)
    and options.all(meals => meals.all(meal => meal < needs.size))
}

fn covers_the_year(gone_off: [List<Total>], item_count: Size) -> Bool {
  (gone_off.is_empty() or gone_off.size == max_days)
    and gone_off.all(amounts => amounts.size == item_count and amounts.get(water) == 0)
}

// How many slots so many days have.
pub fn Galley.slot_count(self, days: Days) -> Size {
  if days == 0 { 0 } else { days * sittings_a_day - @served_today }
}

pub fn Galley.sitting_of(self, slot: Size) -> Size { (slot + @served_today) % sittings_a_day }

pub fn Galley.day_of(self, slot: Size) -> Size { (slot + @served_today) / sittings_a_day }

pub fn Galley.usual_at(self, slot: Size) -> Size {
  @usual[@day_of(slot) % @usual.size][@sitting_of(slot)]
}

pub fn Galley.usual_meals(self, days: Days) -> List<Size> {
  List.filled_by(@slot_count(days), slot => @usual_at(slot))
}

// How much of an item the meals of so many days may use. Drinking water is kept until the latest
// arrival even if the meals end sooner, and for as long as the meals if they go on past it.
pub fn Galley.allowance(self, item: Size, days: Days) -> Total {
  kept = if item == water { @drinking.needed_for(max(days, @drinking.days_to_go)) } else { 0 }
  @stocks[item].for_cooking(kept)
}

pub fn Galley.has_dates(self) -> Bool { not @gone_off.is_empty() }

// How much of an item's allowance is past its date on a day. The reserve is what keeps longest, so
// it's the last to go off.
pub fn Galley.lost_by(self, item: Size, day: Size) -> Total {
  if @has_dates() { min(@gone_off[day][item], @stocks[item].for_cooking(0)) } else { 0 }
}

// How much of an item the meals from `first_day` on may use.
pub data Allowance { item: Size, first_day: Days, amount: Total }

// All the limits on the meals of so many days, in order of day. Each item has one from today, at
// its own position, and another from each day on which some of it has just gone off. Food is picked
// earliest first, so meals that keep to all of these can be cooked.
pub fn Galley.allowances(self, days: Days) -> List<Allowance> {
  var found = List.filled_by(@stocks.size, item => @allowance_from(0, item, days))
  if not @has_dates() { return found }

  largest_needs = List.filled_by(@stocks.size, item => @largest_need(item))
  for day in 1..days {
    slots = @slot_count(days) - @slot_count(day)
    for item, need in largest_needs {
      if @lost_by(item, day) <= @lost_by(item, day - 1) { continue }

      // One that no meals could break would only slow the search.
      later = @allowance_from(day, item, days)
      if later.amount < need * slots { found.push(later) }
    }
  }

  found
}

fn Galley.allowance_from(self, first_day: Days, item: Size, days: Days) -> Allowance {
  Allowance { item, first_day, amount: @allowance(item, days) - @lost_by(item, first_day) }
}

// The most of an item that any one meal takes.
pub fn Galley.largest_need(self, item: Size) -> Total {
  @needs.map(amounts => amounts[item]).max() else 0
}

pub fn Galley.can_drink_for(self, days: Days) -> Bool {
  @drinking.needed_for(days) <= max(@stocks[water].aboard - @stocks[water].reserve, 0)
}
