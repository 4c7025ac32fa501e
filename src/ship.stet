// The records that a plan depends on, read at one moment and put in the planner's terms.
import error
import sql { Row }
import time { Date }
import server/db { Tx }
import ./access
import ./galley { Galley, SittingCount }
import ./items { Item }
import ./lots { Lot, good_on }
import ./meals { Meal }
import ./menu
import ./picking { Shelves, in_lot }
import ./recipe { Sitting }
import ./rotation { UsualDay }
import ./served
import ./set_aside
import ./supply { Drinking, Stock }
import ./units { Total, max_days }
import ./voyage { Voyage }

pub data Ship {
  today: Date,
  served_today: SittingCount,
  voyage: Voyage,
  drinking: Drinking,
  items: List<Item>,  // in order of id, so water comes first, as a Galley expects
  meals: List<Meal>,
  usual: List<UsualDay>,  // one turn of the rotation, from today
  lockers: List<Locker>,
  lots: List<Lot>,
}
  where starts_with_water_and_gas(items)
    and has_every_food(items, meals)
    and are_distinct(items.map(item => item.id))
    and are_distinct(meals.map(meal => meal.id))
    and are_distinct(lockers.map(locker => locker.id))
    and add_up(items, lots)
    and drinking.people == voyage.people

fn starts_with_water_and_gas(known: [Item]) -> Bool {
  known.size >= 2 and known[0].id == units.water_id and known[1].id == units.gas_id
}

// A food that wasn't among the items would be left out of the table of needs.
fn has_every_food(known: [Item], book: [Meal]) -> Bool {
  book.all(meal => meal.foods.all(food => known.any(item => item.id == food.item_id)))
}

fn add_up(known: [Item], held: [Lot]) -> Bool {
  known.all(
    item => item.aboard == held.sum(lot => if lot.item_id == item.id { lot.amount } else { 0 })
  )
}

fn are_distinct(ids: [Int]) -> Bool {
  every at, id in ids {
    every earlier in 0..at { ids[earlier] != id }
  }
}

pub data Locker is Row { id: Int, name: Text }

// Fails with 409 if the voyage or the rotation isn't set, or if the latest arrival has passed.
pub fn load(edit tx: Tx, now: Moment) -> Ship {
  crossing = voyage.current(edit tx)
  usual = rotation.find(edit tx)
    else fail error.conflict("The cook hasn't set the rotation.", code: "no_rotation")

  today = crossing.today(now)

  // allow(slow-guard): it runs once for each plan, and is quick beside the search.
  Ship {
    today,
    served_today: served.count_on(edit tx, today),
    voyage: crossing,
    drinking: set_aside.drinking(edit tx, crossing, now),
    items: items.all(edit tx),
    meals: meals.all(edit tx),
    usual: usual.turn_from(today),
    lockers: tx.all<Locker>("select * from {access.lockers()} order by id"),
    lots: lots.all(edit tx),
  }
}

// A meal that the rotation has at a sitting on any day suits that sitting too.
pub spec fn Ship.may_serve(self, meal: Meal, sitting: Sitting) -> Bool {
  meal.suits.has(sitting) or any day in @usual { meal.id == usual_id(day, sitting) }
}

pub spec fn usual_id(day: UsualDay, sitting: Sitting) -> Int {
  match sitting {
    :breakfast => day.breakfast
    :lunch => day.lunch
    :dinner => day.dinner
  }
}

// The planner's tables say just what the records do, of every item and every meal.
pub spec fn Ship.agrees_with(self, tables: Galley) -> Bool {
  tables.drinking == @drinking
    and tables.served_today == @served_today
    and tables.stocks.size == @items.size
    and tables.needs.size == @meals.size
    and tables.usual.size == @usual.size
    and every at, item in @items {
      tables.stocks[at].aboard == item.aboard and tables.stocks[at].reserve == item.reserve
    }
    and every at, item in @items {
      every day in 0..max_days {
        if @today.plus_days(day) is some(date) {
          item.aboard - menu.gone_off_by(tables, day, at) == @good_on(item.id, date)
        }
      }
    }
    and every row, meal in @meals {
      every at, item in @items { tables.needs[row][at] == meal.takes(item.id, @voyage.people) }
    }
    and every sitting: Sitting {
      every row, meal in @meals {
        tables.options[Int(sitting)].has(row) == @may_serve(meal, sitting)
      }
    }
    and every sitting: Sitting {
      every at, day in @usual {
        @meals.get(tables.usual[at][Int(sitting)])?.id == usual_id(day, sitting)
      }
    }
}

// How much of an item the records place in a locker, with this date.
pub spec fn Ship.placed_in(self, locker_id: Int, item_id: Int, use_by: Date?) -> Int {
  @lots.sum(
    lot => if lot.locker_id == locker_id and lot.item_id == item_id and lot.use_by == use_by {
      lot.amount
    } else {
      0
    }
  )
}

// How much of an item the records have aboard that's still good on a date.
pub spec fn Ship.good_on(self, item_id: Int, date: Date) -> Int {
  @lots.sum(lot => if lot.item_id == item_id and lots.keeps_until(lot.use_by, date) {
    lot.amount
  } else {
    0
  })
}

// The shelves have just what the records do.
pub spec fn Ship.accounts_for(self, shelves: Shelves) -> Bool {
  shelves.held.size == @items.size and every row, item in @items {
    every locker_id: Int {
      every use_by: Date? {
        in_lot(shelves.held[row], locker_id, use_by) == @placed_in(locker_id, item.id, use_by)
      }
    } and every date: Date { good_on(shelves.held[row], date) == @good_on(item.id, date) }
  }
}

pub fn Ship.galley(self) -> Galley {
  claim @agrees_with(result)

  Galley {
    stocks: @items.map(item => Stock { aboard: item.aboard, reserve: item.reserve }),
    drinking: @drinking,
    needs: @meals.map(meal => {
      cooked_by = meal.recipe()
      @items.map(item => cooked_by.need(item.id, @voyage.people))
    }),
    usual: @usual.map(day => [
      @position_of(day.breakfast),
      @position_of(day.lunch),
      @position_of(day.dinner),
    ]),
    options: [@options_at(:breakfast), @options_at(:lunch), @options_at(:dinner)],
    served_today: @served_today,
    gone_off: @gone_off(),
  }
}

fn Ship.gone_off(self) -> List<List<Total>> {
  claim every at, item in @items {
    every day in 0..max_days {
      if @today.plus_days(day) is some(date) {
        item.aboard - (result.get(day)?.get(at) else 0) == @good_on(item.id, date)
      }
    }
  }

  dated = @lots.filter(lot => lot.use_by is not none)
  if dated.is_empty() { return [] }

  by_item = @items.map(item => dated.filter(lot => lot.item_id == item.id))

  // What isn't good on a date is among the dated lots.
  prove every at, item in @items {
    every date: Date {
      item.aboard
          - by_item[at].sum(lot => if lots.keeps_until(lot.use_by, date) { 0 } else { lot.amount })
        == @good_on(item.id, date)
    }
  }

  List.filled_by(max_days, day => {
    date = units.days_after(@today, day)
    by_item.map(held => amount_past_date(held, date))
  })
}

// How much of some lots is no longer good on a date.
fn amount_past_date(held: [Lot], date: Date) -> Total {
  claim result == held.sum(lot => if lots.keeps_until(lot.use_by, date) { 0 } else { lot.amount })

  held.sum(lot => if lot.is_good_on(date) { 0 } else { lot.amount })
}

fn Ship.position_of(self, meal_id: Int) -> Size {
  @meals.find_where(meal => meal.id == meal_id) else panic("the rotation refers to its meals")
}

fn Ship.options_at(self, sitting: Sitting) -> List<Size> {
  claim every at, meal in @meals { result.has(at) == @may_serve(meal, sitting) }

  var options = List<Size>()
  for at, meal in @meals {
    // The options so far are just those of the earlier meals that may be served.
    invariant every option in options { option < at }
    invariant every done in 0..at { options.has(done) == @may_serve(@meals[done], sitting) }

    is_usual = @usual.any(day => day.meal_ids()[Int(sitting)] == meal.id)
    if is_usual or meal.suits.has(sitting) { options.push(at) }
  }

  options
}

pub fn Ship.shelves(self) -> Shelves {
  claim @accounts_for(result)

  Shelves { held: @items.map(item => @lots.filter(lot => lot.item_id == item.id)) }
}
