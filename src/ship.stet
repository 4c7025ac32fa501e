// The records that a plan depends on, read at one moment and put in the planner's terms.
import error
import sql { Row }
import time { Date }
import server/db { Tx }
import ./access
import ./galley { Galley, SittingCount }
import ./items { Item }
import ./meals { Meal }
import ./picking { Shelves }
import ./recipe { Sitting }
import ./rotation { UsualDay }
import ./served
import ./set_aside
import ./supply { Drinking, Stock }
import ./units { Amount }
import ./voyage { Voyage }

pub data Ship {
  today: Date,
  served_today: SittingCount,
  voyage: Voyage,
  drinking: Drinking,
  items: List<Item>,  // in order of id, so water comes first, as a Galley expects
  meals: List<Meal>,
  usual: List<UsualDay>,  // one turn of the rotation, from today
  lockers: List<Locker>,
  lots: List<Lot>,
}
  where starts_with_water_and_gas(items)
    and has_every_food(items, meals)
    and are_distinct(items.map(item => item.id))
    and are_distinct(meals.map(meal => meal.id))
    and are_distinct(lockers.map(locker => locker.id))
    and drinking.people == voyage.people

fn starts_with_water_and_gas(known: [Item]) -> Bool {
  known.size >= 2 and known[0].id == units.water_id and known[1].id == units.gas_id
}

// A food that wasn't among the items would be left out of the table of needs.
fn has_every_food(known: [Item], book: [Meal]) -> Bool {
  book.all(meal => meal.foods.all(food => known.any(item => item.id == food.item_id)))
}

fn are_distinct(ids: [Int]) -> Bool {
  every at, id in ids {
    every earlier in 0..at { ids[earlier] != id }
  }
}

pub data Locker is Row { id: Int, name: Text }
pub data Lot is Row { locker_id: Int, item_id: Int, amount: Amount }

// Fails with 409 if the voyage or the rotation isn't set, or if the latest arrival has passed.
pub fn load(edit tx: Tx, now: Moment) -> Ship {
  crossing = voyage.current(edit tx)
  usual = rotation.find(edit tx)
    else fail error.conflict("The cook hasn't set the rotation.", code: "no_rotation")

  today = crossing.today(now)

  // allow(slow-guard): it runs once for each plan, and is quick beside the search.
  Ship {
    today,
    served_today: served.count_on(edit tx, today),
    voyage: crossing,
    drinking: set_aside.drinking(edit tx, crossing, now),
    items: items.all(edit tx),
    meals: meals.all(edit tx),
    usual: usual.turn_from(today),
    lockers: tx.all<Locker>("select * from {access.lockers()} order by id"),
    lots: tx.all<Lot>("select * from {access.stock()} where amount > 0"),
  }
}

// A meal that the rotation has at a sitting on any day suits that sitting too.
pub spec fn Ship.may_serve(self, meal: Meal, sitting: Sitting) -> Bool {
  meal.suits.has(sitting) or any day in @usual { meal.id == usual_id(day, sitting) }
}

pub spec fn usual_id(day: UsualDay, sitting: Sitting) -> Int {
  match sitting {
    :breakfast => day.breakfast
    :lunch => day.lunch
    :dinner => day.dinner
  }
}

// The planner's tables say just what the records do, of every item and every meal.
pub spec fn Ship.agrees_with(self, tables: Galley) -> Bool {
  tables.drinking == @drinking
    and tables.served_today == @served_today
    and tables.stocks.size == @items.size
    and tables.needs.size == @meals.size
    and tables.usual.size == @usual.size
    and every at, item in @items {
      tables.stocks[at].aboard == item.aboard and tables.stocks[at].reserve == item.reserve
    }
    and every row, meal in @meals {
      every at, item in @items { tables.needs[row][at] == meal.takes(item.id, @voyage.people) }
    }
    and every sitting: Sitting {
      every row, meal in @meals {
        tables.options[Int(sitting)].has(row) == @may_serve(meal, sitting)
      }
    }
    and every sitting: Sitting {
      every at, day in @usual {
        @meals.get(tables.usual[at][Int(sitting)])?.id == usual_id(day, sitting)
      }
    }
}

// How much of an item the records place in a locker.
pub spec fn Ship.placed_in(self, locker_id: Int, item_id: Int) -> Int {
  @lots.sum(lot => if lot.locker_id == locker_id and lot.item_id == item_id {
    lot.amount
  } else {
    0
  })
}

// The shelves have nothing that the records don't place there.
pub spec fn Ship.accounts_for(self, shelves: Shelves) -> Bool {
  shelves.held.size == @items.size and every row, item in @items {
    shelves.held[row].size == @lockers.size
      and every at, locker in @lockers { shelves.held[row][at] <= @placed_in(locker.id, item.id) }
  }
}

pub fn Ship.galley(self) -> Galley {
  claim @agrees_with(result)

  Galley {
    stocks: @items.map(item => Stock { aboard: item.aboard, reserve: item.reserve }),
    drinking: @drinking,
    needs: @meals.map(meal => {
      cooked_by = meal.recipe()
      @items.map(item => cooked_by.need(item.id, @voyage.people))
    }),
    usual: @usual.map(day => [
      @position_of(day.breakfast),
      @position_of(day.lunch),
      @position_of(day.dinner),
    ]),
    options: [@options_at(:breakfast), @options_at(:lunch), @options_at(:dinner)],
    served_today: @served_today,
  }
}

fn Ship.position_of(self, meal_id: Int) -> Size {
  @meals.find_where(meal => meal.id == meal_id) else panic("the rotation refers to its meals")
}

fn Ship.options_at(self, sitting: Sitting) -> List<Size> {
  claim every at, meal in @meals { result.has(at) == @may_serve(meal, sitting) }

  var options = List<Size>()
  for at, meal in @meals {
    // The options so far are just those of the earlier meals that may be served.
    invariant every option in options { option < at }
    invariant every done in 0..at { options.has(done) == @may_serve(@meals[done], sitting) }

    is_usual = @usual.any(day => day.meal_ids()[Int(sitting)] == meal.id)
    if is_usual or meal.suits.has(sitting) { options.push(at) }
  }

  options
}

pub fn Ship.shelves(self) -> Shelves {
  claim @accounts_for(result)

  amounts = Map.of(@lots, lot => ((lot.item_id, lot.locker_id), lot.amount))
  Shelves {
    held: @items.map(item => @lockers.map(locker => amounts.get((item.id, locker.id)) else 0)),
  }
}
