// The records that a plan depends on, read at one moment and put in the planner's terms.
import error
import sql { Row }
import time { Date }
import server/db { Tx }
import ./access
import ./galley { Galley, SittingCount }
import ./items { Item }
import ./meals { Meal }
import ./picking { Shelves }
import ./recipe { Sitting }
import ./rotation { UsualDay }
import ./served
import ./set_aside
import ./supply { Drinking, Stock }
import ./units { Amount }
import ./voyage { Voyage }

pub data Ship {
  today: Date,
  served_today: SittingCount,
  voyage: Voyage,
  drinking: Drinking,
  items: List<Item>,  // in order of id, so water comes first, as a Galley expects
  meals: List<Meal>,
  usual: List<UsualDay>,  // one turn of the rotation, from today
  lockers: List<Locker>,
  lots: List<Lot>,
}

pub data Locker is Row { id: Int, name: Text }
pub data Lot is Row { locker_id: Int, item_id: Int, amount: Amount }

// Fails with 409 if the voyage or the rotation isn't set, or if the latest arrival has passed.
pub fn load(edit tx: Tx, now: Moment) -> Ship {
  crossing = voyage.current(edit tx)
  usual = rotation.find(edit tx)
    else fail error.conflict("The cook hasn't set the rotation.", code: "no_rotation")

  today = crossing.today(now)
  Ship {
    today,
    served_today: served.count_on(edit tx, today),
    voyage: crossing,
    drinking: set_aside.drinking(edit tx, crossing, now),
    items: items.all(edit tx),
    meals: meals.all(edit tx),
    usual: usual.turn_from(today),
    lockers: tx.all<Locker>("select * from {access.lockers()} order by id"),
    lots: tx.all<Lot>("select * from {access.stock()} where amount > 0"),
  }
}

pub fn Ship.galley(self) -> Galley {
  Galley {
    stocks: @items.map(item => Stock { aboard: item.aboard, reserve: item.reserve }),
    drinking: @drinking,
    needs: @meals.map(meal => {
      cooked_by = meal.recipe()
      @items.map(item => cooked_by.need(item.id, @voyage.people))
    }),
    usual: @usual.map(day => [
      @position_of(day.breakfast),
      @position_of(day.lunch),
      @position_of(day.dinner),
    ]),
    options: [@options_at(:breakfast), @options_at(:lunch), @options_at(:dinner)],
    served_today: @served_today,
  }
}

fn Ship.position_of(self, meal_id: Int) -> Size {
  @meals.find_where(meal => meal.id == meal_id) else panic("the rotation refers to its meals")
}

// A meal that the rotation has at a sitting on any day suits that sitting too.
fn Ship.options_at(self, sitting: Sitting) -> List<Size> {
  var options = List<Size>()
  for at, meal in @meals {
    is_usual = @usual.any(day => day.meal_ids()[Int(sitting)] == meal.id)
    if is_usual or meal.suits.has(sitting) { options.push(at) }
  }

  options
}

pub fn Ship.shelves(self) -> Shelves {
  amounts = Map.of(@lots, lot => ((lot.item_id, lot.locker_id), lot.amount))
  Shelves {
    held: @items.map(item => @lockers.map(locker => amounts.get((item.id, locker.id)) else 0)),
  }
}
