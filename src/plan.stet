// The plan that the cook and the skipper read. It's worked out afresh from the records each time.
import json { Json }
import time { Date }
import server/db
import server/http
import server/verbs { Verbs }
import ./access { Crew }
import ./going_off { GoingOff }
import ./lockers_to_open {
  LockerToOpen, are_good_on, are_on_record, listed_by_locker, taken, taken_from, taken_good_on,
}
import ./lots { Lot, good_on }
import ./menu { Menu, cooked, cooked_from, meals_on }
import ./picking { Pick, Shelves, in_lot, is_left_by, picked, went_earliest_first }
import ./planner
import ./recipe { Sitting }
import ./ship { Ship }
import ./supply { thirst }
import ./units { Days }

pub fn add_routes(edit router: http.Router<access.Bearer>) {
  // The largest ship's plan takes some seconds to find, and is megabytes long.
  router.with(http.Options { cpu: 2s, slow: :finish }, group => group.read("GET /plan", show_plan))
}

// Every count of days includes today.
data Plan {
  today: Date,
  outlook: Outlook,
  complete_days: Int,
  complete_days_at_most: Int,
  usual_rotation_days: Int,
  days_to_earliest_arrival: Int,
  days_to_latest_arrival: Int,
  first_short_day: Date?,
  runs_out_first: Shortage?,
  rotation: List<PlannedDay>,
  going_off: List<GoingOff>,
}

// Only the Plan's own nones are written as null. Those of the records inside it are left out.
Plan is Json { writes_null = true }

type Outlook = enough | enough_if_early | short

data Shortage { item_id: Int, name: Text }

data PlannedDay { date: Date, meals: List<PlannedMeal>, lockers: List<LockerToOpen> }

// `instead_of` names the usual meal that this one stands in for, and is left out if there's none.
data PlannedMeal { sitting: Sitting, meal_id: Int, name: Text, instead_of: Text? }

// Each of the day's sittings that's still to come has a meal that may be served at it.
spec fn fills_its_sittings(records: Ship, day: Size, listed: [PlannedMeal]) -> Bool {
  over = if day == 0 { records.served_today } else { 0 }
  listed.size == 3 - over and every at, planned in listed {
    Int(planned.sitting) == over + at and any meal in records.meals {
      meal.id == planned.meal_id
        and meal.name == planned.name
        and records.may_serve(meal, planned.sitting)
    }
  }
}

spec fn fetches_its_needs(records: Ship, planned: PlannedDay) -> Bool {
  every item in records.items {
    taken(planned.lockers, item.id)
      == planned.meals.sum(meal => eaten(records, meal.meal_id, item.id))
  }
}

// `fills_its_sittings` rules out the `else`.
spec fn eaten(records: Ship, meal_id: Int, item_id: Int) -> Int {
  meal = records.meals.first_where(each => each.id == meal_id) else return 0
  meal.takes(item_id, records.voyage.people)
}

spec fn overdraws_no_lot(records: Ship, days: [PlannedDay]) -> Bool {
  every item in records.items {
    every locker_id: Int {
      every use_by: Date? {
        days.sum(planned => taken_from(planned.lockers, locker_id, item.id, use_by))
          <= records.placed_in(locker_id, item.id, use_by)
      }
    }
  }
}

// Whatever the date, as much of the reserve will be good on it as if nothing had been cooked.
spec fn spares_what_keeps_longest(records: Ship, days: [PlannedDay]) -> Bool {
  every item in records.items {
    every date: Date {
      before = records.good_on(item.id, date)
      after = before - days.sum(planned => taken_good_on(planned.lockers, item.id, date))
      after >= min(before, item.reserve)
    }
  }
}

spec fn spares_what_is_set_aside(records: Ship, days: [PlannedDay]) -> Bool {
  every item in records.items {
    spent = days.sum(planned => taken(planned.lockers, item.id))
    to_drink = if item.id == units.water_id {
      thirst(records.drinking, records.drinking.days_to_go)
    } else {
      0
    }

    spent == 0 or item.aboard - spent >= item.reserve + to_drink
  }
}

// There's a Menu of so many days for these records, and so it keeps to all of a Menu's claims.
spec fn is_supported(records: Ship, days: Int) -> Bool {
  any whole: Menu { records.agrees_with(whole.galley) and whole.days == days }
}

// The planning is done after the snapshot has ended, so that it holds no connection.
fn show_plan(_: Crew, request: http.Request) -> Plan {
  now = Clock.now()
  records = db.snapshot(tx => ship.load(edit tx, now))
  request.compute(() => plan_for(records))
}

// The claims here set the reply against the records, so they cover all the code in between.
fn plan_for(records: Ship) -> Plan {
  // No day is left out of the rotation, and each has its meals.
  claim result.rotation.size == min(result.complete_days, records.drinking.days_to_go)
  claim every day, planned in result.rotation { fills_its_sittings(records, day, planned.meals) }

  // What the cook is told to take each day is just what that day's meals need.
  claim every planned in result.rotation { fetches_its_needs(records, planned) }

  // The cook is only sent to a lot for what's in it, and hasn't been taken on an earlier day.
  claim every planned in result.rotation { are_on_record(records, planned.lockers) }
  claim overdraws_no_lot(records, result.rotation)

  // A cook who takes all that's listed never leaves the crew without their water or their reserve.
  claim spares_what_is_set_aside(records, result.rotation)
  claim spares_what_keeps_longest(records, result.rotation)

  // Nobody is served food that's past its date.
  claim every day, planned in result.rotation {
    planned.date == records.today.plus_days(day) and are_good_on(planned.lockers, planned.date)
  }

  // The stores support each count of days, and are only called enough if they last the crossing.
  claim is_supported(records, result.complete_days)
    and is_supported(records, result.usual_rotation_days)
  claim (result.outlook is :enough) == (result.complete_days >= records.drinking.days_to_go)

  found = planner.forecast(Frozen.of(records.galley()))
  to_earliest = max(time.days_between(records.today, records.voyage.earliest_arrival) + 1, 1)
  to_latest = records.drinking.days_to_go
  var shelves = records.shelves()
  rotation = planned_days(records, found.revised, edit shelves)
  Plan {
    today: records.today,
    outlook: outlook(found.complete_days, to_earliest, to_latest),
    complete_days: found.complete_days,
    complete_days_at_most: found.at_most_days,
    usual_rotation_days: found.usual_days,
    days_to_earliest_arrival: to_earliest,
    days_to_latest_arrival: to_latest,
    first_short_day: found.runs_out.map(_ => units.days_after(records.today, found.complete_days)),
    runs_out_first: found.runs_out.map(item => Shortage {
      item_id: records.items[item].id,
      name: records.items[item].name,
    }),
    rotation,
    going_off: going_off.listed(records, shelves),
  }
}

fn outlook(complete_days: Int, to_earliest: Int, to_latest: Int) -> Outlook {
  if complete_days >= to_latest { return :enough }
  if complete_days >= to_earliest { :enough_if_early } else { :short }
}

// Takes each day's picks off the shelves.
fn planned_days(records: Ship, revised: Menu, edit shelves: Shelves) -> List<PlannedDay> {
  proved require records.agrees_with(revised.galley) and records.accounts_for(shelves)
  claim result.size == revised.days
  claim every day, planned in result { fills_its_sittings(records, day, planned.meals) }
  claim every planned in result {
    fetches_its_needs(records, planned) and are_on_record(records, planned.lockers)
  }

  claim overdraws_no_lot(records, result) and spares_what_is_set_aside(records, result)
  claim spares_what_keeps_longest(records, result)
  claim every day, planned in result {
    planned.date == records.today.plus_days(day) and are_good_on(planned.lockers, planned.date)
  }

  var days = List<PlannedDay>()
  for day in 0..revised.days {
    invariant days.size == day
    invariant every done, planned in days { fills_its_sittings(records, done, planned.meals) }
    invariant every planned in days {
      fetches_its_needs(records, planned) and are_on_record(records, planned.lockers)
    }

    invariant every done, planned in days {
      planned.date == records.today.plus_days(done) and are_good_on(planned.lockers, planned.date)
    }

    // What's still in a lot and what's been listed from it come to what the records place there.
    invariant shelves.held.size == records.items.size and every row, item in records.items {
      every locker_id: Int {
        every use_by: Date? {
          in_lot(shelves.held[row], locker_id, use_by)
              + days.sum(planned => taken_from(planned.lockers, locker_id, item.id, use_by))
            == records.placed_in(locker_id, item.id, use_by)
        }
      }
    }

    invariant every row, item in records.items {
      every date: Date {
        good_on(shelves.held[row], date)
            + days.sum(planned => taken_good_on(planned.lockers, item.id, date))
          == records.good_on(item.id, date)
      }
    }

    invariant every row in 0..records.items.size {
      is_stocked(records, revised, day, row, shelves.held[row])
    }

    // The days so far take just what the menu cooks on them, which it keeps clear of the reserve.
    invariant every row, item in records.items {
      days.sum(planned => taken(planned.lockers, item.id))
        == cooked(revised.galley, revised.meals[..revised.galley.slot_count(day)], row)
    }

    days.push(planned_day(records, revised, day, edit shelves))
  }

  days
}

// Of one item, what keeps longest is whole. What's good on each day from this one on also covers
// the meals that are then still to come.
spec fn is_stocked(records: Ship, revised: Menu, day: Int, row: Int, held: [Lot]) -> Bool {
  item = records.items.get(row) else return false
  every date: Date {
    good_on(held, date) >= min(records.good_on(item.id, date), item.reserve)
  }
    and every later in day..revised.days {
      to_cook = cooked_from(revised.galley, revised.meals, later, row)
      if to_cook > 0 and records.today.plus_days(later) is some(date) {
        good_on(held, date) >= item.reserve + to_cook
      }
    }
}

fn planned_day(records: Ship, revised: Menu, day: Days, edit shelves: Shelves) -> PlannedDay {
  proved require records.agrees_with(revised.galley) and day < revised.days
  proved require shelves.held.size == records.items.size
    and every row, held in shelves.held { is_stocked(records, revised, day, row, held) }

  claim fills_its_sittings(records, day, result.meals) and fetches_its_needs(records, result)
  claim result.date == records.today.plus_days(day)
  claim are_on_record(records, result.lockers) and are_good_on(result.lockers, result.date)
  claim every row, item in records.items {
    taken(result.lockers, item.id) == cooked(revised.galley, meals_on(revised, day), row)
  }

  // The shelves lose just what's listed, and are still stocked for the days to come.
  claim shelves.held.size == records.items.size and every row, item in records.items {
    every locker_id: Int {
      every use_by: Date? {
        in_lot(shelves.held[row], locker_id, use_by)
            + taken_from(result.lockers, locker_id, item.id, use_by)
          == in_lot((old shelves).held[row], locker_id, use_by)
      }
    }
      and every date: Date {
        good_on(shelves.held[row], date) + taken_good_on(result.lockers, item.id, date)
          == good_on((old shelves).held[row], date)
      }
  }

  claim every row, held in shelves.held { is_stocked(records, revised, day + 1, row, held) }

  date = units.days_after(records.today, day)
  picks = shelves.pick_day(revised.needs_on(day), date)
  prove every row, held in shelves.held { is_stocked(records, revised, day + 1, row, held) } by {
    stays_stocked(records, revised, day, date, row, (old shelves).held[row], picks, held)
  }

  PlannedDay {
    date,
    meals: planned_meals(records, revised, day),
    lockers: listed_by_locker(records, picks),
  }
}

// Why picking earliest first is enough: of what keeps until a later date, a day's picks either take
// nothing, or leave all that's still good, which covers the rest of the menu and the reserve.
proof fn stays_stocked(
  records: Ship,
  revised: Menu,
  day: Int,
  today: Date,
  row: Int,
  before: [Lot],
  picks: [Pick],
  after: [Lot],
) {
  require 0 <= day < revised.days and records.today.plus_days(day) == today
  require is_stocked(records, revised, day, row, before)
  require picked(picks, row) == cooked(revised.galley, meals_on(revised, day), row)
  require is_left_by(after, picks, row, before) and went_earliest_first(after, today, before)
  claim is_stocked(records, revised, day + 1, row, after)

  need = picked(picks, row)
  prove every date: Date { good_on(after, date) >= good_on(before, date) - need }
  prove every later in day + 1..=revised.days {
    cooked_from(revised.galley, revised.meals, day, row)
      >= need + cooked_from(revised.galley, revised.meals, later, row)
  }

  prove cooked_from(revised.galley, revised.meals, day, row) >= need
}

fn planned_meals(records: Ship, revised: Menu, day: Days) -> List<PlannedMeal> {
  proved require records.agrees_with(revised.galley) and day < revised.days
  claim fills_its_sittings(records, day, result)
  claim every row, item in records.items {
    result.sum(meal => eaten(records, meal.meal_id, item.id))
      == cooked(revised.galley, meals_on(revised, day), row)
  }

  galley = revised.galley
  var meals = List<PlannedMeal>()
  for slot in galley.slot_count(day)..galley.slot_count(day + 1) {
    invariant meals.size == slot - galley.slot_count(day)
    invariant every at, planned in meals {
      meal = records.meals[revised.meals[galley.slot_count(day) + at]]
      planned.meal_id == meal.id
        and planned.name == meal.name
        and Int(planned.sitting) == galley.sitting_of(galley.slot_count(day) + at)
    }

    invariant every row, item in records.items {
      meals.sum(meal => eaten(records, meal.meal_id, item.id))
        == cooked(galley, revised.meals[galley.slot_count(day)..slot], row)
    }

    (meal, usual) = (records.meals[revised.meals[slot]], records.meals[galley.usual_at(slot)])
    prove every row, item in records.items {
      eaten(records, meal.id, item.id) == galley.needs[revised.meals[slot]][row]
    }

    meals.push(PlannedMeal {
      sitting: Sitting.all[galley.sitting_of(slot)],
      meal_id: meal.id,
      name: meal.name,
      instead_of: if meal.id == usual.id { none } else { usual.name },
    })
  }

  meals
}
