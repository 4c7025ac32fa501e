// The plan that the cook and the skipper read. It's worked out afresh from the records each time.
import json { Json }
import time { Date }
import server/db
import server/http
import server/verbs { Verbs }
import ./access { Crew }
import ./menu { Menu }
import ./picking { Pick }
import ./planner
import ./recipe { Sitting }
import ./ship { Ship }
import ./units { Days, Unit }

pub fn add_routes(edit router: http.Router<Text>) {
  // The largest ship's plan takes some seconds to find, and is megabytes long.
  router.with(http.Options { cpu: 2s, slow: :finish }, group => group.read("GET /plan", show_plan))
}

// Every count of days includes today.
data Plan {
  today: Date,
  outlook: Outlook,
  complete_days: Int,
  complete_days_at_most: Int,
  usual_rotation_days: Int,
  days_to_earliest_arrival: Int,
  days_to_latest_arrival: Int,
  first_short_day: Date?,
  runs_out_first: Shortage?,
  rotation: List<PlannedDay>,
}

Plan is Json { writes_null = true }

type Outlook = enough | enough_if_early | short

data Shortage { item_id: Int, name: Text }

data PlannedDay { date: Date, meals: List<PlannedMeal>, lockers: List<LockerToOpen> }

// `instead_of` names the usual meal, if this one stands in for it.
data PlannedMeal { sitting: Sitting, meal_id: Int, name: Text, instead_of: Text? }

data LockerToOpen { locker_id: Int, name: Text, items: List<ItemToTake> }
data ItemToTake { item_id: Int, name: Text, amount: Int, unit: Unit }

// The planning is done after the snapshot has ended, so that it holds no connection.
fn show_plan(_: Crew, request: http.Request) -> Plan {
  now = Clock.now()
  records = db.snapshot(tx => ship.load(edit tx, now))
  request.compute(() => plan_for(records))
}

fn plan_for(records: Ship) -> Plan {
  found = planner.forecast(Frozen.of(records.galley()))
  to_earliest = max(time.days_between(records.today, records.voyage.earliest_arrival) + 1, 1)
  to_latest = records.drinking.days_to_go
  Plan {
    today: records.today,
    outlook: outlook(found.complete_days, to_earliest, to_latest),
    complete_days: found.complete_days,
    complete_days_at_most: found.at_most_days,
    usual_rotation_days: found.usual_days,
    days_to_earliest_arrival: to_earliest,
    days_to_latest_arrival: to_latest,
    first_short_day: found.runs_out.map(_ => units.days_after(records.today, found.complete_days)),
    runs_out_first: found.runs_out.map(item => Shortage {
      item_id: records.items[item].id,
      name: records.items[item].name,
    }),
    rotation: planned_days(records, found.revised),
  }
}

fn outlook(complete_days: Int, to_earliest: Int, to_latest: Int) -> Outlook {
  if complete_days >= to_latest { return :enough }
  if complete_days >= to_earliest { :enough_if_early } else { :short }
}

fn planned_days(records: Ship, revised: Menu) -> List<PlannedDay> {
  var shelves = records.shelves(), days = List<PlannedDay>()
  for day in 0..revised.days {
    days.push(PlannedDay {
      date: units.days_after(records.today, day),
      meals: planned_meals(records, revised, day),
      lockers: lockers_to_open(records, shelves.pick_day(revised.needs_on(day))),
    })
  }

  days
}

fn planned_meals(records: Ship, revised: Menu, day: Days) -> List<PlannedMeal> {
  galley = revised.galley
  var meals = List<PlannedMeal>()
  for slot in galley.slot_count(day)..galley.slot_count(day + 1) {
    (meal, usual) = (records.meals[revised.meals[slot]], records.meals[galley.usual_at(slot)])
    meals.push(PlannedMeal {
      sitting: Sitting.all[galley.sitting_of(slot)],
      meal_id: meal.id,
      name: meal.name,
      instead_of: if meal.id == usual.id { none } else { usual.name },
    })
  }

  meals
}

fn lockers_to_open(records: Ship, picks: [Pick]) -> List<LockerToOpen> {
  var lockers = List<LockerToOpen>()
  for from_one in picks.chunks_by(pick => pick.locker) {
    locker = records.lockers[from_one[0].locker]
    items = from_one.map(pick => {
      item = records.items[pick.item]
      ItemToTake { item_id: item.id, name: item.name, amount: pick.amount, unit: item.unit }
    })

    lockers.push(LockerToOpen { locker_id: locker.id, name: locker.name, items })
  }

  lockers
}
