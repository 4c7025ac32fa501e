// The usual rotation, which is what the cook serves while there's enough of everything.
import error
import json { Json }
import sql { Row }
import time { Date }
import server/db { Tx }
import server/http
import server/verbs { Verbs }
import ./access { Cook, Crew }
import ./units { ShipDate }

pub fn add_routes(edit router: http.Router<access.Bearer>) {
  router.query("GET /rotation", show_rotation)
  router.change("PUT /rotation", set_rotation)
}

// Each field is a meal's id.
pub data UsualDay is Json, Row { breakfast: Int, lunch: Int, dinner: Int }

pub fn UsualDay.meal_ids(self) -> [Int; 3] { [@breakfast, @lunch, @dinner] }

pub type Cycle = List<UsualDay> where 1 <= it.size <= 60

// The days repeat for ever, before `starts_on` as well as after it.
pub data Rotation is Json { starts_on: ShipDate, days: Cycle }

// One turn of the rotation, beginning with the day that falls on `date`.
pub fn Rotation.turn_from(self, date: Date) -> List<UsualDay> {
  first = time.days_between(@starts_on, date).floor_mod(@days.size)
  @days[first..] + @days[..first]
}

data DayRow is Row { first_on: Date, day: UsualDay }

pub fn find(edit tx: Tx) -> Rotation? {
  rows = tx.all<DayRow>("select * from {access.rotation()} order by first_on")
  Rotation { starts_on: (try rows.first()).first_on, days: rows.map(each => each.day) }
}

fn show_rotation(_: Crew, edit tx: Tx) -> Rotation { error.found(find(edit tx)) }

fn set_rotation(cook: Cook, edit tx: Tx, new: Rotation) -> Rotation {
  known = Set.of(tx.all<Int>("select id from {access.meals()}"))
  if not new.days.all(day => day.meal_ids().all(id => known.has(id))) {
    fail error.bad_request("The rotation names a meal that isn't known.")
  }

  rows = List.filled_by(new.days.size, at => {
    DayRow { first_on: units.days_after(new.starts_on, at), day: new.days[at] }
  })

  tx.execute("delete from {access.rotation_to_change(cook)}")
  _ = tx.insert_all(access.rotation_to_change(cook), rows)
  new
}

pub fn has_meal(edit tx: Tx, meal_id: Int) -> Bool {
  usual = find(edit tx) else return false
  usual.days.any(day => day.meal_ids().has(meal_id))
}
