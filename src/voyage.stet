// What the skipper knows of the crossing: who's aboard, what they drink, and when they'll arrive.
import error
import json { Json }
import sql { Row }
import time { Date }
import server/db { Tx }
import server/http
import server/row
import server/verbs { Verbs }
import ./access { Crew, Skipper }
import ./units { Days, People, Ration, ShipDate }

pub fn add_routes(edit router: http.Router<access.Bearer>) {
  router.query("GET /voyage", show_voyage)
  router.change("PUT /voyage", set_voyage)
  router.change("PUT /voyage/arrival", set_arrival)
}

pub type UtcOffset = Int where -12 <= it <= 14

pub data Voyage is Json, Row {
  people: People,
  drinking_ml_per_person: Ration,
  earliest_arrival: ShipDate,
  latest_arrival: ShipDate,
  utc_offset_hours: UtcOffset,
}

// The date by the ship's clock.
pub fn Voyage.today(self, now: Moment) -> Date { time.date(now + 1h * @utc_offset_hours) }

// Counts both today and the latest day of arrival. It's none once that day has passed, or if it's
// too far off to plan for.
pub fn Voyage.days_to_go(self, today: Date) -> Days? {
  days = time.days_between(today, @latest_arrival) + 1
  if days >= 1 { Days.of(days) } else { none }
}

fn find(edit tx: Tx) -> Voyage? { tx.one<Voyage>("select * from {access.voyage()}") }

pub fn current(edit tx: Tx) -> Voyage {
  find(edit tx) else fail error.conflict("The skipper hasn't set the voyage.", code: "no_voyage")
}

// The ship's date at the time that this transaction's records are given, which is what the
// database's rules go by. With no voyage, it's the date in UTC.
pub fn date_of_records(edit tx: Tx) -> Date {
  now = row.required(tx.one<Moment>("select now()"))
  if find(edit tx) is some(crossing) { crossing.today(now) } else { time.date(now) }
}

fn show_voyage(_: Crew, edit tx: Tx) -> Voyage { error.found(find(edit tx)) }

data NewVoyage {
  people: People,
  drinking_ml_per_person: Ration,
  earliest_arrival: ShipDate,
  latest_arrival: ShipDate,
  utc_offset_hours: UtcOffset? = none,
}

NewVoyage is Json { null_is_none = false }

// If no offset is given, the ship's clock stays as it is. A new ship's is at UTC.
fn set_voyage(skipper: Skipper, edit tx: Tx, new: NewVoyage) -> Voyage {
  revised = Voyage {
    people: new.people,
    drinking_ml_per_person: new.drinking_ml_per_person,
    earliest_arrival: new.earliest_arrival,
    latest_arrival: new.latest_arrival,
    utc_offset_hours: new.utc_offset_hours else find(edit tx)?.utc_offset_hours else 0,
  }

  save(skipper, edit tx, revised)
}

data Arrival is Json { earliest: ShipDate, latest: ShipDate }

fn set_arrival(skipper: Skipper, edit tx: Tx, new: Arrival) -> Voyage {
  revised = Voyage {
    ..current(edit tx),
    earliest_arrival: new.earliest,
    latest_arrival: new.latest,
  }

  save(skipper, edit tx, revised)
}

fn save(skipper: Skipper, edit tx: Tx, new: Voyage) -> Voyage {
  if new.earliest_arrival > new.latest_arrival {
    fail error.bad_request("The earliest arrival can't be after the latest.")
  }

  if new.days_to_go(new.today(Clock.now())) is none {
    fail error.bad_request("The latest arrival has to be today, or within a year.")
  }

  tx.execute("delete from {access.voyage_to_change(skipper)}")
  tx.insert(access.voyage_to_change(skipper), new)
  new
}
