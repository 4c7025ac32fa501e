// Which of today's sittings are over. Their stores have already left the lockers, so a plan that
// still had them would count them twice.
import error
import json { Json }
import sql { Row }
import time { Date }
import server/db { Tx }
import server/http
import server/verbs { Verbs }
import ./access { Cook }
import ./galley { SittingCount }
import ./recipe { Sitting }
import ./voyage

pub fn add_routes(edit router: http.Router<access.Bearer>) {
  router.change("PUT /served", set_served)
}

// `through` is the last sitting that's over, if any is.
data Served is Json, Row { date: Date, through: Sitting? }

// The request names the day, so that one which is held up past midnight can't cancel the next day's
// meals.
fn set_served(cook: Cook, edit tx: Tx, new: Served) -> Served {
  if new.date != voyage.current(edit tx).today(Clock.now()) {
    fail error.conflict("That isn't today's date by the ship's clock.", code: "not_today")
  }

  tx.execute("""
    insert into {access.served_to_change(cook)} (date, through) values ({new.date}, {new.through})
    on conflict (date) do update set through = excluded.through
    """)
  new
}

pub fn count_on(edit tx: Tx, date: Date) -> SittingCount {
  marked = tx.one<Served>("select * from {access.served()} where date = {date}")
  last = marked?.through else return 0
  Int(last) + 1
}
