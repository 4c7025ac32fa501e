// Finds what's set aside from cooking, which is the emergency reserve and the crew's drinking
// water.
import error
import time { Date }
import server/db { Tx }
import server/row
import ./access
import ./ledger { Kind }
import ./lots
import ./supply { Drinking, Stock }
import ./units { Amount, Total }
import ./voyage { Voyage }

// Fails with 409 once the latest arrival has passed, since nobody then knows how much to keep.
pub fn drinking(edit tx: Tx, crossing: Voyage, now: Moment) -> Drinking {
  today = crossing.today(now)
  days_to_go = crossing.days_to_go(today)
    else fail error.conflict("The skipper has to update the arrival dates.", code: "stale_arrival")

  Drinking {
    people: crossing.people,
    ml_per_person: crossing.drinking_ml_per_person,
    drawn_today: drawn_to_drink(edit tx, today),
    days_to_go,
  }
}

// Water that's stowed in a tank after a draw from it, or that a count then finds there, may be part
// of that draw, so the crew aren't taken to have had it. A record that's been undone is left out.
fn drawn_to_drink(edit tx: Tx, day: Date) -> Size {
  row.required(tx.one<Size>("""
    select greatest(0, coalesce(-sum(change), 0))::bigint
    from (
      select id, kind, change,
        min(id) filter (where kind = {Kind.taken_for_drinking})
          over (partition by locker_id) as first_draw
      from {ledger.standing()} where ship_date = {day} and item_id = {units.water_id}) water
    where kind = {Kind.taken_for_drinking}
      or (kind in ({Kind.stowed}, {Kind.counted}) and change > 0 and id > first_draw)
    """))
}

// How much of an item may be taken for cooking now, from all the lots with this date together. The
// reserve is what keeps longest, so what goes off sooner does nothing to cover it.
pub fn free_for_cooking(edit tx: Tx, item_id: Int, use_by: Date?) -> Total {
  stock = Stock {
    aboard: row.required(tx.one<Total>("""
      select coalesce(sum(amount), 0)::bigint from {access.stock()}
      where item_id = {item_id} and use_by >= {lots.stored_date(use_by)}
      """)),
    reserve: tx.one<Amount>("select amount from {access.reserves()} where item_id = {item_id}")
      else 0,
  }

  if item_id != units.water_id { return stock.for_cooking(0) }

  // This is the time that the take will be recorded at, and that the database's rule goes by. The
  // server's own clock could be on the other side of midnight.
  now = row.required(tx.one<Moment>("select now()"))
  crew = drinking(edit tx, voyage.current(edit tx), now)
  stock.for_cooking(crew.needed_for(crew.days_to_go))
}
