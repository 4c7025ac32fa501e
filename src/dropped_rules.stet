// Rules that are no longer in force. Each is still a step of the migrations in database.stet, where
// a later step drops it, and like any step that has run, it can't be edited or removed.
import server/db_rules

// This is from before there were lots. lot_adds_up stands in its place.
pub const stock_adds_up = db_rules.always(
  "stock_adds_up",
  "stock",
  """
    amount = (select coalesce(sum(change), 0) from entry
      where locker_id = stock.locker_id and item_id = stock.item_id)
    """,
)

// The next three are early forms of cooking_spares_what_is_not_yet_drunk. The first put a draw on
// whichever day the ship's clock now gives it, and took no account of a count.
pub const cooking_spares_what_is_set_aside = db_rules.on_insert(
  "cooking_spares_what_is_set_aside",
  "entry",
  """
    new.kind <> 'taken_for_cooking'
      or (select sum(amount) from stock where item_id = new.item_id)
        - (select coalesce(sum(amount), 0) from reserve where item_id = new.item_id)
        >= case when new.item_id <> 1 then 0 else (
          select ship.ration * (voyage.latest_arrival - ship.today) + greatest(0, ship.ration - (
            select coalesce(-sum(change), 0) from entry
            where item_id = new.item_id and kind = 'taken_for_drinking'
              and recorded_at >= timezone('UTC', ship.today - ship.clock_shift)
              and recorded_at <= new.recorded_at))
          from voyage, lateral (
            select voyage.people * voyage.drinking_ml_per_person as ration,
              voyage.utc_offset_hours * interval '1 hour' as clock_shift,
              (timezone('UTC', new.recorded_at)
                + voyage.utc_offset_hours * interval '1 hour')::date as today) ship
          where voyage.water_id = new.item_id and voyage.latest_arrival >= ship.today) end
    """,
)

// The second is from before a draw could be undone.
pub const cooking_spares_drink_and_reserve = db_rules.on_insert(
  "cooking_spares_drink_and_reserve",
  "entry",
  """
    new.kind <> 'taken_for_cooking'
      or (select sum(amount) from stock where item_id = new.item_id)
        - (select coalesce(sum(amount), 0) from reserve where item_id = new.item_id)
        >= case when new.item_id <> 1 then 0 else (
          select people * drinking_ml_per_person * (latest_arrival - new.ship_date)
            + greatest(0, people * drinking_ml_per_person - (
              select greatest(0, coalesce(-sum(change), 0)) from entry
              where item_id = new.item_id and ship_date = new.ship_date
                and (kind = 'taken_for_drinking' or kind = 'counted' and change > 0 and exists (
                  select 1 from entry draw
                  where draw.item_id = new.item_id and draw.ship_date = new.ship_date
                    and draw.kind = 'taken_for_drinking'
                    and draw.locker_id = entry.locker_id and draw.id < entry.id))))
          from voyage
          where water_id = new.item_id and latest_arrival >= new.ship_date) end
    """,
)

// The third took water for drunk even if it was stowed back in its tank.
pub const cooking_spares_what_is_still_to_drink = db_rules.on_insert(
  "cooking_spares_what_is_still_to_drink",
  "entry",
  """
    new.kind <> 'taken_for_cooking'
      or (select sum(amount) from stock where item_id = new.item_id)
        - (select coalesce(sum(amount), 0) from reserve where item_id = new.item_id)
        >= case when new.item_id <> 1 then 0 else (
          select people * drinking_ml_per_person * (latest_arrival - new.ship_date)
            + greatest(0, people * drinking_ml_per_person - (
              select greatest(0, coalesce(-sum(change), 0)) from entry
              where item_id = new.item_id and ship_date = new.ship_date
                and entry.id not in (
                  select undoes from entry where item_id = new.item_id and undoes is not null)
                and (kind = 'taken_for_drinking' or kind = 'counted' and change > 0 and exists (
                  select 1 from entry draw
                  where draw.item_id = new.item_id and draw.ship_date = new.ship_date
                    and draw.kind = 'taken_for_drinking'
                    and draw.locker_id = entry.locker_id and draw.id < entry.id
                    and draw.id not in (
                      select undoes from entry
                      where item_id = new.item_id and undoes is not null)))))
          from voyage
          where water_id = new.item_id and latest_arrival >= new.ship_date) end
    """,
)
