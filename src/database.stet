// The tables, and the rules that the database keeps whichever route writes to them.
//
// Every one of db_rules that's written out in this file is in force. The one on drinking water is
// cooking_spares_what_is_not_yet_drunk. When you drop a rule, move its text to dropped_rules.stet,
// and leave its step where it is.
import server/db
import server/db_rules
import server/idempotency_sql
import ./dropped_rules

pub type Migrations {}

// At startup the server runs any of these that it hasn't run before. To change a table, add a step
// at the end, and never edit one that has run.
pub Migrations is db.Schema {
  steps = [
    db.app_id("f006307f6eaa8b96"),
    idempotency_sql.create_table,
    db.step(
      "create_account",
      """
        create table account (
          id bigserial primary key,
          name text not null,
          role text not null,
          token_hash bytea unique);
        insert into account (name, role) values ('skipper', 'skipper')
        """,
    ),
    db.step(
      "create_locker",
      "create table locker (id bigserial primary key, name text not null unique)",
    ),
    db.step(
      "create_item",
      """
        create table item (id bigserial primary key, name text not null, unit text not null);
        create unique index item_name on item (lower(name));
        insert into item (name, unit) values ('water', 'ml'), ('gas', 'g')
        """,
    ),
    db.step(
      "create_stock_and_entry",
      """
        create table stock (
          locker_id bigint not null references locker,
          item_id bigint not null references item,
          amount bigint not null check (amount >= 0),
          primary key (locker_id, item_id));
        create index stock_by_item on stock (item_id);
        create table entry (
          id bigserial primary key,
          locker_id bigint not null,
          item_id bigint not null,
          kind text not null,
          change bigint not null,
          note text,
          account_id bigint not null references account,
          recorded_at timestamptz not null default now(),
          foreign key (locker_id, item_id) references stock);
        create index entry_by_stock on entry (locker_id, item_id)
        """,
    ),
    dropped_rules.stock_adds_up,
    db_rules.on_update("entry_is_final", "entry", "false"),
    db_rules.on_delete("entry_is_kept", "entry", "false"),
    db_rules.on_insert(
      "write_off_empties_locker",
      "entry",
      """
        new.kind <> 'written_off'
          or not exists (select 1 from stock where locker_id = new.locker_id and amount <> 0)
        """,
    ),
    db.step(
      "create_voyage",
      """
        create table voyage (
          is_the_one boolean primary key default true check (is_the_one),
          people bigint not null check (people > 0),
          drinking_ml_per_person bigint not null check (drinking_ml_per_person > 0),
          earliest_arrival date not null,
          latest_arrival date not null check (latest_arrival >= earliest_arrival),
          utc_offset_hours bigint not null)
        """,
    ),
    db.step(
      "create_reserve",
      """
        create table reserve (
          item_id bigint primary key references item,
          amount bigint not null check (amount >= 0));
        create index entry_by_time on entry (recorded_at)
        """,
    ),
    db.step(
      "create_meal",
      """
        create table meal (
          id bigserial primary key,
          name text not null unique,
          suits text[] not null,
          serves bigint not null check (serves > 0),
          water_ml bigint not null check (water_ml >= 0),
          gas_g bigint not null check (gas_g >= 0));
        create table ingredient (
          meal_id bigint not null references meal on delete cascade,
          item_id bigint not null references item,
          amount bigint not null check (amount > 0),
          primary key (meal_id, item_id))
        """,
    ),
    db.step(
      "create_rotation_day",
      """
        create table rotation_day (
          first_on date primary key,
          breakfast bigint not null references meal,
          lunch bigint not null references meal,
          dinner bigint not null references meal)
        """,
    ),
    db.step("create_served", "create table served (date date primary key, through text)"),

    // This ties the voyage to one item in the rule on cooking. Without it, every record of any item
    // would have to wait its turn to commit.
    db.step(
      "add_voyage_water_id",
      "alter table voyage add column water_id bigint not null default 1 check (water_id = 1)",
    ),
    dropped_rules.cooking_spares_what_is_set_aside,

    // Older records have no transaction. A restored database may use an id again, so the rule also
    // compares the time, which all of a transaction's records share.
    db.step(
      "add_entry_transaction",
      """
        alter table entry add column transaction_id xid8;
        alter table entry alter column transaction_id set default pg_current_xact_id()
        """,
    ),

    // With write_off_empties_locker, this makes a write-off remove exactly its own locker's stock.
    db_rules.on_insert(
      "write_off_touches_nothing_else",
      "entry",
      """
        new.kind <> 'written_off' or not exists (
          select 1 from entry
          where recorded_at = new.recorded_at and transaction_id = new.transaction_id
            and (locker_id <> new.locker_id or kind <> 'written_off' or change >= 0))
        """,
    ),

    // The rules above know a record by its kind, so one that's misspelled would get past them.
    // add_entry_undoes replaces this constraint with one that allows for undoing.
    db.step(
      "check_entry_kind",
      """
        alter table entry add constraint entry_fits_its_kind check (case
          when kind = 'stowed' then change > 0
          when kind = 'water_made' then change > 0 and item_id = 1
          when kind = 'taken_for_drinking' then change < 0 and item_id = 1
          when kind in ('taken_for_cooking', 'taken_for_other', 'spoiled', 'written_off')
            then change < 0
          else kind in ('moved', 'counted') end)
        """,
    ),

    // The ship's clock changes as she sails, so a record's date can't be worked out afterward. It's
    // null in older records, and in any that's made before there's a voyage.
    db.step(
      "add_entry_ship_date",
      """
        alter table entry add column ship_date date;
        create index entry_by_ship_date on entry (ship_date, item_id, locker_id, kind);
        create function set_ship_date() returns trigger language plpgsql as $$ begin
          new.ship_date := (
            select (timezone('UTC', new.recorded_at) + utc_offset_hours * interval '1 hour')::date
            from voyage);
          return new;
        end $$;
        create trigger entry_has_ship_date before insert on entry
          for each row execute function set_ship_date()
        """,
    ),
    dropped_rules.cooking_spares_drink_and_reserve,
    db_rules.drop("cooking_spares_what_is_set_aside"),

    // Account 1 signs in by SKIPPER_TOKEN alone. A stored token would outlive a change of that.
    db.step(
      "first_skipper_has_no_stored_token",
      """
        update account set token_hash = null where id = 1;
        alter table account add constraint first_skipper_has_no_stored_token
          check (id <> 1 or token_hash is null)
        """,
    ),

    // Two names look alike if they have the same key. It leaves out case, and at either end the
    // white space that a TrimmedName loses.
    db.step(
      "create_name_key",
      """
        create function name_key(name text) returns text language sql immutable
        return lower(regexp_replace(name, replace('^SPACE+|SPACE+$', 'SPACE',
          '[\\t-\\r \\u0085\\u00a0\\u1680\\u2000-\\u200d\\u2028\\u2029\\u202f\\u205f\\u2060\\u3000\\ufeff]'),
          '', 'g'))
        """,
    ),

    // A ship may have look-alikes from before these steps. All but the first of each are left out
    // of the index, and that first one keeps any more from being added.
    db.step(
      "item_names_look_different",
      """
        alter table item add column is_old_twin boolean not null default false;
        update item set is_old_twin = true
        where id not in (select min(id) from item group by name_key(name));
        create unique index item_by_name_key on item (name_key(name)) where not is_old_twin
        """,
    ),
    db.step(
      "locker_names_look_different",
      """
        alter table locker add column is_old_twin boolean not null default false;
        update locker set is_old_twin = true
        where id not in (select min(id) from locker group by name_key(name));
        create unique index locker_by_name_key on locker (name_key(name)) where not is_old_twin
        """,
    ),

    // A row of stock becomes one lot. An undated lot is kept under 'infinity' and not under null,
    // so that it can be part of a key, and sorts last. An older build would cook food of any date.
    db_rules.drop("stock_adds_up"),
    db.step(
      "add_use_by",
      """
        alter table entry drop constraint entry_locker_id_item_id_fkey,
          add column use_by date not null default 'infinity';
        alter table stock drop constraint stock_pkey,
          add column use_by date not null default 'infinity',
          add primary key (locker_id, item_id, use_by),
          add constraint only_food_is_dated check (item_id > 2 or use_by = 'infinity');
        alter table entry add constraint entry_locker_id_item_id_fkey
          foreign key (locker_id, item_id, use_by) references stock;
        create index entry_by_lot on entry (locker_id, item_id, use_by)
        """,
    ).block_rollback(),
    db_rules.always(
      "lot_adds_up",
      "stock",
      """
        amount = (select coalesce(sum(change), 0) from entry
          where locker_id = stock.locker_id and item_id = stock.item_id and use_by = stock.use_by)
        """,
    ),

    // Whatever a transaction moves out of a lot goes into one of the same item and date.
    db_rules.on_insert(
      "moving_keeps_the_date",
      "entry",
      """
        new.kind <> 'moved' or 0 = (
          select sum(change) from entry
          where recorded_at = new.recorded_at and transaction_id = new.transaction_id
            and item_id = new.item_id and use_by = new.use_by and kind = 'moved')
        """,
    ),

    // A record has no ship's date if there was no voyage, and it then goes by UTC.
    db.step(
      "check_cooking_date",
      """
        alter table entry add constraint cooked_food_is_good check (kind <> 'taken_for_cooking'
          or use_by >= coalesce(ship_date, timezone('UTC', recorded_at)::date))
        """,
    ),

    // The reserve is what keeps longest. So it's untouched just if that much is left which keeps at
    // least as long as what was taken.
    db_rules.on_insert(
      "cooking_spares_what_keeps_longest",
      "entry",
      """
        new.kind <> 'taken_for_cooking'
          or (select sum(amount) from stock where item_id = new.item_id and use_by >= new.use_by)
            >= (select coalesce(sum(amount), 0) from reserve where item_id = new.item_id)
        """,
    ),

    // The index is what keeps a record from being undone twice. An older build can't read a record
    // of the new kind, and would take water for drunk after its draw was undone.
    db.step(
      "add_entry_undoes",
      """
        alter table entry add column undoes bigint references entry,
          drop constraint entry_fits_its_kind,
          add constraint entry_fits_its_kind check ((kind = 'undone') = (undoes is not null) and case
            when kind = 'stowed' then change > 0
            when kind = 'water_made' then change > 0 and item_id = 1
            when kind = 'taken_for_drinking' then change < 0 and item_id = 1
            when kind in ('taken_for_cooking', 'taken_for_other', 'spoiled', 'written_off')
              then change < 0
            else kind in ('moved', 'counted', 'undone') end);
        create unique index entry_is_undone_once on entry (undoes) where undoes is not null
        """,
    ).block_rollback(),

    // A transaction that undoes a record has the opposite of each of that request's, in order, and
    // nothing else. Its first such record checks that for the rest, as there can be thousands. The
    // oldest records have no transaction, so there the time, account and kind have to do.
    //
    // As one of db_rules, this would have every record wait its turn to commit. It needs no turns,
    // since a request's records are saved together and never change.
    db.step(
      "undo_mirrors_one_request",
      """
        create function check_undo() returns trigger language plpgsql as $$ begin
          if exists (
            select 1 from entry
            where recorded_at = new.recorded_at and transaction_id = new.transaction_id
              and kind = 'undone' and id < new.id)
          then return null; end if;
          if array(
            select (undoes, locker_id, item_id, use_by, -change) from entry
            where recorded_at = new.recorded_at and transaction_id = new.transaction_id order by id)
          = array(
            select (part.id, part.locker_id, part.item_id, part.use_by, part.change)
            from entry original join entry part using (recorded_at, account_id, kind)
            where original.id = new.undoes and kind <> 'undone'
              and part.transaction_id is not distinct from original.transaction_id
            order by part.id)
          then return null; end if;
          raise 'an undo has to be the opposite of one whole request';
        end $$;
        create constraint trigger undo_mirrors_one_request after insert on entry
          deferrable initially deferred for each row when (new.kind = 'undone')
          execute function check_undo()
        """,
    ),
    dropped_rules.cooking_spares_what_is_still_to_drink,
    db_rules.drop("cooking_spares_drink_and_reserve"),

    // This says again what src/set_aside.stet works out, and shares no code with it. It has no
    // message, since the route refuses such a take first, and a 500 is what the tests notice. With
    // no voyage, or one that's overdue, the drinking water is null, and that breaks the rule.
    db_rules.on_insert(
      "cooking_spares_what_is_not_yet_drunk",
      "entry",
      """
        new.kind <> 'taken_for_cooking'
          or (select sum(amount) from stock where item_id = new.item_id)
            - (select coalesce(sum(amount), 0) from reserve where item_id = new.item_id)
            >= case when new.item_id <> 1 then 0 else (
              select people * drinking_ml_per_person * (latest_arrival - new.ship_date)
                + greatest(0, people * drinking_ml_per_person - (
                  select greatest(0, coalesce(-sum(change), 0)) from entry
                  where item_id = new.item_id and ship_date = new.ship_date
                    and entry.id not in (
                      select undoes from entry where item_id = new.item_id and undoes is not null)
                    and (kind = 'taken_for_drinking'
                      or kind in ('stowed', 'counted') and change > 0 and exists (
                        select 1 from entry draw
                        where draw.item_id = new.item_id and draw.ship_date = new.ship_date
                          and draw.kind = 'taken_for_drinking'
                          and draw.locker_id = entry.locker_id and draw.id < entry.id
                          and draw.id not in (
                            select undoes from entry
                            where item_id = new.item_id and undoes is not null)))))
              from voyage
              where water_id = new.item_id and latest_arrival >= new.ship_date) end
        """,
    ),
    db_rules.drop("cooking_spares_what_is_still_to_drink"),
  ]
}
