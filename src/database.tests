// These go round the routes, to show that the database keeps its rules by itself.
import keys { KeyChecks }
import sql
import server/scenarios { move_clock }
import server/test_db
import ./scene { held, keep_back, new_food, new_locker, put_in, set_sail, take_out, with_server }
import ./units { water_id }

with scenarios, Keys, KeyChecks = scene.fake_keys()

fn is_saved(statements: [sql.Statement]) -> Bool {
  with db.Pool = db.new_pool(), db.Db = test_db.of_scene() {
    db.transaction(tx => for statement in statements { tx.execute(statement) }) catch _ {
      return false
    }
  }

  true
}

// Two statements: one adds a record, and the other changes its lot to match.
fn movement(
  locker_id: Int,
  item_id: Int,
  kind: Str,
  change: Int,
  use_by: Str = "infinity",
  undoes: Int? = none,
) -> List<sql.Statement> {
  [
    """
      insert into entry (locker_id, item_id, use_by, kind, change, account_id, undoes)
      values ({locker_id}, {item_id}, {use_by}::text::date, {kind}, {change}, 1, {undoes})
      """,
    """
      update stock set amount = amount + {change}
      where locker_id = {locker_id} and item_id = {item_id} and use_by = {use_by}::text::date
      """,
  ]
}

fn is_cooked(locker_id: Int, item_id: Int, amount: Int, use_by: Str = "infinity") -> Bool {
  is_saved(movement(locker_id, item_id, "taken_for_cooking", -amount, use_by))
}

fn set_stock(amount: Int) -> sql.Statement { "update stock set amount = {amount}" }

test "stock is always the sum of its records, which can't be altered" {
  with_server(() => {
    (bilge, rice) = (new_locker("Bilge"), new_food("Rice"))
    put_in(bilge, rice, 10)
    stow = movement(bilge, rice, "stowed", 1)
    expect not is_saved(stow[..1]) and not is_saved(stow[1..])
    expect not is_saved(movement(bilge, rice, "spoiled", -11))
    expect not is_saved(["update entry set change = 11", set_stock(11)])
    expect not is_saved(["delete from entry", set_stock(0)])
    expect is_saved(stow)
    expect held(bilge, rice) == 11
  })
}

test "a write-off can't leave anything in its locker" {
  with_server(() => {
    (bilge, rice) = (new_locker("Bilge"), new_food("Rice"))
    put_in(bilge, rice, 10)
    expect not is_saved(movement(bilge, rice, "written_off", -9))
    expect is_saved(movement(bilge, rice, "written_off", -10))

    put_in(bilge, rice, 10)
    put_in(bilge, new_food("Beans"), 5)
    expect not is_saved(movement(bilge, rice, "written_off", -10))
  })
}

test "a take for cooking can't break into the reserve, which is counted over all lockers" {
  with_server(() => {
    (bilge, galley, rice) = (new_locker("Bilge"), new_locker("Galley"), new_food("Rice"))
    for locker in [bilge, galley] { put_in(locker, rice, 10) }
    put_in(bilge, new_food("Beans"), 100)
    keep_back(rice, 13)
    expect not is_cooked(bilge, rice, 8) and is_cooked(bilge, rice, 7)
    expect not is_cooked(galley, rice, 1)
    expect is_saved(movement(galley, rice, "taken_for_other", -10))
  })
}

test "a take for cooking can't break into the water that's still to be drunk" {
  with_server(() => {
    tank = new_locker("Tank")
    put_in(tank, water_id, 10_000)
    expect not is_cooked(tank, water_id, 1)  // There's no voyage yet.

    // Three days' drinking is 6,000.
    set_sail(people: 1, latest: "2027-03-03", utc_offset_hours: -3)
    keep_back(water_id, 1_000)
    expect not is_cooked(tank, water_id, 3_001) and is_cooked(tank, water_id, 2_000)

    // Only 2,000 of this counts toward today's ration, and none toward tomorrow's.
    _ = take_out(tank, water_id, 2_500, "drinking")
    move_clock(17h)  // 23:00 aboard
    expect not is_cooked(tank, water_id, 501) and is_cooked(tank, water_id, 400)
    move_clock(2h)
    expect not is_cooked(tank, water_id, 101) and is_cooked(tank, water_id, 100)

    move_clock(48h)
    expect not is_cooked(tank, water_id, 1)  // The latest arrival has passed.
  })
}

test "drinking water counts for the day on which it was drawn, whatever the clock does next" {
  with_server(() => {
    tank = new_locker("Tank")
    put_in(tank, water_id, 10_000)
    set_sail(people: 1, latest: "2027-03-03")
    move_clock(14h + 30m)  // 23:30 aboard
    _ = take_out(tank, water_id, 2_000, "drinking")

    set_sail(people: 1, latest: "2027-03-03", utc_offset_hours: 1)
    expect not is_cooked(tank, water_id, 4_001) and is_cooked(tank, water_id, 4_000)
  })
}

test "water that's found in a tank after a draw from it isn't taken to have been drunk" {
  with_server(() => {
    (tank, cask) = (new_locker("Tank"), new_locker("Cask"))
    for locker in [tank, cask] { put_in(locker, water_id, 5_000) }
    set_sail(people: 1, latest: "2027-03-01")
    expect is_saved(movement(tank, water_id, "counted", 100))
    _ = take_out(tank, water_id, 2_000, "drinking")
    for locker in [tank, cask] { expect is_saved(movement(locker, water_id, "counted", 500)) }

    // Of the 9,100 that are aboard, 500 are still to be drunk.
    expect is_cooked(cask, water_id, 5_500)
    expect not is_cooked(tank, water_id, 3_101) and is_cooked(tank, water_id, 3_100)
  })
}

test "a write-off can't touch another locker, or do anything but remove what's in its own" {
  with_server(() => {
    (bilge, galley, rice) = (new_locker("Bilge"), new_locker("Galley"), new_food("Rice"))
    for locker in [bilge, galley] { put_in(locker, rice, 10) }
    flood = movement(bilge, rice, "written_off", -10)
    expect not is_saved(flood + movement(galley, rice, "written_off", -10))
    expect not is_saved(movement(galley, rice, "spoiled", -1) + flood)
    expect not is_saved(
      movement(bilge, rice, "stowed", 1) + movement(bilge, rice, "written_off", -11)
    )
    expect not is_saved(
      movement(bilge, rice, "written_off", 1) + movement(bilge, rice, "written_off", -11)
    )
    expect is_saved(flood) and is_saved(movement(galley, rice, "written_off", -10))
  })
}

test "a record's kind is a known one, and fits its item and its direction" {
  with_server(() => {
    (bilge, rice) = (new_locker("Bilge"), new_food("Rice"))
    for item in [water_id, rice] { put_in(bilge, item, 10) }
    for (item, kind, change) in [
      (rice, "cooked", -1),
      (rice, "stowed", -1),
      (rice, "taken_for_cooking", 1),
      (rice, "taken_for_drinking", -1),
      (water_id, "taken_for_drinking", 1),
      (rice, "water_made", 1),
      (water_id, "water_made", -1),
    ] {
      expect not is_saved(movement(bilge, item, kind, change))
    }

    expect is_saved(movement(bilge, water_id, "taken_for_drinking", -1))
  })
}

test "records from before the rules on cooking and write-offs are kept, and can be written off" {
  inserts: List<Sql> = [
    "insert into locker (name) values ('Tank'), ('Cask')",
    "insert into voyage values (true, 1, 2000, '2027-03-01', '2027-03-02', 0)",
    """
      with stocked as (insert into stock values (1, 1, 5000), (2, 1, 10) returning *)
      insert into entry (locker_id, item_id, kind, change, account_id)
      select locker_id, item_id, 'water_made', amount, 1 from stocked
      """,
  ]
  scene.with_upgraded_server(:before_transaction_ids, inserts, () => {
    expect scene.write_off(2).int_at("entries.0.change") == -10
    expect not is_cooked(1, water_id, 1_001) and is_cooked(1, water_id, 1_000)
  })
}

test "no token can be stored for account 1" {
  with_server(() => {
    _ = scene.sign_on("mate", "skipper")
    expect not is_saved(["update account set token_hash = sha256('a token') where id = 1"])
    expect is_saved(["update account set token_hash = sha256('a token') where id = 2"])
  })
}

test "no white space around a name gets a second locker or item past the database" {
  with_server(() => {
    _ = new_locker("Water")
    for space in scene.white_space {
      for (name, is_new) in [("{space}WATER{space}", false), ("wa{space}ter", true)] {
        expect is_saved(["insert into locker (name) values ({name})"]) == is_new
        expect is_saved(["insert into item (name, unit) values ({name}, 'ml')"]) == is_new
      }
    }
  })
}

test "lockers and foods whose names look alike are kept, and no more can join them" {
  inserts: List<Sql> = [
    "insert into locker (name) values ('Tank'), ('tank')",
    """
      insert into item (name, unit)
      values ('Rice', 'g'), ('Rice ', 'g'), ('Oats ', 'g'), ('Water ', 'ml')
      """,
    """
      with stocked as (
        insert into stock select locker.id, item.id, 100 * locker.id + item.id from locker, item
        returning *)
      insert into entry (locker_id, item_id, kind, change, account_id)
      select locker_id, item_id, 'stowed', amount, 1 from stocked
      """,
  ]
  scene.with_upgraded_server(:before_name_and_token_rules, inserts, () => {
    skipper = scene.skipper()
    expect skipper.get("/entries").int_at("items.size") == 12
    for (locker, name) in [(1, "Tank"), (2, "tank")] {
      shown = skipper.get("/lockers/{locker}")
      expect shown.text_at("name") == name
      for (item, food) in [(3, "Rice"), (4, "Rice "), (5, "Oats "), (6, "Water ")] {
        expect shown.text_at("contents.{item - 1}.name") == food
        put_in(locker, item, 5)
        expect take_out(locker, item, 2, "cooking").status() == 201
        expect held(locker, item) == 100 * locker + item + 3
      }
    }

    expect scene.is_refused(skipper.post("/lockers", `{"name":"TANK"}`), "name_taken")
    expect scene.is_refused(skipper.post("/items", `{"name":"Oats","unit":"g"}`), "name_taken")
  })
}

test "each lot is the sum of its own records, and only food has a date" {
  with_server(() => {
    (bilge, rice) = (new_locker("Bilge"), new_food("Rice"))
    for use_by in ["2027-03-02", "none"] { put_in(bilge, rice, 10, use_by) }
    dated = movement(bilge, rice, "spoiled", -1, "2027-03-02")
    undated = movement(bilge, rice, "spoiled", -1)
    expect not is_saved([dated[0], undated[1]]) and is_saved(dated) and is_saved(undated)
    expect not is_saved(["update stock set use_by = '2027-03-09' where use_by = '2027-03-02'"])

    for item in [water_id, units.gas_id, rice] {
      expect is_saved(["insert into stock values (1, {item}, 0, '2027-03-09')"]) == (item == rice)
    }
  })
}

test "a move can't change a date" {
  with_server(() => {
    (bilge, galley, rice) = (new_locker("Bilge"), new_locker("Galley"), new_food("Rice"))
    for locker in [bilge, galley] {
      for use_by in ["2027-03-02", "2027-03-03", "none"] { put_in(locker, rice, 10, use_by) }
    }

    out = movement(bilge, rice, "moved", -4, "2027-03-02")
    for use_by in ["2027-03-03", "infinity", "2027-03-02"] {
      expect is_saved(out + movement(galley, rice, "moved", 4, use_by)) == (use_by == "2027-03-02")
    }
  })
}

test "a take for cooking can't have food that's past its date by the ship's clock" {
  with_server(() => {
    (bilge, rice) = (new_locker("Bilge"), new_food("Rice"))
    for use_by in ["2027-02-28", "2027-03-01"] { put_in(bilge, rice, 10, use_by) }
    expect not is_cooked(bilge, rice, 1, "2027-02-28") and is_cooked(bilge, rice, 1, "2027-03-01")

    set_sail(people: 1, latest: "2027-03-05", utc_offset_hours: -12)
    expect is_cooked(bilge, rice, 1, "2027-02-28")
    move_clock(4h)
    set_sail(people: 1, latest: "2027-03-05", utc_offset_hours: 12)
    expect not is_cooked(bilge, rice, 1, "2027-03-01")
    expect is_saved(movement(bilge, rice, "taken_for_other", -1, "2027-03-01"))
  })
}

test "a take for cooking can't leave a reserve that goes off sooner" {
  with_server(() => {
    (bilge, galley, rice) = (new_locker("Bilge"), new_locker("Galley"), new_food("Rice"))
    for use_by in ["2027-03-02", "2027-03-03", "none"] { put_in(bilge, rice, 10, use_by) }
    put_in(galley, rice, 10, "2027-03-03")
    keep_back(rice, 23)
    expect not is_cooked(bilge, rice, 1) and not is_cooked(galley, rice, 8, "2027-03-03")
    expect is_cooked(galley, rice, 7, "2027-03-03") and not is_cooked(bilge, rice, 1, "2027-03-03")
    expect is_cooked(bilge, rice, 10, "2027-03-02")
  })
}

fn newest_id() -> Int {
  test_db.rows("select max(id) from entry")[0][0]?.to_int() else panic("there's a record")
}

test "a record is only undone once, in its own lot and by the opposite amount" {
  with_server(() => {
    (bilge, galley) = (new_locker("Bilge"), new_locker("Galley"))
    (rice, beans) = (new_food("Rice"), new_food("Beans"))
    for (locker, item) in [(bilge, rice), (bilge, rice), (galley, rice), (bilge, beans)] {
      put_in(locker, item, 10)
    }

    put_in(bilge, rice, 10, "2027-03-02")
    expect not is_saved(movement(bilge, rice, "undone", -9, undoes: 1))
      and not is_saved(movement(bilge, rice, "undone", 10, undoes: 1))
    expect not is_saved(movement(galley, rice, "undone", -10, undoes: 1))
    expect not is_saved(movement(bilge, beans, "undone", -10, undoes: 1))
    expect not is_saved(movement(bilge, rice, "undone", -10, "2027-03-02", undoes: 1))
    expect not is_saved(movement(bilge, rice, "undone", -10, undoes: none))
    expect not is_saved(movement(bilge, rice, "spoiled", -10, undoes: 1))
    expect is_saved(movement(bilge, rice, "undone", -10, undoes: 1))
      and not is_saved(movement(bilge, rice, "undone", -10, undoes: 1))
    expect not is_saved(movement(bilge, rice, "undone", 10, undoes: newest_id()))
  })
}

test "a request is only undone whole, in order and by itself" {
  with_server(() => {
    (bilge, galley, rice) = (new_locker("Bilge"), new_locker("Galley"), new_food("Rice"))
    for locker in [bilge, galley] { put_in(locker, rice, 10) }
    _ = scene.move_to(bilge, rice, 4, galley)
    (back, out) = (
      movement(bilge, rice, "undone", 4, undoes: 3),
      movement(galley, rice, "undone", -4, undoes: 4),
    )
    expect not is_saved(back) and not is_saved(out) and not is_saved(out + back)
    for other in [
      movement(bilge, rice, "stowed", 1),
      movement(bilge, rice, "undone", -10, undoes: 1),
    ] {
      expect not is_saved(back + out + other) and not is_saved(other + back + out)
    }

    expect is_saved(back + out)
  })
}

// The database and the route have to agree on this.
fn expect_free_water(tank: Int, ml: Int) {
  expect not is_cooked(tank, water_id, ml + 1)
  expect scene.is_refused(take_out(tank, water_id, ml + 1, "cooking"), "set_aside")
  expect take_out(tank, water_id, ml, "cooking").status() == 201
}

test "a draw or a count that's been undone has no part in the day's drinking water" {
  with_server(() => {
    (tank, cask) = (new_locker("Tank"), new_locker("Cask"))
    put_in(tank, water_id, 4_000)
    put_in(cask, water_id, 1_500)
    set_sail(people: 1, latest: "2027-03-01")
    _ = take_out(tank, water_id, 1_500, "drinking")
    expect is_saved(movement(tank, water_id, "undone", 1_500, undoes: newest_id()))
    expect_free_water(tank, 3_500)

    // Nothing was drawn from the tank, so what's found in it can't be part of the cask's draw.
    _ = take_out(cask, water_id, 1_000, "drinking")
    expect is_saved(movement(tank, water_id, "counted", 300))
    expect_free_water(cask, 300)

    expect is_saved(movement(cask, water_id, "counted", 400))
    expect is_saved(movement(cask, water_id, "undone", -400, undoes: newest_id()))
    put_in(tank, water_id, 50)
    expect_free_water(tank, 50)
  })
}

test "water that's stowed in a tank after a draw from it isn't taken to have been drunk" {
  with_server(() => {
    (tank, cask) = (new_locker("Tank"), new_locker("Cask"))
    set_sail(people: 1, latest: "2027-03-01")
    put_in(tank, water_id, 3_000)
    _ = take_out(tank, water_id, 2_000, "drinking")
    for locker in [tank, cask] { put_in(locker, water_id, 500) }
    expect scene.make_water(tank, 300).status() == 201
    put_in(tank, water_id, 70)
    expect scene.undo(newest_id()).status() == 201

    // Of the 2,300 that are aboard, 500 are still to be drunk.
    expect is_cooked(cask, water_id, 500)
    expect_free_water(tank, 1_300)
  })
}

test "undoing yesterday's draw leaves today's drinking water alone" {
  with_server(() => {
    tank = new_locker("Tank")
    put_in(tank, water_id, 5_000)
    set_sail(people: 1, latest: "2027-03-02")
    id = take_out(tank, water_id, 1_500, "drinking").int_at("entries.0.id")
    move_clock(24h)
    _ = take_out(tank, water_id, 1_800, "drinking")
    expect is_saved(movement(tank, water_id, "undone", 1_500, undoes: id))
    expect_free_water(tank, 3_000)
  })
}
