// Plans for a ship whose chicken has dates. Today is 2027-03-01, and she arrives on the 5th.
import json
import keys { KeyChecks }
import sql
import server/scenarios { Reply, move_clock }
import ./scene { Dish, new_food, new_locker, new_meal, put_in, rotate, skipper, with_server }
import ./units

with scenarios, Keys, KeyChecks = scene.fake_keys()

// These are the ids that `provision` leaves.
const a = 1
const b = 2
const tank = 3
const chicken = 3
const biscuit = 4
const stew = 1
const biscuit_meal = 2

fn provision(biscuit_g: Int = 10_000) {
  for name in ["A", "B", "Tank"] { _ = new_locker(name) }
  for name in ["Chicken", "Biscuit"] { _ = new_food(name) }
  put_in(tank, units.water_id, 900_000)
  put_in(b, biscuit, biscuit_g)
  set_menu()
}

fn set_menu() {
  _ = new_meal(Dish { name: "Stew", suits: ["dinner"], foods: [(chicken, 100)] })
  _ = new_meal(Dish { name: "Biscuit", foods: [(biscuit, 100)] })
  _ = rotate([[biscuit_meal, biscuit_meal, stew]])
  scene.set_sail(people: 1, latest: "2027-03-05")
}

fn shown() -> Reply { skipper().get("/plan") }

fn dinners(plan: Reply) -> Text {
  List
    .filled_by(plan.int_at("rotation.size"), day => plan.text_at("rotation.{day}.meals.2.name"))
    .join(" ")
}

// It's all that's listed, and is chicken.
fn expect_going_off(plan: Reply, locker: Int, use_by: Str, amount: Int) {
  lot = json.object().put("locker_id", locker).put("item_id", chicken).put("name", "Chicken")
  expect plan.json_at("going_off") == "[{lot.put("use_by", use_by).put("amount", amount).finish()}]"
}

// The complete days, the usual ones and the outlook.
fn counts(plan: Reply) -> Text {
  ["complete_days", "usual_rotation_days", "outlook"].map(name => plan.text_at(name)).join(" ")
}

test "a meal is only planned while its food is good, and the days are counted by that" {
  with_server(() => {
    provision(biscuit_g: 1_300)
    put_in(a, chicken, 500, "2027-03-02")
    plan = shown()
    expect dinners(plan) == "Stew Stew Biscuit Biscuit Biscuit" and counts(plan) == "5 2 enough"
    expect_going_off(plan, a, "2027-03-02", 300)

    _ = scene.take_out(b, biscuit, 100, "other")
    expect counts(shown()) == "4 2 short"
  })
}

test "the same chicken lasts the crossing if it's undated" {
  with_server(() => {
    provision(biscuit_g: 1_300)
    put_in(a, chicken, 500)
    expect counts(shown()) == "6 5 enough" and not shown().contains("use_by")
  })
}

test "a stand-in comes early where its food wouldn't keep" {
  with_server(() => {
    provision(biscuit_g: 1_300)
    _ = rotate([[biscuit_meal; 3]])
    put_in(a, chicken, 200, "2027-03-02")
    plan = shown()
    expect dinners(plan) == "Stew Stew Biscuit Biscuit Biscuit" and counts(plan) == "5 4 enough"
    expect plan.text_at("rotation.0.meals.2.instead_of") == "Biscuit"
    expect plan.json_at("going_off") == "[]"
  })
}

test "food is picked earliest first over the whole ship, from what's good that day" {
  with_server(() => {
    provision()
    put_in(a, chicken, 200, "2027-03-02")
    put_in(a, chicken, 100)
    for use_by in ["2027-02-28", "2027-03-03"] { put_in(b, chicken, 100, use_by) }
    plan = shown()
    expect dinners(plan) == "Stew Stew Stew Stew Biscuit"
    expect_going_off(plan, b, "2027-02-28", 100)
    for day, (locker, dated) in [
      (a, `"use_by":"2027-03-02",`),
      (a, `"use_by":"2027-03-02",`),
      (b, `"use_by":"2027-03-03",`),
      (a, ""),
    ] {
      expect plan.int_at("rotation.{day}.lockers.0.locker_id") == locker
      expect plan.json_at("rotation.{day}.lockers.0.items.0")
        == `{"item_id":3,"name":"Chicken",` + dated + `"amount":100,"unit":"g"}`
    }
  })
}

test "the plan leaves what keeps longest as the reserve" {
  with_server(() => {
    provision()
    put_in(a, chicken, 300, "2027-03-02")
    put_in(a, chicken, 200)
    scene.keep_back(chicken, 200)
    plan = shown()
    expect dinners(plan) == "Stew Stew Biscuit Biscuit Biscuit"
    expect_going_off(plan, a, "2027-03-02", 100)
  })
}

test "the plan goes by the ship's date" {
  with_server(() => {
    provision()
    move_clock(4h)  // 13:00 UTC
    put_in(a, chicken, 500, "2027-03-01")
    expect dinners(shown()) == "Stew Biscuit Biscuit Biscuit Biscuit"
    scene.set_sail(people: 1, latest: "2027-03-05", utc_offset_hours: 12)
    expect dinners(shown()) == "Biscuit Biscuit Biscuit Biscuit"
  })
}

test "what's going off is in order of date, locker and item, up to the day before arrival" {
  with_server(() => {
    provision()
    (eggs, pears) = (new_food("Eggs"), new_food("Pears"))
    in_order = [
      ("2027-03-02", b, pears),
      ("2027-03-04", a, eggs),
      ("2027-03-04", a, pears),
      ("2027-03-04", b, eggs),
    ]
    for (use_by, locker, item) in reverse in_order { put_in(locker, item, 6, use_by) }
    put_in(a, eggs, 6, "2027-03-05")
    scene.keep_back(eggs, 99)
    _ = scene.arrive_between("2027-03-02", "2027-03-05")

    plan = shown()
    expect plan.int_at("going_off.size") == in_order.size
    for at, (use_by, locker, item) in in_order {
      expect plan.text_at("going_off.{at}.use_by") == use_by
      expect plan.int_at("going_off.{at}.locker_id") == locker
      expect plan.int_at("going_off.{at}.item_id") == item
    }
  })
}

test "a database from before there were dates has the plan that it had, and nothing going off" {
  inserts: List<Sql> = [
    "insert into locker (name) values ('A'), ('B'), ('Tank')",
    "insert into item (name, unit) values ('Chicken', 'g'), ('Biscuit', 'g')",
    """
      with stocked as (
        insert into stock values (1, 3, 500), (2, 4, 10000), (3, 1, 900000) returning *)
      insert into entry (locker_id, item_id, kind, change, account_id)
      select locker_id, item_id, 'stowed', amount, 1 from stocked
      """,
  ]
  scene.with_upgraded_server(:before_use_by_dates, inserts, () => {
    set_menu()
    plan = shown()
    expect dinners(plan) == "Stew Stew Stew Stew Stew" and counts(plan) == "35 5 enough"
    expect plan.json_at("going_off") == "[]" and not plan.contains("use_by")
  })
}
