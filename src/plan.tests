import keys { KeyChecks }
import server/scenarios { Reply, move_clock }
import ./scene {
  Dish, arrive_between, is_refused, keep_back, new_food, new_locker, new_meal, put_in, rotate,
  set_sail, skipper, with_server,
}
import ./units { gas_id, water_id }

with scenarios, Keys, KeyChecks = scene.fake_keys()

// These are the ids that `provision` leaves.
const tank = 1
const gas_locker = 2
const dry_store = 3
const forepeak = 4
const rice = 3
const biscuit = 4

// Ten people have five days to go. The gas will boil rice for six, and there's biscuit for two.
fn provision() {
  for name in ["Tank", "Gas locker", "Dry store", "Forepeak"] { _ = new_locker(name) }
  for name in ["Rice", "Biscuit"] { _ = new_food(name) }
  put_in(tank, water_id, 400_000)
  put_in(gas_locker, gas_id, 2_300)
  put_in(dry_store, rice, 90_000)
  put_in(forepeak, biscuit, 9_000)
  keep_back(water_id, 50_000)
  keep_back(gas_id, 500)

  boiled = new_meal(Dish {
    name: "Boiled rice",
    suits: [],
    water_ml: 200,
    gas_g: 10,
    foods: [(rice, 100)],
  })

  _ = new_meal(Dish { name: "Dry biscuit", foods: [(biscuit, 150)] })
  _ = rotate([[boiled; 3]])
  set_sail(people: 10, latest: "2027-03-05")
}

fn shown() -> Reply { skipper().get("/plan") }

test "the rotation is revised when the crossing takes longer" {
  with_server(() => {
    provision()
    before = shown()
    expect before.text_at("outlook") == "enough" and before.int_at("rotation.size") == 5
    expect before.int_at("complete_days") == 8 and before.int_at("usual_rotation_days") == 6
    expect before.json_at("runs_out_first") == `{"item_id":2,"name":"gas"}`
    expect before.text_at("first_short_day") == "2027-03-09"
    expect not before.contains("Dry biscuit")

    _ = arrive_between("2027-03-06", "2027-03-07")
    after = shown()
    expect after.text_at("outlook") == "enough" and after.int_at("rotation.size") == 7
    expect after.text_at("rotation.5.meals.2.name") == "Boiled rice"
    expect after.text_at("rotation.6.date") == "2027-03-07"
    expect after.json_at("rotation.6.meals.0")
      == `{"sitting":"breakfast","meal_id":2,"name":"Dry biscuit","instead_of":"Boiled rice"}`
  })
}

test "the outlook sets the complete days against both arrival dates" {
  with_server(() => {
    provision()
    _ = arrive_between("2027-03-08", "2027-03-08")
    expect shown().text_at("outlook") == "enough"
    _ = arrive_between("2027-03-08", "2027-03-09")
    expect shown().text_at("outlook") == "enough_if_early"
    _ = arrive_between("2027-03-09", "2027-03-09")
    expect shown().text_at("outlook") == "short" and shown().int_at("rotation.size") == 8
  })
}

test "a long delay leaves no water to cook with, until more is made" {
  with_server(() => {
    provision()
    _ = arrive_between("2027-03-10", "2027-03-18")  // The crew will drink 360 litres of the 350.
    thirsty = shown()
    expect thirsty.int_at("complete_days") == 2 and thirsty.int_at("usual_rotation_days") == 0
    expect thirsty.text_at("rotation.1.meals.2.name") == "Dry biscuit"
    expect thirsty.text_at("runs_out_first.name") == "water"

    _ = skipper().post("/lockers/{tank}/water-made", `{"amount":16000}`)
    expect shown().int_at("complete_days") == 3
  })
}

test "a flooded locker and an extra hand each shorten the plan" {
  with_server(() => {
    provision()
    _ = scene.write_off(forepeak)
    expect shown().int_at("complete_days") == 6
    set_sail(people: 11, latest: "2027-03-05")
    expect shown().int_at("complete_days") == 5
  })
}

test "a meal only stands in at a sitting that it suits" {
  with_server(() => {
    provision()
    only_lunch = Dish { name: "Dry biscuit", suits: ["lunch"], foods: [(biscuit, 150)] }
    _ = skipper().put("/meals/2", only_lunch.body())
    _ = scene.write_off(gas_locker)
    expect shown().int_at("complete_days") == 0 and shown().text_at("runs_out_first.name") == "gas"
  })
}

test "there's no plan without a voyage, a rotation and an arrival that's still to come" {
  with_server(() => {
    expect is_refused(shown(), "no_voyage")
    set_sail(people: 10, latest: "2027-03-05")
    expect is_refused(shown(), "no_rotation")

    provision()
    move_clock(24h * 4)
    expect shown().int_at("rotation.size") == 1
    move_clock(24h)
    expect is_refused(shown(), "stale_arrival")
  })
}

test "the cook is sent to the lockers that hold each day's food, water and gas" {
  with_server(() => {
    provision()
    _ = scene.move_to(dry_store, rice, 4_000, forepeak)
    plan = shown()
    expect plan.json_at("rotation.0.lockers.0")
      == `{"locker_id":1,"name":"Tank","items":`
        + `[{"item_id":1,"name":"water","amount":6000,"unit":"ml"}]}`
    expect plan.int_at("rotation.0.lockers.1.items.0.amount") == 300
    expect plan.int_at("rotation.0.lockers.size") == 3
    expect plan.text_at("rotation.0.lockers.2.name") == "Forepeak"
    expect plan.text_at("rotation.1.lockers.2.name") == "Dry store"
    expect plan.int_at("rotation.1.lockers.2.items.0.amount") == 3_000
    expect plan.int_at("rotation.1.lockers.size") == 3

    _ = scene.write_off(forepeak)
    expect not shown().contains("Forepeak")
  })
}

fn draw_todays_stores(plan: Reply) {
  for at in 0..plan.int_at("rotation.0.lockers.size") {
    locker = "rotation.0.lockers.{at}"
    for line in 0..plan.int_at("{locker}.items.size") {
      item_id = plan.int_at("{locker}.items.{line}.item_id")
      amount = plan.int_at("{locker}.items.{line}.amount")
      taken = scene.take_out(plan.int_at("{locker}.locker_id"), item_id, amount, "cooking")
      expect taken.status() == 201
    }
  }
}

test "a crew that follows a tight plan makes landfall with just the reserve" {
  with_server(() => {
    provision()
    _ = arrive_between("2027-03-08", "2027-03-08")
    _ = scene.send("count", tank, water_id, 50_000 + 160_000 + 36_000)
    for day in 0..8 {
      expect scene.take_out(tank, water_id, 20_000, "drinking").status() == 201
      plan = shown()
      expect plan.int_at("complete_days") == 8 - day and plan.text_at("outlook") == "enough"
      draw_todays_stores(plan)
      move_clock(24h)
    }

    expect scene.held(tank, water_id) == 50_000 and scene.held(gas_locker, gas_id) == 500
  })
}

test "a sitting that's over isn't planned again, until the next day" {
  with_server(() => {
    provision()
    _ = scene.take_out(gas_locker, gas_id, 200, "cooking")
    expect shown().int_at("usual_rotation_days") == 5

    expect skipper().put("/served", `{"date":"2027-03-01","through":"lunch"}`).status() == 200
    plan = shown()
    expect plan.int_at("usual_rotation_days") == 6 and plan.int_at("rotation.0.meals.size") == 1
    expect plan.text_at("rotation.0.meals.0.sitting") == "dinner"
    expect plan.int_at("rotation.0.lockers.1.items.0.amount") == 100
    expect plan.text_at("rotation.1.meals.0.sitting") == "breakfast"

    _ = skipper().put("/served", `{"date":"2027-03-01","through":null}`)
    expect shown().int_at("rotation.0.meals.size") == 3
    _ = skipper().put("/served", `{"date":"2027-03-01","through":"dinner"}`)
    expect shown().int_at("rotation.0.meals.size") == 0

    move_clock(24h)
    late = skipper().put("/served", `{"date":"2027-03-01","through":"dinner"}`)
    expect is_refused(late, "not_today") and shown().int_at("rotation.0.meals.size") == 3
  })
}

test "changing the number aboard doesn't bring back yesterday, or the meals that were eaten" {
  with_server(() => {
    provision()
    move_clock(4h)  // 13:00 UTC, and already 2 March aboard
    set_sail(people: 10, latest: "2027-03-04", utc_offset_hours: 12)
    expect skipper().put("/served", `{"date":"2027-03-02","through":"lunch"}`).status() == 200

    expect scene.put_voyage(9, "2027-03-04").status() == 200
    plan = shown()
    expect plan.text_at("today") == "2027-03-02" and plan.int_at("days_to_latest_arrival") == 3
    expect plan.int_at("rotation.0.meals.size") == 1
    expect plan.text_at("rotation.0.meals.0.sitting") == "dinner"
  })
}

test "each day has the meals that the rotation gives its date" {
  with_server(() => {
    provision()
    (boiled, dry) = (1, 2)
    _ = rotate([[dry, boiled, boiled], [boiled, boiled, dry]], starts_on: "2027-02-28")
    plan = shown()
    ids = List.filled_by(6, at => plan.int_at("rotation.{at / 3}.meals.{at % 3}.meal_id"))
    expect ids == [boiled, boiled, dry, dry, boiled, boiled]
  })
}

// One person has just the five litres that they'll drink, so there's none to boil pasta in.
fn provision_for_pasta(pasta_g: Int, has_stand_in: Bool) {
  (locker, pasta, crackers) = (new_locker("A"), new_food("Pasta"), new_food("Biscuit"))
  put_in(locker, water_id, 5_000)
  put_in(locker, crackers, 600)
  if pasta_g > 0 { put_in(locker, pasta, pasta_g) }
  _ = rotate([[new_meal(Dish { name: "Pasta", water_ml: 500, foods: [(pasta, 100)] }); 3]])
  if has_stand_in {
    _ = new_meal(Dish { name: "Biscuit", foods: [(crackers, 100)] })
  }

  _ = scene.put_voyage(1, "2027-03-05", ml_per_person: 1_000)
}

test "what runs out first would give another day by itself, if any one item would" {
  (pasta_g, has_stand_in, days, name) =
    each((0, true, 2, "Biscuit"), (1_000, true, 2, "water"), (0, false, 0, "water"))
  with_server(() => {
    provision_for_pasta(pasta_g, has_stand_in)
    plan = shown()
    expect plan.int_at("complete_days") == days and plan.text_at("runs_out_first.name") == name
  })
}

// The search for the fewest swaps gives up on this ship, so its meals come from a repair.
test "the usual meal has the earliest days at each sitting, on a ship with no dates" {
  set_time_limit(120s)
  with_server(() => {
    locker = new_locker("A")
    put_in(locker, water_id, 100_000)
    foods = ["Beans", "Oats", "Rice", "Nuts"].map(name => new_food(name))
    for at, amount in [3_300, 500, 5_400, 900] { put_in(locker, foods[at], amount) }
    for meal, amounts in [
      [0, 0, 170, 0],
      [0, 30, 0, 0],
      [10, 30, 0, 0],
      [110, 0, 0, 0],
      [90, 0, 0, 20],
      [80, 40, 0, 0],
      [0, 0, 160, 0],
      [0, 0, 0, 110],
    ] {
      portions = List.filled_by(4, at => (foods[at], amounts[at])).filter(each => each.1 > 0)
      _ = new_meal(Dish { name: "Meal {meal + 1}", foods: portions })
    }

    _ = rotate([[1; 3]])
    _ = scene.put_voyage(1, "2027-03-29", ml_per_person: 1_000)
    _ = arrive_between("2027-03-10", "2027-03-29")

    plan = shown()
    are_swapped = List.filled_by(3, at => {
      List.filled_by(29, day => plan.int_at("rotation.{day}.meals.{at}.meal_id") != 1)
    })

    expect plan.int_at("complete_days") == 29
    expect are_swapped.sum(days => days.count(is_swapped => not is_swapped)) == 12
    expect are_swapped.all(days => days.is_sorted())
  })
}

data Line is Json { name: Text, amount: Int }
data Opened is Json { name: Text, items: List<Line> }

// Each of today's picks, as in "B 300 Rice".
fn picks_today() -> List<Text> {
  lockers = json.decode<List<Opened>>(shown().json_at("rotation.0.lockers"))
  lockers.flat_map(locker => locker.items.map(line => "{locker.name} {line.amount} {line.name}"))
}

test "a locker isn't opened for food that's in an open one, unless its own goes off sooner" {
  (is_rice_first, is_dated) = (each(true, false), each(false, true))
  with_server(() => {
    (a, b, c) = (new_locker("A"), new_locker("B"), new_locker("C"))
    ids = (if is_rice_first { ["Rice", "Beans"] } else { ["Beans", "Rice"] }).map(
      name => new_food(name)
    )
    (grain, beans) = if is_rice_first { (ids[0], ids[1]) } else { (ids[1], ids[0]) }
    put_in(a, grain, 1_000, if is_dated { "2027-03-02" } else { "none" })
    for (item, amount) in [(grain, 5_000), (beans, 200), (water_id, 100_000)] {
      put_in(b, item, amount)
    }

    put_in(c, beans, 200)
    _ = rotate([
      [new_meal(Dish { name: "Rice and beans", foods: [(grain, 100), (beans, 100)] }); 3],
    ])
    _ = scene.put_voyage(1, "2027-03-01", ml_per_person: 1_000)

    rice_pick: Text = if is_dated { "A 300 Rice" } else { "B 300 Rice" }
    expect picks_today().sorted() == [rice_pick, "B 200 Beans", "C 100 Beans"].sorted()
  })
}

// One person, who's already past the earliest arrival, has a year's water and eats 3 of rice a day.
fn provision_for_a_year(rice_g: Int) {
  (locker, grain) = (new_locker("A"), new_food("rice"))
  put_in(locker, water_id, 366_000)
  put_in(locker, grain, rice_g)
  _ = rotate([[new_meal(Dish { name: "Rice cakes", foods: [(grain, 1)] }); 3]])
  _ = scene.put_voyage(1, "2027-03-03", ml_per_person: 1_000)
  _ = arrive_between("2027-02-26", "2027-03-03")
}

test "stores that last 366 days have a null shortage, and usual meals have no `instead_of`" {
  with_server(() => {
    provision_for_a_year(rice_g: 1_098)
    plan = shown()
    expect plan.int_at("complete_days") == 366 and plan.int_at("usual_rotation_days") == 366
    expect plan.json_at("runs_out_first") == "null" and plan.json_at("first_short_day") == "null"
    expect plan.int_at("days_to_earliest_arrival") == 1
    expect plan.int_at("days_to_latest_arrival") == 3 and plan.text_at("outlook") == "enough"
    expect plan.int_at("rotation.size") == 3 and not plan.contains("instead_of")
  })
}

test "stores that are one gram short of 366 days run out on the last" {
  with_server(() => {
    provision_for_a_year(rice_g: 1_097)
    plan = shown()
    expect plan.int_at("complete_days") == 365 and plan.text_at("runs_out_first.name") == "rice"
    expect plan.text_at("first_short_day") == "2028-02-29"
  })
}

test "one person more than a batch serves takes a share of its food and water, and all of its gas" {
  with_server(() => {
    (locker, grain) = (new_locker("A"), new_food("rice"))
    for (item, amount) in [(water_id, 100_000), (gas_id, 1_200), (grain, 100_000)] {
      put_in(locker, item, amount)
    }

    boiled = Dish { name: "Rice", serves: 12, water_ml: 1_000, gas_g: 100, foods: [(grain, 500)] }
    _ = rotate([[new_meal(boiled); 3]])
    _ = scene.put_voyage(13, "2027-03-02", ml_per_person: 1_000)

    plan = shown()
    expect plan.int_at("complete_days") == 2 and plan.text_at("runs_out_first.name") == "gas"
    expect picks_today() == ["A 3252 water", "A 600 gas", "A 1626 rice"]
  })
}
