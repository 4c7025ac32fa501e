import keys { KeyChecks }
import tasks
import server/scenarios { move_clock }
import ./scene {
  arrive_between, held, is_refused, keep_back, new_food, new_locker, put_in, set_sail, skipper,
  take_out, with_server,
}
import ./units { water_id }

with scenarios, Keys, KeyChecks = scene.fake_keys()

// Ten people drink 100 litres in the five days to landfall, and 30 are in reserve. So of the 150
// in the tank, 20 are for cooking.
fn fill_tank(utc_offset_hours: Int = 0) -> Int {
  tank = new_locker("Tank")
  put_in(tank, water_id, 150_000)
  set_sail(people: 10, latest: "2027-03-05", utc_offset_hours)
  keep_back(water_id, 30_000)
  tank
}

fn expect_free(tank: Int, ml: Int) {
  expect is_refused(take_out(tank, water_id, ml + 1, "cooking"), "set_aside")
  expect take_out(tank, water_id, ml, "cooking").status() == 201
}

test "cooking stops at the drinking water and the reserve, and drinking doesn't" {
  with_server(() => {
    tank = fill_tank()
    expect_free(tank, 20_000)
    expect take_out(tank, water_id, 110_000, "drinking").status() == 201
    expect take_out(tank, water_id, 20_000, "other").status() == 201
  })
}

test "a later arrival sets more drinking water aside" {
  with_server(() => {
    tank = fill_tank()
    _ = arrive_between("2027-03-02", "2027-03-06")
    expect is_refused(take_out(tank, water_id, 1, "cooking"), "set_aside")
  })
}

test "today's drinking water isn't set aside again once it's drawn, until the ship's midnight" {
  with_server(() => {
    tank = fill_tank(utc_offset_hours: -3)
    _ = take_out(tank, water_id, 20_000, "drinking")
    move_clock(17h)  // 23:00 aboard
    expect_free(tank, 20_000)

    move_clock(2h)
    put_in(tank, water_id, 5_000)
    expect_free(tank, 5_000)
  })
}

test "putting the ship's clock forward doesn't make yesterday's drinking water today's" {
  with_server(() => {
    tank = fill_tank(utc_offset_hours: -3)
    move_clock(17h + 30m)  // 23:30 aboard
    _ = take_out(tank, water_id, 20_000, "drinking")
    move_clock(2h)
    set_sail(people: 10, latest: "2027-03-05", utc_offset_hours: -2)
    expect_free(tank, 20_000)
  })
}

test "changing the number aboard keeps the ship's clock, and the water that was drawn today" {
  with_server(() => {
    move_clock(4h)  // 13:00 UTC, and already 2 March aboard
    tank = new_locker("Tank")
    put_in(tank, water_id, 180_000)
    _ = scene.put_voyage(10, "2027-03-04", utc_offset_hours: 12, ml_per_person: 3_000)
    expect take_out(tank, water_id, 30_000, "drinking").status() == 201

    expect scene.put_voyage(9, "2027-03-04", ml_per_person: 3_000).int_at("utc_offset_hours") == 12
    expect skipper().get("/voyage").int_at("utc_offset_hours") == 12
    expect_free(tank, 96_000)
  })
}

test "water that was recorded as drunk by mistake is set aside again once the tank is counted" {
  with_server(() => {
    tank = fill_tank()
    _ = take_out(tank, water_id, 20_000, "drinking")  // It was really 2,000.
    _ = scene.send("count", tank, water_id, 148_000)
    expect_free(tank, 20_000)
  })
}

// Ten people have just the 150 litres that they'll drink, and a watch draws some of it.
fn draw_from_last_tank(ml: Int) -> Int {
  tank = new_locker("Tank")
  put_in(tank, water_id, 150_000)
  expect scene.put_voyage(10, "2027-03-05", ml_per_person: 3_000).status() == 200
  expect take_out(tank, water_id, ml, "drinking").status() == 201
  tank
}

test "drinking water that's stowed back in its tank is set aside again, unlike water that's made" {
  with_server(() => {
    (tank, rice) = (draw_from_last_tank(30_000), new_food("Rice"))
    put_in(tank, rice, 100_000)
    boiled = scene.new_meal(scene.Dish { name: "Rice", water_ml: 100, foods: [(rice, 100)] })
    _ = scene.rotate([[boiled; 3]])

    put_in(tank, water_id, 27_000)
    expect is_refused(take_out(tank, water_id, 1, "cooking"), "set_aside")
    expect skipper().get("/plan").int_at("complete_days") == 0

    expect scene.make_water(tank, 27_000).status() == 201
    expect_free(tank, 27_000)
  })
}

test "water that's stowed beyond what was drawn, or in another locker, is new water" {
  with_server(() => {
    tank = draw_from_last_tank(3_000)
    stowed = scene.send("stow", tank, water_id, 50_000)
    expect is_refused(take_out(tank, water_id, 47_001, "cooking"), "set_aside")

    expect scene.undo(stowed.int_at("entries.0.id")).status() == 201
    put_in(new_locker("Cask"), water_id, 50_000)
    expect_free(tank, 50_000)
  })
}

test "no water goes to the galley while the arrival is unknown" {
  with_server(() => {
    tank = new_locker("Tank")
    put_in(tank, water_id, 150_000)
    expect is_refused(take_out(tank, water_id, 1, "cooking"), "no_voyage")

    set_sail(people: 10, latest: "2027-03-01")
    move_clock(24h)
    expect is_refused(take_out(tank, water_id, 1, "cooking"), "stale_arrival")
    expect take_out(tank, water_id, 1, "drinking").status() == 201
  })
}

test "two watches at two lockers can't break into the reserve between them" {
  with_server(() => {
    (both, rice) = ([new_locker("Bilge"), new_locker("Galley")], new_food("Rice"))
    for locker in both { put_in(locker, rice, 10) }
    keep_back(rice, 10)
    statuses = simulate(only: [], () => {
      tasks.map_index(2, i => take_out(both[i], rice, 6, "cooking").status())
    })

    expect statuses.sorted() == [201, 409] and held(both[0], rice) + held(both[1], rice) == 14
  })
}

test "the skipper can lower the reserve" {
  with_server(() => {
    tank = fill_tank()
    keep_back(water_id, 0)
    expect skipper().get("/items").int_at("items.0.reserve") == 0
    expect_free(tank, 50_000)
    expect skipper().put("/items/99/reserve", `{"amount":1}`).status() == 404
  })
}

test "watches who draw water at once, to cook and to drink, leave what's set aside whole" {
  with_server(() => {
    (tank, cask) = (fill_tank(), new_locker("Cask"))
    _ = scene.move_to(tank, water_id, 50_000, cask)
    draws = [(tank, 15_000, "cooking"), (cask, 15_000, "cooking"), (cask, 20_000, "drinking")]
    replies = simulate(only: [], () => {
      tasks.map_index(3, at => take_out(draws[at].0, water_id, draws[at].1, draws[at].2))
    })

    expect replies[..2].count(reply => reply.status() == 201) == 1 and replies[2].status() == 201
    expect replies[..2].count(reply => is_refused(reply, "set_aside")) == 1
    expect_free(tank, 5_000)
  })
}
