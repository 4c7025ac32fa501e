// Tests of the whole server. The generated ones cover every route, including any added later.
import keys { KeyChecks }
import server/access_test { Customer }
import server/request_search
import server/scenarios { anonymous }
import server/test_db
import ./scene { Dish, goods, held, new_food, new_locker, put_in, sign_on, skipper, with_server }
import ./units { gas_id, water_id }

with scenarios, Keys, KeyChecks = scene.fake_keys()

// Passes through every route once, with small amounts, so that a few more requests reach a limit.
fn set_up_crew(name: Str) -> Customer {
  (leader, cook) = (sign_on("{name} leader", "watch_leader"), sign_on("{name} cook", "cook"))
  (bilge, galley) = (new_locker("{name} bilge"), new_locker("{name} galley"))
  rice = new_food("{name} rice")
  scene.set_sail(people: 1, latest: "2027-03-02")
  _ = scene.arrive_between("2027-03-02", "2027-03-03")
  scene.keep_back(rice, 4)
  scene.keep_back(water_id, 1)

  for item in [rice, gas_id] { put_in(bilge, item, 9) }
  _ = leader.post("/lockers/{bilge}/water-made", `{"amount":6009}`)
  _ = leader.post("/lockers/{bilge}/spoil", goods(rice, 1).finish())
  _ = leader.post("/lockers/{bilge}/count", goods(rice, 9).finish())
  for use_by in ["2027-02-28", "2027-03-02"] { put_in(bilge, rice, 3, use_by) }
  for item in [water_id, rice] { _ = scene.take_out(bilge, item, 1, "cooking") }
  _ = scene.move_to(bilge, rice, 1, galley)
  _ = leader.post("/lockers/{galley}/write-off", `{}`)
  slip = scene.take_out(bilge, water_id, 5, "drinking").int_at("entries.0.id")
  expect leader.post("/entries/{slip}/undo", `{}`).status() == 201

  pilaf = scene.new_meal(Dish { name: "{name} pilaf", water_ml: 1, gas_g: 2, foods: [(rice, 1)] })
  cakes = Dish { name: "{name} rice cakes", foods: [(rice, 1)] }
  _ = cook.put("/meals/{scene.new_meal(cakes)}", cakes.body())
  _ = scene.rotate([[pilaf; 3]])
  _ = cook.put("/served", `{"date":"2027-03-01","through":"breakfast"}`)
  expect cook.get("/plan").status() == 200

  Customer {
    people: [skipper(), leader, cook],
    never_changes: [
      ([leader, cook], "select * from voyage"),
      ([leader, cook], "select * from reserve"),
      ([leader, cook], "select id, name, role, token_hash::text from account"),
      ([cook], "select * from entry"),
      ([cook], "select * from locker"),
      ([leader], "select * from meal"),
      ([leader], "select * from ingredient"),
      ([leader], "select * from rotation_day"),
      ([leader], "select * from served"),
    ],
  }
}

test "each role changes only what's its own" {
  set_time_limit(5m)
  access_test.run(with_server, set_up_crew, [:shared("/*")], read_rows: test_db.rows)
}

test "no run of requests breaks a rule of the database's, or gets a 500" (
  seed: request_search.Seed,
) {
  set_time_limit(5m)
  request_search.run(with_server, seed, set_up_crew)
}

test "a write-off is whole or isn't made, whatever fails" {
  set_time_limit(5m)
  with_server(() => {
    bilge = new_locker("Bilge")
    for item in [water_id, gas_id] { put_in(bilge, item, 10) }
    retrying = skipper().with_header("idempotency-key", "flood")
    _ = simulate(() => retrying.post("/lockers/{bilge}/write-off", `{}`))
    expect held(bilge, water_id) == held(bilge, gas_id)

    expect retrying.post("/lockers/{bilge}/write-off", `{}`).int_at("entries.size") == 2
    expect held(bilge, water_id) == 0 and skipper().get("/entries").int_at("items.size") == 4
  })
}

test "the health check needs no token, and the plan does" {
  with_server(() => {
    expect anonymous().get("/healthz").status() == 200
    expect anonymous().get("/plan").status() == 401
  })
}
