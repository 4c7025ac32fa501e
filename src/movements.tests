import keys { KeyChecks }
import server/scenarios
import ./scene { goods, held, is_refused, new_food, new_locker, sign_on, skipper, with_server }

with scenarios, Keys, KeyChecks = scene.fake_keys()

test "what's stowed adds up, and each record says who made it" {
  with_server(() => {
    (ann, locker, rice) = (sign_on("ann", "watch_leader"), new_locker("Bilge"), new_food("Rice"))
    expect ann.post("/lockers/{locker}/stow", goods(rice, 5_000)).status() == 201
    expect skipper().post("/lockers/{locker}/stow", goods(rice, 700)).status() == 201
    expect held(locker, rice) == 5_700

    listed = ann.get("/entries?locker_id={locker}&item_id={rice}")
    expect listed.int_at("items.0.change") == 700 and listed.int_at("items.0.account_id") == 1
    expect listed.int_at("items.1.change") == 5_000 and listed.int_at("items.1.account_id") == 2
    expect ann.get("/entries?item_id={units.water_id}").int_at("items.size") == 0
    expect ann.get("/entries?locker_id=99").int_at("items.size") == 0
  })
}

test "stowing needs a real locker, a real item and an amount that fits" {
  with_server(() => {
    (locker, rice) = (new_locker("Bilge"), new_food("Rice"))
    expect skipper().post("/lockers/99/stow", goods(rice, 1)).status() == 404
    expect skipper().post("/lockers/{locker}/stow", goods(99, 1)).status() == 404
    for amount in [0, -1, units.max_amount + 1] {
      expect skipper().post("/lockers/{locker}/stow", goods(rice, amount)).status() == 400
    }

    scene.put_in(locker, rice, units.max_amount)
    expect is_refused(skipper().post("/lockers/{locker}/stow", goods(rice, 1)), "too_much")
    expect held(locker, rice) == units.max_amount
  })
}

test "a retry isn't counted twice, even if a reply is lost" {
  with_server(() => {
    (locker, rice) = (new_locker("Bilge"), new_food("Rice"))
    retrying = skipper().with_header("idempotency-key", "k")
    _ = simulate(only: [:lost_reply], () => retrying.post("/lockers/{locker}/stow", goods(rice, 5)))
    expect retrying.post("/lockers/{locker}/stow", goods(rice, 5)).status() == 201
    expect held(locker, rice) == 5
  })
}
