// Today is 2027-03-01.
import keys { KeyChecks }
import tasks
import server/scenarios { Reply, move_clock }
import ./scene {
  changes, held, is_refused, lots_shown, move_to, new_food, new_locker, put_in, send, skipper,
  take_out, with_server, write_off,
}

with scenarios, Keys, KeyChecks = scene.fake_keys()

// These are the ids that `fit_out` leaves.
const a = 1
const b = 2
const chicken = 3
const biscuit = 4

fn fit_out() {
  for name in ["A", "B"] { _ = new_locker(name) }
  for name in ["Chicken", "Biscuit"] { _ = new_food(name) }
  put_in(b, biscuit, 10_000)
}

// Tries the same goods on any of the routes that take them. A move goes from A to B.
fn send_by_any_route(action: Str, item: Int, amount: Int, use_by: Str? = none) -> Reply {
  match action {
    "take" => take_out(a, item, amount, "other", use_by)
    "move" => move_to(a, item, amount, b, use_by)
    else => send(action, a, item, amount, use_by)
  }
}

test "a locker shows an item's total and its lots, earliest first and without the empty ones" {
  with_server(() => {
    fit_out()
    for use_by in ["9999-12-31", "2027-03-02", "none", "0001-01-01", "2027-03-02", "2027-03-09"] {
      put_in(a, chicken, 100, use_by)
    }

    expect changes(send("count", a, chicken, 0, "2027-03-09")) == ["counted A -100 2027-03-09"]
    expect held(a, chicken) == 500
    expect lots_shown(a)
      == `[{"use_by":"0001-01-01","amount":100},{"use_by":"2027-03-02","amount":200},`
        + `{"use_by":"9999-12-31","amount":100},{"amount":100}]`

    expect skipper().get("/entries?item_id={chicken}").text_at("items.0.use_by") == "2027-03-09"
    expect not skipper().get("/entries?item_id={biscuit}").contains("use_by")
  })
}

test "only food has a date, and it has to be a real one" {
  with_server(() => {
    fit_out()
    for action in ["stow", "count", "take", "stow", "spoil", "stow", "move"] {
      for item in [units.water_id, units.gas_id] {
        expect send_by_any_route(action, item, 1, "2027-03-02").status() == 400
        expect send_by_any_route(action, item, 1, "none").status() == 201
      }

      for use_by in ["2027-02-30", "0000-01-01", "infinity", "None", ""] {
        expect send_by_any_route(action, chicken, 1, use_by).status() == 400
      }
    }
  })
}

test "a locker's limit is on an item's lots together" {
  with_server(() => {
    fit_out()
    put_in(a, chicken, units.max_amount - 1, "2027-03-02")
    expect is_refused(send("stow", a, chicken, 2), "too_much")
    expect is_refused(send("count", a, chicken, 2, "2027-03-03"), "too_much")
    expect changes(send("stow", a, chicken, 1, "2027-03-03")) == ["stowed A 1 2027-03-03"]
  })
}

test "a count has to name its lot just while the locker holds some of the item with a date" {
  with_server(() => {
    fit_out()
    put_in(a, chicken, 100, "2027-03-02")
    expect is_refused(send("count", a, chicken, 60), "which_lot")
    expect changes(send("count", b, chicken, 60)) == ["counted B 60"]
    expect changes(send("count", a, chicken, 5, "none")) == ["counted A 5"]
    expect changes(send("count", a, chicken, 0, "2027-03-02")) == ["counted A -100 2027-03-02"]
    expect changes(send("count", a, chicken, 60)) == ["counted A 55"]
  })
}

test "a write-off removes every lot in its locker" {
  with_server(() => {
    fit_out()
    for locker in [a, b] {
      for use_by in ["2027-03-04", "2027-02-01"] { put_in(locker, chicken, 70, use_by) }
    }

    expect changes(write_off(b))
      == ["written_off B -70 2027-02-01", "written_off B -70 2027-03-04", "written_off B -10000"]
    expect held(b, chicken) == 0 and held(a, chicken) == 140
  })
}

test "a take or a spoil goes earliest first, even past the date, unless it names its lot" {
  (action, kind) = each(("take", "taken_for_other"), ("spoil", "spoiled"))
  with_server(() => {
    fit_out()
    for use_by in ["none", "2027-03-02", "2027-02-28"] { put_in(a, chicken, 100, use_by) }
    expect is_refused(send_by_any_route(action, chicken, 301), "not_enough")
    expect is_refused(send_by_any_route(action, chicken, 101, "none"), "not_enough")
    expect is_refused(send_by_any_route(action, chicken, 1, "2027-03-03"), "not_enough")
    expect changes(send_by_any_route(action, chicken, 10, "none")) == ["{kind} A -10"]
    expect changes(send_by_any_route(action, chicken, 20, "2027-03-02"))
      == ["{kind} A -20 2027-03-02"]
    expect changes(send_by_any_route(action, chicken, 200))
      == ["{kind} A -100 2027-02-28", "{kind} A -80 2027-03-02", "{kind} A -20"]
    expect lots_shown(a) == `[{"amount":70}]`
  })
}

test "moved food keeps its date, and is counted and written off by its lots" {
  with_server(() => {
    fit_out()
    for use_by in ["2027-03-02", "2027-03-04"] { put_in(a, chicken, 100, use_by) }
    put_in(b, chicken, 20, "2027-03-04")
    expect changes(move_to(a, chicken, 150, b)) == [
      "moved A -100 2027-03-02",
      "moved B 100 2027-03-02",
      "moved A -50 2027-03-04",
      "moved B 50 2027-03-04",
    ]
    expect lots_shown(a) == `[{"use_by":"2027-03-04","amount":50}]` and held(b, chicken) == 170
    expect lots_shown(b)
      == `[{"use_by":"2027-03-02","amount":100},{"use_by":"2027-03-04","amount":70}]`

    expect is_refused(send("count", b, chicken, 60), "which_lot")
    expect changes(send("count", b, chicken, 60, "2027-03-04")) == ["counted B -10 2027-03-04"]
    expect changes(write_off(b))
      == ["written_off B -100 2027-03-02", "written_off B -60 2027-03-04", "written_off B -10000"]
    expect lots_shown(a) == `[{"use_by":"2027-03-04","amount":50}]`
  })
}

test "a move of several lots is refused whole if the last won't fit" {
  with_server(() => {
    fit_out()
    for use_by in ["2027-03-02", "2027-03-04"] { put_in(a, chicken, 100, use_by) }
    put_in(b, chicken, units.max_amount - 150)
    expect is_refused(move_to(a, chicken, 151, b), "too_much") and held(a, chicken) == 200
    expect skipper().get("/entries").int_at("items.size") == 4
  })
}

test "a take for cooking passes over food that's past its date" {
  with_server(() => {
    fit_out()
    for use_by in ["2027-02-28", "2027-03-01", "none"] { put_in(a, chicken, 100, use_by) }
    expect is_refused(take_out(a, chicken, 1, "cooking", "2027-02-28"), "past_use_by")
    expect is_refused(take_out(a, chicken, 101, "cooking", "2027-02-28"), "not_enough")
    expect is_refused(take_out(a, chicken, 301, "cooking"), "not_enough")
      and is_refused(take_out(a, chicken, 201, "cooking"), "past_use_by")
    expect changes(take_out(a, chicken, 150, "cooking"))
      == ["taken_for_cooking A -100 2027-03-01", "taken_for_cooking A -50"]
    expect changes(send("spoil", a, chicken, 100)) == ["spoiled A -100 2027-02-28"]
    expect lots_shown(a) == `[{"amount":50}]`
  })
}

test "food goes off at midnight by the ship's clock, and stays aboard" {
  with_server(() => {
    fit_out()
    move_clock(4h)  // 13:00 UTC
    scene.set_sail(people: 1, latest: "2027-03-05")
    put_in(a, chicken, 500, "2027-03-01")
    expect take_out(a, chicken, 100, "cooking").status() == 201

    scene.set_sail(people: 1, latest: "2027-03-05", utc_offset_hours: 12)
    expect is_refused(take_out(a, chicken, 100, "cooking"), "past_use_by")
    expect skipper().get("/items").int_at("items.2.aboard") == 400
  })
}

test "the reserve is what keeps longest, even if plenty with an earlier date is aboard" {
  with_server(() => {
    fit_out()
    put_in(a, chicken, 300, "2027-03-02")
    put_in(a, chicken, 200)
    scene.keep_back(chicken, 200)
    expect is_refused(take_out(a, chicken, 1, "cooking", "none"), "set_aside")
      and is_refused(take_out(a, chicken, 301, "cooking"), "set_aside")
    expect take_out(a, chicken, 301, "cooking").contains("Only 300 may be used")
    expect changes(take_out(a, chicken, 300, "cooking")) == ["taken_for_cooking A -300 2027-03-02"]
      and lots_shown(a) == `[{"amount":200}]`
  })
}

test "two watches at two lockers can't leave a reserve that goes off sooner between them" {
  with_server(() => {
    fit_out()
    put_in(a, chicken, 100, "2027-03-02")
    for locker in [a, b] { put_in(locker, chicken, 10, "2027-03-09") }
    scene.keep_back(chicken, 10)
    replies = simulate(
      only: [],
      () => tasks.map_index(2, at => take_out([a, b][at], chicken, 6, "cooking", "2027-03-09")),
    )
    expect replies.count(reply => is_refused(reply, "set_aside")) == 1
    expect held(a, chicken) + held(b, chicken) == 114
  })
}

test "what was aboard before there were dates is one undated lot, which a count can date" {
  inserts: List<Sql> = [
    "insert into locker (name) values ('A')",
    "insert into item (name, unit) values ('Chicken', 'g')",
    """
      with stocked as (insert into stock values (1, 3, 500) returning *)
      insert into entry (locker_id, item_id, kind, change, account_id)
      select locker_id, item_id, 'stowed', amount, 1 from stocked
      """,
  ]
  scene.with_upgraded_server(:before_use_by_dates, inserts, () => {
    records = skipper().get("/entries")
    expect records.int_at("items.size") == 1 and records.int_at("items.0.change") == 500
    expect not records.contains("use_by") and lots_shown(a) == `[{"amount":500}]`

    expect changes(send("count", a, chicken, 400)) == ["counted A -100"]
    expect changes(send("count", a, chicken, 0, "none")) == ["counted A -400"]
    expect changes(send("count", a, chicken, 400, "2027-03-02")) == ["counted A 400 2027-03-02"]
    expect lots_shown(a) == `[{"use_by":"2027-03-02","amount":400}]`
  })
}

test "two watches who stow different dates at once can't overfill a locker" {
  with_server(() => {
    fit_out()
    replies = simulate(only: [], () => {
      tasks.map_index(2, at => send("stow", a, chicken, units.max_amount, "2027-03-0{at + 1}"))
    })

    expect replies.count(reply => is_refused(reply, "too_much")) == 1
    expect held(a, chicken) == units.max_amount
  })
}

test "a `use_by` of null names no lot" {
  with_server(() => {
    (locker, rice) = (new_locker("A"), new_food("rice"))
    put_in(locker, rice, 100, "2027-03-02")
    fifty = `{"item_id":3,"amount":50,"use_by":null}`
    stowed = skipper().post("/lockers/{locker}/stow", fifty)
    expect changes(stowed) == ["stowed A 50"] and not stowed.contains("use_by")
    expect is_refused(skipper().post("/lockers/{locker}/count", fifty), "which_lot")

    spoiled = skipper().post("/lockers/{locker}/spoil", `{"item_id":3,"amount":120,"use_by":null}`)
    expect changes(spoiled) == ["spoiled A -100 2027-03-02", "spoiled A -20"]
  })
}
