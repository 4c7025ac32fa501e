// Today is 2027-03-01.
import json
import keys { KeyChecks }
import tasks
import server/scenarios { Reply, move_clock }
import ./scene { held, is_refused, lot, new_food, new_locker, put_lot, skipper, with_server }

with scenarios, Keys, KeyChecks = scene.fake_keys()

// These are the ids that `fit_out` leaves.
const a = 1
const b = 2
const chicken = 3
const biscuit = 4

fn fit_out() {
  for name in ["A", "B"] { _ = new_locker(name) }
  for name in ["Chicken", "Biscuit"] { _ = new_food(name) }
  put_lot(b, biscuit, 10_000, none)
}

fn send(action: Str, locker: Int, amount: Int, use_by: Str?, item: Int = chicken) -> Reply {
  var body = lot(item, amount, use_by)
  if action == "take" { body = body.put("purpose", "other") }
  if action == "move" {
    body = body.put("to_locker_id", if locker == a { b } else { a })
  }

  skipper().post("/lockers/{locker}/{action}", body.finish())
}

fn cook(locker: Int, amount: Int, use_by: Str? = none) -> Reply {
  body = lot(chicken, amount, use_by).put("purpose", "cooking")
  skipper().post("/lockers/{locker}/take", body.finish())
}

// Those of the locker's first item.
fn lots_shown(locker: Int) -> Text {
  skipper().get("/lockers/{locker}").json_at("contents.0.lots")
}

data Change is json.Json { use_by: Text?, change: Int }

// Each record that a request made, as in "-100 2027-03-02", or "-100" if it's undated.
fn changes(reply: Reply) -> List<Text> {
  expect reply.status() == 201
  json.decode<List<Change>>(reply.json_at("entries")).map(each => {
    if each.use_by is some(date) { "{each.change} {date}" } else { "{each.change}" }
  })
}

test "a locker shows an item's total and its lots, earliest first and without the empty ones" {
  with_server(() => {
    fit_out()
    for use_by in ["9999-12-31", "2027-03-02", "none", "0001-01-01", "2027-03-02", "2027-03-09"] {
      put_lot(a, chicken, 100, use_by)
    }

    expect changes(send("count", a, 0, "2027-03-09")) == ["-100 2027-03-09"]
    expect held(a, chicken) == 500
    expect lots_shown(a)
      == `[{"use_by":"0001-01-01","amount":100},{"use_by":"2027-03-02","amount":200},`
        + `{"use_by":"9999-12-31","amount":100},{"amount":100}]`

    expect skipper().get("/entries?item_id={chicken}").text_at("items.0.use_by") == "2027-03-09"
    expect not skipper().get("/entries?item_id={biscuit}").contains("use_by")
  })
}

test "only food has a date, and it has to be a real one" {
  with_server(() => {
    fit_out()
    for action in ["stow", "count", "take", "stow", "spoil", "stow", "move"] {
      for item in [units.water_id, units.gas_id] {
        expect send(action, a, 1, "2027-03-02", item).status() == 400
        expect send(action, a, 1, "none", item).status() == 201
      }

      for use_by in ["2027-02-30", "0000-01-01", "infinity", "None", ""] {
        expect send(action, a, 1, use_by).status() == 400
      }
    }
  })
}

test "a locker's limit is on an item's lots together" {
  with_server(() => {
    fit_out()
    put_lot(a, chicken, units.max_amount - 1, "2027-03-02")
    expect is_refused(send("stow", a, 2, none), "too_much")
    expect is_refused(send("count", a, 2, "2027-03-03"), "too_much")
    expect changes(send("stow", a, 1, "2027-03-03")) == ["1 2027-03-03"]
  })
}

test "a count has to name its lot just while the locker holds some of the item with a date" {
  with_server(() => {
    fit_out()
    put_lot(a, chicken, 100, "2027-03-02")
    expect is_refused(send("count", a, 60, none), "which_lot")
    expect changes(send("count", b, 60, none)) == ["60"]
    expect changes(send("count", a, 5, "none")) == ["5"]
    expect changes(send("count", a, 0, "2027-03-02")) == ["-100 2027-03-02"]
    expect changes(send("count", a, 60, none)) == ["55"]
  })
}

test "a write-off removes every lot in its locker" {
  with_server(() => {
    fit_out()
    for locker in [a, b] {
      for use_by in ["2027-03-04", "2027-02-01"] { put_lot(locker, chicken, 70, use_by) }
    }

    expect changes(skipper().post("/lockers/{b}/write-off", `{}`))
      == ["-70 2027-02-01", "-70 2027-03-04", "-10000"]
    expect held(b, chicken) == 0 and held(a, chicken) == 140
  })
}

test "a take or a spoil goes earliest first, even past the date, unless it names its lot" {
  action = each("take", "spoil")
  with_server(() => {
    fit_out()
    for use_by in ["none", "2027-03-02", "2027-02-28"] { put_lot(a, chicken, 100, use_by) }
    expect is_refused(send(action, a, 301, none), "not_enough")
    expect is_refused(send(action, a, 101, "none"), "not_enough")
    expect is_refused(send(action, a, 1, "2027-03-03"), "not_enough")
    expect changes(send(action, a, 10, "none")) == ["-10"]
    expect changes(send(action, a, 20, "2027-03-02")) == ["-20 2027-03-02"]
    expect changes(send(action, a, 200, none)) == ["-100 2027-02-28", "-80 2027-03-02", "-20"]
    expect lots_shown(a) == `[{"amount":70}]`
  })
}

test "moved food keeps its date, and is counted and written off by its lots" {
  with_server(() => {
    fit_out()
    for use_by in ["2027-03-02", "2027-03-04"] { put_lot(a, chicken, 100, use_by) }
    put_lot(b, chicken, 20, "2027-03-04")
    expect changes(send("move", a, 150, none))
      == ["-100 2027-03-02", "100 2027-03-02", "-50 2027-03-04", "50 2027-03-04"]
    expect lots_shown(a) == `[{"use_by":"2027-03-04","amount":50}]` and held(b, chicken) == 170
    expect lots_shown(b)
      == `[{"use_by":"2027-03-02","amount":100},{"use_by":"2027-03-04","amount":70}]`

    expect is_refused(send("count", b, 60, none), "which_lot")
    expect changes(send("count", b, 60, "2027-03-04")) == ["-10 2027-03-04"]
    expect changes(skipper().post("/lockers/{b}/write-off", `{}`))
      == ["-100 2027-03-02", "-60 2027-03-04", "-10000"]
    expect lots_shown(a) == `[{"use_by":"2027-03-04","amount":50}]`
  })
}

test "a move of several lots is refused whole if the last won't fit" {
  with_server(() => {
    fit_out()
    for use_by in ["2027-03-02", "2027-03-04"] { put_lot(a, chicken, 100, use_by) }
    put_lot(b, chicken, units.max_amount - 150, none)
    expect is_refused(send("move", a, 151, none), "too_much") and held(a, chicken) == 200
    expect skipper().get("/entries").int_at("items.size") == 4
  })
}

test "a take for cooking passes over food that's past its date" {
  with_server(() => {
    fit_out()
    for use_by in ["2027-02-28", "2027-03-01", "none"] { put_lot(a, chicken, 100, use_by) }
    expect is_refused(cook(a, 1, "2027-02-28"), "past_use_by")
    expect is_refused(cook(a, 101, "2027-02-28"), "not_enough")
    expect is_refused(cook(a, 301), "not_enough") and is_refused(cook(a, 201), "past_use_by")
    expect changes(cook(a, 150)) == ["-100 2027-03-01", "-50"]
    expect changes(send("spoil", a, 100, none)) == ["-100 2027-02-28"]
    expect lots_shown(a) == `[{"amount":50}]`
  })
}

test "food goes off at midnight by the ship's clock, and stays aboard" {
  with_server(() => {
    fit_out()
    move_clock(4h)  // 13:00 UTC
    scene.set_sail(people: 1, latest: "2027-03-05")
    put_lot(a, chicken, 500, "2027-03-01")
    expect cook(a, 100).status() == 201

    scene.set_sail(people: 1, latest: "2027-03-05", utc_offset_hours: 12)
    expect is_refused(cook(a, 100), "past_use_by")
    expect skipper().get("/items").int_at("items.2.aboard") == 400
  })
}

test "the reserve is what keeps longest, even if plenty with an earlier date is aboard" {
  with_server(() => {
    fit_out()
    put_lot(a, chicken, 300, "2027-03-02")
    put_lot(a, chicken, 200, none)
    scene.keep_back(chicken, 200)
    expect is_refused(cook(a, 1, "none"), "set_aside") and is_refused(cook(a, 301), "set_aside")
    expect cook(a, 301).contains("Only 300 may be used")
    expect changes(cook(a, 300)) == ["-300 2027-03-02"] and lots_shown(a) == `[{"amount":200}]`
  })
}

test "two watches at two lockers can't leave a reserve that goes off sooner between them" {
  with_server(() => {
    fit_out()
    put_lot(a, chicken, 100, "2027-03-02")
    for locker in [a, b] { put_lot(locker, chicken, 10, "2027-03-09") }
    scene.keep_back(chicken, 10)
    replies = simulate(only: [], () => tasks.map_index(2, at => cook([a, b][at], 6, "2027-03-09")))
    expect replies.count(reply => is_refused(reply, "set_aside")) == 1
    expect held(a, chicken) + held(b, chicken) == 114
  })
}

test "what was aboard before there were dates is one undated lot, which a count can date" {
  inserts: List<Sql> = [
    "insert into locker (name) values ('A')",
    "insert into item (name, unit) values ('Chicken', 'g')",
    """
      with stocked as (insert into stock values (1, 3, 500) returning *)
      insert into entry (locker_id, item_id, kind, change, account_id)
      select locker_id, item_id, 'stowed', amount, 1 from stocked
      """,
  ]
  scene.with_upgraded_server(steps: 27, inserts, () => {
    records = skipper().get("/entries")
    expect records.int_at("items.size") == 1 and records.int_at("items.0.change") == 500
    expect not records.contains("use_by") and lots_shown(a) == `[{"amount":500}]`

    expect changes(send("count", a, 400, none)) == ["-100"]
    expect changes(send("count", a, 0, "none")) == ["-400"]
    expect changes(send("count", a, 400, "2027-03-02")) == ["400 2027-03-02"]
    expect lots_shown(a) == `[{"use_by":"2027-03-02","amount":400}]`
  })
}

test "two watches who stow different dates at once can't overfill a locker" {
  with_server(() => {
    fit_out()
    replies = simulate(only: [], () => {
      tasks.map_index(2, at => send("stow", a, units.max_amount, "2027-03-0{at + 1}"))
    })

    expect replies.count(reply => is_refused(reply, "too_much")) == 1
    expect held(a, chicken) == units.max_amount
  })
}
