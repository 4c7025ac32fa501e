// Today is 2027-03-01.
import keys { KeyChecks }
import sql
import tasks
import server/scenarios { Reply }
import ./scene {
  changes, held, is_refused, lots_shown, move_to, put_in, send, sign_on, skipper, take_out, undo,
  with_server, write_off,
}
import ./units

with scenarios, Keys, KeyChecks = scene.fake_keys()

// These are the ids that `with_ship` leaves.
const a = 1
const b = 2
const rice = 3
const chicken = 4

fn with_ship(steps: fn()) {
  with_server(() => {
    for name in ["A", "B"] { _ = scene.new_locker(name) }
    for name in ["Rice", "Chicken"] { _ = scene.new_food(name) }
    steps()
  })
}

fn id_in(reply: Reply, at: Int = 0) -> Int { reply.int_at("entries.{at}.id") }
fn record_count() -> Int { skipper().get("/entries").int_at("items.size") }
fn contents(locker: Int) -> Text { skipper().get("/lockers/{locker}").json_at("contents") }

test "a watch leader takes back an extra zero, once, and the first records stay" {
  with_ship(() => {
    (ann, cook) = (sign_on("ann", "watch_leader"), sign_on("bob", "cook"))
    put_in(a, rice, 500)
    slip = id_in(send("stow", a, rice, 5_000))
    before = skipper().get("/entries")
    expect cook.post("/entries/{slip}/undo", `{}`).status() == 403

    undone = ann.post("/entries/{slip}/undo", `{"note":"extra zero"}`)
    expect changes(undone) == ["undone A -5000"] and held(a, rice) == 500
    expect undone.text_at("entries.0.note") == "extra zero"
    expect undone.int_at("entries.0.account_id") == 2 and undone.int_at("entries.0.undoes") == slip

    after = skipper().get("/entries")
    expect after.int_at("items.size") == 3 and not before.contains("undoes")
    expect after.json_at("items.0") == undone.json_at("entries.0")
    for at in 0..2 {
      expect after.json_at("items.{at + 1}") == before.json_at("items.{at}")
    }

    expect is_refused(undo(slip), "already_undone")
    expect is_refused(undo(id_in(undone)), "cannot_undo")
    for unknown in [999_999, 0, -1, Int.max_value()] { expect undo(unknown).status() == 404 }
  })
}

fn move_two_lots() -> Reply {
  for use_by in ["2027-03-02", "2027-03-04"] { put_in(a, chicken, 100, use_by) }
  move_to(a, chicken, 150, b)
}

test "any record of a move undoes both ends of every lot, in order" {
  with_ship(() => {
    moved = move_two_lots()
    undone = undo(id_in(moved, 2))
    expect changes(undone) == [
      "undone A 100 2027-03-02",
      "undone B -100 2027-03-02",
      "undone A 50 2027-03-04",
      "undone B -50 2027-03-04",
    ]
    for at in 0..4 {
      expect undone.int_at("entries.{at}.undoes") == id_in(moved, at)
    }

    expect lots_shown(a)
      == `[{"use_by":"2027-03-02","amount":100},{"use_by":"2027-03-04","amount":100}]`
    expect contents(b) == "[]" and is_refused(undo(id_in(moved)), "already_undone")
  })
}

test "other lots don't make up for one that's short" {
  with_ship(() => {
    moved = id_in(move_two_lots())
    spoiled = id_in(send("spoil", b, chicken, 10, "2027-03-04"))
    put_in(b, chicken, 500)
    expect is_refused(undo(moved), "not_enough") and record_count() == 8

    expect undo(spoiled).status() == 201 and undo(moved).status() == 201
    expect lots_shown(b) == `[{"amount":500}]`
  })
}

test "undoing a write-off puts back every lot with its date" {
  at = each(0..3)
  with_ship(() => {
    for (amount, use_by) in [(100, "2027-02-28"), (200, "none")] {
      put_in(a, chicken, amount, use_by)
    }

    put_in(a, rice, 1_000)
    lost = write_off(a)
    put_in(a, rice, 300)
    expect changes(undo(id_in(lost, at)))
      == ["undone A 1000", "undone A 100 2027-02-28", "undone A 200"]
    expect held(a, rice) == 1_300
    expect lots_shown(a, position: 1) == `[{"use_by":"2027-02-28","amount":100},{"amount":200}]`

    expect is_refused(take_out(a, chicken, 1, "cooking", "2027-02-28"), "past_use_by")
  })
}

test "a later count overtakes a take, until it's undone itself" {
  with_ship(() => {
    put_in(a, rice, 1_000)
    taken = id_in(take_out(a, rice, 400, "cooking"))
    counted = id_in(send("count", a, rice, 950))
    expect is_refused(undo(taken), "overtaken")
    expect changes(undo(counted)) == ["undone A -350"]
    expect changes(undo(taken)) == ["undone A 400"] and held(a, rice) == 1_000
  })
}

test "a count that found no difference overtakes too, and one of another lot doesn't" {
  with_ship(() => {
    stowed = id_in(send("stow", a, rice, 100))
    _ = send("count", a, rice, 5, "2027-03-02")
    _ = send("count", a, chicken, 5)
    _ = send("count", b, rice, 5)
    _ = write_off(b)
    counted = id_in(send("count", a, rice, 100, "none"))
    expect is_refused(undo(stowed), "overtaken")
    expect changes(undo(counted)) == ["undone A 0"] and changes(undo(stowed)) == ["undone A -100"]
  })
}

// A's only chicken was spoiled by mistake, and then counted with no date.
fn expect_counted_once(spoiled: Int, counted: Int) {
  expect is_refused(undo(spoiled), "overtaken") and held(a, chicken) == 100
  expect undo(counted).status() == 201 and undo(spoiled).status() == 201
  expect lots_shown(a) == `[{"use_by":"2027-03-02","amount":100}]`
}

test "a count with no date overtakes a dated lot too, until it's undone" {
  names_none = each(false, true)
  with_ship(() => {
    put_in(a, chicken, 100, "2027-03-02")
    spoiled = id_in(send("spoil", a, chicken, 100))
    counted = id_in(send("count", a, chicken, 100, if names_none { "none" } else { none }))
    expect_counted_once(spoiled, counted)
  })
}

test "a dated lot isn't overtaken by a count of another date, item or locker" {
  with_ship(() => {
    for use_by in ["2027-03-02", "2027-03-04"] { put_in(a, chicken, 100, use_by) }
    put_in(a, rice, 100)
    spoiled = id_in(send("spoil", a, chicken, 100, "2027-03-02"))
    expect send("count", a, chicken, 90, "2027-03-04").status() == 201
    expect send("count", a, rice, 80).status() == 201
    expect send("count", b, chicken, 0).status() == 201
    expect undo(spoiled).status() == 201 and held(a, chicken) == 190
  })
}

test "a later write-off overtakes whatever was recorded in its locker, if it removed anything" {
  has_chicken = each(true, false)
  with_ship(() => {
    put_in(a, rice, 100)
    if has_chicken { put_in(a, chicken, 50) }
    spoiled = id_in(send("spoil", a, rice, 100))
    _ = write_off(a)
    undone = undo(spoiled)
    expect if has_chicken { is_refused(undone, "overtaken") } else { undone.status() == 201 }
    expect write_off(a).int_at("entries.size") == (if has_chicken { 0 } else { 1 })
    expect contents(a) == "[]"
  })
}

test "an undo can't overfill a locker" {
  with_ship(() => {
    put_in(a, rice, units.max_amount)
    taken = id_in(take_out(a, rice, 10, "other"))
    put_in(a, rice, 5)
    expect is_refused(undo(taken), "too_much") and held(a, rice) == units.max_amount - 5
  })
}

test "the first refusal that applies is given, whichever of the request's records it's about" {
  with_ship(() => {
    moved = id_in(move_two_lots())
    filled = id_in(send("stow", a, chicken, units.max_amount - 50))
    spoiled = id_in(send("spoil", b, chicken, 1, "2027-03-04"))
    counted = id_in(send("count", b, chicken, 49, "2027-03-04"))
    for (code, cause) in [("overtaken", counted), ("not_enough", spoiled), ("too_much", filled)] {
      before = record_count()
      expect is_refused(undo(moved), code) and record_count() == before
      expect undo(cause).status() == 201
    }

    undone = id_in(undo(moved))
    _ = write_off(a)
    expect is_refused(undo(moved), "already_undone") and is_refused(undo(undone), "cannot_undo")
  })
}

test "an undo may break into the reserve, and leaves the sittings that are served" {
  with_ship(() => {
    scene.set_sail(people: 1, latest: "2027-03-01")
    _ = scene.rotate([[scene.new_meal(scene.Dish { name: "Cakes", foods: [(rice, 1)] }); 3]])
    put_in(b, units.water_id, 2_000)
    stowed = id_in(send("stow", a, rice, 10))
    cooked = id_in(take_out(a, rice, 1, "cooking"))
    _ = skipper().put("/served", `{"date":"2027-03-01","through":"breakfast"}`)
    expect undo(cooked).status() == 201
    expect skipper().get("/plan").int_at("rotation.0.meals.size") == 2

    scene.keep_back(rice, 10)
    expect undo(stowed).status() == 201
  })
}

// ## Older databases

// A had 500 of rice, and 200 was moved to B.
const old_ship: List<Sql> = [
  "insert into locker (name) values ('A'), ('B')",
  "insert into item (name, unit) values ('Rice', 'g')",
  """
    with stocked as (insert into stock values (1, 3, 300), (2, 3, 200))
    insert into entry (locker_id, item_id, kind, change, account_id)
    values (1, 3, 'stowed', 500, 1), (1, 3, 'moved', -200, 1), (2, 3, 'moved', 200, 1)
    """,
]

test "two watches who undo an old move at once, by its two ends, only undo it once" {
  from = each(scene.OldDatabase.before_transaction_ids, :before_undoing)
  scene.with_upgraded_server(from, old_ship, () => {
    leaders = ["ann", "bob"].map(name => sign_on(name, "watch_leader"))
    replies = simulate(only: [], () => {
      tasks.map_index(2, at => leaders[at].post("/entries/{at + 2}/undo", `{}`))
    })

    expect replies.count(reply => reply.status() == 201) == 1
    expect replies.count(reply => is_refused(reply, "already_undone")) == 1
    expect held(a, rice) == 500 and contents(b) == "[]" and record_count() == 5
  })
}

test "a count with no date that an older build recorded overtakes a dated lot" {
  inserts: List<Sql> = [
    "insert into locker (name) values ('A')",
    "insert into item (name, unit) values ('Rice', 'g'), ('Chicken', 'g')",
    """
      with stocked as (insert into stock values (1, 4, 0, '2027-03-02'), (1, 4, 100, 'infinity'))
      insert into entry (locker_id, item_id, use_by, kind, change, account_id)
      values (1, 4, '2027-03-02', 'stowed', 100, 1), (1, 4, '2027-03-02', 'spoiled', -100, 1),
        (1, 4, 'infinity', 'counted', 100, 1)
      """,
  ]
  scene.with_upgraded_server(
    :before_water_put_back,
    inserts,
    () => expect_counted_once(spoiled: 2, counted: 3),
  )
}

test "requests that share a time or a transaction's id are undone separately" {
  inserts: List<Sql> = [
    "insert into locker (name) values ('A')",
    "insert into item (name, unit) values ('Rice', 'g')",
    "insert into account (name, role) values ('ann', 'watch_leader')",
    """
      with stocked as (insert into stock values (1, 3, 28))
      insert into entry (locker_id, item_id, kind, change, account_id, recorded_at, transaction_id)
      select 1, 3, 'stowed', change, account_id, time::timestamptz, transaction::xid8
      from (values
        (1, 1, '2020-01-01 00:00:00.000001Z', null),
        (2, 1, '2020-01-01 00:00:00.000002Z', null),
        (3, 2, '2020-01-01 00:00:00.000002Z', null),
        (4, 1, '2020-01-01 00:00:00.000002Z', '7'),
        (5, 1, '2020-01-01 00:00:00.000002Z', '8'),
        (6, 1, '2020-01-01 00:00:00.000003Z', '8'),
        (7, 1, '2019-01-01 00:00:00.000000Z', '8')) old (change, account_id, time, transaction)
      """,
  ]
  scene.with_upgraded_server(:before_undoing, inserts, () => {
    for id in 1..=7 { expect changes(undo(id)) == ["undone A -{id}"] }
  })
}

// ## At once

test "a count that's made during an undo has the last word" {
  with_ship(() => {
    put_in(a, rice, 1_000)
    taken = id_in(take_out(a, rice, 400, "other"))
    (undone, counted) =
      simulate(only: [], () => tasks.all(() => undo(taken), () => send("count", a, rice, 600)))

    expect counted.status() == 201 and held(a, rice) == 600
    expect is_refused(undone, "overtaken") or id_in(undone) < id_in(counted)
  })
}

test "two watches who put a spoiling right at once, by an undo and a count, only do it once" {
  with_ship(() => {
    put_in(a, chicken, 100, "2027-03-02")
    spoiled = id_in(send("spoil", a, chicken, 100))
    (undone, counted) =
      simulate(only: [], () => tasks.all(() => undo(spoiled), () => send("count", a, chicken, 100)))

    expect is_refused(undone, "overtaken") != is_refused(counted, "which_lot")
    expect held(a, chicken) == 100
  })
}

test "an undo during a write-off leaves nothing in the flooded locker" {
  with_ship(() => {
    for item in [rice, chicken] { put_in(a, item, 100) }
    spoiled = id_in(send("spoil", a, rice, 100))
    (undone, lost) = simulate(only: [], () => tasks.all(() => undo(spoiled), () => write_off(a)))

    expect contents(a) == "[]"
    expect lost.int_at("entries.size") == (if is_refused(undone, "overtaken") { 1 } else { 2 })
  })
}

test "what's stowed during a write-off is overtaken just if it was written off" {
  with_ship(() => {
    put_in(a, chicken, 100)
    (stowed, lost) =
      simulate(only: [], () => tasks.all(() => send("stow", a, rice, 10), () => write_off(a)))

    undone = undo(id_in(stowed))
    was_lost = lost.int_at("entries.size") == 2
    expect if was_lost { is_refused(undone, "overtaken") } else { undone.status() == 201 }
  })
}

test "food that's taken during the undo of its move comes out only once" {
  with_ship(() => {
    moved = id_in(move_two_lots())
    replies = simulate(only: [], () => {
      tasks.map_index(2, at => if at == 0 { undo(moved) } else { take_out(b, chicken, 1, "other") })
    })

    expect replies.count(reply => is_refused(reply, "not_enough")) == 1
    expect (held(a, chicken), held(b, chicken))
      == (if replies[0].status() == 201 { (200, 0) } else { (50, 149) })
  })
}

test "an undo is whole or isn't made, whatever fails, and a retry doesn't repeat it" {
  set_time_limit(5m)
  with_ship(() => {
    path = "/entries/{id_in(move_two_lots())}/undo"
    retrying = skipper().with_header("idempotency-key", "slip")
    _ = simulate(() => retrying.post(path, `{}`))
    expect (held(a, chicken), held(b, chicken)) is (50, 150) | (200, 0)

    expect retrying.post(path, `{}`).int_at("entries.size") == 4
    expect held(a, chicken) == 200 and held(b, chicken) == 0 and record_count() == 10
  })
}
