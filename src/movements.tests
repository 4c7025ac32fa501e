import keys { KeyChecks }
import tasks
import server/scenarios { Reply }
import ./scene {
  goods, held, is_refused, move_to, new_food, new_locker, put_in, send, sign_on, skipper, take_out,
  with_server,
}
import ./units { water_id }

with scenarios, Keys, KeyChecks = scene.fake_keys()

test "what's stowed adds up, and each record says who made it" {
  with_server(() => {
    (ann, locker, rice) = (sign_on("ann", "watch_leader"), new_locker("Bilge"), new_food("Rice"))
    expect ann.post("/lockers/{locker}/stow", goods(rice, 5_000).finish()).status() == 201
    expect send("stow", locker, rice, 700).status() == 201
    expect held(locker, rice) == 5_700

    listed = ann.get("/entries?locker_id={locker}&item_id={rice}")
    expect listed.int_at("items.0.change") == 700 and listed.int_at("items.0.account_id") == 1
    expect listed.int_at("items.1.change") == 5_000 and listed.int_at("items.1.account_id") == 2
    expect ann.get("/entries?item_id={water_id}").int_at("items.size") == 0
    expect ann.get("/entries?locker_id=99").int_at("items.size") == 0
  })
}

test "stowing needs a real locker, a real item and an amount that fits" {
  with_server(() => {
    (locker, rice) = (new_locker("Bilge"), new_food("Rice"))
    expect send("stow", 99, rice, 1).status() == 404
    expect send("stow", locker, 99, 1).status() == 404
    for amount in [0, -1, units.max_amount + 1] {
      expect send("stow", locker, rice, amount).status() == 400
    }

    put_in(locker, rice, units.max_amount)
    expect is_refused(send("stow", locker, rice, 1), "too_much")
    expect held(locker, rice) == units.max_amount
  })
}

test "a retry isn't counted twice, even if a reply is lost" {
  with_server(() => {
    (locker, rice) = (new_locker("Bilge"), new_food("Rice"))
    retrying = skipper().with_header("idempotency-key", "k")
    _ = simulate(
      only: [:lost_reply],
      () => retrying.post("/lockers/{locker}/stow", goods(rice, 5).finish()),
    )
    expect retrying.post("/lockers/{locker}/stow", goods(rice, 5).finish()).status() == 201
    expect held(locker, rice) == 5
  })
}

test "fresh water is made, and taken to drink" {
  with_server(() => {
    tank = new_locker("Port tank")
    made = skipper().post("/lockers/{tank}/water-made", `{"amount":60000,"note":"two hours"}`)
    expect made.text_at("entries.0.kind") == "water_made"
    expect made.text_at("entries.0.note") == "two hours"

    drunk = take_out(tank, water_id, 25_000, "drinking")
    expect drunk.text_at("entries.0.kind") == "taken_for_drinking"
    expect drunk.int_at("entries.0.change") == -25_000 and held(tank, water_id) == 35_000
    expect take_out(tank, units.gas_id, 1, "drinking").status() == 400
  })
}

test "nothing comes out of a locker that the records don't place in it" {
  with_server(() => {
    (net, bilge, apples) = (new_locker("Fruit net"), new_locker("Bilge"), new_food("Apples"))
    put_in(net, apples, 10)
    expect is_refused(send("spoil", net, apples, 11), "not_enough")
    expect is_refused(take_out(bilge, apples, 1, "other"), "not_enough")
    expect send("spoil", net, apples, 4).status() == 201
    expect take_out(net, apples, 6, "other").status() == 201
    expect skipper().get("/lockers/{net}").int_at("contents.size") == 0
  })
}

test "when three watches take the last of something at once, it's only taken once" {
  with_server(() => {
    (locker, rice) = (new_locker("Bilge"), new_food("Rice"))
    put_in(locker, rice, 10)
    statuses = simulate(only: [], () => {
      tasks.map_index(3, _ => take_out(locker, rice, 6, "other").status())
    })

    expect statuses.sorted() == [201, 409, 409] and held(locker, rice) == 4
  })
}

test "a move changes both lockers or neither" {
  with_server(() => {
    (bilge, galley, rice) = (new_locker("Bilge"), new_locker("Galley"), new_food("Rice"))
    put_in(bilge, rice, 10)
    expect move_to(bilge, rice, 4, 99).status() == 404
    expect move_to(bilge, rice, 4, bilge).status() == 400
    expect is_refused(move_to(bilge, rice, 11, galley), "not_enough")
    expect held(bilge, rice) == 10 and held(galley, rice) == 0

    expect move_to(bilge, rice, 4, galley).int_at("entries.size") == 2
    expect held(bilge, rice) == 6 and held(galley, rice) == 4
  })
}

test "a count puts a mistake right, and keeps it on record" {
  with_server(() => {
    tank = new_locker("Port tank")
    put_in(tank, water_id, 600_000)
    counted = send("count", tank, water_id, 60_000)
    expect counted.int_at("entries.0.change") == -540_000 and held(tank, water_id) == 60_000
    expect send("count", tank, water_id, 0).status() == 201
    expect held(tank, water_id) == 0 and skipper().get("/entries").int_at("items.size") == 3
  })
}

test "writing off a locker removes what the records place in it, and nothing else" {
  with_server(() => {
    (bilge, galley) = (new_locker("Bilge"), new_locker("Galley"))
    (rice, beans, flour) = (new_food("Rice"), new_food("Beans"), new_food("Flour"))
    for food in [rice, beans, flour] { put_in(bilge, food, 100) }
    _ = take_out(bilge, rice, 30, "other")
    _ = move_to(bilge, beans, 25, galley)
    _ = move_to(bilge, flour, 100, galley)

    lost = skipper().post("/lockers/{bilge}/write-off", `{"note":"flooded"}`)
    expect lost.int_at("entries.size") == 2 and lost.text_at("entries.0.kind") == "written_off"
    expect lost.int_at("entries.0.item_id") == rice and lost.int_at("entries.0.change") == -70
    expect lost.int_at("entries.1.item_id") == beans and lost.int_at("entries.1.change") == -75
    expect skipper().get("/lockers/{bilge}").int_at("contents.size") == 0
    expect held(galley, beans) == 25 and held(galley, flour) == 100

    expect scene.write_off(bilge).int_at("entries.size") == 0
    expect scene.write_off(99).status() == 404
  })
}

test "what's rescued during a write-off is either saved or lost, and never both" {
  with_server(() => {
    (bilge, galley, rice) = (new_locker("Bilge"), new_locker("Galley"), new_food("Rice"))
    put_in(bilge, rice, 100)
    (lost, rescue) = simulate(
      only: [],
      () => tasks.all(() => scene.write_off(bilge), () => move_to(bilge, rice, 40, galley)),
    )

    saved = if rescue.status() == 201 { 40 } else { 0 }
    expect saved == 40 or is_refused(rescue, "not_enough")
    expect lost.int_at("entries.0.change") == saved - 100
    expect held(bilge, rice) == 0 and held(galley, rice) == saved
  })
}

test "two lockers can be written off at the same moment" {
  with_server(() => {
    (all, rice) = (["Bilge", "Forepeak", "Galley"].map(name => new_locker(name)), new_food("Rice"))
    for at, locker in all { put_in(locker, rice, 10 + at) }
    losses = simulate(only: [], () => { tasks.map_index(2, at => scene.write_off(all[at])) })

    expect losses.map(lost => lost.int_at("entries.0.change")) == [-10, -11]
    expect all.map(locker => held(locker, rice)) == [0, 0, 12]
  })
}

fn changes_on(page: Reply) -> List<Int> {
  List.filled_by(page.int_at("items.size"), at => page.int_at("items.{at}.change"))
}

test "the records come newest first, and each page's `next` leads to the following one" {
  with_server(() => {
    (locker, rice) = (new_locker("A"), new_food("rice"))
    for amount in 1..=5 { put_in(locker, rice, amount) }

    first = skipper().get("/entries?limit=2")
    second = skipper().get("/entries?limit=2&after={first.text_at("next")}")
    last = skipper().get("/entries?limit=2&after={second.text_at("next")}")
    expect changes_on(first) == [5, 4] and changes_on(second) == [3, 2] and changes_on(last) == [1]
    expect not last.body.contains(`"next"`)
    expect skipper().get("/entries?limit=0").status() == 400
  })
}

test "a note has up to 500 characters, however many bytes they take" {
  with_server(() => {
    (locker, rice) = (new_locker("A"), new_food("rice"))
    for (length, status) in [(500, 201), (501, 400)] {
      body = goods(rice, 10).put("note", "é".repeat(length))
      expect skipper().post("/lockers/{locker}/stow", body.finish()).status() == status
    }

    expect held(locker, rice) == 10
  })
}
