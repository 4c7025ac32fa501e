// Sets the whole server against a plain model, over runs of generated requests. The model is
// written from the rules in NOTES.md, and calls nothing of the server's. Its amounts are small, and
// many are aimed at a limit or one past it.
import json
import keys { KeyChecks }
import sim { Sim }
import time
import server/scenarios { Reply, move_clock }
import ./scene { Dish, is_refused, send, skipper, with_server }

with scenarios, Keys, KeyChecks = scene.fake_keys()

// A locker's or an item's id is one more than its position here.
const locker_count = 3
const item_count = 3  // water, gas and rice
const water = 0

// What one person needs of each item at each sitting. No meal stands in for another.
const portions = [[1, 2, 1], [0, 0, 2], [2, 1, 1]]
const sittings: List<Text> = ["breakfast", "lunch", "dinner"]

data Record is json.Json { id: Int, locker_id: Int, item_id: Int, kind: Text, change: Int }

data Request { records: List<Record>, day: Int }

// A day is counted from 2027-03-01, and an hour from its start in UTC.
type Model {
  held: [[Int; item_count]; locker_count] = [[0; item_count]; locker_count],
  reserves: [Int; item_count] = [0; item_count],
  requests: List<Request> = [],  // those that recorded something and still stand, oldest first
  hour: Int = 9,
  people: Int = 1,
  ml_per_person: Int = 1,
  utc_offset_hours: Int = 0,
  latest_day: Int = 0,
  sittings_over: Map<Int, Int> = Map(),  // by day
}

fn date_of(day: Int) -> Text {
  "{time.Date { year: 2027, month: 3, day: 1 }.plus_days(day) else panic("it's soon")}"
}

fn Model.today(self) -> Int { (@hour + @utc_offset_hours).floor_div(24) }
fn Model.is_overdue(self) -> Bool { @today() > @latest_day }

// What the crew were given, by the day that it then was aboard. Water that's stowed or found in a
// tank after a draw from it may have come back, or never have been drawn.
fn Model.drunk_on(self, day: Int) -> Int {
  var drunk = 0, tapped = Set<Int>()
  for record in @requests.filter(request => request.day == day).flat_map(each => each.records) {
    if record.item_id != water + 1 { continue }

    if record.kind == "taken_for_drinking" {
      drunk -= record.change
      tapped.add(record.locker_id)
    } else if tapped.has(record.locker_id) and record.kind is "stowed" | "counted" {
      drunk -= max(record.change, 0)
    }
  }

  drunk
}

fn Model.to_drink_through(self, last_day: Int) -> Int {
  var total = 0
  for day in @today()..=last_day {
    // A later day only has a draw if the clock was put back, and its ration is still kept whole.
    drawn = if day == @today() { max(@drunk_on(day), 0) } else { 0 }
    total += max(@people * @ml_per_person - drawn, 0)
  }

  total
}

fn Model.over_reserve(self, item: Int) -> Int {
  @held.sum(locker => locker[item]) - @reserves[item]
}

fn Model.free(self, item: Int) -> Int {
  @over_reserve(item) - (if item == water { @to_drink_through(@latest_day) } else { 0 })
}

// ## Requests

fn Model.remember(edit self, reply: Reply) {
  expect reply.status() == 201
  records = json.decode<List<Record>>(reply.json_at("entries"))
  if not records.is_empty() { @requests.push(Request { records, day: @today() }) }
}

fn draw_amount(limit: Int) -> Int { max(sim.one_of([limit, limit + 1, 1 + Sim.below(6)]), 1) }

// The ship's clock changes only if the skipper gives an offset.
fn Model.set_voyage(edit self) {
  @people = 1 + Sim.below(3)
  @ml_per_person = 1 + Sim.below(3)
  gives_offset = Sim.below(3) > 0
  if gives_offset { @utc_offset_hours = sim.one_of([-12, -3, 0, 14]) }
  @latest_day = @today() + Sim.below(4)
  var body = json.object()
    .put("people", @people)
    .put("drinking_ml_per_person", @ml_per_person)
    .put("earliest_arrival", date_of(@today()))
    .put("latest_arrival", date_of(@latest_day))
  if gives_offset { body = body.put("utc_offset_hours", @utc_offset_hours) }
  @expect_clock(skipper().put("/voyage", body.finish()))
}

fn Model.set_arrival(edit self) {
  @latest_day = @today() + Sim.below(4)
  @expect_clock(scene.arrive_between(date_of(@today()), date_of(@latest_day)))
}

fn Model.stow(edit self, locker: Int, item: Int, amount: Int) {
  @remember(send("stow", locker + 1, item + 1, amount))
  @held[locker][item] += amount
}

fn Model.make_water(edit self, locker: Int, ml: Int) {
  @remember(scene.make_water(locker + 1, ml))
  @held[locker][water] += ml
}

fn Model.stock_up(edit self, locker: Int, item: Int) {
  amount = 1 + Sim.below(30)
  if item == water and Sim.below(2) == 0 {
    @make_water(locker, amount)
  } else {
    @stow(locker, item, amount)
  }
}

// Returns whether the amount came out, as it has to if the locker holds it.
fn Model.remove(edit self, locker: Int, item: Int, amount: Int, reply: Reply) -> Bool {
  if amount > @held[locker][item] {
    expect is_refused(reply, "not_enough")
    return false
  }

  @remember(reply)
  expect reply.int_at("entries.0.change") == -amount
  @held[locker][item] -= amount
  true
}

fn Model.cook(edit self, locker: Int, item: Int) {
  amount = draw_amount(min(@free(item), @held[locker][item]))
  reply = scene.take_out(locker + 1, item + 1, amount, "cooking")
  is_there = amount <= @held[locker][item]
  if is_there and item == water and @is_overdue() {
    expect is_refused(reply, "stale_arrival")
  } else if is_there and amount > @free(item) {
    expect is_refused(reply, "set_aside")
  } else {
    _ = @remove(locker, item, amount, reply)
  }
}

fn Model.drink(edit self, locker: Int, ml: Int) {
  reply = scene.take_out(locker + 1, water + 1, ml, "drinking")
  if @remove(locker, water, ml, reply) {
    expect reply.text_at("entries.0.kind") == "taken_for_drinking"
  }
}

// A watch leader records the whole tank as drawn, and puts that right with a count.
fn Model.drink_with_slip(edit self, locker: Int) {
  held = copy @held[locker][water]
  if held == 0 { return }

  really_drawn = min(Sim.below(4), held)
  @drink(locker, held)
  @count(locker, water, held - really_drawn)
}

fn Model.count(edit self, locker: Int, item: Int, found: Int) {
  @remember(send("count", locker + 1, item + 1, found))
  @held[locker][item] = found
}

fn Model.write_off(edit self, locker: Int) {
  reply = scene.write_off(locker + 1)
  var lost = [0; item_count]
  for at in 0..reply.int_at("entries.size") {
    expect reply.int_at("entries.{at}.locker_id") == locker + 1
    expect reply.text_at("entries.{at}.kind") == "written_off"
    lost[reply.int_at("entries.{at}.item_id") - 1] -= reply.int_at("entries.{at}.change")
  }

  expect lost == @held[locker]
  @held[locker] = [0; item_count]
  @remember(reply)
}

fn Record.overtakes(self, earlier: Record) -> Bool {
  @locker_id == earlier.locker_id
    and (@kind == "written_off" or (@kind == "counted" and @item_id == earlier.item_id))
}

// Aims at one of the last few requests. If that's undone, the model forgets that it was ever made.
fn Model.undo(edit self) {
  if @requests.is_empty() { return }

  at = @requests.size - 1 - Sim.below(min(@requests.size, 5))
  records = copy @requests[at].records
  reply = scene.undo(sim.one_of(records.map(record => record.id)))
  later = @requests[at + 1..].flat_map(request => request.records)
  if later.any(new => records.any(earlier => new.overtakes(earlier))) {
    expect is_refused(reply, "overtaken")
  } else if records.any(each => @held[each.locker_id - 1][each.item_id - 1] < each.change) {
    expect is_refused(reply, "not_enough")
  } else {
    expect reply.status() == 201
    for each in records { @held[each.locker_id - 1][each.item_id - 1] -= each.change }
    _ = @requests.remove(at)
  }
}

type Action =
  | stow
  | cook
  | cook_water
  | drink
  | drink_with_slip
  | use_up
  | spoil
  | move
  | count
  | correct_water
  | top_up_water
  | write_off
  | undo
  | set_reserve
  | set_voyage
  | set_arrival
  | serve
  | wait

fn Model.act(edit self, action: Action) {
  (locker, item) = (Sim.below(locker_count), Sim.below(item_count))
  amount = draw_amount(@held[locker][item])
  match action {
    :stow => @stock_up(locker, item)
    :cook => @cook(locker, item)
    :cook_water => @cook(locker, water)
    :drink => @drink(locker, 1 + Sim.below(6))
    :drink_with_slip => @drink_with_slip(locker)
    :use_up =>
      _ = @remove(locker, item, amount, scene.take_out(locker + 1, item + 1, amount, "other"))
    :spoil => _ = @remove(locker, item, amount, send("spoil", locker + 1, item + 1, amount))
    :move => {
      to = (locker + 1 + Sim.below(locker_count - 1)) % locker_count
      reply = scene.move_to(locker + 1, item + 1, amount, to + 1)
      if @remove(locker, item, amount, reply) { @held[to][item] += amount }
    }
    :count => @count(locker, item, Sim.below(30))
    :correct_water => @count(locker, water, max(@held[locker][water] + Sim.below(8) - 2, 0))
    :top_up_water => @stow(locker, water, 1 + Sim.below(6))
    :write_off => @write_off(locker)
    :undo => @undo()
    :set_reserve => {
      @reserves[item] = Sim.below(30)
      scene.keep_back(item + 1, @reserves[item])
    }
    :set_voyage => @set_voyage()
    :set_arrival => @set_arrival()
    :serve => {
      through = Sim.below(3)
      body = json.object().put("date", date_of(@today())).put("through", sittings[through])
      expect skipper().put("/served", body.finish()).status() == 200
      @sittings_over[@today()] = through + 1
    }
    :wait => {
      hours = 1 + Sim.below(24)
      move_clock(1h * hours)
      @hour += hours
    }
  }
}

// ## What the server shows

fn Model.expect_clock(self, voyage: Reply) {
  expect voyage.status() == 200 and voyage.int_at("utc_offset_hours") == @utc_offset_hours
}

fn Model.expect_lockers(self) {
  for locker, amounts in @held {
    shown = skipper().get("/lockers/{locker + 1}")
    var listed = [0; item_count]
    for at in 0..shown.int_at("contents.size") {
      listed[shown.int_at("contents.{at}.item_id") - 1] += shown.int_at("contents.{at}.amount")
    }

    expect listed == amounts
  }
}

// Fills the first locker, sets a reserve that leaves just 1 ml to cook with, and cooks with that.
fn Model.expect_free_water(edit self) {
  if @is_overdue() { return }

  @make_water(0, 50)
  @reserves[water] += @free(water) - 1
  scene.keep_back(water + 1, @reserves[water])
  expect is_refused(scene.take_out(1, water + 1, 2, "cooking"), "set_aside")
  _ = @remove(0, water, 1, scene.take_out(1, water + 1, 1, "cooking"))
}

// What the meals of so many days need of an item.
fn Model.cooked_in(self, days: Int, item: Int) -> Int {
  var total = 0
  for at in (@sittings_over.get(@today()) else 0)..3 * days {
    total += @people * portions[at % 3][item]
  }

  total
}

fn Model.supports(self, days: Int) -> Bool {
  for item in 0..item_count {
    if @cooked_in(days, item) > max(@free(item), 0) { return false }
  }

  @cooked_in(days, water) + @to_drink_through(@today() + days - 1) <= max(@over_reserve(water), 0)
}

fn Model.expect_plan(self) {
  plan = skipper().get("/plan")
  if @is_overdue() {
    expect is_refused(plan, "stale_arrival")
    return
  }

  var days = 0
  while @supports(days + 1) { days += 1 }
  days_to_go = @latest_day - @today() + 1
  expect plan.int_at("complete_days") == days and plan.int_at("usual_rotation_days") == days
  expect plan.int_at("days_to_latest_arrival") == days_to_go
  expect plan.text_at("first_short_day") == date_of(@today() + days)
  expect plan.int_at("rotation.size") == min(days, days_to_go)

  var left = copy @held, taken = [0; item_count]
  for day in 0..plan.int_at("rotation.size") {
    expect plan.text_at("rotation.{day}.date") == date_of(@today() + day)
    for at in 0..plan.int_at("rotation.{day}.lockers.size") {
      listed = "rotation.{day}.lockers.{at}"
      locker = plan.int_at("{listed}.locker_id") - 1
      for line in 0..plan.int_at("{listed}.items.size") {
        item = plan.int_at("{listed}.items.{line}.item_id") - 1
        amount = plan.int_at("{listed}.items.{line}.amount")
        left[locker][item] -= amount
        taken[item] += amount
        expect left[locker][item] >= 0
      }
    }

    for item, amount in taken { expect amount == @cooked_in(day + 1, item) }
  }
}

fn provision() -> Model {
  rice = scene.new_food("Rice")
  meals = List.filled_by(3, at => {
    [water_ml, gas_g, rice_g] = portions[at]
    scene.new_meal(Dish { name: sittings[at], suits: [], water_ml, gas_g, foods: [(rice, rice_g)] })
  })

  expect scene.rotate([[meals[0], meals[1], meals[2]]]).status() == 200
  var model = Model {}
  model.set_voyage()
  for locker in 0..locker_count {
    _ = scene.new_locker("Locker {locker}")
    for item in 0..item_count { model.stock_up(locker, item) }
  }

  model
}

test "each request is refused or recorded as the rules say, and the plan follows the records" (
  _seed: u64,
) {
  set_time_limit(5m)
  with_server(() => {
    var model = provision()
    for _ in 0..30 {
      model.act(sim.one_of(Action.all))
      model.expect_clock(skipper().get("/voyage"))
      model.expect_lockers()
      model.expect_plan()
    }
  })
}

// Few of the runs above draw water to drink and then change the day, count the tank or stow in it,
// so these do little else.
test "the water that's kept from cooking is what the crew have still to drink" (_seed: u64) {
  set_time_limit(5m)
  with_server(() => {
    var model = provision()
    for _ in 0..15 {
      model.act(sim.one_of([Action.drink, :drink, :drink_with_slip]))
      model.act(sim.one_of([Action.set_voyage, :set_voyage, :wait, :count, :correct_water]))
      for _ in 0..Sim.below(3) { model.act(:top_up_water) }
      for _ in 0..Sim.below(3) { model.undo() }
      model.expect_free_water()
    }
  })
}

// The model only sets the scene here, so this would fail even if it shared the server's mistake.
test "drawing water to drink and stowing it back never frees any for cooking" (_seed: u64) {
  set_time_limit(5m)
  with_server(() => {
    var model = provision()
    for _ in 0..10 {
      model.act(sim.one_of([Action.drink, :drink_with_slip, :top_up_water, :set_voyage, :undo]))
      model.expect_free_water()

      tank = Sim.below(locker_count)
      var out = min(1 + Sim.below(12), model.held[tank][water])
      if out == 0 { continue }

      model.drink(tank, out)
      while out > 0 and Sim.below(4) > 0 {
        back = 1 + Sim.below(out)
        model.stow(tank, water, back)
        out -= back
        expect is_refused(scene.take_out(tank + 1, water + 1, 1, "cooking"), "set_aside")
      }
    }
  })
}
