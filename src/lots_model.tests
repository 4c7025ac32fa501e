// Sets the whole server against a plain model of one food's lots, over runs of generated requests.
// The model is written from the rules in NOTES.md and README.md. It keeps each gram by itself, so
// it shares no sums with the server.
import json
import keys { KeyChecks }
import sim { Sim }
import time
import server/scenarios { Reply, move_clock }
import ./scene { Dish, is_refused, skipper, with_server }
import ./units

with scenarios, Keys, KeyChecks = scene.fake_keys()

const locker_count = 3
const rice = 3
const undated = 999
const first_date = time.Date { year: 2027, month: 3, day: 1 }

// A day is counted from 2027-03-01, and an hour from its start in UTC. A locker is known by its id.
data Gram { last_day: Int, locker: Int }

data Record is json.Json {
  id: Int,
  locker_id: Int,
  use_by: Text = "none",
  kind: Text,
  change: Int,
  undoes: Int? = none,
}

data Request { records: List<Record>, is_undone: Bool = false }

type Model {
  grams: List<Gram> = [],        // earliest first
  requests: List<Request> = [],  // those that recorded something, oldest first
  reserve: Int = 0,
  hour: Int = 9,
  utc_offset_hours: Int = 0,
  latest_day: Int? = none,  // It's none until there's a voyage.
}

fn name_of(day: Int) -> Text {
  if day == undated { return "none" }
  "{first_date.plus_days(day) else panic("it's soon")}"
}

fn Model.today(self) -> Int { (@hour + @utc_offset_hours).floor_div(24) }

fn Model.draw_day(self) -> Int {
  if Sim.below(4) == 0 { undated } else { @today() - 1 + Sim.below(5) }
}

fn Model.add(edit self, gram: Gram, count: Int) {
  @grams.grow_by(count, gram)
  @grams.sort_by(each => (each.last_day, each.locker))
}

fn Model.remove(edit self, gone: [Gram]) {
  for gram in gone {
    _ = @grams.remove(@grams.find(gram) else panic("it's aboard"))
  }
}

// The dates of the grams that keep longest.
fn Model.kept_back(self) -> List<Int> { @grams.last_items(@reserve).map(gram => gram.last_day) }

// ## Requests

// Any record, pick or lot in a reply.
data Line is json.Json {
  locker_id: Int = 0,
  use_by: Text = "none",
  change: Int = 0,
  amount: Int = 0,
}

fn lines(reply: Reply, path: Str) -> List<Line> { json.decode<List<Line>>(reply.json_at(path)) }

// One line for each lot that these grams are in, as `made` writes it.
fn by_lot(grams: [Gram], made: fn(Int, Text, Int) -> Line) -> List<Line> {
  grams.chunks_by(gram => gram).map(lot => made(lot[0].locker, name_of(lot[0].last_day), lot.size))
}

fn losses(grams: [Gram]) -> List<Line> {
  by_lot(grams, (locker_id, use_by, count) => Line { locker_id, use_by, change: -count })
}

fn body(amount: Int, named: Int?) -> json.Writer {
  scene.goods(rice, amount, named.map(day => name_of(day)))
}

fn Model.remember(edit self, reply: Reply) {
  if reply.status() != 201 or reply.int_at("entries.size") == 0 { return }

  @requests.push(Request { records: json.decode<List<Record>>(reply.json_at("entries")) })
}

fn Model.post(edit self, locker: Int, action: Str, take sent: json.Writer) -> Reply {
  reply = skipper().post("/lockers/{locker}/{action}", sent.finish())
  @remember(reply)
  reply
}

fn Model.stow(edit self, locker: Int) {
  (amount, last_day) = (1 + Sim.below(4), @draw_day())
  expect @post(locker, "stow", body(amount, last_day)).status() == 201
  @add(Gram { last_day, locker }, amount)
}

fn Model.take_out(edit self, action: Action, locker: Int, named: Int?) {
  there = @grams.filter(gram => gram.locker == locker and (named is none or gram.last_day == named))
  good = there.filter(gram => action is not :cook or gram.last_day >= @today())
  amount = max(sim.one_of([there.size + 1, good.size + 1, good.size, 1, 1 + Sim.below(5)]), 1)
  to = locker % locker_count + 1
  reply = match action {
    :cook => @post(locker, "take", body(amount, named).put("purpose", "cooking"))
    :use_up => @post(locker, "take", body(amount, named).put("purpose", "other"))
    :move => @post(locker, "move", body(amount, named).put("to_locker_id", to))
    else => @post(locker, "spoil", body(amount, named))
  }

  if amount > good.size {
    expect is_refused(reply, if amount > there.size { "not_enough" } else { "past_use_by" })
    return
  }

  var after = copy self
  after.remove(good[..amount])
  if action is :cook and after.kept_back() != @kept_back() {
    expect is_refused(reply, "set_aside")
    return
  }

  expect lines(reply, "entries").filter(line => line.locker_id == locker) == losses(good[..amount])
  @grams = after.grams
  if action is :move {
    for gram in good[..amount] { @add(Gram { ..gram, locker: to }, 1) }
  }
}

fn Model.count(edit self, locker: Int, named: Int?) {
  found = Sim.below(5)
  reply = @post(locker, "count", body(found, named))
  if named is none and @grams.any(gram => gram.locker == locker and gram.last_day != undated) {
    expect is_refused(reply, "which_lot")
    return
  }

  counted = Gram { last_day: named else undated, locker }
  change = found - @grams.count(gram => gram == counted)
  expect lines(reply, "entries")
    == [Line { locker_id: locker, use_by: name_of(counted.last_day), change }]
  @grams.retain(gram => gram != counted)
  @add(counted, found)
}

fn Record.gram(self) -> Gram {
  if @use_by == "none" { return Gram { last_day: undated, locker: @locker_id } }

  date = time.Date.parse(@use_by) else panic("it's a date")
  Gram { last_day: time.days_between(first_date, date), locker: @locker_id }
}

fn Record.overtakes(self, earlier: Record) -> Bool {
  is_of_its_lot = @use_by == "none" or @use_by == earlier.use_by
  @locker_id == earlier.locker_id
    and (@kind == "written_off" or (@kind == "counted" and is_of_its_lot))
}

fn Model.refusal_to_undo(self, at: Int) -> Text? {
  records = @requests[at].records
  if records[0].kind == "undone" { return "cannot_undo" }
  if @requests[at].is_undone { return "already_undone" }

  for later in @requests[at + 1..].filter(each => not each.is_undone) {
    if later.records.any(new => records.any(earlier => new.overtakes(earlier))) {
      return "overtaken"
    }
  }

  for record in records {
    if @grams.count(gram => gram == record.gram()) < record.change { return "not_enough" }
  }

  none
}

// Half of these are aimed at the last few requests, which are the likeliest to be allowed.
fn Model.undo(edit self) {
  at = @requests.size - 1 - Sim.below(sim.one_of([3, @requests.size]))
  records = copy @requests[at].records
  reply = scene.undo(sim.one_of(records.map(record => record.id)))
  if @refusal_to_undo(at) is some(code) {
    expect is_refused(reply, code)
    return
  }

  added = json.decode<List<Record>>(reply.json_at("entries"))
  expect added.size == records.size
  for i, record in records {
    expect added[i] == Record {
      ..record,
      id: added[i].id,
      kind: "undone",
      change: -record.change,
      undoes: record.id,
    }

    @add(record.gram(), max(-record.change, 0))
    @remove(List.filled(max(record.change, 0), record.gram()))
  }

  @requests[at].is_undone = true
  @remember(reply)
}

type Action =
  | stow
  | cook
  | use_up
  | spoil
  | move
  | count
  | write_off
  | undo
  | set_reserve
  | set_voyage
  | wait

fn Model.act(edit self, action: Action) {
  locker = 1 + Sim.below(locker_count)
  here = @grams.filter(gram => gram.locker == locker)
  named: Int? = if Sim.below(2) == 0 {
    none
  } else {
    sim.one_of(here.map(gram => gram.last_day) + [@draw_day()])
  }

  match action {
    :stow => @stow(locker)
    :cook | :use_up | :spoil | :move => @take_out(action, locker, named)
    :count => @count(locker, named)
    :write_off => {
      expect lines(@post(locker, "write-off", json.object()), "entries") == losses(here)
      @remove(here)
    }
    :undo => @undo()
    :set_reserve => {
      @reserve = Sim.below(@grams.size + 2)
      scene.keep_back(rice, @reserve)
    }
    :set_voyage => {
      @utc_offset_hours = sim.one_of([-12, 0, 14])
      latest = @today() + Sim.below(5)
      @latest_day = latest
      scene.set_sail(people: 1, name_of(latest), @utc_offset_hours)
    }
    :wait => {
      hours = 1 + Sim.below(24)
      move_clock(1h * hours)
      @hour += hours
    }
  }
}

// ## What the server shows

fn Model.expect_lockers(self) {
  for locker in 1..=locker_count {
    here = @grams.filter(gram => gram.locker == locker)
    shown = skipper().get("/lockers/{locker}")
    expect shown.int_at("contents.size") == min(here.size, 1)
    if here.is_empty() { continue }

    expect shown.int_at("contents.0.amount") == here.size
    expect lines(shown, "contents.0.lots")
      == by_lot(here, (_, use_by, amount) => Line { use_by, amount })
  }
}

// Every meal takes one gram. The model follows the plan's choice between lockers, and not its
// dates.
fn Model.expect_plan(self) {
  latest = @latest_day else return
  if latest < @today() { return }

  plan = skipper().get("/plan")
  var spare = @grams[..max(@grams.size - @reserve, 0)].map(gram => gram.last_day)
  var left = copy self, day = @today()
  while spare.count(last_day => last_day >= day) >= 3 {
    spare.retain(last_day => last_day >= day)
    if day <= latest {
      picked = picks_on(plan, day - @today(), spare[..3])
      expect picked.map(gram => gram.last_day).sorted() == spare[..3]
      left.remove(picked)
    }

    spare.remove_range(0, 3)
    day += 1
  }

  expect plan.int_at("complete_days") == day - @today()
  expect plan.int_at("rotation.size") == min(day, latest + 1) - @today()
  expect left.kept_back() == @kept_back()
  expect lines(plan, "going_off")
    == by_lot(
      left.grams.filter(gram => gram.last_day < latest),
      (locker_id, use_by, amount) => Line { locker_id, use_by, amount },
    )
}

// Each pick has to have one of these dates.
fn picks_on(plan: Reply, day: Int, last_days: [Int]) -> List<Gram> {
  var picked = List<Gram>()
  for at in 0..plan.int_at("rotation.{day}.lockers.size") {
    locker = plan.int_at("rotation.{day}.lockers.{at}.locker_id")
    for line in lines(plan, "rotation.{day}.lockers.{at}.items") {
      last_day = last_days.first_where(each => name_of(each) == line.use_by)
        else panic("a pick is from the earliest that's good")
      picked.grow_by(line.amount, Gram { last_day, locker })
    }
  }

  picked
}

fn provision() -> Model {
  _ = scene.new_food("Rice")
  _ = scene.rotate([[scene.new_meal(Dish { name: "Rice cakes", foods: [(rice, 1)] }); 3]])
  var model = Model {}
  for locker in 1..=locker_count {
    _ = scene.new_locker("Locker {locker}")
    for _ in 0..3 { model.stow(locker) }
  }

  scene.put_in(scene.new_locker("Tank"), units.water_id, 900_000)
  model
}

test "each request touches the lots that the rules say, and the plan follows their dates" (
  _seed: u64,
) {
  set_time_limit(5m)
  with_server(() => {
    var model = provision()
    for _ in 0..25 {
      model.act(sim.one_of(Action.all[..] + [Action.stow, :cook, :cook, :cook, :set_voyage]))
      model.expect_lockers()
      model.expect_plan()
    }
  })
}

test "an undo takes back just its own request, or gets the first refusal that applies" (
  _seed: u64,
) {
  set_time_limit(5m)
  with_server(() => {
    var model = provision()
    for _ in 0..20 {
      model.act(sim.one_of([Action.stow, :stow, :cook, :spoil, :move, :move, :count, :write_off]))
      model.undo()
      model.expect_lockers()
    }
  })
}

// The model only sets the scene here, so this would fail even if it shared the server's mistake.
test "no undo of an earlier request changes a locker that's been counted with no date" (
  _seed: u64,
) {
  set_time_limit(5m)
  with_server(() => {
    var model = provision()
    for _ in 0..8 {
      model.act(sim.one_of([Action.stow, :cook, :spoil, :move, :count, :write_off]))
    }

    // A count can only leave out the lot once the locker has nothing dated.
    (locker, names_none) = (1 + Sim.below(locker_count), Sim.below(2) == 0)
    there = scene.held(locker, rice)
    if there > 0 and not names_none { _ = model.post(locker, "spoil", body(there, none)) }

    count = body(Sim.below(5), if names_none { undated } else { none }).finish()
    expect skipper().post("/lockers/{locker}/count", count).status() == 201
    counted = skipper().get("/lockers/{locker}").body
    for request in reverse model.requests {
      _ = scene.undo(request.records[0].id)
      expect skipper().get("/lockers/{locker}").body == counted
    }
  })
}
