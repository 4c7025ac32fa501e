// Helpers for tests that run the real server beside an empty database, on a simulated network and
// clock. The clock starts on 2027-03-01, just after 09:00 UTC.
import json
import keys { FakeKeys }
import sql
import server/db { Schema }
import server/scenarios { Reply, TestClient, as_user }
import server/test_db
import ./database
import ./main
import ./rotation

pub const skipper_token: Str = "the skipper's token for tests"

// The test database accepts any client, so its password is empty.
pub fn fake_keys() -> FakeKeys {
  FakeKeys.with_keys([("DATABASE_URL", "".bytes), ("SKIPPER_TOKEN", skipper_token.bytes)])
}

pub fn with_server(scene: fn()) { test_db.run(main.main, database.Migrations.steps, scene) }

// The database as an earlier build left it, by what it lacks and how many migrations it has had.
pub table OldDatabase         | steps: Size {
  before_transaction_ids      | 15
  before_name_and_token_rules | 23
  before_use_by_dates         | 27
  before_undoing              | 33
  before_water_put_back       | 37
}

// The server starts on an old database that has these rows, and upgrades it.
pub fn with_upgraded_server(from: OldDatabase, inserts: [Sql], scene: fn()) {
  test_db.run(main.main, database.Migrations.steps[..from.steps], inserts: inserts, scene)
}

pub fn with_token(name: Str, token: Str) -> TestClient {
  as_user(name).with_header("authorization", "Bearer {token}")
}

pub fn skipper() -> TestClient { with_token("skipper", skipper_token) }

pub fn sign_on(name: Str, role: Str) -> TestClient {
  id = skipper()
    .post("/accounts", json.object().put("name", name).put("role", role).finish())
    .int_at("id")
  with_token(name, skipper().post("/accounts/{id}/token", "").text_at("token"))
}

// Each character that would be a blank name by itself.
pub const white_space: List<Text> = blank_characters()

fn blank_characters() -> List<Text> {
  var found = List<Text>()
  for code in 0..=0xffff {
    if Char.of(u32(code)) is some(c) and "{c}".is_blank() { found.push("{c}") }
  }

  found
}

pub fn new_locker(name: Str) -> Int {
  skipper().post("/lockers", json.object().put("name", name).finish()).int_at("id")
}

pub fn new_food(name: Str) -> Int {
  skipper().post("/items", json.object().put("name", name).put("unit", "g").finish()).int_at("id")
}

// The body of a request about some of an item. If `use_by` is none, it names no lot.
pub fn goods(item_id: Int, amount: Int, use_by: Str? = none) -> json.Writer {
  body = json.object().put("item_id", item_id).put("amount", amount)
  if use_by is some(name) { body.put("use_by", name) } else { body }
}

// The action is one that needs only the goods: "stow", "spoil" or "count".
pub fn send(action: Str, locker_id: Int, item_id: Int, amount: Int, use_by: Str? = none) -> Reply {
  skipper().post("/lockers/{locker_id}/{action}", goods(item_id, amount, use_by).finish())
}

pub fn put_in(locker_id: Int, item_id: Int, amount: Int, use_by: Str? = none) {
  expect send("stow", locker_id, item_id, amount, use_by).status() == 201
}

pub fn make_water(locker_id: Int, ml: Int) -> Reply {
  skipper().post("/lockers/{locker_id}/water-made", json.object().put("amount", ml).finish())
}

pub fn take_out(
  locker_id: Int,
  item_id: Int,
  amount: Int,
  purpose: Str,
  use_by: Str? = none,
) -> Reply {
  body = goods(item_id, amount, use_by).put("purpose", purpose)
  skipper().post("/lockers/{locker_id}/take", body.finish())
}

pub fn move_to(
  locker_id: Int,
  item_id: Int,
  amount: Int,
  to_locker_id: Int,
  use_by: Str? = none,
) -> Reply {
  body = goods(item_id, amount, use_by).put("to_locker_id", to_locker_id)
  skipper().post("/lockers/{locker_id}/move", body.finish())
}

pub fn write_off(locker_id: Int) -> Reply { skipper().post("/lockers/{locker_id}/write-off", `{}`) }

pub fn undo(id: Int) -> Reply { skipper().post("/entries/{id}/undo", `{}`) }

data Change is json.Json { kind: Text, locker_id: Int, change: Int, use_by: Text? }

// Each record that a request made, with its locker's name, as in "spoiled A -100 2027-03-02". An
// undated one ends with its amount.
pub fn changes(reply: Reply) -> List<Text> {
  expect reply.status() == 201
  json.decode<List<Change>>(reply.json_at("entries")).map(each => {
    locker = skipper().get("/lockers/{each.locker_id}").text_at("name")
    line = "{each.kind} {locker} {each.change}"
    if each.use_by is some(date) { "{line} {date}" } else { line }
  })
}

// The lots of the item at this position among a locker's contents, as JSON.
pub fn lots_shown(locker_id: Int, position: Int = 0) -> Text {
  skipper().get("/lockers/{locker_id}").json_at("contents.{position}.lots")
}

pub fn held(locker_id: Int, item_id: Int) -> Int {
  locker = skipper().get("/lockers/{locker_id}")
  for at in 0..locker.int_at("contents.size") {
    if locker.int_at("contents.{at}.item_id") == item_id {
      return locker.int_at("contents.{at}.amount")
    }
  }

  0
}

// An offset that's none is left out of the request.
pub fn put_voyage(
  people: Int,
  latest: Str,
  utc_offset_hours: Int? = none,
  ml_per_person: Int = 2_000,
) -> Reply {
  var body = json.object()
    .put("people", people)
    .put("drinking_ml_per_person", ml_per_person)
    .put("earliest_arrival", latest)
    .put("latest_arrival", latest)
  if utc_offset_hours is some(hours) { body = body.put("utc_offset_hours", hours) }
  skipper().put("/voyage", body.finish())
}

// Each person drinks two litres a day.
pub fn set_sail(people: Int, latest: Str, utc_offset_hours: Int = 0) {
  expect put_voyage(people, latest, utc_offset_hours).status() == 200
}

pub fn arrive_between(earliest: Str, latest: Str) -> Reply {
  body = json.object().put("earliest", earliest).put("latest", latest)
  skipper().put("/voyage/arrival", body.finish())
}

pub fn keep_back(item_id: Int, amount: Int) {
  body = json.object().put("amount", amount).finish()
  expect skipper().put("/items/{item_id}/reserve", body).status() == 200
}

// One batch of a meal. `foods` has each item's id and amount.
pub data Dish {
  name: Text,
  suits: List<Text> = ["breakfast", "lunch", "dinner"],
  serves: Int = 1,
  water_ml: Int = 0,
  gas_g: Int = 0,
  foods: List<(Int, Int)>,
}

// Unlike an Ingredient, this can have an amount that the server refuses.
data Portion is json.Json { item_id: Int, amount: Int }

pub fn Dish.body(self) -> Text {
  foods = @foods.map(((item_id, amount)) => Portion { item_id, amount })
  json.object()
    .put("name", @name)
    .put("suits", @suits)
    .put("serves", @serves)
    .put("water_ml", @water_ml)
    .put("gas_g", @gas_g)
    .put("foods", foods)
    .finish()
}

pub fn new_meal(dish: Dish) -> Int { skipper().post("/meals", dish.body()).int_at("id") }

// Each day has the ids of its breakfast, lunch and dinner.
pub fn rotate(days: [[Int; 3]], starts_on: Str = "2027-03-01") -> Reply {
  listed = days.map(day => rotation.UsualDay { breakfast: day[0], lunch: day[1], dinner: day[2] })
  skipper().put("/rotation", json.object().put("starts_on", starts_on).put("days", listed).finish())
}

pub fn is_refused(reply: Reply, code: Str) -> Bool {
  reply.status() == 409 and reply.text_at("code") == code
}
