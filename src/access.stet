// Who is calling, and which tables they may change. There's one ship, so everyone who's signed in
// may read its stores. A statement takes each table from one of these functions, and those that
// allow a write ask for the caller who may make it.

import error
import json { Json }
import keys
import sql { Row }
import server/auth
import server/db { Tx }
import server/http { SignedIn, Staff }
import server/row_ids
import server/tables
import server/verbs

// ## Callers

// The library knows a role by its position, and takes the last for its staff.
pub type Role = cook | watch_leader | skipper
pub Role is Json
pub Role is Row

// Who signed in, and with which token. SKIPPER_TOKEN is a setting, and has no stored hash.
pub type Bearer { account_id: Int, token_hash: [u8; 32]? }

// Anyone aboard, who may read. A write takes one of the checks below, which are made in its own
// transaction, since a token can be ended while a request is on its way.
pub type Crew = SignedIn<Bearer>

pub check AnyHand {}

pub AnyHand is verbs.Caller<Bearer> {
  checks = ["token"]
  fn admit(take by: Crew, _given: (), edit tx: Tx) -> AnyHand {
    require_token(edit tx, by.id)
    AnyHand {}
  }
}

pub check Skipper {}

pub Skipper is verbs.Caller<Bearer> {
  checks = ["token"]
  fn admit(take by: Staff<Bearer>, _given: (), edit tx: Tx) -> Skipper {
    require_token(edit tx, by.id)
    Skipper {}
  }
}

// A watch leader, or the skipper.
pub check WatchLeader { pub readonly account_id: Int }

pub WatchLeader is verbs.Caller<Bearer> {
  checks = ["token", "not cook"]
  fn admit(take by: Crew, _given: (), edit tx: Tx) -> WatchLeader {
    require_token(edit tx, by.id)
    require_role(by, :watch_leader)
    WatchLeader { account_id: by.id.account_id }
  }
}

// The cook, or the skipper.
pub check Cook {}

pub Cook is verbs.Caller<Bearer> {
  checks = ["token", "not watch_leader"]
  fn admit(take by: Crew, _given: (), edit tx: Tx) -> Cook {
    require_token(edit tx, by.id)
    require_role(by, :cook)
    Cook {}
  }
}

fn require_token(edit tx: Tx, bearer: Bearer) {
  hash = bearer.token_hash else return
  if tx.one<Int>("select id from {accounts()} where token_hash = {hash}") is none {
    fail error.new(401, code: "token_ended")
  }
}

// The skipper may do anyone's job.
fn require_role(caller: Crew, role: Role) {
  if caller.role != Int(role) and caller.role != Int(Role.skipper) { fail error.forbidden() }
}

// The first migration adds this account.
pub const first_skipper_id = 1
const first_skipper = Bearer { account_id: first_skipper_id, token_hash: none }

data TokenOwner is Row { id: Int, role: Role }

// The first skipper's token is a setting. Every other is stored, as its hash.
pub fn sign_in(request: http.SignInRequest, skipper_token: keys.Key) -> auth.SignIn<Bearer> {
  proof = auth.verify_key("SKIPPER_TOKEN", request.bearer(), skipper_token) catch e {
    return auth.key_unavailable(e)
  }

  if proof is not none {
    return auth.by_proof_lookup_with_id(
      proof,
      _ => :found(first_skipper, Int(Role.skipper)),
      account_of,
    )
  }

  auth.by_hash_with_id(request.bearer(), find_bearer, account_of)
}

fn find_bearer(take hash: [u8; 32]) -> auth.LookupResult<Bearer> {
  owner = Accounts.whole().find_by_token<TokenOwner>("token_hash", hash) else return :unknown
  :found(Bearer { account_id: owner.id, token_hash: hash }, Int(owner.role))
}

fn account_of(bearer: Bearer) -> Text { "{bearer.account_id}" }

// ## Tables

pub type Accounts {}
Accounts is tables.Shared { name = "account" }

pub fn accounts() -> sql.Rows<Accounts> { Accounts.rows().read_only() }
pub fn accounts_to_change(_: Skipper) -> sql.Writable<Accounts, sql.Everyone> { Accounts.rows() }

pub type Lockers {}
Lockers is tables.Shared { name = "locker" }

pub Lockers is row_ids.Table {
  Key = Int
  fn column() -> row_ids.Column { Lockers.whole().ids_in("id") }
}

pub fn lockers() -> sql.Rows<Lockers> { Lockers.rows().read_only() }
pub fn lockers_to_change(_: WatchLeader) -> sql.Writable<Lockers, sql.Everyone> { Lockers.rows() }

pub type Items {}
Items is tables.Shared { name = "item" }

pub Items is row_ids.Table {
  Key = Int
  fn column() -> row_ids.Column { Items.whole().ids_in("id") }
}

pub fn items() -> sql.Rows<Items> { Items.rows().read_only() }

// The cook names a food for a recipe, and a watch leader to stow it.
pub fn items_to_change(_: AnyHand) -> sql.Writable<Items, sql.Everyone> { Items.rows() }

pub type Stock {}
Stock is tables.Shared { name = "stock" }

pub fn stock() -> sql.Rows<Stock> { Stock.rows().read_only() }
pub fn stock_to_change(_: WatchLeader) -> sql.Writable<Stock, sql.Everyone> { Stock.rows() }

pub type Entries {}
Entries is tables.Shared { name = "entry" }

pub Entries is row_ids.Table {
  Key = Int
  fn column() -> row_ids.Column { Entries.whole().ids_in("id") }
}

pub fn entries() -> sql.Rows<Entries> { Entries.rows().read_only() }
pub fn entries_to_change(_: WatchLeader) -> sql.Writable<Entries, sql.Everyone> { Entries.rows() }

pub type Voyages {}
Voyages is tables.Shared { name = "voyage" }

pub fn voyage() -> sql.Rows<Voyages> { Voyages.rows().read_only() }
pub fn voyage_to_change(_: Skipper) -> sql.Writable<Voyages, sql.Everyone> { Voyages.rows() }

pub type Reserves {}
Reserves is tables.Shared { name = "reserve" }

pub fn reserves() -> sql.Rows<Reserves> { Reserves.rows().read_only() }
pub fn reserves_to_change(_: Skipper) -> sql.Writable<Reserves, sql.Everyone> { Reserves.rows() }

pub type Meals {}
Meals is tables.Shared { name = "meal" }

pub fn meals() -> sql.Rows<Meals> { Meals.rows().read_only() }
pub fn meals_to_change(_: Cook) -> sql.Writable<Meals, sql.Everyone> { Meals.rows() }

pub type Ingredients {}
Ingredients is tables.Shared { name = "ingredient" }

pub fn ingredients() -> sql.Rows<Ingredients> { Ingredients.rows().read_only() }

pub fn ingredients_to_change(_: Cook) -> sql.Writable<Ingredients, sql.Everyone> {
  Ingredients.rows()
}

pub type RotationDays {}
RotationDays is tables.Shared { name = "rotation_day" }

pub fn rotation() -> sql.Rows<RotationDays> { RotationDays.rows().read_only() }

pub fn rotation_to_change(_: Cook) -> sql.Writable<RotationDays, sql.Everyone> {
  RotationDays.rows()
}

pub type ServedDays {}
ServedDays is tables.Shared { name = "served" }

pub fn served() -> sql.Rows<ServedDays> { ServedDays.rows().read_only() }
pub fn served_to_change(_: Cook) -> sql.Writable<ServedDays, sql.Everyone> { ServedDays.rows() }
