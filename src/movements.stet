// The routes by which watch leaders record what happens to the stores.
import json { Json }
import server/db { Page, Tx }
import server/http { Created }
import server/owned
import server/verbs { Verbs }
import ./access { Crew, WatchLeader }
import ./ledger { Entry, Kind, Movement }
import ./units { Note, PositiveAmount }

pub fn add_routes(edit router: http.Router<Text>) {
  router.change("POST /lockers/:id/stow", stow)
  router.read("GET /entries", list_entries)
}

data Recorded is Json { entries: List<Entry> }

fn record_all(edit tx: Tx, leader: WatchLeader, movements: [Movement]) -> Created<Recorded> {
  Created(Recorded { entries: movements.map(each => ledger.record(edit tx, leader, each)) })
}

data Goods is Json { item_id: Int, amount: PositiveAmount, note: Note? = none }

fn Goods.into(self, locker_id: Int, kind: Kind) -> Movement {
  Movement { locker_id, item_id: @item_id, kind, change: @amount, note: @note }
}

fn stow(leader: WatchLeader, edit tx: Tx, id: Int, goods: Goods) -> Created<Recorded> {
  record_all(edit tx, leader, [goods.into(id, :stowed)])
}

data Filter is http.Query { locker_id: Int? = none, item_id: Int? = none }

// The newest come first.
fn list_entries(_: Crew, filter: Filter, paging: owned.Wanted<200>) -> Page<Entry> {
  var rows = access.entries()
  if filter.locker_id is some(id) { rows = rows.where("locker_id = {id}") }
  if filter.item_id is some(id) { rows = rows.where("item_id = {id}") }
  db.page<Entry>(rows, "id desc", paging.page())
}
