// A locker is any place where stores are kept, including a water tank or the gas locker.
import error
import json { Json }
import sql { Row }
import server/db { Tx }
import server/http { Created }
import server/row
import server/row_ids { Id }
import server/verbs { Verbs }
import ./access { Crew, Lockers, WatchLeader }
import ./units { Amount, TrimmedName, Unit }

const max_lockers = 200

pub fn add_routes(edit router: http.Router<access.Bearer>) {
  router.change("POST /lockers", add_locker)
  router.query("GET /lockers", list_lockers)
  router.query("GET /lockers/:id", show_locker)
}

data NewLocker is Json { name: TrimmedName }
data Locker is Json, Row { id: Id<Lockers>, name: Text }

fn add_locker(leader: WatchLeader, edit tx: Tx, new: NewLocker) -> Created<Locker> {
  if row.required(tx.one<Int>("select count(*) from {access.lockers()}")) >= max_lockers {
    fail error.conflict("A ship can have {max_lockers} lockers.", code: "too_many")
  }

  added = tx.execute_one<Locker>("""
    insert into {access.lockers_to_change(leader)} (name) values ({new.name})
    on conflict do nothing returning *
    """)
  Created(added else fail error.conflict("Another locker has that name.", code: "name_taken"))
}

data LockerList is Json { lockers: List<Locker> }

fn list_lockers(_: Crew, edit tx: Tx) -> LockerList {
  LockerList { lockers: tx.all<Locker>("select * from {access.lockers()} order by id") }
}

pub data Holding is Json, Row { item_id: Int, name: Text, unit: Unit, amount: Amount }
pub data Inventory is Json { id: Int, name: Text, contents: List<Holding> }

fn show_locker(_: Crew, edit tx: Tx, id: Int) -> Inventory { inventory(edit tx, id) }

// Fails with 404 if there's no such locker.
pub fn inventory(edit tx: Tx, id: Int) -> Inventory {
  locker = error.found(tx.find<Locker>(access.lockers(), id))
  contents = tx.all<Holding>("""
    select stock.item_id, item.name, item.unit, stock.amount
    from {access.stock()} stock join {access.items()} item on item.id = stock.item_id
    where stock.locker_id = {id} and stock.amount > 0 order by item.id
    """)
  Inventory { id, name: locker.name, contents }
}
