// A locker is any place where stores are kept, including a water tank or the gas locker.
import error
import json { Json }
import sql { Row }
import time { Date }
import server/db { Tx }
import server/http { Created }
import server/row
import server/row_ids { Id }
import server/verbs { Verbs }
import ./access { Crew, Lockers, WatchLeader }
import ./lots
import ./units { Amount, TrimmedName, Unit }

const max_lockers = 200

pub fn add_routes(edit router: http.Router<access.Bearer>) {
  router.change("POST /lockers", add_locker)
  router.query("GET /lockers", list_lockers)
  router.query("GET /lockers/:id", show_locker)
}

data NewLocker is Json { name: TrimmedName }
data Locker is Json, Row { id: Id<Lockers>, name: Text }

fn add_locker(leader: WatchLeader, edit tx: Tx, new: NewLocker) -> Created<Locker> {
  if row.required(tx.one<Int>("select count(*) from {access.lockers()}")) >= max_lockers {
    fail error.conflict("A ship can have {max_lockers} lockers.", code: "too_many")
  }

  added = tx.execute_one<Locker>("""
    insert into {access.lockers_to_change(leader)} (name) values ({new.name})
    on conflict do nothing returning *
    """)
  Created(added else fail error.conflict("Another locker has that name.", code: "name_taken"))
}

data LockerList is Json { lockers: List<Locker> }

fn list_lockers(_: Crew, edit tx: Tx) -> LockerList {
  LockerList { lockers: tx.all<Locker>("select * from {access.lockers()} order by id") }
}

data Stocked is Row { item_id: Int, name: Text, unit: Unit }
data Portion is Json { use_by: Date?, amount: Amount }

// `amount` is the total of the lots, which are earliest first.
data Holding is Json { item_id: Int, name: Text, unit: Unit, amount: Amount, lots: List<Portion> }
data Inventory is Json { id: Int, name: Text, contents: List<Holding> }

fn show_locker(_: Crew, edit tx: Tx, id: Int) -> Inventory {
  locker = error.found(tx.find<Locker>(access.lockers(), id))
  held = lots.in_locker(edit tx, id)
  stocked = tx.all<Stocked>("""
    select id as item_id, name, unit from {access.items()}
    where id = any({held.map(lot => lot.item_id)}) order by id
    """)
  contents = stocked.map(item => {
    own = held.filter(lot => lot.item_id == item.item_id)
    Holding {
      item_id: item.item_id,
      name: item.name,
      unit: item.unit,
      amount: own.sum(lot => lot.amount),
      lots: own.map(lot => Portion { use_by: lot.use_by, amount: lot.amount }),
    }
  })

  Inventory { id, name: locker.name, contents }
}
