// A locker is any place where stores are kept, including a water tank or the gas locker.
import error
import json { Json }
import sql { Row }
import server/db { Tx }
import server/http { Created }
import server/row
import server/row_ids { Id }
import server/verbs { Verbs }
import ./access { Lockers, WatchLeader }
import ./units { Name }

const max_lockers = 200

pub fn add_routes(edit router: http.Router<Text>) { router.change("POST /lockers", add_locker) }

data NewLocker is Json { name: Name }
data Locker is Json, Row { id: Id<Lockers>, name: Text }

fn add_locker(leader: WatchLeader, edit tx: Tx, new: NewLocker) -> Created<Locker> {
  if row.required(tx.one<Int>("select count(*) from {access.lockers()}")) >= max_lockers {
    fail error.conflict("A ship can have {max_lockers} lockers.", code: "too_many")
  }

  added = tx.execute_one<Locker>("""
    insert into {access.lockers_to_change(leader)} (name) values ({new.name})
    on conflict (name) do nothing returning *
    """)
  Created(added else fail error.conflict("Another locker has that name.", code: "name_taken"))
}
