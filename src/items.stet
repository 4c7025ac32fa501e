// An item is something that the ship keeps count of: water, gas, or one kind of food.
import error
import json { Json }
import sql { Row }
import server/db { Tx }
import server/http { Created }
import server/row
import server/row_ids { Id }
import server/verbs { Verbs }
import ./access { AnyHand, Crew, Items, Skipper }
import ./units { Amount, Total, TrimmedName, Unit }

const max_items = 300

pub fn add_routes(edit router: http.Router<access.Bearer>) {
  router.query("GET /items", list_items)
  router.change("POST /items", add_food)
  router.change("PUT /items/:id/reserve", set_reserve)
}

// `aboard` is the total in all lockers, including the reserve.
pub data Item is Json, Row { id: Int, name: Text, unit: Unit, aboard: Total, reserve: Amount }

// In order of id, so water and gas come first.
pub fn all(edit tx: Tx) -> List<Item> {
  tx.all<Item>("""
    select item.id, item.name, item.unit, coalesce(reserve.amount, 0) as reserve,
      (select coalesce(sum(amount), 0)::bigint from {access.stock()} where item_id = item.id) as aboard
    from {access.items()} item left join {access.reserves()} reserve on reserve.item_id = item.id
    order by item.id
    """)
}

data ItemList is Json { items: List<Item> }

fn list_items(_: Crew, edit tx: Tx) -> ItemList { ItemList { items: all(edit tx) } }

data NewFood is Json { name: TrimmedName, unit: Unit }
data AddedFood is Json, Row { id: Id<Items>, name: Text, unit: Unit }

fn add_food(hand: AnyHand, edit tx: Tx, new: NewFood) -> Created<AddedFood> {
  if row.required(tx.one<Int>("select count(*) from {access.items()}")) >= max_items {
    fail error.conflict("A ship can have {max_items} items.", code: "too_many")
  }

  added = tx.execute_one<AddedFood>("""
    insert into {access.items_to_change(hand)} (name, unit) values ({new.name}, {new.unit})
    on conflict do nothing returning *
    """)
  Created(added else fail error.conflict("Another item has that name.", code: "name_taken"))
}

data Reserve is Json { amount: Amount }

// It may be more than is aboard, and then none of the item is left for cooking.
fn set_reserve(skipper: Skipper, edit tx: Tx, id: Int, new: Reserve) -> Reserve {
  _ = error.found(tx.one<Int>("select id from {access.items()} where id = {id}"))
  tx.execute("""
    insert into {access.reserves_to_change(skipper)} (item_id, amount) values ({id}, {new.amount})
    on conflict (item_id) do update set amount = excluded.amount
    """)
  new
}
