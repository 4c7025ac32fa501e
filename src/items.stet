// An item is something that the ship keeps count of: water, gas, or one kind of food.
import error
import json { Json }
import sql { Row }
import server/db { Tx }
import server/http { Created }
import server/row
import server/row_ids { Id }
import server/verbs { Verbs }
import ./access { Crew, Items }
import ./units { Name, Total, Unit }

const max_items = 300

pub fn add_routes(edit router: http.Router<Text>) {
  router.query("GET /items", list_items)
  router.change("POST /items", add_food)
}

// `aboard` is the total in all lockers.
pub data Item is Json, Row { id: Int, name: Text, unit: Unit, aboard: Total }

// In order of id, so water and gas come first.
pub fn all(edit tx: Tx) -> List<Item> {
  tx.all<Item>("""
    select item.id, item.name, item.unit, coalesce(sum(stock.amount), 0)::bigint as aboard
    from {access.items()} item left join {access.stock()} stock on stock.item_id = item.id
    group by item.id, item.name, item.unit order by item.id
    """)
}

data ItemList is Json { items: List<Item> }

fn list_items(_: Crew, edit tx: Tx) -> ItemList { ItemList { items: all(edit tx) } }

data NewFood is Json { name: Name, unit: Unit }
data AddedFood is Json, Row { id: Id<Items>, name: Text, unit: Unit }

fn add_food(crew: Crew, edit tx: Tx, new: NewFood) -> Created<AddedFood> {
  if row.required(tx.one<Int>("select count(*) from {access.items()}")) >= max_items {
    fail error.conflict("A ship can have {max_items} items.", code: "too_many")
  }

  added = tx.execute_one<AddedFood>("""
    insert into {access.items_to_change(crew)} (name, unit) values ({new.name}, {new.unit})
    on conflict do nothing returning *
    """)
  Created(added else fail error.conflict("Another item has that name.", code: "name_taken"))
}
