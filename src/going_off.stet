// The food that will pass its date before landfall, if the cook follows the plan.
import time { Date }
import ./picking { Shelves }
import ./ship { Ship }

pub data GoingOff { locker_id: Int, item_id: Int, name: Text, use_by: Date, amount: Int }

// `left` is what the rotation's picks leave.
pub fn listed(records: Ship, left: Shelves) -> List<GoingOff> {
  var found = List<GoingOff>()
  for row, item in records.items {
    for lot in left.held[row] {
      use_by = lot.use_by else continue
      if lot.amount == 0 or use_by >= records.voyage.latest_arrival { continue }

      found.push(GoingOff {
        locker_id: lot.locker_id,
        item_id: item.id,
        name: item.name,
        use_by,
        amount: lot.amount,
      })
    }
  }

  found.sorted_by(lot => (lot.use_by, lot.locker_id, lot.item_id))
}
