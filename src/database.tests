// These go round the routes, to show that the database keeps its rules by itself.
import keys { KeyChecks }
import sql
import server/scenarios
import server/test_db
import ./scene { held, new_food, new_locker, put_in, with_server }

with scenarios, Keys, KeyChecks = scene.fake_keys()

fn is_saved(statements: [sql.Statement]) -> Bool {
  with db.Pool = db.new_pool(), db.Db = test_db.of_scene() {
    db.transaction(tx => for statement in statements { tx.execute(statement) }) catch _ {
      return false
    }
  }

  true
}

fn add_entry(kind: Str, change: Int) -> sql.Statement {
  """
    insert into entry (locker_id, item_id, kind, change, account_id)
    values (1, 3, {kind}, {change}, 1)
    """
}

fn set_stock(amount: Int) -> sql.Statement { "update stock set amount = {amount}" }

test "stock is always the sum of its records, which can't be altered" {
  with_server(() => {
    put_in(new_locker("Bilge"), new_food("Rice"), 10)
    expect not is_saved([set_stock(11)])
    expect not is_saved([add_entry("stowed", 1)])
    expect not is_saved([add_entry("stowed", -11), set_stock(-1)])
    expect not is_saved(["update entry set change = 11", set_stock(11)])
    expect not is_saved(["delete from entry", set_stock(0)])
    expect is_saved([add_entry("stowed", 1), set_stock(11)])
    expect held(1, 3) == 11
  })
}

test "a write-off can't leave anything in its locker" {
  with_server(() => {
    locker = new_locker("Bilge")
    put_in(locker, new_food("Rice"), 10)
    expect not is_saved([add_entry("written_off", -9), set_stock(1)])
    expect is_saved([add_entry("written_off", -10), set_stock(0)])

    put_in(locker, 3, 10)
    put_in(locker, new_food("Beans"), 5)
    only_rice: sql.Statement = "update stock set amount = 0 where item_id = 3"
    expect not is_saved([add_entry("written_off", -10), only_rice])
  })
}
