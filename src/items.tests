import json
import keys { KeyChecks }
import server/scenarios { Reply }
import ./scene { is_refused, sign_on, skipper, with_server }

with scenarios, Keys, KeyChecks = scene.fake_keys()

test "a ship starts with water and gas, and the crew add foods" {
  with_server(() => {
    cook = sign_on("cookie", "cook")
    expect cook.post("/items", `{"name":"Rice","unit":"g"}`).int_at("id") == 3

    listed = cook.get("/items")
    expect listed.int_at("items.size") == 3
    expect listed.int_at("items.0.id") == units.water_id and listed.text_at("items.0.unit") == "ml"
    expect listed.int_at("items.1.id") == units.gas_id and listed.text_at("items.1.unit") == "g"
    expect listed.text_at("items.2.name") == "Rice"
  })
}

test "a food can't pass for water, or have a unit that isn't known" {
  with_server(() => {
    expect is_refused(skipper().post("/items", `{"name":"WATER","unit":"ml"}`), "name_taken")
    expect skipper().post("/items", `{"name":"Rice","unit":"sack"}`).status() == 400
  })
}

test "an item's total covers every locker" {
  with_server(() => {
    scene.put_in(scene.new_locker("Port tank"), units.water_id, 300)
    scene.put_in(scene.new_locker("Starboard tank"), units.water_id, 400)
    listed = skipper().get("/items")
    expect listed.int_at("items.0.aboard") == 700 and listed.int_at("items.1.aboard") == 0
    expect skipper().get("/lockers").text_at("lockers.1.name") == "Starboard tank"
  })
}

fn add(name: Str) -> Reply {
  skipper().post("/items", json.object().put("name", name).put("unit", "ml").finish())
}

test "white space around a food's name is dropped, and doesn't make it another food" {
  with_server(() => {
    added = add(" Rice ")
    expect added.status() == 201 and added.text_at("name") == "Rice"
    for name in ["rice ", "Water ", " GAS"] { expect is_refused(add(name), "name_taken") }
    expect add("Brown rice").status() == 201 and add("Brown  rice").status() == 201
  })
}
