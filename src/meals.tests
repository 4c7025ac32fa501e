import keys { KeyChecks }
import server/scenarios
import ./scene { Dish, is_refused, new_food, new_meal, sign_on, skipper, with_server }

with scenarios, Keys, KeyChecks = scene.fake_keys()

test "the cook adds a meal, changes it and removes it" {
  with_server(() => {
    (cook, rice, oats) = (sign_on("cookie", "cook"), new_food("Rice"), new_food("Oats"))
    pilaf = Dish { name: "Pilaf", suits: ["dinner"], water_ml: 200, gas_g: 9, foods: [(rice, 90)] }
    id = cook.post("/meals", pilaf.body()).int_at("id")
    expect cook.get("/meals").json_at("meals.0")
      == `{"id":1,"name":"Pilaf","suits":["dinner"],`
        + `"serves":1,"water_ml":200,"gas_g":9,"foods":[{"item_id":3,"amount":90}]}`

    changed = Dish { ..pilaf, suits: [], gas_g: 5, foods: [(oats, 60)] }
    expect cook.put("/meals/{id}", changed.body()).status() == 200
    expect cook.get("/meals").json_at("meals.0")
      == `{"id":1,"name":"Pilaf","suits":[],`
        + `"serves":1,"water_ml":200,"gas_g":5,"foods":[{"item_id":4,"amount":60}]}`

    expect cook.delete("/meals/{id}").status() == 204
    expect cook.get("/meals").int_at("meals.size") == 0
    expect cook.put("/meals/{id}", changed.body()).status() == 404
  })
}

test "a meal has a name of its own, and foods that are real and listed once" {
  with_server(() => {
    rice = new_food("Rice")
    pilaf = Dish { name: "Pilaf", foods: [(rice, 90)] }
    bad: List<List<(Int, Int)>> = [
      [],
      [(99, 1)],
      [(rice, 0)],
      [(rice, 1), (rice, 2)],
      [(units.water_id, 1)],
      [(units.gas_id, 1)],
    ]
    for foods in bad {
      expect skipper().post("/meals", Dish { ..pilaf, foods }.body()).status() == 400
    }

    _ = new_meal(pilaf)
    other = new_meal(Dish { ..pilaf, name: "Risotto" })
    expect is_refused(skipper().post("/meals", pilaf.body()), "name_taken")
    expect is_refused(skipper().put("/meals/{other}", pilaf.body()), "name_taken")
  })
}
