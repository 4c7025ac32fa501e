fn risotto() -> Recipe {
  Recipe { serves: 4, water_ml: 1_000, gas_g: 50, foods: [Ingredient { item_id: 3, amount: 301 }] }
}

test "food and water are scaled and rounded up, and gas goes by the batch" {
  expect risotto().need(3, 10) == 753 and risotto().need(4, 10) == 0
  expect risotto().need(units.water_id, 10) == 2_500
  expect risotto().need(units.gas_id, each(9..=12)) == 150
  expect risotto().need(units.gas_id, 1) == 50
}

test "a recipe can't give an item a second amount" {
  rice = Ingredient { item_id: 3, amount: 1 }
  expect lists_each_once([rice, Ingredient { item_id: 4, amount: 1 }])
  expect not lists_each_once([
    rice,
    Ingredient { item_id: each(units.water_id, units.gas_id, 3), amount: 2 },
  ])
}
