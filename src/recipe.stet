// What a meal takes, and how that's scaled to everyone aboard.
import json { Json }
import sql { Row }
import ./units { Amount, People, PositiveAmount, Total }

pub type Sitting = breakfast | lunch | dinner
pub Sitting is Json
pub Sitting is Row

pub data Ingredient is Json, Row { item_id: Int, amount: PositiveAmount }

pub type Foods = List<Ingredient> where 1 <= it.size <= 30

// The amounts are for one batch, which feeds `serves` people.
pub data Recipe { serves: People, water_ml: Amount, gas_g: Amount, foods: Foods }
  where lists_each_once(foods)

// No item has two amounts, so none of a recipe's can be overlooked.
pub fn lists_each_once(foods: [Ingredient]) -> Bool {
  every at, food in foods {
    food.item_id != units.water_id
      and food.item_id != units.gas_id
      and every earlier in 0..at { foods[earlier].item_id != food.item_id }
  }
}

// What it takes of an item to serve a recipe to so many people.
pub spec fn needed(recipe: Recipe, item_id: Int, people: Int) -> Int {
  if item_id == units.water_id { return by_head(recipe.water_ml, recipe.serves, people) }
  if item_id == units.gas_id { return recipe.gas_g * batches_begun(recipe.serves, people) }
  recipe.foods.sum(food => if food.item_id == item_id {
    by_head(food.amount, recipe.serves, people)
  } else {
    0
  })
}

spec fn by_head(amount: Int, serves: People, people: Int) -> Int {
  (amount * people + serves - 1) / serves
}

spec fn batches_begun(serves: People, people: Int) -> Int {
  people / serves + (if people % serves > 0 { 1 } else { 0 })
}

// How much of an item it takes to serve this to so many people.
pub fn Recipe.need(self, item_id: Int, people: People) -> Total {
  claim result == needed(self, item_id, people)

  // Nothing that the recipe calls for is ever short, however it's rounded.
  claim if item_id == units.water_id { result * @serves >= @water_ml * people }
  claim if item_id == units.gas_id { result * @serves >= @gas_g * people and result >= @gas_g }
  claim every food in @foods {
    if food.item_id == item_id { result * @serves >= food.amount * people }
  }

  if item_id == units.water_id { return scaled(@water_ml, @serves, people) }
  if item_id == units.gas_id { return by_whole_batches(@gas_g, @serves, people) }

  food = @foods.first_where(each => each.item_id == item_id) else return 0
  scaled(food.amount, @serves, people)
}

fn scaled(amount: Amount, serves: People, people: People) -> Total {
  claim result == by_head(amount, serves, people)

  // Everyone gets a full portion, and one unit less wouldn't do.
  claim result * serves >= amount * people
  claim (result - 1) * serves < amount * people

  (amount * people).ceil_div(serves)
}

// A pot that's half full is on the stove for as long as a full one.
fn by_whole_batches(amount: Amount, serves: People, people: People) -> Total {
  claim result == amount * batches_begun(serves, people)
  claim result * serves >= amount * people

  amount * people.ceil_div(serves)
}
