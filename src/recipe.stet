// What a meal takes, and how that's scaled to everyone aboard.
import json { Json }
import sql { Row }
import ./units { Amount, People, PositiveAmount, Total }

pub type Sitting = breakfast | lunch | dinner
pub Sitting is Json
pub Sitting is Row

pub data Ingredient is Json, Row { item_id: Int, amount: PositiveAmount }

pub type Foods = List<Ingredient> where 1 <= it.size <= 30

// The amounts are for one batch, which feeds `serves` people.
pub data Recipe { serves: People, water_ml: Amount, gas_g: Amount, foods: Foods }

// How much of an item it takes to serve this to so many people.
pub fn Recipe.need(self, item_id: Int, people: People) -> Total {
  if item_id == units.water_id { return scaled(@water_ml, @serves, people) }
  if item_id == units.gas_id { return by_whole_batches(@gas_g, @serves, people) }

  food = @foods.first_where(each => each.item_id == item_id) else return 0
  scaled(food.amount, @serves, people)
}

fn scaled(amount: Amount, serves: People, people: People) -> Total {
  // Everyone gets a full portion, and one unit less wouldn't do.
  claim result * serves >= amount * people
  claim (result - 1) * serves < amount * people

  (amount * people).ceil_div(serves)
}

// A pot that's half full is on the stove for as long as a full one.
fn by_whole_batches(amount: Amount, serves: People, people: People) -> Total {
  claim result * serves >= amount * people

  amount * people.ceil_div(serves)
}
