// The cook's book of meals.
import error
import json { Json }
import sql { Row }
import server/db { Tx }
import server/http { Created }
import server/row
import server/verbs { Verbs }
import ./access { Cook, Crew }
import ./recipe { Foods, Ingredient, Recipe, Sitting }
import ./rotation
import ./units { Amount, Name, People }

const max_meals = 200

pub fn add_routes(edit router: http.Router<access.Bearer>) {
  router.query("GET /meals", list_meals)
  router.change("POST /meals", add_meal)
  router.change("PUT /meals/:id", replace_meal)
  router.change("DELETE /meals/:id", remove_meal)
}

// `suits` has the sittings at which the meal may stand in for another.
pub data Meal is Json {
  id: Int,
  name: Text,
  suits: List<Sitting>,
  serves: People,
  water_ml: Amount,
  gas_g: Amount,
  foods: Foods,
} where recipe.lists_each_once(foods)

// What it takes of an item to serve this meal to so many people.
pub spec fn Meal.takes(self, item_id: Int, people: Int) -> Int {
  recipe.needed(
    Recipe { serves: @serves, water_ml: @water_ml, gas_g: @gas_g, foods: @foods },
    item_id,
    people,
  )
}

pub fn Meal.recipe(self) -> Recipe {
  Recipe { serves: @serves, water_ml: @water_ml, gas_g: @gas_g, foods: @foods }
}

data MealRow is Row {
  id: Int,
  name: Text,
  suits: List<Sitting>,
  serves: People,
  water_ml: Amount,
  gas_g: Amount,
}

data IngredientRow is Row { meal_id: Int, food: Ingredient }

// In order of id.
pub fn all(edit tx: Tx) -> List<Meal> {
  foods = tx.all<IngredientRow>("select * from {access.ingredients()} order by meal_id, item_id")
    .group_by(each => each.meal_id)
  tx.all<MealRow>("select * from {access.meals()} order by id").map(meal => Meal {
    id: meal.id,
    name: meal.name,
    suits: meal.suits,
    serves: meal.serves,
    water_ml: meal.water_ml,
    gas_g: meal.gas_g,
    foods: (foods.get(meal.id) else panic("a meal is saved with its foods")).map(each => each.food),
  })
}

data MealList is Json { meals: List<Meal> }

fn list_meals(_: Crew, edit tx: Tx) -> MealList { MealList { meals: all(edit tx) } }

// Water and gas have no default, so that a meal is never taken for a cold one by an oversight.
data NewMeal is Json {
  name: Name,
  suits: Set<Sitting>,
  serves: People,
  water_ml: Amount,
  gas_g: Amount,
  foods: Foods,
}

data Saved is Json, Row { id: Int }

fn add_meal(cook: Cook, edit tx: Tx, new: NewMeal) -> Created<Saved> {
  if row.required(tx.one<Int>("select count(*) from {access.meals()}")) >= max_meals {
    fail error.conflict("A ship can have {max_meals} meals.", code: "too_many")
  }

  check_name_is_free(edit tx, new.name, owner: none)
  saved = row.required(tx.execute_one<Saved>("""
    insert into {access.meals_to_change(cook)} (name, suits, serves, water_ml, gas_g)
    values ({new.name}, {new.suits.keys()}::text[], {new.serves}, {new.water_ml}, {new.gas_g})
    returning *
    """))
  save_foods(edit tx, cook, saved.id, new.foods)
  Created(saved)
}

fn replace_meal(cook: Cook, edit tx: Tx, id: Int, new: NewMeal) -> Saved {
  check_name_is_free(edit tx, new.name, owner: id)
  tx.must_change("""
    update {access.meals_to_change(cook)}
    set name = {new.name}, suits = {new.suits.keys()}::text[], serves = {new.serves},
      water_ml = {new.water_ml}, gas_g = {new.gas_g}
    where id = {id}
    """)
  tx.execute("delete from {access.ingredients_to_change(cook)} where meal_id = {id}")
  save_foods(edit tx, cook, id, new.foods)
  Saved { id }
}

fn check_name_is_free(edit tx: Tx, name: Str, owner: Int?) {
  holder = tx.one<Int>("select id from {access.meals()} where name = {name}")
  if holder is not none and holder != owner {
    fail error.conflict("Another meal has that name.", code: "name_taken")
  }
}

fn save_foods(edit tx: Tx, cook: Cook, meal_id: Int, foods: [Ingredient]) {
  known = tx.all<Int>("""
    select id from {access.items()}
    where id = any({foods.map(food => food.item_id)}) and id not in ({units.water_id}, {units.gas_id})
    """)
  if known.size != foods.size {
    fail error.bad_request("Each of a meal's foods has to be a known food, and be listed once.")
  }

  rows = foods.map(food => IngredientRow { meal_id, food })
  _ = tx.insert_all(access.ingredients_to_change(cook), rows)
}

fn remove_meal(cook: Cook, edit tx: Tx, id: Int) {
  if rotation.has_meal(edit tx, id) {
    fail error.conflict("Take that meal out of the rotation first.", code: "in_rotation")
  }

  tx.must_change("delete from {access.meals_to_change(cook)} where id = {id}")
}
