import ./menu { Menu }
import ./polish
import ./supply { Drinking, Stock }

const biscuit = 0
const stew = 1

// The items are water, biscuit and chicken. There's chicken for five stews, which is good for two
// days, and stew only suits dinner.
fn at_sea(biscuits: Int, usual_dinner: Size) -> Galley {
  Galley {
    stocks: [99, biscuits, 5].map(aboard => Stock { aboard, reserve: 0 }),
    drinking: Drinking { people: 1, ml_per_person: 1, drawn_today: 0, days_to_go: 5 },
    needs: [[0, 1, 0], [0, 0, 1]],
    usual: [[biscuit, biscuit, usual_dinner]],
    options: [[biscuit], [biscuit], [biscuit, stew]],
    served_today: 0,
    gone_off: List.filled_by(units.max_days, day => [0, 0, if day < 2 { 0 } else { 5 }]),
  }
}

fn dinners(meals: [Size]) -> List<Size> {
  List.filled_by(meals.size / 3, day => meals[3 * day + 2])
}

test "a repair serves food while it's good" {
  ship = at_sea(biscuits: 13, usual_dinner: each(biscuit, stew))
  var steps_left: Size = 1_000
  meals = fitted(ship, 5, ship.usual_meals(5), edit steps_left) else panic("there's just enough")
  expect dinners(meals) == [stew, stew, biscuit, biscuit, biscuit]
}

test "a usual meal is only put back on the days when its food is good" {
  var all_biscuit = Menu.new(Frozen.of(at_sea(biscuits: 15, usual_dinner: stew)))
  for _ in 0..5 { expect all_biscuit.add_day([biscuit; 3]) }
  expect dinners(polish.polished(all_biscuit)) == [stew, stew, biscuit, biscuit, biscuit]
}
