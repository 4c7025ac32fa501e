import keys { KeyChecks }
import server/scenarios
import ./scene { Dish, is_refused, new_food, new_meal, rotate, skipper, with_server }

with scenarios, Keys, KeyChecks = scene.fake_keys()

test "the rotation is replaced whole, and its meals can't be removed" {
  with_server(() => {
    foods = [(new_food("Rice"), 90)]
    (pilaf, congee) =
      (new_meal(Dish { name: "Pilaf", foods }), new_meal(Dish { name: "Congee", foods }))
    expect skipper().get("/rotation").status() == 404
    expect rotate([]).status() == 400 and rotate([[pilaf, 99, pilaf]]).status() == 400
    expect rotate([[pilaf, pilaf, pilaf]], starts_on: each("0000-01-01", "9999-12-31")).status()
      == 400

    expect rotate([[pilaf, pilaf, pilaf], [congee, pilaf, pilaf]]).status() == 200
    expect skipper().get("/rotation").int_at("days.1.breakfast") == congee
    expect is_refused(skipper().delete("/meals/{congee}"), "in_rotation")

    expect rotate([[pilaf, pilaf, pilaf]]).status() == 200
    expect skipper().get("/rotation").int_at("days.size") == 1
    expect skipper().delete("/meals/{congee}").status() == 204
  })
}

test "the rotation keeps its place on any date" {
  starts_on = Date { year: 2027, month: 3, day: 10 }
  days = [1, 2, 3].map(id => UsualDay { breakfast: id, lunch: id, dinner: id })
  for (day, expected) in [(10, [1, 2, 3]), (14, [2, 3, 1]), (9, [3, 1, 2])] {
    turn = Rotation { starts_on, days }.turn_from(starts_on.with_day(day))
    expect turn.map(usual => usual.lunch) == expected
  }
}
