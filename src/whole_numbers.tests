type Digit = Int where 0 <= it <= 9
data SmallLimit { weights: [Digit; 3], least: Digit, room: u8 }

// Tries every point.
fn lowest_cost(costs: [Digit; 3], limits: [SmallLimit]) -> Int? {
  var found = List<Int>()
  for point in 0..6 * 6 * 6 {
    (x, y, z) = (point % 6, point / 6 % 6, point / 36)
    fits = limits.all(limit => {
      total = limit.weights[0] * x + limit.weights[1] * y + limit.weights[2] * z
      3 * limit.least <= total <= 3 * limit.least + limit.room % 16
    })

    if fits { found.push(costs[0] * x + costs[1] * y + costs[2] * z) }
  }

  found.min()
}

test "it finds the cheapest point, or that there's none" (
  costs: [Digit; 3],
  drawn: [SmallLimit; 2],
) {
  limits = drawn.map(limit => Limit {
    weights: limit.weights.map(weight => Size(weight)),
    least: 3 * limit.least,
    most: 3 * limit.least + limit.room % 16,
  })

  answer = search(costs.map(cost => Variable { most: 5, cost: F64(cost) }), limits, 0.5, 10_000)
  cost = answer.values.map(at => costs[0] * at[0] + costs[1] * at[1] + costs[2] * at[2])
  expect answer.is_final and cost == lowest_cost(costs, drawn)
}

test "a search that runs out of steps says so" {
  variables = [Variable { most: 9, cost: 1.0 }; 2]
  limits = [Limit { weights: [3, 5], least: 7, most: 7 }]
  expect search(variables, limits, 0.5, 3) == Answer { values: none, is_final: false }
  expect search(variables, limits, 0.5, 100) == Answer { values: none, is_final: true }
}

test "a limit that's broken by less than floats can see isn't passed" {
  limits = [
    Limit { weights: [1, 1], least: 2, most: 2 },
    Limit { weights: [1_000_000_000_000, 999_999_999_999], most: 1_999_999_999_998 },
  ]
  variables = [Variable { most: 1, cost: 1.0 }; 2]
  expect search(variables, limits, 0.5, 100).values is none
}
