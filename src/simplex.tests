fn between(least: F64, most: F64) -> Range { Range { least, most } }

// x costs 2 and y costs 3. x + y is at least 4, and x - y is at most 1.
fn sample() -> Tableau {
  Tableau.new(
    [2.0, 3.0],
    [[1.0, 1.0], [1.0, -1.0]],
    [between(0.0, 10.0), between(0.0, 10.0), between(4.0, 20.0), between(-10.0, 1.0)],
  )
}

fn Tableau.solves_to(edit self, x: F64, y: F64) -> Bool {
  var steps: Size = 20
  @solve(edit steps) is :solved and (@values[0] - x).abs() + (@values[1] - y).abs() < 1e-9
}

test "it finds the cheapest point, and follows a range as it narrows and widens" {
  var tableau = sample()
  expect tableau.solves_to(2.5, 1.5)
  tableau.set_range(0, between(0.0, 2.0))
  expect tableau.solves_to(2.0, 2.0)
  tableau.set_range(0, between(3.0, 3.0))
  expect tableau.solves_to(3.0, 2.0)
  tableau.set_range(0, between(0.0, 10.0))
  expect tableau.solves_to(2.5, 1.5)
}

test "it says when there's no point, and can go on afterward" {
  var tableau = sample(), steps: Size = 20
  tableau.set_range(1, between(0.0, 1.0))
  expect tableau.solve(edit steps) is :impossible
  tableau.set_range(1, between(0.0, 10.0))
  expect tableau.solves_to(2.5, 1.5)
}

test "it stops when its steps are spent" {
  var tableau = sample(), steps: Size = 1
  expect tableau.solve(edit steps) is :out_of_steps and steps == 0
}
