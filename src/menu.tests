import ./supply { Drinking, Stock }

// Ten people drink 20 a day. The items are water, gas, rice and biscuit. Meal 0 is boiled rice, and
// meal 1 is dry biscuit.
fn at_sea(water_aboard: Total, gas_aboard: Total, days_to_go: Days) -> Galley {
  Galley {
    stocks: [
      Stock { aboard: water_aboard, reserve: 50 },
      Stock { aboard: gas_aboard, reserve: 4 },
      Stock { aboard: 1_000, reserve: 0 },
      Stock { aboard: 1_000, reserve: 0 },
    ],
    drinking: Drinking { people: 10, ml_per_person: 2, drawn_today: 0, days_to_go },
    needs: [[5, 2, 1, 0], [0, 0, 0, 1]],
    usual: [[0, 0, 0]],
    options: [[0, 1], [0, 1], [0, 1]],
    served_today: 0,
  }
}

test "plenty of rice is no use without the gas to cook it" {
  var menu = Menu.new(Frozen.of(at_sea(1_000, 14, days_to_go: 5)))
  expect menu.add_day([0, 0, 0]) and not menu.add_day([0, 0, 0])
  expect menu.add_day([0, 1, 0]) and menu.days == 2 and menu.used == [25, 10, 5, 1]
}

test "drinking water is kept for the whole crossing, even by a menu that ends sooner" {
  var menu = Menu.new(Frozen.of(at_sea(50 + 100 + 14, 100, days_to_go: 5)))
  expect not menu.add_day([0, 0, 0]) and menu.add_day([0, 0, 1])
}

test "a crew that's short of drinking water eats dry food until that's gone" {
  var menu = Menu.new(Frozen.of(at_sea(50 + 59, 100, days_to_go: 5)))
  expect not menu.add_day([0, 1, 1])
  expect menu.add_day([1, 1, 1]) and menu.add_day([1, 1, 1]) and not menu.add_day([1, 1, 1])
}

test "a day past the latest arrival needs drinking water that hasn't been cooked" {
  var menu = Menu.new(Frozen.of(at_sea(50 + 40, 100, days_to_go: 1)))
  expect menu.add_day([0, 1, 1]) and not menu.add_day([1, 1, 1])
}

test "a meal is only added at a sitting where it may be served" {
  // Biscuit will only do for lunch, which is today's next sitting.
  only_at_lunch = Galley {
    ..at_sea(1_000, 100, days_to_go: 5),
    options: [[0], [0, 1], [0]],
    served_today: 1,
  }

  var menu = Menu.new(Frozen.of(only_at_lunch))
  expect not menu.add_day([0, 1]) and menu.add_day([1, 0])
  expect not menu.add_day([1, 0, 0]) and menu.add_day([0, 1, 0])
}

// Of the 1,000 of rice, so much is good through each of the first days. The rest keeps.
fn with_dated_rice(amounts: [Total], reserve: Int = 0) -> Frozen<Galley> {
  var ship = at_sea(1_000, 100, days_to_go: 5)
  ship.stocks[2].reserve = reserve
  ship.gone_off = List.filled_by(max_days, day => [0, 0, amounts.first_items(day).sum(), 0])
  Frozen.of(ship)
}

test "food is good through its date, and what's cooked by then isn't lost again" {
  var menu = Menu.new(with_dated_rice([2, 997]))
  expect menu.add_day([0, 0, 0]) and menu.add_day([0, 0, 0])
  expect not menu.add_day([0, 0, 1]) and menu.add_day([0, 1, 1])
  expect not menu.add_day([0, 1, 1]) and menu.add_day([1, 1, 1])
}

test "food that keeps isn't there for later if it was needed earlier" {
  var menu = Menu.new(with_dated_rice([1, 0, 0, 0], reserve: 995))
  expect menu.add_day([0, 0, 0]) and not menu.add_day([0, 0, 0]) and menu.add_day([0, 0, 1])
}

test "what keeps longest is the reserve, and a menu outlasts a reserve that goes off" {
  var menu = Menu.new(with_dated_rice([990, 10], reserve: 10))
  expect menu.add_day([0, 0, 0]) and not menu.add_day([0, 1, 1])
  expect menu.add_day([1, 1, 1]) and menu.add_day([1, 1, 1])
}
