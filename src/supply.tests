const ten_aboard = Drinking { people: 10, ml_per_person: 2_000, drawn_today: 0, days_to_go: 5 }

expect ten_aboard.needed_for(5) == 100_000
expect Drinking { ..ten_aboard, drawn_today: 15_000 }.needed_for(5) == 85_000
expect Drinking { ..ten_aboard, drawn_today: 70_000 }.needed_for(5) == 80_000

expect Stock { aboard: 100, reserve: 30 }.for_cooking(50) == 20
expect Stock { aboard: 60, reserve: 30 }.for_cooking(50) == 0
