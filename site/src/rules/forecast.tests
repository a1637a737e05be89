import ./helpers { episodes_on, run }

// These are two seasons of three weekly episodes, with premieres 100 days apart.
fn expected_on(today: Day, days: [Int]) -> List<Int> {
  aired = episodes_on(run(0, 3) + run(100, 3)).filter(it => it.day <= today)
  days.map(within => Forecast.of(aired, 100, today).minutes_within(within) / 40)
}

test "mid-season, the rest of the season is expected, and then a break" {
  expect expected_on(102, [0, 4, 5, 12, 97, 98, 105, 1000]) == [0, 0, 1, 2, 2, 3, 4, 30]
}

test "on a break, nothing is expected until the premiere" {
  expect expected_on(150, [49, 50, 64, 149, 150]) == [0, 1, 3, 3, 4]
}

test "a late premiere is expected tomorrow, with its season at the usual spacing" {
  expect expected_on(each(199, 200, 260), [0, 1, 7, 8, 15, 100, 101]) == [0, 1, 1, 2, 3, 3, 4]
}
