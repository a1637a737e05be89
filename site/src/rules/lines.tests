import ./helpers { episodes_on, run }

// There are three episodes of 40 minutes.
fn cut(episode: Size, minute: Size, time: Size) -> List<Text> {
  place = Place { episode, minute }
  lines_from(place, episodes_on(run(0, 3)), time).map(it => "{it.title} {it.from}-{it.to}")
}

test "the episode that overruns the time is cut" {
  expect cut(0, 0, 90) == ["Day 0 0-40", "Day 7 0-40", "Day 14 0-10"]
  expect cut(0, 0, 40) == ["Day 0 0-40"]
  expect cut(0, 0, 0).is_empty()
}

test "a cut episode goes on from where she is, and can be cut again" {
  expect cut(1, 15, 30) == ["Day 7 15-40", "Day 14 0-5"]
  expect cut(1, 15, 10) == ["Day 7 15-25"]
}

test "the lines end with the last episode" {
  expect cut(2, 39, 500) == ["Day 14 39-40"]
  expect cut(3, 0, 500).is_empty()
}
