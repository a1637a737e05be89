// Reads one release a week, given as its title and its length in minutes.
fn readings(releases: [(Str, Size)]) -> List<Reading> {
  var dated = List<Release>()
  for week, (title, minutes) in releases { dated.push(Release { day: week * 7, minutes, title }) }

  Feed.of(dated).entries.map(it => it.reading)
}

test "a trailer is known by its title, or by being far too short" {
  expect readings([("Season 1 trailer", 2), ("Salt", 40), ("News", 3), ("Introducing: Tides", 45)])
    == [:titled_trailer, :fresh, :too_short, :titled_trailer]
}

test "a long episode about trailers, and a show of short episodes, are new" {
  expect readings([("Life in a Trailer", 40)]) == [:fresh]
  expect readings([("Dawn", 4), ("Noon", 2), ("Dusk", 3)]) == [:fresh, :fresh, :fresh]
}

test "a rerun is known by its title, or by repeating an episode" {
  expect readings([("Salt", 40), ("Encore: Tides", 50), ("Salt", 41)])
    == [:fresh, :titled_rerun, :repeated]
}

test "a title that comes round with another length is a new episode" {
  expect readings([("Your letters", 40), ("Your letters", 42)]) == [:fresh, :fresh]
}

test "the earlier of two copies is the episode, whichever is listed first" {
  first = Release { day: 10, minutes: 40, title: "Salt" }
  expect Feed.of([Release { ..first, day: 500 }, first]).episodes == [first]
}

test "an empty feed has no episodes" { expect Feed.of([]).episodes.is_empty() }
