// Reads one release a week, given as its title and its length in minutes.
fn readings(releases: [(Str, Size)]) -> List<Reading> {
  var dated = List<Release>()
  for week, (title, minutes) in releases { dated.push(Release { day: week * 7, minutes, title }) }

  Feed.of(dated).entries.map(it => it.reading)
}

test "a trailer is known by its title, or by being far too short" {
  expect readings([("Season 1 trailer", 2), ("Salt", 40), ("News", 3), ("Introducing: Tides", 45)])
    == [:titled_trailer, :new_episode, :too_short, :titled_trailer]
}

test "a long episode about trailers, and a show of short episodes, are new" {
  expect readings([("Life in a Trailer", 40)]) == [:new_episode]
  expect readings([("Dawn", 4), ("Noon", 2), ("Dusk", 3)])
    == [:new_episode, :new_episode, :new_episode]
}

test "a rerun is known by its title, or by repeating an episode" {
  expect readings([("Salt", 40), ("Encore: Tides", 50), ("Salt", 41)])
    == [:new_episode, :titled_rerun, :repeated]
}

test "a title that comes round with another length is a new episode" {
  expect readings([("Your letters", 40), ("Your letters", 42)]) == [:new_episode, :new_episode]
}

test "the earlier of two copies is the episode, whichever is listed first" {
  first = Release { day: 10, minutes: 40, title: "Salt" }
  expect Feed.of([Release { ..first, day: 500 }, first]).episodes == [first]
}

test "an empty feed has no episodes" { expect Feed.of([]).episodes.is_empty() }

test "a title that only mentions a trailer is one up to ten minutes" {
  expect readings([("Our new trailer", 10), ("A teaser for you", 10), ("Life in a Trailer", 11)])
    == [:titled_trailer, :titled_trailer, :new_episode]
}

test "a notice is at most four minutes, and a fifth of a recent episode" {
  expect readings([("Salt", 20), ("News", 4)]) == [:new_episode, :too_short]
  expect readings([("Salt", 19), ("News", 4)]) == [:new_episode, :new_episode]
  expect readings([("Salt", 90), ("News", 5)]) == [:new_episode, :new_episode]
}

// Reads a three-minute release, after twenty hour-long episodes and so many short ones.
fn after_shortening(count: Int) -> Reading {
  episodes = List.filled_by(20 + count, i => Release {
    day: i,
    minutes: if i < 20 { 60 } else { 10 },
    title: "#{i}",
  })

  Feed.of(episodes + [Release { day: 99, minutes: 3, title: "News" }]).entries[20 + count].reading
}

test "a notice is measured against the last ten episodes" {
  expect after_shortening(4) == :too_short and after_shortening(5) == :new_episode
}

test "a rerun may be a minute shorter or longer, and may repeat any earlier episode" {
  expect readings([("Salt", 40), ("Tides", 40), ("Salt", each(39, 40, 41))])[2] == :repeated
  expect readings([("Salt", 40), ("Tides", 40), ("Salt", each(38, 42))])[2] == :new_episode
}

test "a run of trailers doesn't make a notice look like an episode" {
  trailers: List<(Str, Size)> = [("Trailer", 2), ("Teaser", 2), ("Promo", 2)]
  expect readings([("Salt", 40)] + trailers + [("News", 2)])[4] == :too_short
}

// There are few titles, lengths and days, so that copies and ties are common.
table Title | text: Str               | labeled_as: Kind? | mentions_trailer: Bool {
  salt      | "Salt"                  | none              | false
  tides     | "Tides"                 | none              | false
  news      | "News"                  | none              | false
  caravan   | "Life in a Trailer"     | none              | true
  promo     | "Coming soon: Salt"     | :trailer          | false
  encore    | "Salt (from the vault)" | :rerun            | false
}

type Length = Size where it <= 5 or 9 <= it <= 11 or 19 <= it <= 22
type Early = Int where 0 <= it <= 5

// Reads a feed a day at a time, from what each title is known to mean.
fn plain_kinds(made: [(Early, Length, Title)]) -> List<(Int, Kind)> {
  var kinds = List<(Int, Kind)>(), episodes = List<(Title, Int)>()
  for today in 0..=5 {
    for (day, minutes, title) in made {
      if day != today { continue }
      recent = episodes[max(0, episodes.size - 10)..].map(it => it.1).sorted()
      kind: Kind = if title.labeled_as is some(label) {
        label
      } else if title.mentions_trailer and minutes <= 10 {
        :trailer
      } else if [-1, 0, 1].any(slack => episodes.has((title, minutes + slack))) {
        :rerun
      } else if minutes <= 4 and recent.size > 0 and recent[(recent.size - 1) / 2] >= minutes * 5 {
        :trailer
      } else {
        :episode
      }

      kinds.push((day, kind))
      if kind == :episode { episodes.push((title, minutes)) }
    }
  }

  kinds
}

test "a shuffled feed is read as a plain reader would" (made: List<(Early, Length, Title)>) {
  feed = Feed.of(made.map(((day, minutes, title)) => Release { day, minutes, title: title.text }))
  expect feed.entries.map(it => (Int(it.release.day), it.reading.kind)) == plain_kinds(made)
}
