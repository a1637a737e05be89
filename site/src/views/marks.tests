import ../rules/feed { Feed, Release }

test "each kind of release is drawn on its own day, and only inside the period" {
  feed = Feed.of([
    Release { day: 99, minutes: 36, title: "Before" },
    Release { day: 100, minutes: 36, title: "Salt" },
    Release { day: 104, minutes: 2, title: "Trailer" },
    Release { day: 107, minutes: 36, title: "Salt" },
    Release { day: 110, minutes: 200, title: "Tides" },
    Release { day: 111, minutes: 36, title: "After" },
  ])
  period = Period { from: 100, to: 110 }
  expect strokes(feed.entries, :episode, period) == "M0 36v-21M10 36v-36"
  expect strokes(feed.entries, :trailer, period) == "M4 39v7"
  expect strokes(feed.entries, :rerun, period) == "M7 39v7"
}
