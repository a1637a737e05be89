import ../rules/feed { Feed }
import ../rules/habits { study }
import ../rules/helpers { episodes_on, run }

test "a span is in days, weeks, months or years" {
  expect [0, 1, 13, 14, 125, 126, 699, 730, 1000].map(span) == [
    "0 days", "1 day", "13 days", "2 weeks", "18 weeks", "4 months", "23 months", "2 years",
    "2.7 years",
  ]
}

test "a length keeps its minutes up to a day" {
  expect [0, 59, 60, 135, 1439, 1475].map(length)
    == ["0 min", "59 min", "1 h", "2 h 15 min", "23 h 59 min", "25 h"]
}

fn cadence_on(days: [Int]) -> Text { cadence(study(Feed.of(episodes_on(days)), 9000)) }

test "a cadence is named by the usual gap" {
  expect [1, 3, 7, 14, 30, 56].map(apart => cadence_on(run(0, 9, apart: apart)))
    == ["Most days", "Twice a week", "Weekly", "Every 2 weeks", "Monthly", "Every 8 weeks"]
  expect cadence_on(run(0, 9) + run(200, 9) + run(400, 9)) == "Weekly, in seasons"
  expect cadence_on([0]) == "Too soon to tell"
}

test "a catch-up date that's centuries away isn't spelled out" {
  expect caught_up(0, 31) == "Caught up by 1 Feb 1970"
  expect caught_up(0, 36_500) == "Caught up by 7 Dec 2069"
  expect caught_up(0, each(36_501, 70_000_000)) == "Over a century to catch up"
}

test "a show that's said to come most days is paced as one" {
  weekly = run(0, 50)
  for days in [run(344, 8, apart: 1), run(344, 20, apart: 1) + run(370, 10, apart: 1)] {
    habits = study(Feed.of(episodes_on(weekly + days)), days[days.size - 1])
    expect cadence(habits) == "Most days" and habits.pace > 200
  }
}
