import ./feed { Release }
import ./helpers { episodes_on }

table Wait | days: Int {
  same_day | 0
  a_week   | 7
  longer   | 8
  a_month  | 30
  a_season | 130
}

test "the spells agree with a study of every day" (
  waits: [Wait; 6],
  has_finale: Bool,
  give_up: GiveUp,
) {
  var days: List<Int> = [0]
  for wait in waits { days.push(days[days.size - 1] + wait.days) }
  var releases = episodes_on(days)
  if has_finale {
    releases.push(Release { day: days[3], minutes: 40, title: "Series finale" })
  }

  (feed, today) = (Feed.of(releases), days[6] + 220)

  var next = 0
  for spell in spells(feed, today, give_up) {
    expect spell.from == next
    for day in spell.from..=spell.to { expect study(feed, day, give_up).status == spell.status }
    next = spell.to + 1
  }

  expect next == today + 1
}

test "the spells stop at today, and there are none before the first episode" {
  feed = Feed.of(episodes_on([10, 17, 400]))
  expect spells(Feed.of([]), 9).is_empty() and spells(feed, 9).is_empty()
  expect spells(feed, 40) == [
    Spell { from: 10, to: 31, status: :releasing },
    Spell { from: 32, to: 40, status: :overdue },
  ]
}
