import ./helpers { Seasons, episodes_on, run }

// These are three weekly seasons, 140 days apart. The last episode is on day 469.
fn seasonal() -> List<Release> { episodes_on(run(0, 10) + run(203, 10) + run(406, 10)) }

fn status_on(releases: [Release], day: Day, give_up: GiveUp = :automatic) -> Status {
  study(Feed.of(releases), day, give_up).status
}

fn titled(titles: [Str]) -> Habits {
  var releases = List<Release>()
  for week, title in titles { releases.push(Release { day: week * 7, minutes: 40, title }) }

  study(Feed.of(releases), 100)
}

test "a seasonal show's silence is a break, then lateness, and only then abandonment" {
  expect status_on(seasonal(), 469 + each(0, 14)) == :releasing
  expect status_on(seasonal(), 469 + each(15, 140, 147)) == :on_break
  expect status_on(seasonal(), 469 + each(148, 220)) == :overdue
  expect status_on(seasonal(), 469 + each(221, 900_000)) == :abandoned
}

// A rest that doesn't stand out as a break may be called overdue, but never abandonment.
test "a show is active all through a break like its others" (show: Seasons) {
  feed = Feed.of(show.releases())
  finale = show.count * show.cycle() - show.rest
  for silence in [0, 15, show.rest / 2, show.rest] {
    habits = study(feed, finale + silence)
    expect habits.is_active() or (habits.status == :overdue and not show.has_clear_breaks())
  }

  expect study(feed, finale + 1000).status == :abandoned
}

test "the same silence is abandonment for a show that never took a break" {
  weekly = episodes_on(run(0, 68))
  expect status_on(weekly, 469 + each(15, 120)) == :overdue
  expect status_on(weekly, 469 + each(121, 140)) == :abandoned
}

test "one long break earns a show half as long again, though its usual break is short" {
  uneven = episodes_on(run(0, 6) + run(95, 6) + run(200, 6) + run(635, 6))  // 60, 70 and 400 days
  expect status_on(uneven, 670 + each(78, 600)) == :overdue
  expect status_on(uneven, 670 + 601) == :abandoned
}

test "a show with one episode is given four weeks for its next" {
  expect status_on(episodes_on([0]), 28) == :releasing
  expect status_on(episodes_on([0]), 29) == :overdue
}

test "looking back, a first break was only lateness" {
  expect status_on(seasonal(), 63 + each(15, 139)) == :overdue
}

test "a series finale finishes a show, until a new episode follows it" {
  finale = Release { day: 476, minutes: 40, title: "Salt (series finale)" }
  expect status_on(seasonal() + [finale], each(476, 5000)) == :finished
  expect status_on(seasonal() + [finale] + episodes_on([900]), 901) == :releasing
}

test "a first season's finale earns a year's break" {
  first = episodes_on(run(0, 9)) + [Release { day: 63, minutes: 40, title: "Salt (season finale)" }]
  expect status_on(first, 63 + each(365, 372)) == :on_break
  expect status_on(first, 63 + each(373, 558)) == :overdue
  expect status_on(first, 63 + 600) == :abandoned
}

test "a feed of only trailers hasn't started, and nor has one whose episodes are still to come" {
  expect status_on([Release { day: 0, minutes: 2, title: "Trailer" }], 1) == :unstarted
  expect status_on(episodes_on([10]), 9) == :unstarted
}

test "her months take the place of the page's limit, whether that's sooner or later" {
  (give_up, days) = each(
    (GiveUp.four_months, 120),
    (GiveUp.six_months, 180),
    (GiveUp.nine_months, 270),
    (GiveUp.twelve_months, 360),
  )

  // The first has never rested. Automatic would give the second 190 days, for its break of 120.
  for starts in [run(0, 68), run(0, 10) + run(183, 10) + run(366, 10)] {
    (feed, last) = (Feed.of(episodes_on(starts)), starts[starts.size - 1])
    before = study(feed, last + days, give_up)
    expect before.status.may_release and before.pace == study(feed, last).pace
    after = study(feed, last + days + 1, give_up)
    expect after.status == :abandoned and after.pace == 0 and after.forecast is none
  }
}

test "a show that Automatic would have given up on is overdue until her months are over" {
  expect status_on(seasonal(), 469 + 14, :nine_months) == :releasing
  expect status_on(seasonal(), 469 + each(15, 147), :nine_months) == :on_break
  expect status_on(seasonal(), 469 + each(148, 221, 270), :nine_months) == :overdue
}

test "her months don't cut a usual break short, but do the week's grace after it" {
  expect status_on(seasonal(), 469 + each(121, 140), :four_months) == :on_break
  expect status_on(seasonal(), 469 + 141, :four_months) == :abandoned
}

test "no choice calls a show abandoned in a break like its others" (
  show: Seasons,
  give_up: GiveUp,
) {
  feed = Feed.of(show.releases())
  for season in 1..=show.count {
    finale = season * show.cycle() - show.rest
    expect study(feed, finale + show.rest - 1, give_up).status != :abandoned
  }
}

// Its holidays of 28 days outnumber its rests of 200, so they're taken for its usual break.
test "her months don't cut short a break that was misjudged" {
  holidays = episodes_on(run(0, 3, apart: 298).flat_map(day => run(day, 6) + run(day + 63, 6)))
  expect study(Feed.of(holidays), 694).rhythm.usual_break == 28
  expect status_on(holidays, 694 + 200, :four_months) == :overdue
  expect status_on(holidays, 694 + 201, :four_months) == :abandoned
}

test "her months cut short the year after a first season's finale" {
  first = episodes_on(run(0, 9)) + [Release { day: 63, minutes: 40, title: "Salt (season finale)" }]
  expect status_on(first, 63 + 180, :six_months) == :on_break
  expect status_on(first, 63 + 181, :six_months) == :abandoned
}

test "no choice changes a show that's finished, or has no episodes" {
  give_up = each(GiveUp.all)
  finale = Release { day: 476, minutes: 40, title: "Salt (series finale)" }
  expect status_on(seasonal() + [finale], 5000, give_up) == :finished
  expect status_on([Release { day: 0, minutes: 2, title: "Trailer" }], 5000, give_up) == :unstarted
}

type Extra = trailer | notice | encore | repeat
type Offset = Int where 1 <= it <= 1200

test "trailers and reruns change no habit" (extras: List<(Extra, Offset)>, day: Offset) {
  added = extras.map(((extra, on)) => match extra {
    :trailer => Release { day: on, minutes: 2, title: "Season 4 trailer" }
    :notice => Release { day: on, minutes: 3, title: "We'll be back soon" }
    :encore => Release { day: on, minutes: 40, title: "Encore: Salt (series finale)" }
    :repeat => Release { day: on, minutes: 41, title: "Day 0" }
  })

  expect study(Feed.of(added + seasonal()), day) == study(Feed.of(seasonal()), day)
}

test "an overdue show may still release, but an abandoned one adds nothing" {
  weekly = Feed.of(episodes_on(run(0, 68)))
  expect study(weekly, 469 + 120).pace == 40
  expect study(weekly, 469 + 121).pace == 0
}

test "a dependable show is active, punctual, and old enough to tell" {
  expect study(Feed.of(seasonal()), 469 + 140).is_dependable()
  expect not study(Feed.of(seasonal()), 469 + 148).is_dependable()
  expect not study(Feed.of(episodes_on(run(0, 8))), 50).is_dependable()
  expect study(Feed.of(episodes_on(run(0, 9))), 60).is_dependable()
  skips_two = [0, 7, 21, 28, 42] + run(49, 8)
  expect study(Feed.of(episodes_on(skips_two)), 100).is_dependable()
  skips_three = [0, 7, 21, 28, 42, 56] + run(63, 7)
  expect not study(Feed.of(episodes_on(skips_three)), 110).is_dependable()
}

test "a show that runs like clockwork is dependable once there's enough to go by" (show: Seasons) {
  if not show.has_clear_breaks() { return }
  waits = if show.apart == 0 { 0 } else { (show.size - 1) * show.count }
  is_enough = if waits == 0 { show.count - 1 >= 3 } else { waits >= 8 }
  (feed, finale) = (Feed.of(show.releases()), show.count * show.cycle() - show.rest)
  for silence in [0, Int(show.rest)] {
    expect study(feed, finale + silence).is_dependable() == is_enough
  }

  expect not study(feed, finale + show.rest + 22).is_dependable()
}

test "numbered parts make a serial, unless they're the exception" {
  expect titled(["Chapter 1: A", "Chapter 2: B", "Your letters"]).parts.order() == :in_order
  expect titled(["A, part 1", "A, part 2", "B, part 1", "B, part 2"]).parts.order() == :by_season
  expect titled(["A, part 1", "A, part 2", "B", "C"]).parts.order() == :any_order
}

test "a punctual show isn't dependable if its breaks are of any length" {
  habits = study(Feed.of(episodes_on(run(0, 10) + run(103, 10) + run(466, 10))), 530)
  expect habits.is_active() and not habits.is_dependable()
}

test "nor is one whose seasons come all at once, if its breaks are of any length" {
  habits = study(Feed.of(episodes_on([0, 364, 728, 850])), 850)
  expect habits.is_active() and habits.rhythm.breaks.size == 3 and not habits.is_dependable()
}

test "a release that calls itself a trailer or a rerun doesn't revive a dead show" {
  title = each("Season 3 trailer", "Season 2 Trailer!", "Encore – Salt", "Re-run: Salt")
  extra = Release { day: 600, minutes: 11, title }
  expect status_on(episodes_on(run(0, 20)) + [extra], 601) == :abandoned
}

table Label | text: Str {
  trailer   | "Trailer"
  official  | "Official trailer"
  seasonal  | "Season 12 trailer"
  british   | "Series 2 teaser"
  preview   | "Season 2 preview"
  promo     | "Promo"
  encore    | "Encore"
  formal    | "Encore presentation"
  episode   | "Encore episode"
  rerun     | "Rerun"
  hyphened  | "Re-run"
  reissued  | "Re-release"
  vault     | "From the vault"
}

// These are the ways in which people set a label off from the rest of a title.
const marks: List<Text> = [
  ": ", ", ", "; ", ". ", "! ", "… ", "... ", " - ", " -- ", " – ", "–", " — ", " | ", " / ",
  " • ", " · ",
]

type Minutes = Size where it <= 200

test "no label is missed for how it's written, or for its length" (label: Label, minutes: Minutes) {
  dead = episodes_on(run(0, 5))
  for mark in marks {
    for text in [label.text, label.text.upper_ascii()] {
      for title in ["{text}{mark}Salt", "Salt{mark}{text}", "{text}{mark.trim()}", "Why? {text}"] {
        extra = Release { day: 600, minutes, title }
        expect study(Feed.of(dead + [extra]), 601) == study(Feed.of(dead), 601)
      }
    }
  }
}
