import ./feed { Release }
import ./helpers { Seasons, choosing, episodes_on, run, show_on }

// On day 70, these have 11, 6 and 3 episodes of 40 minutes, and add 40, 20 and nothing a week.
fn directory() -> List<Show> {
  extras = [
    Release { day: 3, minutes: 2, title: "Trailer" },
    Release { day: 60, minutes: 40, title: "Encore: Day 0" },
    Release { day: 65, minutes: 40, title: "Day 0" },
  ]
  finale = Release { day: 14, minutes: 40, title: "Series finale" }
  [
    show_on(70, "weekly", extras + episodes_on(run(0, 20))),
    show_on(70, "fortnightly", extras + episodes_on(run(0, 6, apart: 14))),
    show_on(70, "over", extras + episodes_on([0, 7]) + [finale]),
  ]
}

fn to_drop(ids: [Str], minutes_a_week: Int) -> Text? {
  profile = choosing(ids, minutes: minutes_a_week)
  one_too_many(picks_in(profile, directory()), profile.listener)?.id
}

type QuarterHours = Int where 1 <= it <= 16
type Behind = Int where 0 <= it <= 12
type Share = Int where 0 <= it <= 99

// The first day, up to this one, on which her time covers her backlog and all that has really come.
fn catches_up(show: Seasons, today: Int, days: Int, backlog: Int, minutes_a_week: Int) -> Int? {
  var owed = backlog
  for passed in 0..=days {
    since_premiere = (today + passed) % show.cycle()
    if passed > 0 {
      owed += 40 * run(0, show.size, apart: show.apart).count(it => it == since_premiere)
    }

    if passed * minutes_a_week >= owed * 7 { return passed }
  }

  none
}

fn suggestion(backlog: Size, days: Int?, minutes_a_week: Int) -> Int? {
  pick = Pick { id: "show", name: "Show", at: 0, load: Load { backlog, pace: 0 }, days }
  suggested_time([pick], Listener { minutes_a_week })
}

test "each row has its own show's unheard episodes, and no trailer, rerun or episode to come" {
  heard = [("weekly", 2), ("fortnightly", 99)]
  profile = choosing(["over", "gone", "weekly", "fortnightly"], minutes: 120, heard: heard)
  picks = picks_in(profile, directory())
  expect picks.map(it => it.name) == ["OVER", "WEEKLY", "FORTNIGHTLY"]
  expect picks.map(it => it.load.backlog) == [120, 360, 0]

  // She clears 120 minutes at 120 a week, 480 at 80, and 480 at 60.
  expect picks.map(it => it.days) == [some(7), some(42), some(56)]
}

test "a show that has sped up past her gets no date, alone or in a tray" {
  show = show_on(373, "daily", episodes_on(run(0, 50) + run(344, 30, apart: 1)))
  expect choosing([], minutes: 270).days_alone(show) is none
  expect picks_in(choosing(["daily"], minutes: 270), [show]).map(it => it.days) == [none]
  expect choosing([], minutes: 285).days_alone(show) == 4480  // That's 3,200 minutes at 5 a week.
}

test "the show to drop is the lightest that's enough, if one is" {
  expect to_drop(["weekly", "over", "fortnightly"], 45) == "fortnightly"
  expect to_drop(["weekly", "over", "fortnightly"], 30) == "weekly"
  expect to_drop(["weekly", "over", "fortnightly"], 15) is none
  expect to_drop(["weekly"], 15) is none
}

// A year of 60 minutes a week makes 3,120, and one of 20 hours makes 62,400.
test "more time is suggested only if she needs it, can choose it, and isn't done in under 52 weeks" {
  expect [none, some(364), some(363)].map(days => suggestion(3120, days, 60))
    == [some(75), some(75), none]
  expect suggestion(3119, 364, 60) is none
  expect suggestion(62_399, none, 60) == 1200 and suggestion(62_400, none, 60) is none
}

// The show goes on just as it has. Today is anywhere in its latest season, or in the break after
// it.
test "a seasonal show's date is the day that she catches up" (
  show: Seasons,
  share: Share,
  quarter_hours: QuarterHours,
  behind: Behind,
) {
  if not show.has_clear_breaks() { return }
  today = (show.count - 1) * show.cycle() + show.cycle() * share / 100
  listed = show_on(today, "seasonal", show.releases())
  minutes = quarter_hours * 15
  left = min(behind, listed.habits.episodes.size)
  heard = [("seasonal", listed.habits.episodes.size - left)]
  profile = choosing(["seasonal"], minutes: minutes, heard: heard)

  promised = profile.days_alone(listed)
  expect picks_in(profile, [listed]).map(it => it.days) == [promised]
  expect (promised is none) == ((40 * show.size * 7).ceil_div(show.cycle()) >= minutes)
  if promised is some(days) {
    expect catches_up(show, today, days, left * 40, minutes) == days
  }
}

test "a part that she has heard comes off the backlog, unless no episode has such a part" {
  (heard, part, left) = each((2, 39, 321), (2, 40, 360), (10, 15, 25), (11, 15, 0), (99, 15, 0))
  var profile = choosing(["weekly", "over"], minutes: 120, heard: [("weekly", heard)])
  profile.part_heard["weekly"] = part
  expect picks_in(profile, directory()).map(it => it.load.backlog) == [left, 120]
}
