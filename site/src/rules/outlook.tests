import ./feed { Feed, Release }
import ./helpers { episodes_on, run }
import ./show { Listing }

fn show_on(day: Int, id: Str, releases: [Release]) -> Show {
  listing = Listing { id, name: id.upper_ascii(), blurb: "", topic: :food, listed_as: "Weekly" }
  Show(listing, Feed.of(releases), day)
}

// On day 70, these have 11, 6 and 3 episodes of 40 minutes, and add 40, 20 and nothing a week.
fn directory() -> List<Show> {
  extras = [
    Release { day: 3, minutes: 2, title: "Trailer" },
    Release { day: 60, minutes: 40, title: "Encore: Day 0" },
    Release { day: 65, minutes: 40, title: "Day 0" },
  ]
  finale = Release { day: 14, minutes: 40, title: "Series finale" }
  [
    show_on(70, "weekly", extras + episodes_on(run(0, 20))),
    show_on(70, "fortnightly", extras + episodes_on(run(0, 6, apart: 14))),
    show_on(70, "over", extras + episodes_on([0, 7]) + [finale]),
  ]
}

fn choosing(ids: [Str], minutes_a_week: Int) -> Profile {
  var profile = Profile { listener: Listener { minutes_a_week } }
  for id in ids { profile.tray.add(id) }

  profile
}

test "each row has its own show's unheard episodes, and no trailer, rerun or episode to come" {
  var profile = choosing(["over", "gone", "weekly", "fortnightly"], 120)
  profile.heard["weekly"] = 2
  profile.heard["fortnightly"] = 99
  picks = picks_in(profile, directory())
  expect picks.map(it => it.name) == ["OVER", "WEEKLY", "FORTNIGHTLY"]
  expect picks.map(it => it.load.backlog) == [120, 360, 0]

  // She clears 120 minutes at 120 a week, 480 at 80, and 480 at 60.
  expect picks.map(it => it.days) == [some(7), some(42), some(56)]
}

test "a show that has sped up past her gets no date, alone or in a tray" {
  show = show_on(373, "daily", episodes_on(run(0, 50) + run(344, 30, apart: 1)))
  expect choosing([], 270).days_alone(show) is none
  expect picks_in(choosing(["daily"], 270), [show]).map(it => it.days) == [none]
  expect choosing([], 285).days_alone(show) == 4480  // That's 3,200 minutes at 5 a week.
}

fn to_drop(ids: [Str], minutes_a_week: Int) -> Text? {
  profile = choosing(ids, minutes_a_week)
  one_too_many(picks_in(profile, directory()), profile.listener)?.id
}

test "the show to drop is the lightest that's enough, if one is" {
  expect to_drop(["weekly", "over", "fortnightly"], 45) == "fortnightly"
  expect to_drop(["weekly", "over", "fortnightly"], 30) == "weekly"
  expect to_drop(["weekly", "over", "fortnightly"], 15) is none
  expect to_drop(["weekly"], 15) is none
}
