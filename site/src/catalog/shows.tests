import ../rules/feed { Feed }
import ../rules/habits { study }
import ../rules/status { GiveUp, Status }
import ../rules/verdicts { spells }
import ./catalog { shows_on }

fn named(name: Str) -> Recipe {
  recipes().first_where(it => it.name == name) else panic("no show")
}

fn feed_on(recipe: Recipe, date: Str) -> Feed {
  Feed.of(recipe.history(day(date)).map(it => it.release))
}

test "every release is read as what it was made to be" {
  for recipe in recipes() {
    made = recipe.history(day("2030-01-01")).sorted_by(it => it.release.day)
    expect feed_on(recipe, "2030-01-01").entries.map(it => it.reading.kind)
      == made.map(it => it.kind)
  }
}

test "the past doesn't change as days go by" {
  date = each("2026-01-01", "2027-01-08", "2027-01-25")
  for recipe in recipes() {
    later = feed_on(recipe, "2028-03-01").entries
    expect feed_on(recipe, date).entries == later.filter(it => it.release.day <= day(date))
  }
}

fn names_with(status: Status, date: Str) -> List<Text> {
  recipes().filter(it => study(feed_on(it, date), day(date)).status == status).map(it => it.name)
}

test "the shows that stopped are told from those that are resting" {
  expect names_with(:abandoned, "2027-01-08")
    == ["The Night Kitchen", "The Vanishing of Ada Voss", "Deep Field", "The Understudy"]
  expect names_with(:finished, "2027-01-08")
    == ["The Lighthouse Tapes", "Ten Cities", "Eighty Suppers"]
  expect names_with(:overdue, "2027-01-08") == ["Liner Notes"]
  expect names_with(:unstarted, "2027-01-08") == ["Moon Harvest"]
}

test "a seasonal show is never doubted once it has had one break" {
  feed = feed_on(named(each("Salt & Empire", "Cold Harbor", "Tide Tables")), "2027-01-08")
  for date in day("2023-06-01")..day("2027-01-08") by 3 { expect study(feed, date).is_active() }
}

test "Paper Trail is dependable from the day that it comes back from its third break" {
  feed = feed_on(named("Paper Trail"), "2027-01-08")
  expect not study(feed, day("2024-10-10")).is_dependable()
  expect study(feed, day("2024-10-11")).is_dependable()
}

test "no silence that a show came back from is marked as abandoned" {
  give_up = each(GiveUp.all)
  for recipe in recipes() {
    found = spells(feed_on(recipe, "2027-01-08"), day("2027-01-08"), give_up)
    for at, spell in found { expect spell.status != :abandoned or at == found.size - 1 }
  }
}

// The catalog knows the future, which the page doesn't. Lengths and skipped weeks are random, so
// the estimate may be a fifth out, and a minute more for rounding. An erratic show has no pace.
test "a show that goes on is paced close to what it will really release" {
  today = day(each("2027-01-09", "2027-05-20", "2027-10-01", "2029-02-11"))
  weeks = 4 * 52
  for recipe in recipes() {
    era = recipe.eras[recipe.eras.size - 1]
    if era.until < today or era.schedule is :erratic(_, _) { continue }

    habits = study(Feed.of(recipe.history(today).map(it => it.release)), today)
    episodes = recipe.history(today + weeks * 7).filter(it => it.kind == :episode)
    to_come = episodes.map(it => it.release).filter(it => it.day > today)
    real = F64(to_come.sum(it => it.minutes)) / F64(weeks)
    expect habits.is_active()
    expect (F64(habits.pace) - real).abs() <= real / 5.0 + 1.0
  }
}

// The tray, her progress and a show's address all go by its id.
test "each show has an id of its own, whatever the device's clock says" {
  shows = shows_on(day(each("1970-01-01", "2022-06-01", "2027-01-09", "2040-02-29")))
  expect Set.of(shows.map(it => it.id)).size == 26
}
