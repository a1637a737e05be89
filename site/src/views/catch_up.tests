import test_tabs { BrowserTab, css, open_tab, wait }
import time
import ../catalog/catalog { shows_on }
import ../catalog/recipe { Recipe }
import ../catalog/shows { recipes }
import ../rules/helpers { choosing, march_1, run }
import ./page_helpers { card_catch_up, open_as, tray_dates }

with test_tabs

// Returns the minutes that came on each day of the past cycle, if the show is still in seasons.
fn past_cycle(recipe: Recipe) -> List<Int> {
  era = recipe.eras[recipe.eras.size - 1]
  if era.until < march_1 { return [] }
  :seasons(_, _, weeks) = era.schedule else return []
  episodes = recipe.history(march_1).filter(it => it.kind == :episode).map(it => it.release)
  run(march_1 - weeks * 7 + 1, weeks * 7, apart: 1)
    .map(day => episodes.filter(it => it.day == day).sum(it => it.minutes))
}

// Counts the days until her listening has covered the backlog and all that has come since, by
// repeating the show's past cycle if it has one, and otherwise at its pace.
fn plain_promise(backlog: Int, pace: Int, cycle: [Int], minutes: Int, speed: Int) -> Text {
  audio = minutes * speed / 100
  if pace >= audio { return "You'd never gain on it" }
  var sevenths_owed = backlog * 7
  for days in 0..=100 * 365 {
    if days > 0 {
      sevenths_owed += if cycle.is_empty() { pace } else { 7 * cycle[(days - 1) % cycle.size] }
    }

    if days * audio < sevenths_owed { continue }
    if days == 0 { return "You're caught up" }
    date = time.Date.from_day_number(march_1 + days)
    return "Caught up by {date.day} {time.month_names[date.month - 1][..3]} {date.year}"
  }

  "Over a century to catch up"
}

fn left_of(tab: BrowserTab, id: Str) -> Text {
  tab.texts(css("#card-{id} .catch-up small"))[0].cut_text(" · ").1?.cut(',').0 else ""
}

test "a card gives the date for her week" {
  tab = open_tab("/")

  // Of her 240 minutes, 23 go on new episodes. The other 217 clear 4,798 minutes in 155 days.
  expect card_catch_up(tab, "small-wonders")
    == ["Caught up by 3 Aug 2027", "5 months on its own · 217 episodes, 80 h"]

  // Nothing new arrives but promos, so 1,126 minutes take 33 days.
  expect card_catch_up(tab, "the-lighthouse-tapes")
    == ["Caught up by 3 Apr 2027", "5 weeks on its own · 32 episodes, 18 h 46 min"]
  expect card_catch_up(tab, "moon-harvest") == ["Nothing to hear yet", "Trailers don't count"]
}

test "a show that outruns her gets no date until she speeds up or listens longer" {
  tab = open_tab("/")
  outrun: List<Text> = ["You'd never gain on it", "It adds 5 h 44 min a week"]
  expect card_catch_up(tab, "second-breakfast") == outrun
  tab.click("1.5×")
  expect tab.is_visible("At 1.5× speed, that's 6 h of audio a week.")
  expect card_catch_up(tab, "second-breakfast")[0] == "Caught up by 11 Apr 2073"
  tab.type("Listening time", "225")
  expect card_catch_up(tab, "second-breakfast") == outrun
}

// The backlogs come from what each release was made to be, and not from how the page reads it.
// The middle two weeks fall just short of Small Wonders' 23 minutes, and just clear The Green
// Room's 130.
test "every card's promise is the one that her week can keep" {
  (minutes, speed) = each((15, 75), (30, 75), (135, 100), (1200, 200))
  tab = open_tab("/")
  tab.type("Listening time", "{minutes}")
  tab.click(words.speed(speed))

  shows = shows_on(march_1)
  promises = tab.texts(css(".catch-up b"))
  expect promises.size == shows.size
  for at, recipe in recipes() {
    episodes = recipe.history(march_1).filter(it => it.kind == :episode)
    backlog = episodes.sum(it => it.release.minutes)
    expect promises[at]
      == if episodes.is_empty() {
        "Nothing to hear yet"
      } else {
        plain_promise(backlog, shows[at].habits.pace, past_cycle(recipe), minutes, speed)
      }
  }
}

// Small Wonders has an episode on 3 March, and Tide Tables an unlabeled rerun.
test "a tab that's left open adds a new episode to her backlog, but not a rerun" {
  tab = open_tab("/")
  expect left_of(tab, "small-wonders") == "217 episodes"
  expect left_of(tab, "tide-tables") == "130 episodes"
  wait(48h)
  expect left_of(tab, "small-wonders") == "218 episodes"
  expect left_of(tab, "tide-tables") == "130 episodes"
  tab.click("Tide Tables")
  expect tab.is_visible(
    "The feed was updated today, but only with 11 reruns. That's no sign of life."
  )
}

test "what she has heard of one show is taken off no other" {
  tab = open_tab("/shows/ten-cities")
  other = open_tab("/shows/eighty-suppers")
  tab.type("Already heard", "5")
  other.type("Already heard", "70")
  tab.visit("/")
  expect ["ten-cities", "eighty-suppers", "the-lighthouse-tapes"].map(id => left_of(tab, id))
    == ["15 episodes", "10 episodes", "32 episodes"]
}

// Salt & Empire has seven weekly episodes to go, and last year's made 310 minutes. With the 59 that
// she has left, they take her 87 days.
test "she isn't promised a day in a season that outruns her" {
  tab = open_tab("/shows/salt-and-empire")
  tab.type("Listening time", "30")
  tab.type("Already heard", "76")
  tab.click("Add Salt & Empire")
  expect tab.texts(css(".catch-up b, .pick .when"))
    == ["Caught up by 27 May 2027 on its own", "Caught up by 27 May 2027"]
}

test "a card's date is said to be on its own while its show is in the tray" {
  tab = open_tab("/")
  bold = css("#card-the-lighthouse-tapes .catch-up b")
  tab.click("Add Small Wonders")
  expect tab.texts(bold) == ["Caught up by 3 Apr 2027"]
  tab.click("Add The Lighthouse Tapes")
  expect tab.texts(bold) == ["Caught up by 3 Apr 2027 on its own"]
  expect tray_dates(tab)[1] == "Caught up by 9 Sep 2027"
}

test "a card and its page say on its own just once" {
  tab = open_tab(each("/?q=lighthouse", "/shows/the-lighthouse-tapes"))
  tab.type("Listening time", "120")
  tab.click("Add The Lighthouse Tapes")
  expect tab.texts(css(".catch-up > *"))
    == ["Caught up by 6 May 2027 on its own", "9 weeks · 32 episodes, 18 h 46 min"]
  tab.click("Remove The Lighthouse Tapes")
  expect tab.texts(css(".catch-up > *"))
    == ["Caught up by 6 May 2027", "9 weeks on its own · 32 episodes, 18 h 46 min"]
}

test "a live show that she has heard is caught up only on its own, if the tray makes it wait" {
  tab = open_as(choosing(["ten-cities", "ferment"], heard: [("ferment", 119)]), "/")
  bold = css("#card-ferment .catch-up b")
  expect tab.texts(bold) == ["You're caught up on its own"]
  tab.click("Remove Ten Cities")
  expect tab.texts(bold) == ["You're caught up"]
}

test "the card and the chart count no years where the row says it's over a century" {
  tab = open_tab("/")
  tab.type("Listening time", "345")
  tab.click("Add Second Breakfast")
  expect tray_dates(tab) == ["Over a century to catch up"]
  expect tab.texts(css("#card-second-breakfast .catch-up > *"))
    == ["Over a century to catch up on its own", "Over a century · 561 episodes, 642 h"]
  expect tab.texts(css(".burndown span")) == ["today", "all heard in over a century"]
  tab.type("Listening time", "360")
  expect tab.texts(css(".burndown span")) == ["today", "all heard in 46 years"]
}

// She has 27 minutes left, and its next season is due on 31 March.
test "between seasons, a card and a row give the day that she's caught up" {
  profile = choosing(["tide-tables"], minutes: 15, heard: [("tide-tables", 129)])
  tab = open_as(profile, "/?q=tide&soon=true")
  expect tab.texts(css(".catch-up b, .pick .when"))
    == ["Caught up by 14 Mar 2027 on its own", "Caught up by 14 Mar 2027"]
}
