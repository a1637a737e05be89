import test_tabs { BrowserTab, css, open_tab, wait }
import ../rules/helpers { choosing }
import ./page_helpers { open_as }

with test_tabs

fn catch_up(tab: BrowserTab, id: Str) -> List<Text> { tab.texts(css("#card-{id} .catch-up > *")) }

test "a card gives the date for her week" {
  tab = open_tab("/")

  // Of her 240 minutes, 23 go on new episodes. The other 217 clear 4,798 minutes in 155 days.
  expect catch_up(tab, "small-wonders")
    == ["Caught up by 3 Aug 2027", "5 months on its own · 217 episodes, 80 h"]

  // Nothing new arrives but promos, so 1,126 minutes take 33 days.
  expect catch_up(tab, "the-lighthouse-tapes")
    == ["Caught up by 3 Apr 2027", "5 weeks on its own · 32 episodes, 18 h 46 min"]
  expect catch_up(tab, "moon-harvest") == ["Nothing to hear yet", "Trailers don't count"]
}

test "a show that outruns her gets no date until she speeds up or listens longer" {
  tab = open_tab("/")
  outrun: List<Text> = ["You'd never gain on it", "It adds 5 h 44 min a week"]
  expect catch_up(tab, "second-breakfast") == outrun
  tab.click("1.5×")
  expect tab.is_visible("At 1.5× speed, that's 6 h of audio a week.")
  expect catch_up(tab, "second-breakfast")[0] == "Caught up by 11 Apr 2073"
  tab.type("Listening time", "225")
  expect catch_up(tab, "second-breakfast") == outrun
}

test "her week is remembered, and shared with another tab" {
  (tab, other) = (open_tab("/"), open_tab("/"))
  tab.type("Listening time", "90")
  other.click("1.25×")
  tab.reload()
  expect tab.is_visible("At 1.25× speed, that's 1 h 52 min of audio a week.")
  expect other.value("Listening time") == "90"
}

test "a saved week that makes no sense gives way to the usual one" {
  tab = open_tab("/")
  tab.store(:local, "profile", `{"listener":{"minutes_a_week":0,"speed":0}}`)
  tab.reload()
  expect tab.value("Listening time") == "240"
}

fn badge(tab: BrowserTab, id: Str) -> Text { tab.texts(css("#card-{id} .tags span"))[0] }

fn row(tab: BrowserTab) -> List<Text> { tab.texts(css(".pick .when, .pick small")) }

test "a new profile gives up on Automatic, and is offered four numbers of months" {
  tab = open_tab("/")
  expect tab.value("Give up after") == "automatic"
  expect tab.is_visible("Each show's own history decides when it's abandoned.")
  expect tab.texts(css(".give-up option"))
    == ["Automatic", "4 months", "6 months", "9 months", "12 months"]
}

test "a profile from before there was a choice opens whole, on Automatic" {
  tab = open_tab("/")
  tab.store(
    :local,
    "profile",
    """
      \{"listener":\{"minutes_a_week":120,"speed":100},"tray":\{"ids":["owl-hours"]},
      "approach":"in_turn","heard":\{"ferment":9},"part_heard":\{},"ticks":\{"monday":0,"lines":\{}}}
      """,
  )
  tab.reload()
  expect tab.value("Give up after") == "automatic" and badge(tab, "owl-hours") == "Overdue"
  expect row(tab)[0] == "Caught up by 16 Dec 2027"
  expect catch_up(tab, "ferment")[1].contains("110 episodes")
  tab.visit("/shows/owl-hours")
  expect tab.has_text(css(".judgment"), "We'd call it abandoned after 1 Jun 2027.")
}

test "a show that she gives up on adds nothing, after a reload and in another tab" {
  (tab, other) = (open_as(choosing(["owl-hours"], minutes: 120), "/"), open_tab("/"))
  expect row(tab) == ["Caught up by 16 Dec 2027", "66 h to hear, +24 min a week"]
  tab.type("Give up after", "6 months")
  tab.reload()
  for open in [tab, other] {
    expect open.value("Give up after") == "six_months" and badge(open, "owl-hours") == "Abandoned"
    expect catch_up(open, "owl-hours")[0] == "Caught up by 19 Oct 2027 on its own"
    expect row(open) == ["Caught up by 19 Oct 2027", "66 h to hear"]
  }

  other.type("Give up after", "Automatic")
  expect badge(tab, "owl-hours") == "Overdue" and row(tab)[0] == "Caught up by 16 Dec 2027"
}

test "her choice leaves her tray, her ticks and what she has heard" {
  tab = open_as(choosing(["owl-hours"], minutes: 120), "/")
  other = open_tab("/plan")
  other.click(css("#week-1 li:first-child input"))
  before = tab.stored(:local, "profile")
  tab.visit("/shows/owl-hours")
  tab.type("Give up after", "6 months")
  expect other.texts(css(".ticked .minutes")) == ["18 min"] and tab.is_visible("1 of 162 episodes")
  expect tab.stored(:local, "profile") == before?.replace("automatic", "six_months")
}

test "a show that she waits longer for is expected back at its old pace" {
  set_time_limit(120s)
  tab = open_as(choosing(["liner-notes"], minutes: 120), "/")
  wait(24h * 7)  // It has now been silent for 122 days.
  for choice in ["Automatic", "4 months"] {
    tab.type("Give up after", choice)
    expect badge(tab, "liner-notes") == "Abandoned" and row(tab)[0] == "Caught up by 4 Apr 2028"
  }

  tab.type("Give up after", "6 months")
  expect badge(tab, "liner-notes") == "Overdue" and row(tab)[0] == "Caught up by 24 Oct 2028"
  expect row(tab)[1].ends_with(", +41 min a week")
}

test "the tray's fit follows her choice" {
  tab = open_as(choosing(["owl-hours"], minutes: 120), "/")
  tab.type("Listening time", "15")
  expect tab.is_visible("This doesn't fit your week") and row(tab)[0] == "No date"
  tab.type("Give up after", "6 months")
  expect tab.texts(css(".fit [role=status] > *"))
    == ["This fits your week", "Nothing new is coming, so all of your 15 min goes on catching up."]
}

// Tide Tables has been silent for 159 days, and usually rests for 189.
test "at 4 months, a show on its usual break is still active" {
  tab = open_tab("/")
  tab.type("Give up after", "4 months")
  expect tab.is_visible("A show's usual break is never cut short.")
  expect badge(tab, "tide-tables") == "On a break" and badge(tab, "owl-hours") == "Abandoned"
  expect tab.texts(css(".shelves small")) == ["26", "16", "14", "3", "6"]
}

// A year of 90 minutes a week clears Owl Hours' 66 hours, but not with 24 more minutes each week.
test "the filters and their counts follow her choice" {
  tab = open_tab("/?q=owl&soon=true")
  tab.type("Listening time", "90")
  expect tab.texts(css(".shelves small")) == ["0", "0", "0", "0", "0"]
  tab.type("Give up after", "6 months")
  expect tab.texts(css(".shelves small")) == ["1", "0", "0", "0", "1"]
  expect tab.texts(css("article h2")) == ["Owl Hours"]
}
