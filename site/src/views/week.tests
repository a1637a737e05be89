import test_tabs { BrowserTab, css, open_tab }

with test_tabs

fn catch_up(tab: BrowserTab, id: Str) -> List<Text> { tab.texts(css("#card-{id} .catch-up > *")) }

test "a card gives the date for her week" {
  tab = open_tab("/")

  // Of her 240 minutes, 23 go on new episodes. The other 217 clear 4,798 minutes in 155 days.
  expect catch_up(tab, "small-wonders")
    == ["Caught up by 3 Aug 2027", "5 months on its own · 217 episodes, 80 h"]

  // Nothing new arrives but promos, so 1,126 minutes take 33 days.
  expect catch_up(tab, "the-lighthouse-tapes")
    == ["Caught up by 3 Apr 2027", "5 weeks on its own · 32 episodes, 18 h 46 min"]
  expect catch_up(tab, "moon-harvest") == ["Nothing to hear yet", "Trailers don't count"]
}

test "a show that outruns her gets no date until she speeds up or listens longer" {
  tab = open_tab("/")
  outrun: List<Text> = ["You'd never gain on it", "It adds 5 h 44 min a week"]
  expect catch_up(tab, "second-breakfast") == outrun
  tab.click("1.5×")
  expect tab.is_visible("At 1.5× speed, that's 6 h of audio a week.")
  expect catch_up(tab, "second-breakfast")[0] == "Caught up by 11 Apr 2073"
  tab.type("Listening time", "225")
  expect catch_up(tab, "second-breakfast") == outrun
}

test "her week is remembered, and shared with another tab" {
  (tab, other) = (open_tab("/"), open_tab("/"))
  tab.type("Listening time", "90")
  other.click("1.25×")
  tab.reload()
  expect tab.is_visible("At 1.25× speed, that's 1 h 52 min of audio a week.")
  expect other.value("Listening time") == "90"
}

test "a saved week that makes no sense gives way to the usual one" {
  tab = open_tab("/")
  tab.store(:local, "profile", `{"listener":{"minutes_a_week":0,"speed":0}}`)
  tab.reload()
  expect tab.value("Listening time") == "240"
}
