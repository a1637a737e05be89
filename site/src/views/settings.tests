import test_tabs { css, open_tab }
import ../rules/helpers { choosing }
import ./page_helpers { open_as }

with test_tabs

test "her week is remembered, and shared with another tab" {
  (tab, other) = (open_tab("/"), open_tab("/"))
  tab.type("Listening time", "90")
  other.click("1.25×")
  tab.reload()
  expect tab.is_visible("At 1.25× speed, that's 1 h 52 min of audio a week.")
  expect other.value("Listening time") == "90"
}

test "a new profile gives up on Automatic, and is offered four numbers of months" {
  tab = open_tab("/")
  expect tab.value("Give up after") == "automatic"
  expect tab.is_visible("Each show's own history decides when it's abandoned.")
  expect tab.texts(css(".give-up option"))
    == ["Automatic", "4 months", "6 months", "9 months", "12 months"]
}

test "her choice leaves her tray, her ticks and what she has heard" {
  tab = open_as(choosing(["owl-hours"], minutes: 120), "/")
  other = open_tab("/plan")
  other.click(css("#week-1 li:first-child input"))
  before = tab.stored(:local, "profile")
  tab.visit("/shows/owl-hours")
  tab.type("Give up after", "6 months")
  expect other.texts(css(".ticked .minutes")) == ["18 min"] and tab.is_visible("1 of 162 episodes")
  expect tab.stored(:local, "profile") == before?.replace("automatic", "six_months")
}
