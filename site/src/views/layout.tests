import test_tabs { css, open_tab }
import ../rules/helpers { choosing }
import ./page_helpers { open_as }

with test_tabs

test "on a phone, the week and the tray open from the bottom of the screen" {
  tab = open_tab("/")
  tab.resize(390, 800)
  tab.click("Add Second Breakfast")
  expect tab.texts(css(".dock b, .dock small")) == ["1 show, which doesn't fit", "4 h a week at 1×"]
  tab.click(css(".dock"))
  expect tab.is_visible("This doesn't fit your week")
  tab.click("2×")
  tab.click("Done")
  expect tab.texts(css(".dock b, .dock small")) == ["1 show, which fits", "4 h a week at 2×"]
}

test "on a phone, she can say when to give up" {
  tab = open_tab("/shows/owl-hours")
  tab.resize(340, 700)
  tab.click(css(".dock"))
  tab.type("Give up after", "6 months")
  expect not tab.overflows_horizontally(css("dialog"))
  tab.click("Done")
  expect tab.texts(css(".judgment h2")) == ["Abandoned"]
}

test "the dock judges the shows together, and not one by one" {
  tab = open_tab("/")
  tab.resize(390, 800)
  tab.click("Add Dice & Daggers")  // These add 158 and 130 minutes a week, and she has 240.
  tab.click("Add The Green Room")
  expect tab.texts(css(".dock b")) == ["2 shows, which don't fit"]
}

test "the dock, its sheet and the plan agree on whether the tray fits" {
  tab = open_as(choosing(["ferment", "two-dads-no-plan"], minutes: 30, speed: 125), "/plan")
  tab.resize(390, 800)
  expect tab.texts(css(".dock b")) == ["2 shows, which don't fit"]
  expect tab.has_text(css(".plan .alert"), "You'll fall behind.")
  tab.click(css(".dock"))
  expect tab.texts(css("dialog .fit h3")) == ["These don't fit together"]
  tab.click("1.5×")
  expect tab.texts(css("dialog .fit h3")) == ["These fit together"]
  tab.click("Done")
  expect tab.texts(css(".dock b")) == ["2 shows, which fit"] and tab.count(css(".plan .alert")) == 0
}

test "a link in the sheet closes it" {
  tab = open_tab("/")
  tab.resize(390, 800)
  tab.click("Add Ferment")
  tab.click(css(".dock"))
  expect tab.count(css("dialog")) == 1
  tab.click(css("dialog .pick a"))
  expect tab.address() == "/shows/ferment" and tab.count(css("dialog")) == 0
}

test "nothing runs off the side of a small phone" {
  tab = open_tab(each("/", "/shows/the-vanishing-of-ada-voss"))
  tab.resize(340, 700)
  expect not tab.overflows_horizontally(css("html"))
}

test "the page survives random use" {
  set_time_limit(120s)
  open_tab(each("/", "/shows/cold-harbor")).run_random_steps(60)
}
