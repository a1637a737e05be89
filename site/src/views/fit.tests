import test_tabs { css, open_tab }
import ../rules/helpers { choosing }
import ./page_helpers { open_as, tray_dates }

with test_tabs

// These add 158, 130 and 23 minutes a week.
test "shows that don't fit get no dates, and dropping the suggested one mends that" {
  tab = open_as(choosing(["dice-and-daggers", "the-green-room", "small-wonders"]), "/")
  expect tab.texts(css(".fit h3, .fit p"))
    == ["These don't fit together", "New episodes alone take 5 h 11 min a week, and you have 4 h."]
  expect tray_dates(tab) == ["No date", "No date", "No date"]
  expect tab.count(css(".burndown")) == 0
  expect tab.attribute(css(".budget span:first-child"), "style")?.contains("50.8%") == true
  expect tab.attribute(css(".budget i"), "style")?.contains("77.2%") == true
  tab.click("Drop The Green Room, and the rest fit")
  expect tab.is_visible("These fit together") and not tray_dates(tab).has("No date")
}

test "a faster speed can make the same shows fit" {
  tab = open_as(choosing(["dice-and-daggers", "the-green-room", "small-wonders"]), "/")
  tab.click("1.5×")  // Their 311 minutes now take 208.
  expect tab.texts(css(".fit h3, .fit p")) == [
    "These fit together",
    "New episodes take 3 h 28 min of your 4 h. The rest goes on catching up.",
  ]
}

// They add 20 and 17 minutes a week, and she hears 37 and a half.
test "shows don't fit by a fraction of a minute that the plan never gives her" {
  heard = [("ferment", 118), ("two-dads-no-plan", 55)]
  tab = open_as(choosing(["ferment", "two-dads-no-plan"], minutes: 30, heard: heard), "/plan")
  tab.click("1.25×")
  expect tab.texts(css(".fit h3, .fit p"))
    == ["These don't fit together", "New episodes alone take 30 min a week, and you have 30 min."]
  expect tray_dates(tab) == ["No date", "No date"]
  expect tab.has_text(css(".plan .alert"), "You'll fall behind.")
}

test "the tray's fit follows her choice" {
  tab = open_as(choosing(["owl-hours"], minutes: 120), "/")
  tab.type("Listening time", "15")
  expect tab.is_visible("This doesn't fit your week") and tray_dates(tab) == ["No date"]
  tab.type("Give up after", "6 months")
  expect tab.texts(css(".fit [role=status] > *"))
    == ["This fits your week", "Nothing new is coming, so all of your 15 min goes on catching up."]
}

test "the suggested time gets her done within a year" {
  // 17,164 minutes over 52 weeks, and 158 more, make 488.
  tab = open_as(choosing(["dice-and-daggers"]), "/")
  tab.click("Listen 8 h 15 min a week to be done within a year")
  expect tab.value("Listening time") == "495"
  expect tray_dates(tab) == ["Caught up by 21 Feb 2028"]  // That's 357 days, at 337 minutes a week.
}

test "no more time is suggested if she'll be done before the next season" {
  tab = open_tab("/shows/tide-tables")
  tab.click("Add Tide Tables")
  tab.type("Listening time", "15")
  tab.type("Already heard", "128")
  expect tray_dates(tab) == ["Caught up by 28 Mar 2027"] and tab.count(css(".fit button")) == 0
  tab.type("Already heard", "100")
  expect tab.texts(css(".fit button")) == ["Listen 30 min a week to be done within a year"]
}

// The filter's year is 365 days, and the offer's is 52 weeks, so with 11 heard they both apply.
test "the filter lists a date that's 365 days away, though the tray still offers more time" {
  (heard, date, is_listed, is_offered) = each(
    (10, "1 Mar 2028", false, true),
    (11, "29 Feb 2028", true, true),
    (12, "27 Feb 2028", true, false),
  )

  profile = choosing(["deep-field"], minutes: 150, heard: [("deep-field", heard)])
  tab = open_as(profile, "/?soon=true")
  expect tray_dates(tab) == ["Caught up by {date}"]
  expect tab.is_visible(css("#card-deep-field")) == is_listed
  expect tab.texts(css(".fit button"))
    == if is_offered { ["Listen 2 h 45 min a week to be done within a year"] } else { [] }
}
