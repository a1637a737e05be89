import test_tabs { BrowserTab, css, open_blank_tab, open_tab, wait }
import ./page_helpers { card_status }

with test_tabs

fn names(tab: BrowserTab) -> List<Text> { tab.texts(css("article h2")) }

test "a card sets the real habit beside the listed one" {
  tab = open_tab("/")
  expect tab.count(css("article")) == 26
  expect tab.texts(css("#card-the-night-kitchen dd")) == ["Weekly", "Silent for 2 years"]
  expect tab.texts(css("#card-hedgerow dd")) == ["Weekly", "Monthly"]
  expect tab.texts(css("#card-paper-trail dd")) == ["Weekly", "A season at once"]
  expect tab.texts(css("#card-moon-harvest dd")) == ["Weekly", "Only trailers"]
  expect tab.texts(css("#card-station-nine .tags span"))
    == ["On a break", "Dependable", "Hear in order"]
}

test "the date moves on in a tab that's left open" {
  tab = open_tab("/")
  expect tab.is_visible("Made-up shows, as of 1 Mar 2027")
  wait(24h)
  expect tab.is_visible("Made-up shows, as of 2 Mar 2027")
}

test "the date is the listener's own" {
  tab = open_blank_tab()
  tab.set_time_zone("Pacific/Honolulu")
  tab.visit("/")
  expect tab.is_visible("Made-up shows, as of 28 Feb 2027")
}

test "each shelf lists its own shows" {
  tab = open_tab("/")
  expect tab.texts(css(".shelves button"))
    == ["All 26", "Active 16", "Dependable 14", "Finished 3", "Gone quiet 6"]
  tab.click("Finished 3")
  expect names(tab) == ["The Lighthouse Tapes", "Ten Cities", "Eighty Suppers"]
  tab.click("Gone quiet 6")
  expect names(tab) == [
    "The Night Kitchen",
    "Liner Notes",
    "The Vanishing of Ada Voss",
    "Deep Field",
    "The Understudy",
    "Owl Hours",
  ]
  tab.click("Active 16")
  expect names(tab).has("Tide Tables") and names(tab).has("Two Dads, No Plan")
  tab.click("Dependable 14")
  expect tab.texts(css("#card-paper-trail .tags span")).has("Dependable")
  expect names(tab).has("Tide Tables") and not names(tab).has("Two Dads, No Plan")
}

test "filters combine, and outlast a reload" {
  tab = open_tab("/?shelf=finished")
  tab.click("Start anywhere")
  expect names(tab) == ["Ten Cities", "Eighty Suppers"]
  tab.type("Search", " FOOD ")
  wait(1s)
  tab.reload()
  expect names(tab) == ["Eighty Suppers"]
  expect tab.texts(css(".shelves small")) == ["3", "1", "1", "1", "1"]
}

test "what she can catch up with in a year follows her week" {
  tab = open_tab("/?shelf=finished&soon=true")
  expect names(tab).size == 3
  tab.type("Listening time", "30")  // That's 1,564 minutes a year, and Eighty Suppers has 2,288.
  expect names(tab) == ["The Lighthouse Tapes", "Ten Cities"]
}

test "shows with no date or no episode are sorted last" {
  tab = open_tab("/")
  tab.type("Sort by", "Soonest caught up")
  expect names(tab)[..2] == ["The Vanishing of Ada Voss", "The Lighthouse Tapes"]
  expect names(tab)[24..] == ["Second Breakfast", "Moon Harvest"]
  tab.type("Sort by", "Newest episode")
  expect names(tab)[23..] == ["Deep Field", "The Understudy", "Moon Harvest"]
  tab.type("Sort by", "Name")
  expect names(tab)[..3] == ["A Poem Before Work", "Cold Harbor", "Deep Field"]
}

test "a search that finds nothing offers a way out" {
  tab = open_tab("/?shelf=active&q=zebra&soon=true")
  expect tab.is_visible("No show fits all of that.")
  tab.click("Clear the filters")
  expect names(tab).size == 26
}

// Paper Trail comes every 364 days, and last did so 143 days before the end of the strip's 1,095.
test "a card's strip has the releases and the silence where they belong" {
  tab = open_tab("/")
  trailers = tab.attribute(css("#card-paper-trail path.trailer"), "d")
  expect trailers == "M212 39v7M576 39v7M940 39v7"
  silence = css("#card-paper-trail rect.silence")
  expect tab.attribute(silence, "x") == "953" and tab.attribute(silence, "width") == "143"
}

// Tide Tables has been silent for 159 days, and usually rests for 189.
test "at 4 months, a show on its usual break is still active" {
  tab = open_tab("/")
  tab.type("Give up after", "4 months")
  expect tab.is_visible("A show's usual break is never cut short.")
  expect card_status(tab, "tide-tables") == "On a break"
    and card_status(tab, "owl-hours") == "Abandoned"
  expect tab.texts(css(".shelves small")) == ["26", "16", "14", "3", "6"]
}

// A year of 90 minutes a week clears Owl Hours' 66 hours, but not with 24 more minutes each week.
test "the filters and their counts follow her choice" {
  tab = open_tab("/?q=owl&soon=true")
  tab.type("Listening time", "90")
  expect tab.texts(css(".shelves small")) == ["0", "0", "0", "0", "0"]
  tab.type("Give up after", "6 months")
  expect tab.texts(css(".shelves small")) == ["1", "0", "0", "0", "1"]
  expect tab.texts(css("article h2")) == ["Owl Hours"]
}
