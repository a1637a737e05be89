import test_tabs { BrowserTab, css, open_tab, wait }
import ../rules/helpers { choosing, lighthouse }
import ./page_helpers { card_catch_up, card_status, open_as, tray_dates, tray_names, tray_rows }

with test_tabs

const three: List<Str> = [lighthouse, "eighty-suppers", "small-wonders"]

fn place(number: Int) -> Text { css(".tray li:nth-child({number})") }

fn outlines(tab: BrowserTab) -> List<Text?> {
  [1, 2].map(n => tab.attribute(css(".burndown polygon:nth-of-type({n})"), "points"))
}

// Small Wonders has 4,798 minutes and adds 23 a week. The Lighthouse Tapes has 1,126, and is over.
test "two shows get dates that follow their order and her approach" {
  tab = open_tab("/")
  tab.click("Add Small Wonders")
  tab.click("Add The Lighthouse Tapes")
  expect tab.texts(css(".fit h3, .fit p"))
    == ["These fit together", "New episodes take 23 min of your 4 h. The rest goes on catching up."]
  expect tab.texts(css(".pick small")) == ["80 h to hear, +23 min a week", "18 h 46 min to hear"]

  // At 217 spare minutes a week, 4,798 take 155 days and 5,924 take 192.
  expect tray_dates(tab) == ["Caught up by 3 Aug 2027", "Caught up by 9 Sep 2027"]
  tab.click("A bit of each")  // The short one ends after twice its length, in 73 days.
  expect tray_dates(tab) == ["Caught up by 9 Sep 2027", "Caught up by 13 May 2027"]
  tab.click("One at a time")
  tab.focus(css(".tray li:last-child [aria-label]:not(.ghost)"))
  for key in ["space", "up", "space"] { tab.press(key) }
  expect tray_names(tab) == ["The Lighthouse Tapes", "Small Wonders"]
  expect tray_dates(tab) == ["Caught up by 3 Apr 2027", "Caught up by 9 Sep 2027"]
}

test "a row that's dragged with the mouse lands where it's dropped, and stays there" {
  tab = open_as(choosing(three), "/")
  tab.resize(1280, 1200)
  tab.point_at(place(3), 60.0, 20.0)
  tab.pointer_down()
  tab.point_at(place(2), 60.0, 20.0)
  tab.point_at(css(".tray ul"), 60.0, 2.0)
  tab.pointer_up()
  expect tray_names(tab) == ["Small Wonders", "The Lighthouse Tapes", "Eighty Suppers"]

  // At 217 spare minutes a week, 4,798 take 155 days, 5,924 take 192 and 8,212 take 265.
  expect tray_dates(tab)
    == ["Caught up by 3 Aug 2027", "Caught up by 9 Sep 2027", "Caught up by 21 Nov 2027"]
  tab.reload()
  expect tray_names(tab) == ["Small Wonders", "The Lighthouse Tapes", "Eighty Suppers"]
}

test "on a phone, a finger drags a row to the end" {
  tab = open_as(choosing(three), "/")
  tab.resize(390, 1200)
  tab.click(css(".dock"))
  wait(1s)
  list = css("dialog .tray ul")
  tab.finger_down(css("dialog .tray li:first-child [aria-label]:not(.ghost)"), 8.0, 8.0)
  wait(1s)
  tab.finger_move(list, 60.0, tab.bounding_box(list).height - 2.0)
  tab.finger_up()
  expect tab.texts(css("dialog .pick b"))
    == ["Eighty Suppers", "Small Wonders", "The Lighthouse Tapes"]
}

test "a drop keeps what another tab changed during the drag" {
  tab = open_as(choosing(three), "/")
  other = open_tab("/")
  tab.resize(1280, 1200)
  tab.point_at(place(3), 60.0, 20.0)
  tab.pointer_down()
  tab.point_at(place(2), 60.0, 20.0)
  other.click("In tray: The Lighthouse Tapes")
  other.click("Add Ferment")
  tab.point_at(css(".tray ul"), 60.0, 2.0)
  tab.pointer_up()
  expect tray_names(tab) == ["Small Wonders", "Eighty Suppers", "Ferment"]
  expect tray_names(other) == tray_names(tab)
}

test "a second press takes a show out again" {
  tab = open_tab("/")
  tab.click("Add Ferment")
  tab.click("Add Hedgerow")
  tab.click("In tray: Ferment")
  tab.reload()
  expect tray_names(tab) == ["Hedgerow"]
  tab.click("Remove Hedgerow")
  expect tab.is_visible("Add Hedgerow") and tab.count(css(".fit")) == 0
}

test "undoing an emptied tray keeps what was added meanwhile, in any tab" {
  tab = open_as(choosing(["ferment", "hedgerow"]), "/")
  other = open_tab("/")
  tab.click("Empty it")
  other.click("Add Ten Cities")
  other.click("Add Ferment")
  tab.click("Undo")
  expect tray_names(other) == ["Ten Cities", "Ferment", "Hedgerow"]
}

test "the chart's layers run out on the tray's dates" {
  tab = open_as(choosing(["small-wonders", lighthouse]), "/")
  expect tab.texts(css(".burndown b, .burndown span"))
    == ["99 h to hear", "today", "all heard in 6 months"]

  // Small Wonders is 81% of the minutes, and takes 155 of the 192 days.
  expect outlines(tab) == [some("0,100 0,0 100,100"), some("0,100 0,19 80.7,100")]
  tab.click("A bit of each")  // On day 73, 3,672 of the 5,924 minutes are left.
  expect outlines(tab) == [some("0,100 0,0 38,38 100,100"), some("0,100 0,81 38,100")]
}

test "a finished show that she has heard doesn't wait for the shows above it" {
  tab = open_as(choosing(["small-wonders", "ten-cities"]), "/")
  tab.visit("/shows/ten-cities")
  tab.type("Already heard", "20")
  expect tray_dates(tab) == ["Caught up by 3 Aug 2027", "You're caught up"]
  expect tab.texts(css(".burndown b, .burndown span"))
    == ["80 h to hear", "today", "all heard in 5 months"]
}

test "a show between seasons holds up no row, though its pace still decides whether they fit" {
  heard = [("paper-trail", 35), ("small-wonders", 216)]
  tab = open_as(choosing(["paper-trail", "small-wonders"], minutes: 30, heard: heard), "/")
  expect tray_dates(tab) == ["Caught up by 12 Mar 2027", "Caught up by 8 May 2027"]
  tab.type("Listening time", "15")
  expect tab.is_visible("These don't fit together") and tray_dates(tab) == ["No date", "No date"]
}

test "a date goes by her week in whole minutes" {
  tab = open_as(choosing([lighthouse]), "/")
  tab.type("Listening time", "15")
  tab.click("1.25×")  // At 18 minutes a week, 1,126 take 438 days.
  expect tray_dates(tab) == ["Caught up by 12 May 2028"]
}

test "a show that she gives up on adds nothing, after a reload and in another tab" {
  (tab, other) = (open_as(choosing(["owl-hours"], minutes: 120), "/"), open_tab("/"))
  expect tray_rows(tab) == ["Caught up by 16 Dec 2027", "66 h to hear, +24 min a week"]
  tab.type("Give up after", "6 months")
  tab.reload()
  for open in [tab, other] {
    expect open.value("Give up after") == "six_months"
      and card_status(open, "owl-hours") == "Abandoned"
    expect card_catch_up(open, "owl-hours")[0] == "Caught up by 19 Oct 2027 on its own"
    expect tray_rows(open) == ["Caught up by 19 Oct 2027", "66 h to hear"]
  }

  other.type("Give up after", "Automatic")
  expect card_status(tab, "owl-hours") == "Overdue"
    and tray_rows(tab)[0] == "Caught up by 16 Dec 2027"
}

test "a show that she waits longer for is expected back at its old pace" {
  set_time_limit(120s)
  tab = open_as(choosing(["liner-notes"], minutes: 120), "/")
  wait(24h * 7)  // It has now been silent for 122 days.
  for choice in ["Automatic", "4 months"] {
    tab.type("Give up after", choice)
    expect card_status(tab, "liner-notes") == "Abandoned"
      and tray_rows(tab)[0] == "Caught up by 4 Apr 2028"
  }

  tab.type("Give up after", "6 months")
  expect card_status(tab, "liner-notes") == "Overdue"
    and tray_rows(tab)[0] == "Caught up by 24 Oct 2028"
  expect tray_rows(tab)[1].ends_with(", +41 min a week")
}
