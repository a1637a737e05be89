import test_tabs { BrowserTab, css, open_tab, wait }
import ../rules/helpers { choosing, lighthouse }
import ./page_helpers { open_as }

with test_tabs

const three: List<Str> = [lighthouse, "eighty-suppers", "small-wonders"]

fn dates(tab: BrowserTab) -> List<Text> { tab.texts(css(".pick .when")) }

fn chosen(tab: BrowserTab) -> List<Text> { tab.texts(css(".pick b")) }

fn place(number: Int) -> Text { css(".tray li:nth-child({number})") }

fn outlines(tab: BrowserTab) -> List<Text?> {
  [1, 2].map(n => tab.attribute(css(".burndown polygon:nth-of-type({n})"), "points"))
}

// Small Wonders has 4,798 minutes and adds 23 a week. The Lighthouse Tapes has 1,126, and is over.
test "two shows get dates that follow their order and her approach" {
  tab = open_tab("/")
  tab.click("Add Small Wonders")
  tab.click("Add The Lighthouse Tapes")
  expect tab.texts(css(".fit h3, .fit p"))
    == ["These fit together", "New episodes take 23 min of your 4 h. The rest goes on catching up."]
  expect tab.texts(css(".pick small")) == ["80 h to hear, +23 min a week", "18 h 46 min to hear"]

  // At 217 spare minutes a week, 4,798 take 155 days and 5,924 take 192.
  expect dates(tab) == ["Caught up by 3 Aug 2027", "Caught up by 9 Sep 2027"]
  tab.click("A bit of each")  // The short one ends after twice its length, in 73 days.
  expect dates(tab) == ["Caught up by 9 Sep 2027", "Caught up by 13 May 2027"]
  tab.click("One at a time")
  tab.focus(css(".tray li:last-child [aria-label]:not(.ghost)"))
  for key in ["space", "up", "space"] { tab.press(key) }
  expect chosen(tab) == ["The Lighthouse Tapes", "Small Wonders"]
  expect dates(tab) == ["Caught up by 3 Apr 2027", "Caught up by 9 Sep 2027"]
}

test "a row that's dragged with the mouse lands where it's dropped, and stays there" {
  tab = open_as(choosing(three), "/")
  tab.resize(1280, 1200)
  tab.point_at(place(3), 60.0, 20.0)
  tab.pointer_down()
  tab.point_at(place(2), 60.0, 20.0)
  tab.point_at(css(".tray ul"), 60.0, 2.0)
  tab.pointer_up()
  expect chosen(tab) == ["Small Wonders", "The Lighthouse Tapes", "Eighty Suppers"]

  // At 217 spare minutes a week, 4,798 take 155 days, 5,924 take 192 and 8,212 take 265.
  expect dates(tab)
    == ["Caught up by 3 Aug 2027", "Caught up by 9 Sep 2027", "Caught up by 21 Nov 2027"]
  tab.reload()
  expect chosen(tab) == ["Small Wonders", "The Lighthouse Tapes", "Eighty Suppers"]
}

test "on a phone, a finger drags a row to the end" {
  tab = open_as(choosing(three), "/")
  tab.resize(390, 1200)
  tab.click(css(".dock"))
  wait(1s)
  list = css("dialog .tray ul")
  tab.finger_down(css("dialog .tray li:first-child [aria-label]:not(.ghost)"), 8.0, 8.0)
  wait(1s)
  tab.finger_move(list, 60.0, tab.bounding_box(list).height - 2.0)
  tab.finger_up()
  expect tab.texts(css("dialog .pick b"))
    == ["Eighty Suppers", "Small Wonders", "The Lighthouse Tapes"]
}

test "a drop keeps what another tab changed during the drag" {
  tab = open_as(choosing(three), "/")
  other = open_tab("/")
  tab.resize(1280, 1200)
  tab.point_at(place(3), 60.0, 20.0)
  tab.pointer_down()
  tab.point_at(place(2), 60.0, 20.0)
  other.click("In tray: The Lighthouse Tapes")
  other.click("Add Ferment")
  tab.point_at(css(".tray ul"), 60.0, 2.0)
  tab.pointer_up()
  expect chosen(tab) == ["Small Wonders", "Eighty Suppers", "Ferment"]
  expect chosen(other) == chosen(tab)
}

test "a saved tray that has a show twice is refused, so the show isn't counted twice" {
  tab = open_as(choosing(["ferment"]), "/")
  tab.store(:local, "profile", `{"tray":{"ids":["ferment","hedgerow","ferment"]}}`)
  tab.reload()
  expect chosen(tab).is_empty()
}

// These add 158, 130 and 23 minutes a week.
test "shows that don't fit get no dates, and dropping the suggested one mends that" {
  tab = open_as(choosing(["dice-and-daggers", "the-green-room", "small-wonders"]), "/")
  expect tab.texts(css(".fit h3, .fit p"))
    == ["These don't fit together", "New episodes alone take 5 h 11 min a week, and you have 4 h."]
  expect dates(tab) == ["No date", "No date", "No date"]
  expect tab.count(css(".burndown")) == 0
  expect tab.attribute(css(".budget span:first-child"), "style")?.contains("50.8%") == true
  expect tab.attribute(css(".budget i"), "style")?.contains("77.2%") == true
  tab.click("Drop The Green Room, and the rest fit")
  expect tab.is_visible("These fit together") and not dates(tab).has("No date")
}

test "the suggested time gets her done within a year" {
  // 17,164 minutes over 52 weeks, and 158 more, make 488.
  tab = open_as(choosing(["dice-and-daggers"]), "/")
  tab.click("Listen 8 h 15 min a week to be done within a year")
  expect tab.value("Listening time") == "495"
  expect dates(tab) == ["Caught up by 21 Feb 2028"]  // That's 357 days, at 337 minutes a week.
}

test "no more time is suggested if she'll be done before the next season" {
  tab = open_tab("/shows/tide-tables")
  tab.click("Add Tide Tables")
  tab.type("Listening time", "15")
  tab.type("Already heard", "128")
  expect dates(tab) == ["Caught up by 28 Mar 2027"] and tab.count(css(".fit button")) == 0
  tab.type("Already heard", "100")
  expect tab.texts(css(".fit button")) == ["Listen 30 min a week to be done within a year"]
}

test "a second press takes a show out again" {
  tab = open_tab("/")
  tab.click("Add Ferment")
  tab.click("Add Hedgerow")
  tab.click("In tray: Ferment")
  tab.reload()
  expect chosen(tab) == ["Hedgerow"]
  tab.click("Remove Hedgerow")
  expect tab.is_visible("Add Hedgerow") and tab.count(css(".fit")) == 0
}

test "undoing an emptied tray keeps what was added meanwhile, in any tab" {
  tab = open_as(choosing(["ferment", "hedgerow"]), "/")
  other = open_tab("/")
  tab.click("Empty it")
  other.click("Add Ten Cities")
  other.click("Add Ferment")
  tab.click("Undo")
  expect chosen(other) == ["Ten Cities", "Ferment", "Hedgerow"]
}

test "a saved show that's no longer listed is passed over" {
  tab = open_tab("/")
  tab.store(:local, "profile", `{"tray":{"ids":["gone","ferment"]}}`)
  tab.reload()
  expect chosen(tab) == ["Ferment"]
}

test "the chart's layers run out on the tray's dates" {
  tab = open_as(choosing(["small-wonders", lighthouse]), "/")
  expect tab.texts(css(".burndown b, .burndown span"))
    == ["99 h to hear", "today", "all heard in 6 months"]

  // Small Wonders is 81% of the minutes, and takes 155 of the 192 days.
  expect outlines(tab) == [some("0,100 0,0 100,100"), some("0,100 0,19 80.7,100")]
  tab.click("A bit of each")  // On day 73, 3,672 of the 5,924 minutes are left.
  expect outlines(tab) == [some("0,100 0,0 38,38 100,100"), some("0,100 0,81 38,100")]
}

test "a faster speed can make the same shows fit" {
  tab = open_as(choosing(["dice-and-daggers", "the-green-room", "small-wonders"]), "/")
  tab.click("1.5×")  // Their 311 minutes now take 208.
  expect tab.texts(css(".fit h3, .fit p")) == [
    "These fit together",
    "New episodes take 3 h 28 min of your 4 h. The rest goes on catching up.",
  ]
}

test "a finished show that she has heard doesn't wait for the shows above it" {
  tab = open_as(choosing(["small-wonders", "ten-cities"]), "/")
  tab.visit("/shows/ten-cities")
  tab.type("Already heard", "20")
  expect dates(tab) == ["Caught up by 3 Aug 2027", "You're caught up"]
  expect tab.texts(css(".burndown b, .burndown span"))
    == ["80 h to hear", "today", "all heard in 5 months"]
}

test "a show between seasons holds up no row, though its pace still decides whether they fit" {
  heard = [("paper-trail", 35), ("small-wonders", 216)]
  tab = open_as(choosing(["paper-trail", "small-wonders"], minutes: 30, heard: heard), "/")
  expect dates(tab) == ["Caught up by 12 Mar 2027", "Caught up by 8 May 2027"]
  tab.type("Listening time", "15")
  expect tab.is_visible("These don't fit together") and dates(tab) == ["No date", "No date"]
}

// They add 20 and 17 minutes a week, and she hears 37 and a half.
test "shows don't fit by a fraction of a minute that the plan never gives her" {
  heard = [("ferment", 118), ("two-dads-no-plan", 55)]
  tab = open_as(choosing(["ferment", "two-dads-no-plan"], minutes: 30, heard: heard), "/plan")
  tab.click("1.25×")
  expect tab.texts(css(".fit h3, .fit p"))
    == ["These don't fit together", "New episodes alone take 30 min a week, and you have 30 min."]
  expect dates(tab) == ["No date", "No date"]
  expect tab.has_text(css(".plan .alert"), "You'll fall behind.")
}

test "a date goes by her week in whole minutes" {
  tab = open_as(choosing([lighthouse]), "/")
  tab.type("Listening time", "15")
  tab.click("1.25×")  // At 18 minutes a week, 1,126 take 438 days.
  expect dates(tab) == ["Caught up by 12 May 2028"]
}
