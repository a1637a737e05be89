import test_tabs { BrowserTab, css, open_tab, wait }
import ../catalog/catalog { shows_on }
import ../rules/helpers { choosing, lighthouse, march_1 }
import ../rules/listener { Approach }
import ./page_helpers { open_as, start_after, tray_dates, tray_rows }

with test_tabs

const lighthouse_name = "The Lighthouse Tapes"

// These are its lines in the first week, at two hours.
const four: List<Text> = ["27 min", "29 min", "41 min", "23 min"]

fn texts(tab: BrowserTab, week: Int, selector: Str) -> List<Text> {
  tab.texts(css("#week-{week} {selector}"))
}

// The shows' names, each followed by the minutes of its lines.
fn outline(tab: BrowserTab, week: Int) -> Text { texts(tab, week, ":is(h3, .minutes)").join(", ") }

fn totals(tab: BrowserTab, week: Int) -> List<Text> { texts(tab, week, "footer > *") }

// The minutes that each show gets in a week.
fn shares(tab: BrowserTab, week: Int) -> List<Int> {
  List.filled_by(tab.count(css("#week-{week} > div")), i => {
    lines = texts(tab, week, "> div:nth-of-type({i + 1}) .minutes")
    lines.sum(it => it.cut(' ').0.to_int() else panic("a line starts with its minutes"))
  })
}

fn box(number: Int) -> Text { css("#week-1 li:nth-child({number}) input") }

fn crossed_out(tab: BrowserTab) -> List<Text> {
  expect tab.count(css(".plan input:checked")) == tab.count(css(".ticked"))
  tab.texts(css(".ticked .minutes"))
}

test "the tray links to eight weeks of titles and minutes" {
  tab = open_tab("/")
  tab.click("Add {lighthouse_name}")
  tab.type("Listening time", "120")
  tab.click("Your plan")
  expect tab.count(css(".plan section")) == 8 and tab.count(css(".plan .alert")) == 0
  expect texts(tab, 1, "header > *") == ["This week", "Mon 1 Mar 2027 to Sun 7 Mar 2027"]
  expect texts(tab, 8, "header > *") == ["In 7 weeks", "Mon 19 Apr 2027 to Sun 25 Apr 2027"]
  expect texts(tab, 1, ".title").map(it => it[..10])
    == ["Chapter 1:", "Chapter 2:", "Chapter 3:", "Chapter 4:"]
  expect outline(tab, 1) == "{lighthouse_name}, 27 min, 29 min, 41 min, 23 min"
  expect texts(tab, 1, "small") == ["Play the first 23 of 42 min"]
  expect totals(tab, 1) == ["120 min in all", "1,006 min still waiting"]
  expect outline(tab, 2) == "{lighthouse_name}, 19 min, 36 min, 42 min, 23 min"
  expect texts(tab, 2, "small")[0] == "Play the last 19 of 42 min, from minute 23"
  tab.click("1.5×")
  expect tab.has_text(css(".plan hgroup"), "You have time for 180 min of audio a week.")
  expect outline(tab, 1) == "{lighthouse_name}, 27 min, 29 min, 41 min, 42 min, 36 min, 5 min"
}

// This is README.md's example. The day is Friday 31 December 2027.
test "a finished show's plan is the same on a later day, in a week that spans New Year" {
  start_after(305)
  tab = open_tab("/")
  tab.type("Listening time", "120")
  tab.click("Add {lighthouse_name}")
  expect tab.is_visible("This fits your week")
  tab.click("Your plan")
  expect texts(tab, 1, "header > *") == ["This week", "Mon 27 Dec 2027 to Sun 2 Jan 2028"]
  expect texts(tab, 1, ".title").map(it => it[..10])
    == ["Chapter 1:", "Chapter 2:", "Chapter 3:", "Chapter 4:"]
  expect outline(tab, 1) == "{lighthouse_name}, 27 min, 29 min, 41 min, 23 min"
  expect texts(tab, 1, "small") == ["Play the first 23 of 42 min"]
  expect totals(tab, 1) == ["120 min in all", "1,006 min still waiting"]
}

test "expected minutes are one line, with no title" {
  tab = open_as(choosing(["salt-and-empire", lighthouse], minutes: 120), "/shows/salt-and-empire")
  tab.type("Already heard", "76")
  tab.click("Your plan")
  expect outline(tab, 1) == "Salt & Empire, 59 min, 37 min, {lighthouse_name}, 24 min"
  expect texts(tab, 1, ".title").map(it => it.cut(':').0) == ["S7 E5", "Chapter 1"]
  expect texts(tab, 1, ".expected > *") == ["Expected, but not out yet", "37 min"]
  expect outline(tab, 2) == "Salt & Empire, 41 min, {lighthouse_name}, 3 min, 29 min, 41 min, 6 min"
  expect texts(tab, 8, "h3") == [lighthouse_name]
}

test "the plan follows her approach" {
  tab = open_as(choosing(["small-wonders", lighthouse], minutes: 120), "/plan")
  expect texts(tab, 1, "h3") == ["Small Wonders"]
  tab.click("A bit of each")
  expect outline(tab, 1)
    == "Small Wonders, 17 min, 23 min, 26 min, 5 min, {lighthouse_name}, 27 min, 22 min"
}

test "a tray that doesn't fit gets a plan, which says that she'll fall behind" {
  tab = open_as(choosing(["dice-and-daggers"], minutes: 60), "/plan")
  expect tab.has_text(css(".plan .alert"), "You'll fall behind.")
  expect texts(tab, 2, "small") == ["Play minutes 60 to 120 of 169"]
  expect outline(tab, 3) == "Dice & Daggers, 49 min, 11 min"
}

test "an empty week says so" {
  tab = open_as(choosing(["second-breakfast"], minutes: 240), "/shows/second-breakfast")
  tab.type("Already heard", "561")
  tab.click("Your plan")
  expect texts(tab, 1, "p") == ["Nothing in your tray is waiting, so this is a week off."]
  expect totals(tab, 1) == ["0 min in all", "0 min still waiting"]
  expect tab.count(css(".free")) == 1 and outline(tab, 2) == "Second Breakfast, 240 min"
  expect totals(tab, 8) == ["240 min in all", "728 min still waiting"]
  expect tab.has_text(css(".plan .alert"), "You'll fall behind.")
}

test "the plan expects minutes of an overdue show, and none once she gives up on it" {
  tab = open_as(choosing(["owl-hours"], minutes: 120), "/shows/owl-hours")
  tab.type("Already heard", "162")
  tab.click("Your plan")
  tab.type("Give up after", "12 months")
  expect outline(tab, 1) == "" and tab.count(css(".free")) == 1
  expect tab.texts(css(".expected .minutes")) == List<Text>.filled(7, "24 min")
  tab.type("Give up after", "6 months")
  expect tab.count(css(".free")) == 8 and tab.count(css(".plan li")) == 0
}

test "an empty tray says so" {
  tab = open_as(choosing([], minutes: 120), "/plan")
  expect tab.has_text(css(".plan .empty"), "Your tray is empty.")
  expect tab.count(css(".plan section")) == 0
  tab.click("Choose some shows")
  expect tab.address() == "/"
}

test "on a phone, the sheet's link shows the plan, even if it's already open" {
  profile = choosing(["the-vanishing-of-ada-voss", "salt-and-empire"], minutes: 1200)
  tab = open_as(profile, each("/", "/plan"))
  tab.resize(340, 700)
  tab.click(css(".dock"))
  tab.click(css("dialog a", text: "Your plan"))
  expect tab.address() == "/plan" and tab.count(css("dialog")) == 0
  expect not tab.overflows_horizontally(css("html"))
}

test "ticking a part ticks the lines before it, and counts everywhere" {
  tab = open_as(choosing([lighthouse], minutes: 120), "/plan")
  other = open_tab("/")
  before = tab.texts(css(".plan section"))
  expect tray_dates(tab) == ["Caught up by 6 May 2027"]
  tab.click(box(4))
  expect tab.is_focused(box(4))
  tab.reload()
  expect crossed_out(tab) == four and tab.texts(css(".plan section")) == before
  expect tray_rows(tab) == ["Caught up by 29 Apr 2027", "16 h 46 min to hear"]
  expect other.texts(css("#card-the-lighthouse-tapes .catch-up > *"))
    == ["Caught up by 29 Apr 2027 on its own", "8 weeks · 29 episodes, 16 h 46 min"]
  other.visit("/shows/the-lighthouse-tapes")
  expect other.is_visible("3 of 32 episodes")

  other.click("Your plan")
  other.click(box(2))
  expect crossed_out(tab) == ["27 min"] and tab.texts(css(".plan section")) == before
  expect tab.texts(css(".pick small")) == ["18 h 19 min to hear"]
}

test "only this week's episodes and parts can be ticked" {
  tab = open_as(choosing(["salt-and-empire", "ferment"], heard: [("salt-and-empire", 76)]), "/plan")
  expect tab.count(css("#week-1 .expected")) == 1 and tab.count(css("#week-2 .title")) > 0
  expect tab.count(css(".plan input")) == tab.count(css("#week-1 .title"))
}

test "a tab that's left open starts the new week on Monday" {
  set_time_limit(120s)
  tab = open_as(choosing([lighthouse], minutes: 120), "/plan")
  tab.click(box(4))
  wait(24h * 6)
  expect crossed_out(tab) == four
  wait(24h)
  expect texts(tab, 1, "header > *") == ["This week", "Mon 8 Mar 2027 to Sun 14 Mar 2027"]
  expect outline(tab, 1) == "{lighthouse_name}, 19 min, 36 min, 42 min, 23 min"
  expect crossed_out(tab).is_empty()
  tab.click(box(1))
  expect crossed_out(tab) == ["19 min"]
}

test "a removed show's ticks stay until its slider is moved" {
  tab = open_as(choosing([lighthouse], minutes: 120), "/plan")
  tab.click(box(4))
  tab.click("Remove {lighthouse_name}")
  expect tab.has_text(css(".plan .empty"), "Your tray is empty.") and crossed_out(tab) == four

  other = open_tab("/")
  other.click("Add Ferment")
  tab.type("Listening time", "180")
  expect outline(tab, 1) == "Ferment, 33 min, 27 min, {lighthouse_name}, {four.join(", ")}"
  tab.type("Listening time", "60")
  expect texts(tab, 1, "h3") == [lighthouse_name] and crossed_out(tab) == four
  expect outline(tab, 2) == "Ferment, 33 min, 27 min"

  other.visit("/shows/the-lighthouse-tapes")
  other.type("Already heard", "0")
  expect other.has_text(css(".catch-up"), "32 episodes, 18 h 46 min")
  expect outline(tab, 1) == "Ferment, 33 min, 27 min" and crossed_out(tab).is_empty()
}

test "removed shows' ticks come last, in the directory's order, and leave nothing waiting" {
  ids = ["ten-cities", lighthouse, "ferment"]
  tab = open_as(choosing(ids, minutes: 120, approach: :together), "/plan")
  expect shares(tab, 1) == [33, 34, 53]
  for row in 1..=2 {
    tab.click(css("#week-1 > div:nth-of-type({row}) li:last-child input"))
  }

  tab.click("Remove Ten Cities")
  tab.click("Remove {lighthouse_name}")
  expect outline(tab, 1)
    == "Ferment, 33 min, 20 min, {lighthouse_name}, 27 min, 7 min, Ten Cities, 33 min"
  expect crossed_out(tab) == ["27 min", "7 min", "33 min"]
  expect totals(tab, 1) == ["120 min in all", "4,150 min still waiting"]
  expect texts(tab, 2, "h3") == ["Ferment"]
}

test "a ticked part of a first episode shortens the backlog, and gives no date" {
  tab = open_as(choosing(["dice-and-daggers"], minutes: 60), "/plan")
  tab.click(box(1))
  expect totals(tab, 1) == ["60 min in all", "17,104 min still waiting"]
  expect tray_rows(tab) == ["No date", "285 h to hear, +2 h 38 min a week"]
  tab.visit("/shows/dice-and-daggers")
  expect tab.is_visible("0 of 108 episodes")
}

// At 15 minutes a week, a year clears 782. With nine chapters heard she has 799 to go.
test "a ticked part can bring a show within a year" {
  tab = open_as(choosing([lighthouse], minutes: 15), "/shows/the-lighthouse-tapes")
  tab.type("Already heard", "9")
  other = open_tab("/?soon=true")
  expect other.count(css("#card-the-lighthouse-tapes")) == 0
  tab.click("Your plan")
  tab.type("Listening time", "30")
  tab.click(box(1))
  tab.type("Listening time", "15")
  expect other.count(css("#card-the-lighthouse-tapes")) == 1
}

test "a tab that hasn't noticed Monday yet keeps another's ticks" {
  set_time_limit(120s)
  tab = open_as(choosing([lighthouse], minutes: 120), "/plan")
  wait(24h * 6 + 15h - 10s)  // The clock starts at 9:00, so this is just before Sunday's midnight.
  tab.reload()
  wait(20s)
  other = open_tab("/plan")
  other.click(box(1))
  expect texts(tab, 1, "header span") == ["Mon 1 Mar 2027 to Sun 7 Mar 2027"]
  tab.click(box(1))
  expect crossed_out(other) == ["27 min", "29 min"] and crossed_out(tab) == crossed_out(other)
}

// A Poem Before Work has the most lines, with 521 episodes of about four minutes.
test "the fullest week can be ticked, with every show in the tray" {
  approach = each(Approach.all)
  var profile = choosing(["a-poem-before-work"], minutes: 1200, speed: 200, approach: approach)
  for show in shows_on(march_1) { profile.tray.add(show.id) }

  tab = open_as(profile, "/plan")
  before = tab.texts(css(".plan section"))
  poems = tab.count(css("#week-1 > div:first-of-type input"))
  tab.click(css("#week-1 > div:first-of-type li:last-child input"))
  tab.reload()
  expect tab.count(css(".ticked")) == poems and tab.texts(css(".plan section")) == before
  expect tab.texts(css(".plan footer b")) == List<Text>.filled(8, "2,400 min in all")
}

test "the plan survives random use" {
  set_time_limit(120s)
  profile = choosing(["salt-and-empire", "a-poem-before-work"], minutes: 120)
  open_as(profile, "/plan").run_random_steps(30)
}

test "a bit of each keeps up with a season, whether its episode is out or still to come" {
  (ids, heard) = (["salt-and-empire", "dice-and-daggers", "deep-field"], [("salt-and-empire", 76)])
  tab = open_as(choosing(ids, minutes: 240, approach: :together, heard: heard), "/plan")
  expect shares(tab, 1) == [52, 173, 15] and shares(tab, 2) == [55, 171, 14]
  expect tray_dates(tab)[0] == "Caught up by 4 Apr 2027"
  tab.close()
  wait(48h)
  expect shares(open_tab("/plan"), 1) == [54, 172, 14]
}

// Station Nine's Chapter 51, of 40 minutes, comes out on Monday 27 September 2027, in 210 days.
test "a bit of each counts an episode as new from its Monday to that Sunday, and no longer" {
  (days, expected) = each((210, [40, 20]), (216, [40, 20]), (217, [30, 30]))
  start_after(days)
  (ids, heard) = (["station-nine", "deep-field"], [("station-nine", 50)])
  tab = open_as(choosing(ids, minutes: 60, approach: :together, heard: heard), "/plan")
  expect shares(tab, 1) == expected
}

// The day is Monday 6 September 2027, and Paper Trail's next season is due in the fifth week.
test "a bit of each gives a whole season its week first, and then shares what's left of it evenly" {
  start_after(189)
  (ids, heard) = (["paper-trail", "deep-field"], [("paper-trail", 36)])
  tab = open_as(choosing(ids, minutes: 120, approach: :together, heard: heard), "/plan")
  expect tray_dates(tab)[0] == "You're caught up"
  for week in [1, 2, 3, 4, 8] {
    expect texts(tab, week, "h3") == ["Deep Field"] and shares(tab, week) == [120]
  }

  expect texts(tab, 5, "header span") == ["Mon 4 Oct 2027 to Sun 10 Oct 2027"]
  expect outline(tab, 5) == "Paper Trail, 120 min"
  expect texts(tab, 5, ".expected .minutes") == ["120 min"]
  expect shares(tab, 6) == [60, 60] and shares(tab, 7) == [55, 65]
}

test "a bit of each sets no time aside for a show that's between seasons" {
  (ids, heard) = (["dice-and-daggers", "tide-tables"], [("tide-tables", 125)])
  tab = open_as(choosing(ids, minutes: 195, approach: :together, heard: heard), "/plan")
  for week in 1..=4 { expect shares(tab, week) == [176, 19] }
  expect shares(tab, 5) == [165, 30]
  expect tray_dates(tab)[1] == "Caught up by 28 Jun 2027"
}

test "an odd minute goes to the show that's nearest its end, whatever she ticks" {
  (ids, heard) = (["dice-and-daggers", "ferment", lighthouse], [(lighthouse, 31)])
  tab = open_as(choosing(ids, minutes: 180, approach: :together, heard: heard), "/plan")
  for row in 0..=3 {
    if row > 0 { tab.click(css("#week-1 > div:nth-of-type({row}) input")) }
    expect tab.count(css(".ticked")) == row
    for week in 1..=8 { expect shares(tab, week) == [158, 21, 1] }
  }
}
