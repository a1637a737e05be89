import test_tabs { BrowserTab, css, open_tab }

with test_tabs

const lighthouse = "The Lighthouse Tapes"

fn planning(names: [Str], minutes: Int) -> BrowserTab {
  tab = open_tab("/")
  for name in names { tab.click("Add {name}") }
  tab.type("Listening time", "{minutes}")
  tab.click("Your plan")
  tab
}

fn texts(tab: BrowserTab, week: Int, selector: Str) -> List<Text> {
  tab.texts(css("#week-{week} {selector}"))
}

// The shows' names, each followed by the minutes of its lines.
fn outline(tab: BrowserTab, week: Int) -> Text { texts(tab, week, ":is(h3, .minutes)").join(", ") }

fn totals(tab: BrowserTab, week: Int) -> List<Text> { texts(tab, week, "footer > *") }

test "the tray links to eight weeks of titles and minutes" {
  tab = planning([lighthouse], 120)
  expect tab.count(css(".plan section")) == 8 and tab.count(css(".plan .alert")) == 0
  expect texts(tab, 1, "header > *") == ["This week", "Mon 1 Mar 2027 to Sun 7 Mar 2027"]
  expect texts(tab, 8, "header > *") == ["In 7 weeks", "Mon 19 Apr 2027 to Sun 25 Apr 2027"]
  expect texts(tab, 1, ".title").map(it => it[..10])
    == ["Chapter 1:", "Chapter 2:", "Chapter 3:", "Chapter 4:"]
  expect outline(tab, 1) == "{lighthouse}, 27 min, 29 min, 41 min, 23 min"
  expect texts(tab, 1, "small") == ["Play the first 23 of 42 min"]
  expect totals(tab, 1) == ["120 min in all", "1,006 min still waiting"]
  expect outline(tab, 2) == "{lighthouse}, 19 min, 36 min, 42 min, 23 min"
  expect texts(tab, 2, "small")[0] == "Play the last 19 of 42 min, from minute 23"
  tab.click("1.5×")
  expect tab.is_visible("You have time for 180 min of audio a week.")
  expect outline(tab, 1) == "{lighthouse}, 27 min, 29 min, 41 min, 42 min, 36 min, 5 min"
}

test "expected minutes are one line, with no title" {
  tab = planning(["Salt & Empire", lighthouse], 120)
  tab.visit("/shows/salt-and-empire")
  tab.type("Already heard", "76")
  tab.click("Your plan")
  expect outline(tab, 1) == "Salt & Empire, 59 min, 37 min, {lighthouse}, 24 min"
  expect texts(tab, 1, ".title").map(it => it.cut(':').0) == ["S7 E5", "Chapter 1"]
  expect texts(tab, 1, ".expected > *") == ["Expected, but not out yet", "37 min"]
  expect outline(tab, 2) == "Salt & Empire, 41 min, {lighthouse}, 3 min, 29 min, 41 min, 6 min"
  expect texts(tab, 8, "h3") == [lighthouse]
}

test "the plan follows her approach" {
  tab = planning(["Small Wonders", lighthouse], 120)
  expect texts(tab, 1, "h3") == ["Small Wonders"]
  tab.click("A bit of each")
  expect outline(tab, 1)
    == "Small Wonders, 17 min, 23 min, 26 min, 6 min, {lighthouse}, 27 min, 21 min"
}

test "a tray that doesn't fit gets a plan, which says that she'll fall behind" {
  tab = planning(["Dice & Daggers"], 60)
  expect tab.has_text(css(".plan .alert"), "You'll fall behind.")
  expect texts(tab, 2, "small") == ["Play minutes 60 to 120 of 169"]
  expect outline(tab, 3) == "Dice & Daggers, 49 min, 11 min"
}

test "an empty week says so" {
  tab = planning(["Second Breakfast"], 240)
  tab.visit("/shows/second-breakfast")
  tab.type("Already heard", "561")
  tab.click("Your plan")
  expect texts(tab, 1, "p")
    == ["Nothing in your tray is waiting, so there's room for another show."]
  expect totals(tab, 1) == ["0 min in all", "0 min still waiting"]
  expect tab.count(css(".free")) == 1 and outline(tab, 2) == "Second Breakfast, 240 min"
  expect totals(tab, 8) == ["240 min in all", "728 min still waiting"]
  expect tab.has_text(css(".plan .alert"), "You'll fall behind.")
}

test "an empty tray says so" {
  tab = planning([], 120)
  expect tab.has_text(css(".plan .empty"), "Your tray is empty.")
  expect tab.count(css(".plan section")) == 0
  tab.click("Choose some shows")
  expect tab.address() == "/"
}

test "on a phone, the sheet's link shows the plan, even if it's already open" {
  tab = planning(["The Vanishing of Ada Voss", "Salt & Empire"], 1200)
  tab.visit(each("/", "/plan"))
  tab.resize(340, 700)
  tab.click(css(".dock"))
  tab.click(css("dialog a", text: "Your plan"))
  expect tab.address() == "/plan" and tab.count(css("dialog")) == 0
  expect not tab.overflows_horizontally(css("html"))
}
