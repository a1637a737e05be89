import test_tabs { BrowserTab, css, open_tab, wait }
import ../rules/helpers { choosing, lighthouse }
import ./page_helpers { open_as }

with test_tabs

fn verdict(tab: BrowserTab) -> List<Text> { tab.texts(css(".judgment h2, .judgment p")) }

fn last_spell(tab: BrowserTab) -> Text {
  tab.attribute(css("#year-2027 .ribbon span:last-of-type"), "data-tip") else ""
}

// Its fifth season ended on 23 September 2026. Reruns follow every fortnight from 14 October.
test "a show on its usual break is expected back" {
  tab = open_tab("/")
  tab.click("Tide Tables")
  expect verdict(tab) == [
    "On a break",
    "Nothing new for 5 months, and its usual break is 6 months. Expect it back around 31 Mar 2027.",
    "The feed was updated 12 days ago, but only with 10 reruns. That's no sign of life.",
  ]
  expect tab.texts(css(".gauge small"))
    == ["to 2 weeks", "to 6 months", "to 10 months", "after that"]
  expect tab.texts(css(".gauge [aria-current] b")) == ["On a break"]

  // Its 159 days of silence are 79% of the way from 14 to 196.
  expect tab.attribute(css(".gauge i"), "style")?.contains("79%") == true
  expect tab.texts(css(".findings dd")) == [
    "Weekly, in seasons",
    "12 of the last 12 waits came close to 7 days.",
    "5 seasons",
    "A break usually lasts 6 months.",
    "Start anywhere",
    "No title is a numbered part or chapter.",
    "130 episodes",
    "That leaves out 58 reruns and 5 trailers.",
  ]
}

test "promos don't keep an unfinished story alive" {
  tab = open_tab("/shows/the-vanishing-of-ada-voss")
  expect verdict(tab) == [
    "Abandoned",
    "Nothing new for 2.1 years, with no series finale. The longest silence it ever came back from was 2 weeks.",
    "The feed was updated 10 weeks ago, but only with 10 trailers. That's no sign of life.",
  ]
  expect tab.is_visible("10 of 10 titles are numbered parts of one story.")
}

test "an overdue show is told when it would be given up on" {
  tab = open_tab("/shows/liner-notes")  // Its last episode was on 6 November, 115 days ago.
  expect verdict(tab)[1]
    == "Nothing new for 16 weeks, which is longer than usual. We'd call it abandoned after 6 Mar 2027."
}

test "a show with only trailers has no findings, and can't be put in the tray" {
  tab = open_tab("/shows/moon-harvest")
  expect verdict(tab)[..2] == ["No episodes yet", "It has never released a real episode."]
  expect tab.count(css(".findings dd, .dossier button[aria-label^=Add]")) == 0
}

test "a wrong address leads back to the directory" {
  tab = open_tab(each("/shows/nothing", "/nowhere"))
  tab.click("See all the shows")
  expect tab.address() == "/"
}

// The last episode was on 30 June 2026, and its one break, in 2024, lasted 217 days.
test "rewinding shows what was known on an earlier day" {
  tab = open_tab("/shows/owl-hours")
  expect verdict(tab)[0] == "Overdue" and tab.is_disabled("Today")
  tab.type("Rewind", "-24")
  expect verdict(tab) == [
    "On a break on 5 Feb 2027",
    "Nothing new for 7 months, and its usual break is 7 months. It's due back any day.",
  ]
  tab.type("Rewind", "-950")  // It had never had a break then.
  expect verdict(tab)[0] == "Overdue on 24 Jul 2024" and tab.is_visible("66 episodes")
  expect tab.attribute(css("#year-2025 path.episode"), "d") == ""
  tab.click("Today")
  expect verdict(tab)[0] == "Overdue" and tab.is_visible("162 episodes")
  expect tab.attribute(css("#year-2025 path.episode"), "d")?.starts_with("M6 36v") == true
}

test "rewinding counts only the reruns that were out by then, and keeps the whole line" {
  tab = open_tab("/shows/tide-tables")
  spells = tab.count(css(".ribbon span"))
  tab.type("Rewind", "-123")  // That's 29 October, the day after the second rerun.
  expect verdict(tab)[2]
    == "The feed was updated yesterday, but only with 2 reruns. That's no sign of life."
  expect spells > 0 and tab.count(css(".ribbon span")) == spells
}

test "the line under a year gives each verdict its dates" {
  tab = open_tab("/shows/owl-hours")
  expect [1, 2, 3].map(
    n => tab.attribute(css("#year-2024 .ribbon span:nth-child({n})"), "data-tip") else ""
  )
    == [
      "Releasing: 1 Nov 2022 to 13 Feb 2024",
      "Overdue: 14 Feb 2024 to 2 Sep 2024",
      "Releasing: 3 Sep 2024 to 14 Jul 2026",
    ]

  // The break runs from 31 January, which is 30 days into the year, for 216 days.
  expect tab.attribute(css("#year-2024 rect.break"), "x") == "30"
  expect tab.attribute(css("#year-2024 rect.break"), "width") == "216"
}

test "going back keeps the directory's filters" {
  tab = open_tab("/?shelf=finished")
  tab.click("Ten Cities")
  tab.click("← Back to the shows")
  expect tab.count(css("article")) == 3
}

test "episodes that she has heard come off her backlog, here and in the tray" {
  tab = open_tab("/shows/the-lighthouse-tapes")
  tab.click("Add The Lighthouse Tapes")
  tab.type("Already heard", "31")
  tab.reload()
  expect tab.has_text(css("#next-up"), "Chapter 32: ")
  expect tab.has_text(css(".catch-up"), "1 episode, ")
  tab.type("Already heard", "32")
  expect tab.texts(css(".catch-up b, .pick .when")) == ["You're caught up", "You're caught up"]
  expect tab.is_visible("You've heard them all.") and tab.count(css(".burndown")) == 0
}

test "the feed's table says why a release didn't count" {
  tab = open_tab("/shows/the-night-kitchen")
  expect tab.texts(css("tbody tr:first-child td"))[3] == "Rerun · same title and length as before"
  tab.type(css(".releases input[type=search]"), "trailer")
  wait(1s)
  expect tab.texts(css("tbody td"))
    == ["Trailer", "28 Aug 2021", "2", "Trailer · its title says so"]
}

test "rewinding one show doesn't rewind the next one that she opens" {
  tab = open_tab("/shows/ferment")
  tab.click("Add Ferment")
  tab.visit("/shows/owl-hours")
  tab.type("Rewind", "-950")
  tab.click(css(".pick a"))
  expect tab.texts(css("h1, .judgment h2")) == ["Ferment", "Releasing"]
}

test "a part that she has heard counts until she moves the slider" {
  var profile = choosing([], heard: [(lighthouse, 3)])
  profile.part_heard[lighthouse] = 23
  tab = open_as(profile, "/shows/the-lighthouse-tapes")
  expect tab.has_text(css("#next-up"), ", from minute 23")
  expect tab.has_text(css(".catch-up"), "29 episodes, 16 h 46 min")
  tab.type("Already heard", "4")
  tab.type("Already heard", "3")
  expect not tab.has_text(css("#next-up"), "from minute")
  expect tab.has_text(css(".catch-up"), "29 episodes, 17 h 9 min")
}

test "the sentence, the scale and the line go by her months, to the day" {
  tab = open_tab("/shows/liner-notes")
  tab.type("Give up after", "9 months")
  expect verdict(tab)[1].ends_with("We'd call it abandoned after 3 Aug 2027.")
  tab.visit("/shows/owl-hours")
  expect verdict(tab)[1].ends_with("We'd call it abandoned after 27 Mar 2027.")
  expect tab.texts(css(".gauge small"))
    == ["to 2 weeks", "to 7 months", "to 9 months", "after that"]
  tab.close()  // An open tab checks the date each minute, which makes a long wait slow.
  wait(24h * 26)

  later = open_tab("/shows/owl-hours")
  expect verdict(later)[0] == "Overdue"
  expect last_spell(later) == "Overdue: 10 Feb 2027 to 27 Mar 2027"
  wait(24h)
  expect verdict(later)[0] == "Abandoned"
  expect last_spell(later) == "Abandoned: 28 Mar 2027 to 28 Mar 2027"
}

test "rewinding goes by her months, and follows a change at once" {
  tab = open_tab("/shows/the-night-kitchen")
  tab.type("Give up after", "12 months")
  expect verdict(tab)[0] == "Abandoned"
  expect last_spell(tab) == "Abandoned: 9 Mar 2026 to 1 Mar 2027"
  tab.type("Rewind", "-357")
  expect verdict(tab)[0] == "Abandoned on 9 Mar 2026"
  tab.type("Rewind", "-358")
  expect verdict(tab)[0] == "Overdue on 8 Mar 2026"
  tab.type("Give up after", "Automatic")
  expect verdict(tab)[0] == "Abandoned on 8 Mar 2026"
  expect last_spell(tab) == "Abandoned: 12 Jul 2025 to 1 Mar 2027"
}

test "a show stays finished, or with no episodes, whatever she chooses" {
  tab = open_tab("/shows/the-lighthouse-tapes")
  tab.type("Give up after", each("4 months", "12 months"))
  expect verdict(tab)[0] == "Finished"
  tab.visit("/shows/moon-harvest")
  expect verdict(tab)[0] == "No episodes yet"
}

// Its one break lasted 217 days, and it has been silent for as long by 2 February.
test "at 6 months, a show with a longer usual break is given up on just after that" {
  tab = open_tab("/shows/owl-hours")
  tab.type("Give up after", "6 months")
  expect tab.texts(css(".gauge :is(b, small)"))
    == ["Releasing", "to 2 weeks", "On a break", "to 7 months", "Abandoned", "after that"]
  expect last_spell(tab) == "Abandoned: 3 Feb 2027 to 1 Mar 2027"
  tab.type("Rewind", "-27")
  expect verdict(tab)[0] == "On a break on 2 Feb 2027"
  tab.type("Rewind", "-911")  // That's the end of the break itself.
  expect verdict(tab)[0] == "Overdue on 1 Sep 2024"
}

// Its first season ended on 20 April 2021.
test "a first season isn't said to get a year that her months cut short" {
  tab = open_tab("/shows/salt-and-empire")
  tab.type("Rewind", "-2099")
  start = "Nothing new for 6 weeks, but its first season ended with a finale"
  expect verdict(tab)[..2] == ["On a break on 1 Jun 2021", "{start}, so we give it a year."]
  tab.type("Give up after", "12 months")
  expect verdict(tab)[1] == "{start}. We'd call it abandoned after 15 Apr 2022."
}
