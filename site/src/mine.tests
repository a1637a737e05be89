// These are about the saved form of her profile, so they write out its JSON.
import test_tabs { css, open_tab }
import ./rules/helpers { choosing, march_1 }
import ./views/page_helpers { card_catch_up, card_status, open_as, tray_names, tray_rows }

with test_tabs

test "a profile with every field opens whole" {
  tab = open_tab("/plan")
  tab.store(
    :local,
    "profile",
    """
      \{"listener":\{"minutes_a_week":60,"speed":200},"tray":\{"ids":["the-lighthouse-tapes","ferment"]},
      "approach":"together","heard":\{"the-lighthouse-tapes":3},"part_heard":\{"the-lighthouse-tapes":23},
      "ticks":\{"monday":{march_1},"lines":\{"the-lighthouse-tapes":
      [\{"episode":3,"title":"Chapter 4","length":42,"from":0,"to":23}]}},"give_up":"six_months"}
      """,
  )
  tab.reload()
  expect tab.is_visible("At 2× speed, that's 2 h of audio a week.")
  expect tab.value("Give up after") == "six_months"
  expect tab.attribute("A bit of each", "aria-pressed") == "true"
  expect tray_names(tab) == ["The Lighthouse Tapes", "Ferment"]
  expect tab.texts(css(".pick small"))[0] == "16 h 46 min to hear"
  expect tab.texts(css(".ticked :is(.title, small)"))
    == ["Chapter 4", "Play the first 23 of 42 min"]
}

test "a profile from before there was a choice opens whole, on Automatic" {
  tab = open_tab("/")
  tab.store(
    :local,
    "profile",
    """
      \{"listener":\{"minutes_a_week":120,"speed":100},"tray":\{"ids":["owl-hours"]},
      "approach":"in_turn","heard":\{"ferment":9},"part_heard":\{},"ticks":\{"monday":0,"lines":\{}}}
      """,
  )
  tab.reload()
  expect tab.value("Give up after") == "automatic" and card_status(tab, "owl-hours") == "Overdue"
  expect tray_rows(tab)[0] == "Caught up by 16 Dec 2027"
  expect card_catch_up(tab, "ferment")[1].contains("110 episodes")
  tab.visit("/shows/owl-hours")
  expect tab.has_text(css(".judgment"), "We'd call it abandoned after 1 Jun 2027.")
}

test "a profile that was saved before there were ticks opens whole" {
  tab = open_tab("/plan")
  tab.store(
    :local,
    "profile",
    """
      \{"listener":\{"minutes_a_week":60,"speed":200},"approach":"together",
      "tray":\{"ids":["small-wonders","the-lighthouse-tapes"]},"heard":\{"small-wonders":216}}
      """,
  )
  tab.reload()
  expect tab.texts(css("#week-1 :is(h3, .minutes)"))
    == ["Small Wonders", "24 min", "The Lighthouse Tapes", "27 min", "29 min", "40 min"]
  expect tab.attribute("A bit of each", "aria-pressed") == "true"
}

test "a saved week that makes no sense gives way to the usual one" {
  tab = open_tab("/")
  tab.store(:local, "profile", `{"listener":{"minutes_a_week":0,"speed":0}}`)
  tab.reload()
  expect tab.value("Listening time") == "240"
}

test "a saved tray that has a show twice is refused, so the show isn't counted twice" {
  tab = open_as(choosing(["ferment"]), "/")
  tab.store(:local, "profile", `{"tray":{"ids":["ferment","hedgerow","ferment"]}}`)
  tab.reload()
  expect tray_names(tab).is_empty()
}

test "a saved show that's no longer listed is passed over" {
  tab = open_tab("/")
  tab.store(:local, "profile", `{"tray":{"ids":["gone","ferment"]}}`)
  tab.reload()
  expect tray_names(tab) == ["Ferment"]
}
