// These are about the saved form of her profile, so they write out its JSON.
import test_tabs { css, open_tab }
import ./rules/helpers { march_1 }

with test_tabs

test "a profile with every field opens whole" {
  tab = open_tab("/plan")
  tab.store(
    :local,
    "profile",
    """
      \{"listener":\{"minutes_a_week":60,"speed":200},"tray":\{"ids":["the-lighthouse-tapes","ferment"]},
      "approach":"together","heard":\{"the-lighthouse-tapes":3},"part_heard":\{"the-lighthouse-tapes":23},
      "ticks":\{"monday":{march_1},"lines":\{"the-lighthouse-tapes":
      [\{"episode":3,"title":"Chapter 4","length":42,"from":0,"to":23}]}},"give_up":"six_months"}
      """,
  )
  tab.reload()
  expect tab.is_visible("At 2× speed, that's 2 h of audio a week.")
  expect tab.value("Give up after") == "six_months"
  expect tab.attribute("A bit of each", "aria-pressed") == "true"
  expect tab.texts(css(".pick b")) == ["The Lighthouse Tapes", "Ferment"]
  expect tab.texts(css(".pick small"))[0] == "16 h 46 min to hear"
  expect tab.texts(css(".ticked :is(.title, small)"))
    == ["Chapter 4", "Play the first 23 of 42 min"]
}
