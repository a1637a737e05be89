// A test's clock starts on Monday, 1 March 2027.
import test_tabs { css, open_tab, wait }

with test_tabs

test "a card sets the real habit beside the listed one" {
  tab = open_tab("/")
  expect tab.count(css("article")) == 26
  expect tab.texts(css("#card-the-night-kitchen dd")) == ["Weekly", "Silent for 2 years"]
  expect tab.texts(css("#card-hedgerow dd")) == ["Weekly", "Monthly"]
  expect tab.texts(css("#card-paper-trail dd")) == ["Weekly", "A season at once"]
  expect tab.texts(css("#card-moon-harvest dd")) == ["Weekly", "Only trailers"]
  expect tab.texts(css("#card-station-nine .tags span"))
    == ["On a break", "Dependable", "Hear in order"]
}

test "the date moves on in a tab that's left open" {
  tab = open_tab("/")
  expect tab.is_visible("Made-up shows, as of 1 Mar 2027")
  wait(24h)
  expect tab.is_visible("Made-up shows, as of 2 Mar 2027")
}
