// What the page tests share.
import json
import test_tabs { BrowserTab, css, open_blank_tab, open_tab, wait }
import ../rules/profile { Profile }

// Opens the page for this listener, who is usually made by `choosing`. A test of a control uses the
// control instead, and a test of the saved form writes out its JSON.
pub fn open_as(profile: Profile, address: Str) -> BrowserTab {
  tab = open_tab(address)
  tab.store(:local, "profile", json.encode(profile))
  tab
}

// Moves the clock on from 1 March, before any tab is open.
pub fn start_after(days: Int) {
  // The page's clock moves twice as far if a test waits before it has ever opened a tab.
  open_blank_tab().close()
  wait(24h * days)
}

pub fn card_status(tab: BrowserTab, id: Str) -> Text { tab.texts(css("#card-{id} .tags span"))[0] }

pub fn card_catch_up(tab: BrowserTab, id: Str) -> List<Text> {
  tab.texts(css("#card-{id} .catch-up > *"))
}

pub fn tray_names(tab: BrowserTab) -> List<Text> { tab.texts(css(".pick b")) }

pub fn tray_dates(tab: BrowserTab) -> List<Text> { tab.texts(css(".pick .when")) }

// Each row's date, followed by its backlog and pace.
pub fn tray_rows(tab: BrowserTab) -> List<Text> { tab.texts(css(".pick .when, .pick small")) }
