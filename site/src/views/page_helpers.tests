// What the page tests share.
import json
import test_tabs { BrowserTab, open_tab }
import ../rules/profile { Profile }

// Opens the page for this listener, who is usually made by `choosing`. A test of a control uses the
// control instead, and a test of the saved form writes out its JSON.
pub fn open_as(profile: Profile, address: Str) -> BrowserTab {
  tab = open_tab(address)
  tab.store(:local, "profile", json.encode(profile))
  tab
}
