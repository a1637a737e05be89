import test_tabs { BrowserTab, css, open_blank_tab, wait }

with test_tabs

// She has The Lighthouse Tapes in her tray, and has ticked all seven of this week's lines.
fn phone() -> BrowserTab {
  tab = open_blank_tab()
  tab.add_touch_screen()
  tab.resize(390, 800)
  tab.visit("/shows/the-lighthouse-tapes")
  tab.click("Add The Lighthouse Tapes")
  tab.visit("/plan")
  tab.click(css("#week-1 li:last-child input"))
  tab.visit("/shows/the-lighthouse-tapes")
  tab
}

fn open_sheet(tab: BrowserTab) {
  tab.click(css(".dock"))
  wait(1s)
}

fn swipe(tab: BrowserTab, target: Str, from: F64, across: F64, down: F64) {
  tab.finger_down(target, from, 12.0)
  tab.finger_move(target, from + across, 12.0 + down)
  tab.finger_up()
}

test "a swipe up from the track of Already heard scrolls, and keeps her place and her ticks" {
  tab = phone()
  tab.focus("Already heard")
  before = tab.bounding_box("Already heard").y
  swipe(tab, "Already heard", 220.0, 0.0, -200.0)
  expect tab.bounding_box("Already heard").y < before - 100.0
  for _ in 0..2 {
    expect tab.texts(css(".progress label b, #next-up"))
      == ["6 of 32 episodes", "Next up: Chapter 7: The Locked Wing, from minute 23"]
    tab.reload()
  }

  tab.visit("/plan")
  expect tab.count(css(".ticked")) == 7
}

test "a swipe up from the track of Listening time leaves her week" {
  tab = phone()
  open_sheet(tab)
  swipe(tab, "Listening time", 220.0, 0.0, -80.0)
  expect tab.texts(css("dialog .reading b")) == ["4 h a week"]
}
