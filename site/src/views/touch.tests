import test_tabs { BrowserTab, css, open_blank_tab, wait }

with test_tabs

// She has The Lighthouse Tapes in her tray, and has ticked all seven of this week's lines.
fn phone() -> BrowserTab {
  tab = open_blank_tab()
  tab.add_touch_screen()
  tab.resize(390, 800)
  tab.visit("/shows/the-lighthouse-tapes")
  tab.click("Add The Lighthouse Tapes")
  tab.visit("/plan")
  tab.click(css("#week-1 li:last-child input"))
  tab.visit("/shows/the-lighthouse-tapes")
  tab
}

fn open_sheet(tab: BrowserTab) {
  tab.click(css(".dock"))
  wait(1s)
}

fn swipe(tab: BrowserTab, target: Str, from: F64, across: F64, down: F64) {
  tab.finger_down(target, from, 12.0)
  tab.finger_move(target, from + across, 12.0 + down)
  tab.finger_up()
}

// All that's saved, and where each slider stands.
fn settings(tab: BrowserTab) -> List<Text?> {
  sliders = ["Rewind", "Already heard", "Listening time"].filter(it => tab.is_visible(it))
  [tab.stored(:local, "profile")] + sliders.map(it => some(tab.value(it)))
}

fn heard(tab: BrowserTab) -> List<Text> { tab.texts(css(".progress label b")) }

test "a swipe up from the track of Already heard scrolls, and keeps her place and her ticks" {
  tab = phone()
  tab.focus("Already heard")
  before = tab.bounding_box("Already heard").y
  swipe(tab, "Already heard", 220.0, 0.0, -200.0)
  expect tab.bounding_box("Already heard").y < before - 100.0
  for _ in 0..2 {
    expect tab.texts(css(".progress label b, #next-up"))
      == ["6 of 32 episodes", "Next up: Chapter 7: The Locked Wing, from minute 23"]
    tab.reload()
  }

  tab.visit("/plan")
  expect tab.count(css(".ticked")) == 7
}

test "a swipe up from the track of Listening time leaves her week" {
  tab = phone()
  open_sheet(tab)
  swipe(tab, "Listening time", 220.0, 0.0, -80.0)
  expect tab.texts(css("dialog .reading b")) == ["4 h a week"]
}

// A row's handle is left out, since a swipe from there drags the row and doesn't scroll.
test "a swipe that scrolls changes nothing, whichever control it starts on" {
  set_time_limit(120s)
  (address, part) = each(("/shows/ferment", "main"), ("/plan", "#week-1"), ("/", "dialog"))
  tab = phone()
  tab.visit("/shows/ferment")
  tab.click("Add Ferment")
  tab.visit(address)
  if part == "dialog" { open_sheet(tab) }
  frame = css(if part == "dialog" { part } else { "body" })
  controls = css("{part} :is(input, select, button, a, li):not([aria-label^=Move], table *)")
  before = settings(tab)
  for number in 0..tab.bounding_boxes(controls).size {
    tab.scroll_by(frame, 0.0, tab.bounding_boxes(controls)[number].y - 400.0)
    (box, origin) = (tab.bounding_boxes(controls)[number], tab.bounding_box(frame))
    (x, y) = (box.x - origin.x + box.width / 2.0, box.y - origin.y + box.height / 2.0)
    tab.finger_down(frame, x, y)
    tab.finger_move(frame, x, y - 60.0)
    tab.finger_up()
    expect settings(tab) == before
  }
}

// With 561 episodes, even a touch beside the middle of the thumb is a different number.
test "a swipe that scrolls moves no slider, wherever it lands and however it leans" {
  set_time_limit(120s)
  slider = each("Rewind", "Already heard", "Listening time")
  tab = phone()
  tab.visit("/shows/second-breakfast")
  if slider == "Listening time" { open_sheet(tab) }
  before = settings(tab)
  for from in [3.0, 13.0, 70.0, 150.0] {
    for (across, down) in [(0.0, 80.0), (50.0, -80.0), (-20.0, -80.0), (80.0, 80.0)] {
      tab.focus(slider)
      swipe(tab, slider, from, across, down)
      expect settings(tab) == before
    }
  }
}

test "a finger that drags a thumb sideways sets it as it goes, even if it then strays or turns back" {
  tab = phone()
  tab.finger_down("Already heard", 62.0, 12.0)
  tab.finger_move("Already heard", 220.0, 12.0)
  expect heard(tab) == ["23 of 32 episodes"]
  tab.finger_move("Already heard", 72.0, -100.0)
  tab.finger_up()
  tab.reload()
  expect heard(tab) == ["7 of 32 episodes"]

  open_sheet(tab)
  swipe(tab, "Listening time", 70.0, 150.0, 10.0)
  expect tab.texts(css("dialog .reading b")) == ["13 h 15 min a week"]
}

test "a wobble before a swipe, a tap and an interrupted touch set nothing" {
  tab = phone()
  before = settings(tab)
  tab.finger_down("Already heard", 220.0, 12.0)
  tab.finger_move("Already heard", 230.0, 12.0)
  tab.finger_move("Already heard", 230.0, -200.0)
  tab.finger_up()
  expect settings(tab) == before
  tab.tap("Already heard")
  expect settings(tab) == before
  tab.finger_down("Already heard", 220.0, 12.0)
  tab.cancel_touch()
  expect settings(tab) == before
  tab.press_in("Already heard", "right")
  expect heard(tab) == ["7 of 32 episodes"]
}

test "two fingers that scroll together set nothing, and nor does the wheel" {
  tab = phone()
  before = settings(tab)
  tab.finger_down("Already heard", 120.0, 12.0)
  tab.finger_down("Already heard", 220.0, 12.0, finger: 2)
  tab.finger_move("Already heard", 120.0, -60.0)
  tab.finger_move("Already heard", 220.0, -60.0, finger: 2)
  tab.finger_up(finger: 2)
  tab.finger_move("Already heard", 120.0, -120.0)
  tab.finger_up()
  expect settings(tab) == before
  tab.focus("Already heard")
  tab.scroll_by("Already heard", 0.0, 120.0)
  expect settings(tab) == before
}

test "the keys and the mouse still set a slider after a swipe" {
  tab = phone()
  swipe(tab, "Already heard", 220.0, 0.0, -200.0)
  tab.press_in("Already heard", "left")
  expect heard(tab) == ["5 of 32 episodes"]
  tab.point_at("Already heard", 220.0, 12.0)
  tab.pointer_down()
  expect heard(tab) == ["23 of 32 episodes"]
  tab.point_at("Already heard", 72.0, -200.0)
  expect heard(tab) == ["7 of 32 episodes"]
  tab.pointer_up()
}
