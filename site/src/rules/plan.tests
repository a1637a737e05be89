import ../catalog/catalog { shows_on }
import ./helpers { choosing, lighthouse, march_1 }

fn plan(profile: Profile, today: Day = march_1) -> List<Week> {
  plan_for(profile, shows_on(today), today)
}

// Gives each line as its episode's number, and the minutes that she's to play.
fn told(week: Week) -> List<Text> {
  week.blocks.map(block => {
    var said = block.queue.ticked.map(it => "✓{it.episode + 1} {it.from}-{it.to}")
    said += block.lines.map(it => "#{it.episode + 1} {it.from}-{it.to}")
    if block.expected > 0 { said.push("{block.expected} expected") }
    said.join(", ")
  })
}

// Ticks the first so many of a row's lines that are still to play.
fn tick(edit profile: Profile, row: Size, count: Size) {
  block = plan(profile)[0].blocks[row]
  profile.tick(shows_on(march_1)[block.queue.at], march_1, block.lines[..count])
}

fn backlog_of(profile: Profile) -> Int {
  shows_on(march_1).filter(it => it.id == lighthouse).sum(it => profile.load_of(it).backlog)
}

test "the weeks run from Monday, and this one has all of her time whatever the day" {
  weeks = plan(choosing([lighthouse], minutes: 120), today: march_1 + each(0, 3, 6))
  expect weeks.map(it => it.monday - march_1) == [0, 7, 14, 21, 28, 35, 42, 49]
  expect told(weeks[0]) == ["#1 0-27, #2 0-29, #3 0-41, #4 0-23"]
  expect told(weeks[1]) == ["#4 23-42, #5 0-36, #6 0-42, #7 0-23"]
  expect weeks[0].total() == 120 and weeks[0].still_waiting() == 1006
}

test "her speed multiplies her time, which is rounded down each week" {
  expect told(plan(choosing([lighthouse], minutes: 120, speed: 150))[0])
    == ["#1 0-27, #2 0-29, #3 0-41, #4 0-42, #5 0-36, #6 0-5"]
  expect plan(choosing([lighthouse], minutes: 15, speed: 125)).all(it => it.total() == 18)
}

test "a season's episodes join in the weeks that they're forecast for" {
  profile =
    choosing(["salt-and-empire", lighthouse], minutes: 120, heard: [("salt-and-empire", 76)])
  weeks = plan(profile)
  expect told(weeks[0]) == ["#77 0-59, 37 expected", "#1 0-24"]
  expect told(weeks[1]) == ["41 expected", "#1 24-27, #2 0-29, #3 0-41, #4 0-6"]
  expect weeks.map(it => it.blocks[0].expected) == [37, 41, 38, 52, 51, 39, 52, 0]

  // By Sunday, Tuesday's episode is out, and isn't expected as well.
  sunday = plan(profile, today: march_1 + 6)
  expect sunday[0].blocks[0].lines.map(it => it.episode) == [76, 77]
  expect sunday.map(it => it.blocks[0].expected)[..3] == [0, 41, 38]
}

test "a bit of each gives a show its pace and half of the rest, if it can use that" {
  var profile = choosing(["small-wonders", lighthouse], minutes: 120, approach: :together)
  expect told(plan(profile)[0]) == ["#1 0-17, #2 0-23, #3 0-26, #4 0-5", "#1 0-27, #2 0-22"]
  profile.heard["small-wonders"] = 216
  expect told(plan(profile)[0]) == ["#217 0-24", "#1 0-27, #2 0-29, #3 0-40"]
}

test "a bit of each clears a show in season by its date, which is the fifth Sunday" {
  ids = ["salt-and-empire", "dice-and-daggers", "deep-field"]
  profile = choosing(ids, minutes: 240, approach: :together, heard: [("salt-and-empire", 76)])
  expect picks_in(profile, shows_on(march_1))[0].days == 34
  fifth = plan(profile)[4].blocks[0]
  expect fifth.asked() == fifth.queue.waiting
}

test "a long episode is spread over several weeks" {
  expect plan(choosing(["dice-and-daggers"], minutes: 60))[..3].flat_map(told)
    == ["#1 0-60", "#1 60-120", "#1 120-169, #2 0-11"]
}

test "a show adds its pace from next week on, and this week's unused time is lost" {
  profile = choosing(["second-breakfast"], minutes: 240, heard: [("second-breakfast", 561)])
  weeks = plan(profile)
  expect weeks.flat_map(told) == [""] + List<Text>.filled(7, "240 expected")
  expect weeks.map(it => it.still_waiting()) == [0, 104, 208, 312, 416, 520, 624, 728]
}

test "reruns give her nothing to play" {
  profile = choosing(["the-night-kitchen"], minutes: 240, heard: [("the-night-kitchen", 174)])
  expect plan(profile).flat_map(told) == List<Text>.filled(8, "")
}

test "ticks last until Monday, when the plan starts from what she has heard" {
  var profile = choosing([lighthouse], minutes: 120)
  later = plan(profile)[1..].flat_map(told)
  tick(edit profile, 0, 4)
  expect told(plan(profile, today: march_1 + 6)[0]) == ["✓1 0-27, ✓2 0-29, ✓3 0-41, ✓4 0-23"]
  expect plan(profile)[1..].flat_map(told) == later and backlog_of(profile) == 1006
  expect plan(profile, today: march_1 + 7)[..7].flat_map(told) == later

  profile.untick(lighthouse, march_1, plan(profile)[0].blocks[0].queue.ticked[1])
  expect told(plan(profile)[0]) == ["✓1 0-27, #2 0-29, #3 0-41, #4 0-23"]
  expect backlog_of(profile) == 1099
  expect told(plan(profile, today: march_1 + 7)[0]) == ["#2 0-29, #3 0-41, #4 0-42, #5 0-8"]
}

test "a removed show's ticks come last, and use up the week until its slider is moved" {
  var profile = choosing([lighthouse], minutes: 120)
  tick(edit profile, 0, 4)
  profile.tray.remove(lighthouse)
  profile.tray.add("ferment")
  profile.listener.minutes_a_week = 180
  ticked = "✓1 0-27, ✓2 0-29, ✓3 0-41, ✓4 0-23"
  expect told(plan(profile)[0]) == ["#1 0-33, #2 0-27", ticked]
  profile.listener.minutes_a_week = 60
  expect plan(profile)[..2].flat_map(told) == ["", ticked, "#1 0-33, #2 0-27", ""]
  profile.set_heard(lighthouse, 0)
  expect told(plan(profile)[0]) == ["#1 0-33, #2 0-27"] and backlog_of(profile) == 1126
}

test "more time goes on from a ticked part, and leaves that line as it is" {
  var profile = choosing(["dice-and-daggers"], minutes: 60)
  tick(edit profile, 0, 1)
  profile.listener.minutes_a_week = 90
  expect told(plan(profile)[0]) == ["✓1 0-60, #1 60-90"]
  tick(edit profile, 0, 1)
  expect told(plan(profile)[0]) == ["✓1 0-60, ✓1 60-90"]
}

test "ticks count toward a show's share after she changes her approach" {
  var profile = choosing(["small-wonders", lighthouse], minutes: 120)
  tick(edit profile, 0, 4)
  profile.approach = :together
  expect told(plan(profile)[0]) == ["✓1 0-17, ✓2 0-23, ✓3 0-26, ✓4 0-20", "#1 0-27, #2 0-7"]
}

test "a tick or an untick from a plan that's out of date does nothing" {
  var profile = choosing([lighthouse], minutes: 120)
  block = plan(profile)[0].blocks[0]
  show = shows_on(march_1)[block.queue.at]
  tick(edit profile, 0, 1)
  before = copy profile
  profile.tick(show, march_1, block.lines)
  profile.untick(lighthouse, march_1, block.lines[1])
  profile.untick(lighthouse, march_1 + 7, block.lines[0])
  expect profile == before
}
