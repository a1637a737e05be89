import ./helpers { SeasonSize, Seasons, episodes_on, run }

fn rhythm_on(days: [Int]) -> Rhythm { rhythm_of(episodes_on(days)) }

fn pace_on(days: [Int]) -> Int { rhythm_on(days).pace(episodes_on(days)) }

test "a weekly show that misses a week has no seasons" {
  rhythm = rhythm_on(run(0, 10) + run(77, 5))
  expect rhythm.beat == Beat { usual: 7, longest: 14, on_time: 11, out_of: 12 }
  expect rhythm.breaks.is_empty() and rhythm.usual_break is none
}

test "the usual break is the middle one, and breaks don't spoil the beat" {
  rhythm = rhythm_on(run(0, 6) + run(95, 6) + run(200, 6) + run(635, 6))
  expect rhythm.breaks.map(gap => gap.days()) == [60, 70, 400]
  expect rhythm.usual_break == 70
  expect rhythm.beat == Beat { usual: 7, longest: 7, on_time: 12, out_of: 12 }
  expect not rhythm.has_even_breaks()
}

test "every rest between like seasons is found, if it stands out" (show: Seasons) {
  rhythm = rhythm_of(show.releases())
  expected = if show.has_clear_breaks() { List.filled(show.count - 1, Int(show.rest)) } else { [] }
  expect rhythm.breaks.map(gap => gap.days()) == expected
  expect rhythm.usual_break == expected.first()
}

// Returns the usual break of a steady show that has one longer wait in the middle.
fn break_in(apart: Int, wait: Int) -> Int? {
  rhythm_on(run(0, 8, apart: apart) + run(7 * apart + wait, 8, apart: apart)).usual_break
}

test break_in {
  1, 20   => none
  1, 21   => 21
  14, 41  => none
  14, 42  => 42
  50, 99  => none
  50, 100 => 100
}

test "a break is known as soon as the show is back from it" {
  expect rhythm_on(run(0, 8) + [49 + 30]).usual_break == 30
}

test "a missed week beside a break doesn't hide it" {
  expect rhythm_on(run(0, 8) + [79] + run(93, 8)).usual_break == 30
  expect rhythm_on(run(0, 8) + [63] + run(93, 8)).usual_break == 30
}

test "a wait is on time within a fifth of the usual one, or two days" {
  expect rhythm_on(run(0, 5, apart: 30) + [156, 193]).beat?.on_time == 5  // 36 is, and 37 isn't.
  expect rhythm_on(run(0, 5) + [37, 47]).beat?.on_time == 5               // 9 is, and 10 isn't.
}

fn are_even(breaks: [Int]) -> Bool {
  var days: List<Int> = [0]
  for length in breaks { days.push(days[days.size - 1] + length) }

  rhythm_on(days).has_even_breaks()
}

test "breaks are even if the last three are within a third of the usual one" {
  expect are_even([200, 150, 150]) and not are_even([201, 150, 150])
  expect are_even([400, 150, 150, 150])
}

test "the longest gap is between neighbors" {
  expect longest_gap(episodes_on([0, 7, 407, 467])) == 400 and longest_gap([]) == 0
}

test "a change of schedule is followed, and makes no seasons" {
  slowed = rhythm_on(run(0, 40) + run(301, 10, apart: 28))
  expect slowed.beat?.usual == 28 and slowed.breaks.is_empty()
  quickened = rhythm_on(run(0, 10, apart: 28) + run(280, 40))
  expect quickened.beat?.usual == 7 and quickened.breaks.is_empty()
}

test "the long gaps of an erratic show aren't breaks" {
  rhythm = rhythm_on([0, 3, 25, 34, 50, 130, 135, 170, 182, 204, 290])
  expect rhythm.breaks.is_empty() and rhythm.beat?.is_steady() == false
}

test "a show that releases a season at once has breaks but no beat" {
  days = run(0, 6, apart: 0) + run(364, 6, apart: 0)
  expect rhythm_on(days).beat is none and rhythm_on(days).usual_break == 364
  expect pace_on(days) == 5  // That's 240 minutes in 52 weeks.
}

test "the pace is the same for a young weekly show as for an old one" {
  expect pace_on(run(0, each(1, 3, 26, 200))) == 40
  expect pace_on([]) == 0
}

test "a seasonal show's pace counts its breaks, wherever it is in a season" {
  expect pace_on(run(0, 13) + run(364, 13) + run(728, each(1, 7, 13))) == 10
}

test "the pace is right when seasons or episodes don't divide into a year" {
  expect pace_on(run(0, 8) + run(224, 8) + run(448, each(1, 4, 8))) == 10  // 320 in 32 weeks
  expect pace_on(run(0, 20, apart: 56)) == 5
}

test "the pace follows a show that has sped up, once its rhythm has" {
  expect pace_on(run(0, 50) + run(344, each(12, 30, 90), apart: 1)) == 280
  expect pace_on(run(0, 20, apart: 28) + run(539, each(12, 20, 26))) == 40
  expect pace_on(run(0, 20, apart: 14) + run(273, each(12, 20, 26))) == 40
}

// Until then, 7 daily episodes and 25 weekly ones make 1,280 minutes in 26 weeks.
test "a burst of fewer than eight waits is averaged with what came before" {
  expect pace_on(run(0, 50) + run(344, 7, apart: 1)) == 50
  expect pace_on(run(0, 50) + run(344, each(8, 11), apart: 1)) == 280
}

// Four fortnights leave 22 episodes in 26 weeks.
test "a few missed weeks in a row aren't a slower schedule" {
  expect pace_on(run(0, 30) + run(217, 4, apart: 14) + run(266, 8)) == 34
  expect pace_on(run(0, 30) + run(217, 5, apart: 14) + run(280, 8)) == 40
}

test "a show that has gone a year without a break isn't averaged over an old one" {
  expect pace_on(run(0, 40) + run(1000, 53)) == 15  // That's 2,120 minutes in 1,000 days.
  expect pace_on(run(0, 40) + run(1000, each(54, 90))) == 40
  expect pace_on([0] + run(1000, each(54, 90))) == 40
  expect pace_on([0, 200] + run(1200, each(54, 90))) == 40
}

test "a run is no season if it lasted over a year, or has far outlasted the one before" {
  expect pace_on(run(0, 53) + run(728, 10)) == 21  // That's 53 episodes in 104 weeks.
  expect pace_on(run(0, 54) + run(728, 10)) == 40
  expect pace_on(run(0, 5) + run(364, 13)) == 10  // Four weeks allow the next season twelve.
  expect pace_on(run(0, 5) + run(364, 14)) == 40
}

type Apart = Int where 1 <= it <= 400
type Count = Int where 2 <= it <= 200

test "a steady show's pace is one episode for each wait" (count: Count, apart: Apart) {
  expect pace_on(run(0, count, apart: apart)) == (40 * 7).ceil_div(apart)
}

test "a seasonal show's pace is one season for each cycle" (show: Seasons, to_come: SeasonSize) {
  if not show.has_clear_breaks() or show.apart == 0 { return }
  all = show.releases()
  aired = all[..all.size - to_come % show.size]
  expect rhythm_of(aired).pace(aired) == (40 * show.size * 7).ceil_div(show.cycle())
}

test "a show that paused once isn't paced as if it always will" {
  expect pace_on([0] + run(300, 20)) == 40         // A pilot, and then a weekly show.
  expect pace_on(run(0, 66) + run(672, 20)) == 40  // These are the dates of Owl Hours.
  expect pace_on(run(0, 150) + run(1064, 8) + run(1114, 90, apart: 1)) == 280
}

type Quick = Int where 1 <= it <= 10
type Slower = Int where 3 <= it <= 20
type Since = Int where 1 <= it <= 17

// `lapse` is the one wait, if it has come yet, in which the show fell back to its old schedule.
test "a slower past is dropped with its rhythm" (
  apart: Quick,
  extra: Slower,
  count: Since,
  lapse: Since?,
) {
  slow = min(20, apart + extra)  // Three weeks could be a break.
  var days = run(0, 30, apart: slow)
  for at in 0..count {
    days.push(days[days.size - 1] + if at == lapse { slow } else { apart })
  }

  beat = rhythm_on(days).beat else panic("it has waits")
  if not beat.is_steady() or beat.usual != apart { return }
  expect pace_on(days) * (days[days.size - 1] - days[29]) >= count * 40 * 7
}
