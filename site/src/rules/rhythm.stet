// Finds a show's rhythm and its seasons in the gaps between its episodes.
import ./feed { Day, Release, is_by_date }
import ./samples { is_middle, latest, median }

part proofs/rhythm

// A wait from one day with a new episode to the next.
pub data Gap { from: Day, to: Day }

pub fn Gap.days(self) -> Int { @to - @from }

// How some gaps are spaced: the usual one and the longest, in days, and how many are near the
// usual.
pub data Beat { usual: Int, longest: Int, on_time: Int, out_of: Int }

pub fn Beat.is_steady(self) -> Bool { @on_time * 5 >= @out_of * 3 }

pub data Rhythm {
  beat: Beat?,  // This is of the latest gaps inside seasons, so it follows a change of schedule.
  breaks: List<Gap>,
  usual_break: Int?,
}

const gaps_in_a_beat = 12

// A steady beat has at most four late waits, so five belong to another schedule.
const slow_run = 5
const shortest_break = 21
const always_a_break = 100
const half_a_year = 182
const longest_season = 365
const season_slack = 28

// Whether the show really went from one episode to the next with this wait.
pub spec fn is_wait(gap: Gap, episodes: [Release]) -> Bool {
  any i in 1..episodes.size {
    episodes[i - 1].day == gap.from and episodes[i].day == gap.to
  }
}

pub fn rhythm_of(episodes: [Release]) -> Rhythm {
  proved require is_by_date(episodes)

  // A break is a real wait of three weeks or more, and any wait of 100 days is a break.
  claim every gap in result.breaks { is_wait(gap, episodes) and gap.to - gap.from >= 21 }
  claim every i in 1..episodes.size {
    gap = Gap { from: episodes[i - 1].day, to: episodes[i].day }
    if gap.to - gap.from >= 100 { result.breaks.has(gap) }
  }

  // None is counted twice, and the usual one is their median.
  claim is_in_order(result.breaks)
  claim (result.usual_break is none) == result.breaks.is_empty()
  claim if result.usual_break is some(usual) {
    is_middle(usual, result.breaks.map(gap => gap.to - gap.from))
  }

  // Every wait is either a break or inside a season.
  claim if result.beat is none {
    every i in 1..episodes.size {
      gap = Gap { from: episodes[i - 1].day, to: episodes[i].day }
      gap.from == gap.to or result.breaks.has(gap)
    }
  }

  // The beat comes from real waits that are too short to be sure breaks.
  claim if result.beat is some(beat) {
    1 <= beat.usual <= beat.longest < 100
      and any i in 1..episodes.size { episodes[i].day - episodes[i - 1].day == beat.longest }
  }

  gaps = gaps_between(episodes)
  lengths = gaps.map(gap => gap.days())
  var breaks = List<Gap>(), inside_seasons = List<Int>()
  for at, gap in gaps {
    invariant every days in inside_seasons {
      1 <= days < 100
        and any i in 1..episodes.size { episodes[i].day - episodes[i - 1].day == days }
    }

    if is_break(lengths, at) { breaks.push(gap) } else { inside_seasons.push(gap.days()) }
  }

  Rhythm {
    beat: beat_of(latest(inside_seasons, gaps_in_a_beat)),
    usual_break: median(breaks.map(gap => gap.days())),
    breaks,
  }
}

pub spec fn is_in_order(gaps: [Gap]) -> Bool {
  every later in 0..gaps.size {
    every earlier in 0..later { gaps[earlier].to <= gaps[later].from }
  }
}

// Episodes that come out on the same day have no gap between them.
fn gaps_between(episodes: [Release]) -> List<Gap> {
  proved require is_by_date(episodes)
  claim is_in_order(result)
  claim every gap in result { gap.from < gap.to and is_wait(gap, episodes) }
  claim every i in 1..episodes.size {
    gap = Gap { from: episodes[i - 1].day, to: episodes[i].day }
    if gap.from < gap.to { result.has(gap) }
  }

  var gaps = List<Gap>()
  for i in 1..episodes.size {
    gap = Gap { from: episodes[i - 1].day, to: episodes[i].day }
    if gap.days() > 0 { gaps.push(gap) }
  }

  gaps
}

pub fn longest_gap(episodes: [Release]) -> Int {
  claim every i in 1..episodes.size { episodes[i].day - episodes[i - 1].day <= result }
  claim result == 0 or any i in 1..episodes.size { episodes[i].day - episodes[i - 1].day == result }

  var longest = 0
  for i in 1..episodes.size {
    longest = max(longest, episodes[i].day - episodes[i - 1].day)
  }

  longest
}

// A break stands out from a steady run around it. Going by its neighbors, and not by the whole
// history, keeps a weekly show that turned monthly from having a season for each episode.
fn is_break(lengths: [Int], at: Size) -> Bool {
  days = lengths[at]
  if days < shortest_break { return false }
  if days >= always_a_break { return true }
  before = lengths[max(0, at - 5)..at]
  after = lengths[at + 1..min(lengths.size, at + 6)]
  stands_out(days, before) and (after.is_empty() or stands_out(days, after))
}

fn stands_out(days: Int, neighbors: [Int]) -> Bool {
  beat_of(neighbors) is some(beat) and beat.is_steady() and days >= beat.usual * 3
}

fn beat_of(lengths: [Int]) -> Beat? {
  claim (result is none) == lengths.is_empty()
  claim if result is some(beat) {
    is_middle(beat.usual, lengths) and lengths.has(beat.longest) and beat.usual <= beat.longest
  }

  usual = try median(lengths)
  on_time = lengths.count(days => (days - usual).abs() <= slack(usual))
  Beat { usual, longest: try lengths.max(), on_time, out_of: lengths.size }
}

// How far from the usual wait is still on time. Two days let a weekday show skip the weekend.
fn slack(usual: Int) -> Int { max(2, usual / 5) }

// Whether the latest breaks were all about as long as the usual one.
pub fn Rhythm.has_even_breaks(self) -> Bool {
  usual = @usual_break else return true
  latest(@breaks, 3).all(gap => (gap.days() - usual).abs() <= max(14, usual / 3))
}

// Whether this is the weekly average, rounded up, of so many days up to the latest episode.
spec fn is_average(pace: Int, episodes: [Release], days: Int) -> Bool {
  last = episodes.last() else return false
  (pace - 1) * days < minutes_after(last.day - days, episodes) * 7 <= pace * days
}

pub spec fn minutes_after(day: Int, episodes: [Release]) -> Int {
  episodes.filter(it => it.day > day).sum(it => it.minutes)
}

// Whether the runs on either side of its latest break look like seasons. Neither has lasted over a
// year, and the present one hasn't gone on for four weeks more than twice the one before.
pub spec fn has_seasons(rhythm: Rhythm, episodes: [Release]) -> Bool {
  gap = rhythm.breaks.last() else return false
  last = episodes.last() else return false
  previous = gap.from - previous_premiere(rhythm.breaks, episodes)
  previous <= 365 and last.day - gap.to <= 365 and last.day - gap.to <= 2 * previous + 28
}

// The day of the premiere before the latest one.
spec fn previous_premiere(breaks: [Gap], episodes: [Release]) -> Int {
  if breaks.size > 1 { breaks[breaks.size - 2].to } else { episodes.first()?.day else 0 }
}

pub spec fn shortest_minutes(episodes: [Release]) -> Int {
  claim result >= 0 and every it in episodes { result <= it.minutes }

  episodes.map(it => Int(it.minutes)).min() else 0
}

// Returns the minutes of new episodes that arrive in a week, rounded up. It's an average over the
// days that lead up to the latest episode.
pub fn Rhythm.pace(self, episodes: [Release]) -> Int {
  proved require is_by_date(episodes) and self == rhythm_of(episodes)
  claim result >= 0

  // It's an average from one premiere to the next, or else over 40 weeks at most.
  claim if has_seasons(self, episodes) {
    is_average(
      result,
      episodes,
      @breaks[@breaks.size - 1].to - previous_premiere(@breaks, episodes),
    )
  } else if not episodes.is_empty() {
    any days in 1..=280 { is_average(result, episodes, days) }
  }

  // However the days are chosen, a show that's putting something out isn't taken to add nothing.
  claim if episodes.last() is some(newest) and newest.minutes > 0 { result > 0 }

  // Nor is it taken to add less than its shortest episode for each of its longest waits. Without
  // seasons, that goes by its recent waits alone, so a slower past doesn't hide a faster present.
  claim if longest_gap(episodes) > 0 {
    result * longest_gap(episodes) >= shortest_minutes(episodes) * 7
  }

  claim if @beat is some(beat) and not has_seasons(self, episodes) {
    result * beat.longest >= shortest_minutes(episodes) * 7
  }

  if episodes.is_empty() { return 0 }
  last = episodes[episodes.size - 1]
  window = @cycle(episodes)
  minutes = episodes.filter(it => it.day > last.day - window).sum(it => it.minutes)
  pace = (minutes * 7).ceil_div(window)
  prove is_average(pace, episodes, window)
  spec least = shortest_minutes(episodes)
  prove if longest_gap(episodes) > 0 { pace * longest_gap(episodes) >= least * 7 } by {
    average_keeps_up(pace, episodes, window, longest_gap(episodes), least)
  }

  prove if @beat is some(beat) and not has_seasons(self, episodes) {
    pace * beat.longest >= least * 7
  } by {
    average_keeps_up(pace, episodes, window, @beat?.longest else 0, least)
  }

  pace
}

// Whether an episode came at least this often in the days after `day`.
spec fn is_kept_up(episodes: [Release], day: Int, wait: Int) -> Bool {
  episodes.size > 0 and episodes[0].day - day <= wait and every i in 1..episodes.size {
    episodes[i].day <= day or episodes[i].day - max(day, episodes[i - 1].day) <= wait
  }
}

// An average is only fair over whole repeats of the show's present pattern. That's from one
// premiere to the next if it still has seasons, and otherwise up to half a year of its usual gaps.
fn Rhythm.cycle(self, episodes: [Release]) -> Int {
  proved require not episodes.is_empty() and is_by_date(episodes) and self == rhythm_of(episodes)
  spec end = episodes[episodes.size - 1].day
  claim result >= 1
  claim if has_seasons(self, episodes) {
    result == @breaks[@breaks.size - 1].to - previous_premiere(@breaks, episodes)
  } else {
    result <= 280
  }

  claim if longest_gap(episodes) > 0 { is_kept_up(episodes, end - result, longest_gap(episodes)) }
  claim if @beat is some(beat) and not has_seasons(self, episodes) {
    is_kept_up(episodes, end - result, beat.longest)
  }

  if @days_between_premieres(episodes) is some(days) { return days }
  usual = @beat?.usual else 7
  var since = start_of_schedule(episodes, @beat?.longest else 0)
  if @beat is some(beat) and beat.is_steady() {
    since = max(since, end_of_slow_run(episodes, usual))
  }

  min(episodes[episodes.size - 1].day - since + usual, half_a_year.ceil_div(usual) * usual)
}

// Returns none if the show has no seasons, since one hiatus is no reason to expect another.
pub fn Rhythm.days_between_premieres(self, episodes: [Release]) -> Int? {
  gap = try @breaks.last()
  earlier = if @breaks.size > 1 { @breaks[@breaks.size - 2].to } else { episodes[0].day }
  (previous, present) = (gap.from - earlier, episodes[episodes.size - 1].day - gap.to)
  if max(previous, present) > longest_season or present > 2 * previous + season_slack {
    return none
  }

  gap.to - earlier
}

// Returns the day since which no wait has been over `longest`. Averaging over a slower schedule
// before then would promise her a date that the present one outruns.
fn start_of_schedule(episodes: [Release], longest: Int) -> Day {
  proved require is_by_date(episodes)
  claim episodes[0].day <= result <= episodes[episodes.size - 1].day
  claim every i in 1..episodes.size {
    episodes[i].day <= result or episodes[i].day - episodes[i - 1].day <= longest
  }

  for i in reverse 1..episodes.size {
    if episodes[i].day - episodes[i - 1].day > longest { return episodes[i].day }
  }

  episodes[0].day
}

// Returns the day on which the show last ended a run of late waits, or else its first day. This
// finds a slower schedule even while one of its waits, or a lapse as long, is still in the beat.
fn end_of_slow_run(episodes: [Release], usual: Int) -> Day {
  proved require is_by_date(episodes)
  claim result <= episodes[episodes.size - 1].day

  gaps = gaps_between(episodes)
  for end in reverse slow_run..=gaps.size {
    if gaps[end - slow_run..end].all(gap => gap.days() > usual + slack(usual)) {
      return gaps[end - 1].to
    }
  }

  episodes[0].day
}
