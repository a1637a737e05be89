// Works out whether some shows fit a listener's week, and when she would catch up with each.
import ./forecast { Forecast, expected_within }
import ./listener { Approach, Listener, Speed, minutes_step, whole_minutes }

part proofs/dates

// "Within a year" has two lengths. The tray suggests a weekly time, so it counts whole weeks, which
// make 364 days. The filter goes by the calendar. So a show that's 365 days away passes the filter,
// and the tray still suggests more time for it. The claims spell out both numbers, so that one slip
// can't change them too.
pub const weeks_in_suggested_year = 52
pub const days_in_filter_year = 365

// What a show asks of her, in minutes of audio: its backlog, and the pace that each week adds.
// If she gains on the pace then she gains on the forecast too, so the search for her date ends.
pub data Load { backlog: Size, pace: Size, forecast: Forecast? = none }
  where forecast is not some(seasons) or seasons.minutes_a_cycle() * 7 <= pace * seasons.cycle

fn Load.seasonal_within(self, days: Int) -> Int {
  claim result == seasonal(self, days)

  @forecast?.minutes_within(days) else 0
}

// A show's new episodes come either in seasons, as forecast, or evenly at its pace.
spec fn seasonal(load: Load, days: Int) -> Int {
  if load.forecast is some(forecast) { expected_within(forecast, days) } else { 0 }
}

spec fn even(load: Load) -> Int {
  if load.forecast is none { load.pace } else { 0 }
}

// The audio that she hears in a week beyond what arrives.
fn spare(listener: Listener, pace: Int) -> Int { listener.audio_a_week() - pace }

pub fn fits(loads: [Load], listener: Listener) -> Bool {
  claim result == (loads.sum(it => it.pace) < whole_minutes(listener))

  spare(listener, loads.sum(it => it.pace)) > 0
}

// Whether so many days of her listening cover a backlog, and all that arrives in those days too.
spec fn is_enough(days: Int, listener: Listener, backlog: Int, pace: Int) -> Bool {
  days * whole_minutes(listener) >= 7 * backlog + days * pace
}

// Whether they cover a backlog and all that these shows add: each forecast episode on the day when
// it's expected, and the other shows evenly at their paces.
spec fn is_caught_up(days: Int, listener: Listener, backlog: Int, loads: [Load]) -> Bool {
  is_enough(days, listener, backlog + loads.sum(it => seasonal(it, days)), loads.sum(even))
}

pub spec fn is_first_caught_up(days: Int, listener: Listener, backlog: Int, loads: [Load]) -> Bool {
  is_caught_up(days, listener, backlog, loads)
    and every day in 0..days { not is_caught_up(day, listener, backlog, loads) }
}

spec fn is_spent(load: Load) -> Bool { load.backlog == 0 and load.pace == 0 }

// Whether it's the first day by which she has had time for all that her approach puts before the
// end of the show at this position. Whatever else is in her tray, she doesn't wait for a show that
// has nothing left to give her.
pub spec fn is_her_day(
  days: Int,
  loads: [Load],
  at: Int,
  listener: Listener,
  approach: Approach,
) -> Bool {
  load = loads.get(at) else return false
  if is_spent(load) { return days == 0 }
  match approach {
    :in_turn =>
      is_first_caught_up(days, listener, loads[..at + 1].sum(it => it.backlog), loads[..at + 1])
    :together =>
      is_first_caught_up(days, listener, loads.sum(it => min(it.backlog, load.backlog)), loads)
  }
}

// Returns the days until she catches up with the show at this position. If the shows don't fit
// together then none of them gets a date, since it could only be met by neglecting the others.
pub fn days_to_catch_up(loads: [Load], at: Size, listener: Listener, approach: Approach) -> Int? {
  require at < loads.size
  claim (result is none) == (loads.sum(it => it.pace) >= whole_minutes(listener))

  // She's never promised a day by which she couldn't have heard that show.
  claim if result is some(days) {
    load = loads[at]
    days >= 0 and is_enough(days, listener, load.backlog + seasonal(load, days), even(load))
  }

  claim if result is some(days) { is_her_day(days, loads, at, listener, approach) }

  if not fits(loads, listener) { return none }
  if loads[at].backlog == 0 and loads[at].pace == 0 { return 0 }
  match approach {
    :in_turn => {
      so_far = loads[..at + 1]
      first_day_caught_up(so_far.sum(it => it.backlog), so_far, listener)
    }
    :together => {
      shared = loads.sum(it => min(it.backlog, loads[at].backlog))
      first_day_caught_up(shared, loads, listener)
    }
  }
}

// Every date comes from here. Each try allows for the forecast episodes that were due by the one
// before, until no more have come. So with no forecast, the first try gives the answer.
fn first_day_caught_up(backlog: Int, loads: [Load], listener: Listener) -> Int {
  require backlog >= 0 and fits(loads, listener)
  claim result >= 0 and is_first_caught_up(result, listener, backlog, loads)

  evenly = loads.sum(it => if it.forecast is none { it.pace } else { 0 })
  prove evenly == loads.sum(even)
  var days = 0
  loop {
    // No earlier day was enough.
    invariant every day in 0..days { not is_caught_up(day, listener, backlog, loads) }

    in_seasons = loads.sum(it => it.seasonal_within(days))
    prove in_seasons == loads.sum(it => seasonal(it, days))
    needed = days_to_clear(backlog + in_seasons, evenly, listener)
    if needed <= days { break }
    prove every day in days..needed { not is_caught_up(day, listener, backlog, loads) } by {
      seasons_add_up(loads, days, day)
    }

    days = needed
  }

  days
}

fn days_to_clear(backlog: Int, pace: Int, listener: Listener) -> Int {
  require backlog >= 0 and spare(listener, pace) > 0
  claim result >= 0 and is_enough(result, listener, backlog, pace)
  claim not is_enough(result - 1, listener, backlog, pace)

  (backlog * 7).ceil_div(spare(listener, pace))
}

// A year may hold more than its share of a show's seasons.
fn minutes_in_a_year(loads: [Load]) -> Int {
  claim result >= 52 * loads.sum(it => it.pace)
  claim result >= loads.sum(it => seasonal(it, 52 * 7)) + 52 * loads.sum(even)

  weeks = weeks_in_suggested_year
  loads.sum(it => max(weeks * it.pace, it.seasonal_within(weeks * 7)))
}

// Returns the weekly time, in whole steps, that would catch her up with them all within a year.
pub fn minutes_to_finish_in_a_year(loads: [Load], speed: Speed) -> Int {
  spec needed = loads.sum(it => it.backlog) + minutes_in_a_year(loads)
  claim 52 * (result * speed / 100) > needed >= 52 * ((result - minutes_step) * speed / 100)

  audio = loads.sum(it => it.backlog) + minutes_in_a_year(loads)
  audio_a_week = audio / weeks_in_suggested_year + 1
  minutes = (audio_a_week * 100).ceil_div(speed * minutes_step) * minutes_step
  prove minutes * speed >= audio_a_week * 100 > (minutes - minutes_step) * speed
  prove minutes * speed / 100 >= audio_a_week > (minutes - minutes_step) * speed / 100
  minutes
}

// The time that's suggested does what it says, for every show and either approach.
pub proof fn suggested_time_is_enough(
  loads: [Load],
  at: Size,
  listener: Listener,
  approach: Approach,
) {
  require at < loads.size
  require listener.minutes_a_week >= minutes_to_finish_in_a_year(loads, listener.speed)
  claim days_to_catch_up(loads, at, listener, approach) is some(days) and days <= 52 * 7

  spec so_far = loads[..at + 1]
  year_is_enough(loads, so_far, so_far.sum(it => it.backlog), listener)
  year_is_enough(loads, loads, loads.sum(it => min(it.backlog, loads[at].backlog)), listener)
}
