// Works out whether some shows fit a listener's week, and when she would catch up with each.

import json { Json }

pub const minutes_step = 15
pub const most_minutes = 20 * 60

pub type WeeklyMinutes = Int where minutes_step <= it <= most_minutes

// This is a percentage, so 150 is one and a half times as fast.
pub type Speed = Int where 75 <= it <= 300

pub data Listener { minutes_a_week: WeeklyMinutes = 240, speed: Speed = 100 }
pub Listener is Json

// What a show asks of her, in minutes of audio: what she has yet to hear, and what a week adds.
pub data Load { backlog: Size, arriving: Size }

pub table Approach | label: Str {
  // She catches up with the first show, and keeps up with it while she starts on the next.
  in_turn          | "One at a time"
  // She keeps pace with them all, and shares what's left evenly among those that she's behind on.
  together         | "A bit of each"
}

pub Approach is Json

// The audio that she hears in a week beyond what arrives. It's in hundredths of a minute, so that
// nothing is rounded at any speed.
fn spare(listener: Listener, arriving: Int) -> Int {
  listener.minutes_a_week * listener.speed - arriving * 100
}

pub fn fits(loads: [Load], listener: Listener) -> Bool {
  claim result == (loads.sum(it => it.arriving) * 100 < listener.minutes_a_week * listener.speed)

  spare(listener, loads.sum(it => it.arriving)) > 0
}

// Whether so many days of her listening cover a backlog, and all that arrives in those days too.
pub spec fn is_enough(days: Int, listener: Listener, backlog: Int, arriving: Int) -> Bool {
  days * listener.minutes_a_week * listener.speed >= (7 * backlog + days * arriving) * 100
}

pub spec fn is_first_enough(days: Int, listener: Listener, backlog: Int, arriving: Int) -> Bool {
  is_enough(days, listener, backlog, arriving)
    and not is_enough(days - 1, listener, backlog, arriving)
}

pub spec fn is_spent(load: Load) -> Bool { load.backlog == 0 and load.arriving == 0 }

// Returns the days until she catches up with the show at this position. If the shows don't fit
// together then none of them gets a date, since it could only be met by neglecting the others.
pub fn days_to_catch_up(loads: [Load], at: Size, listener: Listener, approach: Approach) -> Int? {
  require at < loads.size
  spec arriving = loads.sum(it => it.arriving)
  claim (result is none) == (arriving * 100 >= listener.minutes_a_week * listener.speed)

  // She's never promised a day by which she couldn't have heard that show.
  claim if result is some(days) {
    days >= 0 and is_enough(days, listener, loads[at].backlog, loads[at].arriving)
  }

  // Whatever else is in her tray, she doesn't wait for a show that has nothing left to give her.
  claim if result is some(days) and is_spent(loads[at]) { days == 0 }

  // It's the first day by which she has had time for all that her approach puts before then.
  claim if result is some(days) and approach == :in_turn and not is_spent(loads[at]) {
    so_far = loads[..at + 1]
    is_first_enough(days, listener, so_far.sum(it => it.backlog), so_far.sum(it => it.arriving))
  }

  claim if result is some(days) and approach == :together {
    is_first_enough(days, listener, loads.sum(it => min(it.backlog, loads[at].backlog)), arriving)
  }

  if not fits(loads, listener) { return none }
  if loads[at].backlog == 0 and loads[at].arriving == 0 { return 0 }
  match approach {
    :in_turn => {
      so_far = loads[..at + 1]
      days_to_clear(so_far.sum(it => it.backlog), so_far.sum(it => it.arriving), listener)
    }
    :together => {
      heard = loads.sum(it => min(it.backlog, loads[at].backlog))
      days_to_clear(heard, loads.sum(it => it.arriving), listener)
    }
  }
}

fn days_to_clear(backlog: Int, arriving: Int, listener: Listener) -> Int {
  require backlog >= 0 and spare(listener, arriving) > 0
  claim result >= 0 and is_first_enough(result, listener, backlog, arriving)

  (backlog * 700).ceil_div(spare(listener, arriving))
}

// Returns the weekly time, in whole steps, that would catch her up with them all within a year.
pub fn minutes_to_finish_in_a_year(loads: [Load], speed: Speed) -> Int {
  spec needed = loads.sum(it => it.backlog) + 52 * loads.sum(it => it.arriving)
  claim 52 * result * speed > needed * 100 >= 52 * (result - minutes_step) * speed

  audio = loads.sum(it => it.backlog) + 52 * loads.sum(it => it.arriving)
  (audio * 100 / (52 * speed * minutes_step) + 1) * minutes_step
}

// The time that's suggested does what it says, for every show and either approach.
pub proof fn suggested_time_is_enough(loads: [Load], at: Size, listener: Listener, way: Approach) {
  require at < loads.size
  require listener.minutes_a_week >= minutes_to_finish_in_a_year(loads, listener.speed)
  claim days_to_catch_up(loads, at, listener, way) is some(days) and days <= 364
}

// Returns the minutes that so much audio takes her, rounded up.
pub fn Listener.time_for(self, audio: Int) -> Int { (audio * 100).ceil_div(@speed) }
