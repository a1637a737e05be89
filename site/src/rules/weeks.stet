// Plans what she's to play in each of the coming weeks.
import time
import ./feed { Day }
import ./lines { Line, Place, lines_from }
import ./outlook { picks_in }
import ./plan { Approach, Load }
import ./profile { Profile }
import ./sharing { Want, share }
import ./show { Show }

const weeks_planned = 8

// A show as a week finds it. `at` is its position in the directory, and `waiting` is its minutes
// that are unheard or expected, which don't include those that she has ticked.
pub data Queue { at: Size, load: Load, place: Place, waiting: Size, ticked: List<Line> = [] }

// What a week asks her to play of a show: some lines, and then some minutes that aren't out yet.
pub data Block { queue: Queue, lines: List<Line>, expected: Size }

pub data Week { key monday: Day, blocks: List<Block> }

pub fn monday_of(day: Day) -> Day { time.Date.from_day_number(day).monday().day_number() }

fn Block.asked(self) -> Int { @lines.sum(it => it.to - it.from) + @expected }

fn Queue.used(self) -> Int { @ticked.sum(it => it.to - it.from) }

pub fn Block.is_empty(self) -> Bool {
  @queue.ticked.is_empty() and @lines.is_empty() and @expected == 0
}

pub fn Week.is_empty(self) -> Bool { @blocks.all(it => it.is_empty()) }

pub fn Week.total(self) -> Int { @blocks.sum(it => it.queue.used() + it.asked()) }

pub fn Week.still_waiting(self) -> Int { @blocks.sum(it => it.queue.waiting - it.asked()) }

pub fn weeks_for(profile: Profile, shows: [Show], today: Day) -> List<Week> {
  monday = monday_of(today)
  var queues = first_queues(profile, shows, today)
  var weeks = List<Week>()
  for number in 0..weeks_planned {
    blocks = plan_week(queues, shows, profile.listener.audio_a_week(), profile.approach)
    queues = blocks.map(it => it.carry_over(monday + 7 * (number + 1) - today))
    weeks.push(Week { monday: monday + 7 * number, blocks })
  }

  weeks
}

// A show that has left the tray keeps its ticked lines, and has nothing waiting or to come.
fn first_queues(profile: Profile, shows: [Show], today: Day) -> List<Queue> {
  nothing = Load { backlog: 0, arriving: 0 }
  chosen = picks_in(profile, shows).map(it => queue_of(profile, shows, it.at, it.load, today))
  others = List.filled_by(shows.size, at => queue_of(profile, shows, at, nothing, today))
  chosen
    + others.filter(it => not it.ticked.is_empty() and not profile.tray.ids.has(shows[it.at].id))
}

fn queue_of(profile: Profile, shows: [Show], at: Size, load: Load, today: Day) -> Queue {
  monday = monday_of(today)
  Queue {
    at,
    load,
    place: profile.place_in(shows[at]),
    waiting: load.backlog + joining(load, monday - today),
    ticked: profile.ticked(shows[at].id, monday),
  }
}

// Returns the minutes that are expected of a show in the week that starts in so many days.
fn joining(load: Load, in_days: Int) -> Int {
  if load.forecast is some(forecast) {
    return forecast.minutes_within(in_days + 6) - forecast.minutes_within(in_days - 1)
  }

  if in_days > 0 { load.arriving } else { 0 }
}

fn Block.carry_over(self, in_days: Int) -> Queue {
  Queue {
    at: @queue.at,
    load: @queue.load,
    place: @queue.place.after(@lines),
    waiting: @queue.waiting - @asked() + joining(@queue.load, in_days),
  }
}

fn plan_week(queues: [Queue], shows: [Show], audio: Size, approach: Approach) -> List<Block> {
  wants = queues.map(it => Want { pace: it.load.arriving, ticked: it.used(), waiting: it.waiting })
  shares = share(wants, max(0, audio - wants.sum(it => it.ticked)), approach)
  List.filled_by(queues.size, i => fill(queues[i], shows[queues[i].at], shares[i]))
}

fn fill(queue: Queue, show: Show, minutes: Size) -> Block {
  lines = lines_from(queue.place, show.habits.episodes, minutes)
  Block { queue, expected: minutes - lines.sum(it => it.to - it.from), lines }
}
