// Works out "Your plan", which is what she's to play in each of the coming weeks.
// claims/plan.stet has the words that the claims use.
import time
import ./dates { Load, is_her_day, spare_time_covers_backlog }
import ./feed { Day }
import ./forecast { expected_within }
import ./lines { Line, Place, go_on_from, is_within, lines_from, minutes_left, total_minutes }
import ./listener { Approach, Listener, whole_minutes }
import ./outlook { picks_in }
import ./profile { Profile, backlog }
import ./rhythm { minutes_after }
import ./sharing { Want, is_fair, share }
import ./show { Show }

part claims/plan, proofs/plan

type Count = Int where it >= 1

// A show as a week finds it. `at` is its position in the directory, and `waiting` is its minutes
// that are unheard or expected, which don't include those that she has ticked. Its new minutes for
// the week count whether or not she has heard them.
pub data Queue {
  at: Size,
  load: Load,
  place: Place,
  waiting: Size,
  new_minutes: Size,
  ticked: List<Line> = [],
}

// What a week asks her to play of a show: some lines, and then some minutes that aren't out yet.
pub data Block { queue: Queue, lines: List<Line>, expected: Size }

pub data Week { key monday: Day, blocks: List<Block> }

pub fn monday_of(day: Day) -> Day { time.Date.from_day_number(day).monday().day_number() }

fn Block.asked(self) -> Int { total_minutes(@lines) + @expected }

pub fn Block.is_empty(self) -> Bool {
  @queue.ticked.is_empty() and @lines.is_empty() and @expected == 0
}

pub fn Week.is_empty(self) -> Bool { @blocks.all(it => it.is_empty()) }

pub fn Week.total(self) -> Int {
  @blocks.sum(it => total_minutes(it.queue.ticked) + it.asked())
}

pub fn Week.still_waiting(self) -> Int { @blocks.sum(it => it.queue.waiting - it.asked()) }

// The page always plans eight weeks. Only proofs and tests pass a `count`, so that they can carry
// the plan on as far as a catch-up date.
pub fn plan_for(profile: Profile, shows: [Show], today: Day, count: Count = 8) -> List<Week> {
  claim result.size == count and every n, week in result { week.monday == monday_of(today) + 7 * n }
  claim opens_plan(result[0].blocks.map(it => it.queue), profile, shows, today)
  claim every week in result { is_well_planned(week.blocks, profile, shows) }
  claim every n in 1..result.size { comes_after(result[n], result[n - 1], today) }

  monday = monday_of(today)
  blocks = plan_week(first_queues(profile, shows, today), profile, shows)
  var weeks: List<Week> = [Week { monday, blocks }]
  for number in 1..count {
    invariant weeks.size == number and every n, week in weeks { week.monday == monday + 7 * n }
    invariant opens_plan(weeks[0].blocks.map(it => it.queue), profile, shows, today)
    invariant every week in weeks { is_well_planned(week.blocks, profile, shows) }
    invariant every n in 1..weeks.size { comes_after(weeks[n], weeks[n - 1], today) }

    next = monday + 7 * number
    queues = weeks[number - 1].blocks.map(it => it.carry_over(next - today))
    weeks.push(Week { monday: next, blocks: plan_week(queues, profile, shows) })
  }

  weeks
}

// The tray's shows come first, and then any that she has removed since ticking them this week.
fn first_queues(profile: Profile, shows: [Show], today: Day) -> List<Queue> {
  claim are_her_rows(result, profile, shows, today)
  claim leave_none_out(result, profile, shows, today)
  claim every queue in result {
    is_placed(queue, shows) and starts(queue, profile, shows[queue.at], today)
  }

  chosen = picks_in(profile, shows).map(it => queue_of(profile, shows, it.at, it.load, today))
  prove every show in shows {
    if profile.tray.ids.has(show.id) {
      any queue in chosen { shows[queue.at].id == show.id }
    }
  }

  chosen + removed_queues(profile, shows, today)
}

fn queue_of(profile: Profile, shows: [Show], at: Size, load: Load, today: Day) -> Queue {
  claim result.at == at
    and result.load == load
    and result.new_minutes == new_minutes_now(load, shows[at], today)
  claim result.place == profile.place_in(shows[at]) and is_placed(result, shows)
  claim result.ticked == profile.ticked(shows[at].id, monday_of(today))
  claim result.waiting == load.backlog + expected_in_week(load, monday_of(today) - today)

  monday = monday_of(today)
  released = shows[at].habits.episodes.filter(it => it.day > monday - 1).sum(it => it.minutes)
  expected = joining(load, monday - today)
  Queue {
    at,
    load,
    place: profile.place_in(shows[at]),
    waiting: load.backlog + expected,
    new_minutes: if load.forecast is none { load.pace } else { released + expected },
    ticked: profile.ticked(shows[at].id, monday),
  }
}

// A show that has left the tray keeps its ticked lines, and has nothing waiting or to come.
fn removed_queues(profile: Profile, shows: [Show], today: Day) -> List<Queue> {
  claim every queue in result {
    is_placed(queue, shows)
      and starts(queue, profile, shows[queue.at], today)
      and not queue.ticked.is_empty()
  }

  claim every at, show in shows {
    if not profile.tray.ids.has(show.id)
        and not profile.ticked(show.id, monday_of(today)).is_empty() {
      any queue in result { queue.at == at }
    }
  }

  monday = monday_of(today)
  var queues = List<Queue>()
  for at, show in shows {
    ticked = profile.ticked(show.id, monday)
    if ticked.is_empty() or profile.tray.ids.has(show.id) { continue }
    queues.push(Queue {
      at,
      load: Load { backlog: 0, pace: 0 },
      place: profile.place_in(show),
      waiting: 0,
      new_minutes: 0,
      ticked,
    })
  }

  queues
}

// Returns the minutes that are expected of a show in the week that starts in so many days.
fn joining(load: Load, in_days: Int) -> Int {
  claim result == expected_in_week(load, in_days)

  if load.forecast is some(forecast) {
    return forecast.minutes_within(in_days + 6) - forecast.minutes_within(in_days - 1)
  }

  if in_days > 0 { load.pace } else { 0 }
}

fn Block.carry_over(self, in_days: Int) -> Queue {
  claim follows(result, self, in_days)

  new_minutes = joining(@queue.load, in_days)
  Queue {
    at: @queue.at,
    load: @queue.load,
    place: @queue.place.after(@lines),
    waiting: @queue.waiting - @asked() + new_minutes,
    new_minutes,
  }
}

fn plan_week(queues: [Queue], profile: Profile, shows: [Show]) -> List<Block> {
  proved require every queue in queues { is_placed(queue, shows) }
  claim result.map(it => it.queue) == queues and is_well_planned(result, profile, shows)

  wants = queues.map(it => Want {
    new_minutes: it.new_minutes,
    ticked: total_minutes(it.ticked),
    waiting: it.waiting,
  })

  left = max(0, profile.listener.audio_a_week() - wants.sum(it => it.ticked))
  shares = share(wants, left, profile.approach)
  blocks = List.filled_by(queues.size, i => fill(queues[i], shows[queues[i].at], shares[i]))

  // `share` claims things of the wants and the shares, and `fills` is about the blocks. The prover
  // doesn't find by itself that their totals are the same.
  prove blocks.sum(planned) == shares.sum()
  prove blocks.sum(it => played(it.queue.ticked)) == wants.sum(it => it.ticked)
  prove blocks.sum(it => it.queue.waiting) == wants.sum(it => it.waiting)

  // Nor does it find that, without ticks, `is_shared` rebuilds these very wants from the blocks.
  prove if (every queue in queues { queue.ticked.is_empty() }) {
    wants.sum(it => it.ticked) == 0
      and wants == blocks.map(it => Want {
        new_minutes: it.queue.new_minutes,
        ticked: 0,
        waiting: it.queue.waiting,
      })
  }

  blocks
}

fn fill(queue: Queue, show: Show, minutes: Size) -> Block {
  proved require is_within(queue.place, show.habits.episodes)
  claim result.queue == queue and planned(result) == minutes and goes_on(result, show)

  lines = lines_from(queue.place, show.habits.episodes, minutes)
  Block { queue, expected: minutes - total_minutes(lines), lines }
}
