// Works out "Your plan", which is what she's to play in each of the coming weeks.
import time
import ./dates { Load, is_her_day, paces_are_all }
import ./feed { Day }
import ./forecast { expected_within }
import ./lines { Line, Place, go_on_from, is_within, lines_from, minutes_left }
import ./listener { Approach, Listener, whole_minutes }
import ./outlook { picks_in }
import ./profile { Profile, backlog }
import ./rhythm { minutes_after }
import ./sharing { Want, is_fair, share }
import ./show { Show }

part proofs/plan

type Count = Int where it >= 1

// A show as a week finds it. `at` is its position in the directory, and `waiting` is its minutes
// that are unheard or expected, which don't include those that she has ticked. Its new minutes for
// the week count whether or not she has heard them.
pub data Queue {
  at: Size,
  load: Load,
  place: Place,
  waiting: Size,
  new_minutes: Size,
  ticked: List<Line> = [],
}

// What a week asks her to play of a show: some lines, and then some minutes that aren't out yet.
pub data Block { queue: Queue, lines: List<Line>, expected: Size }

pub data Week { key monday: Day, blocks: List<Block> }

pub fn monday_of(day: Day) -> Day { time.Date.from_day_number(day).monday().day_number() }

fn Block.asked(self) -> Int { @lines.sum(it => it.to - it.from) + @expected }

fn Queue.used(self) -> Int { @ticked.sum(it => it.to - it.from) }

pub fn Block.is_empty(self) -> Bool {
  @queue.ticked.is_empty() and @lines.is_empty() and @expected == 0
}

pub fn Week.is_empty(self) -> Bool { @blocks.all(it => it.is_empty()) }

pub fn Week.total(self) -> Int { @blocks.sum(it => it.queue.used() + it.asked()) }

pub fn Week.still_waiting(self) -> Int { @blocks.sum(it => it.queue.waiting - it.asked()) }

spec fn played(lines: [Line]) -> Int { lines.sum(it => it.to - it.from) }

spec fn planned(block: Block) -> Int { played(block.lines) + block.expected }

spec fn is_placed(queue: Queue, shows: [Show]) -> Bool {
  queue.at < shows.size and is_within(queue.place, shows[queue.at].habits.episodes)
}

// Whether the lines go on from the show's place, and any expected minutes come after all that's
// out.
spec fn goes_on(block: Block, show: Show) -> Bool {
  end = block.queue.place.after(block.lines)
  go_on_from(block.queue.place, block.lines, show.habits.episodes)
    and is_within(end, show.habits.episodes)
    and (block.expected == 0 or minutes_left(end, show.habits.episodes) == 0)
}

// Whether the blocks ask for all that her ticks have left of this time, or else all that's waiting.
spec fn fills(blocks: [Block], audio: Int) -> Bool {
  left = max(0, audio - blocks.sum(it => played(it.queue.ticked)))
  blocks.sum(planned) == min(left, blocks.sum(it => it.queue.waiting))
    and every block in blocks { planned(block) <= block.queue.waiting }
}

// Whether a week that has no ticks is shared by what each show has new and waiting.
spec fn is_shared(blocks: [Block], audio: Int, approach: Approach) -> Bool {
  opaque

  wants = blocks.map(it => Want {
    new_minutes: it.queue.new_minutes,
    ticked: 0,
    waiting: it.queue.waiting,
  })

  if (every block in blocks { block.queue.ticked.is_empty() }) {
    is_fair(blocks.map(planned), wants, audio, approach)
  }
}

spec fn expected_in_week(load: Load, in_days: Int) -> Int {
  match load.forecast {
    some(it) => expected_within(it, in_days + 6) - expected_within(it, in_days - 1)
    none => if in_days > 0 { load.pace } else { 0 }
  }
}

// Whether the show starts a week where this block of the week before left it.
spec fn follows(queue: Queue, before: Block, in_days: Int) -> Bool {
  queue.at == before.queue.at
    and queue.load == before.queue.load
    and queue.place == before.queue.place.after(before.lines)
    and queue.waiting
      == before.queue.waiting - planned(before) + expected_in_week(queue.load, in_days)
    and queue.new_minutes == expected_in_week(queue.load, in_days)
    and queue.ticked.is_empty()
}

spec fn new_minutes_now(load: Load, show: Show, today: Day) -> Int {
  if load.forecast is none { return load.pace }
  monday = monday_of(today)
  minutes_after(monday - 1, show.habits.episodes) + expected_in_week(load, monday - today)
}

// Whether this week finds the show where she is, with its ticks and all that it has waiting.
spec fn starts(queue: Queue, profile: Profile, show: Show, today: Day) -> Bool {
  queue.place == profile.place_in(show)
    and queue.ticked == profile.ticked(show.id, monday_of(today))
    and if profile.tray.ids.has(show.id) {
      queue.waiting
          == backlog(profile, show) + expected_in_week(queue.load, monday_of(today) - today)
        and queue.load.pace == show.habits.pace
        and queue.load.forecast == show.habits.forecast
        and queue.new_minutes == new_minutes_now(queue.load, show, today)
    } else {
      queue.waiting == 0 and queue.load.pace == 0 and queue.load.forecast is none
    }
}

spec fn has_no_ticks(profile: Profile, shows: [Show], today: Day) -> Bool {
  every show in shows { profile.ticked(show.id, monday_of(today)).is_empty() }
}

// Whether these are just the tray's rows, in their order, if she has ticked nothing.
spec fn are_her_rows(queues: [Queue], profile: Profile, shows: [Show], today: Day) -> Bool {
  picks = picks_in(profile, shows)
  picks_in(profile, shows) returns _
    and if has_no_ticks(profile, shows, today) {
      queues.size == picks.size
        and every row, pick in picks { queues[row].at == pick.at and queues[row].load == pick.load }
    }
}

pub fn plan_for(profile: Profile, shows: [Show], today: Day, count: Count = 8) -> List<Week> {
  spec audio = whole_minutes(profile.listener)
  claim result.size == count and every n, week in result { week.monday == monday_of(today) + 7 * n }

  // No week asks for more than her ticks have left, or leaves any unused while something waits.
  claim every week in result { fills(week.blocks, audio) }
  claim every week in result { is_shared(week.blocks, audio, profile.approach) }

  // Each show goes on exactly from where she is, within a week and from each week to the next.
  claim every week in result {
    every block in week.blocks {
      block.queue.at < shows.size and goes_on(block, shows[block.queue.at])
    }
  }

  claim every block in result[0].blocks {
    starts(block.queue, profile, shows[block.queue.at], today)
  }

  claim every n in 1..result.size {
    result[n].blocks.size == result[n - 1].blocks.size and every i, block in result[n].blocks {
      follows(block.queue, result[n - 1].blocks[i], result[n].monday - today)
    }
  }

  claim are_her_rows(result[0].blocks.map(it => it.queue), profile, shows, today)

  // No show is left out that's in her tray or has ticks.
  claim every show in shows {
    if profile.tray.ids.has(show.id) or not profile.ticked(show.id, monday_of(today)).is_empty() {
      any block in result[0].blocks { shows[block.queue.at].id == show.id }
    }
  }

  monday = monday_of(today)
  var queues = first_queues(profile, shows, today)
  var weeks = List<Week>()
  spec first = queues
  for number in 0..count {
    invariant weeks.size == number and every n, week in weeks { week.monday == monday + 7 * n }
    invariant every queue in queues { is_placed(queue, shows) }
    invariant every week in weeks { fills(week.blocks, audio) }
    invariant every week in weeks { is_shared(week.blocks, audio, profile.approach) }
    invariant every week in weeks {
      every block in week.blocks {
        block.queue.at < shows.size and goes_on(block, shows[block.queue.at])
      }
    }

    invariant if number == 0 {
      queues == first
    } else {
      weeks[0].blocks.map(it => it.queue) == first
    }

    invariant if number > 0 {
      queues.size == weeks[number - 1].blocks.size and every i, queue in queues {
        follows(queue, weeks[number - 1].blocks[i], monday + 7 * number - today)
      }
    }

    invariant every n in 1..weeks.size {
      weeks[n].blocks.size == weeks[n - 1].blocks.size and every i, block in weeks[n].blocks {
        follows(block.queue, weeks[n - 1].blocks[i], weeks[n].monday - today)
      }
    }

    blocks = plan_week(queues, shows, profile.listener.audio_a_week(), profile.approach)
    queues = blocks.map(it => it.carry_over(monday + 7 * (number + 1) - today))
    weeks.push(Week { monday: monday + 7 * number, blocks })
  }

  weeks
}

// A show that has left the tray keeps its ticked lines, and has nothing waiting or to come.
fn first_queues(profile: Profile, shows: [Show], today: Day) -> List<Queue> {
  claim are_her_rows(result, profile, shows, today)
  claim every queue in result {
    is_placed(queue, shows) and starts(queue, profile, shows[queue.at], today)
  }

  claim every show in shows {
    if profile.tray.ids.has(show.id) or not profile.ticked(show.id, monday_of(today)).is_empty() {
      any queue in result { shows[queue.at].id == show.id }
    }
  }

  nothing = Load { backlog: 0, pace: 0 }
  picks = picks_in(profile, shows)
  chosen = picks.map(it => queue_of(profile, shows, it.at, it.load, today))
  all = List.filled_by(shows.size, at => queue_of(profile, shows, at, nothing, today))
  removed = all.filter(it => not it.ticked.is_empty() and not profile.tray.ids.has(shows[it.at].id))
  prove every show in shows {
    if profile.tray.ids.has(show.id) {
      any queue in chosen { shows[queue.at].id == show.id }
    }
  }

  chosen + removed
}

fn queue_of(profile: Profile, shows: [Show], at: Size, load: Load, today: Day) -> Queue {
  claim result.at == at
    and result.load == load
    and result.new_minutes == new_minutes_now(load, shows[at], today)
  claim result.place == profile.place_in(shows[at]) and is_placed(result, shows)
  claim result.ticked == profile.ticked(shows[at].id, monday_of(today))
  claim result.waiting == load.backlog + expected_in_week(load, monday_of(today) - today)

  monday = monday_of(today)
  released = shows[at].habits.episodes.filter(it => it.day > monday - 1).sum(it => it.minutes)
  expected = joining(load, monday - today)
  Queue {
    at,
    load,
    place: profile.place_in(shows[at]),
    waiting: load.backlog + expected,
    new_minutes: if load.forecast is none { load.pace } else { released + expected },
    ticked: profile.ticked(shows[at].id, monday),
  }
}

// Returns the minutes that are expected of a show in the week that starts in so many days.
fn joining(load: Load, in_days: Int) -> Int {
  claim result == expected_in_week(load, in_days)

  if load.forecast is some(forecast) {
    return forecast.minutes_within(in_days + 6) - forecast.minutes_within(in_days - 1)
  }

  if in_days > 0 { load.pace } else { 0 }
}

fn Block.carry_over(self, in_days: Int) -> Queue {
  claim follows(result, self, in_days)

  new_minutes = joining(@queue.load, in_days)
  Queue {
    at: @queue.at,
    load: @queue.load,
    place: @queue.place.after(@lines),
    waiting: @queue.waiting - @asked() + new_minutes,
    new_minutes,
  }
}

fn plan_week(queues: [Queue], shows: [Show], audio: Size, approach: Approach) -> List<Block> {
  proved require every queue in queues { is_placed(queue, shows) }
  claim result.map(it => it.queue) == queues and fills(result, audio)
  claim is_shared(result, audio, approach)
  claim every block in result { goes_on(block, shows[block.queue.at]) }

  wants =
    queues.map(it => Want { new_minutes: it.new_minutes, ticked: it.used(), waiting: it.waiting })
  shares = share(wants, max(0, audio - wants.sum(it => it.ticked)), approach)
  blocks = List.filled_by(queues.size, i => fill(queues[i], shows[queues[i].at], shares[i]))
  prove blocks.map(planned) == shares
  prove blocks.map(it => played(it.queue.ticked)) == wants.map(it => it.ticked)
  prove blocks.map(it => it.queue.waiting) == wants.map(it => it.waiting)
  prove blocks.sum(planned) == shares.sum()
  prove blocks.sum(it => played(it.queue.ticked)) == wants.sum(it => it.ticked)
  prove blocks.sum(it => it.queue.waiting) == wants.sum(it => it.waiting)
  prove if (every queue in queues { queue.ticked.is_empty() }) {
    wants.sum(it => it.ticked) == 0
      and wants == blocks.map(it => Want {
        new_minutes: it.queue.new_minutes,
        ticked: 0,
        waiting: it.queue.waiting,
      })
  }

  blocks
}

fn fill(queue: Queue, show: Show, minutes: Size) -> Block {
  proved require is_within(queue.place, show.habits.episodes)
  claim result.queue == queue and planned(result) == minutes and goes_on(result, show)

  lines = lines_from(queue.place, show.habits.episodes, minutes)
  Block { queue, expected: minutes - lines.sum(it => it.to - it.from), lines }
}

// With no ticks and no forecast, the plan leaves none of a show waiting on the Sunday of its date's
// week, or on any later one, however far it's carried on.
pub proof fn plan_meets_dates(
  profile: Profile,
  shows: [Show],
  today: Day,
  count: Count,
  row: Size,
  number: Size,
) {
  require plan_for(profile, shows, today, count) returns _
  require has_no_ticks(profile, shows, today) and today >= 0

  spec picks = picks_in(profile, shows)
  spec week = plan_for(profile, shows, today, count)[number]

  require row < picks.size and every pick in picks { pick.load.forecast is none }
  require number < count

  claim if picks[row].days is some(days) and today + days <= week.monday + 6 {
    week.blocks[row].queue.at == picks[row].at and left_over(week.blocks[row]) == 0
  }

  spec weeks = plan_for(profile, shows, today, count)
  spec loads = picks.map(it => it.load)
  prove monday_of(today) <= today <= monday_of(today) + 6
  prove every n in 0..count { keeps_rows(weeks[n].blocks, weeks[0].blocks) } by {
    rows_stay(weeks, today, n)
  }

  prove is_steady(weeks, loads, whole_minutes(profile.listener), profile.approach)
  if picks[row].days is some(days) and today + days <= week.monday + 6 {
    date_is_met(weeks, loads, profile.listener, row, number, days, profile.approach)
  }
}

// A line is always of a release that was read as a new episode, and is out.
pub proof fn lines_are_episodes(block: Block, show: Show) {
  require goes_on(block, show)
  claim every line in block.lines {
    any entry in show.feed.entries {
      entry.reading.kind == :episode
        and entry.release.day <= show.day
        and entry.release.title == line.title
        and entry.release.minutes == line.length
    }
  }

  prove every release in show.feed.episodes {
    any entry in show.feed.entries { entry.release == release and entry.reading.kind == :episode }
  }

  prove every release in show.habits.episodes {
    show.feed.episodes.has(release) and release.day <= show.day
  }
}
