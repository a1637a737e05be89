// The words that the plan's claims use, and the two claims that aren't about any one function.
// The spec functions look like the code on purpose, and are kept apart so that one slip can't
// change both.
part of plan

// Whether this week has the right shows, and finds each where she is.
spec fn opens_plan(queues: [Queue], profile: Profile, shows: [Show], today: Day) -> Bool {
  are_her_rows(queues, profile, shows, today)
    and leave_none_out(queues, profile, shows, today)
    and every queue in queues {
      queue.at < shows.size and starts(queue, profile, shows[queue.at], today)
    }
}

// Whether there's a queue for each show that's in her tray or has ticks.
spec fn leave_none_out(queues: [Queue], profile: Profile, shows: [Show], today: Day) -> Bool {
  every show in shows {
    if profile.tray.ids.has(show.id) or not profile.ticked(show.id, monday_of(today)).is_empty() {
      any queue in queues { shows[queue.at].id == show.id }
    }
  }
}

// Whether these are just the tray's rows, in their order, if she has ticked nothing.
spec fn are_her_rows(queues: [Queue], profile: Profile, shows: [Show], today: Day) -> Bool {
  picks = picks_in(profile, shows)
  picks_in(profile, shows) returns _
    and if has_no_ticks(profile, shows, today) {
      queues.size == picks.size
        and every row, pick in picks { queues[row].at == pick.at and queues[row].load == pick.load }
    }
}

spec fn has_no_ticks(profile: Profile, shows: [Show], today: Day) -> Bool {
  every show in shows { profile.ticked(show.id, monday_of(today)).is_empty() }
}

// Whether this week finds the show where she is, with its ticks and all that it has waiting.
spec fn starts(queue: Queue, profile: Profile, show: Show, today: Day) -> Bool {
  queue.place == profile.place_in(show)
    and queue.ticked == profile.ticked(show.id, monday_of(today))
    and if profile.tray.ids.has(show.id) {
      queue.waiting
          == backlog(profile, show) + expected_in_week(queue.load, monday_of(today) - today)
        and queue.load.pace == show.habits.pace
        and queue.load.forecast == show.habits.forecast
        and queue.new_minutes == new_minutes_now(queue.load, show, today)
    } else {
      queue.waiting == 0 and queue.load.pace == 0 and queue.load.forecast is none
    }
}

spec fn new_minutes_now(load: Load, show: Show, today: Day) -> Int {
  if load.forecast is none { return load.pace }
  monday = monday_of(today)
  minutes_after(monday - 1, show.habits.episodes) + expected_in_week(load, monday - today)
}

spec fn expected_in_week(load: Load, in_days: Int) -> Int {
  match load.forecast {
    some(it) => expected_within(it, in_days + 6) - expected_within(it, in_days - 1)
    none => if in_days > 0 { load.pace } else { 0 }
  }
}

spec fn is_placed(queue: Queue, shows: [Show]) -> Bool {
  queue.at < shows.size and is_within(queue.place, shows[queue.at].habits.episodes)
}

// Whether a week uses her time exactly, shares it as her approach says, and goes on from where she
// is in each show.
spec fn is_well_planned(blocks: [Block], profile: Profile, shows: [Show]) -> Bool {
  audio = whole_minutes(profile.listener)
  fills(blocks, audio) and is_shared(blocks, audio, profile.approach) and every block in blocks {
    block.queue.at < shows.size and goes_on(block, shows[block.queue.at])
  }
}

// Whether the blocks ask for all that her ticks have left of this time, or else all that's waiting.
spec fn fills(blocks: [Block], audio: Int) -> Bool {
  left = max(0, audio - blocks.sum(it => played(it.queue.ticked)))
  blocks.sum(planned) == min(left, blocks.sum(it => it.queue.waiting))
    and every block in blocks { planned(block) <= block.queue.waiting }
}

// Whether a week that has no ticks is shared by what each show has new and waiting.
// It's opaque because most proofs only pass it along, and needn't open `is_fair`, which compares
// every pair of shows. That saves them a little time, and doesn't change what it means.
spec fn is_shared(blocks: [Block], audio: Int, approach: Approach) -> Bool {
  opaque

  wants = blocks.map(it => Want {
    new_minutes: it.queue.new_minutes,
    ticked: 0,
    waiting: it.queue.waiting,
  })

  if (every block in blocks { block.queue.ticked.is_empty() }) {
    is_fair(blocks.map(planned), wants, audio, approach)
  }
}

// Whether the lines go on from the show's place, and any expected minutes come after all that's
// out.
spec fn goes_on(block: Block, show: Show) -> Bool {
  end = block.queue.place.after(block.lines)
  go_on_from(block.queue.place, block.lines, show.habits.episodes)
    and is_within(end, show.habits.episodes)
    and (block.expected == 0 or minutes_left(end, show.habits.episodes) == 0)
}

spec fn planned(block: Block) -> Int { played(block.lines) + block.expected }

spec fn played(lines: [Line]) -> Int { lines.sum(it => it.to - it.from) }

// Whether a week takes up each show where the week before left it.
spec fn comes_after(week: Week, before: Week, today: Day) -> Bool {
  week.blocks.size == before.blocks.size and every i, block in week.blocks {
    follows(block.queue, before.blocks[i], week.monday - today)
  }
}

// Whether the show starts a week where this block of the week before left it.
spec fn follows(queue: Queue, before: Block, in_days: Int) -> Bool {
  queue.at == before.queue.at
    and queue.load == before.queue.load
    and queue.place == before.queue.place.after(before.lines)
    and queue.waiting
      == before.queue.waiting - planned(before) + expected_in_week(queue.load, in_days)
    and queue.new_minutes == expected_in_week(queue.load, in_days)
    and queue.ticked.is_empty()
}

// With no ticks and no forecast, the plan leaves none of a show waiting on the Sunday of its date's
// week, or on any later one, however far it's carried on.
pub proof fn plan_meets_dates(
  profile: Profile,
  shows: [Show],
  today: Day,
  count: Count,
  row: Size,
  number: Size,
) {
  require plan_for(profile, shows, today, count) returns _
  require has_no_ticks(profile, shows, today) and today >= 0

  spec picks = picks_in(profile, shows)
  spec week = plan_for(profile, shows, today, count)[number]

  require row < picks.size and every pick in picks { pick.load.forecast is none }
  require number < count

  claim if picks[row].days is some(days) and today + days <= week.monday + 6 {
    week.blocks[row].queue.at == picks[row].at and left_over(week.blocks[row]) == 0
  }

  spec weeks = plan_for(profile, shows, today, count)
  spec loads = picks.map(it => it.load)
  prove monday_of(today) <= today <= monday_of(today) + 6
  prove every n in 0..count { keeps_rows(weeks[n].blocks, weeks[0].blocks) } by {
    rows_stay(weeks, today, n)
  }

  prove is_steady(weeks, loads, whole_minutes(profile.listener), profile.approach)
  if picks[row].days is some(days) and today + days <= week.monday + 6 {
    date_is_met(weeks, loads, profile.listener, row, number, days, profile.approach)
  }
}

// A line is always of a release that was read as a new episode, and is out.
pub proof fn lines_are_episodes(block: Block, show: Show) {
  require goes_on(block, show)
  claim every line in block.lines {
    any entry in show.feed.entries {
      entry.reading.kind == :episode
        and entry.release.day <= show.day
        and entry.release.title == line.title
        and entry.release.minutes == line.length
    }
  }

  prove every release in show.feed.episodes {
    any entry in show.feed.entries { entry.release == release and entry.reading.kind == :episode }
  }

  prove every release in show.habits.episodes {
    show.feed.episodes.has(release) and release.day <= show.day
  }
}
