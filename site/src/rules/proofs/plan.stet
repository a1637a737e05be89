// These lead up to `plan_meets_dates`, in claims/plan.stet.
part of plan

spec fn left_over(block: Block) -> Int { block.queue.waiting - planned(block) }

// What a show has waiting beyond its new minutes.
spec fn older(block: Block) -> Int { max(0, block.queue.waiting - block.queue.new_minutes) }

// The minutes of these backlogs that her approach puts before the end of the one in this row.
spec fn ahead_of(row: Size, backlogs: [Int], approach: Approach) -> Int {
  own = backlogs.get(row) else return 0
  match approach {
    :in_turn => backlogs[..row + 1].sum()
    :together => backlogs.sum(it => min(it, own))
  }
}

// The minutes of each week that the new episodes leave for those.
spec fn gain(row: Size, paces: [Int], audio: Int, approach: Approach) -> Int {
  match approach {
    :in_turn => audio - paces[..min(row + 1, paces.size)].sum()
    :together => audio - paces.sum()
  }
}

// Whether a week has no ticks, and has time for more than its new minutes.
spec fn is_plain(blocks: [Block], audio: Int, approach: Approach) -> Bool {
  is_shared(blocks, audio, approach)
    and blocks.sum(it => it.queue.new_minutes) < audio
    and every block in blocks { block.queue.ticked.is_empty() }
}

proof fn week_gains_in_turn(blocks: [Block], audio: Int, row: Size) {
  require row < blocks.size and is_plain(blocks, audio, :in_turn)

  spec above = blocks[..row + 1]
  claim above.sum(left_over)
    <= max(0, above.sum(older) + above.sum(it => it.queue.new_minutes) - audio)

  prove every block in blocks { 0 <= planned(block) <= block.queue.waiting }
  prove blocks.sum(planned) == min(audio, blocks.sum(it => it.queue.waiting))
  prove if (any block in above { left_over(block) > 0 }) {
    (every block in blocks[row + 1..] { planned(block) == 0 }) and blocks.sum(planned) == audio
  }

  prove above.sum(left_over) + above.sum(planned)
    <= above.sum(older) + above.sum(it => it.queue.new_minutes)
}

// No show with more to hear gets more of the spare time than this one, so none of it is wasted.
proof fn week_gains_together(blocks: [Block], audio: Int, row: Size) {
  require row < blocks.size and is_plain(blocks, audio, :together) and left_over(blocks[row]) > 0

  spec own = blocks[row]
  claim blocks.sum(it => min(left_over(it), left_over(own)))
    <= blocks.sum(it => min(older(it), older(own))) + blocks.sum(it => it.queue.new_minutes) - audio

  prove every block in blocks {
    min(left_over(block), left_over(own)) + planned(block)
      <= min(older(block), older(own)) + block.queue.new_minutes
  }
}

proof fn week_gains(blocks: [Block], audio: Int, row: Size, approach: Approach) {
  require row < blocks.size and is_plain(blocks, audio, approach)
  claim every block in blocks { left_over(block) >= 0 }
  claim ahead_of(row, blocks.map(left_over), approach) <= max(
    0,
    ahead_of(row, blocks.map(older), approach)
      - gain(row, blocks.map(it => it.queue.new_minutes), audio, approach),
  )

  if approach == :in_turn {
    week_gains_in_turn(blocks, audio, row)
  } else if left_over(blocks[row]) > 0 {
    week_gains_together(blocks, audio, row)
  }
}

spec fn keeps_rows(blocks: [Block], first: [Block]) -> Bool {
  blocks.size == first.size and every i, block in blocks {
    block.queue.at == first[i].queue.at and block.queue.load == first[i].queue.load
  }
}

proof fn rows_stay(weeks: [Week], today: Day, number: Size) {
  require number < weeks.size
  require every n in 1..weeks.size { comes_after(weeks[n], weeks[n - 1], today) }
  claim keeps_rows(weeks[number].blocks, weeks[0].blocks)

  if number > 0 { rows_stay(weeks, today, number - 1) }
}

// Whether each show starts with its backlog, and adds its pace in each later week.
spec fn is_steady(weeks: [Week], loads: [Load], audio: Int, approach: Approach) -> Bool {
  (every week in weeks { week.blocks.size == loads.size }) and every n, week in weeks {
    is_shared(week.blocks, audio, approach) and every i, block in week.blocks {
      block.queue.ticked.is_empty()
        and block.queue.new_minutes == loads[i].pace
        and block.queue.waiting
          == if n == 0 {
            loads[i].backlog
          } else {
            left_over(weeks[n - 1].blocks[i]) + loads[i].pace
          }
    }
  }
}

proof fn less_is_ahead(row: Size, less: [Int], more: [Int], approach: Approach) {
  require row < less.size and less.size == more.size and every i, it in less { 0 <= it <= more[i] }
  claim less[row] <= ahead_of(row, less, approach) <= ahead_of(row, more, approach)
}

proof fn gains_add_up(
  weeks: [Week],
  loads: [Load],
  audio: Int,
  row: Size,
  number: Size,
  approach: Approach,
) {
  require is_steady(weeks, loads, audio, approach) and loads.sum(it => it.pace) < audio
  require row < loads.size and number < weeks.size

  spec blocks = weeks[number].blocks
  spec weekly = gain(row, loads.map(it => it.pace), audio, approach)
  claim every block in blocks { left_over(block) >= 0 }
  claim ahead_of(row, blocks.map(left_over), approach)
    <= max(0, ahead_of(row, loads.map(it => it.backlog), approach) - (number + 1) * weekly)

  prove blocks.map(it => it.queue.new_minutes) == loads.map(it => it.pace)
  prove weekly > 0
  week_gains(blocks, audio, row, approach)
  if number == 0 {
    less_is_ahead(row, blocks.map(older), loads.map(it => it.backlog), approach)
  } else {
    gains_add_up(weeks, loads, audio, row, number - 1, approach)
    prove blocks.map(older) == weeks[number - 1].blocks.map(left_over)
  }
}

proof fn date_covers_backlogs(
  loads: [Load],
  listener: Listener,
  row: Size,
  days: Int,
  approach: Approach,
) {
  require row < loads.size and every load in loads { load.forecast is none }
  require is_her_day(days, loads, row, listener, approach)
  require loads[row].backlog > 0 or loads[row].pace > 0
  claim days * gain(row, loads.map(it => it.pace), whole_minutes(listener), approach)
    >= 7 * ahead_of(row, loads.map(it => it.backlog), approach)

  if approach == :in_turn {
    spec above = loads[..row + 1]
    spare_time_covers_backlog(days, listener, above.sum(it => it.backlog), above)
  } else {
    spare_time_covers_backlog(
      days,
      listener,
      loads.sum(it => min(it.backlog, loads[row].backlog)),
      loads,
    )
  }
}

proof fn date_is_met(
  weeks: [Week],
  loads: [Load],
  listener: Listener,
  row: Size,
  number: Size,
  days: Int,
  approach: Approach,
) {
  spec audio = whole_minutes(listener)

  require is_steady(weeks, loads, audio, approach) and loads.sum(it => it.pace) < audio
  require every load in loads { load.forecast is none }
  require row < loads.size and number < weeks.size
  require is_her_day(days, loads, row, listener, approach) and days <= 7 * number + 6

  claim left_over(weeks[number].blocks[row]) == 0

  if loads[row].backlog == 0 and loads[row].pace == 0 {
    if number > 0 {
      date_is_met(weeks, loads, listener, row, number - 1, days, approach)
    }
  } else {
    spec weekly = gain(row, loads.map(it => it.pace), audio, approach)
    spec left = weeks[number].blocks.map(left_over)
    prove weekly > 0
    date_covers_backlogs(loads, listener, row, days, approach)

    // The plan gives whole weeks, and this one too, so by Sunday it has given more than those days.
    prove (number + 1) * weekly >= ahead_of(row, loads.map(it => it.backlog), approach)
    gains_add_up(weeks, loads, audio, row, number, approach)
    less_is_ahead(row, left, left, approach)
  }
}
