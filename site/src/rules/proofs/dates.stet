part of dates

// A longer time brings no fewer episodes, so `first_day_caught_up` may skip the days between tries.
proof fn seasons_add_up(loads: [Load], sooner: Int, later: Int) {
  require sooner <= later
  claim loads.sum(it => seasonal(it, sooner)) <= loads.sum(it => seasonal(it, later))

  prove every load in loads { seasonal(load, sooner) <= seasonal(load, later) }
}

// With no forecast, the time that the paces leave her covers the backlog by its date. This is what
// `plan_meets_dates` needs to know of a date, by way of `date_covers_backlogs` in proofs/plan.stet.
pub proof fn spare_time_covers_backlog(days: Int, listener: Listener, backlog: Int, loads: [Load]) {
  require is_first_caught_up(days, listener, backlog, loads)
  require every load in loads { load.forecast is none }
  claim days * (whole_minutes(listener) - loads.sum(it => it.pace)) >= 7 * backlog
}

// This is for `suggested_time_is_enough`. `first` is the shows at the top of the tray, and
// `backlog` is some of what she has to hear.
proof fn year_is_enough(loads: [Load], first: [Load], backlog: Int, listener: Listener) {
  require first.size <= loads.size and first == loads[..first.size]
  require 0 <= backlog <= loads.sum(it => it.backlog)
  require listener.minutes_a_week >= minutes_to_finish_in_a_year(loads, listener.speed)
  claim is_caught_up(52 * 7, listener, backlog, first)

  prove first.sum(even) <= loads.sum(even)
  prove first.sum(it => seasonal(it, 52 * 7)) <= loads.sum(it => seasonal(it, 52 * 7))
}
