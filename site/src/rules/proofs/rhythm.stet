part of rhythm

// An average over days in which the episodes kept coming is at least one episode for each wait.
proof fn average_keeps_up(pace: Int, episodes: [Release], days: Int, wait: Int, least: Int) {
  require days > 0 and wait > 0 and least >= 0 and is_average(pace, episodes, days)
  require is_kept_up(episodes, episodes[episodes.size - 1].day - days, wait)
  require every it in episodes { it.minutes >= least }
  claim pace * wait >= least * 7

  day = episodes[episodes.size - 1].day - days
  minutes_keep_up(episodes, day, wait, least)
  prove pace * days * wait >= minutes_after(day, episodes) * 7 * wait
}

proof fn minutes_keep_up(episodes: [Release], day: Int, wait: Int, least: Int) {
  require wait > 0 and least >= 0 and is_kept_up(episodes, day, wait)
  require every it in episodes { it.minutes >= least }
  claim minutes_after(day, episodes) * wait >= (episodes[episodes.size - 1].day - day) * least

  rest = episodes[..episodes.size - 1]
  if rest.size > 0 { minutes_keep_up(rest, day, wait, least) }
}
