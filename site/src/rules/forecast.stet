// When a seasonal show's episodes are expected. Its average pace doesn't tell, since they all come
// in one part of the year.
import ./feed { Day, Release }
import ./rhythm { minutes_after }

pub type Days = Int where it >= 1

pub data Due { in_days: Days, minutes: Size }

// Each of these episodes is expected again every `cycle` days after it's due.
pub data Forecast { cycle: Days, episodes: List<Due> }

// Expects the episodes of the latest cycle to come round again. If the next of them is late, it's
// expected tomorrow, and the others are put off by as much.
pub fn Forecast.of(episodes: [Release], cycle: Days, today: Day) -> Forecast {
  require not episodes.is_empty()
  claim result.cycle == cycle
  claim result.minutes_a_cycle() == minutes_after(episodes[episodes.size - 1].day - cycle, episodes)

  last = episodes[episodes.size - 1]
  recent = episodes.filter(it => it.day > last.day - cycle)
  start = min(today, recent[0].day + cycle - 1)
  Forecast {
    cycle,
    episodes: recent.map(it => Due { in_days: it.day + cycle - start, minutes: it.minutes }),
  }
}

pub fn Forecast.minutes_a_cycle(self) -> Int { @episodes.sum(it => it.minutes) }

pub fn Forecast.minutes_within(self, days: Int) -> Int {
  claim result == expected_within(self, days)

  @episodes.sum(it => if days < it.in_days {
    0
  } else {
    ((days - it.in_days) / @cycle + 1) * it.minutes
  })
}

pub spec fn expected_within(forecast: Forecast, days: Int) -> Int {
  claim result >= 0 and if days == 0 { result == 0 }

  forecast.episodes.sum(it => times_within(it, forecast.cycle, days) * it.minutes)
}

spec fn times_within(due: Due, cycle: Days, days: Int) -> Int {
  max(0, days - due.in_days + cycle) / cycle
}
