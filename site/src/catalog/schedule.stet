// The days on which a made-up show releases its episodes.
import random { Rng }

pub type Schedule =
  | every(days: Int)
  | skipping(days: Int, percent_missed: Int)
  | weekdays
  | erratic(shortest: Int, longest: Int)
  | seasons(episodes: Int, days_apart: Int, weeks_between_premieres: Int)

// A stretch of a show's life, in day numbers. Both ends are included.
pub data Era { from: Int, until: Int, schedule: Schedule }

// `number` counts from 1 within a season.
pub data Slot { day: Int, season: Int = 1, number: Int, ends_season: Bool = false }

// The random numbers are drawn in order of date, so a later horizon only adds slots.
pub fn slots_until(horizon: Int, eras: [Era], edit rng: Rng) -> List<Slot> {
  var slots = List<Slot>()
  for era in eras {
    until = min(era.until, horizon)
    if era.schedule is :seasons(episodes, days_apart, weeks) {
      slots.append(seasons(era.from, until, episodes, days_apart, weeks))
      continue
    }

    var day = era.from
    while day <= until {
      slots.push(Slot { day, number: slots.size + 1 })
      day += next_wait(era.schedule, day, edit rng)
    }
  }

  slots
}

fn next_wait(schedule: Schedule, day: Int, edit rng: Rng) -> Int {
  match schedule {
    :every(days) | :seasons(_, days, _) => days
    :skipping(days, percent) => if rng.below(100) < percent { days * 2 } else { days }
    :weekdays => if day % 7 == 1 { 3 } else { 1 }  // Day 1 was a Friday.
    :erratic(shortest, longest) => rng.between(shortest, longest)
  }
}

fn seasons(from: Int, until: Int, episodes: Int, days_apart: Int, weeks: Int) -> List<Slot> {
  var slots = List<Slot>(), premiere = from, season = 1
  while premiere <= until {
    for number in 1..=episodes {
      day = premiere + (number - 1) * days_apart
      slots.push(Slot { day, season, number, ends_season: number == episodes })
    }

    premiere += weeks * 7
    season += 1
  }

  slots.filter(slot => slot.day <= until)
}
