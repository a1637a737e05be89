import ./forecast { Due }

fn all_days(loads: [Load], listener: Listener, approach: Approach) -> List<Int?> {
  List.filled_by(loads.size, at => days_to_catch_up(loads, at, listener, approach))
}

fn alone(backlog: Size, pace: Size, listener: Listener) -> Int? {
  days_to_catch_up([Load { backlog, pace }], 0, listener, :in_turn)
}

test "new episodes slow her down, and speed helps" {
  expect alone(1200, 0, Listener { minutes_a_week: 120 }) == 70
  expect alone(1200, 60, Listener { minutes_a_week: 120 }) == 140
  expect alone(1200, 60, Listener { minutes_a_week: 120, speed: 150 }) == 70
}

test "there's no date if episodes arrive as fast as she listens, even with nothing to catch up on" {
  expect alone(each(0, 1200), each(120, 121), Listener { minutes_a_week: 120 }) is none
  expect alone(1200, 119, Listener { minutes_a_week: 120 }) == 8400
}

test "shows that fit alone get no dates if they don't fit together" {
  loads = [Load { backlog: 10, pace: 70 }, Load { backlog: 10, pace: 70 }]
  expect all_days(loads, Listener { minutes_a_week: 120 }, each(:in_turn, :together))
    == [none, none]
}

test "the approach changes who comes first, but not when she's done" {
  loads = [Load { backlog: 900, pace: 30 }, Load { backlog: 300, pace: 30 }]
  listener = Listener { minutes_a_week: 120 }
  expect all_days(loads, listener, :in_turn) == [some(70), some(140)]
  expect all_days(loads, listener, :together) == [some(140), some(70)]
}

// Lives through her listening an hour at a time, and returns the day on which each show runs out.
fn lived(loads: [Load], listener: Listener, approach: Approach) -> List<F64> {
  hours_a_week = 168.0
  var left = loads.map(it => F64(it.backlog)), hour = 0
  var ended = loads.map(it => if it.backlog + it.pace == 0 { 0.0 } else { -1.0 })
  while ended.has(-1.0) {
    hour += 1
    var time = F64(listener.minutes_a_week * listener.speed) / 100.0 / hours_a_week
    for i, load in loads {
      added = F64(load.pace) / hours_a_week
      if ended[i] >= 0.0 or approach == :together { time -= added } else { left[i] += added }
    }

    behind = List.filled_by(loads.size, i => i).filter(i => ended[i] < 0.0)
    playing = if approach == :in_turn { behind[..1] } else { behind[..] }
    for i in playing {
      left[i] -= time / F64(playing.size)
      if left[i] <= 0.0 { ended[i] = F64(hour) / 24.0 }
    }
  }

  ended
}

type Backlog = Int where 0 <= it <= 900
type Pace = Int where 0 <= it <= 50

test "the dates match living it hour by hour" (shows: [(Backlog, Pace); 3], approach: Approach) {
  loads = shows.map(((backlog, pace)) => Load { backlog, pace })
  listener = Listener { minutes_a_week: 240, speed: 125 }
  for at, ended in lived(loads, listener, approach) {
    days = days_to_catch_up(loads, at, listener, approach) else panic("300 minutes cover 150")
    expect -0.25 <= F64(days) - ended <= 1.0
  }
}

test "the time to finish in a year is a whole number of quarter hours" {
  loads = [Load { backlog: 5200, pace: 60 }]  // That's 160 minutes of audio a week.
  expect minutes_to_finish_in_a_year(loads, 100) == 165
  expect minutes_to_finish_in_a_year(loads, 200) == 90
}

// A quarter of an hour at 1.25× is 18 whole minutes, and 52 weeks of those make 936.
test "the time to finish in a year counts on no fraction of a minute" {
  expect minutes_to_finish_in_a_year([Load { backlog: 935, pace: 0 }], 125) == 15
  expect minutes_to_finish_in_a_year([Load { backlog: 940, pace: 0 }], 125) == 30
}

test "shows that don't fit are never said to take less time than she has" {
  listener = Listener { minutes_a_week: 45, speed: 75 }
  expect not fits([Load { backlog: 0, pace: 33 }], listener)
  expect [32, 33, 34].map(it => listener.time_for(it)) == [43, 45, 46]
}

// Every 100 days, this brings 300 minutes at once.
fn seasonal(backlog: Size, in_days: Size) -> Load {
  Load {
    backlog,
    pace: 21,
    forecast: Forecast { cycle: 100, episodes: [Due { in_days, minutes: 300 }] },
  }
}

// She hears ten minutes a day.
test "a season puts off her date only if it comes before she has caught up" {
  listener = Listener { minutes_a_week: 70 }
  expect all_days([seasonal(140, 14)], listener, :in_turn) == [some(44)]
  expect all_days([seasonal(140, 15)], listener, :in_turn) == [some(14)]
}

test "one show's season puts off each show that shares her time with it" {
  (listener, over) = (Listener { minutes_a_week: 70 }, Load { backlog: 70, pace: 0 })
  expect all_days([over, seasonal(140, 1)], listener, :in_turn) == [some(7), some(51)]
  expect all_days([seasonal(140, 1), over], listener, :in_turn) == [some(44), some(51)]
  expect all_days([over, seasonal(140, 1)], listener, :together) == [some(44), some(51)]
}

test "the time to finish in a year allows for a season more than the average" {
  expect minutes_to_finish_in_a_year([seasonal(400, 90)], 100) == 30  // 400 and 1,092
  expect minutes_to_finish_in_a_year([seasonal(400, 10)], 100) == 45  // 400 and four seasons
}
