// What's proved of a show's habits, by subject. The brief's rule about a usual break is on `study`
// itself, in habits.stet.
part of habits

// Two feeds with the same episodes have the same habits, whatever trailers and reruns they have.
pub proof fn only_episodes_count(a: Feed, b: Feed, day: Day, give_up: GiveUp) {
  require identical(a.episodes, b.episodes)
  claim study(a, day, give_up) == study(b, day, give_up)
}

pub proof fn silence_is_since_newest_episode(feed: Feed, day: Day, give_up: GiveUp) {
  require study(feed, day, give_up) returns _

  spec habits = study(feed, day, give_up)

  // The silence runs from the newest episode that was out, and not just from the last in a list.
  claim habits.silence >= 0
  claim every episode in habits.episodes { habits.silence <= day - episode.day }
}

pub proof fn usual_break_is_real(feed: Feed, day: Day, give_up: GiveUp) {
  require study(feed, day, give_up) returns _

  spec habits = study(feed, day, give_up)

  // The usual break is the median of breaks that this show really took.
  claim (habits.rhythm.usual_break is none) == habits.rhythm.breaks.is_empty()
  claim every gap in habits.rhythm.breaks { is_wait(gap, habits.episodes) }
  claim if habits.rhythm.usual_break is some(usual) {
    is_middle(usual, habits.rhythm.breaks.map(gap => gap.to - gap.from))
  }
}

pub proof fn status_has_its_evidence(feed: Feed, day: Day, give_up: GiveUp) {
  require study(feed, day, give_up) returns _

  spec habits = study(feed, day, give_up)

  // A show is said to have no episodes just when none is out.
  claim (habits.status == :unstarted) == habits.episodes.is_empty()

  // A show is finished when its latest title says so, and at no other time.
  claim (habits.status == :finished)
    == (habits.episodes.last() is some(last) and titles.ending(last.title) == :series)

  // It's only called releasing for four weeks, or for a week more than a wait inside its seasons.
  claim if habits.status == :releasing and habits.silence > 28 {
    any i in 1..habits.episodes.size {
      habits.silence - 7 <= habits.episodes[i].day - habits.episodes[i - 1].day < 100
    }
  }
}

pub proof fn no_show_is_abandoned_too_soon(feed: Feed, day: Day, give_up: GiveUp) {
  require study(feed, day, give_up) returns _

  spec habits = study(feed, day, give_up)

  // Even if breaks were misjudged, no show is written off in a silence like one that it comes back
  // from. That includes later ones, so looking back at a first break doesn't call it abandonment.
  claim if habits.status == :abandoned {
    habits.silence > 120 and every i in 1..feed.episodes.size {
      feed.episodes[i].day - feed.episodes[i - 1].day < habits.silence
    }
  }
}

pub proof fn no_dead_show_is_kept_alive(feed: Feed, day: Day, give_up: GiveUp) {
  require study(feed, day, give_up) returns _

  spec habits = study(feed, day, give_up)

  claim if habits.silence > habits.patience.overdue { habits.status is :abandoned | :finished }

  // That limit is the code's own, so this goes by the dates alone. A show is given up on once it's
  // been silent for half as long again as a year, and as every wait, each with a week's grace.
  claim if habits.silence * 2 > (365 + 7) * 3
      and (every i in 1..feed.episodes.size {
        habits.silence * 2 > (feed.episodes[i].day - feed.episodes[i - 1].day + 7) * 3
      }) {
    habits.status is :abandoned | :finished
  }
}

pub proof fn her_months_are_kept(feed: Feed, day: Day, give_up: GiveUp) {
  require study(feed, day, give_up) returns _

  spec habits = study(feed, day, give_up)

  // On Automatic, the limits are the page's own.
  claim if give_up == :automatic and habits.episodes.last() is some(last) {
    habits.patience
      == patience_for(habits.rhythm, titles.ending(last.title), longest_gap(feed.episodes))
  }

  // No show is called abandoned before her months have passed.
  claim if days_chosen(give_up) is some(days) and habits.status == :abandoned {
    every episode in habits.episodes { day - episode.day > days }
  }

  // Once they have, only a finale or as long a silence that it came back from saves it.
  claim if days_chosen(give_up) is some(days) and habits.silence > days {
    habits.status is :abandoned | :finished or any i in 1..feed.episodes.size {
      feed.episodes[i].day - feed.episodes[i - 1].day >= habits.silence
    }
  }
}

// This is kept apart from `GiveUp.months`, so that one slip can't change both.
spec fn days_chosen(give_up: GiveUp) -> Int? {
  match give_up {
    :automatic => none
    :four_months => 120
    :six_months => 180
    :nine_months => 270
    :twelve_months => 360
  }
}

// Her choice only decides whether a show is abandoned. If it isn't, it stands as it does on
// Automatic, or is overdue where Automatic would have given up.
pub proof fn choice_only_moves_the_limit(feed: Feed, day: Day, give_up: GiveUp) {
  claim if study(feed, day, give_up) returns hers {
    if study(feed, day, :automatic) returns automatic {
      if hers.status == :abandoned {
        automatic.status is :on_break | :overdue | :abandoned
      } else {
        hers.status == if automatic.status == :abandoned { :overdue } else { automatic.status }
      }
    }
  }
}

// A show that may yet release is expected to keep its pace, and any other to add nothing. That pace
// is above zero, and no less than its shortest episode for each of its longest waits.
spec fn has_its_pace(habits: Habits) -> Bool {
  if habits.status is not (:releasing | :on_break | :overdue) { return habits.pace == 0 }
  wait = slowest_wait(habits)
  habits.pace == habits.rhythm.pace(habits.episodes)
    and (if habits.episodes.last() is some(last) and last.minutes > 0 { habits.pace > 0 })
    and if wait > 0 { habits.pace * wait >= shortest_minutes(habits.episodes) * 7 }
}

// Such a show has a forecast if it has seasons, which brings no more than its pace in the long run.
spec fn has_its_forecast(habits: Habits) -> Bool {
  is_alive = habits.status is :releasing | :on_break | :overdue
  (habits.forecast is not none) == (is_alive and has_seasons(habits.rhythm, habits.episodes))
    and if habits.forecast is some(forecast) {
      forecast.minutes_a_cycle() * 7 <= habits.pace * forecast.cycle
    }
}

// The longest that the show has kept her waiting: lately, or if it has seasons then ever.
pub spec fn slowest_wait(habits: Habits) -> Int {
  if habits.rhythm.beat is some(beat) and not has_seasons(habits.rhythm, habits.episodes) {
    beat.longest
  } else {
    longest_gap(habits.episodes)
  }
}
