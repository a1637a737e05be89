// Puts together all that the page infers about a show.
import ./feed { Day, Feed, Release, aired_come_first, is_by_date }
import ./forecast { Forecast }
import ./order { Parts, parts_of }
import ./rhythm { Rhythm, has_seasons, is_wait, longest_gap, rhythm_of, shortest_minutes }
import ./samples { is_middle }
import ./status { GiveUp, Patience, Status, patience_for, status_after }
import ./titles

pub data Habits {
  episodes: List<Release>,
  rhythm: Rhythm,
  parts: Parts,
  silence: Int,  // This is the days since the latest episode, or 0 if there's been none.
  patience: Patience,
  status: Status,
  pace: Size,           // This is the minutes a week to expect from now on.
  forecast: Forecast?,  // This says when to expect it, if the show has seasons.
}

// The longest that the show has kept her waiting: lately, or if it has seasons then ever.
pub spec fn slowest_wait(habits: Habits) -> Int {
  if habits.rhythm.beat is some(beat) and not has_seasons(habits.rhythm, habits.episodes) {
    beat.longest
  } else {
    longest_gap(habits.episodes)
  }
}

// This is kept apart from `GiveUp.months`, so that one slip can't change both.
spec fn days_chosen(give_up: GiveUp) -> Int? {
  match give_up {
    :automatic => none
    :four_months => 120
    :six_months => 180
    :nine_months => 270
    :twelve_months => 360
  }
}

// Returns how the show stood on this day, going by the episodes that were out by then.
pub fn study(feed: Feed, day: Day, give_up: GiveUp = :automatic) -> Habits {
  claim result.episodes == feed.episodes.filter(it => it.day <= day)
  claim if result.episodes.last() is some(last) { result.silence == day - last.day }
  claim (result.status == :unstarted) == result.episodes.is_empty()
  claim result.rhythm == rhythm_of(result.episodes)

  // The silence runs from the newest episode that was out, and not just from the last in a list.
  claim is_by_date(result.episodes) and result.silence >= 0
  claim every episode in result.episodes { result.silence <= day - episode.day }

  // Only the silence changes from one episode to the next.
  claim if result.episodes.last() is some(last) {
    ending = titles.ending(last.title)
    longest = longest_gap(feed.episodes)
    result.patience == patience_for(result.rhythm, ending, longest).as_chosen(give_up, longest)
      and result.status == status_after(result.silence, result.patience, ending)
  }

  // On Automatic, the limits are the page's own.
  claim if give_up == :automatic and result.episodes.last() is some(last) {
    result.patience
      == patience_for(result.rhythm, titles.ending(last.title), longest_gap(feed.episodes))
  }

  // No show is called abandoned before her months have passed.
  claim if days_chosen(give_up) is some(days) and result.status == :abandoned {
    every episode in result.episodes { day - episode.day > days }
  }

  // Once they have, only a finale or as long a silence that it came back from saves it.
  claim if days_chosen(give_up) is some(days) and result.silence > days {
    result.status is :abandoned | :finished or any i in 1..feed.episodes.size {
      feed.episodes[i].day - feed.episodes[i - 1].day >= result.silence
    }
  }

  // A show is finished when its latest title says so, and at no other time.
  claim (result.status == :finished)
    == (result.episodes.last() is some(last) and titles.ending(last.title) == :series)

  // The usual break is the median of breaks that this show really took.
  claim (result.rhythm.usual_break is none) == result.rhythm.breaks.is_empty()
  claim every gap in result.rhythm.breaks { is_wait(gap, result.episodes) }
  claim if result.rhythm.usual_break is some(usual) {
    is_middle(usual, result.rhythm.breaks.map(gap => gap.to - gap.from))
  }

  // A silence that's no longer than the usual break is never abandonment, or even lateness.
  claim if result.rhythm.usual_break is some(usual) and result.silence <= usual {
    result.status is not (:abandoned | :overdue)
  }

  // Even if breaks were misjudged, no show is written off in a silence like one that it comes back
  // from. That includes later ones, so looking back at a first break doesn't call it abandonment.
  claim if result.status == :abandoned {
    result.silence > 120 and every i in 1..feed.episodes.size {
      feed.episodes[i].day - feed.episodes[i - 1].day < result.silence
    }
  }

  // Nor is a dead show kept alive forever.
  claim if result.silence > result.patience.overdue { result.status is :abandoned | :finished }

  // That limit is the code's own, so these two go by the dates alone. A show is given up on once
  // it's been silent for half as long again as a year, and as every wait, each with a week's grace.
  claim if result.silence * 2 > (365 + 7) * 3
      and (every i in 1..feed.episodes.size {
        result.silence * 2 > (feed.episodes[i].day - feed.episodes[i - 1].day + 7) * 3
      }) {
    result.status is :abandoned | :finished
  }

  // It's only called releasing for four weeks, or for a week more than a wait inside its seasons.
  claim if result.status == :releasing and result.silence > 28 {
    any i in 1..result.episodes.size {
      result.silence - 7 <= result.episodes[i].day - result.episodes[i - 1].day < 100
    }
  }

  // A show that may yet release is expected to keep its pace, and any other to add nothing.
  spec is_alive = result.status is :releasing | :on_break | :overdue
  claim result.pace == if is_alive { result.rhythm.pace(result.episodes) } else { 0 }
  claim if is_alive and result.episodes.last() is some(last) and last.minutes > 0 {
    result.pace > 0
  }

  claim if is_alive and slowest_wait(result) > 0 {
    result.pace * slowest_wait(result) >= shortest_minutes(result.episodes) * 7
  }

  // Such a show has a forecast if it has seasons, which brings no more than its pace in the long
  // run.
  claim (result.forecast is not none) == (is_alive and has_seasons(result.rhythm, result.episodes))
  claim if result.forecast is some(forecast) {
    forecast.minutes_a_cycle() * 7 <= result.pace * forecast.cycle
  }

  episodes = feed.episodes.filter(it => it.day <= day)
  proof aired_come_first(feed.episodes, day)
  rhythm = rhythm_of(episodes)
  prove if rhythm.usual_break is some(usual) {
    any i in 1..feed.episodes.size { feed.episodes[i].day - feed.episodes[i - 1].day == usual }
  }

  ending = episodes.last().map(last => titles.ending(last.title)) else :open
  silence = episodes.last().map(last => day - last.day) else 0
  longest = longest_gap(feed.episodes)
  patience = patience_for(rhythm, ending, longest).as_chosen(give_up, longest)
  status = if episodes.is_empty() { :unstarted } else { status_after(silence, patience, ending) }
  cycle = if status.may_release { rhythm.days_between_premieres(episodes) } else { none }
  Habits {
    forecast: cycle.map(days => Forecast.of(episodes, days, day)),
    parts: parts_of(episodes),
    pace: if status.may_release { rhythm.pace(episodes) } else { 0 },
    episodes,
    rhythm,
    silence,
    patience,
    status,
  }
}

// Two feeds with the same episodes have the same habits, whatever trailers and reruns they have.
pub proof fn only_episodes_count(a: Feed, b: Feed, day: Day, give_up: GiveUp) {
  require identical(a.episodes, b.episodes)
  claim study(a, day, give_up) == study(b, day, give_up)
}

// Her choice only decides whether a show is abandoned. If it isn't, it stands as it does on
// Automatic, or is overdue where Automatic would have given up.
pub proof fn choice_only_moves_the_limit(feed: Feed, day: Day, give_up: GiveUp) {
  claim if study(feed, day, give_up) returns hers {
    if study(feed, day, :automatic) returns automatic {
      if hers.status == :abandoned {
        automatic.status is :on_break | :overdue | :abandoned
      } else {
        hers.status == if automatic.status == :abandoned { :overdue } else { automatic.status }
      }
    }
  }
}

pub fn Habits.is_active(self) -> Bool { @status is :releasing | :on_break }

// An active show is dependable if its breaks are alike, and five in six of its latest episodes came
// on time. It takes eight gaps to tell, or three breaks if each season comes all at once.
pub fn Habits.is_dependable(self) -> Bool {
  is_punctual = match @rhythm.beat {
    some(beat) => beat.out_of >= 8 and beat.on_time * 6 >= beat.out_of * 5
    none => @rhythm.breaks.size >= 3
  }

  @is_active() and is_punctual and @rhythm.has_even_breaks()
}
