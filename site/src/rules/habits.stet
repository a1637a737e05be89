// Puts together all that the page infers about a show.
import ./feed { Day, Feed, Release, aired_come_first, is_by_date }
import ./forecast { Forecast }
import ./order { Parts, parts_of }
import ./rhythm { Rhythm, has_seasons, is_wait, longest_gap, rhythm_of, shortest_minutes }
import ./samples { is_middle }
import ./status { GiveUp, Patience, Status, patience_for, status_after }
import ./titles

part claims/habits

pub data Habits {
  episodes: List<Release>,
  rhythm: Rhythm,
  parts: Parts,
  silence: Int,  // This is the days since the latest episode, or 0 if there's been none.
  patience: Patience,
  status: Status,
  pace: Size,           // This is the minutes a week to expect from now on.
  forecast: Forecast?,  // This says when to expect it, if the show has seasons.
}

// Returns how the show stood on this day, going by the episodes that were out by then. Its other
// claims are in claims/habits.stet, by subject.
pub fn study(feed: Feed, day: Day, give_up: GiveUp = :automatic) -> Habits {
  // The brief's rule is that a silence no longer than the usual break is never abandonment. Nor is
  // it even lateness.
  claim if result.rhythm.usual_break is some(usual) and result.silence <= usual {
    result.status is not (:abandoned | :overdue)
  }

  // The rest are here because other proofs go by them. First is what the status comes from.
  claim result.episodes == feed.episodes.filter(it => it.day <= day) and is_by_date(result.episodes)
  claim if result.episodes.last() is some(last) { result.silence == day - last.day }
  claim result.rhythm == rhythm_of(result.episodes)
  claim if result.episodes.last() is some(last) {
    ending = titles.ending(last.title)
    longest = longest_gap(feed.episodes)
    result.patience == patience_for(result.rhythm, ending, longest).as_chosen(give_up, longest)
      and result.status == status_after(result.silence, result.patience, ending)
  }

  // A usual break is a wait that the show has come back from.
  claim if result.rhythm.usual_break is some(usual) {
    any i in 1..feed.episodes.size { feed.episodes[i].day - feed.episodes[i - 1].day == usual }
  }

  claim has_its_pace(result)
  claim has_its_forecast(result)

  episodes = feed.episodes.filter(it => it.day <= day)
  proof aired_come_first(feed.episodes, day)
  rhythm = rhythm_of(episodes)
  prove if rhythm.usual_break is some(usual) {
    any i in 1..feed.episodes.size { feed.episodes[i].day - feed.episodes[i - 1].day == usual }
  }

  ending = episodes.last().map(last => titles.ending(last.title)) else :open
  silence = episodes.last().map(last => day - last.day) else 0
  longest = longest_gap(feed.episodes)
  patience = patience_for(rhythm, ending, longest).as_chosen(give_up, longest)
  status = if episodes.is_empty() { :unstarted } else { status_after(silence, patience, ending) }
  cycle = if status.may_release { rhythm.days_between_premieres(episodes) } else { none }
  Habits {
    forecast: cycle.map(days => Forecast.of(episodes, days, day)),
    parts: parts_of(episodes),
    pace: if status.may_release { rhythm.pace(episodes) } else { 0 },
    episodes,
    rhythm,
    silence,
    patience,
    status,
  }
}

pub fn Habits.is_active(self) -> Bool { @status is :releasing | :on_break }

// An active show is dependable if its breaks are alike, and five in six of its latest episodes came
// on time. It takes eight gaps to tell, or three breaks if each season comes all at once.
pub fn Habits.is_dependable(self) -> Bool {
  is_punctual = match @rhythm.beat {
    some(beat) => beat.out_of >= 8 and beat.on_time * 6 >= beat.out_of * 5
    none => @rhythm.breaks.size >= 3
  }

  @is_active() and is_punctual and @rhythm.has_even_breaks()
}
