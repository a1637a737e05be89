// Puts together all that the page infers about a show.
import ./feed { Day, Feed, Release }
import ./order { Parts, parts_of }
import ./rhythm { Rhythm, longest_gap, rhythm_of }
import ./status { Patience, Status, patience_for, status_after }
import ./titles

pub data Habits {
  episodes: List<Release>,
  rhythm: Rhythm,
  parts: Parts,
  silence: Int,  // This is the days since the latest episode, or 0 if there's been none.
  patience: Patience,
  status: Status,
  minutes_a_week: Size,  // This is the new listening to expect from now on.
}

// Returns how the show stood on this day, going by the episodes that were out by then.
pub fn study(feed: Feed, day: Day) -> Habits {
  claim result.episodes == feed.episodes.filter(it => it.day <= day)
  claim if result.episodes.last() is some(last) { result.silence == day - last.day }
  claim (result.status == :unstarted) == result.episodes.is_empty()

  // A silence that's no longer than the usual break is never abandonment, or even lateness.
  claim if result.rhythm.usual_break is some(usual) and result.silence <= usual {
    result.status is not (:abandoned | :overdue)
  }

  // Even if breaks were misjudged, no show is written off in a silence like one that it comes back
  // from. That includes later ones, so looking back at a first break doesn't call it abandonment.
  claim if result.status == :abandoned {
    result.silence > 120 and every i in 1..feed.episodes.size {
      feed.episodes[i].day - feed.episodes[i - 1].day < result.silence
    }
  }

  // Nor is a dead show kept alive forever.
  claim if result.silence > result.patience.overdue { result.status is :abandoned | :finished }

  episodes = feed.episodes.filter(it => it.day <= day)
  rhythm = rhythm_of(episodes)
  ending = episodes.last().map(last => titles.ending(last.title)) else :open
  silence = episodes.last().map(last => day - last.day) else 0
  patience = patience_for(rhythm, ending, longest_gap(feed.episodes))
  status = if episodes.is_empty() { :unstarted } else { status_after(silence, patience, ending) }
  Habits {
    parts: parts_of(episodes),
    minutes_a_week: if status.may_release { rhythm.minutes_a_week(episodes) } else { 0 },
    episodes,
    rhythm,
    silence,
    patience,
    status,
  }
}

// Two feeds with the same episodes have the same habits, whatever trailers and reruns they have.
pub proof fn only_episodes_count(a: Feed, b: Feed, day: Day) {
  require identical(a.episodes, b.episodes)
  claim study(a, day) == study(b, day)
}

pub fn Habits.is_active(self) -> Bool { @status is :releasing | :on_break }

// An active show is dependable if five in six of its latest episodes came on time, and its breaks
// are alike. It takes eight gaps to tell.
pub fn Habits.is_dependable(self) -> Bool {
  beat = @rhythm.beat else return false
  @is_active()
    and beat.out_of >= 8
    and beat.on_time * 6 >= beat.out_of * 5
    and @rhythm.has_even_breaks()
}
