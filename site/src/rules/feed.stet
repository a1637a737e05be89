// Sorts what a show has released into new episodes, trailers and reruns.
import time
import ./samples { latest, median }
import ./titles

// A date, counted in days from the start of 1970.
pub type Day = time.DayNumber

// This is all that the page is ever told about a release.
pub data Release { day: Day, minutes: Size, title: Text }

pub type Kind = episode | trailer | rerun

pub table Reading | kind: Kind | reason: Str {
  fresh           | :episode   | ""
  titled_trailer  | :trailer   | "its title says so"
  too_short       | :trailer   | "far shorter than an episode"
  titled_rerun    | :rerun     | "its title says so"
  repeated        | :rerun     | "same title and length as before"
}

pub data Entry { release: Release, reading: Reading }

const longest_trailer_minutes = 10
const longest_notice_minutes = 4

pub type Feed { pub readonly entries: List<Entry> = [], pub readonly episodes: List<Release> = [] }
  // The episodes are just those entries that were read as new.
  claim @episodes == @entries.filter(it => it.reading.kind == :episode).map(it => it.release)
  // Nothing that calls itself a trailer or a rerun is among them, and none is there twice.
  claim every episode in @episodes {
    not titles.has_trailer_label(episode.title) and not titles.has_rerun_label(episode.title)
  }
  claim every later in 0..@episodes.size {
    every earlier in 0..later { not is_same_recording(@episodes[earlier], @episodes[later]) }
  }

// The releases may come in any order.
pub fn Feed.of(releases: [Release]) -> Feed {
  claim result.entries.size == releases.size

  var feed = Feed {}
  for release in releases.sorted_by(it => it.day) { feed.add(release) }

  feed
}

fn Feed.add(edit self, release: Release) {
  spec is_labeled = titles.has_trailer_label(release.title) or titles.has_rerun_label(release.title)
  claim if is_labeled { identical(@episodes, old @episodes) }

  // Caution mustn't lose real episodes, so one of full length with a new, unlabeled title counts.
  claim if not is_labeled
      and release.minutes > 10
      and (every it in old @episodes { it.title != release.title }) {
    @episodes == old @episodes + [release]
  }

  reading = read(release, @episodes)
  @entries.push(Entry { release, reading })
  if reading.kind == :episode { @episodes.push(release) }
}

// A release is judged against the episodes before it and nothing else. So a trailer or a rerun
// can't sway how another release is read, and a reading never changes later.
fn read(release: Release, earlier: [Release]) -> Reading {
  if is_titled_trailer(release) { return :titled_trailer }
  if titles.has_rerun_label(release.title) { return :titled_rerun }
  if earlier.any(episode => is_same_recording(episode, release)) { return :repeated }
  if is_too_short(release, earlier) { return :too_short }
  :fresh
}

fn is_titled_trailer(release: Release) -> Bool {
  titles.has_trailer_label(release.title)
    or (release.minutes <= longest_trailer_minutes and titles.mentions_trailer(release.title))
}

// A minute's difference leaves room for a new introduction.
fn is_same_recording(a: Release, b: Release) -> Bool {
  (a.minutes - b.minutes).abs() <= 1 and a.title == b.title
}

// Three minutes is a notice on an hour-long show, but a whole episode on a show of short poems.
fn is_too_short(release: Release, earlier: [Release]) -> Bool {
  if release.minutes > longest_notice_minutes { return false }
  usual = median(latest(earlier, 10).map(it => it.minutes)) else return false
  release.minutes * 5 <= usual
}
