// Sorts what a show has released into new episodes, trailers and reruns.
import time
import ./samples { latest, median }
import ./titles

part proofs/feed

// A date, counted in days from the start of 1970.
pub type Day = time.DayNumber

// This is all that the page is ever told about a release.
pub data Release { day: Day, minutes: Size, title: Text }

pub type Kind = episode | trailer | rerun

pub table Reading | kind: Kind | reason: Str {
  new_episode     | :episode   | ""
  titled_trailer  | :trailer   | "its title says so"
  too_short       | :trailer   | "far shorter than an episode"
  titled_rerun    | :rerun     | "its title says so"
  repeated        | :rerun     | "same title and length as before"
}

pub data Entry { release: Release, reading: Reading }

const longest_trailer_minutes = 10
const longest_notice_minutes = 4

pub type Feed { pub readonly entries: List<Entry> = [], pub readonly episodes: List<Release> = [] }
  // The episodes are just those entries that were read as new.
  claim @episodes == @entries.filter(it => it.reading.kind == :episode).map(it => it.release)
  // Nothing that calls itself a trailer or a rerun is among them, and none is there twice.
  claim every episode in @episodes { not is_labeled(episode) }
  claim every later in 0..@episodes.size {
    every earlier in 0..later { not repeats(@episodes[earlier], @episodes[later]) }
  }
  // Both lists are in order of date, which silences and gaps are measured by.
  claim is_by_date(@entries.map(it => it.release)) and is_by_date(@episodes)
  // Each release was read against the episodes before it, and nothing else.
  claim @episodes == episodes_among(@entries.map(it => it.release))

pub spec fn is_by_date(releases: [Release]) -> Bool {
  every later in 0..releases.size {
    every earlier in 0..later { releases[earlier].day <= releases[later].day }
  }
}

pub spec fn is_labeled(release: Release) -> Bool {
  titles.has_trailer_label(release.title) or titles.has_rerun_label(release.title)
}

// This is kept apart from `is_same_recording`, so that one slip can't change both.
spec fn repeats(a: Release, b: Release) -> Bool {
  a.title == b.title and -1 <= a.minutes - b.minutes <= 1
}

spec fn is_counted(release: Release, episodes: [Release]) -> Bool {
  any it in episodes {
    it == release or (it.day <= release.day and repeats(it, release))
  }
}

// The releases may come in any order.
pub fn Feed.of(releases: [Release]) -> Feed {
  // Every release is listed once, and none is made up.
  claim is_permutation(result.entries.map(it => it.release), releases)
  claim every episode in result.episodes { releases.has(episode) }

  // Those of one day stay in the order that they came in.
  claim keeps_ties(result.entries.map(it => it.release), releases, (a, b) => a.day < b.day)

  // Caution mustn't lose real episodes. One of full length with no label counts, unless it repeats
  // an episode that was out by then.
  claim every release in releases {
    if not is_labeled(release) and release.minutes > 10 { is_counted(release, result.episodes) }
  }

  var feed = Feed {}
  by_date = releases.sorted_by(it => it.day)
  for at, release in by_date {
    invariant feed.entries.map(it => it.release) == by_date[..at]
    invariant every it in by_date[..at] {
      if not is_labeled(it) and it.minutes > 10 { is_counted(it, feed.episodes) }
    }

    feed.add(release)
  }

  feed
}

fn Feed.add(edit self, release: Release) {
  proved require every entry in @entries { entry.release.day <= release.day }
  claim if is_labeled(release) { identical(@episodes, old @episodes) }

  // One of full length with no label counts or is a repeat, and no episode is ever dropped.
  claim if not is_labeled(release) and release.minutes > 10 { is_counted(release, @episodes) }
  claim @episodes == old @episodes or @episodes == old @episodes + [release]

  reading = read(release, @episodes)
  @entries.push(Entry { release, reading })
  if reading.kind == :episode { @episodes.push(release) }
}

// A release is judged against the episodes before it and nothing else. So a trailer or a rerun
// can't sway how another release is read, and a reading never changes later.
fn read(release: Release, earlier: [Release]) -> Reading {
  if is_titled_trailer(release) { return :titled_trailer }
  if titles.has_rerun_label(release.title) { return :titled_rerun }
  if earlier.any(episode => is_same_recording(episode, release)) { return :repeated }
  if is_too_short(release, earlier) { return :too_short }
  :new_episode
}

fn is_titled_trailer(release: Release) -> Bool {
  titles.has_trailer_label(release.title)
    or (release.minutes <= longest_trailer_minutes and titles.mentions_trailer(release.title))
}

// A minute's difference leaves room for a new introduction.
fn is_same_recording(a: Release, b: Release) -> Bool {
  (a.minutes - b.minutes).abs() <= 1 and a.title == b.title
}

// Three minutes is a notice on an hour-long show, but a whole episode on a show of short poems.
fn is_too_short(release: Release, earlier: [Release]) -> Bool {
  if release.minutes > longest_notice_minutes { return false }
  usual = median(latest(earlier, 10).map(it => it.minutes)) else return false
  release.minutes * 5 <= usual
}

// The episodes of a feed that has these releases, in this order.
spec fn episodes_among(releases: [Release]) -> [Release] {
  claim result.size <= releases.size

  last = releases.last() else return []
  earlier = episodes_among(releases[..releases.size - 1])
  if is_new(last, earlier) { earlier + [last] } else { earlier }
}

spec fn is_new(release: Release, earlier: [Release]) -> Bool {
  opaque

  claim if result { not is_labeled(release) }

  earlier.size <= Size.max_items()
    and read(release, earlier) returns _
    and read(release, earlier) == :new_episode
}

pub spec fn unlabeled(feed: Feed) -> [Release] {
  feed.entries.map(it => it.release).filter(it => not is_labeled(it))
}

// Labeled trailers and reruns can be put anywhere in a feed, and its episodes stay the same.
pub proof fn labeled_releases_change_nothing(a: Feed, b: Feed) {
  require unlabeled(a) == unlabeled(b)
  claim a.episodes == b.episodes

  // Each feed has the episodes that its unlabeled releases would give by themselves.
  labeled_are_skipped(a.entries.map(it => it.release))

  // So does this one, and those releases are the same.
  labeled_are_skipped(b.entries.map(it => it.release))
}

// What was out by some day is the start of the whole history.
pub proof fn aired_come_first(episodes: [Release], day: Int) {
  require is_by_date(episodes)

  spec aired = episodes.filter(it => it.day <= day)
  claim aired == episodes[..aired.size]
  claim every i, it in episodes { (it.day <= day) == (i < aired.size) }

  if episodes.size > 0 { aired_come_first(episodes[..episodes.size - 1], day) }
}
