part of verdicts

// Whether the episode at this position was the latest one on this day.
spec fn is_latest(feed: Feed, at: Int, day: Int) -> Bool {
  0 <= at < feed.episodes.size
    and feed.episodes[at].day <= day
    and (at + 1 == feed.episodes.size or day < feed.episodes[at + 1].day)
}

proof fn aired_by(feed: Feed, at: Int, day: Day) {
  require is_latest(feed, at, day)
  claim feed.episodes.filter(it => it.day <= day) == feed.episodes[..at + 1]

  aired_come_first(feed.episodes, day)
}

proof fn short_wait_is_releasing(feed: Feed, at: Int, day: Day, give_up: GiveUp) {
  require is_latest(feed, at, day) and day - feed.episodes[at].day < never_quiet
  require titles.ending(feed.episodes[at].title) != :series
  claim is_verdict(:releasing, feed, day, give_up)

  aired_by(feed, at, day)
}

proof fn one_study_will_do(feed: Feed, at: Int, day: Day, give_up: GiveUp) {
  require is_latest(feed, at, day)

  spec episode = feed.episodes[at]
  claim if study(feed, episode.day, give_up) returns habits {
    status = status_after(day - episode.day, habits.patience, titles.ending(episode.title))
    is_verdict(status, feed, day, give_up)
  }

  aired_by(feed, at, day)
  aired_by(feed, at, episode.day)
}
