// How a show stood on each day of its life.
import ./feed { Day, Feed }
import ./habits { study }
import ./status { Status, status_after }
import ./titles

// Both ends are included.
pub data Spell { key from: Int, to: Int, status: Status }

// No show counts as quiet after a wait this short, so there's no need to study it.
const never_quiet = 7

// Returns the spells from the first episode until today. Only a new episode changes a show's
// habits, so one study does for the whole of the silence after it.
pub fn spells(feed: Feed, today: Day) -> List<Spell> {
  var found = List<Spell>()
  aired = feed.episodes.filter(it => it.day <= today)
  for at, episode in aired {
    next = aired.get(at + 1)?.day else today + 1
    ending = titles.ending(episode.title)
    if next - episode.day <= never_quiet and ending != :series {
      for day in episode.day..next { extend(edit found, day, :releasing) }
      continue
    }

    patience = study(feed, episode.day).patience
    for day in episode.day..next {
      extend(edit found, day, status_after(day - episode.day, patience, ending))
    }
  }

  found
}

fn extend(edit spells: List<Spell>, day: Int, status: Status) {
  if spells.last()?.status == status {
    spells[spells.size - 1].to = day
  } else {
    spells.push(Spell { from: day, to: day, status })
  }
}
