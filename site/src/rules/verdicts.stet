// How a show stood on each day of its life.
import ./feed { Day, Feed, aired_come_first }
import ./habits { study }
import ./status { GiveUp, Status, status_after }
import ./titles

part proofs/verdicts

// Both ends are included.
pub data Spell { key from: Int, to: Int, status: Status }

// No show counts as quiet after a wait this short, so there's no need to study it.
const never_quiet = 7

// Whether the spells run from one day to another, with no day left out or covered twice.
spec fn covers(spells: [Spell], from: Int, to: Int) -> Bool {
  if spells.is_empty() { return to == from - 1 }
  spells[0].from == from
    and spells[spells.size - 1].to == to
    and (every spell in spells { spell.from <= spell.to })
    and every i in 1..spells.size { spells[i].from == spells[i - 1].to + 1 }
}

// Whether a study of the feed on this day gives this status.
spec fn is_verdict(status: Status, feed: Feed, day: Int, give_up: GiveUp) -> Bool {
  opaque

  if Day.of(day) is some(date) {
    if study(feed, date, give_up) returns habits { habits.status == status }
  }
}

spec fn agree(spells: [Spell], feed: Feed, give_up: GiveUp) -> Bool {
  every spell in spells {
    every day in spell.from..=spell.to { is_verdict(spell.status, feed, day, give_up) }
  }
}

// Returns the spells from the first episode until today. Only a new episode changes a show's
// habits, so one study does for the whole of the silence after it.
pub fn spells(feed: Feed, today: Day, give_up: GiveUp = :automatic) -> List<Spell> {
  claim agree(result, feed, give_up)
  claim if feed.episodes.first() is some(first) and first.day <= today {
    covers(result, first.day, today)
  } else {
    result.is_empty()
  }

  var found = List<Spell>()
  aired = feed.episodes.filter(it => it.day <= today)
  proof aired_come_first(feed.episodes, today)
  spec start = aired.first()?.day else today + 1
  for at, episode in aired {
    invariant agree(found, feed, give_up)
      and covers(found, start, (aired.get(at)?.day else today + 1) - 1)

    next = aired.get(at + 1)?.day else today + 1
    ending = titles.ending(episode.title)
    if next - episode.day <= never_quiet and ending != :series {
      for day in episode.day..next {
        invariant agree(found, feed, give_up) and covers(found, start, day - 1)

        proof short_wait_is_releasing(feed, at, day, give_up)
        extend(edit found, day, :releasing)
      }

      continue
    }

    patience = study(feed, episode.day, give_up).patience
    for day in episode.day..next {
      invariant agree(found, feed, give_up) and covers(found, start, day - 1)

      proof one_study_will_do(feed, at, day, give_up)
      extend(edit found, day, status_after(day - episode.day, patience, ending))
    }
  }

  found
}

fn extend(edit spells: List<Spell>, day: Int, status: Status) {
  if spells.last()?.status == status {
    spells[spells.size - 1].to = day
  } else {
    spells.push(Spell { from: day, to: day, status })
  }
}
