// What the tray shows: whether its shows fit together, when she'd catch up with each, and
// what it suggests.
import ./dates {
  Load, days_to_catch_up, fits, is_her_day, minutes_to_finish_in_a_year, weeks_in_suggested_year,
}
import ./listener { Listener, most_minutes, whole_minutes }
import ./profile { Profile, backlog, outruns_her }
import ./show { Show }

// `at` is the show's position in the directory.
pub data Pick { key id: Text, name: Text, at: Size, load: Load, days: Int? = none }

// An id that the directory no longer has is passed over.
pub fn picks_in(profile: Profile, shows: [Show]) -> List<Pick> {
  spec audio = whole_minutes(profile.listener)
  claim every pick in result {
    pick.at < shows.size and pick.load.pace == shows[pick.at].habits.pace
  }

  claim every pick in result {
    (pick.days is none) == (result.sum(it => it.load.pace) >= audio)
  }

  claim if (any pick in result { outruns_her(profile, shows[pick.at]) }) {
    every pick in result { pick.days is none }
  }

  // The rows are her shows, in her order, and each has its own name and backlog.
  claim result.map(it => it.id) == profile.tray.ids.filter(id => shows.any(show => show.id == id))
  claim every pick in result {
    show = shows[pick.at]
    pick.id == show.id
      and pick.name == show.name
      and pick.load.backlog == backlog(profile, show)
      and pick.load.forecast == show.habits.forecast
  }

  // Each row's days are the first that cover what her approach puts before that show's end.
  claim every i, pick in result {
    if pick.days is some(days) {
      is_her_day(days, result.map(it => it.load), i, profile.listener, profile.approach)
    }
  }

  chosen = profile.tray.ids.filter_map(id => shows.find_where(show => show.id == id))
  loads = chosen.map(at => profile.load_of(shows[at]))
  picks = List.filled_by(chosen.size, i => Pick {
    id: shows[chosen[i]].id,
    name: shows[chosen[i]].name,
    at: chosen[i],
    load: loads[i],
    days: days_to_catch_up(loads, i, profile.listener, profile.approach),
  })

  prove identical(picks.map(it => it.load), loads)
  picks
}

spec fn fit_without(dropped: Pick, picks: [Pick], listener: Listener) -> Bool {
  picks.filter(it => it.id != dropped.id).sum(it => it.load.pace) < whole_minutes(listener)
}

// Returns the lightest show whose removal would let the others fit, if there's one.
pub fn one_too_many(picks: [Pick], listener: Listener) -> Pick? {
  claim if result is some(dropped) { picks.has(dropped) and fit_without(dropped, picks, listener) }

  if picks.size < 2 { return none }
  enough = picks.filter(
    pick => fits(picks.filter(other => other.id != pick.id).map(it => it.load), listener)
  )
  enough.min_by(pick => pick.load.pace)
}

// Returns the weekly time that would have her done within a year, if the tray should suggest it.
pub fn suggested_time(picks: [Pick], listener: Listener) -> Int? {
  spec enough = minutes_to_finish_in_a_year(picks.map(it => it.load), listener.speed)
  spec is_done = every pick in picks { pick.days is some(days) and days < 52 * 7 }
  claim result
    == if not is_done and listener.minutes_a_week < enough <= 20 * 60 { some(enough) } else { none }

  needed = minutes_to_finish_in_a_year(picks.map(it => it.load), listener.speed)

  // That allows for a whole year's seasons, but she may be done before the next one starts.
  if picks.all(pick => pick.days is some(days) and days < weeks_in_suggested_year * 7) {
    return none
  }

  if listener.minutes_a_week < needed <= most_minutes { needed } else { none }
}
