// What the tray shows: whether its shows fit together, and when she'd catch up with each.
import ./plan { Listener, Load, days_to_catch_up, fits }
import ./profile { Profile }
import ./show { Show }

// `at` is the show's position in the directory.
pub data Pick { key id: Text, name: Text, at: Size, load: Load, days: Int? = none }

// An id that the directory no longer has is passed over.
pub fn picks_in(profile: Profile, shows: [Show]) -> List<Pick> {
  spec audio = profile.listener.minutes_a_week * profile.listener.speed
  claim every pick in result {
    pick.at < shows.size and pick.load.arriving == shows[pick.at].habits.minutes_a_week
  }

  claim every pick in result {
    (pick.days is none) == (result.sum(it => it.load.arriving) * 100 >= audio)
  }

  chosen = profile.tray.ids.filter_map(id => shows.find_where(show => show.id == id))
  loads = chosen.map(at => profile.load_of(shows[at]))
  List.filled_by(chosen.size, i => Pick {
    id: shows[chosen[i]].id,
    name: shows[chosen[i]].name,
    at: chosen[i],
    load: loads[i],
    days: days_to_catch_up(loads, i, profile.listener, profile.approach),
  })
}

// Returns the lightest show whose removal would let the others fit, if there's one.
pub fn one_too_many(picks: [Pick], listener: Listener) -> Pick? {
  if picks.size < 2 { return none }
  enough = picks.filter(
    pick => fits(picks.filter(other => other.id != pick.id).map(it => it.load), listener)
  )
  enough.min_by(pick => pick.load.arriving)
}
