import icons { Icon }
import ../directory
import ../mine
import ../rules/show { Show }
import ./words

// Says when she would catch up with a show, if it were the only one that she listened to.
pub view CatchUp(show: Show) {
  profile = mine.profile
  load = profile.load_of(show)
  left = show.unheard(profile.heard_of(show)).size

  <p class="catch-up">
    if show.habits.status == :unstarted {
      <b>"Nothing to hear yet"</b>
      <small>"Trailers don't count"</small>
    } else if profile.days_alone(show) is some(days) {
      // The tray's date allows for her other shows, so it can differ.
      may_differ = mine.picks.any(pick => pick.id == show.id and (days > 0 or pick.days != 0))
      <b>
        {words.caught_up(directory.today, days)}
        if may_differ { " on its own" }
      </b>
      <small>
        if days > 0 {
          if words.is_over_a_century(days) { "Over a century" } else { {words.span(days)} }
          if not may_differ { " on its own" }
          " · {words.episodes(left)}, {words.length(load.backlog)}"
        } else {
          "No episodes left to hear"
        }
      </small>
    } else {
      <b class="never">"You'd never gain on it"</b>
      <small>"It adds {words.length(load.pace)} a week"</small>
    }
  </p>
}

pub view TrayButton(show: Show) {
  if show.habits.status == :unstarted { return }

  is_chosen = mine.profile.tray.ids.has(show.id)

  <button
    class="small"
    class.chosen={is_chosen}
    aria-label={if is_chosen { "In tray: {show.name}" } else { "Add {show.name}" }}
    on.click={if is_chosen { mine.remove(show.id) } else { mine.add(show.id) }}
  >
    <Icon name={if is_chosen { icons.check } else { icons.plus }}/>
    if is_chosen { "In tray" } else { "Add" }
  </button>
}
