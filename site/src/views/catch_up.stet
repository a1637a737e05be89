import ../directory
import ../mine
import ../rules/show { Show }
import ./words

// Says when she would catch up with a show, if it were the only one that she listened to.
pub view CatchUp(show: Show) {
  profile = mine.profile
  load = profile.load_of(show)
  left = show.unheard(profile.heard_of(show)).size

  <p class="catch-up">
    if show.habits.status == :unstarted {
      <b>"Nothing to hear yet"</b>
      <small>"Trailers don't count"</small>
    } else if profile.days_alone(show) is some(days) {
      <b>{words.caught_up(directory.today, days)}</b>
      <small>
        if days > 0 {
          "{words.span(days)} on its own · {words.episodes(left)}, {words.length(load.backlog)}"
        } else {
          "No episodes left to hear"
        }
      </small>
    } else {
      <b class="never">"You'd never gain on it"</b>
      <small>"It adds {words.length(load.arriving)} a week"</small>
    }
  </p>
}
