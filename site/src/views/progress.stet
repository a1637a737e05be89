// Where the listener says how far into a show she already is.
import ../mine
import ../rules/show { Show }
import ./catch_up { CatchUp }
import ./slider { Slider }
import ./words

pub view Progress(show: Show) {
  heard: Int = mine.profile.heard_of(show)
  minute = mine.profile.place_in(show).minute
  total = show.habits.episodes.size

  if total == 0 { return }

  <section class="panel progress">
    <div>
      <h2>"Catching up"</h2>
      <CatchUp show={show}/>
    </div>
    <label>
      <span>"Already heard " <b>"{heard} of {words.episodes(total)}"</b></span>
      <Slider
        aria-label="Already heard"
        min="0"
        max={total}
        at={heard}
        on.slide={mine.set_heard(show.id, value)}
      />
      <small id="next-up">
        if show.unheard(heard).first() is some(next) {
          "Next up: {next.title}"
          if minute > 0 { ", from minute {minute}" }
        } else {
          "You've heard them all."
        }
      </small>
    </label>
  </section>
}
