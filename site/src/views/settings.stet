// Where the listener says how much she listens, how fast, and when she gives up on a show.
import ../mine
import ../rules/listener { Speed, minutes_step, most_minutes }
import ../rules/status { GiveUp }
import ./slider { Slider }
import ./words

const speeds: List<Speed> = [75, 100, 125, 150, 175, 200]

pub view Settings() {
  listener = mine.profile.listener
  minutes: Int = listener.minutes_a_week

  <section>
    <h2>"Your week"</h2>
    <label>
      <span class="reading">"Listening time" <b>"{words.length(minutes)} a week"</b></span>
      <Slider
        aria-label="Listening time"
        aria-valuetext="{words.length(minutes)} a week"
        min={minutes_step}
        max={most_minutes}
        step={minutes_step}
        at={minutes}
        on.slide={mine.set_minutes(value)}
      />
    </label>
    <div class="segmented" role="group" aria-label="Playback speed">
      for speed in speeds {
        <button aria-pressed={speed == listener.speed} on.click={mine.set_speed(speed)}>
          {words.speed(speed)}
        </button>
      }
    </div>
    <small class="muted" id="audio-a-week">
      "At {words.speed(listener.speed)} speed, that's "
      "{words.length(listener.audio_a_week())} of audio a week."
    </small>
    <label class="give-up">
      "Give up after"
      <select value={mine.give_up} on.change={mine.set_give_up(value)}>
        for choice in GiveUp.all { <option value={choice.name}>{choice.label}</option> }
      </select>
    </label>
    <small class="muted">
      if mine.give_up == :automatic {
        "Each show's own history decides when it's abandoned."
      } else {
        "A show's usual break is never cut short."
      }
    </small>
  </section>
}
