import ../directory
import ../mine
import ../rules/burndown { Layer, layers }
import ./cover { hue }
import ./words

// Draws the unheard hours from today until she has caught up with the whole tray.
pub view Burndown() {
  stack = layers(mine.picks, mine.profile.approach)
  top = stack.last() else return
  (minutes, days) = (top.edge[0].minutes, top.edge[top.edge.size - 1].day)

  if days == 0 { return }

  wait = if words.is_over_a_century(days) { "over a century" } else { words.span(days) }

  <figure class="burndown">
    <b>"{words.length(minutes)} to hear"</b>
    <svg viewBox="0 0 100 100" preserveAspectRatio="none" aria-hidden="true">
      for layer in stack.reversed() {
        <polygon
          class="tinted"
          style.--hue={hue(directory.shows[layer.at])}
          points={outline(layer, days, minutes)}
        />
      }
    </svg>
    <figcaption><span>"today"</span><span>"all heard in {wait}"</span></figcaption>
  </figure>
}

fn outline(layer: Layer, days: Int, minutes: Int) -> Text {
  corners = layer.edge.map(it => "{percent(it.day, days)},{percent(minutes - it.minutes, minutes)}")
  "0,100 {corners.join(" ")}"
}

fn percent(part: Int, whole: Int) -> F64 { (F64(part) / F64(whole) * 100.0).round_to(1) }
