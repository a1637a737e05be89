// A show's releases drawn along a line of time.
import ../rules/feed { Entry, Kind }
import ../rules/habits { Habits }
import ./marks { Period }

// Draws the releases up to the day that `habits` were studied on, with the breaks and the silence.
pub view Strip(entries: [Entry], habits: Habits, period: Period, until: Int) {
  shown = Period { from: period.from, to: min(period.to, until) }

  <svg
    class="strip"
    viewBox="-1 0 {period.days() + 1} {marks.height}"
    preserveAspectRatio="none"
    aria-hidden="true"
  >
    for gap in habits.rhythm.breaks key gap.from {
      <Band period={period} from={gap.from + 1} to={gap.to - 1} class="break"/>
    }
    if habits.episodes.last() is some(last) and habits.status != :releasing {
      <Band period={period} from={last.day + 1} to={until} class="silence {habits.status.name}"/>
    }
    <path class="baseline" d="M-1 {marks.baseline}H{period.days()}"/>
    for kind in Kind.all {
      <path class={kind.name} d={marks.strokes(entries, kind, shown)}/>
    }
  </svg>
}

view Band(period: Period, from: Int, to: Int, ...rect) {
  band = period.overlap(from, to) else return
  <rect x={band.from - period.from} width={band.days()} y="0" height={marks.baseline} .../>
}

pub view Legend() {
  <ul class="legend" aria-label="Key to the drawings">
    <li><i class="episode"></i>"New episode"</li>
    <li><i class="rerun"></i>"Rerun"</li>
    <li><i class="trailer"></i>"Trailer"</li>
    <li><i class="break"></i>"Break"</li>
  </ul>
}
