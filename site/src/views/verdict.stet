// A show's status, the reason for it, and a gauge of its silence.
import ../directory
import ../rules/feed { Day, Entry }
import ../rules/habits { Habits }
import ../rules/status { Status }
import ./reasons
import ./words

pub view Verdict(entries: [Entry], habits: Habits, day: Day) {
  <section class="panel judgment {habits.status.name}">
    <div>
      <h2>
        {habits.status.label}
        if day != directory.today { <small>" on {words.date(day)}"</small> }
      </h2>
      <p>{reasons.for_status(habits)}</p>
      if reasons.for_false_signs(entries, habits, day) is some(warning) {
        <p class="muted">{warning}</p>
      }
    </div>
    if habits.status is not (:unstarted | :finished) { <Gauge habits={habits}/> }
  </section>
}

// The zones are all as wide, since a fortnight would vanish beside a year.
view Gauge(habits: Habits) {
  zones = zones_of(habits)

  <ol class="gauge" aria-label="What a silence means for this show">
    for zone in zones {
      <li class={zone.status.name} aria-current={if zone.status == habits.status { "true" }}>
        <span class="zone">
          if zone.status == habits.status {
            <i style.left="{min(100, (habits.silence - zone.from) * 100 / (zone.to - zone.from))}%"></i>
          }
        </span>
        <b>{zone.status.label}</b>
        <small>
          if zone.status == :abandoned { "after that" } else { "to {words.span(zone.to)}" }
        </small>
      </li>
    }
  </ol>
}

data Zone { key status: Status, from: Int, to: Int }

fn zones_of(habits: Habits) -> List<Zone> {
  patience = habits.patience
  [
    Zone { status: :releasing, from: 0, to: patience.releasing },
    Zone { status: :on_break, from: patience.releasing, to: patience.on_break },
    Zone { status: :overdue, from: patience.on_break, to: patience.overdue },
    Zone { status: :abandoned, from: patience.overdue, to: patience.overdue + 3 * 365 },
  ].filter(zone => zone.from < zone.to)
}
