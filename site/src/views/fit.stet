// Says whether the tray's shows fit her week, and what she can do if they don't.
import ../directory
import ../mine
import ../rules/outlook { one_too_many, suggested_time }
import ./cover { hue }
import ./words

live listener = mine.profile.listener
live paces = mine.picks.sum(pick => pick.load.pace)

// This is the time that keeping up takes her, at her speed.
live upkeep = @listener.time_for(@paces)

pub view Fit() {
  does_fit = mine.tray_fits
  week = words.length(@listener.minutes_a_week)

  <div class="fit" class.releasing={does_fit} class.abandoned={not does_fit}>
    <div role="status">
      <h3>{headline(does_fit, mine.picks.size)}</h3>
      <p>
        if not does_fit {
          "New episodes alone take {words.length(@upkeep)} a week, and you have {week}."
        } else if @upkeep == 0 {
          "Nothing new is coming, so all of your {week} goes on catching up."
        } else {
          "New episodes take {words.length(@upkeep)} of your {week}. The rest goes on catching up."
        }
      </p>
    </div>
    <Budget/>
    <Remedies/>
  </div>
}

table headline(does_fit: Bool, count: Int) -> Str {
  true  | 1 => "This fits your week"
  true  | _ => "These fit together"
  false | 1 => "This doesn't fit your week"
  false | _ => "These don't fit together"
}

// The bar is her week, with a piece for each show's new episodes. Any excess runs past a mark.
view Budget() {
  hers = F64(@listener.audio_a_week())
  whole = max(hers, F64(@paces))

  <div class="budget" aria-hidden="true">
    for pick in mine.picks if pick.load.pace > 0 {
      <span
        class="tinted"
        style.--hue={hue(directory.shows[pick.at])}
        style.width="{(F64(pick.load.pace) / whole * 100.0).round_to(1)}%"
      ></span>
    }
    if hers < whole { <i style.left="{(hers / whole * 100.0).round_to(1)}%"></i> }
  </div>
}

view Remedies() {
  if not mine.tray_fits and one_too_many(mine.picks, @listener) is some(pick) {
    <button class="link" on.click={mine.remove(pick.id)}>
      "Drop {pick.name}, and the rest fit"
    </button>
  }
  if suggested_time(mine.picks, @listener) is some(needed) {
    <button class="link" on.click={mine.set_minutes(needed)}>
      "Listen {words.length(needed)} a week to be done within a year"
    </button>
  }
}
