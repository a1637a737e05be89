// Judges what a show's silence means, by the standard of its own history or by the listener's.
import json { Json }
import ./rhythm { Rhythm }
import ./titles { Ending }

pub table Status | label: Str        | may_release: Bool {
  unstarted      | "No episodes yet" | false
  releasing      | "Releasing"       | true
  on_break       | "On a break"      | true
  overdue        | "Overdue"         | true
  abandoned      | "Abandoned"       | false
  finished       | "Finished"        | false
}

// How long a silence makes her give up on a show. On Automatic, its history decides.
pub table GiveUp | label: Str  | months: Int? {
  automatic      | "Automatic" | none
  four_months    | "4 months"  | 4
  six_months     | "6 months"  | 6
  nine_months    | "9 months"  | 9
  twelve_months  | "12 months" | 12
}

pub GiveUp is Json

// The most days of silence for which a show is still releasing, on a break, or merely overdue.
pub data Patience { releasing: Int, on_break: Int, overdue: Int }

const days_of_grace = 7
const least_patience = 120
const days_in_a_month = 30

// A first season that ends with a finale has no earlier break to go by, so it's given a year.
const first_break = 365

// `longest_gap` is the longest silence that the show is known to have come back from.
pub fn patience_for(rhythm: Rhythm, ending: Ending, longest_gap: Int) -> Patience {
  releasing = (rhythm.beat?.longest else 21) + days_of_grace
  expected_break = rhythm.usual_break else (if ending == :season { first_break } else { 0 })
  on_break = max(releasing, expected_break + days_of_grace)
  Patience { releasing, on_break, overdue: max(least_patience, max(on_break, longest_gap) * 3 / 2) }
}

// Puts her limit in place of the page's own. A usual break is never abandonment, whatever she has
// chosen, so her limit too waits out the longest silence that the show has come back from.
pub fn Patience.as_chosen(self, give_up: GiveUp, longest_gap: Int) -> Patience {
  months = give_up.months else return self
  overdue = max(months * days_in_a_month, longest_gap)
  Patience { releasing: @releasing, on_break: min(@on_break, overdue), overdue }
}

pub fn status_after(silence: Int, patience: Patience, ending: Ending) -> Status {
  if ending == :series { return :finished }
  if silence <= patience.releasing { return :releasing }
  if silence <= patience.on_break { return :on_break }
  if silence <= patience.overdue { :overdue } else { :abandoned }
}
