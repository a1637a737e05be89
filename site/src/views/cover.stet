// What marks a show out wherever it appears: its cover, its color and its status.
import icons { Drawing, Icon }
import ../rules/show { Show }
import ../rules/status { Status }

table artwork(id: Str) -> (Drawing, Int) {
  "salt-and-empire"           => (icons.sailboat, 250)
  "the-night-kitchen"         => (icons.chef_hat, 310)
  "small-wonders"             => (icons.atom, 165)
  "the-lighthouse-tapes"      => (icons.cassette_tape, 55)
  "cold-harbor"               => (icons.anchor, 220)
  "second-breakfast"          => (icons.coffee, 35)
  "hedgerow"                  => (icons.bird, 135)
  "liner-notes"               => (icons.disc_3, 350)
  "dice-and-daggers"          => (icons.dices, 15)
  "the-green-room"            => (icons.mic_vocal, 155)
  "two-dads-no-plan"          => (icons.baby, 80)
  "station-nine"              => (icons.snowflake, 275)
  "a-poem-before-work"        => (icons.feather, 10)
  "the-vanishing-of-ada-voss" => (icons.footprints, 295)
  "the-long-siege"            => (icons.castle, 45)
  "ferment"                   => (icons.wheat, 105)
  "paper-trail"               => (icons.receipt, 185)
  "deep-field"                => (icons.telescope, 265)
  "tide-tables"               => (icons.shell, 200)
  "ten-cities"                => (icons.landmark, 25)
  "pocket-change"             => (icons.piggy_bank, 150)
  "the-understudy"            => (icons.drama, 330)
  "moon-harvest"              => (icons.rocket, 285)
  "lab-accidents"             => (icons.flask_conical, 120)
  "eighty-suppers"            => (icons.soup, 65)
  "owl-hours"                 => (icons.moon_star, 240)
  else                        => (icons.podcast, 0)
}

// An element with the class `tinted` and this as its `--hue` has the show's color in `--show`.
pub fn hue(show: Show) -> Int { artwork(show.id).1 }

pub view Cover(show: Show) {
  <span class="cover" aria-hidden="true"><Icon name={artwork(show.id).0}/></span>
}

pub view StatusBadge(status: Status) { <span class="verdict {status.name}">{status.label}</span> }
