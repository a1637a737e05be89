// How much she listens in a week, how fast, and how she goes through her tray.
import json { Json }

pub const minutes_step = 15
pub const most_minutes = 20 * 60

pub type WeeklyMinutes = Int where minutes_step <= it <= most_minutes

// This is a percentage, so 150 is one and a half times as fast.
pub type Speed = Int where 75 <= it <= 300

pub data Listener { minutes_a_week: WeeklyMinutes = 240, speed: Speed = 100 }
pub Listener is Json

pub table Approach | label: Str {
  // She catches up with the first show, and keeps up with it while she starts on the next.
  in_turn          | "One at a time"
  // She keeps pace with them all, and shares what's left evenly among those that she's behind on.
  together         | "A bit of each"
}

pub Approach is Json

// Her week in minutes of audio, for the claims. The plan never gives her a fraction of one.
pub spec fn whole_minutes(listener: Listener) -> Int {
  listener.minutes_a_week * listener.speed / 100
}

// Returns the minutes of audio that she hears in a week, rounded down.
pub fn Listener.audio_a_week(self) -> Size { @minutes_a_week * @speed / 100 }

// Returns the minutes that so much audio takes her, rounded up. A week's audio takes all of her
// week, even if rounding it down has left a minute over.
pub fn Listener.time_for(self, audio: Int) -> Int {
  if audio == @audio_a_week() { @minutes_a_week } else { (audio * 100).ceil_div(@speed) }
}
