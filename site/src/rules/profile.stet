// All that the page remembers about its listener.
import json { Json }
import ./plan { Approach, Listener, Load, days_to_catch_up }
import ./show { Show }
import ./tray { Tray }

pub data Profile {
  listener: Listener = Listener {},
  tray: Tray = Tray(),
  approach: Approach = :in_turn,
  heard: Map<Text, Size> = Map(),  // This is how many episodes she has heard, by the show's id.
}

pub Profile is Json

pub fn Profile.heard_of(self, show: Show) -> Size {
  min(@heard.get(show.id) else 0, show.habits.episodes.size)
}

pub fn Profile.load_of(self, show: Show) -> Load { show.load(@heard_of(show)) }

// Returns the days that she'd take to catch up if she listened to nothing else.
pub fn Profile.days_alone(self, show: Show) -> Int? {
  claim (result is none)
    == (show.habits.minutes_a_week * 100 >= @listener.minutes_a_week * @listener.speed)

  days_to_catch_up([@load_of(show)], 0, @listener, :in_turn)
}
