// The listener's profile, which is saved in her browser and shared by its tabs.
import storage
import ./rules/plan { Speed, WeeklyMinutes }
import ./rules/profile { Profile }

live saved = storage.slot("profile", Profile {})

pub live profile = @saved.value

pub fn set_minutes(minutes: Int) {
  chosen = WeeklyMinutes.of(minutes) else return
  @saved.change(it => it.listener.minutes_a_week = chosen)
}

pub fn set_speed(speed: Speed) { @saved.change(it => it.listener.speed = speed) }
