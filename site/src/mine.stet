// The listener's profile, which is saved in her browser and shared by its tabs.
import storage
import ./directory
import ./rules/outlook { picks_in }
import ./rules/plan { Approach, Speed, WeeklyMinutes }
import ./rules/profile { Profile }

live saved = storage.slot("profile", Profile {})

pub live profile = @saved.value
pub live picks = picks_in(@profile, directory.shows)

pub fn set_minutes(minutes: Int) {
  chosen = WeeklyMinutes.of(minutes) else return
  @saved.change(it => it.listener.minutes_a_week = chosen)
}

pub fn set_speed(speed: Speed) { @saved.change(it => it.listener.speed = speed) }

pub fn set_approach(approach: Approach) { @saved.change(it => it.approach = approach) }

pub fn add(id: Str) { @saved.change(it => it.tray.add(id)) }

pub fn remove(id: Str) { @saved.change(it => it.tray.remove(id)) }

pub fn move(id: Str, before: Text?) { @saved.change(it => it.tray.move(id, before)) }

pub fn set_heard(id: Str, count: Size) { @saved.change(it => it.set_heard(id, count)) }
