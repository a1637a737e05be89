// The listener's profile, which is saved in her browser and shared by its tabs.
import storage
import ./directory
import ./rules/dates { fits }
import ./rules/feed { Day }
import ./rules/lines { Line }
import ./rules/listener { Approach, Speed, WeeklyMinutes }
import ./rules/outlook { picks_in }
import ./rules/plan { monday_of }
import ./rules/profile { Profile }
import ./rules/show { Show }
import ./rules/status { GiveUp }

live saved = storage.slot("profile", Profile {})

pub live profile = @saved.value
pub live picks = picks_in(@profile, directory.shows)
pub live tray_fits = fits(@picks.map(it => it.load), @profile.listener)

// The shows are studied again when this changes, and not whenever the rest of her profile does.
pub live give_up = @profile.give_up

pub fn set_minutes(minutes: Int) {
  chosen = WeeklyMinutes.of(minutes) else return
  @saved.change(it => it.listener.minutes_a_week = chosen)
}

pub fn set_speed(speed: Speed) { @saved.change(it => it.listener.speed = speed) }

pub fn set_give_up(choice: GiveUp) { @saved.change(it => it.set_give_up(choice)) }

pub fn set_approach(approach: Approach) { @saved.change(it => it.approach = approach) }

pub fn add(id: Str) { @saved.change(it => it.tray.add(id)) }

pub fn remove(id: Str) { @saved.change(it => it.tray.remove(id)) }

pub fn move(id: Str, before: Text?) { @saved.change(it => it.tray.move(id, before)) }

pub fn set_heard(id: Str, count: Size) { @saved.change(it => it.set_heard(id, count)) }

pub fn tick(show: Show, lines: [Line]) {
  monday = this_monday()
  @saved.change(it => it.tick(show, monday, lines))
}

pub fn untick(id: Str, line: Line) {
  monday = this_monday()
  @saved.change(it => it.untick(id, monday, line))
}

// A tab that still shows last week mustn't replace the ticks that another has made in this one.
fn this_monday() -> Day {
  directory.check_the_date()
  monday_of(directory.today)
}
