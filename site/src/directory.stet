// The day that it is for the listener, and the shows as they stand on that day.
import locale
import time
import ./catalog/catalog { shows_on }
import ./mine
import ./rules/feed { Day }

pub var today = local_day()
pub live shows = shows_on(@today, mine.give_up)

// A tab that's left open overnight gets the new day's episodes, and on Monday the new week.
task follow_the_date {
  loop {
    await sleep(1m)
    check_the_date()
  }
}

pub fn check_the_date() {
  if local_day() != @today { @today = local_day() }
}

fn local_day() -> Day {
  now = Clock.now()
  (locale.local_date(now) else time.date(now)).day_number()
}
