// Puts lengths of time, and a show's habits, into words.
import time
import ../rules/feed { Day }
import ../rules/habits { Habits }
import ../rules/lines { Line }

pub fn date(day: Day) -> Text {
  on = time.Date.from_day_number(day)
  "{on.day} {time.month_names[on.month - 1][..3]} {on.year}"
}

// Rounds to the unit that a person would use.
pub fn span(days: Int) -> Text {
  match days {
    ..14 => days.with_noun("day", "days")
    ..126 => "{(days + 3) / 7} weeks"
    ..700 => "{(days * 12 + 182) / 365} months"
    ..3650 => "{(F64(days) / 365.25).to_fixed(1).replace(".0", "")} years"
    else => "{((days + 182) / 365).with_commas()} years"
  }
}

pub fn ago(days: Int) -> Text {
  match days {
    0 => "today"
    1 => "yesterday"
    else => "{span(days)} ago"
  }
}

// Minutes are dropped from a length that's too great for them to matter.
pub fn length(minutes: Int) -> Text {
  if minutes < 60 { return "{minutes} min" }
  if minutes % 60 == 0 or minutes >= 24 * 60 { return "{(minutes + 30) / 60} h" }
  "{minutes / 60} h {minutes % 60} min"
}

// A plan's figures have to add up, so they're never rounded.
pub fn minutes(count: Int) -> Text { "{count.with_commas()} min" }

// Says which minutes to play of an episode that's cut.
pub fn part(line: Line) -> Text {
  if line.from == 0 { return "Play the first {line.to} of {line.length} min" }
  if line.to < line.length {
    return "Play minutes {line.from} to {line.to} of {line.length}"
  }

  "Play the last {line.minutes()} of {line.length} min, from minute {line.from}"
}

pub fn episodes(count: Int) -> Text { count.with_noun("episode", "episodes") }

// Says how often the show releases, or used to.
pub fn cadence(habits: Habits) -> Text {
  beat = habits.rhythm.beat else {
    return if habits.rhythm.breaks.is_empty() { "Too soon to tell" } else { "A season at once" }
  }

  if not beat.is_steady() { return "Irregular" }
  if habits.rhythm.breaks.size < 2 { every(beat.usual) } else { "{every(beat.usual)}, in seasons" }
}

fn every(days: Int) -> Text {
  match days {
    ..=1 => "Most days"
    ..=4 => "Twice a week"
    ..=10 => "Weekly"
    26..=35 => "Monthly"
    else => "Every {(days + 3) / 7} weeks"
  }
}

// Sets the show's real habit beside the schedule that it's listed with.
pub fn real_schedule(habits: Habits) -> Text {
  match habits.status {
    :unstarted => "Only trailers"
    :finished => "Ended {ago(habits.silence)}"
    :abandoned | :overdue => "Silent for {span(habits.silence)}"
    :releasing | :on_break => cadence(habits)
  }
}

pub fn speed(percent: Int) -> Text {
  decimals = if percent % 100 == 0 { 0 } else if percent % 10 == 0 { 1 } else { 2 }
  "{(F64(percent) / 100.0).to_fixed(decimals)}×"
}

// A date more than a lifetime away would be no use, and may be past the end of the calendar.
pub fn is_over_a_century(days: Int) -> Bool { days > 100 * 365 }

pub fn caught_up(today: Day, days: Int) -> Text {
  if days == 0 { return "You're caught up" }
  if is_over_a_century(days) {
    "Over a century to catch up"
  } else {
    "Caught up by {date(today + days)}"
  }
}
