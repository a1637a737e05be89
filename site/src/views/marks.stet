// Lays out releases along a line of days. One unit across is a day, so a drawing can be stretched
// to any width.
import ../rules/feed { Entry, Kind }

// The days that a drawing covers, with both ends.
pub data Period { from: Int, to: Int }

pub fn Period.days(self) -> Int { @to - @from + 1 }

pub fn Period.has(self, day: Int) -> Bool { @from <= day <= @to }

// Returns how much of the period's width so many days take up.
pub fn Period.percent(self, days: Int) -> F64 { (F64(days * 100) / F64(@days())).round_to(2) }

// Returns the part of another period that's inside this one.
pub fn Period.overlap(self, from: Int, to: Int) -> Period? {
  shared = Period { from: max(from, @from), to: min(to, @to) }
  if shared.days() > 0 { shared } else { none }
}

// Episodes stand on this line, and whatever isn't new hangs below it.
pub const baseline = 36
pub const height = 48

// Returns an SVG path with a stroke for each release of one kind.
pub fn strokes(entries: [Entry], kind: Kind, period: Period) -> Text {
  var path = ""
  for entry in entries {
    if entry.reading.kind != kind or not period.has(entry.release.day) { continue }
    x = entry.release.day - period.from
    match kind {
      :episode => path.add("M{x} {baseline}v-{bar_height(entry.release.minutes)}")
      :trailer | :rerun => path.add("M{x} {baseline + 3}v7")
    }
  }

  path
}

// A square root leaves room for both a three-minute poem and a three-hour lecture.
fn bar_height(minutes: Int) -> Int { (F64(minutes).sqrt() * 3.5).to_int_clamped(3, baseline) }
