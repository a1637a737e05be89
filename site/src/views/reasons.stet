// Explains each inference by its evidence.
import ../rules/feed { Day, Entry, Kind }
import ../rules/habits { Habits }
import ../rules/rhythm { longest_gap }
import ./words { ago, date, episodes, span }

pub data Finding { key title: Text, answer: Text, evidence: Text }

pub fn for_status(habits: Habits) -> Text {
  last = habits.episodes.last() else return "It has never released a real episode."
  silent = "Nothing new for {span(habits.silence)}"
  deadline = "We'd call it abandoned after {date(last.day + habits.patience.overdue)}."
  usual = habits.rhythm.usual_break
  match habits.status {
    :unstarted | :releasing =>
      "The latest new episode came out {ago(habits.silence)}, which is normal for this show."
    :finished => "It ended on {date(last.day)} with “{last.title}”."
    :on_break if usual is some(days) and habits.silence >= days =>
      "{silent}, and its usual break is {span(days)}. It's due back any day."
    :on_break if usual is some(days) => "{silent}, and its usual break is {span(days)}. Expect it back around {date(last.day + days)}."
    // Her months can end before the year does.
    :on_break if habits.patience.on_break == habits.patience.overdue =>
      "{silent}, but its first season ended with a finale. {deadline}"
    :on_break => "{silent}, but its first season ended with a finale, so we give it a year."
    :overdue => "{silent}, which is longer than usual. {deadline}"
    :abandoned => "{silent}, with no series finale. The longest silence it ever came back from was {span(longest_gap(habits.episodes))}."
  }
}

// Returns a sentence about the trailers and reruns that make a silent feed look alive.
pub fn for_false_signs(entries: [Entry], habits: Habits, day: Day) -> Text? {
  since = habits.episodes.last()?.day else Int.min_value()
  extras = entries.filter(it => since < it.release.day <= day)
  newest = try extras.last()
  counts = [Kind.rerun, Kind.trailer].filter_map(kind => counted(extras, kind))
  "The feed was updated {ago(day - newest.release.day)}, but only with {counts.join(" and ")}. That's no sign of life."
}

fn counted(entries: [Entry], kind: Kind) -> Text? {
  count = entries.count(it => it.reading.kind == kind)
  if count == 0 { none } else { count.with_noun(kind.name, "{kind.name}s") }
}

pub fn findings(entries: [Entry], habits: Habits, day: Day) -> List<Finding> {
  if habits.status == :unstarted { return [] }
  [rhythm(habits), seasons(habits), order(habits), contents(entries, day)]
}

fn rhythm(habits: Habits) -> Finding {
  evidence = if habits.rhythm.beat is some(beat) {
    "{beat.on_time} of the last {beat.out_of.with_noun("wait", "waits")} came close to {span(beat.usual)}."
  } else {
    "There are no waits inside a season to measure."
  }

  Finding { title: "Rhythm", answer: words.cadence(habits), evidence }
}

fn seasons(habits: Habits) -> Finding {
  usual = habits.rhythm.usual_break else return Finding {
    title: "Seasons",
    answer: "No breaks",
    evidence: "No wait stands out as a break.",
  }

  breaks = habits.rhythm.breaks.size
  Finding {
    title: "Seasons",
    answer: "{breaks + 1} seasons",
    evidence: "{if breaks == 1 { "Its one break lasted" } else { "A break usually lasts" }} {span(usual)}.",
  }
}

fn order(habits: Habits) -> Finding {
  parts = habits.parts
  numbered = "{parts.numbered} of {parts.out_of} titles are numbered parts"
  evidence = match parts.order() {
    :any_order if parts.numbered == 0 => "No title is a numbered part or chapter."
    :any_order => "Only {numbered}."
    :by_season => "{numbered}, in {parts.firsts} separate stories."
    :in_order => "{numbered} of one story."
  }

  Finding { title: "Order", answer: parts.order().label, evidence }
}

fn contents(entries: [Entry], day: Day) -> Finding {
  aired = entries.filter(it => it.release.day <= day)
  extras = [Kind.rerun, Kind.trailer].filter_map(kind => counted(aired, kind))
  Finding {
    title: "Really new",
    answer: episodes(aired.count(it => it.reading.kind == :episode)),
    evidence: if extras.is_empty() {
      "There are no reruns or trailers."
    } else {
      "That leaves out {extras.join(" and ")}."
    },
  }
}
