// Chooses which shows the directory lists, and in what order.
import text_search
import ./dates { days_in_filter_year }
import ./profile { Profile }
import ./show { Show }

pub table Shelf | label: Str   | meaning: Str {
  any           | "All"        | "Every show, whatever state it's in."
  active        | "Active"     | "Releasing now, or on a break that's normal for the show."
  dependable    | "Dependable" | "Active, and nearly always on time."
  finished      | "Finished"   | "Ended on purpose, with a series finale."
  quiet         | "Gone quiet" | "Silent for longer than usual, with no series finale."
}

pub table Sort | label: Str {
  featured     | "Featured"
  soonest      | "Soonest caught up"
  freshest     | "Newest episode"
  by_name      | "Name"
}

pub data Search { shelf: Shelf, text: Text, starts_anywhere: Bool, within_a_year: Bool }

pub fn Shelf.holds(self, show: Show) -> Bool {
  status = show.habits.status
  match self {
    :any => true
    :active => show.habits.is_active()
    :dependable => show.habits.is_dependable()
    :finished => status == :finished
    :quiet => status is :overdue | :abandoned
  }
}

// Someone who asks for a live show is never offered a dead one, and an abandoned story is never
// passed off as a finished one. Nor does a shelf leave out a show that belongs on it.
pub proof fn shelves_are_honest(show: Show) {
  claim Shelf.any.holds(show)
  claim Shelf.active.holds(show) == (show.habits.status is :releasing | :on_break)
  claim Shelf.finished.holds(show) == (show.habits.status == :finished)
  claim Shelf.quiet.holds(show) == (show.habits.status is :overdue | :abandoned)
  claim if Shelf.dependable.holds(show) { Shelf.active.holds(show) }
}

pub fn Search.finds(self, show: Show, profile: Profile) -> Bool {
  claim if result { @shelf.holds(show) }
  claim if @text.is_empty() and not @starts_anywhere and not @within_a_year {
    result == @shelf.holds(show)
  }

  // A show that she'd never gain on isn't offered as one to catch up with in a year.
  claim if result and @within_a_year { profile.days_alone(show) is some(days) and days <= 365 }
  claim if @text.is_empty() and not @starts_anywhere and show.habits.status != :unstarted {
    if profile.days_alone(show) is some(days) and days <= 365 { result == @shelf.holds(show) }
  }

  if @starts_anywhere or @within_a_year {
    if show.habits.status == :unstarted { return false }
    if @starts_anywhere and show.habits.parts.order() != :any_order { return false }
    if @within_a_year and wait_for(show, profile) > days_in_filter_year { return false }
  }

  about = "{show.name} {show.blurb} {show.topic.label}"
  @shelf.holds(show) and @text.words().list().all(word => text_search.contains(about, word))
}

// Returns the positions of the shows that are found, which saves copying their histories.
pub fn Search.results(self, shows: [Show], sort: Sort, profile: Profile) -> List<Int> {
  // However they're sorted, the shows that are found are each listed once, and no others are.
  claim every at in result { 0 <= at < shows.size and @finds(shows[at], profile) }
  claim every at, show in shows {
    if @finds(show, profile) { result.has(at) }
  }

  claim every later in 0..result.size {
    every earlier in 0..later { result[earlier] != result[later] }
  }

  var found = List.filled_by(shows.size, at => at).filter(at => @finds(shows[at], profile))
  match sort {
    :featured => {}
    :soonest => found.sort_by(at => wait_for(shows[at], profile))
    :freshest =>
      found.sort_by(at => (shows[at].habits.status == :unstarted, shows[at].habits.silence))
    :by_name => found.sort_by(at => shows[at].name.strip_prefix("The ") else shows[at].name)
  }

  found
}

// A show that has no catch-up date counts as an endless wait.
fn wait_for(show: Show, profile: Profile) -> Int {
  if show.habits.status == :unstarted { return Int.max_value() }
  profile.days_alone(show) else Int.max_value()
}
