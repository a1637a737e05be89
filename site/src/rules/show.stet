import ../catalog/topics { Topic }
import ./feed { Feed, Release }
import ./habits { Habits }
import ./plan { Load }

// `listed_as` is the schedule that other directories give, which nothing here goes by.
pub data Show {
  key id: Text,
  name: Text,
  blurb: Text,
  topic: Topic,
  listed_as: Text,
  feed: Feed,
  habits: Habits,
}

// Returns the episodes after the first `heard`. Only new episodes are ever hers to catch up on.
pub fn Show.unheard(self, heard: Size) -> [Release] {
  @habits.episodes[min(heard, @habits.episodes.size)..]
}

pub fn Show.load(self, heard: Size) -> Load {
  Load { backlog: @unheard(heard).sum(it => it.minutes), arriving: @habits.minutes_a_week }
}
