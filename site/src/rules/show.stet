import ../catalog/topics { Topic }
import ./dates { Load }
import ./feed { Day, Feed, Release }
import ./habits { Habits, study }
import ./lines { Place, is_within }
import ./status { GiveUp }

// `listed_as` is the schedule that other directories give, which nothing here goes by.
pub data Listing { id: Text, name: Text, blurb: Text, topic: Topic, listed_as: Text }

pub type Show {
  pub readonly key id: Text,
  pub readonly name: Text,
  pub readonly blurb: Text,
  pub readonly topic: Topic,
  pub readonly listed_as: Text,
  pub readonly feed: Feed,
  pub readonly day: Day,
  pub readonly give_up: GiveUp,
  pub readonly habits: Habits,
}
  // A show's habits are those of its own feed, as it stood on that day and by that choice.
  claim study(@feed, @day, @give_up) returns _ and @habits == study(@feed, @day, @give_up)

pub fn Show.new(
  take listing: Listing,
  take feed: Feed,
  day: Day,
  give_up: GiveUp = :automatic,
) -> Show {
  Listing { id, name, blurb, topic, listed_as } = take listing
  Show { id, name, blurb, topic, listed_as, day, give_up, habits: study(feed, day, give_up), feed }
}

// The episodes that are out and that come after the first `heard`, going by the feed itself.
pub spec fn episodes_left(show: Show, heard: Size) -> [Release] {
  aired = show.feed.episodes.filter(it => it.day <= show.day)
  aired[min(heard, aired.size)..]
}

// Returns the episodes after the first `heard`. Only new episodes are ever hers to catch up on.
pub fn Show.unheard(self, heard: Size) -> [Release] {
  claim result == episodes_left(self, heard)
  claim every release in result {
    any entry in @feed.entries { entry.release == release and entry.reading.kind == :episode }
  }

  prove every release in @feed.episodes {
    any entry in @feed.entries { entry.release == release and entry.reading.kind == :episode }
  }

  prove every release in @habits.episodes { @feed.episodes.has(release) }
  @habits.episodes[min(heard, @habits.episodes.size)..]
}

pub fn Show.load(self, place: Place) -> Load {
  proved require is_within(place, @habits.episodes)
  claim result.backlog == episodes_left(self, place.episode).sum(it => it.minutes) - place.minute
  claim result.pace == @habits.pace and result.forecast == @habits.forecast

  Load {
    backlog: @unheard(place.episode).sum(it => it.minutes) - place.minute,
    pace: @habits.pace,
    forecast: @habits.forecast,
  }
}
