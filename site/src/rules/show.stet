import ../catalog/topics { Topic }
import ./feed { Feed }
import ./habits { Habits }

// `listed_as` is the schedule that other directories give, which nothing here goes by.
pub data Show {
  key id: Text,
  name: Text,
  blurb: Text,
  topic: Topic,
  listed_as: Text,
  feed: Feed,
  habits: Habits,
}
