// What the tests share. views/page_helpers.tests adds those that need a page.
import ./feed { Day, Feed, Release }
import ./listener { Approach, Listener }
import ./profile { Profile }
import ./show { Listing, Show }
import ./status { GiveUp }

// This is Monday 1 March 2027, the day on which a page test's clock starts.
pub const march_1: Day = 20_878

pub const lighthouse = "the-lighthouse-tapes"

// Returns a listener with these shows in her tray. `heard` pairs a show's id with the number of its
// episodes that she has heard.
pub fn choosing(
  ids: [Str],
  minutes: Int = 240,
  speed: Int = 100,
  approach: Approach = :in_turn,
  heard: [(Str, Int)] = [],
) -> Profile {
  var profile = Profile { listener: Listener { minutes_a_week: minutes, speed }, approach }
  for id in ids { profile.tray.add(id) }
  for (id, count) in heard { profile.heard[id] = count }

  profile
}

// Returns a show that isn't in the catalog, as it stands on this day.
pub fn show_on(day: Day, id: Str, releases: [Release], give_up: GiveUp = :automatic) -> Show {
  listing = Listing { id, name: id.upper_ascii(), blurb: "", topic: :food, listed_as: "Weekly" }
  Show(listing, Feed.of(releases), day, give_up)
}

// Returns a 40-minute episode on each of these days, each with a title of its own.
pub fn episodes_on(days: [Int]) -> List<Release> {
  days.map(day => Release { day, minutes: 40, title: "Day {day}" })
}

pub fn run(from: Int, count: Size, apart: Int = 7) -> List<Int> {
  List.filled_by(count, i => from + i * apart)
}

pub type SeasonCount = Int where 2 <= it <= 4
pub type SeasonSize = Int where 1 <= it <= 13
pub type Spacing = Int where 0 <= it <= 14
pub type Rest = Int where 21 <= it <= 400

// A show whose seasons are all alike. `rest` is the days from each finale to the next premiere.
pub data Seasons { count: SeasonCount, size: SeasonSize, apart: Spacing, rest: Rest }

pub fn Seasons.cycle(self) -> Int { (@size - 1) * @apart + @rest }

pub fn Seasons.releases(self) -> List<Release> {
  days = run(0, @count, apart: @cycle()).flat_map(premiere => run(premiere, @size, apart: @apart))
  List.filled_by(days.size, i => Release { day: days[i], minutes: 40, title: "#{i}" })
}

// Whether each rest is a break, as README.md defines one.
pub fn Seasons.has_clear_breaks(self) -> Bool {
  @rest >= 100 or (@size > 1 and @apart > 0 and @rest >= @apart * 3)
}
