// All that the page remembers about its listener.
import json { Json }
import ./dates { Load, days_to_catch_up, is_first_caught_up }
import ./feed { Day }
import ./habits { slowest_wait }
import ./lines { Line, Place, is_within }
import ./listener { Approach, Listener, whole_minutes }
import ./rhythm { shortest_minutes }
import ./show { Show, episodes_left }
import ./status { GiveUp }
import ./tray { Tray }

// The lines that she ticked in one week, by the show's id. They already count in what she has
// heard.
pub data Ticks { monday: Day = 0, lines: Map<Text, List<Line>> = Map() }
pub Ticks is Json

pub data Profile {
  listener: Listener = Listener {},
  tray: Tray = Tray(),
  approach: Approach = :in_turn,
  heard: Map<Text, Size> = Map(),  // This is how many episodes she has heard, by the show's id.
  part_heard: Map<Text, Size> = Map(),  // This is how many minutes of the next one.
  ticks: Ticks = Ticks {},
  give_up: GiveUp = :automatic,
}

pub Profile is Json

// The minutes of the episodes that she hasn't marked as heard, less her part of the first.
pub spec fn backlog(profile: Profile, show: Show) -> Int {
  left = episodes_left(show, profile.heard.get(show.id) else 0)
  part = profile.part_heard.get(show.id) else 0
  left.sum(it => it.minutes) - if left.size > 0 and part < left[0].minutes { part } else { 0 }
}

// Whether she hears no more than the show's shortest episode in its longest wait. This goes by the
// episodes, and not by the pace that was worked out from them.
pub spec fn outruns_her(profile: Profile, show: Show) -> Bool {
  claim if result { show.habits.pace >= whole_minutes(profile.listener) }

  audio = whole_minutes(profile.listener)
  wait = slowest_wait(show.habits)
  show.habits.status is :releasing | :on_break | :overdue
    and wait > 0
    and shortest_minutes(show.habits.episodes) * 7 >= audio * wait
}

pub fn Profile.heard_of(self, show: Show) -> Size {
  min(@heard.get(show.id) else 0, show.habits.episodes.size)
}

// What's saved may be from a later day, or written by hand, so a part that no episode has is
// ignored.
pub fn Profile.place_in(self, show: Show) -> Place {
  claim is_within(result, show.habits.episodes)

  episode = @heard_of(show)
  minute = @part_heard.get(show.id) else 0
  is_partway = show.habits.episodes.get(episode) is some(next) and minute < next.minutes
  Place { episode, minute: if is_partway { minute } else { 0 } }
}

pub fn Profile.set_heard(edit self, id: Str, count: Size) {
  claim @heard.get(id) == count and not @part_heard.has(id) and not @ticks.lines.has(id)

  @heard[id] = count
  _ = @part_heard.swap_remove(id)
  _ = @ticks.lines.swap_remove(id)
}

pub fn Profile.set_give_up(edit self, give_up: GiveUp) {
  claim identical(self, Profile { ..old self, give_up })

  @give_up = give_up
}

// Her place in a show and her backlog are the same, by whichever choice the show was judged.
pub proof fn choice_keeps_her_place(profile: Profile, a: Show, b: Show) {
  require a.id == b.id and a.day == b.day and identical(a.feed, b.feed)
  claim profile.place_in(a) == profile.place_in(b) and backlog(profile, a) == backlog(profile, b)
}

pub fn Profile.ticked(self, id: Str, monday: Day) -> [Line] {
  if @ticks.monday == monday and @ticks.lines.get(id) is some(lines) { lines } else { [] }
}

// Whether her choices, her tray and all that she has heard or ticked of other shows are the same.
spec fn differ_only_in(id: Str, a: Profile, b: Profile, monday: Day) -> Bool {
  (a.listener, a.tray, a.approach, a.give_up) == (b.listener, b.tray, b.approach, b.give_up)
    and every other: Text {
      other == id
        or (a.heard.get(other) == b.heard.get(other)
          and a.part_heard.get(other) == b.part_heard.get(other)
          and a.ticked(other, monday) == b.ticked(other, monday))
    }
}

// Does nothing unless the lines start where she is, since another tab may have moved her.
pub fn Profile.tick(edit self, show: Show, monday: Day, lines: [Line]) {
  spec from = (old self).place_in(show)
  claim differ_only_in(show.id, self, old self, monday)
  claim if lines.size > 0 and lines[0].start() == from {
    end = from.after(lines)
    @ticked(show.id, monday) == (old self).ticked(show.id, monday) + lines
      and @heard.get(show.id) == end.episode
      and @part_heard.get(show.id) == end.minute
  } else {
    identical(self, old self)
  }

  place = @place_in(show)
  if lines.first()?.start() != place { return }
  if @ticks.monday != monday { @ticks = Ticks { monday } }
  @ticks.lines.get_or_insert(show.id, []).extend(lines)
  @go_to(show.id, place.after(lines))
}

// Unticks this line, and the show's later ones.
pub fn Profile.untick(edit self, id: Str, monday: Day, line: Line) {
  spec before = (old self).ticked(id, monday)
  claim differ_only_in(id, self, old self, monday)
  claim if before.find(line) is some(at) {
    @ticked(id, monday) == before[..at]
      and @heard.get(id) == line.episode
      and @part_heard.get(id) == line.from
  } else {
    identical(self, old self)
  }

  at = @ticked(id, monday).find(line) else return
  @ticks.lines[id].truncate(at)
  @go_to(id, line.start())
}

// Ticking some lines, and then unticking the first of them, leaves her where she was. This is here
// for its claim, since a claim can't itself call what edits a profile.
pub fn taken_back(profile: Profile, show: Show, monday: Day, lines: [Line]) -> Profile {
  require not lines.is_empty() and not profile.ticked(show.id, monday).has(lines[0])
  claim differ_only_in(show.id, result, profile, monday)
  claim result.place_in(show) == profile.place_in(show)
  claim result.ticked(show.id, monday) == profile.ticked(show.id, monday)

  var changed = profile
  changed.tick(show, monday, lines)
  changed.untick(show.id, monday, lines[0])
  changed
}

fn Profile.go_to(edit self, id: Str, place: Place) {
  @heard[id] = place.episode
  @part_heard[id] = place.minute
}

pub fn Profile.load_of(self, show: Show) -> Load {
  claim result.backlog == backlog(self, show) and result.pace == show.habits.pace
  claim result.forecast == show.habits.forecast

  show.load(@place_in(show))
}

// Returns the days that she'd take to catch up if she listened to nothing else.
pub fn Profile.days_alone(self, show: Show) -> Int? {
  claim (result is none) == (show.habits.pace >= whole_minutes(@listener))
  claim if outruns_her(self, show) { result is none }
  claim if result is some(days) {
    is_first_caught_up(days, @listener, backlog(self, show), [@load_of(show)])
  }

  days_to_catch_up([@load_of(show)], 0, @listener, :in_turn)
}
