// Makes up a release history. The page's rules never see a recipe, only the releases made from it.
import random
import ../rules/feed { Kind, Release }
import ./schedule { Era, Slot, slots_until }
import ./topics { Topic, titles_in_a_topic }

pub type Naming = plain | counted | by_season | chapters | parts

// What a show puts in its feed while it has nothing new.
pub type Filler = nothing | encores | unmarked_reruns | promos

pub data Recipe {
  name: Text,
  blurb: Text,
  topic: Topic,
  listed_as: Text,
  minutes: Int,
  eras: List<Era>,
  naming: Naming = :counted,
  filler: Filler = :nothing,
  has_finale: Bool = false,
}

// `kind` is what the release was made to be, which tests compare with what's inferred.
pub data Made { release: Release, kind: Kind }

// Looking this far ahead finds the next premiere, whose trailer may already be out.
const lookahead = 60
const trailer_lead = 12

pub fn Recipe.history(self, today: Int) -> List<Made> {
  var rng = @generator(0)
  slots = slots_until(today + lookahead, @eras, edit rng)
  episodes = @episodes_in(slots)
  var made = episodes.map(release => Made { release, kind: :episode })
  for at, slot in slots {
    if slot.number == 1 {
      made.push(trailer(slot.day - trailer_lead, trailer_title(slot.season)))
    }

    next = slots.get(at + 1)?.day else today + lookahead
    made.append(@fill_silence(slot.day, next, episodes[..at + 1]))
  }

  // A show that never starts has only its promises.
  if @eras.all(era => era.until < era.from) {
    made.append(@fill_silence(@eras[0].from, today + lookahead, []))
  }

  made.filter(it => it.release.day <= today)
}

fn Recipe.seed(self) -> Int { @name.bytes.sum(byte => Int(byte)) }

fn Recipe.generator(self, stream: Int) -> random.Rng { random.stream(@seed(), stream) }

fn Recipe.episodes_in(self, slots: [Slot]) -> List<Release> {
  titles = @topic.titles()
  ending = @eras[@eras.size - 1].until
  var rng = @generator(1), episodes = List<Release>()
  for at, slot in slots {
    var title = @title_for(slot, at, titles[(@seed() + at) % titles.size])
    if @has_finale and slot.day == ending { title += " (series finale)" }
    spread = @minutes / 4
    episodes.push(Release {
      day: slot.day,
      minutes: @minutes + rng.between(-spread, spread),
      title,
    })
  }

  episodes
}

fn Recipe.title_for(self, slot: Slot, at: Int, words: Str) -> Text {
  match @naming {
    :plain if at < titles_in_a_topic => words
    :plain | :counted => "#{at + 1} {words}"
    :by_season if slot.ends_season => "S{slot.season} E{slot.number}: {words} (season finale)"
    :by_season => "S{slot.season} E{slot.number}: {words}"
    :chapters => "Chapter {at + 1}: {words}"
    :parts if slot.ends_season =>
      "Season {slot.season}, part {slot.number}: {words} (season finale)"
    :parts => "Season {slot.season}, part {slot.number}: {words}"
  }
}

fn trailer_title(season: Int) -> Text {
  if season == 1 { "Trailer" } else { "Season {season} trailer" }
}

fn trailer(day: Int, title: Str) -> Made {
  Made { release: Release { day, minutes: 2, title }, kind: :trailer }
}

const promos: List<Text> = [
  "Coming soon: something big",
  "A quick teaser",
  "Introducing: a show we love",
  "Preview: what we're working on",
]

// Returns what goes in the feed between an episode and the next, if they're far enough apart.
fn Recipe.fill_silence(self, from: Int, to: Int, aired: [Release]) -> List<Made> {
  var made = List<Made>(), day = from + 21
  while day < to - trailer_lead and @filler != :nothing {
    if @filler == :promos {
      made.push(trailer(day, promos[made.size % promos.size]))
      day += 77
      continue
    }

    original = aired[(day / 7) % aired.size]
    title = if @filler == :encores { "Encore: {original.title}" } else { original.title }
    made.push(Made { release: Release { day, minutes: original.minutes, title }, kind: :rerun })
    day += 14
  }

  made
}
