// What can be told from a title alone. Words count as a label only when they stand apart, as in
// "Encore: Salt" or "Salt (rerun)", so an episode called "The Last Encore" is left alone.

// Whether a title says that its episode closes something.
pub type Ending = open | season | series

const trailer_labels: List<Text> = [
  "trailer", "teaser", "preview", "promo", "introducing", "coming soon",
]

const rerun_labels: List<Text> = [
  "encore", "rerun", "replay", "rebroadcast", "repeat", "best of", "from the archive",
  "from the archives", "from the vault", "encore episode", "encore presentation", "re-run",
  "re-release",
]

const series_endings: List<Text> = ["series finale", "final episode", "the final episode"]

pub fn has_trailer_label(title: Str) -> Bool {
  phrases(title).any(phrase => trailer_labels.has(unqualified(phrase)))
}

// Returns the "trailer" of "season 3 trailer" or "official trailer".
fn unqualified(phrase: Str) -> Str {
  match phrase.words().list() {
    ["season" | "series", number, label] if number.to_int() is not none => label
    ["official", label] => label
    else => phrase
  }
}

// This is weaker evidence than a label, since it's also true of "Life in a Trailer".
pub fn mentions_trailer(title: Str) -> Bool {
  phrases(title).any(phrase => phrase.words().list().any(word => word is "trailer" | "teaser"))
}

pub fn has_rerun_label(title: Str) -> Bool {
  phrases(title).any(phrase => rerun_labels.has(phrase))
}

pub fn ending(title: Str) -> Ending {
  found = phrases(title)
  if found.any(phrase => series_endings.has(phrase)) { return :series }
  if found.any(phrase => phrase.starts_with("season ") and phrase.ends_with(" finale")) {
    return :season
  }

  :open
}

// Returns the 3 of "Part 3: Salt" or "Salt, chapter 3". A bare "#3" only counts episodes, and says
// nothing of a story.
pub fn part_number(title: Str) -> Int? {
  for phrase in phrases(title) {
    if phrase.words().list() is ["part" | "chapter", number, ..] and number.to_int() is some(part) {
      return part
    }
  }

  none
}

// A lone period, hyphen or slash needs a space after it, since it can also be part of a word.
const marks: List<Text> = [
  ":", ",", ";", "!", "…", "(", ")", "[", "]", "–", "—", "•", "·", "...", "--", ". ", "- ",
  "/ ",
]

// Cuts a title at its punctuation, and returns the pieces in lower case. A question keeps its mark,
// since "The final episode?" doesn't say that it is.
fn phrases(title: Str) -> List<Text> {
  var marked = "{title.lower_ascii()} ".replace("?", "?|")
  for mark in marks {
    if marked.contains(mark) { marked = marked.replace(mark, "|") }
  }

  marked.split('|').list().map(phrase => phrase.trim())
}
