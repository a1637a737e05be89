test "a label counts only where it stands apart" {
  expect has_rerun_label(each("Encore: Salt", "Salt (RERUN)", "[Replay] Salt", "Salt — repeat"))
  expect not has_rerun_label(each("The Last Encore", "Best of Enemies", ""))
  expect has_trailer_label(each("Trailer", "Introducing: Salt", "Coming soon - season 2"))
  expect not has_trailer_label(each("Life in a Trailer", "Introducing Solids"))
}

test "a word isn't made a label by what comes before it, or by a mark inside a word" {
  expect not has_trailer_label(each("Season Ticket Promo", "The Official Preview", "Semi-trailer"))
  expect not has_rerun_label(each("Repeat-Offenders", "Record/Replay", "Replay.com"))
}

test "a question is no label" {
  expect ending("The final episode?") == :open and not has_rerun_label("Repeat? Never")
}

// Returns the label as it would be written with each kind of punctuation, before or after a title.
fn settings(label: Str) -> List<Text> {
  [
    label,
    "{label}: Salt",
    "{label.upper_ascii()} - Salt",
    "[{label}] Salt",
    "({label}) Salt",
    "Salt, {label}",
    "Salt—{label}",
    "Salt ({label})",
    "Salt [{label}]",
  ]
}

test "every trailer label is known, however it's set off" {
  label = each("Trailer", "Teaser", "Preview", "Promo", "Introducing", "Coming soon")
  for title in settings(label) {
    expect has_trailer_label(title) and not has_rerun_label(title)
  }
}

test "every rerun label is known, however it's set off" {
  labels = [
    "Encore", "Rerun", "Replay", "Rebroadcast", "Repeat", "Best of", "From the archive",
    "From the archives", "From the vault",
  ]
  for title in labels.flat_map(label => settings(label)) {
    expect has_rerun_label(title) and not has_trailer_label(title)
  }
}

test "every way of ending a series is known, however it's set off" {
  label = each("Series finale", "Final episode", "The final episode")
  for title in settings(label) { expect ending(title) == :series }
}

test "the end of a season isn't the end of the series" {
  expect ending("Salt (series finale)") == :series
  expect ending("The final episode: Salt") == :series
  expect ending(each("Salt – series finale", "Series finale!")) == :series
  expect ending(each("Salt (season finale)", "Season 2 finale: Salt")) == :season
  expect ending(each("Salt", "A grand finale", "The Finale of Beethoven's Ninth")) == :open
}

test "parts and chapters are numbered, but a running count isn't a part" {
  expect part_number(each("Part 3: Salt", "Salt, chapter 3", "Salt (part 3 of 6)")) == 3
  expect part_number(each("#3 Salt", "Part of the Problem", "The Best Part")) is none
}
