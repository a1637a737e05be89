part of feed

proof fn labeled_are_skipped(releases: [Release]) {
  claim episodes_among(releases) == episodes_among(releases.filter(it => not is_labeled(it)))

  last = releases.last() else return
  rest = releases[..releases.size - 1]
  labeled_are_skipped(rest)
  kept = rest.filter(it => not is_labeled(it))
  if not is_labeled(last) {
    prove releases.filter(it => not is_labeled(it)) == kept + [last]
    prove (kept + [last])[..kept.size] == kept
  }
}
