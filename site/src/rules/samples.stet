// At least half of the values are no greater than it, and over half are no less.
pub spec fn is_middle(middle: Int, values: [Int]) -> Bool {
  values.has(middle)
    and values.count(it => it <= middle) * 2 >= values.size
    and values.count(it => it >= middle) * 2 > values.size
}

// The middle value, or the smaller of the two in the middle. Unlike a mean, it isn't pulled aside
// by one long hiatus or one bumper episode.
pub fn median(values: [Int]) -> Int? {
  claim (result is none) == values.is_empty()
  claim if result is some(middle) { is_middle(middle, values) }

  if values.is_empty() { return none }
  values.sorted()[(values.size - 1) / 2]
}

// The last `count` items, or all of them if there are fewer.
pub fn latest<T>(items: [T], count: Size) -> [T] { items[max(0, items.size - count)..] }

expect median([9, 1, 400]) == 9
expect median([4, 1, 3, 2]) == 2
