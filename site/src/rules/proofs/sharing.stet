part of sharing

proof fn only_one_is_fair(a: [Int], b: [Int], wants: [Want], time: Int, approach: Approach) {
  require is_fair(a, wants, time, approach) and is_fair(b, wants, time, approach)
  claim a == b

  prove every i in 0..a.size {
    every j in 0..a.size { not (a[i] > b[i] and a[j] < b[j]) }
  }

  if every i in 0..a.size { a[i] <= b[i] } {
    no_more_anywhere(a, b)
  } else {
    no_more_anywhere(b, a)
  }
}

proof fn no_more_anywhere(a: [Int], b: [Int]) {
  require a.size == b.size and every i in 0..a.size { a[i] <= b[i] }
  claim a.sum() <= b.sum() and if a.sum() == b.sum() { a == b }

  if a.size > 0 { no_more_anywhere(a[..a.size - 1], b[..b.size - 1]) }
}
