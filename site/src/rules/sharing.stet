// Shares a week's minutes among the shows.
import ./listener { Approach }

// These are a show's minutes in one week. `ticked` is what it has already had of the week, and
// `waiting` is what it could still use.
pub data Want { new_minutes: Size, ticked: Size, waiting: Size }

// Minutes go out in rounds. This is the round in which a show gets its nth of the week. Taken
// together, it gets its new minutes in round 0, and then a minute in each.
spec fn round_of(nth: Int, want: Want, approach: Approach) -> Int {
  if approach == :in_turn { 0 } else { max(0, nth - want.new_minutes) }
}

// Whether a round comes to the first of these rows no later than to the second. Round 0 goes from
// the top. The others go from the least waiting beyond its new minutes, and then from the top.
spec fn goes_first(i: Int, j: Int, wants: [Want], round: Int) -> Bool {
  (some(a), some(b)) = (wants.get(i), wants.get(j)) else return false
  lead = (b.ticked + b.waiting - b.new_minutes) - (a.ticked + a.waiting - a.new_minutes)
  if round == 0 or lead == 0 { i <= j } else { lead > 0 }
}

// Whether no show got a minute out of its turn while another went short.
spec fn is_in_turn(shares: [Int], wants: [Want], approach: Approach) -> Bool {
  every i, served in wants {
    every j, short in wants {
      if shares[i] > 0 and shares[j] < short.waiting {
        last = round_of(served.ticked + shares[i], served, approach)
        next = round_of(short.ticked + shares[j] + 1, short, approach)
        last < next or (last == next and goes_first(i, j, wants, last))
      }
    }
  }
}

// Whether all of the time is shared that can be used, and each minute in its turn.
pub spec fn is_fair(shares: [Int], wants: [Want], time: Int, approach: Approach) -> Bool {
  shares.size == wants.size
    and shares.sum() == min(time, wants.sum(it => it.waiting))
    and (every i, want in wants { 0 <= shares[i] <= want.waiting })
    and is_in_turn(shares, wants, approach)
}

// Returns the minutes that each show gets, of the time that her ticks have left.
pub fn share(wants: [Want], time: Size, approach: Approach) -> List<Int> {
  claim is_fair(result, wants, time, approach)

  // Time runs out in this round, so it's the only one whose order matters.
  usable = min(time, wants.sum(it => it.waiting))
  var round = 0
  while wants.sum(it => it.due_by(round, approach)) < usable {
    invariant round >= 0 and wants.sum(it => it.due_by(round - 1, approach)) <= usable

    round += 1
  }

  var shares = wants.map(it => it.due_by(round - 1, approach))
  var left = usable - shares.sum()
  order = order_of(round, wants)
  for turn, row in order {
    invariant shares.size == wants.size and left >= 0 and shares.sum() + left == usable
    invariant every i, want in wants {
      want.due_by(round - 1, approach) <= shares[i] <= want.due_by(round, approach)
    }

    invariant every k in turn..order.size {
      shares[order[k]] == wants[order[k]].due_by(round - 1, approach)
    }

    // Once a show has gone short, those after it have had nothing.
    invariant every k in 0..turn {
      shares[order[k]] == wants[order[k]].due_by(round, approach)
        or (left == 0 and every later in k + 1..order.size {
          shares[order[later]] == wants[order[later]].due_by(round - 1, approach)
        })
    }

    more = min(wants[row].due_by(round, approach) - shares[row], left)
    shares[row] += more
    left -= more
  }

  shares
}

// A show's date counts on no other getting more of the spare time than it does until it's done.
// So the odd minutes go to the shows that will be done soonest.
fn order_of(round: Int, wants: [Want]) -> List<Int> {
  claim every row in result { 0 <= row < wants.size }
  claim every row in 0..wants.size { result.has(row) }
  claim every later in 0..result.size {
    every earlier in 0..later { not goes_first(result[later], result[earlier], wants, round) }
  }

  rows = List.filled_by(wants.size, row => row)
  if round == 0 { return rows }
  rows.sorted_by(row => (wants[row].ticked + wants[row].waiting - wants[row].new_minutes, row))
}

// What a show should have by the end of a round, if the time lasts.
fn Want.due_by(self, round: Int, approach: Approach) -> Int {
  if round < 0 { return 0 }
  match approach {
    :in_turn => @waiting
    :together => min(@waiting, max(0, @new_minutes + round - @ticked))
  }
}

// If she ticks some of a show's share, that much comes off it, and the others stay as they were.
pub proof fn ticking_moves_no_share(
  before: [Want],
  after: [Want],
  time: Size,
  at: Size,
  minutes: Size,
  approach: Approach,
) {
  require at < before.size and after.size == before.size and minutes <= time
  require every i, want in before {
    moved = if i == at { minutes } else { 0 }
    after[i].new_minutes == want.new_minutes
      and after[i].ticked == want.ticked + moved
      and after[i].waiting == want.waiting - moved
  }

  require share(before, time, approach) returns _
    and share(after, time - minutes, approach) returns _
  require minutes <= share(before, time, approach)[at]

  spec shares = share(before, time, approach)
  claim share(after, time - minutes, approach) == shares.with_item_at(at, shares[at] - minutes)

  // What's left of the old shares is still fair, and only one way of sharing is.
  spec rest = shares.with_item_at(at, shares[at] - minutes)
  only_one_is_fair(share(after, time - minutes, approach), rest, after, time - minutes, approach)
}

proof fn only_one_is_fair(a: [Int], b: [Int], wants: [Want], time: Int, approach: Approach) {
  require is_fair(a, wants, time, approach) and is_fair(b, wants, time, approach)
  claim a == b
}
