// Shares a week's minutes among the shows.
import ./plan { Approach }

// `ticked` is what the show has already had of this week, and `waiting` is what it could still use.
pub data Want { pace: Size, ticked: Size, waiting: Size }

// Minutes go out in rounds, each from the top row down. This is the round in which a show gets its
// nth of the week. Taken together, it gets its pace in round 0, and then a minute in each.
spec fn round_of(nth: Int, want: Want, approach: Approach) -> Int {
  if approach == :in_turn { 0 } else { max(0, nth - want.pace) }
}

// Whether no show got a minute out of its turn while another went short.
spec fn is_in_turn(shares: [Int], wants: [Want], approach: Approach) -> Bool {
  every i, served in wants {
    every j, short in wants {
      if shares[i] > 0 and shares[j] < short.waiting {
        last = round_of(served.ticked + shares[i], served, approach)
        next = round_of(short.ticked + shares[j] + 1, short, approach)
        last < next or (last == next and i <= j)
      }
    }
  }
}

// Whether all of the time is shared that can be used, and each minute in its turn.
pub spec fn is_fair(shares: [Int], wants: [Want], time: Int, approach: Approach) -> Bool {
  shares.size == wants.size
    and shares.sum() == min(time, wants.sum(it => it.waiting))
    and (every i, want in wants { 0 <= shares[i] <= want.waiting })
    and is_in_turn(shares, wants, approach)
}

// Returns the minutes that each show gets, of the time that her ticks have left.
pub fn share(wants: [Want], time: Size, approach: Approach) -> List<Int> {
  claim is_fair(result, wants, time, approach)

  var shares = List.filled(wants.size, 0)
  var left = min(time, wants.sum(it => it.waiting)), round = 0
  while left > 0 {
    invariant shares.sum() + left == min(time, wants.sum(it => it.waiting))
    invariant left == 0 or every j, it in wants { shares[j] == due(it, round - 1, approach) }
    invariant is_in_turn(shares, wants, approach)

    for i, want in wants {
      invariant left >= 0 and shares.size == wants.size
      invariant shares.sum() + left == min(time, wants.sum(it => it.waiting))
      invariant every j, it in wants {
        due(it, round - 1, approach)
          <= shares[j]
          <= due(it, if j < i { round } else { round - 1 }, approach)
      }

      invariant every j in 0..i {
        shares[j] == due(wants[j], round, approach)
          or (left == 0
            and every k in j + 1..wants.size { shares[k] == due(wants[k], round - 1, approach) })
      }

      more = min(want.due_by(round, approach) - shares[i], left)
      shares[i] += more
      left -= more
    }

    round += 1
  }

  shares
}

fn Want.due_by(self, round: Int, approach: Approach) -> Int {
  match approach {
    :in_turn => @waiting
    :together => min(@waiting, max(0, @pace + round - @ticked))
  }
}

// What a show should have by the end of a round, if the time lasts.
spec fn due(want: Want, round: Int, approach: Approach) -> Int {
  if round < 0 { return 0 }
  if approach == :in_turn { return want.waiting }
  min(want.waiting, max(0, want.pace + round - want.ticked))
}

// If she ticks some of a show's share, that much comes off it, and the others stay as they were.
pub proof fn ticking_moves_no_share(
  before: [Want],
  after: [Want],
  time: Size,
  at: Size,
  minutes: Size,
  approach: Approach,
) {
  require at < before.size and after.size == before.size and minutes <= time
  require every i, want in before {
    moved = if i == at { minutes } else { 0 }
    after[i].pace == want.pace
      and after[i].ticked == want.ticked + moved
      and after[i].waiting == want.waiting - moved
  }

  require share(before, time, approach) returns _
    and share(after, time - minutes, approach) returns _
  require minutes <= share(before, time, approach)[at]

  spec shares = share(before, time, approach)
  claim share(after, time - minutes, approach) == shares.with_item_at(at, shares[at] - minutes)

  // What's left of the old shares is still fair, and only one way of sharing is.
  spec rest = shares.with_item_at(at, shares[at] - minutes)
  only_one_is_fair(share(after, time - minutes, approach), rest, after, time - minutes, approach)
}

proof fn only_one_is_fair(a: [Int], b: [Int], wants: [Want], time: Int, approach: Approach) {
  require is_fair(a, wants, time, approach) and is_fair(b, wants, time, approach)
  claim a == b
}
