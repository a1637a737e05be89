// Shares a week's minutes among the shows.
import ./plan { Approach }

// `ticked` is what the show has already had of this week, and `waiting` is what it could still use.
pub data Want { pace: Size, ticked: Size, waiting: Size }

// Minutes go out in rounds, each from the top row down. This is the round in which a show gets its
// nth of the week. Taken together, it gets its pace in round 0, and then a minute in each.
spec fn round_of(nth: Int, want: Want, approach: Approach) -> Int {
  if approach == :in_turn { 0 } else { max(0, nth - want.pace) }
}

// Whether all of the time is shared that can be, and no show got a minute out of its turn while
// another went short.
pub spec fn is_fair(shares: [Int], wants: [Want], time: Int, approach: Approach) -> Bool {
  shares.size == wants.size
    and shares.sum() == min(time, wants.sum(it => it.waiting))
    and (every i, want in wants { 0 <= shares[i] <= want.waiting })
    and every i, served in wants {
      every j, short in wants {
        if shares[i] > 0 and shares[j] < short.waiting {
          last = round_of(served.ticked + shares[i], served, approach)
          next = round_of(short.ticked + shares[j] + 1, short, approach)
          last < next or (last == next and i <= j)
        }
      }
    }
}

// Returns the minutes that each show gets, of the time that her ticks have left.
pub fn share(wants: [Want], time: Size, approach: Approach) -> List<Int> {
  claim is_fair(result, wants, time, approach)

  var shares = List.filled(wants.size, 0)
  var left = min(time, wants.sum(it => it.waiting)), round = 0
  while left > 0 {
    for i, want in wants {
      more = min(want.due_by(round, approach) - shares[i], left)
      shares[i] += more
      left -= more
    }

    round += 1
  }

  shares
}

fn Want.due_by(self, round: Int, approach: Approach) -> Int {
  match approach {
    :in_turn => @waiting
    :together => min(@waiting, max(0, @pace + round - @ticked))
  }
}
