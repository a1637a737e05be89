// Works out from its titles whether a show has to be heard in order.
import ./feed { Release }
import ./titles

pub table Order | label: Str {
  any_order     | "Start anywhere"
  by_season     | "Each story in order"
  in_order      | "Hear in order"
}

// The evidence: how many episodes are numbered parts, and how many of those are a part 1.
pub data Parts { numbered: Int, firsts: Int, out_of: Int }

pub fn parts_of(episodes: [Release]) -> Parts {
  numbers = episodes.filter_map(it => titles.part_number(it.title))
  Parts { numbered: numbers.size, firsts: numbers.count(it => it == 1), out_of: episodes.size }
}

// An occasional two-parter doesn't make a serial, so most of the episodes have to be parts.
pub fn Parts.order(self) -> Order {
  if @numbered * 2 <= @out_of { return :any_order }
  if @firsts > 1 { :by_season } else { :in_order }
}
