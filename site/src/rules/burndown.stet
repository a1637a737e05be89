// How the tray's unheard hours dwindle, as layers that lie on one another.
import ./listener { Approach }
import ./outlook { Pick }

pub data Point { day: Int, minutes: Int }

// The top edge of a layer is what's left of its show and of those that she catches up with sooner.
pub data Layer { key at: Size, edge: List<Point> }

// Returns the layers from the bottom up. There are none if the shows have no dates.
pub fn layers(picks: [Pick], approach: Approach) -> List<Layer> {
  if picks.any(pick => pick.days is none) { return [] }
  stack: List<Pick> = match approach {
    :in_turn => copy picks
    :together => picks.sorted_by(pick => pick.load.backlog)
  }

  List.filled_by(stack.size, i => Layer { at: stack[i].at, edge: edge(stack[..i + 1], approach) })
}

// Taken in turn, these shows get all of her time, so their total falls in a straight line. Taken
// together, it bends whenever one of them runs out, by when each has shrunk by that one's backlog.
fn edge(stack: [Pick], approach: Approach) -> List<Point> {
  var points: List<Point> = [Point { day: 0, minutes: stack.sum(it => it.load.backlog) }]
  var day = 0
  for i, pick in stack {
    day = max(day, pick.days else panic("every pick has a date"))
    if approach == :together {
      minutes = stack[i..].sum(it => it.load.backlog - pick.load.backlog)
      points.push(Point { day, minutes })
    } else if i == stack.size - 1 {
      points.push(Point { day, minutes: 0 })
    }
  }

  points
}
