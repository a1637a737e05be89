// Cuts a show's episodes into the lines that she's to play.
import json { Json }
import ./feed { Release }

// Where she is in a show: she has heard so many episodes, and so many minutes of the next.
pub data Place { episode: Size, minute: Size }

// An episode or a part of one. `episode` is its position in the show, and the rest are minutes.
pub data Line { episode: Size, title: Text, length: Size, from: Size, to: Size }
  where from <= to <= length

pub Line is Json

pub fn Line.minutes(self) -> Size { @to - @from }

pub fn total_minutes(lines: [Line]) -> Int { lines.sum(it => it.minutes()) }

pub fn Line.start(self) -> Place { Place { episode: @episode, minute: @from } }

pub fn Line.end(self) -> Place {
  claim result.episode == @episode + 1 and result.minute == 0 or @to < @length
  claim result.episode == @episode and result.minute == @to or @to == @length

  if @to < @length { return Place { episode: @episode, minute: @to } }
  Place { episode: @episode + 1, minute: 0 }
}

// Whether the place is between two episodes, at either end, or partway through one.
pub spec fn is_within(place: Place, episodes: [Release]) -> Bool {
  place.episode <= episodes.size
    and (place.minute == 0
      or (place.episode < episodes.size and place.minute < episodes[place.episode].minutes))
}

pub spec fn minutes_left(place: Place, episodes: [Release]) -> Int {
  episodes[min(place.episode, episodes.size)..].sum(it => it.minutes) - place.minute
}

// Whether the first line starts at the place, each other where the one before it ends, and all are
// of these episodes.
pub spec fn go_on_from(place: Place, lines: [Line], episodes: [Release]) -> Bool {
  every i, line in lines {
    line.start() == (if i == 0 { place } else { lines[i - 1].end() })
      and line.episode < episodes.size
      and line.title == episodes[line.episode].title
      and line.length == episodes[line.episode].minutes
  }
}

pub fn Place.after(self, lines: [Line]) -> Place {
  if lines.last() is some(last) { last.end() } else { self }
}

// Returns what she'd play in so many minutes, going on from this place.
pub fn lines_from(place: Place, episodes: [Release], time: Size) -> List<Line> {
  proved require is_within(place, episodes)
  spec minutes = result.sum(it => it.to - it.from)
  claim go_on_from(place, result, episodes)
  claim minutes == min(time, minutes_left(place, episodes))
  claim is_within(place.after(result), episodes)
  claim minutes_left(place.after(result), episodes) == minutes_left(place, episodes) - minutes

  // No episode is cut but the one that overruns the time.
  claim every i, line in result {
    line.to == line.length or (i == result.size - 1 and minutes == time)
  }

  var lines = List<Line>(), next = place, left = time
  while left > 0 and episodes.get(next.episode) is some(episode) {
    invariant go_on_from(place, lines, episodes) and next == place.after(lines)
    invariant left >= 0 and left == time - lines.sum(it => it.to - it.from)
    invariant minutes_left(next, episodes) == minutes_left(place, episodes) - (time - left)

    line = Line {
      episode: next.episode,
      title: episode.title,
      length: episode.minutes,
      from: next.minute,
      to: min(episode.minutes, next.minute + left),
    }

    left -= line.minutes()
    next = line.end()
    lines.push(line)
  }

  lines
}
