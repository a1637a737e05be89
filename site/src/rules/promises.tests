// Follows the plan with drawn trays, to see whether it keeps what the tray promises.
import ../catalog/catalog { shows_on }
import ./helpers { choosing, march_1 }
import ./listener { Approach, Speed }
import ./outlook { picks_in }
import ./plan { Block, plan_for }
import ./profile { Profile }
import ./show { Show }

type Position = Int where 0 <= it <= 25
type Behind = Int where 0 <= it <= 4
type Chosen = List<(Position, Behind)> where 1 <= it.size <= 6
type DayOfYear = Int where 0 <= it <= 363

// Returns a listener with the drawn tray, and the least time that gives her dates. That leaves the
// fewest minutes to share, so each of them counts.
fn with_least_time(chosen: Chosen, shows: [Show], speed: Speed, approach: Approach) -> Profile {
  heard = chosen.map(((position, behind)) => {
    show = shows[position % shows.size]
    (show.id[..], max(0, show.habits.episodes.size - behind))
  })

  var profile = choosing(heard.map(it => it.0), speed: speed, approach: approach, heard: heard)
  for minutes in 15..=1200 {
    profile.listener.minutes_a_week = minutes
    if picks_in(profile, shows)[0].days is not none { return profile }
  }

  panic("20 hours cover any six shows, at any speed")
}

fn left_over(block: Block) -> Int {
  block.queue.waiting - block.lines.sum(it => it.minutes()) - block.expected
}

test "without seasons, the plan clears each show by the Sunday of its date's week" (
  chosen: Chosen,
  approach: Approach,
  speed: Speed,
  day: DayOfYear,
) {
  set_time_limit(120s)
  today = march_1 + day
  shows = shows_on(today).filter(it => it.habits.forecast is none)
  profile = with_least_time(chosen, shows, speed, approach)
  due = picks_in(profile, shows).map(it => (day % 7 + (it.days else panic("they fit"))) / 7)
  weeks = plan_for(profile, shows, today, count: 1 + (due.max() else 0))
  for row, week in due { expect left_over(weeks[week].blocks[row]) == 0 }
}

test "a bit of each lets no show fall further behind in a week that has time for all that's new" (
  chosen: Chosen,
  speed: Speed,
  day: DayOfYear,
) {
  set_time_limit(120s)
  shows = shows_on(march_1 + day)
  profile = with_least_time(chosen, shows, speed, :together)
  weeks = plan_for(profile, shows, march_1 + day, count: 52)
  for number in 1..weeks.size {
    (before, blocks) = (weeks[number - 1].blocks, weeks[number].blocks)
    added = blocks.sum(it => it.queue.waiting) - before.sum(left_over)
    if added * 100 > profile.listener.minutes_a_week * speed { continue }
    for row, block in blocks { expect left_over(block) <= left_over(before[row]) }
  }
}
