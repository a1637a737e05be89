// A slow model of the plan, written from its rules. It counts a show's minutes from the start of
// its first episode, and hands them out one by one.
import ./feed { Release }
import ./helpers { choosing, run, show_on }
import ./lines { Line }
import ./listener { Approach }
import ./plan { Block, Week, monday_of, plan_for }
import ./profile { Profile }
import ./show { Show }
import ./status { GiveUp }

const first_day = 207  // This is a Monday.

fn model_show(today: Int, give_up: GiveUp, id: Str, days: [Int], minutes: Int) -> Show {
  episodes = List.filled_by(days.size, i => {
    Release { day: days[i], minutes: minutes + i * 5 % 7, title: "{id} {i}" }
  })

  extras = [
    Release { day: 150, minutes: 2, title: "Trailer" },
    Release { day: 205, minutes: 30, title: "Encore: Salt" },
  ]
  show_on(today, id, extras + episodes, give_up: give_up)
}

fn directory(today: Int, give_up: GiveUp = :automatic) -> List<Show> {
  [
    model_show(today, give_up, "short", run(180, 40), 6),
    model_show(today, give_up, "long", run(170, 20, apart: 14), 70),
    model_show(
      today,
      give_up,
      "seasonal",
      run(0, 4, apart: 100).flat_map(day => run(day + 3, 3)),
      15,
    ),
    model_show(today, give_up, "dead", run(0, 5), 20),
  ]
}

data Stretch { at: Int, from: Int, to: Int }

data Model { today: Int = first_day, heard: List<Int> = [0, 0, 0, 0], ticks: List<Stretch> = [] }

fn minutes_in(show: Show, episodes: Int) -> Int {
  show.habits.episodes[..episodes].sum(it => it.minutes)
}

fn minutes_out(show: Show) -> Int { minutes_in(show, show.habits.episodes.size) }

// The dead show's five weekly episodes made 115 minutes, and the last was on day 28.
fn dead_pace(today: Int, give_up: GiveUp) -> Int {
  days = match give_up {
    :automatic | :four_months => 120
    :six_months => 180
    :nine_months => 270
    :twelve_months => 360
  }

  if today - 28 > days { 0 } else { 23 }
}

fn expected_by(show: Show, today: Int, week: Int) -> Int {
  forecast = show.habits.forecast else return week * show.habits.pace
  days = 6 - (today - first_day) % 7 + 7 * week
  forecast.episodes.sum(
    due => due.minutes * run(due.in_days, 9, apart: forecast.cycle).count(it => it <= days)
  )
}

fn new_minutes_of(show: Show, today: Int, week: Int) -> Int {
  if show.habits.forecast is none { return show.habits.pace }
  if week > 0 {
    return expected_by(show, today, week) - expected_by(show, today, week - 1)
  }

  released = show.habits.episodes.filter(it => today - it.day <= (today - first_day) % 7)
  released.sum(it => it.minutes) + expected_by(show, today, 0)
}

fn name_stretch(show: Show, from: Int, to: Int, mark: Str) -> List<Text> {
  var names = List<Text>()
  for i, episode in show.habits.episodes {
    start = minutes_in(show, i)
    (first, last) = (max(from - start, 0), min(to - start, episode.minutes))
    if first < last { names.push("{mark}{episode.title} {first}-{last}") }
  }

  expected = to - max(from, minutes_out(show))
  if expected > 0 { names.push("{show.id} expects {expected}") }
  names
}

// Only her time, speed, approach and tray are read from the profile.
fn Model.plan(self, profile: Profile, shows: [Show]) -> List<List<Text>> {
  tray = profile.tray.ids.filter_map(id => shows.find_where(it => it.id == id))
  var reached = copy @heard, weeks = List<List<Text>>()
  for week in 0..8 {
    ticks = @ticks.filter(_ => week == 0)
    ends = shows.map(show => minutes_out(show) + expected_by(show, @today, week))
    starts = copy reached
    var had = List.filled_by(4, at => ticks.filter(it => it.at == at).sum(it => it.to - it.from))
    new_minutes = shows.map(show => new_minutes_of(show, @today, week))
    older = List.filled_by(4, at => ends[at] - starts[at] + had[at] - new_minutes[at])
    while had.sum() < profile.listener.minutes_a_week * profile.listener.speed / 100 {
      waiting = tray.filter(at => reached[at] < ends[at])
      next = match profile.approach {
        :in_turn => waiting.first()
        :together if waiting.any(at => had[at] < new_minutes[at]) =>
          waiting.first_where(at => had[at] < new_minutes[at])
        :together => waiting.min_by(at => (had[at] - new_minutes[at], older[at]))
      }

      at = next else break
      had[at] += 1
      reached[at] += 1
    }

    var names = List<Text>()
    for at in tray + run(0, 4, apart: 1).filter(it => not tray.has(it)) {
      for tick in ticks.filter(it => it.at == at) {
        names += name_stretch(shows[at], tick.from, tick.to, "✓")
      }

      names += name_stretch(shows[at], starts[at], reached[at], "")
    }

    names.push("{had.sum()} in all, {tray.sum(at => ends[at] - reached[at])} waiting")
    weeks.push(names)
  }

  weeks
}

fn name_week(week: Week, shows: [Show], mark: Str) -> List<Text> {
  var names = List<Text>()
  for block in week.blocks {
    names += block.queue.ticked.map(it => "{mark}{it.title} {it.from}-{it.to}")
    names += block.lines.map(it => "{it.title} {it.from}-{it.to}")
    if block.expected > 0 {
      names.push("{shows[block.queue.at].id} expects {block.expected}")
    }
  }

  names + ["{week.total()} in all, {week.still_waiting()} waiting"]
}

type Few = Int where 0 <= it <= 3
type Several = Int where 0 <= it <= 8

type Step =
  | choose(Few)
  | put_first(Few)
  | set_week(Several, Few)
  | switch_approach
  | give_up_after(GiveUp)
  | click(row: Few, line: Few)
  | slide(Few, Several)
  | pass(Several)

// Ticks or unticks a line, as its box does.
fn click(edit profile: Profile, edit model: Model, shows: [Show], block: Block, number: Int) {
  (at, ticked, monday) = (block.queue.at, block.queue.ticked, monday_of(model.today))
  if number < ticked.size {
    profile.untick(shows[at].id, monday, ticked[number])
    from = minutes_in(shows[at], ticked[number].episode) + ticked[number].from
    model.ticks.retain(it => it.at != at or it.from < from)
    model.heard[at] = from
    return
  }

  before = copy profile
  weeks = plan_for(before, shows, model.today)
  lines = block.lines[..number - ticked.size + 1]
  profile.tick(shows[at], monday, lines)
  for line in lines {
    model.ticks.push(Stretch { at, from: model.heard[at], to: model.heard[at] + line.minutes() })
    model.heard[at] += line.minutes()
  }

  // That moved no line, and taking it back leaves all as it was.
  expect plan_for(profile, shows, model.today).map(it => name_week(it, shows, ""))
    == weeks.map(it => name_week(it, shows, ""))
  var undone = copy profile
  undone.untick(shows[at].id, monday, lines[0])
  expect plan_for(undone, shows, model.today) == weeks
  expect shows.all(show => undone.place_in(show) == before.place_in(show))
}

fn follow(steps: [Step]) {
  var model = Model {}, shows = directory(first_day)
  var profile = choosing(["short", "long", "seasonal"], minutes: 90)
  for step in steps {
    match step {
      :choose(at) if profile.tray.ids.has(shows[at].id) => profile.tray.remove(shows[at].id)
      :choose(at) => profile.tray.add(shows[at].id)
      :put_first(at) => profile.tray.move(shows[at].id, copy profile.tray.ids.first())
      :set_week(time, speed) => {
        profile.listener.minutes_a_week = 15 + 15 * time
        profile.listener.speed = 75 + 25 * speed
      }
      :switch_approach => profile.approach = Approach.all[1 - Int(profile.approach)]
      :give_up_after(choice) => {
        profile.set_give_up(choice)
        shows = directory(model.today, choice)
      }
      :click(row, line) => {
        blocks = plan_for(profile, shows, model.today)[0].blocks
        rows = blocks.filter(it => it.queue.ticked.size + it.lines.size > 0)
        if rows.is_empty() { continue }
        block = rows[row % rows.size]
        click(
          edit profile,
          edit model,
          shows,
          block,
          line % (block.queue.ticked.size + block.lines.size),
        )
      }
      :slide(at, left) => {
        count = max(0, shows[at].habits.episodes.size - left)
        profile.set_heard(shows[at].id, count)
        model.heard[at] = minutes_in(shows[at], count)
        model.ticks.retain(it => it.at != at)
      }
      :pass(days) => {
        if (model.today - first_day) % 7 + days >= 7 { model.ticks.clear() }
        model.today += days
        shows = directory(model.today, profile.give_up)
      }
    }

    expect plan_for(profile, shows, model.today).map(it => name_week(it, shows, "✓"))
      == model.plan(profile, shows)
    expect shows[3].habits.pace == dead_pace(model.today, profile.give_up)
    for at, show in shows {
      expect profile.load_of(show).backlog == minutes_out(show) - model.heard[at]
    }
  }
}

test "the model's shows have a pace, seasons or nothing to come" {
  habits = directory(first_day).map(it => it.habits)
  expect habits.map(it => it.forecast is not none) == [false, false, true, false]
  expect habits.map(it => it.pace > 0) == [true, true, true, false]
}

test "the plan agrees with a slow model, whatever she does" (steps: List<Step>) {
  set_time_limit(120s)
  follow(steps)
}
