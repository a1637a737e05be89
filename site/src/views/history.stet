// A show's whole life, a year to a row, with a slider that turns the clock back.
import time
import ../directory
import ../rules/feed { Feed }
import ../rules/habits { Habits }
import ../rules/status { GiveUp }
import ../rules/verdicts { Spell, spells }
import ./marks { Period }
import ./slider { Slider }
import ./strip { Legend, Strip }
import ./words

pub view History(feed: Feed, give_up: GiveUp, habits: Habits, edit days_back: Int) {
  live verdicts = spells(feed, directory.today, give_up)

  first = feed.entries.first()?.release.day else return
  day = directory.today - @days_back

  <section class="panel history">
    <header><h2>"Release history"</h2><Legend/></header>
    <div class="rewind">
      <label for="rewind">"Rewind"</label>
      <Slider
        id="rewind"
        aria-valuetext={words.date(day)}
        min={first - directory.today}
        max="0"
        at={-@days_back}
        on.slide={@days_back = -value}
      />
      <button class="small" disabled={@days_back == 0} on.click={@days_back = 0}>"Today"</button>
    </div>
    <div class="years">
      <div class="months" aria-hidden="true">
        for month in time.month_names { <span>{month[..3]}</span> }
      </div>
      for year in year_of(first)..=year_of(directory.today) {
        period = days_of(year)
        <span class="year">"{year}"</span>
        <div id="year-{year}">
          <Strip entries={feed.entries} habits={habits} period={period} until={day}/>
          <Ribbon verdicts={@verdicts} period={period} day={day}/>
        </div>
      }
    </div>
    <small class="muted">
      "The colored line under each year shows how things stood at the time, though a silence that "
      "the show came back from is never marked as abandoned. Rewind to any day to see why."
    </small>
  </section>
}

view Ribbon(verdicts: [Spell], period: Period, day: Int) {
  <div class="ribbon">
    for spell in verdicts {
      part = period.overlap(spell.from, spell.to) else continue
      <span
        class={spell.status.name}
        data-tip="{spell.status.label}: {words.date(spell.from)} to {words.date(spell.to)}"
        style.left="{period.percent(part.from - period.from)}%"
        style.width="{period.percent(part.days())}%"
      ></span>
    }
    if period.has(day) {
      <i style.left="{period.percent(day - period.from + 1)}%"></i>
    }
  </div>
}

fn year_of(day: Int) -> Int { time.Date.from_day_number(day).year }

fn days_of(year: Int) -> Period {
  Period {
    from: time.Date { year, month: 1, day: 1 }.day_number(),
    to: time.Date { year, month: 12, day: 31 }.day_number(),
  }
}
