// The screen that says what to play in each of the coming weeks.
import ../directory
import ../mine
import ../rules/lines { Line }
import ../rules/plan { Block, Week, plan_for }
import ./cover { Cover, hue }
import ./layout { Layout }
import ./words

pub view YourPlan() at "/plan" in Layout {
  live weeks = plan_for(mine.profile, directory.shows, directory.today)

  listener = mine.profile.listener

  <title>"Your plan · Podcasts by Their Habits"</title>
  <div class="plan">
    <a class="back" href="/">"← All the shows"</a>
    <hgroup>
      <h1>"Your plan"</h1>
      <p>
        "You have time for {words.minutes(listener.audio_a_week())} of audio a week. "
        "Tick off what you've played."
      </p>
    </hgroup>
    if mine.picks.is_empty() {
      <div class="empty">
        <p>"Your tray is empty. Add a show or two, and this will say what to play each week."</p>
        <a href="/">"Choose some shows"</a>
      </div>
      if not @weeks[0].is_empty() { <OneWeek week={@weeks[0]} number={0}/> }
      return
    }
    if not mine.tray_fits {
      <p class="alert warning" role="status">
        "You'll fall behind. Your tray's new episodes come at least as fast as you listen."
      </p>
    }
    for number, week in @weeks { <OneWeek week={week} number={number}/> }
  </div>
}

view OneWeek(week: Week, number: Int) {
  <section class="panel" id="week-{number + 1}">
    <header>
      <h2>
        match number {
          0 => "This week"
          1 => "Next week"
          else => "In {number} weeks"
        }
      </h2>
      <span class="muted">
        "Mon {words.date(week.monday)} to Sun {words.date(week.monday + 6)}"
      </span>
    </header>
    if week.is_empty() {
      <p class="free muted">"Nothing in your tray is waiting, so this is a week off."</p>
    }
    for block in week.blocks key block.queue.at {
      if not block.is_empty() { <ShowLines block={block} can_tick={number == 0}/> }
    }
    <footer>
      <b>"{words.minutes(week.total())} in all"</b>
      <span class="muted">"{words.minutes(week.still_waiting())} still waiting"</span>
    </footer>
  </section>
}

view ShowLines(block: Block, can_tick: Bool) {
  show = directory.shows[block.queue.at]
  ticked = block.queue.ticked.size

  <div class="tinted" style.--hue={hue(show)}>
    <h3><Cover show={show}/><a href="/shows/{show.id}">{show.name}</a></h3>
    <ul>
      // One loop draws both kinds of line, so a box keeps the focus when it's ticked.
      for i, line in block.queue.ticked + block.lines key i {
        <li>
          if can_tick {
            <label class="line" class.ticked={i < ticked}>
              <input
                type="checkbox"
                checked={i < ticked}
                on.change={
                  if i < ticked {
                    mine.untick(show.id, line)
                  } else {
                    mine.tick(show, block.lines[..i - ticked + 1])
                  }
                }
              />
              <LineText line={line}/>
            </label>
          } else {
            <div class="line"><LineText line={line}/></div>
          }
        </li>
      }
      if block.expected > 0 {
        <li>
          <div class="line expected">
            <span class="what">"Expected, but not out yet"</span>
            <span class="minutes">{words.minutes(block.expected)}</span>
          </div>
        </li>
      }
    </ul>
  </div>
}

view LineText(line: Line) {
  <span class="what">
    <span class="title">{line.title}</span>
    if line.minutes() < line.length { <small>{words.part(line)}</small> }
  </span>
  <span class="minutes">{words.minutes(line.minutes())}</span>
}
