// The chosen shows, and when she would catch up with each.
import icons { Icon }
import extra/sortable { Sortable }
import widgets/toasts
import ../directory
import ../mine
import ../rules/listener { Approach }
import ../rules/outlook { Pick }
import ./chart { Burndown }
import ./cover { Cover, hue }
import ./fit { Fit }
import ./words

table advice(approach: Approach) -> Str {
  :in_turn  => "Catch up with the top show, then keep up with it as you start the next. Drag to reorder."
  :together => "Keep pace with every show, and split the time that's left evenly among their backlogs."
}

// Undo adds the shows back, so it doesn't erase any that were chosen in the meantime.
action empty_tray() {
  overlap if running

  ids = copy mine.profile.tray.ids
  for id in ids { mine.remove(id) }
  if await toasts.show_with_button("The tray is empty.", "Undo") {
    for id in ids { mine.add(id) }
  }
}

pub view TrayPanel(on.open_plan) {
  <section class="tray" tabindex="-1">
    <header>
      <h2>"Your tray"</h2>
      if not mine.picks.is_empty() {
        <button class="ghost small" on.click={empty_tray()}>"Empty it"</button>
      }
    </header>
    <a class="button" href="/plan" on.click={on.open_plan()}>
      <Icon name={icons.list_checks}/>
      "Your plan"
    </a>
    if mine.picks.is_empty() {
      <div class="empty">
        <Icon name={icons.headphones}/>
        <p>
          "Add a few shows to see whether they fit your week, and when you'd catch up with each."
        </p>
      </div>
      return
    }
    <Fit/>
    if mine.picks.size > 1 { <Approaches/> }
    <Sortable
      items={mine.picks}
      id={pick => pick.id}
      name={pick => pick.name}
      label="Shows in your tray"
      on.move={mine.move(value.id, value.before)}
    >
      view row(pick) { <Row pick={pick}/> }
    </Sortable>
    <Burndown/>
  </section>
}

view Approaches() {
  <div class="segmented" role="group" aria-label="How you'd listen">
    for approach in Approach.all {
      <button
        aria-pressed={approach == mine.profile.approach}
        on.click={mine.set_approach(approach)}
      >
        {approach.label}
      </button>
    }
  </div>
  <small class="muted">{advice(mine.profile.approach)}</small>
}

view Row(pick: Pick) {
  show = directory.shows[pick.at]

  <div class="pick tinted" style.--hue={hue(show)}>
    <Cover show={show}/>
    <div>
      <b><a href="/shows/{show.id}" draggable="false">{show.name}</a></b>
      <span class="when">
        if pick.days is some(days) { {words.caught_up(directory.today, days)} } else { "No date" }
      </span>
      <small class="muted">
        "{words.length(pick.load.backlog)} to hear"
        if pick.load.pace > 0 { ", +{words.length(pick.load.pace)} a week" }
      </small>
    </div>
    <button
      class="ghost icon small"
      aria-label="Remove {show.name}"
      on.click={mine.remove(show.id)}
    >
      <Icon name={icons.x}/>
    </button>
  </div>
}
