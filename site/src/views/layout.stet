import icons { Icon }
import router
import widgets/dialog
import widgets/toasts
import widgets/tooltips
import ../directory
import ../mine
import ./settings { Settings }
import ./tray { TrayPanel }
import ./words

pub view Layout(children: view()) {
  <div class="frame">
    <div class="content">
      <header>
        <a class="name" href="/"><Icon name={icons.audio_lines}/>"Podcasts by Their Habits"</a>
        <small class="muted">"Made-up shows, as of {words.date(directory.today)}"</small>
      </header>
      <main>children()</main>
    </div>
    <aside aria-label="Your listening"><Settings/><TrayPanel/></aside>
    // Following a link from the sheet starts the dock over, which closes it.
    <Dock key={router.segments().join("/")}/>
    <toasts.ToastList/>
    <tooltips.Tooltips/>
  </div>
}

// A narrow window has no room for the side panel, so this sums it up and opens it as a sheet.
view Dock() {
  var is_open = false

  listener = mine.profile.listener

  <button class="dock" on.click={@is_open = true}>
    <Icon name={icons.headphones}/>
    <span>
      <b>{tray_summary(mine.picks.size, mine.tray_fits)}</b>
      <small>
        "{words.length(listener.minutes_a_week)} a week at {words.speed(listener.speed)}"
      </small>
    </span>
    <Icon name={icons.chevron_up}/>
  </button>
  if @is_open {
    <dialog.Sheet side={:bottom} aria-label="Your listening" on.close={@is_open = false}>
      <div class="sheet">
        <button class="small done" on.click={@is_open = false}>"Done"</button>
        <Settings/>
        // If she's already on the plan, its link doesn't start the dock over.
        <TrayPanel on.open_plan={@is_open = false}/>
      </div>
    </dialog.Sheet>
  }
}

table tray_summary(count: Int, does_fit: Bool) -> Text {
  0 | _     => "Your week and tray"
  1 | true  => "1 show, which fits"
  1 | false => "1 show, which doesn't fit"
  _ | true  => "{count} shows, which fit"
  _ | false => "{count} shows, which don't fit"
}
