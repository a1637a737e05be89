import icons { Icon }
import widgets/toasts
import widgets/tooltips
import ../directory
import ./tray { TrayPanel }
import ./week { Week }
import ./words

pub view Layout(children: view()) {
  <div class="frame">
    <div class="content">
      <header>
        <a class="name" href="/"><Icon name={icons.audio_lines}/>"Podcasts by Their Habits"</a>
        <small class="muted">"Made-up shows, as of {words.date(directory.today)}"</small>
      </header>
      <main>children()</main>
    </div>
    <aside aria-label="Your listening"><Week/><TrayPanel/></aside>
    <toasts.ToastList/>
    <tooltips.Tooltips/>
  </div>
}
