import ../directory
import ../rules/show { Show }
import ./catch_up { CatchUp, TrayButton }
import ./cover { Cover, StatusBadge, hue }
import ./marks { Period }
import ./strip { Strip }
import ./words

// Every card covers the same three years, so that their strips can be compared.
const days_shown = 3 * 365

pub view Card(show: Show) {
  habits = show.habits
  period = Period { from: directory.today - days_shown, to: directory.today }

  <article class="show tinted" id="card-{show.id}" style.--hue={hue(show)}>
    <header>
      <Cover show={show}/>
      <div>
        <h2><a href="/shows/{show.id}">{show.name}</a></h2>
        <p class="muted">{show.blurb}</p>
      </div>
    </header>
    <p class="tags">
      <StatusBadge status={habits.status}/>
      if habits.is_dependable() { <span class="tag">"Dependable"</span> }
      if habits.status != :unstarted { <span class="tag">{habits.parts.order().label}</span> }
    </p>
    <figure>
      <Strip entries={show.feed.entries} habits={habits} period={period} until={period.to}/>
      <figcaption aria-hidden="true"><span>"3 years ago"</span><span>"today"</span></figcaption>
    </figure>
    <dl>
      <div><dt>"Listed as"</dt><dd class="muted">{show.listed_as}</dd></div>
      <div><dt>"Really"</dt><dd class="really">{words.real_schedule(habits)}</dd></div>
    </dl>
    <footer><CatchUp show={show}/><TrayButton show={show}/></footer>
  </article>
}
