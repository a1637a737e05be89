// One show's screen, with the evidence for all that's said about it.
import router
import ../directory
import ../rules/habits { study }
import ../rules/show { Show }
import ./catch_up { TrayButton }
import ./cover { Cover, hue }
import ./history { History }
import ./layout { Layout }
import ./progress { Progress }
import ./reasons
import ./releases { Releases }
import ./verdict { Verdict }

pub view ShowPage(id: Text) at "/shows/{id}" in Layout {
  if directory.shows.first_where(it => it.id == id) is some(show) {
    <Dossier show={show}/>
  } else {
    <title>"No such show"</title>
    <div class="empty"><h1>"There's no such show."</h1><a href="/">"See all the shows"</a></div>
  }
}

view Dossier(show: Show) {
  var days_back = 0
  live day = directory.today - @days_back
  live habits = study(show.feed, @day, show.give_up)

  <title>"{show.name} · Podcasts by Their Habits"</title>
  <div class="dossier tinted" style.--hue={hue(show)}>
    <button class="link back" on.click={router.return_to("/")}>"← Back to the shows"</button>
    <header>
      <Cover show={show}/>
      <hgroup>
        <h1>{show.name}</h1>
        <p>{show.blurb}</p>
        <p class="listing">"{show.topic.label} · listed as “{show.listed_as.lower_ascii()}”"</p>
      </hgroup>
      <TrayButton show={show}/>
    </header>
    <Verdict entries={show.feed.entries} habits={@habits} day={@day}/>
    <History feed={show.feed} give_up={show.give_up} habits={@habits} days_back={edit @days_back}/>
    <dl class="findings">
      for finding in reasons.findings(show.feed.entries, @habits, @day) {
        <div class="panel">
          <dt>{finding.title}</dt>
          <dd><b>{finding.answer}</b></dd>
          <dd class="muted">{finding.evidence}</dd>
        </div>
      }
    </dl>
    <Progress show={show}/>
    <Releases entries={show.feed.entries}/>
  </div>
}
