// The first screen, which lists the shows.
import ../directory
import ./card { Card }
import ./layout { Layout }
import ./strip { Legend }

pub view Browse() at "/" in Layout {
  <title>"Podcasts by Their Habits"</title>
  <hgroup>
    <h1>"It says “weekly.” " <em>"Is it?"</em></h1>
    <p>
      "We ignore what a show says about itself and read what it has released: its real rhythm, "
      "whether it's resting or gone, and how long you'd need to catch up."
    </p>
  </hgroup>
  <Legend/>
  <div class="shows">
    for show in directory.shows { <Card show={show}/> }
  </div>
}
