import ../rules/feed { Day, Feed }
import ../rules/habits { study }
import ../rules/show { Show }
import ./shows { recipes }

// Returns every show, with what it had released by this day and what can be inferred from that.
pub fn shows_on(today: Day) -> List<Show> {
  recipes().map(recipe => {
    feed = Feed.of(recipe.history(today).map(it => it.release))
    Show {
      id: id_for(recipe.name),
      name: recipe.name,
      blurb: recipe.blurb,
      topic: recipe.topic,
      listed_as: recipe.listed_as,
      habits: study(feed, today),
      feed,
    }
  })
}

fn id_for(name: Str) -> Text {
  name.lower_ascii().replace("&", "and").replace(",", "").replace(" ", "-")
}

expect id_for("Two Dads, No Plan") == "two-dads-no-plan"
