import ../rules/feed { Day, Feed }
import ../rules/show { Listing, Show }
import ../rules/status { GiveUp }
import ./shows { recipes }

// Returns every show, with what it had released by this day and what can be inferred from that.
pub fn shows_on(today: Day, give_up: GiveUp = :automatic) -> List<Show> {
  claim every show in result { show.day == today and show.give_up == give_up }

  recipes().map(recipe => {
    listing = Listing {
      id: id_for(recipe.name),
      name: recipe.name,
      blurb: recipe.blurb,
      topic: recipe.topic,
      listed_as: recipe.listed_as,
    }

    Show(listing, Feed.of(recipe.history(today).map(it => it.release)), today, give_up)
  })
}

fn id_for(name: Str) -> Text {
  name.lower_ascii().replace("&", "and").replace(",", "").replace(" ", "-")
}

expect id_for("Two Dads, No Plan") == "two-dads-no-plan"
