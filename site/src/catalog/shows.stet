// The made-up shows. Their dates are real ones, and those that haven't stopped go on releasing.
import time
import ./recipe { Recipe }
import ./schedule { Era, Schedule }

fn day(date: Str) -> Int {
  (time.Date.parse(date) else panic("not a date")).day_number()
}

fn since(from: Str, schedule: Schedule) -> Era { between(from, "9000-01-01", schedule) }

fn between(from: Str, until: Str, schedule: Schedule) -> Era {
  Era { from: day(from), until: day(until), schedule }
}

pub fn recipes() -> List<Recipe> {
  [
    Recipe {
      name: "Salt & Empire",
      blurb: "One commodity a season, and the fortunes it made and sank.",
      topic: :history,
      listed_as: "Weekly",
      minutes: 48,
      eras: [since("2021-02-02", :seasons(12, 7, 52))],
      naming: :by_season,
      filler: :encores,
    },
    Recipe {
      name: "The Night Kitchen",
      blurb: "Two chefs cook whatever is left after closing.",
      topic: :food,
      listed_as: "Weekly",
      minutes: 52,
      eras: [between("2021-09-09", "2025-03-13", :skipping(7, 4))],
      filler: :unmarked_reruns,
    },
    Recipe {
      name: "Small Wonders",
      blurb: "One scientific idea, explained over a cup of tea.",
      topic: :science,
      listed_as: "Weekly",
      minutes: 22,
      eras: [since("2023-01-04", :every(7))],
    },
    Recipe {
      name: "The Lighthouse Tapes",
      blurb: "A keeper's recordings, found forty years too late.",
      topic: :fiction,
      listed_as: "Weekly",
      minutes: 34,
      eras: [between("2024-05-06", "2024-12-09", :every(7))],
      naming: :chapters,
      filler: :promos,
      has_finale: true,
    },
    Recipe {
      name: "Cold Harbor",
      blurb: "One unsolved case a season, followed to the end.",
      topic: :mystery,
      listed_as: "Weekly",
      minutes: 44,
      eras: [since("2022-05-12", :seasons(8, 7, 34))],
      naming: :parts,
      filler: :promos,
    },
    Recipe {
      name: "Second Breakfast",
      blurb: "Long, unhurried talk about the morning's small news.",
      topic: :living,
      listed_as: "Daily",
      minutes: 68,
      eras: [since("2025-01-06", :weekdays)],
    },
    Recipe {
      name: "Hedgerow",
      blurb: "Field recordings from one English lane.",
      topic: :nature,
      listed_as: "Weekly",
      minutes: 31,
      eras: [between("2021-04-04", "2024-02-25", :every(7)), since("2024-03-24", :every(28))],
    },
    Recipe {
      name: "Liner Notes",
      blurb: "A record producer takes one song apart.",
      topic: :arts,
      listed_as: "Weekly",
      minutes: 41,
      eras: [between("2023-06-02", "2026-11-06", :skipping(7, 6))],
      filler: :encores,
    },
    Recipe {
      name: "Dice & Daggers",
      blurb: "Five friends, one campaign, and no editor.",
      topic: :fiction,
      listed_as: "Weekly",
      minutes: 160,
      eras: [since("2025-02-06", :every(7))],
      naming: :chapters,
    },
    Recipe {
      name: "The Green Room",
      blurb: "Long interviews with people who make things.",
      topic: :arts,
      listed_as: "Daily",
      minutes: 55,
      eras: [since("2025-06-02", :every(3))],
    },
    Recipe {
      name: "Two Dads, No Plan",
      blurb: "They record when the children are asleep.",
      topic: :living,
      listed_as: "Weekly",
      minutes: 74,
      eras: [since("2022-01-15", :erratic(4, 66))],
      naming: :plain,
    },
    Recipe {
      name: "Station Nine",
      blurb: "A research base, a long winter, and one crew member too many.",
      topic: :fiction,
      listed_as: "Every two weeks",
      minutes: 38,
      eras: [since("2022-10-03", :seasons(10, 14, 52))],
      naming: :chapters,
    },
    Recipe {
      name: "A Poem Before Work",
      blurb: "Three minutes, read aloud, every weekday.",
      topic: :arts,
      listed_as: "Daily",
      minutes: 4,
      eras: [since("2025-03-03", :weekdays)],
    },
    Recipe {
      name: "The Vanishing of Ada Voss",
      blurb: "A reporter reopens her own town's oldest file.",
      topic: :mystery,
      listed_as: "Weekly",
      minutes: 47,
      eras: [between("2024-09-03", "2025-01-14", :every(14))],
      naming: :chapters,
      filler: :promos,
    },
    Recipe {
      name: "The Long Siege",
      blurb: "Military history at the length that it deserves.",
      topic: :history,
      listed_as: "Monthly",
      minutes: 190,
      eras: [since("2020-03-01", :every(56))],
      naming: :plain,
    },
    Recipe {
      name: "Ferment",
      blurb: "Slow food, and the microbes that do the work.",
      topic: :food,
      listed_as: "Every two weeks",
      minutes: 36,
      eras: [since("2022-08-16", :every(14))],
    },
    Recipe {
      name: "Paper Trail",
      blurb: "A whole fraud, released in one sitting each autumn.",
      topic: :mystery,
      listed_as: "Weekly",
      minutes: 39,
      eras: [since("2021-10-15", :seasons(6, 0, 52))],
      naming: :parts,
    },
    Recipe {
      name: "Deep Field",
      blurb: "Astronomers on what they saw last night.",
      topic: :science,
      listed_as: "Twice a week",
      minutes: 45,
      eras: [between("2021-01-11", "2024-06-24", :every(7))],
      filler: :promos,
    },
    Recipe {
      name: "Tide Tables",
      blurb: "A year on the shore, from the first thaw to the last gale.",
      topic: :nature,
      listed_as: "Weekly",
      minutes: 27,
      eras: [since("2022-04-06", :seasons(26, 7, 52))],
      naming: :by_season,
      filler: :unmarked_reruns,
    },
    Recipe {
      name: "Ten Cities",
      blurb: "Ten places, ten centuries, and then the end.",
      topic: :history,
      listed_as: "Weekly",
      minutes: 58,
      eras: [between("2022-02-07", "2025-03-03", :seasons(5, 7, 52))],
      naming: :by_season,
      filler: :encores,
      has_finale: true,
    },
    Recipe {
      name: "Pocket Change",
      blurb: "Money, for people who would rather not think about it.",
      topic: :living,
      listed_as: "Monthly",
      minutes: 19,
      eras: [between("2022-03-07", "2024-12-09", :every(28)), since("2025-01-06", :every(7))],
    },
    Recipe {
      name: "The Understudy",
      blurb: "Theater's nearly famous tell their stories.",
      topic: :arts,
      listed_as: "Weekly",
      minutes: 50,
      eras: [between("2021-03-10", "2024-06-30", :seasons(10, 7, 26))],
      naming: :by_season,
      filler: :encores,
    },
    Recipe {
      name: "Moon Harvest",
      blurb: "A science fiction epic, arriving any day now.",
      topic: :fiction,
      listed_as: "Weekly",
      minutes: 40,
      eras: [between("2024-04-01", "2024-03-31", :every(7))],
      filler: :promos,
    },
    Recipe {
      name: "Lab Accidents",
      blurb: "The discoveries that nobody meant to make.",
      topic: :science,
      listed_as: "Weekly",
      minutes: 33,
      eras: [since("2023-03-16", :skipping(7, 35))],
    },
    Recipe {
      name: "Eighty Suppers",
      blurb: "Around the world in eighty home-cooked meals.",
      topic: :food,
      listed_as: "Weekly",
      minutes: 29,
      eras: [between("2023-05-05", "2024-11-08", :every(7))],
      naming: :plain,
      has_finale: true,
    },
    Recipe {
      name: "Owl Hours",
      blurb: "Dispatches from a naturalist who can't sleep.",
      topic: :nature,
      listed_as: "Weekly",
      minutes: 24,
      eras: [
        between("2022-11-01", "2024-01-30", :every(7)),
        between("2024-09-03", "2026-06-30", :every(7)),
      ],
    },
  ]
}
